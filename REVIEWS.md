# Reviews
The owner has since settled points 1 to 5, 12, 14 and 15, and NOTES.md has today's rules for them.

## 2027-01-08, after going back was added
**No bug found.** I ran the built program in a terminal, and tried:
- 32 random sessions of up to 150 steps, against a separately written model. They mixed entering, erasing, changing years, every kind of choice, saving, going back, undoing and reopening. The estimate, the split and the greatest sway agreed after every step, and the file's payments and saved amounts agreed at the end.
- Odd amounts, pastes with tabs and line breaks, long and non-Latin reasons, zeros, totals at the limit, and screens down to 1 by 1.
- Files that were empty, cut short, doubled, edited, linked, replaced while open or in a missing folder, two copies at once, and Ctrl-C, SIGTERM and SIGHUP just after a change.
- 100 years with 300 saved estimates, a file of 42 MB. It reopens, going back takes under 2 s, and a key on Estimates takes about 0.3 s.

### For the owner to decide
NOTES.md allows each of these, or doesn't clearly rule it out, but each could hurt. The most serious come first. They start from this cumulative triangle, whose estimate is 589.00: 2022 has 100, 150, 180, 189; 2023 has 200, 350, 370; 2024 has 100, 300; 2025 has 400.

1. **Going back takes back a correction without saying so.** Save, correct 2022 at age 0 to 110, and go back to 1. That's refused with "Save one first". Save, and go back again: the payment is 100 once more, and the screen says only "Back at estimate 1." The note "The payments have changed since" moves from estimate 1 to estimate 2. The correction is kept in estimate 2, but further work rests on the wrong figure. Should the screen say that payments changed?
2. **Work is lost if the file is overwritten after the last change.** Save an estimate, copy an older version over the file, as a syncing tool might, and quit. The exit code is 0, with no warning and no rescue file, and the estimate is gone. Should quitting check the file?
3. **Two amounts can still go in as one**, which rule 8 is meant to prevent. In each case the prompt shows the joined number before Enter.
   - On 2022 at age 2, type `0`, Tab, `189`, Tab, `200`, Enter. The zero opens the prompt for a judgment, where Tab does nothing. So 189200 becomes the factor for 2→3, and the estimate is 224,011,730.00.
   - `110`, Ctrl-Down or Shift-Right, `200`, Enter gives a payment of 110,200.00. So does a plain Right, if Enter opened the old payment and it was backspaced away.
4. **"Save one first" can be impossible to follow.** Save, correct a payment, exclude 2022 at 2→3, and press Escape at the judgment. Going back to 1 says "Save one first", and `s` says "There's no estimate to save yet". Going back gives the same advice after adding 2026 and entering only its age 0. The ticket says that going back works while there's no estimate.
5. **Last year's estimates can't be gone back to** once the new diagonal is in. This is the open question in NOTES.md.
6. **A correction reaches into the tests of the past.** Correct 2022 at age 1 to 250, and the miss as of 2024 goes from -37.9% to -99.1%. That's right for a typing slip, but it's hindsight if the figure was restated later, and the page doesn't mention it.
7. **Years that haven't happened count as paid.** With the same figures under 2027 to 2030, on today's date, each is called "Actual", with no warning.
8. **`250.000` goes in as 250.00**, though someone who writes thousands with a point meant 250,000. `1.005` and `1.234,56` are refused.
9. **An old judgment comes back unasked.** Exclude 2022 at 2→3, judge 1.2, restore the ratio, and reopen. Excluding it again gives 826.00 at once, with no prompt.
10. **Unfinished reasons are dropped on quitting**, with no warning, though Escape keeps them during the session.

## 2027-01-08, a second look, where the review above didn't
**No bug found.** I ran the built program in a terminal, and tried:
- 25 random triangles of 6 to 14 years, with zeros, recoveries, exclusions and selections, against a separately written model. Every cell of Payments in both views, its `~` marks, a sample of the effects shown for excluding a ratio, and every test of the past, with and without `x`, agreed.
- Files saved by five earlier versions, built from this history, back to the first that kept a file. Each opened with the same estimate and greatest sway, and going back gave the saved amount.
- Adding a year and its diagonal, the years 1 and 9999, and the largest and smallest factors, through saving and reopening.
- Editing keys and typing ahead across prompts, a paste that stalls, and reasons with control characters, bad UTF-8 or 1 MB of text.
- Files with a byte-order mark, repeated or unknown fields, odd names, a dangling link or a hard link, and a rescue file as my own file. Also a limit on file size, a deleted working folder, nowhere to put a rescue file, no terminal, SIGQUIT, and Ctrl-Z followed by closing the terminal. I couldn't try a file that I may not write, since I ran as root.
- Keying in all 5,050 payments of 100 years, at about 10 ms each. Moving about on Ratios, Sway and Test the past then takes about 10 ms a key or less, and excluding a ratio under a second.

### For the owner to decide
These add to the ten above, and start from the same triangle. NOTES.md allows each, or doesn't clearly rule it out. The most serious come first.

11. **Typing on after the reasons are saved can erase payments.** Key in the triangle, press `s`, type `First paragraph.`, press Enter as if for a new line, and type `Unusual`. Enter saved the estimate, so each `u` is an undo, and the last two payments are gone, from the file too. The next letter clears "Undone.", which never says what was undone, and there's no redo. Here, going back to 1 restores them. But if `s` was refused for want of an estimate, the same typing undoes work that no saved estimate has. Should undo name what it undid, or have a redo?
12. **Tab writes a new diagonal over old payments.** Change the years to 2022-2026, and type `195`, `390`, `340`, `810` and `500`. With Enter after each, they fill the five missing cells, for 926.32. With Tab after each, the last four replace all of 2023's row, which becomes 390, 340, 810, 500, and nothing is asked. The screen shows that cells are still missing, but not that three payments were replaced, and after quitting only a saved estimate would have them.
13. **A negative estimate gets no warning.** Enter `0` for 2022 at age 3 in the cumulative view, meaning that nothing was paid that year. The factor for 2→3 is 0, every other year is projected to get all of its money back, and "Still needed" is -1,070.00, with no "May be too low". A tail of `.05`, meant as 5% more, gives -1,166.59, and one of `5` gives 7,981.00. The prompt for a judgment says that 1.05 is 5% more, but those for a tail and an override don't.
14. **A typographic minus is dropped.** In the yearly view, on 2022 at age 1, type `−20` (U+2212) or `–20` (an en dash), and Enter. The recovery goes in as a payment of 20.00, for 577.04, where `-20` gives 574.10. The prompt shows `20` before Enter. Pasting `−20` is rightly refused.
15. **Two more ways for amounts to join**, as in point 3, though with no move between them. Paste `110` with the line break that a spreadsheet's cell brings, then paste `200` likewise, and press Enter: the payment is 110,200.00. Amounts also join across Ctrl-J, or across Shift-Enter in a terminal that reports it.
16. **Looking at a selection can remove it.** Give a tail of 1.05, press `l` to see it, and press Enter. The tail is gone, and the estimate is 589.00 again. The prompt does say "Blank is no tail", but there's no message afterwards, and Enter alone keeps a payment or the years.
