# Reviews

## 2027-01-08, after going back was added
**No bug found.** I ran the built program in a terminal, and tried:
- 32 random sessions of up to 150 steps, against a separately written model. They mixed entering, erasing, changing years, every kind of choice, saving, going back, undoing and reopening. The estimate, the split and the greatest sway agreed after every step, and the file's payments and saved amounts agreed at the end.
- Odd amounts, pastes with tabs and line breaks, long and non-Latin reasons, zeros, totals at the limit, and screens down to 1 by 1.
- Files that were empty, cut short, doubled, edited, linked, replaced while open or in a missing folder, two copies at once, and Ctrl-C, SIGTERM and SIGHUP just after a change.
- 100 years with 300 saved estimates, a file of 42 MB. It reopens, going back takes under 2 s, and a key on Estimates takes about 0.3 s.

### For the owner to decide
NOTES.md allows each of these, or doesn't clearly rule it out, but each could hurt. The most serious come first. They start from this cumulative triangle, whose estimate is 589.00: 2022 has 100, 150, 180, 189; 2023 has 200, 350, 370; 2024 has 100, 300; 2025 has 400.

1. **Going back takes back a correction without saying so.** Save, correct 2022 at age 0 to 110, and go back to 1. That's refused with "Save one first". Save, and go back again: the payment is 100 once more, and the screen says only "Back at estimate 1." The note "The payments have changed since" moves from estimate 1 to estimate 2. The correction is kept in estimate 2, but further work rests on the wrong figure. Should the screen say that payments changed?
2. **Work is lost if the file is overwritten after the last change.** Save an estimate, copy an older version over the file, as a syncing tool might, and quit. The exit code is 0, with no warning and no rescue file, and the estimate is gone. Should quitting check the file?
3. **Two amounts can still go in as one**, which rule 8 is meant to prevent. In each case the prompt shows the joined number before Enter.
   - On 2022 at age 2, type `0`, Tab, `189`, Tab, `200`, Enter. The zero opens the prompt for a judgment, where Tab does nothing. So 189200 becomes the factor for 2→3, and the estimate is 224,011,730.00.
   - `110`, Ctrl-Down or Shift-Right, `200`, Enter gives a payment of 110,200.00. So does a plain Right, if Enter opened the old payment and it was backspaced away.
4. **"Save one first" can be impossible to follow.** Save, correct a payment, exclude 2022 at 2→3, and press Escape at the judgment. Going back to 1 says "Save one first", and `s` says "There's no estimate to save yet". Going back gives the same advice after adding 2026 and entering only its age 0. The ticket says that going back works while there's no estimate.
5. **Last year's estimates can't be gone back to** once the new diagonal is in. This is the open question in NOTES.md.
6. **A correction reaches into the tests of the past.** Correct 2022 at age 1 to 250, and the miss as of 2024 goes from -37.9% to -99.1%. That's right for a typing slip, but it's hindsight if the figure was restated later, and the page doesn't mention it.
7. **Years that haven't happened count as paid.** With the same figures under 2027 to 2030, on today's date, each is called "Actual", with no warning.
8. **`250.000` goes in as 250.00**, though someone who writes thousands with a point meant 250,000. `1.005` and `1.234,56` are refused.
9. **An old judgment comes back unasked.** Exclude 2022 at 2→3, judge 1.2, restore the ratio, and reopen. Excluding it again gives 826.00 at once, with no prompt.
10. **Unfinished reasons are dropped on quitting**, with no warning, though Escape keeps them during the session.
