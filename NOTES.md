# Notes

## Open questions
- **Should a move or a pasted line break also end a judgment?** They end only a payment. Enter, or a paste's line break, after a payment can still open the judgment's prompt, as after a zero. Amounts that I then type or paste in turn run together there, and go in as one factor if I press Enter.

## Rules that must always hold
1. A projection never overwrites one of my payments, and never passes for one.
2. The yearly and cumulative views agree to the cent, with each other and with the estimate.
3. A test against the past uses only figures that were known at that time.
4. A column with no usable ratios and no override asks for my judgment, and there's no estimate until I give it.
5. A ratio that I exclude has no part in its column's growth factor.
6. The entry that's named as swaying the estimate most really does, by the amount shown.
7. My work isn't lost, and an estimate that I saved keeps its amount and reasons whatever I change later.
8. Two amounts with a move or a line break between them never go in as one, and a minus is never dropped.
9. If either my file or a rescue file can be written, closing the terminal loses no finished change, and nobody else's work is overwritten.
10. Every estimate, saved or not, keeps its amount from one version of the program to the next.
11. Base, Selections and Tail add up to the estimate, to the cent.
12. Removing every selection gives exactly the base.
13. A selection never changes a payment or a saved estimate.
14. Once I've gone back to an estimate, "Still needed" is its amount, to the cent, with the same split.
15. One undo puts back exactly what I had before I went back.
16. Typing one amount for each missing cell, with Tab or Enter after each, changes no earlier payment.
17. If I changed anything and quit with exit code 0, my file then held all of my work.

## Other rules
- A triangle has 2 to 100 accident years, and payments are known to the end of the last of them. Age 0 is the accident year itself. A year with no business is entered as zeros.
- The years aren't checked against today's date. A triangle may end in a year that hasn't ended or begun, and its figures count as whole years of actual payments.
- A total is from zero to just under 100 trillion. A year's payment may be negative, as a recovery is. Commas may only separate thousands, and a point is always the decimal point, so 250.000 is 250.
- Only `-` makes an amount negative. Any other dash or minus sign starts an amount too, which is then refused, whether it's typed or pasted.
- A row is entered from the left with no gaps, and erased from the right. There's no estimate while a past payment is missing, since it would be counted as unpaid.
- While a payment is being typed, Tab, Shift-Tab, the arrows, Home, End, Page Up and Page Down end it with Enter's checks, and then move from its cell. If it's refused, it stays in the prompt and nothing moves. Shift-Tab goes back through the past cells row by row, Tab after a correction goes on through them, and each stays put at its end.
- After a payment that was missing, Tab goes where Enter goes: to the next missing cell, from that accident year down and then from the top. With none left, it stays put.
- Left, Right, Home and End move within the amount instead, if Enter opened a payment that was already there, until I've emptied it.
- Those keys and Enter end a payment in the same way with Shift, Ctrl or Alt held, except that Shift turns Tab back. Ctrl-J acts as Enter there.
- Most terminals send Alt as an Escape before the key. So while I type a payment, Escape counts as Alt if Enter, Ctrl-J, an arrow, Home, End, Page Up or Page Down arrives together with it, within about 50 ms or while the program is busy. Otherwise it drops the amount.
- A line break or tab at the end of a pasted payment acts as Enter, once, even with spaces beside it. One paste of several amounts is refused, and so is an empty cell with nothing typed before it.
- A payment that's ended by Tab or another move never opens the judgment's prompt. The estimate's line asks for the judgment, and `j` opens it.
- A factor is weighted by volume. Each projected total is rounded to the cent, half up, and the next grows from that.
- A selection is an average, an override or the tail. Its prompt names the present one and starts empty. A blank answer removes it, and a bad one stays in the prompt with a hint. It's saved and undone like any change.
- An average uses its column's N newest usable ratios, or all of them if there are fewer, where N is from 1 to 99. A ratio that's excluded or starts from zero takes up no place. `A` sets or removes the average of every present column, as one change.
- An override wins over its column's ratios, average and judgment, which are all kept. An average or override stays until I remove it or its column is gone. An override and the tail are written as a judgment is, so they may be under 1.
- Ratios shows each column's all-years average, which leaves out my exclusions, above the factor used. A usable ratio that an average leaves out is in parentheses, even under an override. On Ratios and Payments, a factor is marked `a` for an average, `o` for an override and `j` for a judgment.
- Without a tail, nothing is projected past the triangle's last age, which the estimate's line names. With one, that line names it too, and every year has a Later total: its last age's total times the tail, rounded and limited like any other. The cursor can visit Later, but nothing can be entered there.
- A tail belongs to the last age that it was given for. While the triangle has another, there's no estimate, and the screen asks me to give the tail again or remove it, after any missing payment or judgment. That prompt doesn't open by itself, and `l` then works on every page.
- Base is the estimate with only my exclusions and judgments, Selections is what averages and overrides add to that with no tail, and Tail is the rest. If the base has no estimate, the split says so and gives the first two as one figure. A saved estimate with any selection lists them all, with its own split. It lists a judgment that its base uses even under an override, marked as overridden.
- Sways, and the effect shown for excluding a ratio, are measured with my selections in force.
- A year that has paid nothing is projected to pay nothing, and its cells say that this may be too low. Growth from zero is left out of its factor.
- Whenever there's an estimate, every page has a line under it that begins "May be too low" if a year with ages still to project has a latest total of zero, or a total grew from zero, even in a column that's judged or overridden. With a tail, the oldest year has some to project too. It names the years at zero and then each growth with its year and ages, oldest first, and counts those that don't fit. A saved estimate has the same line, from its own payments and tail. Nothing is asked before saving.
- A judgment is above zero, with up to six decimals. It's used only while its column has no usable ratios and no override, and is remembered in between. When it's needed again, even in another session, it's used with its `j` mark and no prompt. `j` still takes one for an overridden column with no usable ratios, which gives the split a base.
- Erasing a payment drops the exclusion of its ratio. Correcting one keeps it, even while a total of zero leaves no ratio to show or restore.
- An entry's sway is how far the estimate moves when that entry alone is 10% larger, so a zero has none. An entry is a total in the cumulative view and one year's payment in the yearly view, so the two can name different cells.
- A tie for the greatest sway goes to the oldest year, and then the lowest age. An entry that can't be made 10% larger, or would then leave no estimate, is counted on the screen as not measured.
- A payment counts as known from the end of the year that it was paid in, even if it was corrected later.
- A test of the past uses no judgments, overrides or tail. It uses exclusions and averages only on request, counting the latest ratios as of that year, and the screen then says so.
- A test of the past compares only ages that some year had reached by then. It stops at a column that had no usable ratios and says so, but doesn't ask for a judgment. Its amounts are to the cent, unless they have to be rounded to fit, which the screen then says.
- A complete triangle opens rounded to fit the screen, and an incomplete one opens in cents. Amounts are always typed in full, and the estimate and the cursor's cell are always shown to the cent.
- Undo reaches back to the start of the session, and there's no redo. A saved estimate can't be undone or deleted, and the file keeps the payments and choices that it rested on.
- On Estimates, `b` goes back to a saved estimate, even while there's no working one. Its years, payments and choices take the place of mine, including a judgment that it only remembered. The page, the view, the rounding and the saved estimates stay as they are, and the screen says "Back at estimate 2.", with its number.
- If going back changes or removes totals that I had, that message also counts them and names the first, by oldest year and then lowest age, within 80 columns. It counts cumulative totals in either view. Filling a missing cell doesn't count.
- Going back is one change, saved and undone like any other. If nothing differs, the screen says that I'm already there, and there's no step to undo.
- The prompt for going back names the saved estimates' numbers and starts empty. Escape or a blank answer closes it, and any other answer that isn't one of them stays with a hint. With no saved estimate, `b` says so and asks nothing.
- Going back is refused if one of the estimate's accident years now has a payment from after its latest year, or if no one saved estimate has all of my payments as they are now. The number stays in the prompt, with the reason. The second tells me to save an estimate, or if there's none to save, to complete it or undo my changes. Erasing payments or changing the years never stands in the way, and a correction doesn't once I've saved an estimate with it.
- Unfinished reasons are dropped on quitting, with no warning.
- A new file isn't made until something is entered. A file that's damaged, or that someone else has saved meanwhile, is never overwritten.
- A file counts as damaged if it excludes a ratio whose payments aren't entered, has a judgment, average or override for a column that the triangle doesn't have, or holds an estimate with blank reasons or an amount that its own payments and choices don't give. So a change to the method has to go on working out old estimates the old way.
- Whenever my file can't be saved, the whole workbook is kept in `triangle-rescue-N.json` in the folder where I started, with the lowest N from 1 that isn't taken. The program writes no other new file. It's brought up to date with each change, and if someone changes, moves or locks it, the lowest free N is taken again.
- The NOT SAVED line names the rescue file once that holds my work, or says that the rescue failed too. My own file is retried every 2 seconds. When that succeeds, the warning goes and the rescue file is left as it is for good, so a later failure takes a new one.
- A save waits, and so does the screen, for another copy that's stopped in the middle of its own. The last save gives up after 5 seconds.
- If the last save fails, the last message names the rescue file, or the workbook is printed if the rescue failed too. The exit code is then 1, unless a signal ended the program.
- A change is finished once the screen shows it. Keys that the program hasn't read yet go with the terminal.
- A file that's moved, deleted or overwritten after my last change was saved in it isn't noticed until my next change, or until I leave, by any route. If it then can't be read, or isn't byte for byte what I last saved, that's a failed last save, and the file is left alone.
- That check is made only if I've changed something since opening the file. Saving an estimate counts, and so does a change that I undid.
