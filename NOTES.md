# Notes

## Rules that must always hold
1. A projection never overwrites one of my payments, and never passes for one.
2. The yearly and cumulative views agree to the cent, with each other and with the estimate.
3. A test against the past uses only figures that were known at that time.
4. A column with no usable ratios and no override asks for my judgment, and there's no estimate until I give it.
5. A ratio that I exclude has no part in its column's growth factor.
6. The entry that's named as swaying the estimate most really does, by the amount shown.
7. An estimate that I saved keeps its amount and reasons whatever I change later. Every estimate, saved or not, keeps its amount from one version of the program to the next.
8. Two payments with a move or a line break between them never go in as one, and a minus is never dropped.
9. Typing one amount for each missing cell, with Tab or Enter after each, changes no earlier payment.
10. My work isn't lost, and nobody else's is overwritten. If either my file or a rescue file can be written, closing the terminal loses no finished change. If I changed anything and quit with exit code 0, my file then held all of my work.
11. Base, Selections and Tail add up to the estimate, to the cent, and removing every selection gives exactly the base.
12. A selection never changes a payment or a saved estimate.
13. Once I've gone back to an estimate, "Still needed" is its amount, to the cent, with the same split. One undo puts back exactly what I had before.

## Other rules
These are the ones that neither SPEC.md nor README.md gives.

### Payments
- A triangle has 2 to 100 accident years, and payments are known to the end of the last of them. A year with no business is entered as zeros.
- A row is entered from the left with no gaps, and erased from the right. There's no estimate while a past payment is missing, since it would be counted as unpaid.
- A total is from zero to just under 100 trillion. A year's payment may be negative, as a recovery is. Commas may only separate thousands. Only `-` makes an amount negative, and any other dash or minus sign, typed or pasted, starts an amount that's then refused.
- A payment is ended, with the same checks, by Enter or by a move: Tab, Shift-Tab, an arrow, Home, End, Page Up or Page Down. Holding Shift, Ctrl or Alt makes no difference, except that Shift turns Tab back. Ctrl-J acts as Enter, and so does a line break or tab at the end of a paste, once, even with spaces beside it. A payment that's refused stays in the prompt, and nothing moves. One paste of several amounts is refused, and so is an empty cell with nothing typed before it.
- If Enter opened a payment that was already there, Left, Right, Home and End move within it instead, until I've emptied it.
- After a payment that was missing, Enter and Tab go to the next missing cell, from that accident year down and then from the top. After a correction, Enter stays, and Tab goes on through the past cells row by row. Shift-Tab always goes back through them. Each stays put if there's nowhere to go, and any other move goes from the payment's cell.
- A change that leaves the estimate waiting for a new judgment opens its prompt, unless it's an undo or a payment that a move ended. The estimate's line asks for the judgment too, and `j` opens it.
- A complete triangle opens rounded to fit the screen, and an incomplete one opens in cents. Amounts are always typed in full, and the estimate and the cursor's cell are always shown to the cent.

### Factors
- Erasing a payment drops the exclusion of its ratio. Correcting one keeps it, even while a total of zero leaves no ratio to show or restore.
- A judgment, an override and a tail are above zero, with up to six decimals, so they may be under 1.
- A judgment is used only while its column has no usable ratios and no override. It's remembered in between, even across sessions, and is then used again with no prompt. `j` still takes one for an overridden column with no usable ratios, which gives the split a base.
- A selection's prompt names the present one and starts empty, and a bad answer stays in it with a hint. A selection is saved and undone like any change.
- An average uses its column's N newest usable ratios, or all of them if there are fewer, where N is from 1 to 99. `A` sets or removes the average of every present column, as one change.
- An override wins over its column's ratios, average and judgment, which are all kept. A ratio that the average leaves out is still in parentheses, and the all-years average still leaves out my exclusions.
- The estimate's line names the tail, or without one the last age, past which nothing is projected. A Later total is rounded and limited like any other. The cursor can visit Later, but nothing can be entered there.
- While the triangle's last age isn't the one that the tail was given for, there's no estimate, and the screen asks me to give the tail again or remove it, after any missing payment or judgment. That prompt doesn't open by itself, and `l` then works on every page.
- If the base has no estimate, the split says so, and gives Base and Selections as one figure.

### Zeros, sways and tests of the past
- A year that has paid nothing is projected to pay nothing, and its cells say that this may be too low.
- Whenever there's an estimate, every page has the "May be too low" line if a year with ages still to project has a latest total of zero, or a total grew from zero, even in a column that's judged or overridden. With a tail, the oldest year has some to project too. The line names the years at zero and then each growth with its year and ages, oldest first, and counts those that don't fit. A saved estimate's line comes from its own payments and tail.
- An entry's sway is how far the estimate moves when that entry alone is 10% larger, so a zero has none. An entry is a total in the cumulative view and one year's payment in the yearly view, so the two can name different cells. Sways, and the effect shown for excluding a ratio, are measured with my selections in force.
- A tie for the greatest sway goes to the oldest year, and then the lowest age. An entry that can't be made 10% larger, or would then leave no estimate, is counted on the screen as not measured.
- A test of the past compares only ages that some year had reached by then. It stops at a column that had no usable ratios, but doesn't ask for a judgment. An average counts the latest ratios as of that year. The screen says if it stopped, if it used my exclusions and averages, and if its amounts had to be rounded to fit.

### Saved estimates and going back
- Undo reaches back to the start of the session. A saved estimate can't be undone or deleted, and the file keeps the payments and choices that it rested on.
- A saved estimate with any selection lists them all, with its own split. It lists a judgment that its base uses even under an override, marked as overridden.
- The prompt for going back names the saved estimates' numbers and starts empty. Escape or a blank answer closes it, and any other answer that isn't one of them, or is refused, stays with the reason. With no saved estimate, `b` says so and asks nothing.
- Going back works even while there's no working estimate, brings back a judgment that was only remembered, and leaves the page, the view and the rounding alone. The screen says "Back at estimate 2.", with its number. If totals that I had were changed or removed, it counts them and names the first, by oldest year and then lowest age, within 80 columns. It counts cumulative totals in either view, and not a missing cell that was filled. If nothing differs, it says that I'm already there, and there's no step to undo.
- Going back is refused only if one of the estimate's accident years now has a payment from after its latest year, or if no one saved estimate has all of my payments as they are now. The second tells me to save an estimate, or if there's none to save, to complete it or undo my changes.

### Files
- A new file isn't made until something is entered. A change is finished once the screen shows it, and keys that the program hasn't read yet go with the terminal.
- A file that's damaged isn't opened or changed. It counts as damaged if it has the wrong shape or ranges, has a payment in the future, excludes a ratio whose payments aren't entered, has a judgment, average or override for a column that the triangle doesn't have, or holds an estimate with blank reasons or an amount that its own payments and choices don't give. A file from before there were selections opens with none, though a version from then can't open today's files.
- A save fails, and leaves my file alone, if the file has been moved, deleted or changed by someone else. That's noticed at my next change, or when I leave by any route, if the file then can't be read or isn't byte for byte what I last saved. Leaving only checks if I've changed something since opening the file. Saving an estimate counts, and so does a change that I undid.
- While saves fail, my file is retried every 2 seconds, and the NOT SAVED line names the rescue file once that holds my work, or says that the rescue failed too. If the last save or that check fails, the last message names the rescue file, or the workbook is printed if the rescue failed too. The exit code is then 1, unless a signal ended the program.
- A rescue file takes the lowest N from 1 that's free, and the program writes no other new file. It's brought up to date with each change, and if someone changes, moves or locks it, the lowest free N is taken again. Once my own file is saved, the warning goes and the rescue file is left as it is for good, so a later failure takes a new one.
- A save waits, and so does the screen, for another copy that's stopped in the middle of its own. The last save gives up after 5 seconds.
