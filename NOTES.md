# Notes

## Open questions
- **Is the oldest accident year settled?** The spec has no tail factor, so nothing is projected past the last age in the triangle. If old years are still paying, the estimate is too low. The screen says which age the estimate runs to.
- **Is a corrected payment "known at that time"?** A figure counts as known from the end of the year that it was paid in, and a correction is taken for a mended typing slip. A real restatement would therefore reach back into tests of earlier years.
- **Do today's exclusions and judgments belong in a test of the past?** Both are hindsight. A judgment is a figure, so it's never used. Exclusions are left out too unless the analyst asks for them, and the screen then says so.
- **What does "sways most" mean?** Here it's the entry that moves the estimate furthest when it alone is typed 10% larger. An entry is a total in the cumulative view and one year's payment in the yearly view, so the two can name different cells.

## Rules that must always hold
1. A projection never overwrites one of my payments, and never passes for one.
2. The yearly and cumulative views agree to the cent, with each other and with the estimate.
3. A test against the past uses only figures that were known at that time.
4. A column with no usable ratios asks for my judgment, and there's no estimate until I give it.
5. A ratio that I exclude has no part in its column's growth factor.
6. The entry that's named as swaying the estimate most really does, by the amount shown.
7. My work isn't lost, and an estimate that I saved keeps its amount and reasons whatever I change later.
