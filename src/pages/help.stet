// The keys and the marks.
import ../layout
import ../look

const entries: List<(Text, Text)> = [
  ("Arrows", "Move. So do Home, End, Page Up and Page Down."),
  ("Tab", "Turn the page, or press the letter beside its name."),
  ("0-9, Enter", "Type or edit a payment. Delete erases a year's last one."),
  ("Tab, arrows", "While you type a payment, enter it and go to another cell."),
  ("y", "Change the accident years, as when another year has passed."),
  ("v", "Switch between cumulative totals and yearly payments."),
  ("c", "Show every cent, or round the sheet to fit."),
  ("g", "Go to the entry that sways the estimate most."),
  ("x", "Exclude a ratio, or restore it."),
  ("j", "Judge the factor for a column with no usable ratios."),
  ("a, A", "On Ratios, average the latest ratios in one column, or in all."),
  ("o", "On Ratios, override a column's factor with your own."),
  ("l", "On Ratios, give a tail, for all growth past the last age."),
  ("s", "Save the estimate, with your reasons."),
  ("b", "On Estimates, go back to a saved estimate, and work on from it."),
  ("u", "Undo a change. A saved estimate stays on record."),
  ("q", "Quit. Your work is saved as you go."),
  ("~1,234", "A projection. It has not been paid."),
  ("*1,234", "The entry that sways the estimate most."),
  ("___ and ?", "A payment to enter, and a figure that can't be worked out yet."),
  ("×", "The factor that takes a total from that age to the next."),
  ("All", "The average of all years' usable ratios."),
  ("a1.234", "A factor that averages the latest ratios."),
  ("o1.234", "A factor that you overrode."),
  ("j1.234", "A factor that you judged."),
  ("t1.234", "The tail, which takes the last age's total to Later."),
  ("(1.234)", "A usable ratio that its column's average leaves out."),
  ("[1.234]", "A ratio that you excluded."),
]

pub fn show() {
  layout.scrolling("help", () => for (name, text) in entries { look.field(name, text) })
}
