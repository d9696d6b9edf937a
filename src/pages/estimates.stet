// The estimates on record, newest first.
import time
import extra/term_ui as ui
import ../app { App }
import ../estimate { Estimate }
import ../ladder { Choices }
import ../look

pub fn show(app: App) {
  if app.estimates.is_empty() {
    return look.nothing_to_show("No estimate is saved yet. Press s to save one, with your reasons.")
  }

  // The name changes with the count, so that a new estimate scrolls the page back to the top.
  look.scrolling("estimates {app.estimates.size}", () => {
    for index, saved in reverse app.estimates { show_one(app, index + 1, saved.value) }
  })
}

fn show_one(app: App, number: Int, saved: Estimate) {
  title = look.heading_tile("Estimate {number}".pad_end(14))
  look.line([title] + look.estimate_tiles(saved.needed, saved.study))
  look.zero_warning(saved.study)
  look.field("Reasons", saved.reasons)
  look.field("Excluded", list_or_none(exclusions(saved.study.choices)))
  look.field("Judged", list_or_none(judgments_used(saved)))
  since = if saved.study.paid == app.paid() { "" } else { " The payments have changed since." }
  look.field("Saved", "{time.date(saved.saved_at)} (UTC).{since}")
  ui.label("")
}

fn list_or_none(items: [Text]) -> Text {
  if items.is_empty() { "none" } else { items.join(", ") }
}

fn exclusions(choices: Choices) -> List<Text> {
  cells = choices.excluded.keys().sorted_by(cell => (cell.year, cell.age))
  cells.map(cell => "{cell.year} at {look.step_name(cell.age)}")
}

fn judgments_used(saved: Estimate) -> List<Text> {
  var used = List<Text>()
  for age in saved.study.choices.judgments.keys().sorted() {
    if ladder.factor(saved.study.paid, saved.study.choices, age) is :judged(judgment) {
      used.push("{ladder.judgment_text(judgment)} for {look.step_name(age)}")
    }
  }

  used
}
