// The estimates on record, newest first.
import time
import extra/term_ui as ui
import ../app { App }
import ../estimate { Estimate }
import ../ladder { Choices }
import ../layout
import ../look
import ../split
import ../study { Study }
import ../triangle { Age }

pub fn show(app: App) {
  if app.estimates.is_empty() {
    return look.nothing_to_show("No estimate is saved yet. Press s to save one, with your reasons.")
  }

  // The name changes with the count, so that a new estimate scrolls the page back to the top.
  layout.scrolling("estimates {app.estimates.size}", () => {
    for index, saved in reverse app.estimates { show_one(app, index + 1, saved.value) }
  })
}

pub fn keys(edit app: App) {
  if ui.is_pressed(:char('b'), help: "go back") { app.ask_to_go_back() }
}

fn show_one(app: App, number: Int, saved: Estimate) {
  title = look.heading_tile("Estimate {number}".pad_end(14))
  look.line([title] + look.estimate_tiles(saved.needed, saved.study))
  look.zero_warning(saved.study)
  look.field("Reasons", saved.reasons)
  look.field("Excluded", list_or_none(exclusions(saved.study.choices)))
  look.field("Judged", list_or_none(judgments_used(saved.study)))
  if not saved.study.choices.selections.is_empty() { show_selections(saved.study) }
  since = if saved.study.paid == app.paid() { "" } else { " The payments have changed since." }
  look.field("Saved", "{time.date(saved.saved_at)} (UTC).{since}")
  ui.label("")
}

fn show_selections(source: Study) {
  selections = source.choices.selections
  look.field("Averaged", by_column(selections.averages, count => "the latest {count}"))
  look.field(
    "Overridden",
    by_column(selections.overrides, factor => ladder.chosen_factor_text(factor)),
  )
  look.field("Tail", selections.tail.map(tail => look.tail_text(tail)) else "none")
  look.field("Split", look.split_text(split.of(source) else panic("it was saved with an estimate")))
}

fn by_column<T: Plain>(by_age: Map<Age, T>, describe: fn(T) -> Text) -> Text {
  entries = by_age.entry_list().sorted_by(entry => entry.key)
  list_or_none(entries.map(entry => "{describe(entry.value)} for {look.step_name(entry.key)}"))
}

fn list_or_none(items: [Text]) -> Text {
  if items.is_empty() { "none" } else { items.join(", ") }
}

fn exclusions(choices: Choices) -> List<Text> {
  cells = choices.excluded.keys().sorted_by(cell => (cell.year, cell.age))
  cells.map(cell => "{cell.year} at {look.step_name(cell.age)}")
}

// One that's overridden is listed too, since the base uses it.
fn judgments_used(source: Study) -> List<Text> {
  var used = List<Text>()
  for age in source.choices.judgments.keys().sorted() {
    if ladder.factor(source.paid, source.choices.without_selections(), age) is :judged(judgment) {
      note = if source.choices.selections.overrides.has(age) { " (overridden)" } else { "" }
      used.push("{ladder.chosen_factor_text(judgment)} for {look.step_name(age)}{note}")
    }
  }

  used
}
