// The line at the foot of the screen where the analyst types an answer that isn't a payment.
import extra/term_ui as ui
import ./answers
import ./app { App, Prompt }
import ./ladder { Count }
import ./look

pub fn show(edit app: App, prompt: Prompt, now: Moment) {
  ui.text(question(app, prompt), style: look.wanted)
  max_rows = if prompt is :reasons { 5 } else { 1 }
  if ui.text_input("answer", edit app.typed, max_rows: max_rows) { app.submit(now) }
  if ui.is_pressed(:escape, help: "cancel") { app.close_prompt() }
}

fn question(app: App, prompt: Prompt) -> Text {
  selections = app.study.choices.selections
  match prompt {
    :judgment(age) =>
      "What factor do you judge for age {look.step_name(age)}? 1 is no growth, and 1.05 is 5% more."
    :average(age) => "How many latest ratios for {look.step_name(age)}? Now {average_text(selections.averages.get(age))}. Blank is all years."
    :average_all =>
      "How many latest ratios for every column? Now {all_averages_text(app)}. Blank is all years."
    :override(age) => {
      present =
        selections.overrides.get(age).map(factor => ladder.chosen_factor_text(factor)) else "none"
      "What factor overrides age {look.step_name(age)}? Now {present}. Blank is no override."
    }
    :tail => {
      present = selections.tail.map(tail => look.tail_text(tail)) else "none"
      "What tail past age {app.paid().last_age()}? Now {present}. Blank is no tail."
    }
    :reasons => "What are your reasons for this estimate? Enter saves it."
    :estimate_number => "Go back to which estimate? Type {answers.numbers_text(app.estimates.size)}. Blank changes nothing."
    :years => "First and latest accident years? Enter alone keeps {app.paid().first_year}-{app.paid().latest_year()}."
  }
}

fn average_text(count: Count?) -> Text {
  count.map(latest => "the latest {latest}") else "all years"
}

// Names each average that some column has.
fn all_averages_text(app: App) -> Text {
  var texts = List<Text>()
  for age in 0..app.paid().last_age() {
    texts.push_unique(average_text(app.study.choices.selections.averages.get(age)))
  }

  texts.join(" or ")
}
