// The line at the foot of the screen where the analyst types an answer.
import extra/term_ui as ui
import ./app { App, Prompt }
import ./look

pub fn show(edit app: App, prompt: Prompt) {
  ui.text(question(app, prompt), style: look.wanted)
  if ui.text_input("answer", edit app.typed) { app.submit() }
  if ui.is_pressed(:escape, help: "cancel") { app.close_prompt() }
}

fn question(app: App, prompt: Prompt) -> Text {
  match prompt {
    :figure => match app.basis {
      :cumulative =>
        "Total paid on {app.cursor.year}'s claims by the end of {app.cursor.paid_in()}, in full:"
      :yearly => "Paid on {app.cursor.year}'s claims during {app.cursor.paid_in()} alone, in full:"
    }
    :judgment(age) =>
      "What factor do you judge for age {look.step_name(age)}? 1 is no growth, and 1.05 is 5% more."
    :years => "First and latest accident years? Enter alone keeps {app.paid().first_year}-{app.paid().latest_year()}."
  }
}
