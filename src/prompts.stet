// The line at the foot of the screen where the analyst types an answer.
import extra/term_ui as ui
import ./app { App, Prompt }
import ./look
import ./moves

pub fn show(edit app: App, prompt: Prompt, now: Moment) {
  if prompt is :figure(is_editing) { end_figure_at_a_move(edit app, is_editing, now) }
  ui.text(question(app, prompt), style: look.wanted)
  max_rows = if prompt is :reasons { 5 } else { 1 }
  if ui.text_input("answer", edit app.typed, max_rows: max_rows) { app.submit(now) }
  if ui.is_pressed(:escape, help: "cancel") { app.close_prompt() }
}

// The keys are intercepted, since the input would take Left, Right, Home and End.
fn end_figure_at_a_move(edit app: App, is_editing: Bool, now: Moment) {
  ui.intercept_keys(event => {
    match event {
      :key(:left | :right | :home | :end, _) if is_editing => return false
      :key(:tab, :plain) => if app.submit_in_place(now) { app.move_to_next() }
      :key(:tab, :shift) => if app.submit_in_place(now) { app.move_to_previous() }
      :key(key, :plain) => {
        step = moves.by_key.first_where(move => move.key == key) else return false
        if app.submit_in_place(now) { app.move(step.down, step.right) }
      }
      else => return false
    }

    true
  })
}

fn question(app: App, prompt: Prompt) -> Text {
  match prompt {
    :figure(_) => match app.basis {
      :cumulative =>
        "Total paid on {app.cursor.year}'s claims by the end of {app.cursor.paid_in()}, in full:"
      :yearly => "Paid on {app.cursor.year}'s claims during {app.cursor.paid_in()} alone, in full:"
    }
    :judgment(age) =>
      "What factor do you judge for age {look.step_name(age)}? 1 is no growth, and 1.05 is 5% more."
    :reasons => "What are your reasons for this estimate? Enter saves it."
    :years => "First and latest accident years? Enter alone keeps {app.paid().first_year}-{app.paid().latest_year()}."
  }
}
