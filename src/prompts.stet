// The line at the foot of the screen where the analyst types an answer.
import extra/term_ui as ui
import ./app { App, Prompt }
import ./ladder { Count }
import ./look
import ./moves

pub fn show(edit app: App, prompt: Prompt, now: Moment) {
  if prompt is :figure(is_editing) { end_figure_at_a_move(edit app, is_editing, now) }
  ui.text(question(app, prompt), style: look.wanted)
  max_rows = if prompt is :reasons { 5 } else { 1 }
  if ui.text_input("answer", edit app.typed, max_rows: max_rows) { app.submit(now) }
  if ui.is_pressed(:escape, help: "cancel") { app.close_prompt() }
}

// The keys are intercepted, since the input would take Left, Right, Home and End.
fn end_figure_at_a_move(edit app: App, is_editing: Bool, now: Moment) {
  ui.intercept_keys(event => {
    match event {
      :key(:left | :right | :home | :end, _) if is_editing => return false
      :key(:tab, :plain) if app.is_at_new_cell() => app.submit(now)
      :key(:tab, :plain) => if app.submit_in_place(now) { app.move_to_next() }
      :key(:tab, :shift) => if app.submit_in_place(now) { app.move_to_previous() }
      :key(key, :plain) => {
        step = moves.by_key.first_where(move => move.key == key) else return false
        if app.submit_in_place(now) { app.move(step.down, step.right) }
      }
      else => return false
    }

    true
  })
}

fn question(app: App, prompt: Prompt) -> Text {
  selections = app.study.choices.selections
  match prompt {
    :figure(_) => match app.basis {
      :cumulative =>
        "Total paid on {app.cursor.year}'s claims by the end of {app.cursor.paid_in()}, in full:"
      :yearly => "Paid on {app.cursor.year}'s claims during {app.cursor.paid_in()} alone, in full:"
    }
    :judgment(age) =>
      "What factor do you judge for age {look.step_name(age)}? 1 is no growth, and 1.05 is 5% more."
    :average(age) => "How many latest ratios for {look.step_name(age)}? Now {average_text(selections.averages.get(age))}. Blank is all years."
    :average_all =>
      "How many latest ratios for every column? Now {all_averages_text(app)}. Blank is all years."
    :override(age) => {
      present =
        selections.overrides.get(age).map(factor => ladder.judgment_text(factor)) else "none"
      "What factor overrides age {look.step_name(age)}? Now {present}. Blank is no override."
    }
    :tail => {
      present = selections.tail.map(tail => look.tail_text(tail)) else "none"
      "What tail past age {app.paid().last_age()}? Now {present}. Blank is no tail."
    }
    :reasons => "What are your reasons for this estimate? Enter saves it."
    :estimate_number =>
      "Go back to which estimate? Type {app.estimate_numbers()}. Blank changes nothing."
    :years => "First and latest accident years? Enter alone keeps {app.paid().first_year}-{app.paid().latest_year()}."
  }
}

fn average_text(count: Count?) -> Text {
  count.map(latest => "the latest {latest}") else "all years"
}

// Names each average that some column has.
fn all_averages_text(app: App) -> Text {
  var texts = List<Text>()
  for age in 0..app.paid().last_age() {
    texts.push_unique(average_text(app.study.choices.selections.averages.get(age)))
  }

  texts.join(" or ")
}
