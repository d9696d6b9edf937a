// The keys and pastes that end a payment while it's being typed.
import extra/term_ui as ui
import extra/tui { Event, Key, Mods }
import ./app { App, Escaped }
import ./moves

// The keys are intercepted, since the input would take Left, Right, Home and End.
pub fn intercept_endings(edit app: App, now: Moment) {
  ui.intercept_keys(event => {
    read_escape_as_alt(edit app, event)
    if app.prompt is not some(:figure(_)) { return false }
    match event {
      :key(key, mods) => end_at_key(edit app, key, mods, now)
      :paste(text) => end_at_paste(edit app, text, now)
      else => false
    }
  })
}

// Most terminals send Alt as an Escape before the key, which main has read as two keys so that she
// can type ahead. So Escape is taken back if Enter or a move came with it. Keys that are read
// together have the same `elapsed`.
fn read_escape_as_alt(edit app: App, event: Event) {
  escaped = app.escaped.take()
  :key(key, mods) = event else return
  if key is :escape and app.prompt is some(:figure(is_editing)) {
    app.escaped = Escaped { is_editing, at: ui.elapsed() }
  } else if escaped is some(last) and last.at == ui.elapsed() {
    if is_enter(key, mods) or moves.by_key.any(move => move.key == key) {
      app.ask_for_figure(app.typed, last.is_editing)
    }
  }
}

fn is_enter(key: Key, mods: Mods) -> Bool { key is :enter or (key is :char('j') and mods.has_ctrl) }

// Returns whether it took the key.
fn end_at_key(edit app: App, key: Key, mods: Mods, now: Moment) -> Bool {
  match key {
    :left | :right | :home | :end if app.prompt is some(:figure(true)) => return false
    _ if is_enter(key, mods) => app.submit(now)
    :tab if mods.has_shift => if app.submit_in_place(now) { app.move_to_previous() }
    :tab if app.is_at_new_cell() => if app.submit_in_place(now) {
      app.go_to_missing(app.cursor.year)
    }
    :tab => if app.submit_in_place(now) { app.move_to_next() }
    else => {
      step = moves.by_key.first_where(move => move.key == key) else return false
      if app.submit_in_place(now) { app.move(step.down, step.right) }
    }
  }

  true
}

// The line breaks and tabs that end a paste, as they do a spreadsheet's cell.
fn ending_of(text: Str) -> Str {
  text.last_bytes(text.size - text.trim_end().size).trim_chars(" ")
}

// Starts a payment with what's pasted.
pub fn start_with_paste(edit app: App, text: Str, now: Moment) {
  app.ask_for_figure(text.words().list().join(" "))
  if not ending_of(text).is_empty() { app.submit(now) }
}

// Only the input knows where its cursor is, so it has to put the text in before the payment ends.
fn end_at_paste(edit app: App, text: Str, now: Moment) -> Bool {
  ending = ending_of(text)
  if text.is_blank() and not ending.is_empty() {
    app.submit(now)
    return true
  }

  app.paste_ending = ending
  false
}

// Call this when the input has changed what's typed.
pub fn follow_edit(edit app: App, now: Moment) {
  if app.typed.is_empty() { app.stop_editing() }

  ending = replace(edit app.paste_ending, "")
  if ending.is_empty() { return }

  // The input drops the line breaks at the very end of a paste, but not a tab or a space.
  (head, rest) = app.typed.cut_last('\t')
  if ending.has('\t') and rest is some(tail) { app.typed = head + tail }
  app.typed = Text(app.typed.trim_end())
  app.submit(now)
}
