// A payment on its way from its first key to its cell: how it starts, is edited and ends.
import extra/term_ui as ui
import extra/tui { Event }
import ./app { App, has_made }
import ./look
import ./money
import ./moves { Move }
import ./study { Change }

// Escape and a quick second key are read as two keys, and not as Alt, so that she can type ahead
// after closing a prompt. In a payment, `settle_escape` makes up for that.
pub const uses_alt = false

// A payment that's being typed for the cursor's cell.
pub type Draft {
  text: Text,
  // Whether it opened with the payment that's already there, and hasn't been emptied since.
  is_editing: Bool = false,
  // The final break of a paste that's on its way into the text.
  paste_break: Text = "",
  // When Escape closed its prompt. It's kept until the next key, in case that Escape was Alt.
  escaped_at: Duration? = none,
}

// What ends a payment. Each enters it with the same checks, and they differ in what comes next.
type Ending = enter | tab | shift_tab | move(Move)

pub fn is_open(app: App) -> Bool {
  app.draft_payment is some(draft) and draft.escaped_at is none
}

// A payment starts with its first character, with a paste, or with Enter on what's already there.
pub fn starting_keys(edit app: App) {
  ui.on_event(event => {
    match event {
      :key(:char(first), :plain) if money.starts_amount(first) =>
        start(edit app, Draft { text: "{first}" })
      :paste(text) => {
        // There's no input yet to put the text on one line, so that's done here.
        start(edit app, Draft {
          text: text.words().list().join(" "),
          paste_break: final_break(text),
        })

        follow_edit(edit app)
      }
      else => return false
    }

    true
  })

  if ui.is_pressed(:enter, help: "edit") {
    entry = app.paid().entry(app.cursor, app.basis)
    text = entry.map(amount => money.exact(amount)) else ""
    start(edit app, Draft { text, is_editing: entry is not none })
  }
}

fn start(edit app: App, take draft: Draft) {
  if app.paid().refusal_at(app.cursor) is some(refusal) {
    app.refuse(refusal)
  } else {
    app.draft_payment = draft
  }
}

// Draws the prompt. Its input gets every key and paste that `intercept_endings` leaves.
pub fn show(edit app: App) {
  ui.text(question(app), style: look.wanted)
  edit draft = app.draft_payment else panic("a payment is open")
  before = copy draft.text
  _ = ui.text_input("answer", edit draft.text)
  if ui.is_pressed(:escape, help: "cancel") { draft.escaped_at = ui.elapsed() }
  if draft.text != before { follow_edit(edit app) }
}

fn question(app: App) -> Text {
  (year, paid_in) = (app.cursor.year, app.cursor.paid_in())
  match app.basis {
    :cumulative => "Total paid on {year}'s claims by the end of {paid_in}, in full:"
    :yearly => "Paid on {year}'s claims during {paid_in} alone, in full:"
  }
}

// Call this when the text has changed. Only the input knows where its cursor is, so a paste goes in
// whole. Here its final break is taken out again, and acts as Enter.
fn follow_edit(edit app: App) {
  edit draft = app.draft_payment else return
  if draft.text.is_empty() { draft.is_editing = false }

  paste_break = replace(edit draft.paste_break, "")
  if paste_break.is_empty() { return }

  // The input drops the line breaks at the very end of a paste, but not a tab or a space.
  (head, rest) = draft.text.cut_last('\t')
  if paste_break.has('\t') and rest is some(tail) { draft.text = head + tail }
  draft.text = Text(draft.text.trim_end())
  finish(edit app, :enter)
}

// The line breaks and tabs that end a paste, as they do a spreadsheet's cell.
fn final_break(pasted: Str) -> Str {
  pasted.last_bytes(pasted.size - pasted.trim_end().size).trim_chars(" ")
}

// Call this before anything else takes keys, since the input would take Left, Right, Home and End.
pub fn intercept_endings(edit app: App) {
  ui.intercept_keys(event => {
    settle_escape(edit app, event)
    edit draft = app.draft_payment else return false
    if draft.is_editing and event is :key(:left | :right | :home | :end, _) { return false }
    if ending_at(event) is some(ending) {
      finish(edit app, ending)
      return true
    }

    if event is :paste(text) { draft.paste_break = final_break(text) }
    false
  })
}

// Whatever is held makes no difference, except that Shift turns Tab back.
fn ending_at(event: Event) -> Ending? {
  match event {
    :key(:enter, _) => :enter
    :key(:char('j'), mods) if mods.has_ctrl => :enter
    :key(:tab, mods) => if mods.has_shift { :shift_tab } else { :tab }
    :key(key, _) => :move(try moves.by_key.first_where(move => move.key == key))
    :paste(text) if text.is_blank() and not final_break(text).is_empty() => :enter
    else => none
  }
}

// Most terminals send Alt as an Escape before the key, which `uses_alt` makes two keys. So Escape
// is taken back if Enter or a move other than Tab came with it. Otherwise the payment is dropped.
fn settle_escape(edit app: App, next: Event) {
  edit draft = app.draft_payment else return
  escaped_at = draft.escaped_at.take() else return
  came_together = escaped_at == ui.elapsed()  // Keys that are read together have the same time.
  is_alt = came_together and next is :key(_, _) and ending_at(next) is some(:enter | :move(_))
  if not is_alt { app.draft_payment = none }
}

// The change that the payment asks for, if it can be read.
spec fn typed_change(app: App) -> Change? {
  :enter(app.cursor, app.basis, try money.parse((try app.draft_payment).text))
}

// Puts the payment in its cell and moves on. One that's refused stays in the prompt.
fn finish(edit app: App, ending: Ending) {
  claim if typed_change(old app) is some(change) {
    has_made(old app, change, app)
  } else {
    identical(app.study, old app.study)
  }

  claim identical(app.estimates, old app.estimates)

  // After a move she types another payment, which mustn't land in a new prompt.
  claim ending is :enter or app.prompt == old app.prompt
  claim app.draft_payment is none
    or (app.draft_payment == old app.draft_payment and app.cursor == old app.cursor)

  draft = app.draft_payment else return
  amount = money.parse(draft.text) else return app.refuse("Type an amount such as 1,234.50.")
  was_missing = app.paid().entry(app.cursor, app.basis) is none
  app.apply(:enter(app.cursor, app.basis, amount), may_ask: ending is :enter) catch e {
    return app.refuse(e)
  }

  app.draft_payment = none
  match ending {
    :enter | :tab if was_missing => app.go_to_missing(app.cursor.year)
    :enter => {}
    :tab => app.move_to_next()
    :shift_tab => app.move_to_previous()
    :move(step) => app.move(step.down, step.right)
  }
}
