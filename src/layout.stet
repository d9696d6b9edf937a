// What a page does when it has more to show than fits: text scrolls, and a sheet is rounded.
import extra/term_ui as ui
import ./money { Money, Unit }
import ./sheet { Sheet }

const more_rows_than_any_text = 1 << 32

// It leaves the focus to the prompt, so `scroll` itself takes only Page Up and Page Down.
pub fn scrolling(name: Str, children: fn()) {
  ui.scroll(name, takes_focus: false, children)
  if ui.is_pressed(:up) { ui.scroll_by(name, -1) }
  if ui.is_pressed(:down) { ui.scroll_by(name, 1) }
  if ui.is_pressed(:home) { ui.scroll_by(name, -more_rows_than_any_text) }
  if ui.is_pressed(:end) { ui.scroll_by(name, more_rows_than_any_text) }
}

// Rounds a sheet just far enough to fit, but never so far that its largest figure has under three
// digits.
pub fn fitted(
  room: Int,
  largest: Money,
  shows_cents: Bool,
  build: fn(Unit) -> Sheet,
) -> (Unit, Sheet) {
  var unit = Unit.cents, built = build(unit)
  for coarser in Unit.all[1..] {
    if shows_cents or largest.units / coarser.in_cents < 100 or built.width() <= room { break }
    (unit, built) = (coarser, build(coarser))
  }

  (unit, built)
}
