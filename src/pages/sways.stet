// A map of how far each entry sways the estimate.
import extra/term_ui as ui
import extra/tui { Style }
import ../app { App }
import ../layout
import ../look
import ../money { Money, Unit }
import ../sheet { Sheet, Tile }
import ../sway { Greatest, Sway, percent_larger }

pub fn show(app: App) {
  if app.sways.is_empty() {
    return look.nothing_to_show("There's no estimate to sway yet.")
  }

  top = sway.greatest(app.sways)
  title = "Change in the estimate if one {app.basis.noun} were {percent_larger}% larger"
  ui.with_size((columns, _) => {
    (unit, grid) = layout.fitted(
      columns,
      (top?.change else 0).abs(),
      app.shows_cents,
      unit => sheet_in(app, top, unit),
    )
    look.line([look.heading_tile(title), Tile { text: ", {unit.caption}" }])
    grid.show(app.cursor_row(), app.cursor.age)
  })

  describe_cell(app)
}

fn sheet_in(app: App, top: Greatest?, unit: Unit) -> Sheet {
  count = app.paid().rows.size
  first_year = app.paid().first_year
  var body = List.filled_by(
    count,
    index => [look.year_tile(first_year + index)] + List.filled(count, Tile {}),
  )
  for measured in app.sways {
    body[measured.cell.year - first_year][measured.cell.age + 1] = sway_tile(measured, top, unit)
  }

  Sheet { header: look.age_header(count), body }
}

fn sway_tile(measured: Sway, top: Greatest?, unit: Unit) -> Tile {
  change = measured.change else return Tile { text: "n/a", style: look.muted }
  text = unit.format_signed(change)
  if top?.cell == some(measured.cell) { return look.most_swaying_tile(text) }
  Tile { text, style: heat(change.abs(), (top?.change else 0).abs()) }
}

fn heat(size: Money, greatest: Money) -> Style {
  if size <= greatest.div(20, :down) { return look.muted }
  if size <= greatest.div(4, :down) { Style {} } else { Style { color: :magenta } }
}

fn describe_cell(app: App) {
  subject = look.cell_name(app.cursor)
  entry = app.paid().entry(app.cursor, app.basis) else return look.detail(subject, "Not an entry.")
  look.detail(subject, "If {money.exact(entry)} were {money.exact(sway.larger(entry))},")
  change = app.sways.first_where(measured => measured.cell == app.cursor)?.change
    else return ui.text("a total would be out of range, or there would be no estimate.")
  rank = 1 + app.sways.count(other => other.change is some(amount) and amount.abs() > change.abs())
  ui.text(
    "the estimate would move by {Unit.cents.format_signed(change)}. That ranks {rank} of {app.sways.size}."
  )
}
