// The triangle of payments, with its unpaid corner filled in.
import extra/term_ui as ui
import ../app { App }
import ../layout
import ../look
import ../money { Money, Unit }
import ../sheet { Sheet, Tile }
import ../sway
import ../typing

pub fn show(app: App) {
  ui.with_size((columns, _) => {
    (unit, grid) =
      layout.fitted(columns, largest_total(app), app.shows_cents, unit => sheet_in(app, unit))
    title = if app.basis is :cumulative { "Cumulative payments" } else { "Yearly payments" }
    look.line([
      look.heading_tile(title),
      Tile { text: ", {unit.caption}   " },
      Tile { text: "~projected   ", style: look.projected },
      look.most_swaying_tile("sways most"),
    ])
    grid.show(app.cursor_row(), app.cursor.age)
  })

  describe_cell(app)
}

pub fn keys(edit app: App) {
  typing.starting_keys(edit app)
  if ui.is_pressed(:delete) { app.erase() }
  if ui.is_pressed(:char('y'), help: "years") { app.ask_for_years() }
}

fn largest_total(app: App) -> Money { app.paid().rows.filter_map(row => row.max()).max() else 0 }

fn sheet_in(app: App, unit: Unit) -> Sheet {
  count = app.paid().rows.size
  var body = List.filled_by(count, index => row_tiles(app, index, unit))
  if sway.greatest(app.sways) is some(top) {
    edit tile = body[top.cell.year - app.paid().first_year][top.cell.age + 1]
    tile = look.most_swaying_tile(tile.text)
  }

  var header = look.age_header(count)
  if app.study.tail() is not none { header.push(look.heading_tile("Later")) }
  Sheet {
    header: header + [look.heading_tile("Needed")],
    body,
    footer: [look.factor_row(app.projection.factors) + [Tile {}, Tile {}]],
    has_totals: true,
  }
}

fn row_tiles(app: App, index: Size, unit: Unit) -> List<Tile> {
  year = app.paid().first_year + index
  tiles = app.projection.figures(index, app.basis).map(figure => look.figure_tile(figure, unit))
  [look.year_tile(year)] + tiles + [needed_tile(app.projection.needed_by(index), unit)]
}

fn needed_tile(needed: Money?, unit: Unit) -> Tile {
  if needed is some(amount) { look.projected_tile(amount, unit) } else { look.unknown_tile }
}

// Gives the cursor's cell on both bases, to the cent however the sheet is rounded.
fn describe_cell(app: App) {
  total = app.projection.figures(app.cursor_row(), :cumulative)[app.cursor.age]
  payment = app.projection.figures(app.cursor_row(), :yearly)[app.cursor.age]
  kind = match total {
    :actual(_) => "Actual."
    :projected(amount) if amount == 0 => "Projected. Zero can't grow, so this may be too low."
    :projected(_) => "Projected, not paid."
    :missing => "Not entered yet. Type the amount."
    :unknown => "Still to come, and can't be projected yet."
  }

  (subject, when) = if app.cursor.age > app.paid().last_age() {
    ("{app.cursor.year}, later", "after {app.cursor.paid_in() - 1}")
  } else {
    (look.cell_name(app.cursor), "in {app.cursor.paid_in()}")
  }

  look.detail(subject, kind)
  look.line([
    look.figure_tile(payment),
    Tile { text: " {when}, making " },
    look.figure_tile(total),
    Tile { text: " in all" },
  ])
}
