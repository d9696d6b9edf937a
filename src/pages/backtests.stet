// The method's record: how far it missed from each earlier year, and one of those tests in full.
import extra/term_ui as ui
import ../app { App }
import ../backtest { Comparison, Line }
import ../layout
import ../look
import ../money { Money, Unit }
import ../moves
import ../sheet { Sheet, Tile }

pub fn show(app: App) {
  year = app.test_year() else return look.nothing_to_show("A test takes three accident years.")
  lines = backtest.run(app.study, year, app.filters_test_ratios)

  overview(app).show(0, year - app.paid().first_year - 1, height: :fixed(2))
  ui.separator()
  show_detail(lines, app.test_row(year))
  look.detail("As of {year}", "It uses payments to {year}, and only ages reached by then.")
  if lines.filter_map(line => line.obstacle).last() is some(obstacle) {
    ui.text("It stops short: {look.obstacle_text(obstacle)}", style: look.wanted)
  }

  if app.filters_test_ratios {
    ui.text(
      "Your exclusions are applied, though you chose them with hindsight.",
      style: look.wanted,
    )
  } else {
    ui.text("Your exclusions and judgments came later, so they aren't used.")
  }

  describe_selections(app, year)
}

fn describe_selections(app: App, year: Int) {
  selections = app.study.choices.selections
  if app.filters_test_ratios and not selections.averages.is_empty() {
    ui.text("So are your averages, of the latest ratios as of {year}.", style: look.wanted)
  } else if not selections.averages.is_empty() {
    ui.text("Nor are your averages. Press x to use them with your exclusions.")
  }

  if not selections.overrides.is_empty() or selections.tail is not none {
    ui.text("A test never uses an override or a tail.")
  }
}

pub fn keys(edit app: App) {
  for step in moves.by_key {
    help = match step.key {
      :left => "earlier"
      :right => "later"
      else => ""
    }

    if ui.is_pressed(step.key, help: help) { app.move_test(step.down, step.right) }
  }

  if ui.is_pressed(:char('x'), help: "exclusions") {
    app.filters_test_ratios = not app.filters_test_ratios
  }
}

fn overview(app: App) -> Sheet {
  var header: List<Tile> = [look.heading_tile("As of")]
  var misses: List<Tile> = [look.heading_tile("Miss")]
  for year in app.paid().first_year + 1..app.paid().latest_year() {
    total = backtest.total(backtest.run(app.study, year, app.filters_test_ratios))
    header.push(look.year_tile(year))
    misses.push(Tile { text: total.map(comparison => percent_missed(comparison)) else "n/a" })
  }

  Sheet { header, body: [misses] }
}

// Left and Right pick the year, so this sheet can't scroll sideways, and is rounded if it must be.
fn show_detail(lines: [Line], row: Size) {
  ui.with_size((columns, _) => {
    (unit, grid) = layout.fitted(columns, largest_amount(lines), false, unit => detail(lines, unit))
    if unit is not :cents { ui.text("Amounts are {unit.caption}.") }
    grid.show(row, 0)
  })
}

fn largest_amount(lines: [Line]) -> Money {
  compared = lines.filter_map(line => line.span?.comparison)
  compared.map(one => max(one.forecast.abs(), one.actual.abs())).max() else 0
}

fn detail(lines: [Line], unit: Unit) -> Sheet {
  titles = ["Year", "Ages", "Forecast", "Paid since", "Miss", "%"]
  body = lines.map(line => {
    ages = line.span.map(span => "{span.from_age}→{span.to_age}") else "none"
    [look.year_tile(line.year), Tile { text: ages }] + comparison_tiles(line.span?.comparison, unit)
  })

  footer = [look.heading_tile("All"), Tile {}] + comparison_tiles(backtest.total(lines), unit)
  Sheet {
    header: titles.map(title => look.heading_tile(title)),
    body,
    footer: [footer],
    has_totals: true,
  }
}

fn comparison_tiles(comparison: Comparison?, unit: Unit) -> List<Tile> {
  compared = comparison else return List.filled(4, Tile {})
  [
    look.projected_tile(compared.forecast, unit),
    Tile { text: unit.format(compared.actual) },
    Tile { text: unit.format_signed(compared.miss()) },
    Tile { text: percent_missed(compared) },
  ]
}

// Above zero, the forecast was too high.
fn percent_missed(comparison: Comparison) -> Text {
  if comparison.actual == 0 { return "n/a" }
  percent = 100.0 * F64(comparison.miss()) / F64(comparison.actual.abs())
  "{if percent > 0.0 { "+" } else { "" }}{percent.to_fixed(1)}%"
}
