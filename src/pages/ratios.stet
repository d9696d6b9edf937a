// The growth from each age to the next, where ratios are excluded and columns judged.
import extra/term_ui as ui
import extra/tui { Style }
import ../app { App }
import ../ladder { Ratio }
import ../look
import ../money
import ../sheet { Sheet, Tile }
import ../triangle { Cell }

const excluded = Style { color: :red }

pub fn show(app: App) {
  look.line([
    look.heading_tile("Growth ratios   "),
    Tile { text: "[excluded]   ", style: excluded },
    Tile { text: "j judged", style: look.judged },
  ])

  steps = List.filled_by(app.paid().last_age(), age => look.heading_tile(look.step_name(age)))
  grid = Sheet {
    header: [look.heading_tile("Age")] + steps,
    body: List.filled_by(app.paid().rows.size, index => row_tiles(app, index)),
    footer: [look.factor_row(app.projection)],
  }

  grid.show(app.cursor_row(), app.cursor.age)
  look.detail("{app.cursor.year}, age {look.step_name(app.cursor.age)}", describe_ratio(app))
  look.detail("Column", describe_factor(app))
}

pub fn keys(edit app: App) {
  if ui.is_pressed(:char('x'), help: "exclude or restore") { app.toggle_ratio() }
}

fn row_tiles(app: App, index: Size) -> List<Tile> {
  year = app.paid().first_year + index
  tiles =
    List.filled_by(app.paid().last_age(), age => ratio_tile(app.study.ratio(Cell { year, age })))
  [look.year_tile(year)] + tiles
}

fn ratio_tile(ratio: Ratio) -> Tile {
  match ratio {
    :usable(growth) => Tile { text: look.growth_text(growth) }
    :excluded(growth) => Tile { text: "[{look.growth_text(growth)}]", style: excluded }
    :no_base => Tile { text: "n/a", style: look.muted }
    :unknown => Tile {}
  }
}

fn describe_ratio(app: App) -> Text {
  match app.study.ratio(app.cursor) {
    :usable(_) => "Used. {effect_of_toggle(app, "Without it")}"
    :excluded(_) => "Excluded. {effect_of_toggle(app, "With it")}"
    :no_base => "No ratio, since the earlier total is zero."
    :unknown => "No ratio yet."
  }
}

fn effect_of_toggle(app: App, opening: Str) -> Text {
  var choices = copy app.study.choices
  choices.toggle(app.cursor)
  match ladder.project(app.paid(), choices).outcome() {
    :needed(amount) => "{opening} the estimate would be ~{money.exact(amount)}."
    :blocked(:needs_judgment(age)) if age == app.cursor.age =>
      "{opening} the column needs a judgment."
    :blocked(_) => ""
  }
}

fn describe_factor(app: App) -> Text {
  match app.projection.factors[app.cursor.age] {
    :learned(growth) | :averaged(growth) =>
      "{money.exact(growth.to)} / {money.exact(growth.from)} = {look.growth_text(growth, 6)}"
    :judged(judgment) =>
      "No usable ratios, so your judgment of {ladder.judgment_text(judgment)} is used."
    :needs_judgment => "No usable ratios, so it needs your judgment."
  }
}
