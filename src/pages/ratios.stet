// The growth from each age to the next, where ratios are excluded and factors selected.
import extra/term_ui as ui
import extra/tui { Style }
import ../app { App }
import ../ladder { Growth, Ratio }
import ../look
import ../money
import ../sheet { Sheet, Tile }
import ../split
import ../triangle { Cell }

const excluded = Style { color: :red }
const no_ratio = Tile { text: "n/a", style: look.muted }

pub fn show(app: App) {
  look.line([
    look.heading_tile("Growth ratios   "),
    Tile { text: "[excluded]   ", style: excluded },
    Tile { text: "(left out)   ", style: look.muted },
    Tile { text: "a average   o override   ", style: look.selected },
    Tile { text: "j judged", style: look.judged },
  ])

  steps = List.filled_by(app.paid().last_age(), age => look.heading_tile(look.step_name(age)))
  first_rows =
    List.filled_by(steps.size, age => ladder.first_counted_row(app.paid(), app.study.choices, age))
  grid = Sheet {
    header: [look.heading_tile("Age")] + steps,
    body: List.filled_by(app.paid().rows.size, index => row_tiles(app, index, first_rows)),
    footer: [all_years_row(app), look.factor_row(app.projection.factors[..steps.size])],
  }

  grid.show(app.cursor_row(), app.cursor.age)
  is_left_out = app.cursor_row() < first_rows[app.cursor.age]
  look.detail(
    "{app.cursor.year}, age {look.step_name(app.cursor.age)}",
    describe_ratio(app, is_left_out),
  )
  look.detail("Column", describe_factor(app))
  look.detail("Tail", describe_tail(app))
  parts = split.of(app.study)
  look.detail("Split", parts.map(found => look.split_text(found)) else "There's no estimate yet.")
}

pub fn keys(edit app: App) {
  if ui.is_pressed(:char('x'), help: "exclude") { app.toggle_ratio() }
  if ui.is_pressed(:char('a'), help: "average") { app.ask_for_average() }
  if ui.is_pressed(:char('A')) { app.ask_for_all_averages() }
  if ui.is_pressed(:char('o'), help: "override") { app.ask_for_override() }
}

fn row_tiles(app: App, index: Size, first_rows: [Size]) -> List<Tile> {
  year = app.paid().first_year + index
  tiles = List.filled_by(first_rows.size, age => {
    ratio_tile(app.study.ratio(Cell { year, age }), is_left_out: index < first_rows[age])
  })

  [look.year_tile(year)] + tiles
}

fn all_years_row(app: App) -> List<Tile> {
  tiles = List.filled_by(app.paid().last_age(), age => {
    app.study.all_years(age).map(growth => Tile { text: look.growth_text(growth) }) else no_ratio
  })

  [look.heading_tile("All")] + tiles
}

fn ratio_tile(ratio: Ratio, is_left_out: Bool) -> Tile {
  match ratio {
    :usable(growth) if is_left_out => Tile {
      text: "({look.growth_text(growth)})",
      style: look.muted,
    }
    :usable(growth) => Tile { text: look.growth_text(growth) }
    :excluded(growth) => Tile { text: "[{look.growth_text(growth)}]", style: excluded }
    :no_base => no_ratio
    :unknown => Tile {}
  }
}

fn describe_ratio(app: App, is_left_out: Bool) -> Text {
  match app.study.ratio(app.cursor) {
    :usable(_) if app.projection.factors[app.cursor.age] is :overridden(_) =>
      "Overridden. {effect_of_toggle(app, "Without it")}"
    :usable(_) if is_left_out => "Left out. {effect_of_toggle(app, "Without it")}"
    :usable(_) => "Used. {effect_of_toggle(app, "Without it")}"
    :excluded(_) => "Excluded. {effect_of_toggle(app, "With it")}"
    :no_base => "No ratio, since the earlier total is zero."
    :unknown => "No ratio yet."
  }
}

fn effect_of_toggle(app: App, opening: Str) -> Text {
  var choices = copy app.study.choices
  choices.toggle(app.cursor)
  match ladder.project(app.paid(), choices).outcome() {
    :needed(amount) => "{opening} the estimate would be ~{money.exact(amount)}."
    :blocked(:needs_judgment(age)) if age == app.cursor.age =>
      "{opening} the column needs a judgment."
    :blocked(_) => ""
  }
}

fn describe_factor(app: App) -> Text {
  match app.projection.factors[app.cursor.age] {
    :learned(growth) => division_text(growth)
    :averaged(growth) => {
      count = app.study.choices.selections.averages.get(app.cursor.age) else panic("it's averaged")
      "The latest {count}: {division_text(growth)}"
    }
    :overridden(override) => "Your override of {ladder.chosen_factor_text(override)} is used."
    :judged(judgment) =>
      "No usable ratios, so your judgment of {ladder.chosen_factor_text(judgment)} is used."
    :needs_judgment => "No usable ratios, so it needs your judgment."
    :tail(_) | :stale_tail(_) => panic("the cursor stops before the tail")
  }
}

fn division_text(growth: Growth) -> Text {
  "{money.exact(growth.to)} / {money.exact(growth.from)} = {look.growth_text(growth, 6)}"
}

fn describe_tail(app: App) -> Text {
  tail = app.study.tail() else return "None. Press l to give one."
  if tail.last_age == app.paid().last_age() {
    return "{look.tail_text(tail)}. Press l to change it."
  }

  "{look.tail_text(tail)} isn't used, since the last age is now {app.paid().last_age()}."
}
