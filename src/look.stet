// The styles, wording and kinds of line that the pages share.
import extra/term_ui as ui
import extra/tui { Run, Style }
import ./ladder { Factor, Figure, Growth, Obstacle, Tail }
import ./money { Money, Unit }
import ./sheet { Tile }
import ./split { Split }
import ./study { Study }
import ./triangle { Cell }
import ./zeros { Zero }

pub const heading = Style { bold: true }
pub const muted = Style { dim: true }
pub const projected = Style { color: :cyan, italic: true }
pub const wanted = Style { color: :yellow, bold: true }
pub const judged = Style { color: :green }
pub const selected = Style { color: :green, bold: true }

pub fn cell_name(cell: Cell) -> Text { "{cell.year} at age {cell.age}" }

pub fn step_name(age: Int) -> Text { "{age}→{age + 1}" }

// A projection always has a ~ before it, since a terminal may show no color or italics.
pub fn projected_tile(amount: Money, unit: Unit = :cents) -> Tile {
  Tile { text: "~{unit.format(amount)}", style: projected }
}

pub fn estimate_tiles(needed: Money, source: Study) -> List<Tile> {
  reach = source.tail().map(tail => "with a tail of {tail_text(tail)}")
    else "up to age {source.paid.last_age()}"
  [projected_tile(needed), Tile { text: " after {source.paid.latest_year()}, {reach}" }]
}

pub fn tail_text(tail: Tail) -> Text {
  "{ladder.chosen_factor_text(tail.factor)} past age {tail.last_age}"
}

pub fn split_text(parts: Split) -> Text {
  tail = "Tail {Unit.cents.format_signed(parts.tail)}"
  base = parts.base
    else return "There's no base. Base and Selections {money.exact(parts.selections)}, {tail}"
  "Base {money.exact(base)}, Selections {Unit.cents.format_signed(parts.selections)}, {tail}"
}

// Draws the line that goes under an estimate from this study, if it needs one.
pub fn zero_warning(source: Study, margin: Int = 0) {
  found = zeros.find(source.paid, has_tail: source.tail() is not none)
  if found.is_empty() { return }
  ui.canvas(height: :fixed(1), (edit frame) => {
    frame.put(0, 0, zero_warning_text(found, frame.columns - margin), wanted)
  })
}

// Names as many as fit, and counts the rest.
fn zero_warning_text(found: [Zero], room: Int) -> Text {
  opening = "May be too low: "
  var text = opening + found.size.with_noun("zero", "zeros"), named = List<Text>()
  for zero in found {
    named.push(match zero {
      :latest(year) => "{year} totals zero"
      :grew_from(cell) => "{cell.year} grew from zero at ages {step_name(cell.age)}"
    })

    rest = if named.size < found.size { ", and {found.size - named.size} more" } else { "" }
    longer = opening + named.join(", ") + rest
    if longer.char_count() > room { break }
    text = longer
  }

  text
}

pub fn most_swaying_tile(text: Str) -> Tile {
  Tile { text: "*{text}", style: Style { color: :magenta, bold: true } }
}

pub const unknown_tile = Tile { text: "?", style: muted }

pub fn figure_tile(figure: Figure, unit: Unit = :cents) -> Tile {
  claim result.text.starts_with("~") == (figure is :projected(_))

  match figure {
    :actual(amount) => Tile { text: unit.format(amount) }
    :projected(amount) => projected_tile(amount, unit)
    :missing => Tile { text: "___", style: wanted }
    :unknown => unknown_tile
  }
}

pub fn growth_text(growth: Growth, places: u8 = 3) -> Text {
  (F64(growth.to) / F64(growth.from)).to_fixed(places)
}

fn factor_tile(factor: Factor) -> Tile {
  match factor {
    :learned(growth) => Tile { text: growth_text(growth), style: heading }
    :averaged(growth) => Tile { text: "a{growth_text(growth)}", style: selected }
    :overridden(override) => Tile { text: "o{F64(override).to_fixed(3)}", style: selected }
    :judged(judgment) => Tile { text: "j{F64(judgment).to_fixed(3)}", style: judged }
    :tail(tail) => Tile { text: "t{F64(tail).to_fixed(3)}", style: selected }
    :needs_judgment | :stale_tail(_) => Tile { text: "?", style: wanted }
  }
}

// Each factor stands under the age that it multiplies.
pub fn factor_row(factors: [Factor]) -> List<Tile> {
  [heading_tile("×")] + factors.map(factor => factor_tile(factor))
}

pub fn heading_tile(text: Str) -> Tile { Tile { text, style: heading } }

pub fn year_tile(year: Int) -> Tile { heading_tile(year.zero_pad(4)) }

pub fn age_header(count: Size) -> List<Tile> {
  [heading_tile("Age")] + List.filled_by(count, age => heading_tile("{age}"))
}

pub fn obstacle_text(obstacle: Obstacle) -> Text {
  match obstacle {
    :missing(cell) => "{cell_name(cell)} isn't entered yet."
    :needs_judgment(age) => "Age {step_name(age)} has no usable ratios."
    :stale_tail(age) => "The tail was for age {age}."
    :too_large => "A projected total reaches 100 trillion. Check the ratios."
  }
}

// Draws tiles one after another, as a sentence.
pub fn line(tiles: [Tile]) {
  ui.styled_text(tiles.map(tile => Run { text: tile.text, style: tile.style }))
}

pub fn detail(subject: Str, text: Str) { line([heading_tile(subject), Tile { text: "  {text}" }]) }

pub fn field(name: Str, text: Str) {
  ui.row(() => {
    ui.label(name, style: heading, width: :fixed(14))
    ui.text(text, width: :fill)
  })
}

pub fn nothing_to_show(reason: Str) {
  ui.text(reason)
  ui.spacer()
}
