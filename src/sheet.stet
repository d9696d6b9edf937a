// A table that scrolls both ways to follow a cursor, while its headings and totals stay in place.
import extra/term_ui as ui
import extra/tui { Frame, Style }

pub data Tile { text: Text = "", style: Style = Style {} }

// Every row has as many tiles as the header. The first column is always shown, and so is the last
// if it holds totals and there's room.
pub data Sheet {
  header: List<Tile>,
  body: List<List<Tile>>,
  footer: List<List<Tile>> = [],
  has_totals: Bool = false,
}

// Each width but the first includes the space before its column.
fn Sheet.widths(self) -> List<Int> {
  var widths = @header.map(tile => Int(tile.text.char_count()))
  for row in @body { widen(edit widths, row) }
  for row in @footer { widen(edit widths, row) }
  for edit width in widths[1..] { width += 1 }
  widths
}

fn widen(edit widths: [Int], row: [Tile]) {
  for column, tile in row { widths[column] = max(widths[column], tile.text.char_count()) }
}

pub fn Sheet.width(self) -> Int { @widths().sum() }

// The cursor's column is counted from the one after the rows' headings.
pub fn Sheet.show(self, row: Size, column: Size, height: ui.Length = :fill) {
  ui.canvas(height: height, (edit frame) => @draw(edit frame, row, column + 1))
}

// Returns the start and end of a run of items around `cursor` that fits in `room`. It's empty if
// even that one doesn't fit, since a number that was cut short would read as another number.
fn window(sizes: [Int], cursor: Size, room: Int) -> (Size, Size) {
  require cursor < sizes.size

  if sizes[cursor] > room { return (cursor, cursor) }
  var start = cursor, end = cursor + 1, left = room - sizes[cursor]
  loop {
    fits_before = start > 0 and sizes[start - 1] <= left
    fits_after = end < sizes.size and sizes[end] <= left
    if fits_before and (not fits_after or cursor - start < end - cursor) {
      start -= 1
      left -= sizes[start]
    } else if fits_after {
      left -= sizes[end]
      end += 1
    } else {
      return (start, end)
    }
  }
}

// A column that's on the screen, and the position just past its right edge.
data Placed { column: Size, edge: Int }

const max_extra_gap = 2

fn Sheet.place_columns(self, cursor: Size, room: Int) -> List<Placed> {
  var widths = @widths()
  extra_gap = ((room - widths.sum()) / (widths.size - 1)).clamp(0, max_extra_gap)
  for edit width in widths[1..] { width += extra_gap }

  last = widths.size - 1
  shows_totals = @has_totals and widths[0] + widths[cursor] + widths[last] <= room
  pinned = widths[0] + if shows_totals { widths[last] } else { 0 }
  scrolling = if @has_totals { widths[1..last] } else { widths[1..] }
  (start, end) = window(scrolling, cursor - 1, room - pinned)

  var placed = List<Placed>(), edge = 0
  for column, width in widths {
    if column == 0 or start < column <= end or (column == last and shows_totals) {
      edge += width
      placed.push(Placed { column, edge })
    }
  }

  placed
}

fn Sheet.draw(self, edit frame: Frame, cursor_row: Size, cursor_column: Size) {
  columns = @place_columns(cursor_column, frame.columns)

  // On a short screen the footer gives way to the cursor's row.
  room = max(frame.rows - 1 - @footer.size, 1)
  (top, bottom) = window(List.filled(@body.size, 1), cursor_row, room)
  draw_row(edit frame, 0, @header, columns, none)
  for index in top..bottom {
    cursor = if index == cursor_row { some(cursor_column) } else { none }
    draw_row(edit frame, 1 + index - top, @body[index], columns, cursor)
  }

  for index, row in @footer {
    draw_row(edit frame, 1 + bottom - top + index, row, columns, none)
  }

  last_scrolling = @header.size - if @has_totals { 2 } else { 1 }
  var arrows = ""
  if not columns.any(placed => placed.column == 1) { arrows.add("←") }
  if top > 0 { arrows.add("↑") }
  if bottom < @body.size { arrows.add("↓") }
  if not columns.any(placed => placed.column == last_scrolling) { arrows.add("→") }

  // The corner says which ways there's more to see.
  if not arrows.is_empty() {
    frame.put(0, 0, arrows.pad_end(columns[0].edge), Style { bold: true })
  }
}

fn draw_row(edit frame: Frame, line: Int, tiles: [Tile], columns: [Placed], cursor: Size?) {
  for placed in columns {
    tile = tiles[placed.column]
    is_cursor = cursor == some(placed.column)
    text = tile.text.pad_start(1)  // So that the cursor shows on an empty tile.
    frame.put(placed.edge - text.char_count(), line, text, Style {
      ..tile.style,
      reverse: is_cursor,
    })
  }
}
