fn tiles(line: Str) -> List<Tile> { line.words().map(word => Tile { text: word }) }

fn drawn(columns: Int, rows: Int, cursor_row: Size, cursor_column: Size) -> Frame {
  sample = Sheet {
    header: tiles("year a b c sum"),
    body: [tiles("2001 11 12 13 36"), tiles("2002 21 22 23 66"), tiles("2003 31 32 33 96")],
    footer: [tiles("all 63 66 69 198")],
    has_totals: true,
  }

  var session = ui.Session.new((columns, rows))
  session.render((edit provider) => with ui.View = edit provider {
    sample.show(cursor_row, cursor_column)
  })
}

fn lines(frame: Frame) -> List<Text> { frame.text().lines().map(line => Text(line.trim_end())) }

test "a sheet that fits is drawn whole" {
  expect lines(drawn(17, 5, 0, 0)) == [
    "year  a  b  c sum", "2001 11 12 13  36", "2002 21 22 23  66", "2003 31 32 33  96",
    " all 63 66 69 198",
  ]
}

test "headings and totals stay while the rest scrolls" {
  expect lines(drawn(14, 3, 1, 2)) == ["←↑↓   b  c sum", "2002 22 23  66", " all 66 69 198"]
}

test "the cursor's figure is shown whole or not at all" {
  (columns, row, column) = (each(0..20), each(0..3), each(0..3))
  expect ui.highlighted_text(drawn(columns, each(2..6), row, column))
    == if columns < 7 { "" } else { "{row + 1}{column + 1}" }
}
