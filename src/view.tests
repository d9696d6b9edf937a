import ./driver { Driver, delete, down, escape, left, right, small, up }
import ./helpers { Sample, triangle_of }

test "the estimate heads the screen, or what stands in its way does" {
  var whole = small(), partial = Driver.new(triangle_of(["1", "2"]))
  expect whole.press("").contains("Still needed ~405.00 after 2003, up to age 2")
  expect partial.press("").contains("Still needed 2001 at age 1 isn't entered yet.")
}

test "the cursor stops at the edges" {
  var screen = small()
  expect screen.press(up + left).contains("2001 at age 0 Actual.")
  expect screen.press((down + right).repeat(5)).contains("2003 at age 2 Projected, not paid.")
}

test "Tab and Shift-Tab go around the pages" {
  var screen = small()
  expect screen.press("\x1b[Z").contains("A projection. It has not been paid.")
  for page in Page.all {
    _ = screen.press("\t")
    expect screen.app.page == page
  }
}

const looking: List<Text> = [
  up,
  down,
  left,
  right,
  "\t",
  "p",
  "r",
  "w",
  "t",
  "e",
  "?",
  "v",
  "c",
  "g",
]

const choosing: List<Text> = ["rx", "tx", "rj1.5\r", "rj9000000000000\r", "sOK\r"]

const entering: List<Text> = [
  "p0\r",
  "p0.01\r",
  "p-3\r",
  "p99999999999999.99\r",
  "p" + delete,
  "u",
  "py2000-2006\r",
  "py2001-2002\r",
  "py2001-2005\r",
]

test "any keys can be pressed on a screen of any size" (
  sample: Sample,
  picks: List<u8>,
  columns: u8,
  rows: u8,
) {
  set_time_limit(120s)
  var screen = Driver.new(sample.triangle(), (Int(columns), Int(rows) % 40))
  actions = looking + choosing + entering
  for pick in picks {
    _ = screen.press(actions[pick % actions.size])
    screen.session.send_keys(escape)
    expect screen.app.paid().has_year(screen.app.cursor.year)
  }
}

test "looking, excluding, judging and saving never change a payment" (
  sample: Sample,
  picks: List<u8>,
) {
  set_time_limit(120s)
  var screen = Driver.new(sample.triangle())
  actions = looking + choosing
  for pick in picks {
    screen.session.send_keys(actions[pick % actions.size])
    _ = screen.press(escape)
    expect screen.app.paid() == sample.triangle()
  }
}
