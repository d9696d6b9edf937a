import ./driver {
  Driver, delete, down, end, escape, home, left, page_down, page_up, right, shift_tab, tab, up,
}
import ./example
import ./helpers { Sample, three_years, triangle_of }

test "the estimate heads the screen, or what stands in its way does" {
  var whole = Driver.new(three_years()), partial = Driver.new(triangle_of(["1", "2"]))
  expect whole.press("").contains("Still needed ~405.00 after 2003, up to age 2")
  expect partial.press("").contains("Still needed 2001 at age 1 isn't entered yet.")
}

test "the cursor stops at the edges" {
  var screen = Driver.new(three_years())
  expect screen.press(up + left).contains("2001 at age 0 Actual.")
  expect screen.press((down + right).repeat(5)).contains("2003 at age 2 Projected, not paid.")
}

test "Tab and Shift-Tab go around the pages" {
  var screen = Driver.new(three_years())
  expect screen.press(shift_tab).contains("A projection. It has not been paid.")
  for page in Page.all {
    _ = screen.press(tab)
    expect screen.app.page == page
  }
}

const moving: List<Text> = [up, down, left, right, home, end, page_up, page_down]

// Ten years and three estimates, so that no page fits on a short screen.
fn long_pages(rows: Int) -> Driver {
  var screen = Driver.new(example.taylor_ashe(), (80, rows))
  _ = screen.press("sFirst\rsSecond\rsThird\rp")
  screen
}

fn appearance(edit screen: Driver) -> (Text, Text) {
  frame = screen.frame()
  (frame.text(), ui.highlighted_text(frame))
}

test "a move either shows at once, or does nothing however often it's pressed" {
  set_time_limit(120s)
  var screen = long_pages(16)
  without_estimate = end + delete
  _ = screen.press(each("", without_estimate) + "{each(Page.all).key}")
  _ = screen.press(each("", down.repeat(9) + left.repeat(4)))
  for key in moving {
    (before, cursor) = (appearance(edit screen), screen.app.cursor)
    _ = screen.press(key)
    has_shown = appearance(edit screen) != before
    _ = screen.press(key.repeat(9))
    expect has_shown or (appearance(edit screen) == before and screen.app.cursor == cursor)
  }
}

test "Down alone brings every line of every page into view" {
  page = each(Page.all)
  var tall = long_pages(40), short = long_pages(16)
  var seen = short.press("{page.key}")
  for _ in 0..20 { seen.add(short.press(down)) }

  // A sheet's corner has arrows in place of its first word while there's more to see.
  for line in tall.press("{page.key}").lines() {
    expect seen.contains(line.trim_prefix("Age").trim_prefix("Year"))
  }
}

const looking: List<Text> = [
  up,
  down,
  left,
  right,
  tab,
  "p",
  "r",
  "w",
  "t",
  "e",
  "?",
  "v",
  "c",
  "g",
]

const choosing: List<Text> = [
  "rx", "tx", "rj1.5\r", "rj9000000000000\r", "ra1\r", "rA2\r", "rA\r", "ro0.5\r",
  "ro9000000000000\r", "ro\r", "rl1.05\r", "rl9000000000000\r", "rl\r", "sOK\r",
]

const entering: List<Text> = [
  "p0\r",
  "p0.01\r",
  "p-3\r",
  "p99999999999999.99\r",
  "p" + delete,
  "u",
  "eb1\r",
  "eb2\r",
  "py2000-2006\r",
  "py2001-2002\r",
  "py2001-2005\r",
]

test "any keys can be pressed on a screen of any size" (
  sample: Sample,
  picks: List<u8>,
  columns: u8,
  rows: u8,
) {
  set_time_limit(120s)
  var screen = Driver.new(sample.triangle(), (Int(columns), Int(rows) % 40))
  actions = looking + choosing + entering
  for pick in picks {
    _ = screen.press(actions[pick % actions.size])
    screen.session.send_keys(escape)
    expect screen.app.paid().has_year(screen.app.cursor.year)
  }
}

test "looking, excluding, judging, selecting and saving never change a payment" (
  sample: Sample,
  picks: List<u8>,
) {
  set_time_limit(120s)
  var screen = Driver.new(sample.triangle())
  actions = looking + choosing
  for pick in picks {
    screen.session.send_keys(actions[pick % actions.size])
    _ = screen.press(escape)
    expect screen.app.paid() == sample.triangle()
  }
}
