import ../driver { Driver, down, end, escape, home, page_down, right }
import ../helpers { three_years, triangle_of }

test "an estimate is saved with its reasons and choices, and outlasts later changes" {
  var screen = Driver.new(three_years())
  record = """
    Estimate 1 ~510.00 after 2003, up to age 2
    Reasons 2001 settled too quickly.
    Excluded 2001 at 1→2
    Judged 1.2 for 1→2
    Saved 1970-01-01 (UTC).
    """
  expect screen.press("r" + right + "x1.2\rs2001 settled too quickly.\r").contains(record + "\n")
  expect screen.press("uup7\re").contains(record + " The payments have changed since.")
}

test "saving needs both reasons and an estimate" {
  var screen = Driver.new(three_years()), unjudged = Driver.new(triangle_of(["0 1", "2"]))
  expect screen.press("s \r").contains("Give your reasons") and screen.app.estimates.is_empty()
  expect unjudged.press("s").contains("no estimate to save") and not unjudged.has_prompt()
}

test "half-written reasons wait while she looks something up" {
  var screen = Driver.new(three_years())
  _ = screen.press("sLooks " + escape)
  expect screen.press("tsfair\r").contains("Reasons Looks fair")
  expect screen.press("sAgain\r")
    .contains("Estimate 2 ~405.00 after 2003, up to age 2\nReasons Again")
}

test "Page Down scrolls a long list of estimates" {
  var screen = Driver.new(three_years())
  expect not screen.press("sFirst\r" + "sLater\r".repeat(5)).contains("First")
  expect screen.press(page_down.repeat(3)).contains("First")
}

test "Down, End and Home scroll a long list of estimates" {
  var screen = Driver.new(three_years())
  _ = screen.press("sFirst\r" + "sLater\r".repeat(3))
  expect screen.press(each(down.repeat(30), end)).contains("First")
  expect screen.press(home).contains("Estimate 4")
}

test "an estimate keeps its own years, and lists only the judgments that it used" {
  var screen = Driver.new(three_years())
  _ = screen.press("r" + right + "x1.2\rxsRestored\r")
  expect screen.press("py2001-2004\re").contains(
    "Estimate 1 ~405.00 after 2003, up to age 2\nReasons Restored\nExcluded none\nJudged none"
  )
}

test "a saved estimate lists all its selections, even those that an override wins over" {
  var screen = Driver.new(three_years())
  record = """
    Judged 1.2 for 1→2 (overridden)
    Averaged the latest 2 for 0→1, the latest 1 for 1→2
    Overridden 1.5 for 1→2
    Tail none
    Split Base 510.00, Selections +315.00, Tail 0.00
    """
  expect screen.press("r{right}a1\rx1.2\ro1.5\r{home}a2\rsPrudent\r").contains(record)
}

test "a saved estimate with any selection shows its split, which may have no base" {
  var screen = Driver.new(three_years())
  (keys, split) = each(
    ("a9\r", "Base 405.00, Selections 0.00, Tail 0.00"),
    ("l1\r", "Base 405.00, Selections 0.00, Tail 0.00"),
    ("{right}o1.2\rx", "There's no base. Base and Selections 510.00, Tail 0.00"),
  )

  expect screen.press("r{keys}sPrudent\r").contains("\nSplit {split}\n")
}
