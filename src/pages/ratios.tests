import ../driver { Driver, backspace, clear_line, down, escape, right }
import ../helpers { four_years, three_years, triangle_of }

test "a ratio says what excluding it would do, and then does that" {
  var screen = Driver.new(three_years())
  expect screen.press("r" + down).contains("Without it the estimate would be ~240.00.")
  without = screen.press("x")
  expect without.contains("2002 [2.250]\n2003\nAll 1.500 1.100\n× 1.500 1.100")
  expect without.contains("Still needed ~240.00")
  expect screen.press("x").contains("Still needed ~405.00")
}

test "excluding a column's last ratio asks for a judgment" {
  var screen = Driver.new(three_years())
  asked = screen.press("r" + right.repeat(3) + "x")
  expect asked.contains("Still needed Age 1→2 has no usable ratios.")
  expect screen.app.prompt == some(:judgment(1))
  expect screen.press(each("0\r", "-1\r", "\r", "1e2\r")).contains("Type a factor above zero")
  judged = screen.press(clear_line + "1.2\r")
  expect judged.contains("× 2.000 j1.200") and judged.contains("Still needed ~510.00")
  expect screen.press("j{backspace}0\r").contains("Still needed ~300.00")
  expect screen.press("x").contains("Still needed ~405.00")
}

test "a column of zeros asks once the last payment is in, and j asks again" {
  var screen = Driver.new(triangle_of(["0 5", ""]))
  expect screen.press("8\r").contains("What factor do you judge")
  expect screen.press(escape).contains("Press j to judge it.")
  expect screen.press("j1.5\r").contains("Still needed ~4.00")
  expect screen.press("r").contains("2001 n/a")
}

test "each column that needs a judgment is asked for in turn" {
  var screen = Driver.new(triangle_of(["0 0 0", "0 10", "10"]))
  expect screen.press("j2\r1.5\r").contains("Still needed ~25.00")
}

test "there's nothing to exclude in an empty cell, or to judge in a column with ratios" {
  var screen = Driver.new(three_years())
  expect screen.press("r" + down + down + "x").contains("no ratio here")
  expect screen.press("j").contains("Exclude them all")
  expect screen.app.study == Driver.new(three_years()).app.study
}

test "a column shows how its factor came about" {
  var screen = Driver.new(three_years())
  expect screen.press("r").contains("Column 600.00 / 300.00 = 2.000000")
  expect screen.press(right + "x1.000001\r").contains("your judgment of 1.000001 is used.")
  expect screen.press("j\r").contains("your judgment of 1.000001 is used.")
}

test "what excluding a ratio would do allows for the judgments" {
  var screen = Driver.new(three_years())
  expect screen.press("r" + right + "x1.2\rx").contains("Without it the estimate would be ~510.00.")
}

test "an exclusion outlasts a correction to zero, which leaves no ratio to show or restore" {
  var screen = Driver.new(four_years())
  expect screen.press("r{down}x").contains("Still needed ~704.50")
  zeroed = screen.press("p0\rr")
  expect zeroed.contains("Still needed ~704.50") and zeroed.contains("\n2023 n/a 1.057\n")
  expect zeroed.contains("May be too low: 2023 grew from zero")
  expect screen.press("x").ends_with("There's no ratio here to exclude.")

  corrected = screen.press("p250.000\rr")
  expect screen.app.paid().rows[1][0] == 250 and corrected.contains("\n2023 [1.400] 1.057\n")
  expect corrected.contains("Still needed ~704.50")
  expect screen.press("x").contains("Still needed ~486.33")
}
