// Reads the warning that an estimate may be too low back from the screen.
import ./app { Page }
import ./driver { Driver, down, end }
import ./helpers { Sample, four_years, three_years, triangle_of }

fn warnings(shown: Str) -> List<Text> {
  shown.lines().filter(line => line.starts_with("May be too low")).map(line => Text(line))
}

test "a year at zero is named on every page, and stays with the estimate that's saved" {
  var screen = Driver.new(three_years(2023))
  warning = "up to age 2\nMay be too low: 2025 totals zero\n"
  _ = screen.press(down + down + "0\r")
  for key in "prwte?".chars {
    expect screen.press("{key}").contains("Still needed ~45.00 after 2025, {warning}")
  }

  expect screen.press("sPrudent\rp300\r").contains("Still needed ~405.00")
  expect warnings(screen.press("")).is_empty()

  if each(false, true) { screen.reopen() }
  shown = screen.press("e")
  expect shown.contains("Estimate 1 ~45.00 after 2025, {warning}") and warnings(shown).size == 1
}

test "growth from zero is named with its ages, and is still left out of the factor" {
  var screen = Driver.new(triangle_of(["100 200 220", "0 1000", "50"], 2023))
  shown = screen.press("")
  expect shown.contains("× 2.000 1.100") and shown.contains("Still needed ~160.00")
  expect warnings(shown) == ["May be too low: 2024 grew from zero at ages 0→1"]
}

test "each zero is named or counted whenever there's an estimate, and nothing else is" (
  sample: Sample,
  zeroed: List<(u8, u8)>,
  page: Page,
  columns: u8,
) {
  set_time_limit(120s)
  var drawn = sample
  for (index, age) in zeroed.first_items(8) { drawn.cells[index % 5][age % 5].hundreds = 0 }
  var screen = Driver.of(drawn.study(), (80 + Int(columns), 24))
  shown = warnings(screen.press("{page.key}"))
  zeros = drawn.model().zeros()
  if drawn.model().estimate() is none or zeros.is_empty() {
    expect shown.is_empty()
    return
  }

  named = zeros.filter(zero => shown.any(line => line.contains(zero)))
  rest = if named.size < zeros.size { ", and {zeros.size - named.size} more" } else { "" }
  expect shown == ["May be too low: {named.join(", ")}{rest}"] and not named.is_empty()
  fits = "May be too low: {zeros.join(", ")}".char_count() < 80 + Int(columns)
  expect fits == rest.is_empty()

  // A saved estimate keeps the warning when a new year leaves no current one.
  _ = screen.press("sPrudent\rpy2001-2006\r")
  expect warnings(screen.press("e")) == shown
}

test "the oldest year has no ages to project, and a recovery can bring a year back to zero" {
  var screen = Driver.new(triangle_of(["100 50 0", "200 0", "300"]))
  expect warnings(screen.press(each("", "v"))) == ["May be too low: 2002 totals zero"]
}

test "with a tail the oldest year's zero is named too, and a saved estimate goes by its own tail" {
  var screen = Driver.new(triangle_of(["", ""], 2024))
  judged = screen.press("0\r0\r100\r2\r")
  expect judged.contains("Still needed ~100.00") and warnings(judged).is_empty()

  expect screen.press("sBefore\rrl1.1\r").contains("Still needed ~120.00")
  expect warnings(screen.press("e")) == ["May be too low: 2024 totals zero"]
  expect screen.press("sAfter\ru")
    .contains("Estimate 2 ~120.00 after 2025, with a tail of 1.1 past age 1\nMay be too low: 2024")
  expect warnings(screen.press("")).size == 1
}

test "zeros that don't fit are counted, however narrow the screen" {
  (columns, text) = each(
    (81, "2002 totals zero, 2003 totals zero, 2004 totals zero, and 1 more"),
    (80, "2002 totals zero, 2003 totals zero, and 2 more"),
    (50, "2002 totals zero, and 3 more"),
    (30, "4 zeros"),
  )

  var screen = Driver.new(triangle_of(["100 150 165 170", "0 5 0", "0 0", "0"]), (columns, 24))
  expect warnings(screen.press("")) == ["May be too low: {text}"]
}

test "a warning that would just fill the line reads the same once it's saved" {
  var screen = Driver.new(triangle_of(["0 100 100 100", "0 0 100", "100 100", "100"]))
  shown = warnings(screen.press("sPrudent\r"))
  expect shown.size == 2 and shown[0] == shown[1]
}

test "a negative estimate has no warning, and is saved as it is" {
  var screen = Driver.new(four_years())
  shown = screen.press(end + "0\r")
  expect shown.contains("× 2.000 1.100 0.000") and shown.contains("Still needed ~-1,070.00")
  expect warnings(shown).is_empty()

  _ = screen.press("sPrudent\r")
  screen.reopen()
  expect screen.press("e").contains("Estimate 1 ~-1,070.00")
}
