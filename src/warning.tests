// Reads the warning that an estimate may be too low back from the screen.
import json
import ./app { App }
import ./driver { Driver, down }
import ./helpers { triangle_of }
import ./workbook { Workbook }

fn warnings(shown: Str) -> List<Text> {
  shown.lines().filter(line => line.starts_with("May be too low")).map(line => Text(line))
}

test "a year at zero is named on every page, and stays with the estimate that's saved" {
  var screen = Driver.new(triangle_of(["100 150 165", "200 450", "300"], 2023))
  warning = "up to age 2\nMay be too low: 2025 totals zero\n"
  _ = screen.press(down + down + "0\r")
  for key in "prwte?".chars {
    expect screen.press("{key}").contains("Still needed ~45.00 after 2025, {warning}")
  }

  expect screen.press("sPrudent\rp300\r").contains("Still needed ~405.00")
  expect warnings(screen.press("")).is_empty()

  if each(false, true) {
    screen.app = App.new(json.decode_saved<Workbook>(json.encode(screen.app.workbook())))
  }

  shown = screen.press("e")
  expect shown.contains("Estimate 1 ~45.00 after 2025, {warning}") and warnings(shown).size == 1
}

test "growth from zero is named with its ages, and is still left out of the factor" {
  var screen = Driver.new(triangle_of(["100 200 220", "0 1000", "50"], 2023))
  shown = screen.press("")
  expect shown.contains("× 2.000 1.100") and shown.contains("Still needed ~160.00")
  expect warnings(shown) == ["May be too low: 2024 grew from zero at ages 0→1"]
}
