import extra/term_ui as ui
import ../driver { Driver, down, left, right, up }
import ../helpers { Sample, at, four_years, triangle_of, with_next_diagonal }

test "the latest test opens first, and the arrows choose another" {
  var screen = Driver.new(with_next_diagonal())
  latest = screen.press("t" + right)
  expect latest.contains("left earlier right later x exclusions s save estimate")
  expect latest.contains("As of 2002 2003\nMiss -60.0% -23.3%")
  expect latest.contains(
    "2003 0→1 ~300.00 400.00 -100.00 -25.0%\nAll ~345.00 450.00 -105.00 -23.3%"
  )
  expect screen.press(left + left).contains("All ~100.00 250.00 -150.00 -60.0%")
  expect screen.press(right) == latest
}

test "Up moves at once, after a step back to a test with fewer rows" {
  var screen = Driver.new(with_next_diagonal())
  _ = screen.press("t" + down.repeat(3) + left)
  expect ui.highlighted_text(screen.frame()).ends_with("0→1")
  _ = screen.press(up)
  expect ui.highlighted_text(screen.frame()).ends_with("none")
}

test "correcting a later payment changes what was paid, and not the forecast" {
  var screen = Driver.new(with_next_diagonal())
  expect screen.press(down + down + right + "900\rt").contains("All ~345.00 650.00")
}

test "correcting a payment from before the test's year changes its forecast" {
  var screen = Driver.new(four_years())
  expect screen.press("t").contains("All ~136.67 220.00 -83.33 -37.9%")
  expect screen.press("p{right}250\rt").contains("All ~2.00 220.00 -218.00 -99.1%")
}

test "exclusions are applied only on request, and are then called hindsight" {
  var screen = Driver.new(with_next_diagonal())
  expect screen.press("r" + down + "xt").contains("All ~345.00")
  applied = screen.press("x")
  expect applied.contains("All ~195.00") and applied.contains("hindsight")
}

test "the page says why there's no test of the past, or why one stops short" {
  var short = Driver.new(triangle_of(["1 2", "3"]))
  var zeros = Driver.new(triangle_of(["0 2 3", "4 5", "6"]))
  expect short.press("t" + left).contains("A test takes three accident years.")
  expect zeros.press("t").contains("It stops short: Age 0→1 has no usable ratios.\n")
}

test "a forecast that missed a recovery was too high" {
  var screen = Driver.new(triangle_of(["100 90 90", "200 150", "300"]))
  expect screen.press("t").contains("2002 0→1 ~-20.00 -50.00 +30.00 +60.0%")
}

test "every test on the screen is the model's" (
  sample: Sample,
  erased: [u8; 2],
  filters_ratios: Bool,
) {
  var (opened, model) = (sample.study(), sample.model())
  for index in erased {
    if index < sample.years and model.rows[index].pop() is not none {
      opened = opened.after(:erase(at(2001 + index, model.rows[index].size)))
    }
  }

  var screen = Driver.of(opened, (200, 24))
  var shown = screen.press(if filters_ratios { "tx" } else { "t" })
  for year in reverse 2002..2000 + sample.years {
    for line in model.backtest_lines(year, filters_ratios) { expect shown.contains("\n{line}") }

    // The overview gives the same miss as the table's last line.
    all = words_of(shown, "All")
    expect words_of(shown, "Miss")[year - 2001] == if all.size == 1 { "n/a" } else { all[4] }
    shown = screen.press(left)
  }
}

fn words_of(shown: Str, first: Str) -> List<Text> {
  line = shown.lines().first_where(line => line.starts_with(first)) else panic("no such line")
  line.words().map(word => Text(word))
}

test "amounts in trillions leave room for the miss" {
  var screen = Driver.new(triangle_of([
    "1000000000000 2000000000000 2000000000000",
    "3000000000000 9000000000000",
    "1",
  ]))
  expect screen.press("t").contains("Paid since Miss %")
}

fn cents_in(word: Str) -> Int {
  (money.parse(word.trim_prefix("~").trim_prefix("+")) else panic("not an amount")).units
}

test "80 columns show all that 200 do, in the unit that the screen names" (sample: Sample) {
  var narrow = Driver.of(sample.study(), (80, 24)), wide = Driver.of(sample.study(), (200, 24))
  var (shown, exact) = (narrow.press("t"), wide.press("t"))
  for year in reverse 2002..2000 + sample.years {
    unit = Unit.all.first_where(named => shown.contains(named.caption)) else Unit.cents
    for row in List.filled_by(year - 2000, index => "{2001 + index}") + ["All"] {
      (words, exact_words) = (words_of(shown, row), words_of(exact, row))
      expect words.size == exact_words.size
      for index, word in exact_words {
        if word.has('.') and not word.has('%') {
          error = cents_in(words[index]) * max(unit.in_cents / 100, 1) - cents_in(word)
          expect 2 * error.abs() <= unit.in_cents
          expect words[index].starts_with("~") == word.starts_with("~")
        } else {
          expect words[index] == word
        }
      }
    }

    (shown, exact) = (narrow.press(left), wide.press(left))
  }
}
