import ../driver { Driver, delete, down, end, paste, right }
import ../example
import ../helpers { Sample, at, four_years, three_years, triangle_of }
import ../model { amount }
import ../money
import ../study { Study }

test "projected cells are marked in both views" {
  var screen = Driver.new(three_years())
  expect screen.press("")
    .contains("2002 200.00 450.00 ~495.00 ~45.00\n2003 300.00 ~600.00 ~660.00 ~360.00")
  expect screen.press("v")
    .contains("2002 200.00 250.00 ~45.00 ~45.00\n2003 *300.00 ~300.00 ~60.00 ~360.00")
  expect screen.press("").contains("× 2.000 1.100")
}

test "ten years fit in 80 columns, and the cursor's cell is still exact" {
  var screen = Driver.new(example.taylor_ashe())
  rounded = screen.press(down + right)
  expect rounded.contains("rounded to thousands")
    and rounded.contains("Age 0 1 2 3 4 5 6 7 8 9 Needed")
  expect rounded.contains("884,021.00 in 2018, making 1,236,139.00 in all")
  expect screen.press("c").contains("2017 352,118.00 1,236,139.00")
}

// Reads an accident year's line back from the screen.
fn shown_row(screen: Str, year: Int) -> List<Text> {
  line = screen.lines().first_where(line => line.starts_with("{year} ")) else panic("no such row")
  line.words().map(word => Text(word.trim_prefix("*")))[1..]
}

test "what's on the screen adds up, and exactly the future is marked" (
  sample: Sample,
  has_choices: Bool,
) {
  var screen =
    Driver.of(if has_choices { sample.study() } else { Study.new(sample.triangle()) }, (200, 24))
  (cumulative, yearly) = (screen.press(""), screen.press("v"))
  for index in 0..sample.years {
    (totals, payments) = (shown_row(cumulative, 2001 + index), shown_row(yearly, 2001 + index))
    var sum: Money = 0
    for age in 0..if has_choices { sample.model().width() } else { sample.years } {
      is_future = index + age >= sample.years
      if is_future and totals[age] == "?" and payments[age] == "?" { continue }
      expect totals[age].starts_with("~") == is_future
        and payments[age].starts_with("~") == is_future
      sum += money.parse(payments[age].trim_prefix("~")) else panic("not an amount")
      expect money.parse(totals[age].trim_prefix("~")) == some(sum)
    }
  }
}

test "every figure and need on the screen is the model's" (sample: Sample) {
  var screen = Driver.of(sample.study(), (200, 24))
  shown = screen.press("")
  for index, row in sample.model().filled() {
    known = sample.years - index
    var expected = List.filled(sample.model().width() + 1, Text("?"))
    for age, total in row {
      expected[age] = "{if age < known { "" } else { "~" }}{amount(total)}"
    }

    if row.size == sample.model().width() {
      expected[row.size] = "~{amount(row[row.size - 1] - row[known - 1])}"
    }

    expect shown_row(shown, 2001 + index) == expected
  }
}

test "a rounded sheet keeps its marks and signs" {
  paid = triangle_of(["20000000 15000000 15000000", "40000000 30000000", "80000000"])
  var screen = Driver.new(paid, (44, 24))
  shown = screen.press("v")
  expect shown_row(shown, 2002) == ["40,000", "-10,000", "~0", "~0"]
  expect shown_row(shown, 2003) == ["80,000", "~-20,000", "~0", "~-20,000"]
}

test "the cursor's cell is marked if it's projected, with a warning if that's from zero" {
  var screen = Driver.new(three_years()), unpaid = Driver.new(triangle_of(["1 2", "0"]))
  expect screen.press(down + down + right).contains("\n~300.00 in 2004, making ~600.00 in all")
  expect unpaid.press(down + right).contains("Projected. Zero can't grow, so this may be too low.")
}

fn with_tail() -> Driver {
  Driver.of(Study.new(four_years()).after(:set_tail(1.05)), (80, 24))
}

test "a tail adds a column for later, in both views and for every year" {
  var screen = with_tail()
  (cumulative, yearly) = (screen.press(""), screen.press("v"))
  expect cumulative.contains("Still needed ~681.41 after 2025, with a tail of 1.05 past age 3")
  expect cumulative.contains("Age 0 1 2 3 Later Needed") and yearly.contains("3 Later Needed")
  expect cumulative.contains("× 2.000 1.100 1.050 t1.050")

  (year, total, payment, needed) = each(
    (2022, "~198.45", "~9.45", "~9.45"),
    (2023, "~407.93", "~19.43", "~37.93"),
    (2024, "~363.83", "~17.33", "~63.83"),
    (2025, "~970.20", "~46.20", "~570.20"),
  )

  expect shown_row(cumulative, year)[4..] == [total, needed]
  expect shown_row(yearly, year)[4..] == [payment, needed]
}

test "the cursor can visit Later, but nothing can be entered there" {
  var screen = with_tail()
  expect screen.press(each(end, right.repeat(9)))
    .contains("2022, later Projected, not paid.\n~9.45 after 2025, making ~198.45 in all")
  shown = screen.press(each("5\r", "v5\r", "\r\r", paste("5") + "\r", delete))
  expect shown.contains("actual payment") and not screen.has_prompt()
  expect screen.app.study == with_tail().app.study
  expect screen.press("w").contains("2022 at age 3 If")
}

test "the cursor can visit Later in the largest triangle" {
  largest = Study.new(triangle_of(List.filled(100, ""))).after(:set_tail(1.05))
  var screen = Driver.of(largest, (80, 24))
  expect screen.press(end).contains("2001, later Still to come")
    and screen.app.cursor == at(2001, 100)
}
