// Selects averages, overrides and a tail at the keyboard, and reads the results from the screen.
import ./app { Page }
import ./driver { Driver, clear_line, down, end, escape, right }
import ./example
import ./helpers { Sample, four_years, triangle_of }
import ./split

// It's on Ratios, with the cursor on 2022 at 0→1.
fn ratios() -> Driver {
  var screen = Driver.new(four_years())
  _ = screen.press("r")
  screen
}

test "an average leaves out the older ratios, until an exclusion lets one back in" {
  var screen = ratios()
  averaged = screen.press("a2\r")
  expect averaged.contains("2022 (1.500) 1.200 1.050\n2023 1.750 1.057\n2024 3.000\n")
  expect averaged.contains("All 2.000 1.100 1.050\n× a2.167 1.100 1.050")
  expect averaged.contains("Left out. Without it the estimate would be ~666.01.")
  expect averaged.contains("The latest 2: 650.00 / 300.00 = 2.166667")
  expect averaged.contains("Still needed ~666.01")
  expect averaged.contains("Split Base 589.00, Selections +77.01, Tail 0.00")
  expect screen.press("p").contains("~866.67 ~953.34 ~1,001.01 ~601.01\n× a2.167 1.100 1.050")

  expect screen.press("r" + down).contains("Used. Without it the estimate would be ~704.50.")
  without = screen.press("x")
  expect without.contains("2022 1.500 1.200")
    and without.contains("All 2.250 1.100 1.050\n× a2.250")
  expect without.contains("Still needed ~704.50")
  expect without.contains("Split Base 704.50, Selections 0.00, Tail 0.00")
}

test "a bad count for an average stays in the prompt with a hint" {
  var screen = ratios()
  answer = each("0", "100", "2.5", "-1", "+2", "two", "1 2", "99999999999999999999")
  expect screen.press("{each("a", "A")}{answer}\r")
    .contains("\n{answer}\nType a whole number from 1 to 99.")
  expect screen.app.study == ratios().app.study
  expect screen.press(clear_line + " 99 \r").contains("× a2.000")
}

test "the prompt names the present average and starts empty, and a blank answer removes it" {
  var screen = ratios()
  expect screen.press("a").contains("for 0→1? Now all years.")
  expect screen.press("2\ra").contains("for 0→1? Now the latest 2.") and screen.app.typed == ""
  expect screen.press(escape).contains("× a2.167")
  expect screen.press("A").contains("Now the latest 2 or all years.") and screen.app.typed == ""
  _ = screen.press(escape)
  _ = screen.press(each("a", "A") + each("\r", " \r"))
  expect screen.app.study == ratios().app.study
}

test "A sets every column's average, as one change" {
  var screen = ratios()
  shown = screen.press(right + "A1\r")
  expect shown.contains("× a3.000 a1.057 a1.050") and shown.contains("Still needed ~983.50")
  expect screen.press("A").contains("Now the latest 1.")
  _ = screen.press(escape)
  expect screen.press("u").contains("× 2.000 1.100 1.050")
}

test "an averaged column that has usable ratios takes no judgment" {
  var screen = ratios()
  expect screen.press("a1\rj").contains("Exclude them all")
}

test "exactly the usable ratios that an average leaves out are marked" (sample: Sample) {
  var screen = Driver.of(sample.study(), (200, 24))
  (shown, model) = (screen.press("r"), sample.model())
  for index in 0..sample.years {
    line =
      shown.lines().first_where(line => line.starts_with("{2001 + index}")) else panic("no row")
    for age, word in line.words().list()[1..] {
      expect word.starts_with("(")
        == (model.usable(age).has(index) and not model.counted(age).has(index))
    }
  }
}

test "an override wins over its column's ratios, and asks for no judgment until it's removed" {
  var screen = ratios()
  overridden = screen.press(end + "o1.02\r")
  expect overridden.contains("All 2.000 1.100 1.050\n× 2.000 1.100 o1.020")
  expect overridden.contains("Still needed ~541.60")
  expect overridden.contains("Split Base 589.00, Selections -47.40, Tail 0.00")
  expect overridden.contains("Sways most *2023 at age 2: +83.76")
  expect overridden.contains("Overridden. Without it the estimate would be ~541.60.")
  expect screen.press("p").contains("× 2.000 1.100 o1.020")

  without = screen.press("rx")
  expect without.contains("All 2.000 1.100 n/a\n× 2.000 1.100 o1.020")
  expect without.contains("Still needed ~541.60") and not screen.has_prompt()
  expect without.contains("Split There's no base. Base and Selections 541.60, Tail 0.00")

  expect screen.press("o\r").contains("Still needed Age 2→3 has no usable ratios.")
  expect screen.app.prompt == some(:judgment(2))
  expect screen.press("1.2\r").contains("Still needed ~826.00")
  expect screen.press("x").contains("Still needed ~589.00")
}

test "an override wins over an average and a judgment, which are both kept" {
  var screen = ratios()
  expect screen.press("a2\ro1.5\r").contains("× o1.500")
  expect screen.press("j").contains("Exclude them all")
  expect screen.press("o\r").contains("× a2.167")

  expect screen.press(end + "o1.02\rxj1.2\r").contains("1.100 o1.020")
  expect screen.press("o\r").contains("1.100 j1.200") and not screen.has_prompt()
}

test "the prompt names the present override, and a bad one stays in it with a hint" {
  var screen = ratios()
  expect screen.press("o").contains("overrides age 0→1? Now none.")
  expect screen.press("1.000001\ro").contains("Now 1.000001.") and screen.app.typed == ""
  answer = each("0", "-1", "1e2", "1,5", "1.0000001")
  shown = screen.press("{answer}\r")
  expect shown.contains("\n{answer}\nType a factor above zero")
  expect shown.contains("Your override of 1.000001 is used.")
}

test "a tail is given, named and removed, and its column goes with it" {
  var screen = ratios()
  expect screen.press("l").contains("What tail past age 3? Now none.")
  given = screen.press("1.05\r")
  expect given.contains("Still needed ~681.41") and given.contains("\nTail 1.05 past age 3.")
  expect given.contains("Split Base 589.00, Selections 0.00, Tail +92.41")
  expect screen.press("p" + end).contains("2022, later")

  expect screen.press("rl").contains("Now 1.05 past age 3.") and screen.app.typed == ""
  expect screen.press("0\r").contains("\n0\nType a factor above zero")
  expect screen.press(clear_line + "\r").contains("\nTail None.")
  removed = screen.press("p")
  expect removed.contains("Still needed ~589.00") and not removed.contains("Later")
}

test "undoing a tail brings the cursor back from its column" {
  var screen = ratios()
  expect screen.press("l1.05\rp{end}u").contains("2022 at age 3 Actual.")
}

test "a tail waits to be given again once the last age has changed" {
  var screen = ratios()
  expect screen.press("l1.05\rpy2022-2026\r").contains("Still needed 2022 at age 4 isn't entered")
  expect screen.press("y2022-2025\r").contains("Still needed ~681.41")

  request = "Still needed The tail was for age 3. Press l to give it again or remove it.\n"
  shown = screen.press("y2022-2026\r195\r388.50\r330\r800\r500\r")
  expect shown.contains(request) and shown.contains("195.00 ? ?\n")
  expect screen.press("s").contains("no estimate to save") and not screen.has_prompt()
  expect screen.press("r").contains("Tail 1.05 past age 3 isn't used, since the last age is now 4.")

  if each(false, true) { screen.reopen() }
  expect screen.press("{each(Page.all).key}").contains(request)
  expect screen.press("l").contains("What tail past age 4? Now 1.05 past age 3.")
  (answer, needed) = each(("1.02\r", "~946.80"), ("\r", "~884.83"))
  expect screen.press(answer).contains("Still needed {needed}")
}

test "a saved estimate keeps its selections and its split when they're removed" {
  var screen = ratios()
  split_line = "Split Base 589.00, Selections +27.41, Tail +93.77"
  shown = screen.press("a2\r{end}o1.02\rl1.05\r")
  expect shown.contains("Still needed ~710.18") and shown.contains(split_line)
  expect shown.contains("Sways most *2023 at age 2: +95.08")

  _ = screen.press("sPrudent\r")
  screen.reopen()
  expect screen.press("r").contains("Still needed ~710.18")
  expect screen.press("a\r{end}o\rl\r").contains("Still needed ~589.00")
  record = """
    Estimate 1 ~710.18 after 2025, with a tail of 1.05 past age 3
    Reasons Prudent
    Excluded none
    Judged none
    Averaged the latest 2 for 0→1
    Overridden 1.02 for 2→3
    Tail 1.05 past age 3
    {split_line}
    Saved 1970-01-01 (UTC).
    """
  expect screen.press("e").contains(record + "\n")
}

test "a test of the past uses only the averages, on request, and as of its own year" {
  var screen = ratios()
  expect screen.press("A1\r").contains("Still needed ~983.50")
  plain = screen.press("o1.5\rl1.05\rt")
  expect plain.contains("2023 1→2 ~70.00") and plain.contains("2024 0→1 ~66.67")
  expect plain.contains("Nor are your averages.")
  expect plain.contains("A test never uses an override or a tail.")

  filtered = screen.press("x")
  expect filtered.contains("2023 1→2 ~70.00") and filtered.contains("2024 0→1 ~75.00")
  expect filtered.contains("hindsight.\nSo are your averages, of the latest ratios as of 2024.")
  expect screen.press("uuu").contains("Still needed ~589.00")
}

test "the split is the model's, and removing every selection leaves its base" (sample: Sample) {
  var screen = Driver.of(sample.study(), (200, 24))
  expect screen.press("r").contains("\nSplit {sample.model().split()}\n")

  base = split.of(screen.app.study)?.base else return
  _ = screen.press("A\rl\r" + "o\r{right}".repeat(4))
  expect screen.app.projection.outcome() == :needed(base)
}

test "a base that's too large is no base, and a judgment under an override gives one" {
  var large = Driver.new(triangle_of(["0.01 99999999999999", "2"]))
  expect large.press("ro1.5\r").contains("There's no base. Base and Selections 1.00, Tail 0.00")

  var screen = ratios()
  expect screen.press(end + "o1.02\rxj1.2\r").contains("Base 826.00, Selections -284.40, Tail 0.00")
}

test "the example takes the latest three years and a tail" {
  var screen = Driver.new(example.taylor_ashe())
  expect screen.press("rA3\r").contains("Still needed ~17,897,559.35")
  shown = screen.press("l1.018\r")
  expect shown.contains("Still needed ~18,838,161.02")
  expect shown.contains("Base 18,680,855.57, Selections -783,296.22, Tail +940,601.67")
}

test "the example's Ratios page fits in 80 by 24, however many columns have marks" {
  var screen = Driver.new(example.taylor_ashe())
  marks = each("", "A3\r", "A1\r", "A1\r" + "o1.5\rx{right}".repeat(9))
  shown = screen.press("rl1.018\r" + marks)
  expect shown.contains("\nAge 0→1 1→2 2→3 3→4 4→5 5→6 6→7 7→8 8→9\n2016 ")
  expect shown.contains("\n2025\nAll ") and shown.contains("\nTail 1.018 past age 9.")
  expect shown.contains("\nSplit ") and shown.ends_with("q quit")
}
