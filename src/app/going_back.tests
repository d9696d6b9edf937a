// Goes back to saved estimates at the keyboard, and reads the results from the screen.
import ../driver { Driver, clear_line, delete, down, end, escape, home, left, page_up, right }
import ../example
import ../helpers { at, four_years, triangle_of }

// Each of these starts on any page, and ends on Ratios.
const three_selections = "r{home}a2\r{end}o1.02\rl1.05\r"
const toggle_2022_at_2 = "r{page_up}{end}x"
const toggle_2024_at_0 = "r{page_up}{home}{down}{down}x"

const save = "sPrudent\r"

// Its estimate of 589 is saved, and it's on Estimates.
fn saved_once() -> Driver {
  var screen = Driver.new(four_years())
  _ = screen.press(save)
  screen
}

// Payments, Ratios and Sway, with the cursor in the first cell.
fn pages(edit screen: Driver) -> List<Text> {
  ["p", "r", "w"].map(key => screen.press("p{page_up}{home}{key}"))
}

test "she goes back to either of two estimates, and undoes each step" {
  var screen = Driver.new(four_years())
  _ = screen.press("sPlain\r")
  plain = pages(edit screen)
  expect screen.press(three_selections + "sSelected\r").contains("Still needed ~710.18")
  selected = pages(edit screen)

  first = screen.press("eb1\r")
  expect first.contains("Still needed ~589.00") and first.ends_with("\nBack at estimate 1.")
  expect first.contains("Sways most *2022 at age 3: +165.90") and screen.app.page is :estimates
  expect screen.press("r").contains("Split Base 589.00, Selections 0.00, Tail 0.00")
  payments = screen.press("p")
  expect payments.contains("× 2.000 1.100 1.050\n") and not payments.contains("Later")
  expect pages(edit screen) == plain

  second = screen.press("eb2\r")
  expect second.contains("Still needed ~710.18") and second.ends_with("\nBack at estimate 2.")
  expect second.contains("Sways most *2023 at age 2: +95.08")
  expect screen.press("r").contains("Split Base 589.00, Selections +27.41, Tail +93.77")
  expect pages(edit screen) == selected

  expect screen.press("u").contains("Still needed ~589.00")
  expect screen.press("u").contains("Still needed ~710.18")
  expect screen.app.estimates.map(saved => "{saved.needed} {saved.reasons}")
    == ["589.00 Plain", "710.18 Selected"]
}

test "going back to the estimate that she's already at says so, and leaves no step to undo" {
  var screen = Driver.new(four_years())
  expect screen.press(three_selections + save + "b1\r").ends_with("You're already at estimate 1.")
  expect not screen.has_prompt()
  expect screen.press("u").contains("Still needed ~616.41") and screen.app.study.tail() is none
}

test "she's already at an estimate whose choices she made in another order" {
  var screen = Driver.new(four_years())
  _ = screen.press("ra2\r{end}a1\r{save}")
  saved = pages(edit screen)
  _ = screen.press("rA\r{end}a1\r{home}a2\r")
  expect screen.press("eb1\r").ends_with("You're already at estimate 1.")
  expect pages(edit screen) == saved
}

test "going back works in a later session, and lasts into the next" {
  var screen = Driver.new(four_years())
  expect screen.press(toggle_2022_at_2 + "1.2\r" + save).contains("Estimate 1 ~826.00")
  expect screen.press(toggle_2022_at_2 + toggle_2024_at_0).contains("Still needed ~435.01")
  screen.reopen()

  expect screen.press("eb1\r").contains("Still needed ~826.00") and not screen.has_prompt()
  expect screen.press("r").contains("2022 1.500 1.200 [1.050]\n2023 1.750 1.057\n2024 3.000\n")
  screen.reopen()
  expect screen.press("").contains("Still needed ~826.00")
}

test "a judgment that was only remembered goes and comes back, even while one is awaited" {
  var screen = saved_once()
  shown = screen.press(toggle_2022_at_2 + "1.2\rx" + save)
  expect shown.contains("Estimate 2 ~589.00") and shown.contains("Estimate 1 ~589.00")

  expect screen.press("b1\r").ends_with("Back at estimate 1.")
  expect screen.press(toggle_2022_at_2).contains("What factor do you judge for age 2→3?")
  expect screen.press(escape).contains("Still needed Age 2→3 has no usable ratios.")

  expect screen.press("eb2\r").contains("Still needed ~589.00")
  expect screen.press(toggle_2022_at_2).contains("Still needed ~826.00")
  expect not screen.has_prompt()
}

test "with nothing saved, b says so and asks nothing" {
  var screen = Driver.new(four_years())
  expect screen.press("eb").ends_with("There's no saved estimate to go back to.")
  expect not screen.has_prompt()
}

test "the prompt for going back names the estimates' numbers, and starts empty" {
  var screen = saved_once()
  expect screen.press("b").contains("Go back to which estimate? Type 1.") and screen.app.typed == ""
  expect screen.press("2\r").ends_with("\n2\nType 1.")
  expect screen.press(escape + save + "b").contains("which estimate? Type a number from 1 to 2.")
  expect screen.app.typed == ""
}

// It has two estimates of 589, and has since been given a tail.
fn saved_twice() -> Driver {
  var screen = saved_once()
  _ = screen.press(save + "rl1.05\re")
  screen
}

test "an answer that isn't an estimate's number stays in the prompt with a hint" {
  var screen = saved_twice()
  answer = each("0", "3", "1.5", "first", "-1", "+1", "1 2", "99999999999999999999")
  expect screen.press("b{answer}\r").ends_with("\n{answer}\nType a number from 1 to 2.")
  expect screen.app.workbook() == saved_twice().app.workbook()
  expect screen.press(clear_line + " 2 \r").ends_with("Back at estimate 2.")
}

test "a blank answer or Escape closes the prompt for going back, and changes nothing" {
  var screen = saved_twice()
  before = screen.press("")
  expect screen.press("b" + each("\r", " \r", escape, "1" + escape)) == before
  expect screen.app.workbook() == saved_twice().app.workbook()
  expect screen.press("u").contains("Still needed ~589.00")
}

test "b works on Estimates alone, and is listed there and in Help" {
  var screen = saved_twice()
  page = each(Page.all)
  before = screen.press("{page.key}")
  expect before.contains("b go back") == (page is :estimates)
  expect before.contains("\nb On Estimates, go back") == (page is :help)
  expect (screen.press("b") != before) == (page is :estimates)
}

test "going back leaves the view and the rounding as they are" {
  var screen = Driver.new(example.taylor_ashe())
  expect screen.press(save + "rA3\rl1.018\r").contains("Still needed ~18,838,161.02")
  _ = screen.press("pv" + each("", "c"))
  shows_cents = screen.app.shows_cents

  shown = screen.press("eb1\r")
  expect shown.ends_with("Back at estimate 1.") and shown.contains("Still needed ~18,680,855.57")
  expect screen.press("p").contains("Yearly payments") and screen.app.shows_cents == shows_cents
  expect screen.press("u").contains("Still needed ~18,838,161.02")
}

const correction = "p{page_up}{home}120\r"
const new_diagonal = "py2022-2026\r195\r388.50\r330\r800\r500\r"

const would_lose = "Going back would lose payments that no saved estimate has. Save one first."

const would_lose_unfinished =
  "Going back would lose payments. First complete the estimate or undo the changes."

const would_project = "Going back would put projections in place of payments that you've entered."

// Going back to the first estimate leaves the number in the prompt, and all of her work alone.
fn expect_refusal(edit screen: Driver, reason: Str) {
  before = screen.app.workbook()
  expect screen.press("eb1\r").ends_with("\n1\n{reason}") and screen.app.workbook() == before
  _ = screen.press(escape)
}

test "going back never gives up a payment that no saved estimate has" {
  var screen = saved_once()
  (keys, reason) = each(
    (correction, would_lose),
    ("py2021-2025\r7\r", would_lose_unfinished),
    ("py2022-2026\r{down.repeat(4)}{home}7\r", would_lose_unfinished),
  )

  _ = screen.press(keys)
  expect_refusal(edit screen, reason)

  // The refusal made no step, so this undoes the payment.
  expect screen.press("ub1\r").contains("Still needed ~589.00") and not screen.has_prompt()
}

test "once a correction is in a saved estimate, she can go back past it and return" {
  var screen = saved_once()
  expect screen.press(correction + save + "b1\r").contains("Still needed ~589.00")
  expect screen.app.paid() == four_years()

  screen.reopen()
  expect screen.press("eb2\r")
    .ends_with("Back at estimate 2. Changed or removed 1 total: 2022 at age 0.")
  expect screen.app.paid().rows[0] == [120, 150, 180, 189]
}

test "a projection never takes the place of a later year's payment, saved or not" {
  var screen = saved_once()
  _ = screen.press(each(new_diagonal, new_diagonal + save, "py2022-2026\r{down}{left}388.50\r"))
  expect_refusal(edit screen, would_project)
}

test "going back restores erased payments and changed years, and one undo reverses that" {
  var screen = saved_once()
  _ = screen.press("p" + each(end + delete, "y2022-2026\r", "y2001-2025\r", "y2022-2040\r" + end))
  before = copy screen.app.study
  expect screen.press("").contains("isn't entered yet.")

  expect screen.press("eb1\r").contains("Still needed ~589.00")
  expect screen.app.paid() == four_years() and screen.press("p").contains("Cumulative payments")
  _ = screen.press("u")
  expect screen.app.study == before
}

test "she can go between saved triangles that have no year in common" {
  var screen = Driver.new(triangle_of(["1 2", "3"]))
  erase_all = "p{end}{delete}{home}{delete}{down}{delete}"
  _ = screen.press(save + erase_all + "y2011-2012\r1\r3\r5\r" + save)
  shown = screen.press("b1\r")
  expect shown.contains("Still needed ~3.00 after 2002")
  expect shown.ends_with("Changed or removed 3 totals, first 2011 at age 0.")
  expect screen.press("b2\r").contains("Still needed ~10.00 after 2012")
}

test "the totals that going back changes are counted and named, but not one that it fills" {
  var screen = saved_once()
  expect screen.press("pv{down}{right}160\r{save}").contains("Estimate 2 ~598.76")
  shown = screen.press("b1\r")
  expect shown.contains("Still needed ~589.00")
  expect shown.ends_with("\nBack at estimate 1. Changed or removed 2 totals, first 2023 at age 1.")

  expect screen.press("p{down}{down}{home}{delete}").contains("2025 at age 0 isn't entered yet.")
  expect screen.press("eb1\r").ends_with("\nBack at estimate 1.")
}

test "the longest message about going back fits 80 columns" {
  expect back_at_text(9_999_999, List.filled(5050, at(9999, 99))).char_count() <= 80
}

test "she isn't told to save an estimate while there's none to save" {
  var screen = saved_once()
  _ = screen.press(each("py2022-2026\r{down.repeat(4)}{home}500\r", correction + toggle_2022_at_2))
  _ = screen.press(escape)
  expect_refusal(edit screen, would_lose_unfinished)
}
