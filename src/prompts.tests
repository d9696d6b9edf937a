import ./driver {
  Driver, backspace, clear_line, delete, down, end, escape, home, left, page_down, page_up, paste,
  right, shift_tab, tab, up,
}
import ./example
import ./helpers { at, four_years, three_years, triangle_of }
import ./model { amount }

test "a whole triangle is typed in without an arrow key, on either basis" {
  var screen = Driver.new(triangle_of(["", "", ""]))
  keys = each("100\r150\r165\r200\r450\r300\r", "v100\r50\r15\r200\r250\r300\r")
  expect screen.press(keys).contains("Still needed ~405.00")
  expect screen.app.paid() == three_years()
}

test "Tab ends each amount, as in a spreadsheet" {
  var screen = Driver.new(triangle_of(["", "", ""], 2023))
  shown = screen.press("100{tab}150{tab}165{tab}200{tab}450{tab}300{tab}")
  expect screen.app.paid() == three_years(2023)
  expect shown.contains("Still needed ~405.00") and not shown.contains("May be too low")
  expect screen.app.page is :payments and screen.app.cursor == at(2025, 0)

  _ = screen.press("u")
  expect screen.app.paid() == triangle_of(["100 150 165", "200 450", ""], 2023)
}

test "so do the arrows, and nothing moves if the amount is refused" {
  var screen = Driver.new(triangle_of(["", "", ""], 2023))
  shown = screen.press("100{down}200{right}450{up}150{right}165\r")
  expect screen.app.paid() == triangle_of(["100 150 165", "200 450", ""], 2023)
  expect shown.contains("2025 at age 0 Not entered yet.")

  expect screen.press("3,00" + tab).contains("\n3,00\nType an amount such as")
  expect screen.app.cursor == at(2025, 0)
}

test "Left moves within a payment that was opened with Enter, and Up ends it" {
  var screen = Driver.new(three_years(2023))
  shown = screen.press("{down}{down}\r{left.repeat(5)}1{up}")
  expect shown.contains("2025 3,100.00") and shown.contains("Still needed ~3,765.00")
  expect screen.app.cursor == at(2024, 0)
}

test "Enter edits the figure that's there, and the cursor stays on a correction" {
  var screen = Driver.new(three_years())
  expect screen.press(right + "v\r").contains("during 2002 alone, in full:\n50.00")
  _ = screen.press("{backspace}5\r")
  expect screen.app.paid().rows[0] == [100, 150.05, 165.05] and screen.app.cursor == at(2001, 1)
}

test "a figure can be pasted from a spreadsheet, but a whole row is refused" {
  var screen = Driver.new(three_years())
  expect screen.press(paste("120.50\r\n") + "\r").contains("2001 120.50")
  expect screen.press(paste("1\t2") + "\r").contains("Type an amount")
}

test "a projected cell can't be typed over, accepted or erased" {
  var screen = Driver.new(three_years())
  shown = screen.press(down + down + right + each("7\r", "\r\r", delete))
  expect shown.contains("actual payment") and not screen.has_prompt()
  expect screen.app.paid() == three_years()
}

test "an answer that's refused stays to be corrected, and Escape drops it" {
  var screen = Driver.new(three_years())
  expect screen.press("12,50\r").contains("12,50\nType an amount such as")
  expect screen.press(clear_line + "-5\r").contains("below zero")
  expect not screen.press(escape).contains("below zero")
  expect not screen.has_prompt() and screen.app.paid() == three_years()
}

test "a decimal comma is refused, and not read as a far larger amount" {
  var screen = Driver.new(three_years())
  expect screen.press(each(",50\r", "0,500\r")).contains("Type an amount such as")
  expect screen.app.paid() == three_years()
}

test "an amount is taken as written, with its commas where the screen puts them or with none" {
  set_time_limit(120s)
  (sign, fraction) = each(("", ""), ("-", ""), ("", ".50"), ("", ".5,0"))
  whole =
    each("", "0", "5", "05", "500", "5000") + each("", ",", ",50", ",050", ",5000", ",500,000")
  text = sign + whole + fraction

  digits = whole.replace(",", "")
  cents = 100 * (digits.to_int() else 0) + if fraction.is_empty() { 0 } else { 50 }
  has_digits = not digits.is_empty() or not fraction.is_empty()
  is_grouped = not whole.has(',') or amount(cents).starts_with("{whole}.")
  is_amount = has_digits and is_grouped and not fraction.has(',')

  // The yearly view takes a recovery, and the first total is large enough for any of these.
  var screen = Driver.new(triangle_of(["9000000000", "1"]), (80, 12))
  _ = screen.press("v" + each(text, paste(text)) + "\r")
  expect screen.app.paid().entry(at(2001, 1), :yearly).map(entered => entered.units)
    == if not is_amount { none } else if sign == "-" { some(-cents) } else { some(cents) }
}

test "other keys do nothing while an answer is being typed" {
  var screen = Driver.new(three_years())
  expect screen.press("7vq").contains("in full:\n7vq\n") and screen.app.cursor == at(2001, 0)
  expect not screen.session.has_quit()
}

test "Home and End move within a payment that was opened with Enter" {
  var screen = Driver.new(three_years())
  _ = screen.press("\r{backspace.repeat(5)}{home}2{end}3\r")
  expect screen.app.paid().rows[0] == [213, 150, 165]
}

test "Home ends an amount that was typed over a payment" {
  var screen = Driver.new(example.taylor_ashe())
  _ = screen.press("{right}1124788{home}")
  expect screen.app.paid() == example.taylor_ashe()
  expect not screen.has_prompt() and screen.app.cursor == at(2016, 0)
}

test "no move ends an answer that isn't a payment" {
  var screen = Driver.new(three_years())
  _ = screen.press(each("y2001-2004", "sPrudent", "r{right}x1.2"))
  before = copy screen.app
  _ = screen.press(each(tab, shift_tab, up, down, left, right, home, end, page_up, page_down))
  expect screen.app == before
}

test "a judgment that Enter has asked for is typed on across Tab and Down" {
  var screen = Driver.new(four_years())
  shown = screen.press("{right}{right}0\r1.{tab}{down}05")
  expect shown.contains("1.05 is 5% more.\n1.05\n") and screen.app.prompt == some(:judgment(2))
  expect screen.press("\r").contains("Still needed ~173.20")
}

test "a pasted line break doesn't end a tail" {
  var screen = Driver.new(four_years())
  shown = screen.press("rl" + paste("1.05\n"))
  expect shown.contains("Still needed ~589.00") and screen.app.prompt == some(:tail)
  expect screen.press("\r").contains("Still needed ~681.41")
}

test "a move out of the last payment leaves a judgment that's needed to j" {
  var screen = Driver.new(triangle_of(["0 5", ""]))
  (key, year) = each((up, 2001), (tab, 2002))
  expect screen.press("8" + key).contains("Press j to judge it.") and not screen.has_prompt()
  expect screen.press("j1.5\r").contains("Still needed ~4.00") and screen.app.cursor == at(year, 0)
}

test "a paste into an open prompt doesn't run two cells together" {
  var screen = Driver.new(three_years())
  _ = screen.press("1" + paste("00{each("\t", "\r", "\r\n", "\n")}150") + "\r")
  expect screen.app.paid() == three_years()
}

test "a new year is added, and its diagonal typed in" {
  var screen = Driver.new(three_years())
  expect screen.press("y2001-2004\r").contains("2001 at age 3 isn't entered yet.")
  expect screen.press("165\r495\r600\r10\r").contains("Still needed ~72.00 after 2004")
  expect screen.press("y2002-2004\r").contains("Erase them first.")
  expect screen.press(clear_line + "2002\r").contains("Type two years")
}

test "undo takes back each change in turn" {
  var screen = Driver.new(three_years())
  _ = screen.press("7\r" + right + right + delete + "y2001-2009\r" + down.repeat(8))
  expect screen.press("uuu").contains("Undone.") and screen.app.paid() == three_years()
  expect screen.press("u").contains("nothing to undo")
}
