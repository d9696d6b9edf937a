// Answers the prompts that don't ask for a payment.
import ./driver {
  Driver, clear_line, down, end, home, left, page_down, page_up, paste, right, shift_tab, tab, up,
}
import ./helpers { four_years, three_years }

test "no move ends an answer that isn't a payment" {
  var screen = Driver.new(three_years())
  _ = screen.press(each("y2001-2004", "sPrudent", "r{right}x1.2"))
  before = copy screen.app
  _ = screen.press(each(tab, shift_tab, up, down, left, right, home, end, page_up, page_down))
  expect screen.app == before
}

test "a judgment that Enter has asked for is typed on across Tab and Down" {
  var screen = Driver.new(four_years())
  shown = screen.press("{right}{right}0\r1.{tab}{down}05")
  expect shown.contains("1.05 is 5% more.\n1.05\n") and screen.app.prompt == some(:judgment(2))
  expect screen.press("\r").contains("Still needed ~173.20")
}

test "a pasted line break doesn't end a tail" {
  var screen = Driver.new(four_years())
  shown = screen.press("rl" + paste("1.05\n"))
  expect shown.contains("Still needed ~589.00") and screen.app.prompt == some(:tail)
  expect screen.press("\r").contains("Still needed ~681.41")
}

test "a new year is added, and its diagonal typed in" {
  var screen = Driver.new(three_years())
  expect screen.press("y2001-2004\r").contains("2001 at age 3 isn't entered yet.")
  expect screen.press("165\r495\r600\r10\r").contains("Still needed ~72.00 after 2004")
  expect screen.press("y2002-2004\r").contains("Erase them first.")
  expect screen.press(clear_line + "2002\r").contains("Type two years")
}
