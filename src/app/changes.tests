// Makes changes at the keyboard, and undoes them.
import ../driver { Driver, delete, down, right }
import ../helpers { three_years }

test "undo takes back each change in turn" {
  var screen = Driver.new(three_years())
  _ = screen.press("7\r" + right + right + delete + "y2001-2009\r" + down.repeat(8))
  expect screen.press("uuu").contains("Undone.") and screen.app.paid() == three_years()
  expect screen.press("u").contains("nothing to undo")
}
