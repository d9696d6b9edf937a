import ../driver { Driver, down, left, right }
import ../example
import ../helpers { at, triangle_of }

fn tiny() -> Driver { Driver.new(triangle_of(["100 150", "300"])) }

test "the entry that sways most is named and marked, and retyping it bears that out" {
  var screen = tiny()
  before = screen.press("g")
  expect before.contains("Still needed ~150.00") and before.contains("2001 100.00 *150.00")
  expect before.contains("Sways most *2001 at age 1: +45.00 if that total were 10% larger")
  expect screen.app.cursor == at(2001, 1)
  expect screen.press("165\r").contains("Still needed ~195.00")
}

test "the map of sways follows the view and the payments" {
  var screen = tiny()
  expect screen.press("w").contains("2001 -40.91 *+45.00\n2002 +15.00")
  expect screen.press("")
    .contains("If 100.00 were 110.00,\nthe estimate would move by -40.91. That ranks 2 of 3.")
  expect screen.press("v").contains("2001 -13.64 *+15.00\n2002 +15.00")
  expect screen.press(right).contains("If 50.00 were 55.00,\nthe estimate would move by +15.00.")
  expect screen.press("p" + left + down + "600\rw").contains("2002 +30.00")
}

test "the page says which sways couldn't be measured" {
  var blocked = Driver.new(triangle_of(["1", "2"]))
  var recovered = Driver.new(triangle_of(["100 0", "300"]))
  expect blocked.press("w").contains("no estimate to sway")
  expect recovered.press("vw").replace("\n", " ").contains("(1 entry not measured)")
  expect recovered.press("").contains(" n/a\n2002 ")
}

test "the map of ten years fits in 80 columns" {
  var screen = Driver.new(example.taylor_ashe())
  expect screen.press(each("w", "vw")).contains("Age 0 1 2 3 4 5 6 7 8 9\n")
}
