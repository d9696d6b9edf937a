import ../driver { Driver, down, left, right }
import ../helpers { triangle_of }

fn four_years() -> Driver {
  Driver.new(triangle_of(["100 150 165 170", "200 450 500", "300 700", "400"]))
}

test "the latest test opens first, and the arrows choose another" {
  var screen = four_years()
  latest = screen.press("t" + right)
  expect latest.contains("As of 2002 2003\nMiss -60.0% -23.3%")
  expect latest.contains(
    "2003 0→1 ~300.00 400.00 -100.00 -25.0%\nAll ~345.00 450.00 -105.00 -23.3%"
  )
  expect screen.press(left + left).contains("All ~100.00 250.00 -150.00 -60.0%")
  expect screen.press(right) == latest
}

test "correcting a later payment changes what was paid, and not the forecast" {
  var screen = four_years()
  expect screen.press(down + down + right + "900\rt").contains("All ~345.00 650.00")
}

test "exclusions are applied only on request, and are then called hindsight" {
  var screen = four_years()
  expect screen.press("r" + down + "xt").contains("All ~345.00")
  applied = screen.press("x")
  expect applied.contains("All ~195.00") and applied.contains("hindsight")
}

test "it says why there's no test, or why one stops short" {
  var short = Driver.new(triangle_of(["1 2", "3"]))
  var zeros = Driver.new(triangle_of(["0 2 3", "4 5", "6"]))
  expect short.press("t" + left).contains("A test takes three accident years.")
  expect zeros.press("t").contains("It stops short: Age 0→1 has no usable ratios.\n")
}
