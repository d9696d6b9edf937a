import ./driver { Driver, down, left, right, small, up }
import ./helpers { triangle_of }

test "the estimate heads the screen, or what stands in its way does" {
  var whole = small(), partial = Driver.new(triangle_of(["1", "2"]))
  expect whole.press("").contains("Still needed ~405.00 after 2003, up to age 2")
  expect partial.press("").contains("Still needed 2001 at age 1 isn't entered yet.")
}

test "the cursor stops at the edges" {
  var screen = small()
  expect screen.press(up + left).contains("2001 at age 0 Actual.")
  expect screen.press((down + right).repeat(5)).contains("2003 at age 2 Projected, not paid.")
}

test "Tab and Shift-Tab go around the pages" {
  var screen = small()
  expect screen.press("\x1b[Z").contains("A projection. It has not been paid.")
  for page in Page.all {
    _ = screen.press("\t")
    expect screen.app.page == page
  }
}
