// Types and pastes amounts, to see how each is read. How a payment ends is in typing.tests.
import unicode
import ./driver { Driver, clear_line, paste, right }
import ./helpers { at, four_years, three_years, triangle_of }
import ./model { amount }

test "an amount is taken as written, with its commas where the screen puts them or with none" {
  set_time_limit(120s)
  (sign, fraction) = each(("", ""), ("-", ""), ("", ".50"), ("", ".5,0"))
  whole =
    each("", "0", "5", "05", "500", "5000") + each("", ",", ",50", ",050", ",5000", ",500,000")
  text = sign + whole + fraction

  digits = whole.replace(",", "")
  cents = 100 * (digits.to_int() else 0) + if fraction.is_empty() { 0 } else { 50 }
  has_digits = not digits.is_empty() or not fraction.is_empty()
  is_grouped = not whole.has(',') or amount(cents).starts_with("{whole}.")
  is_amount = has_digits and is_grouped and not fraction.has(',')

  // The yearly view takes a recovery, and the first total is large enough for any of these.
  var screen = Driver.new(triangle_of(["9000000000", "1"]), (80, 12))
  _ = screen.press("v" + each(text, paste(text)) + "\r")
  expect screen.app.paid().entry(at(2001, 1), :yearly).map(entered => entered.units)
    == if not is_amount { none } else if sign == "-" { some(-cents) } else { some(cents) }
}

test "a decimal comma is refused, and not read as a far larger amount" {
  var screen = Driver.new(three_years())
  expect screen.press(each(",50\r", "0,500\r")).contains("Type an amount such as")
  expect screen.app.paid() == three_years()
}

test "a typographic minus is refused, and a plain one makes a recovery" {
  var screen = Driver.new(four_years())
  sign = each("\u{2212}", "\u{2013}", "\u{2014}", "\u{ff0d}")
  shown = screen.press("v{right}{sign}20\r")
  expect shown.contains("\n{sign}20\nType an amount") and shown.contains("Still needed ~589.00")
  expect screen.press(clear_line + "-20\r").contains("Still needed ~574.10")
}

// All that Unicode calls a dash, and the other signs that are written for a minus.
fn dashes() -> List<Char> {
  var signs = "\u{ad}˗⁃⁒➖⨩⨪⨫⨬∸⹃ーｰ".char_list()
  ranges = unicode.property_ranges("Dash") else panic("Unicode has that property")
  for range in ranges.chunks(2) {
    for code in range[0]..=range[1] {
      signs.push(Char.of(u32(code)) else panic("it's a character"))
    }
  }

  signs
}

test "no dash is dropped, whether it's typed or pasted" {
  set_time_limit(120s)
  sign = each(dashes())
  var screen = Driver.new(four_years(), (80, 12))
  shown =
    screen.press("v{right}" + each("{sign}20", paste("{sign}20"), "\r{clear_line}{sign}20") + "\r")
  if sign == '-' {
    expect screen.app.paid().entry(at(2022, 1), :yearly) == some(-20)
  } else {
    expect screen.app.paid() == four_years()
    expect screen.has_prompt() and shown.contains("\n{sign}20\nType an amount")
  }
}
