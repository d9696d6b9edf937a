// Exact amounts of money, as the analyst types and reads them.
import unicode

pub type Money = Decimal(2)

// A hundred of these can be added up without overflow.
pub const max_total: Money = 99_999_999_999_999.99

// All that an accident year has paid up to some age.
pub type Total = Money where 0 <= it <= max_total

const amount_chars = "0123456789,.-"

// The dashes and minus signs that Unicode doesn't class as dash punctuation. The first is a soft
// hyphen, and the last two are what the - key gives in Japanese.
const other_dashes = "\u{ad}−˗⁃⁒⁓⁻₋∸➖⨩⨪⨫⨬⹃ーｰ"

// Each of these keys begins an answer, since dropping one would change what the rest means.
pub fn starts_amount(key: Char) -> Bool {
  amount_chars.chars.has(key)
    or other_dashes.chars.has(key)
    or unicode.category(key) is :dash_punctuation
}

// Reads an amount such as 1,234.50 or -80. A comma has to separate thousands, so that 12,50 and
// 0,500 are refused, and not read as 1250 and 500.
pub fn parse(typed: Str) -> Money? {
  text = typed.trim()
  if not text.bytes.all(byte => amount_chars.has(byte)) { return none }
  plain = text.replace(",", "")
  amount = try Money.read(plain)
  is_grouped = plain.with_commas() == text and not text.trim_prefix("-").starts_with("0")
  if text.has(',') and not is_grouped { return none }
  amount
}

pub fn exact(amount: Money) -> Text { amount.text().with_commas() }

// How far a sheet's figures are rounded, to get more of them on the screen.
pub table Unit | in_cents: Int   | caption: Str {
  cents        | 1               | "to the cent"
  whole        | 100             | "rounded to whole units"
  thousands    | 100_000         | "rounded to thousands"
  millions     | 100_000_000     | "rounded to millions"
  billions     | 100_000_000_000 | "rounded to billions"
}

pub fn Unit.format(self, amount: Money) -> Text {
  if self is :cents { exact(amount) } else { amount.div(@in_cents, :half_up).units.with_commas() }
}

pub fn Unit.format_signed(self, amount: Money) -> Text {
  sign = if amount > 0 { "+" } else if amount < 0 { "-" } else { "" }
  "{sign}{@format(amount.abs())}"
}
