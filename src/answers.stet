// Reads what's typed at a prompt. An answer that can't be read fails with a hint.
import ./ladder { Count, ChosenFactor }
import ./triangle { Year }

pub data Unreadable { hint: Text }

pub Unreadable is Shown {
  fn text(self) -> Text { @hint }
}

pub fn read_years(typed: Str) -> (Year, Year) {
  parse_years(typed) else fail Unreadable { hint: "Type two years, as in 2016-2025." }
}

pub fn parse_years(typed: Str) -> (Year, Year)? {
  (first, some(latest)) = typed.cut('-') else return none
  (try Year.of(try first.trim().to_int()), try Year.of(try latest.trim().to_int()))
}

pub fn read_factor(typed: Str) -> ChosenFactor {
  ladder.parse_chosen_factor(typed)
    else fail Unreadable { hint: "Type a factor above zero, with up to six decimals." }
}

// These two read a blank answer as none, which removes the selection.
pub fn read_factor_or_blank(typed: Str) -> ChosenFactor? {
  if typed.is_blank() { none } else { read_factor(typed) }
}

pub fn read_count_or_blank(typed: Str) -> Count? {
  if typed.is_blank() { return none }
  count = ladder.parse_count(typed)
    else fail Unreadable { hint: "Type a whole number from 1 to 99." }
  count
}

// The number of one of that many saved estimates.
pub fn read_number(typed: Str, highest: Size) -> Int {
  parse_number(typed, highest) else fail Unreadable { hint: "Type {numbers_text(highest)}." }
}

pub fn parse_number(typed: Str, highest: Size) -> Int? {
  number = try typed.trim().parse_digits(10)
  if 1 <= number <= highest { Int(number) } else { none }
}

pub fn numbers_text(highest: Size) -> Text {
  if highest == 1 { "1" } else { "a number from 1 to {highest}" }
}
