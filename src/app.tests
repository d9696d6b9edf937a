import ./helpers { at }

test "the longest message about going back fits 80 columns" {
  expect back_at_text(9_999_999, List.filled(5050, at(9999, 99))).char_count() <= 80
}
