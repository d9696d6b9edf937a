import ./helpers { at, triangle_of }

fn small() -> Study { Study.new(triangle_of(["100 150 165", "200 450", "300"])) }

test "a ratio is excluded, and then put back" {
  without = small().after(:toggle_ratio(at(2002, 0)))
  expect without.project().outcome() == :needed(240)
  expect without.after(:toggle_ratio(at(2002, 0))) == small()
}

test "an exclusion is erased with its ratio" {
  both = small().after(:toggle_ratio(at(2001, 0))).after(:toggle_ratio(at(2001, 1)))
  expect both.after(:erase(at(2001, 2))).choices.excluded.keys() == [at(2001, 0)]
}

test "other years' exclusions outlast an erasure" {
  without = small().after(:toggle_ratio(at(2001, 0))).after(:toggle_ratio(at(2001, 1)))
  expect without.after(:erase(each(at(2002, 1), at(2003, 0)))).choices == without.choices
}

test "an exclusion stays with its accident year when the years change" {
  without = small().after(:toggle_ratio(at(2002, 0)))
  wider = without.after(:set_years(1999, 2004))
  expect wider.ratio(at(2002, 0)) is :excluded(_) and wider.ratio(at(2001, 0)) is :usable(_)
  expect wider.after(:set_years(2001, 2003)) == without
}

test "a judgment goes with its column" {
  wider = small().after(:set_years(2001, 2004)).after(:judge(1, 1.5)).after(:judge(2, 1.1))
  expect wider.after(:set_years(2001, 2003)).choices.judgments.keys() == [1]
}

test "so does an average, and a new column has none" {
  wider = small().after(:average_all(2)).after(:set_years(2001, 2005)).after(:average(3, 1))
  expect wider.choices.selections.averages.keys() == [0, 1, 3]
  expect wider.after(:set_years(2001, 2003)) == small().after(:average_all(2))
  expect wider.after(:average_all(none)) == small().after(:set_years(2001, 2005))
}

test "an override outlasts its column's payments, but not the column" {
  overridden = small().after(:override(1, 1.5))
  expect overridden.after(:erase(at(2001, 2))).choices == overridden.choices
  wider = overridden.after(:set_years(2001, 2004)).after(:override(2, 1.1))
  expect wider.after(:set_years(2001, 2003)) == overridden
}

test "a choice is refused where there's nothing to choose" {
  expect small().after(:toggle_ratio(each(at(2001, 2), at(2003, 0)))) fails Refusal.no_ratio
  expect small().after(:judge(each(2, 50), 1.5)) fails Refusal.no_column
  expect small().after(:average(each(2, 50), 1)) fails Refusal.no_column
  expect small().after(:override(each(2, 50), 1.5)) fails Refusal.no_column
}
