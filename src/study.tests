import ./helpers { at, three_years }

fn no_choices() -> Study { Study.new(three_years()) }

test "a ratio is excluded, and then put back" {
  without = no_choices().after(:toggle_ratio(at(2002, 0)))
  expect without.project().outcome() == :needed(240)
  expect without.after(:toggle_ratio(at(2002, 0))) == no_choices()
}

test "an exclusion is erased with its ratio" {
  both = no_choices().after(:toggle_ratio(at(2001, 0))).after(:toggle_ratio(at(2001, 1)))
  expect both.after(:erase(at(2001, 2))).choices.excluded.keys() == [at(2001, 0)]
}

test "other years' exclusions outlast an erasure" {
  without = no_choices().after(:toggle_ratio(at(2001, 0))).after(:toggle_ratio(at(2001, 1)))
  expect without.after(:erase(each(at(2002, 1), at(2003, 0)))).choices == without.choices
}

test "an exclusion stays with its accident year when the years change" {
  without = no_choices().after(:toggle_ratio(at(2002, 0)))
  wider = without.after(:set_years(1999, 2004))
  expect wider.ratio(at(2002, 0)) is :excluded(_) and wider.ratio(at(2001, 0)) is :usable(_)
  expect wider.after(:set_years(2001, 2003)) == without
}

test "a judgment goes with its column" {
  wider = no_choices().after(:set_years(2001, 2004)).after(:judge(1, 1.5)).after(:judge(2, 1.1))
  expect wider.after(:set_years(2001, 2003)).choices.judgments.keys() == [1]
}

test "an average goes with its column, and a new column has none" {
  wider = no_choices().after(:average_all(2)).after(:set_years(2001, 2005)).after(:average(3, 1))
  expect wider.choices.selections.averages.keys() == [0, 1, 3]
  expect wider.after(:set_years(2001, 2003)) == no_choices().after(:average_all(2))
  expect wider.after(:average_all(none)) == no_choices().after(:set_years(2001, 2005))
}

test "an override outlasts its column's payments, but not the column" {
  overridden = no_choices().after(:override(1, 1.5))
  expect overridden.after(:erase(at(2001, 2))).choices == overridden.choices
  wider = overridden.after(:set_years(2001, 2004)).after(:override(2, 1.1))
  expect wider.after(:set_years(2001, 2003)) == overridden
}

test "a choice is refused where there's nothing to choose" {
  expect no_choices().after(:toggle_ratio(each(at(2001, 2), at(2003, 0)))) fails Refusal.no_ratio
  expect no_choices().after(:judge(each(2, 50), 1.5)) fails Refusal.no_column
  expect no_choices().after(:average(each(2, 50), 1)) fails Refusal.no_column
  expect no_choices().after(:override(each(2, 50), 1.5)) fails Refusal.no_column
}
