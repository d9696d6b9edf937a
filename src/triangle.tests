import ./helpers { at, triangle_of }

fn with_cents() -> Triangle { triangle_of(["100 150.25 165", "200 280", "300"]) }

test "a year's payment is the difference of two totals" {
  expect with_cents().entry(at(2001, 0), :yearly) == some(100)
  expect with_cents().entry(at(2001, 2), :yearly) == some(14.75)
  expect with_cents().entry(at(2003, 1), each(Basis.all)) is none
}

test "correcting a total keeps the later totals" {
  var paid = with_cents()
  paid.enter(at(2001, 1), :cumulative, 120)
  expect paid.rows[0] == [100, 120, 165]
}

test "correcting a payment keeps the later payments, and it may be a recovery" {
  var paid = with_cents()
  paid.enter(at(2001, 1), :yearly, -20)
  expect paid.rows[0] == [100, 80, 94.75]
}

test "nothing is entered in the future, after a gap or out of range" {
  var paid = triangle_of(["100 10 10", "", "300"])
  before = copy paid
  expect paid.enter(at(2003, 1), :cumulative, 5) fails :in_future
  expect paid.enter(at(2002, 1), :cumulative, 5) fails :leaves_gap
  expect paid.enter(at(2002, 0), :cumulative, -0.01) fails :out_of_range
  expect paid.enter(at(2001, 0), :yearly, 89.99) fails :out_of_range
  expect paid.enter(at(2001, 1), :yearly, max_total) fails :out_of_range
  expect paid == before
}

test "a triangle has 2 to 100 years" {
  expect Triangle.new(2001, each(2000, 2001, 2101)) fails :bad_span
  expect Triangle.new(2001, 2100).last_age() == 99
}

test "erasing leaves no gap" {
  var paid = with_cents()
  expect paid.erase(each(at(2001, 1), at(2003, 1))) fails :not_erasable
  paid.erase(at(2001, 2))
  expect paid.rows[0] == [100, 150.25] and paid.missing() == [at(2001, 2)]
}

test "a new year asks for a new diagonal" {
  later = with_cents().with_years(2001, 2004)
  expect later.missing() == [at(2001, 3), at(2002, 2), at(2003, 1), at(2004, 0)]
  expect later.with_years(2001, 2003) == with_cents()
}

test "years that hold payments can't be dropped" {
  expect with_cents().with_years(2002, 2003) fails :drops_payments
  expect triangle_of(["1 2 3", "", ""]).with_years(2001, 2002) fails :drops_payments
}
