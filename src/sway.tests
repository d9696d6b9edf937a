import ./helpers { Sample, at, triangle_of }
import ./ladder

fn study_of(lines: [Str]) -> Study { Study.new(triangle_of(lines)) }

test "a total sways the estimate through the factors and through its own year" {
  // The estimate is 300 × (150 / 100 - 1).
  sways = measure(study_of(["100 150", "300"]), :cumulative)
  expect sways.map(sway => sway.change) == [some(-40.91), some(45), some(15)]
  expect greatest(sways) == some(Greatest { cell: at(2001, 1), change: 45 })
}

test "a yearly payment carries its later totals with it, and a tie goes to the first" {
  sways = measure(study_of(["100 150", "300"]), :yearly)
  expect sways.map(sway => sway.change) == [some(-13.64), some(15), some(15)]
  expect greatest(sways)?.cell == some(at(2001, 1))
}

test "a fall in the estimate counts as much as a rise" {
  sways = [Sway { cell: at(2001, 0), change: 4 }, Sway { cell: at(2001, 1), change: -5 }]
  expect greatest(sways)?.change == some(-5)
}

test "no entry is named if there's no estimate, or nothing moves it" {
  expect measure(study_of(["0 5", "7"]), :cumulative).is_empty()
  expect greatest(measure(study_of(["5 5", "0"]), :cumulative)) is none
}

test "a recovery that can't be larger isn't measured" {
  expect measure(study_of(["100 0", "300"]), :yearly)[1] == Sway { cell: at(2001, 1), change: none }
}

test "an entry that would make a projection too large isn't measured" {
  expect measure(study_of(["1 2", "49000000000000"]), :cumulative)[1].change is none
}

test "retyping an entry moves the estimate by its sway" (sample: Sample, basis: Basis) {
  (paid, choices) = (sample.triangle(), sample.study().choices)
  sways = measure(sample.study(), basis)
  :needed(before) = ladder.project(paid, choices).outcome() else return
  expect Set.of(sways.map(sway => sway.cell)).size == sample.years * (sample.years + 1) / 2
  for sway in sways {
    cents = (paid.entry(sway.cell, basis) else panic("not an entry")).units
    typed = Money.units(cents + cents.sign() * ((cents.abs() + 5) / 10))
    var retyped = copy paid
    retyped.enter(sway.cell, basis, typed) catch _ {
      expect sway.change is none
      continue
    }

    outcome = ladder.project(retyped, choices).outcome()
    expect sway.change == if outcome is :needed(after) { some(after - before) } else { none }
  }
}
