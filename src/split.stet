// How much of an estimate comes from the analyst's selections, and how much from her tail.
import ./ladder { Choices, Selections }
import ./money { Money }
import ./study { Change, Study }
import ./triangle { Triangle }

// If the base has no estimate, `selections` is all that's needed before the tail.
pub data Split { base: Money?, selections: Money, tail: Money }

// Returns none if there's no estimate.
pub fn of(current: Study) -> Split? {
  claim match current.project().outcome() {
    :needed(estimate) => result is some(parts)
      and (parts.base else 0).units + parts.selections.units + parts.tail.units == estimate.units
    :blocked(_) => result is none
  }

  claim if result is some(parts) {
    plain = Choices { excluded: current.choices.excluded, judgments: current.choices.judgments }
    match ladder.project(current.paid, plain).outcome() {
      :needed(estimate) => parts.base == some(estimate)
      :blocked(_) => parts.base is none
    }
  }

  claim if result is some(parts) {
    selections = Selections { ..current.choices.selections, tail: none }
    ladder.project(current.paid, Choices { ..current.choices, selections }).outcome()
        is :needed(before_tail)
      and (parts.base else 0).units + parts.selections.units == before_tail.units
  }

  estimate = try needed(current.paid, current.choices)
  var untailed = copy current.choices
  untailed.selections.tail = none
  before_tail = needed(current.paid, untailed) else panic("every year got as far as the tail")
  base = base_of(current)
  Split { base, selections: before_tail - (base else 0), tail: estimate - before_tail }
}

fn base_of(current: Study) -> Money? { needed(current.paid, current.choices.without_selections()) }

fn needed(paid: Triangle, choices: Choices) -> Money? {
  if ladder.project(paid, choices).outcome() is :needed(estimate) { estimate } else { none }
}

// Removing every selection gives exactly the base: no change to one moves the base, and once
// they're all gone the base is the estimate.
pub proof fn selecting_leaves_the_base(current: Study, change: Change) {
  require change.is_selection()

  claim if current.after(change) returns next { base_of(next) == base_of(current) }
}

pub proof fn base_is_all_without_selections(current: Study) {
  require current.choices.selections.is_empty()

  claim match current.project().outcome() {
    :needed(estimate) => base_of(current) == some(estimate)
    :blocked(_) => base_of(current) is none
  }

  // Selections that were all removed are the same as ones that were never made.
  maps_go_by_entries()
}
