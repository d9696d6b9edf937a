// All that an estimate rests on: the payments, and the analyst's choices about them.
import json { Json }
import ./ladder { Choices, Count, Growth, ChosenFactor, Projection, Ratio, Tail }
import ./money { Money }
import ./triangle { Age, Basis, Cell, Triangle, Year }

// A choice is always about something that's there, so none can lie in wait for a later payment.
pub type Study { pub readonly paid: Triangle, pub readonly choices: Choices = Choices {} }
  claim every cell in @choices.excluded { spans_payments(@paid, cell) }
  claim every age, _ in @choices.judgments { age < @paid.rows.size - 1 }
  claim every age, _ in @choices.selections.averages { age < @paid.rows.size - 1 }
  claim every age, _ in @choices.selections.overrides { age < @paid.rows.size - 1 }

pub Study is Json

// Whether both of the totals that make the ratio from this cell are entered.
spec fn spans_payments(paid: Triangle, cell: Cell) -> Bool {
  index = cell.year - paid.first_year
  0 <= index < paid.rows.size and cell.age + 1 < paid.rows[index].size
}

pub type Change =
  | enter(Cell, Basis, Money)
  | erase(Cell)
  | set_years(first: Year, latest: Year)
  | toggle_ratio(Cell)
  | judge(Age, ChosenFactor)
  // With none, each of these removes its selection.
  | average(Age, Count?)
  | average_all(Count?)
  | override(Age, ChosenFactor?)
  | set_tail(ChosenFactor?)

pub spec fn Change.is_selection(self) -> Bool {
  self is :average(_, _) | :average_all(_) | :override(_, _) | :set_tail(_)
}

pub table Refusal | message: Str {
  no_ratio        | "There's no ratio here to exclude."
  no_column       | "There's no later age for a total to grow to."
}

pub Refusal is Shown {
  fn text(self) -> Text { @message }
}

pub fn Study.new(take paid: Triangle) -> Study { Study { paid } }

pub fn Study.project(self) -> Projection { ladder.project(@paid, @choices) }

pub fn Study.tail(self) -> Tail? { @choices.selections.tail }

pub fn Study.ratio(self, cell: Cell) -> Ratio { ladder.ratio(@paid, @choices, cell) }

// The average of all of a column's usable ratios, whatever is selected, or none if it has none.
pub fn Study.all_years(self, age: Age) -> Growth? {
  :learned(growth) = ladder.factor(@paid, @choices.without_selections(), age) else return none
  growth
}

pub fn Study.after(take self, change: Change) -> Study {
  // A change is made whenever it can be.
  claim match change {
    :enter(cell, basis, amount) => succeeds == @paid.accepts(cell, basis, amount)
    :erase(cell) => succeeds == @paid.is_last_entry(cell)
    :set_years(first, latest) => succeeds == @paid.fits_in(first, latest)
    :toggle_ratio(cell) =>
      succeeds == (spans_payments(@paid, cell) and @paid.entry(cell, :cumulative) != some(0))
    :judge(age, _) | :average(age, _) | :override(age, _) => succeeds == (age < @paid.last_age())
    :average_all(_) | :set_tail(_) => succeeds
  }

  claim if succeeds { changes_payments(@paid, change, result.paid) }

  // A choice stays until she changes it, or what it's about is gone.
  claim if succeeds {
    every cell: Cell {
      was_excluded = @choices.excluded.has(cell)
      result.choices.excluded.has(cell)
        == if change == :toggle_ratio(cell) {
          not was_excluded
        } else {
          was_excluded and spans_payments(result.paid, cell)
        }
    }
  }

  claim if succeeds {
    every age: Age {
      result.choices.judgments.get(age)
        == if change is :judge(judged, judgment) and judged == age {
          some(judgment)
        } else if age < result.paid.last_age() {
          @choices.judgments.get(age)
        } else {
          none
        }
    }
  }

  claim if succeeds {
    every age: Age {
      result.choices.selections.averages.get(age) == match change {
        _ if age >= result.paid.last_age() => none
        :average(column, count) if column == age => count
        :average_all(count) => count
        else => @choices.selections.averages.get(age)
      }
    }
  }

  claim if succeeds {
    every age: Age {
      result.choices.selections.overrides.get(age) == match change {
        _ if age >= result.paid.last_age() => none
        :override(column, factor) if column == age => factor
        else => @choices.selections.overrides.get(age)
      }
    }
  }

  // A tail outlasts a change of years, and goes on naming the last age that it was given for.
  claim if succeeds {
    result.choices.selections.tail == match change {
      :set_tail(some(factor)) => some(Tail { factor, last_age: @paid.last_age() })
      :set_tail(none) => none
      else => @choices.selections.tail
    }
  }

  // Selecting changes nothing but the selections.
  claim if succeeds and change.is_selection() {
    identical(result.paid, @paid)
      and identical(result.choices.without_selections(), @choices.without_selections())
  }

  match change {
    :enter(cell, basis, amount) => @paid.enter(cell, basis, amount)
    :erase(cell) => {
      @paid.erase(cell)

      // A payment that's entered there later mustn't start out excluded.
      @choices.excluded.retain(ratio => ratio.year != cell.year or ratio.age + 1 < cell.age)
    }
    :set_years(first, latest) => {
      paid = @paid.with_years(first, latest)
      @choices.judgments.retain((age, _) => age < paid.last_age())
      @choices.selections.averages.retain((age, _) => age < paid.last_age())
      @choices.selections.overrides.retain((age, _) => age < paid.last_age())
      @paid = paid
    }
    :toggle_ratio(cell) => {
      if @ratio(cell) is :no_base | :unknown { fail Refusal.no_ratio }
      @choices.toggle(cell)
    }
    :judge(age, judgment) => {
      if age >= @paid.last_age() { fail Refusal.no_column }
      @choices.judgments[age] = judgment
    }
    :average(age, count) => {
      if age >= @paid.last_age() { fail Refusal.no_column }
      set_or_remove(edit @choices.selections.averages, age, count)
    }
    :average_all(count) => @choices.selections.averages = for_every_column(@paid, count)
    :override(age, factor) => {
      if age >= @paid.last_age() { fail Refusal.no_column }
      set_or_remove(edit @choices.selections.overrides, age, factor)
    }
    :set_tail(given) =>
      @choices.selections.tail = given.map(factor => Tail { factor, last_age: @paid.last_age() })
  }

  self
}

fn for_every_column(paid: Triangle, count: Count?) -> Map<Age, Count> {
  claim every age: Age {
    result.get(age) == if age < paid.last_age() { count } else { none }
  }

  var averages = Map<Age, Count>()
  for age in 0..paid.last_age() {
    invariant every other: Age {
      averages.get(other) == if other < age { count } else { none }
    }

    set_or_remove(edit averages, age, count)
  }

  averages
}

fn set_or_remove<T: Plain>(edit by_age: Map<Age, T>, age: Age, selection: T?) {
  if selection is some(value) {
    by_age[age] = value
  } else {
    by_age.retain((other, _) => other != age)
  }
}

// A change does what it says to the payments and the years, and nothing else.
spec fn changes_payments(before: Triangle, change: Change, after: Triangle) -> Bool {
  has_same_years = after.first_year == before.first_year and after.rows.size == before.rows.size
  match change {
    :enter(cell, basis, amount) => has_same_years and every other: Cell {
      after.entry(other, basis)
        == if other == cell { some(amount) } else { before.entry(other, basis) }
    }
    :erase(cell) => has_same_years and every other: Cell {
      after.entry(other, :cumulative)
        == if other == cell { none } else { before.entry(other, :cumulative) }
    }
    :set_years(first, latest) => after.first_year == first
      and after.latest_year() == latest
      and every cell: Cell {
        after.entry(cell, :cumulative) == before.entry(cell, :cumulative)
      }
    :toggle_ratio(_)
      | :judge(_, _)
      | :average(_, _)
      | :average_all(_)
      | :override(_, _)
      | :set_tail(_) => after == before
  }
}
