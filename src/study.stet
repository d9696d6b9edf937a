// All that an estimate rests on: the payments, and the analyst's choices about them.
import json { Json }
import ./ladder { Choices, Judgment, Projection, Ratio }
import ./money { Money }
import ./triangle { Age, Basis, Cell, Triangle, Year }

// A choice is always about something that's there, so none can lie in wait for a later payment.
pub type Study { pub readonly paid: Triangle, pub readonly choices: Choices = Choices {} }
  claim every cell in @choices.excluded { spans_payments(@paid, cell) }
  claim every age, _ in @choices.judgments { age < @paid.rows.size - 1 }

pub Study is Json

// Whether both of the totals that make the ratio from this cell are entered.
spec fn spans_payments(paid: Triangle, cell: Cell) -> Bool {
  index = cell.year - paid.first_year
  0 <= index < paid.rows.size and cell.age + 1 < paid.rows[index].size
}

pub type Change =
  | enter(Cell, Basis, Money)
  | erase(Cell)
  | set_years(first: Year, latest: Year)
  | toggle_ratio(Cell)
  | judge(Age, Judgment)

pub table Refusal | message: Str {
  no_ratio        | "There's no ratio here to exclude."
  no_column       | "There's no later age for a total to grow to."
}

pub fn Study.new(take paid: Triangle) -> Study { Study { paid } }

pub fn Study.project(self) -> Projection { ladder.project(@paid, @choices) }

pub fn Study.ratio(self, cell: Cell) -> Ratio { ladder.ratio(@paid, @choices, cell) }

pub fn Study.after(take self, change: Change) -> Study {
  // No choice about the projection touches a payment.
  claim if change is :toggle_ratio(cell) {
    if @ratio(cell) is :no_base | :unknown { fails } else { succeeds and result.paid == @paid }
  }

  claim if change is :judge(age, _) {
    if age >= @paid.last_age() { fails } else { succeeds and result.paid == @paid }
  }

  match change {
    :enter(cell, basis, amount) => @paid.enter(cell, basis, amount)
    :erase(cell) => {
      @paid.erase(cell)

      // A figure that's entered there later mustn't start out excluded.
      @choices.excluded.retain(ratio => ratio.year != cell.year or ratio.age + 1 < cell.age)
    }
    :set_years(first, latest) => {
      paid = @paid.with_years(first, latest)
      @choices.judgments.retain((age, _) => age < paid.last_age())
      @paid = paid
    }
    :toggle_ratio(cell) => {
      if @ratio(cell) is :no_base | :unknown { fail Refusal.no_ratio }
      @choices.toggle(cell)
    }
    :judge(age, judgment) => {
      if age >= @paid.last_age() { fail Refusal.no_column }
      @choices.judgments[age] = judgment
    }
  }

  self
}
