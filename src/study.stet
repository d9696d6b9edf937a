// All that an estimate rests on: the payments, and the analyst's choices about them.
import ./ladder { Choices, Judgment, Projection, Ratio }
import ./money { Money }
import ./triangle { Age, Basis, Cell, Triangle, Year }

pub data Study { paid: Triangle, choices: Choices = Choices {} }

pub type Change =
  | enter(Cell, Basis, Money)
  | erase(Cell)
  | set_years(first: Year, latest: Year)
  | toggle_ratio(Cell)
  | judge(Age, Judgment)

pub fn Study.project(self) -> Projection { ladder.project(@paid, @choices) }

pub fn Study.ratio(self, cell: Cell) -> Ratio { ladder.ratio(@paid, @choices, cell) }

pub fn Study.after(take self, change: Change) -> Study {
  // No choice about the projection touches a payment.
  claim if change is :toggle_ratio(_) | :judge(_, _) { succeeds and result.paid == old @paid }

  match change {
    :enter(cell, basis, amount) => @paid.enter(cell, basis, amount)
    :erase(cell) => {
      @paid.erase(cell)

      // A figure that's entered there later mustn't start out excluded.
      @choices.excluded.retain(ratio => ratio.year != cell.year or ratio.age + 1 < cell.age)
    }
    :set_years(first, latest) => {
      @paid = @paid.with_years(first, latest)
      @choices.judgments.retain((age, _) => age < @paid.last_age())
    }
    :toggle_ratio(cell) => @choices.toggle(cell)
    :judge(age, judgment) => @choices.judgments[age] = judgment
  }

  self
}
