// The state of the interface, and the rules that it keeps. Its parts, in app/, have what the
// analyst can do to it. Nothing here draws.
import ./answers
import ./estimate { Estimate }
import ./ladder { Projection }
import ./look
import ./split
import ./study { Change, Study }
import ./sway { Sway }
import ./triangle { Age, Basis, Cell, Triangle, Year }
import ./typing
import ./workbook { Workbook }

part app/changes, app/cursors, app/going_back, app/questions

pub type App {
  pub readonly study: Study,
  pub readonly projection: Projection,
  pub readonly sways: List<Sway>,
  // Estimates, and the studies to undo to, are frozen because the App is copied at every key.
  pub readonly estimates: List<Frozen<Estimate>>,
  past: List<Frozen<Study>> = [],
  // Whether she has changed her work in this session, even if she then undid it.
  pub readonly has_changed: Bool = false,
  pub readonly page: Page = :payments,
  pub readonly cursor: Cell,
  pub readonly basis: Basis = :cumulative,
  pub shows_cents: Bool,
  // The year that was picked to test from, if one was.
  picked_year: Int? = none,
  picked_row: Size = 0,
  pub filters_test_ratios: Bool = false,
  pub readonly prompt: Prompt? = none,
  pub typed: Text = "",
  draft_reasons: Text = "",
  pub draft_payment: typing.Draft? = none,
  // Shown until the next key.
  pub notice: Text = "",
  pub save_failure: Text? = none,
}
  // What's shown is never out of date.
  claim @projection == ladder.project(@study.paid, @study.choices)
  claim @sways == sway.measure(@study, @basis)
  // Estimates are only ever added.
  claim every method {
    (old @estimates).size <= @estimates.size
      and every index, earlier in old @estimates { identical(@estimates[index], earlier) }
  }
  // Every change to the work is noted, and nothing else is.
  claim @has_changed or @past.is_empty()
  claim every method except [adopt] {
    is_same = identical(@study, old @study) and @estimates.size == old @estimates.size
    @has_changed == (old @has_changed or not is_same)
  }
  // The study only changes by a step that can be undone, or by undoing one.
  claim every method except [adopt, undo] {
    if identical(@study, old @study) {
      identical(@past, old @past)
    } else {
      @past.last() is some(latest)
        and identical(latest.value, old @study)
        and identical(@past[..@past.size - 1], old @past)
    }
  }

pub fn App.new(book: Workbook) -> App {
  claim identical(result.workbook(), book)
  claim result.past.is_empty() and not result.has_changed

  opened = book.study
  first_missing = opened.paid.missing().first()
  App {
    study: opened,
    projection: opened.project(),
    sways: sway.measure(opened, :cumulative),
    estimates: book.estimates,
    cursor: first_missing else Cell { year: opened.paid.first_year, age: 0 },
    shows_cents: first_missing is not none,
  }
}

pub fn App.workbook(self) -> Workbook {
  claim identical(result.study, @study) and identical(result.estimates, @estimates)

  Workbook { study: @study, estimates: @estimates }
}

pub fn App.paid(self) -> read Triangle { @study.paid }

pub fn App.switch_basis(edit self) {
  @basis = if @basis is :cumulative { :yearly } else { :cumulative }
  @sways = sway.measure(@study, @basis)
}

// The column that the estimate is waiting for, if any.
pub fn App.awaited_judgment(self) -> Age? {
  if @projection.outcome() is :blocked(:needs_judgment(age)) { age } else { none }
}

// Its prompt doesn't open by itself, since one Enter too many would then remove the tail.
pub fn App.awaits_tail(self) -> Bool { @projection.outcome() is :blocked(:stale_tail(_)) }

// Tells her why what she asked for wasn't done.
pub fn App.refuse<Reason: Shown>(edit self, reason: Reason) { @notice = "{reason}" }
