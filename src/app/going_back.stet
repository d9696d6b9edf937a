// Going back to a saved estimate: when it's allowed, what it does and what she's told.
part of app

table GoingBackRefusal | message: Str {
  projects_paid        | "Going back would put projections in place of payments that you've entered."
  loses_payments       | "Going back would lose payments that no saved estimate has. Save one first."
  loses_unfinished     | "Going back would lose payments. First complete the estimate or undo the changes."
}

GoingBackRefusal is Shown {
  fn text(self) -> Text { @message }
}

pub fn App.ask_to_go_back(edit self) {
  if @estimates.is_empty() {
    @notice = "There's no saved estimate to go back to."
  } else {
    @ask(:estimate_number, "")
  }
}

spec fn can_go_back(app: App, number: Int) -> Bool {
  app.estimates.get(number - 1) is some(saved)
    and not saved.study.paid.predates_any_of(app.study.paid)
    and any other in app.estimates { other.study.paid.has_all_of(app.study.paid) }
}

// Whether the study is now that estimate's, or just as it was if that's refused or no different.
spec fn has_gone_back(before: App, number: Int, after: App) -> Bool {
  saved = before.estimates.get(number - 1) else return false
  is_step = can_go_back(before, number) and saved.study != before.study
  identical(after.study, if is_step { saved.study } else { before.study })
}

// Makes the saved estimate with that number the working one.
fn App.go_back(edit self, number: Int) {
  require 1 <= number <= @estimates.size

  claim has_gone_back(old self, number, self)
  claim succeeds == can_go_back(old self, number)
  claim identical(@estimates, old @estimates)
  claim @page == old @page and @basis == old @basis and @shows_cents == old @shows_cents
  claim if succeeds and @estimates[number - 1].study != old @study {
    @projection.outcome() == :needed(@estimates[number - 1].needed)
      and split.of(@study) == split.of(@estimates[number - 1].study)
  }

  // No payment is lost, and none gives way to a projection.
  claim every cell: Cell {
    if (old @study).paid.entry(cell, :cumulative) is some(total) {
      (@paid().entry(cell, :cumulative) == some(total)
          or any kept in @estimates { kept.study.paid.entry(cell, :cumulative) == some(total) })
        and if @paid().has_year(cell.year) { cell.paid_in() <= @paid().latest_year() }
    }
  }

  saved = @estimates[number - 1]
  if saved.study == @study {
    @notice = "You're already at estimate {number}."
    return
  }

  // Undo ends with the session, so it's not enough to keep her payments safe.
  if saved.study.paid.predates_any_of(@paid()) { fail GoingBackRefusal.projects_paid }
  if not @estimates.any(other => other.study.paid.has_all_of(@paid())) {
    if @projection.outcome() is :needed(_) { fail GoingBackRefusal.loses_payments }
    fail GoingBackRefusal.loses_unfinished
  }

  changed = @paid().cells_changed_in(saved.study.paid)
  @step_to(saved.study)
  @notice = back_at_text(number, changed)
}

fn back_at_text(number: Int, changed: [Cell]) -> Text {
  opening = "Back at estimate {number}."
  first = changed.first() else return opening
  link = if changed.size == 1 { ":" } else { ", first" }
  "{opening} Changed or removed {changed.size.with_noun("total")}{link} {look.cell_name(first)}."
}

// One undo puts back exactly what she had before she went back, with all that she could undo then.
pub fn undo_reverses_going_back(before: App, number: Int) -> ProofOnly<Bool> {
  require 1 <= number <= before.estimates.size

  claim result

  var after = copy before
  after.go_back(number) catch _ { return proof_only(identical(after, before)) }
  if before.estimates[number - 1].study != before.study { after.undo() }
  proof_only(identical(after.workbook(), before.workbook()) and identical(after.past, before.past))
}
