// The state of the interface, and what the analyst can do to it. Nothing here draws.
import ./answers
import ./estimate { Estimate }
import ./ladder { Projection }
import ./look
import ./split
import ./study { Change, Study }
import ./sway { Sway }
import ./triangle { Age, Basis, Cell, Triangle, Year }
import ./typing
import ./workbook { Workbook }

part app/changes, app/cursors, app/going_back

// A question that's answered by typing a line, and Enter. Payments have their own, in typing.
pub type Prompt =
  | years
  | judgment(Age)
  | average(Age)
  | average_all
  | override(Age)
  | tail
  | reasons
  | estimate_number

pub type App {
  pub readonly study: Study,
  pub readonly projection: Projection,
  pub readonly sways: List<Sway>,
  // Estimates, and the studies to undo to, are frozen because the App is copied at every key.
  pub readonly estimates: List<Frozen<Estimate>>,
  past: List<Frozen<Study>> = [],
  // Whether she has changed her work in this session, even if she then undid it.
  pub readonly has_changed: Bool = false,
  pub readonly page: Page = :payments,
  pub readonly cursor: Cell,
  pub readonly basis: Basis = :cumulative,
  pub shows_cents: Bool,
  // The year that was picked to test from, if one was.
  picked_year: Int? = none,
  picked_row: Size = 0,
  pub filters_test_ratios: Bool = false,
  pub readonly prompt: Prompt? = none,
  pub typed: Text = "",
  draft_reasons: Text = "",
  pub draft_payment: typing.Draft? = none,
  // Shown until the next key.
  pub notice: Text = "",
  pub save_failure: Text? = none,
}
  // What's shown is never out of date.
  claim @projection == ladder.project(@study.paid, @study.choices)
  claim @sways == sway.measure(@study, @basis)
  // Estimates are only ever added.
  claim every method {
    (old @estimates).size <= @estimates.size
      and every index, earlier in old @estimates { identical(@estimates[index], earlier) }
  }
  // Every change to the work is noted, and nothing else is.
  claim @has_changed or @past.is_empty()
  claim every method except [adopt] {
    is_same = identical(@study, old @study) and @estimates.size == old @estimates.size
    @has_changed == (old @has_changed or not is_same)
  }
  // The study only changes by a step that can be undone, or by undoing one.
  claim every method except [adopt, undo] {
    if identical(@study, old @study) {
      identical(@past, old @past)
    } else {
      @past.last() is some(latest)
        and identical(latest.value, old @study)
        and identical(@past[..@past.size - 1], old @past)
    }
  }

pub fn App.new(book: Workbook) -> App {
  claim identical(result.workbook(), book)
  claim result.past.is_empty() and not result.has_changed

  opened = book.study
  first_missing = opened.paid.missing().first()
  App {
    study: opened,
    projection: opened.project(),
    sways: sway.measure(opened, :cumulative),
    estimates: book.estimates,
    cursor: first_missing else Cell { year: opened.paid.first_year, age: 0 },
    shows_cents: first_missing is not none,
  }
}

pub fn App.workbook(self) -> Workbook {
  claim identical(result.study, @study) and identical(result.estimates, @estimates)

  Workbook { study: @study, estimates: @estimates }
}

pub fn App.paid(self) -> read Triangle { @study.paid }

pub fn App.switch_basis(edit self) {
  @basis = if @basis is :cumulative { :yearly } else { :cumulative }
  @sways = sway.measure(@study, @basis)
}

// The column that the estimate is waiting for, if any.
pub fn App.awaited_judgment(self) -> Age? {
  if @projection.outcome() is :blocked(:needs_judgment(age)) { age } else { none }
}

// Its prompt doesn't open by itself, since one Enter too many would then remove the tail.
pub fn App.awaits_tail(self) -> Bool { @projection.outcome() is :blocked(:stale_tail(_)) }

// Tells her why what she asked for wasn't done.
pub fn App.refuse<Reason: Shown>(edit self, reason: Reason) { @notice = "{reason}" }

fn App.ask(edit self, prompt: Prompt, start: Str) {
  @prompt = prompt
  @typed = start
}

pub fn App.ask_for_years(edit self) { @ask(:years, "") }

// Asks about the cursor's column if that has no usable ratios, or else the one that's awaited.
pub fn App.ask_for_judgment(edit self) {
  is_here = @page is :ratios and @study.all_years(@cursor.age) is none
  age = (if is_here { some(@cursor.age) } else { @awaited_judgment() }) else {
    @notice = "This column has usable ratios. Exclude them all to use a judgment."
    return
  }

  current = @study.choices.judgments.get(age)
  @ask(:judgment(age), current.map(judgment => ladder.judgment_text(judgment)) else "")
}

pub fn App.ask_for_average(edit self) { @ask(:average(@cursor.age), "") }

pub fn App.ask_for_all_averages(edit self) { @ask(:average_all, "") }

pub fn App.ask_for_override(edit self) { @ask(:override(@cursor.age), "") }

pub fn App.ask_for_tail(edit self) { @ask(:tail, "") }

pub fn App.ask_for_reasons(edit self) {
  if @projection.outcome() is :needed(_) {
    @ask(:reasons, @draft_reasons)
  } else {
    @refuse(estimate.Refusal.blocked)
  }
}

pub fn App.close_prompt(edit self) {
  if @prompt.take() is some(:reasons) { @draft_reasons = @typed }
}

// An answer that's refused stays in the prompt, to be corrected.
pub fn App.submit(edit self, now: Moment) {
  claim if answered_change(old self) is some(change) {
    has_made(old self, change, self)
  } else if answered_number(old self) is some(number) {
    has_gone_back(old self, number, self)
  } else {
    identical(@study, old @study)
  }

  claim if old @prompt is some(:reasons) {
    if Estimate.new(old @study, old @typed, now) returns saved {
      @estimates.size == old @estimates.size + 1 and @estimates[old @estimates.size].value == saved
    }
  }

  prompt = @prompt.take() else return
  @answer(prompt, now) catch e {
    @prompt = prompt
    @refuse(e)
  }
}

// The change that the typed answer asks for, if it can be read.
spec fn answered_change(app: App) -> Change? {
  match try app.prompt {
    :years => {
      if app.typed.is_blank() { return none }
      (first, latest) = try answers.parse_years(app.typed)
      :set_years(first, latest)
    }
    :judgment(age) => :judge(age, try ladder.parse_judgment(app.typed))
    :average(age) => :average(age, answers.read_count_or_blank(app.typed) catch _ { return none })
    :average_all => :average_all(answers.read_count_or_blank(app.typed) catch _ { return none })
    :override(age) =>
      :override(age, answers.read_factor_or_blank(app.typed) catch _ { return none })
    :tail => :set_tail(answers.read_factor_or_blank(app.typed) catch _ { return none })
    :reasons | :estimate_number => none
  }
}

// The saved estimate that the typed answer asks to go back to, if it names one.
spec fn answered_number(app: App) -> Int? {
  if app.prompt is not some(:estimate_number) or app.typed.is_blank() { return none }
  answers.parse_number(app.typed, app.estimates.size)
}

fn App.answer(edit self, prompt: Prompt, now: Moment) {
  match prompt {
    :years => if not @typed.is_blank() {
      (first, latest) = answers.read_years(@typed)
      @apply(:set_years(first, latest))
      @go_to_missing(first)
    }
    :judgment(age) => @apply(:judge(age, answers.read_factor(@typed)))
    :average(age) => @apply(:average(age, answers.read_count_or_blank(@typed)))
    :average_all => @apply(:average_all(answers.read_count_or_blank(@typed)))
    :override(age) => @apply(:override(age, answers.read_factor_or_blank(@typed)))
    :tail => @apply(:set_tail(answers.read_factor_or_blank(@typed)))
    :reasons => {
      @estimates.push(Frozen.of(Estimate.new(@study, @typed, now)))
      @has_changed = true
      @draft_reasons.clear()
      @open(:estimates)
    }
    :estimate_number => if not @typed.is_blank() {
      @go_back(answers.read_number(@typed, @estimates.size))
    }
  }
}
