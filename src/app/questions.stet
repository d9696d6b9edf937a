// The questions that she answers at a prompt: how each is opened, and what its answer does. The
// module prompts words and draws them, and answers reads what's typed.
part of app

// A question that's answered by typing a line, and Enter. Payments have their own, in typing.
pub type Prompt =
  | years
  | judgment(Age)
  | average(Age)
  | average_all
  | override(Age)
  | tail
  | reasons
  | estimate_number

fn App.ask(edit self, prompt: Prompt, start: Str) {
  @prompt = prompt
  @typed = start
}

pub fn App.ask_for_years(edit self) { @ask(:years, "") }

// Asks about the cursor's column if that has no usable ratios, or else the one that's awaited.
pub fn App.ask_for_judgment(edit self) {
  is_here = @page is :ratios and @study.all_years(@cursor.age) is none
  age = (if is_here { some(@cursor.age) } else { @awaited_judgment() }) else {
    @notice = "This column has usable ratios. Exclude them all to use a judgment."
    return
  }

  current = @study.choices.judgments.get(age)
  @ask(:judgment(age), current.map(judgment => ladder.chosen_factor_text(judgment)) else "")
}

pub fn App.ask_for_average(edit self) { @ask(:average(@cursor.age), "") }

pub fn App.ask_for_all_averages(edit self) { @ask(:average_all, "") }

pub fn App.ask_for_override(edit self) { @ask(:override(@cursor.age), "") }

pub fn App.ask_for_tail(edit self) { @ask(:tail, "") }

pub fn App.ask_for_reasons(edit self) {
  if @projection.outcome() is :needed(_) {
    @ask(:reasons, @draft_reasons)
  } else {
    @refuse(estimate.Refusal.blocked)
  }
}

pub fn App.close_prompt(edit self) {
  if @prompt.take() is some(:reasons) { @draft_reasons = @typed }
}

// The change that the typed answer asks for, if it can be read.
spec fn answered_change(app: App) -> Change? {
  match try app.prompt {
    :years => {
      if app.typed.is_blank() { return none }
      (first, latest) = try answers.parse_years(app.typed)
      :set_years(first, latest)
    }
    :judgment(age) => :judge(age, try ladder.parse_chosen_factor(app.typed))
    :average(age) => :average(age, answers.read_count_or_blank(app.typed) catch _ { return none })
    :average_all => :average_all(answers.read_count_or_blank(app.typed) catch _ { return none })
    :override(age) =>
      :override(age, answers.read_factor_or_blank(app.typed) catch _ { return none })
    :tail => :set_tail(answers.read_factor_or_blank(app.typed) catch _ { return none })
    :reasons | :estimate_number => none
  }
}

// The saved estimate that the typed answer asks to go back to, if it names one.
spec fn answered_number(app: App) -> Int? {
  if app.prompt is not some(:estimate_number) or app.typed.is_blank() { return none }
  answers.parse_number(app.typed, app.estimates.size)
}

// An answer that's refused stays in the prompt, to be corrected.
pub fn App.submit(edit self, now: Moment) {
  claim if answered_change(old self) is some(change) {
    has_made(old self, change, self)
  } else if answered_number(old self) is some(number) {
    has_gone_back(old self, number, self)
  } else {
    identical(@study, old @study)
  }

  claim if old @prompt is some(:reasons) {
    if Estimate.new(old @study, old @typed, now) returns saved {
      @estimates.size == old @estimates.size + 1 and @estimates[old @estimates.size].value == saved
    }
  }

  prompt = @prompt.take() else return
  @answer(prompt, now) catch e {
    @prompt = prompt
    @refuse(e)
  }
}

fn App.answer(edit self, prompt: Prompt, now: Moment) {
  match prompt {
    :years => if not @typed.is_blank() {
      (first, latest) = answers.read_years(@typed)
      @apply(:set_years(first, latest))
      @go_to_missing(first)
    }
    :judgment(age) => @apply(:judge(age, answers.read_factor(@typed)))
    :average(age) => @apply(:average(age, answers.read_count_or_blank(@typed)))
    :average_all => @apply(:average_all(answers.read_count_or_blank(@typed)))
    :override(age) => @apply(:override(age, answers.read_factor_or_blank(@typed)))
    :tail => @apply(:set_tail(answers.read_factor_or_blank(@typed)))
    :reasons => {
      @estimates.push(Frozen.of(Estimate.new(@study, @typed, now)))
      @has_changed = true
      @draft_reasons.clear()
      @open(:estimates)
    }
    :estimate_number => if not @typed.is_blank() {
      @go_back(answers.read_number(@typed, @estimates.size))
    }
  }
}
