// Types whole sessions into the screen, and compares each step with the plain model.
import ./app { Page }
import ./driver { Driver, clear_line, delete, escape }
import ./helpers { Sample }
import ./ladder { Rate }
import ./model { Model, amount }
import ./study { Study }
import ./triangle { Basis }

// There are few places and years, so that steps often meet each other.
type Few = Int where 0 <= it <= 4

type Step =
  | enter(index: Few, age: Few, basis: Basis, cents: i16)
  | erase(index: Few)
  | set_years(earlier: Few, later: Few)
  | toggle(index: Few, age: Few)
  | judge(age: Few, hundredths: u8)
  | average(age: Few, count: Few?)
  | average_all(count: Few?)
  | override(age: Few, hundredths: u8?)
  | set_tail(hundredths: u8?)
  | undo
  | save_estimate
  | go_back(number: Few)
  | reopen

type Steps = List<Step> where it.size <= 16

fn model_of(shown: Study) -> Model {
  Model {
    first_year: shown.paid.first_year,
    rows: shown.paid.rows.map(row => row.map(total => i128(total.units))),
    excluded: Set.of(shown.choices.excluded.map(cell => (Int(cell.year), Int(cell.age)))),
    judgments: Map.of_pairs(
      shown.choices.judgments.map((age, rate) => (Int(age), i128(rate.units)))
    ),
    averages: Map.of_pairs(
      shown.choices.selections.averages.map((age, count) => (Int(age), Int(count)))
    ),
    overrides: Map.of_pairs(
      shown.choices.selections.overrides.map((age, rate) => (Int(age), i128(rate.units)))
    ),
    tail: shown.tail().map(tail => (i128(tail.factor.units), Int(tail.last_age))),
  }
}

type Session {
  screen: Driver,
  model: Model,
  past: List<Model> = [],
  estimates: List<(i128, Model)> = [],
}

// Only a change that's made, and makes a difference, can be undone.
fn Session.expect_next(edit self, take next: Model) {
  if next != @model { @past.push(replace(edit @model, next)) }
}

fn Session.type_at(edit self, page: Page, index: Int, age: Int, keys: Str) {
  @screen.app.open(page)
  @screen.app.move(index - @screen.app.cursor_row(), age - @screen.app.cursor.age)
  _ = @screen.press(keys)
}

// Returns what the screen should then say.
fn Session.expect_going_back(edit self, number: Int) -> Text {
  if @estimates.is_empty() { return "There's no saved estimate" }
  (_, saved) = copy @estimates.get(number - 1) else return "\n{number}\nType "
  if saved == @model { return "already at estimate {number}." }
  entered = @model.payments()
  if entered.any(((year, age, _)) => saved.is_future(year, age)) { return "in place of payments" }
  if not @estimates.any(((_, other)) => other.payments().has_all(entered)) {
    return if @model.estimate() is none {
      "would lose payments. First complete the estimate or undo the changes.\n"
    } else {
      "would lose payments that no saved estimate has. Save one first.\n"
    }
  }

  lost = entered.difference(saved.payments()).keys().sorted()
  @expect_next(saved)
  "\nBack at estimate {number}." + match lost {
    [] => "\n"
    [(year, age, _)] => " Changed or removed 1 total: {year} at age {age}.\n"
    [(year, age, _), ..] => " Changed or removed {lost.size} totals, first {year} at age {age}.\n"
  }
}

fn factor_answer(hundredths: u8?) -> Text {
  hundredths.map(given => "{Rate.units(Int(given) * 10_000)}") else ""
}

fn Session.take_step(edit self, step: Step) {
  count = @model.rows.size
  match step {
    :enter(row, column, basis, cents) => {
      (index, age) = (row % count, column % count)
      switch = if basis == @screen.app.basis { "" } else { "v" }
      @type_at(:payments, index, age, "{switch}{amount(cents)}\r")
      if @model.with_payment(index, age, basis is :yearly, cents) is some(next) {
        @expect_next(next)
      }
    }
    :erase(row) => {
      index = row % count
      next = @model.with_last_erased(index)
      @type_at(:payments, index, next.rows[index].size, delete)
      @expect_next(next)
    }
    :set_years(earlier, later) => {
      (first, latest) = (2002 - earlier, 2002 + later)
      @type_at(:payments, 0, 0, "y{first}-{latest}\r")
      if @model.with_years(first, latest) is some(next) { @expect_next(next) }
    }
    :toggle(row, column) => {
      (index, age) = (row % count, column % (count - 1))
      @type_at(:ratios, index, age, "x")
      if @model.with_ratio_toggled(index, age) is some(next) { @expect_next(next) }
    }
    :judge(column, hundredths) => {
      age = column % (count - 1)
      if @model.learned(age) is not none { return }
      @type_at(:ratios, 0, age, "j{clear_line}{Rate.units(hundredths * 10_000)}\r")
      var next = copy @model
      if hundredths > 0 { next.judgments[age] = i128(hundredths) * 10_000 }
      @expect_next(next)
    }
    :average(column, latest) => {
      age = column % (count - 1)
      @type_at(:ratios, 0, age, "a{latest.map(number => "{number}") else ""}\r")
      if latest != some(0) { @expect_next(@model.with_average(age, age + 1, latest)) }
    }
    :average_all(latest) => {
      @type_at(:ratios, 0, 0, "A{latest.map(number => "{number}") else ""}\r")
      if latest != some(0) { @expect_next(@model.with_average(0, count - 1, latest)) }
    }
    :override(column, hundredths) => {
      age = column % (count - 1)
      @type_at(:ratios, 0, age, "o{factor_answer(hundredths)}\r")
      var next = copy @model
      match hundredths {
        none => _ = next.overrides.swap_remove(age)
        some(0) => {}
        some(given) => next.overrides[age] = i128(given) * 10_000
      }

      @expect_next(next)
    }
    :set_tail(hundredths) => {
      @type_at(:ratios, 0, 0, "l{factor_answer(hundredths)}\r")
      tail = hundredths.map(given => (i128(given) * 10_000, Int(count - 1)))
      if hundredths != some(0) { @expect_next(Model { ..@model, tail }) }
    }
    :undo => {
      _ = @screen.press("u")
      if @past.pop() is some(earlier) { @model = earlier }
    }
    :save_estimate => {
      _ = @screen.press("s")
      cents = @model.estimate() else return
      _ = @screen.press("Prudent\r")
      @estimates.push((cents, @model))
    }
    :go_back(number) => {
      _ = @screen.press("eb")
      shown = @screen.press(if @estimates.is_empty() { "" } else { "{number}\r" })
      expect "{shown}\n".contains(@expect_going_back(number))
    }
    :reopen => {
      @screen.reopen()
      @past.clear()
    }
  }
}

fn Session.new(sample: Sample) -> Session {
  Session { screen: Driver.of(sample.study(), (120, 12)), model: sample.model() }
}

fn Session.check_step(edit self, step: Step) {
  @take_step(step)
  shown = @screen.press(escape)
  state = @screen.app
  expect model_of(state.study) == @model
  expect shown.contains("Still needed {@model.headline()}")
  expect shown.contains("Sways most {@model.greatest_sway(state.basis is :yearly)}")
  expect state.estimates.map(saved => (i128(saved.needed.units), model_of(saved.study)))
    == @estimates
}

test "a session agrees with the model after every step" (sample: Sample, steps: Steps) {
  set_time_limit(120s)
  var session = Session.new(sample)
  for step in steps { session.check_step(step) }
}

type FewSteps = List<Step> where it.size <= 4

// Random steps seldom save, change something and go back, in that order.
test "a session that goes back and forth between estimates agrees with the model" (
  sample: Sample,
  earlier: FewSteps,
  later: FewSteps,
) {
  set_time_limit(120s)
  var session = Session.new(sample)
  for step in [Step.save_estimate] + earlier + [Step.save_estimate] + later {
    session.check_step(step)
  }

  for step in [Step.go_back(1), :go_back(2), :undo, :undo] { session.check_step(step) }
}

// Random steps seldom change several payments between two estimates, and leave both complete.
test "a session that corrects payments, and goes back past them, agrees with the model" (
  sample: Sample,
  corrections: [(Few, Few, Basis, u8); 3],
  last: Step,
) {
  set_time_limit(120s)
  var session = Session.new(sample)
  session.check_step(:save_estimate)
  for (row, column, basis, cents) in corrections {
    index = row % sample.years
    session.check_step(:enter(index, column % (sample.years - index), basis, cents))
  }

  for step in [Step.go_back(1), :save_estimate, last, :go_back(1), :go_back(2)] {
    session.check_step(step)
  }
}
