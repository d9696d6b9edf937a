// Types payments as in a spreadsheet, where the key that leaves a cell also ends its amount.
import ./driver {
  Driver, backspace, clear_line, ctrl_j, down, end, home, left, page_down, page_up, paste, right,
  shift_tab, tab, up,
}
import ./helpers { Sample, at, four_years, triangle_of }
import ./triangle { Basis, Cell }

table Way    | key: Str {
  next       | tab
  previous   | shift_tab
  above      | up
  below      | down
  younger    | left
  older      | right
  youngest   | home
  oldest     | end
  page_above | page_up
  page_below | page_down
}

// The past cells of 2001-2003, in the order that Tab visits them.
const past: List<Cell> = [
  at(2001, 0),
  at(2001, 1),
  at(2001, 2),
  at(2002, 0),
  at(2002, 1),
  at(2003, 0),
]

fn Way.target(self, from: Cell) -> Cell {
  position = past.find(from) else panic("not a past cell")
  match self {
    :next => past.get(position + 1) else from
    :previous => past.get(position - 1) else from
    :above => at(max(from.year - 1, 2001), from.age)
    :below => at(min(from.year + 1, 2003), from.age)
    :younger => at(from.year, max(from.age - 1, 0))
    :older => at(from.year, min(from.age + 1, 2))
    :youngest => at(from.year, 0)
    :oldest => at(from.year, 2)
    :page_above => at(2001, from.age)
    :page_below => at(2003, from.age)
  }
}

fn screen_at(cell: Cell) -> Driver {
  var screen = Driver.new(triangle_of(["100 150 165", "200", ""]), (80, 12))
  screen.app.move(cell.year - screen.app.cursor.year, cell.age - screen.app.cursor.age)
  screen
}

test "a move does what Enter does, and then leaves that cell unless the amount was refused" {
  set_time_limit(120s)
  (cell, way) = (each(past), each(Way.all))
  opened = "\r" + clear_line
  keys = each("7", "v-7", "3,00", "\x1b[200~7\x1b[201~", opened + "7", opened)
  var entered = screen_at(cell), moved = screen_at(cell)
  is_new = moved.app.paid().entry(cell, :cumulative) is none
  is_editing = keys.starts_with(opened) and not is_new
  with_enter = entered.press(keys + "\r")
  with_move = moved.press(keys + way.key)

  if is_editing and way is :younger | :older | :youngest | :oldest {
    expect moved.app.study == screen_at(cell).app.study
    expect moved.app.prompt is not none and moved.app.cursor == cell
  } else if entered.app.prompt is none {
    expect moved.app.study == entered.app.study and moved.app.page is :payments
    target = if is_new and way is :next { entered.app.cursor } else { way.target(cell) }
    expect moved.app.prompt is none and moved.app.cursor == target
  } else {
    expect with_move == with_enter and moved.app.cursor == cell
  }
}

test "each amount goes into its own cell, however quickly they're typed" (steps: List<(u8, Way)>) {
  var rows: List<List<Int>> = [[100, 150, 165], [200, 450], [300]]
  var screen = Driver.new(triangle_of(["100 150 165", "200 450", "300"]), (80, 12))
  var cell = at(2001, 0), keys = ""
  for (number, way) in steps {
    // No amount can be typed in the future, and a zero might bring up the prompt for a judgment.
    if not past.has(way.target(cell)) { continue }
    amount = Int(number) + 1
    keys.add("{amount}{way.key}")
    rows[cell.year - 2001][cell.age] = amount
    cell = way.target(cell)
  }

  _ = screen.press(keys)
  expect screen.app.paid().rows.map(row => row.map(total => total.units / 100)) == rows
  expect screen.app.cursor == cell
}

test "Tab goes down a new diagonal, as Enter does" {
  var screen = Driver.new(four_years())
  expect screen.press("y2022-2026\r195\t390\t340\t810\t500\t").contains("Still needed ~926.32")
  expect screen.app.paid().rows[1] == [200, 350, 370, 390] and screen.app.cursor == at(2026, 0)
}

test "after a correction, Tab goes to the next past cell" {
  var screen = Driver.new(four_years())
  expect screen.press("{end}190\t210\r").contains("Still needed ~575.13")
  expect screen.app.paid().rows[1] == [210, 350, 370]
}

test "an amount for each missing cell fills them all, and changes no earlier payment" (
  sample: Sample,
  erased: [u8; 5],
  start: u8,
  basis: Basis,
  uses_tab: [Bool; 15],
) {
  set_time_limit(120s)
  var earlier = sample.triangle(), gaps = List<Cell>()
  for index, row in sample.triangle().rows {
    kept = row.size - erased[index] % (row.size + 1)
    for age in reverse kept..row.size { earlier.erase(at(2001 + index, age)) }
    for age in kept..row.size { gaps.push(at(2001 + index, age)) }
  }

  // She starts in any year that's behind, goes down from there, and then on from the top.
  if gaps.is_empty() { return }
  first_year = gaps[start % gaps.size].year
  order = gaps.sorted_by(cell => cell.year < first_year)
  var screen = Driver.new(earlier, (80, 12))
  if basis is :yearly { _ = screen.press("v") }
  screen.app.move(order[0].year - screen.app.cursor.year, order[0].age - screen.app.cursor.age)

  for index in 0..order.size {
    _ = screen.press("{index + 1}{if uses_tab[index] { tab } else { "\r" }}")
  }

  paid = screen.app.paid()
  for index, row in earlier.rows { expect paid.rows[index].first_items(row.size) == row }
  for index, cell in order {
    expect paid.entry(cell, basis)?.units == some(100 * (index + 1))
  }
}

const ctrl_down = "\x1b[1;5B"
const shift_right = "\x1b[1;2C"
const shift_enter = "\x1b[13;2u"

test "Ctrl-Down and Shift-Enter each end an amount" {
  var screen = Driver.new(four_years())
  expect screen.press("110{ctrl_down}210{shift_enter}").contains("Still needed ~544.99")
  expect screen.app.paid().rows[0][0] == 110 and screen.app.paid().rows[1][0] == 210
}

test "so do Shift-Right and Ctrl-J" {
  var screen = Driver.new(four_years())
  expect screen.press("110{shift_right}160{ctrl_j}").contains("Still needed ~553.04")
}

test "Right ends a payment that Enter opened, once it has been emptied" {
  var screen = Driver.new(four_years())
  expect screen.press("\r{backspace.repeat(6)}110{right}160\r").contains("Still needed ~553.04")
}

test "a pasted cell is ended by its line break, but several at once are refused" {
  var screen = Driver.new(four_years())
  _ = screen.press(paste("110\n"))
  expect screen.app.paid().rows[0][0] == 110 and screen.app.prompt is none
  expect screen.press(paste("120\r\n")).contains("Still needed ~544.99")
  expect screen.press(paste("110\n200\n")).contains("\n110 200\nType an amount")
  expect screen.app.paid().rows[0][0] == 120
}
