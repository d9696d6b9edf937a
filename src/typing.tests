// Types payments as in a spreadsheet, where the key that leaves a cell also ends its amount.
import ./driver {
  Driver, backspace, clear_line, ctrl_a, ctrl_down, ctrl_j, ctrl_tab, cut_to_end, delete, down, end,
  escape, home, left, page_down, page_up, paste, right, shift_enter, shift_right, shift_tab, tab,
  up,
}
import ./example
import ./helpers { Sample, at, four_years, three_years, triangle_of }
import ./triangle { Basis, Cell }

table Way    | key: Str {
  next       | tab
  previous   | shift_tab
  above      | up
  below      | down
  younger    | left
  older      | right
  youngest   | home
  oldest     | end
  page_above | page_up
  page_below | page_down
}

// The past cells of 2001-2003, in the order that Tab visits them.
const past: List<Cell> = [
  at(2001, 0),
  at(2001, 1),
  at(2001, 2),
  at(2002, 0),
  at(2002, 1),
  at(2003, 0),
]

fn Way.target(self, from: Cell) -> Cell {
  position = past.find(from) else panic("not a past cell")
  match self {
    :next => past.get(position + 1) else from
    :previous => past.get(position - 1) else from
    :above => at(max(from.year - 1, 2001), from.age)
    :below => at(min(from.year + 1, 2003), from.age)
    :younger => at(from.year, max(from.age - 1, 0))
    :older => at(from.year, min(from.age + 1, 2))
    :youngest => at(from.year, 0)
    :oldest => at(from.year, 2)
    :page_above => at(2001, from.age)
    :page_below => at(2003, from.age)
  }
}

fn screen_at(cell: Cell) -> Driver {
  var screen = Driver.new(triangle_of(["100 150 165", "200", ""]), (80, 12))
  screen.app.move(cell.year - screen.app.cursor.year, cell.age - screen.app.cursor.age)
  screen
}

// Shift, Alt and Ctrl in any mix, as a terminal numbers them.
type Held = Int where 2 <= it <= 8

// What a terminal sends for that key while they're held.
fn holding(held: Held, key: Str) -> Text {
  if key == "\r" { return "\x1b[13;{held}u" }
  if key.ends_with("~") { return "{key.trim_suffix("~")};{held}~" }
  "\x1b[1;{held}{key.last_bytes(1)}"
}

const ending_keys: List<Text> = ["\r", up, down, left, right, home, end, page_up, page_down]

table Start | keys: Str {
  typed     | ""
  opened    | "\r"
  cleared   | "\r" + clear_line
  erased    | "\r" + backspace.repeat(6)
  cut       | "\r" + ctrl_a + cut_to_end
}

table Amount | keys: Str {
  nothing    | ""
  valid      | "7"
  zero       | "0"
  negative   | "-7"
  unreadable | "3,00"
}

// Types both into that cell, and then an 8 that shows whether the first amount had ended.
fn expect_alike(cell: Cell, keys: Str, plain_keys: Str) {
  var screen = screen_at(cell), plain = screen_at(cell)
  _ = screen.press(keys + "8\r")
  _ = plain.press(plain_keys + "8\r")
  expect screen.app.study == plain.app.study and screen.app.cursor == plain.app.cursor
  expect screen.app.prompt == plain.app.prompt
    and screen.app.draft_payment == plain.app.draft_payment
}

// ## Starting and editing

test "Enter edits the payment that's there, and the cursor stays on a correction" {
  var screen = Driver.new(three_years())
  expect screen.press(right + "v\r").contains("during 2002 alone, in full:\n50.00")
  _ = screen.press("{backspace}5\r")
  expect screen.app.paid().rows[0] == [100, 150.05, 165.05] and screen.app.cursor == at(2001, 1)
}

test "a projected cell can't be typed over, accepted or erased" {
  var screen = Driver.new(three_years())
  shown = screen.press(down + down + right + each("7\r", "\r\r", delete))
  expect shown.contains("actual payment") and not screen.has_prompt()
  expect screen.app.paid() == three_years()
}

test "letters aren't commands while a payment is being typed" {
  var screen = Driver.new(three_years())
  expect screen.press("7vq").contains("in full:\n7vq\n") and screen.app.cursor == at(2001, 0)
  expect not screen.session.has_quit()
}

test "a payment that's refused stays to be corrected, and Escape drops it" {
  var screen = Driver.new(three_years())
  expect screen.press("12,50\r").contains("12,50\nType an amount such as")
  expect screen.press(clear_line + "-5\r").contains("below zero")
  expect not screen.press(escape).contains("below zero")
  expect not screen.has_prompt() and screen.app.paid() == three_years()
}

test "Left moves within a payment that was opened with Enter, and Up ends it" {
  var screen = Driver.new(three_years(2023))
  shown = screen.press("{down}{down}\r{left.repeat(5)}1{up}")
  expect shown.contains("2025 3,100.00") and shown.contains("Still needed ~3,765.00")
  expect screen.app.cursor == at(2024, 0)
}

test "Home and End move within a payment that was opened with Enter" {
  var screen = Driver.new(three_years())
  _ = screen.press("\r{backspace.repeat(5)}{home}2{end}3\r")
  expect screen.app.paid().rows[0] == [213, 150, 165]
}

// ## Ending with Enter or a move

test "a whole triangle is typed in without an arrow key, on either basis" {
  var screen = Driver.new(triangle_of(["", "", ""]))
  keys = each("100\r150\r165\r200\r450\r300\r", "v100\r50\r15\r200\r250\r300\r")
  expect screen.press(keys).contains("Still needed ~405.00")
  expect screen.app.paid() == three_years()
}

test "Tab ends each amount, as in a spreadsheet" {
  var screen = Driver.new(triangle_of(["", "", ""], 2023))
  shown = screen.press("100{tab}150{tab}165{tab}200{tab}450{tab}300{tab}")
  expect screen.app.paid() == three_years(2023)
  expect shown.contains("Still needed ~405.00") and not shown.contains("May be too low")
  expect screen.app.page is :payments and screen.app.cursor == at(2025, 0)

  _ = screen.press("u")
  expect screen.app.paid() == triangle_of(["100 150 165", "200 450", ""], 2023)
}

test "the arrows end an amount, and nothing moves if it's refused" {
  var screen = Driver.new(triangle_of(["", "", ""], 2023))
  shown = screen.press("100{down}200{right}450{up}150{right}165\r")
  expect screen.app.paid() == triangle_of(["100 150 165", "200 450", ""], 2023)
  expect shown.contains("2025 at age 0 Not entered yet.")

  expect screen.press("3,00" + tab).contains("\n3,00\nType an amount such as")
  expect screen.app.cursor == at(2025, 0)
}

test "Home ends an amount that was typed over a payment" {
  var screen = Driver.new(example.taylor_ashe())
  _ = screen.press("{right}1124788{home}")
  expect screen.app.paid() == example.taylor_ashe()
  expect not screen.has_prompt() and screen.app.cursor == at(2016, 0)
}

test "a move does what Enter does, and then leaves that cell unless the amount was refused" {
  set_time_limit(120s)
  (cell, way) = (each(past), each(Way.all))
  (emptied, edited) = ("\r" + clear_line, "\r{backspace}7")
  keys = each("7", "v-7", "3,00", paste("7"), emptied + "7", emptied, edited)
  var entered = screen_at(cell), moved = screen_at(cell)
  is_new = moved.app.paid().entry(cell, :cumulative) is none
  is_editing = keys == edited and not is_new
  with_enter = entered.press(keys + "\r")
  with_move = moved.press(keys + way.key)

  if is_editing and way is :younger | :older | :youngest | :oldest {
    expect moved.app.study == screen_at(cell).app.study
    expect moved.has_prompt() and moved.app.cursor == cell
  } else if not entered.has_prompt() {
    expect moved.app.study == entered.app.study and moved.app.page is :payments
    target = if is_new and way is :next { entered.app.cursor } else { way.target(cell) }
    expect not moved.has_prompt() and moved.app.cursor == target
  } else {
    expect with_move == with_enter and moved.app.cursor == cell
  }
}

test "Right ends a payment that Enter opened, once it has been emptied" {
  var screen = Driver.new(four_years())
  expect screen.press("\r{backspace.repeat(6)}110{right}160\r").contains("Still needed ~553.04")
}

test "an emptied payment is ended as a new one is" {
  set_time_limit(120s)
  (start, way) = (each(Start.cleared, :erased, :cut), each(Way.all))
  expect_alike(at(2001, 1), "{start.keys}7{way.key}", "7{way.key}")
}

test "each amount goes into its own cell, however quickly they're typed" (steps: List<(u8, Way)>) {
  var rows: List<List<Int>> = [[100, 150, 165], [200, 450], [300]]
  var screen = Driver.new(three_years(), (80, 12))
  var cell = at(2001, 0), keys = ""
  for (number, way) in steps {
    // No amount can be typed in the future.
    if not past.has(way.target(cell)) { continue }
    amount = if number % 2 == 0 { 0 } else { Int(number) }
    keys.add("{amount}{way.key}")
    rows[cell.year - 2001][cell.age] = amount
    cell = way.target(cell)
  }

  _ = screen.press(keys)
  expect screen.app.paid().rows.map(row => row.map(total => total.units / 100)) == rows
  expect screen.app.cursor == cell and not screen.has_prompt()
}

type Parting = move(Way) | held(Held, key: u8) | enter | line_feed | pasted_break | pasted_tab

test "amounts with a move or a line break between them never go in as one" (
  steps: List<(Start, Parting)>,
) {
  set_time_limit(120s)
  var screen = Driver.new(triangle_of(["1 2 3", "4 5", "6"]), (80, 12))
  for (start, parting) in steps {
    // An amount that's typed onto the end of an opened payment is an edit of that one.
    if start is :opened { continue }
    if not past.has(screen.app.cursor) { _ = screen.press(home) }
    cell = screen.app.cursor
    _ = screen.press(
      start.keys + match parting {
        :move(way) => "7" + way.key
        :held(held, key) => "7" + holding(held, ending_keys[key % ending_keys.size])
        :enter => "7\r"
        :line_feed => "7" + ctrl_j
        :pasted_break => paste("7\r\n")
        :pasted_tab => paste("7\t")
      }
    )

    expect not screen.has_prompt() and screen.app.paid().entry(cell, :cumulative) == some(7)
  }
}

// ## Where the cursor goes next

test "Tab goes down a new diagonal, as Enter does" {
  var screen = Driver.new(four_years())
  expect screen.press("y2022-2026\r195{tab}390{tab}340{tab}810{tab}500{tab}")
    .contains("Still needed ~926.32")
  expect screen.app.paid().rows[1] == [200, 350, 370, 390] and screen.app.cursor == at(2026, 0)
}

test "after a correction, Tab goes to the next past cell" {
  var screen = Driver.new(four_years())
  expect screen.press("{end}190{tab}210\r").contains("Still needed ~575.13")
  expect screen.app.paid().rows[1] == [210, 350, 370]
}

test "an amount for each missing cell fills them all, and changes no earlier payment" (
  sample: Sample,
  erased: [u8; 5],
  start: u8,
  basis: Basis,
  uses_tab: [Bool; 15],
) {
  set_time_limit(120s)
  var earlier = sample.triangle(), gaps = List<Cell>()
  for index, row in sample.triangle().rows {
    kept = row.size - erased[index] % (row.size + 1)
    for age in reverse kept..row.size { earlier.erase(at(2001 + index, age)) }
    for age in kept..row.size { gaps.push(at(2001 + index, age)) }
  }

  // She starts in any year that's behind, goes down from there, and then on from the top.
  if gaps.is_empty() { return }
  first_year = gaps[start % gaps.size].year
  order = gaps.sorted_by(cell => cell.year < first_year)
  var screen = Driver.new(earlier, (80, 12))
  if basis is :yearly { _ = screen.press("v") }
  screen.app.move(order[0].year - screen.app.cursor.year, order[0].age - screen.app.cursor.age)

  for index in 0..order.size {
    _ = screen.press("{index + 1}{if uses_tab[index] { tab } else { "\r" }}")
  }

  paid = screen.app.paid()
  for index, row in earlier.rows { expect paid.rows[index].first_items(row.size) == row }
  for index, cell in order {
    expect paid.entry(cell, basis)?.units == some(100 * (index + 1))
  }
}

// ## Ending with Shift, Ctrl or Alt held

test "Ctrl-Down and Shift-Enter each end an amount" {
  var screen = Driver.new(four_years())
  expect screen.press("110{ctrl_down}210{shift_enter}").contains("Still needed ~544.99")
  expect screen.app.paid().rows[0][0] == 110 and screen.app.paid().rows[1][0] == 210
}

test "Shift-Right, Ctrl-Tab and Ctrl-J each end an amount" {
  var screen = Driver.new(four_years())
  shown = screen.press("110{each(shift_right, ctrl_tab)}160{each(ctrl_j, "\r")}")
  expect shown.contains("Still needed ~553.04")
    and screen.app.paid().rows[0] == [110, 160, 180, 189]
}

test "a key ends a payment in the same way whatever is held" (
  place: u8,
  start: Start,
  amount: Amount,
  held: Held,
) {
  set_time_limit(120s)
  keys = start.keys + amount.keys
  for key in ending_keys {
    // These don't end a payment that's being edited, and Ctrl makes them move by words.
    if keys.is_empty() or (start is :opened and [left, right, home, end].has(key)) { continue }
    expect_alike(past[place % past.size], keys + holding(held, key), keys + key)
  }
}

test "Alt-Enter ends a payment when the terminal sends it as Escape and Enter" {
  var screen = Driver.new(four_years())
  _ = screen.press("110{escape}\r")
  expect screen.app.paid().rows[0][0] == 110 and not screen.has_prompt()
}

test "an Escape that comes with Enter, Ctrl-J or a move ends a payment as that key alone does" {
  set_time_limit(120s)
  (start, key) = (each(Start.all), each(ending_keys + [ctrl_j]))
  if start is :opened and [left, right, home, end].has(key) { return }
  keys = start.keys + each("7", "3,00")
  expect_alike(each(at(2001, 1), at(2002, 1)), keys + escape + key, keys + key)
}

test "an Escape that comes with Left, Right, Home or End doesn't drop an opened payment" {
  var screen = screen_at(at(2001, 1))
  _ = screen.press("\r{backspace.repeat(4)}{escape}{each(left, right, home, end)}\r")
  expect screen.app.paid().rows[0] == [100, 15, 165] and screen.app.cursor == at(2001, 1)
}

test "Escape drops a payment if the next key comes later, or isn't Enter or a move" {
  var screen = Driver.new(four_years())
  for keys in each(["110" + escape, "\r"], ["110" + escape, down], ["110{escape}v{down}", ""]) {
    _ = screen.press(keys)
  }

  expect screen.app.paid() == four_years() and screen.app.draft_payment?.is_editing != some(false)
}

// ## Pasting

test "a pasted cell is ended by its line break, but several at once are refused" {
  var screen = Driver.new(four_years())
  _ = screen.press(paste("110\n"))
  expect screen.app.paid().rows[0][0] == 110 and not screen.has_prompt()
  expect screen.press(paste("120.50\r\n")).contains("2022 120.50")
  expect screen.press(paste("120\r\n")).contains("Still needed ~544.99")
  expect screen.press(paste("110\n200\n")).contains("\n110 200\nType an amount")
  expect screen.app.paid().rows[0][0] == 120
}

test "a paste that joins two amounts is refused, wherever it goes in and whatever ends it" {
  set_time_limit(120s)
  var screen = Driver.new(four_years())
  (start, first) = each(("", "1"), ("1", ""), ("1", "00"), ("\r", "1"))
  (inner, ending) = (each("\n", "\r", "\r\n", "\t"), each("", "\n", "\t", "\t\t\n"))
  _ = screen.press(start + paste("{first}{inner}2{ending}"))
  expect screen.app.paid() == four_years() and screen.has_prompt()
  expect screen.press("\r").contains("Type an amount") and screen.app.paid() == four_years()
}

test "a cell that's pasted into an opened payment goes in at the cursor, and ends it" {
  var screen = Driver.new(four_years())
  _ = screen.press("\r{home}{right}" + paste("5" + each("\n", "\r\n", "\t", "\t\n")))
  expect screen.app.paid().rows[0][0] == 1500 and not screen.has_prompt()
}

test "cells that are pasted in turn go down a new diagonal, each as one change" {
  var screen = Driver.new(four_years())
  cells = [195, 390, 340, 810, 500].map(total => paste("{total}\r\n"))
  expect screen.press("y2022-2026\r" + cells.join("")).contains("Still needed ~926.32")
  expect screen.app.paid().has_all_of(four_years())

  _ = screen.press("u")
  expect screen.app.paid().missing() == [at(2026, 0)]
}

test "a line break that's pasted alone opens an empty payment, with a hint" {
  var screen = Driver.new(four_years())
  expect screen.press(paste("\n")).ends_with("in full:\n\nType an amount such as 1,234.50.")
  expect screen.app.paid() == four_years()
}

test "a cell that's pasted into the future is refused, and opens no prompt" {
  var screen = Driver.new(four_years())
  shown = screen.press(down.repeat(3) + right + paste("5\n"))
  expect shown.contains("─\nThat year hasn't happened yet.") and not screen.has_prompt()
  expect shown.contains("Still needed ~589.00")
}

test "Ctrl-J, and a line break or tab that ends a paste, act as Enter" (
  place: u8,
  start: Start,
  amount: Amount,
) {
  set_time_limit(120s)
  (cell, keys) = (past[place % past.size], start.keys + amount.keys)
  if not keys.is_empty() { expect_alike(cell, keys + ctrl_j, keys + "\r") }
  for ending in ["\n", "\r", "\r\n", "\t", "\t\r\n", "\n\n", " \n", "\n "] {
    pasted = paste(amount.keys + ending)
    expect_alike(cell, start.keys + pasted, start.keys + paste(amount.keys) + "\r")
    expect_alike(cell, start.keys + "5" + pasted, start.keys + "5" + amount.keys + "\r")
  }
}

// ## A payment that leaves a judgment to give

test "a zero that's ended by Enter asks for the judgment at once" {
  var screen = Driver.new(four_years())
  keys = each("0\r", "0" + shift_enter, "0" + ctrl_j, paste("0\n"), paste("0\t"))
  expect screen.press(right + right + keys).contains("What factor do you judge for age 2→3?")
}

test "a zero that's ended by Tab leaves the judgment for later" {
  var screen = Driver.new(four_years())
  shown = screen.press("{right}{right}0{tab}189{tab}210\r")
  expect screen.app.paid().rows[0] == [100, 150, 0, 189] and screen.app.paid().rows[1][0] == 210
  expect screen.app.study.choices.judgments.is_empty() and not screen.has_prompt()
  expect shown.contains("Still needed Age 2→3 has no usable ratios. Press j to judge it.")
  expect screen.press("j1.05\r").contains("Still needed ~158.04")
}

test "a move out of the last payment leaves a judgment that's needed to j" {
  var screen = Driver.new(triangle_of(["0 5", ""]))
  (key, year) = each((up, 2001), (tab, 2002))
  expect screen.press("8" + key).contains("Press j to judge it.") and not screen.has_prompt()
  expect screen.press("j1.5\r").contains("Still needed ~4.00") and screen.app.cursor == at(year, 0)
}
