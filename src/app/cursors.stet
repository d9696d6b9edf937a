// Where she's looking: the page, the cursor's cell, and the test of the past that she has picked.
part of app

pub table Page | title: Str      | key: Char {
  payments     | "Payments"      | 'p'
  ratios       | "Ratios"        | 'r'
  sways        | "Sway"          | 'w'
  backtests    | "Test the past" | 't'
  estimates    | "Estimates"     | 'e'
  help         | "Help"          | '?'
}

pub fn App.open(edit self, page: Page) {
  @page = page
  @move(0, 0)
}

pub fn App.turn_page(edit self, by: Int) {
  @open(Page.all[(Int(@page) + by).floor_mod(Page.all.size)])
}

pub fn App.cursor_row(self) -> Size { @cursor.year - @paid().first_year }

// The cursor stops at the edges.
pub fn App.move(edit self, down: Int, right: Int) {
  last_age = match @page {
    :ratios => @paid().last_age() - 1
    :sways => @paid().last_age()
    else => @projection.factors.size  // With a tail, that's the column for later.
  }

  @cursor = Cell {
    year: (@cursor.year + down).clamp(@paid().first_year, @paid().latest_year()),
    age: (@cursor.age + right).clamp(0, last_age),
  }
}

// Goes through the past cells in the order that they're read, and stops at either end.
pub fn App.move_to_next(edit self) {
  if @cursor.paid_in() < @paid().latest_year() {
    @move(0, 1)
  } else if @cursor.year < @paid().latest_year() {
    @move(1, -@cursor.age)
  }
}

pub fn App.move_to_previous(edit self) {
  if @cursor.age > 0 {
    @move(0, -1)
  } else if @cursor.year > @paid().first_year {
    @move(-1, @paid().latest_year() - (@cursor.year - 1))
  }
}

// Moves to the next cell to enter, looking from that accident year on and then from the top.
pub fn App.go_to_missing(edit self, year: Year) {
  missing = @paid().missing()
  @cursor = missing.first_where(cell => cell.year >= year) else missing.first() else @cursor
}

pub fn App.go_to_most_swaying(edit self) {
  if sway.greatest(@sways) is some(top) { @cursor = top.cell }
}

// The nearest year to the one that was picked that can be tested from.
pub fn App.test_year(self) -> Year? {
  (earliest, latest) = (@paid().first_year + 1, @paid().latest_year() - 1)
  if earliest > latest { none } else { (@picked_year else latest).clamp(earliest, latest) }
}

// The nearest row to the one that was picked that the test from that year has.
pub fn App.test_row(self, year: Year) -> Size { min(@picked_row, year - @paid().first_year) }

pub fn App.move_test(edit self, down: Int, later: Int) {
  year = @test_year() else return
  @picked_year = year + later
  @picked_row = max(@test_row(year) + down, 0)
}
