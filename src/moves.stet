// The keys that move a cursor, and how far each takes it.
import extra/tui { Key }
import ./triangle { max_years }

const rows_per_page = 10

pub data Move { key: Key, down: Int = 0, right: Int = 0 }

pub const by_key: List<Move> = [
  Move { key: :up, down: -1 },
  Move { key: :down, down: 1 },
  Move { key: :left, right: -1 },
  Move { key: :right, right: 1 },
  Move { key: :page_up, down: -rows_per_page },
  Move { key: :page_down, down: rows_per_page },
  Move { key: :home, right: -max_years },
  Move { key: :end, right: max_years },
]
