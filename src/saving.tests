// These tests run the real main on a simulated machine, where copies of it race and the disk fails.
import json
import extra/tui
import server/scenarios { HostProcess, becomes_true, start_command }
import ./driver { down }
import ./main
import ./workbook { Workbook }

const typed_triangle = "2001-2002\r100\r150\r300\r"

fn shows(process: HostProcess, text: Str) -> Bool {
  var pane = tui.Pane.new(80, 24, 0)
  _ = pane.push(process.terminal_output().bytes)
  pane.frame(0).text().contains(text)
}

test "two copies that save at once don't overwrite each other" with scenarios {
  scenarios.run(main.main, autostart: false, () => {
    first = start_command("book.json", has_terminal: true)
    second = start_command("book.json", has_terminal: true)
    expect becomes_true(1s, () => shows(first, "years?") and shows(second, "years?"))
    first.type_text(typed_triangle + "sFirst\rq")
    second.type_text(typed_triangle + "sSecond\rq")

    codes = (first.wait_for_exit(5s), second.wait_for_exit(5s))
    expect codes == (some(0), some(1)) or codes == (some(1), some(0))
    (kept, printed, loser) = if codes.0 == some(0) {
      ("First", "Second", second)
    } else {
      ("Second", "First", first)
    }

    expect scenarios.holds(scenarios.read_file("book.json"), kept)
    expect loser.terminal_output().contains(`"reasons":"` + printed)
  })
}

test "saving resumes once the disk has room, and survives a power cut" with scenarios {
  scenarios.run(main.main, autostart: false, () => {
    process = start_command("book.json", has_terminal: true)
    scenarios.set_disk_fault(:full)
    process.type_text(typed_triangle)
    expect becomes_true(1s, () => shows(process, "NOT SAVED"))
    scenarios.set_disk_fault(:ok)
    expect becomes_true(3s, () => not shows(process, "NOT SAVED"))
    scenarios.power_loss()
    expect scenarios.holds(scenarios.read_file("book.json"), "300.00")
  })
}

test "each kind of work is saved without quitting, and is there after a power cut" with scenarios {
  scenarios.run(main.main, autostart: false, () => {
    process = start_command("book.json", has_terminal: true)
    process.type_text(typed_triangle + "r\x1b[A")
    expect becomes_true(1s, () => scenarios.holds(scenarios.read_file("book.json"), "300.00"))

    // The last keys are typed after the others were saved, so they need a save of their own.
    (earlier, last, kept) = each(
      ("", "x", "Age 0→1 has no usable ratios"),
      ("x", "1.2\r", "~60.00"),
      ("x1.2\r", "uu", "~150.00"),
      ("", "sPrudent\r", "Prudent"),
    )

    for keys in [earlier, last] {
      process.type_text(keys)
      scenarios.wait(1s)
    }

    scenarios.power_loss()
    next = start_command("book.json", has_terminal: true)
    next.type_text("e")
    expect becomes_true(1s, () => shows(next, kept))
  })
}

const small = `{"study":{"paid":{"first_year":2023,"rows":[[100,150,165],[200,450],[300]]}}}`

// Leaves the cursor on 2025's payment.
fn open_small(path: Str = "book.json") -> HostProcess {
  process = start_command(path, has_terminal: true)
  process.type_text(down + down)
  expect becomes_true(1s, () => shows(process, "2025 at age 0"))
  process
}

fn book_in(path: Str) -> Workbook {
  json.decode_saved<Workbook>(scenarios.read_file(path) else panic("{path} is missing"))
}

// 2025's payment, and then each saved estimate.
fn summary(path: Str) -> Text {
  book = book_in(path)
  estimates = book.estimates.map(saved => "{saved.reasons} {saved.needed}")
  (["{book.study.paid.rows[2][0]}"] + estimates).join(", ")
}

test "closing the terminal keeps work that another copy's save has shut out" with scenarios {
  scenarios.run(main.main, autostart: false, files: [("book.json", small)], () => {
    (first, second) = (open_small(), open_small())
    first.type_text("sFirst\r")
    scenarios.wait(1s)
    second.type_text("330\rsSecond\r")
    expect becomes_true(1s, () => shows(second, "Estimate 1"))
    second.signal(:hup)
    expect second.wait_for_exit(5s) is not none

    expect summary("book.json") == "300.00, First 405.00"
    expect summary("triangle-rescue-1.json") == "330.00, Second 441.00"
  })
}

test "work whose file is deleted goes to the next free rescue file, which is named" with scenarios {
  files = [("book.json", small.bytes), ("triangle-rescue-1.json", "earlier work".bytes)]
  scenarios.run(main.main, autostart: false, files: files, () => {
    process = open_small()
    scenarios.remove_file("book.json")
    process.type_text("330\r")
    expect becomes_true(
      1s,
      () => shows(process, "NOT SAVED: your work is in triangle-rescue-2.json"),
    )
    process.type_text("400\rq")

    expect process.wait_for_exit(5s) == 1
    expect last_line(process).contains("your work is in triangle-rescue-2.json")
    expect not process.terminal_output().contains(`"study"`)
    expect book_in("triangle-rescue-2.json").study.project().outcome() == :needed(525)
    expect scenarios.read_file("triangle-rescue-1.json") == "earlier work"
    expect scenarios.read_file("book.json") is none
  })
}

fn last_line(process: HostProcess) -> Text {
  process.terminal_output().trim().lines().last() else panic("nothing was printed")
}
