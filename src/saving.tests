// These tests run the real main on a simulated machine, where copies of it race and the disk fails.
import extra/tui
import server/scenarios { HostProcess, becomes_true, start_command }
import ./main

const typed_triangle = "2001-2002\r100\r150\r300\r"

fn shows(process: HostProcess, text: Str) -> Bool {
  var pane = tui.Pane.new(80, 24, 0)
  _ = pane.push(process.terminal_output().bytes)
  pane.frame(0).text().contains(text)
}

test "two copies that save at once don't overwrite each other" with scenarios {
  scenarios.run(main.main, autostart: false, () => {
    first = start_command("book.json", has_terminal: true)
    second = start_command("book.json", has_terminal: true)
    expect becomes_true(1s, () => shows(first, "years?") and shows(second, "years?"))
    first.type_text(typed_triangle + "sFirst\rq")
    second.type_text(typed_triangle + "sSecond\rq")

    codes = (first.wait_for_exit(5s), second.wait_for_exit(5s))
    expect codes == (some(0), some(1)) or codes == (some(1), some(0))
    (kept, printed, loser) = if codes.0 == some(0) {
      ("First", "Second", second)
    } else {
      ("Second", "First", first)
    }

    expect scenarios.holds(scenarios.read_file("book.json"), kept)
    expect loser.terminal_output().contains(`"reasons":"` + printed)
  })
}

test "saving resumes once the disk has room, and survives a power cut" with scenarios {
  scenarios.run(main.main, autostart: false, () => {
    process = start_command("book.json", has_terminal: true)
    scenarios.set_disk_fault(:full)
    process.type_text(typed_triangle)
    expect becomes_true(1s, () => shows(process, "NOT SAVED"))
    scenarios.set_disk_fault(:ok)
    expect becomes_true(3s, () => not shows(process, "NOT SAVED"))
    scenarios.power_loss()
    expect scenarios.holds(scenarios.read_file("book.json"), "300.00")
  })
}

test "each kind of work is saved without quitting, and is there after a power cut" with scenarios {
  scenarios.run(main.main, autostart: false, () => {
    process = start_command("book.json", has_terminal: true)
    process.type_text(typed_triangle + "r\x1b[A")
    expect becomes_true(1s, () => scenarios.holds(scenarios.read_file("book.json"), "300.00"))

    // The last keys are typed after the others were saved, so they need a save of their own.
    (earlier, last, kept) = each(
      ("", "x", "Age 0→1 has no usable ratios"),
      ("x", "1.2\r", "~60.00"),
      ("x1.2\r", "uu", "~150.00"),
      ("", "sPrudent\r", "Prudent"),
    )

    for keys in [earlier, last] {
      process.type_text(keys)
      scenarios.wait(1s)
    }

    scenarios.power_loss()
    next = start_command("book.json", has_terminal: true)
    next.type_text("e")
    expect becomes_true(1s, () => shows(next, kept))
  })
}
