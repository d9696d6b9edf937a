// Follows the example in README.md through the real main, and looks for its pictures on the screen.
import extra/tui
import server/scenarios { HostProcess, start_command }
import ./main

const readme: [u8] = embed "../README.md"

// The text between each pair of fences.
fn pictures() -> List<Text> {
  pieces = readme.utf8_lossy().split_text("```\n").map(piece => Text(piece))
  List.filled_by(pieces.size / 2, index => pieces[2 * index + 1])
}

fn screen_after(process: HostProcess, keys: Str) -> Text {
  process.type_text(keys)
  scenarios.wait(1s)
  var pane = tui.Pane.new(80, 24, 0)
  _ = pane.push(process.terminal_output().bytes)
  pane.frame(0).text()
}

test "the example in README.md runs as shown" with scenarios {
  scenarios.run(main.main, autostart: false, () => {
    [payments, estimate] = pictures() else panic("README.md has two pictures")
    first = start_command("motor.json", has_terminal: true)
    totals = "100\r150\r180\r189\r200\r350\r370\r100\r300\r400\r"
    expect screen_after(first, "2022-2025\r" + totals).contains(payments)
    expect screen_after(first, "sFirst look\r").contains(estimate)
    first.type_text("q")
    expect first.wait_for_exit(5s) == 0

    expect screen_after(start_command("motor.json", has_terminal: true), "e").contains(estimate)
  })
}
