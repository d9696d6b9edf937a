// These tests run the real main on a fake terminal. Time is simulated, so waiting takes no time.
import sockets { FakeSignals }
import system { FakeDisk, FakeEnv, FakeLog, FakeStdin, FakeStdout }
import unix { FakeTerminal }
import ./driver { ctrl_c, escape, typed_triangle, up }
import ./helpers { triangle_of }

with Env = FakeEnv { vars: Map(), arguments: ["book.json"] },
  Fs, Disk, FileInfo, FileControl = FakeDisk.new(),
  Log = FakeLog.new(),
  Signals = FakeSignals.new(),
  Stdin = FakeStdin { input: [], stays_open: true },
  Stdout, Console = FakeStdout.new(),
  Terminal = FakeTerminal.new()

fn is_typed_triangle(bytes: [u8]) -> Bool {
  json.decode<Workbook>(bytes).study.paid == triangle_of(["100 150", "300"])
}

test "q saves and quits, and the next run carries on" {
  run_as_written()  // If the q were lost, the program would rightly keep running.
  Stdin.after(1s, typed_triangle + "sPrudent\rq")
  expect main() == 0 and Terminal.mode is :normal
  expect is_typed_triangle(Fs.files["book.json"])

  Stdout.out.clear()
  Stdin.after(1s, "e")
  Stdin.after(2s, "q")
  expect main() == 0 and Stdout.out.contains("Prudent")
}

test "exclusions and judgments are still there in the next run" {
  run_as_written()
  Stdin.after(1s, typed_triangle + "r{up}x1.2\rq")
  expect main() == 0

  Stdout.out.clear()
  Stdin.after(1s, "r")
  Stdin.after(2s, "q")
  expect main() == 0 and Stdout.out.contains("~60.00") and Stdout.out.contains("[1.500]")
}

test "Escape and Enter are Alt-Enter only if they come together" {
  run_as_written()
  Stdin.after(1s, typed_triangle.trim_suffix("\r") + "{escape}\r7{escape}")
  Stdin.after(1100ms, "\r{escape}q")
  expect main() == 0 and is_typed_triangle(Fs.files["book.json"])
}

test "Ctrl-C isn't a success, but it saves" {
  run_as_written()
  Stdin.after(1s, typed_triangle + ctrl_c)
  expect main() == 130 and is_typed_triangle(Fs.files["book.json"])
}

test "the work is saved and the terminal put back after SIGTERM" {
  run_as_written()
  Stdin.after(1s, typed_triangle)
  Signals.after(1010ms, :term)
  _ = main()
  expect Terminal.mode is :normal and Signals.exit_signal == :term
  expect is_typed_triangle(Fs.files["book.json"])
}

test "no file is made if nothing was entered" {
  run_as_written()
  Stdin.after(1s, "\rq")
  expect main() == 0 and not Fs.files.has("book.json")
}

test "the example starts a new file, and never replaces one" {
  run_as_written()
  Env.arguments = ["--example", "book.json"]
  Stdin.after(1s, "q")
  expect main() == 0 and Stdout.out.contains("18,680,855")
  expect main() == 1 and Log.lines.any(line => line.contains("that file exists"))
}

test "a file that isn't a workbook is left alone" {
  run_as_written()
  Fs.files["book.json"] = copy "shopping list".bytes
  expect main() == 1 and Fs.files["book.json"] == "shopping list"
}

test "work that can't be saved is flagged, and printed at the end" {
  run_as_written()
  Fs.free_bytes = 0
  Stdin.after(1s, typed_triangle)
  Stdin.after(2s, "q")
  expect main() == 1 and Stdout.out.contains("NOT SAVED")
  expect Stdout.out.contains(`"rows":[[100.00,150.00],[300.00]]`)
}

test "the workbook that's printed can be opened, choices and estimates included" {
  run_as_written()
  Fs.free_bytes = 0
  Stdin.after(1s, typed_triangle + "r{up}x1.2\rsPrudent\rq")
  expect main() == 1

  printed = Stdout.out[Stdout.out.find_bytes(`{"study"`) else panic("nothing was printed")..]
  book = json.decode_saved<Workbook>(printed)
  expect book.study.project().outcome() == :needed(60)
  expect book.estimates.map(saved => saved.reasons) == ["Prudent"]
}

test "the program says so if there's no terminal" {
  Terminal.attached = false
  expect main() == 1 and Log.lines.any(line => line.contains("can't use the terminal"))
}
