// triangle [--example] FILE
//
// Shows a triangle of claim payments, and projects what's still to be paid. Each change is saved in
// FILE as it's made.
import cli
import file_changes
import io
import json
import screen_io { ScreenIo }
import terminal
import time
import extra/term_ui as ui
import ./app { App }
import ./example
import ./study { Study }
import ./triangle { Triangle }
import ./view
import ./workbook { Workbook, WorkbookFile }

// Projects unpaid insurance claims by the chain ladder method, and keeps the work in FILE.
data Options {
  file: cli.File,
  example: Bool,  // start a new FILE with a published triangle
}

Options is cli.Cli { file as "FILE" }

// A file is only ever written by a save that first checks for someone else's changes.
claim never uses files except [file_changes.snapshot, file_changes.Snapshot.replace_if_unchanged]

// How long the program has to finish after a signal such as SIGTERM.
const time_to_stop = 5s
const save_delay = 100ms
const retry_delay = 2s

type Failure { message: LogLine }

// `saved` is the work that needs no saving, or none if a save is due whatever the work is.
type State { app: App, file: WorkbookFile, saved: Workbook? }

fn load(path: Path, wants_example: Bool) -> State {
  claim if succeeds {
    any workbook.open(_) returned opened {
      if opened.1 is some(book) { identical(result.app.workbook(), book) }
    }
  }

  (file, found) = workbook.open(path) catch e {
    fail match e {
      io.Error(reason) => Failure { message: "triangle: can't read {reason}" }
      json.Error(reason) => Failure { message: "triangle: that file isn't a workbook: {reason}" }
    }
  }

  if found is some(book) {
    if wants_example {
      fail Failure { message: "triangle: that file exists, so leave out --example" }
    }

    return State { app: App.new(book), file, saved: book }
  }

  if wants_example {
    paid = example.taylor_ashe() catch _ { panic("the example is a valid triangle") }
    return State { app: App.new(Workbook { study: Study.new(paid) }), file, saved: none }
  }

  // An empty workbook isn't saved until it's changed, so a mistyped name leaves no file behind.
  empty = Workbook { study: Study.new(last_ten_years()) }
  var fresh = App.new(empty)
  fresh.ask_for_years()
  State { app: fresh, file, saved: empty }
}

fn last_ten_years() -> Triangle {
  year = time.date(Clock.now()).year
  Triangle.new(year - 10, year - 1) catch _ { panic("ten years make a triangle") }
}

fn State.has_unsaved_work(self) -> Bool { @saved != some(@app.workbook()) }

fn State.save(edit self) {
  claim before WorkbookFile.save(_, book) { identical(book, old @app.workbook()) }
  claim if succeeds {
    WorkbookFile.save returned _ and not @has_unsaved_work()
  } else {
    @has_unsaved_work()
  }

  book = @app.workbook()
  @saved = none
  @file.save(book)
  @saved = book
}

// She can go on working after a failure. The screen warns her until a retry succeeds.
fn autosave(edit state: State) {
  delay = if state.app.save_failure is none { save_delay } else { retry_delay }
  if state.has_unsaved_work() and ui.every("save", delay) {
    state.app.save_failure = none
    state.save() catch e { state.app.save_failure = "{e}" }
  }
}

// The last chance to save. If that fails too, the work is printed.
fn State.finish(edit self) {
  claim if succeeds { not @has_unsaved_work() } else { Console.print called }

  if not @has_unsaved_work() { return }
  @save() catch e {
    Console.print(json.encode(@app.workbook()))
    fail Failure { message: "triangle: can't save, so copy the workbook above to a new file: {e}" }
  }
}

fn run(path: Path, wants_example: Bool) -> ui.Ending {
  claim if succeeds { State.finish returned _ }

  var state = load(path, wants_example)

  // With the mouse off, the terminal lets her select and copy figures.
  options = ui.Options { uses_mouse: false, uses_alt: false }
  (ending, received) = terminal.full_screen(time_to_stop, screen => with ScreenIo = screen.io() {
    ui.run(edit state, options, (edit draft, edit provider) => with ui.View = edit provider {
      view.show(edit draft.app, Clock.now())
      autosave(edit draft)
    })
  }) catch e {
    fail Failure { message: "triangle: can't use the terminal: {e}" }
  }

  // If a signal stopped the program, it exits by that signal once main has returned.
  if received is some(signal) { Signals.exit_with_signal(signal) }

  state.finish()
  ending
}

pub fn main() -> u8 {
  options = cli.read<Options>("triangle") catch e { return cli.report(e) }
  ending = run(options.file.path(), options.example) catch failure {
    return io.report(1, failure.message)
  }

  match ending {
    :quit => 0
    :interrupted => 130  // as a shell reports Ctrl-C
  }
}
