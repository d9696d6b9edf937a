// triangle [--example] FILE
//
// Shows a triangle of claim payments, and projects what's still to be paid. Each change is saved in
// FILE as it's made, or else in a rescue file.
import cli
import file_changes
import io
import json
import screen_io { ScreenIo }
import sockets
import tasks
import terminal
import time
import extra/term_ui as ui
import ./app { App }
import ./example
import ./rescue { Rescue }
import ./study { Study }
import ./triangle { Triangle }
import ./typing
import ./view
import ./workbook { Workbook, WorkbookFile }

// Projects unpaid insurance claims by the chain ladder method, and keeps the work in FILE.
data Options {
  file: cli.File,
  example: Bool,  // start a new FILE with a published triangle
}

Options is cli.Cli { file as "FILE" }

// A file is only ever written by a save that first checks for someone else's changes.
claim never uses files except [
  io.exists,
  file_changes.snapshot,
  file_changes.Snapshot.replace_if_unchanged,
]

// How long the program has to finish after a signal such as SIGTERM. The last save gets only a part
// of that, so that there's time for a rescue if it's held up.
const time_to_stop = 10s
const time_for_last_save = 5s
const save_delay = 100ms
const retry_delay = 2s

type Failure { message: LogLine }

type State {
  app: App,
  file: WorkbookFile,
  // The work that needs no saving, or none if a save is due whatever the work is.
  saved: Workbook?,
  // The work at the last autosave, whether or not that succeeded.
  tried: Workbook? = none,
  rescue: Rescue = Rescue.new(),
}

fn load(path: Path, wants_example: Bool) -> State {
  claim if succeeds {
    any workbook.open(_) returned opened {
      if opened.1 is some(book) { identical(result.app.workbook(), book) }
    }
  }

  (file, found) = workbook.open(path) catch e {
    fail match e {
      io.Error(reason) => Failure { message: "triangle: can't read {reason}" }
      json.Error(reason) => Failure { message: "triangle: that file isn't a workbook: {reason}" }
    }
  }

  if found is some(book) {
    if wants_example {
      fail Failure { message: "triangle: that file exists, so leave out --example" }
    }

    return State { app: App.new(book), file, saved: book }
  }

  if wants_example {
    paid = example.taylor_ashe() catch _ { panic("the example is a valid triangle") }
    return State { app: App.new(Workbook { study: Study.new(paid) }), file, saved: none }
  }

  // An empty workbook isn't saved until it's changed, so a mistyped name leaves no file behind.
  empty = Workbook { study: Study.new(last_ten_years()) }
  var fresh = App.new(empty)
  fresh.ask_for_years()
  State { app: fresh, file, saved: empty }
}

fn last_ten_years() -> Triangle {
  year = time.date(Clock.now()).year
  Triangle.new(year - 10, year - 1) catch _ { panic("ten years make a triangle") }
}

fn State.has_unsaved_work(self) -> Bool { @saved != some(@app.workbook()) }

fn State.save(edit self) {
  claim before WorkbookFile.save(_, book) { identical(book, old @app.workbook()) }
  claim if succeeds {
    WorkbookFile.save returned _ and not @has_unsaved_work()
  } else {
    @has_unsaved_work()
  }

  book = @app.workbook()
  @saved = none
  @file.save(book)
  @saved = book
  @rescue = Rescue.new()  // Any rescue file is left as it is from now on.
}

// She can go on working after a failure. The screen warns her until a retry succeeds.
fn autosave(edit state: State) {
  if not state.has_unsaved_work() { return }
  book = state.app.workbook()
  if not ui.every("save", if state.tried == some(book) { retry_delay } else { save_delay }) {
    return
  }

  state.tried = book
  state.app.save_failure = none
  state.save() catch e {
    outcome = "your work is in {state.rescue.save(book)}" catch failure {
      "the rescue failed too ({failure.reason})"
    }

    state.app.save_failure = "{outcome}. {e}"
  }
}

// The last chance to save, or to notice that the file has lost what was saved in it. The work is
// printed only if it can't be rescued either.
fn State.finish(edit self) {
  claim before Rescue.save(_, book) { identical(book, old @app.workbook()) }
  claim if succeeds {
    not @has_unsaved_work()
      and if old @app.has_changed {
        WorkbookFile.save returned _ or WorkbookFile.check returned _
      }
  } else {
    Rescue.save called and (Console.print called) != (Rescue.save returned _)
  }

  claim if not old @app.has_changed and not (old self).has_unsaved_work() {
    succeeds and Rescue.save never called
  }

  tasks.limit_waits(time_for_last_save, () => {
    if @has_unsaved_work() { @save() } else if @app.has_changed { @file.check() }
  }) catch e {
    name = @rescue.save(@app.workbook()) catch _ {
      Console.print(json.encode(@app.workbook()))
      fail Failure {
        message: "triangle: can't save, so copy the workbook above to a new file: {e}",
      }
    }

    fail Failure { message: "triangle: can't save, so your work is in {name}: {e}" }
  }
}

fn run(path: Path, wants_example: Bool) -> ui.Ending {
  claim if succeeds { State.finish returned _ }

  var state = load(path, wants_example)

  // With the mouse off, the terminal lets her select and copy figures.
  options = ui.Options { uses_mouse: false, uses_alt: typing.uses_alt }
  (ending, received) = terminal.full_screen(time_to_stop, screen => with ScreenIo = screen.io() {
    ui.run(edit state, options, (edit draft, edit provider) => with ui.View = edit provider {
      view.show(edit draft.app, Clock.now())
      autosave(edit draft)
    })
  }) catch e {
    fail Failure { message: "triangle: can't use the terminal: {e}" }
  }

  // If a signal stopped the program, it exits by that signal once main has returned.
  if received is some(signal) { Signals.exit_with_signal(signal) }

  // She may close the terminal as soon as she has quit.
  sockets.ignore_signals([:hup], () => state.finish())
  ending
}

pub fn main() -> u8 {
  options = cli.read<Options>("triangle") catch e { return cli.report(e) }
  ending = run(options.file.path(), options.example) catch failure {
    return io.report(1, failure.message)
  }

  match ending {
    :quit => 0
    :interrupted => 130  // as a shell reports Ctrl-C
  }
}
