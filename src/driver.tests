// Runs the whole view with no terminal, for the tests of each page.
import json
import extra/term_ui as ui
import extra/tui { Frame }
import ./app { App }
import ./study { Study }
import ./triangle { Triangle }
import ./typing
import ./view
import ./workbook { Workbook }

pub const up = "\x1b[A"
pub const down = "\x1b[B"
pub const right = "\x1b[C"
pub const left = "\x1b[D"
pub const home = "\x1b[H"
pub const end = "\x1b[F"
pub const page_up = "\x1b[5~"
pub const page_down = "\x1b[6~"
pub const tab = "\t"
pub const shift_tab = "\x1b[Z"
pub const delete = "\x1b[3~"
pub const escape = "\x1b"
pub const clear_line = "\x15"
pub const backspace = "\x7f"
pub const cut_to_end = "\x0b"
pub const ctrl_a = "\x01"
pub const ctrl_c = "\x03"
pub const ctrl_j = "\n"

// Only some terminals report each of these as one key.
pub const ctrl_down = "\x1b[1;5B"
pub const shift_right = "\x1b[1;2C"
pub const shift_enter = "\x1b[13;2u"
pub const ctrl_tab = "\x1b[9;5u"

pub fn paste(text: Str) -> Text { "\x1b[200~{text}\x1b[201~" }

// Answers a new file's question about its years, and types in a triangle that needs 150.
pub const typed_triangle = "2001-2002\r100\r150\r300\r"

pub data Driver { app: App, session: ui.Session }

pub fn Driver.new(paid: Triangle, size: (Int, Int) = (80, 24)) -> Driver {
  Driver.of(Study.new(paid), size)
}

pub fn Driver.of(opened: Study, size: (Int, Int)) -> Driver {
  Driver { app: App.new(Workbook { study: opened }), session: ui.Session.new(size) }
}

// As if she had quit, and opened the file again.
pub fn Driver.reopen(edit self) {
  @app = App.new(json.decode_saved<Workbook>(json.encode(@app.workbook())))
}

pub fn Driver.frame(edit self) -> Frame {
  @session.render((edit provider) => with ui.View = edit provider {
    view.show(edit @app, Moment.epoch())
  })
}

// Returns the screen after these keys, with each run of spaces made one. They arrive together, a
// second after the last ones.
pub fn Driver.press(edit self, keys: Str) -> Text {
  @session.advance(1s)
  @session.send_keys(keys, uses_alt: typing.uses_alt)
  @frame().text().lines().map(line => line.words().list().join(" ")).join("\n")
}

// Whether a payment or any other answer is being typed.
pub fn Driver.has_prompt(self) -> Bool { typing.is_open(@app) or @app.prompt is not none }
