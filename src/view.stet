// The frame around the pages: the estimate above, and the keys below.
import extra/term_ui as ui
import extra/tui { Style }
import ./app { App, Page }
import ./look
import ./money { Unit }
import ./moves
import ./pages/backtests
import ./pages/estimates
import ./pages/help
import ./pages/payments
import ./pages/ratios
import ./pages/sways
import ./prompts
import ./sheet { Tile }
import ./sway { percent_larger }
import ./typing

pub fn show(edit app: App, now: Moment) {
  ui.intercept_keys(_ => {
    app.notice.clear()
    false
  })

  typing.intercept_endings(edit app)
  if app.save_failure is some(reason) {
    ui.text("NOT SAVED: {reason}", style: Style { color: :red, bold: true })
  }

  page_titles(app)
  estimate_line(app)
  sway_line(app)
  ui.separator()
  match app.page {
    :payments => payments.show(app)
    :ratios => ratios.show(app)
    :sways => sways.show(app)
    :backtests => backtests.show(app)
    :estimates => estimates.show(app)
    :help => help.show()
  }

  ui.separator()
  if typing.is_open(app) {
    typing.show(edit app)
  } else if app.prompt is some(prompt) {
    prompts.show(edit app, prompt, now)
  } else {
    keys(edit app)
  }

  if app.notice.is_empty() { ui.key_help() } else { ui.text(app.notice, style: look.heading) }
}

fn keys(edit app: App) {
  match app.page {
    :payments => {
      payments.keys(edit app)
      amount_keys(edit app)
    }
    :ratios => ratios.keys(edit app)
    :sways => amount_keys(edit app)
    :backtests => backtests.keys(edit app)
    :estimates => estimates.keys(edit app)
    :help => {}
  }

  if app.page is :ratios or app.awaited_judgment() is not none {
    if ui.is_pressed(:char('j'), help: "judge") { app.ask_for_judgment() }
  }

  if app.page is :ratios or app.awaits_tail() {
    if ui.is_pressed(:char('l')) { app.ask_for_tail() }
  }

  page_keys(edit app)
  movement_keys(edit app)
  if ui.is_pressed(:char('s'), help: "save estimate") { app.ask_for_reasons() }
  if ui.is_pressed(:char('u'), help: "undo") { app.undo() }
  if ui.is_pressed(:char('q'), help: "quit") { ui.quit() }
}

fn amount_keys(edit app: App) {
  if ui.is_pressed(:char('v'), help: "view") { app.switch_basis() }
  if ui.is_pressed(:char('c'), help: "cents") { app.shows_cents = not app.shows_cents }
  if ui.is_pressed(:char('g')) { app.go_to_most_swaying() }
}

fn page_titles(app: App) {
  look.line(Page.all.flat_map(page => {
    reverse = page == app.page
    tiles: List<Tile> = [
      Tile { text: " {page.key}", style: Style { reverse, bold: true } },
      Tile { text: " {page.title} ", style: Style { reverse } },
      Tile { text: " " },
    ]

    tiles
  }))
}

fn estimate_line(app: App) {
  label = look.heading_tile("Still needed  ")
  match app.projection.outcome() {
    :needed(amount) => {
      look.line([label] + look.estimate_tiles(amount, app.study))

      // A saved estimate has a scroll bar beside it, and its warning has to read the same.
      look.zero_warning(app.study, margin: 1)
    }
    :blocked(obstacle) => {
      request = match obstacle {
        :needs_judgment(_) => " Press j to judge it."
        :stale_tail(_) => " Press l to give it again or remove it."
        :missing(_) | :too_large => ""
      }

      look.line([label, Tile { text: look.obstacle_text(obstacle) + request, style: look.wanted }])
    }
  }
}

fn sway_line(app: App) {
  var tiles: List<Tile> = [look.heading_tile("Sways most    ")]
  if sway.greatest(app.sways) is some(top) {
    change = Unit.cents.format_signed(top.change)
    tiles.push(look.most_swaying_tile(look.cell_name(top.cell)))
    tiles.push(Tile { text: ": {change} if that {app.basis.noun} were {percent_larger}% larger" })
  } else {
    text = if app.sways.is_empty() { "There's no estimate yet" } else { "No entry moves it" }
    tiles.push(Tile { text, style: look.muted })
  }

  unmeasured = app.sways.count(measured => measured.change is none)
  if unmeasured > 0 {
    tiles.push(Tile { text: " ({unmeasured.with_noun("entry", "entries")} not measured)" })
  }

  look.line(tiles)
}

fn page_keys(edit app: App) {
  for page in Page.all {
    if ui.is_pressed(:char(page.key)) { app.open(page) }
  }

  if ui.is_pressed(:tab) { app.turn_page(1) }
  if ui.is_pressed(:tab, mods: :shift) { app.turn_page(-1) }
}

// The cursor moves only while it's on the screen. The other pages take these keys themselves.
fn movement_keys(edit app: App) {
  shows_cursor = match app.page {
    :payments | :ratios => true
    :sways => not app.sways.is_empty()
    :backtests | :estimates | :help => false
  }

  if not shows_cursor { return }
  for step in moves.by_key {
    if ui.is_pressed(step.key) { app.move(step.down, step.right) }
  }
}
