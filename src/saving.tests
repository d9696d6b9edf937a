// These tests run the real main on a simulated machine, where copies of it race and the disk fails.
import file_details
import io
import json
import extra/tui
import server/scenarios { HostProcess, becomes_true, start_command }
import ./driver { ctrl_c, down, escape, typed_triangle, up }
import ./main
import ./workbook { Workbook }

with scenarios

const three_years_file =
  `{"study":{"paid":{"first_year":2023,"rows":[[100,150,165],[200,450],[300]]}}}`

const four_years_file =
  `{"study":{"paid":{"first_year":2022,"rows":[[100,150,180,189],[200,350,370],[100,300],[400]]}}}`

fn on_machine(files: [(Str, [u8])], scene: fn()) {
  scenarios.run(main.main, autostart: false, files: files, scene)
}

fn start_copy(path: Str = "book.json") -> HostProcess { start_command(path, has_terminal: true) }

// Leaves the cursor on 2025's payment.
fn open_three_years(path: Str = "book.json") -> HostProcess {
  process = start_copy(path)
  process.type_text(down + down)
  expect becomes_true(1s, () => shows(process, "2025 at age 0"))
  process
}

// Her file holds the three years, and she has opened it.
fn with_open_book(scene: fn(HostProcess)) {
  on_machine([("book.json", three_years_file)], () => scene(open_three_years()))
}

// That file has since been deleted, and 330 has gone to the first rescue file.
fn with_rescued_book(scene: fn(HostProcess)) {
  with_open_book(process => {
    scenarios.remove_file("book.json")
    process.type_text("330\r")
    expect becomes_true(1s, () => shows(process, "triangle-rescue-1.json"))
    scene(process)
  })
}

// She has saved the four years' estimate with the reasons "First", and that has reached her file.
fn with_saved_estimate(scene: fn(HostProcess)) {
  on_machine([("book.json", four_years_file)], () => {
    process = start_copy()
    process.type_text("sFirst\r")
    expect becomes_true(1s, () => scenarios.holds(scenarios.read_file("book.json"), "First"))
    scenarios.wait(1s)
    scene(process)
  })
}

fn shows(process: HostProcess, text: Str) -> Bool {
  var pane = tui.Pane.new(80, 24, 0)
  _ = pane.push(process.terminal_output().bytes)
  pane.frame(0).text().contains(text)
}

fn book_in(path: Str) -> Workbook {
  json.decode_saved<Workbook>(scenarios.read_file(path) else panic("{path} is missing"))
}

// 2025's payment, and then each saved estimate.
fn summary(path: Str) -> Text {
  book = book_in(path)
  estimates = book.estimates.map(saved => "{saved.reasons} {saved.needed}")
  (["{book.study.paid.rows[2][0]}"] + estimates).join(", ")
}

// What's printed once the full screen has been left.
fn last_words(process: HostProcess) -> Text {
  process.terminal_output().cut_text("\x1b[?1049l").1 else panic("the screen is still shown")
}

fn rescue_name(number: Int) -> Text { "triangle-rescue-{number}.json" }

fn named_rescue(process: HostProcess) -> Text {
  names = List.filled_by(9, index => rescue_name(index + 1))
  names.first_where(name => last_words(process).contains(name))
    else panic("no rescue file is named")
}

fn rescue_files() -> List<Text> {
  scenarios.main_host()
    .run_function(() => io.list_names(".").filter(name => name.contains("rescue")))
}

test "two copies that save at once don't overwrite each other" {
  on_machine([], () => {
    first = start_copy()
    second = start_copy()
    expect becomes_true(1s, () => shows(first, "years?") and shows(second, "years?"))
    first.type_text(typed_triangle + "sFirst\rq")
    second.type_text(typed_triangle + "sSecond\rq")

    codes = (first.wait_for_exit(5s), second.wait_for_exit(5s))
    expect codes == (some(0), some(1)) or codes == (some(1), some(0))
    (kept, rescued) = if codes.0 == some(0) { ("First", "Second") } else { ("Second", "First") }
    expect scenarios.holds(scenarios.read_file("book.json"), kept)
    expect scenarios.holds(scenarios.read_file("triangle-rescue-1.json"), rescued)
  })
}

test "saving resumes once the disk has room, and survives a power cut" {
  on_machine([], () => {
    process = start_copy()
    scenarios.set_disk_fault(:full)
    process.type_text(typed_triangle)
    expect becomes_true(1s, () => shows(process, "NOT SAVED"))
    scenarios.set_disk_fault(:ok)
    expect becomes_true(3s, () => not shows(process, "NOT SAVED"))
    scenarios.power_loss()
    expect scenarios.holds(scenarios.read_file("book.json"), "300.00")
  })
}

test "each kind of work is saved without quitting, and is there after a power cut" {
  on_machine([], () => {
    process = start_copy()
    process.type_text(typed_triangle + "r{up}")
    expect becomes_true(1s, () => scenarios.holds(scenarios.read_file("book.json"), "300.00"))

    // The last keys are typed after the others were saved, so they need a save of their own.
    (earlier, last, kept) = each(
      ("", "x", "Age 0→1 has no usable ratios"),
      ("x", "1.2\r", "~60.00"),
      ("x1.2\r", "uu", "~150.00"),
      ("", "o1.2\r", "~60.00"),
      ("", "l1.1\r", "~210.00"),
      ("l1.1\r", "l\r", "~150.00"),
      ("", "sPrudent\r", "Prudent"),
      ("sPrudent\rro1.2\r", "eb1\r", "Still needed  ~150.00"),
    )

    for keys in [earlier, last] {
      process.type_text(keys)
      scenarios.wait(1s)
    }

    scenarios.power_loss()
    next = start_copy()
    next.type_text("e")
    expect becomes_true(1s, () => shows(next, kept))
  })
}

test "closing the terminal keeps work that another copy's save has shut out" {
  with_open_book(first => {
    second = open_three_years()
    first.type_text("sFirst\r")
    scenarios.wait(1s)
    second.type_text("330\rsSecond\r")
    expect becomes_true(1s, () => shows(second, "Estimate 1"))
    second.signal(:hup)
    expect second.wait_for_exit(5s) is not none

    expect summary("book.json") == "300.00, First 405.00"
    expect summary("triangle-rescue-1.json") == "330.00, Second 441.00"
  })
}

test "work whose file is deleted goes to the next free rescue file, which is named" {
  files = [("book.json", three_years_file.bytes), ("triangle-rescue-1.json", "earlier work".bytes)]
  on_machine(files, () => {
    process = open_three_years()
    scenarios.remove_file("book.json")
    process.type_text("330\r")
    expect becomes_true(
      1s,
      () => shows(process, "NOT SAVED: your work is in triangle-rescue-2.json"),
    )
    process.type_text("400\rq")

    expect process.wait_for_exit(5s) == 1
    expect last_words(process).contains("your work is in triangle-rescue-2.json")
    expect not process.terminal_output().contains(`"study"`)
    expect book_in("triangle-rescue-2.json").study.project().outcome() == :needed(525)
    expect scenarios.read_file("triangle-rescue-1.json") == "earlier work"
    expect scenarios.read_file("book.json") is none
  })
}

test "work is printed, and the screen says why, if the folder can't be written" {
  with_open_book(process => {
    scenarios.remove_file("book.json")
    scenarios.main_host().run_function(() => file_details.chmod(".", 0o555))
    process.type_text("330\r")
    expect becomes_true(
      1s,
      () => shows(process, "NOT SAVED: the rescue failed too (access is denied)."),
    )
    expect not shows(process, "triangle-rescue")
    process.type_text("400\rq")

    expect process.wait_for_exit(5s) == 1
    expect process.terminal_output().contains("[200.00,450.00],[400.00]]")
    expect rescue_files().is_empty()
  })
}

test "no rescue file is made while every save succeeds" {
  with_open_book(process => {
    process.type_text("330\r")
    scenarios.wait(5s)
    process.type_text("400\rq")
    expect process.wait_for_exit(5s) == 0 and rescue_files().is_empty()
  })
}

test "unfinished reasons are dropped on quitting, and leave the file as it was" {
  on_machine([("book.json", four_years_file)], () => {
    first = start_copy()
    first.type_text("sDraft{escape}s")
    expect becomes_true(1s, () => shows(first, "Enter saves it.\nDraft\n"))
    first.type_text("{escape}q")
    expect first.wait_for_exit(5s) == 0 and scenarios.read_file("book.json") == four_years_file

    next = start_copy()
    next.type_text("es")
    expect becomes_true(1s, () => shows(next, "Enter saves it.\n\n"))
    expect shows(next, "No estimate is saved yet.")
  })
}

test "each change is rescued as promptly as it would be saved" {
  with_rescued_book(process => {
    scenarios.wait(each(0s, 1s))
    process.type_text("400\r")
    scenarios.wait(400ms)
    scenarios.power_loss()
    expect summary("triangle-rescue-1.json") == "400.00" and rescue_files().size == 1
  })
}

test "once her own file is saved again, the rescue file is left as it is" {
  with_rescued_book(process => {
    scenarios.write_file("book.json", three_years_file)
    expect becomes_true(3s, () => not shows(process, "NOT SAVED"))
    process.type_text("400\r")
    expect becomes_true(1s, () => summary("book.json") == "400.00")

    scenarios.remove_file("book.json")
    process.type_text("500\r")
    expect becomes_true(1s, () => shows(process, "triangle-rescue-2.json"))
    expect summary("triangle-rescue-1.json") == "330.00"
  })
}

test "a rescue file that someone changes is replaced with no key pressed" {
  with_rescued_book(process => {
    other = open_three_years("triangle-rescue-1.json")
    other.type_text("900\rq")
    expect other.wait_for_exit(5s) == 0
    expect becomes_true(3s, () => shows(process, "triangle-rescue-2.json"))
    expect summary("triangle-rescue-1.json") == "900.00"
    expect summary("triangle-rescue-2.json") == "330.00"
  })
}

test "work on a rescue file is kept when that file is deleted in its turn" {
  on_machine([("triangle-rescue-1.json", three_years_file)], () => {
    process = open_three_years("triangle-rescue-1.json")
    scenarios.remove_file("triangle-rescue-1.json")
    for keys in ["330\r", "400\r"] {
      process.type_text(keys)
      scenarios.wait(500ms)
    }

    process.signal(:hup)
    expect process.wait_for_exit(5s) is not none
    expect summary("triangle-rescue-1.json") == "400.00"
  })
}

test "a rescue file is named only while it holds the work" {
  with_rescued_book(process => {
    scenarios.set_disk_fault(:full)
    expect scenarios.consistently(3s, () => shows(process, "triangle-rescue-1.json"))
    process.type_text("400\r")
    expect becomes_true(1s, () => shows(process, "the rescue failed too"))
    expect not shows(process, "triangle-rescue")

    scenarios.set_disk_fault(:ok)
    expect becomes_true(3s, () => shows(process, "triangle-rescue-1.json"))
    expect summary("triangle-rescue-1.json") == "400.00"
  })
}

test "copies that rescue their work at once each get a file" {
  with_open_book(first => {
    copies = [first, open_three_years(), open_three_years()]
    scenarios.remove_file("book.json")
    for index, process in copies { process.type_text("{index + 1}\rq") }

    for index, process in copies {
      expect process.wait_for_exit(5s) == 1
      expect summary(named_rescue(process)) == "{index + 1}.00"
    }

    expect rescue_files() == [1, 2, 3].map(number => rescue_name(number))
  })
}

test "closing the terminal keeps work whose save is waiting for a stopped copy" {
  with_open_book(stopped => {
    waiting = open_three_years()
    scenarios.set_disk_fault(:slow(1s))
    stopped.type_text("1\r")
    scenarios.wait(500ms)
    stopped.signal(:stop)
    scenarios.set_disk_fault(:ok)

    waiting.type_text("330\r")
    scenarios.wait(3s)
    waiting.signal(:hup)
    expect waiting.wait_for_exit(20s) is not none
    expect summary("triangle-rescue-1.json") == "330.00"
    stopped.signal(:kill)
  })
}

test "closing the terminal just after q doesn't cut the last save short" {
  with_open_book(process => {
    scenarios.set_disk_fault(:slow(1s))
    process.type_text("330\rq")
    scenarios.wait(500ms)
    process.signal(:hup)
    expect process.wait_for_exit(5s) == 0 and summary("book.json") == "330.00"
  })
}

test "quitting rescues an estimate that an older copy of the file has replaced" {
  with_saved_estimate(process => {
    scenarios.write_file("book.json", four_years_file)
    process.type_text("q")

    expect process.wait_for_exit(5s) == 1 and named_rescue(process) == "triangle-rescue-1.json"
    expect scenarios.read_file("book.json") == four_years_file
    next = start_copy("triangle-rescue-1.json")
    next.type_text("e")
    expect becomes_true(1s, () => shows(next, "First") and shows(next, "Estimate 1    ~589.00"))
  })
}

test "closing the terminal rescues an estimate whose file has been deleted" {
  with_saved_estimate(process => {
    scenarios.remove_file("book.json")
    process.signal(:hup)

    expect process.wait_for_exit(5s) is not none and scenarios.read_file("book.json") is none
    expect book_in("triangle-rescue-1.json").estimates.map(saved => saved.reasons) == ["First"]
  })
}

test "nothing is rescued for an identical copy, or if she changed nothing" {
  with_saved_estimate(first => {
    saved = scenarios.read_file("book.json") else panic("it was saved")
    scenarios.remove_file("book.json")
    scenarios.write_file("book.json", saved)
    first.type_text("q")
    expect first.wait_for_exit(5s) == 0 and rescue_files().is_empty()

    second = start_copy()
    expect becomes_true(1s, () => shows(second, "~589.00"))
    scenarios.remove_file("book.json")
    second.type_text("q")
    expect second.wait_for_exit(5s) == 0 and rescue_files().is_empty()
  })
}

// What someone else can do to a file.
type Meddling = overwrite | delete | make_read_only | put_folder | put_broken_link

// Returns what's then at that name.
fn meddle(name: Str, how: Meddling) -> Text? {
  scenarios.main_host().run_function(() => {
    path: Path = "./{name}"
    if how is not :make_read_only { io.remove(path) }
    match how {
      :overwrite => io.save(path, "someone else's")
      :delete => {}
      :make_read_only => if io.stat(path)?.kind == some(:file) { file_details.chmod(path, 0o444) }
      :put_folder => io.make_folders(path)
      :put_broken_link => file_details.make_symlink("nowhere", path)
    }
  })

  contents(name)
}

fn contents(name: Str) -> Text? {
  scenarios.main_host().run_function(() => {
    if not io.exists("./{name}") { return none }
    scenarios.read_file(name) else "not a file"
  })
}

// Returns as soon as the change shows, which is before its autosave is due.
fn finish_change(process: HostProcess, keys: Str, text: Str) {
  process.type_text(keys)
  for _ in 0..200 {
    scenarios.wait(5ms)
    if shows(process, text) { return }
  }

  panic("it didn't show {text}")
}

type RescueNumber = Int where 1 <= it <= 3
type FileStep = correct | save_estimate | meddle_with(RescueNumber, Meddling) | pause(is_long: Bool)
type FileSteps = List<FileStep> where it.size <= 8
type Leaving = close_terminal | terminate | quit | ctrl_c

fn leave(process: HostProcess, how: Leaving) {
  match how {
    :close_terminal => process.signal(:hup)
    :terminate => process.signal(:term)
    :quit => process.type_text("q")
    :ctrl_c => process.type_text(ctrl_c)
  }
}

test "whatever is done to the files, one ends up with all the work, and none is overwritten" (
  own: Meddling?,
  steps: FileSteps,
  leaving: Leaving,
) {
  set_time_limit(120s)
  with_open_book(process => {
    var theirs = Map<Text, Text?>(), payment = 300, estimates = List<Text>()
    if own is some(how) { theirs["book.json"] = meddle("book.json", how) }
    for step in [FileStep.correct] + steps {
      match step {
        :correct => {
          payment += 10
          finish_change(process, "{payment}\r", "{payment}.00 in 2025")
        }
        :save_estimate => {
          estimates.push("Prudent {45 + payment * 12 / 10}.00")
          finish_change(process, "sPrudent\r", "Estimate {estimates.size}")
          process.type_text("p")
        }
        :meddle_with(number, how) => {
          name = rescue_name(number)
          if meddle(name, how) is some(left) {
            theirs[name] = left
          } else {
            _ = theirs.swap_remove(name)
          }
        }
        :pause(is_long) => scenarios.wait(if is_long { 3s } else { 200ms })
      }
    }

    leave(process, leaving)
    expect process.wait_for_exit(5s) is not none
    kept = if own is none { "book.json" } else { named_rescue(process) }
    expect summary(kept) == (["{payment}.00"] + estimates).join(", ")
    for name, left in theirs { expect contents(name) == left }
  })
}

// What she does, in two parts with time for a save after each.
table Work     | keys: Str  | later_keys: Str {
  only_looking | "vrwe"     | "p-1\r{escape}"
  correction   | "330\r"    | ""
  selection    | "rl1.05\r" | ""
  estimate     | "sFirst\r" | ""
  undone_later | "330\r"    | "u"
  undone_first | "330\ru"   | ""
}

type Fate = untouched | meddled(Meddling) | older_copy | identical_copy | saved_by_another

test "however she leaves, changed work is rescued exactly if her file has lost it" (
  work: Work,
  fate: Fate,
  leaving: Leaving,
) {
  set_time_limit(120s)
  with_open_book(process => {
    for keys in [work.keys, work.later_keys] {
      process.type_text(keys)
      scenarios.wait(1s)
    }

    saved = contents("book.json") else panic("her file is there")
    book = book_in("book.json")
    match fate {
      :untouched => {}
      :meddled(how) => _ = meddle("book.json", how)
      :older_copy => scenarios.write_file("book.json", three_years_file)
      :identical_copy => scenarios.write_file("book.json", saved)
      :saved_by_another => {
        other = open_three_years()
        other.type_text("900\rq")
        expect other.wait_for_exit(5s) == 0
      }
    }

    left = contents("book.json")
    leave(process, leaving)
    code = process.wait_for_exit(5s) else panic("it didn't end")
    expect contents("book.json") == left

    is_lost = work is not :only_looking and left != some(saved)
    expect rescue_files() == if is_lost { [rescue_name(1)] } else { [] }
    if is_lost { expect book_in(named_rescue(process)) == book }
    expect code == match leaving {
      :close_terminal => 129
      :terminate => 143
      :quit => if is_lost { 1 } else { 0 }
      :ctrl_c => if is_lost { 1 } else { 130 }
    }
  })
}
