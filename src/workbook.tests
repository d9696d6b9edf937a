import system { FakeDisk, FakeLog }
import ./helpers { Sample, book_with }

with Fs, Disk, FileInfo, FileControl = FakeDisk.new(), Log = FakeLog.new()

fn on_disk() -> Workbook? { open("book.json").1 }

test "a workbook reads back as it was saved" (sample: Sample, reasons: Text) {
  run_as_written()
  earlier = Estimate.new(book_with(3).study, "Because {reasons}", Clock.now())
  book = Workbook { study: sample.study(), estimates: [Frozen.of(earlier)] }

  var file = open("book.json").0
  file.save(book)
  expect on_disk() == some(book)
}

test "an edited file can't bring in future payments, or totals that couldn't be typed" {
  holding = `{"study":{"paid":{"first_year":2001,"rows":ROWS}}}`
  io.save("book.json", holding.replace("ROWS", "[[1,2],[3]]"))
  expect on_disk() == some(book_with(3))

  rows = each("[[1,2],[3,6]]", "[[1,2],[-3]]", "[[1,2],[3.001]]", "[[1]]", "[]")
  io.save("book.json", holding.replace("ROWS", rows))
  expect on_disk() fails json.Error { .. }
}

test "an edited file can't bring in choices about a ratio or a column that isn't there" {
  holding = `{"study":{"paid":{"first_year":2001,"rows":[[0,2,3],[4],[5]]},"choices":{CHOICES}}}`

  // The ratio from zero could have been excluded before its first total was corrected.
  allowed = each(
    `"excluded":[{"year":2001,"age":0},{"year":2001,"age":1}]`,
    `"judgments":[[1,2]]`,
    `"selections":{"averages":[[0,1],[1,99]]}`,
    `"selections":{"overrides":[[1,0.5]]}`,
    `"selections":{"tail":{"factor":1.05,"last_age":2}}`,
    `"selections":{"tail":{"factor":1.05,"last_age":99}}`,
  )

  io.save("book.json", holding.replace("CHOICES", allowed))
  expect on_disk() is not none

  stray = each(
    `"excluded":[{"year":2002,"age":0}]`,
    `"excluded":[{"year":2001,"age":2}]`,
    `"excluded":[{"year":2000,"age":0}]`,
    `"excluded":[{"year":2004,"age":0}]`,
    `"judgments":[[2,1.5]]`,
    `"judgments":[[50,1.5]]`,
    `"judgments":[[1,0]]`,
    `"selections":{"averages":[[2,1]]}`,
    `"selections":{"averages":[[1,0]]}`,
    `"selections":{"averages":[[1,100]]}`,
    `"selections":{"overrides":[[2,1.5]]}`,
    `"selections":{"overrides":[[1,0]]}`,
    `"selections":{"tail":{"factor":0,"last_age":2}}`,
    `"selections":{"tail":{"factor":1.05,"last_age":0}}`,
    `"selections":{"tail":{"factor":1.05,"last_age":100}}`,
  )

  io.save("book.json", holding.replace("CHOICES", stray))
  expect on_disk() fails json.Error { .. }
}

const with_estimate = """
  \{
    "study": \{"paid": \{"first_year": 2001, "rows": [[], []]}},
    "estimates": [\{
      "saved_at": "2027-01-08T12:00:00Z",
      "needed": 510.00,
      "reasons": "Prudent",
      "study": \{
        "paid": \{"first_year": 2001, "rows": [[100, 150, 165], [200, 450], [300]]},
        "choices": \{"excluded": [\{"year": 2001, "age": 1}], "judgments": [[1, 1.2]]}
      }
    }]
  }
  """

// If a change to the method fails this test, it would lock people out of their saved work.
test "an estimate that an earlier version saved can still be read" {
  io.save("book.json", with_estimate)
  expect on_disk() is some(book) and book.estimates[0].needed == 510
}

test "an estimate with selections that an earlier version saved can still be read" {
  selections = `{"averages":[[0,1]],"overrides":[[1,1.1]],"tail":{"factor":1.05,"last_age":2}}`
  io.save(
    "book.json",
    with_estimate
      .replace("510.00", "557.63")
      .replace("1.2]]", `1.2]], "selections": ` + selections),
  )
  expect on_disk() is some(book) and book.estimates[0].needed == 557.63
}

test "an edited file can't bring in an estimate that couldn't have been saved" {
  (saved, edited) = each(
    ("510.00", "510.01"),
    ("[300]", "[301]"),
    ("[300]", "[]"),
    ("[[1, 1.2]]", "[]"),
    ("[[1, 1.2]]", `[[1, 1.2]], "selections": {"overrides": [[0, 1.5]]}`),
    ("[[1, 1.2]]", `[[1, 1.2]], "selections": {"tail": {"factor": 1, "last_age": 3}}`),
    ("Prudent", ""),
    ("Prudent", " \u{a0} "),
  )

  io.save("book.json", with_estimate.replace(saved, edited))
  expect on_disk() fails json.Error { .. }
}

test "a field that isn't known is refused, since the next save would lose it" {
  field = each(`"study": {`, `"choices": {`, `"estimates": [{`)
  io.save("book.json", with_estimate.replace(field, field + `"tail": 1.05, `))
  expect on_disk() fails json.Error { .. }
}

test "a save works again after one that failed at any point" {
  var file = open("book.json").0
  Fs.failing_changes = [each(0..10)]
  file.save(book_with(3)) catch _ {}
  Fs.failing_changes = []
  file.save(book_with(4))
  expect on_disk() == some(book_with(4))
}

test "a retry doesn't overwrite what someone else saved since the failure" {
  var file = open("book.json").0
  Fs.failing_changes = [each(0..10)]
  file.save(book_with(3)) catch _ {}
  Fs.failing_changes = []

  var other = open("book.json").0
  other.save(book_with(5))
  expect file.save(book_with(4)) fails io.Error { reason: :changed, .. }
  expect on_disk() == some(book_with(5))
}

test "a power cut leaves the old workbook or the new, and the new if the save succeeded" {
  var file = open("book.json").0, is_saved = true
  file.save(book_with(3))
  Disk.power_loss_after = each(0..20)
  file.save(book_with(4)) catch _ { is_saved = false }
  Disk.restart(each(0..10))
  expect on_disk() == some(book_with(4)) or (not is_saved and on_disk() == some(book_with(3)))
}
