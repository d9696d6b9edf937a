import system { FakeDisk, FakeLog }
import ./helpers { Sample, triangle_of }

with Fs, Disk, FileInfo, FileControl = FakeDisk.new(), Log = FakeLog.new()

fn book_with(latest: Str) -> Workbook {
  Workbook { study: Study { paid: triangle_of(["1 2", latest]) } }
}

fn on_disk() -> Workbook? { open("book.json").1 }

test "a workbook reads back as it was saved" (sample: Sample, reasons: Text) {
  run_as_written()
  earlier = Estimate.new(book_with("3").study, "Because {reasons}", Clock.now())
  book = Workbook {
    study: Study { paid: sample.triangle(), choices: sample.choices() },
    estimates: [Frozen.of(earlier)],
  }

  var file = open("book.json").0
  file.save(book)
  expect on_disk() == some(book)
}

test "an edited file can't bring in future payments, or totals that couldn't be typed" {
  holding = `{"study":{"paid":{"first_year":2001,"rows":ROWS}}}`
  io.save("book.json", holding.replace("ROWS", "[[1,2],[3]]"))
  expect on_disk() == some(book_with("3"))

  rows = each("[[1,2],[3,6]]", "[[1,2],[-3]]", "[[1,2],[3.001]]", "[[1]]", "[]")
  io.save("book.json", holding.replace("ROWS", rows))
  expect on_disk() fails json.Error { .. }
}

test "a save works again after one that failed at any point" {
  var file = open("book.json").0
  Fs.failing_changes = [each(0..10)]
  file.save(book_with("3")) catch _ {}
  Fs.failing_changes = []
  file.save(book_with("4"))
  expect on_disk() == some(book_with("4"))
}

test "a power cut leaves the old workbook or the new, and the new if the save succeeded" {
  var file = open("book.json").0, is_saved = true
  file.save(book_with("3"))
  Disk.power_loss_after = each(0..20)
  file.save(book_with("4")) catch _ { is_saved = false }
  Disk.restart(each(0..10))
  expect on_disk() == some(book_with("4")) or (not is_saved and on_disk() == some(book_with("3")))
}
