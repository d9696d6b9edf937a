import system { FakeDisk, FakeLog }
import ./helpers { book_with }

with Fs, Disk, FileInfo, FileControl = FakeDisk.new(), Log = FakeLog.new()

test "the lowest free name is taken, even below one that's in use" {
  for number in [1, 3] { Fs.files["triangle-rescue-{number}.json"] = [] }
  var kept = Rescue.new()
  expect kept.save(book_with(3)) == "triangle-rescue-2.json"
}

test "saves that keep failing at any point leave no trail of files" {
  var kept = Rescue.new()
  step = each(0..10)
  for latest in 0..3 {
    Fs.failing_changes = [step]
    _ = kept.save(book_with(latest)) catch _ {}
  }

  Fs.failing_changes = []
  expect kept.save(book_with(3)) == "triangle-rescue-1.json"
  expect workbook.open("triangle-rescue-1.json").1 == some(book_with(3))
  expect not Fs.files.has("triangle-rescue-2.json")
}
