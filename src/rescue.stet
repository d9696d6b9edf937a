// The file in the working folder that keeps the work while the analyst's own can't be saved.
import io
import ./workbook { Workbook, WorkbookFile }

type RescueFile { name: Text, file: WorkbookFile }

// It has no file until it's first saved.
pub type Rescue { current: RescueFile? }

pub fn Rescue.new() -> Rescue { Rescue { current: none } }

// Returns the name of a file that now holds the workbook.
pub fn Rescue.save(edit self, book: Workbook) -> Text {
  claim if succeeds {
    WorkbookFile.save(book: book) returned _ or WorkbookFile.holds(book: book) returned true
  }

  edit current = @current else return @save_under_free_name(book)
  {
    if not current.file.holds(book) { current.file.save(book) }
  } catch e {
    // Another name wouldn't help a failing disk, and each retry could leave a file behind.
    if e.reason is :full | :other | :busy | :canceled { fail e }
    return @save_under_free_name(book)
  }

  current.name
}

fn Rescue.save_under_free_name(edit self, book: Workbook) -> Text {
  var number = 0
  loop {
    number += 1
    name = "triangle-rescue-{number}.json"
    path: Path = "./triangle-rescue-{number}.json"
    if io.exists(path) { continue }

    var file = WorkbookFile.new(path)
    file.save(book) catch e {
      if e.reason is :changed { continue }  // Another copy took the name first.

      // A save that fails may have made the file all the same.
      if io.exists(path) { @current = RescueFile { name, file } }
      fail e
    }

    @current = RescueFile { name, file }
    return name
  }
}
