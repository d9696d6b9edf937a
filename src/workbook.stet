// The analyst's work, and the file that keeps it.
import file_changes { Snapshot }
import io
import json { Json }
import ./estimate { Estimate }
import ./study { Study }

pub data Workbook { study: Study, estimates: List<Frozen<Estimate>> = [] }
pub Workbook is Json { is_saved = true }

pub type WorkbookFile {
  path: Path,
  // What the file held when it was last read or saved.
  snapshot: Snapshot,
  // What a failed save tried to write. It may have reached the file all the same.
  unconfirmed: List<u8>? = none,
}

// The workbook is none if there's no such file yet.
pub fn open(path: Path) -> (WorkbookFile, Workbook?) {
  snapshot = file_changes.snapshot(path)
  book = if snapshot.bytes is some(bytes) { some(json.decode_saved<Workbook>(bytes)) } else { none }
  (WorkbookFile { path, snapshot }, book)
}

// For a file that isn't there yet.
pub fn WorkbookFile.new(path: Path) -> WorkbookFile {
  WorkbookFile { path, snapshot: Snapshot { bytes: none } }
}

fn encode(book: Workbook) -> List<u8> { "{json.pretty(json.encode(book))}\n".into_bytes() }

// Whether that workbook was the last to be saved here, and nobody has changed the file since.
pub fn WorkbookFile.holds(self, book: Workbook) -> Bool {
  @snapshot.bytes == some(encode(book)) and file_changes.snapshot(@path).bytes == @snapshot.bytes
}

// Fails with `changed` if the file isn't as it was last read or saved.
pub fn WorkbookFile.check(self) {
  claim if succeeds {
    any file_changes.snapshot(_) returned current { current.bytes == @snapshot.bytes }
  }

  if file_changes.snapshot(@path).bytes != @snapshot.bytes { fail io.error(@path, :changed) }
}

// Fails with `changed`, and leaves the file alone, if someone else has saved it since.
pub fn WorkbookFile.save(edit self, book: Workbook) {
  claim if succeeds { Snapshot.replace_if_unchanged returned _ }

  if @unconfirmed is not none {
    current = file_changes.snapshot(@path)
    if current.bytes == @unconfirmed { @snapshot = current }
  }

  bytes = encode(book)
  @unconfirmed = bytes
  @snapshot.replace_if_unchanged(@path, bytes)
  @snapshot = Snapshot { bytes: @unconfirmed.take() }
}
