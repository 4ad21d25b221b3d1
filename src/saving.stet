// Saves the fixed layout as NEW, without losing an edit that's made to it during the run.
import cli
import file_changes { Snapshot }
import io
import system

// The layout's file, as it was read.
pub data Original {
  path: Path?,  // none for standard input
  bytes: List<u8>,
  was_in_place: Bool,  // whether NEW was this file just before the read
}

// NEW is the layout's own file, and no longer holds what was read. Nothing has been written.
pub data Changed { name: Text }

// A save can fail at its last sync, when the new file is already in place.
pub data Unsynced { cause: io.Error }

pub fn read_original(path: Path?, new: Path?) -> Original {
  // This comes first, since an editor may put a new file in the layout's place at any time.
  was_in_place = is_in_place(path, new)
  Original { path, bytes: io.reader_or_stdin(path).read_all(), was_in_place }
}

// Whether NEW is the file that the layout is in, under any name. A pipe or a terminal isn't one.
fn is_in_place(layout: Path?, new: Path?) -> Bool {
  (some(layout_path), some(new_path)) = (layout, new) else return false
  io.is_same_file(layout_path, new_path) and io.stat(new_path)?.kind == :file
}

// If NEW is the layout's own file, it's only replaced while it still holds what was read. No file
// has been changed if this fails, unless that's with `Unsynced`.
pub fn write_layout(new: cli.FileOrDash, text: Str, take original: Original) {
  path = new.path() else return io.write_stdout(text)
  is_own_file = original.was_in_place or is_in_place(original.path, path)
  before = io.stat(path)
  {
    if is_own_file {
      Snapshot { bytes: original.bytes }.replace_if_unchanged(path, text)
    } else {
      io.save_or_print(path, add => add(text))
    }
  } catch e {
    if e.reason is :changed { fail Changed { name: new.text() } }
    if may_be_replaced(path, before) { fail Unsynced { cause: e } }
    fail e
  }
}

fn may_be_replaced(path: Path, before: system.Stat?) -> Bool {
  after = io.stat(path) catch _ { return true }
  match (before, after) {
    (some(was), some(now)) => not was.is_same_file(now)
    (none, none) => false
    else => true
  }
}
