// The files in a bay's folder.
import file_changes { Snapshot }
import io
import ./approval { Approved }
import ./bay { Bay, bridge_file, stacks_file }
import ./grid
import ./pattern { Pattern, has_same_rods, is_same }
import ./worksheet { fit_to_bay, read_saved }

pub fn pattern_path(folder: Path) -> Path { "{folder}/pattern.txt" }

pub fn backup_path(folder: Path) -> Path { "{folder}/pattern.txt.bak" }

pub fn read_bay(folder: Path) -> Bay {
  Bay.parse(io.read_text("{folder}/{stacks_file}"), io.read_text("{folder}/{bridge_file}"))
}

pub fn read_pattern(folder: Path) -> Snapshot { file_changes.snapshot(pattern_path(folder)) }

spec fn is_print_of(file: [u8], pattern: Pattern) -> Bool {
  any laid_out: Pattern {
    file == grid.print(laid_out).bytes and has_same_rods(laid_out, pattern)
  }
}

spec fn already_has(file: Snapshot, pattern: Pattern) -> Bool {
  file.bytes is some(bytes)
    and read_saved(bytes.utf8_lossy()) is some(saved)
    and has_same_rods(saved, pattern)
}

spec fn is_whole(file: [u8]) -> Bool { read_saved(file.utf8_lossy()) is not none }

// A save follows links, so a backup that's linked to one of these would overwrite it.
fn check_backup_is_apart(folder: Path) {
  backup = backup_path(folder)
  for file in [pattern_path(folder), "{folder}/{stacks_file}", "{folder}/{bridge_file}"] {
    if io.is_same_file(backup, file) {
      fail io.Error {
        path: "{backup.display()} (the same file as {file.display()})",
        reason: :link,
      }
    }
  }
}

pub type Saved = first | replaced | unchanged

// Saves the pattern in place of the one that the planner was shown, which is `seen`. It fails with
// `changed` if someone else has saved another since then.
pub fn save(folder: Path, seen: Snapshot, approved: Approved) -> Saved {
  // What's replaced is the old pattern, and only once its bytes are safely in the backup.
  claim before Snapshot.replace_if_unchanged(replaced, path, _, _) {
    path == pattern_path(folder)
      and replaced.bytes == seen.bytes
      and if seen.bytes is some(old_text) {
        any io.save(to, contents, durable) returned _ {
          to == backup_path(folder) and contents == old_text and durable
        }
      }
  }

  // Nothing else is written but the approved pattern and that backup.
  claim before Snapshot.replace_if_unchanged(_, _, text, _) { is_print_of(text, approved.pattern) }

  claim before io.save(to, contents, _) {
    to == backup_path(folder) and seen.bytes is some(old_text) and contents == old_text
  }

  // A damaged file never takes the backup's place.
  claim before io.save(to, contents, _) { is_whole(contents) or to != backup_path(folder) }

  // The one backup isn't spent on a save that changes no rod.
  claim before io.save(_, _, _) { not already_has(seen, approved.pattern) }

  // It doesn't succeed without writing, unless the file already has these rods.
  claim if succeeds {
    Snapshot.replace_if_unchanged returned _ or already_has(seen, approved.pattern)
  }

  claim before io.save(_, _, _) { io.lock returned _ }
  claim never uses files except [files.read, io.lock, io.save, Snapshot.replace_if_unchanged]

  // Without the lock and this early check, a planner whose save is refused could still overwrite
  // the backup.
  _lock = io.lock("{folder}/")
  if read_pattern(folder).bytes != seen.bytes { fail io.error(pattern_path(folder), :changed) }

  if seen.bytes is some(old_text) {
    if read_saved(old_text.utf8_lossy()) is some(saved) and is_same(saved, approved.pattern) {
      return :unchanged
    }

    check_backup_is_apart(folder)
    io.save(backup_path(folder), old_text)
  }

  // With tier 1 last, however the rows were typed, a file that's cut short can be told.
  text = grid.print(fit_to_bay(approved.bay, approved.pattern))
  seen.replace_if_unchanged(pattern_path(folder), text)
  if seen.bytes is none { :first } else { :replaced }
}
