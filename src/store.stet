// The files in a bay's folder.
import file_changes { Snapshot }
import file_details
import io
import ./approval { Approved }
import ./bay { Bay, bridge_file, stacks_file }
import ./grid
import ./pattern { Pattern, has_same_rods, is_same }
import ./worksheet { fit_to_bay, read_saved, runs_down }

pub fn pattern_path(folder: Path) -> Path { "{folder}/pattern.txt" }

pub fn backup_path(folder: Path) -> Path { "{folder}/pattern.txt.bak" }

pub fn damaged_path(folder: Path) -> Path { "{folder}/pattern.txt.damaged" }

// Holds the pattern that an undo replaces, until the backup can take it.
pub fn undone_path(folder: Path) -> Path { "{folder}/pattern.txt.undone" }

pub fn read_bay(folder: Path) -> Bay {
  Bay.parse(io.read_text("{folder}/{stacks_file}"), io.read_text("{folder}/{bridge_file}"))
}

pub fn read_pattern(folder: Path) -> Snapshot { file_changes.snapshot(pattern_path(folder)) }

pub fn read_backup(folder: Path) -> Snapshot { file_changes.snapshot(backup_path(folder)) }

// A bay that has no pattern.txt has lost it if there's a backup, and is otherwise new.
pub fn is_lost(folder: Path, seen: Snapshot) -> Bool {
  seen.bytes is none and io.stat(backup_path(folder)) is not none
}

spec fn is_print_of(file: [u8], pattern: Pattern) -> Bool {
  any laid_out: Pattern {
    file == grid.print(laid_out).bytes and has_same_rods(laid_out, pattern) and runs_down(laid_out)
  }
}

spec fn already_has(file: Snapshot, pattern: Pattern) -> Bool {
  file.bytes is some(bytes)
    and read_saved(bytes.utf8_lossy()) is some(saved)
    and has_same_rods(saved, pattern)
}

spec fn is_whole(file: [u8]) -> Bool { read_saved(file.utf8_lossy()) is not none }

// A whole pattern is copied to the backup, and a damaged one never is.
spec fn is_place_for(copy_path: Path, file: [u8], folder: Path) -> Bool {
  copy_path == if is_whole(file) { backup_path(folder) } else { damaged_path(folder) }
}

// An undo first copies either kind to a file that isn't the backup.
spec fn is_place_aside(copy_path: Path, file: [u8], folder: Path) -> Bool {
  copy_path == if is_whole(file) { undone_path(folder) } else { damaged_path(folder) }
}

// The folder and the name that a save would write, even through a link to a missing file.
fn destination(path: Path) -> (Int, Int, Text) {
  file_details.with_parent(file_details.resolve_link(path), (parent, name) => {
    details = file_details.metadata_of(parent)
    (details.device, details.inode, copy name)
  })
}

fn same_file_error(copy_path: Path, other: Path) -> io.Error {
  io.Error { path: "{copy_path.display()} (the same file as {other.display()})", reason: :link }
}

// A signal mustn't leave colleagues shut out. If the disk refuses, the file just stays private.
fn share_like(original: io.File, private: Path) {
  as_cleanup(() => {
    _ = file_details.copy_permissions(original, io.open_to_write(private, create: false))
  }) catch _ {}
}

// The copy gets pattern.txt's permissions. Until then it's private, whatever an older copy's were.
fn save_copy(folder: Path, copy_path: Path, old_text: [u8]) {
  // A save follows links, so a copy that's linked to one of these would overwrite it.
  for file in [pattern_path(folder), "{folder}/{stacks_file}", "{folder}/{bridge_file}"] {
    if io.is_same_file(copy_path, file) { fail same_file_error(copy_path, file) }
  }

  // A private save replaces even a file that this user may not write, so that's checked first. A
  // read-only pattern is refused here too, or its copy would be read-only and stop later saves.
  original = io.open_to_write(pattern_path(folder), create: false)
  if io.stat(copy_path) is not none { _ = io.open_to_write(copy_path, create: false) }
  io.save_private(copy_path, old_text)
  share_like(original, copy_path)
}

// Even a copy that's missing could be made, by a link between it and the one that's written.
fn check_apart(written: Path, other: Path) {
  if io.is_same_file(written, other) or destination(written) == destination(other) {
    fail same_file_error(written, other)
  }
}

pub type Saved = first | replaced | mended | unchanged

// The first half of a save, which needs the folder's lock. It copies the file that's to be
// replaced, to `whole_copy` if it's whole, and says what kind of save this is.
fn copy_old(folder: Path, seen: Snapshot, approved: Approved, whole_copy: Path) -> Saved {
  // Without the lock and this early check, a planner whose save is refused could still overwrite
  // the backup.
  if read_pattern(folder).bytes != seen.bytes { fail io.error(pattern_path(folder), :changed) }

  old_text = seen.bytes else return :first
  if read_saved(old_text.utf8_lossy()) is some(saved) {
    if is_same(saved, approved.pattern) { return :unchanged }
    save_copy(folder, whole_copy, old_text)
    return :replaced
  }

  check_apart(damaged_path(folder), backup_path(folder))
  save_copy(folder, damaged_path(folder), old_text)
  :mended
}

// The mode is only used if there's no pattern.txt yet.
fn write_pattern(folder: Path, seen: Snapshot, approved: Approved, mode: Int? = none) {
  // With tier 1 last, however the rows were typed, a file that's cut short can be told.
  text = grid.print(fit_to_bay(approved.bay, approved.pattern))
  seen.replace_if_unchanged(pattern_path(folder), text, mode)
}

// Saves the pattern in place of the one that the planner was shown, which is `seen`. It fails with
// `changed` if someone else has saved another since then, even one that's now lost, unless the
// planner was told of a loss.
pub fn save(
  folder: Path,
  seen: Snapshot,
  approved: Approved,
  knows_of_loss: Bool = false,
) -> Saved {
  // What's replaced is the old file, and only once its bytes are safely copied.
  claim before Snapshot.replace_if_unchanged(replaced, path, _, _) {
    path == pattern_path(folder)
      and replaced.bytes == seen.bytes
      and if seen.bytes is some(old_text) {
        any io.save_private(to, contents) returned _ {
          is_place_for(to, old_text, folder) and contents == old_text
        }
      }
  }

  // Nothing else is written but the approved pattern and that copy.
  claim before Snapshot.replace_if_unchanged(_, _, text, _) { is_print_of(text, approved.pattern) }

  claim before io.save_private(to, contents) {
    seen.bytes is some(old_text) and is_place_for(to, old_text, folder) and contents == old_text
  }

  // The one backup isn't spent on a save that changes no rod.
  claim before io.save_private(_, _) { not already_has(seen, approved.pattern) }

  // It doesn't succeed without writing, unless the file already has these rods.
  claim if succeeds {
    Snapshot.replace_if_unchanged returned _ or already_has(seen, approved.pattern)
  }

  claim before io.save_private(_, _) { io.lock returned _ }
  claim before io.open_to_write(_, create, _) { not create }
  claim never uses files except [
    files.read,
    file_details.with_parent,
    io.lock,
    io.open_to_write,
    io.save_private,
    file_details.copy_permissions,
    Snapshot.replace_if_unchanged,
  ]

  _lock = io.lock("{folder}/")
  if is_lost(folder, seen) and not knows_of_loss { fail io.error(pattern_path(folder), :changed) }
  outcome = copy_old(folder, seen, approved, backup_path(folder))
  if outcome is not :unchanged { write_pattern(folder, seen, approved) }
  outcome
}

// Writing pattern.txt failed, which a disk may report even after the file has been replaced.
pub data Unconfirmed { problem: io.Error }

// If there's a `backup_problem`, the pattern that was replaced is still at `undone_path`.
pub data Undone { saved: Saved, backup_problem: io.Error? = none }

fn move_undone_to_backup(folder: Path, old_text: [u8]) {
  save_copy(folder, backup_path(folder), old_text)
  io.remove(undone_path(folder)) catch _ {}  // If it stays, it's only a spare.
}

// Saves the pattern that was read from `backup` in place of `seen`. It fails with `changed` if
// either file has changed since then.
//
// A plain save would write over the backup first, and so lose the very pattern that's wanted if it
// went no further. Here the old pattern waits in another file until pattern.txt has been replaced.
pub fn put_back(folder: Path, seen: Snapshot, backup: Snapshot, approved: Approved) -> Undone {
  // What's replaced is the old file, and only once its bytes are safely copied.
  claim before Snapshot.replace_if_unchanged(replaced, path, _, _) {
    path == pattern_path(folder)
      and replaced.bytes == seen.bytes
      and if seen.bytes is some(old_text) {
        any io.save_private(to, contents) returned _ {
          is_place_aside(to, old_text, folder) and contents == old_text
        }
      }
  }

  // It's replaced by the approved pattern, unless it has those rods, and then nothing is written.
  claim before Snapshot.replace_if_unchanged(_, _, text, _) {
    is_print_of(text, approved.pattern) and not already_has(seen, approved.pattern)
  }

  claim before io.save_private(_, _) { not already_has(seen, approved.pattern) }
  claim if succeeds {
    Snapshot.replace_if_unchanged returned _ or already_has(seen, approved.pattern)
  }

  // The harm to avoid: the backup is written over before its pattern is safely in pattern.txt, or
  // with a damaged file, or the old pattern's only copy is removed.
  claim before io.save_private(to, contents) {
    seen.bytes is some(old_text)
      and contents == old_text
      and (is_place_aside(to, old_text, folder)
        or (to == backup_path(folder)
          and is_whole(old_text)
          and Snapshot.replace_if_unchanged returned _))
  }

  claim before io.remove(path, _) {
    path == undone_path(folder)
      and any io.save_private(to, _) returned _ { to == backup_path(folder) }
  }

  // Any failure but `Unconfirmed` comes before pattern.txt is touched.
  claim if fails io.Error { .. } { Snapshot.replace_if_unchanged never called }

  claim before io.save_private(_, _) { io.lock returned _ }
  claim before io.open_to_write(_, create, _) { not create }
  claim never uses files except [
    files.read,
    file_details.with_parent,
    io.lock,
    io.open_to_write,
    io.save_private,
    io.remove,
    file_details.copy_permissions,
    Snapshot.replace_if_unchanged,
  ]

  _lock = io.lock("{folder}/")
  if read_backup(folder).bytes != backup.bytes { fail io.error(backup_path(folder), :changed) }
  backup_file = io.open(backup_path(folder))
  check_apart(undone_path(folder), backup_path(folder))
  check_apart(undone_path(folder), damaged_path(folder))

  saved = copy_old(folder, seen, approved, undone_path(folder))
  if saved is :unchanged { return Undone { saved } }
  write_pattern(folder, seen, approved, mode: 0o600) catch problem { fail Unconfirmed { problem } }

  if saved is :first { share_like(backup_file, pattern_path(folder)) }
  if saved is :replaced and seen.bytes is some(old_text) {
    as_cleanup(() => move_undone_to_backup(folder, old_text)) catch problem {
      return Undone { saved, backup_problem: problem }
    }
  }

  Undone { saved }
}
