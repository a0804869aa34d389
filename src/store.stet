// Saving a bay's pattern, and undoing a save.
part store/bay_folder, store/copies, store/leftovers, store/links

import file_changes { Snapshot }
import file_details
import file_trees
import io
import ./approval { Approved }
import ./bay { Bay, bridge_file, stacks_file }
import ./grid
import ./pattern { Pattern, has_same_rods, is_same }
import ./saved_file { SavedFile, fit_to_bay, read_saved, runs_down }

spec fn is_print_of(file: [u8], pattern: Pattern) -> Bool {
  any laid_out: Pattern {
    file == grid.print(laid_out).bytes and has_same_rods(laid_out, pattern) and runs_down(laid_out)
  }
}

spec fn already_has(file: SavedFile, pattern: Pattern) -> Bool {
  file.bytes is some(bytes)
    and read_saved(bytes.utf8_lossy()) is some(saved)
    and has_same_rods(saved, pattern)
}

spec fn is_whole(file: [u8]) -> Bool { read_saved(file.utf8_lossy()) is not none }

// A damaged file is never copied to where it could become the backup.
spec fn is_place_for(copy_path: Path, file: [u8], folder: Path, whole_copy: Path) -> Bool {
  copy_path == if is_whole(file) { whole_copy } else { damaged_path(folder) }
}

// An earlier save has left a backup waiting, and this run has written nothing of its own yet.
spec fn is_finishing_earlier_save() -> Bool {
  last read_waiting_backup returned some(_)
    and save_copy never called
    and Snapshot.replace_if_unchanged never called
}

fn move_replaced_to_backup(folder: Path) {
  claim before move_to(place, from) {
    place == backup_path(folder) and from == replaced_path(folder)
  }

  claim never uses files except [files.read, move_to]

  move_to(backup_path(folder), replaced_path(folder)) catch problem {
    // If only the sync failed, the file will be found under whichever name lasts.
    if io.exists(replaced_path(folder)) { fail problem }
  }
}

pub type Saved = first | replaced | mended | unchanged

// If there's a `backup_problem`, the pattern that was replaced is still where it was set aside.
pub data Outcome { saved: Saved, backup_problem: io.Error? = none }

// This needs the folder's lock. Without that and this early check, a planner whose save is refused
// could still overwrite someone else's copy.
fn kind_of_save(folder: Path, seen: SavedFile, approved: Approved) -> Saved {
  if read_pattern(folder).bytes != seen.bytes { fail io.error(pattern_path(folder), :changed) }
  match seen.state {
    :new | :lost => :first
    :damaged(_) => :mended
    :whole(pattern) => if is_same(pattern, approved.pattern) { :unchanged } else { :replaced }
  }
}

// Copies the file that's to be replaced, to `whole_copy` if it's whole, and returns where it went.
fn set_aside(folder: Path, seen: SavedFile, saved: Saved, whole_copy: Path) -> Path? {
  old_text = try seen.bytes
  copy_path = if saved is :mended { damaged_path(folder) } else { whole_copy }
  check_not_linked_together(folder, copy_path, backup_path(folder))
  save_copy(folder, copy_path, old_text)
  copy_path
}

// The mode is only used if there's no pattern.txt yet.
fn write_pattern(
  folder: Path,
  seen: SavedFile,
  approved: Approved,
  aside: Path?,
  mode: Int? = none,
) {
  remove_blocking_leftover(folder) catch _ {}  // If it's still in the way, the save says so.

  // With tier 1 last, however the rows were typed, a file that's cut short can be told.
  text = grid.print(fit_to_bay(approved.bay, approved.pattern))
  Snapshot { bytes: seen.bytes }.replace_if_unchanged(
    pattern_path(folder),
    text,
    mode,
  ) catch problem {
    if aside is some(copy_path) {
      as_cleanup(() => remove_spare_copy(folder, seen, copy_path)) catch _ {}
    }

    fail problem
  }
}

// Saves the pattern in place of the one that the planner was shown, which is `seen`. It fails with
// `changed` if someone else has saved another since then, even one that's now lost.
//
// The old pattern waits in another file until pattern.txt has been replaced, so a save that fails
// doesn't spend the backup.
pub fn save(folder: Path, seen: SavedFile, approved: Approved) -> Outcome {
  // What's replaced is the old file, and only once its bytes are safely copied.
  claim before Snapshot.replace_if_unchanged(replaced, path, _, _) {
    path == pattern_path(folder)
      and replaced.bytes == seen.bytes
      and if seen.bytes is some(old_text) {
        any save_copy(_, to, contents) returned _ {
          is_place_for(to, old_text, folder, replaced_path(folder)) and contents == old_text
        }
      }
  }

  // No link is written through until it's known to stay in the bay.
  claim before move_to(place, _) { check_stays_in_bay(folder, place) returned _ }
  claim before Snapshot.replace_if_unchanged(_, path, _, _) {
    check_stays_in_bay(folder, path) returned _
  }

  // Nothing else is written but the approved pattern and that copy.
  claim before Snapshot.replace_if_unchanged(_, _, text, _) { is_print_of(text, approved.pattern) }

  claim before save_copy(_, to, contents) {
    seen.bytes is some(old_text)
      and is_place_for(to, old_text, folder, replaced_path(folder))
      and contents == old_text
  }

  claim before remove_spare_copy(bay, kept, path) {
    bay == folder and kept.bytes == seen.bytes and save_copy(copy_path: path) returned _
  }

  // The harm to avoid: the backup is spent on a save that fails, or on a damaged file.
  claim before move_replaced_to_backup(_) {
    is_finishing_earlier_save()
      or (Snapshot.replace_if_unchanged returned _
        and seen.bytes is some(old_text)
        and is_whole(old_text))
  }

  claim if fails { Snapshot.replace_if_unchanged never returned _ }

  // Nor is it spent on a save that changes no rod.
  claim before finish_earlier_save(_) {
    io.lock returned _ and save_copy never called and not already_has(seen, approved.pattern)
  }

  claim before save_copy(_, _, _) { finish_earlier_save(folder) returned _ }

  // It doesn't succeed without writing, unless the file already has these rods.
  claim if succeeds {
    Snapshot.replace_if_unchanged returned _ or already_has(seen, approved.pattern)
  }

  claim before io.open_to_write(_, create, _) { not create }
  claim never uses files except [
    files.read,
    file_details.with_parent,
    io.lock,
    io.open_to_write,
    finish_earlier_save,
    save_copy,
    remove_spare_copy,
    remove_blocking_leftover,
    move_replaced_to_backup,
    Snapshot.replace_if_unchanged,
  ]

  _lock = io.lock("{folder}/")
  match seen.state {
    :new => if has_backup(folder) { fail io.error(pattern_path(folder), :changed) }
    :lost => check_stays_in_bay(folder, backup_path(folder))
    :damaged(_) | :whole(_) => {}
  }

  saved = kind_of_save(folder, seen, approved)
  if saved is :unchanged { return Outcome { saved } }

  finish_earlier_save(folder)
  if saved is :replaced { check_may_overwrite(folder, backup_path(folder)) }
  aside = set_aside(folder, seen, saved, replaced_path(folder))
  write_pattern(folder, seen, approved, aside)

  if saved is :replaced {
    as_cleanup(() => move_replaced_to_backup(folder)) catch problem {
      return Outcome { saved, backup_problem: problem }
    }
  }

  Outcome { saved }
}

// Writing pattern.txt failed, which a disk may report even after the file has been replaced.
pub data Unconfirmed { problem: io.Error }

fn move_undone_to_backup(folder: Path, old_text: [u8]) {
  claim before io.remove(path, _) {
    path == part_path(folder) or (path == undone_path(folder) and save_copy returned _)
  }

  claim never uses files except [files.read, save_copy, io.remove]

  save_copy(folder, backup_path(folder), old_text)
  io.remove(undone_path(folder)) catch _ {}  // If it stays, it's only a spare.
}

// Saves the pattern that was read from `backup` in place of `seen`. It fails with `changed` if
// either file has changed since then.
//
// As in a save, the old pattern waits in another file until pattern.txt has been replaced. But it's
// never taken for the backup there, so an undo that was cut off can be run again.
pub fn put_back(folder: Path, seen: SavedFile, backup: SavedFile, approved: Approved) -> Outcome {
  // What's replaced is the old file, and only once its bytes are safely copied.
  claim before Snapshot.replace_if_unchanged(replaced, path, _, _) {
    path == pattern_path(folder)
      and replaced.bytes == seen.bytes
      and if seen.bytes is some(old_text) {
        any save_copy(_, to, contents) returned _ {
          is_place_for(to, old_text, folder, undone_path(folder)) and contents == old_text
        }
      }
  }

  // No link is written through until it's known to stay in the bay.
  claim before move_to(place, _) { check_stays_in_bay(folder, place) returned _ }
  claim before Snapshot.replace_if_unchanged(_, path, _, _) {
    check_stays_in_bay(folder, path) returned _
  }

  // It's replaced by the approved pattern, unless it has those rods, and then nothing is written.
  claim before Snapshot.replace_if_unchanged(_, _, text, _) {
    is_print_of(text, approved.pattern) and not already_has(seen, approved.pattern)
  }

  claim before finish_earlier_save(_) {
    io.lock returned _ and save_copy never called and not already_has(seen, approved.pattern)
  }

  claim before save_copy(_, _, _) { finish_earlier_save(folder) returned _ }
  claim if succeeds {
    Snapshot.replace_if_unchanged returned _ or already_has(seen, approved.pattern)
  }

  // The harm to avoid: the backup is written over before its pattern is safely in pattern.txt, or
  // with a damaged file, or the old pattern's only copy is removed.
  claim before save_copy(_, to, contents) {
    seen.bytes is some(old_text)
      and contents == old_text
      and (is_place_for(to, old_text, folder, undone_path(folder))
        or (to == backup_path(folder)
          and is_whole(old_text)
          and Snapshot.replace_if_unchanged returned _))
  }

  claim before move_replaced_to_backup(_) { is_finishing_earlier_save() }
  claim before remove_spare_copy(bay, kept, path) {
    bay == folder
      and kept.bytes == seen.bytes
      and last save_copy(copy_path: path) returned _
      and Snapshot.replace_if_unchanged never returned _
  }

  // Any failure but `Unconfirmed` comes before pattern.txt is touched.
  claim if fails io.Error { .. } { Snapshot.replace_if_unchanged never called }

  claim before io.open_to_write(_, create, _) { not create }
  claim never uses files except [
    files.read,
    file_details.with_parent,
    io.lock,
    io.open_to_write,
    finish_earlier_save,
    save_copy,
    remove_spare_copy,
    remove_blocking_leftover,
    move_undone_to_backup,
    file_details.copy_permissions,
    Snapshot.replace_if_unchanged,
  ]

  _lock = io.lock("{folder}/")
  if read_backup(folder).bytes != backup.bytes { fail io.error(backup_path(folder), :changed) }
  check_not_linked_together(folder, undone_path(folder), backup_path(folder))
  check_not_linked_together(folder, undone_path(folder), damaged_path(folder))

  saved = kind_of_save(folder, seen, approved)
  if saved is :unchanged { return Outcome { saved } }

  finish_earlier_save(folder)
  backup_file = io.open(backup_path(folder))
  aside = set_aside(folder, seen, saved, undone_path(folder))
  write_pattern(folder, seen, approved, aside, mode: 0o600) catch problem {
    fail Unconfirmed { problem }
  }

  if saved is :first { _ = share_like(backup_file, pattern_path(folder)) }
  if saved is :replaced and seen.bytes is some(old_text) {
    as_cleanup(() => move_undone_to_backup(folder, old_text)) catch problem {
      return Outcome { saved, backup_problem: problem }
    }
  }

  Outcome { saved }
}
