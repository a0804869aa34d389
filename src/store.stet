// Saving a bay's pattern, and undoing a save. Both take the steps of `replace_pattern`, and these
// are the differences:
//
//                                     A save                     An undo
//     It's also overtaken by          a new bay's first backup   any change to the backup
//     The old pattern waits in        pattern.txt.replaced       pattern.txt.undone
//     A backup that's read-only       stops it                   is reported at the end
//     A pattern.txt that it creates   has the usual permissions  has the backup's
//     If writing pattern.txt fails    it fails with the error    it fails with `Unconfirmed`
//     The backup is filled by         a rename                   a new copy
part store/bay_folder, store/copies, store/leftovers, store/links

import file_changes { Snapshot }
import file_details
import file_trees
import io
import ./approval { Approved }
import ./bay { Bay, bridge_file, stacks_file }
import ./grid
import ./pattern { Pattern, has_same_rods, is_same }
import ./saved_file { SavedFile, State, fit_to_bay, is_whole_file_of, runs_down }

// An undo has the backup's bytes, as it read them.
pub type Job = save | undo(backup: List<u8>?)

pub type Saved = first | replaced | mended | unchanged

// If there's a `backup_problem`, the pattern that was replaced is still where it was set aside.
pub data Outcome { saved: Saved, backup_problem: io.Error? = none }

// Writing pattern.txt failed, which a disk may report even after the file has been replaced.
pub data Unconfirmed { problem: io.Error }

// Saves the pattern in place of the one that the planner was shown, which is `seen`.
pub fn save(folder: Path, seen: SavedFile, approved: Approved) -> Outcome {
  claim if fails { Snapshot.replace_if_unchanged never returned _ }

  // Once it has replaced a whole pattern, it moves that to the backup, or says that it couldn't.
  claim if succeeds and seen.state is :whole(_) {
    after Snapshot.replace_if_unchanged(_, _, _, _) returned _ {
      move_to(backup_path(folder), replaced_path(folder)) called
        and (result.backup_problem is none) == has_moved_to_backup(folder)
    }
  }

  replace_pattern(folder, :save, seen, approved) catch Unconfirmed { problem } { fail problem }
}

// Saves the pattern that was read from `backup` in place of `seen`.
pub fn put_back(folder: Path, seen: SavedFile, backup: SavedFile, approved: Approved) -> Outcome {
  // Any failure but `Unconfirmed` comes before pattern.txt is touched.
  claim if fails io.Error { .. } { Snapshot.replace_if_unchanged never called }

  replace_pattern(folder, :undo(backup.bytes), seen, approved)
}

// It fails with `changed` if someone else has saved since `seen` was read. The old pattern waits in
// another file until pattern.txt has been replaced, so a job that fails doesn't spend the backup.
fn replace_pattern(folder: Path, job: Job, seen: SavedFile, approved: Approved) -> Outcome {
  // What's replaced is the old file, and only once its bytes are safely copied.
  claim before Snapshot.replace_if_unchanged(replaced, path, _, _) {
    path == pattern_path(folder)
      and replaced.bytes == seen.bytes
      and if seen.bytes is some(old_text) {
        any save_copy(_, to, contents) returned _ {
          is_place_for(to, seen, folder, job) and contents == old_text
        }
      }
  }

  // It's replaced by the approved pattern, unless it has those rods, and then nothing is written.
  claim before Snapshot.replace_if_unchanged(_, _, text, _) {
    is_print_of(text, approved.pattern) and not already_has(seen, approved.pattern)
  }

  claim if succeeds {
    Snapshot.replace_if_unchanged returned _ or already_has(seen, approved.pattern)
  }

  claim before save_copy(_, _, _) { finish_earlier_save(folder) returned _ }
  claim before finish_earlier_save(_) {
    io.lock returned _ and save_copy never called and not already_has(seen, approved.pattern)
  }

  // The harm to avoid: the backup is spent on a job that fails or on a damaged file, or the old
  // pattern's only copy is removed.
  claim before move_replaced_to_backup(_) {
    is_finishing_earlier_save() or (job is :save and has_replaced_whole(seen))
  }

  claim before copy_undone_to_backup(_, _) { job is :undo(_) }
  claim before save_copy(_, to, contents) {
    seen.bytes is some(old_text)
      and contents == old_text
      and (is_place_for(to, seen, folder, job)
        or (job is :undo(_) and to == backup_path(folder) and has_replaced_whole(seen)))
  }

  claim before remove_spare_copy(bay, kept, path) {
    bay == folder
      and kept.bytes == seen.bytes
      and last save_copy(copy_path: path) returned _
      and Snapshot.replace_if_unchanged never returned _
  }

  // No link is written through until it's known to stay in the bay.
  claim before move_to(place, _) { check_stays_in_bay(folder, place) returned _ }
  claim before Snapshot.replace_if_unchanged(_, path, _, _) {
    check_stays_in_bay(folder, path) returned _
  }

  // Nothing else is changed.
  claim before io.open_to_write(_, create, _) { not create }
  claim before share_like(_, path) { path == part_path(folder) or job is :undo(_) }
  claim never uses files except [
    files.read,
    file_details.with_parent,
    io.lock,
    io.open_to_write,
    finish_earlier_save,
    save_copy,
    share_like,
    remove_spare_copy,
    remove_blocking_leftover,
    move_replaced_to_backup,
    copy_undone_to_backup,
    Snapshot.replace_if_unchanged,
  ]

  _lock = io.lock("{folder}/")
  check_backup(folder, job, seen.state)
  check_pattern_unchanged(folder, seen)
  saved = kind_of_save(seen.state, approved.pattern)
  if saved is :unchanged { return Outcome { saved } }

  finish_earlier_save(folder)
  if job is :save and saved is :replaced { check_may_overwrite(folder, backup_path(folder)) }
  backup_file = if job is :undo(_) { some(io.open(backup_path(folder))) } else { none }

  aside = set_aside(folder, job, seen)
  write_pattern(folder, seen, approved, aside, permissions_from: backup_file)
  as_cleanup(() => fill_backup(folder, job, seen)) catch problem {
    return Outcome { saved, backup_problem: problem }
  }

  Outcome { saved }
}

// Refuses a job if the backup isn't as it expects.
fn check_backup(folder: Path, job: Job, seen: State) {
  match (job, seen) {
    // A backup shows that someone has saved meanwhile, even if their pattern is now lost.
    (:save, :new) => if has_backup(folder) { fail io.error(pattern_path(folder), :changed) }
    (:save, :lost) => check_stays_in_bay(folder, backup_path(folder))
    (:save, :damaged(_) | :whole(_)) => {}
    (:undo(backup), _) => {
      if read_backup(folder).bytes != backup { fail io.error(backup_path(folder), :changed) }
      check_not_linked_together(folder, undone_path(folder), backup_path(folder))
      check_not_linked_together(folder, undone_path(folder), damaged_path(folder))
    }
  }
}

// This needs the folder's lock. Without that and this early check, a planner whose save is refused
// could still overwrite someone else's copy.
fn check_pattern_unchanged(folder: Path, seen: SavedFile) {
  if read_pattern(folder).bytes != seen.bytes { fail io.error(pattern_path(folder), :changed) }
}

fn kind_of_save(seen: State, pattern: Pattern) -> Saved {
  match seen {
    :new | :lost => :first
    :damaged(_) => :mended
    :whole(saved) => if is_same(saved, pattern) { :unchanged } else { :replaced }
  }
}

// Copies the file that's to be replaced, if there is one, and returns where it went.
//
// pattern.txt.replaced is taken for the backup if it's left behind. pattern.txt.undone never is, so
// that an undo which was cut off can be run again, and doesn't undo itself.
fn set_aside(folder: Path, job: Job, seen: SavedFile) -> Path? {
  old_text = try seen.bytes
  copy_path = match (seen.state, job) {
    (:damaged(_), _) => damaged_path(folder)
    (_, :save) => replaced_path(folder)
    (_, :undo(_)) => undone_path(folder)
  }

  check_not_linked_together(folder, copy_path, backup_path(folder))
  save_copy(folder, copy_path, old_text)
  copy_path
}

// If pattern.txt has to be created, it's private until it has the permissions of the file given.
fn write_pattern(
  folder: Path,
  seen: SavedFile,
  approved: Approved,
  aside: Path?,
  permissions_from: io.File?,
) {
  remove_blocking_leftover(folder) catch _ {}  // If it's still in the way, the save says so.

  // With tier 1 last, however the rows were typed, a file that's cut short can be told.
  text = grid.print(fit_to_bay(approved.bay, approved.pattern))
  mode = if permissions_from is none { none } else { some(0o600) }
  replaced = Snapshot { bytes: seen.bytes }
  replaced.replace_if_unchanged(pattern_path(folder), text, mode) catch problem {
    if aside is some(copy_path) {
      as_cleanup(() => remove_spare_copy(folder, seen, copy_path)) catch _ {}
    }

    fail Unconfirmed { problem }
  }

  if seen.bytes is none and permissions_from is some(file) {
    _ = share_like(file, pattern_path(folder))
  }
}

// Only a whole pattern becomes the backup.
fn fill_backup(folder: Path, job: Job, seen: SavedFile) {
  (:whole(_), some(old_text)) = (seen.state, seen.bytes) else return
  match job {
    :save => move_replaced_to_backup(folder)
    :undo(_) => copy_undone_to_backup(folder, old_text)
  }
}

// A rename is enough for a save, since either name is read as the backup.
fn move_replaced_to_backup(folder: Path) {
  claim before move_to(place, from) {
    place == backup_path(folder) and from == replaced_path(folder)
  }

  claim never uses files except [files.read, move_to]

  move_to(backup_path(folder), replaced_path(folder)) catch problem {
    // If only the sync failed, the file will be found under whichever name lasts.
    if io.exists(replaced_path(folder)) { fail problem }
  }
}

// An undo can't rename, since a rename that fails may still have happened, and it then couldn't say
// which file has the old pattern. So pattern.txt.undone stays until the backup is safely written.
fn copy_undone_to_backup(folder: Path, old_text: [u8]) {
  claim before io.remove(path, _) {
    path == part_path(folder) or (path == undone_path(folder) and save_copy returned _)
  }

  claim never uses files except [files.read, save_copy, io.remove]

  save_copy(folder, backup_path(folder), old_text)
  io.remove(undone_path(folder)) catch _ {}  // If it stays, it's only a spare.
}

spec fn is_print_of(file: [u8], pattern: Pattern) -> Bool {
  any laid_out: Pattern {
    file == grid.print(laid_out).bytes and has_same_rods(laid_out, pattern) and runs_down(laid_out)
  }
}

spec fn already_has(file: SavedFile, pattern: Pattern) -> Bool {
  file.state is :whole(saved) and has_same_rods(saved, pattern)
}

// A damaged file is never copied to where it could become the backup.
spec fn is_place_for(copy_path: Path, file: SavedFile, folder: Path, job: Job) -> Bool {
  if file.state is not :whole(_) { return copy_path == damaged_path(folder) }
  copy_path == if job is :save { replaced_path(folder) } else { undone_path(folder) }
}

spec fn has_replaced_whole(seen: SavedFile) -> Bool {
  Snapshot.replace_if_unchanged returned _ and seen.state is :whole(_)
}

// An earlier save has left a backup waiting, and this run has written nothing of its own yet.
spec fn is_finishing_earlier_save() -> Bool {
  last read_waiting_backup returned some(_)
    and save_copy never called
    and Snapshot.replace_if_unchanged never called
}

// A move that only failed to sync has still taken the file away from its old name.
spec fn has_moved_to_backup(folder: Path) -> Bool {
  move_to(backup_path(folder), replaced_path(folder)) returned _
    or last io.exists(replaced_path(folder)) returned false
}
