// The files in a bay's folder.
import file_changes { Snapshot }
import file_details
import file_trees
import io
import ./approval { Approved }
import ./bay { Bay, bridge_file, stacks_file }
import ./grid
import ./pattern { Pattern, has_same_rods, is_same }
import ./worksheet { fit_to_bay, read_saved, runs_down }

pub fn pattern_path(folder: Path) -> Path { "{folder}/pattern.txt" }

pub fn backup_path(folder: Path) -> Path { "{folder}/pattern.txt.bak" }

pub fn damaged_path(folder: Path) -> Path { "{folder}/pattern.txt.damaged" }

// Holds the pattern that a save replaces, until the backup can take it.
pub fn replaced_path(folder: Path) -> Path { "{folder}/pattern.txt.replaced" }

// Holds the pattern that an undo replaces, until the backup can take it.
pub fn undone_path(folder: Path) -> Path { "{folder}/pattern.txt.undone" }

// Holds a copy while it's being written.
fn part_path(folder: Path) -> Path { "{folder}/pattern.txt.part" }

pub fn read_bay(folder: Path) -> Bay {
  Bay.parse(io.read_text("{folder}/{stacks_file}"), io.read_text("{folder}/{bridge_file}"))
}

// The limits in package.stet don't stop such a link if the bay is in the temporary folder. The
// tables need no check, since a name that's put into a path can never lead out of its folder.
fn check_stays_in_bay(folder: Path, path: Path) {
  if io.stat_no_follow(path)?.kind != :link { return }

  // `is_within` doesn't follow a link to a missing file, but a save would.
  target = if io.stat(path) is none { file_details.resolve_link(path) } else { path }
  if not io.is_within(target, folder) {
    fail io.Error { path: "{path.display()} (a link out of the bay's folder)", reason: :denied }
  }
}

fn read_file(folder: Path, path: Path) -> Snapshot {
  check_stays_in_bay(folder, path)
  file_changes.snapshot(path)
}

pub fn read_pattern(folder: Path) -> Snapshot { read_file(folder, pattern_path(folder)) }

// A save that was cut off after it replaced pattern.txt has left the true backup set aside. One
// that was cut off sooner has only left a spare copy of pattern.txt.
fn read_waiting_backup(folder: Path) -> Snapshot? {
  claim if succeeds and result is some(file) { file.bytes is some(bytes) and is_whole(bytes) }

  file = read_file(folder, replaced_path(folder))
  bytes = try file.bytes
  if read_saved(bytes.utf8_lossy()) is none { return none }
  if read_pattern(folder).bytes == file.bytes { none } else { file }
}

pub fn read_backup(folder: Path) -> Snapshot {
  read_waiting_backup(folder) else read_file(folder, backup_path(folder))
}

// A bay that has no pattern.txt has lost it if there's a backup, and is otherwise new.
pub fn is_lost(folder: Path, seen: Snapshot) -> Bool {
  if seen.bytes is not none { return false }
  check_stays_in_bay(folder, backup_path(folder))
  io.stat(backup_path(folder)) is not none
}

spec fn is_print_of(file: [u8], pattern: Pattern) -> Bool {
  any laid_out: Pattern {
    file == grid.print(laid_out).bytes and has_same_rods(laid_out, pattern) and runs_down(laid_out)
  }
}

spec fn already_has(file: Snapshot, pattern: Pattern) -> Bool {
  file.bytes is some(bytes)
    and read_saved(bytes.utf8_lossy()) is some(saved)
    and has_same_rods(saved, pattern)
}

spec fn is_whole(file: [u8]) -> Bool { read_saved(file.utf8_lossy()) is not none }

// A damaged file is never copied to where it could become the backup.
spec fn is_place_for(copy_path: Path, file: [u8], folder: Path, whole_copy: Path) -> Bool {
  copy_path == if is_whole(file) { whole_copy } else { damaged_path(folder) }
}

// An earlier save has left a backup waiting, and this run has written nothing of its own yet.
spec fn is_finishing_earlier_save() -> Bool {
  last read_waiting_backup returned some(_)
    and save_copy never called
    and Snapshot.replace_if_unchanged never called
}

// The folder and the name that a save would write, even through a link to a missing file.
fn destination(path: Path) -> (Int, Int, Text) {
  file_details.with_parent(file_details.resolve_link(path), (parent, name) => {
    details = file_details.metadata_of(parent)
    (details.device, details.inode, copy name)
  })
}

fn same_file_error(copy_path: Path, other: Path) -> io.Error {
  io.Error { path: "{copy_path.display()} (the same file as {other.display()})", reason: :link }
}

// Even a copy that's missing could be made, by a link between it and the one that's written.
fn check_apart(folder: Path, written: Path, other: Path) {
  check_stays_in_bay(folder, written)
  check_stays_in_bay(folder, other)
  if io.is_same_file(written, other) or destination(written) == destination(other) {
    fail same_file_error(written, other)
  }
}

// Links are followed, so a copy that's linked to one of these would overwrite it.
fn check_is_only_a_copy(folder: Path, copy_path: Path) {
  check_stays_in_bay(folder, copy_path)
  for file in [pattern_path(folder), "{folder}/{stacks_file}", "{folder}/{bridge_file}"] {
    if io.is_same_file(copy_path, file) { fail same_file_error(copy_path, file) }
  }
}

// A rename replaces even a file that this user may not write, so that's checked first.
fn check_replaceable(folder: Path, copy_path: Path) {
  check_is_only_a_copy(folder, copy_path)
  if io.stat(copy_path) is not none { _ = io.open_to_write(copy_path, create: false) }
}

// Whether a run that was cut off has left this file. It fails if a link has made it more than that.
fn is_left_over(folder: Path, path: Path) -> Bool {
  if not io.exists(path) { return false }
  check_is_only_a_copy(folder, path)
  check_apart(folder, path, backup_path(folder))
  true
}

// Returns false if this user can't give it the original's group. A signal mustn't leave colleagues
// shut out. If the disk refuses, the file just stays private.
fn share_like(original: io.File, private: Path) -> Bool {
  as_cleanup(() => {
    file_details.copy_permissions(original, io.open_to_write(private, create: false))
  }) catch _ {
    true
  }
}

// If `place` is a link, it stays one, and the file that it leads to is replaced.
fn move_to(place: Path, from: Path) {
  claim if succeeds { file_details.move returned _ }
  claim before file_details.move(moved, to) {
    moved == from and last file_details.resolve_link(place) returned file and to == file
  }

  claim never uses files except [files.read, file_details.move]

  file_details.move(
    from,
    file_details.resolve_link(place),
  ) catch file_details.NotRemoved { cause } {
    fail cause
  }
}

// The copy is private until it has pattern.txt's permissions, and only then gets its name.
fn save_copy(folder: Path, copy_path: Path, old_text: [u8]) {
  claim if succeeds { move_to returned _ }
  claim before move_to(place, from) {
    place == copy_path and from == part_path(folder) and io.save_private returned _
  }

  claim before io.save_private(path, contents) {
    path == part_path(folder) and contents == old_text
  }

  claim before io.remove(path, _) { path == part_path(folder) }
  claim never uses files except [
    files.read,
    file_details.with_parent,
    io.open_to_write,
    io.save_private,
    io.remove,
    file_details.copy_permissions,
    move_to,
  ]

  // A read-only pattern is refused here, or its copy would be read-only and stop later saves.
  original = io.open_to_write(pattern_path(folder), create: false)
  check_replaceable(folder, copy_path)
  unfinished = part_path(folder)
  if is_left_over(folder, unfinished) { io.remove(unfinished) }
  {
    io.save_private(unfinished, old_text)

    // A new pattern.txt couldn't have that group either.
    if not share_like(original, unfinished) { fail io.error(pattern_path(folder), :denied) }
    move_to(copy_path, unfinished)
  } catch problem {
    as_cleanup(() => io.remove(unfinished)) catch _ {}
    fail problem
  }
}

fn move_replaced_to_backup(folder: Path) {
  claim before move_to(place, from) {
    place == backup_path(folder) and from == replaced_path(folder)
  }

  claim never uses files except [files.read, move_to]

  move_to(backup_path(folder), replaced_path(folder)) catch problem {
    // If only the sync failed, the file will be found under whichever name lasts.
    if io.exists(replaced_path(folder)) { fail problem }
  }
}

// Clears up after a save that was cut off, before anything else is written.
fn finish_earlier_save(folder: Path) {
  claim before io.remove(path, _) {
    path == replaced_path(folder) and last read_waiting_backup(folder) returned none
  }

  claim never uses files except [
    files.read,
    file_details.with_parent,
    io.open_to_write,
    io.remove,
    move_replaced_to_backup,
  ]

  if not is_left_over(folder, replaced_path(folder)) { return }
  if read_waiting_backup(folder) is none { return io.remove(replaced_path(folder)) }
  check_replaceable(folder, backup_path(folder))
  move_replaced_to_backup(folder)
}

pub type Saved = first | replaced | mended | unchanged

// If there's a `backup_problem`, the pattern that was replaced is still where it was set aside.
pub data Outcome { saved: Saved, backup_problem: io.Error? = none }

// This needs the folder's lock. Without that and this early check, a planner whose save is refused
// could still overwrite someone else's copy.
fn kind_of_save(folder: Path, seen: Snapshot, approved: Approved) -> Saved {
  if read_pattern(folder).bytes != seen.bytes { fail io.error(pattern_path(folder), :changed) }
  old_text = seen.bytes else return :first
  saved = read_saved(old_text.utf8_lossy()) else return :mended
  if is_same(saved, approved.pattern) { :unchanged } else { :replaced }
}

// Copies the file that's to be replaced, to `whole_copy` if it's whole, and returns where it went.
fn set_aside(folder: Path, seen: Snapshot, saved: Saved, whole_copy: Path) -> Path? {
  old_text = try seen.bytes
  copy_path = if saved is :mended { damaged_path(folder) } else { whole_copy }
  check_apart(folder, copy_path, backup_path(folder))
  save_copy(folder, copy_path, old_text)
  copy_path
}

// A disk may report a failure even after pattern.txt has been replaced, and then the copy is
// needed.
fn remove_spare_copy(folder: Path, seen: Snapshot, copy_path: Path) {
  claim before io.remove(path, _) {
    last read_pattern(folder) returned now
      and now.bytes == seen.bytes
      and last file_details.resolve_link(copy_path) returned file
      and path == file
  }

  claim never uses files except [files.read, io.remove]

  if read_pattern(folder).bytes == seen.bytes { io.remove(file_details.resolve_link(copy_path)) }
}

// std writes pattern.txt under a hidden name first. If that was cut off while the file was private,
// std won't clear it away for anyone else, and refuses their saves. The folder's lock shows that
// it's not in use.
fn remove_blocking_leftover(folder: Path) {
  file_details.with_parent(file_details.resolve_link(pattern_path(folder)), (parent, pattern) => {
    for name in parent.list_names("") {
      if not name.starts_with(".{pattern}.") or not file_trees.is_unfinished(name) { continue }
      _ = parent.open(name) catch io.Error { reason: :denied, .. } { parent.remove(name) }
    }
  })
}

// The mode is only used if there's no pattern.txt yet.
fn write_pattern(
  folder: Path,
  seen: Snapshot,
  approved: Approved,
  aside: Path?,
  mode: Int? = none,
) {
  remove_blocking_leftover(folder) catch _ {}  // If it's still in the way, the save says so.

  // With tier 1 last, however the rows were typed, a file that's cut short can be told.
  text = grid.print(fit_to_bay(approved.bay, approved.pattern))
  seen.replace_if_unchanged(pattern_path(folder), text, mode) catch problem {
    if aside is some(copy_path) {
      as_cleanup(() => remove_spare_copy(folder, seen, copy_path)) catch _ {}
    }

    fail problem
  }
}

// Saves the pattern in place of the one that the planner was shown, which is `seen`. It fails with
// `changed` if someone else has saved another since then, even one that's now lost, unless the
// planner was told of a loss.
//
// The old pattern waits in another file until pattern.txt has been replaced, so a save that fails
// doesn't spend the backup.
pub fn save(
  folder: Path,
  seen: Snapshot,
  approved: Approved,
  knows_of_loss: Bool = false,
) -> Outcome {
  // What's replaced is the old file, and only once its bytes are safely copied.
  claim before Snapshot.replace_if_unchanged(replaced, path, _, _) {
    path == pattern_path(folder)
      and replaced.bytes == seen.bytes
      and if seen.bytes is some(old_text) {
        any save_copy(_, to, contents) returned _ {
          is_place_for(to, old_text, folder, replaced_path(folder)) and contents == old_text
        }
      }
  }

  // No link is written through until it's known to stay in the bay.
  claim before move_to(place, _) { check_stays_in_bay(folder, place) returned _ }
  claim before Snapshot.replace_if_unchanged(_, path, _, _) {
    check_stays_in_bay(folder, path) returned _
  }

  // Nothing else is written but the approved pattern and that copy.
  claim before Snapshot.replace_if_unchanged(_, _, text, _) { is_print_of(text, approved.pattern) }

  claim before save_copy(_, to, contents) {
    seen.bytes is some(old_text)
      and is_place_for(to, old_text, folder, replaced_path(folder))
      and contents == old_text
  }

  claim before remove_spare_copy(bay, kept, path) {
    bay == folder and kept.bytes == seen.bytes and save_copy(copy_path: path) returned _
  }

  // The harm to avoid: the backup is spent on a save that fails, or on a damaged file.
  claim before move_replaced_to_backup(_) {
    is_finishing_earlier_save()
      or (Snapshot.replace_if_unchanged returned _
        and seen.bytes is some(old_text)
        and is_whole(old_text))
  }

  claim if fails { Snapshot.replace_if_unchanged never returned _ }

  // Nor is it spent on a save that changes no rod.
  claim before finish_earlier_save(_) {
    io.lock returned _ and save_copy never called and not already_has(seen, approved.pattern)
  }

  claim before save_copy(_, _, _) { finish_earlier_save(folder) returned _ }

  // It doesn't succeed without writing, unless the file already has these rods.
  claim if succeeds {
    Snapshot.replace_if_unchanged returned _ or already_has(seen, approved.pattern)
  }

  claim before io.open_to_write(_, create, _) { not create }
  claim never uses files except [
    files.read,
    file_details.with_parent,
    io.lock,
    io.open_to_write,
    finish_earlier_save,
    save_copy,
    remove_spare_copy,
    remove_blocking_leftover,
    move_replaced_to_backup,
    Snapshot.replace_if_unchanged,
  ]

  _lock = io.lock("{folder}/")
  if is_lost(folder, seen) and not knows_of_loss { fail io.error(pattern_path(folder), :changed) }
  saved = kind_of_save(folder, seen, approved)
  if saved is :unchanged { return Outcome { saved } }

  finish_earlier_save(folder)
  if saved is :replaced { check_replaceable(folder, backup_path(folder)) }
  aside = set_aside(folder, seen, saved, replaced_path(folder))
  write_pattern(folder, seen, approved, aside)

  if saved is :replaced {
    as_cleanup(() => move_replaced_to_backup(folder)) catch problem {
      return Outcome { saved, backup_problem: problem }
    }
  }

  Outcome { saved }
}

// Writing pattern.txt failed, which a disk may report even after the file has been replaced.
pub data Unconfirmed { problem: io.Error }

fn move_undone_to_backup(folder: Path, old_text: [u8]) {
  claim before io.remove(path, _) {
    path == part_path(folder) or (path == undone_path(folder) and save_copy returned _)
  }

  claim never uses files except [files.read, save_copy, io.remove]

  save_copy(folder, backup_path(folder), old_text)
  io.remove(undone_path(folder)) catch _ {}  // If it stays, it's only a spare.
}

// Saves the pattern that was read from `backup` in place of `seen`. It fails with `changed` if
// either file has changed since then.
//
// As in a save, the old pattern waits in another file until pattern.txt has been replaced. But it's
// never taken for the backup there, so an undo that was cut off can be run again.
pub fn put_back(folder: Path, seen: Snapshot, backup: Snapshot, approved: Approved) -> Outcome {
  // What's replaced is the old file, and only once its bytes are safely copied.
  claim before Snapshot.replace_if_unchanged(replaced, path, _, _) {
    path == pattern_path(folder)
      and replaced.bytes == seen.bytes
      and if seen.bytes is some(old_text) {
        any save_copy(_, to, contents) returned _ {
          is_place_for(to, old_text, folder, undone_path(folder)) and contents == old_text
        }
      }
  }

  // No link is written through until it's known to stay in the bay.
  claim before move_to(place, _) { check_stays_in_bay(folder, place) returned _ }
  claim before Snapshot.replace_if_unchanged(_, path, _, _) {
    check_stays_in_bay(folder, path) returned _
  }

  // It's replaced by the approved pattern, unless it has those rods, and then nothing is written.
  claim before Snapshot.replace_if_unchanged(_, _, text, _) {
    is_print_of(text, approved.pattern) and not already_has(seen, approved.pattern)
  }

  claim before finish_earlier_save(_) {
    io.lock returned _ and save_copy never called and not already_has(seen, approved.pattern)
  }

  claim before save_copy(_, _, _) { finish_earlier_save(folder) returned _ }
  claim if succeeds {
    Snapshot.replace_if_unchanged returned _ or already_has(seen, approved.pattern)
  }

  // The harm to avoid: the backup is written over before its pattern is safely in pattern.txt, or
  // with a damaged file, or the old pattern's only copy is removed.
  claim before save_copy(_, to, contents) {
    seen.bytes is some(old_text)
      and contents == old_text
      and (is_place_for(to, old_text, folder, undone_path(folder))
        or (to == backup_path(folder)
          and is_whole(old_text)
          and Snapshot.replace_if_unchanged returned _))
  }

  claim before move_replaced_to_backup(_) { is_finishing_earlier_save() }
  claim before remove_spare_copy(bay, kept, path) {
    bay == folder
      and kept.bytes == seen.bytes
      and last save_copy(copy_path: path) returned _
      and Snapshot.replace_if_unchanged never returned _
  }

  // Any failure but `Unconfirmed` comes before pattern.txt is touched.
  claim if fails io.Error { .. } { Snapshot.replace_if_unchanged never called }

  claim before io.open_to_write(_, create, _) { not create }
  claim never uses files except [
    files.read,
    file_details.with_parent,
    io.lock,
    io.open_to_write,
    finish_earlier_save,
    save_copy,
    remove_spare_copy,
    remove_blocking_leftover,
    move_undone_to_backup,
    file_details.copy_permissions,
    Snapshot.replace_if_unchanged,
  ]

  _lock = io.lock("{folder}/")
  if read_backup(folder).bytes != backup.bytes { fail io.error(backup_path(folder), :changed) }
  check_apart(folder, undone_path(folder), backup_path(folder))
  check_apart(folder, undone_path(folder), damaged_path(folder))

  saved = kind_of_save(folder, seen, approved)
  if saved is :unchanged { return Outcome { saved } }

  finish_earlier_save(folder)
  backup_file = io.open(backup_path(folder))
  aside = set_aside(folder, seen, saved, undone_path(folder))
  write_pattern(folder, seen, approved, aside, mode: 0o600) catch problem {
    fail Unconfirmed { problem }
  }

  if saved is :first { _ = share_like(backup_file, pattern_path(folder)) }
  if saved is :replaced and seen.bytes is some(old_text) {
    as_cleanup(() => move_undone_to_backup(folder, old_text)) catch problem {
      return Outcome { saved, backup_problem: problem }
    }
  }

  Outcome { saved }
}
