// Clearing away what's left by a run that failed or was cut off.
part of store

// Whether a run that was cut off has left this file. It fails if a link has made it more than that.
fn is_left_over(folder: Path, path: Path) -> Bool {
  if not io.exists(path) { return false }
  check_not_linked_to_pattern_or_table(folder, path)
  check_not_linked_together(folder, path, backup_path(folder))
  true
}

// Clears up after a save that was cut off, before anything else is written.
fn finish_earlier_save(folder: Path) {
  claim before io.remove(path, _) {
    path == replaced_path(folder) and last read_waiting_backup(folder) returned none
  }

  claim never uses files except [
    files.read,
    file_details.with_parent,
    io.open_to_write,
    io.remove,
    move_replaced_to_backup,
  ]

  if not is_left_over(folder, replaced_path(folder)) { return }
  if read_waiting_backup(folder) is none { return io.remove(replaced_path(folder)) }
  check_may_overwrite(folder, backup_path(folder))
  move_replaced_to_backup(folder)
}

// A disk may report a failure even after pattern.txt has been replaced, and then the copy is
// needed.
fn remove_spare_copy(folder: Path, seen: SavedFile, copy_path: Path) {
  claim before io.remove(path, _) {
    last read_pattern(folder) returned now
      and now.bytes == seen.bytes
      and last file_details.resolve_link(copy_path) returned file
      and path == file
  }

  claim never uses files except [files.read, io.remove]

  if read_pattern(folder).bytes == seen.bytes { io.remove(file_details.resolve_link(copy_path)) }
}

// std writes pattern.txt under a hidden name first. If that was cut off while the file was private,
// std won't clear it away for anyone else, and refuses their saves. The folder's lock shows that
// it's not in use.
fn remove_blocking_leftover(folder: Path) {
  file_details.with_parent(file_details.resolve_link(pattern_path(folder)), (parent, pattern) => {
    for name in parent.list_names("") {
      if not name.starts_with(".{pattern}.") or not file_trees.is_unfinished(name) { continue }
      _ = parent.open(name) catch io.Error { reason: :denied, .. } { parent.remove(name) }
    }
  })
}
