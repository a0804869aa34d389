// Refusing a link that would make one file stand in for another.
//
// To read a file, call `check_stays_in_bay`. To write a copy, call `check_may_overwrite`. If
// another copy has to outlast that write, also call `check_not_linked_together`.
part of store

// The limits in package.stet don't stop such a link if the bay is in the temporary folder. The
// tables need no check, since a name that's put into a path can never lead out of its folder.
fn check_stays_in_bay(folder: Path, path: Path) {
  if io.stat_no_follow(path)?.kind != :link { return }

  // `is_within` doesn't follow a link to a missing file, but a save would.
  target = if io.stat(path) is none { file_details.resolve_link(path) } else { path }
  if not io.is_within(target, folder) {
    fail io.Error { path: "{path.display()} (a link out of the bay's folder)", reason: :denied }
  }
}

// A rename replaces even a file that this user may not write, so that's refused here too.
fn check_may_overwrite(folder: Path, copy_path: Path) {
  check_not_linked_to_pattern_or_table(folder, copy_path)
  if io.stat(copy_path) is not none { _ = io.open_to_write(copy_path, create: false) }
}

// Links are followed, so a copy that's linked to one of these would overwrite it.
fn check_not_linked_to_pattern_or_table(folder: Path, copy_path: Path) {
  check_stays_in_bay(folder, copy_path)
  for file in [pattern_path(folder), "{folder}/{stacks_file}", "{folder}/{bridge_file}"] {
    if io.is_same_file(copy_path, file) { fail same_file_error(copy_path, file) }
  }
}

// Even a copy that's missing could be made, by a link between it and the one that's written.
fn check_not_linked_together(folder: Path, written: Path, other: Path) {
  check_stays_in_bay(folder, written)
  check_stays_in_bay(folder, other)
  if io.is_same_file(written, other) or destination(written) == destination(other) {
    fail same_file_error(written, other)
  }
}

// The folder and the name that a save would write, even through a link to a missing file.
fn destination(path: Path) -> (Int, Int, Text) {
  file_details.with_parent(file_details.resolve_link(path), (parent, name) => {
    details = file_details.metadata_of(parent)
    (details.device, details.inode, copy name)
  })
}

fn same_file_error(copy_path: Path, other: Path) -> io.Error {
  io.Error { path: "{copy_path.display()} (the same file as {other.display()})", reason: :link }
}
