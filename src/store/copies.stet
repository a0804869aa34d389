// Writing a copy of pattern.txt that has its permissions, and moving one.
part of store

// The copy is private until it has pattern.txt's permissions, and only then gets its name.
fn save_copy(folder: Path, copy_path: Path, old_text: [u8]) {
  claim if succeeds { move_to returned _ }
  claim before move_to(place, from) {
    place == copy_path and from == part_path(folder) and io.save_private returned _
  }

  claim before io.save_private(path, contents) {
    path == part_path(folder) and contents == old_text
  }

  claim before io.remove(path, _) { path == part_path(folder) }
  claim never uses files except [
    files.read,
    file_details.with_parent,
    io.open_to_write,
    io.save_private,
    io.remove,
    file_details.copy_permissions,
    move_to,
  ]

  // A read-only pattern is refused here, or its copy would be read-only and stop later saves.
  original = io.open_to_write(pattern_path(folder), create: false)
  check_may_overwrite(folder, copy_path)
  unfinished = part_path(folder)
  if is_left_over(folder, unfinished) { io.remove(unfinished) }
  {
    io.save_private(unfinished, old_text)

    // A new pattern.txt couldn't have that group either.
    if not share_like(original, unfinished) { fail io.error(pattern_path(folder), :denied) }
    move_to(copy_path, unfinished)
  } catch problem {
    as_cleanup(() => io.remove(unfinished)) catch _ {}
    fail problem
  }
}

// Returns false if this user can't give it the original's group. A signal mustn't leave colleagues
// shut out. If the disk refuses, the file just stays private.
fn share_like(original: io.File, private: Path) -> Bool {
  claim never uses files except [io.open_to_write, file_details.copy_permissions]

  as_cleanup(() => {
    file_details.copy_permissions(original, io.open_to_write(private, create: false))
  }) catch _ {
    true
  }
}

// If `place` is a link, it stays one, and the file that it leads to is replaced.
fn move_to(place: Path, from: Path) {
  claim if succeeds { file_details.move returned _ }
  claim before file_details.move(moved, to) {
    moved == from and last file_details.resolve_link(place) returned file and to == file
  }

  claim never uses files except [files.read, file_details.move]

  file_details.move(
    from,
    file_details.resolve_link(place),
  ) catch file_details.NotRemoved { cause } {
    fail cause
  }
}
