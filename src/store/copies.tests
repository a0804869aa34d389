// The permissions of pattern.txt and its copies.

with Fs, Disk, FileInfo, FileControl = disk_with_pattern()

// Who besides its owner may use a file: the bits for its group and for everyone else.
type SharedBits = Int where 0 <= it <= 0o77
data Access { bits: SharedBits, user: u8, group: u8 }

fn grant(path: Path, access: Access) {
  file_details.chown(path, Int(access.user), Int(access.group))
  file_details.chmod(path, 0o600 + access.bits)
}

fn access_to(path: Path) -> (Int, Int, Int) {
  details = details_of(path)
  (details.mode, details.user, details.group)
}

test "a private pattern gets a private backup" {
  if each(false, true) { io.remove("bay/pattern.txt.bak") }
  file_details.chmod("bay/pattern.txt", 0o600)
  expect save_now(newer) == :replaced
  expect details_of("bay/pattern.txt.bak").mode == 0o600
}

// The harm to avoid: a copy shows the pattern to someone new, or hides it from a colleague.
test "a copy has the pattern's permissions, whatever an older one had" (
  copied: Copied,
  access: Access,
  older_access: Access?,
  is_linked: Bool,
) {
  io.save("bay/pattern.txt", copied.text)
  grant("bay/pattern.txt", access)
  if is_linked {
    io.rename("bay/pattern.txt", "bay/another")
    file_details.make_symlink("another", "bay/pattern.txt")
  }

  io.remove(copied.path)
  if older_access is some(had) {
    io.save(copied.path, older)
    grant(copied.path, had)
  }

  expected = access_to("bay/pattern.txt")
  _ = save_now(newer)
  expect io.read_text(copied.path) == copied.text
  expect access_to(copied.path) == expected and access_to("bay/pattern.txt") == expected
}

// The harm to avoid: an undo shows a pattern to someone new, or hides it from a colleague.
test "after an undo, both files have the pattern's permissions, or the backup's if it was missing" (
  access: Access?,
  backup_access: Access,
) {
  grant("bay/pattern.txt.bak", backup_access)
  if access is some(had) { grant("bay/pattern.txt", had) } else { io.remove("bay/pattern.txt") }
  expected = access_to(if access is none { "bay/pattern.txt.bak" } else { "bay/pattern.txt" })

  _ = undo_now()
  expect holds(older, backup: if access is none { older } else { current })
  expect access_to("bay/pattern.txt") == expected and access_to("bay/pattern.txt.bak") == expected
}

test "a disk whose modes can't be changed still takes a save" {
  Fs.fixed_mode = 0o755
  expect save_now(newer) == :replaced
  expect holds(newer, backup: current)
}

test "a copy that's read-only isn't replaced" {
  copied = each(Copied.all)
  io.save("bay/pattern.txt", copied.text)
  io.save(copied.path, older)
  file_details.chmod(copied.path, 0o444)

  expect save_now(newer) fails io.Error { reason: :denied, .. }
  expect io.read_text("bay/pattern.txt") == copied.text and io.read_text(copied.path) == older
}

test "a read-only pattern can be saved as soon as it's made writable" {
  file_details.chmod("bay/pattern.txt", 0o444)
  expect save_now(newer) fails io.Error { reason: :denied, .. }
  file_details.chmod("bay/pattern.txt", 0o644)
  expect save_now(newer) == :replaced
}

test "an undo doesn't replace a read-only pattern" {
  file_details.chmod("bay/pattern.txt", 0o444)
  expect undo_now() fails io.Error { reason: :denied, .. }
  expect holds(current, backup: older) and bytes_in("pattern.txt.undone") is none
}

test "a read-only backup is put back, and the old pattern stays beside it with its permissions" {
  file_details.chmod("bay/pattern.txt", 0o640)
  file_details.chmod("bay/pattern.txt.bak", 0o444)
  expect undo_now().backup_problem is some(io.Error { reason: :denied, .. })
  expect holds(older, backup: older) and bytes_in("pattern.txt.undone") == current.bytes
  expect details_of("bay/pattern.txt.undone").mode == 0o640
}

test "a copy that can't have the pattern's group isn't opened to another" {
  grant("bay/pattern.txt", Access { bits: 0o40, user: 5, group: 7 })
  file_details.chown("bay/pattern.txt.bak", 5, 5)
  (Fs.user, Fs.group) = (5, 5)

  // The pattern can't keep its group either.
  expect save_now(newer) fails io.Error { reason: :denied, .. }
  expect access_to("bay/pattern.txt.bak") == (0o644, 5, 5) and holds(current, backup: older)
  expect io.list_names("bay") == ["pattern.txt", "pattern.txt.bak"]
}

test "a planner who isn't in the pattern's group is refused, and leaves nothing private" {
  copied = each(Copied.all)
  io.save("bay/pattern.txt", copied.text)
  for name in io.list_names("bay") {
    grant("bay/{name}", Access { bits: 0o64, user: 5, group: 7 })
  }

  (Fs.user, Fs.group) = (5, 5)

  expect each(Action.all).run() fails io.Error { reason: :denied, .. }
  expect holds(copied.text, backup: older) and access_to("bay/pattern.txt.bak") == (0o664, 5, 7)
  expect io.list_names("bay") == ["pattern.txt", "pattern.txt.bak"]
}
