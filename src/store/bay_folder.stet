// The names of a bay's files, and reading them.
part of store

import ../saved_file

pub fn pattern_path(folder: Path) -> Path { "{folder}/pattern.txt" }

pub fn backup_path(folder: Path) -> Path { "{folder}/pattern.txt.bak" }

pub fn damaged_path(folder: Path) -> Path { "{folder}/pattern.txt.damaged" }

// Holds the pattern that a save replaces, until the backup can take it.
pub fn replaced_path(folder: Path) -> Path { "{folder}/pattern.txt.replaced" }

// Holds the pattern that an undo replaces, until the backup can take it.
pub fn undone_path(folder: Path) -> Path { "{folder}/pattern.txt.undone" }

// Holds a copy while it's being written.
fn part_path(folder: Path) -> Path { "{folder}/pattern.txt.part" }

pub fn read_bay(folder: Path) -> Bay {
  Bay.parse(io.read_text("{folder}/{stacks_file}"), io.read_text("{folder}/{bridge_file}"))
}

fn read_file(folder: Path, path: Path) -> Snapshot {
  check_stays_in_bay(folder, path)
  file_changes.snapshot(path)
}

pub fn read_pattern(folder: Path) -> Snapshot { read_file(folder, pattern_path(folder)) }

fn has_backup(folder: Path) -> Bool {
  check_stays_in_bay(folder, backup_path(folder))
  io.stat(backup_path(folder)) is not none
}

// Reads pattern.txt and works out its state. It only looks for the backup if the file is missing.
pub fn inspect_pattern(folder: Path) -> SavedFile {
  bytes = read_pattern(folder).bytes
  SavedFile(bytes, has_backup: bytes is none and has_backup(folder))
}

// A save that was cut off after it replaced pattern.txt has left the true backup set aside. One
// that was cut off sooner has only left a spare copy of pattern.txt.
fn read_waiting_backup(folder: Path) -> Snapshot? {
  claim if succeeds and result is some(file) {
    file.bytes is some(bytes) and any saved: Pattern { is_whole_file_of(bytes.utf8_lossy(), saved) }
  }

  file = read_file(folder, replaced_path(folder))
  if SavedFile(file.bytes, has_backup: false).state is not :whole(_) { return none }
  if read_pattern(folder).bytes == file.bytes { none } else { file }
}

pub fn read_backup(folder: Path) -> Snapshot {
  read_waiting_backup(folder) else read_file(folder, backup_path(folder))
}
