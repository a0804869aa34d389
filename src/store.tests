// Saves and undos on a fake disk. The tests in store/ use these helpers too.
import file_details
import system { FakeDisk }
import unix
import ./approval { approve }
import ./pattern { Cell, Pattern, Row, Tier }
import ./review { review }
import ./samples { bridge_csv, file_holding, pattern_of, state_of }
import ./worksheet { worksheet }

const older: Str = "tier   02\n   1  L30\n"
const current: Str = "tier   02\n   1  L35\n"
const newer: Str = "tier   02\n   1  L40\n"

fn disk_with_pattern() -> FakeDisk {
  var disk = FakeDisk.new()
  disk.files["bay/pattern.txt"] = copy current.bytes
  disk.files["bay/pattern.txt.bak"] = copy older.bytes
  disk
}

with Fs, Disk, FileInfo, FileControl = disk_with_pattern()

// What pattern.txt may hold, and where a save then leaves it.
table Copied | text: Str | path: Path {
  whole      | current   | "bay/pattern.txt.bak"
  damaged    | "tier 02" | "bay/pattern.txt.damaged"
}

fn approved(text: Str) -> Approved {
  approve(Bay.parse("stack,height\n02,1", bridge_csv), pattern_of(text))
}

fn save_now(text: Str) -> Saved { save("bay", inspect_pattern("bay"), approved(text)).saved }

fn undo_now() -> Outcome {
  backup = SavedFile(read_backup("bay").bytes, has_backup: false)
  bytes = backup.bytes else panic("there's a backup")
  put_back("bay", inspect_pattern("bay"), backup, approved(bytes.utf8_lossy()))
}

type Action = saving | undoing

fn Action.run(self) -> Outcome {
  if self is :saving { save("bay", inspect_pattern("bay"), approved(newer)) } else { undo_now() }
}

fn holds(pattern: Str, backup: Str) -> Bool {
  io.read_text("bay/pattern.txt") == pattern and io.read_text("bay/pattern.txt.bak") == backup
}

fn bytes_in(name: Str) -> List<u8>? { Fs.files.get("bay/{name}") }

fn details_of(path: Path) -> unix.Metadata {
  file_details.metadata(path, follow: true) else panic("the file is there")
}

test "the old pattern is backed up before the new one is written" {
  expect save_now(newer) == :replaced
  expect holds(newer, backup: current)

  // A file is written as a draft, which takes the file's name when it's published.
  expect Disk.write_at(data: newer.bytes) called
  expect before Disk.write_at(_, _, written) {
    written != newer.bytes
      or (Disk.write_at(data: current.bytes) returned :done and Disk.publish returned :done)
  }
}

test "if the backup can't be made, the old pattern stays" {
  Fs.denied = ["bay/pattern.txt.bak"]
  expect save_now(newer) fails io.Error { reason: :denied, .. }
  expect io.read_text("bay/pattern.txt") == current
}

test "the first pattern needs no backup" {
  io.make_folders("new")
  expect save("new", inspect_pattern("new"), approved(newer)).saved == :first
  expect io.list_names("new") == ["pattern.txt"]
}

test "saving the same pattern again keeps the earlier backup" {
  expect save_now(current) == :unchanged
  expect holds(current, backup: older)
}

test "respelling a pair changes no rod, but adding or removing half of one does" {
  crossed = "tier   02\n   1  X35\n"
  expect save_now("tier 2\n1 R35/L35") == :replaced
  expect save_now(each("tier 2\n1 x35", "tier 2\n1 L35/R35")) == :unchanged
  expect holds(crossed, backup: current)
  expect save_now(current) == :replaced
  expect holds(current, backup: crossed)
}

test "someone else's save is kept, and so is their backup" {
  seen = each(SavedFile(none, has_backup: each(false, true)), file_holding(older))
  expect save_now(newer) == :replaced
  expect save("bay", seen, approved("tier 1")) fails io.Error { reason: :changed, .. }
  expect holds(newer, backup: current)
}

type Place = Int where 0 <= it <= 2

// The harm to avoid: the gang is counted other rods than were saved, and nobody is told.
test "no part of a saved file passes for another pattern" (
  cells: [Cell; 6],
  swaps: List<(Place, Place)>,
) {
  eyes = ["1,1", "1,2", "1,3", "2,1", "2,2", "2,3"].map(place => "\nA,{place},0,90,2400").join("")
  bay = Bay.parse("stack,height\n2,3\n1,3", "eye,stack,tier,min_angle,max_angle,length_mm{eyes}")

  // A planner may type the rows in any order.
  var tiers: List<Tier> = [3, 2, 1], typed = Pattern([2, 1])
  for (first, second) in swaps { tiers.swap(first, second) }
  for tier in tiers {
    typed.add_row(Row { tier, cells: copy cells[2 * tier - 2..2 * tier] })
  }

  _ = save("bay", inspect_pattern("bay"), approve(bay, typed))
  whole = io.read_text("bay/pattern.txt")
  for size in 0..=whole.size {
    reopened = review(bay, worksheet(bay, state_of(whole[..size]))) catch _ {
      expect size < whole.size
      continue
    }

    expect Set.of(reopened.pattern.lashings()) == Set.of(typed.lashings())
  }
}

// The harm to avoid: the last whole pattern, or what's left of a later one, is written over.
test "whatever is damaged, it's copied apart, and the backup stays as it was" (
  cut: u8,
  junk: List<u8>,
  has_backup: Bool,
  earlier_copy: List<u8>?,
) {
  // No line break is added, so the file never ends as a whole one does.
  damaged =
    concat([current[..Int(cut) % current.size].trim_end(), junk.filter(byte => byte != '\n')])
  io.save("bay/pattern.txt", damaged)
  if not has_backup { io.remove("bay/pattern.txt.bak") }
  if earlier_copy is some(bytes) { io.save("bay/pattern.txt.damaged", bytes) }
  backup = bytes_in("pattern.txt.bak")

  _ = save_now(newer)
  expect bytes_in("pattern.txt.bak") == backup
  expect bytes_in("pattern.txt.damaged") == damaged
  expect io.read_text("bay/pattern.txt") == newer
}

test "an undo swaps the pattern with the backup, and leaves no other file" {
  expect undo_now() == Outcome { saved: :replaced }
  expect holds(older, backup: current)
  expect io.list_names("bay") == ["pattern.txt", "pattern.txt.bak"]
}

test "an undo to the same rods writes nothing" {
  respelled = "tier 2\n1 l35\n"
  io.save("bay/pattern.txt.bak", respelled)
  writes = Disk.write_at.calls.size
  expect undo_now() == Outcome { saved: :unchanged }
  expect holds(current, backup: respelled) and Disk.write_at.calls.size == writes
}

test "an undo copies a damaged pattern apart, and the backup stays" {
  io.save("bay/pattern.txt", "tier")
  expect undo_now() == Outcome { saved: :mended }
  expect holds(older, backup: older) and bytes_in("pattern.txt.damaged") == "tier".bytes
}

test "an undo is refused if either file has changed since it was read" {
  (seen, backup) = (inspect_pattern("bay"), file_holding(older))
  (pattern_now, backup_now) = each((newer, older), (current, newer))
  io.save("bay/pattern.txt", pattern_now)
  io.save("bay/pattern.txt.bak", backup_now)

  expect put_back("bay", seen, backup, approved(older)) fails io.Error { reason: :changed, .. }
  expect holds(pattern_now, backup: backup_now)
}
