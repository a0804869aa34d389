import file_details
import system { FakeDisk }
import unix
import ./approval { approve }
import ./pattern { Cell, Pattern, Row, Tier }
import ./review { review }
import ./samples { bridge_csv, file_holding, pattern_of, state_of }
import ./worksheet { worksheet }

const older: Str = "tier   02\n   1  L30\n"
const current: Str = "tier   02\n   1  L35\n"
const newer: Str = "tier   02\n   1  L40\n"

fn disk_with_pattern() -> FakeDisk {
  var disk = FakeDisk.new()
  disk.files["bay/pattern.txt"] = copy current.bytes
  disk.files["bay/pattern.txt.bak"] = copy older.bytes
  disk
}

with Fs, Disk, FileInfo, FileControl = disk_with_pattern()

fn approved(text: Str) -> Approved {
  approve(Bay.parse("stack,height\n02,1", bridge_csv), pattern_of(text))
}

fn save_now(text: Str) -> Saved { save("bay", inspect_pattern("bay"), approved(text)).saved }

fn holds(pattern: Str, backup: Str) -> Bool {
  io.read_text("bay/pattern.txt") == pattern and io.read_text("bay/pattern.txt.bak") == backup
}

test "the old pattern is backed up before the new one is written" {
  expect save_now(newer) == :replaced
  expect holds(newer, backup: current)

  // A file is written as a draft, which takes the file's name when it's published.
  expect Disk.write_at(data: newer.bytes) called
  expect before Disk.write_at(_, _, written) {
    written != newer.bytes
      or (Disk.write_at(data: current.bytes) returned :done and Disk.publish returned :done)
  }
}

test "if the backup can't be made, the old pattern stays" {
  Fs.denied = ["bay/pattern.txt.bak"]
  expect save_now(newer) fails io.Error { reason: :denied, .. }
  expect io.read_text("bay/pattern.txt") == current
}

test "a power cut at any point of a save loses neither the old pattern nor its backup" {
  outcome = run_with_mishap(:saving, :power_cut)
  if outcome is some(done) { expect done.saved == :replaced }

  is_saved = outcome == Outcome { saved: :replaced }
  is_set_aside = holds(newer, backup: older) and bytes_in("pattern.txt.replaced") == current.bytes
  expect holds(newer, backup: current)
    or (not is_saved and (holds(current, backup: older) or is_set_aside))
}

test "the first pattern needs no backup" {
  io.make_folders("new")
  expect save("new", inspect_pattern("new"), approved(newer)).saved == :first
  expect io.list_names("new") == ["pattern.txt"]
}

test "saving the same pattern again keeps the earlier backup" {
  expect save_now(current) == :unchanged
  expect holds(current, backup: older)
}

test "respelling a pair changes no rod, but adding or removing half of one does" {
  crossed = "tier   02\n   1  X35\n"
  expect save_now("tier 2\n1 R35/L35") == :replaced
  expect save_now(each("tier 2\n1 x35", "tier 2\n1 L35/R35")) == :unchanged
  expect holds(crossed, backup: current)
  expect save_now(current) == :replaced
  expect holds(current, backup: crossed)
}

test "someone else's save is kept, and so is their backup" {
  seen = each(SavedFile(none, has_backup: each(false, true)), file_holding(older))
  expect save_now(newer) == :replaced
  expect save("bay", seen, approved("tier 1")) fails io.Error { reason: :changed, .. }
  expect holds(newer, backup: current)
}

type Place = Int where 0 <= it <= 2

// The harm to avoid: the gang is counted other rods than were saved, and nobody is told.
test "no part of a saved file passes for another pattern" (
  cells: [Cell; 6],
  swaps: List<(Place, Place)>,
) {
  eyes = ["1,1", "1,2", "1,3", "2,1", "2,2", "2,3"].map(place => "\nA,{place},0,90,2400").join("")
  bay = Bay.parse("stack,height\n2,3\n1,3", "eye,stack,tier,min_angle,max_angle,length_mm{eyes}")

  // A planner may type the rows in any order.
  var tiers: List<Tier> = [3, 2, 1], typed = Pattern([2, 1])
  for (first, second) in swaps { tiers.swap(first, second) }
  for tier in tiers {
    typed.add_row(Row { tier, cells: copy cells[2 * tier - 2..2 * tier] })
  }

  _ = save("bay", inspect_pattern("bay"), approve(bay, typed))
  whole = io.read_text("bay/pattern.txt")
  for size in 0..=whole.size {
    reopened = review(bay, worksheet(bay, state_of(whole[..size]))) catch _ {
      expect size < whole.size
      continue
    }

    expect Set.of(reopened.pattern.lashings()) == Set.of(typed.lashings())
  }
}

table BackupLink | at: Str           | target: Path {
  to_pattern     | "pattern.txt.bak" | "pattern.txt"
  to_stacks      | "pattern.txt.bak" | "stacks.csv"
  to_bridge      | "pattern.txt.bak" | "bridge.csv"
  from_pattern   | "pattern.txt"     | "pattern.txt.bak"
  from_bridge    | "bridge.csv"      | "pattern.txt.bak"
}

test "a backup that's linked to another of the bay's files isn't written" {
  io.save("bay/stacks.csv", "stacks")
  io.save("bay/bridge.csv", "bridge")
  link = each(BackupLink.all)
  io.remove("bay/{link.at}")
  file_details.make_symlink(link.target, "bay/{link.at}")

  had = io.read_text("bay/{link.at}")
  expect save_now(newer) fails io.Error { .. }
  expect io.read_text("bay/{link.at}") == had
}

fn bytes_in(name: Str) -> List<u8>? { Fs.files.get("bay/{name}") }

// The harm to avoid: the last whole pattern, or what's left of a later one, is written over.
test "whatever is damaged, it's copied apart, and the backup stays as it was" (
  cut: u8,
  junk: List<u8>,
  has_backup: Bool,
  earlier_copy: List<u8>?,
) {
  // No line break is added, so the file never ends as a whole one does.
  damaged =
    concat([current[..Int(cut) % current.size].trim_end(), junk.filter(byte => byte != '\n')])
  io.save("bay/pattern.txt", damaged)
  if not has_backup { io.remove("bay/pattern.txt.bak") }
  if earlier_copy is some(bytes) { io.save("bay/pattern.txt.damaged", bytes) }
  backup = bytes_in("pattern.txt.bak")

  _ = save_now(newer)
  expect bytes_in("pattern.txt.bak") == backup
  expect bytes_in("pattern.txt.damaged") == damaged
  expect io.read_text("bay/pattern.txt") == newer
}

test "a power cut at any point leaves a damaged file in its place or in its copy" {
  damaged = current.trim_end()
  io.save("bay/pattern.txt", damaged)

  is_saved = run_with_mishap(:saving, :power_cut) is not none
  expect (holds(newer, backup: older) and io.read_text("bay/pattern.txt.damaged") == damaged)
    or (not is_saved and holds(damaged, backup: older))
}

table BayFile | name_in_bay: Path | path: Path {
  pattern     | "pattern.txt"     | "bay/pattern.txt"
  backup      | "pattern.txt.bak" | "bay/pattern.txt.bak"
  stacks      | "stacks.csv"      | "bay/stacks.csv"
  bridge      | "bridge.csv"      | "bay/bridge.csv"
}

type WayToShare = from_copy | to_copy | hard | both_to_another

test "a damaged copy that's linked to another of the bay's files isn't written" {
  for any_file in BayFile.all { io.save(any_file.path, any_file.name) }
  other = each(BayFile.all)
  file = other.path
  damaged: Path = "bay/pattern.txt.damaged"
  match each(WayToShare.all) {
    :from_copy => file_details.make_symlink(other.name_in_bay, damaged)
    :hard => file_details.make_hard_link(file, damaged)
    :to_copy => {
      io.rename(file, damaged)
      file_details.make_symlink("pattern.txt.damaged", file)
    }
    :both_to_another => {
      io.rename(file, "bay/another")
      file_details.make_symlink("another", file)
      file_details.make_symlink("../bay/another", damaged)
    }
  }

  expect save_now(newer) fails io.Error { reason: :link, .. }
  for any_file in BayFile.all { expect io.read_text(any_file.path) == any_file.name }
}

test "a missing backup isn't made by a link that it shares with the damaged copy" {
  io.save("bay/pattern.txt", "")
  io.remove("bay/pattern.txt.bak")
  way = each(WayToShare.from_copy, :to_copy, :both_to_another)
  if way is :from_copy {
    file_details.make_symlink("pattern.txt.bak", "bay/pattern.txt.damaged")
  } else if way is :to_copy {
    file_details.make_symlink("pattern.txt.damaged", "bay/pattern.txt.bak")
  } else {
    file_details.make_symlink("another", "bay/pattern.txt.bak")
    file_details.make_symlink("../bay/another", "bay/pattern.txt.damaged")
  }

  expect save_now(newer) fails io.Error { reason: :link, .. }
  expect io.read_text("bay/pattern.txt") == "" and io.stat("bay/pattern.txt.bak") is none
}

test "a copy may be linked to a file of its own, which needn't be there yet" {
  io.remove("bay/pattern.txt.bak")
  for name in ["bak", "damaged"] { io.make_folders("bay/{name}") }
  file_details.make_symlink("bak/pattern.txt", "bay/pattern.txt.bak")
  file_details.make_symlink("damaged/pattern.txt", "bay/pattern.txt.damaged")

  io.save("bay/pattern.txt", "tier")
  _ = save_now(current)
  _ = save_now(newer)
  expect bytes_in("damaged/pattern.txt") == "tier".bytes
  expect bytes_in("bak/pattern.txt") == current.bytes
}

fn details_of(path: Path) -> unix.Metadata {
  file_details.metadata(path, follow: true) else panic("the file is there")
}

test "a private pattern gets a private backup" {
  if each(false, true) { io.remove("bay/pattern.txt.bak") }
  file_details.chmod("bay/pattern.txt", 0o600)
  expect save_now(newer) == :replaced
  expect details_of("bay/pattern.txt.bak").mode == 0o600
}

// Who besides its owner may use a file: the bits for its group and for everyone else.
type SharedBits = Int where 0 <= it <= 0o77
data Access { bits: SharedBits, user: u8, group: u8 }

fn grant(path: Path, access: Access) {
  file_details.chown(path, Int(access.user), Int(access.group))
  file_details.chmod(path, 0o600 + access.bits)
}

fn access_to(path: Path) -> (Int, Int, Int) {
  details = details_of(path)
  (details.mode, details.user, details.group)
}

table Copied | text: Str | path: Path {
  whole      | current   | "bay/pattern.txt.bak"
  damaged    | "tier 02" | "bay/pattern.txt.damaged"
}

// The harm to avoid: a copy shows the pattern to someone new, or hides it from a colleague.
test "a copy has the pattern's permissions, whatever an older one had" (
  copied: Copied,
  access: Access,
  older_access: Access?,
  is_linked: Bool,
) {
  io.save("bay/pattern.txt", copied.text)
  grant("bay/pattern.txt", access)
  if is_linked {
    io.rename("bay/pattern.txt", "bay/another")
    file_details.make_symlink("another", "bay/pattern.txt")
  }

  io.remove(copied.path)
  if older_access is some(had) {
    io.save(copied.path, older)
    grant(copied.path, had)
  }

  expected = access_to("bay/pattern.txt")
  _ = save_now(newer)
  expect io.read_text(copied.path) == copied.text
  expect access_to(copied.path) == expected and access_to("bay/pattern.txt") == expected
}

test "a power cut at any point leaves no part of a private pattern for others to read" {
  copied = each(Copied.all)
  io.save(copied.path, "open to all")
  io.save_private("bay/pattern.txt", copied.text)
  was_open = [[], copy older.bytes, copy "open to all".bytes]

  _ = run_with_mishap(:saving, :power_cut)
  for name in io.list_names("bay") {
    expect details_of("bay/{name}").mode == 0o600 or was_open.has(io.read("bay/{name}"))
  }
}

test "a copy that's read-only isn't replaced" {
  copied = each(Copied.all)
  io.save("bay/pattern.txt", copied.text)
  io.save(copied.path, older)
  file_details.chmod(copied.path, 0o444)

  expect save_now(newer) fails io.Error { reason: :denied, .. }
  expect io.read_text("bay/pattern.txt") == copied.text and io.read_text(copied.path) == older
}

test "a read-only pattern can be saved as soon as it's made writable" {
  file_details.chmod("bay/pattern.txt", 0o444)
  expect save_now(newer) fails io.Error { reason: :denied, .. }
  file_details.chmod("bay/pattern.txt", 0o644)
  expect save_now(newer) == :replaced
}

test "a disk whose modes can't be changed still takes a save" {
  Fs.fixed_mode = 0o755
  expect save_now(newer) == :replaced
  expect holds(newer, backup: current)
}

test "a copy that can't have the pattern's group isn't opened to another" {
  grant("bay/pattern.txt", Access { bits: 0o40, user: 5, group: 7 })
  file_details.chown("bay/pattern.txt.bak", 5, 5)
  (Fs.user, Fs.group) = (5, 5)

  // The pattern can't keep its group either.
  expect save_now(newer) fails io.Error { reason: :denied, .. }
  expect access_to("bay/pattern.txt.bak") == (0o644, 5, 5) and holds(current, backup: older)
  expect io.list_names("bay") == ["pattern.txt", "pattern.txt.bak"]
}

fn undo_now() -> Outcome {
  backup = SavedFile(read_backup("bay").bytes, has_backup: false)
  bytes = backup.bytes else panic("there's a backup")
  put_back("bay", inspect_pattern("bay"), backup, approved(bytes.utf8_lossy()))
}

test "an undo swaps the pattern with the backup, and leaves no other file" {
  expect undo_now() == Outcome { saved: :replaced }
  expect holds(older, backup: current)
  expect io.list_names("bay") == ["pattern.txt", "pattern.txt.bak"]
}

test "an undo to the same rods writes nothing" {
  respelled = "tier 2\n1 l35\n"
  io.save("bay/pattern.txt.bak", respelled)
  writes = Disk.write_at.calls.size
  expect undo_now() == Outcome { saved: :unchanged }
  expect holds(current, backup: respelled) and Disk.write_at.calls.size == writes
}

test "an undo copies a damaged pattern apart, and the backup stays" {
  io.save("bay/pattern.txt", "tier")
  expect undo_now() == Outcome { saved: :mended }
  expect holds(older, backup: older) and bytes_in("pattern.txt.damaged") == "tier".bytes
}

test "an undo is refused if either file has changed since it was read" {
  (seen, backup) = (inspect_pattern("bay"), file_holding(older))
  (pattern_now, backup_now) = each((newer, older), (current, newer))
  io.save("bay/pattern.txt", pattern_now)
  io.save("bay/pattern.txt.bak", backup_now)

  expect put_back("bay", seen, backup, approved(older)) fails io.Error { reason: :changed, .. }
  expect holds(pattern_now, backup: backup_now)
}

// The harm to avoid: the pattern that's wanted back, or the one that it replaces, is in no file.
test "a power cut at any point of an undo loses neither pattern" {
  undone = run_with_mishap(:undoing, :power_cut)
  if undone is some(done) { expect done.saved == :replaced }

  is_set_aside = holds(older, backup: older) and bytes_in("pattern.txt.undone") == current.bytes
  expect holds(older, backup: current)
    or (undone != Outcome { saved: :replaced } and is_set_aside)
    or (undone is none and holds(current, backup: older))
}

test "an undo doesn't replace a read-only pattern" {
  file_details.chmod("bay/pattern.txt", 0o444)
  expect undo_now() fails io.Error { reason: :denied, .. }
  expect holds(current, backup: older) and bytes_in("pattern.txt.undone") is none
}

test "a read-only backup is put back, and the old pattern stays beside it with its permissions" {
  file_details.chmod("bay/pattern.txt", 0o640)
  file_details.chmod("bay/pattern.txt.bak", 0o444)
  expect undo_now().backup_problem is some(io.Error { reason: :denied, .. })
  expect holds(older, backup: older) and bytes_in("pattern.txt.undone") == current.bytes
  expect details_of("bay/pattern.txt.undone").mode == 0o640
}

// The harm to avoid: an undo shows a pattern to someone new, or hides it from a colleague.
test "after an undo, both files have the pattern's permissions, or the backup's if it was missing" (
  access: Access?,
  backup_access: Access,
) {
  grant("bay/pattern.txt.bak", backup_access)
  if access is some(had) { grant("bay/pattern.txt", had) } else { io.remove("bay/pattern.txt") }
  expected = access_to(if access is none { "bay/pattern.txt.bak" } else { "bay/pattern.txt" })

  _ = undo_now()
  expect holds(older, backup: if access is none { older } else { current })
  expect access_to("bay/pattern.txt") == expected and access_to("bay/pattern.txt.bak") == expected
}

test "a power cut at any point of an undo leaves no private pattern for others to read" {
  io.save_private("bay/pattern.txt", current)
  io.save_private("bay/pattern.txt.bak", older)
  if each(false, true) { io.remove("bay/pattern.txt") }

  _ = run_with_mishap(:undoing, :power_cut)
  for name in io.list_names("bay") {
    expect details_of("bay/{name}").mode == 0o600 or io.read("bay/{name}").is_empty()
  }
}

test "an undo doesn't set the old pattern aside in another of the bay's files" {
  for name in ["stacks.csv", "bridge.csv", "pattern.txt.damaged"] { io.save("bay/{name}", name) }
  name = each(io.list_names("bay"))
  had = io.read_text("bay/{name}")
  if each(false, true) {
    file_details.make_hard_link("bay/{name}", "bay/pattern.txt.undone")
  } else {
    io.rename("bay/{name}", "bay/pattern.txt.undone")
    file_details.make_symlink("pattern.txt.undone", "bay/{name}")
  }

  expect undo_now() fails io.Error { reason: :link, .. }
  expect holds(current, backup: older) and io.read_text("bay/{name}") == had
}

test "an undo follows the links of a pattern and a backup that are kept elsewhere in the folder" {
  io.make_folders("bay/kept")
  io.rename("bay/pattern.txt", "bay/kept/pattern.txt")
  io.rename("bay/pattern.txt.bak", "bay/kept/pattern.txt.bak")
  file_details.make_symlink("kept/pattern.txt", "bay/pattern.txt")
  file_details.make_symlink("kept/pattern.txt.bak", "bay/pattern.txt.bak")

  expect undo_now() == Outcome { saved: :replaced }
  expect bytes_in("kept/pattern.txt") == older.bytes
  expect bytes_in("kept/pattern.txt.bak") == current.bytes
}

test "a save that finds no room for the new pattern leaves the backup for an undo" {
  Fs.max_file_size = current.size
  expect save_now("tier 2\n1 L35/R40") fails io.Error { .. }
  expect holds(current, backup: older)
  expect io.list_names("bay") == ["pattern.txt", "pattern.txt.bak"]

  expect undo_now().saved == :replaced and holds(older, backup: current)
}

type Action = saving | undoing

fn Action.run(self) -> Outcome {
  if self is :saving { save("bay", inspect_pattern("bay"), approved(newer)) } else { undo_now() }
}

test "a planner who isn't in the pattern's group is refused, and leaves nothing private" {
  copied = each(Copied.all)
  io.save("bay/pattern.txt", copied.text)
  for name in io.list_names("bay") {
    grant("bay/{name}", Access { bits: 0o64, user: 5, group: 7 })
  }

  (Fs.user, Fs.group) = (5, 5)

  expect each(Action.all).run() fails io.Error { reason: :denied, .. }
  expect holds(copied.text, backup: older) and access_to("bay/pattern.txt.bak") == (0o664, 5, 7)
  expect io.list_names("bay") == ["pattern.txt", "pattern.txt.bak"]
}

type Mishap = failed_call | power_cut

// Runs the job with the mishap at each of its steps in turn. Returns none if the job failed.
fn run_with_mishap(job: Action, mishap: Mishap) -> Outcome? {
  last_step = if mishap is :failed_call { 200 } else { 40 }
  step = each(0..=last_step)
  if mishap is :failed_call { Fs.failing_calls = [step] } else { Disk.power_loss_after = step }

  outcome = some(job.run()) catch _ { none }
  Fs.failing_calls = []
  if mishap is :power_cut { Disk.restart(each(0..10)) }

  // So no step was left out.
  if step == last_step {
    expect outcome is some(done) and done.saved != :unchanged and done.backup_problem is none
  }

  outcome
}

// The fake disk only enforces a file's modes on its owner, so this shuts them out as a colleague
// is.
fn shut_out_of_private_files() {
  for name in io.list_names("bay") {
    if details_of("bay/{name}").mode == 0o600 { file_details.chmod("bay/{name}", 0) }
  }
}

// Makes the bay one that colleagues share, with this in pattern.txt.
fn share_bay(pattern: Str) {
  io.save("bay/pattern.txt", pattern)
  file_details.chmod("bay/pattern.txt", 0o664)
  file_details.chmod("bay/pattern.txt.bak", 0o666)
  io.sync_tree("bay")
}

// The harm to avoid: nothing was saved, and yet the way back is gone, or a colleague is shut out.
test "whatever stops a save or an undo short, the backup is as it was, and a colleague can go on" {
  (job, copied) = (each(Action.all), each(Copied.all))
  share_bay(copied.text)
  _ = run_with_mishap(job, each(Mishap.all))
  if io.read_text("bay/pattern.txt") != copied.text { return }
  expect io.read_text("bay/pattern.txt.bak") == older
  expect details_of("bay/pattern.txt.bak").mode == 0o666

  shut_out_of_private_files()
  next = each(Action.all)
  _ = next.run()
  expect holds(
    if next is :saving { newer } else { older },
    backup: if copied is :whole { current } else { older },
  )
}

// The harm to avoid: an undo skips a pattern, and the gang rigs one that's two saves old.
test "however a save ended, once it has replaced the pattern an undo brings back the one before" {
  share_bay(current)
  _ = run_with_mishap(:saving, each(Mishap.all))
  if io.read_text("bay/pattern.txt") == current { return }

  // Nor does a later save that fails take that away.
  if each(false, true) {
    Fs.max_file_size = current.size
    expect save_now("tier 2\n1 L35/R40") fails io.Error { .. }
  }

  expect undo_now().saved == :replaced and holds(current, backup: newer)
}

test "what a killed save left of a new pattern.txt doesn't stop a colleague" {
  file_details.chmod("bay/pattern.txt", 0o664)
  io.save_private("bay/.pattern.txt.notes", "mine")
  io.save_private("bay/leftover", "")
  io.rename("bay/leftover", "bay/.pattern.txt.892e304fad49be8f.saving~")

  shut_out_of_private_files()
  expect save_now(newer) == :replaced
  expect io.list_names("bay") == [".pattern.txt.notes", "pattern.txt", "pattern.txt.bak"]
}

test "a save doesn't put its copies in another of the bay's files" {
  for name in ["stacks.csv", "bridge.csv"] { io.save("bay/{name}", name) }
  name = each(io.list_names("bay"))
  had = io.read_text("bay/{name}")
  copy_name: Str = each("pattern.txt.replaced", "pattern.txt.part")
  io.rename("bay/{name}", "bay/{copy_name}")
  file_details.make_symlink_below(io.Folder.open_to_edit("bay"), name, copy_name)

  expect save_now(newer) fails io.Error { reason: :link, .. }
  expect holds(current, backup: older) and io.read_text("bay/{name}") == had
}

// Which jobs need each file, if pattern.txt is whole and if it's damaged.
table NeededFile | file: Str              | if_whole: List<Action> | if_damaged: List<Action> {
  stacks         | "stacks.csv"           | [:saving, :undoing]    | [:saving, :undoing]
  bridge         | "bridge.csv"           | [:saving, :undoing]    | [:saving, :undoing]
  pattern        | "pattern.txt"          | [:saving, :undoing]    | [:saving, :undoing]
  backup         | "pattern.txt.bak"      | [:saving, :undoing]    | [:saving, :undoing]
  damaged        | "pattern.txt.damaged"  | [:undoing]             | [:saving, :undoing]
  unfinished     | "pattern.txt.part"     | [:saving, :undoing]    | [:saving, :undoing]
  replaced       | "pattern.txt.replaced" | [:saving, :undoing]    | [:saving, :undoing]
  undone         | "pattern.txt.undone"   | [:undoing]             | [:undoing]
}

table WayOut  | target: Path {
  relative    | "../bay-26/pattern.txt"
  absolute    | "/here/bay-26/pattern.txt"
  dangling    | "../bay-26/missing"
  by_folder   | "neighbor/pattern.txt"
  by_dangling | "hop"
  by_both     | "neighbor/missing"
}

// The fake disk has no limits to stop a link, just as the temporary folder has none.
//
// The harm to avoid: work in one bay changes another, or goes by another's files.
test "whichever file is linked out of the bay, a job that needs it is refused and changes nothing" {
  (needed, copied, job) = (each(NeededFile.all), each(Copied.all), each(Action.all))
  io.save("bay/stacks.csv", "stack,height\n02,1")
  io.save("bay/bridge.csv", bridge_csv)
  io.save("bay/pattern.txt", copied.text)
  io.make_folders("bay-26")
  io.save("bay-26/pattern.txt", "tier   02\n   1  L41\n")
  file_details.make_symlink("../bay-26", "bay/neighbor")
  file_details.make_symlink("../bay-26/missing", "bay/hop")
  file_details.make_symlink(each(WayOut.all).target, "bay/link")
  io.rename("bay/link", "bay/{needed.file}")
  had = copy Fs.files

  is_needed = (if copied is :whole { needed.if_whole } else { needed.if_damaged }).has(job)
  {
    _ = read_bay("bay")
    _ = job.run()
  } catch e {
    expect is_needed and Fs.files == had
    expect e is io.Error(problem) and problem.path.cut(' ').0 == "bay/{needed.file}"
    return
  }

  expect not is_needed and io.list_names("bay-26") == ["pattern.txt"]
  expect Fs.files["bay-26/pattern.txt"] == had["bay-26/pattern.txt"]
}
