// What's left when a power cut or a failing disk stops a save or an undo.

with Fs, Disk, FileInfo, FileControl = disk_with_pattern()

type Mishap = failed_call | power_cut

// Runs the job with the mishap at each of its steps in turn. Returns none if the job failed.
fn run_with_mishap(job: Action, mishap: Mishap) -> Outcome? {
  last_step = if mishap is :failed_call { 200 } else { 40 }
  step = each(0..=last_step)
  if mishap is :failed_call { Fs.failing_calls = [step] } else { Disk.power_loss_after = step }

  outcome = some(job.run()) catch _ { none }
  Fs.failing_calls = []
  if mishap is :power_cut { Disk.restart(each(0..10)) }

  // So no step was left out.
  if step == last_step {
    expect outcome is some(done) and done.saved != :unchanged and done.backup_problem is none
  }

  outcome
}

// Makes the bay one that colleagues share, with this in pattern.txt.
fn share_bay(pattern: Str) {
  io.save("bay/pattern.txt", pattern)
  file_details.chmod("bay/pattern.txt", 0o664)
  file_details.chmod("bay/pattern.txt.bak", 0o666)
  io.sync_tree("bay")
}

// The fake disk only enforces a file's modes on its owner, so this shuts them out as a colleague
// is.
fn shut_out_of_private_files() {
  for name in io.list_names("bay") {
    if details_of("bay/{name}").mode == 0o600 { file_details.chmod("bay/{name}", 0) }
  }
}

test "a power cut at any point of a save loses neither the old pattern nor its backup" {
  outcome = run_with_mishap(:saving, :power_cut)
  if outcome is some(done) { expect done.saved == :replaced }

  is_saved = outcome == Outcome { saved: :replaced }
  is_set_aside = holds(newer, backup: older) and bytes_in("pattern.txt.replaced") == current.bytes
  expect holds(newer, backup: current)
    or (not is_saved and (holds(current, backup: older) or is_set_aside))
}

test "a power cut at any point leaves a damaged file in its place or in its copy" {
  damaged = current.trim_end()
  io.save("bay/pattern.txt", damaged)

  is_saved = run_with_mishap(:saving, :power_cut) is not none
  expect (holds(newer, backup: older) and io.read_text("bay/pattern.txt.damaged") == damaged)
    or (not is_saved and holds(damaged, backup: older))
}

// The harm to avoid: the pattern that's wanted back, or the one that it replaces, is in no file.
test "a power cut at any point of an undo loses neither pattern" {
  undone = run_with_mishap(:undoing, :power_cut)
  if undone is some(done) { expect done.saved == :replaced }

  is_set_aside = holds(older, backup: older) and bytes_in("pattern.txt.undone") == current.bytes
  expect holds(older, backup: current)
    or (undone != Outcome { saved: :replaced } and is_set_aside)
    or (undone is none and holds(current, backup: older))
}

test "a power cut at any point leaves no part of a private pattern for others to read" {
  copied = each(Copied.all)
  io.save(copied.path, "open to all")
  io.save_private("bay/pattern.txt", copied.text)
  was_open = [[], copy older.bytes, copy "open to all".bytes]

  _ = run_with_mishap(:saving, :power_cut)
  for name in io.list_names("bay") {
    expect details_of("bay/{name}").mode == 0o600 or was_open.has(io.read("bay/{name}"))
  }
}

test "a power cut at any point of an undo leaves no private pattern for others to read" {
  io.save_private("bay/pattern.txt", current)
  io.save_private("bay/pattern.txt.bak", older)
  if each(false, true) { io.remove("bay/pattern.txt") }

  _ = run_with_mishap(:undoing, :power_cut)
  for name in io.list_names("bay") {
    expect details_of("bay/{name}").mode == 0o600 or io.read("bay/{name}").is_empty()
  }
}

// The harm to avoid: nothing was saved, and yet the way back is gone, or a colleague is shut out.
test "whatever stops a save or an undo short, the backup is as it was, and a colleague can go on" {
  (job, copied) = (each(Action.all), each(Copied.all))
  share_bay(copied.text)
  _ = run_with_mishap(job, each(Mishap.all))
  if io.read_text("bay/pattern.txt") != copied.text { return }
  expect io.read_text("bay/pattern.txt.bak") == older
  expect details_of("bay/pattern.txt.bak").mode == 0o666

  shut_out_of_private_files()
  next = each(Action.all)
  _ = next.run()
  expect holds(
    if next is :saving { newer } else { older },
    backup: if copied is :whole { current } else { older },
  )
}

// The harm to avoid: an undo skips a pattern, and the gang rigs one that's two saves old.
test "however a save ended, once it has replaced the pattern an undo brings back the one before" {
  share_bay(current)
  _ = run_with_mishap(:saving, each(Mishap.all))
  if io.read_text("bay/pattern.txt") == current { return }

  // Nor does a later save that fails take that away.
  if each(false, true) {
    Fs.max_file_size = current.size
    expect save_now("tier 2\n1 L35/R40") fails io.Error { .. }
  }

  expect undo_now().saved == :replaced and holds(current, backup: newer)
}

test "a save that finds no room for the new pattern leaves the backup for an undo" {
  Fs.max_file_size = current.size
  expect save_now("tier 2\n1 L35/R40") fails io.Error { .. }
  expect holds(current, backup: older)
  expect io.list_names("bay") == ["pattern.txt", "pattern.txt.bak"]

  expect undo_now().saved == :replaced and holds(older, backup: current)
}

test "what a killed save left of a new pattern.txt doesn't stop a colleague" {
  file_details.chmod("bay/pattern.txt", 0o664)
  io.save_private("bay/.pattern.txt.notes", "mine")
  io.save_private("bay/leftover", "")
  io.rename("bay/leftover", "bay/.pattern.txt.892e304fad49be8f.saving~")

  shut_out_of_private_files()
  expect save_now(newer) == :replaced
  expect io.list_names("bay") == [".pattern.txt.notes", "pattern.txt", "pattern.txt.bak"]
}
