// lash BAY [--resume DRAFT | --sheet | --undo]
//
// Opens a bay's lashing pattern in the user's editor until every rod in it can be rigged. Then it
// saves the pattern, and prints a count of its rods. With --sheet, it only prints the saved pattern
// for the gang. With --undo, it puts the backup back, and prints that count.
import cli
import file_changes
import io
import sockets
import system
import user
import ./approval { Approved, approve }
import ./bay { BadTable }
import ./draft { Draft, Edits, in_temp_folder, keep, stale_stamp, stamp_of, was_begun_from }
import ./gang
import ./heights { with_heights }
import ./hold { differences }
import ./messages {
  describe_save, describe_undo, print_count, report, report_bad_table, tell, with_list,
}
import ./pattern { Pattern }
import ./review { is_sound, review }
import ./saved_file { SavedFile, Unfit, approve_saved, is_whole_file_of }
import ./store
import ./worksheet { Start, worksheet }

// A pattern is written only if it was approved against the latest reading of that bay's tables.
claim before store.replace_pattern(folder, _, _, approved) {
  last store.read_bay(folder) returned bay and approved.bay == bay
}

// It replaces only the pattern that was last read.
claim before store.replace_pattern(folder, _, seen, _) {
  last store.read_pattern(folder) returned file and seen.bytes == file.bytes
}

// For a save, the tables were read after the editor last closed.
claim before store.replace_pattern(_, job, _, _) {
  if job is :save {
    after user.any_editor(_, _, _) returned _ { store.read_bay returned _ }
  }
}

// What it saves is the pattern in the text that the planner last closed, which has nothing else.
claim before store.replace_pattern(_, job, _, approved) {
  if job is :save {
    last user.any_editor returned :saved(closed)
      and is_sound(approved.bay, closed, approved.pattern)
  }
}

// And what it replaces was read just once, before the editor first opened.
claim before store.replace_pattern(_, job, _, _) {
  if job is :save { store.read_pattern.calls.size == 1 }
}

claim before user.any_editor(_, _, _) { store.read_pattern returned _ }

// Whatever the editor opens has been given the heights that were last read.
claim before user.any_editor(shown, _, _) {
  last store.read_bay returned latest
    and any with_heights(_, bay) returned refreshed { bay == latest and refreshed == shown }
}

// A sound grid is never reopened.
claim before user.any_editor(_, _, _) { not was_sound() }

// What an undo puts back is the whole pattern in that bay's backup.
claim before store.replace_pattern(folder, job, _, approved) {
  if job is :undo(backup) {
    last store.read_backup(folder) returned file
      and backup == file.bytes
      and backup is some(bytes)
      and is_whole_file_of(bytes.utf8_lossy(), approved.pattern)
  }
}

// Each of these claims what it prints.
claim never uses io.write_stdout except [run, print_sheet, undo]

claim never uses files except [
  files.read,
  store.replace_pattern,
  draft.save_draft,
  draft.stamp_draft,
  user.any_editor,
]

// The text that the planner last closed is sound, by the latest reading of the tables.
spec fn was_sound() -> Bool {
  last user.any_editor returned :saved(closed)
    and last store.read_bay returned bay
    and any typed: Pattern { is_sound(bay, closed, typed) }
}

// Edits a deck bay's lashing pattern in your editor, and checks each rod against the bridge.
data Options {
  bay: cli.File,      // the bay's folder, which has stacks.csv and bridge.csv
  resume: cli.File?,  // open this draft in place of the saved pattern
  sheet: Bool,        // print the saved pattern for the gang, and edit nothing
  undo: Bool,         // make pattern.txt.bak the saved pattern again, and print its count
}
  where not undo or (not sheet and resume is none), "--undo can't be used with --sheet or --resume",
    not sheet or resume is none, "--sheet can't be used with --resume"

Options is cli.Cli { bay as "BAY", resume as "--resume DRAFT" }

// The ways for editing to end with nothing saved.
type Stop = canceled | unmended(errors: List<Text>) | no_editor | editor_failed | overtaken

// The editor's file stays where it is if it can't be read back, as when a signal comes just then.
fn unread_file(problem: io.Error) -> Path? {
  if not problem.path.ends_with(".txt") { return none }
  file = in_temp_folder(problem.path)
  is_there = as_cleanup(() => io.exists(file)) catch _ { true }
  if is_there { file } else { none }
}

fn open_editor(text: Str, edit edits: Edits) -> Text {
  // Only a text that the planner closes can take the place of the one that they closed before.
  claim if user.any_editor never returned :saved(_) { edits.closed == old edits.closed }

  outcome = user.any_editor(text, io.temp_folder(), ".txt") catch problem {
    edits.left = unread_file(problem)
    fail problem
  }

  match outcome {
    :saved(edited) if edited.is_blank() => {
      edits.closed = none
      fail Stop.canceled
    }
    :saved(edited) => {
      edits.closed = edited
      edited
    }
    :draft_left(file, _) => {
      edits.left = file
      fail Stop.editor_failed
    }
    :failed(_) => fail Stop.editor_failed
    :no_editor => fail Stop.no_editor
  }
}

fn edit_until_approved(folder: Path, take opening: Text, edit edits: Edits) -> Approved {
  // A sound grid is accepted. A blank text cancels before it's looked at.
  claim if was_sound() { succeeds or fails Stop.canceled }
  claim if fails Stop.canceled {
    last user.any_editor returned :saved(closed) and closed.is_blank()
  }

  // However editing ends, the text that the planner last closed is at hand, to keep as a draft.
  claim if last user.any_editor returned :saved(closed) and not closed.is_blank() {
    edits.closed == some(closed)
  }

  var shown = opening
  loop {
    edited = open_editor(shown, edit edits)

    // The stow may have changed while the editor was open.
    bay = store.read_bay(folder)
    return review(bay, edited) catch marked {
      reopening = with_heights(marked.text, bay)

      // Reopening the same errors would never end, if the editor doesn't wait for the planner.
      if reopening == shown { fail Stop.unmended(marked.errors) }
      shown = reopening
      continue
    }
  }
}

// Lists what a stale draft has changed, in case its planner didn't mean to.
fn tell_stale_differences(found: [Text]) {
  if found.is_empty() { return }
  tell(with_list("the old pattern may have been newer than your draft", found))
}

fn read_start(resume: Path?, seen: SavedFile) -> Start {
  file = resume else return :saved_pattern
  text = io.read(file).utf8_lossy()
  if was_begun_from(file.display(), seen.bytes else []) { :draft(text) } else { :stale_draft(text) }
}

fn edit_and_save(options: Options, edit draft: Draft) -> Approved {
  // What's approved goes on to be saved, and a save that fails is never passed over.
  claim after edit_until_approved(_, _, _) returned approved {
    store.replace_pattern(approved: approved) called
  }

  claim if succeeds { store.replace_pattern returned _ }

  folder = options.bay.path()
  bay = store.read_bay(folder)
  seen = store.inspect_pattern(folder)
  start = read_start(options.resume?.path(), seen)
  draft.stamp = if start is :stale_draft(_) { stale_stamp } else { stamp_of(seen.bytes else []) }

  opening = with_heights(worksheet(bay, seen.state, start), bay)
  approved = edit_until_approved(folder, opening, edit draft.edits)
  saved = store.save(folder, seen, approved) catch io.Error { reason: :changed, .. } {
    fail Stop.overtaken
  }

  tell(describe_save(folder, saved))
  if start is :stale_draft(_) {
    tell_stale_differences(differences(seen.state, approved.pattern))
  }

  approved
}

fn report_stop(stop: Stop) -> u8 {
  match stop {
    :canceled => report(1, "the grid was emptied, so nothing was saved")
    :unmended(errors) =>
      report(1, with_list("the errors weren't mended, so nothing was saved", errors))
    :editor_failed =>
      report(1, "the editor didn't start or quit with an error, so nothing was saved")
    :overtaken => report(1, "someone else changed the pattern meanwhile, so yours wasn't saved")
    :no_editor => report(2, "set VISUAL or EDITOR to your editor's command")
  }
}

fn run(options: Options) -> u8 {
  claim after edit_and_save(_, _) failed { keep called }

  // The count that's printed is that of the pattern that was saved.
  claim before io.write_stdout(printed) {
    any store.replace_pattern(_, _, _, approved) returned _ {
      printed == gang.report(approved).bytes
    }
  }

  var draft = Draft {}
  approved = edit_and_save(options, edit draft) catch e {
    exit_code = match e {
      Stop(stop) => report_stop(stop)
      BadTable(bad) => report_bad_table(bad)
      io.Error(problem) => report(2, problem.unquoted())
    }

    // After a signal, files can only be written in a cleanup.
    as_cleanup(() => keep(draft))
    return exit_code
  }

  print_count(approved)
}

fn report_no_sheet(reason: Unfit) -> u8 {
  match reason {
    :new => report(2, "no pattern has been saved, so there's no sheet")
    :lost =>
      report(2, "pattern.txt is missing, so there's no sheet. To put its backup back, use --undo")
    :damaged => report(2, "pattern.txt is damaged or cut short. To mend it, leave out --sheet")
    :unriggable(errors) =>
      report(1, with_list("these rods can't be rigged, so there's no sheet", errors))
  }
}

fn print_sheet(folder: Path, bay_name: Str) -> u8 {
  // The sheet is that of the whole pattern in pattern.txt, approved against the tables as they are.
  claim before io.write_stdout(printed) {
    last store.read_bay(folder) returned bay
      and last store.read_pattern(folder) returned file
      and file.bytes is some(bytes)
      and any approve(tables, saved) returned approved {
        tables == bay
          and is_whole_file_of(bytes.utf8_lossy(), saved)
          and printed == system.raw_name_bytes(gang.sheet(bay_name, approved))
      }
  }

  claim never uses files except [files.read]
  claim never uses programs

  // A save replaces the file all at once, so reading it takes no lock.
  approved = approve_saved(store.read_bay(folder), store.inspect_pattern(folder).state) catch e {
    return match e {
      Unfit(reason) => report_no_sheet(reason)
      BadTable(bad) => report_bad_table(bad)
      io.Error(problem) => report(2, problem.unquoted())
    }
  }

  // The bay's name is printed as it was typed, even if it isn't UTF-8.
  io.write_stdout(system.raw_name_bytes(gang.sheet(bay_name, approved))) catch e {
    return report(3, "the sheet couldn't be printed: {e.unquoted()}")
  }

  0
}

// Someone else changed the pattern or the backup after this undo had read them.
data Overtaken {}

// The stow may have changed since the backup was the saved pattern, so it's approved afresh.
fn put_back_previous(folder: Path) -> Approved {
  // An undo that's refused hasn't touched pattern.txt.
  claim if not succeeds and not fails store.Unconfirmed { .. } {
    file_changes.Snapshot.replace_if_unchanged never called
  }

  bay = store.read_bay(folder)
  backup = SavedFile(store.read_backup(folder).bytes, has_backup: false)
  approved = approve_saved(bay, backup.state)

  seen = SavedFile(store.read_pattern(folder).bytes, has_backup: true)
  undone = store.put_back(folder, seen, backup, approved) catch io.Error { reason: :changed, .. } {
    fail Overtaken {}
  }

  tell(describe_undo(folder, undone))
  approved
}

fn report_no_undo(reason: Unfit) -> u8 {
  match reason {
    :new | :lost => report(2, "there's no backup, so nothing was undone")
    :damaged => report(2, "pattern.txt.bak is damaged or cut short, so nothing was undone")
    :unriggable(errors) => report(
      1,
      with_list("these rods in the backup can't be rigged, so nothing was undone", errors),
    )
  }
}

fn undo(folder: Path) -> u8 {
  // The count that's printed is that of the pattern that was put back.
  claim before io.write_stdout(printed) {
    any store.replace_pattern(_, _, _, approved) returned _ {
      printed == gang.report(approved).bytes
    }
  }

  claim if result == 0 {
    store.replace_pattern returned _ and io.write_stdout returned _
  }

  claim never uses files except [files.read, store.replace_pattern]
  claim never uses programs

  approved = put_back_previous(folder) catch e {
    return match e {
      Unfit(reason) => report_no_undo(reason)
      Overtaken(_) => report(1, "someone else changed the pattern meanwhile, so nothing was undone")
      BadTable(bad) => report_bad_table(bad)
      io.Error(problem) => report(2, problem.unquoted())
      store.Unconfirmed { problem } =>
        report(2, "the undo may not have finished ({problem.unquoted()}). It's safe to try again")
    }
  }

  print_count(approved)
}

fn main() -> u8 {
  options = cli.read<Options>("lash") catch e { return cli.report(e) }
  if options.sheet { return print_sheet(options.bay.path(), options.bay.text()) }

  // A signal makes the editing or the save fail, so that the edits are kept before it ends the run.
  // An undo that has replaced the pattern gets to finish.
  (exit_code, received) = sockets.until_signal([:int, :term, :hup], 5s, () => {
    if options.undo { undo(options.bay.path()) } else { run(options) }
  })

  if received is some(signal) { Signals.exit_with_signal(signal) }
  exit_code
}
