// lash BAY [--resume DRAFT | --sheet | --undo]
//
// Opens a bay's lashing pattern in the user's editor until every rod in it can be rigged. Then it
// saves the pattern, and prints a count of its rods. With --sheet, it only prints the saved pattern
// for the gang. With --undo, it puts the backup back, and prints that count.
//
// Each of those jobs is in jobs/. The claims here are the rules that hold whichever one runs.
import cli
import io
import sockets
import user
import ./draft
import ./heights { with_heights }
import ./jobs/editing { edit_pattern, was_sound }
import ./jobs/sheet { print_sheet }
import ./jobs/undo { undo_save }
import ./review { is_sound }
import ./saved_file { is_whole_file_of }
import ./store

// A pattern is written only if it was approved against the latest reading of that bay's tables.
claim before store.replace_pattern(folder, _, _, approved) {
  last store.read_bay(folder) returned bay and approved.bay == bay
}

// It replaces only the pattern that was last read.
claim before store.replace_pattern(folder, _, seen, _) {
  last store.read_pattern(folder) returned file and seen.bytes == file.bytes
}

// For a save, the tables were read after the editor last closed.
claim before store.replace_pattern(_, job, _, _) {
  if job is :save {
    after user.any_editor(_, _, _) returned _ { store.read_bay returned _ }
  }
}

// What it saves is the pattern in the text that the planner last closed, which has nothing else.
claim before store.replace_pattern(_, job, _, approved) {
  if job is :save {
    last user.any_editor returned :saved(closed)
      and is_sound(approved.bay, closed, approved.pattern)
  }
}

// And what it replaces was read just once, before the editor first opened.
claim before store.replace_pattern(_, job, _, _) {
  if job is :save { store.read_pattern.calls.size == 1 }
}

claim before user.any_editor(_, _, _) { store.read_pattern returned _ }

// Whatever the editor opens has been given the heights that were last read.
claim before user.any_editor(shown, _, _) {
  last store.read_bay returned latest
    and any with_heights(_, bay) returned refreshed { bay == latest and refreshed == shown }
}

// A sound grid is never reopened.
claim before user.any_editor(_, _, _) { not was_sound() }

// What an undo puts back is the whole pattern in that bay's backup.
claim before store.replace_pattern(folder, job, _, approved) {
  if job is :undo(backup) {
    last store.read_backup(folder) returned file
      and backup == file.bytes
      and backup is some(bytes)
      and is_whole_file_of(bytes.utf8_lossy(), approved.pattern)
  }
}

// Each of these claims what it prints.
claim never uses io.write_stdout except [edit_pattern, print_sheet, undo_save]

claim never uses files except [
  files.read,
  store.replace_pattern,
  draft.save_draft,
  draft.stamp_draft,
  user.any_editor,
]

// Edits a deck bay's lashing pattern in your editor, and checks each rod against the bridge.
data Options {
  bay: cli.File,      // the bay's folder, which has stacks.csv and bridge.csv
  resume: cli.File?,  // open this draft in place of the saved pattern
  sheet: Bool,        // print the saved pattern for the gang, and edit nothing
  undo: Bool,         // make pattern.txt.bak the saved pattern again, and print its count
}
  where not undo or (not sheet and resume is none), "--undo can't be used with --sheet or --resume",
    not sheet or resume is none, "--sheet can't be used with --resume"

Options is cli.Cli { bay as "BAY", resume as "--resume DRAFT" }

fn main() -> u8 {
  options = cli.read<Options>("lash") catch e { return cli.report(e) }
  folder = options.bay.path()
  if options.sheet { return print_sheet(folder, options.bay.text()) }

  // A signal makes the editing or the save fail, so that the edits are kept before it ends the run.
  // An undo that has replaced the pattern gets to finish.
  (exit_code, received) = sockets.until_signal([:int, :term, :hup], 5s, () => {
    if options.undo { undo_save(folder) } else { edit_pattern(folder, options.resume?.path()) }
  })

  if received is some(signal) { Signals.exit_with_signal(signal) }
  exit_code
}
