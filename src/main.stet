// lash BAY
//
// Opens a bay's lashing pattern in the user's editor until every rod in it can be rigged. Then it
// saves the pattern, and prints a count of its rods.
import cli
import io
import user
import ./approval { Approved }
import ./bay { BadTable }
import ./gang
import ./review { review }
import ./store
import ./worksheet { worksheet }

// A pattern is saved only if it was approved against the latest reading of that bay's tables.
claim before store.save(folder, _, approved) {
  last store.read_bay(folder) returned bay and approved.bay == bay
}

claim never uses files except [files.read, store.save, user.any_editor]

// Edits a deck bay's lashing pattern in your editor, and checks each rod against the bridge.
data Options {
  bay: cli.File,  // the bay's folder, which has stacks.csv and bridge.csv
}

Options is cli.Cli { bay as "BAY" }

// The ways for editing to end without a pattern to save.
type Stop = canceled | unmended(errors: List<Text>) | no_editor | editor_failed

fn open_editor(text: Str) -> Text {
  match user.any_editor(text, io.temp_folder(), ".txt") {
    :saved(edited) => if edited.is_blank() { fail Stop.canceled } else { edited }
    :no_editor => fail Stop.no_editor
    :failed(_) | :draft_left(_, _) => fail Stop.editor_failed
  }
}

fn edit_until_approved(folder: Path, take opening: Text) -> Approved {
  var shown = opening
  loop {
    edited = open_editor(shown)

    // The stow may have changed while the editor was open.
    bay = store.read_bay(folder)
    return review(bay, edited) catch marked {
      // Reopening the same errors would never end, if the editor doesn't wait for the planner.
      if marked.text == shown { fail Stop.unmended(marked.errors) }
      shown = marked.text
      continue
    }
  }
}

fn describe_save(folder: Path, saved: store.Saved) -> Text {
  pattern = store.pattern_path(folder).display()
  match saved {
    :first => "saved {pattern}"
    :replaced => "saved {pattern}, and the old pattern is in {store.backup_path(folder).display()}"
    :unchanged => "{pattern} is unchanged"
  }
}

fn tell(message: Str) { io.print_error("lash: {message}") }

fn edit_and_save(folder: Path) -> Approved {
  bay = store.read_bay(folder)
  seen = store.read_pattern(folder)
  approved = edit_until_approved(folder, worksheet(bay, (seen.bytes else []).utf8_lossy()))
  tell(describe_save(folder, store.save(folder, seen, approved)))
  approved
}

// Says what happened, and returns the exit code.
fn report(exit_code: u8, message: Str) -> u8 {
  tell(message)
  exit_code
}

fn report_stop(stop: Stop) -> u8 {
  match stop {
    :canceled => report(1, "the grid was emptied, so nothing was saved")
    :unmended(errors) =>
      report(1, "the errors weren't mended, so nothing was saved:\n  {errors.join("\n  ")}")
    :editor_failed =>
      report(1, "the editor didn't start or quit with an error, so nothing was saved")
    :no_editor => report(2, "set VISUAL or EDITOR to your editor's command")
  }
}

fn main() -> u8 {
  options = cli.read<Options>("lash") catch e { return cli.report(e) }
  approved = edit_and_save(options.bay.path()) catch e {
    return match e {
      Stop(stop) => report_stop(stop)
      BadTable(bad) => report(2, "{bad.file}: {bad.problem}")
      io.Error(problem) => report(2, problem.unquoted())
    }
  }

  io.write_stdout(gang.report(approved)) catch e {
    return report(3, "the pattern is saved, but its count couldn't be printed: {e.unquoted()}")
  }

  0
}
