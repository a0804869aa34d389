// `lash BAY`: opens the grid in an editor until it's sound, and then saves and counts it.
import io
import user
import ../approval { Approved }
import ../bay { BadTable }
import ../draft { Draft, Edits, in_temp_folder, keep, stale_stamp, stamp_of, was_begun_from }
import ../gang
import ../heights { with_heights }
import ../hold { differences }
import ../messages { describe_save, print_count, report, report_bad_table, tell, with_list }
import ../pattern { Pattern }
import ../review { is_sound, review }
import ../saved_file { SavedFile }
import ../store
import ../worksheet { Start, worksheet }

// The name of the file that the editor opens ends with this.
const grid_extension: Literal = ".txt"

// The ways for editing to end with nothing saved.
type Stop = canceled | unmended(errors: List<Text>) | no_editor | editor_failed | overtaken

pub fn edit_pattern(folder: Path, resume: Path?) -> u8 {
  claim after edit_and_save(_, _, _) failed { keep called }

  // The count that's printed is that of the pattern that was saved.
  claim before io.write_stdout(printed) {
    any store.replace_pattern(_, _, _, approved) returned _ {
      printed == gang.report(approved).bytes
    }
  }

  var draft = Draft {}
  approved = edit_and_save(folder, resume, edit draft) catch e {
    exit_code = match e {
      Stop(stop) => report_stop(stop)
      BadTable(bad) => report_bad_table(bad)
      io.Error(problem) => report(2, problem.unquoted())
    }

    // After a signal, files can only be written in a cleanup.
    as_cleanup(() => keep(draft))
    return exit_code
  }

  print_count(approved)
}

fn edit_and_save(folder: Path, resume: Path?, edit draft: Draft) -> Approved {
  // What's approved goes on to be saved, and a save that fails is never passed over.
  claim after edit_until_approved(_, _, _) returned approved {
    store.replace_pattern(approved: approved) called
  }

  claim if succeeds { store.replace_pattern returned _ }

  bay = store.read_bay(folder)
  seen = store.inspect_pattern(folder)
  start = read_start(resume, seen)
  draft.stamp = if start is :stale_draft(_) { stale_stamp } else { stamp_of(seen.bytes else []) }

  opening = with_heights(worksheet(bay, seen.state, start), bay)
  approved = edit_until_approved(folder, opening, edit draft.edits)
  outcome = store.save(folder, seen, approved) catch io.Error { reason: :changed, .. } {
    fail Stop.overtaken
  }

  tell(describe_save(folder, outcome))
  if start is :stale_draft(_) {
    tell_stale_differences(differences(seen.state, approved.pattern))
  }

  approved
}

fn read_start(resume: Path?, seen: SavedFile) -> Start {
  file = resume else return :saved_pattern
  text = io.read(file).utf8_lossy()
  if was_begun_from(file.display(), seen.bytes else []) { :draft(text) } else { :stale_draft(text) }
}

fn edit_until_approved(folder: Path, take opening: Text, edit edits: Edits) -> Approved {
  // A sound grid is accepted. A blank text cancels before it's looked at.
  claim if was_sound() { succeeds or fails Stop.canceled }
  claim if fails Stop.canceled {
    last user.any_editor returned :saved(closed) and closed.is_blank()
  }

  // However editing ends, the text that the planner last closed is at hand, to keep as a draft.
  claim if last user.any_editor returned :saved(closed) and not closed.is_blank() {
    edits.closed == some(closed)
  }

  var shown = opening
  loop {
    edited = open_editor(shown, edit edits)

    // The stow may have changed while the editor was open.
    bay = store.read_bay(folder)
    return review(bay, edited) catch marked {
      reopening = with_heights(marked.text, bay)

      // Reopening the same errors would never end, if the editor doesn't wait for the planner.
      if reopening == shown { fail Stop.unmended(marked.errors) }
      shown = reopening
      continue
    }
  }
}

// The text that the planner last closed is sound, by the latest reading of the tables.
pub spec fn was_sound() -> Bool {
  last user.any_editor returned :saved(closed)
    and last store.read_bay returned bay
    and any typed: Pattern { is_sound(bay, closed, typed) }
}

fn open_editor(text: Str, edit edits: Edits) -> Text {
  // Only a text that the planner closes can take the place of the one that they closed before.
  claim if user.any_editor never returned :saved(_) { edits.closed == old edits.closed }

  outcome = user.any_editor(text, io.temp_folder(), grid_extension) catch problem {
    edits.left = unread_file(problem)
    fail problem
  }

  match outcome {
    :saved(edited) if edited.is_blank() => {
      edits.closed = none
      fail Stop.canceled
    }
    :saved(edited) => {
      edits.closed = edited
      edited
    }
    :draft_left(file, _) => {
      edits.left = file
      fail Stop.editor_failed
    }
    :failed(_) => fail Stop.editor_failed
    :no_editor => fail Stop.no_editor
  }
}

// The editor's file stays where it is if it can't be read back, as when a signal comes just then.
// Only the failure names that file. A failure whose path lacks the grid's extension is about
// something else, such as the temporary folder itself.
fn unread_file(problem: io.Error) -> Path? {
  if not problem.path.ends_with(grid_extension) { return none }
  file = in_temp_folder(problem.path)
  is_there = as_cleanup(() => io.exists(file)) catch _ { true }
  if is_there { file } else { none }
}

// Lists what a stale draft has changed, in case its planner didn't mean to.
fn tell_stale_differences(found: [Text]) {
  if found.is_empty() { return }
  tell(with_list("the old pattern may have been newer than your draft", found))
}

fn report_stop(stop: Stop) -> u8 {
  match stop {
    :canceled => report(1, "the grid was emptied, so nothing was saved")
    :unmended(errors) =>
      report(1, with_list("the errors weren't mended, so nothing was saved", errors))
    :editor_failed =>
      report(1, "the editor didn't start or quit with an error, so nothing was saved")
    :overtaken => report(1, "someone else changed the pattern meanwhile, so yours wasn't saved")
    :no_editor => report(2, "set VISUAL or EDITOR to your editor's command")
  }
}
