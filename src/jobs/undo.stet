// `lash BAY --undo`: makes the backup the saved pattern again, and counts it.
import file_changes
import io
import ../approval { Approved }
import ../bay { BadTable }
import ../gang
import ../messages { describe_undo, print_count, report, report_bad_table, tell, with_list }
import ../saved_file { SavedFile, Unfit, approve_saved }
import ../store

// Someone else changed the pattern or the backup after this undo had read them.
data Overtaken {}

pub fn undo_save(folder: Path) -> u8 {
  // The count that's printed is that of the pattern that was put back.
  claim before io.write_stdout(printed) {
    any store.replace_pattern(_, _, _, approved) returned _ {
      printed == gang.report(approved).bytes
    }
  }

  claim if result == 0 {
    store.replace_pattern returned _ and io.write_stdout returned _
  }

  claim never uses files except [files.read, store.replace_pattern]
  claim never uses programs

  approved = put_back_previous(folder) catch e {
    return match e {
      Unfit(reason) => report_no_undo(reason)
      Overtaken(_) => report(1, "someone else changed the pattern meanwhile, so nothing was undone")
      BadTable(bad) => report_bad_table(bad)
      io.Error(problem) => report(2, problem.unquoted())
      store.Unconfirmed { problem } =>
        report(2, "the undo may not have finished ({problem.unquoted()}). It's safe to try again")
    }
  }

  print_count(approved)
}

// The stow may have changed since the backup was the saved pattern, so it's approved afresh.
fn put_back_previous(folder: Path) -> Approved {
  // An undo that's refused hasn't touched pattern.txt.
  claim if not succeeds and not fails store.Unconfirmed { .. } {
    file_changes.Snapshot.replace_if_unchanged never called
  }

  bay = store.read_bay(folder)
  backup = SavedFile(store.read_backup(folder).bytes, has_backup: false)
  approved = approve_saved(bay, backup.state)

  seen = SavedFile(store.read_pattern(folder).bytes, has_backup: true)
  undone = store.put_back(folder, seen, backup, approved) catch io.Error { reason: :changed, .. } {
    fail Overtaken {}
  }

  tell(describe_undo(folder, undone))
  approved
}

fn report_no_undo(reason: Unfit) -> u8 {
  match reason {
    :new | :lost => report(2, "there's no backup, so nothing was undone")
    :damaged => report(2, "pattern.txt.bak is damaged or cut short, so nothing was undone")
    :unriggable(errors) => report(
      1,
      with_list("these rods in the backup can't be rigged, so nothing was undone", errors),
    )
  }
}
