// What the jobs tell the user in the same words.
import io
import ./approval { Approved }
import ./bay { BadTable }
import ./gang
import ./store { Outcome }

pub fn tell(message: Str) { io.print_error("lash: {message}") }

// Says what happened, and returns the exit code.
pub fn report(exit_code: u8, message: Str) -> u8 {
  tell(message)
  exit_code
}

pub fn report_bad_table(bad: BadTable) -> u8 { report(2, "{bad.file}: {bad.problem}") }

pub fn print_count(approved: Approved) -> u8 {
  io.write_stdout(gang.report(approved)) catch e {
    return report(3, "the pattern is saved, but its count couldn't be printed: {e.unquoted()}")
  }

  0
}

pub fn with_list(message: Str, items: [Text]) -> Text { "{message}:\n  {items.join("\n  ")}" }

pub fn describe_save(folder: Path, outcome: Outcome) -> Text {
  done = "saved {store.pattern_path(folder).display()}"
  describe(folder, outcome, done, "the old pattern", aside: store.replaced_path(folder))
}

pub fn describe_undo(folder: Path, outcome: Outcome) -> Text {
  done = "put back the previous pattern"
  describe(folder, outcome, done, "the one that it replaced", aside: store.undone_path(folder))
}

// Says what was done, and where the old file went.
fn describe(folder: Path, outcome: Outcome, done: Str, old_pattern: Str, aside: Path) -> Text {
  if outcome.backup_problem is some(problem) {
    reason = "the backup couldn't be written ({problem.unquoted()})"
    return "{done}, and {old_pattern} is in {aside.display()}, since {reason}"
  }

  match outcome.saved {
    :first => done
    :replaced => "{done}, and {old_pattern} is in {store.backup_path(folder).display()}"
    :mended => "{done}, and the damaged file is in {store.damaged_path(folder).display()}"
    :unchanged => "{store.pattern_path(folder).display()} is unchanged"
  }
}
