// What several subjects' scenes look at or expect.
import sim
import server/scenarios { read_file }

pub const sheet_columns: Str = "stack  tier      pulls  angle   length"
pub const put_back_news: Str = "lash: put back the previous pattern"

pub fn too_short(line: Int) -> Text {
  "lash: bridge.csv: length_mm: must be at least 1000, on line {line}\n"
}

pub fn holds(pattern: Str?, backup: Str?) -> Bool {
  read_file("bay/pattern.txt") == pattern and read_file("bay/pattern.txt.bak") == backup
}

// Each draft that the planner is told of.
pub fn draft_paths(stderr: Str) -> List<Text> {
  stderr.lines().filter_map(line => line.cut_text("add --resume ").1).map(path => copy path)
}

pub fn draft_texts(stderr: Str) -> List<Text?> { draft_paths(stderr).map(path => read_file(path)) }

// These are more file operations than each job makes.
pub const save_operations = 140
pub const undo_operations = 200

// Pauses `first` at each of its file operations in turn, for up to `pause`, and runs `second` then.
// The second result is none in the runs where `first` has ended by that time.
pub fn pause_at_each_operation<A, B>(
  operations: Int,
  pause: Duration,
  first: concurrent fn() -> A,
  second: concurrent fn() -> B,
) -> (A, B?) {
  operation = each(1..=operations)
  results = sim.pause_at_file_operation(operation, pause, first, _ => second())

  // So no operation was left out.
  if operation == 1 { expect results.1 is not none }
  if operation == operations { expect results.1 is none }
  results
}
