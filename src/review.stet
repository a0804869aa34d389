// Checks a grid that the planner has edited, and marks what's wrong with it.
import printf
import ./approval { Approved, Fault, approve, can_be_rigged }
import ./bay { Bay }
import ./grid { Mistake, is_grid_of, rod_code, stack_name }
import ./pattern { Lashing, Pattern }

// An error is a comment, so the planner doesn't have to delete it.
const error_mark: Str = "#!"

// A grid to reopen, which has each of these errors under its row.
pub data Marked { text: Text, errors: List<Text> }

fn describe_load(bay: Bay, lashing: Lashing) -> Text {
  if not bay.loads.any(load => load.stack == lashing.stack) { return "this bay has no such stack" }
  height = bay.height(lashing.stack)
  if height == 0 { "the stack is empty" } else { "the stack is only loaded to tier {height}" }
}

fn describe_eyes(bay: Bay, lashing: Lashing) -> Text {
  ranges = bay.reaches
    .filter(reach => reach.stack == lashing.stack and reach.tier == lashing.tier)
    .map(reach => "eye {reach.eye} reaches {reach.min_angle} to {reach.max_angle}")

  if ranges.is_empty() { return "no eye reaches it" }
  "no eye reaches it at {lashing.rod.angle} degrees ({ranges.join(", ")})"
}

fn describe(bay: Bay, fault: Fault) -> Text {
  lashing = fault.lashing
  reason = match fault.breach {
    :above_load => describe_load(bay, lashing)
    :no_eye => describe_eyes(bay, lashing)
  }

  "stack {stack_name(lashing.stack)}, tier {lashing.tier}, {rod_code(lashing.rod)}: {reason}"
}

// Each is one line, in the words that it would have under its row.
pub fn describe_faults(bay: Bay, faults: [Fault]) -> List<Text> {
  faults.map(fault => printf.replace_control_chars(describe(bay, fault)))
}

// The grid has a column for each of the bay's stacks, and a row for each loaded tier.
pub spec fn covers(pattern: Pattern, bay: Bay) -> Bool {
  every load in bay.loads {
    pattern.stacks.has(load.stack) and every tier in 1..=load.height {
      any row in pattern.rows { row.tier == tier }
    }
  }
}

// A row or a column that was deleted by accident mustn't pass for one that has no rods.
fn describe_gaps(bay: Bay, pattern: Pattern) -> List<Text> {
  claim result.is_empty() == covers(pattern, bay)

  var gaps = List<Text>()
  for at, load in bay.loads {
    invariant gaps.is_empty() == every done in bay.loads[..at] { pattern.stacks.has(done.stack) }

    if not pattern.stacks.has(load.stack) {
      gaps.push("stack {stack_name(load.stack)} needs a column")
    }
  }

  for tier in 1..=bay.top_tier() {
    invariant gaps.is_empty()
      == ((every load in bay.loads { pattern.stacks.has(load.stack) }) and every lower in 1..tier {
        any row in pattern.rows { row.tier == lower }
      })

    if not pattern.has_tier(tier) { gaps.push("tier {tier} needs a row") }
  }

  gaps
}

fn mark(lines: [Str], mistakes: [Mistake]) -> Marked {
  // An empty text has no lines, but has the error that there's no grid.
  var errors_by_line = List.filled(max(lines.size, 1), List<Text>())
  for mistake in mistakes {
    // A message quotes the grid and the tables, and a line break in it would end the comment.
    errors_by_line[mistake.line].push(printf.replace_control_chars(mistake.message))
  }

  var marked = Marked { text: "", errors: [] }
  for at, errors in errors_by_line {
    if lines.get(at) is some(line) and not is_error(line) { marked.text.add("{line}\n") }
    for error in errors {
      marked.text.add("{error_mark} {error}\n")
      marked.errors.push(error)
    }
  }

  marked
}

fn is_error(line: Str) -> Bool { line.trim_start().starts_with(error_mark) }

// The text is a grid of this pattern, which has a cell for every container, and can be rigged.
pub spec fn is_sound(bay: Bay, text: Str, pattern: Pattern) -> Bool {
  is_grid_of(text, pattern) and covers(pattern, bay) and can_be_rigged(bay, pattern)
}

// Fails with the grid as the planner typed it, but with its errors in place of any earlier ones.
pub fn review(bay: Bay, edited: Str) -> Approved fails Marked {
  // A grid is accepted exactly when it's sound, and as the pattern that was typed.
  claim if succeeds { result.bay == bay and is_sound(bay, edited, result.pattern) }
  claim every typed: Pattern {
    if is_sound(bay, edited, typed) { succeeds and result.pattern == typed }
  }

  lines = edited.lines()
  reading = grid.parse(edited) catch mistake { fail mark(lines, [mistake]) }
  var mistakes = reading.mistakes

  // A row that couldn't be read has its own error, and isn't missing too.
  if mistakes.is_empty() {
    for message in describe_gaps(bay, reading.pattern) {
      mistakes.push(Mistake { line: reading.heading_line, message })
    }
  }

  approved = approve(bay, reading.pattern) catch rejected {
    for fault in rejected.faults {
      line = reading.tier_lines.get(fault.lashing.tier) else panic("every row has a line")
      mistakes.push(Mistake { line, message: describe(bay, fault) })
    }

    fail mark(lines, mistakes)
  }

  if not mistakes.is_empty() { fail mark(lines, mistakes) }
  approved
}
