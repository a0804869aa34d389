// The warnings that hold a grid back, when saving it could undo someone's work. Each ends with a
// line that's neither a row nor a comment, so the grid can't be approved until the planner has
// deleted it. `worksheet` chooses among them.
import ./grid { cell_code, hold_mark, stack_name }
import ./pattern { Pattern, differing_cells }
import ./saved_file { State }

// These comments outlast the errors, which are replaced each time that the grid reopens.
const warning_mark: Str = "#?"

// Shows a damaged pattern.txt as it is, since laying it out would drop what can't be read. What's
// left of a pattern can look sound.
pub fn hold_damaged_file(damaged: Str) -> Text {
  notice = """
    # pattern.txt is damaged or cut short, so it's shown as it is, and rods may be missing.
    # To start from another, cancel, and then copy pattern.txt.bak over it or delete it.
    {hold_mark} Or else mend this grid, and then delete this line.
    """

  "{damaged.lines().map(line => "{line}\n").join("")}{notice}\n"
}

pub fn hold_draft_for_damage(draft: Str) -> Text {
  held_back(
    draft,
    ["pattern.txt is damaged or cut short, and this draft may lack some of its rods."],
    "Check this grid, and then delete this line to replace it.",
  )
}

pub fn hold_for_loss(text: Str) -> Text {
  held_back(
    text,
    ["pattern.txt is missing. To put its backup back, cancel, and then use --undo."],
    "Or else delete this line, to save this grid in its place.",
  )
}

// Holds a stale draft back if it differs from the saved pattern, and lists how.
pub fn hold_stale_draft(draft: Str, saved: State) -> Text {
  bare = without_warning(draft)
  found = draft_differences(saved, bare)
  if found.is_empty() { return bare }
  held_back(
    bare,
    ["The saved pattern may have changed since this draft was begun:"] + found,
    "Copy what should stay, and then delete this line to replace it.",
  )
}

// Puts a warning below the grid, in place of any earlier one.
fn held_back(text: Str, comments: [Text], request: Str) -> Text {
  warning = comments.map(comment => "{warning_mark} {comment}\n").join("")
  "{without_warning(text)}{warning}{hold_mark} {request}\n"
}

fn without_warning(text: Str) -> Text {
  text.lines().filter(line => not is_warning(line)).map(line => "{line}\n").join("")
}

fn is_warning(line: Str) -> Bool {
  line.words().first() is some(mark) and (mark == warning_mark or mark == hold_mark)
}

// A cell that can't be read counts as a dot, though it may be a rod once it's mended.
fn draft_differences(saved: State, draft: Str) -> List<Text> {
  if saved is :new | :lost { return [] }
  unread = "yours has cells that can't be read, so those may differ"
  reading = grid.parse(draft) catch _ { return differences(saved, Pattern.empty()) + [unread] }
  found = differences(saved, reading.pattern)
  if reading.mistakes.is_empty() { found } else { found + [unread] }
}

// Describes what would be undone if this pattern took the saved one's place. That includes a rod
// that was taken off, and would come back.
pub fn differences(saved: State, drafted: Pattern) -> List<Text> {
  match saved {
    :new | :lost => []
    :damaged(_) => ["it's damaged, so its cells can't be compared"]
    :whole(pattern) => differing_cells(pattern, drafted).map(((stack, tier)) => {
      theirs = cell_code(pattern.cell_at(stack, tier))
      yours = cell_code(drafted.cell_at(stack, tier))
      "stack {stack_name(stack)}, tier {tier}: {theirs} in that pattern, {yours} in yours"
    })
  }
}
