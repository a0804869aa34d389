// Resuming a draft, when someone else may have saved a pattern since it was begun.
import codec
import sha256
import ./grid { cell_code, hold_mark, stack_name }
import ./pattern { Pattern, differing_cells }
import ./worksheet { read_saved }

// These comments outlast the errors, which are replaced each time that the grid reopens.
const difference_mark: Str = "#?"

// A draft's name ends with the stamp of the saved pattern that its planner was shown.
pub fn stamp_of(saved: [u8]) -> Text { codec.hex(sha256.sha256(saved)[..8]) }

// The draft of a stale draft is stale too. This is the stamp of no pattern.
pub const stale_stamp: Str = "stale"

// A draft that was renamed has no stamp, so it may have been begun from any pattern.
pub fn was_begun_from(draft_name: Str, saved: [u8]) -> Bool {
  draft_name.ends_with(".{stamp_of(saved)}")
}

// Describes what would be undone if this pattern took the saved one's place. That includes a rod
// that was taken off, and would come back.
pub fn differences(saved: Str?, drafted: Pattern) -> List<Text> {
  text = saved else return []
  pattern = read_saved(text) else return ["it's damaged, so its cells can't be compared"]
  differing_cells(pattern, drafted).map(((stack, tier)) => {
    theirs = cell_code(pattern.cell_at(stack, tier))
    yours = cell_code(drafted.cell_at(stack, tier))
    "stack {stack_name(stack)}, tier {tier}: {theirs} in that pattern, {yours} in yours"
  })
}

// A cell that can't be read counts as a dot, though it may be a rod once it's mended.
fn draft_differences(saved: Str?, draft: Str) -> List<Text> {
  if saved is none { return [] }
  unread = "yours has cells that can't be read, so those may differ"
  reading = grid.parse(draft) catch _ { return differences(saved, Pattern.empty()) + [unread] }
  found = differences(saved, reading.pattern)
  if reading.mistakes.is_empty() { found } else { found + [unread] }
}

fn is_warning(line: Str) -> Bool {
  line.words().first() is some(mark) and (mark == difference_mark or mark == hold_mark)
}

// Lists the differences below the draft, in place of any earlier ones. The last line is neither a
// row nor a comment, so the grid can't be approved until the planner has deleted it.
pub fn with_warning(draft: Str, saved: Str?) -> Text {
  var lines = draft.lines().filter(line => not is_warning(line)).map(line => "{line}\n")
  found = draft_differences(saved, lines.join(""))
  if not found.is_empty() {
    lines.push("{difference_mark} The saved pattern may have changed since this draft was begun:\n")
    for difference in found { lines.push("{difference_mark} {difference}\n") }
    lines.push("{hold_mark} Copy what should stay, and then delete this line to replace it.\n")
  }

  lines.join("")
}
