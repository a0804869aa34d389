// The text that the editor first opens.
import ./bay { Bay }
import ./grid
import ./heights { heights_line }
import ./hold { hold_damaged_file, hold_draft_for_damage, hold_for_loss, hold_stale_draft }
import ./pattern { Pattern }
import ./saved_file { State, fit_to_bay }

const instructions: Str = """
  # A cell is a dot for no rod, or the way the rod pulls (L or R) and its angle, as in L45.
  # A crossed pair is one rod each way, with no spaces, as in L45/R50. X45 means L45/R45.
  # L pulls to port and R to starboard, as seen from aft, whatever the order of the columns.
  # The line "#top" has the highest loaded tier of each stack.
  # Save and close to have the rods checked. To cancel, delete everything first.
  """

// What the planner asked to edit. A stale draft may have been begun from an older pattern.
pub type Start = saved_pattern | draft(Text) | stale_draft(Text)

// Whether a grid is held back, and by which warning, is decided here alone.
pub fn worksheet(bay: Bay, saved: State, start: Start = :saved_pattern) -> Text {
  match (saved, start) {
    (:lost, _) => hold_for_loss(worksheet(bay, :new, start))
    (_, :stale_draft(text)) => hold_stale_draft(text, saved)
    (:damaged(_), :draft(text)) => hold_draft_for_damage(text)
    (:damaged(text), :saved_pattern) => with_instructions(hold_damaged_file(text))
    (:new | :whole(_), :draft(text)) => text
    (:new, :saved_pattern) => with_instructions(laid_out(bay, Pattern.empty()))
    (:whole(pattern), :saved_pattern) => with_instructions(laid_out(bay, pattern))
  }
}

fn with_instructions(text: Str) -> Text { "{instructions}\n\n{text}" }

fn laid_out(bay: Bay, pattern: Pattern) -> Text {
  fitted = fit_to_bay(bay, pattern)
  heights = heights_line(bay, fitted.stacks, grid.column_widths(fitted))
  "{grid.print(fitted)}{heights}\n"
}
