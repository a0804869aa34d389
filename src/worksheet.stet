// The text that the editor first opens.
import ./bay { Bay }
import ./grid { hold_mark }
import ./heights { heights_line }
import ./pattern { Pattern }
import ./saved_file { State, fit_to_bay }

const instructions: Str = """
  # A cell is a dot for no rod, or the way the rod pulls (L or R) and its angle, as in L45.
  # A crossed pair is one rod each way, with no spaces, as in L45/R50. X45 means L45/R45.
  # L pulls to port and R to starboard, as seen from aft, whatever the order of the columns.
  # The line "#top" has the highest loaded tier of each stack.
  # Save and close to have the rods checked. To cancel, delete everything first.
  """

// The last line holds the grid back, since what's left of a pattern can look sound.
const damage_notice: Text = """
  # pattern.txt is damaged or cut short, so it's shown as it is, and rods may be missing.
  # To start from another, cancel, and then copy pattern.txt.bak over it or delete it.
  {hold_mark} Or else mend this grid, and then delete this line.
  """

fn as_damaged(saved: Str) -> Text {
  lines = saved.lines().map(line => "{line}\n")
  "{instructions}\n\n{lines.join("")}{damage_notice}\n"
}

fn laid_out(bay: Bay, pattern: Pattern) -> Text {
  fitted = fit_to_bay(bay, pattern)
  heights = heights_line(bay, fitted.stacks, grid.column_widths(fitted))
  "{instructions}\n\n{grid.print(fitted)}{heights}\n"
}

// A damaged pattern is shown as it is, since laying it out would drop what can't be read.
pub fn worksheet(bay: Bay, saved: State) -> Text {
  match saved {
    :new | :lost => laid_out(bay, Pattern.empty())
    :damaged(text) => as_damaged(text)
    :whole(pattern) => laid_out(bay, pattern)
  }
}
