// The text that the editor first opens.
import ./bay { Bay }
import ./grid { hold_mark }
import ./heights { heights_line }
import ./pattern { Cell, Lashing, Pattern, Row, Stack, Tier, cell_has_its_rods, has_same_rods }
import ./review { covers }

const instructions: Str = """
  # A cell is a dot for no rod, or the way the rod pulls (L or R) and its angle, as in L45.
  # A crossed pair is one rod each way, with no spaces, as in L45/R50. X45 means L45/R45.
  # L pulls to port and R to starboard, as seen from aft, whatever the order of the columns.
  # The line "#top" has the highest loaded tier of each stack.
  # Save and close to have the rods checked. To cancel, delete everything first.
  """

// The last line holds the grid back, since what's left of a pattern can look sound.
const damage_notice: Text = """
  # pattern.txt is damaged or cut short, so it's shown as it is, and rods may be missing.
  # To start from another, cancel, and then copy pattern.txt.bak over it or delete it.
  {hold_mark} Or else mend this grid, and then delete this line.
  """

// It has a row for tier 1, which is last, and each other row is one tier above the next.
pub spec fn runs_down(pattern: Pattern) -> Bool {
  rows = pattern.rows
  rows.size > 0
    and rows[rows.size - 1].tier == 1
    and every at in 1..rows.size { rows[at - 1].tier == rows[at].tier + 1 }
}

// Gives the pattern a cell for every container. The stow may have changed since it was saved, so
// the grid also stretches to any rod that's now outside it, for the planner to take off.
pub fn fit_to_bay(bay: Bay, saved: Pattern) -> Pattern {
  // No saved rod is dropped or moved, and none is made up.
  claim has_same_rods(result, saved)
  claim covers(result, bay) and runs_down(result)

  var stacks = bay.loads.map(load => load.stack), top_tier = max(bay.top_tier(), 1)
  lashings = saved.lashings()
  for at, lashing in lashings {
    invariant every load in bay.loads { stacks.has(load.stack) and load.height <= top_tier }
    invariant every done in lashings[..at] { stacks.has(done.stack) and done.tier <= top_tier }

    stacks.push_unique(lashing.stack)
    top_tier = max(top_tier, lashing.tier)
  }

  var fitted = Pattern(stacks) catch _ { panic("each stack was listed once") }
  for tier in reverse 1..top_tier + 1 {
    invariant fitted.stacks == stacks and fitted.rows.size == top_tier + 1 - tier
    invariant every at, row in fitted.rows {
      row.tier == top_tier - at
        and every column, cell in row.cells { cell == saved.cell_at(stacks[column], row.tier) }
    }

    row = Row { tier, cells: stacks.map(stack => saved.cell_at(stack, tier)) }
    fitted.add_row(row) catch _ { panic("each tier has one row, of the grid's width") }
  }

  prove every stack: Stack {
    every tier: Tier { fitted.cell_at(stack, tier) == saved.cell_at(stack, tier) }
  } by {
    cell_has_its_rods(saved.cell_at(stack, tier))
    prove if saved.cell_at(stack, tier) != Cell {} { stacks.has(stack) and tier <= top_tier }
    prove if tier <= top_tier { fitted.rows[top_tier - tier].tier == tier }
  }

  fitted
}

// Returns none if the text is damaged. A saved grid runs down to tier 1 and ends with a line break,
// so any other may have lost rods.
pub fn read_saved(text: Str) -> Pattern? {
  claim if result is some(pattern) {
    grid.is_grid_of(text, pattern) and runs_down(pattern) and text.ends_with("\n")
  }

  claim every saved: Pattern {
    if grid.is_grid_of(text, saved) and runs_down(saved) and text.ends_with("\n") {
      result == some(saved)
    }
  }

  reading = grid.parse(text) catch _ { return none }
  tiers = reading.pattern.rows.map(row => row.tier)
  is_whole = not tiers.is_empty()
    and tiers == List.filled_by(tiers.size, at => tiers.size - at)
    and text.ends_with("\n")
  if is_whole and reading.mistakes.is_empty() { reading.pattern } else { none }
}

fn as_damaged(saved: Str) -> Text {
  lines = saved.lines().map(line => "{line}\n")
  "{instructions}\n\n{lines.join("")}{damage_notice}\n"
}

// `saved` is the text of the saved pattern, if there is one. A damaged one is shown as it is, since
// laying it out would drop what can't be read.
pub fn worksheet(bay: Bay, saved: Str?) -> Text {
  var pattern = Pattern.empty()
  if saved is some(text) { pattern = read_saved(text) else return as_damaged(text) }
  fitted = fit_to_bay(bay, pattern)
  heights = heights_line(bay, fitted.stacks, grid.column_widths(fitted))
  "{instructions}\n\n{grid.print(fitted)}{heights}\n"
}
