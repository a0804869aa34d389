// The text that the editor first opens.
import ./bay { Bay }
import ./grid
import ./pattern { Lashing, Pattern, Row, Stack, Tier }
import ./review { covers }

const instructions: Str = """
  # A cell is a dot for no rod, or the way the rod pulls (L or R) and its angle, as in L45.
  # The line "#top" has the highest loaded tier of each stack.
  # Save and close to have the rods checked. To cancel, delete everything first.
  """

// Gives the pattern a cell for every container. The stow may have changed since it was saved, so
// the grid also stretches to any rod that's now outside it, for the planner to take off.
fn fit_to_bay(bay: Bay, saved: Pattern) -> Pattern {
  // No saved rod is dropped or moved, and none is made up.
  claim every stack: Stack {
    every tier: Tier { result.rod_at(stack, tier) == saved.rod_at(stack, tier) }
  }

  claim covers(result, bay)

  var stacks = bay.loads.map(load => load.stack), top_tier = max(bay.top_tier(), 1)
  lashings = saved.lashings()
  for at, lashing in lashings {
    invariant every load in bay.loads { stacks.has(load.stack) and load.height <= top_tier }
    invariant every done in lashings[..at] { stacks.has(done.stack) and done.tier <= top_tier }

    stacks.push_unique(lashing.stack)
    top_tier = max(top_tier, lashing.tier)
  }

  var fitted = Pattern(stacks) catch _ { panic("each stack was listed once") }
  for tier in reverse 1..top_tier + 1 {
    invariant fitted.stacks == stacks and fitted.rows.size == top_tier + 1 - tier
    invariant every at, row in fitted.rows {
      row.tier == top_tier - at
        and every column, cell in row.cells { cell == saved.rod_at(stacks[column], row.tier) }
    }

    row = Row { tier, cells: stacks.map(stack => saved.rod_at(stack, tier)) }
    fitted.add_row(row) catch _ { panic("each tier has one row, of the grid's width") }
  }

  prove every stack: Stack {
    every tier: Tier { fitted.rod_at(stack, tier) == saved.rod_at(stack, tier) }
  } by {
    prove if tier <= top_tier { fitted.rows[top_tier - tier].tier == tier }
  }

  fitted
}

// Returns none if the text is damaged. A blank one has no rods.
pub fn read_saved(text: Str) -> Pattern? {
  claim if result is some(pattern) { text.is_blank() or grid.is_grid_of(text, pattern) }

  if text.is_blank() { return Pattern.empty() }
  reading = grid.parse(text) catch _ { return none }
  if reading.mistakes.is_empty() { reading.pattern } else { none }
}

// `saved` is the text of the saved pattern, which is empty if there's none. A damaged one is shown
// as it is, since laying it out would drop what can't be read.
pub fn worksheet(bay: Bay, saved: Str) -> Text {
  pattern = read_saved(saved) else return "{instructions}\n\n{saved.trim_prefix("\u{feff}")}"
  fitted = fit_to_bay(bay, pattern)
  heights = grid.print_line("#top", fitted.stacks.map(stack => "{bay.height(stack)}"))
  "{instructions}\n\n{grid.print(fitted)}{heights}\n"
}
