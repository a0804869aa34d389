// A pattern.txt or its backup: whether it's new, lost, damaged or whole, and how one is laid out.
import ./approval { Approved, approve }
import ./bay { Bay }
import ./grid
import ./pattern { Cell, Pattern, Row, Stack, Tier, cell_has_its_rods, has_same_rods }
import ./review { covers, describe_faults }

pub type State =
  | new            // There's no file, and no sign that one was ever saved.
  | lost           // There's no file, but there's a backup of one.
  | damaged(Text)  // It may have lost rods.
  | whole(Pattern)

// A file as it was read. Its state is worked out here, and nowhere else.
pub type SavedFile { pub readonly bytes: List<u8>?, pub readonly state: State }
  claim (@bytes is none) == (@state is :new | :lost)
  // Any real text is this short, but the prover has to be told.
  claim if @bytes is some(bytes) { bytes.utf8_lossy().size <= Size.max_items() }
  claim every pattern: Pattern {
    (@state is :whole(found) and found == pattern)
      == (@bytes is some(bytes) and is_whole_file_of(bytes.utf8_lossy(), pattern))
  }

pub fn SavedFile.new(bytes: List<u8>?, has_backup: Bool) -> SavedFile {
  claim result.bytes == bytes
  claim (result.state is :lost) == (bytes is none and has_backup)

  SavedFile { bytes, state: state_of(bytes, has_backup) }
}

fn state_of(file: List<u8>?, has_backup: Bool) -> State {
  bytes = file else return if has_backup { :lost } else { :new }
  text = bytes.utf8_lossy()
  pattern = read_saved(text) else return :damaged(text)
  :whole(pattern)
}

// Returns none if the text is damaged. A saved grid runs down to tier 1 and ends with a line break,
// so any other may have lost rods.
fn read_saved(text: Str) -> Pattern? {
  claim if result is some(pattern) { is_whole_file_of(text, pattern) }
  claim every saved: Pattern {
    if is_whole_file_of(text, saved) { result == some(saved) }
  }

  reading = grid.parse(text) catch _ { return none }
  tiers = reading.pattern.rows.map(row => row.tier)
  is_whole = not tiers.is_empty()
    and tiers == List.filled_by(tiers.size, at => tiers.size - at)
    and text.ends_with("\n")
  if is_whole and reading.mistakes.is_empty() { reading.pattern } else { none }
}

// The ways for a file to have no pattern that the gang can rig.
pub type Unfit = new | lost | damaged | unriggable(errors: List<Text>)

// Checks a saved pattern against the stow as it is now. Unlike a planner's grid, it needs no cells
// for what has been loaded since.
pub fn approve_saved(bay: Bay, state: State) -> Approved {
  match state {
    :new => fail Unfit.new
    :lost => fail Unfit.lost
    :damaged(_) => fail Unfit.damaged
    :whole(pattern) => approve(bay, pattern) catch rejected {
      fail Unfit.unriggable(describe_faults(bay, rejected.faults))
    }
  }
}

pub spec fn is_whole_file_of(text: Str, pattern: Pattern) -> Bool {
  grid.is_grid_of(text, pattern) and runs_down(pattern) and text.ends_with("\n")
}

// It has a row for tier 1, which is last, and each other row is one tier above the next.
pub spec fn runs_down(pattern: Pattern) -> Bool {
  rows = pattern.rows
  rows.size > 0
    and rows[rows.size - 1].tier == 1
    and every at in 1..rows.size { rows[at - 1].tier == rows[at].tier + 1 }
}

// Gives the pattern a cell for every container. The stow may have changed since it was saved, so
// the grid also stretches to any rod that's now outside it, for the planner to take off.
pub fn fit_to_bay(bay: Bay, saved: Pattern) -> Pattern {
  // No saved rod is dropped or moved, and none is made up.
  claim has_same_rods(result, saved)
  claim covers(result, bay) and runs_down(result)

  var stacks = bay.loads.map(load => load.stack), top_tier = max(bay.top_tier(), 1)
  lashings = saved.lashings()
  for at, lashing in lashings {
    invariant every load in bay.loads { stacks.has(load.stack) and load.height <= top_tier }
    invariant every done in lashings[..at] { stacks.has(done.stack) and done.tier <= top_tier }

    stacks.push_unique(lashing.stack)
    top_tier = max(top_tier, lashing.tier)
  }

  var fitted = Pattern(stacks) catch _ { panic("each stack was listed once") }
  for tier in reverse 1..top_tier + 1 {
    invariant fitted.stacks == stacks and fitted.rows.size == top_tier + 1 - tier
    invariant every at, row in fitted.rows {
      row.tier == top_tier - at
        and every column, cell in row.cells { cell == saved.cell_at(stacks[column], row.tier) }
    }

    row = Row { tier, cells: stacks.map(stack => saved.cell_at(stack, tier)) }
    fitted.add_row(row) catch _ { panic("each tier has one row, of the grid's width") }
  }

  prove every stack: Stack {
    every tier: Tier { fitted.cell_at(stack, tier) == saved.cell_at(stack, tier) }
  } by {
    cell_has_its_rods(saved.cell_at(stack, tier))
    prove if saved.cell_at(stack, tier) != Cell {} { stacks.has(stack) and tier <= top_tier }
    prove if tier <= top_tier { fitted.rows[top_tier - tier].tier == tier }
  }

  fitted
}
