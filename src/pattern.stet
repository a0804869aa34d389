// A bay's lashing pattern: which rods, if any, hold each container.

// Stacks and tiers have two digits, as they do in a stowage position (ISO 9711).
pub type Stack = Int where 0 <= it <= 99, "must be from 0 to 99"
pub type Tier = Int where 1 <= it <= 99, "must be from 1 to 99"

// Whole degrees up from the horizontal.
pub type Angle = Int where 0 <= it <= 90, "must be from 0 to 90 degrees"

// The way that a rod pulls, as in a bay plan seen from aft: left is to port, and right to
// starboard.
pub type Direction = left | right

pub data Rod { direction: Direction, angle: Angle }

// A container's rods: the angle of the one that pulls each way, if it has one.
pub data Cell { left: Angle? = none, right: Angle? = none }

pub spec fn Cell.has(self, rod: Rod) -> Bool {
  (if rod.direction is :left { @left } else { @right }) == some(rod.angle)
}

// A tier's cells, with one for each of the pattern's stacks.
pub data Row { tier: Tier, cells: List<Cell> }

// A rod, and the container that it holds.
pub data Lashing { stack: Stack, tier: Tier, rod: Rod }

// No stack has two columns, no tier has two rows, and a cell has room for one rod each way.
// That's what keeps a second rod off a corner casting.
pub type Pattern { pub readonly stacks: List<Stack>, pub readonly rows: List<Row> }
  claim every j in 0..@stacks.size {
    every i in 0..j { @stacks[i] != @stacks[j] }
  }
  claim every j in 0..@rows.size {
    every i in 0..j { @rows[i].tier != @rows[j].tier }
  }
  claim every row in @rows { row.cells.size == @stacks.size }

pub data RepeatedStack { stack: Stack }
pub type BadRow = repeated_tier | wrong_width

// Returns a pattern that has these columns, and no rows yet.
pub fn Pattern.new(stacks: [Stack]) -> Pattern {
  claim succeeds == every j in 0..stacks.size {
    every i in 0..j { stacks[i] != stacks[j] }
  }

  claim if succeeds { result.stacks == stacks and result.rows.is_empty() }

  for column, stack in stacks {
    if stacks[..column].has(stack) { fail RepeatedStack { stack } }
  }

  Pattern { stacks: copy stacks, rows: [] }
}

pub fn Pattern.empty() -> Pattern { Pattern { stacks: [], rows: [] } }

pub fn Pattern.has_tier(self, tier: Tier) -> Bool { @rows.any(row => row.tier == tier) }

// Adds a row below the others.
pub fn Pattern.add_row(edit self, take row: Row) {
  claim succeeds
    == (not (old self).has_tier((old row).tier) and (old row).cells.size == @stacks.size)
  claim @stacks == old @stacks
  claim @rows == if succeeds { old @rows + [old row] } else { old @rows }

  if @has_tier(row.tier) { fail BadRow.repeated_tier }
  if row.cells.size != @stacks.size { fail BadRow.wrong_width }
  @rows.push(row)
}

// A cell that the pattern doesn't have is empty.
pub fn Pattern.cell_at(self, stack: Stack, tier: Tier) -> Cell {
  claim every row in @rows {
    every column, cell in row.cells {
      if row.tier == tier and @stacks[column] == stack { result == cell }
    }
  }

  claim if result != Cell {} { @stacks.has(stack) and @has_tier(tier) }

  row = @rows.first_where(row => row.tier == tier) else return Cell {}
  column = @stacks.find(stack) else return Cell {}
  row.cells[column]
}

// Lists the rods in the order that they're read in the grid, with the left one of a pair first.
pub fn Pattern.lashings(self) -> List<Lashing> {
  // The list has every rod in the pattern, and nothing else.
  claim every row in @rows {
    every column, cell in row.cells {
      every rod: Rod {
        if cell.has(rod) {
          result.has(Lashing { stack: @stacks[column], tier: row.tier, rod })
        }
      }
    }
  }

  claim every lashing in result {
    any row in @rows {
      any column, cell in row.cells {
        row.tier == lashing.tier and @stacks[column] == lashing.stack and cell.has(lashing.rod)
      }
    }
  }

  claim has_one_rod_each_way(result)

  var lashings = List<Lashing>()
  for at, row in @rows {
    invariant every lashing in lashings {
      every later in at..@rows.size { lashing.tier != @rows[later].tier }
    }

    for column, cell in row.cells {
      (stack, tier) = (@stacks[column], row.tier)
      if cell.left is some(angle) {
        lashings.push(Lashing { stack, tier, rod: Rod { direction: :left, angle } })
      }

      if cell.right is some(angle) {
        lashings.push(Lashing { stack, tier, rod: Rod { direction: :right, angle } })
      }
    }
  }

  lashings
}

// A cell that isn't empty has a rod to show for it.
pub proof fn cell_has_its_rods(cell: Cell) {
  claim if cell.left is some(angle) { cell.has(Rod { direction: :left, angle }) }
  claim if cell.right is some(angle) { cell.has(Rod { direction: :right, angle }) }
}

// Every container has the same rods in both, however their grids are laid out.
pub spec fn has_same_rods(first: Pattern, second: Pattern) -> Bool {
  every stack: Stack {
    every tier: Tier { first.cell_at(stack, tier) == second.cell_at(stack, tier) }
  }
}

// No two rods pull the same container the same way, so no corner casting gets two that do.
pub spec fn has_one_rod_each_way(lashings: [Lashing]) -> Bool {
  every j in 0..lashings.size {
    every i in 0..j {
      lashings[i].stack != lashings[j].stack
        or lashings[i].tier != lashings[j].tier
        or lashings[i].rod.direction != lashings[j].rod.direction
    }
  }
}

pub spec fn differs(first: Pattern, second: Pattern, stack: Stack, tier: Tier) -> Bool {
  opaque
  first.cell_at(stack, tier) != second.cell_at(stack, tier)
}

pub fn differing_cells(first: Pattern, second: Pattern) -> List<(Stack, Tier)> {
  claim every cell: (Stack, Tier) { result.has(cell) == differs(first, second, cell.0, cell.1) }

  var cells = List<(Stack, Tier)>()
  for tier in reverse 1..100 {
    for stack in 0..100 {
      invariant every cell: (Stack, Tier) {
        is_done = cell.1 > tier or (cell.1 == tier and cell.0 < stack)
        cells.has(cell) == (is_done and differs(first, second, cell.0, cell.1))
      }

      if first.cell_at(stack, tier) != second.cell_at(stack, tier) { cells.push((stack, tier)) }
    }
  }

  cells
}

pub fn is_same(first: Pattern, second: Pattern) -> Bool {
  claim result == has_same_rods(first, second)

  differing_cells(first, second).is_empty()
}
