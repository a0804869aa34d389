import ./pattern { Cell, Row, Stack, Tier }
import ./samples { bridge_csv, pattern_of, sample_bay, state_of }

fn below_instructions(bay: Bay, saved: State) -> Text {
  worksheet(bay, saved).strip_prefix("{instructions}\n\n") else panic("the instructions come first")
}

test "a new grid has a dot for every cell up to the highest load" {
  expect below_instructions(sample_bay(), :new) == """
    tier   02   01
       3    .    .
       2    .    .
       1    .    .
    #top    3    1

    """
}

test "an empty bay still has a row" {
  expect below_instructions(Bay.parse("stack,height\n4,0", bridge_csv), :new)
    == "tier   04\n   1    .\n#top    0\n"
}

test "a saved pattern follows the stow, but keeps the rods that are now outside it" {
  saved = "tier 8 7 1\n5 . . .\n4 . . L60\n3 . . .\n2 . . .\n1 . R30 L45\n"
  expect below_instructions(sample_bay(), state_of(saved)) == """
    tier   02   01   07
       4    .  L60    .
       3    .    .    .
       2    .    .    .
       1    .  L45  R30
    #top    3    1    0

    """
}

test "a damaged pattern is shown as it is" {
  damaged = each(
    "tier 2 1\n1 L30 L3O\n",
    "1 L30 L30\n",
    "tier 2 1\n2 L55 .\n",
    "",
    "tier 2\n1 L30/L45\n",
    "tier 2\n1 L30/\n",
    "tier 2\n3 .\n1 L30\n",
    "tier 2\n1 L30\n2 .\n",
    "tier 2\n2 .\n3 .\n1 L30\n",
  )

  shown = """
    {damaged}# pattern.txt is damaged or cut short, so it's shown as it is, and rods may be missing.
    # To start from another, cancel, and then copy pattern.txt.bak over it or delete it.
    ?? Or else mend this grid, and then delete this line.

    """

  expect below_instructions(sample_bay(), state_of(damaged)) == shown
  expect below_instructions(sample_bay(), state_of("\u{feff}{damaged}")) == shown
}

test "the worksheet reads back with exactly the saved rods" (
  stacks: List<Stack>,
  filled: List<(Tier, u8, Cell)>,
) {
  var saved = Pattern(Set.of(stacks).keys())
  top_tier = filled.map(row => row.0).max() else 1
  for tier in reverse 1..top_tier + 1 {
    (_, column, cell) = filled.first_where(row => row.0 == tier) else (tier, 0, Cell {})
    cells = List.filled_by(saved.stacks.size, at => if at == column { cell } else { Cell {} })
    saved.add_row(Row { tier, cells })
  }

  shown = pattern_of(worksheet(sample_bay(), state_of(grid.print(saved))))
  expect Set.of(shown.lashings()) == Set.of(saved.lashings())
}

test "the grid says which way a rod pulls, and a rod keeps its letter when the columns turn round" {
  bay = Bay.parse("stack,height\n01,1\n02,1", bridge_csv)
  shown = worksheet(bay, state_of("tier 2 1\n1 L30 R45\n"))
  expect shown.contains("\n# L pulls to port and R to starboard, as seen from aft")
  expect shown.contains("tier   01   02\n   1  R45  L30\n")
}

test "the grid says how to write a pair" {
  shown = worksheet(sample_bay(), each(State.new, state_of("damaged")))
  expect shown.contains("as in L45/R50. X45 means L45/R45.\n")
}
