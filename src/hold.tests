import ./pattern { Cell }
import ./samples { pattern_of, state_of }

const saved: Str = "tier 2 1\n2 L70 .\n1 . R45\n"

test "rods that were added, changed or taken off all differ, wherever their columns are" {
  expect differences(state_of(saved), pattern_of("tier 1 2\n1 . L30\n2 . R55")) == [
    "stack 02, tier 2: L70 in that pattern, R55 in yours",
    "stack 01, tier 1: R45 in that pattern, . in yours",
    "stack 02, tier 1: . in that pattern, L30 in yours",
  ]

  between = List.filled_by(97, at => "{98 - at} . .\n").join("")
  expect differences(state_of("tier 0 99\n99 L1 L2\n{between}1 L3 L4\n"), pattern_of("tier")).size
    == 4
}

test "half a pair is a difference, and another spelling isn't" {
  pairs = "tier 1 2 3 4\n1 L45/R45 r50/l40 X30 L30\n"
  expect differences(state_of(pairs), pattern_of("tier 1 2 3 4\n1 x45 L40/R50 R30/L30 L30")) == []
  expect differences(state_of(pairs), pattern_of("tier 1 2 3 4\n1 L45 L50/R40 X30 R30/L30")) == [
    "stack 01, tier 1: X45 in that pattern, L45 in yours",
    "stack 02, tier 1: L40/R50 in that pattern, L50/R40 in yours",
    "stack 04, tier 1: L30 in that pattern, X30 in yours",
  ]
}

test "there's no warning if nothing would be undone" {
  draft = "tier 1 2 7\n1 r45 . .\n2 . L70 .\n"
  expect hold_stale_draft(draft, each(state_of(saved), :new, :lost)) == draft
}

test "a warning goes below the draft, in place of an earlier one" {
  draft = "# mine\ntier 2 1\n2 R55 .\n1 . R45"
  warned = hold_stale_draft(draft, state_of(saved))
  expect warned == """
    {draft}
    #? The saved pattern may have changed since this draft was begun:
    #? stack 02, tier 2: L70 in that pattern, R55 in yours
    ?? Copy what should stay, and then delete this line to replace it.

    """

  expect hold_stale_draft(warned, state_of(saved)) == warned
  expect hold_stale_draft(warned, state_of("{draft}\n")) == "{draft}\n"
}

test "damage on either side doesn't hide the saved rods" {
  expect hold_stale_draft(saved, state_of(each("tier 2 1\n2 L7O .\n", "")))
    .contains("#? it's damaged")
  expect hold_stale_draft(each("tier 2 1\n2 L70\n", "2 L70 .\n"), state_of(saved))
    .contains("L70 in that pattern")
}

test "a typo in a draft doesn't hide that it would bring back a rod" {
  expect hold_stale_draft("tier 2 1\n2 L70 R55x\n1 . R45\n", state_of(saved)).contains("\n?? ")
}

type Place = Int where 0 <= it <= 3

fn grid_of(codes: [Text]) -> Text {
  "tier 2 1\n2 {codes[0]} {codes[1]}\n1 {codes[2]} {codes[3]}\n"
}

// The harm to avoid: a draft undoes a newer pattern, and its planner was never asked.
test "a draft that differs is held back, even where a typo hides the difference" (
  cells: [Cell; 4],
  changed: Place,
  drafted: Cell,
  mistyped: Place,
) {
  if drafted == cells[changed] { return }
  theirs = cells.map(cell_code)
  var mine = copy theirs
  mine[changed] = cell_code(drafted)
  mine[mistyped].add(each("", "x", " .", "\n", "/", "/L45"))

  expect hold_stale_draft(grid_of(mine), state_of(grid_of(theirs))).contains("\n?? ")
}

test "a planner's own comment is kept, even if it looks like a warning" {
  draft = "{each("#?ask the mate", "#?? sure", "# ?? sure", "# #? sure")}\n{saved}"
  expect hold_stale_draft(draft, state_of(saved)) == draft
}
