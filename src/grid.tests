const sample: Str = """
  tier   02   00   11
    10    .    .  R90
     1   L0  R35    .

  """

fn mistakes_in(text: Str) -> List<Text> {
  found = parse(text).mistakes catch mistake { [mistake] }
  found.map(mistake => "{mistake.line}: {mistake.message}")
}

test "a grid is read by stack and tier, and printed in columns" {
  reading = parse(sample)
  expect reading.mistakes == []
  expect reading.pattern.cell_at(11, 10) == Cell { right: 90 }
  expect reading.pattern.cell_at(2, 1) == Cell { left: 0 }
  expect reading.pattern.lashings().size == 3
  expect print(reading.pattern) == sample
}

test "each column is as wide as its widest cell, and at least 4" {
  expect print(parse("tier 1 2 3 4\n2 r50/l45 L45/R45 L1/R2 .\n1 L5/R10 . X9 .").pattern) == """
    tier      01   02    03   04
       2 L45/R50  X45 L1/R2    .
       1  L5/R10    .    X9    .

    """
}

test "comments, spacing, case and Windows text make no difference" {
  reading =
    parse("\u{feff}# bay 22\r\n\r\ntier\t2 0 11\r\n  #9 L1 . .\r\n10 . . r90 \r\n01 l00 R35 .")
  expect reading.mistakes == []
  expect print(reading.pattern) == sample
  expect reading.heading_line == 2
  expect reading.tier_lines == Map.of_pairs([(10, 4), (1, 5)])
}

test "a printed grid reads back as the same pattern" (stacks: List<Stack>, rows: List<Row>) {
  var pattern = Pattern(Set.of(stacks).keys())
  for row in rows {
    if pattern.has_tier(row.tier) { continue }
    var cells = copy row.cells.first_items(pattern.stacks.size)
    cells.grow_to(pattern.stacks.size, Cell {})
    pattern.add_row(Row { tier: row.tier, cells })
  }

  reading = parse(print(pattern))
  expect reading.mistakes == []
  expect reading.pattern == pattern
}

test "a pair is read in either order and either case, and printed one way" {
  expect parse_cell(each("L45/R50", "R50/L45", "l45/R50", "r050/l45"))
    == Cell { left: 45, right: 50 }
  expect parse_cell(each("X45", "x45", "L45/R45", "r45/l45")) == Cell { left: 45, right: 45 }
  expect cell_code(Cell { left: 50, right: 5 }) == "L50/R5"
  expect cell_code(Cell { left: 45, right: 45 }) == "X45"
}

test "a cell holds a dot, one rod or a pair" {
  rods = ["L", "45", "Y45", "L91", "L-5", "L+5", "L4.5", "..", "L30L45", "L30+L45", "é5", "Lé"]
  crosses = ["X", "X91", "X45/R50", "L45/X50", "X45/X45"]
  pairs = ["/", "L45/", "/R45", "L45/.", "./.", "L45R45", "L45//R45", "L45/R91", "L45/L91"]
  code = each(rods[..] + crosses[..] + pairs[..] + ["L45/R45/L50", "L45/L50/R45", "L45/R45/"])
  expect mistakes_in("tier 1 2\n1 . {code}") == [
    "1: stack 02: \"{code}\" should be a dot or one rod, from L0 to L90 or R0 to R90, or a pair such as L45/R50 or X45",
  ]
}

test "two rods can't pull the same way" {
  code = each("L45/L50", "L45/L45", "R50/R45", "r45/R45")
  expect mistakes_in("tier 4\n2 {code}")
    == ["1: stack 04, tier 2, {code.upper_ascii()}: two rods pull the same way"]
}

test "every bad row is reported" {
  expect mistakes_in("tier 1 2\n0 . .\n3 .\n2 L30 L45 .\n1 L30 .\n1 L45 .\n100 . .") == [
    "1: \"0\" isn't a tier's number",
    "2: expected 2 cells, one for each stack, but found 1",
    "3: expected 2 cells, one for each stack, but found 3",
    "5: tier 1 already has a row, and its castings can't take more rods",
    "6: \"100\" isn't a tier's number",
  ]
}

test "a bad heading is reported" {
  expect mistakes_in("# nothing\n") == ["0: there's no grid"]
  expect mistakes_in("\n1 L30")
    == ["1: the grid has to begin with \"tier\" and the stacks' numbers"]
  expect mistakes_in("tier 1 100") == ["0: \"100\" isn't a stack's number"]
  expect mistakes_in("tier 1 2 01\n1 L30 . L45") == ["0: stack 01 has two columns"]
}

test "a damaged grid is read or reported" (at: u8, typed: Char) {
  place = Int(at) % sample.size
  text = "{sample[..place]}{typed}{sample[place + 1..]}"
  found = parse(text).mistakes catch mistake { [mistake] }
  expect found.all(mistake => mistake.line < text.lines().size)
}
