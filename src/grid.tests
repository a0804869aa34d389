const sample: Str = """
  tier   02   00   11
    10    .    .  R90
     1   L0  R35    .

  """

fn mistakes_in(text: Str) -> List<Text> {
  found = parse(text).mistakes catch mistake { [mistake] }
  found.map(mistake => "{mistake.line}: {mistake.message}")
}

test "a grid is read by stack and tier, and printed in columns" {
  reading = parse(sample)
  expect reading.mistakes == []
  expect reading.pattern.rod_at(11, 10) == Rod { direction: :right, angle: 90 }
  expect reading.pattern.rod_at(2, 1) == Rod { direction: :left, angle: 0 }
  expect reading.pattern.lashings().size == 3
  expect print(reading.pattern) == sample
}

test "comments, spacing, case and Windows text make no difference" {
  reading =
    parse("\u{feff}# bay 22\r\n\r\ntier\t2 0 11\r\n  #9 L1 . .\r\n10 . . r90 \r\n01 l00 R35 .")
  expect reading.mistakes == []
  expect print(reading.pattern) == sample
  expect reading.heading_line == 2
  expect reading.tier_lines == Map.of_pairs([(10, 4), (1, 5)])
}

test "a printed grid reads back as the same pattern" (stacks: List<Stack>, rows: List<Row>) {
  var pattern = Pattern(Set.of(stacks).keys())
  for row in rows {
    if pattern.has_tier(row.tier) { continue }
    var cells = copy row.cells.first_items(pattern.stacks.size)
    cells.grow_to(pattern.stacks.size, none)
    pattern.add_row(Row { tier: row.tier, cells })
  }

  reading = parse(print(pattern))
  expect reading.mistakes == []
  expect reading.pattern == pattern
}

test "a cell holds a dot or one rod" {
  code = each("L", "45", "X45", "L91", "L-5", "L+5", "L4.5", "..", "L30L45", "L30+L45", "é5", "Lé")
  expect mistakes_in("tier 1 2\n1 . {code}")
    == ["1: stack 02: \"{code}\" should be a dot or one rod, from L0 to L90 or R0 to R90"]
}

test "every bad row is reported" {
  expect mistakes_in("tier 1 2\n0 . .\n3 .\n2 L30 L45 .\n1 L30 .\n1 L45 .\n100 . .") == [
    "1: \"0\" isn't a tier's number",
    "2: expected 2 cells, one for each stack, but found 1",
    "3: expected 2 cells, one for each stack, but found 3",
    "5: tier 1 already has a row, and its castings can't take more rods",
    "6: \"100\" isn't a tier's number",
  ]
}

test "a bad heading is reported" {
  expect mistakes_in("# nothing\n") == ["0: there's no grid"]
  expect mistakes_in("\n1 L30")
    == ["1: the grid has to begin with \"tier\" and the stacks' numbers"]
  expect mistakes_in("tier 1 100") == ["0: \"100\" isn't a stack's number"]
  expect mistakes_in("tier 1 2 01\n1 L30 . L45") == ["0: stack 01 has two columns"]
}

test "a damaged grid is read or reported" (at: u8, typed: Char) {
  place = Int(at) % sample.size
  text = "{sample[..place]}{typed}{sample[place + 1..]}"
  found = parse(text).mistakes catch mistake { [mistake] }
  expect found.all(mistake => mistake.line < text.lines().size)
}
