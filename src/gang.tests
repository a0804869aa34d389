import ./approval { approve }
import ./pattern { Cell, Pattern, Row }
import ./samples { pattern_of, sample_bay, stacks_csv }

fn report_on(grid: Str) -> Text { report(approve(sample_bay(), pattern_of(grid))) }

test "rods are counted by length, shortest first" {
  expect report_on("tier 2 1\n2 L65 .\n1 L30 R45")
    == "  length  rods\n 2400 mm     2\n 5100 mm     1\n   total     3\n"
}

test "a rod that two eyes reach is counted once, by the first" {
  expect report_on("tier 2\n2 R55") == "  length  rods\n 4600 mm     1\n   total     1\n"
}

test "each rod of a pair is counted under its own length, and one eye may take both" {
  expect report_on("tier 2 1\n2 L50/R65 .\n1 X30 .")
    == "  length  rods\n 2400 mm     2\n 4600 mm     1\n 5100 mm     1\n   total     4\n"
}

test "a pattern with no rods has only a total" {
  expect report_on("tier 2 1\n1 . .") == "  length  rods\n   total     0\n"
}

test "lengths are ordered as numbers, and the first row counts even if it's the longest" {
  bay = Bay.parse(stacks_csv, """
    eye,stack,tier,min_angle,max_angle,length_mm
    A,02,3,60,60,12000
    B,02,3,50,70,1000
    C,02,2,50,70,1900
    D,02,1,30,45,2400
    E,01,1,30,45,1900
    """)

  expect report(approve(bay, pattern_of("tier 2 1\n3 L60 .\n2 L60 .\n1 L30 R45")))
    == "  length  rods\n 1900 mm     2\n 2400 mm     1\n12000 mm     1\n   total     4\n"
}

test "the sheet goes by stacks.csv, from the lowest tier up, with port first" {
  approved = approve(sample_bay(), pattern_of("tier 1 2\n2 . R65/L50\n1 X30 R45"))
  expect sheet("my bay", approved) == """
    Rigging sheet for my bay
    stack  tier      pulls  angle   length
       02     1  starboard     45  2400 mm
       02     2       port     50  4600 mm
       02     2  starboard     65  5100 mm
       01     1       port     30  2400 mm
       01     1  starboard     30  2400 mm

      length  rods
     2400 mm     3
     4600 mm     1
     5100 mm     1
       total     5

    """
}

test "the sheet matches a model that walks along the bay" (cells: [Cell; 6], is_turned: Bool) {
  stacks = if is_turned { [10, 9] } else { [9, 10] }
  var bridge = "eye,stack,tier,min_angle,max_angle,length_mm", expected = List<Text>()
  for stack in stacks {
    for at, tier in [1, 2, 10] {
      // The rods overlap in their angles, and each container's lengths are its own.
      (short, long) = (stack * 1000 + tier, stack * 100000 + tier)
      bridge.add("\nA,{stack},{tier},0,45,{short}\nB,{stack},{tier},30,90,{long}")
      cell = cells[2 * at + stack - 9]
      for (pulls, rod) in [("port", cell.left), ("starboard", cell.right)] {
        angle = rod else continue
        length = if angle <= 45 { short } else { long }
        expected.push("{stack.zero_pad(2)} {tier} {pulls} {angle} {length} mm")
      }
    }
  }

  var pattern = Pattern([9, 10])
  pattern.add_row(Row { tier: 2, cells: copy cells[2..4] })
  pattern.add_row(Row { tier: 10, cells: copy cells[4..] })
  pattern.add_row(Row { tier: 1, cells: copy cells[..2] })
  approved = approve(Bay.parse("stack,height\n{stacks[0]},10\n{stacks[1]},10", bridge), pattern)

  printed = sheet("bay", approved)
  (rods, count) = printed.cut_text("\n\n")
  expect rods.lines()[2..].map(line => line.words().list().join(" ")) == expected
  expect count == report(approved)
}
