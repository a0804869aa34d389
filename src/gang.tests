import ./approval { approve }
import ./samples { pattern_of, sample_bay, stacks_csv }

fn report_on(grid: Str) -> Text { report(approve(sample_bay(), pattern_of(grid))) }

test "rods are counted by length, shortest first" {
  expect report_on("tier 2 1\n2 L65 .\n1 L30 R45")
    == "  length  rods\n 2400 mm     2\n 5100 mm     1\n   total     3\n"
}

test "a rod that two eyes reach is counted once, by the first" {
  expect report_on("tier 2\n2 R55") == "  length  rods\n 4600 mm     1\n   total     1\n"
}

test "each rod of a pair is counted under its own length, and one eye may take both" {
  expect report_on("tier 2 1\n2 L50/R65 .\n1 X30 .")
    == "  length  rods\n 2400 mm     2\n 4600 mm     1\n 5100 mm     1\n   total     4\n"
}

test "a pattern with no rods has only a total" {
  expect report_on("tier 2 1\n1 . .") == "  length  rods\n   total     0\n"
}

test "lengths are ordered as numbers, and the first row counts even if it's the longest" {
  bay = Bay.parse(stacks_csv, """
    eye,stack,tier,min_angle,max_angle,length_mm
    A,02,3,60,60,12000
    B,02,3,50,70,1000
    C,02,2,50,70,1900
    D,02,1,30,45,2400
    E,01,1,30,45,1900
    """)

  expect report(approve(bay, pattern_of("tier 2 1\n3 L60 .\n2 L60 .\n1 L30 R45")))
    == "  length  rods\n 1900 mm     2\n 2400 mm     1\n12000 mm     1\n   total     4\n"
}
