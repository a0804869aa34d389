import ./approval { approve }
import ./samples { pattern_of, sample_bay }

fn report_on(grid: Str) -> Text { report(approve(sample_bay(), pattern_of(grid))) }

test "rods are counted by length, shortest first" {
  expect report_on("tier 2 1\n2 L65 .\n1 L30 R45")
    == "  length  rods\n 2400 mm     2\n 5100 mm     1\n   total     3\n"
}

test "a rod that two eyes reach is counted once, by the first" {
  expect report_on("tier 2\n2 R55") == "  length  rods\n 4600 mm     1\n   total     1\n"
}

test "a pattern with no rods has only a total" {
  expect report_on("tier 2 1\n1 . .") == "  length  rods\n   total     0\n"
}
