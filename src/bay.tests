import ./samples { bridge_csv, sample_bay, stacks_csv }

fn problem_with(stacks: Str, bridge: Str) -> Text {
  _ = Bay.parse(stacks, bridge) catch bad { return "{bad.file}: {bad.problem}" }
  "none"
}

test "a stack's height comes from its row" {
  bay = sample_bay()
  expect [bay.height(2), bay.height(1), bay.height(3)] == [3, 1, 0]
}

test "an eye reaches both ends of its range, and the first row that reaches counts" {
  bay = sample_bay()
  expect [49, 50, 60, 61, 70, 71].map(angle => bay.reach_for(2, 2, Angle(angle))?.length_mm)
    == [none, 4600, 4600, 5100, 5100, none]
  expect bay.reach_for(2, 3, 60) is none
  expect bay.reach_for(1, 2, 65) is none
}

test "a spreadsheet's export is read" {
  bay = Bay.parse("\u{feff}height,stack,note\r\n 3 , 02 ,reefer\r\n", bridge_csv)
  expect bay.loads == [Load { stack: 2, height: 3 }]
}

test "a bad table of stacks is refused" {
  expect problem_with("stack,height\n", bridge_csv) == "stacks.csv: it lists no stacks"
  expect problem_with("stack,height\n1,2\n01,3", bridge_csv)
    == "stacks.csv: stack 1 is listed twice"
  expect problem_with("stack,height\n1,-1", bridge_csv)
    == "stacks.csv: height: must be from 0 to 99, on line 2"
  expect problem_with("stack\n1", bridge_csv)
    == "stacks.csv: height: there's no column with this name, on line 1"
}

test "a bad table of eyes is refused" {
  expect problem_with(stacks_csv, "{bridge_csv}\nD,1,1,46,45,2400")
    == "bridge.csv: min_angle is above max_angle, on line 7"
  expect problem_with(stacks_csv, "{bridge_csv}\nD,1,0,30,45,2400")
    == "bridge.csv: tier: must be from 1 to 99, on line 7"
  expect problem_with(stacks_csv, "{bridge_csv}\nD,1,1,30,91,2400")
    == "bridge.csv: max_angle: must be from 0 to 90 degrees, on line 7"
  expect problem_with(stacks_csv, "{bridge_csv}\nD,1,1,30,45,0")
    == "bridge.csv: length_mm: must be at least 1000, on line 7"
}

test "the shortest length is read, even with no line break after it" {
  expect Bay.parse(stacks_csv, "{bridge_csv}\nD,1,3,30,45,1000").reach_for(1, 3, 30)?.length_mm
    == 1000
}

table Mark     | before: Str | after: Str {
  bare         | "#"         | ""
  spaced       | "# "        | ""
  indented     | " \t #"     | ""
  doubled      | "##"        | ""
  in_quotes    | "\"#"       | "\""
  spaced_quote | "\"  # "    | "\""
  before_quote | "# \""      | "\""
  extra_cell   | "# bent, "  | ""
  own_line     | "# bent\n"  | ""
}

// Notes that have a # where it takes nothing out.
table Note   | cell: Str {
  blank      | ""
  numbered   | "#4"
  quoted     | "\"\"\"#\"\", bent\""
  two_lines  | "\"bent\n# 4\""
  blank_line | "\"bent\n\n\"\"# 4\""
}

data Line { note: Note, is_after_blank: Bool, mark: Mark? }

// The harm to avoid: a row that the planner meant to take out still counts, or one that they meant
// to keep doesn't.
test "a table is refused at its first row that begins with #, and else every row counts" (
  lines: [Line; 4],
  is_name_first: Bool,
  is_export: Bool,
) {
  file = each(stacks_file, bridge_file)
  (first_heading, first_cell) = if is_name_first { ("#", "a#") } else { ("stack", "") }
  var text = if is_export { "\u{feff}\n" } else { "" }, marked_lines = List<Int>()
  text.add("{first_heading},eye,height,tier,min_angle,max_angle,length_mm")
  text.add(if is_name_first { ",stack\n" } else { ",#\n" })
  for stack, line in lines {
    if line.is_after_blank { text.add("\n") }
    if line.mark is not none { marked_lines.push(text.count("\n") + 1) }
    first = "{line.mark?.before else ""}{first_cell}{stack}{line.mark?.after else ""}"
    text.add("{first},{line.note.cell},1,1,30,45,2400,{stack}\n")
  }

  if is_export { text = text.replace("\n", "\r\n") }
  (stacks, bridge) = if file == stacks_file {
    (text[..], bridge_csv)
  } else {
    (stacks_csv, text[..])
  }

  if marked_lines.first() is some(line) {
    expect problem_with(stacks, bridge)
      == "{file}: a row begins with #, on line {line}. To take it out, delete it"
  } else {
    bay = Bay.parse(text, text)
    expect bay.loads.size == 4 and bay.reaches.size == 4
  }
}
