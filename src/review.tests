import ./samples { bridge_csv, pattern_of, sample_bay, stacks_csv }

fn marked_in(bay: Bay, text: Str) -> Marked {
  _ = review(bay, text) catch marked { return marked }
  panic("the grid was approved")
}

fn errors_in(text: Str) -> List<Text> { marked_in(sample_bay(), text).errors }

test "a sound grid is approved, even with old errors left in it" {
  text = "tier 2 1\n3 . .\n2 L55 .\n#! an old error\n1 L30 R45"
  expect review(sample_bay(), text).pattern == pattern_of(text)
}

test "each error goes under its row, in place of the old ones" {
  text = """
    # my own note
    tier 2 1
    3 L60 .
    #! an old error
    2   L49   R55
    1 X R46
    """

  expected = """
    # my own note
    tier 2 1
    3 L60 .
    #! stack 02, tier 3, L60: no eye reaches it
    2   L49   R55
    #! stack 02, tier 2, L49: no eye reaches it at 49 degrees (eye A reaches 50 to 60, eye B reaches 55 to 70)
    #! stack 01, tier 2, R55: the stack is only loaded to tier 1
    1 X R46
    #! stack 02: "X" should be a dot or one rod, from L0 to L90 or R0 to R90, or a pair such as L45/R50 or X45
    #! stack 01, tier 1, R46: no eye reaches it at 46 degrees (eye C reaches 30 to 45)

    """

  expect marked_in(sample_bay(), text).text == expected
  expect marked_in(sample_bay(), expected).text == expected
}

test "each rod of a pair that fails has its own error, with the left one first" {
  expect errors_in("tier 2 1\n3 X75 .\n2 . r55/l50\n1 L30/R46 X45") == [
    "stack 02, tier 3, L75: no eye reaches it",
    "stack 02, tier 3, R75: no eye reaches it",
    "stack 01, tier 2, L50: the stack is only loaded to tier 1",
    "stack 01, tier 2, R55: the stack is only loaded to tier 1",
    "stack 02, tier 1, R46: no eye reaches it at 46 degrees (eye A reaches 30 to 45)",
  ]
}

test "two rods that pull the same way get one error, whether or not they reach" {
  code = each("L50/L55", "L10/L89")
  expect errors_in("tier 2 1\n3 . .\n2 {code} .\n1 . .")
    == ["stack 02, tier 2, {code}: two rods pull the same way"]
}

test "a bad cell or a second rod is enough to refuse a grid whose other rods reach" {
  expect errors_in("tier 2 1\n3 . .\n2 . .\n1 L30+L45 R45").size == 1
  expect errors_in("tier 2 1\n3 . .\n2 . .\n1 L30 .\n1 L45 .").size == 1
}

test "a deleted row or column is refused" {
  expect errors_in("tier 2\n3 .\n1 L30") == ["stack 01 needs a column", "tier 2 needs a row"]
  expect errors_in(each("#! only an error", "")) == ["there's no grid"]
}

test "what's missing goes under the heading, in place of an old error that was indented" {
  expect marked_in(sample_bay(), "# note\n\ntier 2 1\n  #! old\n3 . .\n1 . .").text
    == "# note\n\ntier 2 1\n#! tier 2 needs a row\n3 . .\n1 . .\n"
}

test "no row can be deleted, from the top one to the bottom one" {
  tier = each(1..=3)
  text = "tier 2 1\n3 . .\n2 . .\n1 . .\n".replace("{tier} . .\n", each("", "#{tier} L30 .\n"))
  expect errors_in(text) == ["tier {tier} needs a row"]
}

test "the highest stack sets the rows, wherever it stands, and an empty one still needs a column" {
  bay = Bay.parse("stack,height\n4,0\n1,1\n2,2", bridge_csv)
  expect marked_in(bay, "tier 1 2\n1 . .").errors
    == ["stack 04 needs a column", "tier 2 needs a row"]
}

test "a rod on an empty or unknown stack says which it is" {
  expect marked_in(Bay.parse("stack,height\n2,0", bridge_csv), "tier 2 7\n1 L30 L30").errors == [
    "stack 02, tier 1, L30: the stack is empty",
    "stack 07, tier 1, L30: this bay has no such stack",
  ]
}

test "an eye's name can't add a line to the grid" {
  bay = Bay.parse(stacks_csv, "{bridge_csv}\n\"D\n4 L60 .\",2,3,70,80,6000")
  expect marked_in(bay, "tier 2 1\n3 L60 .\n2 . .\n1 . .").text.lines().size == 5
}

table Piece | text: Str {
  heading   | "tier 2 1\n"
  row       | "1 L30 R46\n"
  word      | " L55"
  error     | "#! old"
  newline   | "\n"
  cr        | "\r"
  bom       | "\u{feff}"
}

test "marking keeps every word that the planner typed" (pieces: List<Piece>) {
  text = pieces.map(piece => piece.text).join("")
  bay = sample_bay()
  _ = review(bay, text) catch marked {
    expect typed_words(marked.text) == typed_words(text)
    expect marked.text.lines().count(is_error) >= marked.errors.size > 0
    return
  }
}

fn typed_words(text: Str) -> List<Text> {
  plain = text.replace("\u{feff}", "")
  plain.lines().filter(line => not is_error(line)).join(" ").words().map(word => copy word)
}
