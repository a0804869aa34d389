import ./pattern { Cell, Pattern, Row }
import ./samples { sample_bay, state_of }
import ./worksheet { worksheet }

fn refreshed(text: Str) -> Text { with_heights(text, sample_bay()) }

test "the heights follow the columns, and an unlisted stack shows 0" {
  old_line = each("#top    3    1", "#top 7", "#top\t03 1 1 100000000000000000000000")
  expect refreshed("tier 1 7 2\n1 . X .\n{old_line}\n")
    == "tier 1 7 2\n1 . X .\n#top    1    0    3\n"
}

test "the heights stay under a column of pairs, even one that's respelled or refused" {
  text = "tier      02   01\n   1 {each("L30/R45", "r45/l45", "L30/L45", "L30/R99")}  X45\n"
  expect refreshed("{text}#top 9 9\n") == "{text}#top       3    1\n"
}

test "only pairs widen the line, and only those in a row's cells" {
  text = "tier 2 1\n1 L30+L45 R0045\n# L30/R45 L30/R45\n2 L30/R45\n"
  expect refreshed("{text}#top       9 9\n") == "{text}#top    3    1\n"
}

fn word_ends(line: Str) -> List<Int> {
  List
    .filled_by(line.size, at => at)
    .filter(at => line[at] != ' ' and (line.get(at + 1) else ' ') == ' ')
}

// The harm to avoid: a planner reads a cell or a height under another stack's number.
test "a grid that lash lays out is in line, and a refresh leaves it so" (cells: [Cell; 4]) {
  var saved = Pattern([1, 2])
  saved.add_row(Row { tier: 2, cells: copy cells[..2] })
  saved.add_row(Row { tier: 1, cells: copy cells[2..] })

  shown = worksheet(sample_bay(), state_of(grid.print(saved)))
  lines = shown.lines().last_items(5)
  expect lines.all(line => word_ends(line) == word_ends(lines[0]))
  expect refreshed(shown) == shown
}

test "each of lash's lines is refreshed, wherever it is and however it ends" {
  text = "\u{feff}#top 9\r\ntier 2 1\r\n  #top 9 \r\n1 . .\r\n#top 9"
  expect refreshed(text) == text.replace("#top 9", "#top    3    1")
}

test "any other comment is the planner's, and a deleted line isn't put back" {
  comment = each(
    "#top tier to be checked",
    "#top 3 1 ok",
    "#top 3rd",
    "#top -1",
    "#top",
    "#top3 1",
    "#TOP 3",
    "# top 3",
    "# #top 3",
    "",
  )
  text = "tier 2 1\n1 . .\n{comment}\n"
  expect refreshed(text) == text
}

test "the line is left as it is if there are no columns to follow" {
  text = "{each("", "teir 2 1", "tier 2 x", "tier 2 02", "tier")}\n1 . .\n#top 9 9\n"
  expect refreshed(text) == text
}

table Piece | text: Str {
  heading   | "tier 2 1\n"
  row       | "1 L30 R46"
  half      | "/R30"
  mark      | "#top"
  number    | " 9"
  word      | " mine"
  newline   | "\n"
  cr        | "\r"
  bom       | "\u{feff}"
}

// A second refresh that changed anything would reopen a grid that was closed untouched.
test "refreshing changes no cell or mistake, and once is enough" (pieces: List<Piece>) {
  text = each("", "tier 1 2\n#top 9") + pieces.map(piece => piece.text).join("")
  once = refreshed(text)
  expect (some(grid.parse(once)) catch _ { none }) == (some(grid.parse(text)) catch _ { none })
  expect refreshed(once) == once
}
