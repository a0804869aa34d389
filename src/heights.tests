import ./samples { sample_bay }

fn refreshed(text: Str) -> Text { with_heights(text, sample_bay()) }

test "the heights follow the columns, and an unlisted stack shows 0" {
  old_line = each("#top    3    1", "#top 7", "#top\t03 1 1 100000000000000000000000")
  expect refreshed("tier 1 7 2\n1 . X .\n{old_line}\n")
    == "tier 1 7 2\n1 . X .\n#top    1    0    3\n"
}

test "each of lash's lines is refreshed, wherever it is and however it ends" {
  text = "\u{feff}#top 9\r\ntier 2 1\r\n  #top 9 \r\n1 . .\r\n#top 9"
  expect refreshed(text) == text.replace("#top 9", "#top    3    1")
}

test "any other comment is the planner's, and a deleted line isn't put back" {
  comment = each(
    "#top tier to be checked",
    "#top 3 1 ok",
    "#top 3rd",
    "#top -1",
    "#top",
    "#top3 1",
    "#TOP 3",
    "# top 3",
    "# #top 3",
    "",
  )
  text = "tier 2 1\n1 . .\n{comment}\n"
  expect refreshed(text) == text
}

test "the line is left as it is if there are no columns to follow" {
  text = "{each("", "teir 2 1", "tier 2 x", "tier 2 02", "tier")}\n1 . .\n#top 9 9\n"
  expect refreshed(text) == text
}

table Piece | text: Str {
  heading   | "tier 2 1\n"
  row       | "1 L30 R46"
  mark      | "#top"
  number    | " 9"
  word      | " mine"
  newline   | "\n"
  cr        | "\r"
  bom       | "\u{feff}"
}

// A second refresh that changed anything would reopen a grid that was closed untouched.
test "refreshing changes no cell or mistake, and once is enough" (pieces: List<Piece>) {
  text = each("", "tier 1 2\n#top 9") + pieces.map(piece => piece.text).join("")
  once = refreshed(text)
  expect (some(grid.parse(once)) catch _ { none }) == (some(grid.parse(text)) catch _ { none })
  expect refreshed(once) == once
}
