const saved: Str = "tier 2 1\n2 L70 .\n1 . R45\n"

test "a draft's name says which pattern it was begun from" {
  expect was_begun_from("draft.{stamp_of(saved)}", saved)
  expect not was_begun_from("draft.{stamp_of(saved)}", saved.replace("L70", "R70"))
  expect not was_begun_from("draft", saved)
}
