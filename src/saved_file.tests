import ./samples { pattern_of }

test "a missing file is lost if it has a backup, and is otherwise new" {
  expect SavedFile(none, has_backup: true).state == :lost
  expect SavedFile(none, has_backup: false).state == :new
}

test "a file that's there is whole or damaged, whether or not it has a backup" {
  (text, has_backup) = ("tier 2\n2 .\n1 L30\n", each(false, true))
  expect SavedFile(copy text.bytes, has_backup).state == :whole(pattern_of(text))

  cut = text[..each(0..text.size)]
  expect SavedFile(copy cut.bytes, has_backup).state == :damaged(copy cut)
}
