import server/scenarios

const saved: Str = "tier 2 1\n2 L70 .\n1 . R45\n"

test "a draft's name says which pattern it was begun from" {
  expect was_begun_from("draft.{stamp_of(saved)}", saved)
  expect not was_begun_from("draft.{stamp_of(saved)}", saved.replace("L70", "R70"))
  expect not was_begun_from("draft", saved)
}

test "a draft that can't be stamped keeps its name" with scenarios {
  scenarios.run(
    () => 0,
    autostart: false,
    files: [("/tmp/other", ""), ("/tmp/other.stamp/in-the-way", "")],
    () => {
      name = scenarios.main_host().run_function(() => stamp_draft("/tmp/other", "stamp").display())
      expect name == "/tmp/other"
    },
  )
}
