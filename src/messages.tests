test "if only the move to the backup fails, a save says where the old pattern is" {
  problem = io.error("bay/pattern.txt.bak", :denied)
  expect describe_save("bay", Outcome { saved: :replaced, backup_problem: problem })
    == "saved bay/pattern.txt, and the old pattern is in bay/pattern.txt.replaced, "
      + "since the backup couldn't be written (bay/pattern.txt.bak: access is denied)"
}
