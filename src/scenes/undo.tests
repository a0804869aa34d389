// Undoing a save.
import file_details
import server/scenarios { CommandResult, read_file, run_command, start_command, write_file }
import ../main { with_mistake, with_saved }
import ./grids {
  bay_22_bridge, bay_22_grid, bay_22_stacks, mistaken_count, mistaken_grid, previous_count,
  previous_grid,
}
import ./helpers { holds, pause_at_each_operation, put_back_news, sheet_columns, undo_operations }
import ./planner { Planner, ScriptedPlanner }

with Planner = ScriptedPlanner()

const swapped_line: Text =
  "{put_back_news}, and the one that it replaced is in bay/pattern.txt.bak\n"

// The backup's pattern has been put back, and the one that it replaced is in a file.
fn is_undone() -> Bool {
  is_set_aside = read_file("bay/pattern.txt.undone") == mistaken_grid
  holds(previous_grid, backup: mistaken_grid)
    or (holds(previous_grid, backup: previous_grid) and is_set_aside)
}

test "an undo puts the backup back and counts it, and a second one takes that back" with scenarios {
  with_mistake(() => {
    expect run_command("bay --undo")
      == CommandResult { stdout: previous_count, stderr: swapped_line }
    expect holds(previous_grid, backup: mistaken_grid)
    expect run_command("bay --sheet").stdout == """
      Rigging sheet for bay
      {sheet_columns}
         04     2       port     45  2400 mm
         04     2  starboard     45  2400 mm
         04     3       port     60  4600 mm
         02     2       port     40  2400 mm
         02     2  starboard     50  2400 mm

      {previous_count}
      """

    expect run_command("bay --undo")
      == CommandResult { stdout: mistaken_count, stderr: swapped_line }
    expect holds(mistaken_grid, backup: previous_grid)
  })
}

test "an undo to the same rods, however they're spelled, only prints the count" with scenarios {
  with_saved(previous_grid, () => {
    respelled = "tier 04 02 01 03\n4 . . . .\n3 l60 . . .\n2 R45/L45 r50/l40 . .\n1 . . . .\n"
    write_file("bay/pattern.txt.bak", respelled)

    expect run_command("bay --undo")
      == CommandResult { stdout: previous_count, stderr: "lash: bay/pattern.txt is unchanged\n" }
    expect holds(previous_grid, backup: respelled)
  })
}

test "an undo lays the backup out on the stow as it is now" with scenarios {
  with_mistake(() => {
    write_file("bay/stacks.csv", "stack,height\n06,1\n02,2\n04,3\n")
    expect run_command("bay --undo").stdout == previous_count
    expect read_file("bay/pattern.txt") == """
      tier   06      02   04
         3    .       .  L60
         2    . L40/R50  X45
         1    .       .    .

      """
  })
}

test "a backup with rods that can't be rigged now is neither put back nor counted" with scenarios {
  with_mistake(() => {
    write_file("bay/stacks.csv", bay_22_stacks.replace("04,3", "04,2"))
    write_file("bay/bridge.csv", bay_22_bridge.replace("02,2,35", "02,2,45"))
    pattern: Str? = each(none, some(""), some(mistaken_grid), some(previous_grid))
    scenarios.remove_file("bay/pattern.txt")
    if pattern is some(text) { write_file("bay/pattern.txt", text) }

    stderr = """
      lash: these rods in the backup can't be rigged, so nothing was undone:
        stack 04, tier 3, L60: the stack is only loaded to tier 2
        stack 02, tier 2, L40: no eye reaches it at 40 degrees (eye 02-low reaches 45 to 50)

      """

    expect run_command("bay --undo") == CommandResult { exit_code: 1, stderr }
    expect holds(pattern, backup: previous_grid)
  })
}

test "after an undo is refused, the sheet is still that of the saved pattern" with scenarios {
  with_saved(bay_22_grid, () => {
    write_file("bay/stacks.csv", bay_22_stacks.replace("01,4", "01,2"))
    write_file("bay/pattern.txt.bak", mistaken_grid)

    run = run_command("bay --undo")
    expect run.exit_code == 1 and run.stdout == ""
    expect run.stderr.contains("stack 01, tier 3, R70: the stack is only loaded to tier 2")

    stdout = """
      Rigging sheet for bay
      {sheet_columns}
         04     2       port     45  2400 mm

        length  rods
       2400 mm     1
         total     1

      """

    expect run_command("bay --sheet") == CommandResult { stdout }
  })
}

test "an undo after a save that was cut off brings back the pattern that it replaced"
    with scenarios {
  with_saved(bay_22_grid, () => {
    replaced = "tier   04   02   01   03\n   4    .    .    .    .\n   3  L60    .    .    .\n"
      + "   2    .  X40    .    .\n   1    .    .    .    .\n"
    write_file("bay/pattern.txt.replaced", replaced)
    write_file("bay/pattern.txt.bak", mistaken_grid)

    expect run_command("bay --undo") == CommandResult {
      stdout: "  length  rods\n 2400 mm     2\n 4600 mm     1\n   total     3\n",
      stderr: swapped_line,
    }

    expect holds(replaced, backup: bay_22_grid) and read_file("bay/pattern.txt.replaced") is none
    expect run_command("bay --undo") == CommandResult {
      stdout: "  length  rods\n 2400 mm     1\n   total     1\n",
      stderr: swapped_line,
    }
  })
}

test "a spare copy of the pattern isn't taken for the backup" with scenarios {
  with_saved(bay_22_grid, () => {
    write_file("bay/pattern.txt.replaced", bay_22_grid)
    write_file("bay/pattern.txt.bak", mistaken_grid)

    expect run_command("bay --undo")
      == CommandResult { stdout: mistaken_count, stderr: swapped_line }
    expect holds(mistaken_grid, backup: bay_22_grid)
  })
}

test "an undo whose count can't be printed is reported, and stays done" with scenarios {
  with_mistake(() => {
    planner = start_command("bay --undo")
    planner.close_output()
    expect planner.wait_for_exit(1m) == 3
    expect planner.stderr().starts_with(swapped_line)
    expect holds(previous_grid, backup: mistaken_grid)
  })
}

test "if only the backup can't be written, an undo says where the old pattern is" with scenarios {
  with_mistake(() => {
    scenarios.main_host().run_function(() => file_details.chmod("bay/pattern.txt.bak", 0o444))
    expect run_command("bay --undo") == CommandResult {
      stdout: previous_count,
      stderr: "{put_back_news}, and the one that it replaced is in bay/pattern.txt.undone, "
        + "since the backup couldn't be written (bay/pattern.txt.bak: access is denied)\n",
    }

    expect is_undone()
  })
}

test "whenever the disk starts to fail, an undo is done or can be tried again" with scenarios {
  run_as_written()
  with_mistake(() => {
    good_syncs = each(0..=12)
    scenarios.set_disk_fault(:error_after(good_syncs), optional: true, checks_next_run: false)
    var run = run_command("bay --undo")
    scenarios.set_disk_fault(:ok)

    // So no sync was left out.
    if good_syncs == 12 { expect run.stderr == swapped_line }

    if run.exit_code != 0 {
      expect run.exit_code == 2 and run.stdout == ""
      expect holds(mistaken_grid, backup: previous_grid)
        or (run.stderr.contains("may not have finished") and is_undone())

      run = run_command("bay --undo")
    }

    expect run.exit_code == 0 and run.stdout == previous_count
    expect is_undone()
  })
}

test "whenever a signal comes, an undo changes neither file or swaps them" with scenarios {
  run_as_written()
  with_mistake(() => {
    planner = start_command("bay --undo")
    _ = pause_at_each_operation(
      undo_operations,
      1s,
      () => planner.wait_for_exit(1m),
      () => planner.signal(:term),
    )

    expect holds(mistaken_grid, backup: previous_grid)
      or holds(previous_grid, backup: mistaken_grid)
  })
}
