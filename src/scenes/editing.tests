// Editing a grid until it's sound, and then saving and counting it.
import tasks
import server/scenarios { CommandResult, read_file, run_command, start_command, write_file }
import ../main { with_bay, with_bay_22 }
import ./grids { bad_grid, bad_rod, new_grid, old_grid }
import ./helpers { holds }
import ./planner { Planner, ScriptedPlanner, Turn }

with Planner = ScriptedPlanner()

test "a bad rod reopens the grid, and the mended one is saved and counted" with scenarios {
  with_bay([Turn { typed: bad_grid }, Turn { typed: new_grid }], () => {
    expect run_command("bay") == CommandResult {
      stdout: "  length  rods\n 2400 mm     2\n 4600 mm     1\n   total     3\n",
      stderr: "lash: saved bay/pattern.txt, and the old pattern is in bay/pattern.txt.bak\n",
    }

    expect Planner.grids_seen()[0].contains(old_grid)
    expect Planner.grids_seen()[1] == bad_grid.replace("L55\n", "L55\n#! {bad_rod}\n")
    expect holds(new_grid, backup: old_grid)
  })
}

test "pairs are checked rod by rod, saved in lash's spelling and counted" with scenarios {
  typed = "tier 4 2 1 3\n4 . . . .\n3 x60 . X75 .\n2 r50/l45 L45/L50 L45/R45 .\n1 . . . .\n"
  mended = typed.replace("X75", ".").replace("L45/L50", "L45")
  saved = """
    tier      04   02   01   03
       4       .    .    .    .
       3     X60    .    .    .
       2 L45/R50  L45  X45    .
       1       .    .    .    .

    """

  with_bay_22([Turn { typed }, Turn { typed: mended }, Turn {}], () => {
    count = "  length  rods\n 2400 mm     5\n 4600 mm     2\n   total     7\n"
    expect run_command("bay")
      == CommandResult { stdout: count, stderr: "lash: saved bay/pattern.txt\n" }
    expect read_file("bay/pattern.txt") == saved
    expect Planner.grids_seen()[1].lines().filter(line => line.starts_with("#!")) == [
      "#! stack 01, tier 3, L75: no eye reaches it at 75 degrees (eye 01-high reaches 55 to 70)",
      "#! stack 01, tier 3, R75: no eye reaches it at 75 degrees (eye 01-high reaches 55 to 70)",
      "#! stack 02, tier 2, L45/L50: two rods pull the same way",
    ]

    expect run_command("bay").stdout == count
    expect Planner.grids_seen()[2].ends_with("{saved}#top       3    4    4    1\n")
  })
}

test "a bay's first pattern is saved with no backup" with scenarios {
  with_bay([Turn { typed: new_grid }], () => {
    scenarios.remove_file("bay/pattern.txt")
    expect run_command("bay").stderr == "lash: saved bay/pattern.txt\n"
    expect holds(new_grid, backup: none)
  })
}

test "closing the grid as it is prints the count again" with scenarios {
  with_bay([Turn {}], () => {
    expect run_command("bay") == CommandResult {
      stdout: "  length  rods\n 2400 mm     1\n   total     1\n",
      stderr: "lash: bay/pattern.txt is unchanged\n",
    }

    expect holds(old_grid, backup: none)
  })
}

test "printing the count again after the stow has grown keeps the backup" with scenarios {
  with_bay([Turn { typed: new_grid }, Turn {}], () => {
    count = run_command("bay").stdout
    write_file("bay/stacks.csv", "stack,height\n02,4\n01,1\n")

    expect run_command("bay")
      == CommandResult { stdout: count, stderr: "lash: bay/pattern.txt is unchanged\n" }
    expect read_file("bay/pattern.txt.bak") == old_grid
  })
}

test "emptying the grid cancels" with scenarios {
  with_bay([Turn { typed: bad_grid }, Turn { typed: "\n" }], () => {
    expect run_command("bay") == CommandResult {
      exit_code: 1,
      stderr: "lash: the grid was emptied, so nothing was saved\n",
    }

    expect holds(old_grid, backup: none)
  })
}

test "a saved rod is refused once its container is gone" with scenarios {
  with_bay([Turn { takes: 1m }, Turn {}], () => {
    planner = start_command("bay")
    _ = tasks.sleep(10s)
    write_file("bay/stacks.csv", "stack,height\n02,0\n01,1\n")

    expect planner.wait_for_exit(2m) == 1
    expect planner.stdout() == ""
    expect Planner.grids_seen()[1].contains("#! stack 02, tier 1, L30: the stack is empty\n")
    expect holds(old_grid, backup: none)
  })
}

test "an editor has to be named" with scenarios {
  with_bay([], "EDITOR=", () => {
    expect run_command("bay") == CommandResult {
      exit_code: 2,
      stderr: "lash: set VISUAL or EDITOR to your editor's command\n",
    }
  })
}

test "a count that can't be printed is reported, and the pattern stays saved" with scenarios {
  with_bay([Turn { typed: new_grid }], () => {
    planner = start_command("bay")
    planner.close_output()
    expect planner.wait_for_exit(1m) == 3
    expect read_file("bay/pattern.txt") == new_grid
  })
}
