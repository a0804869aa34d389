// A pattern or a backup that's lost or damaged, in each of the three jobs.
import tasks
import server/scenarios { CommandResult, read_file, run_command, start_command, write_file }
import ../main { with_bay, with_mistake, with_saved }
import ./grids {
  bridge_heading, crossed_grid, cut_bridge, mistaken_count, mistaken_grid, new_grid, old_grid,
  previous_count, previous_grid, second_grid,
}
import ./helpers { draft_paths, draft_texts, holds, put_back_news, sheet_columns, too_short }
import ./planner { Planner, ScriptedPlanner, Turn }

with Planner = ScriptedPlanner()

const tier_3_lost: Str = "tier   04   02   01   03\n   4    .    .    .    .\n   2  L45    .    .    .\n   1    .    .    .    .\n"

const tier_1_first: Str =
  "tier   04   02   01   03\n   1    .    .    .    .\n   2  L45    .    .    .\n"

table Held     | pattern: Str?                       | backup: Str? {
  new_bay      | none                                | none
  whole        | old_grid                            | second_grid
  lost         | none                                | old_grid
  lost_and_cut | none                                | ""
  emptied      | ""                                  | none
  cut          | "tier 2 1\n3 . .\n2 . .\n1 L30 ."   | old_grid
  gapped       | "tier 2 1\n3 . .\n1 L30 .\n"        | none
  upside_down  | "tier 2 1\n1 L30 .\n2 . .\n3 . .\n" | old_grid
}

fn Held.write(self) {
  for (path, text) in [("bay/pattern.txt", @pattern), ("bay/pattern.txt.bak", @backup)] {
    write_file(path, text else "")
    if text is none { scenarios.remove_file(path) }
  }
}

test "a pattern that was cut short isn't counted or saved as if it were whole" with scenarios {
  with_bay([Turn {}, Turn {}], () => {
    cut = each(new_grid.replace("   1  L30  R45\n", ""), "")
    write_file("bay/pattern.txt", cut)
    write_file("bay/pattern.txt.bak", old_grid)

    run = run_command("bay")
    expect run.exit_code == 1 and run.stdout == ""
    expect Planner.grids_seen()[0].contains("cut short")
    expect holds(cut, backup: old_grid)
  })
}

test "mending a damaged pattern keeps the last whole one, and says where the damage went"
    with scenarios {
  with_bay([Turn { typed: new_grid }, Turn { typed: second_grid }], () => {
    expect run_command("bay").exit_code == 0
    write_file("bay/pattern.txt", "")

    run = run_command("bay")
    expect read_file("bay/pattern.txt.bak") == old_grid
    expect read_file("bay/pattern.txt.damaged") == ""
    expect read_file("bay/pattern.txt") == second_grid
    expect run.exit_code == 0
    expect run.stderr
      == "lash: saved bay/pattern.txt, and the damaged file is in bay/pattern.txt.damaged\n"
  })
}

test "if a damaged pattern can't be copied, nothing is saved and the edits are kept"
    with scenarios {
  with_bay([Turn { typed: new_grid }], () => {
    write_file("bay/pattern.txt", "tier")
    write_file("bay/pattern.txt.damaged/in-the-way", "")

    run = run_command("bay")
    expect run.exit_code == 2 and run.stdout == ""
    expect run.stderr.starts_with("lash: bay/pattern.txt.damaged: it's a folder\n")
    expect draft_texts(run.stderr) == [new_grid]
    expect holds("tier", backup: none)
  })
}

test "asking for the count doesn't replace a missing pattern with an empty one" with scenarios {
  with_bay([Turn {}, Turn {}], () => {
    scenarios.remove_file("bay/pattern.txt")
    write_file("bay/pattern.txt.bak", old_grid)

    run = run_command("bay")
    expect run.exit_code == 1 and run.stdout == "" and holds(none, backup: old_grid)
    expect Planner.grids_seen()[0].lines().any(line => {
      line.starts_with("#") and line.contains("pattern.txt is missing") and line.contains("--undo")
    })
  })
}

test "a new bay's draft doesn't replace a pattern that has been cut to nothing" with scenarios {
  with_bay([Turn { typed: new_grid, exit_code: 1 }, Turn {}, Turn {}], () => {
    scenarios.remove_file("bay/pattern.txt")
    draft = draft_paths(run_command("bay").stderr)[0]
    write_file("bay/pattern.txt", "")

    expect run_command("bay --resume {draft}").exit_code == 1
    expect holds("", backup: none)
  })
}

test "a new bay's grid doesn't replace a pattern that was saved and lost meanwhile" with scenarios {
  with_bay([Turn { typed: new_grid, takes: 1m }], () => {
    scenarios.remove_file("bay/pattern.txt")
    planner = start_command("bay")
    _ = tasks.sleep(10s)
    write_file("bay/pattern.txt.bak", old_grid)

    expect planner.wait_for_exit(2m) == 1
    expect holds(none, backup: old_grid) and draft_texts(planner.stderr()) == [new_grid]
  })
}

// The harm to avoid: a pattern is lost or damaged, and a grid takes its place before anyone
// notices.
test "whatever is opened, a lost or damaged pattern stays until a ?? line is deleted"
    with scenarios {
  run_as_written()
  with_bay([], () => {
    var command = "bay"
    if each(false, true) {
      each(Held.all).write()
      Planner.plan([Turn { typed: new_grid, exit_code: 1 }])
      command.add(" --resume {draft_paths(run_command("bay").stderr)[0]}")
    }

    held = each(Held.all.filter(held => held is not :new_bay | :whole))
    held.write()

    // A draft that's put aside again still has just one such line.
    for _ in 0..2 {
      opened = Planner.grids_seen().size
      Planner.plan([Turn {}, Turn {}])
      run = run_command(command)
      expect run.exit_code == 1 and run.stdout == "" and holds(held.pattern, held.backup)

      shown = Planner.grids_seen()[opened]
      expect shown.lines().count(line => line.starts_with("??")) == 1
      expect shown.count("pattern.txt is missing") == if held.pattern is none { 1 } else { 0 }
      command = "bay --resume {draft_paths(run.stderr)[0]}"
    }

    Planner.plan([Turn { typed: new_grid }])
    expect run_command(command).exit_code == 0
    expect holds(new_grid, held.backup)
  })
}

test "a missing or damaged pattern has no sheet, and a bad table is refused first" with scenarios {
  with_saved(crossed_grid, () => {
    damage = ["L45/L50", "L45/L45", "L45/", "L45/.", "L45R45", "X45/R50", "L45/R45/L50"].map(
      code => crossed_grid.replace("X45", code)
    )
    damaged = "lash: pattern.txt is damaged or cut short. To mend it, leave out --sheet\n"
    for text in damage + ["", crossed_grid.trim_end(), crossed_grid.cut_text("   1 ").0] {
      write_file("bay/pattern.txt", text)
      expect run_command("bay --sheet") == CommandResult { exit_code: 2, stderr: damaged }
    }

    if each(false, true) {
      scenarios.remove_file("bay/pattern.txt")
      scenarios.remove_file("bay/pattern.txt.bak")
      unsaved = "lash: no pattern has been saved, so there's no sheet\n"
      expect run_command("bay --sheet") == CommandResult { exit_code: 2, stderr: unsaved }
    }

    write_file("bay/bridge.csv", cut_bridge)
    expect run_command("bay --sheet") == CommandResult { exit_code: 2, stderr: too_short(7) }
  })
}

test "a missing pattern that has a backup has no sheet, and --undo is named" with scenarios {
  with_saved(crossed_grid, () => {
    scenarios.remove_file("bay/pattern.txt")
    stderr =
      "lash: pattern.txt is missing, so there's no sheet. To put its backup back, use --undo\n"
    expect run_command("bay --sheet") == CommandResult { exit_code: 2, stderr }
  })
}

test "a pattern with a lost or misplaced row has no sheet, and an undo mends it" with scenarios {
  damaged = each(tier_3_lost, tier_1_first)
  with_saved(damaged, () => {
    backup = "tier 04 02 01 03\n4 . . . .\n3 . X60 . .\n2 L40 . . .\n1 . . . .\n"
    write_file("bay/pattern.txt.bak", backup)
    expect run_command("bay --sheet") == CommandResult {
      exit_code: 2,
      stderr: "lash: pattern.txt is damaged or cut short. To mend it, leave out --sheet\n",
    }

    stdout = "  length  rods\n 2400 mm     1\n 4600 mm     2\n   total     3\n"
    expect run_command("bay --undo") == CommandResult {
      stdout,
      stderr: "{put_back_news}, and the damaged file is in bay/pattern.txt.damaged\n",
    }

    expect run_command("bay --undo")
      == CommandResult { stdout, stderr: "lash: bay/pattern.txt is unchanged\n" }
    expect read_file("bay/pattern.txt.damaged") == damaged
  })
}

test "an undo makes a missing pattern again" with scenarios {
  with_mistake(() => {
    backup = "tier      02   01\n   2 L44/R45    .\n   1       .  R10\n"
    scenarios.remove_file("bay/pattern.txt")
    write_file("bay/pattern.txt.bak", backup)
    write_file("bay/stacks.csv", "stack,height\n02,2\n01,1\n")
    write_file(
      "bay/bridge.csv",
      "{bridge_heading}\na,02,2,30,44,2400\nb,02,2,45,60,3100\nc,01,1,10,30,1000\n",
    )

    expect run_command("bay --undo") == CommandResult {
      stdout: "  length  rods\n 1000 mm     1\n 2400 mm     1\n 3100 mm     1\n   total     3\n",
      stderr: "{put_back_news}\n",
    }

    expect holds(backup, backup)
  })
}

test "an undo replaces a damaged pattern, even one that shows the backup's rods" with scenarios {
  with_mistake(() => {
    damaged = each("", previous_grid.trim_end(), mistaken_grid.cut_text("   1 ").0)
    write_file("bay/pattern.txt", damaged)

    expect run_command("bay --undo") == CommandResult {
      stdout: previous_count,
      stderr: "{put_back_news}, and the damaged file is in bay/pattern.txt.damaged\n",
    }

    expect holds(previous_grid, backup: previous_grid)
    expect read_file("bay/pattern.txt.damaged") == damaged
  })
}

test "a missing or damaged backup isn't put back, and a bad table is refused first" with scenarios {
  with_mistake(() => {
    backup: Str? = each(
      none,
      some(previous_grid.cut_text("   2 ").0),
      some(previous_grid.trim_end()),
      some(previous_grid.replace("X45", "L45/L50")[..]),
      some(""),
    )

    scenarios.remove_file("bay/pattern.txt.bak")
    if backup is some(text) { write_file("bay/pattern.txt.bak", text) }
    reason = if backup is none {
      "there's no backup"
    } else {
      "pattern.txt.bak is damaged or cut short"
    }

    expect run_command("bay --undo")
      == CommandResult { exit_code: 2, stderr: "lash: {reason}, so nothing was undone\n" }
    expect run_command("bay --sheet").stdout == """
      Rigging sheet for bay
      {sheet_columns}
         01     3  starboard     70  4600 mm

      {mistaken_count}
      """

    write_file("bay/bridge.csv", cut_bridge)
    expect run_command("bay --undo") == CommandResult { exit_code: 2, stderr: too_short(7) }
    expect holds(mistaken_grid, backup)
  })
}

test "a backup with a lost or misplaced row isn't put back" with scenarios {
  with_saved(crossed_grid, () => {
    backup = each(tier_3_lost, tier_1_first)
    write_file("bay/pattern.txt.bak", backup)

    stderr = "lash: pattern.txt.bak is damaged or cut short, so nothing was undone\n"
    expect run_command("bay --undo") == CommandResult { exit_code: 2, stderr }
    expect holds(crossed_grid, backup)
  })
}
