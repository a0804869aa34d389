// Tables that are missing or bad.
import tasks
import server/scenarios { CommandResult, run_command, start_command, write_file }
import ../main { with_bay, with_saved }
import ../samples { bridge_csv }
import ./grids {
  bay_22_bridge, bay_22_grid, bay_22_stacks, bridge_heading, crossed_grid, cut_bridge, new_grid,
  old_grid,
}
import ./helpers { draft_texts, holds, sheet_columns, too_short }
import ./planner { Planner, ScriptedPlanner, Turn }

with Planner = ScriptedPlanner()

test "the editor doesn't open on missing or bad tables" with scenarios {
  with_bay([], () => {
    expect run_command("other")
      == CommandResult { exit_code: 2, stderr: "lash: other/stacks.csv: no such file or folder\n" }

    write_file("bay/stacks.csv", "stack,height\n")
    expect run_command("bay")
      == CommandResult { exit_code: 2, stderr: "lash: stacks.csv: it lists no stacks\n" }
  })
}

test "a length below 1000 mm is refused in any row, before the editor opens" with scenarios {
  cases: List<(Text, Int)> = [
    (cut_bridge, 7),
    ("{cut_bridge}0", 7),
    ("{bridge_heading}\na,04,2,35,50,1000\nb,04,3,55,70,999\n", 3),
    ("{bridge_heading}\na,04,2,35,50,2400\nb,09,5,55,70,240\nc,02,2,35,50,2400\n", 3),
    ("{bridge_heading}\na,04,2,35,50,0\n", 2),
    ("length_mm,eye,stack,tier,min_angle,max_angle\n2400,a,04,2,35,50\n5,b,04,3,55,70\n", 3),
  ]

  with_bay([Turn {}], () => {
    (bridge, line) = each(cases)
    write_file("bay/stacks.csv", bay_22_stacks)
    write_file("bay/bridge.csv", bridge)
    write_file("bay/pattern.txt", bay_22_grid)
    if each(false, true) { scenarios.remove_file("bay/pattern.txt") }
    write_file("draft.txt", bay_22_grid)

    expect run_command(each("bay", "bay --resume draft.txt"))
      == CommandResult { exit_code: 2, stderr: too_short(line) }
    expect Planner.grids_seen() == []
  })
}

test "a length that's cut while the editor is open is refused, and the edits are kept"
    with scenarios {
  with_bay([Turn { typed: new_grid, takes: 1m }], () => {
    planner = start_command("bay")
    _ = tasks.sleep(10s)
    write_file("bay/bridge.csv", bridge_csv.trim_suffix("00"))

    expect planner.wait_for_exit(2m) == 2
    expect planner.stdout() == "" and planner.stderr().starts_with(too_short(6))
    expect holds(old_grid, backup: none)
    expect draft_texts(planner.stderr()) == [new_grid]
  })
}

test "a rod isn't accepted on an eye whose row begins with #" with scenarios {
  with_saved(crossed_grid, () => {
    write_file("bay/bridge.csv", bay_22_bridge.replace("04-low", "# 04-low"))
    stderr = "lash: bridge.csv: a row begins with #, on line 2. To take it out, delete it\n"
    expect run_command(each("bay --sheet", "bay --undo", "bay"))
      == CommandResult { exit_code: 2, stderr }
  })
}

test "a # in the headings or in a later cell is read as it is" with scenarios {
  with_saved("tier 04 02 01 03\n2 L45 . . .\n1 . . . .\n", () => {
    write_file("bay/bridge.csv", "#,{bridge_heading}\n1,#4,04,2,35,50,2400\n")
    stdout = """
      Rigging sheet for bay
      {sheet_columns}
         04     2       port     45  2400 mm

        length  rods
       2400 mm     1
         total     1

      """

    expect run_command("bay --sheet") == CommandResult { stdout }
  })
}

test "a stack that's listed twice, or whose row begins with #, is refused" with scenarios {
  with_saved(bay_22_grid, () => {
    (stacks, problem) = each(
      ("{bay_22_stacks}4,2\n", "stack 4 is listed twice"),
      (
        bay_22_stacks.replace("03,1", "#03,1"),
        "a row begins with #, on line 5. To take it out, delete it",
      ),
    )

    write_file("bay/stacks.csv", stacks)
    expect run_command(each("bay --sheet", "bay --undo"))
      == CommandResult { exit_code: 2, stderr: "lash: stacks.csv: {problem}\n" }
  })
}
