// The bays in which a scene runs the real main, on a simulated machine, and the tests of the
// options. The other scenes are in scenes/, by subject.
import server/scenarios { run_command, write_file }
import ./samples { bridge_csv, stacks_csv }
import ./scenes/grids {
  bay_22_bridge, bay_22_grid, bay_22_stacks, crossed_grid, mistaken_grid, old_grid, previous_grid,
}
import ./scenes/helpers { holds }
import ./scenes/planner { Planner, ScriptedPlanner, Turn, editor }

with Planner = ScriptedPlanner()

// Runs a scene in the small bay of samples.tests, where `old_grid` is saved.
pub fn with_bay(turns: [Turn], editor_setting: Str = "EDITOR=vi", scene: fn()) {
  Planner.plan(copy turns)
  scenarios.run(
    main,
    autostart: false,
    settings: [editor_setting],
    files: [
      ("bay/stacks.csv", stacks_csv),
      ("bay/bridge.csv", bridge_csv),
      ("bay/pattern.txt", old_grid),
      ("/tmp/other", ""),
    ],
    other_programs: _ => editor(),
    scene,
  )
}

// Bay 22, with no pattern yet.
pub fn with_bay_22(turns: [Turn], scene: fn()) {
  with_bay(turns, () => {
    write_file("bay/stacks.csv", bay_22_stacks)
    write_file("bay/bridge.csv", bay_22_bridge)
    scenarios.remove_file("bay/pattern.txt")
    scene()
  })
}

// Bay 22, with this pattern. No editor is named, and the backup is a sound pattern.
pub fn with_saved(pattern: Str, scene: fn()) {
  with_bay([], "EDITOR=", () => {
    write_file("bay/stacks.csv", bay_22_stacks)
    write_file("bay/bridge.csv", bay_22_bridge)
    write_file("bay/pattern.txt", pattern)
    write_file("bay/pattern.txt.bak", bay_22_grid)
    scene()
  })
}

// Bay 22, with a save to undo.
pub fn with_mistake(scene: fn()) {
  with_saved(mistaken_grid, () => {
    write_file("bay/pattern.txt.bak", previous_grid)
    scene()
  })
}

test "a draft has no sheet" with scenarios {
  with_saved(crossed_grid, () => {
    write_file("draft.txt", crossed_grid)
    run = run_command(each("bay --sheet --resume draft.txt", "--resume missing other --sheet"))
    expect run.exit_code == 2 and run.stdout == ""
    expect run.stderr.contains("--sheet can't be used with --resume")
  })
}

test "--undo is in the help, and goes with no other option" with scenarios {
  with_mistake(() => {
    expect run_command("--help").stdout.contains("--undo")

    others = each("--sheet", "--resume missing", "--sheet --resume missing")
    run = run_command("{each("bay", "missing")} --undo {others}")
    expect run.exit_code == 2 and run.stdout == ""
    expect run.stderr.contains("--undo can't be used with")
    expect holds(mistaken_grid, backup: previous_grid)
  })
}
