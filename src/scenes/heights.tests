// The `#top` line, whenever a grid opens.
import tasks
import server/scenarios { run_command, start_command, write_file }
import ../main { with_bay, with_bay_22 }
import ./grids { bay_22_grid, bay_22_stacks }
import ./helpers { draft_paths }
import ./planner { Planner, ScriptedPlanner, Turn }

with Planner = ScriptedPlanner()

const old_heights: Str = "#top    3    4    4    1\n"
const new_heights: Str = "#top    3    4    4    3\n"

fn load_stack_03() {
  write_file("bay/stacks.csv", bay_22_stacks.replace("03,1", "03,3"))
}

type Few = Int where 0 <= it <= 3
type Opening = reopened | resumed | resumed_stale | damaged

test "a resumed draft shows the heights as they are now" with scenarios {
  with_bay_22([Turn { typed: bay_22_grid + old_heights, exit_code: 1 }, Turn {}], () => {
    draft = draft_paths(run_command("bay").stderr)[0]
    load_stack_03()

    expect run_command("bay --resume {draft}").exit_code == 0
    expect Planner.grids_seen()[1] == bay_22_grid + new_heights
  })
}

test "a grid reopens with the heights as they are now, and then stops if it's left alone"
    with scenarios {
  typed = bay_22_grid.replace("L45", "L89") + old_heights
  with_bay_22([Turn { typed }, Turn { takes: 1m }, Turn {}], () => {
    planner = start_command("bay")
    _ = tasks.sleep(10s)
    load_stack_03()

    expect planner.wait_for_exit(2m) == 1
    expect planner.stderr().starts_with("lash: the errors weren't mended")
    grids = Planner.grids_seen()
    expect grids.size == 3 and grids[1].ends_with(old_heights)
    expect grids[2] == grids[1].replace(old_heights, new_heights)
  })
}

// The harm to avoid: a planner reads a height that isn't that of the stack above it.
test "however a grid comes to open, each column has its stack's latest height" (
  opening: Opening,
  heights: [Few; 3],
  swaps: [Few; 3],
) with scenarios {
  run_as_written()

  // Stack 3 isn't listed. The planner has moved the columns, but not the old heights.
  var stacks = [0, 1, 2, 3]
  for at, other in swaps { stacks.swap(at, other) }
  typed = "tier {stacks.map(stack => "{stack}").join(" ")}\n1 X . . .\n#top 9 9\n"
  first_turn = match opening {
    :reopened => Turn { typed, takes: 1m }
    :resumed | :resumed_stale => Turn { typed, exit_code: 1 }
    :damaged => Turn { typed: "" }
  }

  with_bay([first_turn, Turn { typed: "" }], () => {
    planner = start_command("bay")
    _ = tasks.sleep(10s)
    write_file("bay/stacks.csv", "stack,height\n0,{heights[0]}\n1,{heights[1]}\n2,{heights[2]}\n")
    expect planner.wait_for_exit(2m) == 1

    if opening is :resumed_stale | :damaged { write_file("bay/pattern.txt", typed) }
    match opening {
      :reopened => {}
      :resumed | :resumed_stale =>
        _ = run_command("bay --resume {draft_paths(planner.stderr())[0]}")
      :damaged => _ = run_command("bay")
    }

    expected = stacks.map(stack => "    {heights.get(stack) else 0}").join("")
    expect Planner.grids_seen()[1].lines().filter(line => line.starts_with("#top"))
      == ["#top{expected}"]
  })
}
