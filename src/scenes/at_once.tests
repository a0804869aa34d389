// Several runs in one bay at the same time.
import server/scenarios { CommandResult, read_file, run_command, write_file }
import ../main { with_bay, with_mistake }
import ./grids {
  mistaken_count, mistaken_grid, new_grid, old_grid, previous_count, previous_grid, second_grid,
}
import ./helpers { draft_texts, holds, pause_at_each_operation, save_operations, undo_operations }
import ./planner { Planner, ScriptedPlanner, Turn }

with Planner = ScriptedPlanner()

// The first planner is paused at each file operation in turn, while the second one edits and saves.
test "of two planners at once, neither loses their work" with scenarios {
  set_time_limit(120s)
  other_grid = new_grid.replace("R55", "L70")
  with_bay([Turn { typed: new_grid }, Turn { typed: other_grid }], () => {
    // The pause stays under 30s, after which a stalled read fails as it would on a dead disk.
    (first, paused) = pause_at_each_operation(
      save_operations,
      10s,
      () => run_command("bay"),
      () => run_command("bay"),
    )

    second = paused else return
    pattern = read_file("bay/pattern.txt")
    backup = read_file("bay/pattern.txt.bak")
    var loser_has = backup
    if first.exit_code != 0 or second.exit_code != 0 {
      expect first.exit_code + second.exit_code == 1
      expect backup == old_grid
      loser_has = draft_texts(first.stderr + second.stderr)[0]
    }

    expect (pattern == new_grid and loser_has == other_grid)
      or (pattern == other_grid and loser_has == new_grid)
  })
}

// Without the lock, the paused planner could put a stale pattern over the others' backup.
test "of three planners at once, the backup is the pattern before the last" with scenarios {
  run_as_written()  // The test of two planners already tries damaged inputs.
  grids: List<Text> = ["R55", "L70", "L50"].map(rod => new_grid.replace("R55", rod))
  with_bay(grids.map(grid => Turn { typed: grid }), () => {
    (first, paused) = pause_at_each_operation(
      save_operations,
      10s,
      () => run_command("bay"),
      () => [run_command("bay"), run_command("bay")],
    )

    others = paused else return
    var kept = List<Text?>()
    for run in [first, others[0], others[1]] {
      if run.exit_code != 0 { kept.push(draft_texts(run.stderr)[0]) }
    }

    // Each refused grid is in a draft, and the files hold two of those that were saved.
    saved = grids.filter(grid => not kept.has(grid))
    expect saved.size == 3 - kept.size >= 2
    files = [read_file("bay/pattern.txt"), read_file("bay/pattern.txt.bak")]
    expect saved.count(grid => files.has(grid)) == 2
  })
}

test "a sheet that's printed during a save is that of the old pattern or the new" with scenarios {
  run_as_written()
  with_bay([Turn { typed: new_grid }], () => {
    earlier = run_command("bay --sheet")
    (planner, paused) = pause_at_each_operation(
      save_operations,
      10s,
      () => run_command("bay"),
      () => run_command("bay --sheet"),
    )

    during = paused else return
    expect planner.exit_code == 0 and during.exit_code == 0
    expect during == earlier or during == run_command("bay --sheet")
  })
}

// One is paused at each file operation in turn, while the other runs.
test "of an undo and a save at once, neither loses the other's work" with scenarios {
  set_time_limit(120s)
  run_as_written()
  with_bay([Turn { typed: new_grid }], () => {
    write_file("bay/pattern.txt.bak", second_grid)
    is_undo_paused = each(false, true)
    commands = if is_undo_paused { ("bay --undo", "bay") } else { ("bay", "bay --undo") }
    (first, paused) = pause_at_each_operation(
      undo_operations,
      5s,  // After 10s, a wait for the lock is logged.
      () => run_command(commands.0),
      () => run_command(commands.1),
    )

    second = paused else return
    (undoer, planner) = if is_undo_paused { (first, second) } else { (second, first) }
    second_count = "  length  rods\n 2400 mm     2\n   total     2\n"
    if undoer.exit_code != 0 {
      stderr = "lash: someone else changed the pattern meanwhile, so nothing was undone\n"
      expect undoer == CommandResult { exit_code: 1, stderr } and planner.exit_code == 0
      expect holds(new_grid, backup: old_grid)
    } else if planner.exit_code != 0 {
      expect undoer.stdout == second_count and holds(second_grid, backup: old_grid)
      expect planner.exit_code == 1 and draft_texts(planner.stderr) == [new_grid]
    } else if undoer.stdout == second_count {
      expect holds(new_grid, backup: second_grid)
    } else {
      expect undoer.stdout == "  length  rods\n 2400 mm     1\n   total     1\n"
      expect holds(old_grid, backup: new_grid)
    }
  })
}

test "of two undos at once, one is refused or the second takes the first back" with scenarios {
  set_time_limit(120s)
  run_as_written()
  with_mistake(() => {
    (first, paused) = pause_at_each_operation(
      undo_operations,
      10s,
      () => run_command("bay --undo"),
      () => run_command("bay --undo"),
    )

    second = paused else return
    outcomes = [(first.exit_code, first.stdout), (second.exit_code, second.stdout)].sorted()
    if holds(previous_grid, backup: mistaken_grid) {
      expect outcomes == [(0, previous_count), (1, "")]
    } else {
      expect holds(mistaken_grid, backup: previous_grid)
      expect outcomes == [(0, previous_count), (0, mistaken_count)]
    }
  })
}
