// Keeping edits that weren't saved, and resuming them.
import tasks
import unix
import server/scenarios { read_file, run_command, start_command, write_file }
import ../hold { hold_stale_draft }
import ../main { with_bay }
import ../samples { state_of }
import ./grids { bad_grid, bad_rod, new_grid, old_grid, second_grid }
import ./helpers { draft_paths, draft_texts, holds, pause_at_each_operation, save_operations }
import ./planner { Planner, ScriptedPlanner, Turn }

with Planner = ScriptedPlanner()

const first_draft: Str = "tier   02   01\n   3    .    .\n   2  R55    .\n   1  L30    .\n"

const saved_line: Str =
  "lash: saved bay/pattern.txt, and the old pattern is in bay/pattern.txt.bak\n"

const lost_rod_line: Str = "  stack 01, tier 1: R45 in that pattern, . in yours\n"

// Leaves `first_draft` in a draft, and then has a second planner save. Later turns are the scene's.
fn with_overtaken_draft(turns: [Turn], scene: fn(Str)) {
  is_editor_open = each(false, true)
  first = if is_editor_open {
    Turn { typed: first_draft, takes: 1m }
  } else {
    Turn { typed: first_draft, exit_code: 1 }
  }

  with_bay([first, Turn { typed: second_grid }] + turns, () => {
    planner = start_command("bay")
    _ = tasks.sleep(10s)
    expect run_command("bay").exit_code == 0
    expect planner.wait_for_exit(2m) == 1
    scene(draft_paths(planner.stderr())[0])
  })
}

test "errors that are left as they are end the run, and the edits can be resumed" with scenarios {
  with_bay([Turn { typed: bad_grid }, Turn {}, Turn { typed: new_grid }], () => {
    run = run_command("bay")
    expect run.exit_code == 1 and run.stdout == ""
    expect run.stderr.starts_with(
      "lash: the errors weren't mended, so nothing was saved:\n  {bad_rod}\n"
    )
    expect holds(old_grid, backup: none)

    expect run_command("bay --resume {draft_paths(run.stderr)[0]}").exit_code == 0
    expect Planner.grids_seen()[2] == Planner.grids_seen()[1]
    expect read_file("bay/pattern.txt") == new_grid
  })
}

test "an editor that quits with an error saves nothing, but the latest edits are kept"
    with scenarios {
  last_typed = each(none, some(new_grid))
  with_bay([Turn { typed: bad_grid }, Turn { typed: last_typed, exit_code: 1 }], () => {
    run = run_command("bay")
    expect run.exit_code == 1
    expect holds(old_grid, backup: none)
    expect draft_texts(run.stderr)[0] == (last_typed else bad_grid)
  })
}

test "an editor that fails as it writes doesn't lose the grid that was closed before"
    with scenarios {
  with_bay([Turn { typed: bad_grid }, Turn { typed: each("", "tier   02"), exit_code: 1 }], () => {
    run = run_command("bay")
    expect run.exit_code == 1
    expect draft_texts(run.stderr).has(bad_grid)
  })
}

test "edits are kept if a table goes bad while the editor is open" with scenarios {
  with_bay([Turn { typed: new_grid, takes: 1m }], () => {
    planner = start_command("bay")
    _ = tasks.sleep(10s)
    write_file("bay/bridge.csv", "")

    expect planner.wait_for_exit(2m) == 2
    expect holds(old_grid, backup: none)
    expect draft_texts(planner.stderr()) == [new_grid]
  })
}

test "edits are printed if the disk has no room for them" with scenarios {
  with_bay([Turn { typed: bad_grid }, Turn { takes: 1m }], () => {
    planner = start_command("bay")
    _ = tasks.sleep(10s)
    scenarios.set_disk_fault(:full)

    expect planner.wait_for_exit(2m) == 1
    expect planner.stderr().contains("so here they are:\n{Planner.grids_seen()[1]}")
  })
}

test "a planner whose terminal hangs up can resume their edits" with scenarios {
  with_bay([Turn { typed: bad_grid }, Turn { takes: 1m }], () => {
    planner = start_command("bay")
    _ = tasks.sleep(10s)
    planner.signal(:hup)

    expect planner.wait_for_exit(2m) == 129
    expect holds(old_grid, backup: none)
    expect draft_texts(planner.stderr()) == [bad_grid]
  })
}

test "whenever a signal comes, the edits are saved or kept" with scenarios {
  run_as_written()
  last_typed = each(new_grid, bad_grid)
  turns = [Turn { typed: bad_grid }, Turn { typed: last_typed, takes: 1m }, Turn { takes: 1m }]
  with_bay(turns, () => {
    planner = start_command("bay")
    _ = tasks.sleep(10s)
    signal = each(unix.SignalKind.int, :term, :hup)
    (exit_code, _) = pause_at_each_operation(
      save_operations,
      10s,
      () => planner.wait_for_exit(5m),
      () => planner.signal(signal),
    )

    expect exit_code is not none
    if read_file("bay/pattern.txt") == new_grid {
      expect read_file("bay/pattern.txt.bak") == old_grid
      return
    }

    expect exit_code != 0 and read_file("bay/pattern.txt") == old_grid
    drafts = draft_texts(planner.stderr())
    expect drafts.any(draft => draft?.replace("#! {bad_rod}\n", "") == Planner.last_written())
  })
}

test "whenever the disk starts to fail, the edits are saved, kept or printed" with scenarios {
  with_bay([Turn { typed: bad_grid }, Turn { takes: 1m }], () => {
    planner = start_command("bay")
    _ = tasks.sleep(10s)

    // With another container, the grid is sound, and so the disk can also fail during the save.
    is_sound = each(false, true)
    if is_sound { write_file("bay/stacks.csv", "stack,height\n02,3\n01,2\n") }
    good_syncs = each(0..=12)
    scenarios.set_disk_fault(:error_after(good_syncs), optional: true, checks_next_run: false)
    exit_code = planner.wait_for_exit(2m)
    scenarios.set_disk_fault(:ok)

    // So no sync was left out.
    if good_syncs == 12 {
      expect exit_code == if is_sound { 0 } else { 1 }
    }

    pattern = read_file("bay/pattern.txt")
    copies = [read_file("bay/pattern.txt.bak"), read_file("bay/pattern.txt.replaced")]
    expect holds(old_grid, backup: none)
      or (is_sound and pattern == bad_grid and copies.has(old_grid))

    if exit_code == 0 {
      place = if copies[0] == old_grid { "bak" } else { "replaced" }
      expect pattern == bad_grid
      expect planner.stderr().contains("the old pattern is in bay/pattern.txt.{place}")
    } else if planner.stderr().contains("add --resume") {
      expect draft_texts(planner.stderr()) == [Planner.grids_seen()[1]]
    } else {
      expect planner.stderr().contains("so here they are:\n{Planner.grids_seen()[1]}")
    }
  })
}

test "a draft is still there after a power cut" with scenarios {
  with_bay([Turn { typed: bad_grid }, Turn {}], () => {
    draft = draft_paths(run_command("bay").stderr)[0]
    scenarios.main_host().edit_disk((edit disk) => disk.restart(each(0..10)))
    expect read_file(draft) == Planner.grids_seen()[1]
  })
}

test "a draft that nobody overtook needs no confirming, unless it was renamed" with scenarios {
  with_bay([Turn { typed: new_grid, exit_code: 1 }, Turn {}, Turn {}, Turn {}], () => {
    draft = draft_paths(run_command("bay").stderr)[0]
    write_file("/tmp/renamed", new_grid)
    expect run_command("bay --resume /tmp/renamed").exit_code == 1
    expect holds(old_grid, backup: none)

    expect run_command("bay --resume {draft}").stderr == saved_line
    expect read_file("bay/pattern.txt") == new_grid
  })
}

test "a resumed draft can't replace a newer pattern until its planner confirms" with scenarios {
  with_overtaken_draft([Turn {}, Turn {}, Turn {}, Turn {}], draft => {
    run = run_command("bay --resume {draft}")
    expect run.exit_code == 1
    expect run.stderr.contains("this could undo saved work")
    expect Planner.grids_seen()[2].starts_with(first_draft)
    for shown in Planner.grids_seen()[2..] {
      expect shown.contains("#? stack 01, tier 1: R45 in that pattern, . in yours\n")
    }

    // Nor does it get through as the draft of a draft.
    expect run_command("bay --resume {draft_paths(run.stderr)[0]}").exit_code == 1
    expect holds(second_grid, backup: old_grid)
  })
}

test "a planner who replaces a newer pattern is told what differs" with scenarios {
  with_overtaken_draft([Turn { typed: first_draft }], draft => {
    run = run_command("bay --resume {draft}")
    expect run.exit_code == 0
    expect run.stderr == """
      {saved_line}lash: the old pattern may have been newer than your draft:
        stack 02, tier 2: . in that pattern, R55 in yours
        stack 01, tier 1: R45 in that pattern, . in yours

      """

    expect holds(first_draft, backup: second_grid)
  })
}

test "the draft of a stale draft also says what it has undone" with scenarios {
  with_overtaken_draft([Turn {}, Turn {}, Turn { typed: first_draft }], draft => {
    second_draft = draft_paths(run_command("bay --resume {draft}").stderr)[0]
    run = run_command("bay --resume {second_draft}")
    expect run.exit_code == 0 and run.stderr.ends_with(lost_rod_line)
  })
}

test "however often a stale draft is put aside, its save says what it has undone" with scenarios {
  run_as_written()
  with_overtaken_draft([], first => {
    var draft = copy first
    for round in 0..each(0..=2) {
      // The planner leaves the warning, or confirms it, or deletes it all. Then the editor fails.
      warned = hold_stale_draft(first_draft, state_of(second_grid))
      text = each(warned[..], warned.cut_text("?? ").0, first_draft)
      Planner.plan([Turn { typed: "{text}# round {round}\n", exit_code: 1 }])
      draft = draft_paths(run_command("bay --resume {draft}").stderr)[0]
    }

    Planner.plan([Turn { typed: first_draft }])
    run = run_command("bay --resume {draft}")
    expect run.exit_code == 0 and run.stderr.ends_with(lost_rod_line)
  })
}
