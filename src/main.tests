// These tests run the real main on a simulated machine, where a script plays the planner.
import file_details
import sim
import tasks
import unix
import server/scenarios { CommandResult, read_file, run_command, start_command, write_file }
import ./hold { hold_stale_draft }
import ./samples { bridge_csv, stacks_csv, state_of }

// What the planner does, one time that the editor opens.
data Turn { typed: Text? = none, takes: Duration = 0s, exit_code: u8 = 0 }

port Planner {
  plan(take turns: List<Turn>)
  next_turn(grid: Str) -> Turn
  grids_seen() -> List<Text>
  note_written(grid: Str)
  last_written() -> Text
}

shared type ScriptedPlanner { turns: List<Turn> = [], grids: List<Text> = [], written: Text = "" }

ScriptedPlanner is Planner {
  fn plan(edit self, take turns: List<Turn>) { @turns = turns }

  fn next_turn(edit self, grid: Str) -> Turn {
    @grids.push(grid)
    @turns.remove(0)
  }

  fn grids_seen(self) -> List<Text> { @grids }

  fn note_written(edit self, grid: Str) { @written = grid }

  fn last_written(self) -> Text { @written }
}

with Planner = ScriptedPlanner {}

fn editor() -> u8 {
  // `user.any_editor` starts a shell, and names the file in this variable.
  file = Env.get("APP_FILE") else panic("the editor is given a file")
  turn = Planner.next_turn(io.read_text("{file}") catch e { panic("{e}") })
  _ = tasks.sleep(turn.takes)
  if turn.typed is some(text) {
    io.save("{file}", text) catch e { panic("{e}") }
    Planner.note_written(text)
  }

  turn.exit_code
}

const old_grid: Str = "tier   02   01\n   3    .    .\n   2    .    .\n   1  L30    .\n"
const new_grid: Str = "tier   02   01\n   3    .    .\n   2  R55    .\n   1  L30  R45\n"
const bad_grid: Str = "tier   02   01\n   3    .    .\n   2  R55  L55\n   1  L30  R45\n"
const bad_rod: Str = "stack 01, tier 2, L55: the stack is only loaded to tier 1"

fn with_bay(turns: [Turn], editor_setting: Str = "EDITOR=vi", scene: fn()) {
  Planner.plan(copy turns)
  scenarios.run(
    main,
    autostart: false,
    settings: [editor_setting],
    files: [
      ("bay/stacks.csv", stacks_csv),
      ("bay/bridge.csv", bridge_csv),
      ("bay/pattern.txt", old_grid),
      ("/tmp/other", ""),
    ],
    other_programs: _ => editor(),
    scene,
  )
}

test "a bad rod reopens the grid, and the mended one is saved and counted" with scenarios {
  with_bay([Turn { typed: bad_grid }, Turn { typed: new_grid }], () => {
    expect run_command("bay") == CommandResult {
      stdout: "  length  rods\n 2400 mm     2\n 4600 mm     1\n   total     3\n",
      stderr: "lash: saved bay/pattern.txt, and the old pattern is in bay/pattern.txt.bak\n",
    }

    expect Planner.grids_seen()[0].contains(old_grid)
    expect Planner.grids_seen()[1] == bad_grid.replace("L55\n", "L55\n#! {bad_rod}\n")
    expect holds(new_grid, backup: old_grid)
  })
}

test "closing the grid as it is prints the count again" with scenarios {
  with_bay([Turn {}], () => {
    expect run_command("bay") == CommandResult {
      stdout: "  length  rods\n 2400 mm     1\n   total     1\n",
      stderr: "lash: bay/pattern.txt is unchanged\n",
    }

    expect holds(old_grid, backup: none)
  })
}

test "emptying the grid cancels" with scenarios {
  with_bay([Turn { typed: bad_grid }, Turn { typed: "\n" }], () => {
    expect run_command("bay") == CommandResult {
      exit_code: 1,
      stderr: "lash: the grid was emptied, so nothing was saved\n",
    }

    expect holds(old_grid, backup: none)
  })
}

test "a saved rod is refused once its container is gone" with scenarios {
  with_bay([Turn { takes: 1m }, Turn {}], () => {
    planner = start_command("bay")
    _ = tasks.sleep(10s)
    write_file("bay/stacks.csv", "stack,height\n02,0\n01,1\n")

    expect planner.wait_for_exit(2m) == 1
    expect planner.stdout() == ""
    expect Planner.grids_seen()[1].contains("#! stack 02, tier 1, L30: the stack is empty\n")
    expect holds(old_grid, backup: none)
  })
}

test "the editor doesn't open on missing or bad tables" with scenarios {
  with_bay([], () => {
    expect run_command("other")
      == CommandResult { exit_code: 2, stderr: "lash: other/stacks.csv: no such file or folder\n" }

    write_file("bay/stacks.csv", "stack,height\n")
    expect run_command("bay")
      == CommandResult { exit_code: 2, stderr: "lash: stacks.csv: it lists no stacks\n" }
  })
}

test "an editor has to be named" with scenarios {
  with_bay([], "EDITOR=", () => {
    expect run_command("bay") == CommandResult {
      exit_code: 2,
      stderr: "lash: set VISUAL or EDITOR to your editor's command\n",
    }
  })
}

test "a count that can't be printed is reported, and the pattern stays saved" with scenarios {
  with_bay([Turn { typed: new_grid }], () => {
    planner = start_command("bay")
    planner.close_output()
    expect planner.wait_for_exit(1m) == 3
    expect read_file("bay/pattern.txt") == new_grid
  })
}

// Each draft that the planner is told of.
fn draft_paths(stderr: Str) -> List<Text> {
  stderr.lines().filter_map(line => line.cut_text("add --resume ").1).map(path => copy path)
}

fn draft_texts(stderr: Str) -> List<Text?> { draft_paths(stderr).map(path => read_file(path)) }

// These are more file operations than each job makes.
const save_operations = 140
const undo_operations = 200

// Pauses `first` at each of its file operations in turn, for up to `pause`, and runs `second` then.
// The second result is none in the runs where `first` has ended by that time.
fn pause_at_each_operation<A, B>(
  operations: Int,
  pause: Duration,
  first: concurrent fn() -> A,
  second: concurrent fn() -> B,
) -> (A, B?) {
  operation = each(1..=operations)
  results = sim.pause_at_file_operation(operation, pause, first, _ => second())

  // So no operation was left out.
  if operation == 1 { expect results.1 is not none }
  if operation == operations { expect results.1 is none }
  results
}

test "errors that are left as they are end the run, and the edits can be resumed" with scenarios {
  with_bay([Turn { typed: bad_grid }, Turn {}, Turn { typed: new_grid }], () => {
    run = run_command("bay")
    expect run.exit_code == 1 and run.stdout == ""
    expect run.stderr.starts_with(
      "lash: the errors weren't mended, so nothing was saved:\n  {bad_rod}\n"
    )
    expect holds(old_grid, backup: none)

    expect run_command("bay --resume {draft_paths(run.stderr)[0]}").exit_code == 0
    expect Planner.grids_seen()[2] == Planner.grids_seen()[1]
    expect read_file("bay/pattern.txt") == new_grid
  })
}

test "an editor that quits with an error saves nothing, but the latest edits are kept"
    with scenarios {
  last_typed = each(none, some(new_grid))
  with_bay([Turn { typed: bad_grid }, Turn { typed: last_typed, exit_code: 1 }], () => {
    run = run_command("bay")
    expect run.exit_code == 1
    expect holds(old_grid, backup: none)
    expect draft_texts(run.stderr)[0] == (last_typed else bad_grid)
  })
}

test "edits are kept if a table goes bad while the editor is open" with scenarios {
  with_bay([Turn { typed: new_grid, takes: 1m }], () => {
    planner = start_command("bay")
    _ = tasks.sleep(10s)
    write_file("bay/bridge.csv", "")

    expect planner.wait_for_exit(2m) == 2
    expect holds(old_grid, backup: none)
    expect draft_texts(planner.stderr()) == [new_grid]
  })
}

test "edits are printed if the disk has no room for them" with scenarios {
  with_bay([Turn { typed: bad_grid }, Turn { takes: 1m }], () => {
    planner = start_command("bay")
    _ = tasks.sleep(10s)
    scenarios.set_disk_fault(:full)

    expect planner.wait_for_exit(2m) == 1
    expect planner.stderr().contains("so here they are:\n{Planner.grids_seen()[1]}")
  })
}

const first_draft: Str = "tier   02   01\n   3    .    .\n   2  R55    .\n   1  L30    .\n"
const second_grid: Str = "tier   02   01\n   3    .    .\n   2    .    .\n   1  L30  R45\n"

const saved_line: Str =
  "lash: saved bay/pattern.txt, and the old pattern is in bay/pattern.txt.bak\n"

// Leaves `first_draft` in a draft, and then has a second planner save. Later turns are the scene's.
fn with_overtaken_draft(turns: [Turn], scene: fn(Str)) {
  is_editor_open = each(false, true)
  first = if is_editor_open {
    Turn { typed: first_draft, takes: 1m }
  } else {
    Turn { typed: first_draft, exit_code: 1 }
  }

  with_bay([first, Turn { typed: second_grid }] + turns, () => {
    planner = start_command("bay")
    _ = tasks.sleep(10s)
    expect run_command("bay").exit_code == 0
    expect planner.wait_for_exit(2m) == 1
    scene(draft_paths(planner.stderr())[0])
  })
}

test "a resumed draft can't replace a newer pattern until its planner confirms" with scenarios {
  with_overtaken_draft([Turn {}, Turn {}, Turn {}, Turn {}], draft => {
    run = run_command("bay --resume {draft}")
    expect run.exit_code == 1
    expect run.stderr.contains("this could undo saved work")
    expect Planner.grids_seen()[2].starts_with(first_draft)
    for shown in Planner.grids_seen()[2..] {
      expect shown.contains("#? stack 01, tier 1: R45 in that pattern, . in yours\n")
    }

    // Nor does it get through as the draft of a draft.
    expect run_command("bay --resume {draft_paths(run.stderr)[0]}").exit_code == 1
    expect holds(second_grid, backup: old_grid)
  })
}

test "a planner who replaces a newer pattern is told what differs" with scenarios {
  with_overtaken_draft([Turn { typed: first_draft }], draft => {
    run = run_command("bay --resume {draft}")
    expect run.exit_code == 0
    expect run.stderr == """
      {saved_line}lash: the old pattern may have been newer than your draft:
        stack 02, tier 2: . in that pattern, R55 in yours
        stack 01, tier 1: R45 in that pattern, . in yours

      """

    expect holds(first_draft, backup: second_grid)
  })
}

test "a draft that nobody overtook needs no confirming, unless it was renamed" with scenarios {
  with_bay([Turn { typed: new_grid, exit_code: 1 }, Turn {}, Turn {}, Turn {}], () => {
    draft = draft_paths(run_command("bay").stderr)[0]
    write_file("/tmp/renamed", new_grid)
    expect run_command("bay --resume /tmp/renamed").exit_code == 1
    expect holds(old_grid, backup: none)

    expect run_command("bay --resume {draft}").stderr == saved_line
    expect read_file("bay/pattern.txt") == new_grid
  })
}

// The first planner is paused at each file operation in turn, while the second one edits and saves.
test "of two planners at once, neither loses their work" with scenarios {
  set_time_limit(120s)
  other_grid = new_grid.replace("R55", "L70")
  with_bay([Turn { typed: new_grid }, Turn { typed: other_grid }], () => {
    // The pause stays under 30s, after which a stalled read fails as it would on a dead disk.
    (first, paused) = pause_at_each_operation(
      save_operations,
      10s,
      () => run_command("bay"),
      () => run_command("bay"),
    )

    second = paused else return
    pattern = read_file("bay/pattern.txt")
    backup = read_file("bay/pattern.txt.bak")
    var loser_has = backup
    if first.exit_code != 0 or second.exit_code != 0 {
      expect first.exit_code + second.exit_code == 1
      expect backup == old_grid
      loser_has = draft_texts(first.stderr + second.stderr)[0]
    }

    expect (pattern == new_grid and loser_has == other_grid)
      or (pattern == other_grid and loser_has == new_grid)
  })
}

// Without the lock, the paused planner could put a stale pattern over the others' backup.
test "of three planners at once, the backup is the pattern before the last" with scenarios {
  run_as_written()  // The test of two planners already tries damaged inputs.
  grids: List<Text> = ["R55", "L70", "L50"].map(rod => new_grid.replace("R55", rod))
  with_bay(grids.map(grid => Turn { typed: grid }), () => {
    (first, paused) = pause_at_each_operation(
      save_operations,
      10s,
      () => run_command("bay"),
      () => [run_command("bay"), run_command("bay")],
    )

    others = paused else return
    var kept = List<Text?>()
    for run in [first, others[0], others[1]] {
      if run.exit_code != 0 { kept.push(draft_texts(run.stderr)[0]) }
    }

    // Each refused grid is in a draft, and the files hold two of those that were saved.
    saved = grids.filter(grid => not kept.has(grid))
    expect saved.size == 3 - kept.size >= 2
    files = [read_file("bay/pattern.txt"), read_file("bay/pattern.txt.bak")]
    expect saved.count(grid => files.has(grid)) == 2
  })
}

test "whenever the disk starts to fail, the edits are saved, kept or printed" with scenarios {
  with_bay([Turn { typed: bad_grid }, Turn { takes: 1m }], () => {
    planner = start_command("bay")
    _ = tasks.sleep(10s)

    // With another container, the grid is sound, and so the disk can also fail during the save.
    is_sound = each(false, true)
    if is_sound { write_file("bay/stacks.csv", "stack,height\n02,3\n01,2\n") }
    good_syncs = each(0..=12)
    scenarios.set_disk_fault(:error_after(good_syncs), optional: true, checks_next_run: false)
    exit_code = planner.wait_for_exit(2m)
    scenarios.set_disk_fault(:ok)

    // So no sync was left out.
    if good_syncs == 12 {
      expect exit_code == if is_sound { 0 } else { 1 }
    }

    pattern = read_file("bay/pattern.txt")
    copies = [read_file("bay/pattern.txt.bak"), read_file("bay/pattern.txt.replaced")]
    expect holds(old_grid, backup: none)
      or (is_sound and pattern == bad_grid and copies.has(old_grid))

    if exit_code == 0 {
      place = if copies[0] == old_grid { "bak" } else { "replaced" }
      expect pattern == bad_grid
      expect planner.stderr().contains("the old pattern is in bay/pattern.txt.{place}")
    } else if planner.stderr().contains("add --resume") {
      expect draft_texts(planner.stderr()) == [Planner.grids_seen()[1]]
    } else {
      expect planner.stderr().contains("so here they are:\n{Planner.grids_seen()[1]}")
    }
  })
}

test "a draft is still there after a power cut" with scenarios {
  with_bay([Turn { typed: bad_grid }, Turn {}], () => {
    draft = draft_paths(run_command("bay").stderr)[0]
    scenarios.main_host().edit_disk((edit disk) => disk.restart(each(0..10)))
    expect read_file(draft) == Planner.grids_seen()[1]
  })
}

test "a bay's first pattern is saved with no backup" with scenarios {
  with_bay([Turn { typed: new_grid }], () => {
    scenarios.remove_file("bay/pattern.txt")
    expect run_command("bay").stderr == "lash: saved bay/pattern.txt\n"
    expect holds(new_grid, backup: none)
  })
}

test "a pattern that was cut short isn't counted or saved as if it were whole" with scenarios {
  with_bay([Turn {}, Turn {}], () => {
    cut = each(new_grid.replace("   1  L30  R45\n", ""), "")
    write_file("bay/pattern.txt", cut)
    write_file("bay/pattern.txt.bak", old_grid)

    run = run_command("bay")
    expect run.exit_code == 1 and run.stdout == ""
    expect Planner.grids_seen()[0].contains("cut short")
    expect holds(cut, backup: old_grid)
  })
}

test "printing the count again after the stow has grown keeps the backup" with scenarios {
  with_bay([Turn { typed: new_grid }, Turn {}], () => {
    count = run_command("bay").stdout
    write_file("bay/stacks.csv", "stack,height\n02,4\n01,1\n")

    expect run_command("bay")
      == CommandResult { stdout: count, stderr: "lash: bay/pattern.txt is unchanged\n" }
    expect read_file("bay/pattern.txt.bak") == old_grid
  })
}

test "an editor that fails as it writes doesn't lose the grid that was closed before"
    with scenarios {
  with_bay([Turn { typed: bad_grid }, Turn { typed: each("", "tier   02"), exit_code: 1 }], () => {
    run = run_command("bay")
    expect run.exit_code == 1
    expect draft_texts(run.stderr).has(bad_grid)
  })
}

test "a planner whose terminal hangs up can resume their edits" with scenarios {
  with_bay([Turn { typed: bad_grid }, Turn { takes: 1m }], () => {
    planner = start_command("bay")
    _ = tasks.sleep(10s)
    planner.signal(:hup)

    expect planner.wait_for_exit(2m) == 129
    expect holds(old_grid, backup: none)
    expect draft_texts(planner.stderr()) == [bad_grid]
  })
}

test "whenever a signal comes, the edits are saved or kept" with scenarios {
  run_as_written()
  last_typed = each(new_grid, bad_grid)
  turns = [Turn { typed: bad_grid }, Turn { typed: last_typed, takes: 1m }, Turn { takes: 1m }]
  with_bay(turns, () => {
    planner = start_command("bay")
    _ = tasks.sleep(10s)
    signal = each(unix.SignalKind.int, :term, :hup)
    (exit_code, _) = pause_at_each_operation(
      save_operations,
      10s,
      () => planner.wait_for_exit(5m),
      () => planner.signal(signal),
    )

    expect exit_code is not none
    if read_file("bay/pattern.txt") == new_grid {
      expect read_file("bay/pattern.txt.bak") == old_grid
      return
    }

    expect exit_code != 0 and read_file("bay/pattern.txt") == old_grid
    drafts = draft_texts(planner.stderr())
    expect drafts.any(draft => draft?.replace("#! {bad_rod}\n", "") == Planner.last_written())
  })
}

const undone_line: Str = "  stack 01, tier 1: R45 in that pattern, . in yours\n"

test "the draft of a stale draft also says what it has undone" with scenarios {
  with_overtaken_draft([Turn {}, Turn {}, Turn { typed: first_draft }], draft => {
    second_draft = draft_paths(run_command("bay --resume {draft}").stderr)[0]
    run = run_command("bay --resume {second_draft}")
    expect run.exit_code == 0 and run.stderr.ends_with(undone_line)
  })
}

test "however often a stale draft is put aside, its save says what it has undone" with scenarios {
  run_as_written()
  with_overtaken_draft([], first => {
    var draft = copy first
    for round in 0..each(0..=2) {
      // The planner leaves the warning, or confirms it, or deletes it all. Then the editor fails.
      warned = hold_stale_draft(first_draft, state_of(second_grid))
      text = each(warned[..], warned.cut_text("?? ").0, first_draft)
      Planner.plan([Turn { typed: "{text}# round {round}\n", exit_code: 1 }])
      draft = draft_paths(run_command("bay --resume {draft}").stderr)[0]
    }

    Planner.plan([Turn { typed: first_draft }])
    run = run_command("bay --resume {draft}")
    expect run.exit_code == 0 and run.stderr.ends_with(undone_line)
  })
}

const bay_22_stacks: Str = "stack,height\n04,3\n02,4\n01,4\n03,1\n"
const bridge_heading: Str = "eye,stack,tier,min_angle,max_angle,length_mm"

const bay_22_bridge: Text = """
  {bridge_heading}
  04-low,04,2,35,50,2400
  04-high,04,3,55,70,4600
  02-low,02,2,35,50,2400
  02-high,02,3,55,70,4600
  01-low,01,2,35,50,2400
  01-high,01,3,55,70,4600
  03-low,03,2,35,50,2400
  03-high,03,3,55,70,4600

  """

// It ends on line 7, in the middle of a length.
const cut_bridge: Text = "{bay_22_bridge.cut_text("01-high").0}01-high,01,3,55,70,46"

const bay_22_grid: Str = """
  tier   04   02   01   03
     4    .    .    .    .
     3    .    .    .    .
     2  L45    .    .    .
     1    .    .    .    .

  """

fn too_short(line: Int) -> Text {
  "lash: bridge.csv: length_mm: must be at least 1000, on line {line}\n"
}

test "a length below 1000 mm is refused in any row, before the editor opens" with scenarios {
  cases: List<(Text, Int)> = [
    (cut_bridge, 7),
    ("{cut_bridge}0", 7),
    ("{bridge_heading}\na,04,2,35,50,1000\nb,04,3,55,70,999\n", 3),
    ("{bridge_heading}\na,04,2,35,50,2400\nb,09,5,55,70,240\nc,02,2,35,50,2400\n", 3),
    ("{bridge_heading}\na,04,2,35,50,0\n", 2),
    ("length_mm,eye,stack,tier,min_angle,max_angle\n2400,a,04,2,35,50\n5,b,04,3,55,70\n", 3),
  ]

  with_bay([Turn {}], () => {
    (bridge, line) = each(cases)
    write_file("bay/stacks.csv", bay_22_stacks)
    write_file("bay/bridge.csv", bridge)
    write_file("bay/pattern.txt", bay_22_grid)
    if each(false, true) { scenarios.remove_file("bay/pattern.txt") }
    write_file("draft.txt", bay_22_grid)

    expect run_command(each("bay", "bay --resume draft.txt"))
      == CommandResult { exit_code: 2, stderr: too_short(line) }
    expect Planner.grids_seen() == []
  })
}

test "a length that's cut while the editor is open is refused, and the edits are kept"
    with scenarios {
  with_bay([Turn { typed: new_grid, takes: 1m }], () => {
    planner = start_command("bay")
    _ = tasks.sleep(10s)
    write_file("bay/bridge.csv", bridge_csv.trim_suffix("00"))

    expect planner.wait_for_exit(2m) == 2
    expect planner.stdout() == "" and planner.stderr().starts_with(too_short(6))
    expect holds(old_grid, backup: none)
    expect draft_texts(planner.stderr()) == [new_grid]
  })
}

test "mending a damaged pattern keeps the last whole one, and says where the damage went"
    with scenarios {
  with_bay([Turn { typed: new_grid }, Turn { typed: second_grid }], () => {
    expect run_command("bay").exit_code == 0
    write_file("bay/pattern.txt", "")

    run = run_command("bay")
    expect read_file("bay/pattern.txt.bak") == old_grid
    expect read_file("bay/pattern.txt.damaged") == ""
    expect read_file("bay/pattern.txt") == second_grid
    expect run.exit_code == 0
    expect run.stderr
      == "lash: saved bay/pattern.txt, and the damaged file is in bay/pattern.txt.damaged\n"
  })
}

test "if a damaged pattern can't be copied, nothing is saved and the edits are kept"
    with scenarios {
  with_bay([Turn { typed: new_grid }], () => {
    write_file("bay/pattern.txt", "tier")
    write_file("bay/pattern.txt.damaged/in-the-way", "")

    run = run_command("bay")
    expect run.exit_code == 2 and run.stdout == ""
    expect run.stderr.starts_with("lash: bay/pattern.txt.damaged: it's a folder\n")
    expect draft_texts(run.stderr) == [new_grid]
    expect holds("tier", backup: none)
  })
}

const old_heights: Str = "#top    3    4    4    1\n"
const new_heights: Str = "#top    3    4    4    3\n"

fn with_bay_22(turns: [Turn], scene: fn()) {
  with_bay(turns, () => {
    write_file("bay/stacks.csv", bay_22_stacks)
    write_file("bay/bridge.csv", bay_22_bridge)
    scenarios.remove_file("bay/pattern.txt")
    scene()
  })
}

fn load_stack_03() {
  write_file("bay/stacks.csv", bay_22_stacks.replace("03,1", "03,3"))
}

test "a resumed draft shows the heights as they are now" with scenarios {
  with_bay_22([Turn { typed: bay_22_grid + old_heights, exit_code: 1 }, Turn {}], () => {
    draft = draft_paths(run_command("bay").stderr)[0]
    load_stack_03()

    expect run_command("bay --resume {draft}").exit_code == 0
    expect Planner.grids_seen()[1] == bay_22_grid + new_heights
  })
}

test "a grid reopens with the heights as they are now, and then stops if it's left alone"
    with scenarios {
  typed = bay_22_grid.replace("L45", "L89") + old_heights
  with_bay_22([Turn { typed }, Turn { takes: 1m }, Turn {}], () => {
    planner = start_command("bay")
    _ = tasks.sleep(10s)
    load_stack_03()

    expect planner.wait_for_exit(2m) == 1
    expect planner.stderr().starts_with("lash: the errors weren't mended")
    grids = Planner.grids_seen()
    expect grids.size == 3 and grids[1].ends_with(old_heights)
    expect grids[2] == grids[1].replace(old_heights, new_heights)
  })
}

type Few = Int where 0 <= it <= 3
type Opening = reopened | resumed | resumed_stale | damaged

// The harm to avoid: a planner reads a height that isn't that of the stack above it.
test "however a grid comes to open, each column has its stack's latest height" (
  opening: Opening,
  heights: [Few; 3],
  swaps: [Few; 3],
) with scenarios {
  run_as_written()

  // Stack 3 isn't listed. The planner has moved the columns, but not the old heights.
  var stacks = [0, 1, 2, 3]
  for at, other in swaps { stacks.swap(at, other) }
  typed = "tier {stacks.map(stack => "{stack}").join(" ")}\n1 X . . .\n#top 9 9\n"
  first_turn = match opening {
    :reopened => Turn { typed, takes: 1m }
    :resumed | :resumed_stale => Turn { typed, exit_code: 1 }
    :damaged => Turn { typed: "" }
  }

  with_bay([first_turn, Turn { typed: "" }], () => {
    planner = start_command("bay")
    _ = tasks.sleep(10s)
    write_file("bay/stacks.csv", "stack,height\n0,{heights[0]}\n1,{heights[1]}\n2,{heights[2]}\n")
    expect planner.wait_for_exit(2m) == 1

    if opening is :resumed_stale | :damaged { write_file("bay/pattern.txt", typed) }
    match opening {
      :reopened => {}
      :resumed | :resumed_stale =>
        _ = run_command("bay --resume {draft_paths(planner.stderr())[0]}")
      :damaged => _ = run_command("bay")
    }

    expected = stacks.map(stack => "    {heights.get(stack) else 0}").join("")
    expect Planner.grids_seen()[1].lines().filter(line => line.starts_with("#top"))
      == ["#top{expected}"]
  })
}

test "pairs are checked rod by rod, saved in lash's spelling and counted" with scenarios {
  typed = "tier 4 2 1 3\n4 . . . .\n3 x60 . X75 .\n2 r50/l45 L45/L50 L45/R45 .\n1 . . . .\n"
  mended = typed.replace("X75", ".").replace("L45/L50", "L45")
  saved = """
    tier      04   02   01   03
       4       .    .    .    .
       3     X60    .    .    .
       2 L45/R50  L45  X45    .
       1       .    .    .    .

    """

  with_bay_22([Turn { typed }, Turn { typed: mended }, Turn {}], () => {
    count = "  length  rods\n 2400 mm     5\n 4600 mm     2\n   total     7\n"
    expect run_command("bay")
      == CommandResult { stdout: count, stderr: "lash: saved bay/pattern.txt\n" }
    expect read_file("bay/pattern.txt") == saved
    expect Planner.grids_seen()[1].lines().filter(line => line.starts_with("#!")) == [
      "#! stack 01, tier 3, L75: no eye reaches it at 75 degrees (eye 01-high reaches 55 to 70)",
      "#! stack 01, tier 3, R75: no eye reaches it at 75 degrees (eye 01-high reaches 55 to 70)",
      "#! stack 02, tier 2, L45/L50: two rods pull the same way",
    ]

    expect run_command("bay").stdout == count
    expect Planner.grids_seen()[2].ends_with("{saved}#top       3    4    4    1\n")
  })
}

const crossed_grid: Str = """
  tier   04   02   01   03
     4    .    .    .    .
     3  L60    .    .    .
     2  X45    .    .    .
     1    .    .    .    .

  """

const sheet_columns: Str = "stack  tier      pulls  angle   length"

const crossed_sheet: Text = """
  {sheet_columns}
     04     2       port     45  2400 mm
     04     2  starboard     45  2400 mm
     04     3       port     60  4600 mm

    length  rods
   2400 mm     2
   4600 mm     1
     total     3

  """

// No editor is named, and the backup is a sound pattern.
fn with_saved(pattern: Str, scene: fn()) {
  with_bay([], "EDITOR=", () => {
    write_file("bay/stacks.csv", bay_22_stacks)
    write_file("bay/bridge.csv", bay_22_bridge)
    write_file("bay/pattern.txt", pattern)
    write_file("bay/pattern.txt.bak", bay_22_grid)
    scene()
  })
}

test "the sheet is printed from a read-only folder, under the bay's name as typed" with scenarios {
  with_saved(crossed_grid, () => {
    scenarios.main_host().run_function(() => {
      for name in io.list_names("bay") { file_details.chmod("bay/{name}", 0o444) }
      file_details.chmod("bay", 0o555)
    })

    name = each("bay", "bay/", "./bay")
    expect run_command("{name} --sheet")
      == CommandResult { stdout: "Rigging sheet for {name}\n{crossed_sheet}" }
    expect holds(crossed_grid, backup: bay_22_grid)
  })
}

test "the sheet has each rod's own length, however the pattern is spelled" with scenarios {
  with_saved("tier 01 02\n2 r60/l40 x50\n1 R30 .\n", () => {
    write_file("bay/stacks.csv", "stack,height\n02,2\n01,2\n")
    write_file(
      "bay/bridge.csv",
      """
        {bridge_heading}
        a,01,1,30,30,1000
        b,01,2,35,50,2400
        c,01,2,40,60,12000
        d,02,2,35,50,2400
        e,02,2,50,70,4600
        """,
    )

    stdout = """
      Rigging sheet for bay
      {sheet_columns}
         02     2       port     50  2400 mm
         02     2  starboard     50  2400 mm
         01     1  starboard     30  1000 mm
         01     2       port     40  2400 mm
         01     2  starboard     60 12000 mm

        length  rods
       1000 mm     1
       2400 mm     3
      12000 mm     1
         total     5

      """

    expect run_command("bay --sheet") == CommandResult { stdout }
  })
}

test "the sheet doesn't mind what has been loaded, or has gone with no rods" with scenarios {
  (pattern, rest) = each(
    (crossed_grid, crossed_sheet[..]),
    (
      bay_22_grid.replace("L45", "  .")[..],
      "{sheet_columns}\n\n  length  rods\n   total     0\n"[..],
    ),
  )

  with_saved(pattern, () => {
    write_file("bay/stacks.csv", "stack,height\n{each("06,2\n04,5\n02,4\n01,4", "04,3")}\n")
    expect run_command("bay --sheet") == CommandResult { stdout: "Rigging sheet for bay\n{rest}" }
  })
}

fn refusal(errors: [Str]) -> CommandResult {
  stderr = "lash: these rods can't be rigged, so there's no sheet:\n  {errors.join("\n  ")}\n"
  CommandResult { exit_code: 1, stderr }
}

test "there's no sheet if half of a pair has no eye" with scenarios {
  with_saved(
    "tier 04 02 01 03\n4 . . . .\n3 X60 X60 L60/R75 .\n2 X45 X45 X45 .\n1 . . . .\n",
    () => {
      expect run_command("bay --sheet") == refusal([
        "stack 01, tier 3, R75: no eye reaches it at 75 degrees (eye 01-high reaches 55 to 70)",
      ])
    },
  )
}

test "there's no sheet if containers have gone, and each of their rods is named" with scenarios {
  with_saved("tier 04 02 01 03\n4 . . . .\n3 X60 X60 X60 .\n2 X45 X45 X45 .\n1 . . . .\n", () => {
    write_file("bay/stacks.csv", bay_22_stacks.replace("04,3", "04,2"))
    expect run_command("bay --sheet") == refusal([
      "stack 04, tier 3, L60: the stack is only loaded to tier 2",
      "stack 04, tier 3, R60: the stack is only loaded to tier 2",
    ])

    write_file("bay/stacks.csv", bay_22_stacks.replace("02,4\n", ""))
    expect run_command("bay --sheet") == refusal([
      "stack 02, tier 3, L60: this bay has no such stack",
      "stack 02, tier 3, R60: this bay has no such stack",
      "stack 02, tier 2, L45: this bay has no such stack",
      "stack 02, tier 2, R45: this bay has no such stack",
    ])
  })
}

test "an eye's name can't add a line to the sheet's errors" with scenarios {
  with_saved("tier 4\n1 L10\n", () => {
    write_file("bay/bridge.csv", "{bridge_heading}\n\"a\nb\",4,1,30,40,2400")
    run = run_command("bay --sheet")
    expect run.exit_code == 1 and run.stderr.lines().size == 2
  })
}

test "a missing or damaged pattern has no sheet, and a bad table is refused first" with scenarios {
  with_saved(crossed_grid, () => {
    damage = ["L45/L50", "L45/L45", "L45/", "L45/.", "L45R45", "X45/R50", "L45/R45/L50"].map(
      code => crossed_grid.replace("X45", code)
    )
    damaged = "lash: pattern.txt is damaged or cut short. To mend it, leave out --sheet\n"
    for text in damage + ["", crossed_grid.trim_end(), crossed_grid.cut_text("   1 ").0] {
      write_file("bay/pattern.txt", text)
      expect run_command("bay --sheet") == CommandResult { exit_code: 2, stderr: damaged }
    }

    if each(false, true) {
      scenarios.remove_file("bay/pattern.txt")
      scenarios.remove_file("bay/pattern.txt.bak")
      unsaved = "lash: no pattern has been saved, so there's no sheet\n"
      expect run_command("bay --sheet") == CommandResult { exit_code: 2, stderr: unsaved }
    }

    write_file("bay/bridge.csv", cut_bridge)
    expect run_command("bay --sheet") == CommandResult { exit_code: 2, stderr: too_short(7) }
  })
}

test "a draft has no sheet" with scenarios {
  with_saved(crossed_grid, () => {
    write_file("draft.txt", crossed_grid)
    run = run_command(each("bay --sheet --resume draft.txt", "--resume missing other --sheet"))
    expect run.exit_code == 2 and run.stdout == ""
    expect run.stderr.contains("--sheet can't be used with --resume")
  })
}

test "a sheet that can't be printed is reported" with scenarios {
  with_saved(crossed_grid, () => {
    gang = start_command("bay --sheet")
    gang.close_output()
    expect gang.wait_for_exit(1m) == 3
  })
}

test "a sheet that's printed during a save is that of the old pattern or the new" with scenarios {
  run_as_written()
  with_bay([Turn { typed: new_grid }], () => {
    earlier = run_command("bay --sheet")
    (planner, paused) = pause_at_each_operation(
      save_operations,
      10s,
      () => run_command("bay"),
      () => run_command("bay --sheet"),
    )

    during = paused else return
    expect planner.exit_code == 0 and during.exit_code == 0
    expect during == earlier or during == run_command("bay --sheet")
  })
}

const mistaken_grid: Str = """
  tier   04   02   01   03
     4    .    .    .    .
     3    .    .  R70    .
     2    .    .    .    .
     1    .    .    .    .

  """

const previous_grid: Str = """
  tier   04      02   01   03
     4    .       .    .    .
     3  L60       .    .    .
     2  X45 L40/R50    .    .
     1    .       .    .    .

  """

const mistaken_count: Str = "  length  rods\n 4600 mm     1\n   total     1\n"
const previous_count: Str = "  length  rods\n 2400 mm     4\n 4600 mm     1\n   total     5\n"
const put_back_news: Str = "lash: put back the previous pattern"

const swapped_line: Text =
  "{put_back_news}, and the one that it replaced is in bay/pattern.txt.bak\n"

fn with_mistake(scene: fn()) {
  with_saved(mistaken_grid, () => {
    write_file("bay/pattern.txt.bak", previous_grid)
    scene()
  })
}

fn holds(pattern: Str?, backup: Str?) -> Bool {
  read_file("bay/pattern.txt") == pattern and read_file("bay/pattern.txt.bak") == backup
}

test "an undo puts the backup back and counts it, and a second one takes that back" with scenarios {
  with_mistake(() => {
    expect run_command("bay --undo")
      == CommandResult { stdout: previous_count, stderr: swapped_line }
    expect holds(previous_grid, backup: mistaken_grid)
    expect run_command("bay --sheet").stdout == """
      Rigging sheet for bay
      {sheet_columns}
         04     2       port     45  2400 mm
         04     2  starboard     45  2400 mm
         04     3       port     60  4600 mm
         02     2       port     40  2400 mm
         02     2  starboard     50  2400 mm

      {previous_count}
      """

    expect run_command("bay --undo")
      == CommandResult { stdout: mistaken_count, stderr: swapped_line }
    expect holds(mistaken_grid, backup: previous_grid)
  })
}

test "an undo makes a missing pattern again" with scenarios {
  with_mistake(() => {
    backup = "tier      02   01\n   2 L44/R45    .\n   1       .  R10\n"
    scenarios.remove_file("bay/pattern.txt")
    write_file("bay/pattern.txt.bak", backup)
    write_file("bay/stacks.csv", "stack,height\n02,2\n01,1\n")
    write_file(
      "bay/bridge.csv",
      "{bridge_heading}\na,02,2,30,44,2400\nb,02,2,45,60,3100\nc,01,1,10,30,1000\n",
    )

    expect run_command("bay --undo") == CommandResult {
      stdout: "  length  rods\n 1000 mm     1\n 2400 mm     1\n 3100 mm     1\n   total     3\n",
      stderr: "{put_back_news}\n",
    }

    expect holds(backup, backup)
  })
}

test "an undo replaces a damaged pattern, even one that shows the backup's rods" with scenarios {
  with_mistake(() => {
    damaged = each("", previous_grid.trim_end(), mistaken_grid.cut_text("   1 ").0)
    write_file("bay/pattern.txt", damaged)

    expect run_command("bay --undo") == CommandResult {
      stdout: previous_count,
      stderr: "{put_back_news}, and the damaged file is in bay/pattern.txt.damaged\n",
    }

    expect holds(previous_grid, backup: previous_grid)
    expect read_file("bay/pattern.txt.damaged") == damaged
  })
}

test "an undo to the same rods, however they're spelled, only prints the count" with scenarios {
  with_saved(previous_grid, () => {
    respelled = "tier 04 02 01 03\n4 . . . .\n3 l60 . . .\n2 R45/L45 r50/l40 . .\n1 . . . .\n"
    write_file("bay/pattern.txt.bak", respelled)

    expect run_command("bay --undo")
      == CommandResult { stdout: previous_count, stderr: "lash: bay/pattern.txt is unchanged\n" }
    expect holds(previous_grid, backup: respelled)
  })
}

test "an undo lays the backup out on the stow as it is now" with scenarios {
  with_mistake(() => {
    write_file("bay/stacks.csv", "stack,height\n06,1\n02,2\n04,3\n")
    expect run_command("bay --undo").stdout == previous_count
    expect read_file("bay/pattern.txt") == """
      tier   06      02   04
         3    .       .  L60
         2    . L40/R50  X45
         1    .       .    .

      """
  })
}

test "a missing or damaged backup isn't put back, and a bad table is refused first" with scenarios {
  with_mistake(() => {
    backup: Str? = each(
      none,
      some(previous_grid.cut_text("   2 ").0),
      some(previous_grid.trim_end()),
      some(previous_grid.replace("X45", "L45/L50")[..]),
      some(""),
    )

    scenarios.remove_file("bay/pattern.txt.bak")
    if backup is some(text) { write_file("bay/pattern.txt.bak", text) }
    reason = if backup is none {
      "there's no backup"
    } else {
      "pattern.txt.bak is damaged or cut short"
    }

    expect run_command("bay --undo")
      == CommandResult { exit_code: 2, stderr: "lash: {reason}, so nothing was undone\n" }
    expect run_command("bay --sheet").stdout == """
      Rigging sheet for bay
      {sheet_columns}
         01     3  starboard     70  4600 mm

      {mistaken_count}
      """

    write_file("bay/bridge.csv", cut_bridge)
    expect run_command("bay --undo") == CommandResult { exit_code: 2, stderr: too_short(7) }
    expect holds(mistaken_grid, backup)
  })
}

test "a backup with rods that can't be rigged now is neither put back nor counted" with scenarios {
  with_mistake(() => {
    write_file("bay/stacks.csv", bay_22_stacks.replace("04,3", "04,2"))
    write_file("bay/bridge.csv", bay_22_bridge.replace("02,2,35", "02,2,45"))
    pattern: Str? = each(none, some(""), some(mistaken_grid), some(previous_grid))
    scenarios.remove_file("bay/pattern.txt")
    if pattern is some(text) { write_file("bay/pattern.txt", text) }

    stderr = """
      lash: these rods in the backup can't be rigged, so nothing was undone:
        stack 04, tier 3, L60: the stack is only loaded to tier 2
        stack 02, tier 2, L40: no eye reaches it at 40 degrees (eye 02-low reaches 45 to 50)

      """

    expect run_command("bay --undo") == CommandResult { exit_code: 1, stderr }
    expect holds(pattern, backup: previous_grid)
  })
}

test "--undo is in the help, and goes with no other option" with scenarios {
  with_mistake(() => {
    expect run_command("--help").stdout.contains("--undo")

    others = each("--sheet", "--resume missing", "--sheet --resume missing")
    run = run_command("{each("bay", "missing")} --undo {others}")
    expect run.exit_code == 2 and run.stdout == ""
    expect run.stderr.contains("--undo can't be used with")
    expect holds(mistaken_grid, backup: previous_grid)
  })
}

test "an undo whose count can't be printed is reported, and stays done" with scenarios {
  with_mistake(() => {
    planner = start_command("bay --undo")
    planner.close_output()
    expect planner.wait_for_exit(1m) == 3
    expect planner.stderr().starts_with(swapped_line)
    expect holds(previous_grid, backup: mistaken_grid)
  })
}

// The backup's pattern has been put back, and the one that it replaced is in a file.
fn is_undone() -> Bool {
  is_set_aside = read_file("bay/pattern.txt.undone") == mistaken_grid
  holds(previous_grid, backup: mistaken_grid)
    or (holds(previous_grid, backup: previous_grid) and is_set_aside)
}

test "whenever the disk starts to fail, an undo is done or can be tried again" with scenarios {
  run_as_written()
  with_mistake(() => {
    good_syncs = each(0..=12)
    scenarios.set_disk_fault(:error_after(good_syncs), optional: true, checks_next_run: false)
    var run = run_command("bay --undo")
    scenarios.set_disk_fault(:ok)

    // So no sync was left out.
    if good_syncs == 12 { expect run.stderr == swapped_line }

    if run.exit_code != 0 {
      expect run.exit_code == 2 and run.stdout == ""
      expect holds(mistaken_grid, backup: previous_grid)
        or (run.stderr.contains("may not have finished") and is_undone())

      run = run_command("bay --undo")
    }

    expect run.exit_code == 0 and run.stdout == previous_count
    expect is_undone()
  })
}

test "if only the backup can't be written, an undo says where the old pattern is" with scenarios {
  with_mistake(() => {
    scenarios.main_host().run_function(() => file_details.chmod("bay/pattern.txt.bak", 0o444))
    expect run_command("bay --undo") == CommandResult {
      stdout: previous_count,
      stderr: "{put_back_news}, and the one that it replaced is in bay/pattern.txt.undone, "
        + "since the backup couldn't be written (bay/pattern.txt.bak: access is denied)\n",
    }

    expect is_undone()
  })
}

test "whenever a signal comes, an undo changes neither file or swaps them" with scenarios {
  run_as_written()
  with_mistake(() => {
    planner = start_command("bay --undo")
    _ = pause_at_each_operation(
      undo_operations,
      1s,
      () => planner.wait_for_exit(1m),
      () => planner.signal(:term),
    )

    expect holds(mistaken_grid, backup: previous_grid)
      or holds(previous_grid, backup: mistaken_grid)
  })
}

// One is paused at each file operation in turn, while the other runs.
test "of an undo and a save at once, neither loses the other's work" with scenarios {
  set_time_limit(120s)
  run_as_written()
  with_bay([Turn { typed: new_grid }], () => {
    write_file("bay/pattern.txt.bak", second_grid)
    is_undo_paused = each(false, true)
    commands = if is_undo_paused { ("bay --undo", "bay") } else { ("bay", "bay --undo") }
    (first, paused) = pause_at_each_operation(
      undo_operations,
      5s,  // After 10s, a wait for the lock is logged.
      () => run_command(commands.0),
      () => run_command(commands.1),
    )

    second = paused else return
    (undoer, planner) = if is_undo_paused { (first, second) } else { (second, first) }
    second_count = "  length  rods\n 2400 mm     2\n   total     2\n"
    if undoer.exit_code != 0 {
      stderr = "lash: someone else changed the pattern meanwhile, so nothing was undone\n"
      expect undoer == CommandResult { exit_code: 1, stderr } and planner.exit_code == 0
      expect holds(new_grid, backup: old_grid)
    } else if planner.exit_code != 0 {
      expect undoer.stdout == second_count and holds(second_grid, backup: old_grid)
      expect planner.exit_code == 1 and draft_texts(planner.stderr) == [new_grid]
    } else if undoer.stdout == second_count {
      expect holds(new_grid, backup: second_grid)
    } else {
      expect undoer.stdout == "  length  rods\n 2400 mm     1\n   total     1\n"
      expect holds(old_grid, backup: new_grid)
    }
  })
}

test "of two undos at once, one is refused or the second takes the first back" with scenarios {
  set_time_limit(120s)
  run_as_written()
  with_mistake(() => {
    (first, paused) = pause_at_each_operation(
      undo_operations,
      10s,
      () => run_command("bay --undo"),
      () => run_command("bay --undo"),
    )

    second = paused else return
    outcomes = [(first.exit_code, first.stdout), (second.exit_code, second.stdout)].sorted()
    if holds(previous_grid, backup: mistaken_grid) {
      expect outcomes == [(0, previous_count), (1, "")]
    } else {
      expect holds(mistaken_grid, backup: previous_grid)
      expect outcomes == [(0, previous_count), (0, mistaken_count)]
    }
  })
}

const tier_3_lost: Str = "tier   04   02   01   03\n   4    .    .    .    .\n   2  L45    .    .    .\n   1    .    .    .    .\n"

const tier_1_first: Str =
  "tier   04   02   01   03\n   1    .    .    .    .\n   2  L45    .    .    .\n"

test "a pattern with a lost or misplaced row has no sheet, and an undo mends it" with scenarios {
  damaged = each(tier_3_lost, tier_1_first)
  with_saved(damaged, () => {
    backup = "tier 04 02 01 03\n4 . . . .\n3 . X60 . .\n2 L40 . . .\n1 . . . .\n"
    write_file("bay/pattern.txt.bak", backup)
    expect run_command("bay --sheet") == CommandResult {
      exit_code: 2,
      stderr: "lash: pattern.txt is damaged or cut short. To mend it, leave out --sheet\n",
    }

    stdout = "  length  rods\n 2400 mm     1\n 4600 mm     2\n   total     3\n"
    expect run_command("bay --undo") == CommandResult {
      stdout,
      stderr: "{put_back_news}, and the damaged file is in bay/pattern.txt.damaged\n",
    }

    expect run_command("bay --undo")
      == CommandResult { stdout, stderr: "lash: bay/pattern.txt is unchanged\n" }
    expect read_file("bay/pattern.txt.damaged") == damaged
  })
}

test "a backup with a lost or misplaced row isn't put back" with scenarios {
  with_saved(crossed_grid, () => {
    backup = each(tier_3_lost, tier_1_first)
    write_file("bay/pattern.txt.bak", backup)

    stderr = "lash: pattern.txt.bak is damaged or cut short, so nothing was undone\n"
    expect run_command("bay --undo") == CommandResult { exit_code: 2, stderr }
    expect holds(crossed_grid, backup)
  })
}

test "a rod isn't accepted on an eye whose row begins with #" with scenarios {
  with_saved(crossed_grid, () => {
    write_file("bay/bridge.csv", bay_22_bridge.replace("04-low", "# 04-low"))
    stderr = "lash: bridge.csv: a row begins with #, on line 2. To take it out, delete it\n"
    expect run_command(each("bay --sheet", "bay --undo", "bay"))
      == CommandResult { exit_code: 2, stderr }
  })
}

test "a # in the headings or in a later cell is read as it is" with scenarios {
  with_saved("tier 04 02 01 03\n2 L45 . . .\n1 . . . .\n", () => {
    write_file("bay/bridge.csv", "#,{bridge_heading}\n1,#4,04,2,35,50,2400\n")
    stdout = """
      Rigging sheet for bay
      {sheet_columns}
         04     2       port     45  2400 mm

        length  rods
       2400 mm     1
         total     1

      """

    expect run_command("bay --sheet") == CommandResult { stdout }
  })
}

test "a missing pattern that has a backup has no sheet, and --undo is named" with scenarios {
  with_saved(crossed_grid, () => {
    scenarios.remove_file("bay/pattern.txt")
    stderr =
      "lash: pattern.txt is missing, so there's no sheet. To put its backup back, use --undo\n"
    expect run_command("bay --sheet") == CommandResult { exit_code: 2, stderr }
  })
}

test "asking for the count doesn't replace a missing pattern with an empty one" with scenarios {
  with_bay([Turn {}, Turn {}], () => {
    scenarios.remove_file("bay/pattern.txt")
    write_file("bay/pattern.txt.bak", old_grid)

    run = run_command("bay")
    expect run.exit_code == 1 and run.stdout == "" and holds(none, backup: old_grid)
    expect Planner.grids_seen()[0].lines().any(line => {
      line.starts_with("#") and line.contains("pattern.txt is missing") and line.contains("--undo")
    })
  })
}

test "a new bay's draft doesn't replace a pattern that has been cut to nothing" with scenarios {
  with_bay([Turn { typed: new_grid, exit_code: 1 }, Turn {}, Turn {}], () => {
    scenarios.remove_file("bay/pattern.txt")
    draft = draft_paths(run_command("bay").stderr)[0]
    write_file("bay/pattern.txt", "")

    expect run_command("bay --resume {draft}").exit_code == 1
    expect holds("", backup: none)
  })
}

test "a new bay's grid doesn't replace a pattern that was saved and lost meanwhile" with scenarios {
  with_bay([Turn { typed: new_grid, takes: 1m }], () => {
    scenarios.remove_file("bay/pattern.txt")
    planner = start_command("bay")
    _ = tasks.sleep(10s)
    write_file("bay/pattern.txt.bak", old_grid)

    expect planner.wait_for_exit(2m) == 1
    expect holds(none, backup: old_grid) and draft_texts(planner.stderr()) == [new_grid]
  })
}

table Held     | pattern: Str?                       | backup: Str? {
  new_bay      | none                                | none
  whole        | old_grid                            | second_grid
  lost         | none                                | old_grid
  lost_and_cut | none                                | ""
  emptied      | ""                                  | none
  cut          | "tier 2 1\n3 . .\n2 . .\n1 L30 ."   | old_grid
  gapped       | "tier 2 1\n3 . .\n1 L30 .\n"        | none
  upside_down  | "tier 2 1\n1 L30 .\n2 . .\n3 . .\n" | old_grid
}

fn Held.write(self) {
  for (path, text) in [("bay/pattern.txt", @pattern), ("bay/pattern.txt.bak", @backup)] {
    write_file(path, text else "")
    if text is none { scenarios.remove_file(path) }
  }
}

// The harm to avoid: a pattern is lost or damaged, and a grid takes its place before anyone
// notices.
test "whatever is opened, a lost or damaged pattern stays until a ?? line is deleted"
    with scenarios {
  run_as_written()
  with_bay([], () => {
    var command = "bay"
    if each(false, true) {
      each(Held.all).write()
      Planner.plan([Turn { typed: new_grid, exit_code: 1 }])
      command.add(" --resume {draft_paths(run_command("bay").stderr)[0]}")
    }

    held = each(Held.all.filter(held => held is not :new_bay | :whole))
    held.write()

    // A draft that's put aside again still has just one such line.
    for _ in 0..2 {
      opened = Planner.grids_seen().size
      Planner.plan([Turn {}, Turn {}])
      run = run_command(command)
      expect run.exit_code == 1 and run.stdout == "" and holds(held.pattern, held.backup)

      shown = Planner.grids_seen()[opened]
      expect shown.lines().count(line => line.starts_with("??")) == 1
      expect shown.count("pattern.txt is missing") == if held.pattern is none { 1 } else { 0 }
      command = "bay --resume {draft_paths(run.stderr)[0]}"
    }

    Planner.plan([Turn { typed: new_grid }])
    expect run_command(command).exit_code == 0
    expect holds(new_grid, held.backup)
  })
}

test "an undo after a save that was cut off brings back the pattern that it replaced"
    with scenarios {
  with_saved(bay_22_grid, () => {
    replaced = "tier   04   02   01   03\n   4    .    .    .    .\n   3  L60    .    .    .\n"
      + "   2    .  X40    .    .\n   1    .    .    .    .\n"
    write_file("bay/pattern.txt.replaced", replaced)
    write_file("bay/pattern.txt.bak", mistaken_grid)

    expect run_command("bay --undo") == CommandResult {
      stdout: "  length  rods\n 2400 mm     2\n 4600 mm     1\n   total     3\n",
      stderr: swapped_line,
    }

    expect holds(replaced, backup: bay_22_grid) and read_file("bay/pattern.txt.replaced") is none
    expect run_command("bay --undo") == CommandResult {
      stdout: "  length  rods\n 2400 mm     1\n   total     1\n",
      stderr: swapped_line,
    }
  })
}

test "a spare copy of the pattern isn't taken for the backup" with scenarios {
  with_saved(bay_22_grid, () => {
    write_file("bay/pattern.txt.replaced", bay_22_grid)
    write_file("bay/pattern.txt.bak", mistaken_grid)

    expect run_command("bay --undo")
      == CommandResult { stdout: mistaken_count, stderr: swapped_line }
    expect holds(mistaken_grid, backup: bay_22_grid)
  })
}

test "after an undo is refused, the sheet is still that of the saved pattern" with scenarios {
  with_saved(bay_22_grid, () => {
    write_file("bay/stacks.csv", bay_22_stacks.replace("01,4", "01,2"))
    write_file("bay/pattern.txt.bak", mistaken_grid)

    run = run_command("bay --undo")
    expect run.exit_code == 1 and run.stdout == ""
    expect run.stderr.contains("stack 01, tier 3, R70: the stack is only loaded to tier 2")

    stdout = """
      Rigging sheet for bay
      {sheet_columns}
         04     2       port     45  2400 mm

        length  rods
       2400 mm     1
         total     1

      """

    expect run_command("bay --sheet") == CommandResult { stdout }
  })
}

test "a pattern that was written by hand, with comments, has a sheet" with scenarios {
  pattern =
    "# Checked at the berth.\ntier 3 1 2 4\n\n3 . . . r55\n2 . l50 . .\n1 . . . .\n#top 1 4 4 3\n"
  with_saved(pattern, () => {
    stdout = """
      Rigging sheet for bay
      {sheet_columns}
         04     3  starboard     55  4600 mm
         01     2       port     50  2400 mm

        length  rods
       2400 mm     1
       4600 mm     1
         total     2

      """

    expect run_command("bay --sheet") == CommandResult { stdout }
  })
}

test "a stack that's listed twice, or whose row begins with #, is refused" with scenarios {
  with_saved(bay_22_grid, () => {
    (stacks, problem) = each(
      ("{bay_22_stacks}4,2\n", "stack 4 is listed twice"),
      (
        bay_22_stacks.replace("03,1", "#03,1"),
        "a row begins with #, on line 5. To take it out, delete it",
      ),
    )

    write_file("bay/stacks.csv", stacks)
    expect run_command(each("bay --sheet", "bay --undo"))
      == CommandResult { exit_code: 2, stderr: "lash: stacks.csv: {problem}\n" }
  })
}
