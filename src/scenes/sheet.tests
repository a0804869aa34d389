// The rigging sheet.
import file_details
import io
import server/scenarios { CommandResult, run_command, start_command, write_file }
import ../main { with_saved }
import ./grids { bay_22_grid, bay_22_stacks, bridge_heading, crossed_grid }
import ./helpers { holds, sheet_columns }
import ./planner { Planner, ScriptedPlanner }

with Planner = ScriptedPlanner()

const crossed_sheet: Text = """
  {sheet_columns}
     04     2       port     45  2400 mm
     04     2  starboard     45  2400 mm
     04     3       port     60  4600 mm

    length  rods
   2400 mm     2
   4600 mm     1
     total     3

  """

fn refusal(errors: [Str]) -> CommandResult {
  stderr = "lash: these rods can't be rigged, so there's no sheet:\n  {errors.join("\n  ")}\n"
  CommandResult { exit_code: 1, stderr }
}

test "the sheet is printed from a read-only folder, under the bay's name as typed" with scenarios {
  with_saved(crossed_grid, () => {
    scenarios.main_host().run_function(() => {
      for name in io.list_names("bay") { file_details.chmod("bay/{name}", 0o444) }
      file_details.chmod("bay", 0o555)
    })

    name = each("bay", "bay/", "./bay")
    expect run_command("{name} --sheet")
      == CommandResult { stdout: "Rigging sheet for {name}\n{crossed_sheet}" }
    expect holds(crossed_grid, backup: bay_22_grid)
  })
}

test "the sheet has each rod's own length, however the pattern is spelled" with scenarios {
  with_saved("tier 01 02\n2 r60/l40 x50\n1 R30 .\n", () => {
    write_file("bay/stacks.csv", "stack,height\n02,2\n01,2\n")
    write_file(
      "bay/bridge.csv",
      """
        {bridge_heading}
        a,01,1,30,30,1000
        b,01,2,35,50,2400
        c,01,2,40,60,12000
        d,02,2,35,50,2400
        e,02,2,50,70,4600
        """,
    )

    stdout = """
      Rigging sheet for bay
      {sheet_columns}
         02     2       port     50  2400 mm
         02     2  starboard     50  2400 mm
         01     1  starboard     30  1000 mm
         01     2       port     40  2400 mm
         01     2  starboard     60 12000 mm

        length  rods
       1000 mm     1
       2400 mm     3
      12000 mm     1
         total     5

      """

    expect run_command("bay --sheet") == CommandResult { stdout }
  })
}

test "a pattern that was written by hand, with comments, has a sheet" with scenarios {
  pattern =
    "# Checked at the berth.\ntier 3 1 2 4\n\n3 . . . r55\n2 . l50 . .\n1 . . . .\n#top 1 4 4 3\n"
  with_saved(pattern, () => {
    stdout = """
      Rigging sheet for bay
      {sheet_columns}
         04     3  starboard     55  4600 mm
         01     2       port     50  2400 mm

        length  rods
       2400 mm     1
       4600 mm     1
         total     2

      """

    expect run_command("bay --sheet") == CommandResult { stdout }
  })
}

test "the sheet doesn't mind what has been loaded, or has gone with no rods" with scenarios {
  (pattern, rest) = each(
    (crossed_grid, crossed_sheet[..]),
    (
      bay_22_grid.replace("L45", "  .")[..],
      "{sheet_columns}\n\n  length  rods\n   total     0\n"[..],
    ),
  )

  with_saved(pattern, () => {
    write_file("bay/stacks.csv", "stack,height\n{each("06,2\n04,5\n02,4\n01,4", "04,3")}\n")
    expect run_command("bay --sheet") == CommandResult { stdout: "Rigging sheet for bay\n{rest}" }
  })
}

test "there's no sheet if half of a pair has no eye" with scenarios {
  with_saved(
    "tier 04 02 01 03\n4 . . . .\n3 X60 X60 L60/R75 .\n2 X45 X45 X45 .\n1 . . . .\n",
    () => {
      expect run_command("bay --sheet") == refusal([
        "stack 01, tier 3, R75: no eye reaches it at 75 degrees (eye 01-high reaches 55 to 70)",
      ])
    },
  )
}

test "there's no sheet if containers have gone, and each of their rods is named" with scenarios {
  with_saved("tier 04 02 01 03\n4 . . . .\n3 X60 X60 X60 .\n2 X45 X45 X45 .\n1 . . . .\n", () => {
    write_file("bay/stacks.csv", bay_22_stacks.replace("04,3", "04,2"))
    expect run_command("bay --sheet") == refusal([
      "stack 04, tier 3, L60: the stack is only loaded to tier 2",
      "stack 04, tier 3, R60: the stack is only loaded to tier 2",
    ])

    write_file("bay/stacks.csv", bay_22_stacks.replace("02,4\n", ""))
    expect run_command("bay --sheet") == refusal([
      "stack 02, tier 3, L60: this bay has no such stack",
      "stack 02, tier 3, R60: this bay has no such stack",
      "stack 02, tier 2, L45: this bay has no such stack",
      "stack 02, tier 2, R45: this bay has no such stack",
    ])
  })
}

test "an eye's name can't add a line to the sheet's errors" with scenarios {
  with_saved("tier 4\n1 L10\n", () => {
    write_file("bay/bridge.csv", "{bridge_heading}\n\"a\nb\",4,1,30,40,2400")
    run = run_command("bay --sheet")
    expect run.exit_code == 1 and run.stderr.lines().size == 2
  })
}

test "a sheet that can't be printed is reported" with scenarios {
  with_saved(crossed_grid, () => {
    gang = start_command("bay --sheet")
    gang.close_output()
    expect gang.wait_for_exit(1m) == 3
  })
}
