// An editor in which a script plays the planner.
import io
import tasks

// What the planner does, one time that the editor opens.
pub data Turn { typed: Text? = none, takes: Duration = 0s, exit_code: u8 = 0 }

pub port Planner {
  plan(take turns: List<Turn>)
  next_turn(grid: Str) -> Turn
  grids_seen() -> List<Text>
  note_written(grid: Str)
  last_written() -> Text
}

pub shared type ScriptedPlanner {
  turns: List<Turn> = [],
  grids: List<Text> = [],
  written: Text = "",
}

pub fn ScriptedPlanner.new() -> ScriptedPlanner { ScriptedPlanner {} }

pub ScriptedPlanner is Planner {
  fn plan(edit self, take turns: List<Turn>) { @turns = turns }

  fn next_turn(edit self, grid: Str) -> Turn {
    @grids.push(grid)
    @turns.remove(0)
  }

  fn grids_seen(self) -> List<Text> { @grids }

  fn note_written(edit self, grid: Str) { @written = grid }

  fn last_written(self) -> Text { @written }
}

pub fn editor() -> u8 {
  // `user.any_editor` starts a shell, and names the file in this variable.
  file = Env.get("APP_FILE") else panic("the editor is given a file")
  turn = Planner.next_turn(io.read_text("{file}") catch e { panic("{e}") })
  _ = tasks.sleep(turn.takes)
  if turn.typed is some(text) {
    io.save("{file}", text) catch e { panic("{e}") }
    Planner.note_written(text)
  }

  turn.exit_code
}
