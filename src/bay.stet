// What a pattern has to fit: the bay's stacks, and the eyes on its lashing bridge.
import csv
import ./pattern { Angle, Stack, Tier }

pub const stacks_file: Str = "stacks.csv"
pub const bridge_file: Str = "bridge.csv"

// The number of containers in a stack.
pub type Height = Int where 0 <= it <= 99, "must be from 0 to 99"

// The length of a rod. A shorter one is likely to be what's left of a number that was cut.
pub type Millimeters = Int where it >= 1000, "must be at least 1000"

// A row of stacks.csv.
pub data Load { stack: Stack, height: Height }

Load is csv.Csv

// A row of bridge.csv: a rod of this length reaches this container from the eye, at these angles.
pub data Reach {
  eye: Text,
  stack: Stack,
  tier: Tier,
  min_angle: Angle,
  max_angle: Angle,
  length_mm: Millimeters,
} where min_angle <= max_angle, "min_angle is above max_angle"

Reach is csv.Csv

// The loads are in the order that the grid shows their stacks, and each stack has one height.
pub type Bay { pub readonly loads: List<Load>, pub readonly reaches: List<Reach> }
  claim @loads.size > 0
  claim every j in 0..@loads.size {
    every i in 0..j { @loads[i].stack != @loads[j].stack }
  }

pub data BadTable { file: Text, problem: Text }

pub fn Bay.new(loads: [Load], reaches: [Reach]) -> Bay {
  claim succeeds
    == (loads.size > 0 and every j in 0..loads.size {
      every i in 0..j { loads[i].stack != loads[j].stack }
    })

  claim if succeeds { result.loads == loads and result.reaches == reaches }

  if loads.is_empty() {
    fail BadTable { file: stacks_file, problem: "it lists no stacks" }
  }

  for at, load in loads {
    if loads[..at].any(earlier => earlier.stack == load.stack) {
      fail BadTable { file: stacks_file, problem: "stack {load.stack} is listed twice" }
    }
  }

  Bay { loads: copy loads, reaches: copy reaches }
}

// Returns the line of the first row whose first cell begins with #. The csv reader can't be asked,
// since a # in front of a quoted cell makes the row invalid.
fn first_marked_line(text: Str) -> Int? {
  var has_headings = false, is_in_quotes = false
  for at, line in text.lines() {
    is_row = has_headings and not is_in_quotes
    if is_row and line.trim_prefix("\"").trim_start().starts_with("#") { return at + 1 }
    if not line.is_empty() { has_headings = true }
    if line.count("\"") % 2 == 1 { is_in_quotes = not is_in_quotes }
  }

  none
}

fn parse_table<T: csv.Csv + Owned>(file: Str, text: Str) -> List<T> {
  // It looks like one of the grid's comments, but the row would still count.
  if first_marked_line(text) is some(line) {
    problem = "a row begins with #, on line {line}. To take it out, delete it"
    fail BadTable { file, problem }
  }

  csv.decode<T>(text, ',', csv.RecordOptions { trim_cells: true }) catch e {
    fail BadTable { file, problem: "{e}" }
  }
}

pub fn Bay.parse(stacks: Str, bridge: Str) -> Bay {
  Bay(parse_table<Load>(stacks_file, stacks), parse_table<Reach>(bridge_file, bridge))
}

// A stack that isn't listed has no containers.
pub fn Bay.height(self, stack: Stack) -> Height {
  @loads.first_where(load => load.stack == stack)?.height else 0
}

// Returns the first row of the bridge's table that reaches this container at this angle.
pub fn Bay.reach_for(self, stack: Stack, tier: Tier, angle: Angle) -> read Reach? {
  @reaches.first_where(reach => {
    reach.stack == stack and reach.tier == tier and reach.min_angle <= angle <= reach.max_angle
  })
}

// The height of the highest stack.
pub fn Bay.top_tier(self) -> Height {
  claim every load in @loads { load.height <= result }
  claim any load in @loads { load.height == result }

  @loads.map(load => load.height).max() else panic("a bay has a stack")
}
