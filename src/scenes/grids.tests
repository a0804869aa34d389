// The tables and grids that several subjects' scenes use.

// Patterns for the small bay in samples.tests.
pub const old_grid: Str = "tier   02   01\n   3    .    .\n   2    .    .\n   1  L30    .\n"
pub const new_grid: Str = "tier   02   01\n   3    .    .\n   2  R55    .\n   1  L30  R45\n"
pub const second_grid: Str = "tier   02   01\n   3    .    .\n   2    .    .\n   1  L30  R45\n"
pub const bad_grid: Str = "tier   02   01\n   3    .    .\n   2  R55  L55\n   1  L30  R45\n"
pub const bad_rod: Str = "stack 01, tier 2, L55: the stack is only loaded to tier 1"

// The rest are for the bay in examples/bay-22.
pub const bay_22_stacks: Str = "stack,height\n04,3\n02,4\n01,4\n03,1\n"
pub const bridge_heading: Str = "eye,stack,tier,min_angle,max_angle,length_mm"

pub const bay_22_bridge: Text = """
  {bridge_heading}
  04-low,04,2,35,50,2400
  04-high,04,3,55,70,4600
  02-low,02,2,35,50,2400
  02-high,02,3,55,70,4600
  01-low,01,2,35,50,2400
  01-high,01,3,55,70,4600
  03-low,03,2,35,50,2400
  03-high,03,3,55,70,4600

  """

// It ends on line 7, in the middle of a length.
pub const cut_bridge: Text = "{bay_22_bridge.cut_text("01-high").0}01-high,01,3,55,70,46"

pub const bay_22_grid: Str = """
  tier   04   02   01   03
     4    .    .    .    .
     3    .    .    .    .
     2  L45    .    .    .
     1    .    .    .    .

  """

pub const crossed_grid: Str = """
  tier   04   02   01   03
     4    .    .    .    .
     3  L60    .    .    .
     2  X45    .    .    .
     1    .    .    .    .

  """

// An undo takes back the first of these, and puts back the second.
pub const mistaken_grid: Str = """
  tier   04   02   01   03
     4    .    .    .    .
     3    .    .  R70    .
     2    .    .    .    .
     1    .    .    .    .

  """

pub const previous_grid: Str = """
  tier   04      02   01   03
     4    .       .    .    .
     3  L60       .    .    .
     2  X45 L40/R50    .    .
     1    .       .    .    .

  """

pub const mistaken_count: Str = "  length  rods\n 4600 mm     1\n   total     1\n"
pub const previous_count: Str = "  length  rods\n 2400 mm     4\n 4600 mm     1\n   total     5\n"
