// A small bay that several modules' tests use.
import ./bay { Bay }
import ./grid
import ./pattern { Pattern }
import ./saved_file { SavedFile, State }

pub const stacks_csv: Str = "stack,height\n02,3\n01,1\n"

pub const bridge_csv: Str = """
  eye,stack,tier,min_angle,max_angle,length_mm
  A,02,1,30,45,2400
  A,02,2,50,60,4600
  B,02,2,55,70,5100
  C,01,1,30,45,2400
  C,01,2,50,60,4600
  """

pub fn sample_bay() -> Bay { Bay.parse(stacks_csv, bridge_csv) }

pub fn pattern_of(text: Str) -> Pattern {
  reading = grid.parse(text)
  expect reading.mistakes == []
  reading.pattern
}

pub fn file_holding(text: Str) -> SavedFile { SavedFile(copy text.bytes, has_backup: false) }

pub fn state_of(text: Str) -> State { file_holding(text).state }
