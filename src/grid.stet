// A pattern as text, with stacks across and tiers down:
//
//     tier      02   01
//        2 L55/R60    .
//        1     X30  R30
part proofs/grid_lines

import ./pattern { Angle, Cell, Direction, Pattern, Rod, Row, Stack, Tier }
import ./proofs/words { add_line, is_plain, is_whole_lines, is_word, padded_word, words_join }

const heading: Str = "tier"
const no_rod: Str = "."
const least_width = 4

// Begins a line that the planner has to delete, to confirm that the saved pattern may be replaced.
pub const hold_mark: Str = "??"

// Something that the planner has to mend, and the index of the line that it's on.
pub data Mistake { line: Size, message: Text }

// As much of a grid as could be read. The pattern leaves out the rows and cells that have mistakes.
pub data Reading {
  pattern: Pattern,
  heading_line: Size,
  widths: List<Size>,  // of the columns, with their pairs as they were typed
  tier_lines: Map<Tier, Size> = Map(),
  mistakes: List<Mistake> = [],
}

// What it means for text to spell a pattern. The printer and the parser are each proved against
// these, and share no code.
spec fn spells_angle(word: [u8], letters: [u8], angle: Angle) -> Bool {
  word.size > 0 and letters.has(word[0]) and word[1..].parse_digits(10) == some(angle)
}

spec fn spells_pair(word: [u8], left: Angle, right: Angle) -> Bool {
  (first, some(second)) = word.cut('/') else return left == right and spells_angle(word, "Xx", left)
  (spells_angle(first, "Ll", left) and spells_angle(second, "Rr", right))
    or (spells_angle(first, "Rr", right) and spells_angle(second, "Ll", left))
}

spec fn spells_cell(word: [u8], cell: Cell) -> Bool {
  match (cell.left, cell.right) {
    (none, none) => word == "."
    (some(left), none) => spells_angle(word, "Ll", left)
    (none, some(right)) => spells_angle(word, "Rr", right)
    (some(left), some(right)) => spells_pair(word, left, right)
  }
}

spec fn spells_row(words: [[u8]], row: Row) -> Bool {
  words.size == row.cells.size + 1
    and words[0].parse_digits(10) == some(row.tier)
    and every column, cell in row.cells { spells_cell(words[column + 1], cell) }
}

spec fn spells_heading(words: [[u8]], stacks: [Stack]) -> Bool {
  words.size == stacks.size + 1
    and words[0] == "tier"
    and every column, stack in stacks { words[column + 1].parse_digits(10) == some(stack) }
}

spec fn spells(lines: [[u8]], stacks: [Stack], rows: [Row]) -> Bool {
  lines.size == rows.size + 1
    and spells_heading(lines[0].word_list(), stacks)
    and every at, row in rows { spells_row(lines[at + 1].word_list(), row) }
}

// It's neither blank nor a comment.
spec fn is_grid_line(line: [u8]) -> Bool {
  line.word_list().size > 0 and not line.word_list()[0].starts_with("#")
}

spec fn grid_lines(lines: [[u8]]) -> [[u8]] { lines.filter(is_grid_line) }

// Apart from its blank lines and comments, the text spells this pattern and has nothing else.
pub spec fn is_grid_of(text: Str, pattern: Pattern) -> Bool {
  spells(grid_lines(text.lines()), pattern.stacks, pattern.rows)
}

pub fn stack_name(stack: Stack) -> Text {
  claim is_word(result) and result.bytes.parse_digits(10) == some(stack)

  stack.zero_pad(2)
}

pub fn rod_code(rod: Rod) -> Text {
  claim is_word(result)
    and spells_angle(result, if rod.direction is :left { "Ll" } else { "Rr" }, rod.angle)
  claim result[0] is 'L' | 'R'

  match rod.direction {
    :left => "L{rod.angle}"
    :right => "R{rod.angle}"
  }
}

pub fn cell_code(cell: Cell) -> Text {
  claim is_word(result) and spells_cell(result, cell)

  match (cell.left, cell.right) {
    (none, none) => no_rod
    (some(left), none) => "L{left}"
    (none, some(right)) => "R{right}"
    (some(left), some(right)) => if left == right { "X{left}" } else { "L{left}/R{right}" }
  }
}

pub fn column_widths(pattern: Pattern) -> List<Size> {
  var widths = List<Size>.filled(pattern.stacks.size, least_width)
  for row in pattern.rows {
    for column, cell in row.cells { widths[column] = max(widths[column], cell_code(cell).size) }
  }

  widths
}

// Lines the words up with the grid's columns.
pub fn print_line(label: Str, words: [Text], widths: [Size]) -> Text {
  require widths.size == words.size

  spec are_words = is_word(label) and every word in words { is_word(word) }
  claim if are_words {
    is_plain(result) and result.bytes.word_list() == [label] + words
  }

  var line = label.pad_start(least_width)
  prove if are_words { is_plain(line) and line.bytes.word_list() == [label] }

  for column, word in words {
    padded = word.pad_start(widths[column])

    // Padding adds no word.
    prove if are_words { is_plain(padded) and padded.bytes.word_list() == [word] } by {
      padded_word(word, widths[column])  // It only puts spaces in front.
    }

    // The space keeps this word apart from the one before it.
    proof words_join(line, padded)
    line.add(" {padded}")
  }

  line
}

fn print_heading(stacks: [Stack], widths: [Size]) -> Text {
  claim is_plain(result) and spells_heading(result.bytes.word_list(), stacks)

  print_line(heading, stacks.map(stack_name), widths)
}

fn print_row(row: Row, widths: [Size]) -> Text {
  claim is_plain(result) and spells_row(result.bytes.word_list(), row)

  print_line("{row.tier}", row.cells.map(cell_code), widths)
}

pub fn print(pattern: Pattern) -> Text {
  claim spells(result.lines(), pattern.stacks, pattern.rows)

  widths = column_widths(pattern)
  first_line = print_heading(pattern.stacks, widths)
  var text = "{first_line}\n"
  for at, row in pattern.rows {
    // The text ends with a line break, and doesn't begin with a byte order mark.
    invariant is_whole_lines(text)
      and text.bytes.line_list().size > 0
      and is_plain(text.bytes.line_list()[0])
    invariant spells(text.bytes.line_list(), pattern.stacks, pattern.rows[..at])

    line = print_row(row, widths)

    // A row has no line break in it, so it adds exactly one line.
    proof add_line(text, line)
    text.add("{line}\n")
  }

  text
}

fn parse_direction(letter: u8) -> Direction? {
  match letter {
    'L' | 'l' => :left
    'R' | 'r' => :right
    else => none
  }
}

// The angle comes after the code's letter.
fn parse_angle(code: Str) -> Angle? { Angle.of(try code.bytes[1..].parse_digits(10)) }

fn parse_rod(code: Str) -> Rod? {
  direction = try parse_direction(try code.bytes.first())
  Rod { direction, angle: try parse_angle(code) }
}

// The two rods may pull the same way.
fn parse_two_rods(code: Str) -> (Rod, Rod)? {
  (first, second) = code.cut('/')
  (try parse_rod(first), try parse_rod(try second))
}

fn parse_cell(code: Str) -> Cell? {
  claim every cell: Cell { spells_cell(code, cell) == (result == some(cell)) }

  if code == no_rod { return Cell {} }
  if parse_two_rods(code) is some((first, second)) {
    return match (first.direction, second.direction) {
      (:left, :right) => Cell { left: first.angle, right: second.angle }
      (:right, :left) => Cell { left: second.angle, right: first.angle }
      (:left, :left) | (:right, :right) => none
    }
  }

  letter = try code.bytes.first()
  angle = try parse_angle(code)
  if letter is 'X' | 'x' { return Cell { left: angle, right: angle } }
  match try parse_direction(letter) {
    :left => Cell { left: angle }
    :right => Cell { right: angle }
  }
}

fn describe_bad_cell(stack: Stack, tier: Tier, code: Str) -> Text {
  if parse_two_rods(code) is some((first, second)) {
    codes = "{rod_code(first)}/{rod_code(second)}"
    return "stack {stack_name(stack)}, tier {tier}, {codes}: two rods pull the same way"
  }

  forms = "a dot or one rod, from L0 to L90 or R0 to R90, or a pair such as L45/R50 or X45"
  "stack {stack_name(stack)}: \"{code}\" should be {forms}"
}

fn parse_stack(word: Str) -> Stack? { Stack.of(try word.parse_digits(10)) }

fn parse_tier(word: Str) -> Tier? { Tier.of(try word.parse_digits(10)) }

// Blank lines and comments have no words.
fn words_of(line: Str) -> List<Str> {
  claim if is_grid_line(line) { result == line.bytes.word_list() } else { result.is_empty() }

  words = line.words().list()
  if words.first() is some(first) and first.starts_with("#") { [] } else { words }
}

fn parse_heading(line: Size, words: [Str]) -> Pattern {
  claim every printed: Pattern {
    if spells_heading(words, printed.stacks) {
      succeeds and result.stacks == printed.stacks and result.rows.is_empty()
    }
  }

  claim if succeeds {
    spells_heading(words, result.stacks) and result.rows.is_empty()
  }

  if words.first() != heading {
    fail Mistake {
      line,
      message: "the grid has to begin with \"{heading}\" and the stacks' numbers",
    }
  }

  var stacks = List<Stack>()
  for word in words[1..] {
    stack = parse_stack(word)
      else fail Mistake { line, message: "\"{word}\" isn't a stack's number" }
    stacks.push(stack)
  }

  Pattern(stacks) catch repeated {
    fail Mistake { line, message: "stack {stack_name(repeated.stack)} has two columns" }
  }
}

fn Reading.note(edit self, line: Size, take message: Text) {
  @mistakes.push(Mistake { line, message })
}

fn Reading.read_row(edit self, line: Size, label: Str, codes: [Str]) {
  claim every row: Row {
    if spells_row([label] + codes, row)
        and row.cells.size == (old @pattern).stacks.size
        and not (old @pattern).has_tier(row.tier) {
      @pattern.rows == (old @pattern).rows + [row] and @mistakes == old @mistakes
    }
  }

  // Whatever isn't added to the pattern is a mistake.
  claim if @mistakes.is_empty() {
    (old @mistakes).is_empty()
      and @pattern.rows.size == (old @pattern).rows.size + 1
      and @pattern.rows[..@pattern.rows.size - 1] == (old @pattern).rows
      and spells_row([label] + codes, @pattern.rows[@pattern.rows.size - 1])
  }

  claim @pattern.stacks == (old @pattern).stacks

  if label == hold_mark {
    return @note(line, "this could undo saved work, so delete the {hold_mark} line to confirm")
  }

  tier = parse_tier(label) else return @note(line, "\"{label}\" isn't a tier's number")
  cells = codes.map(code => parse_cell(code) else Cell {})
  @pattern.add_row(Row { tier, cells }) catch problem {
    return @note(line, match problem {
      :repeated_tier => "tier {tier} already has a row, and its castings can't take more rods"
      :wrong_width => "expected {@pattern.stacks.size.with_noun("cell", "cells")}, one for each stack, but found {codes.size}"
    })
  }

  @tier_lines[tier] = line
  for column, code in codes {
    if code.has('/') { @widths[column] = max(@widths[column], code.char_count()) }
    if parse_cell(code) is not none { continue }
    @note(line, describe_bad_cell(@pattern.stacks[column], tier, code))
  }
}

// Reads on past a mistake in a row, so that the planner sees them all at once. It fails only if
// there's no heading to say which stack a cell is in.
pub fn parse(text: Str) -> Reading {
  // A grid is read as the pattern that it spells, and any other text has a mistake.
  claim every typed: Pattern {
    if is_grid_of(text, typed) {
      succeeds and result.pattern == typed and result.mistakes.is_empty()
    }
  }

  claim if succeeds and result.mistakes.is_empty() { is_grid_of(text, result.pattern) }

  spec all = text.lines()
  lines = text.lines().map(words_of)
  heading_line = lines.find_where(words => not words.is_empty())
    else fail Mistake { line: 0, message: "there's no grid" }

  proof filter_none(all[..heading_line], is_grid_line)
  proof one_more_line(all, heading_line)
  headed = parse_heading(heading_line, lines[heading_line])
  var reading = Reading { pattern: headed, heading_line, widths: column_widths(headed) }
  for line in heading_line + 1..lines.size {
    invariant if reading.mistakes.is_empty() {
      spells(grid_lines(all[..line]), reading.pattern.stacks, reading.pattern.rows)
    }

    invariant every typed: Pattern {
      if is_grid_of(text, typed) {
        reading.mistakes.is_empty()
          and reading.pattern.stacks == typed.stacks
          and reading.pattern.rows.is_prefix_of(typed.rows)
      }
    }

    proof one_more_line(all, line)
    words = lines[line]
    label = words.first() else continue
    spec next = reading.pattern.rows.size
    prove [label] + words[1..] == all[line].bytes.word_list()
    prove every typed: Pattern {
      if is_grid_of(text, typed) {
        next < typed.rows.size
          and spells_row([label] + words[1..], typed.rows[next])
          and not reading.pattern.has_tier(typed.rows[next].tier)
      }
    }

    reading.read_row(line, label, words[1..])
  }

  reading
}

pub proof fn printed_grid_reads_back(pattern: Pattern) {
  claim parse(print(pattern)).pattern == pattern
  claim parse(print(pattern)).mistakes.is_empty()

  bare_grid(print(pattern), pattern)
}

// The harm to avoid, from the planner's side: a rod that they typed is left out, or lands on
// another container. Each word in a row is the code of the cell under its stack's number.
pub proof fn no_typed_rod_is_lost(text: Str, pattern: Pattern, line: Size, column: Size) {
  require is_grid_of(text, pattern), 0 < line < grid_lines(text.lines()).size

  spec stacks = grid_lines(text.lines())[0].word_list()
  spec words = grid_lines(text.lines())[line].word_list()
  claim if 0 < column < words.size {
    column < stacks.size
      and stacks[column].parse_digits(10) is some(stack)
      and words[0].parse_digits(10) is some(tier)
      and 0 <= stack <= 99
      and 1 <= tier <= 99
      and spells_cell(words[column], pattern.cell_at(stack, tier))
  }
}
