// The line below a grid that has the highest loaded tier of each stack.
import ./bay { Bay }
import ./grid
import ./pattern { Stack }
import ./proofs/words { joined_parts }

const heights_mark: Str = "#top"
const byte_order_mark: Str = "\u{feff}"

pub fn heights_line(bay: Bay, stacks: [Stack]) -> Text {
  claim not result.has('\n')

  grid.print_line(heights_mark, stacks.map(stack => "{bay.height(stack)}"))
}

// It's `#top` and numbers alone. Any other comment is the planner's.
spec fn is_own(line: [u8]) -> Bool {
  words = line.word_list()
  words.size > 1 and words[0] == "#top" and every number in words[1..] {
    every c in number { '0' <= c <= '9' }
  }
}

// The line keeps its indent, and a CR at its end.
fn refresh_line(line: Str, heights: Str) -> Text {
  claim result == line or is_own(line)
  claim if not line.has('\n') and not heights.has('\n') { not result.has('\n') }

  words = line.words().list()
  if words.size < 2 or words[0] != heights_mark { return line }
  if not words[1..].all(word => word.bytes.all(c => c.is_digit())) { return line }
  proof if not line.has('\n') and not heights.has('\n') {
    replace_lacks(line, line.trim(), heights, '\n')
  }

  line.replace(line.trim(), heights)
}

fn refresh_lines(text: Str, heights: Str) -> Text {
  proved require not heights.has('\n')

  // No line is added or dropped, and only lash's own are changed. So no cell or comment is.
  claim result.bytes.parts('\n').size == text.bytes.parts('\n').size
  claim every at, line in text.bytes.parts('\n') {
    result.bytes.parts('\n')[at] == line or is_own(line)
  }

  lines = text.split('\n').list().map(line => refresh_line(line, heights))
  proof joined_parts(lines, '\n')
  lines.join("\n")
}

// Gives the grid's `#top` lines this bay's heights, in the order of its columns. If the heading
// can't be read or names no stack, there are no columns to follow, and the text stays as it is.
pub fn with_heights(text: Str, bay: Bay) -> Text {
  reading = grid.parse(text) catch _ { return text }
  if reading.pattern.stacks.is_empty() { return text }

  // A byte order mark isn't part of the first line.
  body = text.trim_prefix(byte_order_mark)
  text[..text.size - body.size] + refresh_lines(body, heights_line(bay, reading.pattern.stacks))
}
