// The line below a grid that has the highest loaded tier of each stack.
import ./bay { Bay }
import ./grid
import ./pattern { Stack }

const heights_mark: Str = "#top"
const byte_order_mark: Str = "\u{feff}"

pub fn heights_line(bay: Bay, stacks: [Stack], widths: [Size]) -> Text {
  claim not result.has('\n')

  grid.print_line(heights_mark, stacks.map(stack => "{bay.height(stack)}"), widths)
}

// It's `#top` and numbers alone. Any other comment is the planner's.
spec fn is_own(line: [u8]) -> Bool {
  words = line.word_list()
  words.size > 1 and words[0] == "#top" and every number in words[1..] {
    every c in number { '0' <= c <= '9' }
  }
}

// No line is added or dropped, and only lash's own are changed. So no cell or comment is.
spec fn keeps_other_lines(text: [u8], refreshed: [u8]) -> Bool {
  refreshed.parts('\n').size == text.parts('\n').size
    and every at, line in text.parts('\n') { refreshed.parts('\n')[at] == line or is_own(line) }
}

// The line keeps its indent, and a CR at its end.
fn refresh_line(line: Str, heights: Str) -> Text {
  claim result == line or is_own(line)
  claim if not line.has('\n') and not heights.has('\n') { not result.has('\n') }

  words = line.words().list()
  if words.size < 2 or words[0] != heights_mark { return line }
  if not words[1..].all(word => word.bytes.all(c => c.is_digit())) { return line }
  line.replace(line.trim(), heights)
}

fn refresh_lines(text: Str, heights: Str) -> Text {
  proved require not heights.has('\n')
  claim keeps_other_lines(text, result)

  text.split('\n').list().map(line => refresh_line(line, heights)).join("\n")
}

// Gives the grid's `#top` lines this bay's heights, in the order and widths of its columns. If the
// heading can't be read or names no stack, there are no columns to follow, and the text stays as it
// is.
pub fn with_heights(text: Str, bay: Bay) -> Text {
  // A byte order mark stays, and isn't part of the first line.
  spec start = text.size - text.trim_prefix(byte_order_mark).size
  claim result.bytes.starts_with(text.bytes[..start])
    and keeps_other_lines(text.bytes[start..], result.bytes[start..])

  reading = grid.parse(text) catch _ { return text }
  if reading.pattern.stacks.is_empty() { return text }
  body = text.trim_prefix(byte_order_mark)
  heights = heights_line(bay, reading.pattern.stacks, reading.widths)
  text[..text.size - body.size] + refresh_lines(body, heights)
}
