// Which lines of a text are left once its blank lines and comments are passed over.
part of grid

proof fn one_more_line(lines: [[u8]], at: Int) {
  require 0 <= at < lines.size

  spec done = grid_lines(lines[..at])
  claim if is_grid_line(lines[at]) {
    grid_lines(lines[..at + 1]) == done + [lines[at]]
      and done.size < grid_lines(lines).size
      and grid_lines(lines)[done.size] == lines[at]
  } else {
    grid_lines(lines[..at + 1]) == done
  }
}

// A grid with no blank lines or comments, such as a printed one, is a grid of what it spells.
proof fn bare_grid(text: Str, pattern: Pattern) {
  require spells(text.lines(), pattern.stacks, pattern.rows)
  claim is_grid_of(text, pattern)

  prove every line in text.lines() { is_grid_line(line) }
}
