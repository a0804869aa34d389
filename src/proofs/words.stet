// How text that's put together from words and lines comes apart again.

// Printable ASCII, which has no line breaks.
pub spec fn is_plain(text: [u8]) -> Bool {
  every c in text { ' ' <= c <= '~' }
}

pub spec fn is_word(text: [u8]) -> Bool {
  text.size > 0 and every c in text { ' ' < c <= '~' }
}

pub spec fn is_whole_lines(text: [u8]) -> Bool { text.size == 0 or text[text.size - 1] == '\n' }

pub proof fn padded_word(word: [u8], width: Int) {
  require is_word(word)
  claim word.pad_start(width, ' ').word_list() == [word]
  claim is_plain(word.pad_start(width, ' '))

  padded = word.pad_start(width, ' ')
  start = padded.size - word.size
  prove padded[start..] == word
  prove padded.word_start(0) == start
  prove padded.word_end(start + 1) == padded.size
  prove padded[padded.size..].word_list() == []
}

pub proof fn words_join(left: [u8], right: [u8]) {
  decreases left.size
  claim (left + " " + right).word_list() == left.word_list() + right.word_list()

  whole = left + " " + right
  start = left.word_start(0)
  if start == left.size {
    skip_spaces(whole, left.size + 1)
    prove whole[left.size + 1..] == right
  } else {
    end = left.word_end(start + 1)
    prove whole.word_start(0) == start
    prove whole.word_end(start + 1) == end
    prove whole[start..end] == left[start..end]
    prove whole[end..] == left[end..] + " " + right
    words_join(left[end..], right)
  }
}

proof fn skip_spaces(text: [u8], count: Int) {
  require 0 <= count <= text.size, count <= text.word_start(0)
  claim text.word_list() == text[count..].word_list()

  rest = text[count..]
  start = rest.word_start(0)
  prove text.word_start(0) == count + start
  if start < rest.size {
    end = rest.word_end(start + 1)
    prove text.word_end(count + start + 1) == count + end
    prove text[count + start..count + end] == rest[start..end]
    prove text[count + end..] == rest[end..]
  }
}

pub proof fn add_line(text: [u8], line: [u8]) {
  require is_whole_lines(text), is_plain(line)
  decreases text.size
  claim (text + line + "\n").line_list() == text.line_list() + [line]

  whole = text + line + "\n"
  if text.size == 0 {
    prove whole.find_or_end('\n') == line.size
    prove whole[..line.size] == line
    prove whole[line.size + 1..].line_list() == []
  } else {
    end = text.find_or_end('\n')
    prove end < text.size
    prove whole.find_or_end('\n') == end
    prove whole[end + 1..] == text[end + 1..] + line + "\n"
    add_line(text[end + 1..], line)
  }
}
