// How text that's put together from words and lines comes apart again.

// Printable ASCII, which has no line breaks.
pub spec fn is_plain(text: [u8]) -> Bool {
  every c in text { ' ' <= c <= '~' }
}

pub spec fn is_word(text: [u8]) -> Bool {
  text.size > 0 and every c in text { ' ' < c <= '~' }
}

pub spec fn is_whole_lines(text: [u8]) -> Bool { text.size == 0 or text[text.size - 1] == '\n' }

pub proof fn padded_word(word: [u8], width: Int) {
  require is_word(word)
  claim word.pad_start(width, ' ').word_list() == [word]
  claim is_plain(word.pad_start(width, ' '))
}

pub proof fn words_join(left: [u8], right: [u8]) {
  decreases left.size
  claim (left + " " + right).word_list() == left.word_list() + right.word_list()

  start = left.word_start(0)
  if start < left.size {
    end = left.word_end(start + 1)
    words_join(left[end..], right)
  }
}

pub proof fn add_line(text: [u8], line: [u8]) {
  require is_whole_lines(text), is_plain(line)
  decreases text.size
  claim (text + line + "\n").line_list() == text.line_list() + [line]

  if text.size > 0 {
    end = text.find_or_end('\n')
    add_line(text[end + 1..], line)
  }
}
