// Splits a line into words, in any script that puts spaces between them.
import unicode
import ./stored { Span }

// `key` is the word as it's compared, without what only affects its spacing or its encoding.
pub data Word { span: Span, key: Text }

// Urdu is often typed with no space after these marks. Others can be inside a word, as in
// "dard-e-dil", "sham'a" and "ga.e", so they don't end one.
fn is_separator(char: Char) -> Bool {
  char.is_space()
    or char is ',' | ';' | ':' | '!' | '?' | '…' | '—' | '،' | '؛' | '؟' | '۔' | '।' | '॥'
}

fn is_decoration(char: Char) -> Bool {
  unicode.is_punctuation_or_symbol(char) or unicode.is_default_ignorable(char)
}

const tatweel: Char = '\u{640}'  // It stretches the stroke between two letters.

fn is_spacing(char: Char) -> Bool {
  char == tatweel or char is '-' | '\u{2010}' | '\u{2011}' or unicode.is_default_ignorable(char)
}

pub fn split(line: Str) -> List<Word> {
  var words = List<Word>(), start = 0
  for (at, char) in unicode.char_indices(line) {
    if not is_separator(char) { continue }
    if word_within(line, start, at) is some(word) { words.push(word) }
    start = at + char.utf8_size()
  }

  if word_within(line, start, line.size) is some(word) { words.push(word) }
  words
}

pub fn keys(line: Str) -> List<Text> { split(line).map(word => word.key) }

// Returns the word between two separators, without any quotes or brackets around it. What has no
// letter, such as a verse number, isn't a word.
fn word_within(line: Str, start: Size, end: Size) -> Word? {
  (leading, rest) = unicode.split_prefix_where(line[start..end], is_decoration)
  (word, trailing) = unicode.split_suffix_where(rest, is_decoration)

  var key = ""
  for char in word.chars {
    if not is_spacing(char) { key.push_char(char) }
  }

  if not key.chars.any(unicode.is_letter) { return none }
  Word {
    span: Span { start: start + leading.size, end: end - trailing.size },
    key: unicode.nfc(key),
  }
}
