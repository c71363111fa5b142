// Splits a line into words, in any script that puts spaces between them.
import unicode
import ./stored { Span }

// `key` is the word as it's compared, without what only affects its spacing or its encoding.
pub data Word { span: Span, key: Text }

// Urdu is often typed with no space after these marks. Others can be inside a word, as in
// "dard-e-dil", "sham'a" and "ga.e", so they don't end one.
fn is_separator(char: Char) -> Bool {
  char.is_space()
    or char is ',' | ';' | ':' | '!' | '?' | '…' | '—' | '،' | '؛' | '؟' | '۔' | '।' | '॥'
}

fn is_decoration(char: Char) -> Bool {
  unicode.is_punctuation_or_symbol(char)
    or unicode.is_default_ignorable(char)
    or unicode.category(char) is :other_number  // such as a footnote's ²
}

// No digit is a letter, but the proof that no letter is left out of a word has to see that.
fn is_digit(char: Char) -> Bool { unicode.is_digit(char) and not unicode.is_letter(char) }

const tatweel: Char = '\u{640}'  // It stretches the stroke between two letters.

fn is_filler(char: Char) -> Bool { char == tatweel or unicode.is_default_ignorable(char) }

fn is_spacing(char: Char) -> Bool { is_filler(char) or char is '-' | '\u{2010}' | '\u{2011}' }

// The character that starts at this byte, if one does.
spec fn char_at(line: [u8], at: Int) -> Char? {
  if 0 <= at < line.size and utf8_whole(line, at) { Char.of(utf8_point(line, at)) } else { none }
}

spec fn is_separator_at(line: [u8], at: Int) -> Bool {
  char_at(line, at) is some(char) and is_separator(char)
}

// Whether the character at this byte is more than a quote, a bracket or the like.
spec fn is_wording_at(line: [u8], at: Int) -> Bool {
  char_at(line, at) is some(char) and not is_separator(char) and not is_decoration(char)
}

// Whether the character at `at` is a digit that's set off by the one at `gap`, as in "hai(1)".
spec fn is_set_off_digit(line: [u8], gap: Int, at: Int) -> Bool {
  gap < at
    and (char_at(line, gap) is some(mark) and is_decoration(mark))
    and (char_at(line, at) is some(char) and is_digit(char))
}

// Whether a cut at this byte leaves each word in one piece: any wording before it is parted by a
// separator from any wording after it, other than a verse number.
pub spec fn is_between_words(line: [u8], cut: Int) -> Bool {
  every left in 0..cut {
    every right in cut..line.size {
      if is_wording_at(line, left) and is_wording_at(line, right) {
        is_set_off_digit(line, cut, right) or any at in left..right { is_separator_at(line, at) }
      }
    }
  }
}

// Whether the character at this byte is a letter. Tatweel and invisible fillers don't count.
pub spec fn is_letter_at(line: [u8], at: Int) -> Bool {
  is_wording_at(line, at)
    and char_at(line, at) is some(char)
    and unicode.is_letter(char)
    and not is_spacing(char)
}

spec fn without_spacing(chars: [Char]) -> [u8] {
  chars.filter(char => not is_spacing(char)).flat_map(char => "{char}".bytes)
}

// Whether `word` is one whole word of `line`, and has that word's key.
pub spec fn is_word_of(line: Str, word: Word) -> Bool {
  Span { start, end } = word.span
  start < end <= line.size
    and is_between_words(line, start)
    and is_between_words(line, end)
    and is_wording_at(line, start)
    and (every at in start..end { not is_separator_at(line, at) })
    and (any at in start..end { is_letter_at(line, at) })
    and line.is_boundary(start)
    and line.is_boundary(end)
    and word.key == unicode.nfc_spec(without_spacing(line[start..end].chars.remaining()))
}

// Whether these are all the words of `line`, in order.
pub spec fn are_words_of(line: Str, words: [Word]) -> Bool {
  opaque
  (every word in words { is_word_of(line, word) })
    and (every i in 0..words.size {
      every j in 0..i { words[j].span.end < words[i].span.start }
    })
    and every at in 0..line.size {
      if is_letter_at(line, at) {
        any word in words { word.span.start <= at < word.span.end }
      }
    }
}

// Whether a separator comes after all the wording before this byte.
spec fn follows_separator(line: [u8], at: Int) -> Bool {
  every left in 0..at {
    if is_wording_at(line, left) {
      any gap in left..at { is_separator_at(line, gap) }
    }
  }
}

pub fn split(line: Str) -> List<Word> {
  claim are_words_of(line, result)

  var words = List<Word>(), start = 0
  while start < line.size {
    invariant start <= line.size and (start == line.size or follows_separator(line, start))
    invariant every word in words { is_word_of(line, word) }
    invariant every word in words { word.span.end < start or start == line.size }

    invariant every at in 0..start {
      if is_letter_at(line, at) {
        any word in words { word.span.start <= at < word.span.end }
      }
    }

    separator = next_separator(line, start)
    if word_within(line, start, separator.start) is some(span) {
      words.push(Word { span, key: key_of(line[span.start..span.end]) })
    }

    start = separator.end
  }

  words
}

pub fn keys(line: Str) -> List<Text> { split(line).map(word => word.key) }

// The words as they're shown to a person. Unlike their keys, these keep their hyphens.
pub fn shown(line: Str) -> List<Text> {
  split(line).map(word => {
    unicode.nfc(unicode.split_where(line[word.span.start..word.span.end], is_filler).join(""))
  })
}

// Returns the character that starts at this byte, and where it ends.
fn read_char(line: Str, at: Size) -> (Char, Size) {
  claim char_at(line, at) == result.0 and at < result.1 <= line.size
  claim every inside in at + 1..result.1 { char_at(line, inside) is none }
  claim line.is_boundary(result.1)

  var rest = line[at..]
  char = rest.next_char() else panic("there's no character past the end of a line")
  (char, line.size - rest.size)
}

// The end of the line counts as a separator with no bytes.
fn next_separator(line: Str, start: Size) -> Span {
  require start <= line.size
  claim start <= result.start <= result.end <= line.size
  claim every at in start..result.start { not is_separator_at(line, at) }
  claim result.start == line.size
    or (is_separator_at(line, result.start) and result.start < result.end)
  claim every at in result.start + 1..result.end { char_at(line, at) is none }

  var at = start
  while at < line.size {
    (char, end) = read_char(line, at)
    if is_separator(char) { return Span { start: at, end } }
    at = end
  }

  Span { start: line.size, end: line.size }
}

// Returns the word between two separators, without any quotes or brackets around it, and without a
// number that punctuation sets off at its end. What has no letter isn't a word.
fn word_within(line: Str, start: Size, end: Size) -> Span? {
  proved require start <= end <= line.size and (end == line.size or is_separator_at(line, end))
  proved require every at in start..end { not is_separator_at(line, at) }
  claim (result is not none) == any at in start..end { is_letter_at(line, at) }
  claim if result is some(word) {
    start <= word.start < word.end <= end
      and is_wording_at(line, word.start)
      and every at in start..end {
        if is_wording_at(line, at) {
          word.start <= at and (at < word.end or is_set_off_digit(line, word.end, at))
        }
      }
  }

  var word: Span? = none, has_letter = false, at = start
  while at < end {
    invariant start <= at <= end
    invariant has_letter == any done in start..at { is_letter_at(line, done) }
    invariant if word is some(span) {
      start <= span.start < span.end <= at and is_wording_at(line, span.start)
    }

    invariant every done in start..at {
      if is_wording_at(line, done) {
        word is some(span)
          and span.start <= done
          and (done < span.end or is_set_off_digit(line, span.end, done))
      }
    }

    invariant if word is some(span) and span.end < at {
      char_at(line, span.end) is some(mark) and is_decoration(mark)
    }

    (char, next) = read_char(line, at)
    is_verse_number = is_digit(char) and word is some(span) and span.end < at
    if not is_decoration(char) and not is_verse_number {
      word = Span { start: word?.start else at, end: next }
      has_letter = has_letter or (unicode.is_letter(char) and not is_spacing(char))
    }

    at = next
  }

  if has_letter { word } else { none }
}

pub fn key_of(word: Str) -> Text {
  claim result == unicode.nfc_spec(without_spacing(word.chars.remaining()))

  var key = ""
  for char in word.chars {
    invariant key.bytes + without_spacing(_rest.chars.remaining())
      == without_spacing(word.chars.remaining())

    if not is_spacing(char) { key.push_char(char) }
  }

  unicode.nfc(key)
}
