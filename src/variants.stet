// The user's list of spellings that count as the same. A spelling may be several words, as in
// "کیوں کر = کیونکر". A phrase here is a list of words' keys.
part matcher

import ./joints { Phrase }
import ./lexicon { Ending, Lexicon }
import ./rhyme
import ./words

pub type Variants {
  standards: List<Text>,  // each line's first spelling, with its spaces and hyphens
  spellings: Lexicon,
  unmarked: Lexicon,  // the same list, for words whose optional marks have been taken out
}

pub data InvalidLine { line_number: Int }

pub InvalidLine is Shown {
  fn text(self) -> LogLine {
    "line {@line_number} should have spellings with = between them"
  }
}

pub fn Variants.empty() -> Variants { Variants.new([], []) }

// Reads lines such as "kya = kia = kyā". It skips blank lines, and comments that start with #.
pub fn Variants.parse(text: Str) -> Variants {
  var lines = List<List<Phrase>>(), standards = List<Text>()
  for at, line in text.lines() {
    (entry, _) = line.cut('#')
    spellings = entry.split('=').list()
    phrases = spellings.map(words.keys)
    if phrases is [only] and only.is_empty() { continue }
    if phrases.size < 2 or phrases.any(phrase => phrase.is_empty()) {
      fail InvalidLine { line_number: at + 1 }
    }

    lines.push(phrases)
    standards.push(words.shown(spellings[0]).join(" "))
  }

  Variants.new(lines, standards)
}

fn Variants.new(lines: [List<Phrase>], take standards: List<Text>) -> Variants {
  spellings = Lexicon.new(lines)
  plain = lines.map(line => line.map(phrase => phrase.map(key => rhyme.without_marks(key))))
  Variants {
    standards,
    unmarked: if plain == lines { spellings } else { Lexicon.new(plain) },
    spellings,
  }
}

// In bytes.
pub fn Variants.longest_spelling(self) -> Size { @spellings.longest_spelling }

// Two words are the same if this is, whichever listed spellings and optional marks they have.
pub fn Variants.plain_form(self, key: Str) -> Text {
  plain = rhyme.without_marks(key)
  if @unmarked.endings(plain).last() is some(Ending { start: 0, group }) {
    @standards[group]
  } else {
    plain
  }
}

// Writes some words in their standard spelling, with one space between them. One that isn't listed
// stays as it's given.
pub fn Variants.standard(self, given: [Text]) -> Text {
  phrase = given.map(word => words.key_of(word))
  var parts = List<Text>(), end = phrase.size
  while end > 0 {
    if @spellings.word_endings(phrase[..end]).last() is some(Ending { start, group }) {
      parts.push(@standards[group])
      end = start
    } else {
      end -= 1
      parts.push(given[end])
    }
  }

  parts.reversed().join(" ")
}

// Whether `letters` write a run of words as a whole: a word as it is, or a spelling that's listed
// with the run, whatever its spacing.
spec fn Variants.is_way_to_write(self, run: [Text], letters: [u8]) -> Bool {
  (run.size == 1 and run[0].bytes == letters)
    or (@spellings.group_of(lexicon.joined(run)) is some(group)
      and @spellings.group_of(letters) == group)
}

// Whether `letters` from `offset` on, with no spaces, are a spelling of `phrase` from `word` on.
pub spec fn Variants.spells(self, phrase: [Text], letters: [u8], offset: Int, word: Int) -> Bool {
  decreases phrase.size - word

  if not 0 <= word < phrase.size { return offset == letters.size }

  offset >= 0 and any last in word..phrase.size {
    any end in offset..=letters.size {
      @is_way_to_write(phrase[word..last + 1], letters[offset..end])
        and @spells(phrase, letters, end, last + 1)
    }
  }
}
