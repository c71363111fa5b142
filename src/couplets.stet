// Pairs a poem's lines into couplets.
import ./words { Word }

// `position` counts every line of the file, from 0. `letters` is the words' keys with no spaces.
pub type Verse {
  pub readonly position: Size,
  pub readonly words: List<Word>,
  pub readonly letters: Text,
} where not words.is_empty()

pub data Couplet { first: Verse, second: Verse }

fn Verse.of_line(position: Size, line: Str) -> Verse? {
  found = words.split(line)
  if found.is_empty() { return none }
  Verse { position, letters: found.map(word => word.key).join(""), words: found }
}

pub fn Verse.last_word(self) -> read Word { @words[@words.size - 1] }

// Returns the position of the word that starts at this byte of `letters`, if one does.
pub fn Verse.word_starting_at(self, offset: Int) -> Size? {
  var start = 0
  for at, word in @words {
    if start == offset { return at }
    start += word.key.size
  }

  none
}

// Pairs the lines of each stanza from its top, so that a title or a missing line in one stanza
// doesn't put the others out of step.
pub fn find(lines: [Str]) -> List<Couplet> {
  var couplets = List<Couplet>()
  for stanza in stanzas(lines) {
    for pair in stanza.chunks(2) {
      if pair is [first, second] { couplets.push(Couplet { first, second }) }
    }
  }

  couplets
}

// A line with no words ends a stanza, unless the whole poem is double-spaced.
fn stanzas(lines: [Str]) -> List<List<Verse>> {
  var found = List<List<Verse>>(), stanza = List<Verse>()
  for position, line in lines {
    if Verse.of_line(position, line) is some(verse) {
      stanza.push(verse)
    } else if not stanza.is_empty() {
      found.push(replace(edit stanza, []))
    }
  }

  if not stanza.is_empty() { found.push(stanza) }
  is_double_spaced = found.all(verses => verses.size == 1)
  if is_double_spaced { [found.flat_map(verses => verses)] } else { found }
}
