// Pairs a poem's lines into couplets.
import ./rhyme
import ./words { Word }

// `position` counts every line of the file, from 0. `letters` is the words' keys with no spaces.
pub type Verse {
  pub readonly position: Size,
  pub readonly words: List<Word>,
  pub readonly letters: Text,
} where not words.is_empty()
  claim @letters == letters_of(@words)

pub data Couplet { first: Verse, second: Verse }

pub spec fn letters_of(run: [Word]) -> [u8] { run.flat_map(word => word.key.bytes) }

// Whether `verse` has the words of the line at its position.
pub spec fn Verse.is_from(self, lines: [Str]) -> Bool {
  @position < lines.size and words.are_words_of(lines[@position], @words)
}

pub fn Verse.of_line(position: Size, line: Str) -> Verse? {
  claim if result is some(verse) {
    verse.position == position and words.are_words_of(line, verse.words)
  }

  claim if result is none {
    every at in 0..line.size { not words.is_letter_at(line, at) }
  }

  found = words.split(line)
  if found.is_empty() { return none }

  var letters = ""
  for word in found { letters.add(word.key) }
  Verse { position, letters, words: found }
}

pub fn Verse.last_word(self) -> read Word { @words[@words.size - 1] }

// The byte of `letters` at which this word starts.
pub spec fn Verse.offset_of(self, word: Int) -> Int {
  require 0 <= word <= @words.size
  claim 0 <= result <= @letters.size by { prove @words == @words[..word] + @words[word..] }

  letters_of(@words[..word]).size
}

// Returns the position of the word that starts at this byte of `letters`, if one does.
pub fn Verse.word_starting_at(self, offset: Int) -> Size? {
  claim if result is some(at) { at < @words.size and @offset_of(at) == offset }
  claim every at in 0..@words.size {
    if @offset_of(at) == offset { result is some(first) and first <= at }
  }

  var start = 0
  for at, word in @words {
    invariant start == @offset_of(at) and every done in 0..at { @offset_of(done) != offset }

    if start == offset { return at }
    start += word.key.size
  }

  none
}

// Whether the couplets' lines go down the page, so that no line is used twice.
pub spec fn are_in_order(poem: [Couplet]) -> Bool {
  every i, couplet in poem {
    couplet.first.position < couplet.second.position
      and every j in 0..i { poem[j].second.position < couplet.first.position }
  }
}

// Pairs the lines of each stanza from its top, so that a title or a missing line in one stanza
// doesn't put the others out of step.
pub fn find(lines: [Str]) -> List<Couplet> {
  claim every couplet in result {
    couplet.first.is_from(lines) and couplet.second.is_from(lines)
  }

  claim are_in_order(result)

  var couplets = List<Couplet>()
  found = stanzas(lines)
  for at, stanza in found {
    for pair in 0..stanza.size / 2 {
      invariant are_in_order(couplets)
      invariant every couplet in couplets {
        couplet.first.is_from(lines) and couplet.second.is_from(lines)
      }

      invariant every couplet in couplets {
        every later in at + 1..found.size {
          every verse in found[later] { couplet.second.position < verse.position }
        }
      }

      invariant every couplet in couplets {
        every later in 2 * pair..stanza.size { couplet.second.position < stanza[later].position }
      }

      couplets.push(Couplet { first: stanza[2 * pair], second: stanza[2 * pair + 1] })
    }
  }

  couplets
}

// The lines that should rhyme: each couplet's second line, and then the opening line.
pub fn rhyme_lines(poem: [Couplet]) -> List<Verse> {
  poem.map(couplet => couplet.second) + poem.first_items(1).map(couplet => couplet.first)
}

spec fn go_down(found: [List<Verse>]) -> Bool {
  every i, stanza in found {
    every at, verse in stanza {
      (every earlier in 0..at { stanza[earlier].position < verse.position }) and every j in 0..i {
        every earlier in found[j] { earlier.position < verse.position }
      }
    }
  }
}

// A line with no words ends a stanza, unless the whole poem is double-spaced.
fn stanzas(lines: [Str]) -> List<List<Verse>> {
  claim every stanza in result {
    every verse in stanza { verse.is_from(lines) }
  }

  claim go_down(result)

  var found = List<List<Verse>>(), stanza = List<Verse>()
  for position, line in lines {
    invariant go_down(found + [stanza])
    invariant every done in found + [stanza] {
      every verse in done { verse.is_from(lines) and verse.position < position }
    }

    if Verse.of_line(position, line) is some(verse) {
      stanza.push(verse)
    } else if not stanza.is_empty() {
      found.push(replace(edit stanza, []))
    }
  }

  if not stanza.is_empty() { found.push(stanza) }
  is_double_spaced = found.all(verses => verses.size == 1)
  if not is_double_spaced { return found }

  all = found.map(verses => verses[0])
  if starts_with_title(all) { [all[1..]] } else { [all] }
}

// No gap sets off the title of a double-spaced poem, but only the right pairing shows its rhyme or
// its refrain.
fn starts_with_title(verses: [Verse]) -> Bool {
  if verses.is_empty() { return false }
  with_title = most_ending_alike(verses[1..])
  without_title = most_ending_alike(verses)

  // One line is spare either way, and it's likelier to be a title than a signature.
  if verses.size % 2 == 1 { return with_title >= without_title }

  // There would have to be both, so that takes more than first lines that often end alike.
  with_title > without_title and with_title == verses.size / 2 - 1
}

// The most couplets that end in one letter, if these lines are paired from the top.
fn most_ending_alike(verses: [Verse]) -> Int {
  var counts = Map<rhyme.Letter, Int>()
  for pair in 0..verses.size / 2 {
    closing = verses[2 * pair + 1].last_word()
    if rhyme.last_letter(closing.key) is some(letter) { counts.increment(letter) }
  }

  counts.values().max() else 0
}
