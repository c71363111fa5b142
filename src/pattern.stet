// Matches a phrase against the end of a line, in any of its spellings.
part of variants

// One way to write a phrase's words from `start` up to some later word.
type Piece { start: Size, letters: Text }

// All the ways to write one phrase. `pieces[i]` has those that end with word i. They're combined
// while matching, since a list of the combinations would grow exponentially.
pub type Pattern { pieces: List<List<Piece>> }
  claim every at, ways in @pieces {
    every way in ways { way.start <= at }
  }

// Whether some pieces, one after another, make `letters` from `offset` on.
pub spec fn Pattern.matches(self, letters: [u8], offset: Int, word: Int) -> Bool {
  decreases @pieces.size - word

  if not 0 <= word < @pieces.size { return offset == letters.size }

  any last in word..@pieces.size {
    any way in @pieces[last] {
      way.start == word
        and appears_at(letters, way.letters, offset)
        and @matches(letters, offset + way.letters.size, last + 1)
    }
  }
}

// Whether `ways` has just the pieces that end with the word at `last`.
spec fn Variants.are_pieces(self, ways: [Piece], phrase: [Text], last: Int) -> Bool {
  0 <= last < phrase.size
    and (every way in ways {
      way.start <= last and @ways_to_write(phrase[way.start..last + 1]).has(way.letters)
    })
    and every start in 0..=last {
      every letters in @ways_to_write(phrase[start..last + 1]) {
        any way in ways { way.start == start and way.letters == letters }
      }
    }
}

proof fn matches_is_spells(
  listed: Variants,
  phrase: [Text],
  pattern: Pattern,
  letters: [u8],
  word: Int,
) {
  require pattern.pieces.size == phrase.size and 0 <= word <= phrase.size
  require every last, ways in pattern.pieces { listed.are_pieces(ways, phrase, last) }
  claim every offset in 0..=letters.size {
    pattern.matches(letters, offset, word) == listed.spells(phrase, letters, offset, word)
  }

  decreases phrase.size - word

  prove every last in word..phrase.size {
    every offset in 0..=letters.size {
      pattern.matches(letters, offset, last + 1) == listed.spells(phrase, letters, offset, last + 1)
    }
  } by {
    matches_is_spells(listed, phrase, pattern, letters, last + 1)
  }
}

// Whether this matches every spelling of `phrase`, and nothing else.
pub spec fn Pattern.is_for(self, phrase: [Text], listed: Variants) -> Bool {
  every letters: List<u8> {
    every offset in 0..=letters.size {
      @matches(letters, offset, 0) == listed.spells(phrase, letters, offset, 0)
    }
  }
}

pub fn Variants.pattern(self, phrase: [Text]) -> Pattern {
  claim result.is_for(phrase, self)

  var pieces = List<List<Piece>>()
  for last in 0..phrase.size {
    invariant pieces.size == last and every at, ways in pieces { @are_pieces(ways, phrase, at) }

    pieces.push(@pieces_ending_at(phrase, last))
  }

  pattern = Pattern { pieces }
  prove every letters: List<u8> {
    every offset in 0..=letters.size {
      pattern.matches(letters, offset, 0) == @spells(phrase, letters, offset, 0)
    }
  } by {
    matches_is_spells(self, phrase, pattern, letters, 0)
  }

  pattern
}

fn Variants.pieces_ending_at(self, phrase: [Text], last: Size) -> List<Piece> {
  require last < phrase.size
  claim @are_pieces(result, phrase, last)

  var ways: List<Piece> = [Piece { start: last, letters: phrase[last] }]
  endings = @listed_endings(phrase[..last + 1])
  prove every start in 0..=last { phrase[..last + 1][start..] == phrase[start..last + 1] }
  for done, (start, group) in endings {
    invariant ways.has(Piece { start: last, letters: phrase[last] })
    invariant every way in ways {
      way.start <= last and @ways_to_write(phrase[way.start..last + 1]).has(way.letters)
    }

    invariant every ending in endings[..done] {
      every letters in @groups[ending.1].spellings {
        any way in ways { way.start == ending.0 and way.letters == letters }
      }
    }

    spec before = ways
    for at, letters in @groups[group].spellings {
      invariant every way in before { ways.has(way) }
      invariant every way in ways {
        way.start <= last and @ways_to_write(phrase[way.start..last + 1]).has(way.letters)
      }

      invariant every added in @groups[group].spellings[..at] {
        any way in ways { way.start == start and way.letters == added }
      }

      ways.push_unique(Piece { start, letters })
    }
  }

  ways
}

// Returns each offset from which the rest of `letters`, a line with no spaces, spells the phrase.
pub fn Pattern.starts_in(self, letters: [u8]) -> List<Size> {
  claim every offset in result { offset <= letters.size and @matches(letters, offset, 0) }
  claim every offset in 0..=letters.size {
    if @matches(letters, offset, 0) { result.has(offset) }
  }

  // `offsets[i]` has the answer for the phrase's words from i on.
  var offsets = List.filled(@pieces.size + 1, List<Size>())
  offsets[@pieces.size].push(letters.size)
  for at, ways in reverse @pieces {
    invariant @are_starts(offsets, letters)
    invariant at < @pieces.size or offsets[at].has(letters.size)
    invariant every word in 0..=at {
      every last in at..@pieces.size {
        every way in @pieces[last] {
          every offset in 0..=letters.size {
            if way.start == word
                and appears_at(letters, way.letters, offset)
                and @matches(letters, offset + way.letters.size, last + 1) {
              offsets[word].has(offset)
            }
          }
        }
      }
    }

    ends = replace(edit offsets[at + 1], [])
    prove every end in 0..=letters.size { ends.has(end) == @matches(letters, end, at + 1) }
    add_starts(edit offsets, ways, letters, ends)
  }

  offsets[0]
}

spec fn Pattern.are_starts(self, offsets: [List<Size>], letters: [u8]) -> Bool {
  every word, starts in offsets {
    every offset in starts { offset <= letters.size and @matches(letters, offset, word) }
  }
}

// Notes where each piece starts in `letters`, if it's written just before one of `ends`.
fn add_starts(edit offsets: [List<Size>], ways: [Piece], letters: [u8], ends: [Size]) {
  proved require every way in ways { way.start < offsets.size }
  proved require every end in ends { end <= letters.size }
  claim offsets.size == old offsets.size
  claim every word in 0..offsets.size {
    every offset in (old offsets)[word] { offsets[word].has(offset) }
  }

  claim every word in 0..offsets.size {
    every offset in offsets[word] {
      (old offsets)[word].has(offset) or any way in ways {
        way.start == word
          and appears_at(letters, way.letters, offset)
          and ends.has(offset + way.letters.size)
      }
    }
  }

  claim every end in ends {
    every way in ways {
      if appears_at(letters, way.letters, end - way.letters.size) {
        offsets[way.start].has(end - way.letters.size)
      }
    }
  }

  for end in ends {
    for way in ways {
      if letters[..end].ends_with(way.letters) {
        offsets[way.start].push_unique(end - way.letters.size)
      }
    }
  }
}
