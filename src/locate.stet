// Locates a given phrase at the end of one line, both for the search and for a correction.
import ./couplets { Verse }
import ./variants { Matcher, Variants }

// The position of the refrain's first word in a verse. The rhyme word comes just before it.
pub type Start = Size where it >= 1

// Whether the verse spells `phrase` from this word to its end, and has some letters before that.
spec fn is_closed_by(verse: Verse, word: Int, phrase: [Text], listed: Variants) -> Bool {
  1 <= word < verse.words.size
    and verse.offset_of(word) > 0
    and listed.spells(phrase, verse.letters, verse.offset_of(word), 0)
}

// The first word from which the verse spells `phrase`.
pub spec fn phrase_start(verse: Verse, phrase: [Text], listed: Variants) -> Int? {
  claim if result is some(start) { is_closed_by(verse, start, phrase, listed) }
  claim every word in 1..verse.words.size {
    if is_closed_by(verse, word, phrase, listed) { result is some(start) and start <= word }
  }

  for word in 1..verse.words.size {
    if is_closed_by(verse, word, phrase, listed) { return word }
  }

  none
}

// Spaces inside the phrase don't count, but it has to begin where a word does.
pub fn start_of(matcher: Matcher, verse: Verse) -> Start? {
  spec phrase = matcher.phrase
  spec listed = matcher.listed
  claim result == phrase_start(verse, phrase, listed)

  first = matcher.starts_in(verse.letters)
    .filter_map(offset => Start.of(try verse.word_starting_at(offset)))
    .min()
  prove if first is some(start) { is_closed_by(verse, start, phrase, listed) }

  first
}

// Whether the verse ends in some spelling of `phrase`, even one that's typed onto another word.
pub spec fn ends_in(verse: Verse, phrase: [Text], listed: Variants) -> Bool {
  any offset in 0..=verse.letters.size { listed.spells(phrase, verse.letters, offset, 0) }
}

pub fn is_at_end(matcher: Matcher, verse: Verse) -> Bool {
  claim result == ends_in(verse, matcher.phrase, matcher.listed)

  not matcher.starts_in(verse.letters).is_empty()
}
