// Finds a poem's refrain (radif), which follows its rhyme (qafiya). Each phrase that most couplets
// end in is weighed against the whole poem, and the one with the best evidence wins.
import ./couplets { Couplet, Verse }
import ./locate { Start }
import ./rhyme { Letter }
import ./tails
import ./variants { Variants }

// A couplet that follows the pattern. Its first line may too, as in the opening couplet (matla).
pub data Occurrence { couplet: Size, first: Start?, second: Start }

// Candidates are compared by these fields, in order. The number of different `words_before` comes
// first because it finds where the refrain begins. In "dawa kya hai", it's nearly always "kya" that
// comes before "hai", while the word before "kya hai" keeps changing.
data Evidence {
  words_before: Size,
  is_in_opening: Bool,
  has_rhyme: Bool,
  couplets: Size,
  phrase_bytes: Size,
}

Evidence is Ordered

// `phrase` has the keys of one spelling, and `rhyme` is the last letter of the words before it, if
// the poem has a written rhyme. A line that has both is said to follow the pattern.
pub data Refrain { phrase: List<Text>, rhyme: Letter?, occurrences: List<Occurrence> }

data Candidate { evidence: Evidence, refrain: Refrain }

spec fn rhymes_before(verse: Verse, start: Int, letter: Letter) -> Bool {
  1 <= start <= verse.words.size and rhyme.final_letter(verse.words[start - 1].key) == letter
}

// The word at which the refrain starts, if the verse follows the pattern.
pub spec fn start_in(verse: Verse, phrase: [Text], letter: Letter?, listed: Variants) -> Int? {
  start = try locate.phrase_start(verse, phrase, listed)
  if letter is some(shared) and not rhymes_before(verse, start, shared) { none } else { start }
}

// Whether these are just the couplets that follow the pattern, each with the lines that do.
pub spec fn are_occurrences(
  all: [Occurrence],
  poem: [Couplet],
  phrase: [Text],
  letter: Letter?,
  listed: Variants,
) -> Bool {
  (every found in all {
    found.couplet < poem.size
      and start_in(poem[found.couplet].second, phrase, letter, listed) == found.second
      and start_in(poem[found.couplet].first, phrase, letter, listed) == found.first
  })
    and (every at, couplet in poem {
      if start_in(couplet.second, phrase, letter, listed) is not none {
        any found in all { found.couplet == at }
      }
    })
}

// The number of couplets that follow the pattern.
spec fn count_following(poem: [Couplet], phrase: [Text], letter: Letter?, listed: Variants) -> Int {
  poem.count(couplet => start_in(couplet.second, phrase, letter, listed) is not none)
}

// Whether most couplets have a written rhyme before the refrain, and it's `letter`. Or else
// `letter` is none, and the opening couplet has the refrain in both lines.
spec fn is_more_than_chance(
  poem: [Couplet],
  phrase: [Text],
  letter: Letter?,
  listed: Variants,
) -> Bool {
  letter is not none
    or (poem.size > 0
      and start_in(poem[0].first, phrase, none, listed) is not none
      and start_in(poem[0].second, phrase, none, listed) is not none
      and every other: Letter {
        not rhyme.is_most(count_following(poem, phrase, other, listed), poem.size)
      })
}

spec fn Refrain.fits(self, poem: [Couplet], listed: Variants) -> Bool {
  are_occurrences(@occurrences, poem, @phrase, @rhyme, listed)
    and @occurrences.size == count_following(poem, @phrase, @rhyme, listed)
    and is_more_than_chance(poem, @phrase, @rhyme, listed)
}

spec fn end_alike(one: Verse, other: Verse) -> Bool {
  rhyme.final_letter(one.last_word().key) == rhyme.final_letter(other.last_word().key)
}

// Whether the opening couplet lacks the refrain, and yet rhymes with some line that has it.
spec fn Refrain.rhymes_with_opening(self, poem: [Couplet], listed: Variants) -> Bool {
  poem.size > 0
    and not locate.ends_in(poem[0].first, @phrase, listed)
    and not locate.ends_in(poem[0].second, @phrase, listed)
    and end_alike(poem[0].first, poem[0].second)
    and any found in @occurrences {
      found.couplet < poem.size
        and (end_alike(poem[0].first, poem[found.couplet].second)
          or (found.first is not none and end_alike(poem[0].first, poem[found.couplet].first)))
    }
}

pub fn find(poem: [Couplet], listed: Variants) -> Refrain? {
  claim if result is some(Refrain { phrase, rhyme: letter, occurrences }) {
    are_occurrences(occurrences, poem, phrase, letter, listed)
  }

  // A refrain is never taken from one couplet, or from just half of them.
  claim if result is some(found) {
    rhyme.is_most(count_following(poem, found.phrase, found.rhyme, listed), poem.size)
      and rhyme.is_most(found.occurrences.size, poem.size)
  }

  claim if result is some(found) { is_more_than_chance(poem, found.phrase, found.rhyme, listed) }

  // Two different words of the opening couplet never show that the refrain is only a rhyme.
  claim if result is some(found) and found.rhymes_with_opening(poem, listed) {
    not opens_in_two_words(poem, listed)
  }

  candidates(poem, listed)
    .filter(candidate => rhyme.is_majority(candidate.refrain.occurrences.size, poem.size))
    .filter(candidate => not is_only_rhyme(candidate.refrain, poem, listed))
    .max_by(candidate => candidate.evidence)?.refrain
}

// An opening couplet in "manzil" and "mehfil" shows that "dil" is only a rhyme, however many
// couplets end in it.
fn is_only_rhyme(refrain: Refrain, poem: [Couplet], listed: Variants) -> Bool {
  claim result == (refrain.rhymes_with_opening(poem, listed) and opens_in_two_words(poem, listed))

  Couplet { first, second } = poem[0]
  letter = end_letter(first)

  // Listed spellings may end in different letters, so each line that has the refrain is looked at.
  is_rhymed = end_letter(second) == letter and refrain.occurrences.any(found => {
    couplet = poem[found.couplet]
    end_letter(couplet.second) == letter
      or (found.first is not none and end_letter(couplet.first) == letter)
  })

  if not is_rhymed { return false }

  matcher = listed.matcher(refrain.phrase)
  not locate.is_at_end(matcher, first)
    and not locate.is_at_end(matcher, second)
    and opens_in_two_words(poem, listed)
}

fn opens_in_two_words(poem: [Couplet], listed: Variants) -> Bool {
  Couplet { first, second } = poem[0]
  listed.plain_form(first.last_word().key) != listed.plain_form(second.last_word().key)
}

fn end_letter(verse: Verse) -> Letter? { rhyme.last_letter(verse.last_word().key) }

fn candidates(poem: [Couplet], listed: Variants) -> List<Candidate> {
  claim every candidate in result { candidate.refrain.fits(poem, listed) }

  tails.common(poem, listed).filter_map(phrase => weigh(poem, phrase, listed))
}

// Many Urdu lines end in "hai" by chance. So a phrase is only a refrain if a written rhyme comes
// before it, or else if both lines of the opening couplet have it.
fn weigh(poem: [Couplet], phrase: [Text], listed: Variants) -> Candidate? {
  claim if result is some(candidate) { candidate.refrain.fits(poem, listed) }

  all = occurrences_of(phrase, poem, listed)
  closing_words = all.map(found => rhyme_word(poem[found.couplet].second, found.second))
  letter = rhyme.shared_letter(closing_words, poem.size)
  occurrences = if letter is some(shared) { rhyming(all, poem, shared) } else { all }

  prove every other: Letter {
    rhyme.count_ending_in(other, closing_words) == count_following(poem, phrase, other, listed)
  }

  prove are_occurrences(occurrences, poem, phrase, letter, listed)
  prove occurrences.size == count_following(poem, phrase, letter, listed)

  opening = all.filter(found => found.couplet == 0)
  evidence = Evidence {
    words_before: count_words_before(all, poem, listed),
    is_in_opening: count_words_before(opening, poem, listed) == 2,
    has_rhyme: letter is not none and count_words_before(occurrences, poem, listed) >= 2,
    couplets: occurrences.size,
    phrase_bytes: phrase.sum(key => key.size),
  }

  is_refrain = evidence.is_in_opening
    or (evidence.has_rhyme and evidence.words_before > count_end_rhymes(poem, phrase, listed))
  if is_refrain {
    Candidate { evidence, refrain: Refrain { phrase, rhyme: letter, occurrences } }
  } else {
    none
  }
}

// Counts the different rhyme words that the poem has if `phrase` is just a rhyme that's used again.
// "mera dil" and "tera dil" look like a refrain, but not beside "manzil" and "mehfil".
fn count_end_rhymes(poem: [Couplet], phrase: [Text], listed: Variants) -> Size {
  matcher = listed.matcher(phrase)
  own = phrase[phrase.size - 1]
  others = couplets.rhyme_lines(poem)
    .filter(verse => not locate.is_at_end(matcher, verse))
    .map(verse => verse.last_word().key)
    .filter(word => rhyme.last_letter(word) == rhyme.last_letter(own))
  Set.of(others + [own]).size
}

spec fn closes_in(found: Occurrence, poem: [Couplet], letter: Letter) -> Bool {
  found.couplet < poem.size and rhymes_before(poem[found.couplet].second, found.second, letter)
}

fn occurrences_of(phrase: [Text], poem: [Couplet], listed: Variants) -> List<Occurrence> {
  claim are_occurrences(result, poem, phrase, none, listed)
  claim result.size == count_following(poem, phrase, none, listed)
  claim every letter: Letter {
    result.count(each => closes_in(each, poem, letter))
      == count_following(poem, phrase, letter, listed)
  }

  claim result.count(each => each.couplet == 0) <= 1

  matcher = listed.matcher(phrase)
  var found = List<Occurrence>()
  for at, couplet in poem {
    // The claims already hold for the couplets so far.
    invariant are_occurrences(found, poem[..at], phrase, none, listed)

    second = locate.start_of(matcher, couplet.second) else continue
    found.push(Occurrence { couplet: at, first: locate.start_of(matcher, couplet.first), second })
  }

  found
}

fn rhyme_word(verse: Verse, start: Start) -> Text { verse.words[start - 1].key }

fn rhyming(occurrences: [Occurrence], poem: [Couplet], letter: Letter) -> List<Occurrence> {
  claim result.size == occurrences.count(found => closes_in(found, poem, letter))
  claim every kept in result {
    closes_in(kept, poem, letter) and any found in occurrences {
      kept.couplet == found.couplet
        and kept.second == found.second
        and kept.first
          == if found.first is some(start)
              and rhymes_before(poem[found.couplet].first, start, letter) {
                found.first
              } else {
                none
              }
    }
  }

  claim every found in occurrences {
    if closes_in(found, poem, letter) {
      any kept in result { kept.couplet == found.couplet }
    }
  }

  var kept = List<Occurrence>()
  for found in occurrences {
    Couplet { first, second } = poem[found.couplet]
    if not rhymes(second, found.second, letter) { continue }
    is_first_rhymed = found.first is some(start) and rhymes(first, start, letter)
    kept.push(if is_first_rhymed { found } else { Occurrence { ..found, first: none } })
  }

  kept
}

fn rhymes(verse: Verse, start: Start, letter: Letter) -> Bool {
  claim result == rhymes_before(verse, start, letter)

  rhyme.last_letter(rhyme_word(verse, start)) == letter
}

// Counts the different words that come before a phrase. First lines after the opening one are left
// out, since they're free to end in anything.
fn count_words_before(occurrences: [Occurrence], poem: [Couplet], listed: Variants) -> Size {
  claim result
    <= occurrences.size + occurrences.count(found => found.couplet == 0 and found.first is not none)

  var written = List<Text>()
  for at, found in occurrences {
    invariant written.size
      == at + occurrences[..at].count(done => done.couplet == 0 and done.first is not none)

    written.push(rhyme_word(poem[found.couplet].second, found.second))
    if found.couplet == 0 and found.first is some(start) {
      written.push(rhyme_word(poem[0].first, start))
    }
  }

  Set.of(written.map(word => listed.plain_form(word))).size
}
