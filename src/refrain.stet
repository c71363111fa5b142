// Finds a poem's refrain (radif), which follows its rhyme (qafiya). Each ending of a couplet's
// second line is tried against the whole poem, and the one with the best evidence wins.
import ./couplets { Couplet, Verse }
import ./rhyme
import ./variants { Pattern, Variants }

// The position of the refrain's first word in a verse. The rhyme word comes just before it.
pub type Start = Size where it >= 1

// A couplet that follows the pattern. Its first line may too, as in the opening couplet (matla).
pub data Occurrence { couplet: Size, first: Start?, second: Start }

// Candidates are compared by these fields, in order. The number of different `words_before` comes
// first because it finds where the refrain begins. In "dawa kya hai", it's nearly always "kya" that
// comes before "hai", while the word before "kya hai" keeps changing.
data Evidence {
  words_before: Size,
  is_in_opening: Bool,
  has_rhyme: Bool,
  couplets: Size,
  phrase_bytes: Size,
}

Evidence is Ordered

data Candidate { evidence: Evidence, occurrences: List<Occurrence> }

// Returns the couplets that have the refrain, which is none of them if the poem has no refrain.
pub fn find(poem: [Couplet], listed: Variants) -> List<Occurrence> {
  // A refrain is never taken from one couplet, or from just half of them.
  claim result.is_empty() or (result.size >= 2 and 2 * result.size > poem.size)

  best = candidates(poem, listed)
      .filter(candidate => rhyme.is_pattern(candidate.occurrences.size, poem.size))
      .max_by(candidate => candidate.evidence)
    else return []
  best.occurrences
}

fn candidates(poem: [Couplet], listed: Variants) -> List<Candidate> {
  var found = List<Candidate>(), is_shared = Map<Text, Bool>()
  for couplet in poem {
    keys = couplet.second.words.map(word => word.key)
    var unshared_bytes = 0
    for start in reverse 1..keys.size {
      phrase = keys[start..]
      name = phrase.join(" ")
      if not is_shared.has(name) {
        pattern = listed.pattern(phrase)
        sharing = poem.count(other => not pattern.starts_in(other.second.letters).is_empty())
        is_shared[name] = rhyme.is_pattern(sharing, poem.size)
        if is_shared[name] and weigh(poem, phrase, listed) is some(candidate) {
          found.push(candidate)
        }
      }

      // A longer ending can only be shared again if this one stops partway through a listed
      // spelling.
      unshared_bytes = if is_shared[name] { 0 } else { unshared_bytes + keys[start].size }
      if unshared_bytes > listed.longest_spelling { break }
    }
  }

  found
}

// Many Urdu lines end in "hai" by chance. So a phrase is only a refrain if a written rhyme comes
// before it, or else if both lines of the opening couplet have it.
fn weigh(poem: [Couplet], phrase: [Text], listed: Variants) -> Candidate? {
  pattern = listed.pattern(phrase)
  all = occurrences_of(pattern, poem)
  closing_words = all.map(found => rhyme_word(poem[found.couplet].second, found.second))
  letter = rhyme.shared_letter(closing_words, poem.size)
  occurrences = if letter is some(shared) { rhyming(all, poem, shared) } else { all }

  opening = all.filter(found => found.couplet == 0)
  evidence = Evidence {
    words_before: count_words_before(all, poem, listed),
    is_in_opening: count_words_before(opening, poem, listed) == 2,
    has_rhyme: letter is not none and count_words_before(occurrences, poem, listed) >= 2,
    couplets: occurrences.size,
    phrase_bytes: phrase.sum(key => key.size),
  }

  is_refrain = evidence.is_in_opening
    or (evidence.has_rhyme and evidence.words_before > count_end_rhymes(poem, phrase, pattern))
  if is_refrain { Candidate { evidence, occurrences } } else { none }
}

// Counts the different rhyme words that the poem has if `phrase` is just a rhyme that's used again.
// "mera dil" and "tera dil" look like a refrain, but not beside "manzil" and "mehfil".
fn count_end_rhymes(poem: [Couplet], phrase: [Text], pattern: Pattern) -> Size {
  own = phrase[phrase.size - 1]
  verses = poem.map(couplet => couplet.second) + [poem[0].first]
  others = verses
    .filter(verse => pattern.starts_in(verse.letters).is_empty())
    .map(verse => verse.last_word().key)
    .filter(word => rhyme.last_letter(word) == rhyme.last_letter(own))
  Set.of(others + [own]).size
}

fn occurrences_of(pattern: Pattern, poem: [Couplet]) -> List<Occurrence> {
  var found = List<Occurrence>()
  for at, couplet in poem {
    second = start_of(pattern, couplet.second) else continue
    found.push(Occurrence { couplet: at, first: start_of(pattern, couplet.first), second })
  }

  found
}

// Spaces inside the phrase don't count, but it has to begin where a word does.
fn start_of(pattern: Pattern, verse: Verse) -> Start? {
  pattern.starts_in(verse.letters)
    .filter_map(offset => Start.of(try verse.word_starting_at(offset)))
    .min()
}

fn rhyme_word(verse: Verse, start: Start) -> Text { verse.words[start - 1].key }

fn rhyming(occurrences: [Occurrence], poem: [Couplet], letter: Char) -> List<Occurrence> {
  var kept = occurrences.filter(found => rhymes(poem[found.couplet].second, found.second, letter))
  for edit found in kept {
    if found.first is some(start) and not rhymes(poem[found.couplet].first, start, letter) {
      found.first = none
    }
  }

  kept
}

fn rhymes(verse: Verse, start: Start, letter: Char) -> Bool {
  rhyme.last_letter(rhyme_word(verse, start)) == letter
}

// Counts the different words that come before a phrase. First lines after the opening one are left
// out, since they're free to end in anything.
fn count_words_before(occurrences: [Occurrence], poem: [Couplet], listed: Variants) -> Size {
  var written = List<Text>()
  for found in occurrences {
    written.push(rhyme_word(poem[found.couplet].second, found.second))
    if found.couplet == 0 and found.first is some(start) {
      written.push(rhyme_word(poem[0].first, start))
    }
  }

  Set.of(written.map(word => rhyme.without_marks(listed.standard([word])))).size
}
