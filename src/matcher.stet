// Matches a phrase against the end of a line, in any of its spellings.
part of variants

// `runs[i]` has the listed runs of the phrase's words that end with word i. Their spellings are
// combined while matching, since a list of the combinations would grow exponentially.
pub type Matcher {
  pub readonly phrase: [Text],
  pub readonly listed: read Variants,
  runs: List<List<Ending>>,
}
  claim @runs.size == @phrase.size and every last, endings in @runs {
    @listed.spellings.are_word_endings(endings, @phrase[..last + 1])
  }

pub fn Variants.matcher(self, phrase: [Text]) -> Matcher {
  claim result.phrase == phrase and identical(result.listed, self)

  runs = List.filled_by(phrase.size, last => @spellings.word_endings(phrase[..last + 1]))
  Matcher { phrase, listed: self, runs }
}

// Whether `letters` from `offset` on are a spelling of the phrase from `word` on.
pub spec fn Matcher.matches(self, letters: [u8], offset: Int, word: Int) -> Bool {
  @listed.spells(@phrase, letters, offset, word)
}

// A word of the phrase, and the byte of a line at which it starts.
type Place { word: Size, offset: Size }

spec fn has_place(places: [Place], word: Int, offset: Int) -> Bool {
  any place in places { place.word == word and place.offset == offset }
}

// Returns each offset from which the rest of `letters`, a line with no spaces, spells the phrase.
pub fn Matcher.starts_in(self, letters: [u8]) -> List<Size> {
  claim every offset in result { offset <= letters.size and @matches(letters, offset, 0) }
  claim every offset in 0..=letters.size {
    if @matches(letters, offset, 0) { result.has(offset) }
  }

  // The rest of the line spells the rest of the phrase from each of these.
  var places: List<Place> = [Place { word: @phrase.size, offset: letters.size }]
  for at in reverse 0..@phrase.size {
    invariant @all_match(places, letters) and every place in places { place.word <= at }
    invariant at < @phrase.size or has_place(places, at, letters.size)
    invariant every word in 0..=at {
      every last in at..@phrase.size {
        every offset in 0..=letters.size {
          every end in offset..=letters.size {
            if @writes_run(word, last, letters, offset, end) and @matches(letters, end, last + 1) {
              has_place(places, word, offset)
            }
          }
        }
      }
    }

    prove every end in 0..=letters.size {
      has_place(places, at + 1, end) == @matches(letters, end, at + 1)
    }

    spec before = places
    for done in 0..places.size {
      invariant places.size >= before.size and places[..before.size] == before
      invariant @all_match(places, letters) and every place in places { place.word <= at + 1 }
      invariant every place in before[..done] {
        if place.word == at + 1 { @has_run_starts(places, at, letters, place.offset) }
      }

      Place { word, offset } = places[done]
      if word == at + 1 { @add_starts(edit places, at, letters, offset) }
    }

    places.retain(place => place.word <= at)
  }

  places.map(place => place.offset)
}

spec fn Matcher.all_match(self, places: [Place], letters: [u8]) -> Bool {
  every place in places {
    place.offset <= letters.size and @matches(letters, place.offset, place.word)
  }
}

// Whether `letters[offset..end]` are a way to write the run of words from `word` to `last`.
spec fn Matcher.writes_run(
  self,
  word: Int,
  last: Int,
  letters: [u8],
  offset: Int,
  end: Int,
) -> Bool {
  0 <= word <= last < @phrase.size
    and 0 <= offset <= end <= letters.size
    and @listed.is_way_to_write(@phrase[word..last + 1], letters[offset..end])
}

spec fn Matcher.has_run_starts(self, places: [Place], last: Int, letters: [u8], end: Int) -> Bool {
  every word in 0..=last {
    every offset in 0..=end {
      if @writes_run(word, last, letters, offset, end) { has_place(places, word, offset) }
    }
  }
}

// Adds the start of each run that ends with the word at `last`, and is written just before `end`.
fn Matcher.add_starts(self, edit places: List<Place>, last: Size, letters: [u8], end: Size) {
  proved require last < @phrase.size and end <= letters.size
  claim @has_run_starts(places, last, letters, end)
  claim places.size >= old places.size and places[..old places.size] == old places
  claim every place in places {
    (old places).has(place) or @writes_run(place.word, last, letters, place.offset, end)
  }

  if letters[..end].ends_with(@phrase[last]) {
    places.push_unique(Place { word: last, offset: end - @phrase[last].size })
  }

  if @runs[last].is_empty() { return }

  endings = @listed.spellings.endings(letters[..end])
  for at, written in endings {
    invariant every done in endings[..at] {
      every run in @runs[last] {
        if run.group == done.group { has_place(places, run.start, done.start) }
      }
    }

    for run in @runs[last] {
      if run.group == written.group {
        places.push_unique(Place { word: run.start, offset: written.start })
      }
    }
  }
}
