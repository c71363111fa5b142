// Turns a poem's text into its stored form.
part proofs/writer

import ./couplets { Couplet, Verse }
import ./refrain { Occurrence, Refrain, Start }
import ./rhyme
import ./stored { Span, Stored }
import ./variants { Variants }
import ./words

// Whether `start..end` is some whole words that close the line, with another word before them.
spec fn is_closing_words(line: [u8], start: Int, end: Int) -> Bool {
  words.is_between_words(line, start)
    and words.is_between_words(line, end)
    and (any at in 0..start { words.is_letter_at(line, at) })
    and (any at in start..end { words.is_letter_at(line, at) })
    and every at in end..line.size { not words.is_letter_at(line, at) }
}

// Whether the verse is cut from the word at `start`, or is in full if that's none.
spec fn is_cut_from(file: Stored, verse: Verse, start: Int?) -> Bool {
  verse.position < file.lines.size and match file.lines[verse.position] {
    :full(_) => start is none
    :shortened(short) => start is some(word)
      and 0 <= word < verse.words.size
      and short.before.size == verse.words[word].span.start
  }
}

// Whether just the lines that follow the pattern are cut, each where the refrain starts.
spec fn is_cut_by(file: Stored, poem: [Couplet], pattern: Refrain, listed: Variants) -> Bool {
  (every couplet in poem {
    opening = refrain.start_in(couplet.first, pattern.phrase, pattern.rhyme, listed)
    closing = refrain.start_in(couplet.second, pattern.phrase, pattern.rhyme, listed)
    is_cut_from(file, couplet.second, closing)
      and is_cut_from(file, couplet.first, if closing is none { none } else { opening })
  })
    and every position, line in file.lines {
      line is :full(_) or any couplet in poem {
        position == couplet.first.position or position == couplet.second.position
      }
    }
}

pub fn store(text: Str, listed: Variants) -> Stored {
  claim result.lines.size == text.parts('\n').size
  claim every i, line in text.parts('\n') {
    stored.expands_to(result.lines[i], result.refrain, line)
  }

  // No word is ever cut in two, and no line is all refrain.
  claim every i, line in text.parts('\n') {
    if result.lines[i] is :shortened(short) {
      is_closing_words(line, short.before.size, line.size - short.after.size)
    }
  }

  // Every cut is a spelling of the one refrain that was found, and all else is kept in full.
  claim if couplets.find(text.split('\n').list()) returns poem {
    if refrain.find(poem, listed) returns found {
      if found is some(pattern) {
        is_cut_by(result, poem, pattern, listed)
      } else {
        result.refrain.is_empty()
      }
    }
  }

  // No spelling is stored twice.
  claim every i in 0..result.refrain.size {
    every j in 0..i { result.refrain[i] != result.refrain[j] }
  }

  lines = text.split('\n').list()
  poem = couplets.find(lines)
  prove every couplet in poem {
    is_cut_whole(lines, couplet.first) and is_cut_whole(lines, couplet.second)
  } by {
    cuts_are_whole(lines, couplet.first)
    cuts_are_whole(lines, couplet.second)
  }

  found = refrain.find(poem, listed) else return Stored.new(lines, Map())
  spans = spans_by_line(poem, found.occurrences)
  prove every couplet in poem { are_spans_of(couplet, spans, found, listed) } by {
    prove every at in 0..poem.size { are_spans_of(poem[at], spans, found, listed) } by {
      spans_follow_pattern(poem, at, spans, found, listed)
    }
  }

  Stored.new(lines, spans)
}

// Stores a poem with a refrain that the user chose, which needs no rhyme or other sign. `phrase`
// has its words' keys, or is none for no refrain.
pub fn store_with(text: Str, phrase: List<Text>?, listed: Variants) -> Stored {
  lines = text.split('\n').list()
  chosen = phrase else return Stored.new(lines, Map())
  var spans = spans_of_phrase(lines, chosen, listed)

  // If few couplets close with it, they may have been misread, and so none is said to depart.
  poem = couplets.find(lines)
  departing = poem.filter(couplet => not spans.has(couplet.second.position))
  if rhyme.is_pattern(poem.size - departing.size, poem.size) {
    for couplet in departing { spans.swap_remove(couplet.first.position) }
  }

  Stored.new(lines, spans)
}

// Where `phrase` is in each line that ends in it, whether or not that line is in a couplet.
fn spans_of_phrase(lines: [Str], phrase: [Text], listed: Variants) -> Map<Int, Span> {
  pattern = listed.pattern(phrase)
  var spans = Map<Int, Span>()
  for position, line in lines {
    verse = Verse.of_line(position, line) else continue
    start = refrain.start_of(pattern, verse, proof_only(phrase), proof_only(listed)) else continue
    spans[position] = span_from(start, verse)
  }

  spans
}

// Whether `span` runs from the word at `start` to the end of the last word.
spec fn is_span_from(span: Span, start: Int, verse: Verse) -> Bool {
  1 <= start < verse.words.size
    and span.start == verse.words[start].span.start
    and span.end == verse.words[verse.words.size - 1].span.end
}

// Whether this occurrence of the refrain is at `span`, in the line at `position`.
spec fn is_at(found: Occurrence, poem: [Couplet], position: Int, span: Span) -> Bool {
  found.couplet < poem.size and {
    Couplet { first, second } = poem[found.couplet]
    (position == second.position and is_span_from(span, found.second, second))
      or (position == first.position
        and found.first is some(start)
        and is_span_from(span, start, first))
  }
}

// Whether a line has a span just if the refrain was found in it, and just where it was found.
spec fn are_spans_for(spans: Map<Int, Span>, poem: [Couplet], occurrences: [Occurrence]) -> Bool {
  (every position, span in spans {
    any found in occurrences { is_at(found, poem, position, span) }
  })
    and every found in occurrences {
      found.couplet < poem.size
        and spans.has(poem[found.couplet].second.position)
        and (found.first is none or spans.has(poem[found.couplet].first.position))
    }
}

fn spans_by_line(poem: [Couplet], occurrences: [Occurrence]) -> Map<Int, Span> {
  require occurrences.all(found => found.couplet < poem.size)
  claim are_spans_for(result, poem, occurrences)

  var spans = Map<Int, Span>()
  for found in occurrences {
    Couplet { first, second } = poem[found.couplet]
    if found.first is some(start) { spans[first.position] = span_from(start, first) }
    spans[second.position] = span_from(found.second, second)
  }

  spans
}

fn span_from(start: Start, verse: Verse) -> Span {
  claim is_span_from(result, start, verse)

  Span { start: verse.words[start].span.start, end: verse.last_word().span.end }
}
