// Turns a poem's text into its stored form. `store` finds the refrain, and `store_corrected` is
// given it.
part proofs/writer

import ./couplets { Couplet, Verse }
import ./locate { Start }
import ./refrain { Occurrence, Refrain }
import ./rhyme
import ./stored { Span, Stored }
import ./variants { Variants }
import ./words

// What holds of every stored form, however its refrain was chosen.
spec fn is_faithful(file: Stored, text: Str) -> Bool {
  has_exact_text(file, text) and cuts_whole_words(file, text) and has_each_spelling_once(file)
}

spec fn has_exact_text(file: Stored, text: Str) -> Bool {
  file.lines.size == text.parts('\n').size
    and every i, line in text.parts('\n') { stored.expands_to(file.lines[i], file.refrain, line) }
}

// No word is ever cut in two, and no line is all refrain.
spec fn cuts_whole_words(file: Stored, text: Str) -> Bool {
  every i, line in text.parts('\n') {
    if file.lines.get(i) is some(:shortened(short)) {
      is_closing_words(line, short.before.size, line.size - short.after.size)
    }
  }
}

spec fn has_each_spelling_once(file: Stored) -> Bool {
  every i in 0..file.refrain.size {
    every j in 0..i { file.refrain[i] != file.refrain[j] }
  }
}

// Whether `start..end` is some whole words that close the line, with another word before them.
spec fn is_closing_words(line: [u8], start: Int, end: Int) -> Bool {
  words.is_between_words(line, start)
    and words.is_between_words(line, end)
    and (any at in 0..start { words.is_letter_at(line, at) })
    and (any at in start..end { words.is_letter_at(line, at) })
    and every at in end..line.size { not words.is_letter_at(line, at) }
}

// Whether the verse is cut from the word at `start`, or is in full if that's none.
spec fn is_cut_from(file: Stored, verse: Verse, start: Int?) -> Bool {
  verse.position < file.lines.size and match file.lines[verse.position] {
    :full(_) => start is none
    :shortened(short) => start is some(word)
      and 0 <= word < verse.words.size
      and short.before.size == verse.words[word].span.start
  }
}

// Whether just the lines that follow the pattern are cut, each where the refrain starts.
spec fn is_cut_by(file: Stored, poem: [Couplet], found: Refrain, listed: Variants) -> Bool {
  (every couplet in poem {
    opening = refrain.start_in(couplet.first, found.phrase, found.rhyme, listed)
    closing = refrain.start_in(couplet.second, found.phrase, found.rhyme, listed)
    is_cut_from(file, couplet.second, closing)
      and is_cut_from(file, couplet.first, if closing is none { none } else { opening })
  })
    and every position, line in file.lines {
      line is :full(_) or any couplet in poem {
        position == couplet.first.position or position == couplet.second.position
      }
    }
}

// Stores a poem with the refrain that's found in it, if one is.
pub fn store(text: Str, listed: Variants) -> Stored {
  claim is_faithful(result, text)

  // Every cut is a spelling of the one refrain that was found, and all else is kept in full.
  claim if couplets.find(text.split('\n').list()) returns poem {
    if refrain.find(poem, listed) returns answer {
      if answer is some(found) {
        is_cut_by(result, poem, found, listed)
      } else {
        result.refrain.is_empty()
      }
    }
  }

  lines = text.split('\n').list()
  poem = couplets.find(lines)
  prove every couplet in poem {
    is_cut_whole(lines, couplet.first) and is_cut_whole(lines, couplet.second)
  } by {
    cuts_are_whole(lines, couplet.first)
    cuts_are_whole(lines, couplet.second)
  }

  found = refrain.find(poem, listed) else return Stored.new(lines, Map())
  spans = spans_by_line(poem, found.occurrences)
  prove every couplet in poem { are_spans_of(couplet, spans, found, listed) } by {
    prove every at in 0..poem.size { are_spans_of(poem[at], spans, found, listed) } by {
      spans_follow_pattern(poem, at, spans, found, listed)
    }
  }

  Stored.new(lines, spans)
}

spec fn is_shortened(file: Stored, verse: Verse) -> Bool {
  verse.position < file.lines.size and file.lines[verse.position] is :shortened(_)
}

// Whether this line opens a couplet whose second line is in full, though most are shortened.
spec fn opens_departure(position: Int, file: Stored, poem: [Couplet]) -> Bool {
  rhyme.is_most(poem.count(couplet => is_shortened(file, couplet.second)), poem.size)
    and any couplet in poem {
      couplet.first.position == position and not is_shortened(file, couplet.second)
    }
}

// Stores a poem for a correction. The user chose its refrain, which needs no rhyme or other sign.
// `phrase` has its words' keys, or is none for no refrain.
pub fn store_corrected(text: Str, phrase: List<Text>?, listed: Variants) -> Stored {
  claim is_faithful(result, text)

  claim if phrase is none {
    every line in result.lines { line is :full(_) }
  }

  // Each line that ends in the phrase is cut just there, unless it opens a couplet that departs
  // from most. No other line is cut.
  claim if phrase is some(chosen) {
    if couplets.find(text.split('\n').list()) returns poem {
      every i, line in text.split('\n').list() {
        if Verse.of_line(i, line) returns found {
          if found is some(verse) {
            is_cut_from(
              result,
              verse,
              if opens_departure(i, result, poem) {
                none
              } else {
                locate.phrase_start(verse, chosen, listed)
              },
            )
          } else {
            result.lines[i] is :full(_)
          }
        }
      }
    }
  }

  // If most couplets close with the refrain, one that doesn't is kept in full.
  claim if couplets.find(text.split('\n').list()) returns poem {
    if rhyme.is_most(poem.count(couplet => is_shortened(result, couplet.second)), poem.size) {
      every couplet in poem {
        is_shortened(result, couplet.second) or not is_shortened(result, couplet.first)
      }
    }
  }

  lines = text.split('\n').list()
  chosen = phrase else return Stored.new(lines, Map())
  poem = couplets.find(lines)
  all = spans_of_phrase(lines, chosen, listed)
  file = Stored.new(lines, without_departures(all, poem))
  prove every couplet in poem {
    is_shortened(file, couplet.second) == all.has(couplet.second.position)
  }

  prove poem.count(couplet => is_shortened(file, couplet.second))
    == poem.count(couplet => all.has(couplet.second.position))
  file
}

// Takes out the first line of each couplet whose second has no span. If few couplets close with the
// refrain, they may have been misread, and so none is taken to depart.
fn without_departures(spans: Map<Int, Span>, poem: [Couplet]) -> Map<Int, Span> {
  spec is_usual =
    rhyme.is_most(poem.count(couplet => spans.has(couplet.second.position)), poem.size)
  claim every position: Int {
    result.get(position)
      == if is_usual and departs_at(position, spans, poem) { none } else { spans.get(position) }
  }

  var kept = copy spans
  closed = poem.count(couplet => spans.has(couplet.second.position))
  if not rhyme.is_majority(closed, poem.size) { return kept }
  for at, couplet in poem {
    invariant every position: Int {
      kept.get(position)
        == if departs_at(position, spans, poem[..at]) { none } else { spans.get(position) }
    }

    if not spans.has(couplet.second.position) { kept.swap_remove(couplet.first.position) }
  }

  kept
}

spec fn departs_at(position: Int, spans: Map<Int, Span>, poem: [Couplet]) -> Bool {
  any couplet in poem {
    couplet.first.position == position and not spans.has(couplet.second.position)
  }
}

// Where `phrase` is in each line that ends in it, whether or not that line is in a couplet.
fn spans_of_phrase(lines: [Str], phrase: [Text], listed: Variants) -> Map<Int, Span> {
  claim every position, span in result {
    0 <= position < lines.size and is_closing_words(lines[position], span.start, span.end)
  }

  claim every position, line in lines {
    if Verse.of_line(position, line) returns found {
      if found is some(verse) {
        has_span_from(result, verse, locate.phrase_start(verse, phrase, listed))
      } else {
        not result.has(position)
      }
    }
  }

  matcher = listed.matcher(phrase)
  var spans = Map<Int, Span>()
  for position, line in lines {
    invariant every done, span in spans {
      0 <= done < position and is_closing_words(lines[done], span.start, span.end)
    }

    invariant every done in 0..position {
      if Verse.of_line(done, lines[done]) returns found {
        if found is some(verse) {
          has_span_from(spans, verse, locate.phrase_start(verse, phrase, listed))
        } else {
          not spans.has(done)
        }
      }
    }

    verse = Verse.of_line(position, line) else continue
    start = locate.start_of(matcher, verse) else continue
    proof cuts_are_whole(lines, verse)
    spans[position] = span_from(start, verse)
  }

  spans
}

// Whether `span` runs from the word at `start` to the end of the last word.
spec fn is_span_from(span: Span, start: Int, verse: Verse) -> Bool {
  1 <= start < verse.words.size
    and span.start == verse.words[start].span.start
    and span.end == verse.words[verse.words.size - 1].span.end
}

// Whether the verse has a span from the word at `start`, or has no span if that's none.
spec fn has_span_from(spans: Map<Int, Span>, verse: Verse, start: Int?) -> Bool {
  if spans.get(verse.position) is some(span) {
    start is some(word) and is_span_from(span, word, verse)
  } else {
    start is none
  }
}

// Whether this occurrence of the refrain is at `span`, in the line at `position`.
spec fn is_at(found: Occurrence, poem: [Couplet], position: Int, span: Span) -> Bool {
  found.couplet < poem.size and {
    Couplet { first, second } = poem[found.couplet]
    (position == second.position and is_span_from(span, found.second, second))
      or (position == first.position
        and found.first is some(start)
        and is_span_from(span, start, first))
  }
}

// Whether a line has a span just if the refrain was found in it, and just where it was found.
spec fn are_spans_for(spans: Map<Int, Span>, poem: [Couplet], occurrences: [Occurrence]) -> Bool {
  (every position, span in spans {
    any found in occurrences { is_at(found, poem, position, span) }
  })
    and every found in occurrences {
      found.couplet < poem.size
        and spans.has(poem[found.couplet].second.position)
        and (found.first is none or spans.has(poem[found.couplet].first.position))
    }
}

fn spans_by_line(poem: [Couplet], occurrences: [Occurrence]) -> Map<Int, Span> {
  require occurrences.all(found => found.couplet < poem.size)
  claim are_spans_for(result, poem, occurrences)

  var spans = Map<Int, Span>()
  for found in occurrences {
    Couplet { first, second } = poem[found.couplet]
    if found.first is some(start) { spans[first.position] = span_from(start, first) }
    spans[second.position] = span_from(found.second, second)
  }

  spans
}

fn span_from(start: Start, verse: Verse) -> Span {
  claim is_span_from(result, start, verse)

  Span { start: verse.words[start].span.start, end: verse.last_word().span.end }
}
