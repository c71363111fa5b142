// Turns a poem's text into its stored form.
import ./couplets { Couplet, Verse }
import ./refrain { Occurrence, Refrain, Start }
import ./stored { Span, Stored }
import ./variants { Variants }
import ./words

// Whether `start..end` is some whole words that close the line, with another word before them.
spec fn is_closing_words(line: [u8], start: Int, end: Int) -> Bool {
  words.is_between_words(line, start)
    and words.is_between_words(line, end)
    and (any at in 0..start { words.is_letter_at(line, at) })
    and (any at in start..end { words.is_letter_at(line, at) })
    and every at in end..line.size { not words.is_letter_at(line, at) }
}

pub fn store(text: Str, listed: Variants) -> Stored {
  claim result.lines.size == text.parts('\n').size
  claim every i, line in text.parts('\n') {
    stored.expands_to(result.lines[i], result.refrain, line)
  }

  // No word is ever cut in two, and no line is all refrain.
  claim every i, line in text.parts('\n') {
    if result.lines[i] is :shortened(short) {
      is_closing_words(line, short.before.size, line.size - short.after.size)
    }
  }

  // No spelling is stored twice.
  claim every i in 0..result.refrain.size {
    every j in 0..i { result.refrain[i] != result.refrain[j] }
  }

  lines = text.split('\n').list()
  poem = couplets.find(lines)
  prove every couplet in poem {
    is_cut_whole(lines, couplet.first) and is_cut_whole(lines, couplet.second)
  } by {
    cuts_are_whole(lines, couplet.first)
    cuts_are_whole(lines, couplet.second)
  }

  found = refrain.find(poem, listed) else return Stored.new(lines, Map())
  Stored.new(lines, spans_by_line(poem, found.occurrences))
}

// Whether `span` runs from the word at `start` to the end of the last word.
spec fn is_span_from(span: Span, start: Int, verse: Verse) -> Bool {
  1 <= start < verse.words.size
    and span.start == verse.words[start].span.start
    and span.end == verse.words[verse.words.size - 1].span.end
}

// Whether this occurrence of the refrain is at `span`, in the line at `position`.
spec fn is_at(found: Occurrence, poem: [Couplet], position: Int, span: Span) -> Bool {
  found.couplet < poem.size and {
    Couplet { first, second } = poem[found.couplet]
    (position == second.position and is_span_from(span, found.second, second))
      or (position == first.position
        and found.first is some(start)
        and is_span_from(span, start, first))
  }
}

fn spans_by_line(poem: [Couplet], occurrences: [Occurrence]) -> Map<Int, Span> {
  require occurrences.all(found => found.couplet < poem.size)

  // A line is only cut where the refrain was found.
  claim every position, span in result {
    any found in occurrences { is_at(found, poem, position, span) }
  }

  // Each line in which it was found is cut.
  claim every found in occurrences {
    result.has(poem[found.couplet].second.position)
      and (found.first is none or result.has(poem[found.couplet].first.position))
  }

  var spans = Map<Int, Span>()
  for found in occurrences {
    Couplet { first, second } = poem[found.couplet]
    if found.first is some(start) { spans[first.position] = span_from(start, first) }
    spans[second.position] = span_from(found.second, second)
  }

  spans
}

fn span_from(start: Start, verse: Verse) -> Span {
  claim is_span_from(result, start, verse)

  Span { start: verse.words[start].span.start, end: verse.last_word().span.end }
}

// Whether a cut from any of the verse's words, but the first, takes whole words.
spec fn is_cut_whole(lines: [Str], verse: Verse) -> Bool {
  verse.position < lines.size and every start in 1..verse.words.size {
    is_closing_words(
      lines[verse.position],
      verse.words[start].span.start,
      verse.words[verse.words.size - 1].span.end,
    )
  }
}

proof fn cuts_are_whole(lines: [Str], verse: Verse) {
  require verse.is_from(lines)
  claim is_cut_whole(lines, verse)

  prove words.is_word_of(lines[verse.position], verse.words[0])
  prove words.is_word_of(lines[verse.position], verse.words[verse.words.size - 1])
}
