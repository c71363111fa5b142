// Turns a poem's text into its stored form.
import ./couplets { Couplet, Verse }
import ./refrain { Occurrence, Start }
import ./stored { Span, Stored }
import ./variants { Variants }

pub fn store(text: Str, listed: Variants) -> Stored {
  claim result.lines.size == text.parts('\n').size
  claim every i, line in text.parts('\n') {
    stored.expands_to(result.lines[i], result.refrain, line)
  }

  lines = text.split('\n').list()
  poem = couplets.find(lines)
  Stored.new(lines, spans_by_line(poem, refrain.find(poem, listed)))
}

// Whether `span` runs from the start of a word, other than the first, to the end of the last word.
spec fn is_closing_words(span: Span, verse: Verse) -> Bool {
  span.end == verse.words[verse.words.size - 1].span.end
    and any i in 1..verse.words.size { span.start == verse.words[i].span.start }
}

fn spans_by_line(poem: [Couplet], occurrences: [Occurrence]) -> Map<Int, Span> {
  require occurrences.all(found => found.couplet < poem.size)

  // Only whole words are cut, and only from a couplet that follows the pattern.
  claim every position, span in result {
    any found in occurrences {
      Couplet { first, second } = poem[found.couplet]
      (position == first.position and is_closing_words(span, first))
        or (position == second.position and is_closing_words(span, second))
    }
  }

  var spans = Map<Int, Span>()
  for found in occurrences {
    Couplet { first, second } = poem[found.couplet]
    if found.first is some(start) { spans[first.position] = span_from(start, first) }
    spans[second.position] = span_from(found.second, second)
  }

  spans
}

fn span_from(start: Start, verse: Verse) -> Span {
  claim is_closing_words(result, verse)

  Span { start: verse.words[start].span.start, end: verse.last_word().span.end }
}
