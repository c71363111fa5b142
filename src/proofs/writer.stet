// The lemmas behind the writer's claims, and the terms that only they and their steps use.
part of writer

// Whether a cut from any of the verse's words, but the first, takes whole words.
spec fn is_cut_whole(lines: [Str], verse: Verse) -> Bool {
  verse.position < lines.size and every start in 1..verse.words.size {
    is_closing_words(
      lines[verse.position],
      verse.words[start].span.start,
      verse.words[verse.words.size - 1].span.end,
    )
  }
}

proof fn cuts_are_whole(lines: [Str], verse: Verse) {
  require verse.is_from(lines)
  claim is_cut_whole(lines, verse)

  prove words.is_word_of(lines[verse.position], verse.words[0])
}

spec fn are_spans_of(
  couplet: Couplet,
  spans: Map<Int, Span>,
  found: Refrain,
  listed: Variants,
) -> Bool {
  opening = refrain.start_in(couplet.first, found.phrase, found.rhyme, listed)
  closing = refrain.start_in(couplet.second, found.phrase, found.rhyme, listed)
  has_span_from(spans, couplet.second, closing)
    and has_span_from(spans, couplet.first, if closing is none { none } else { opening })
}

// No two couplets share a line, so a couplet's spans can only come from its own occurrence.
proof fn spans_follow_pattern(
  poem: [Couplet],
  at: Int,
  spans: Map<Int, Span>,
  found: Refrain,
  listed: Variants,
) {
  require 0 <= at < poem.size and couplets.are_in_order(poem)
  require refrain.are_occurrences(found.occurrences, poem, found.phrase, found.rhyme, listed)
  require are_spans_for(spans, poem, found.occurrences)
  claim are_spans_of(poem[at], spans, found, listed)
}
