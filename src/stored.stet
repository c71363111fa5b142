// The archive's file format, which legacy/ghazal_store.py defines. Nothing here knows how a refrain
// is found, so a poem's text is safe whichever parts of its lines are picked.
import json { Json }

// A range of bytes in a line.
pub data Span { start: Size, end: Size }

// A line whose refrain has been replaced by the position of its spelling in `Stored.refrain`.
pub data Shortened { before: Text, spelling: Size, after: Text }
pub type Line = full(Text) | shortened(Shortened)
pub Line is Json { tag = :untagged }

pub type Format = Int where it == 1

pub type Stored {
  pub readonly format: Format,
  pub readonly refrain: List<Text>,
  pub readonly lines: List<Line>,
}
  claim every line in @lines {
    if line is :shortened(short) { short.spelling < @refrain.size }
  },
    "a line uses a spelling that isn't listed"

pub Stored is Json { is_saved = true }

// Whether a reader gives `text` for this line.
pub spec fn expands_to(line: Line, refrain: [Text], text: [u8]) -> Bool {
  match line {
    :full(whole) => whole.bytes == text
    :shortened(short) => short.spelling < refrain.size
      and short.before.bytes + refrain[short.spelling].bytes + short.after.bytes == text
  }
}

// Stores a poem's lines. `spans` says where the refrain is, by the position of each line that has
// it.
pub fn Stored.new(source: [Str], spans: Map<Int, Span>) -> Stored {
  // Every line expands to exactly what was supplied.
  claim result.lines.size == source.size
  claim every i in 0..source.size { expands_to(result.lines[i], result.refrain, source[i]) }

  // Just the lines that were picked are shortened.
  claim every i in 0..source.size { (result.lines[i] is :shortened(_)) == spans.has(i) }
  claim if spans.is_empty() { result.refrain.is_empty() }

  // They're cut exactly where they were marked.
  claim every i in 0..source.size {
    if result.lines[i] is :shortened(short) and spans.get(i) is some(span) {
      short.before.size == span.start and short.after.size == source[i].size - span.end
    }
  }

  // No spelling is stored twice.
  claim every i in 0..result.refrain.size {
    every j in 0..i { result.refrain[i] != result.refrain[j] }
  }

  var refrain = List<Text>(), lines = List<Line>()
  for at, text in source {
    if spans.get(at) is some(span) {
      spelling = find_or_add(edit refrain, text[span.start..span.end])
      short = Shortened { before: text[..span.start], spelling, after: text[span.end..] }
      lines.push(:shortened(short))
    } else {
      lines.push(:full(text))
    }
  }

  Stored { format: 1, refrain, lines }
}

fn find_or_add(edit spellings: List<Text>, take spelling: Text) -> Size {
  if spellings.find(spelling) is some(at) { return at }
  spellings.push(spelling)
  spellings.size - 1
}

pub fn Stored.expanded_lines(self) -> List<Text> {
  @lines.map(line => match line {
    :full(text) => text
    :shortened(short) => "{short.before}{@refrain[short.spelling]}{short.after}"
  })
}

pub fn Stored.text(self) -> Text { @expanded_lines().join("\n") }

// The line of the text on which each stored line starts, from 0. That isn't always its own
// position, since the old reader lets a stored line hold a line feed.
pub fn Stored.positions_in_text(self) -> List<Int> {
  var positions = List<Int>(), next = 0
  for line in @expanded_lines() {
    positions.push(next)
    next += line.count("\n") + 1
  }

  positions
}

pub fn Stored.shortened_count(self) -> Size { @lines.count(line => line is :shortened(_)) }

spec fn use_count(lines: [Line], spelling: Int) -> Int {
  lines.count(line => line is :shortened(short) and short.spelling == spelling)
}

// The spelling of the refrain that most lines use, or the first stored of those that tie.
pub fn Stored.usual_spelling(self) -> Text? {
  // A poem is reported with a refrain just if some line has one.
  claim (result is none) == every line in @lines { line is :full(_) }
  claim if result is some(text) {
    any usual in 0..@refrain.size {
      text == @refrain[usual]
        and (every other in 0..usual { use_count(@lines, other) < use_count(@lines, usual) })
        and every other in usual..@refrain.size {
          use_count(@lines, other) <= use_count(@lines, usual)
        }
    }
  }

  var counts = List.filled(@refrain.size, 0)
  for at, line in @lines {
    invariant counts.size == @refrain.size
      and every i, count in counts { count == use_count(@lines[..at], i) }

    if line is :shortened(short) { counts[short.spelling] += 1 }
  }

  usual = try counts.find_max_by(count => count)
  if counts[usual] > 0 { @refrain[usual] } else { none }
}

pub fn Stored.encode(self) -> Text { json.pretty(json.encode(self)) + "\n" }

pub fn Stored.decode(file: Str) -> Stored { json.decode<Stored>(file) }
