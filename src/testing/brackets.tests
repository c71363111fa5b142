// Tests write a poem with its refrain in brackets, as in "hua [hai] / dawa [hai]", where " / " is a
// line break.
import ../stored { Span, Stored }

pub fn without_brackets(poem: Str) -> Text { poem.replace("[", "").replace("]", "") }

// Stores a poem just as it's bracketed. A "\n" stays inside its stored line.
pub fn from_brackets(poem: Str) -> Stored {
  var lines = List<Text>(), spans = Map<Int, Span>()
  for line in poem.split_text(" / ") {
    if line.find('[') is some(start) {
      spans[lines.size] = Span { start, end: line.find_or_end(']') - 1 }
    }

    lines.push(without_brackets(line))
  }

  Stored.new(lines.map(line => line[..]), spans)
}

// A stored poem's text, with brackets around what's taken as its refrain.
pub fn with_brackets(poem: Stored) -> Text {
  poem.lines
    .map(line => match line {
      :full(text) => text
      :shortened(short) => "{short.before}[{poem.refrain[short.spelling]}]{short.after}"
    })
    .join("\n")
}
