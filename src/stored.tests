// These tests call the real Python module.
import ./old_archive { OldArchive }

const poem = "hua kya hai\r\ndawa kia hai?\n\"quoted\" \\ مشتاق\nmajra kya hai\n"

fn stored_poem() -> Stored {
  spans = Map.of_pairs([
    (0, Span { start: 4, end: 11 }),
    (1, Span { start: 5, end: 12 }),
    (3, Span { start: 6, end: 13 }),
  ])
  Stored.new(poem.split('\n').list(), spans)
}

test "the old and the new writer make the same file" {
  old_file = OldArchive.store(poem, ["kya hai", "kia hai"])
  expect stored_poem().encode() == old_file + "\n"
  expect Stored.decode(old_file) == stored_poem()
}

test "the old reader expands any text, wherever it's cut" (lines: List<(Text, Text?, Text)>) {
  var source = List<Text>(), spans = Map<Int, Span>()
  for at, (before, spelling, after) in lines {
    source.push("{before}{spelling else ""}{after}")
    if spelling is some(cut) {
      spans[at] = Span { start: before.size, end: before.size + cut.size }
    }
  }

  file = Stored.new(source.map(line => line[..]), spans).encode()
  expect OldArchive.expand(file) == source.join("\n")
}

test "a damaged file is refused" {
  (good, bad) = each(
    (`"format": 1`, `"format": 2`),
    (`"spelling": 1`, `"spelling": 2`),
    (`"spelling": 1`, `"spelling": -1`),
    (`"lines"`, `"verses"`),
  )
  expect Stored.decode(stored_poem().encode().replace(good, bad)) fails json.Error { .. }
}
