// Finds signs that a stored poem's refrain was missed or mistaken.
import unicode
import ./couplets
import ./stored { Stored }
import ./variants { Variants }
import ./words

// A word, as it's first written, that's in `count` of `total` lines.
pub data Common { word: Text, count: Size, total: Size }

pub type Doubt =
  | common_ending(Common)
  | common_word_before(Common)
  | departure(line_number: Int, text: Text)

pub fn Doubt.message(self) -> Text {
  match self {
    :common_ending(Common { word, count, total }) =>
      "no refrain, but {count} of {total} lines end in: {word}"
    :common_word_before(Common { word, count, total }) =>
      "before the refrain, {count} of {total} lines have: {word}"
    :departure(line_number, text) => "line {line_number} departs: {text}"
  }
}

pub fn doubts(poem: Stored, listed: Variants) -> List<Doubt> {
  text = poem.text()
  lines = text.split('\n').list()
  if poem.shortened_count() == 0 {
    endings = lines.filter_map(last_word)
    common = commonest(endings, endings.size, listed) else return []
    return [:common_ending(common)]
  }

  var found = List<Doubt>(), shortened = Set<Int>(), words_before = List<Text>()
  positions = poem.positions_in_text()
  for at, line in poem.lines {
    :shortened(short) = line else continue
    shortened.add(positions[at] + short.before.count("\n"))
    if last_word(short.before) is some(word) { words_before.push(word) }
  }

  if commonest(words_before, shortened.size, listed) is some(common) {
    found.push(:common_word_before(common))
  }

  for couplet in couplets.find(lines) {
    at = couplet.second.position
    if not shortened.has(at) { found.push(:departure(at + 1, unicode.trim(lines[at]))) }
  }

  found
}

fn last_word(line: Str) -> Text? {
  span = try words.split(line).last()?.span
  line[span.start..span.end]
}

// The commonest word, if it's in at least two of `total` lines and more than a third. A tie goes to
// the one that's met first.
fn commonest(written: [Text], total: Size, listed: Variants) -> Common? {
  var tallies = Map<Text, Common>()
  for word in written {
    form = listed.plain_form(words.key_of(word))
    edit tally = tallies.get_or_insert(form, Common { word, count: 0, total })
    tally.count += 1
  }

  common = try tallies.values().max_by(tally => tally.count)
  if common.count >= 2 and 3 * common.count > total { common } else { none }
}
