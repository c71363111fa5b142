// The user's list of spellings that count as the same. A spelling may be several words, as in
// "کیوں کر = کیونکر". A phrase here is a list of words' keys.
import ./words

// `standard` is the first that was listed, with its spaces. `spellings` have none.
type Group { standard: Text, spellings: List<Text> = [] }

pub type Variants {
  groups: List<Group> = [],
  group_by_spelling: Map<Text, Size> = Map(),
  pub readonly longest_spelling: Size = 0,  // in bytes
}

pub data InvalidLine { line_number: Int }

pub InvalidLine is Shown {
  fn text(self) -> LogLine {
    "line {@line_number} should have spellings with = between them"
  }
}

pub fn Variants.empty() -> Variants { Variants {} }

// Reads lines such as "kya = kia = kyā". It skips blank lines, and comments that start with #.
pub fn Variants.parse(text: Str) -> Variants {
  var variants = Variants {}
  for at, line in text.lines() {
    (entry, _) = line.cut('#')
    phrases = entry.split('=').map(words.keys)
    if phrases is [only] and only.is_empty() { continue }
    if phrases.size < 2 or phrases.any(phrase => phrase.is_empty()) {
      fail InvalidLine { line_number: at + 1 }
    }

    variants.add(phrases)
  }

  variants
}

// Lines that share a spelling are merged into the earliest of them.
fn Variants.add(edit self, phrases: [List<Text>]) {
  listed = phrases.map(phrase => phrase.join(""))
  target = listed.filter_map(spelling => @group_by_spelling.get(spelling)).min() else @groups.size
  if target == @groups.size { @groups.push(Group { standard: phrases[0].join(" ") }) }

  for spelling in listed {
    group = @group_by_spelling.get(spelling)
    if group == target { continue }
    joining = if group is some(other) {
      replace(edit @groups[other].spellings, [])
    } else {
      [spelling]
    }

    for member in joining { @group_by_spelling[member] = target }
    @groups[target].spellings.append(joining)
    @longest_spelling = max(@longest_spelling, spelling.size)
  }
}

// Returns each listed spelling that's made of the last words of `phrase`, as the position of its
// first word and its group. The longest comes last.
fn Variants.listed_endings(self, phrase: [Text]) -> List<(Size, Size)> {
  var found = List<(Size, Size)>(), letters = ""
  for start, key in reverse phrase {
    letters = key + letters
    if letters.size > @longest_spelling { break }
    if @group_by_spelling.get(letters) is some(group) { found.push((start, group)) }
  }

  found
}

// Writes a phrase in its standard spelling, with one space between words.
pub fn Variants.standard(self, phrase: [Text]) -> Text {
  var parts = List<Text>(), end = phrase.size
  while end > 0 {
    if @listed_endings(phrase[..end]).last() is some((start, group)) {
      parts.push(@groups[group].standard)
      end = start
    } else {
      end -= 1
      parts.push(phrase[end])
    }
  }

  parts.reversed().join(" ")
}

// One way to write a phrase's words from `start` up to some later word.
type Piece { start: Size, letters: Text }

// All the ways to write one phrase. `pieces[i]` has those that end with word i. They're combined
// while matching, since a list of the combinations would grow exponentially.
pub type Pattern { pieces: List<List<Piece>> }

pub fn Variants.pattern(self, phrase: [Text]) -> Pattern {
  var pieces = List<List<Piece>>()
  for at, key in phrase {
    var ways: List<Piece> = [Piece { start: at, letters: key }]
    for (start, group) in @listed_endings(phrase[..at + 1]) {
      for letters in @groups[group].spellings { ways.push_unique(Piece { start, letters }) }
    }

    pieces.push(ways)
  }

  Pattern { pieces }
}

// Returns each offset from which the rest of `letters`, a line with no spaces, spells the phrase.
pub fn Pattern.starts_in(self, letters: [u8]) -> List<Size> {
  // `offsets[i]` has the answer for the phrase's words from i on.
  var offsets = List.filled(@pieces.size + 1, List<Size>())
  offsets[@pieces.size].push(letters.size)
  for at, ways in reverse @pieces {
    for end in replace(edit offsets[at + 1], []) {
      for way in ways {
        if letters[..end].ends_with(way.letters) {
          offsets[way.start].push_unique(end - way.letters.size)
        }
      }
    }
  }

  offsets[0]
}
