// The user's list of spellings that count as the same. A spelling may be several words, as in
// "کیوں کر = کیونکر". A phrase here is a list of words' keys.
part pattern

import ./rhyme
import ./words

// `standard` is the first that was listed, with its spaces and hyphens. `spellings` have neither.
type Group { standard: Text, spellings: List<Text> = [] }

pub type Variants {
  groups: List<Group> = [],
  group_by_spelling: Map<Text, Size> = Map(),
  standard_by_unmarked: Map<Text, Text> = Map(),  // for each spelling without its optional marks
  pub readonly longest_spelling: Size = 0,        // in bytes
}
  claim is_lookup_for(@groups, @group_by_spelling)
  claim every spelling, _ in @group_by_spelling { spelling.size <= @longest_spelling }

// Whether `lookup` has just the spellings in `groups`, each with the position of its group.
spec fn is_lookup_for(groups: [Group], lookup: Map<Text, Size>) -> Bool {
  (every spelling, at in lookup { at < groups.size and groups[at].spellings.has(spelling) })
    and every at, group in groups {
      every spelling in group.spellings { lookup.get(spelling) == at }
    }
}

pub data InvalidLine { line_number: Int }

pub InvalidLine is Shown {
  fn text(self) -> LogLine {
    "line {@line_number} should have spellings with = between them"
  }
}

pub fn Variants.empty() -> Variants { Variants {} }

// Reads lines such as "kya = kia = kyā". It skips blank lines, and comments that start with #.
pub fn Variants.parse(text: Str) -> Variants {
  var variants = Variants {}
  for at, line in text.lines() {
    (entry, _) = line.cut('#')
    spellings = entry.split('=').list()
    phrases = spellings.map(words.keys)
    if phrases is [only] and only.is_empty() { continue }
    if phrases.size < 2 or phrases.any(phrase => phrase.is_empty()) {
      fail InvalidLine { line_number: at + 1 }
    }

    variants.add(phrases, standard: words.shown(spellings[0]).join(" "))
  }

  unmarked = variants.without_marks()
  for spelling, group in unmarked.group_by_spelling {
    variants.standard_by_unmarked[spelling] = unmarked.groups[group].standard
  }

  variants
}

// Lines that share a spelling are merged into the earliest of them.
fn Variants.add(edit self, phrases: [List<Text>], standard: Str) {
  listed = phrases.map(phrase => phrase.join(""))
  target = listed.filter_map(spelling => @group_by_spelling.get(spelling)).min() else @groups.size
  if target == @groups.size { @groups.push(Group { standard }) }

  for spelling in listed {
    invariant target < @groups.size and is_lookup_for(@groups, @group_by_spelling)
    invariant every known, _ in @group_by_spelling { known.size <= @longest_spelling }

    group = @group_by_spelling.get(spelling)
    if group == target { continue }
    joining = if group is some(other) {
      replace(edit @groups[other].spellings, [])
    } else {
      [spelling]
    }

    spec before = @group_by_spelling
    for at, member in joining {
      invariant every other: Text {
        @group_by_spelling.get(other)
          == if joining[..at].has(other) { target } else { before.get(other) }
      }

      @group_by_spelling[member] = target
    }

    @groups[target].spellings.append(joining)
    @longest_spelling = max(@longest_spelling, spelling.size)
  }
}

// The same list, for words whose optional marks have been taken out.
fn Variants.without_marks(self) -> Variants {
  var unmarked = Variants {}
  for group in @groups {
    unmarked.add(group.spellings.map(spelling => [rhyme.without_marks(spelling)]), group.standard)
  }

  unmarked
}

// Two words are the same if this is, whichever listed spellings and optional marks they have.
pub fn Variants.plain_form(self, key: Str) -> Text {
  unmarked = rhyme.without_marks(key)
  @standard_by_unmarked.get(unmarked) else unmarked
}

spec fn joined(run: [Text]) -> [u8] { run.flat_map(key => key.bytes) }

// The position of the group that lists these words, whatever their spacing.
spec fn Variants.group_of(self, run: [Text]) -> Int? {
  @groups.find_where(group => any spelling in group.spellings { spelling == joined(run) })
}

// Returns each listed spelling that's made of the last words of `phrase`, as the position of its
// first word and its group. The longest comes last.
fn Variants.listed_endings(self, phrase: [Text]) -> List<(Size, Size)> {
  claim every (start, group) in result {
    start < phrase.size and @group_of(phrase[start..]) == group
  }

  claim every start in 0..phrase.size {
    if @group_of(phrase[start..]) is some(group) {
      any ending in result { ending.0 == start and ending.1 == group }
    }
  }

  var found = List<(Size, Size)>(), letters = ""
  for start, key in reverse phrase {
    letters = key + letters
    prove letters == joined(phrase[start..])
    if letters.size > @longest_spelling { break }

    if @group_by_spelling.get(letters) is some(group) { found.push((start, group)) }
  }

  found
}

// Writes some words in their standard spelling, with one space between them. One that isn't listed
// stays as it's given.
pub fn Variants.standard(self, given: [Text]) -> Text {
  phrase = given.map(word => words.key_of(word))
  var parts = List<Text>(), end = phrase.size
  while end > 0 {
    if @listed_endings(phrase[..end]).last() is some((start, group)) {
      parts.push(@groups[group].standard)
      end = start
    } else {
      end -= 1
      parts.push(given[end])
    }
  }

  parts.reversed().join(" ")
}

// The ways to write a run of words in one piece: a word as it is, or a spelling listed with it.
spec fn Variants.ways_to_write(self, run: [Text]) -> [Text] {
  own: [Text] = if run.size == 1 { run } else { [] }
  if @group_of(run) is some(group) and group < @groups.size {
    own + @groups[group].spellings
  } else {
    own
  }
}

// Whether `letters` from `offset` on, with no spaces, are a spelling of `phrase` from `word` on.
pub spec fn Variants.spells(self, phrase: [Text], letters: [u8], offset: Int, word: Int) -> Bool {
  decreases phrase.size - word

  if not 0 <= word < phrase.size { return offset == letters.size }

  any last in word..phrase.size {
    any way in @ways_to_write(phrase[word..last + 1]) {
      appears_at(letters, way, offset) and @spells(phrase, letters, offset + way.size, last + 1)
    }
  }
}
