// Finds the line of the user's list that some letters are a spelling of. Lines that share a
// spelling are a group, which is known by the position of its earliest line.
//
// A listed phrase may also be written with a variant in the place of any of its words. A list of
// those mixes would grow exponentially, so the spellings are kept as a finite automaton. It reads
// bytes from last to first, since it's the ends of lines that are compared.
import graph { UnionFind }

// The keys of some words.
pub type Phrase = List<Text>

// `group` is that of the spelling that has just been read, if one has.
type State { group: Size? = none, next: List<Step> = [] }
type Step { byte: u8, state: Size }

// Reading starts in the first state.
pub type Lexicon {
  states: List<State>,
  pub readonly longest_spelling: Size,  // in bytes
} where states.size > 0 and states[0].group is none

fn State.after(self, byte: u8) -> Size? { @next.first_where(step => step.byte == byte)?.state }

// The state after `letters` have been read, or none if no spelling ends in them.
spec fn Lexicon.state_after(self, letters: [u8]) -> Size? {
  decreases letters.size

  if letters.is_empty() { return 0 }
  (try @states.get(try @state_after(letters[1..]))).after(letters[0])
}

pub spec fn Lexicon.group_of(self, letters: [u8]) -> Size? {
  (try @states.get(try @state_after(letters))).group
}

proof fn nothing_ends_in(lexicon: Lexicon, before: [u8], letters: [u8]) {
  require lexicon.state_after(letters) is none
  claim lexicon.state_after(before + letters) is none
  decreases before.size

  if before.size > 0 { nothing_ends_in(lexicon, before[1..], letters) }
}

// A spelling that runs from `start` to the end of some letters, or of some words.
pub data Ending { start: Size, group: Size }

// Returns each spelling that `letters` end in. The longest comes last.
pub fn Lexicon.endings(self, letters: [u8]) -> List<Ending> {
  claim every ending in result {
    ending.start < letters.size and @group_of(letters[ending.start..]) == ending.group
  }

  claim every start in 0..letters.size {
    if @group_of(letters[start..]) is some(group) {
      any ending in result { ending.start == start and ending.group == group }
    }
  }

  var found = List<Ending>(), state: Size = 0
  for start, byte in reverse letters {
    invariant @state_after(letters[start..]) == state

    state = @states[state].after(byte) else {
      prove every earlier in 0..=start { @state_after(letters[earlier..]) is none } by {
        nothing_ends_in(self, letters[earlier..start], letters[start..])
      }

      break
    }

    if @states[state].group is some(group) { found.push(Ending { start, group }) }
  }

  found
}

pub spec fn joined(run: [Text]) -> [u8] { run.flat_map(key => key.bytes) }

// Whether these are just the spellings that are made of the last words of `phrase`.
pub spec fn Lexicon.are_word_endings(self, found: [Ending], phrase: [Text]) -> Bool {
  (every ending in found {
    ending.start < phrase.size and @group_of(joined(phrase[ending.start..])) == ending.group
  })
    and every start in 0..phrase.size {
      if @group_of(joined(phrase[start..])) is some(group) {
        any ending in found { ending.start == start and ending.group == group }
      }
    }
}

// Like `endings`, for spellings that are made of whole words.
pub fn Lexicon.word_endings(self, phrase: [Text]) -> List<Ending> {
  claim @are_word_endings(result, phrase)

  var found = List<Ending>(), state: Size = 0
  for start, key in reverse phrase {
    invariant @state_after(joined(phrase[start..])) == state

    spec later = joined(phrase[start + 1..])
    prove joined(phrase[start..]) == key.bytes + later
    for at, byte in reverse key.bytes {
      invariant @state_after(key.bytes[at..] + later) == state

      state = @states[state].after(byte) else {
        proof nothing_ends_in(self, key.bytes[..at], key.bytes[at..] + later)
        prove every earlier in 0..=start { @state_after(joined(phrase[earlier..])) is none } by {
          nothing_ends_in(self, joined(phrase[earlier..start]), joined(phrase[start..]))
          prove phrase[earlier..] == phrase[earlier..start] + phrase[start..]
        }

        return found
      }
    }

    if @states[state].group is some(group) { found.push(Ending { start, group }) }
  }

  found
}

// A place between two words of a phrase on this line, or at one of its ends. `pieces` are the ways
// to write the words just before it, so the phrase's start has none.
type Joint { line: Size, pieces: List<Piece> }

// Some letters that come just after the joint at this position.
type Piece { joint: Size, letters: [u8] }

pub fn Lexicon.new(lines: [List<Phrase>]) -> Lexicon {
  written = Written.new(lines)
  var joints = List<Joint>(), ends = List<Piece>()
  for line, phrases in lines {
    for phrase in phrases {
      origin = joints.size
      for end in 0..=phrase.size {
        joints.push(Joint { line, pieces: written.pieces_before(end, phrase, origin) })
      }

      ends.push(Piece { joint: joints.size - 1, letters: [] })
    }
  }

  // Each state stands for all that may be left to read of any phrase.
  var states: List<State> = [State {}], waiting: List<(Size, List<Piece>)> = [(0, ends)]
  var shared = Map<List<Piece>, Size>(), groups = UnionFind.new()
  while waiting.pop() is some((at, unread)) {
    for piece in unread {
      Joint { line, pieces } = joints[piece.joint]
      if not piece.letters.is_empty() or not pieces.is_empty() { continue }
      if states[at].group is some(other) { _ = groups.union(other, line) }
      states[at].group = line
    }

    for byte, left in after_each_byte(unread, joints) {
      // Two ways to write a word meet again at its joint, which keeps the automaton small.
      is_at_joint = left.any(piece => piece.letters.is_empty())
      state = if is_at_joint { shared.get_or_insert(left, states.size) } else { states.size }
      states[at].next.push(Step { byte, state })
      if state == states.size {
        states.push(State {})
        waiting.push((state, left))
      }
    }
  }

  for edit state in states {
    if state.group is some(line) { state.group = groups.find(line) }
  }

  Lexicon { states, longest_spelling: longest_spelling(joints) }
}

// What's left to read after each byte that can be read next.
fn after_each_byte(unread: [Piece], joints: [Joint]) -> Map<u8, List<Piece>> {
  var after = Map<u8, List<Piece>>()
  for at, piece in unread {
    ways = if piece.letters.is_empty() {
      joints[piece.joint].pieces[..]
    } else {
      unread[at..at + 1]
    }

    for Piece { joint, letters } in ways {
      last = letters.size - 1
      after.get_or_insert(letters[last], []).push(Piece { joint, letters: letters[..last] })
    }
  }

  for _, edit left in after {
    left.sort_by(piece => (piece.joint, piece.letters))
    left.dedup()
  }

  after
}

fn longest_spelling(joints: [Joint]) -> Size {
  var longest = List<Size>()
  for joint in joints {
    longest.push(joint.pieces.map(piece => longest[piece.joint] + piece.letters.size).max() else 0)
  }

  longest.max() else 0
}

// The list's spellings without their spaces, and without any mixes.
type Written { group_by_spelling: Map<Text, Size>, spellings_by_group: List<List<Text>> }

fn Written.new(lines: [List<Phrase>]) -> Written {
  var group_by_spelling = Map<Text, Size>(), groups = UnionFind.new()
  for line, phrases in lines {
    for phrase in phrases {
      _ = groups.union(group_by_spelling.get_or_insert(phrase.join(""), line), line)
    }
  }

  var spellings_by_group = List.filled(lines.size, List<Text>())
  for spelling, edit group in group_by_spelling {
    group = groups.find(group)
    spellings_by_group[group].push(spelling)
  }

  Written { group_by_spelling, spellings_by_group }
}

// The ways to write the words of `phrase` just before `end`. Its first joint is at `origin`.
fn Written.pieces_before(self, end: Size, phrase: [Text], origin: Size) -> List<Piece> {
  var pieces = List<Piece>()
  for start in 0..end {
    if start == end - 1 {
      pieces.push(Piece { joint: origin + start, letters: phrase[start].bytes })
    }

    // The whole phrase's variants have their own joints.
    if end - start == phrase.size { continue }
    group = @group_by_spelling.get(phrase[start..end].join("")) else continue
    for spelling in @spellings_by_group[group] {
      pieces.push(Piece { joint: origin + start, letters: spelling.bytes })
    }
  }

  pieces
}
