// Finds the line of the user's list that some letters are a spelling of. Lines that share a
// spelling are a group, which is known by the position of its earliest line.
//
// A listed phrase may also be written with a variant in the place of any of its words. A list of
// those mixes would grow exponentially, so the spellings are kept as a finite automaton. It reads
// bytes from last to first, since it's the ends of lines that are compared.
part proofs/lexicon

import graph { UnionFind }
import ./joints { Joint, Layout, Phrase, Written }

// Leads to another state when this byte is read.
type Step { byte: u8, state: Size }

// Each state has its steps, and the group of the spelling that has just been read, if one has.
// Reading starts in the first state.
pub type Lexicon {
  steps: List<List<Step>>,
  groups: List<Size?>,
  pub readonly longest_spelling: Size,  // in bytes
} where steps.size > 0 and groups.size == steps.size and groups[0] is none
  // No spelling is longer than that, not even a mix. The search for a refrain stops early by it.
  claim every letters: [u8] {
    if @group_of(letters) is not none { letters.size <= @longest_spelling }
  }

fn state_for(byte: u8, steps: [Step]) -> Size? {
  steps.first_where(step => step.byte == byte)?.state
}

// The state after `letters` have been read, or none if no spelling ends in them.
spec fn state_after(steps: [List<Step>], letters: [u8]) -> Size? {
  decreases letters.size

  if letters.is_empty() { return 0 }
  state_for(letters[0], try steps.get(try state_after(steps, letters[1..])))
}

pub spec fn Lexicon.group_of(self, letters: [u8]) -> Size? {
  try @groups.get(try state_after(@steps, letters))
}

proof fn nothing_ends_in(steps: [List<Step>], before: [u8], letters: [u8]) {
  require state_after(steps, letters) is none
  claim state_after(steps, before + letters) is none
  decreases before.size

  if before.size > 0 { nothing_ends_in(steps, before[1..], letters) }
}

// A spelling that runs from `start` to the end of some letters, or of some words.
pub data Ending { start: Size, group: Size }

// Returns each spelling that `letters` end in. The longest comes last.
pub fn Lexicon.endings(self, letters: [u8]) -> List<Ending> {
  claim every ending in result {
    ending.start < letters.size and @group_of(letters[ending.start..]) == ending.group
  }

  claim every start in 0..letters.size {
    if @group_of(letters[start..]) is some(group) {
      any ending in result { ending.start == start and ending.group == group }
    }
  }

  var found = List<Ending>(), state: Size = 0
  for start, byte in reverse letters {
    invariant state_after(@steps, letters[start..]) == state

    state = state_for(byte, @steps[state]) else {
      prove every earlier in 0..=start { state_after(@steps, letters[earlier..]) is none } by {
        nothing_ends_in(@steps, letters[earlier..start], letters[start..])
      }

      break
    }

    if @groups[state] is some(group) { found.push(Ending { start, group }) }
  }

  found
}

pub spec fn joined(run: [Text]) -> [u8] { run.flat_map(key => key.bytes) }

// Whether these are just the spellings that are made of the last words of `phrase`.
pub spec fn Lexicon.are_word_endings(self, found: [Ending], phrase: [Text]) -> Bool {
  (every ending in found {
    ending.start < phrase.size and @group_of(joined(phrase[ending.start..])) == ending.group
  })
    and every start in 0..phrase.size {
      if @group_of(joined(phrase[start..])) is some(group) {
        any ending in found { ending.start == start and ending.group == group }
      }
    }
}

// Like `endings`, for spellings that are made of whole words.
pub fn Lexicon.word_endings(self, phrase: [Text]) -> List<Ending> {
  claim @are_word_endings(result, phrase)

  var found = List<Ending>(), state: Size = 0
  for start, key in reverse phrase {
    invariant state_after(@steps, joined(phrase[start..])) == state

    spec later = joined(phrase[start + 1..])
    prove joined(phrase[start..]) == key.bytes + later
    for at, byte in reverse key.bytes {
      invariant state_after(@steps, key.bytes[at..] + later) == state

      state = state_for(byte, @steps[state]) else {
        proof nothing_ends_in(@steps, key.bytes[..at], key.bytes[at..] + later)
        prove every earlier in 0..=start {
          state_after(@steps, joined(phrase[earlier..])) is none
        } by {
          nothing_ends_in(@steps, joined(phrase[earlier..start]), joined(phrase[start..]))
          prove phrase[earlier..] == phrase[earlier..start] + phrase[start..]
        }

        return found
      }
    }

    if @groups[state] is some(group) { found.push(Ending { start, group }) }
  }

  found
}

// Lines are merged twice. `Written` merges those that write the same spelling, to know which
// variants may go in a phrase. Only the finished states show that two lines share a mix, so
// `merge_groups` does it again. That isn't fed back, since variants go in for one step only.
pub fn Lexicon.new(lines: [List<Phrase>]) -> Lexicon {
  written = Written.new(lines)
  layout = Layout.new(lines, written)
  (steps, finishes) = build_states(layout)
  Lexicon {
    groups: merge_groups(finishes, steps.size),
    steps,
    longest_spelling: layout.longest_path(),
  }
}

// What may be left to read of a phrase: these letters, and then any path back from this joint.
type Rest { joint: Size, letters: [u8] }

// A state in which a whole spelling from this line has been read.
type Finish { state: Size, line: Size }

// Each state stands for every rest that its bytes can leave. In the example in joints.stet, reading
// "kar" leaves just joint 1. An "n" then leaves "kyo" or "kyu", before joint 0.
fn build_states(layout: Layout) -> (List<List<Step>>, List<Finish>) {
  proved require joints.are_measured(layout.joints)

  // No more bytes can be read than the longest path has.
  claim every letters: [u8] {
    if state_after(result.0, letters) is not none {
      letters.size == 0 or any joint in layout.joints { letters.size <= joint.longest }
    }
  }

  whole = layout.ends.map(joint => Rest { joint, letters: [] })
  spec top = height(whole, layout.joints)
  var steps: List<List<Step>> = [[]], waiting: List<(Size, List<Rest>)> = [(0, whole)]
  var shared = Map<List<Rest>, Size>(), finishes = List<Finish>()
  spec var heights: [Int] = [top]  // proofs/lexicon.stet explains these.
  while waiting.pop() is some((at, rests)) {
    invariant heights.first() == top and are_heights(heights, steps, waiting, shared, layout.joints)

    for rest in rests {
      Joint { line, ways, .. } = layout.joints[rest.joint]
      if rest.letters.is_empty() and ways.is_empty() { finishes.push(Finish { state: at, line }) }
    }

    for byte, left in after_each_byte(rests, layout.joints) {
      invariant heights.first() == top
      invariant are_heights(heights, steps, waiting, shared, layout.joints)
      invariant has_height(at, rests, heights, layout.joints)

      // Two ways to write a word meet again at its joint, which keeps the automaton small.
      is_at_joint = left.any(rest => rest.letters.is_empty())
      state = if is_at_joint { shared.get_or_insert(left, steps.size) } else { steps.size }
      steps[at].push(Step { byte, state })
      if state == steps.size {
        steps.push([])
        spec heights = heights + [height(left, layout.joints)]
        waiting.push((state, left))
      }
    }
  }

  prove every letters: [u8] {
    if state_after(steps, letters) is not none { letters.size <= heights[0] }
  } by {
    reading_goes_down(steps, heights, letters)
  }

  (steps, finishes)
}

// What's left to read after each byte that can be read next. Each list is in order, with no
// repeats, so that equal ones can share a state.
fn after_each_byte(rests: [Rest], all: [Joint]) -> Map<u8, List<Rest>> {
  proved require joints.are_measured(all)
  claim every _, left in result { height(left, all) < height(rests, all) }

  var after = Map<u8, List<Rest>>()
  for rest in rests {
    if rest.letters.is_empty() {
      for way in all[rest.joint].ways { read_last(edit after, way.from, way.letters) }
    } else {
      read_last(edit after, rest.joint, rest.letters)
    }
  }

  for _, edit left in after {
    left.sort_by(rest => (rest.joint, rest.letters))
    left.dedup()
  }

  after
}

fn read_last(edit after: Map<u8, List<Rest>>, joint: Size, letters: [u8]) {
  from letters

  last = letters.size - 1
  after.get_or_insert(letters[last], []).push(Rest { joint, letters: letters[..last] })
}

// Returns each state's group. Lines that finish in the same state share a spelling.
fn merge_groups(finishes: [Finish], states: Size) -> List<Size?> {
  var groups = List<Size?>.filled(states, none), lines = UnionFind.new()
  for Finish { state, line } in finishes {
    if groups[state] is some(other) { _ = lines.union(other, line) }
    groups[state] = line
  }

  for Finish { state, line } in finishes { groups[state] = lines.find(line) }

  groups
}
