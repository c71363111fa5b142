// Why no spelling is longer than `longest_spelling`. Each state has a height, which is the most
// bytes that may be left to read there, and each step leads to a lower one.
part of lexicon

spec fn size_of(rest: Rest, all: [Joint]) -> Int {
  (all.get(rest.joint)?.longest else 0) + rest.letters.size
}

spec fn height(rests: [Rest], all: [Joint]) -> Int {
  claim result >= 0 and every rest in rests { size_of(rest, all) <= result }
  claim result == 0 or any rest in rests { size_of(rest, all) == result }

  rests.map(rest => size_of(rest, all)).max() else 0
}

spec fn has_height(state: Int, rests: [Rest], heights: [Int], all: [Joint]) -> Bool {
  0 <= state < heights.size and heights[state] == height(rests, all)
}

spec fn go_down(steps: [List<Step>], heights: [Int]) -> Bool {
  heights.size == steps.size and every at, own in steps {
    heights[at] >= 0 and every step in own {
      step.state < steps.size and heights[step.state] < heights[at]
    }
  }
}

// Whether these are the heights of the states that have been made so far.
spec fn are_heights(
  heights: [Int],
  steps: [List<Step>],
  waiting: [(Size, List<Rest>)],
  shared: Map<List<Rest>, Size>,
  all: [Joint],
) -> Bool {
  go_down(steps, heights)
    and (every (state, rests) in waiting { has_height(state, rests, heights, all) })
    and every rests, state in shared { has_height(state, rests, heights, all) }
}

proof fn reading_goes_down(steps: [List<Step>], heights: [Int], letters: [u8]) {
  require steps.size > 0 and go_down(steps, heights)
  claim if state_after(steps, letters) is some(state) {
    0 <= state < steps.size and letters.size + heights[state] <= heights[0]
  }

  decreases letters.size

  if letters.size > 0 { reading_goes_down(steps, heights, letters[1..]) }
}
