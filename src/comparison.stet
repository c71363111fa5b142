// Compares the refrains of two stored forms of one text.
import ./stored { Line, Stored }
import ./words

// The bytes that a line takes in the poem's text, with its line feed.
spec fn size_of(line: Line, refrain: [Text]) -> Int {
  match line {
    :full(text) => text.size + 1
    :shortened(short) =>
      short.before.size + (refrain.get(short.spelling) else "").size + short.after.size + 1
  }
}

// Where this line starts, in bytes from the start of the poem. Line numbers wouldn't do for
// comparing two files, since the old reader lets a stored line hold a line feed.
spec fn start_of_line(poem: Stored, at: Int) -> Int {
  require 0 <= at <= poem.lines.size

  poem.lines[..at].sum(line => size_of(line, poem.refrain))
}

// Whether this byte of the poem's text is stored as refrain.
pub spec fn is_refrain_at(poem: Stored, offset: Int) -> Bool {
  any at, line in poem.lines {
    line is :shortened(short)
      and 0
        <= offset - start_of_line(poem, at) - short.before.size
        < poem.refrain[short.spelling].size
  }
}

// Whether each letter that `earlier` stores as refrain is stored as refrain by `later` too.
pub spec fn keeps_refrain(earlier: Stored, later: Stored) -> Bool {
  every at, line in earlier.lines {
    if line is :shortened(short) {
      every letter in 0..earlier.refrain[short.spelling].size {
        if words.is_letter_at(earlier.refrain[short.spelling], letter) {
          is_refrain_at(later, start_of_line(earlier, at) + short.before.size + letter)
        }
      }
    }
  }
}

pub fn loses_refrain_word(earlier: Stored, later: Stored) -> Bool {
  claim result or keeps_refrain(earlier, later)
  claim if result {
    any offset: Int {
      is_refrain_at(earlier, offset) and not is_refrain_at(later, offset)
    }
  }

  kept = refrain_bytes(later)
  cuts(earlier).any(cut => not is_within(cut, kept))
}

// Whether some byte that `one` stores as refrain isn't stored as refrain by `other`.
pub spec fn has_more_refrain(one: Stored, other: Stored) -> Bool {
  any offset: Int {
    is_refrain_at(one, offset) and not is_refrain_at(other, offset)
  }
}

// Whether both have the same words as refrain, in the same places. The spaces and punctuation
// around those words may be on either side of a cut.
pub fn have_same_refrain(one: Stored, other: Stored) -> Bool {
  claim if result { keeps_refrain(one, other) and keeps_refrain(other, one) }
  claim result or has_more_refrain(one, other) or has_more_refrain(other, one)

  not loses_refrain_word(one, other) and not loses_refrain_word(other, one)
}

// Whether all the words of `cut` are among these bytes.
fn is_within(cut: Cut, bytes: Set<Int>) -> Bool {
  claim if result {
    every at in 0..cut.spelling.size {
      if words.is_letter_at(cut.spelling, at) { bytes.has(cut.start + at) }
    }
  }

  claim result or any offset: Int {
    cut.start <= offset < cut.start + cut.spelling.size and not bytes.has(offset)
  }

  found = words.split(cut.spelling)
  for at, word in found {
    invariant every done in found[..at] {
      every byte in done.span.start..done.span.end { bytes.has(cut.start + byte) }
    }

    for byte in word.span.start..word.span.end {
      if not bytes.has(cut.start + byte) { return false }
    }
  }

  true
}

fn refrain_bytes(poem: Stored) -> Set<Int> {
  claim every offset: Int { result.has(offset) == is_refrain_at(poem, offset) }

  var bytes = Set<Int>()
  found = cuts(poem)
  for at, cut in found {
    invariant every offset: Int {
      bytes.has(offset)
        == any done in found[..at] { done.start <= offset < done.start + done.spelling.size }
    }

    spec before = bytes
    for next in cut.start..cut.start + cut.spelling.size {
      invariant every offset: Int {
        bytes.has(offset) == (before.has(offset) or cut.start <= offset < next)
      }

      bytes.add(next)
    }
  }

  bytes
}

// A refrain, and where it is in the poem's text.
data Cut { start: Int, spelling: Text }

spec fn is_cut_of(cut: Cut, poem: Stored, at: Int) -> Bool {
  0 <= at < poem.lines.size
    and poem.lines[at] is :shortened(short)
    and cut.start == start_of_line(poem, at) + short.before.size
    and cut.spelling == poem.refrain[short.spelling]
}

fn cuts(poem: Stored) -> List<Cut> {
  claim every cut in result {
    any at in 0..poem.lines.size { is_cut_of(cut, poem, at) }
  }

  claim every at, line in poem.lines {
    line is :full(_) or any cut in result { is_cut_of(cut, poem, at) }
  }

  var found = List<Cut>(), offset = 0
  for at, line in poem.lines {
    // This ties the running count to the offsets that the claims speak of.
    invariant offset == start_of_line(poem, at)

    match line {
      :full(text) => offset += text.size + 1
      :shortened(short) => {
        spelling = poem.refrain[short.spelling]
        found.push(Cut { start: offset + short.before.size, spelling })
        offset += short.before.size + spelling.size + short.after.size + 1
      }
    }
  }

  found
}
