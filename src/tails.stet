// Lists the phrases that might be a poem's refrain. A tail is some of a line's last words, but
// never all of them.
import ./couplets { Couplet }
import ./joints { Phrase }
import ./locate
import ./rhyme
import ./variants { Variants }

// The tails of the rhyming lines that most couplets end in, in the order that they're met.
pub fn common(poem: [Couplet], listed: Variants) -> List<Phrase> {
  var counts = Map<Phrase, Size>()
  for at, verse in couplets.rhyme_lines(poem) {
    keys = verse.words.map(word => word.key)
    closed_here = if at < poem.size { 1 } else { 0 }  // The opening line closes no couplet.
    var reach = Reach.new(poem.size, listed.longest_spelling())
    for start in reverse 1..keys.size {
      tail = keys[start..]
      count = counts.get_or_insert_by(tail, () => count_ending_in(tail, poem, listed))
      reach.add_word(keys[start].size, other_couplets: count - closed_here)
      if not reach.may_have_longer() { break }
    }
  }

  counts.filter_map((tail, count) => if rhyme.is_majority(count, poem.size) { tail } else { none })
}

fn count_ending_in(tail: [Text], poem: [Couplet], listed: Variants) -> Size {
  matcher = listed.matcher(tail)
  poem.count(couplet => locate.is_at_end(matcher, couplet.second))
}

// Says when to stop trying a line's longer tails. Another couplet can only end in a longer one if
// it ends in the last that was tried, or in one that's shorter by no more than a listed spelling.
// That may be a different one in each couplet. `near` has those tails.
type Reach { poem_size: Size, longest_spelling: Size, bytes: Size, near: List<Tried> }

// The size of a tail, and how many couplets end in it besides the line's own.
data Tried { bytes: Size, other_couplets: Size }

// Every couplet ends in the empty tail.
fn Reach.new(poem_size: Size, longest_spelling: Size) -> Reach {
  empty = Tried { bytes: 0, other_couplets: poem_size - 1 }
  Reach { poem_size, longest_spelling, bytes: 0, near: [empty] }
}

// Records the tail that's one word longer than the last.
fn Reach.add_word(edit self, word_bytes: Size, other_couplets: Size) {
  @bytes += word_bytes
  @near.push(Tried { bytes: @bytes, other_couplets })
  @near.retain(tried => @bytes - tried.bytes <= @longest_spelling)
}

// Whether most couplets might still end in a longer tail.
fn Reach.may_have_longer(self) -> Bool {
  rhyme.is_majority(1 + @near.sum(tried => tried.other_couplets), @poem_size)
}
