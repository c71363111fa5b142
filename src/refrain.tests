// Compares the search with a plain reading of NOTES.md, which tries every ending of every line.
import random

// A few words, so that lines often end alike. None is the end of another, or two others joined.
const vocabulary: List<Text> = ["hua", "dawa", "dil", "manzil", "kya", "kia", "hai", "tha"]

data Plain { first: List<Text>, second: List<Text> }

// Both lines' starts, for each couplet.
type Starts = List<(Int?, Int?)>

fn same(word: Str) -> Text {
  if word == "kia" { "kya" } else { word }
}

fn last_of(word: Str) -> Text { word.last_bytes(1) }
fn is_most(count: Int, poem: [Plain]) -> Bool { count >= 2 and 2 * count > poem.size }

fn ends_with(line: [Text], phrase: [Text]) -> Bool {
  line.last_items(phrase.size).map(word => same(word)) == phrase.map(word => same(word))
}

// The word before `phrase`, if the line ends in it after a word that ends in `letter`.
fn word_before(line: [Text], phrase: [Text], letter: Str) -> Text? {
  word = try line.get(line.size - phrase.size - 1)
  if ends_with(line, phrase) and word.ends_with(letter) { same(word) } else { none }
}

// The different words before `phrase`, in the couplets' second lines and the opening line.
fn words_before(poem: [Plain], phrase: [Text], letter: Str) -> Int {
  var found = Set.of(poem.filter_map(couplet => word_before(couplet.second, phrase, letter)))
  if word_before(poem[0].second, phrase, letter) is not none {
    if word_before(poem[0].first, phrase, letter) is some(word) { found.add(word) }
  }

  found.size
}

// Whether the opening couplet lacks `phrase`, and ends in two different words that rhyme with it.
fn is_shown_as_rhyme(opening: Plain, phrase: [Text]) -> Bool {
  lines = [opening.first, opening.second]
  last_words = lines.map(line => same(line[line.size - 1]))
  not lines.any(line => ends_with(line, phrase))
    and last_words[0] != last_words[1]
    and last_words.all(word => last_of(word) == last_of(phrase[phrase.size - 1]))
}

// Returns how well `phrase` does as the refrain, and where it starts, if it can be one at all.
fn judge(poem: [Plain], phrase: [Text]) -> (List<Int>, Starts)? {
  letter = ["a", "l", "i"].first_where(last => {
    is_most(poem.count(couplet => word_before(couplet.second, phrase, last) is not none), poem)
  }) else ""

  starts: Starts = poem.map(couplet => {
    if word_before(couplet.second, phrase, letter) is none { return (none, none) }
    is_in_first = word_before(couplet.first, phrase, letter) is not none
    first: Int? = if is_in_first { couplet.first.size - phrase.size } else { none }
    (first, some(couplet.second.size - phrase.size))
  })

  own = phrase[phrase.size - 1]
  var end_rhymes = Set.of([own])
  for line in poem.map(couplet => couplet.second) + [poem[0].first] {
    word = line[line.size - 1]
    if not ends_with(line, phrase) and last_of(word) == last_of(own) { end_rhymes.add(word) }
  }

  different = words_before(poem, phrase, "")
  is_in_opening = words_before(poem[..1], phrase, "") == 2
  has_rhyme = letter != "" and words_before(poem, phrase, letter) >= 2
  closed = starts.count(start => start.1 is not none)
  if not is_most(closed, poem) or is_shown_as_rhyme(poem[0], phrase) { return none }
  if not is_in_opening and not (has_rhyme and different > end_rhymes.size) { return none }
  ([different, Int(is_in_opening), Int(has_rhyme), closed, phrase.join("").size], starts)
}

fn expected_starts(poem: [Plain]) -> Starts {
  var best = List<Int>(), starts: Starts = List.filled(poem.size, (none, none))
  for line in poem.map(couplet => couplet.second) + poem.first_items(1).map(pair => pair.first) {
    for from in reverse 1..line.size {
      (score, found) = judge(poem, line[from..]) else continue
      if score > best { (best, starts) = (score, found) }
    }
  }

  starts
}

fn found_starts(poem: [Plain]) -> Starts {
  text = poem.map(couplet => "{couplet.first.join(" ")}\n{couplet.second.join(" ")}").join("\n")
  var starts: Starts = List.filled(poem.size, (none, none))
  found =
    find(couplets.find(text.split('\n').list()), Variants.parse("kya = kia")) else return starts
  for place in found.occurrences { starts[place.couplet] = (place.first, place.second) }
  starts
}

test "the refrain is the one that a plain search finds" (seed: u64) {
  var rng = random.new(seed)
  for _ in 0..20 {
    // Most lines get one of two endings, so that refrains are common and often compete.
    endings = List.filled_by(2, _ => draw(edit rng, 2))
    lines = List.filled_by(2 * rng.below(6), _ => {
      draw(edit rng, 2) + (endings.get(rng.below(5) / 2) else [])
    })

    poem = lines.chunks(2).map(pair => Plain { first: pair[0], second: pair[1] })
    expect found_starts(poem) == expected_starts(poem)
  }
}

// It takes a longer poem for a refrain to outweigh an opening couplet that lacks it.
test "the searches agree when the opening couplet ends freely" (seed: u64) {
  var rng = random.new(seed)
  for _ in 0..10 {
    ending = draw(edit rng, 2)
    poem = List.filled_by(5 + rng.below(4), at => {
      first = draw(edit rng, 3)
      Plain { first, second: draw(edit rng, 2) + if at == 0 { [] } else { ending } }
    })

    expect found_starts(poem) == expected_starts(poem)
  }
}

test "the searches agree when only the opening line's spelling of a refrain passes" {
  poem: List<Plain> = [
    Plain { first: ["manzil", "kya", "kia"], second: ["kia"] },
    Plain { first: ["dil"], second: ["dawa", "kya", "kya"] },
    Plain { first: ["dil"], second: ["hua", "kya", "kya"] },
  ]
  expect found_starts(poem) == [(none, none), (none, some(1)), (none, some(1))]
  expect found_starts(poem) == expected_starts(poem)
}

fn draw(edit rng: random.Rng, most: Int) -> List<Text> {
  List.filled_by(1 + rng.below(most), _ => copy vocabulary[rng.below(vocabulary.size)])
}
