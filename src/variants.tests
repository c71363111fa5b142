import random

fn standard_of(list: Str, phrase: Str) -> Text { Variants.parse(list).standard(words.keys(phrase)) }

fn starts(list: Str, phrase: Str, letters: Str) -> List<Size> {
  Variants.parse(list).matcher(words.keys(phrase)).starts_in(letters).sorted()
}

test "the first spelling on a line is the standard one" {
  list = "\u{feff}# ours\r\n\r\nkya = kia = kyā  # common\r\nkyun kar=kyonkar\r\n"
  expect standard_of(list, "kyā  kia kyon kar kyunkar ho") == "kya kya kyun kar kyun kar ho"
}

test "lines that share a spelling are merged" {
  expect standard_of("a = b\nc = d\ne = d = b\nf = g", "b c d e g") == "a a a a f"
}

test "a spelling of several words comes before one of its last word" {
  expect standard_of("kyonkar = kyun kar\nker = kar", "kyun kar ho kar") == "kyonkar ho ker"
}

test "a line needs two spellings" {
  line = each("kya", "kya, kia", "kya =", "= kia", "kya = ? = kia", "=")
  expect Variants.parse("a = b\n{line}") fails InvalidLine { line_number: 2 }
}

test "a variant doesn't apply to part of a word" {
  expect standard_of("na = nah", "panah") == "panah"
  expect starts("na = nah", "pana", "panah").is_empty()
}

test "a phrase matches in any mix of its spellings" {
  ending = each("kyahai", "kiahai", "kyahay", "kiahay")
  expect starts("kya = kia\nhai = hay", "kia hai", "dawa{ending}") == [4]
  expect starts("", "kya hai", "dawakiahai").is_empty()
}

test "overlapping spellings all apply" {
  expect starts("a b = x\nb c = y", "a b c", each("abc", "xc", "ay")) == [0]
  expect starts("ik = aik", "ik", "aik") == [0, 1]
}

test "a long phrase of variants is matched without trying every mix" {
  // "a a" is "aa" but for its spacing, so sixty words can be written with as few as thirty letters.
  expect starts("a = aa", "a ".repeat(60), "a".repeat(61)) == List.filled_by(32, offset => offset)
}

test "a listed phrase may have a variant of one of its words, or of several together" {
  list = "x = ke liye aa\nliye = lie\nke = kay\nliye aa = lia"
  expect standard_of(list, each("ke lie aa", "kay lie aa", "kaylieaa", "kay lia")) == "x"
  expect starts(list, "x", "kaylieaa") == [0] and starts(list, "kay lie aa", "x") == [0]
}

test "a variant that's put in a phrase doesn't have its own words replaced" {
  list = "kyun kar = kaise\nkyun = kyon\nkaise ho = kaiso"
  expect starts(list, "kaise", "kyonkar") == [0] and starts(list, "kaiso", "kyunkarho") == [0]
  expect starts(list, "kaiso", "kyonkarho").is_empty()
  expect starts("{list} = kyon kar ho", "kaiso", "kyonkarho") == [0]
}

test "two lines are merged if mixes of their phrases are alike, though neither lists that mix" {
  expect standard_of("x = a bc\ny = db e\na = d\nbc = bf\ne = f", "y") == "x"
}

test "a mix is one word with its phrase, with or without optional marks" {
  listed = Variants.parse(each("کے لیے = کیلئے\nلیے = لئے", "کے لِیے = کیلئے\nلیے = لئے"))
  expect listed.plain_form(each("کےلئے", "کےلِئے")) == listed.plain_form("کیلئے")
}

test "a long listed phrase has its words' variants without every mix being written out" {
  list = "x = {"kya hai ".repeat(30)}\nkya = kia = kyaa\nhai = hay = he"
  letters = "kiahaykyaahe".repeat(15)
  expect standard_of(list, letters) == "x" and starts(list, "x", "dawa{letters}") == [4]
}

type Spelling = a | b | c | d | e | f

test "spellings match just if a chain of lines links them" (lines: List<(Spelling, Spelling)>) {
  listed = Variants.parse(lines.map(((left, right)) => "{left.name} = {right.name}").join("\n"))
  for spelling in Spelling.all {
    var linked = Set.of([spelling])
    for _ in Spelling.all {
      for (left, right) in lines {
        if linked.has(left) or linked.has(right) { linked.extend([left, right]) }
      }
    }

    standard = lines.map(line => line.0).first_where(left => linked.has(left)) else spelling
    expect listed.standard([spelling.name]) == standard.name
    for other in Spelling.all {
      expect listed.matcher([spelling.name]).starts_in(other.name).has(0) == linked.has(other)
    }
  }
}

// The lines that are left when any that share a spelling have been merged into the earliest.
fn merged(lines: [Set<Text>]) -> List<Set<Text>> {
  for at, line in lines {
    earlier = lines[..at].find_where(other => other.has_any(line)) else continue
    var fewer = lines[..at] + lines[at + 1..]
    fewer[earlier].add_all(line)
    return merged(fewer)
  }

  lines
}

// Every way to write `phrase` without spaces, with a variant in the place of any of its words.
fn mixes(phrase: [Text], lines: [Set<Text>]) -> Set<Text> {
  if phrase.is_empty() { return Set.of([""]) }

  var all = Set<Text>()
  for end in 1..=phrase.size {
    run = phrase[..end].join("")
    ways = lines.first_where(line => line.has(run))?.keys() else [run]
    for rest in mixes(phrase[end..], lines) { all.extend(ways.map(way => way + rest)) }
  }

  all
}

// Some words are others joined, so that two phrases can have the same letters.
const vocabulary: List<Text> = ["a", "b", "c", "d", "e", "f", "ab", "bc", "cd"]

fn draw_phrase(edit rng: random.Rng) -> List<Text> {
  List.filled_by([1, 1, 1, 2, 2, 3][rng.below(6)], _ => copy vocabulary[rng.below(vocabulary.size)])
}

test "a list works as if its phrases had every mix of their words' variants listed" (seed: u64) {
  set_time_limit(120s)
  var rng = random.new(seed)
  lines = List.filled_by(1 + rng.below(5), _ => List.filled_by(2, _ => draw_phrase(edit rng)))
  listed =
    Variants.parse(lines.map(line => line.map(phrase => phrase.join(" ")).join(" = ")).join("\n"))

  written = merged(lines.map(line => Set.of(line.map(phrase => phrase.join("")))))
  groups = merged(lines.map(line => mixes(line[0], written).union(mixes(line[1], written))))
  for group in groups {
    first = lines.first_where(line => group.has(line[0].join(""))) else panic("it has a line")
    for spelling in group { expect listed.standard([spelling]) == first[0].join(" ") }
  }

  // The search relies on this being no less, and would be slower if it were more.
  sizes = groups.flat_map(group => group.map(spelling => spelling.size))
  expect listed.longest_spelling() == sizes.max()

  phrases = lines.flat_map(line => line) + List.filled_by(5, _ => draw_phrase(edit rng))
  all_spellings = phrases.map(phrase => mixes(phrase, groups))
  all_lists = all_spellings.map(spellings => spellings.keys())
  for place, phrase in phrases {
    matcher = listed.matcher(phrase)
    spellings = all_spellings[place]
    for others in all_lists {
      // A phrase can have thousands of spellings, so a few are drawn.
      for _ in 0..5 {
        letters = others[rng.below(others.size)]
        expect matcher.starts_in(letters).sorted()
          == List.filled_by(letters.size, at => at).filter(at => spellings.has(letters[at..]))
        expect (listed.plain_form(letters) == listed.plain_form(phrase.join("")))
          == (letters == phrase.join("")
            or groups.any(group => group.has(letters) and group.has(phrase.join(""))))
      }
    }
  }
}
