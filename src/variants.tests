fn standard_of(list: Str, phrase: Str) -> Text { Variants.parse(list).standard(words.keys(phrase)) }

fn starts(list: Str, phrase: Str, letters: Str) -> List<Size> {
  Variants.parse(list).pattern(words.keys(phrase)).starts_in(letters).sorted()
}

test "the first spelling on a line is the standard one" {
  list = "\u{feff}# ours\r\n\r\nkya = kia = kyā  # common\r\nkyun kar=kyonkar\r\n"
  expect standard_of(list, "kyā  kia kyon kar kyunkar ho") == "kya kya kyun kar kyun kar ho"
}

test "lines that share a spelling are merged" {
  expect standard_of("a = b\nc = d\ne = d = b\nf = g", "b c d e g") == "a a a a f"
}

test "a spelling of several words comes before one of its last word" {
  expect standard_of("kyonkar = kyun kar\nker = kar", "kyun kar ho kar") == "kyonkar ho ker"
}

test "a line needs two spellings" {
  line = each("kya", "kya, kia", "kya =", "= kia", "kya = ? = kia", "=")
  expect Variants.parse("a = b\n{line}") fails InvalidLine { line_number: 2 }
}

test "a variant doesn't apply to part of a word" {
  expect standard_of("na = nah", "panah") == "panah"
  expect starts("na = nah", "pana", "panah").is_empty()
}

test "a phrase matches in any mix of its spellings" {
  ending = each("kyahai", "kiahai", "kyahay", "kiahay")
  expect starts("kya = kia\nhai = hay", "kia hai", "dawa{ending}") == [4]
  expect starts("", "kya hai", "dawakiahai").is_empty()
}

test "overlapping spellings all apply" {
  expect starts("a b = x\nb c = y", "a b c", each("abc", "xc", "ay")) == [0]
  expect starts("ik = aik", "ik", "aik") == [0, 1]
}

test "a long phrase of variants is matched without trying every mix" {
  // "a a" is "aa" but for its spacing, so sixty words can be written with as few as thirty letters.
  expect starts("a = aa", "a ".repeat(60), "a".repeat(61)) == List.filled_by(32, offset => offset)
}

type Spelling = a | b | c | d | e | f

test "spellings match just if a chain of lines links them" (lines: List<(Spelling, Spelling)>) {
  listed = Variants.parse(lines.map(((left, right)) => "{left.name} = {right.name}").join("\n"))
  for spelling in Spelling.all {
    var linked = Set.of([spelling])
    for _ in Spelling.all {
      for (left, right) in lines {
        if linked.has(left) or linked.has(right) { linked.extend([left, right]) }
      }
    }

    standard = lines.map(line => line.0).first_where(left => linked.has(left)) else spelling
    expect listed.standard([spelling.name]) == standard.name
    for other in Spelling.all {
      expect listed.pattern([spelling.name]).starts_in(other.name).has(0) == linked.has(other)
    }
  }
}
