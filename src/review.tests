import ./testing/brackets { from_brackets }

fn messages(poem: Str, list: Str = "") -> List<Text> {
  doubts(from_brackets(poem), Variants.parse(list)).map(doubt => doubt.message())
}

test "a poem with no refrain is doubted if many of the lines that have a word end alike" {
  expect messages("Ghazal /  / hua hai / * * * / dawa “hai”? (2) / bezar / 12")
    == ["no refrain, but 2 of 4 lines end in: hai"]
  expect messages("hai / hai") == ["no refrain, but 2 of 2 lines end in: hai"]
}

test "a word has to be in two lines, and in more than a third" {
  expect messages("hai / hai / a / b / c") == ["no refrain, but 2 of 5 lines end in: hai"]
  expect messages(each("", "hua hai", "hai / hai / a / b / c / d", "hua kya [hai]")).is_empty()
}

test "the word before the refrain is counted in every shortened line" {
  expect messages("hua kya [hai] / dawa kya, [hai] / ada kya hai / 1. [hai] / wo [hai] / tu [hai]")
    == ["before the refrain, 2 of 5 lines have: kya"]
}

test "a tie goes to the word that's met first" {
  expect messages("tha / hai / hai / tha") == ["no refrain, but 2 of 4 lines end in: tha"]
}

test "a word is shown as it's first written, and not as it's listed" {
  expect messages("k-ia [hai] / kya [hai] / kya [hai]", "kya = kia")
    == ["before the refrain, 3 of 3 lines have: k-ia"]
}

test "a listed variant counts with or without its optional marks" {
  list = each("نہیں = نہین", "نہیں = نہِین", "نہِین = نہیں", "نہیں = نہیں\u{650}\nنہِیں = نہین")
  expect messages("نہِین / نہین / نہیں / نَہیں", list)
    == ["no refrain, but 4 of 4 lines end in: نہِین"]
}

test "each couplet whose second line is in full departs, after the word before the refrain" {
  expect messages("Mir /  / kya [hai] / \u{a0}kuch  aur.\r /  / bezar / kya [hai] / a / b / c") == [
    "before the refrain, 2 of 2 lines have: kya",
    "line 4 departs: kuch  aur.",
    "line 9 departs: b",
  ]
}

test "lines are those of the text, however the file splits it" {
  expect messages("a hai\nb hai\nc") == ["no refrain, but 2 of 3 lines end in: hai"]
  expect messages("a\nb [hai]\n\nc / d [hai] / e\nf") == ["line 7 departs: f"]
}

// `word` is the same for two ways to write one word.
table Written | text: Str    | word: Str {
  kya         | "kya"        | "kya"
  kia         | "kia"        | "kya"
  marked      | "ki\u{650}a" | "kya"
  dil         | "dil"        | "dil"
  marked_dil  | "dil\u{650}" | "dil"
  capital     | "Dil"        | "Dil"
  hua         | "hua"        | "hua"
  dawa        | "dawa"       | "dawa"
}

// How the message ends, by a plain reading of the rule.
fn plain_commonest(all: [Written], verb: Str) -> Text? {
  counts = all.map(one => all.count(other => other.word == one.word))
  most = try counts.max()
  if most < 2 or most <= all.size / 3 { return none }
  "{most} of {all.size} lines {verb}: {all[try counts.find(most)].text}"
}

test "the doubts are those of a plain reading" (lines: List<(Written, Bool)>, may_shorten: Bool) {
  cut = lines.map(line => may_shorten and line.1)
  poem =
    List.filled_by(lines.size, at => "wo {lines[at].0.text}{if cut[at] { " [ho]" } else { "" }}")

  var expected = List<Text>()
  if cut.has(true) {
    before = lines.filter(line => line.1).map(line => line.0)
    if plain_commonest(before, "have") is some(rest) { expected.push("before the refrain, {rest}") }
    for at in 1..lines.size by 2 {
      if not cut[at] { expected.push("line {at + 1} departs: {poem[at]}") }
    }
  } else if plain_commonest(lines.map(line => line.0), "end in") is some(rest) {
    expected.push("no refrain, but {rest}")
  }

  expect messages(poem.join(" / "), "kya = kia") == expected
}
