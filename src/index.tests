import random
import unicode
import ./old_archive { OldArchive }
import ./writer

fn entry(refrain: Str, rhyme_ending: Str, poem: Str) -> Entry {
  Entry { refrain, rhyme_ending, poem }
}

fn entry_of(text: Str) -> Entry {
  listed = Variants.parse("hai = hay")
  Entry.new("a", writer.store(text, listed), listed)
}

test "a poem is listed under its refrain's standard spelling" {
  expect entry_of("habab ki  si hay\nsarab ki si hay\nkahiye\ngulab, kisi hai")
    == entry("ki si hai", "ab", "a")
}

fn entry_by_hand(text: Str, refrain: Str) -> Entry {
  Entry.new("a", Stored.decode(OldArchive.store(text, [refrain])), Variants.empty())
}

test "a first line that happens to end in the refrain doesn't change the rhyme ending" {
  expect entry_of("aata hai\njaata hai\nye kya hai\ngaata hai") == entry("hai", "aata", "a")
  expect entry_by_hand("raat mein\nkharab mein\ndil mein\njawab mein", "mein")
    == entry("mein", "ab", "a")
}

test "a hand-entered refrain has its rhyme even if the couplets are paired out of step" {
  expect entry_by_hand("Mir\nkharab mein\njawab mein\nbezar\ngulab mein", "mein")
    == entry("mein", "ab", "a")
}

table FirstLine | text: Str {
  free          | "wo bezar"
  no_rhyme      | "wo dil mein"
  last_letter   | "wo shab mein"
  rhyme         | "wo kitaab mein"
}

test "either writer's poem is listed by the rhyme that closes it" (first_lines: List<FirstLine>) {
  var text = "wo kharaab mein\nwo jawaab mein\n\nwo bezar\nwo gulaab mein\n"
  for at, first in first_lines {
    text.add("\n{first.text}\nwo {"s".repeat(at + 1)}aab mein\n")
  }

  expect entry_of(text) == entry("mein", "aab", "a")
  expect entry_by_hand(text, "mein") == entry("mein", "aab", "a")
}

// Each of these is a letter of its own, though many share a mark, or differ only in one. A
// vowel's sign can also be written `in_full`.
table Written | text: Str | in_full: Str = "" {
  ja          | "ज"
  za          | "ज\u{93c}"
  fa          | "\u{95e}"
  half_ja     | "ज\u{94d}"
  half_za     | "ज\u{93c}\u{94d}"
  half_ta     | "त\u{94d}"
  a           | "अ"
  aa          | "\u{93e}" | "आ"
  i           | "\u{93f}" | "इ"
  ii          | "\u{940}" | "ई"
  u           | "\u{941}" | "उ"
  uu          | "\u{942}" | "ऊ"
  ri          | "\u{943}" | "ऋ"
  e           | "\u{947}" | "ए"
  ai          | "\u{948}" | "ऐ"
  o           | "\u{94b}" | "ओ"
  au          | "\u{94c}" | "औ"
  candra_o    | "ऑ"
  candra_sign | "\u{949}"
  anusvara    | "\u{902}"
  candrabindu | "\u{901}"
  t           | "t"
  toe         | "t\u{324}"
  zwad        | "z\u{324}"
  long_a      | "a\u{304}"
  nasal_a     | "a\u{304}\u{303}"
  alif        | "ا"
  alif_madda  | "ا\u{653}"
  ye_madda    | "ی\u{653}"
  ye_hamza    | "ی\u{654}"
  dal_hamza   | "د\u{654}"
}

// The longest run of letters that these all end with.
fn shared_end(all: [List<Written>]) -> [Written] {
  var size = 0
  while all.all(
    word => word.size > size and word.last_items(size + 1) == all[0].last_items(size + 1)
  ) {
    size += 1
  }

  all[0].last_items(size)
}

// `are_in_full` has a choice for each letter, counting from the last.
fn spelled(letters: [Written], are_in_full: [Bool]) -> Text {
  var text = ""
  for at, letter in letters {
    is_in_full = are_in_full[letters.size - 1 - at] and letter.in_full != ""
    text.add(if is_in_full { letter.in_full } else { letter.text })
  }

  unicode.nfc(text)
}

test "just the couplets that share a whole letter rhyme, and show whole letters" (seed: u64) {
  var rng = random.new(seed)
  for _ in 0..20 {
    // Each poem has a few neighbors in the table, so that its words often end alike, or nearly.
    from = rng.below(Written.all.size - 2)
    endings = List.filled_by(2 + rng.below(4), _ => {
      List.filled_by(1 + rng.below(3), _ => Written.all[from + rng.below(3)])
    })

    forms = endings.map(_ => List.filled_by(3, _ => rng.below(3) > 0))
    pairs = List.filled_by(endings.size, at => {
      "bezar\nw{at}{spelled(endings[at], forms[at])}{["", "\u{650}"][rng.below(2)]} hai"
    })

    rhyming = endings.filter(word => {
      2 * endings.count(other => other.last() == word.last()) > endings.size
    })

    poem = writer.store(pairs.join("\n"), Variants.empty())
    for at, word in endings {
      expect (poem.lines[2 * at + 1] is :shortened(_)) == rhyming.has(word)
    }

    if rhyming.is_empty() { continue }

    // A vowel is only shown in full if every rhyming word has it so.
    var are_in_full = [true; 3]
    for at, word in endings {
      for back in 0..3 {
        if rhyming.has(word) and not forms[at][back] { are_in_full[back] = false }
      }
    }

    expect Entry.new("a", poem, Variants.empty())
      == entry("hai", spelled(shared_end(rhyming), are_in_full), "a")
  }
}

test "a refrain is listed with its hyphens" {
  expect entry_of("hua ai dil-e-nadan\ndawa ai dil-e-nadan\nbezar\nwafa ai dil-e-nadan")
    == entry("ai dil-e-nadan", "a", "a")
}

table Joint  | typed: Str | shown: Str {
  space      | " "        | " "
  spaces     | " \u{a0}"  | " "
  hyphen     | "-"        | "-"
  hard_dash  | "\u{2011}" | "\u{2011}"
  apostrophe | "'"        | "'"
  full_stop  | "."        | "."
  invisible  | "\u{200c}" | ""
  tatweel    | "\u{640}"  | ""
}

type Joints = List<Joint> where it.size <= 8

test "a refrain is listed as the poem or the list writes it" (joints: Joints) {
  typed = "jaan{joints.map(joint => "{joint.typed}e").join("")}"
  shown = "jaan{joints.map(joint => "{joint.shown}e").join("")}"
  (refrain, list) = each((typed, ""), (typed, "{typed} = yaar"), ("yaar", "{typed} = yaar"))
  listed = Variants.parse(list)
  poem = writer.store("hua {refrain}\ndawa {refrain}\nbezar\nwafa {refrain}", listed)
  expect Entry.new("a", poem, listed).refrain == shown
}

test "refrains that differ only in hyphens and spaces share a heading" {
  entries = [("jaan-e-man", "a"), ("jaan e man", "b"), ("jaaneman", "c")].map(
    ((refrain, poem)) => entry(refrain, "a", poem)
  )
  expect to_csv(entries).lines()[1..] == ["jaan-e-man,a,a", "jaan-e-man,a,b", "jaan-e-man,a,c"]
}

table Form   | text: Str   | group: Int {
  spaced     | "ki si hai" | 0
  hyphenated | "kisi-hai"  | 0
  joined     | "kisihai"   | 0
  other      | "kya hai"   | 1
  slip       | "kyahai"    | 1
  missing    | ""          | 2
}

test "a group has its commonest form, or the first by name of those that tie" (forms: List<Form>) {
  // The poems' names sort as their places do, whichever order they're given in.
  var entries = List.filled_by(forms.size, at => entry(forms[at].text, "a", at.zero_pad(6)))
  if each(false, true) { entries.reverse() }

  for row in in_order(entries) {
    own = forms[row.poem.to_int() else panic("it's a place")]
    shown = Form.all.first_where(form => form.text == row.refrain) else panic("no poem has it")
    expect shown.group == own.group
    for rival in Form.all.filter(form => form.group == own.group and form != shown) {
      lead = forms.count(form => form == shown) - forms.count(form => form == rival)
      expect lead > 0
        or (lead == 0 and forms.first_where(form => [shown, rival].has(form)) == shown)
    }
  }
}

test "a poem with no refrain is listed by its rhyme" {
  expect entry_of("ساز\nکی آواز\nکاکل\nدور دراز") == entry("", "از", "a")
  expect entry_of("") == entry("", "", "a")
}

test "a spelling that no line uses isn't the poem's refrain" {
  edited = Stored.decode(`{"format":1,"refrain":["hai"],"lines":["a","habab","b","gulab"]}`)
  expect Entry.new("a", edited, Variants.empty()) == entry("", "ab", "a")
}

test "the file starts with a byte-order mark, and no cell is a formula in a spreadsheet" {
  expect to_csv([entry("hai", "a", "=1+1")])
    == "\u{feff}refrain,rhyme_ending,poem\n\"hai\",\"a\",\"'=1+1\"\n"
}

test "rows are grouped by refrain and then by rhyme, in the order of the Urdu alphabet" {
  entries: List<Entry> = [
    entry("", "از", "a"),
    entry("کیا ہے", "و", "b"),
    entry("میں", "ار", "c"),
    entry("کیاہے", "ا", "d, e"),
    entry("پر", "ان", "f"),
    entry("کیا ہے", "ا", "g"),
  ]
  expect to_csv(entries).lines() == [
    "refrain,rhyme_ending,poem",
    "پر,ان,f",
    "کیا ہے,ا,\"d, e\"",
    "کیا ہے,ا,g",
    "کیا ہے,و,b",
    "میں,ار,c",
    ",از,a",
  ]
}

// The poems are named by their places in `refrains`. Returns those places in the index's order.
fn order_of(refrains: [Text]) -> List<Text> {
  entries = List.filled_by(refrains.size, at => entry(refrains[at], "", "{at}"))
  in_order(entries).map(row => row.poem)
}

test "a space, a vowel mark or an Arabic letter doesn't put a refrain out of order" {
  expect order_of(["نہیں", "نہ ہوا"]) == ["1", "0"]
  expect order_of(["دیکھ", "دِل"]) == ["1", "0"]
  expect order_of(["hai", "میں", "\u{643}ر"]) == ["2", "1", "0"]
}

// Some letters in the order of the alphabet, which isn't that of their code points.
table Letter | urdu: Str | arabic: Str {
  alif       | "ا"       | "\u{623}"
  pe         | "پ"       | "پ"
  jim        | "ج"       | "ج"
  kaf        | "ک"       | "\u{643}"
  nun        | "ن"       | "ن"
  he         | "ہ"       | "\u{647}"
  ye         | "ی"       | "\u{64a}"
  roman      | "a"       | "a"
}

type Typing = plain | arabic | marked | spaced | hyphenated
type Typed = List<(Letter, Typing)> where 1 <= it.size <= 4

fn text_of(typed: Typed) -> Text {
  typed
    .map(((letter, typing)) => match typing {
      :plain => "{letter.urdu}"
      :arabic => "{letter.arabic}"
      :marked => "{letter.urdu}\u{650}"
      :spaced => "{letter.urdu} "
      :hyphenated => "{letter.urdu}-"
    })
    .join("")
}

test "rows are in the order of their letters, however those are typed" (refrains: List<Typed>) {
  rows = order_of(refrains.map(typed => text_of(typed)))
  letters = rows.map(poem => {
    refrains[poem.to_int() else panic("it's a place")].map(((letter, _)) => Int(letter))
  })

  expect letters.is_sorted()
}

test "refrains that sort alike are still listed apart" {
  entries: List<Entry> = [entry("دل", "ا", "a"), entry("دِل", "ب", "b"), entry("دل", "پ", "c")]
  expect in_order(entries).map(row => row.poem) == ["a", "c", "b"]
}
