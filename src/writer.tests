import unicode
import ./old_archive { OldArchive }
import ./testing/brackets { with_brackets, without_brackets }

// Takes the brackets out of a poem, and expects the writer to put them back. It finds the refrain
// itself, unless one is `typed`, as in a correction.
fn check(poem: Str, list: Str = "", typed: Str? = none) {
  expected = poem.replace(" / ", "\n")
  (text, listed) = (without_brackets(expected), Variants.parse(list))
  file = if typed is some(chosen) {
    store_corrected(text, words.keys(chosen), listed)
  } else {
    store(text, listed)
  }

  expect with_brackets(file) == expected
}

test "a refrain closes each couplet, and both lines of the opening one" {
  check("""
    دلِ ناداں تجھے ہوا [کیا ہے]
    آخر اس درد کی دوا [کیا ہے]؟

    ہم ہیں مشتاق اور وہ بیزار
    یا الٰہی یہ ماجرا [کیا ہے]
    """)
}

test "a poem may have no opening couplet, or two" {
  check("bezar / ye majra [kya hai] / zaban / muddaa [kya hai]")
  check("hua [hai] / dawa [hai] / ada [hai] / hawa [hai] / bezar / majra [hai]")
}

test "a refrain is found despite its spacing" {
  spaced = each("kya  hai", "kya\thai", "kya\u{a0}hai", "kyahai", "kya\u{200c}hai", "kya, hai")
  check("hua [{spaced}]  \r / dawa  [kya hai] / bezar / majra [kya hai]")
  check("hua [{spaced}] / dawa [{spaced}] / bezar / majra [kya hai]")
}

test "a verse number doesn't hide a refrain, even with no space before it" {
  check("hua [kya hai] / dawa [kya hai](1) / bezar / majra [kya hai](2)")
}

test "a variant spelling counts only if it's listed" {
  check("hua [kya hai] / dawa [kya hai] / bezar / majra [kia hai]", "kya = kia")
  check("hua [kya hai] / dawa [kya hai] / bezar / majra kia hai / zaban / muddaa [kya hai]")
}

test "spacing and spelling may differ at once" {
  check("hua [kya hai] / dawa [kiahay] / bezar / majra [kya hay]", "kya = kia\nhai = hay")
}

test "a refrain is found if only the opening line has its words apart" {
  check("hua [kya hai] / dawa [kyahai] / bezar / majra [kiahai]", "kya = kia")
}

test "a variant may have several words" {
  check("گفتگو [کیوں کر ہو] / آرزو [کیونکر ہو] / دل / جستجو [کیوں کر ہو]", "کیوں کر = کیونکر")
  check("one / hua [a b] / two / dawa [c d]", "a b = c d")
  check("one / hua [a b c d] / two / dawa [w x y z]", "a b c d = w x y z")
}

test "a refrain is found even if its variants overlap, so that no shorter ending is shared" {
  check(
    "hua [a b c d e] / dawa [a b c d e] / i / ada [x y e] / j / wafa [a z w] / k / kuch aur",
    "a b = x\nc d = y\nb c = z\nd e = w",
  )
}

test "a refrain is found if a mix is longer than any spelling that's written in the list" {
  check("hua [cccc dddd] / dawa [x] / i / ada [x]", "a b = x\na = cccc\nb = dddd")
  check(
    "one / hua [cc cc dd dd] / two / dawa [ee ee ff ff]",
    "a b = x\na = cccc = eeee\nb = dddd = ffff",
  )
}

test "the rhyme's letters aren't part of the refrain" {
  check("wo aata [hai] / wo jaata [hai] / bezar / wo gaata [hai]")
}

test "a refrain isn't cut out of a longer word" {
  joined = each("majrakya hai", "majra-kya hai", "majra\u{200c}kya hai")
  check("hua [kya hai] / dawa [kya hai] / bezar / ya {joined} / zaban / muddaa [kya hai]")
}

test "a couplet that departs from the pattern is kept in full, and doesn't shorten the refrain" {
  ending = each("kuch aur", "wafa nahin hai", "chala gaya hai", "dil kya hai", "kya hai")
  check("hua [kya hai] / dawa [kya hai] / ada kya hai / {ending} / zaban / muddaa [kya hai]")
  check("ada kya hai / {ending} / a / hua [kya hai] / b / dawa [kya hai] / c / wafa [kya hai]")
}

test "a first line that has the refrain but not the rhyme is kept in full" {
  check("hua [hai] / dawa [hai] / wo bezar hai / majra [hai]")
}

test "a spelling that matches fewer lines doesn't let in a couplet with no rhyme" {
  check(
    "hua [kya hai] / dawa [kyahai] / a / ada [kia hai] / b / ye dil kya hai / c / wafa [kya hai]",
    "kya = kia",
  )
}

test "first lines that end in part of the refrain don't shorten it" {
  check("aata hai / hua [kya hai] / jaata hai / dawa [kya hai] / gaata hai / wafa [kya hai]")
}

test "a rhyme word that's used again isn't part of the refrain" {
  check("ye manzil [hai] / mera dil [hai] / a / tera dil [hai] / b / wo mehfil [hai]")
}

test "the opening couplet shows a refrain whose rhyme is only for the ear" {
  check("so high [tonight] / the sky [tonight] / alone / we lie [tonight]")
}

test "of two refrains that follow as many words, the one in the opening couplet wins" {
  check("dil hai / ada kya [hai] / a / hua kya [hai]")
}

test "if they still tie, the one with a written rhyme wins" {
  check("high kyun kar [ho] / sky kyonkar [ho] / a / high kyun kar [ho]", "kyun kar = kyonkar")
  check(
    "high kyun kar [ho] / sky kyonkar [ho] / a / high kyonkar [ho] / b / sky kyonkar [ho]"
      + " / c / high kaise ho",
    "kyun kar = kyonkar = kaise",
  )
}

test "and then the one that closes more couplets" {
  check("a / wafa [hai] / b / hua kya [hai] / c / dawa kya [hai]")
}

test "and then the longer one" {
  check("hua [kyun kar ho] / dawa [kyonkar ho] / a / hua [kyun kar ho]", "kyun kar = kyonkar")
}

test "a rhyme word that closes most couplets isn't a refrain" {
  check("ye manzil / mera dil / a / tera dil")
  check("ye manzil / mera dil / a / tera dil / b / wo mehfil")
  check("a / mera dil / b / tera dil / c / wo mehfil")
}

test "an opening couplet that lacks the refrain needn't show that it's a rhyme" {
  opening = each(
    "ab bhi manzil / apni basti",       // Only one line rhymes with it.
    "tujhe huakyahai / ki dawakyahai",  // It's typed onto the rhyme words.
    "hua kia hai / dawa kia hai",       // The lines end in the same word.
  )
  check(
    "{opening} / a / majra [kya hai] / b / muddaa [kya hai] / c / dua [kya hai]"
      + " / d / wafa [kya hai]"
  )
}

// How a line of the opening couplet ends, where later couplets end in "dil". `word` is the same for
// two ways to write one word.
table Opening    | text: Str       | word: Str | is_rhyme: Bool {
  manzil         | "manzil"        | "manzil"  | true
  marked         | "manzil\u{650}" | "manzil"  | true
  variant        | "manzel"        | "manzil"  | true
  mehfil         | "mehfil"        | "mehfil"  | true
  numbered       | "sahil(1)"      | "sahil"   | true
  no_rhyme       | "basti"         | "basti"   | false
  joined         | "sang-dil"      | "dil"     | false
  joined_variant | "sangdel"       | "dil"     | false
}

table Heart | text: Str | is_rhyme: Bool {
  dil       | "dil"     | true
  del       | "del"     | true
  jigar     | "jigar"   | false
}

type Hearts = List<Heart> where 4 <= it.size <= 7

test "a word is a refrain unless the opening couplet shows that it's a rhyme" (
  first: Opening,
  second: Opening,
  hearts: Hearts,
) {
  is_only_rhyme = first.is_rhyme
    and second.is_rhyme
    and first.word != second.word
    and hearts.any(heart => heart.is_rhyme)

  var poem = "ye {first.text} / wo {second.text}"
  for at, heart in hearts {
    ending = if is_only_rhyme { "{heart.text}" } else { "[{heart.text}]" }
    poem.add(" / pehla misra / wo {"b".repeat(at + 1)}a {ending}")
  }

  check(poem, "manzil = manzel\ndil = del = jigar")
}

test "two couplets alone can't show that their last word is a rhyme" {
  check("a / mera [dil] / b / tera [dil]")
}

test "an optional mark doesn't make one word count as two" {
  check("میرا دِل ہے / یہ دل ہے / اور / اک دل ہے")
}

// `word` is the same for two spellings of one word.
table Spelled | text: Str | word: Str {
  manzil      | "manzil"  | "manzil"
  manzel      | "manzel"  | "manzil"
  munzil      | "munzil"  | "manzil"
  mehfil      | "mehfil"  | "mehfil"
}

// A spelling, and the letter that has a zabar, if one does.
type MarkAt = Int where 1 <= it <= 6
data Marked { spelled: Spelled, mark: MarkAt? }

fn with_zabar(text: Str, mark: MarkAt?) -> Text {
  at = mark else return text
  "{text[..at]}\u{64e}{text[at..]}"
}

test "a word is one word however the poem and the list spell it or mark it" (
  one: Marked,
  other: Marked,
  list_marks: [MarkAt?; 4],
) {
  first = with_zabar(one.spelled.text, one.mark)
  second = with_zabar(other.spelled.text, other.mark)
  is_one_word = one.spelled.word == other.spelled.word
  list = "{with_zabar(each("manzil", "man zil"), list_marks[0])} = {with_zabar("manzel", list_marks[1])}\n"
    + "{with_zabar("munzil", list_marks[2])} = {with_zabar("manzel", list_marks[3])}"

  // A refrain needs two different words before it.
  hai = if is_one_word { "hai" } else { "[hai]" }
  check("{first} {hai} / {second} {hai} / a / {first} {hai}", list)

  // It takes two different words in the opening couplet to show that "dil" is only a rhyme.
  dil = if is_one_word { "[dil]" } else { "dil" }
  rest = ["mera", "tera", "uska", "kiska"].map(word => "a / {word} {dil}").join(" / ")
  check("{first} / {second} / {rest}", list)
}

test "a mark inside a refrain still affects a match" {
  check("ہوا [کیا ہے] / دوا [کیا ھے] / اور / ماجرا کیا ھَے / اور / دعا [کیا ہے]", "ہے = ھے")
}

test "a vowel only counts as its sign in a rhyme" {
  check("दवा [हुआ] / वफ़ा [हुआ] / और / सज़ा हु\u{93e} / और / अदा [हुआ]")
  check("गई [है] / गी [है] / और / गई [है]")
}

test "an ulta pesh or a khari zabar doesn't hide a rhyme" {
  check("کہ تو\u{657} [کیا ہے] / گفتگو [کیا ہے] / اور / تند خو [کیا ہے]")
  check("تسلی [نہ ہوا] / معنی [نہ ہوا] / اور / لب عیسی\u{670} [نہ ہوا] / اور / راضی [نہ ہوا]")
}

test "a line that happens to rhyme with the refrain doesn't hide it" {
  check("koi / hua [hai] / a / dawa [hai] / b / majra [hai]")
}

test "a poem with no refrain isn't given one" {
  check(
    each(
      "",
      "hua kya hai / dawa kya hai",  // a lone couplet
      "wo aata / wo jaata / bezar / wo gaata",  // only a rhyme
      "ye manzil / mera dil / a / wo mehfil / b / tera dil / c / ek sahil",  // only half
      "ye manzil / mera dil / a / wo mehfil / ye manzil / mera dil",  // a couplet that's sung twice
      "a / subah hai / b / shaam hai / c / raat hai",  // neither a rhyme nor an opening couplet
      "aata hai / jaata hai / dil tha / sahil tha",  // a different ending in each couplet
    )
  )
}

test "a title doesn't put a double-spaced poem out of step" {
  poem = each(
    "Mir / habab [ki si hai] / sarab [ki si hai] / kya kahiye / gulab [ki si hai]",
    "Mir / ye manzil / wo mehfil / wo aata hai / ek sahil / wo jaata hai / mera dil",
  )
  check(poem.replace(" / ", "\n\n"))
}

table Spelling | text: Str {
  plain        | "ho jaye ga"
  wide         | "ho \u{a0}jaye\tga"
  joined       | "hojayega"
  variant      | "ho jae ga"
  both         | "ho jaega"
}

table Departure | text: Str {
  other_words   | "kuch aur"
  last_word     | "wo aaye ga"
  no_rhyme      | "ye dil ho jaye ga"
  inside_a_word | "wo khafaho jaye ga"
}

test "a planted refrain is found exactly" (rest: List<(Spelling, Departure?)>, is_spaced: Bool) {
  var poem: List<Text> = ["juda [ho jaye ga] / khuda [ho jaye ga]"]
  for at, (spelling, departure) in rest {
    poem.push("pehla misra / wo {"b".repeat(at + 1)}a [{spelling.text}]!")
    if departure is some(line) { poem.push("ada ho jaye ga / {line.text}") }
  }

  if poem.size == 1 { poem = ["juda ho jaye ga / khuda ho jaye ga"] }  // A lone couplet has none.
  check(poem.join(if is_spaced { "\r\n\r\n" } else { "\n" }), "jaye = jae")
}

type Spellings = List<Spelling> where 2 <= it.size <= 5

test "a refrain is found whichever rhyming line has its words apart" (others: Spellings) {
  for place in 0..=others.size {
    endings = others[..place] + [Spelling.plain] + others[place..]
    lines = List.filled_by(endings.size, at => "wo {"b".repeat(at + 1)}a [{endings[at].text}]")
    check("{lines[0]} / {lines[1..].join(" / pehla misra / ")}", "jaye = jae")
  }
}

// A couplet's first line is free to end in anything, even in what looks like a refrain.
table FirstLine | text: Str {
  aata          | "wo aata hai"
  jaata         | "wo jaata hai"
  gaya          | "chala gaya"
  dil           | "ye dil"
}

table Gaps   | in_couplet: Str | after_couplet: Str {
  no_gap     | "\n"            | "\n"
  stanzas    | "\n"            | "\n\n"
  double     | "\n\n"          | "\n\n"
  doubled    | "\r\n\r\n"      | "\r\n\r\n\r\n\r\n"
  ornamented | "\n\n"          | "\n\n* * *\n\n"
}

test "a poem is cut in the same places however it's laid out" (rest: List<FirstLine>, gaps: Gaps) {
  ending = each("a [kya hai]", "il")
  var poem: List<(Text, Text)> = [("wo k{ending}", "wo m{ending}"), ("bezar", "wo n{ending}")]
  for at, first in rest { poem.push((first.text, "wo {"b".repeat(at + 1)}{ending}")) }

  verses = poem.map(couplet => "{couplet.0}{gaps.in_couplet}{couplet.1}").join(gaps.after_couplet)
  check("{each("", "Ghazal\n\n", "Ghazal\n\nMir\n\n")}{verses}{each("", "\n", "\n\nLucknow")}")
}

// Random text rarely has a refrain, so lines end in a few of these.
table Fragment | text: Str {
  refrain      | "a kya hai"
  variant      | "a  kiahai"
  joined       | "akya hai"
  word         | " hai"
  stop         | "? \r"
  gap          | "\n"
}

test "any text expands exactly, and is only cut between words" (lines: List<(Text, Fragment)>) {
  text = lines.map(((start, ending)) => "{start}{ending.text}").join("\n")
  poem = store(text, Variants.parse("kya = kia"))
  expect OldArchive.expand(poem.encode()) == text

  for line in poem.lines {
    :shortened(short) = line else continue
    expect short.before.char_list().last() is some(char) and not unicode.is_letter(char)
    expect not short.after.chars.any(unicode.is_letter)
  }
}

test "a typed refrain needs no rhyme or other sign, and may overrule the opening couplet" {
  check("hua [hai] / bezar", typed: "hai")
  check("a / subah [hai] / b / shaam [hai] / c / raat [hai]", typed: "hai")
  check("ye manzil / wo mehfil / a / mera [dil] / b / tera [dil]", typed: "dil")
}

test "a typed refrain is cut from a title, and from lines that were paired wrongly" {
  check("Ghazal / hua [kya hai] / dawa [kya hai] / bezar / majra [kya hai]", typed: "kya hai")
  check("kya [hai] /  / hua [hai] / dawa [hai] / bezar / majra [hai] / dua [hai]", typed: "hai")
}

test "a typed refrain matches despite spacing, punctuation and listed variants" {
  typed = each("kya hai", " “kia,  hai”؟")
  check("hua [kya  hai]?\r / dawa [kiahai](1) / ada “[kya-hai]”", "kya = kia", typed)
  check("hua [kya hai] / dawa kia hai", typed: "kya hai")
}

test "a typed refrain is whole words, with a word before them" {
  check("kya hai / 1. kya hai / majrakya hai / hua kya hai ab / hua kya haiz", typed: "kya hai")
}

test "a couplet that departs from a typed refrain stays in full if most couplets have it" {
  check("a / hua [hai] / b / dawa [hai] / ada hai / kuch aur", typed: "hai")
  check("a / hua [hai] / b / dawa [hai] / ada [hai] / kuch aur / c / d", typed: "hai")
  check("a / hua [hai] / ada [hai] / kuch aur", typed: "hai")
}

test "with no refrain chosen, every line goes in full" {
  text = "hua hai\ndawa hai\nbezar\nmajra hai\n"
  poem = store_corrected(text, none, Variants.empty())
  expect with_brackets(poem) == text and poem.refrain.is_empty()
}

// A line, and how it's cut if it's shortened for "kya hai".
table Typed | text: Str       | cut: Str {
  usual     | "hua kya hai"   | "hua [kya hai]"
  variant   | "dil  kiahai ?" | "dil  [kiahai] ?"
  joined    | "majrakya hai"  | ""
  alone     | "kya hai"       | ""
}

test "a typed refrain is cut as a plain reading says" (pairs: List<(Typed, Typed)>, title: Typed?) {
  closed = pairs.count(pair => pair.1.cut != "")
  is_usual = closed >= 2 and 2 * closed > pairs.size

  var stanzas = List<Text>()
  if title is some(line) {
    stanzas.push(if line.cut == "" { line.text } else { line.cut })
  }

  for (first, second) in pairs {
    is_in_full = first.cut == "" or (is_usual and second.cut == "")
    stanzas.push(
      "{if is_in_full { first.text } else { first.cut }}"
        + " / {if second.cut == "" { second.text } else { second.cut }}"
    )
  }

  check(stanzas.join("\n\n"), "kya = kia", typed: "kya hai")
}
