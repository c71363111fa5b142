// Rhyme as it's written, which is the letters that words end with. Nothing here knows their sound.
import unicode

// Zer, zabar, pesh and the like are optional in Urdu, as is the sign over a pen name. Madda and
// hamza are part of their letter.
fn is_optional_mark(char: Char) -> Bool {
  char is '\u{610}'..='\u{6ed}'
    and char is not '\u{653}'..='\u{655}' | '\u{65f}'
    and unicode.category(char) is :nonspacing_mark
}

pub fn without_marks(word: Str) -> Text { unicode.split_where(word, is_optional_mark).join("") }

// An accent, a madda, a hamza, a nukta or a halant is part of the letter before it. Devanagari's
// other marks, such as its vowel signs and nasal signs, are letters of their own.
fn is_attached_mark(char: Char) -> Bool {
  // Each Indic script has 128 code points, with its nukta and its halant in the same places.
  is_nukta_or_halant = char is '\u{900}'..='\u{d7f}' and Int(char) % 128 is 0x3c | 0x4d
  unicode.category(char) is :nonspacing_mark
    and (is_nukta_or_halant or unicode.script(char) is :inherited | :arabic)
}

// Devanagari writes a vowel as a sign after a consonant, and otherwise in full.
fn as_sign(char: Char) -> Char {
  match char {
    'आ' => '\u{93e}'
    'इ' => '\u{93f}'
    'ई' => '\u{940}'
    'उ' => '\u{941}'
    'ऊ' => '\u{942}'
    'ऋ' => '\u{943}'
    'ए' => '\u{947}'
    'ऐ' => '\u{948}'
    'ओ' => '\u{94b}'
    'औ' => '\u{94c}'
    else => char
  }
}

// A character and the marks that are attached to it. A Devanagari vowel is always its sign.
pub type Letter = List<Char>

// Two words rhyme in writing if this is the same for both.
pub spec fn final_letter(word: Str) -> [Char]? {
  chars = word.chars.remaining().filter(char => not is_optional_mark(char))
  start = try chars.find_last_where(char => not is_attached_mark(char))
  chars[start..].map(char => as_sign(char))
}

pub fn last_letter(word: Str) -> Letter? {
  claim result == final_letter(word)

  chars = word.char_list().filter(char => not is_optional_mark(char))
  start = try chars.find_last_where(char => not is_attached_mark(char))
  chars[start..].map(char => as_sign(char))
}

// Whether `count` is more than half of `total`. Once is never enough, since that could be chance.
pub fn is_majority(count: Size, total: Size) -> Bool { count >= 2 and count > total / 2 }

pub spec fn is_most(count: Int, total: Int) -> Bool { count >= 2 and 2 * count > total }

pub spec fn count_ending_in(letter: [Char], rhyme_words: [Text]) -> Int {
  rhyme_words.count(word => final_letter(word) == letter)
}

// Returns the letter that the rhyme words of most of `total` lines end with, if there is one.
pub fn shared_letter(rhyme_words: [Text], total: Size) -> Letter? {
  claim if result is some(letter) { is_most(count_ending_in(letter, rhyme_words), total) }
  claim if result is none {
    every letter: Letter { not is_most(count_ending_in(letter, rhyme_words), total) }
  }

  var counts = Map<Letter, Int>()
  for at, word in rhyme_words {
    invariant every letter: Letter {
      (counts.get(letter) else 0) == count_ending_in(letter, rhyme_words[..at])
    }

    if last_letter(word) is some(letter) { counts.increment(letter) }
  }

  for letter, count in counts {
    if is_majority(count, total) { return letter }
  }

  none
}

// Returns the longest ending of the words that have the shared letter, or "" if there isn't one.
// A vowel that they write both ways is shown as its sign.
pub fn written_ending(rhyme_words: [Text]) -> Text {
  letter = shared_letter(rhyme_words, rhyme_words.size) else return ""
  rhyming = rhyme_words
    .filter(word => last_letter(word) == letter)
    .map(word => without_marks(word).char_list().reversed())

  var backward = List<Char>()
  for at, char in rhyming[0] {
    if not rhyming.all(word => word.get(at) is some(own) and as_sign(own) == as_sign(char)) {
      break
    }

    backward.push(if rhyming.all(word => word[at] == char) { char } else { as_sign(char) })
  }

  // A mark that the words share may be attached to letters that they don't.
  start = backward.find_last_where(char => not is_attached_mark(char))
    else panic("the words share their last letter")
  backward[..start + 1].reversed().map(char => "{char}").join("")
}
