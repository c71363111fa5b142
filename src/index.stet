// The index by refrain and written rhyme ending. It's worked out from stored poems, so it covers
// the old writer's too.
import csv
import ./couplets
import ./rhyme
import ./stored { Line, Stored }
import ./variants { Variants }
import ./words

// `refrain` is in its standard spelling. It and `rhyme_ending` are empty if the poem has none.
pub data Entry { refrain: Text, rhyme_ending: Text, poem: Text }

pub spec fn names_in(entries: [Entry]) -> [Text] { entries.map(entry => entry.poem) }

pub fn Entry.new(name: Str, poem: Stored, listed: Variants) -> Entry {
  claim result.poem == name

  Entry {
    refrain: listed.standard(words.shown(poem.usual_spelling() else "")),
    rhyme_ending: rhyme.written_ending(rhyme_words(poem)),
    poem: name,
  }
}

// The words before the refrain, or the couplets' last words if there's no refrain. First lines
// after the opening one are left out, since they're free to end in anything.
fn rhyme_words(poem: Stored) -> List<Text> {
  lines = poem.expanded_lines()
  pairs = couplets.find(lines.map(line => line[..]))
  if poem.shortened_count() == 0 { return pairs.map(couplet => couplet.second.last_word().key) }

  closing = pairs.filter_map(couplet => word_before_refrain(poem.lines[couplet.second.position]))

  // A hand-entered refrain needn't follow the couplets as they're paired here.
  if not rhyme.is_majority(closing.size, pairs.size) {
    return poem.lines.filter_map(word_before_refrain)
  }

  opening = word_before_refrain(poem.lines[pairs[0].first.position]) else return closing
  [opening] + closing
}

fn word_before_refrain(line: Line) -> Text? {
  :shortened(short) = line else return none
  words.keys(short.before).last()
}

// The code points of Urdu's letters aren't in the order of its alphabet.
const urdu_alphabet: List<Char> = "آابپتٹثجچحخدڈذرڑزژسشصضطظعغفقکگلمنںوؤہۂھءئیےۓ".char_list()

// The Urdu letter that's sorted in place of one from an Arabic keyboard.
table urdu_form(letter: Char) -> Char? {
  '\u{623}' or '\u{625}'              => 'ا'
  '\u{643}'                           => 'ک'
  '\u{629}' or '\u{647}' or '\u{6c3}' => 'ہ'
  '\u{649}' or '\u{64a}'              => 'ی'
  else                                => none
}

fn letters_of(text: Str) -> Text { words.keys(text).join("") }

// Letter by letter, since spacing and marks are optional. The text itself only breaks a tie.
fn sort_key(text: Str) -> (List<(Int, Int)>, Text) {
  places = rhyme.without_marks(letters_of(text)).chars.map(typed => {
    letter = urdu_form(typed) else typed
    (urdu_alphabet.find(letter) else urdu_alphabet.size, Int(letter))
  })

  (places, text)
}

// Refrains that differ only in their spacing are all listed in the form that most of them have. A
// tie goes to the one whose poem is first by name.
fn with_shared_headings(take entries: List<Entry>) -> List<Entry> {
  claim names_in(result) == names_in(old entries)

  var counts = Map<Text, Int>()
  for entry in entries.sorted_by(entry => entry.poem) { counts.increment(entry.refrain) }

  var headings = Map<Text, Text>()
  for form, count in counts {
    edit heading = headings.get_or_insert(letters_of(form), form)
    if count > counts[heading] { heading = form }
  }

  for edit entry in entries { entry.refrain = headings[letters_of(entry.refrain)] }

  entries
}

fn in_order(take entries: List<Entry>) -> List<Entry> {
  claim is_permutation(names_in(result), names_in(old entries))

  var rows = with_shared_headings(entries).map(entry => {
    order = (entry.refrain.is_empty(), sort_key(entry.refrain), sort_key(entry.rhyme_ending))
    (order, entry)
  })

  rows.sort_with((a, b) => a.0 < b.0)
  rows.map(row => row.1)
}

spec fn has_row(name: Str) -> Bool {
  any csv.Writer.write_row(_, cells) returned _ { cells is [_, _, poem] and poem == name }
}

pub fn to_csv(take entries: List<Entry>) -> Text {
  // Under the heading, there are as many rows as entries, and each poem is in one.
  claim csv.Writer.write_row.calls.size == 1 + old entries.size
  claim every name in names_in(old entries) { has_row(name) }

  var out = csv.Writer.for_people(',', line_ending: :lf)
  out.write_row(["refrain", "rhyme_ending", "poem"])
  rows = in_order(entries)
  for at, entry in rows {
    invariant every name in names_in(rows)[..at] { has_row(name) }

    out.write_row([entry.refrain, entry.rhyme_ending, entry.poem])
  }

  "\u{feff}{out.take_text()}"  // Without this mark, Excel garbles Urdu.
}
