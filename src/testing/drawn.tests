// Drawn poems, for the tests that compare a stored refrain with the one that's found now.
import ../stored { Stored }

// What follows the first letters of a line's rhyme word.
pub table Ending | text: Str {
  usual          | "a kya hai"
  spaced         | "a  kya hai?\r"
  variant        | "a kia hai"
  no_rhyme       | "il kya hai"
  last_word      | "ar hai"
  other          | "ar"
}

pub type Endings = List<Ending> where it.size <= 6

// Returns a poem whose first lines have these endings, and some spellings of a refrain that the old
// writer accepts for it. The test runs again for each choice of those.
pub fn drawn_poem(endings: Endings) -> (Text, List<Text>) {
  lines = endings + [:usual, :usual, :usual]
  text = List.filled_by(lines.size, at => "wo {"b".repeat(at + 1)}{lines[at].text}").join("\n")
  entered = each("", "hai", "kya hai", "kya hai,kia hai", " kya hai,kya hai")
  spellings = entered.split(',').filter(typed => typed != "" and text.contains(" {typed}"))
  (text, spellings.map(typed => copy typed))
}

// Each word that a file has as refrain, by its line and its place in that line.
pub fn refrain_places(file: Str) -> Set<(Int, Int)> {
  poem = Stored.decode(file)
  var places = Set<(Int, Int)>()
  for at, line in poem.lines {
    :shortened(short) = line else continue
    for word in 0..poem.refrain[short.spelling].words().count() {
      places.add((at, short.before.words().count() + word))
    }
  }

  places
}
