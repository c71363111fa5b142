import ./stored { Span }

// Stores a line with the refrain that's in brackets.
fn from_marked(line: Str) -> Stored {
  span = Span { start: line.find_or_end('['), end: line.find_or_end(']') - 1 }
  Stored.new([line.replace("[", "").replace("]", "")], Map.of_pairs([(0, span)]))
}

fn loses(earlier: Str, later: Str) -> Bool {
  loses_refrain_word(from_marked(earlier), from_marked(later))
}

test loses {
  "dawa [kya hai]", "dawa kya [hai]"       => true
  "dawa [kya,hai]", "dawa kya,[hai]"       => true
  "dawa [hai hai]", "dawa hai [hai]"       => true
  "dawa [kya hai]", "dawa k[ya hai]"       => true
  "dawa kya [hai]", "dawa [kya hai]"       => false
  "dawa [ “kya hai”]", "dawa  “[kya hai]”" => false
  "दवा [क्या है। (१)]", "दवा [क्या है]। (१)"   => false
}

fn are_same(one: Str, other: Str) -> Bool {
  have_same_refrain(from_marked(one), from_marked(other))
}

test are_same {
  "dawa [kya hai]", "dawa [kya hai]"       => true
  "dawa [ “kya hai”]", "dawa  “[kya hai]”" => true
  "dawa [hai] (1)", "dawa [hai (1)]"       => true
  "dawa [kya hai]", "dawa kya [hai]"       => false
  "dawa kya [hai]", "dawa [kya hai]"       => false
  "dawa [hai] hai", "dawa hai [hai]"       => false
}
