import ./testing/brackets { from_brackets }

fn loses(earlier: Str, later: Str) -> Bool {
  loses_refrain_word(from_brackets(earlier), from_brackets(later))
}

test loses {
  "dawa [kya hai]", "dawa kya [hai]"       => true
  "dawa [kya,hai]", "dawa kya,[hai]"       => true
  "dawa [hai hai]", "dawa hai [hai]"       => true
  "dawa [kya hai]", "dawa k[ya hai]"       => true
  "dawa kya [hai]", "dawa [kya hai]"       => false
  "dawa [ “kya hai”]", "dawa  “[kya hai]”" => false
  "दवा [क्या है। (१)]", "दवा [क्या है]। (१)"   => false
}

fn are_same(one: Str, other: Str) -> Bool {
  have_same_refrain(from_brackets(one), from_brackets(other))
}

test are_same {
  "dawa [kya hai]", "dawa [kya hai]"       => true
  "dawa [ “kya hai”]", "dawa  “[kya hai]”" => true
  "dawa [hai] (1)", "dawa [hai (1)]"       => true
  "dawa [kya hai]", "dawa kya [hai]"       => false
  "dawa kya [hai]", "dawa [kya hai]"       => false
  "dawa [hai] hai", "dawa hai [hai]"       => false
}
