import unicode

test "optional marks aren't letters" {
  expect last_letter("دلِ") == 'ل' and last_letter("میرؔ") == 'ر' and last_letter("दवा") == 'ा'
}

test "tanwin, shadda and jazm are optional marks too" {
  mark = each("\u{64b}", "\u{64c}", "\u{64d}", "\u{64e}", "\u{64f}", "\u{651}", "\u{652}")
  expect last_letter("حد{mark}") == 'د' and without_marks("ح{mark}د") == "حد"
}

// The claims take the list of marks as given, so it's compared with Unicode's.
test "every Arabic mark is optional but madda and hamza, and nothing else is" {
  for code in 0x600..=0x6ff {
    char = Char.of(u32(code)) else panic("it's in the Arabic block")
    is_optional = unicode.category(char) is :nonspacing_mark and code is not 0x653..=0x655 | 0x65f
    expect last_letter("د{char}") == if is_optional { 'د' } else { char }
  }
}

test "a letter is shared only by more than half of the lines" {
  expect shared_letter(["hua", "dil", "dawa"], 3) == 'a'
  expect shared_letter(["hua", "dil", "dawa"], 4) is none
  expect shared_letter(["hua", "dil", "dawa", "manzil"], 4) is none
  expect shared_letter(["hua"], 1) is none and shared_letter([], 0) is none
}

test "the written ending is all that the rhyming words share" {
  expect written_ending(["habab", "sarab", "gulab"]) == "ab"
  expect written_ending(["sarab", "kharab", "gulab"]) == "ab"
  expect written_ending(["dil", "habab", "sarab"]) == "ab"
  expect written_ending(["دِل", "منزِل", "محفل"]) == "ل"
  expect written_ending(["wafa", "bewafa"]) == "wafa"
  expect written_ending(["high", "sky", "lie"]) == "" and written_ending([]) == ""
}
