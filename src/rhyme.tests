import unicode

test "optional marks aren't letters" {
  expect last_letter("دلِ") == ['ل'] and last_letter("میرؔ") == ['ر'] and last_letter("दवा") == ['ा']
}

test "tanwin, shadda and jazm are optional marks too" {
  mark = each("\u{64b}", "\u{64c}", "\u{64d}", "\u{64e}", "\u{64f}", "\u{651}", "\u{652}")
  expect last_letter("حد{mark}") == ['د'] and without_marks("ح{mark}د") == "حد"
}

// The claims take the list of marks as given, so it's compared with Unicode's.
test "every Arabic mark is optional but madda and hamza, and nothing else is" {
  for code in 0x600..=0x6ff {
    char = Char.of(u32(code)) else panic("it's in the Arabic block")
    is_optional = unicode.category(char) is :nonspacing_mark and code is not 0x653..=0x655 | 0x65f
    is_attached = code is 0x653..=0x655 | 0x65f
    expected: Letter = if is_optional { ['د'] } else if is_attached { ['د', char] } else { [char] }
    expect last_letter("د{char}") == expected
  }
}

test "in Devanagari, only a nukta, halant or accent joins a letter, and ten vowels have signs" {
  for code in 0x900..=0x97f {
    char = Char.of(u32(code)) else panic("it's in the Devanagari block")
    is_attached = code is 0x93c | 0x94d | 0x951..=0x954
    sign = "आइईउऊऋएऐओऔ".char_list().find(char).map(at => "ािीुूृेैोौ".char_list()[at])
    expected: Letter = if is_attached { ['ज', char] } else { [sign else char] }
    expect last_letter("राज{char}") == expected
  }
}

test "every Roman accent is part of its letter" {
  for code in 0x300..=0x36f {
    accent = Char.of(u32(code)) else panic("it's a combining mark")
    expect last_letter("ghalat{accent}") == ['t', accent]
  }
}

test "another Indic script's nukta is part of its letter, and its vowel sign isn't" {
  expect last_letter("ਰਾਜ\u{a3c}") == ['ਜ', '\u{a3c}'] and last_letter("ਮੇਰੇ") == ['\u{a47}']
}

test "a letter is shared only by more than half of the lines" {
  expect shared_letter(["hua", "dil", "dawa"], 3) == ['a']
  expect shared_letter(["hua", "dil", "dawa"], 4) is none
  expect shared_letter(["hua", "dil", "dawa", "manzil"], 4) is none
  expect shared_letter(["hua"], 1) is none and shared_letter([], 0) is none
}

test "the written ending is all that the rhyming words share" {
  expect written_ending(["habab", "sarab", "gulab"]) == "ab"
  expect written_ending(["sarab", "kharab", "gulab"]) == "ab"
  expect written_ending(["dil", "habab", "sarab"]) == "ab"
  expect written_ending(["دِل", "منزِل", "محفل"]) == "ل"
  expect written_ending(["wafa", "bewafa"]) == "wafa"
  expect written_ending(["high", "sky", "lie"]) == "" and written_ending([]) == ""
}

test "a written ending never starts inside a letter" {
  expect written_ending(["सज़ा", "वफ़ा"]) == "ा" and written_ending(["सज़ा", "मजा"]) == "ा"
  expect written_ending(["दर्द", "शब्द"]) == "द" and written_ending(["दर्द", "सर्द"]) == "र्द"
  expect written_ending(["राज़", "साफ़"]) == "" and written_ending(["राज़", "आज"]) == ""
}

test "a written ending has a vowel's sign just where the words write it both ways" {
  expect written_ending(["हुआ", "दवा", "दुआ"]) == "ा" and written_ending(["हुआ", "दुआ"]) == "\u{0941}आ"
  expect written_ending(["आए", "जाए"]) == "ाए" and written_ending(["आईं", "गईं", "थीं"]) == "ीं"
}
