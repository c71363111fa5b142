fn written(line: Str) -> List<Text> {
  split(line).map(word => copy line[word.span.start..word.span.end])
}

test "any kind of space ends a word" {
  expect written(" dawa \t kya\u{a0}hai\r") == ["dawa", "kya", "hai"]
  expect written("").is_empty()
}

test "punctuation and verse numbers aren't words" {
  expect written("دوا،کیا ہے؟ (۱۲)") == ["دوا", "کیا", "ہے"]
  expect written("\u{feff}'Ghalib' “kya hai.”\u{200f}") == ["Ghalib", "kya", "hai"]
  expect written("* * * ـــ").is_empty()
}

test "a verse number is no part of the last word, however it's written" (number: u16) {
  digits = each("0123456789", "۰۱۲۳۴۵۶۷۸۹", "٠١٢٣٤٥٦٧٨٩", "०१२३४५६७८९", "⁰¹²³⁴⁵⁶⁷⁸⁹").char_list()
  numeral = "{number}".bytes.map(digit => "{digits[digit - '0']}").join("")
  for form in [" N", " (N)", "(N)", "[N]", ".N", "-N-", "۔N", "॥N॥", "”(N.N)", "\u{200f}(N)\r"] {
    expect written("kya hai{form.replace("N", numeral)}") == ["kya", "hai"]
  }
}

test "a digit that's part of a word stays in it, but a raised one doesn't" {
  word = each("ma3ni", "2jhe", "bar2", "sham-3-e", "1.hasti")
  expect written("{word}(1)") == [word] and written("{word}²") == [word]
}

test "a word isn't cut at a mark inside it, or before a vowel sign" {
  word = each("dard-e-dil", "sham'a", "ga.e", "جائے\u{200c}گا", "دلِ", "क्या")
  expect written(word) == [word]
}

test "a key ignores spacing and encoding, but not spelling" {
  expect keys("be-wafa جائے\u{200c}گا کیـــا ا\u{653}خر") == ["bewafa", "جائےگا", "کیا", "آخر"]
  expect keys("Kyā دلِ") == ["Kyā", "دلِ"]
}

// The claims take the list of separators as given, so each is tried here.
test "sentence punctuation ends a word even with no space after it" {
  mark = each(",", ";", ":", "!", "?", "…", "—", "،", "؛", "؟", "۔", "।", "॥")
  expect written("dawa{mark}kya") == ["dawa", "kya"]
}

test "no kind of hyphen or invisible character ends a word, or counts in its key" {
  joiner = each("-", "\u{2010}", "\u{2011}", "\u{ad}", "\u{200b}", "\u{200d}", "\u{640}")
  expect keys("be{joiner}wafa") == ["bewafa"]
}
