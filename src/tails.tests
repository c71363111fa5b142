// " / " is a line break.
fn common_in(poem: Str, list: Str = "") -> List<Text> {
  lines = poem.split_text(" / ").list()
  common(couplets.find(lines), Variants.parse(list)).map(tail => tail.join(" "))
}

test "each tail that most couplets end in is listed once, as it's met" {
  expect common_in("hua kya hai / dawa kya hai / a / majra kya hai / b / wo hai")
    == ["hai", "kya hai"]
  expect common_in("hua kia hai / dawa kya hai / a / majra kya hai", "kya = kia")
    == ["hai", "kya hai", "kia hai"]
}

test "a whole line isn't a tail, and a lone couplet has none" {
  expect common_in("a / kya hai / b / kya hai") == ["hai"]
  expect common_in(each("", "hua hai / dawa hai")).is_empty()
}

test "a tail is listed even if no shorter one is common" {
  expect common_in("one / hua a b / two / dawa c d", "a b = c d") == ["a b", "c d"]
}
