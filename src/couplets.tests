fn pairs(text: Str) -> List<Text> {
  find(text.split('\n').list()).map(couplet => "{couplet.first.letters}/{couplet.second.letters}")
}

test "couplets may or may not have a gap between them" {
  gap = each("", "\n", " \r\n\n", "* * *\n", "2.\n")
  expect pairs("a\nb\n{gap}c\nd e") == ["a/b", "c/de"]
}

test "a double-spaced poem has couplets" { expect pairs("a\n\nb\n\nc\n\nd\n") == ["a/b", "c/d"] }

test "a double-spaced poem is paired so that its couplets end alike, or else after a title" {
  expect pairs("ax\n\nbx\n\nc\n\ndx\n\npoet") == ["ax/bx", "c/dx"]
  expect pairs("title\n\nax\n\nbx\n\nc\n\ndx\n\npoet") == ["ax/bx", "c/dx"]
  expect pairs("title\n\na\n\nb\n\nc\n\nd") == ["a/b", "c/d"]
}

test "first lines that mostly end alike don't make a title of an untitled poem's first line" {
  poem = "a bx cy dx ey fx gy h iy j k l".replace(" ", "\n\n")
  expect pairs(poem) == ["a/bx", "cy/dx", "ey/fx", "gy/h", "iy/j", "k/l"]
}

test "a title, half a couplet and a signature belong to no couplet" {
  expect pairs("title\n\na\nb\n\nhalf\n\nc\nd\npoet\n") == ["a/b", "c/d"]
}

test "a poem isn't double-spaced if any two of its lines are together" {
  expect pairs("title\n\npoet\n\na\nb\n\nplace\n\nyear") == ["a/b"]
}

test "fewer than two lines make no couplet" { expect pairs(each("", "\n\n", "a")).is_empty() }

test "a verse knows its line, and where its words start" {
  verse = find(["", "a", "kya  hai"])[0].second
  expect verse.position == 2
  expect [0, 1, 3, 6].map(offset => verse.word_starting_at(offset)) == [0, none, 1, none]
}
