const text = "hua hai\nbezar"

// An edit to a stored file, and which readers still accept it.
table Edit       | usual: Str | edited: Str      | own_accepts: Bool | old_accepts: Bool {
  unchanged      | "\n"       | "\n"             | true              | true
  laid_out_again | "\n"       | "\r\n"           | true              | true
  fraction       | ": 0,"     | ": 0.0,"         | true              | false
  boolean        | ": 1,"     | ": true,"        | false             | true
  not_a_number   | "\n}"      | `, "year": NaN}` | false             | true
  cut_short      | "\n}"      | ""               | false             | false
}

test "a file is damaged just if a reader refuses it, however it's read" {
  change = each(Edit.all)
  file = OldArchive.store(text, ["hai"]).replace(change.usual, change.edited)
  if change.own_accepts and change.old_accepts {
    expect read(file) == Reading { poem: read_quickly(file), text }
  } else {
    expect read(file) fails Damage
    expect read_quickly(file) fails Damage
  }

  expect old_reader_gives(file, text) == change.old_accepts
  expect either_gives(file, text) == (change.own_accepts or change.old_accepts)
  expect not either_gives(file, "bezar")
}

test "a quick reading doesn't ask Python about a file that's just as a writer made it" {
  file = OldArchive.store(text, ["hai"]) + each("", "\n")
  expect read_quickly(file).text() == text
  expect OldArchive.expand never called
}
