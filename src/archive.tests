import file_details
import system { FakeDisk }
import ./stored { Span }
import ./testing/edits { Place, Units, json_string, with_fields }

with Fs, Disk, FileInfo, FileControl = FakeDisk.new()

test "a poem isn't saved if the old reader gives another text" {
  folder = Archive.open("out")
  poem = Stored.new(["kia hai"], Map())
  expect folder.add("a", "kya hai", poem, may_replace: true) fails Refusal.misread
  expect io.list_names("out").is_empty()
}

test "poems are listed in the order of their names, and other files aren't" {
  folder = Archive.open("out")
  for file in ["a-2.ghazal.json", "a.ghazal.json", "a.ghazal.json.bak", "refrain-index.csv"] {
    io.save("out/{file}", "")
  }

  expect folder.names() == ["a", "a-2"]
}

test "a refrain is compared by its place in the text, however the file splits that into lines" {
  folder = Archive.open("out")
  file = OldArchive.store("hua hai/ada hai", ["hai"]).replace("/", `\n`)
  io.save("out/a.ghazal.json", file)

  shortened = each(0, 1)
  poem = Stored.new(["hua hai", "ada hai"], Map.of_pairs([(shortened, Span { start: 4, end: 7 })]))
  outcome = folder.add("a", "hua hai\nada hai", poem, may_replace: false)
  expect (outcome is :saved) == (shortened == 1)
}

test "a refrain isn't lost from a damaged file that the old reader still expands" {
  folder = Archive.open("out")
  file = OldArchive.store("hua hai", ["hai"]).replace(`"format": 1`, `"format": true`)
  expect readers.old_reader_gives(file, "hua hai")
  io.save("out/a.ghazal.json", file)

  poem = Stored.new(["hua hai"], Map())
  expect folder.add("a", "hua hai", poem, may_replace: false) fails Refusal.name_taken
  expect io.read_text("out/a.ghazal.json") == file
}

test "the index isn't written over a poem that its name is linked to" {
  folder = Archive.open("out")
  expect folder.add("a", "hua hai", Stored.new(["hua hai"], Map()), may_replace: false) is :saved
  file_details.make_symlink("a.ghazal.json", "out/refrain-index.csv")

  expect folder.save_index("rows") fails io.Error { reason: :denied, .. }
  expect readers.old_reader_gives(io.read_text("out/a.ghazal.json"), "hua hai")
}

// The claims compare paths as they're spelled, so they say nothing of links.
test "no save changes a poem that has another name, however the two are linked" {
  folder = Archive.open("out")
  expect folder.add("a", "hua hai", Stored.new(["hua hai"], Map()), may_replace: false) is :saved
  stored_file = io.read_text("out/a.ghazal.json")

  link: Path = "out/{each("b.ghazal.json", "refrain-index.csv")}"
  file_details.make_symlink("a.ghazal.json", "out/between")
  match each("direct", "indirect", "hard") {
    "direct" => file_details.make_symlink("a.ghazal.json", link)
    "indirect" => file_details.make_symlink("between", link)
    else => file_details.make_hard_link("out/a.ghazal.json", link)
  }

  _ = folder.add("b", "bezar", Stored.new(["bezar"], Map()), may_replace: true) catch io.Error(_) {}
  folder.save_index("rows") catch _ {}
  expect io.read_text("out/a.ghazal.json") == stored_file
}

// A JSON value. A string is made of escapes, so that it may have any UTF-16 at all.
type Value = string(Units) | number(Int) | fraction(u8) | boolean(Bool) | null | list

fn json_of(value: Value) -> Text {
  match value {
    :string(units) => json_string(units)
    :number(number) => "{number}"
    :fraction(whole) => "{whole}.0"
    :boolean(truth) => "{truth}"
    :null => "null"
    :list => "[]"
  }
}

test "an edited file is either read as the old reader has it, or refused and left" (value: Value) {
  folder = Archive.open("out")
  text = "bezar\nhua hai?"
  for replaced in ["1", `"hai"`, `"bezar"`, `"hua "`, "0", `"?"`] {
    file = OldArchive.store(text, ["hai"]).replace(replaced, json_of(value))
    io.save("out/a.ghazal.json", file)
    loaded: Stored? = some(folder.load("a")) catch _ { none }
    expanded: Text? = loaded.map(poem => OldArchive.expand(poem.encode()))
    if expanded is not none { expect expanded == OldArchive.expand(file) }

    poem = Stored.new(["bezar", "hua hai?"], Map())
    if expanded == text {
      expect folder.add("a", text, poem, may_replace: false) is :kept(:refrain(_))
    } else {
      expect folder.add("a", text, poem, may_replace: false) fails Refusal.name_taken
    }

    expect io.read_text("out/a.ghazal.json") == file
  }
}

test "a file with any added field is only saved over if it may be replaced" (
  place: Place,
  name: Units,
  value: Value,
  depth: u8,
) {
  folder = Archive.open("out")
  text = "hua hai\ndawa hai?"
  nested = "{`{"a": 0, "a": [`.repeat(depth)}{json_of(value)}{"]}".repeat(depth)}"
  stored_file = OldArchive.store(text, ["hai"])

  // What's found now may have all of the stored refrain, or none.
  poem = if each(true, false) { Stored.decode(stored_file) } else { Stored.new([text], Map()) }
  for key in [json_string(name)] + place.others.words().map(word => "\"{word}\"") {
    file = with_fields(stored_file, place, "{key}: {json_of(value)}, {key}: {nested}")
    io.save("out/a.ghazal.json", file)
    expect folder.add("a", text, poem, may_replace: false) is :kept(:added_fields)
    expect folder.add(
      "a",
      "bezar",
      Stored.new(["bezar"], Map()),
      may_replace: false,
    ) fails Refusal.name_taken
    expect io.read_text("out/a.ghazal.json") == file
    expect folder.load("a") == Stored.decode(stored_file)

    expect folder.add("a", text, poem, may_replace: true) is :saved
    expect io.read_text("out/a.ghazal.json") == poem.encode()
  }
}

test "a file that only writes the format's own fields another way can be stored again" {
  folder = Archive.open("out")
  text = `{"poet": "Mir"} hai`
  stored_file = OldArchive.store(text, ["hai"])
  (usual, other) = each(
    ("\n", "\r\n\t"),
    (`"format": 1`, `"format": 1.0`),
    (`"lines"`, `"\u006cines"`),
    (`"after"`, `"\u0061fter"`),
  )
  io.save("out/a.ghazal.json", stored_file.replace(usual, other))
  expect folder.add("a", text, Stored.decode(stored_file), may_replace: false) is :saved
}

test "a correction isn't replaced by its own text, whatever the disk fails to do" {
  folder = Archive.open("out")
  poem = Stored.new(["hua hai"], Map())
  file = fields.corrected_file(poem.encode(), poem)
  io.save("out/a.ghazal.json", file)
  simulate(() => {
    outcome = folder.add("a", "hua hai", poem, may_replace: true) catch _ { return }
    expect outcome is :kept_correction
  })

  expect io.read_text("out/a.ghazal.json") == file
}

const two_spellings = "hua kya hai\ndawa kya hai\nbezar\nmajra kia hai"

fn refresh_file(file: Str) -> Refreshed {
  folder = Archive.open("out")
  io.save("out/a.ghazal.json", file)
  folder.refresh("a", Variants.parse("kya = kia"))
}

test "a refresh stores a refrain that's new, longer or in more lines, and only once" {
  spellings: List<Text> = each([], ["hai"], ["kya hai"])
  earlier = OldArchive.store(two_spellings, spellings)
  expected = OldArchive.store(two_spellings, ["kya hai", "kia hai"]) + "\n"
  expect refresh_file(earlier) == :changed(Stored.decode(expected))
  expect io.read_text("out/a.ghazal.json") == expected
  expect refresh_file(expected) is :unchanged
}

test "a refresh leaves a file that shortens the same words, however it's written" {
  usual = OldArchive.store(two_spellings, ["kya hai", "kia hai"])
  file = each(
    usual,
    OldArchive.store(two_spellings, ["kia hai", "kya hai"]),
    usual.replace("\n", "\r\n\t"),
    usual.replace(`"kia hai"`, `" kia hai", "unused"`).replace("majra ", "majra"),
    usual.replace("\"bezar\",", "").replace("majra", `bezar\nmajra`),
    usual.replace("\n}", `, "poet": "Ghalib"}`),
  )
  expect OldArchive.expand(file) == two_spellings
  expect refresh_file(file) is :unchanged
  expect io.read_text("out/a.ghazal.json") == file
}

test "a refresh doesn't take the refrain out of one line to lengthen it in the others" {
  file = OldArchive.store("{two_spellings}\nzaban\nwo nahin hai", ["hai"])
  expect refresh_file(file) is :kept(:refrain(_))
  expect io.read_text("out/a.ghazal.json") == file
}

test "a refresh leaves a file with any added field" (place: Place, name: Units, value: Value) {
  stored_file = OldArchive.store("{two_spellings}?", ["kya hai", "hai"])
  file = with_fields(stored_file, place, "{json_string(name)}: {json_of(value)}")
  expect refresh_file(file) is :kept(:added_fields)
  expect io.read_text("out/a.ghazal.json") == file
}

test "a refresh leaves a correction, even one that it could lengthen" {
  spellings: List<Text> = each([], ["hai"])
  poem = Stored.decode(OldArchive.store(two_spellings, spellings))
  file = fields.corrected_file(poem.encode(), poem)
  expect refresh_file(file) is :unchanged
  expect io.read_text("out/a.ghazal.json") == file
}

test "a refresh isn't saved if the old reader gives another text for either file" {
  file = OldArchive.store(two_spellings, [])
  if each(true, false) { OldArchive.expand.answer_next(two_spellings) }
  OldArchive.expand.answer_next("another text")
  expect refresh_file(file) fails Refusal.misread
  expect io.read_text("out/a.ghazal.json") == file
}
