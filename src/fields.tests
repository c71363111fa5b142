import ./old_archive { OldArchive }
import ./testing/edits { Place, Units, json_string, with_fields, with_mark }

const text = "hua kya hai\nbezar\nwo nahin hai?"

// The old writer's file, with a line feed at its end as this program's have.
fn by_hand(spelling: Str) -> Text {
  OldArchive.store(text, if spelling == "" { [] } else { [spelling] }) + "\n"
}

fn corrected_to(file: Str, spelling: Str) -> Text {
  corrected_file(file, Stored.decode(by_hand(spelling)))
}

test "a corrected file is the usual one with the mark, however often it's corrected" {
  spelling = each("", "hai", "kya hai")
  once = corrected_to(by_hand("hai").replace("\n", each("\n", "", "\r\n\t")), spelling)
  expect once == with_mark(by_hand(spelling))
  expect corrected_to(once, spelling) == once
  expect is_corrected(once) and not has_added_fields(once)
}

test "the mark is the same pair wherever it is at the top, and however it's spaced or escaped" {
  file = by_hand("hai").replace("\n}", each(`,"corrected":true}`, `, "\u0063orrected" : true }`))
  expect is_corrected(file) and not has_added_fields(file)
  expect corrected_to(file, "hai") == with_mark(by_hand("hai"))
}

test "the mark's name with another value is an added field, which can't be kept" {
  value = each("false", "1", `"true"`, "null", "[true]")
  file = by_hand("hai").replace("\n}", ", \"corrected\": {value}}")
  expect not is_corrected(file) and has_added_fields(file)
  expect corrected_to(each(file, with_mark(file)), "hai") fails Unkept.named_like_mark
}

test "the mark's pair is an added field anywhere but at the top" {
  (usual, added) = each(
    (`"spelling"`, `"corrected": true, "spelling"`),
    (`"format"`, `"x": {"corrected": true}, "format"`),
  )
  file = by_hand("hai").replace(usual, added)
  expect not is_corrected(file) and has_added_fields(file)
}

// Values that a reader and a writer between them might change.
table Value | text: Str {
  string    | `"Mir \u0645 \/ \"}, {"`
  half_pair | `"\ud83d"`
  large     | "123456789012345678901234567890"
  fraction  | "1.10E+400"
  repeated  | `{ "a": {}, "a" :[ ] }`
  boolean   | "true"
  null      | "null"
}

// A field's name is any string at all, or one of those that don't belong in its place.
type Name = string(Units) | misplaced(u8)

fn json_name(name: Name, place: Place) -> Text {
  others = place.others.words().list()
  match name {
    :string(units) => json_string(units)
    :misplaced(choice) => "\"{others[Int(choice) % others.size]}\""
  }
}

test "added fields stay where they were, as they're written" (
  added: List<(Place, Name, Value, u8)>,
) {
  // The last line starts in full, unless it has to hold a field.
  var spellings: List<Text> = ["kya hai"]
  if added.any(field => field.0 is :last_line) { spellings.push("nahin hai") }

  var earlier = OldArchive.store(text, spellings), expected = by_hand("hai")
  for (place, name, value, depth) in added {
    field = "{json_name(name, place)} :{"[".repeat(depth)}{value.text}{"]".repeat(depth)}"
    earlier = with_fields(earlier, place, field)
    expected = with_fields(expected, place, field)
  }

  expect corrected_to(earlier, "hai") == with_mark(expected)
  expect has_added_fields(with_mark(expected)) == not added.is_empty()
}

test "a field at the end of its object stays there" {
  (usual, added) = each(("\n}", ",\n  \"poet\": \{}\n}"), (`"?"`, "\"?\",\n      \"note\": 1"))
  expect corrected_to(by_hand("nahin hai").replace(usual, added), "hai")
    == with_mark(by_hand("hai").replace(usual, added))
}

test "a field can't be kept in a line that would be in full" {
  file = by_hand("hai").replace(`"?"`, `"?", "note": null`)
  expect corrected_to(file, each("", "kya hai")) fails Unkept.line_in_full("note", 3)
}

test "a field stays with its line of the text, however the file splits that" {
  noted = `{"before": "wo nahin ", "spelling": 0, "after": "?", "note": 1}`
  file = `{"format": 1, "refrain": ["hai"], "lines": ["hua kya hai\nbezar", NOTED]}`
  expect corrected_to(file.replace("NOTED", noted), "hai")
    == with_mark(by_hand("hai").replace(`"?"`, "\"?\",\n      \"note\": 1"))

  joined = file.replace(`\nbezar`, "").replace("NOTED", noted.replace("wo", `bezar\nwo`))
  expect corrected_to(joined, "hai") fails Unkept.several_lines("note", 2)
}
