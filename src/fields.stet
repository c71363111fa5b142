// What a stored file may have besides its poem: the user's own fields, and a correction's mark.
import json
import ./stored { Stored }

const top_names: List<Text> = ["format", "refrain", "lines"]
const line_names: List<Text> = ["before", "spelling", "after"]
const mark_name = "corrected"

// Why a correction can't keep an added field. Lines are those of the text, numbered from 1.
pub type Unkept =
  | named_like_mark
  | line_in_full(field: Text, line_number: Int)
  | several_lines(field: Text, line_number: Int)

pub Unkept is Shown {
  fn text(self) -> LogLine {
    match self {
      :named_like_mark =>
        "the added field \"corrected\" can't be kept, since the mark needs its name"
      :line_in_full(field, number) =>
        "the added field {field} can't be kept, since line {number} would be in full"
      :several_lines(field, number) =>
        "the added field {field} can't be kept, since it's for several lines, from line {number}"
    }
  }
}

fn parse(file: [u8]) -> json.Doc {
  json.parse_with(file, json.Options { allow_duplicates: true, keep_deeper_raw: true })
}

fn members_of(node: json.Node) -> List<json.Member> {
  if node.value() is :object(members) { members.list() } else { [] }
}

fn is_mark(field: json.Member) -> Bool { field.name == mark_name and field.value.as_bool() == true }

// The mark is also seen in a file that's nearly JSON, such as one with a NaN in an added field.
pub fn is_corrected(file: Str) -> Bool {
  doc = parse(json.make_strict(file, :null)) catch json.Error(_) { return false }
  members_of(doc.root()).any(field => is_mark(field))
}

// Whether a stored file has a field that the format doesn't name, which `decode` skips. The strict
// decoders can't tell, since they also refuse a file for other things, such as `"format": 1.0`.
pub fn has_added_fields(file: Str) -> Bool {
  doc = parse(file)
  members_of(doc.root()).any(field => not top_names.has(field.name) and not is_mark(field))
    or doc.at("lines").items().any(line => {
      members_of(line).any(field => not line_names.has(field.name))
    })
}

// Returns what `file` becomes when it's corrected to `poem`, which has the same text.
pub fn corrected_file(file: Str, poem: Stored) -> Text {
  fresh = fields_of(poem.encode())
  var written: List<Text> = ["\"{mark_name}\": true"]
  for field in fields_of(file) {
    if field.name == mark_name {
      if field.value != "true" { fail Unkept.named_like_mark }
    } else if field.name == "lines" {
      lines = corrected_lines(Stored.decode(file), items_of(field.value), poem, fresh)
      written.push("\"lines\": [{indented(lines, 1)}]")
    } else {
      written.push(updated(field, fresh).written)
    }
  }

  "\{{indented(written, 0)}}\n"
}

// The JSON of each line of `poem`, with the fields that were added to that line of `earlier`.
fn corrected_lines(earlier: Stored, items: [Text], poem: Stored, fresh: [Field]) -> List<Text> {
  var lines = items_of(named("lines", fresh)?.value else panic("a poem has lines"))
  positions = earlier.positions_in_text()
  for at, text in earlier.expanded_lines() {
    if earlier.lines[at] is :full(_) { continue }
    fields = fields_of(items[at])
    added = fields.first_where(field => not line_names.has(field.name)) else continue

    position = positions[at]
    if text.has('\n') { fail Unkept.several_lines(added.name, position + 1) }
    if poem.lines[position] is :full(_) { fail Unkept.line_in_full(added.name, position + 1) }

    own = fields_of(lines[position])
    lines[position] = "\{{indented(fields.map(field => updated(field, own).written), 2)}}"
  }

  lines
}

// A member of a JSON object. `written` has its name and value just as the file does, since reading
// them and writing them again could round a number, or replace half of a surrogate pair.
data Field { name: Text, value: Text, written: Text }

fn fields_of(object: Str) -> List<Field> {
  var parts = json.Parts.of(object), fields = List<Field>(), start = 0
  while parts.next_member() is some((name, value)) {
    end = object.size - parts.bytes_left()
    fields.push(Field { name, value, written: object[start..end].trim_chars(around_field) })
    start = end
  }

  fields
}

const around_field = ascii_set("\{, \t\r\n")

fn items_of(list: Str) -> List<Text> {
  var parts = json.Parts.of(list), items = List<Text>()
  while parts.next_item() is some(item) { items.push(item) }
  items
}

fn named(name: Str, fields: [Field]) -> Field? { fields.first_where(field => field.name == name) }

// The format's own fields get their fresh values, and an added one stays as it is.
fn updated(field: Field, fresh: [Field]) -> Field { named(field.name, fresh) else field }

// Lays out the inside of an object or a list as the writers do, `depth` levels down.
fn indented(parts: [Text], depth: Size) -> Text {
  margin = "\n{"  ".repeat(depth)}"
  "{margin}  {parts.join(",{margin}  ")}{margin}"
}
