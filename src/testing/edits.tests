// Edits to a stored file, such as a person might make by hand.

// The file with a correction's mark, laid out as a correction has it.
pub fn with_mark(file: Str) -> Text { "\{\n  \"corrected\": true,{file[1..]}" }

// Where a field can be added: just before the first `at`, which is indented by `margin`. `others`
// are names that only belong elsewhere. `last_line` needs a shortened line that ends in "?".
pub table Place | at: Str        | margin: Str | others: Str {
  top           | `"format": `   | "  "        | "before spelling after"
  below_list    | `"lines": `    | "  "        | "Lines line Corrected"
  first_line    | `"before": `   | "      "    | "format refrain lines corrected"
  after_cut     | `"spelling": ` | "      "    | "lines"
  last_line     | `"after": "?"` | "      "    | "full shortened"
}

// `fields` is some JSON, with no comma after it.
pub fn with_fields(file: Str, place: Place, fields: Str) -> Text {
  at = file.find_bytes(place.at) else panic("the file has that place")
  "{file[..at]}{fields},\n{place.margin}{file[at..]}"
}

// UTF-16 code units, as their high and low bytes. They needn't make valid text.
pub type Units = List<(u8, u8)>

pub fn json_string(units: Units) -> Text {
  escapes = units.map(((high, low)) => "\\u{high.hex(2)}{low.hex(2)}")
  "\"{escapes.join("")}\""
}
