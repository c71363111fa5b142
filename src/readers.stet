// Decides whether a stored file is damaged, which it is unless both its readers accept it: this
// program's, and the old Python one. Each accepts a few things that the other doesn't, such as a
// byte-order mark in one case and `"format": true` in the other.
import glue
import json
import ./old_archive { OldArchive }
import ./stored { Stored }

// The reader that refused a file. If both would, it's the one that was asked first.
pub type Damage = own_reader(json.Error) | old_reader

pub Damage is Shown {
  fn text(self) -> LogLine {
    match self {
      :own_reader(error) => "{error}"
      :old_reader => "the old reader can't expand it"
    }
  }
}

// A file's poem as this program reads it, and its text as the old reader gives it.
pub data Reading { poem: Stored, text: Text }

pub fn read(file: Str) -> Reading {
  text = expand(file)
  Reading { poem: decode(file), text }
}

// Refuses the same files as `read`, for a run that goes through the whole archive. Python is slow,
// so it's asked last, and not at all about a file that's just as the writers make it.
pub fn read_quickly(file: Str) -> Stored {
  poem = decode(file)
  if file.trim_suffix("\n") != poem.encode().trim_suffix("\n") { _ = expand(file) }
  poem
}

pub fn old_reader_gives(file: Str, text: Str) -> Bool {
  (expand(file) == text) catch _ { false }
}

// This may be true of a damaged file.
pub fn either_gives(file: Str, text: Str) -> Bool {
  ((decode(file).text() == text) catch _ { false }) or old_reader_gives(file, text)
}

fn decode(file: Str) -> Stored {
  Stored.decode(file) catch json.Error(error) { fail Damage.own_reader(error) }
}

fn expand(file: Str) -> Text {
  OldArchive.expand(file) catch glue.LibraryError(_) { fail Damage.old_reader }
}
