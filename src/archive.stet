// The folder of stored poems. Every poem goes in through `Archive.add`.
import glue
import io
import ./old_archive { OldArchive }
import ./stored { Stored }

const extension = ".ghazal.json"

// Other runs wait for as long as this is open.
pub type Archive { folder: Path, lock: io.Lock }

pub table Refusal | message: LogLine {
  misread         | "the old reader doesn't give this text back, so it wasn't stored"
  name_taken      | "the archive has another text by this name. Rename this one, or use --replace"
}

pub fn Archive.open(take folder: Path) -> Archive {
  io.make_folders(folder)
  Archive { lock: io.lock("{folder}/"), folder }
}

// Saves `poem`, which is the stored form of `text`.
pub fn Archive.add(self, name: Str, text: Str, poem: Stored, may_replace: Bool) {
  // The very bytes that are saved have been through the old reader.
  claim before io.save(_, saved, _) {
    any OldArchive.expand(file) returned expanded { file.bytes == saved and expanded == text }
  }

  // A different text is only replaced on request.
  claim before io.save(_, _, _) {
    may_replace or Archive.holds_other_text(_, name, text) returned false
  }

  encoded = poem.encode()
  if not reads_as(encoded, text) { fail Refusal.misread }
  if not may_replace and @holds_other_text(name, text) { fail Refusal.name_taken }
  io.save(@path_of(name), encoded)
}

// A damaged file counts as another text, since someone may be able to repair it.
fn Archive.holds_other_text(self, name: Str, text: Str) -> Bool {
  file = io.read_text(@path_of(name)) catch io.Error { reason: :missing, .. } { return false }
  not reads_as(file, text)
}

fn reads_as(file: Str, text: Str) -> Bool {
  expanded = OldArchive.expand(file) catch glue.LibraryError(_) { return false }
  expanded == text
}

// The names of the stored poems, in order.
pub fn Archive.names(self) -> List<Text> {
  io.list_names(@folder).filter_map(file => copy file.strip_suffix(extension)).sorted()
}

pub fn Archive.load(self, name: Str) -> Stored { Stored.decode(io.read_text(@path_of(name))) }

pub fn Archive.save_index(self, contents: Str) { io.save("{@folder}/refrain-index.csv", contents) }

fn Archive.path_of(self, name: Str) -> Path {
  file_name = "{name}{extension}"
  "{@folder}/{file_name}"
}
