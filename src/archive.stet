// The folder of stored poems. Every poem goes in through `Archive.add`.
import glue
import io
import ./comparison { loses_refrain_word }
import ./old_archive { OldArchive }
import ./stored { Stored }

const extension = ".ghazal.json"

// Other runs wait for as long as this is open.
pub type Archive { folder: Path, lock: io.Lock }

pub table Refusal | message: LogLine {
  misread         | "the old reader doesn't give this text back, so it wasn't stored"
  name_taken      | "the archive has another text by this name. Rename this one, or use --replace"
}

// `kept` has the poem that was there already.
pub type Outcome = saved | kept(Stored)

pub fn Archive.open(take folder: Path) -> Archive {
  io.make_folders(folder)
  Archive { lock: io.lock("{folder}/"), folder }
}

// Saves `poem`, which is the stored form of `text`, unless a stored refrain has to be kept.
pub fn Archive.add(self, name: Str, text: Str, poem: Stored, may_replace: Bool) -> Outcome {
  // The very bytes that are saved have been through the old reader.
  claim before io.save(_, saved, _) {
    any OldArchive.expand(file) returned expanded { file.bytes == saved and expanded == text }
  }

  // A different text is only replaced on request, and only then can a word leave a refrain.
  claim before io.save(_, _, _) {
    may_replace
      or any Archive.load_same_text(_, its_name, its_text) returned found {
        its_name == name
          and its_text == text
          and if found is some(earlier) { not loses_refrain_word(earlier, poem) }
      }
  }

  encoded = poem.encode()
  if not reads_as(encoded, text) { fail Refusal.misread }
  if not may_replace and @load_same_text(name, text) is some(earlier) {
    if loses_refrain_word(earlier, poem) { return :kept(earlier) }
  }

  io.save(@path_of(name), encoded)
  :saved
}

// Returns none if the name is free, and fails if it has another text. A damaged file counts as
// another text, since someone may be able to repair it.
fn Archive.load_same_text(self, name: Str, text: Str) -> Stored? {
  file = io.read_text(@path_of(name)) catch io.Error { reason: :missing, .. } { return none }
  if not reads_as(file, text) { fail Refusal.name_taken }
  Stored.decode(file) catch _ { fail Refusal.name_taken }
}

fn reads_as(file: Str, text: Str) -> Bool {
  expanded = OldArchive.expand(file) catch glue.LibraryError(_) { return false }
  expanded == text
}

// The names of the stored poems, in order.
pub fn Archive.names(self) -> List<Text> {
  io.list_names(@folder).filter_map(file => copy file.strip_suffix(extension)).sorted()
}

pub fn Archive.load(self, name: Str) -> Stored { Stored.decode(io.read_text(@path_of(name))) }

pub fn Archive.save_index(self, contents: Str) { io.save("{@folder}/refrain-index.csv", contents) }

fn Archive.path_of(self, name: Str) -> Path {
  file_name = "{name}{extension}"
  "{@folder}/{file_name}"
}
