// The folder of stored poems. Every poem goes in through `Archive.add`, and is only changed by
// that, `Archive.correct` or `Archive.refresh`.
import io
import json
import ./comparison
import ./fields
import ./old_archive { OldArchive }
import ./readers { Damage }
import ./stored { Stored }
import ./variants { Variants }
import ./writer

const extension = ".ghazal.json"

// Other runs wait for as long as this is open.
pub type Archive { folder: Path, lock: io.Lock }

// Why a poem wasn't saved.
pub type Refusal = misread | name_taken | absent | damaged(Damage) | no_such_ending

pub Refusal is Shown {
  fn text(self) -> LogLine {
    match self {
      :misread => "the old reader doesn't give this text back, so it wasn't stored"
      :name_taken => "the archive has another text by this name. Rename this one, or use --replace"
      :absent => "the archive has no poem by this name"
      :damaged(damage) => "its file is damaged: {damage}"
      :no_such_ending => "no line ends in those words, as whole words with a word before them"
    }
  }
}

// What a stored file would lose if a poem were saved over it. `refrain` has the stored poem.
pub type Loss = added_fields | refrain(Stored)

// What `Archive.add` did. `kept` says why it left the stored file.
pub type Added = saved | kept(Loss) | kept_correction

pub fn Archive.open(take folder: Path) -> Archive {
  io.make_folders(folder)
  Archive.open_existing(folder)
}

pub fn Archive.open_existing(take folder: Path) -> Archive {
  Archive { lock: io.lock("{folder}/"), folder }
}

// Saves `poem`, which is the stored form of `text`, unless the stored file has more to keep.
pub fn Archive.add(self, name: Str, text: Str, poem: Stored, may_replace: Bool) -> Added {
  // The very bytes that are saved have been through the old reader.
  claim before io.save(_, saved, _) {
    any OldArchive.expand(file) returned expanded { file.bytes == saved and expanded == text }
  }

  // What's saved is this poem, once, under this name.
  claim io.save.calls.size <= 1
  claim before io.save(path, saved, _) {
    path == @path_of(name)
      and any Stored.encode(given) returned file { given == poem and file.bytes == saved }
  }

  // Unless it may be replaced, that file was missing, or had this text, no added field and no more
  // of a refrain.
  claim before io.save(path, _, _) {
    may_replace
      or was_missing(path)
      or any Stored.decode(file) returned earlier {
        was_read_as(path, file, text)
          and fields.has_added_fields(file) returned false
          and comparison.keeps_refrain(earlier, poem)
      }
  }

  // Even if it may be replaced, that file was read, and didn't have a correction of this text.
  claim before io.save(path, _, _) {
    was_missing(path)
      or (any io.read_text(from, _) failed io.Error { reason: :not_utf8, .. } { from == path })
      or any io.read_text(from, _) returned file {
        from == path and is_correction_of(file, text) returned false
      }
  }

  // The outcome is true, and a poem is only kept if some of its refrain or a field would go.
  claim if succeeds { (result is :saved) == (io.save returned _) }
  claim if succeeds and result is :kept(:refrain(earlier)) {
    not may_replace and any offset: Int {
      comparison.is_refrain_at(earlier, offset) and not comparison.is_refrain_at(poem, offset)
    }
  }

  claim if succeeds and result is :kept(:added_fields) {
    not may_replace and any fields.has_added_fields(file) returned true {
      was_read_as(@path_of(name), file, text)
    }
  }

  encoded = poem.encode()
  if not readers.old_reader_gives(encoded, text) { fail Refusal.misread }
  if @read_earlier(name, may_replace) is some(file) {
    if is_correction_of(file, text) { return :kept_correction }
    if not may_replace {
      // A damaged file counts as another text, since someone may be able to repair it.
      earlier = readers.read(file) catch Damage(_) { fail Refusal.name_taken }
      if earlier.text != text { fail Refusal.name_taken }
      found = loss_to(file, earlier.poem, poem) catch json.Error(_) { fail Refusal.name_taken }
      if found is some(loss) { return :kept(loss) }
    }
  }

  io.save(@path_of(name), encoded)
  :saved
}

// What saving `poem` would take from `file`, which holds `earlier`.
fn loss_to(file: Str, take earlier: Stored, poem: Stored) -> Loss? {
  if fields.has_added_fields(file) { return :added_fields }
  if comparison.loses_refrain_word(earlier, poem) { :refrain(earlier) } else { none }
}

spec fn was_missing(path: Path) -> Bool {
  any io.read_text(from, _) failed io.Error { reason: :missing, .. } { from == path }
}

spec fn was_read(path: Path, file: Str) -> Bool {
  any io.read_text(from, _) returned contents { from == path and contents == file }
}

// Whether `file` was read from `path`, and the old reader expanded it to `text`.
spec fn was_read_as(path: Path, file: Str, text: Str) -> Bool {
  was_read(path, file)
    and any OldArchive.expand(given) returned expanded { given == file and expanded == text }
}

// Returns the stored file, or none if the name is free. One that isn't text may be replaced, but
// not one that the disk fails to read, which could have a correction.
fn Archive.read_earlier(self, name: Str, may_replace: Bool) -> Text? {
  io.read_text(@path_of(name)) catch e {
    if e.reason is :missing or (may_replace and e.reason is :not_utf8) { return none }
    fail e
  }
}

// Either reader will do, so that a slip in a hand edit doesn't cost the user a correction.
fn is_correction_of(file: Str, text: Str) -> Bool {
  fields.is_corrected(file) and readers.either_gives(file, text)
}

// Sets a stored poem's refrain to `phrase`, or to none, and returns the poem as it's now stored.
pub fn Archive.correct(self, name: Str, phrase: List<Text>?, listed: Variants) -> Stored {
  // The old reader has given the same text for the file that's there, and for the very bytes that
  // are saved over it.
  claim before io.save(path, saved, _) {
    path == @path_of(name)
      and any OldArchive.expand(corrected) returned text {
        corrected.bytes == saved and any fields.corrected_file(file, _) returned made {
          made == corrected and was_read_as(path, file, text)
        }
      }
  }

  // What's saved is what the writer made of that text and this phrase.
  claim before fields.corrected_file(file, poem) {
    any writer.store_corrected(text, chosen, _) returned made {
      made == poem and chosen == phrase and was_read_as(@path_of(name), file, text)
    }
  }

  // A correction that's refused saves nothing, and one that's reported was saved.
  claim io.save.calls.size <= 1
  claim succeeds == (io.save returned _)

  file = io.read_text(@path_of(name)) catch io.Error { reason: :missing, .. } {
    fail Refusal.absent
  }

  text = readers.read(file).text catch Damage(damage) { fail Refusal.damaged(damage) }
  poem = writer.store_corrected(text, phrase, listed)
  if phrase is not none and poem.shortened_count() == 0 { fail Refusal.no_such_ending }
  corrected = fields.corrected_file(file, poem) catch json.Error(error) {
    fail Refusal.damaged(:own_reader(error))
  }

  if not readers.old_reader_gives(corrected, text) { fail Refusal.misread }
  io.save(@path_of(name), corrected)
  poem
}

// What `Archive.refresh` did. `kept` says why it left a file that would otherwise have changed.
pub type Refreshed = changed(Stored) | unchanged | kept(Loss)

// Finds an uncorrected poem's refrain afresh, and saves it unless the stored file has more to keep.
pub fn Archive.refresh(self, name: Str, listed: Variants) -> Refreshed {
  // The old reader has given the same text for the file that's there, and for the very bytes that
  // are saved over it.
  claim before io.save(path, saved, _) {
    path == @path_of(name) and any io.read_text(_, _) returned file {
      any OldArchive.expand(given) returned text {
        given.bytes == saved and was_read_as(path, file, text)
      }
    }
  }

  // What's saved is what the writer made of that text, with these variants.
  claim before io.save(path, saved, _) {
    any writer.store(text, used) returned poem {
      identical(used, listed)
        and (any Stored.encode(given) returned file { given == poem and file.bytes == saved })
        and any Stored.decode(file) returned _ { was_read_as(path, file, text) }
    }
  }

  // That file had no correction and no added field, and its refrain only grows. So a file that
  // already has what's found is never saved again.
  claim before io.save(path, saved, _) {
    any Stored.decode(file) returned earlier {
      was_read(path, file)
        and fields.is_corrected(file) returned false
        and fields.has_added_fields(file) returned false
        and any Stored.encode(poem) returned encoded {
          encoded.bytes == saved
            and comparison.keeps_refrain(earlier, poem)
            and comparison.has_more_refrain(poem, earlier)
        }
    }
  }

  // A poem is reported as changed just if it was saved.
  claim io.save.calls.size <= 1
  claim (succeeds and result is :changed(_)) == (io.save returned _)

  // One that's left has one of these reasons.
  claim if succeeds and result is not :changed(_) {
    any Stored.decode(file) returned earlier {
      was_read(@path_of(name), file)
        and (fields.is_corrected(file) returned true
          or fields.has_added_fields(file) returned true
          or any writer.store(_, _) returned poem {
            comparison.has_more_refrain(earlier, poem) or comparison.keeps_refrain(poem, earlier)
          })
    }
  }

  file = io.read_text(@path_of(name))
  earlier = readers.read_quickly(file)
  if fields.is_corrected(file) { return :unchanged }

  text = earlier.text()
  poem = writer.store(text, listed)
  if comparison.have_same_refrain(earlier, poem) { return :unchanged }
  if loss_to(file, earlier, poem) is some(loss) { return :kept(loss) }

  encoded = poem.encode()
  if not readers.old_reader_gives(file, text) or not readers.old_reader_gives(encoded, text) {
    fail Refusal.misread
  }

  io.save(@path_of(name), encoded)
  :changed(poem)
}

// The names of the stored poems, in order.
pub fn Archive.names(self) -> List<Text> {
  // Each poem's file gives one name, and no other file gives any.
  claim if succeeds {
    any io.list_names(listed) returned files {
      listed == @folder and every name: Text {
        result.count_of(name) == files.count(file => file == name + extension)
      }
    }
  }

  poem_names(io.list_names(@folder))
}

fn poem_names(files: [Text]) -> List<Text> {
  claim every name: Text {
    result.count_of(name) == files.count(file => file == name + extension)
  }

  var names = List<Text>()
  for at, file in files {
    invariant every name: Text {
      names.count_of(name) == files[..at].count(done => done == name + extension)
    }

    if file.strip_suffix(extension) is some(name) { names.push(name) }
  }

  names.sort()
  names
}

pub fn Archive.load(self, name: Str) -> Stored {
  readers.read_quickly(io.read_text(@path_of(name)))
}

// Returns none for a poem that has been corrected. It still fails if that one is damaged.
pub fn Archive.load_uncorrected(self, name: Str) -> Stored? {
  file = io.read_text(@path_of(name))
  poem = readers.read_quickly(file)
  if fields.is_corrected(file) { none } else { poem }
}

pub fn Archive.save_index(self, contents: Str) {
  // Nothing else can be saved here, around the checks in `add`.
  claim before io.save(path, saved, _) { path == @index_path() and saved == contents.bytes }

  io.save(@index_path(), contents)
}

fn Archive.index_path(self) -> Path { @path_of_file("refrain-index.csv") }

fn Archive.path_of(self, name: Str) -> Path { @path_of_file("{name}{extension}") }

// The name goes in as data, so that a save refuses a link, which might lead to another poem.
fn Archive.path_of_file(self, file_name: Str) -> Path { "{@folder}/{file_name}" }
