// ghazal [--variants FILE] [--replace] ARCHIVE [POEM...]
// ghazal [--variants FILE] ARCHIVE --review
// ghazal [--variants FILE] ARCHIVE --correct NAME (--refrain WORDS | --no-refrain)
// ghazal [--variants FILE] ARCHIVE --refresh
import cli
import io
import printf
import ./archive { Archive }
import ./index
import ./review
import ./stored { Stored }
import ./variants { Variants }
import ./words
import ./writer

// Nothing is saved but the index, and poems that have passed the checks in `Archive.add`,
// `Archive.correct` or `Archive.refresh`. No file is removed or renamed.
claim never uses files except [files.read, io.make_folders, io.lock, io.save]
claim never uses io.save except [Archive.add, Archive.correct, Archive.refresh, Archive.save_index]

// Each poem is what the writer made of a file on the command line, and goes under that file's name,
// which no other file there has. It may only replace another if --replace was passed.
claim before Archive.add(_, name, text, poem, may_replace) {
  any cli.read<Options>(_, _, _, _, _) returned options {
    may_replace == options.may_replace
      and have_own_names(options.poems)
      and (any file in options.poems {
        name == name_of(file) and any io.read_text(path, _) returned contents {
          path == file.path() and contents == text
        }
      })
      and any writer.store(given, _) returned made { given == text and made == poem }
  }
}

// Only the poem that's named on the command line is corrected, and to the words that are given
// there.
claim before Archive.correct(_, name, phrase, _) {
  any cli.read<Options>(_, _, _, _, _) returned options {
    options.correct == name and phrase == options.phrase()
  }
}

// Poems are only refreshed under --refresh, and with the variants that were read for this run.
claim before Archive.refresh(_, _, listed) {
  any cli.read<Options>(_, _, _, _, _) returned options {
    options.refresh and any read_variants(file) returned given {
      file == options.variants and identical(given, listed)
    }
  }
}

// The four kinds of run, as in the lines at the top of this file. `phrase` has the keys of the
// words to set, or is none for no refrain.
type Run =
  | add(poems: List<cli.File>, may_replace: Bool)
  | review
  | correct(name: Text, phrase: List<Text>?)
  | refresh

// Stores each POEM in the folder ARCHIVE, with its refrain written once, and indexes the whole
// folder.
data Options {
  archive: cli.File,
  poems: List<cli.File>,
  variants: cli.File?,  // spellings that count as the same, in lines such as "kya = kia"
  may_replace: Bool,    // replace a stored poem even if its text, refrain or added fields would go
  review: Bool,         // print doubts about the stored poems' refrains, and write nothing
  correct: Text?,       // set this stored poem's refrain, which later runs then keep
  refrain: Words?,      // the words that --correct sets
  no_refrain: Bool,     // have --correct put every line in full
  refresh: Bool,        // find the stored poems' refrains afresh, with the variants given now
}
  where not review or correct is none, "--review can't be used with --correct",
    (not review and correct is none) or (poems.is_empty() and not may_replace),
    "--review and --correct can't be used with a POEM or --replace",
    correct is none or (refrain is not none) != no_refrain,
    "--correct needs exactly one of --refrain and --no-refrain",
    correct is not none or (refrain is none and not no_refrain),
    "--refrain and --no-refrain need --correct",
    not refresh or (poems.is_empty() and not may_replace and not review and correct is none),
    "--refresh can't be used with a POEM, --replace, --review or --correct"

Options is cli.Cli {
  archive as "ARCHIVE",
  poems as "POEM",
  variants as "--variants FILE",
  may_replace as "--replace",
  correct as "--correct NAME",
  refrain as "--refrain WORDS"
}

type Words = Text where not words.split(it).is_empty(), "has to have a word"

// The conditions on Options refuse a command line that mixes two kinds of run.
fn Options.run(self) -> Run {
  if @review { return :review }
  if @refresh { return :refresh }
  if @correct is some(name) { :correct(name, @phrase()) } else { :add(@poems, @may_replace) }
}

fn Options.phrase(self) -> List<Text>? { @refrain.map(typed => words.keys(typed)) }

fn read_variants(file: cli.File?) -> Variants {
  if file is some(list) { Variants.parse(io.read_text(list.path())) } else { Variants.empty() }
}

fn open_archive(take path: Path, run: Run) -> Archive {
  match run {
    :add(_, _) | :correct(_, _) => Archive.open(path)
    :review | :refresh => Archive.open_existing(path)
  }
}

fn name_of(file: cli.File) -> Text {
  (_, file_name) = file.text().cut_last('/')
  (file_name else file.text()).trim_suffix(".txt")
}

spec fn have_own_names(files: [cli.File]) -> Bool { files.all_distinct(file => name_of(file)) }

fn repeated_name(files: [cli.File]) -> Text? {
  claim (result is none) == have_own_names(files)

  var seen = Set<Text>()
  for name in files.map(name_of) {
    if not seen.add(name) { return name }
  }

  none
}

fn summary(poem: Stored) -> Text {
  refrain = poem.usual_spelling() else return "no refrain"
  count = poem.shortened_count()
  "refrain in {count} {if count == 1 { "line" } else { "lines" }}: {refrain}"
}

fn print_about(name: Str, report: Str) {
  Console.print(printf.replace_control_chars("{name}: {report}"))
}

fn add_poem(folder: Archive, file: cli.File, listed: Variants, may_replace: Bool) {
  text = io.read_text(file.path())
  poem = writer.store(text, listed)
  name = name_of(file)
  report = match folder.add(name, text, poem, may_replace) {
    :saved => summary(poem)
    :kept(:refrain(earlier)) => "kept the stored {summary(earlier)}"
    :kept(:added_fields) => "kept the stored file, which has added fields"
    :kept_correction => "kept the correction"
  }

  print_about(name, report)
}

// Returns whether every poem was stored. One that isn't doesn't hold up the others.
fn add_poems(folder: Archive, poems: [cli.File], listed: Variants, may_replace: Bool) -> Bool {
  var is_complete = true
  for file in poems {
    add_poem(folder, file, listed, may_replace) catch e {
      is_complete = false

      // An error from the disk names its own file.
      if e is io.Error(_) { Log.line("ghazal: {e}") } else { Log.line("ghazal: {file}: {e}") }
    }
  }

  is_complete
}

// Returns whether every stored poem was reviewed.
fn review_poems(folder: Archive, listed: Variants) -> Bool {
  names = folder.names()
  var reviewed = 0, in_doubt = 0
  for name in names {
    uncorrected = folder.load_uncorrected(name) catch e {
      Log.line("ghazal: the stored poem {name} is left out of the review: {e}")
      continue
    }

    reviewed += 1
    poem = uncorrected else continue
    doubts = review.doubts(poem, listed)
    if not doubts.is_empty() { in_doubt += 1 }
    for doubt in doubts { print_about(name, doubt.message()) }
  }

  Console.print("reviewed {reviewed.with_noun("poem", "poems")}, {in_doubt} in doubt")
  reviewed == names.size
}

// Returns whether the poem was corrected.
fn correct_poem(folder: Archive, name: Str, phrase: List<Text>?, listed: Variants) -> Bool {
  poem = folder.correct(name, phrase, listed) catch e {
    Log.line("ghazal: {name} wasn't corrected: {e}")
    return false
  }

  print_about(name, "corrected, {summary(poem)}")
  true
}

// Returns whether every stored poem was refreshed. One that isn't doesn't hold up the others.
fn refresh_poems(folder: Archive, listed: Variants) -> Bool {
  names = folder.names()
  var refreshed = 0, changed = 0
  for name in names {
    outcome = folder.refresh(name, listed) catch e {
      Log.line("ghazal: the stored poem {name} wasn't refreshed: {e}")
      continue
    }

    refreshed += 1
    match outcome {
      :changed(poem) => {
        changed += 1
        print_about(name, summary(poem))
      }
      :unchanged => {}
      :kept(:refrain(_)) =>
        Log.line("ghazal: {name}: kept the stored refrain, which would lose a word")
      :kept(:added_fields) =>
        Log.line("ghazal: {name}: kept the stored file, which has added fields")
    }
  }

  Console.print("refreshed {refreshed.with_noun("poem", "poems")}, {changed} changed")
  refreshed == names.size
}

// Returns whether the run dealt with every poem that it should have.
fn carry_out(run: Run, folder: Archive, listed: Variants) -> Bool {
  match run {
    :add(poems, may_replace) => add_poems(folder, poems, listed, may_replace)
    :review => review_poems(folder, listed)
    :correct(name, phrase) => correct_poem(folder, name, phrase, listed)
    :refresh => refresh_poems(folder, listed)
  }
}

spec fn failed_to_load(name: Text) -> Bool {
  any Archive.load(_, tried) failed _ { tried == name }
}

// A poem that can't be loaded is reported and left out.
fn load_entries(folder: Archive, names: [Text], listed: Variants) -> List<index.Entry> {
  claim every name: Text {
    index.names_in(result).count_of(name) <= names.count_of(name)
  }

  // One damaged file doesn't take any other poem out of the index.
  claim every name in names { index.names_in(result).has(name) or failed_to_load(name) }

  claim result.size <= names.size
  claim (result.size == names.size) == (Archive.load never failed)
  claim if result.size == names.size { index.names_in(result) == names }

  var entries = List<index.Entry>()
  for name in names {
    poem = folder.load(name) catch e {
      Log.line("ghazal: the stored poem {name} is left out of the index: {e}")
      continue
    }

    entries.push(index.Entry.new(name, poem, listed))
  }

  entries
}

// Returns whether every stored poem is in the index.
fn rebuild_index(folder: Archive, listed: Variants) -> Bool {
  // The index that's saved has no poem twice, and only lacks those that failed to load.
  claim if succeeds {
    any Archive.names(_) returned names {
      any index.to_csv(entries) returned csv {
        (any Archive.save_index(_, saved) returned _ { saved == csv })
          and (every name: Text {
            index.names_in(entries).count_of(name) <= names.count_of(name)
          })
          and (every name in names { index.names_in(entries).has(name) or failed_to_load(name) })
          and result == (index.names_in(entries) == names)
      }
    }
  }

  names = folder.names()
  entries = load_entries(folder, names, listed)
  folder.save_index(index.to_csv(entries))
  with_refrain = entries.count(entry => not entry.refrain.is_empty())
  Console.print("indexed {entries.size.with_noun("poem", "poems")}, {with_refrain} with a refrain")
  entries.size == names.size
}

fn main() -> u8 {
  // A review writes nothing.
  claim every cli.read<Options>(_, _, _, _, _) returned options {
    if options.review { io.save never called and io.make_folders never called }
  }

  // A refresh makes no folder, and neither adds a poem nor corrects one.
  claim every cli.read<Options>(_, _, _, _, _) returned options {
    if options.refresh {
      io.make_folders never called and Archive.add never called and Archive.correct never called
    }
  }

  options = cli.read<Options>("ghazal", reject_repeats: true) catch e { return cli.report(e) }
  if repeated_name(options.poems) is some(name) {
    return io.report(2, "ghazal: two poems are both named {name}")
  }

  listed = read_variants(options.variants) catch e { return io.report(2, "ghazal: variants: {e}") }
  run = options.run()
  folder = open_archive(options.archive.path(), run) catch e { return io.report(2, "ghazal: {e}") }
  var is_complete = carry_out(run, folder, listed) catch e { return io.report(2, "ghazal: {e}") }

  // A review writes nothing, not even the index.
  if run is not :review {
    is_indexed = rebuild_index(folder, listed) catch e {
      return io.report(1, "ghazal: the index wasn't updated: {e}")
    }

    is_complete = is_complete and is_indexed
  }

  if is_complete { 0 } else { 1 }
}
