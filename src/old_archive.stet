// The old Python module, legacy/ghazal_store.py. old_archive.py answers the port.
import glue

pub port OldArchive {
  expand(file: Str) readonly -> Text fails glue.LibraryError

  // The writer that this program replaces. Only tests call it, to make files as it did.
  store(text: Str, spellings: [Text]) readonly -> Text fails glue.LibraryError
}
