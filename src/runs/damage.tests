// What each kind of run says about one damaged file. Their own files have the rest of what they do.
import server/scenarios { read_file, run_command, write_file }
import ../main { with_tool }
import ../old_archive { OldArchive }
import ../testing/poems { ghazal }

const unexpandable = "the old reader can't expand it"
const not_whole = `"format": must be a whole number`

test "each run gives its own reason for leaving a damaged file" with scenarios {
  good = OldArchive.store(ghazal, [])
  (file, on_loading, on_correcting) = each(
    ("\u{feff}{good}", unexpandable, unexpandable),               // Only this program reads it.
    (good.replace(": 1,", ": true,"), not_whole, not_whole),      // Only the old reader does.
    (good.replace(": 1,", ": false,"), not_whole, unexpandable),  // Neither does.
  )
  runs: List<(Text, Text)> = [
    ("", "the stored poem a is left out of the index: {on_loading}"),
    ("--review", "the stored poem a is left out of the review: {on_loading}"),
    ("--refresh", "the stored poem a wasn't refreshed: {on_loading}"),
    ("--correct a --no-refrain", "a wasn't corrected: its file is damaged: {on_correcting}"),
    (
      "a.txt",
      "a.txt: the archive has another text by this name. Rename this one, or use --replace",
    ),
  ]
  with_tool(() => {
    write_file("out/a.ghazal.json", file)
    for (arguments, message) in runs {
      run = run_command("out {arguments}")
      expect run.exit_code == 1 and run.stderr.lines()[0] == "ghazal: {message}"
      expect read_file("out/a.ghazal.json") == file
    }
  })
}
