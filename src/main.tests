// Runs the real main, and the real Python, on a simulated machine. The tests that do so are in
// runs/, with a file for each kind of run.
import server/scenarios { CommandResult, read_file, run_command, write_file }
import ./old_archive { OldArchive }
import ./testing/poems { ghazal, hasti, joined_umeed, plain, repeated_rhyme, titled_nadan }

// Runs `scene` on a machine that has a.txt, b.txt, new/a.txt and a list of variants.
pub fn with_tool(scene: fn()) {
  scenarios.run(
    main,
    autostart: false,
    files: [("a.txt", ghazal), ("b.txt", plain), ("new/a.txt", plain), ("list", "kya = kia")],
    scene,
  )
}

// What the old reader gives for a poem in the archive "out".
pub fn expanded(name: Str) -> Text? { OldArchive.expand(try read_file("out/{name}.ghazal.json")) }

pub fn index_rows() -> List<Text> {
  file = read_file("out/refrain-index.csv") else panic("there's no index")
  file.lines()[1..].map(row => copy row)
}

// Writes NAME.txt and has the old writer store it. Returns the stored file.
pub fn store_by_hand(name: Str, text: Str, spellings: [Text]) -> Text {
  file = OldArchive.store(text, spellings)
  write_file("{name}.txt", text)
  write_file("out/{name}.ghazal.json", file)
  file
}

// Stores four poems, each with a mistake that reading would show.
pub fn store_doubtful_poems() {
  write_file("dil.txt", repeated_rhyme)
  write_file("hasti.txt", "{hasti}\nbar bar us ke dar pe jata hun\nhalat ab iztirab ki si hay \n")
  write_file("nadan.txt", titled_nadan)
  write_file("umeed.txt", joined_umeed)
  expect run_command("out dil.txt hasti.txt nadan.txt umeed.txt") == CommandResult {
    stdout: """
      dil: refrain in 3 lines: dil
      hasti: refrain in 3 lines: ki si hai
      nadan: no refrain
      umeed: refrain in 4 lines: آتی
      indexed 4 poems, 3 with a refrain

      """,
  }
}
