// Runs that add poems, or supply them again.
import server/scenarios {
  CommandResult, check_all_or_nothing, check_concurrent, read_file, read_file_bytes, run_command,
  write_file,
}
import ../main { expanded, index_rows, store_by_hand, with_tool }
import ../old_archive { OldArchive }
import ../testing/drawn { Endings, drawn_poem, refrain_places }
import ../testing/edits { with_mark }
import ../testing/poems {
  bazicha, dil, ghazal, hasti, later_couplet, lone_couplet, nadan, plain, umeed, untidy_umeed,
}

// --- New poems

test "poems are stored, and the old reader expands them" with scenarios {
  with_tool(() => {
    expect run_command("out a.txt b.txt --variants list") == CommandResult {
      stdout: "a: refrain in 3 lines: kya hai\nb: no refrain\nindexed 2 poems, 1 with a refrain\n",
    }

    expect expanded("a") == ghazal and expanded("b") == plain
  })
}

test "a poem that can't be read doesn't stop the others" with scenarios {
  with_tool(() => {
    write_file("latin.txt", [0xe9])
    run = run_command("out missing.txt latin.txt b.txt")
    expect run.exit_code == 1
    expect run.stdout == "b: no refrain\nindexed 1 poem, 0 with a refrain\n"
    expect run.stderr.contains("missing.txt") and run.stderr.contains("latin.txt")
    expect expanded("latin") is none
  })
}

test "a poem that's refused doesn't stop the others" with scenarios {
  with_tool(() => {
    expect run_command("out a.txt").exit_code == 0
    expect run_command("out new/a.txt b.txt").exit_code == 1
    expect expanded("a") == ghazal and expanded("b") == plain
  })
}

test "an untidy poem is stored exactly, and another text doesn't take its name" with scenarios {
  with_tool(() => {
    write_file("umeed.txt", untidy_umeed)
    expect run_command("out umeed.txt") == CommandResult {
      stdout: "umeed: refrain in 4 lines: نہیں آتی\nindexed 1 poem, 1 with a refrain\n",
    }

    write_file("new/umeed.txt", umeed)
    write_file("hasti.txt", hasti)
    run = run_command("out new/umeed.txt missing.txt hasti.txt")
    expect run.exit_code == 1 and run.stderr.contains("--replace")
    expect run.stdout == "hasti: refrain in 3 lines: ki si hai\nindexed 2 poems, 2 with a refrain\n"

    expect run_command("out umeed.txt new/umeed.txt --replace")
      == CommandResult { exit_code: 2, stderr: "ghazal: two poems are both named umeed\n" }
    expect expanded("umeed") == untidy_umeed
  })
}

test "a control character in a refrain is stored, but not printed" with scenarios {
  with_tool(() => {
    text = "hua h\u{1b}ai\ndawa h\u{1b}ai\nbezar\nmajra h\u{1b}ai"
    write_file("c.txt", text)
    expect run_command("out c.txt").stdout.starts_with("c: refrain in 3 lines: h\u{fffd}ai\n")
    expect expanded("c") == text
  })
}

// The claims take it as given how a file's name becomes a poem's, and how that becomes a path.
test "poems whose names are nearly alike each get a file and a row of their own" with scenarios {
  named: List<(Text, Text)> = [
    ("A.txt", "A"),
    ("new/a.txt", "a"),
    ("a.ghazal.json", "a.ghazal.json"),
    ("a.md", "a.md"),
    ("a.txt.txt", "a.txt"),
    ("refrain-index.csv", "refrain-index.csv"),
    ("new/غزل.txt", "غزل"),
  ]
  with_tool(() => {
    for (file, name) in named {
      write_file(file, "the poem {name}")
      expect run_command("out {file} --replace").exit_code == 0
    }

    for (_, name) in named { expect expanded(name) == "the poem {name}" }
    expect index_rows() == named.map(((_, name)) => ",,{name}")
  })
}

// --- A poem whose stored refrain would lose a word

fn check_kept(text: Str, spellings: [Text], report: Str, row: Str) {
  with_tool(() => {
    file = store_by_hand("one", text, spellings)
    expect run_command("out one.txt") == CommandResult {
      stdout: "one: kept the stored refrain in {report}\nindexed 1 poem, 1 with a refrain\n",
    }

    expect read_file("out/one.ghazal.json") == file
    expect index_rows() == [row]
  })
}

test "a stored refrain is kept if none is found" with scenarios {
  check_kept(lone_couplet, ["ki si hai"], "2 lines: ki si hai", "ki si hai,ab,one")
}

test "a stored refrain is kept even in a single line" with scenarios {
  check_kept(later_couplet, ["ki si hai"], "1 line: ki si hai", "ki si hai,,one")
}

test "a stored refrain is kept if a shorter one is found" with scenarios {
  check_kept(nadan, ["kia hai", "kya hai"], "3 lines: kya hai", "kya hai,a,one")
}

test "a stored refrain is kept if it's found in fewer lines" with scenarios {
  check_kept(bazicha, ["مرے آگے"], "4 lines: مرے آگے", "مرے آگے,ا,one")
}

test "a kept refrain is reported in the first stored of the spellings that tie" with scenarios {
  check_kept(
    "hua kya hai\ndawa kia hai",
    ["kia hai", "kya hai"],
    "2 lines: kia hai",
    "kia hai,a,one",
  )
}

test "--replace stores whatever is found now" with scenarios {
  with_tool(() => {
    _ = store_by_hand("one", lone_couplet, ["ki si hai"])
    expect run_command("out one.txt --replace")
      == CommandResult { stdout: "one: no refrain\nindexed 1 poem, 0 with a refrain\n" }
  })
}

test "one poem keeps its refrain while another gains one" with scenarios {
  with_tool(() => {
    _ = store_by_hand("nadan", nadan, ["kia hai", "kya hai"])
    _ = store_by_hand("hasti", "{lone_couplet}\n{later_couplet}", [])
    expect run_command("out nadan.txt hasti.txt") == CommandResult {
      stdout: """
        nadan: kept the stored refrain in 3 lines: kya hai
        hasti: refrain in 3 lines: ki si hai
        indexed 2 poems, 2 with a refrain

        """,
    }
  })
}

test "a variant lengthens a refrain, and a run without it doesn't undo that" with scenarios {
  with_tool(() => {
    total = "indexed 1 poem, 1 with a refrain\n"
    _ = store_by_hand("nadan", nadan, ["hai"])
    expect run_command("out nadan.txt --variants list")
      == CommandResult { stdout: "nadan: refrain in 3 lines: kya hai\n{total}" }
    expect run_command("out nadan.txt")
      == CommandResult { stdout: "nadan: kept the stored refrain in 3 lines: kya hai\n{total}" }
  })
}

test "a rhyme that's already stored as a refrain stays until --replace" with scenarios {
  check_kept(dil, ["dil"], "4 lines: dil", "dil,a,one")
  with_tool(() => {
    _ = store_by_hand("one", dil, ["dil"])
    expect run_command("out one.txt --replace")
      == CommandResult { stdout: "one: no refrain\nindexed 1 poem, 0 with a refrain\n" }
  })
}

table Run   | flags: Str {
  plain     | ""
  listing   | "--variants list"
  replacing | "--replace"
}

type Runs = List<Run> where 1 <= it.size <= 4

test "a poem is stored again unless a word would leave its refrain" (endings: Endings, runs: Runs)
    with scenarios {
  set_time_limit(120s)
  (text, spellings) = drawn_poem(endings)
  with_tool(() => {
    var expected = store_by_hand("one", text, spellings)
    for run in runs {
      // A second archive shows what's found now, whatever was stored.
      fresh = run_command("fresh one.txt --replace {if run is :listing { run.flags } else { "" }}")
      found = read_file("fresh/one.ghazal.json") else panic("the poem wasn't stored")

      again = run_command("out one.txt {run.flags}")
      if run is :replacing or refrain_places(found).has_all(refrain_places(expected)) {
        expected = found
        expect again == fresh
      } else {
        expect again.exit_code == 0 and again.stdout.starts_with("one: kept the stored refrain")
      }

      expect read_file("out/one.ghazal.json") == expected
      expect expanded("one") == text
    }
  })
}

// --- Other files that are already there

test "a poem can be stored again, but another text needs --replace" with scenarios {
  with_tool(() => {
    total = "indexed 1 poem, 1 with a refrain\n"
    expect run_command("out a.txt").stdout == "a: refrain in 3 lines: hai\n{total}"
    expect run_command("out a.txt --variants list").stdout
      == "a: refrain in 3 lines: kya hai\n{total}"

    refused = run_command("out new/a.txt")
    expect refused.exit_code == 1 and refused.stderr.contains("--replace")
    expect expanded("a") == ghazal

    expect run_command("out new/a.txt --replace").exit_code == 0
    expect expanded("a") == plain
  })
}

test "a file with added fields is kept and indexed as it is, until --replace" with scenarios {
  with_tool(() => {
    shortened = OldArchive.store(hasti, ["ki si hai"])
    files: List<(Text, Text)> = [
      ("poet", shortened.replace("\n}", `, "poet": "Mir"}`)),
      ("note", shortened.replace(`habab ",`, `habab ", "note": "matla",`)),
      ("plain", OldArchive.store(hasti, []).replace("\n}", `, "source": null}`)),
    ]
    for (name, file) in files {
      write_file("{name}.txt", hasti)
      write_file("out/{name}.ghazal.json", file)
    }

    kept = "kept the stored file, which has added fields"
    expect run_command("out poet.txt note.txt plain.txt") == CommandResult {
      stdout: "poet: {kept}\nnote: {kept}\nplain: {kept}\nindexed 3 poems, 2 with a refrain\n",
    }

    for (name, file) in files { expect read_file("out/{name}.ghazal.json") == file }

    fresh = "plain: refrain in 3 lines: ki si hai"
    total = "indexed 3 poems, 3 with a refrain\n"
    expect run_command("out plain.txt --replace") == CommandResult { stdout: "{fresh}\n{total}" }
    expect read_file("out/plain.ghazal.json") == "{shortened}\n"
    expect run_command("out plain.txt poet.txt")
      == CommandResult { stdout: "{fresh}\npoet: {kept}\n{total}" }
  })
}

test "a corrected poem that's supplied again is left as it is, even with --replace" with scenarios {
  spellings = each("", "hai", "ki si hai").split(',').filter(typed => typed != "")
  file = with_mark(OldArchive.store(hasti, spellings.map(typed => copy typed)))
    .replace("\n}", each("\n}", `, "poet": "Mir"}`))
  with_tool(() => {
    write_file("one.txt", hasti)
    write_file("out/one.ghazal.json", file)
    for flags in ["", "--replace"] {
      expect run_command("out one.txt {flags}") == CommandResult {
        stdout: "one: kept the correction\nindexed 1 poem, {spellings.size} with a refrain\n",
      }

      expect read_file("out/one.ghazal.json") == file
    }
  })
}

test "another text for a corrected poem needs --replace, and is then uncorrected" with scenarios {
  file = with_mark(OldArchive.store(ghazal, []))
  with_tool(() => {
    write_file("out/a.ghazal.json", file)
    refused = run_command("out new/a.txt")
    expect refused.exit_code == 1 and refused.stderr.contains("--replace")
    expect read_file("out/a.ghazal.json") == file

    expect run_command("out new/a.txt --replace").exit_code == 0
    expect read_file("out/a.ghazal.json") == OldArchive.store(plain, []) + "\n"
  })
}

test "a damaged correction is kept and reported, so long as a reader gets its text" with scenarios {
  file = with_mark(OldArchive.store(ghazal, []))
  (damaged, is_kept) = each(
    ("\u{feff}{file}", true),
    (file.replace("\n}", `, "year": NaN}`), true),
    (file.replace(`"format": 1`, `"format": 2`), false),
    (file.replace("\n}", ""), false),
  )
  with_tool(() => {
    write_file("out/a.ghazal.json", damaged)
    expect run_command("out --review").exit_code == 1
    expect run_command("out a.txt --replace").exit_code == if is_kept { 1 } else { 0 }
    expect (read_file("out/a.ghazal.json") == damaged) == is_kept
  })
}

test "a damaged file isn't overwritten" with scenarios {
  with_tool(() => {
    write_file("out/a.ghazal.json", "half a poem")
    expect run_command("out a.txt").exit_code == 1
    expect read_file("out/a.ghazal.json") == "half a poem"
  })
}

test "a file that isn't UTF-8 doesn't count as a free name, but can be replaced" with scenarios {
  with_tool(() => {
    write_file("out/a.ghazal.json", [0xe9])
    expect run_command("out a.txt").exit_code == 1
    expect read_file_bytes("out/a.ghazal.json") is some([0xe9])

    expect run_command("out a.txt --replace").exit_code == 0
    expect expanded("a") == ghazal
  })
}

// --- Other runs, and crashes

test "two runs at once act as if one ran after the other" with scenarios {
  second = each("out b.txt", "out new/a.txt", "out a.txt --variants list")
  with_tool(() => check_concurrent("out a.txt", second))
}

test "a run without the variants doesn't undo one that has them at the same time" with scenarios {
  with_tool(() => {
    _ = store_by_hand("nadan", nadan, [])
    check_concurrent("out nadan.txt", "out nadan.txt --variants list")
  })
}

// The old poem has a refrain and the new one doesn't, so the count that `out` prints tells them
// apart.
test "whatever fails, a poem is old or new, and the next run mends the index" with scenarios {
  with_tool(() => {
    expect run_command("out a.txt").exit_code == 0
    check_all_or_nothing("out new/a.txt --replace", reads: ["out"])
  })
}
