// These tests run the real main, and the real Python, on a simulated machine.
import server/scenarios { CommandResult, read_file, run_command, write_file }
import ./old_archive { OldArchive }
import ./testing/poems {
  dil, dil_in_urdu, ghalat, ghazal, hasti, hasti_in_two_spellings, hua, jagat, joined_umeed, liye,
  nadan, nadan_in_devanagari, plain, ranjish, repeated_rhyme, saaf, saaz, safar, titled_nadan,
}

// Runs `scene` on a machine that has a.txt, b.txt, new/a.txt and a list of variants.
pub fn with_tool(scene: fn()) {
  scenarios.run(
    main,
    autostart: false,
    files: [("a.txt", ghazal), ("b.txt", plain), ("new/a.txt", plain), ("list", "kya = kia")],
    scene,
  )
}

// What the old reader gives for a poem in the archive "out".
pub fn expanded(name: Str) -> Text? { OldArchive.expand(try read_file("out/{name}.ghazal.json")) }

pub fn index_rows() -> List<Text> {
  file = read_file("out/refrain-index.csv") else panic("there's no index")
  file.lines()[1..].map(row => copy row)
}

// Writes NAME.txt and has the old writer store it. Returns the stored file.
pub fn store_by_hand(name: Str, text: Str, spellings: [Text]) -> Text {
  file = OldArchive.store(text, spellings)
  write_file("{name}.txt", text)
  write_file("out/{name}.ghazal.json", file)
  file
}

// Stores four poems, each with a mistake that reading would show.
pub fn store_doubtful_poems() {
  write_file("dil.txt", repeated_rhyme)
  write_file("hasti.txt", "{hasti}\nbar bar us ke dar pe jata hun\nhalat ab iztirab ki si hay \n")
  write_file("nadan.txt", titled_nadan)
  write_file("umeed.txt", joined_umeed)
  expect run_command("out dil.txt hasti.txt nadan.txt umeed.txt") == CommandResult {
    stdout: """
      dil: refrain in 3 lines: dil
      hasti: refrain in 3 lines: ki si hai
      nadan: no refrain
      umeed: refrain in 4 lines: آتی
      indexed 4 poems, 3 with a refrain

      """,
  }
}

test "a word that the opening couplet rhymes with isn't a refrain" with scenarios {
  with_tool(() => {
    write_file("dil.txt", dil)
    write_file("urdu.txt", dil_in_urdu)
    expect run_command("out dil.txt urdu.txt") == CommandResult {
      stdout: "dil: no refrain\nurdu: no refrain\nindexed 2 poems, 0 with a refrain\n",
    }

    expect index_rows() == [",ل,urdu", ",il,dil"]
  })
}

test "a mistake in the command stores nothing" with scenarios {
  (arguments, message) = each(
    ("new/a.txt --replace", "two poems are both named a"),
    ("--variants b.txt", "variants: line 1 should have spellings with = between them"),
    ("--variants x", "variants: \"x\": no such file or folder"),
  )
  with_tool(() => {
    expect run_command("out a.txt {arguments}")
      == CommandResult { exit_code: 2, stderr: "ghazal: {message}\n" }
    expect expanded("a") is none
  })
}

test "a mistyped option stores nothing" with scenarios {
  with_tool(() => {
    expect run_command("out a.txt --replase").exit_code == 2
    expect expanded("a") is none
  })
}

test "options that don't go together write nothing" with scenarios {
  mistakes: List<Text> = [
    "--review a.txt",
    "--review --replace",
    "--review --variants x",
    "--review --correct nadan --no-refrain",
    "--review --refrain hai",
    "--correct nadan",
    "--correct nadan --refrain hai --no-refrain",
    "--correct nadan --refrain hai a.txt",
    "--correct nadan --no-refrain --replace",
    "--correct nadan --no-refrain --variants x",
    "--correct nadan --refrain ''",
    "--correct nadan --refrain ' ؟ (12) '",
    "a.txt --refrain hai",
    "--no-refrain",
    "--refresh a.txt",
    "--refresh --variants list a.txt",
    "--refresh --replace",
    "--refresh --review",
    "--refresh --correct nadan --no-refrain",
    "--refresh --refrain hai",
    "--refresh --no-refrain",
    "--refresh --variants x",
  ]
  with_tool(() => {
    file = store_by_hand("nadan", nadan, [])
    for mistake in mistakes {
      for folder in ["out", "fresh"] {
        run = run_command("{folder} {mistake}")
        expect run.exit_code == 2 and run.stdout == ""
      }
    }

    expect run_command("fresh --review").exit_code == 2  // It's still missing.

    expect read_file("out/nadan.ghazal.json") == file
    expect read_file("out/refrain-index.csv") is none and expanded("a") is none
  })
}

test "different letters don't rhyme because they have the same mark" with scenarios {
  with_tool(() => {
    for (name, text) in [("saaf", saaf), ("saaz", saaz), ("jagat", jagat), ("ghalat", ghalat)] {
      write_file("{name}.txt", text)
    }

    expect run_command("out saaf.txt saaz.txt jagat.txt ghalat.txt") == CommandResult {
      stdout: "saaf: no refrain\nsaaz: refrain in 4 lines: है\njagat: no refrain\n"
        + "ghalat: no refrain\nindexed 4 poems, 1 with a refrain\n",
    }

    expect index_rows() == ["है,ाज़,saaz", ",hai,ghalat", ",है,jagat", ",है,saaf"]
    expect run_command("out --review").stdout == """
      ghalat: no refrain, but 3 of 6 lines end in: hai
      jagat: no refrain, but 4 of 8 lines end in: है
      saaf: no refrain, but 3 of 6 lines end in: है
      saaz: line 6 departs: ये मेरा इश्क़ है
      reviewed 4 poems, 4 in doubt

      """
  })
}

test "listing a word that has an optional mark in one line doesn't make a refrain" with scenarios {
  with_tool(() => {
    write_file("safar.txt", safar)
    write_file("hua.txt", hua)
    write_file("list", "کیوں کر = کیونکر\nہوا = ھوا\n")
    total = "indexed 2 poems, 0 with a refrain\n"
    expect run_command("out safar.txt hua.txt --variants list")
      == CommandResult { stdout: "safar: no refrain\nhua: no refrain\n{total}" }
    expect run_command("out --refresh --variants list")
      == CommandResult { stdout: "refreshed 2 poems, 0 changed\n{total}" }
  })
}

test "a Devanagari vowel rhymes with its own sign" with scenarios {
  total = "indexed 1 poem, 1 with a refrain\n"
  with_tool(() => {
    write_file("nadan.txt", nadan_in_devanagari)
    expect run_command("out nadan.txt").stdout == "nadan: refrain in 5 lines: क्या है\n{total}"
    expect index_rows() == ["क्या है,ा,nadan"]
    expect run_command("out --review").stdout == "reviewed 1 poem, 0 in doubt\n"

    // A refresh takes this up for a poem that was stored without the lines in हुआ and दुआ.
    spans = Map.of([1, 3, 5], at => {
      end = nadan_in_devanagari.lines()[at].size
      (at, stored.Span { start: end - "क्या है".size, end })
    })

    write_file(
      "out/nadan.ghazal.json",
      Stored.new(nadan_in_devanagari.split('\n').list(), spans).encode(),
    )
    expect run_command("out --refresh").stdout
      == "nadan: refrain in 5 lines: क्या है\nrefreshed 1 poem, 1 changed\n{total}"
  })
}

test "a listed phrase is found and corrected with a variant of one of its words" with scenarios {
  total = "indexed 2 poems, 2 with a refrain\n"
  with_tool(() => {
    write_file("liye.txt", liye)
    write_file("ranjish.txt", ranjish)
    write_file("list", "کے لیے = کیلئے\nلیے = لئے\n")
    expect run_command("out liye.txt ranjish.txt --variants list") == CommandResult {
      stdout: "liye: refrain in 3 lines: کے لئے\nranjish: refrain in 3 lines: کے لئے آ\n{total}",
    }

    expect index_rows() == ["کے لیے,انے,liye", "کے لیے آ,انے,ranjish"]
    expect run_command("out --correct ranjish --refrain 'کے لئے آ' --variants list")
      == CommandResult { stdout: "ranjish: corrected, refrain in 3 lines: کے لئے آ\n{total}" }
    expect expanded("liye") == liye and expanded("ranjish") == ranjish
  })
}

test "an option that's given twice is named, and nothing is written" with scenarios {
  (arguments, option) = each(
    ("hasti.txt --variants a.list --variants b.list", "--variants"),
    ("--review --variants=a.list --variants a.list", "--variants"),
    ("--refresh --variants a.list --variants b.list", "--variants"),
    ("--correct hasti --refrain 'ki si hai' --refrain 'ki si hay'", "--refrain"),
    ("--correct a --no-refrain --correct hasti", "--correct"),
  )
  with_tool(() => {
    write_file("hasti.txt", hasti_in_two_spellings)
    write_file("a.list", "hai = hay\n")
    write_file("b.list", "kya = kia\n")
    expect run_command("out hasti.txt --variants a.list").stdout
      == "hasti: refrain in 3 lines: ki si hai\nindexed 1 poem, 1 with a refrain\n"

    (file, rows) = (read_file("out/hasti.ghazal.json"), index_rows())
    for folder in ["out", "fresh"] {
      run = run_command("{folder} {arguments}")
      expect run.exit_code == 2 and run.stdout == ""
      expect run.stderr.contains("{option} was given twice")
    }

    expect read_file("out/hasti.ghazal.json") == file and index_rows() == rows
    expect run_command("fresh --review").exit_code == 2  // It's still missing.
  })
}

test "a flag that's given twice counts once" with scenarios {
  with_tool(() => {
    expect run_command("out a.txt --replace --replace").exit_code == 0
    for flags in [
      "--review --review",
      "--refresh --refresh",
      "--correct a --no-refrain --no-refrain",
    ] {
      expect run_command("out {flags}").exit_code == 0
    }
  })
}
