// These tests run the real main, and the real Python, on a simulated machine.
import server/scenarios {
  CommandResult, check_all_or_nothing, check_concurrent, read_file, run_command, write_file,
}
import ./old_archive { OldArchive }
import ./testing/drawn { Endings, drawn_poem, refrain_places }
import ./testing/edits { with_mark }
import ./testing/poems {
  chiragh, dil, dil_in_urdu, ghalat, ghazal, hasti, hasti_in_two_spellings, hasti_with_hay, hua,
  jagat, joined_umeed, liye, lone_couplet, nadan, nadan_in_devanagari, nadan_in_urdu, plain,
  ranjish, repeated_rhyme, saaf, saaz, safar, titled_nadan, umeed,
}

// Runs `scene` on a machine that has a.txt, b.txt, new/a.txt and a list of variants.
pub fn with_tool(scene: fn()) {
  scenarios.run(
    main,
    autostart: false,
    files: [("a.txt", ghazal), ("b.txt", plain), ("new/a.txt", plain), ("list", "kya = kia")],
    scene,
  )
}

// What the old reader gives for a poem in the archive "out".
pub fn expanded(name: Str) -> Text? { OldArchive.expand(try read_file("out/{name}.ghazal.json")) }

pub fn index_rows() -> List<Text> {
  file = read_file("out/refrain-index.csv") else panic("there's no index")
  file.lines()[1..].map(row => copy row)
}

// Writes NAME.txt and has the old writer store it. Returns the stored file.
pub fn store_by_hand(name: Str, text: Str, spellings: [Text]) -> Text {
  file = OldArchive.store(text, spellings)
  write_file("{name}.txt", text)
  write_file("out/{name}.ghazal.json", file)
  file
}

// Stores four poems, each with a mistake that reading would show.
pub fn store_doubtful_poems() {
  write_file("dil.txt", repeated_rhyme)
  write_file("hasti.txt", "{hasti}\nbar bar us ke dar pe jata hun\nhalat ab iztirab ki si hay \n")
  write_file("nadan.txt", titled_nadan)
  write_file("umeed.txt", joined_umeed)
  expect run_command("out dil.txt hasti.txt nadan.txt umeed.txt") == CommandResult {
    stdout: """
      dil: refrain in 3 lines: dil
      hasti: refrain in 3 lines: ki si hai
      nadan: no refrain
      umeed: refrain in 4 lines: آتی
      indexed 4 poems, 3 with a refrain

      """,
  }
}

test "a word that the opening couplet rhymes with isn't a refrain" with scenarios {
  with_tool(() => {
    write_file("dil.txt", dil)
    write_file("urdu.txt", dil_in_urdu)
    expect run_command("out dil.txt urdu.txt") == CommandResult {
      stdout: "dil: no refrain\nurdu: no refrain\nindexed 2 poems, 0 with a refrain\n",
    }

    expect index_rows() == [",ل,urdu", ",il,dil"]
  })
}

test "a mistake in the command stores nothing" with scenarios {
  (arguments, message) = each(
    ("new/a.txt --replace", "two poems are both named a"),
    ("--variants b.txt", "variants: line 1 should have spellings with = between them"),
    ("--variants x", "variants: \"x\": no such file or folder"),
  )
  with_tool(() => {
    expect run_command("out a.txt {arguments}")
      == CommandResult { exit_code: 2, stderr: "ghazal: {message}\n" }
    expect expanded("a") is none
  })
}

test "a mistyped option stores nothing" with scenarios {
  with_tool(() => {
    expect run_command("out a.txt --replase").exit_code == 2
    expect expanded("a") is none
  })
}

test "a review prints the doubts in order of name" with scenarios {
  with_tool(() => {
    store_doubtful_poems()
    expect run_command("out --review") == CommandResult {
      stdout: """
        hasti: line 8 departs: halat ab iztirab ki si hay
        nadan: no refrain, but 4 of 7 lines end in: hai
        umeed: before the refrain, 2 of 4 lines have: نہیں
        reviewed 4 poems, 3 in doubt

        """,
    }
  })
}

test "a review uses the variants, counts a poem once, and makes no index" with scenarios {
  with_tool(() => {
    _ = store_by_hand("one", "{nadan}\nzaban\nkuch \u{1b}aur", ["hai"])
    expect run_command("out --review --variants list") == CommandResult {
      stdout: """
        one: before the refrain, 3 of 3 lines have: kya
        one: line 8 departs: kuch \u{fffd}aur
        reviewed 1 poem, 1 in doubt

        """,
    }

    expect read_file("out/refrain-index.csv") is none
  })
}

test "a review reports a damaged file, and doesn't count it" with scenarios {
  damaged = each("half a poem", "\u{feff}{OldArchive.store("hua hai\ndawa hai", [])}")
  with_tool(() => {
    expect run_command("out b.txt").exit_code == 0
    write_file("out/a.ghazal.json", damaged)
    run = run_command("out --review")
    expect run.exit_code == 1 and run.stdout == "reviewed 1 poem, 0 in doubt\n"
    expect run.stderr.contains("poem a is left out of the review")
  })
}

test "a review doesn't make a missing archive" with scenarios {
  with_tool(() => {
    for folder in ["out", "out", "a.txt"] {
      run = run_command("{folder} --review")
      expect run.exit_code == 2 and run.stdout == "" and run.stderr.contains(folder)
    }
  })
}

test "options that don't go together write nothing" with scenarios {
  mistakes: List<Text> = [
    "--review a.txt",
    "--review --replace",
    "--review --variants x",
    "--review --correct nadan --no-refrain",
    "--review --refrain hai",
    "--correct nadan",
    "--correct nadan --refrain hai --no-refrain",
    "--correct nadan --refrain hai a.txt",
    "--correct nadan --no-refrain --replace",
    "--correct nadan --no-refrain --variants x",
    "--correct nadan --refrain ''",
    "--correct nadan --refrain ' ؟ (12) '",
    "a.txt --refrain hai",
    "--no-refrain",
    "--refresh a.txt",
    "--refresh --variants list a.txt",
    "--refresh --replace",
    "--refresh --review",
    "--refresh --correct nadan --no-refrain",
    "--refresh --refrain hai",
    "--refresh --no-refrain",
    "--refresh --variants x",
  ]
  with_tool(() => {
    file = store_by_hand("nadan", nadan, [])
    for mistake in mistakes {
      for folder in ["out", "fresh"] {
        run = run_command("{folder} {mistake}")
        expect run.exit_code == 2 and run.stdout == ""
      }
    }

    expect run_command("fresh --review").exit_code == 2  // It's still missing.

    expect read_file("out/nadan.ghazal.json") == file
    expect read_file("out/refrain-index.csv") is none and expanded("a") is none
  })
}

test "a review counts a corrected poem, but doesn't doubt it" with scenarios {
  file = OldArchive.store(hasti, [])
  with_tool(() => {
    write_file("out/a.ghazal.json", with_mark(file))
    write_file("out/b.ghazal.json", with_mark(file).replace("true", "false"))
    expect run_command("out --review") == CommandResult {
      stdout: "b: no refrain, but 3 of 4 lines end in: hai\nreviewed 2 poems, 1 in doubt\n",
    }
  })
}

test "corrections are indexed, outlast --replace and leave the review" with scenarios {
  total = "indexed 4 poems, 3 with a refrain\n"
  with_tool(() => {
    store_doubtful_poems()
    expect run_command("out --correct nadan --refrain 'kya hai'") == CommandResult {
      stdout: "nadan: corrected, refrain in 4 lines: kya hai\nindexed 4 poems, 4 with a refrain\n",
    }

    expect run_command("out --correct dil --no-refrain")
      == CommandResult { stdout: "dil: corrected, no refrain\n{total}" }
    expect run_command("out --replace dil.txt nadan.txt hasti.txt") == CommandResult {
      stdout: "dil: kept the correction\nnadan: kept the correction\n"
        + "hasti: refrain in 3 lines: ki si hai\n{total}",
    }

    refused = run_command("out --correct hasti --refrain 'ab ki si hai'")
    expect refused.exit_code == 1 and refused.stdout == total and refused.stderr.contains("hasti")
    expect run_command("out --review") == CommandResult {
      stdout: """
        hasti: line 8 departs: halat ab iztirab ki si hay
        umeed: before the refrain, 2 of 4 lines have: نہیں
        reviewed 4 poems, 2 in doubt

        """,
    }

    expect index_rows()[1..] == ["ki si hai,ab,hasti", "kya hai,a,nadan", ",dil,dil"]
    for name in ["dil", "nadan"] { expect expanded(name) == read_file("{name}.txt") }
  })
}

test "a correction uses the variants, and keeps a departure and an added field" with scenarios {
  text = """
    dil-e-nadan tujhe hua kya hai
    aakhir is dard ki dawa kya hai

    main bhi munh mein zaban rakhta hun
    kaash puchho ki muddaah kia hai

    ham ne mana ki ye ada kya hai
    muft haath aaye to bura nahin

    jaan tum par nisar karta hun
    main nahin jaanta dua kya hai

    """
  with_tool(() => {
    file = OldArchive.store(text, ["hai"]).replace("\n}", ",\n  \"poet\": \"Ghalib\"\n}")
    write_file("out/ghalib.ghazal.json", file)
    expect run_command("out --correct ghalib --refrain 'kya hai' --variants list")
      == CommandResult {
        stdout: "ghalib: corrected, refrain in 4 lines: kya hai\nindexed 1 poem, 1 with a refrain\n",
      }

    corrected = read_file("out/ghalib.ghazal.json") else panic("the poem is gone")
    expect corrected.starts_with("\{\n  \"corrected\": true,\n")
    expect corrected.ends_with("],\n  \"poet\": \"Ghalib\"\n}\n")
    expect corrected.contains(`"ham ne mana ki ye ada kya hai",`) and expanded("ghalib") == text
  })
}

test "a poem can be corrected again, to fewer words or to what it has" with scenarios {
  steps: List<(Text, Text)> = [
    ("ki si hai", "3 lines: ki si hai"),
    ("ki si hai", "3 lines: ki si hai"),
    ("hai", "3 lines: hai"),
    ("kya kahiye", "1 line: kya kahiye"),
  ]
  with_tool(() => {
    _ = store_by_hand("one", hasti, ["ki si hai"])
    for (typed, report) in steps {
      expect run_command("out --correct one --refrain '{typed}'") == CommandResult {
        stdout: "one: corrected, refrain in {report}\nindexed 1 poem, 1 with a refrain\n",
      }

      expect run_command("out one.txt").stdout.starts_with("one: kept the correction\n")
      expect expanded("one") == hasti
    }
  })
}

test "a refused correction says why, leaves the file and rebuilds the index" with scenarios {
  good = OldArchive.store(hasti, ["hai"])
  (file, arguments, reason) = each(
    (good, "two --no-refrain", "two wasn't corrected: the archive has no poem"),
    (good, "../out/one --no-refrain", "../out/one wasn't corrected"),
    (good, "one --refrain nahin", "one wasn't corrected: no line ends in those words"),
    ("\u{feff}{good}", "one --refrain hai", "one wasn't corrected: its file is damaged"),
    (
      good.replace(": 1,", ": true,"),
      "one --refrain x",
      "one wasn't corrected: its file is damaged",
    ),
    (
      good.replace(`gulab ki si ",`, `gulab ki si ", "note": 1,`),
      "one --no-refrain",
      "one wasn't corrected: the added field note can't be kept, since line 5 would be in full",
    ),
    (
      good.replace("\n}", `, "corrected": "by Mir"}`),
      "one --refrain hai",
      `one wasn't corrected: the added field "corrected" can't be kept`,
    ),
  )
  with_tool(() => {
    write_file("out/one.ghazal.json", file)
    run = run_command("out --correct {arguments}")
    expect run.exit_code == 1 and run.stdout.starts_with("indexed ") and run.stderr.contains(reason)
    expect read_file("out/one.ghazal.json") == file
    expect read_file("out/refrain-index.csv") is not none
  })
}

test "a correction and another run at once act as if one ran after the other" with scenarios {
  set_time_limit(120s)
  other = each("out nadan.txt --replace", "out --correct nadan --no-refrain", "out --review")
  correction = "out --correct nadan --refrain 'kya hai'"
  (first, second) = each((correction, other), (other, correction))
  with_tool(() => {
    _ = store_by_hand("nadan", nadan, [])
    check_concurrent(first, second)
  })
}

test "whatever fails, a poem is corrected or as it was" with scenarios {
  with_tool(() => {
    _ = store_by_hand("nadan", nadan, [])
    check_all_or_nothing("out --correct nadan --refrain 'kya hai'", reads: ["out", "out --review"])
  })
}

const spellings_of_hai = "hai = hay\nہے = ھے\n"

test "a refresh takes up a new spelling, and a second one changes nothing" with scenarios {
  total = "indexed 3 poems, 2 with a refrain\n"
  with_tool(() => {
    write_file("nadan.txt", nadan_in_urdu)
    write_file("hasti.txt", hasti_with_hay)
    write_file("chiragh.txt", chiragh)
    expect run_command("out nadan.txt hasti.txt chiragh.txt") == CommandResult {
      stdout: "nadan: no refrain\nhasti: refrain in 3 lines: ki si hai\nchiragh: no refrain\n"
        + "indexed 3 poems, 1 with a refrain\n",
    }

    write_file("list", spellings_of_hai)
    expect run_command("out --refresh --variants list") == CommandResult {
      stdout: "hasti: refrain in 4 lines: ki si hai\nnadan: refrain in 3 lines: کیا ہے\n"
        + "refreshed 3 poems, 2 changed\n{total}",
    }

    expect expanded("hasti") == hasti_with_hay and expanded("nadan") == nadan_in_urdu
    expect index_rows() == ["کیا ہے,ا,nadan", "ki si hai,ab,hasti", ",an,chiragh"]
    expect run_command("out --refresh --variants list")
      == CommandResult { stdout: "refreshed 3 poems, 0 changed\n{total}" }
    expect run_command("out --review --variants list")
      == CommandResult { stdout: "reviewed 3 poems, 0 in doubt\n" }
  })
}

test "a refresh covers the old writer's files, and goes past a damaged one" with scenarios {
  damaged = each("\{", "\u{feff}{OldArchive.store(umeed, [])}", with_mark(`{"format": 2}`))
  with_tool(() => {
    write_file("list", spellings_of_hai)
    write_file("out/broken.ghazal.json", damaged)
    _ = store_by_hand("umeed", umeed, ["aati"])
    same = store_by_hand("hasti", hasti_with_hay, ["ki si hay", "ki si hai"])
    run = run_command("out --refresh --variants list")
    expect run.exit_code == 1 and run.stderr.contains("poem broken wasn't refreshed")
    expect run.stdout == """
      umeed: refrain in 3 lines: nahin aati
      refreshed 2 poems, 1 changed
      indexed 2 poems, 2 with a refrain

      """

    expect read_file("out/broken.ghazal.json") == damaged
    expect read_file("out/hasti.ghazal.json") == same and expanded("umeed") == umeed
  })
}

test "a refresh needs no variants, and no source file" with scenarios {
  with_tool(() => {
    write_file("out/umeed.ghazal.json", OldArchive.store(umeed, []))
    expect run_command("out --refresh") == CommandResult {
      stdout: "umeed: refrain in 3 lines: nahin aati\nrefreshed 1 poem, 1 changed\n"
        + "indexed 1 poem, 1 with a refrain\n",
    }
  })
}

test "a refresh counts the poems that it has to keep, and says why on the side" with scenarios {
  short = OldArchive.store(umeed, ["aati"])
  files: List<(Text, Text)> = [
    ("corrected", with_mark(short)),
    ("entered", OldArchive.store(lone_couplet, ["ki si hai"])),
    ("poet", short.replace("\n}", `, "poet": "Ghalib"}`)),
  ]
  with_tool(() => {
    for (name, file) in files { write_file("out/{name}.ghazal.json", file) }
    expect run_command("out --refresh") == CommandResult {
      stdout: "refreshed 3 poems, 0 changed\nindexed 3 poems, 3 with a refrain\n",
      stderr: """
        ghazal: entered: kept the stored refrain, which would lose a word
        ghazal: poet: kept the stored file, which has added fields

        """,
    }

    for (name, file) in files { expect read_file("out/{name}.ghazal.json") == file }
  })
}

test "a refresh doesn't make a missing archive" with scenarios {
  with_tool(() => {
    for folder in ["missing", "missing", "a.txt"] {
      run = run_command("{folder} --refresh")
      expect run.exit_code == 2 and run.stdout == "" and run.stderr.contains(folder)
    }
  })
}

test "a refresh stores a poem just if its refrain gains words and loses none" (
  endings: Endings,
  is_listed_first: Bool,
) with scenarios {
  set_time_limit(120s)
  (text, spellings) = drawn_poem(endings)
  with_tool(() => {
    var expected = store_by_hand("one", text, spellings)
    for is_listed in [is_listed_first, not is_listed_first] {
      flags = if is_listed { "--variants list" } else { "" }

      // A second archive shows what's found now, whatever was stored.
      fresh = run_command("fresh one.txt --replace {flags}")
      found = read_file("fresh/one.ghazal.json") else panic("the poem wasn't stored")
      (had, has) = (refrain_places(expected), refrain_places(found))

      var report = "refreshed 1 poem, 0 changed\n"
      if has.has_all(had) and has != had {
        expected = found
        report = "{fresh.stdout.lines()[0]}\nrefreshed 1 poem, 1 changed\n"
      }

      for printed in [report, "refreshed 1 poem, 0 changed\n"] {
        run = run_command("out --refresh {flags}")
        expect run.exit_code == 0 and run.stdout.starts_with(printed)
        expect read_file("out/one.ghazal.json") == expected and expanded("one") == text
      }
    }
  })
}

test "a refresh and another run at once act as if one ran after the other" with scenarios {
  set_time_limit(120s)
  other = each("out --refresh", "out --correct nadan --no-refrain", "out new/nadan.txt --replace")
  refresh = "out --refresh --variants list"
  (first, second) = each((refresh, other), (other, refresh))
  with_tool(() => {
    _ = store_by_hand("nadan", nadan, [])
    write_file("new/nadan.txt", plain)
    check_concurrent(first, second)
  })
}

test "whatever fails, a poem is refreshed or as it was" with scenarios {
  with_tool(() => {
    _ = store_by_hand("nadan", nadan, [])
    check_all_or_nothing("out --refresh --variants list", reads: ["out", "out --review"])
  })
}

test "different letters don't rhyme because they have the same mark" with scenarios {
  with_tool(() => {
    for (name, text) in [("saaf", saaf), ("saaz", saaz), ("jagat", jagat), ("ghalat", ghalat)] {
      write_file("{name}.txt", text)
    }

    expect run_command("out saaf.txt saaz.txt jagat.txt ghalat.txt") == CommandResult {
      stdout: "saaf: no refrain\nsaaz: refrain in 4 lines: है\njagat: no refrain\n"
        + "ghalat: no refrain\nindexed 4 poems, 1 with a refrain\n",
    }

    expect index_rows() == ["है,ाज़,saaz", ",hai,ghalat", ",है,jagat", ",है,saaf"]
    expect run_command("out --review").stdout == """
      ghalat: no refrain, but 3 of 6 lines end in: hai
      jagat: no refrain, but 4 of 8 lines end in: है
      saaf: no refrain, but 3 of 6 lines end in: है
      saaz: line 6 departs: ये मेरा इश्क़ है
      reviewed 4 poems, 4 in doubt

      """
  })
}

test "a false refrain that's already stored outlasts a refresh, until --replace" with scenarios {
  with_tool(() => {
    file = store_by_hand("saaf", saaf, ["है"])
    expect run_command("out --refresh").stdout.starts_with("refreshed 1 poem, 0 changed\n")
    expect read_file("out/saaf.ghazal.json") == file
    expect run_command("out saaf.txt --replace").stdout.starts_with("saaf: no refrain\n")
  })
}

test "listing a word that has an optional mark in one line doesn't make a refrain" with scenarios {
  with_tool(() => {
    write_file("safar.txt", safar)
    write_file("hua.txt", hua)
    write_file("list", "کیوں کر = کیونکر\nہوا = ھوا\n")
    total = "indexed 2 poems, 0 with a refrain\n"
    expect run_command("out safar.txt hua.txt --variants list")
      == CommandResult { stdout: "safar: no refrain\nhua: no refrain\n{total}" }
    expect run_command("out --refresh --variants list")
      == CommandResult { stdout: "refreshed 2 poems, 0 changed\n{total}" }
  })
}

test "a Devanagari vowel rhymes with its own sign" with scenarios {
  total = "indexed 1 poem, 1 with a refrain\n"
  with_tool(() => {
    write_file("nadan.txt", nadan_in_devanagari)
    expect run_command("out nadan.txt").stdout == "nadan: refrain in 5 lines: क्या है\n{total}"
    expect index_rows() == ["क्या है,ा,nadan"]
    expect run_command("out --review").stdout == "reviewed 1 poem, 0 in doubt\n"

    // A refresh takes this up for a poem that was stored without the lines in हुआ and दुआ.
    spans = Map.of([1, 3, 5], at => {
      end = nadan_in_devanagari.lines()[at].size
      (at, stored.Span { start: end - "क्या है".size, end })
    })

    write_file(
      "out/nadan.ghazal.json",
      Stored.new(nadan_in_devanagari.split('\n').list(), spans).encode(),
    )
    expect run_command("out --refresh").stdout
      == "nadan: refrain in 5 lines: क्या है\nrefreshed 1 poem, 1 changed\n{total}"
  })
}

test "a listed phrase is found and corrected with a variant of one of its words" with scenarios {
  total = "indexed 2 poems, 2 with a refrain\n"
  with_tool(() => {
    write_file("liye.txt", liye)
    write_file("ranjish.txt", ranjish)
    write_file("list", "کے لیے = کیلئے\nلیے = لئے\n")
    expect run_command("out liye.txt ranjish.txt --variants list") == CommandResult {
      stdout: "liye: refrain in 3 lines: کے لئے\nranjish: refrain in 3 lines: کے لئے آ\n{total}",
    }

    expect index_rows() == ["کے لیے,انے,liye", "کے لیے آ,انے,ranjish"]
    expect run_command("out --correct ranjish --refrain 'کے لئے آ' --variants list")
      == CommandResult { stdout: "ranjish: corrected, refrain in 3 lines: کے لئے آ\n{total}" }
    expect expanded("liye") == liye and expanded("ranjish") == ranjish
  })
}

test "an option that's given twice is named, and nothing is written" with scenarios {
  (arguments, option) = each(
    ("hasti.txt --variants a.list --variants b.list", "--variants"),
    ("--review --variants=a.list --variants a.list", "--variants"),
    ("--refresh --variants a.list --variants b.list", "--variants"),
    ("--correct hasti --refrain 'ki si hai' --refrain 'ki si hay'", "--refrain"),
    ("--correct a --no-refrain --correct hasti", "--correct"),
  )
  with_tool(() => {
    write_file("hasti.txt", hasti_in_two_spellings)
    write_file("a.list", "hai = hay\n")
    write_file("b.list", "kya = kia\n")
    expect run_command("out hasti.txt --variants a.list").stdout
      == "hasti: refrain in 3 lines: ki si hai\nindexed 1 poem, 1 with a refrain\n"

    (file, rows) = (read_file("out/hasti.ghazal.json"), index_rows())
    for folder in ["out", "fresh"] {
      run = run_command("{folder} {arguments}")
      expect run.exit_code == 2 and run.stdout == ""
      expect run.stderr.contains("{option} was given twice")
    }

    expect read_file("out/hasti.ghazal.json") == file and index_rows() == rows
    expect run_command("fresh --review").exit_code == 2  // It's still missing.
  })
}

test "a flag that's given twice counts once" with scenarios {
  with_tool(() => {
    expect run_command("out a.txt --replace --replace").exit_code == 0
    for flags in [
      "--review --review",
      "--refresh --refresh",
      "--correct a --no-refrain --no-refrain",
    ] {
      expect run_command("out {flags}").exit_code == 0
    }
  })
}
