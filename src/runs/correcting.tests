// Runs with --correct. adding.tests has what happens when a corrected poem is supplied again.
import server/scenarios {
  CommandResult, check_all_or_nothing, check_concurrent, read_file, run_command, write_file,
}
import ../main { expanded, index_rows, store_by_hand, store_doubtful_poems, with_tool }
import ../old_archive { OldArchive }
import ../testing/poems { hasti, nadan }

test "corrections are indexed, outlast --replace and leave the review" with scenarios {
  total = "indexed 4 poems, 3 with a refrain\n"
  with_tool(() => {
    store_doubtful_poems()
    expect run_command("out --correct nadan --refrain 'kya hai'") == CommandResult {
      stdout: "nadan: corrected, refrain in 4 lines: kya hai\nindexed 4 poems, 4 with a refrain\n",
    }

    expect run_command("out --correct dil --no-refrain")
      == CommandResult { stdout: "dil: corrected, no refrain\n{total}" }
    expect run_command("out --replace dil.txt nadan.txt hasti.txt") == CommandResult {
      stdout: "dil: kept the correction\nnadan: kept the correction\n"
        + "hasti: refrain in 3 lines: ki si hai\n{total}",
    }

    refused = run_command("out --correct hasti --refrain 'ab ki si hai'")
    expect refused.exit_code == 1 and refused.stdout == total and refused.stderr.contains("hasti")
    expect run_command("out --review") == CommandResult {
      stdout: """
        hasti: line 8 departs: halat ab iztirab ki si hay
        umeed: before the refrain, 2 of 4 lines have: نہیں
        reviewed 4 poems, 2 in doubt

        """,
    }

    expect index_rows()[1..] == ["ki si hai,ab,hasti", "kya hai,a,nadan", ",dil,dil"]
    for name in ["dil", "nadan"] { expect expanded(name) == read_file("{name}.txt") }
  })
}

test "a correction uses the variants, and keeps a departure and an added field" with scenarios {
  text = """
    dil-e-nadan tujhe hua kya hai
    aakhir is dard ki dawa kya hai

    main bhi munh mein zaban rakhta hun
    kaash puchho ki muddaah kia hai

    ham ne mana ki ye ada kya hai
    muft haath aaye to bura nahin

    jaan tum par nisar karta hun
    main nahin jaanta dua kya hai

    """
  with_tool(() => {
    file = OldArchive.store(text, ["hai"]).replace("\n}", ",\n  \"poet\": \"Ghalib\"\n}")
    write_file("out/ghalib.ghazal.json", file)
    expect run_command("out --correct ghalib --refrain 'kya hai' --variants list")
      == CommandResult {
        stdout: "ghalib: corrected, refrain in 4 lines: kya hai\nindexed 1 poem, 1 with a refrain\n",
      }

    corrected = read_file("out/ghalib.ghazal.json") else panic("the poem is gone")
    expect corrected.starts_with("\{\n  \"corrected\": true,\n")
    expect corrected.ends_with("],\n  \"poet\": \"Ghalib\"\n}\n")
    expect corrected.contains(`"ham ne mana ki ye ada kya hai",`) and expanded("ghalib") == text
  })
}

test "a poem can be corrected again, to fewer words or to what it has" with scenarios {
  steps: List<(Text, Text)> = [
    ("ki si hai", "3 lines: ki si hai"),
    ("ki si hai", "3 lines: ki si hai"),
    ("hai", "3 lines: hai"),
    ("kya kahiye", "1 line: kya kahiye"),
  ]
  with_tool(() => {
    _ = store_by_hand("one", hasti, ["ki si hai"])
    for (typed, report) in steps {
      expect run_command("out --correct one --refrain '{typed}'") == CommandResult {
        stdout: "one: corrected, refrain in {report}\nindexed 1 poem, 1 with a refrain\n",
      }

      expect run_command("out one.txt").stdout.starts_with("one: kept the correction\n")
      expect expanded("one") == hasti
    }
  })
}

test "a refused correction says why, leaves the file and rebuilds the index" with scenarios {
  good = OldArchive.store(hasti, ["hai"])
  (file, arguments, reason) = each(
    (good, "two --no-refrain", "two wasn't corrected: the archive has no poem"),
    (good, "../out/one --no-refrain", "../out/one wasn't corrected"),
    (good, "one --refrain nahin", "one wasn't corrected: no line ends in those words"),
    ("\u{feff}{good}", "one --refrain hai", "one wasn't corrected: its file is damaged"),
    (
      good.replace(": 1,", ": true,"),
      "one --refrain x",
      "one wasn't corrected: its file is damaged",
    ),
    (
      good.replace(`gulab ki si ",`, `gulab ki si ", "note": 1,`),
      "one --no-refrain",
      "one wasn't corrected: the added field note can't be kept, since line 5 would be in full",
    ),
    (
      good.replace("\n}", `, "corrected": "by Mir"}`),
      "one --refrain hai",
      `one wasn't corrected: the added field "corrected" can't be kept`,
    ),
  )
  with_tool(() => {
    write_file("out/one.ghazal.json", file)
    run = run_command("out --correct {arguments}")
    expect run.exit_code == 1 and run.stdout.starts_with("indexed ") and run.stderr.contains(reason)
    expect read_file("out/one.ghazal.json") == file
    expect read_file("out/refrain-index.csv") is not none
  })
}

test "a poem whose correction is refused is indexed with the refrain that it had" with scenarios {
  file = OldArchive.store(hasti, ["ki si hai"]).replace(`gulab ",`, `gulab ", "note": "Mir",`)
  with_tool(() => {
    write_file("out/hasti.ghazal.json", file)
    run = run_command("out --correct hasti --no-refrain")
    expect run.exit_code == 1 and run.stderr.contains("note")
    expect run.stdout == "indexed 1 poem, 1 with a refrain\n"
  })
}

test "a correction and another run at once act as if one ran after the other" with scenarios {
  set_time_limit(120s)
  other = each("out nadan.txt --replace", "out --correct nadan --no-refrain", "out --review")
  correction = "out --correct nadan --refrain 'kya hai'"
  (first, second) = each((correction, other), (other, correction))
  with_tool(() => {
    _ = store_by_hand("nadan", nadan, [])
    check_concurrent(first, second)
  })
}

test "whatever fails, a poem is corrected or as it was" with scenarios {
  with_tool(() => {
    _ = store_by_hand("nadan", nadan, [])
    check_all_or_nothing("out --correct nadan --refrain 'kya hai'", reads: ["out", "out --review"])
  })
}
