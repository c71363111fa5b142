// Runs with --refresh.
import server/scenarios {
  CommandResult, check_all_or_nothing, check_concurrent, read_file, run_command, write_file,
}
import ../main { expanded, index_rows, store_by_hand, with_tool }
import ../old_archive { OldArchive }
import ../testing/drawn { Endings, drawn_poem, refrain_places }
import ../testing/edits { with_mark }
import ../testing/poems {
  chiragh, hasti_with_hay, lone_couplet, nadan, nadan_in_urdu, plain, saaf, umeed,
}

const spellings_of_hai = "hai = hay\nہے = ھے\n"

test "a refresh takes up a new spelling, and a second one changes nothing" with scenarios {
  total = "indexed 3 poems, 2 with a refrain\n"
  with_tool(() => {
    write_file("nadan.txt", nadan_in_urdu)
    write_file("hasti.txt", hasti_with_hay)
    write_file("chiragh.txt", chiragh)
    expect run_command("out nadan.txt hasti.txt chiragh.txt") == CommandResult {
      stdout: "nadan: no refrain\nhasti: refrain in 3 lines: ki si hai\nchiragh: no refrain\n"
        + "indexed 3 poems, 1 with a refrain\n",
    }

    write_file("list", spellings_of_hai)
    expect run_command("out --refresh --variants list") == CommandResult {
      stdout: "hasti: refrain in 4 lines: ki si hai\nnadan: refrain in 3 lines: کیا ہے\n"
        + "refreshed 3 poems, 2 changed\n{total}",
    }

    expect expanded("hasti") == hasti_with_hay and expanded("nadan") == nadan_in_urdu
    expect index_rows() == ["کیا ہے,ا,nadan", "ki si hai,ab,hasti", ",an,chiragh"]
    expect run_command("out --refresh --variants list")
      == CommandResult { stdout: "refreshed 3 poems, 0 changed\n{total}" }
    expect run_command("out --review --variants list")
      == CommandResult { stdout: "reviewed 3 poems, 0 in doubt\n" }
  })
}

test "a refresh needs no variants, and no source file" with scenarios {
  with_tool(() => {
    write_file("out/umeed.ghazal.json", OldArchive.store(umeed, []))
    expect run_command("out --refresh") == CommandResult {
      stdout: "umeed: refrain in 3 lines: nahin aati\nrefreshed 1 poem, 1 changed\n"
        + "indexed 1 poem, 1 with a refrain\n",
    }
  })
}

test "a refresh covers the old writer's files, and goes past a damaged one" with scenarios {
  damaged = each("\{", "\u{feff}{OldArchive.store(umeed, [])}", with_mark(`{"format": 2}`))
  with_tool(() => {
    write_file("list", spellings_of_hai)
    write_file("out/broken.ghazal.json", damaged)
    _ = store_by_hand("umeed", umeed, ["aati"])
    same = store_by_hand("hasti", hasti_with_hay, ["ki si hay", "ki si hai"])
    run = run_command("out --refresh --variants list")
    expect run.exit_code == 1 and run.stderr.contains("poem broken wasn't refreshed")
    expect run.stdout == """
      umeed: refrain in 3 lines: nahin aati
      refreshed 2 poems, 1 changed
      indexed 2 poems, 2 with a refrain

      """

    expect read_file("out/broken.ghazal.json") == damaged
    expect read_file("out/hasti.ghazal.json") == same and expanded("umeed") == umeed
  })
}

test "a refresh counts the poems that it has to keep, and says why on the side" with scenarios {
  short = OldArchive.store(umeed, ["aati"])
  files: List<(Text, Text)> = [
    ("corrected", with_mark(short)),
    ("entered", OldArchive.store(lone_couplet, ["ki si hai"])),
    ("poet", short.replace("\n}", `, "poet": "Ghalib"}`)),
  ]
  with_tool(() => {
    for (name, file) in files { write_file("out/{name}.ghazal.json", file) }
    expect run_command("out --refresh") == CommandResult {
      stdout: "refreshed 3 poems, 0 changed\nindexed 3 poems, 3 with a refrain\n",
      stderr: """
        ghazal: entered: kept the stored refrain, which would lose a word
        ghazal: poet: kept the stored file, which has added fields

        """,
    }

    for (name, file) in files { expect read_file("out/{name}.ghazal.json") == file }
  })
}

test "the poems that a refresh keeps don't hold up one that changes" with scenarios {
  short = OldArchive.store(umeed, ["aati"])
  with_tool(() => {
    write_file("out/corrected.ghazal.json", with_mark(short))
    write_file("out/poet.ghazal.json", short.replace("\n}", `, "poet": "Ghalib"}`))
    write_file("out/sher.ghazal.json", OldArchive.store(lone_couplet, ["ki si hai"]))
    write_file("out/umeed.ghazal.json", short)
    run = run_command("out --refresh")
    expect run.exit_code == 0 and run.stderr.contains("sher")
    expect run.stdout == """
      umeed: refrain in 3 lines: nahin aati
      refreshed 4 poems, 1 changed
      indexed 4 poems, 4 with a refrain

      """
  })
}

test "a false refrain that's already stored outlasts a refresh, until --replace" with scenarios {
  with_tool(() => {
    file = store_by_hand("saaf", saaf, ["है"])
    expect run_command("out --refresh").stdout.starts_with("refreshed 1 poem, 0 changed\n")
    expect read_file("out/saaf.ghazal.json") == file
    expect run_command("out saaf.txt --replace").stdout.starts_with("saaf: no refrain\n")
  })
}

test "a refresh doesn't make a missing archive" with scenarios {
  with_tool(() => {
    for folder in ["missing", "missing", "a.txt"] {
      run = run_command("{folder} --refresh")
      expect run.exit_code == 2 and run.stdout == "" and run.stderr.contains(folder)
    }
  })
}

test "a refresh stores a poem just if its refrain gains words and loses none" (
  endings: Endings,
  is_listed_first: Bool,
) with scenarios {
  set_time_limit(120s)
  (text, spellings) = drawn_poem(endings)
  with_tool(() => {
    var expected = store_by_hand("one", text, spellings)
    for is_listed in [is_listed_first, not is_listed_first] {
      flags = if is_listed { "--variants list" } else { "" }

      // A second archive shows what's found now, whatever was stored.
      fresh = run_command("fresh one.txt --replace {flags}")
      found = read_file("fresh/one.ghazal.json") else panic("the poem wasn't stored")
      (had, has) = (refrain_places(expected), refrain_places(found))

      var report = "refreshed 1 poem, 0 changed\n"
      if has.has_all(had) and has != had {
        expected = found
        report = "{fresh.stdout.lines()[0]}\nrefreshed 1 poem, 1 changed\n"
      }

      for printed in [report, "refreshed 1 poem, 0 changed\n"] {
        run = run_command("out --refresh {flags}")
        expect run.exit_code == 0 and run.stdout.starts_with(printed)
        expect read_file("out/one.ghazal.json") == expected and expanded("one") == text
      }
    }
  })
}

test "a refresh and another run at once act as if one ran after the other" with scenarios {
  set_time_limit(120s)
  other = each("out --refresh", "out --correct nadan --no-refrain", "out new/nadan.txt --replace")
  refresh = "out --refresh --variants list"
  (first, second) = each((refresh, other), (other, refresh))
  with_tool(() => {
    _ = store_by_hand("nadan", nadan, [])
    write_file("new/nadan.txt", plain)
    check_concurrent(first, second)
  })
}

test "whatever fails, a poem is refreshed or as it was" with scenarios {
  with_tool(() => {
    _ = store_by_hand("nadan", nadan, [])
    check_all_or_nothing("out --refresh --variants list", reads: ["out", "out --review"])
  })
}
