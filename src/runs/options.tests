// Command lines that are refused, and options that are repeated.
import server/scenarios { CommandResult, read_file, run_command, write_file }
import ../main { expanded, index_rows, store_by_hand, with_tool }
import ../testing/poems { hasti_in_two_spellings, nadan }

test "a mistake in the command stores nothing" with scenarios {
  (arguments, message) = each(
    ("new/a.txt --replace", "two poems are both named a"),
    ("--variants b.txt", "variants: line 1 should have spellings with = between them"),
    ("--variants commas", "variants: line 3 should have spellings with = between them"),
    ("--variants x", "variants: \"x\": no such file or folder"),
  )
  with_tool(() => {
    write_file("commas", "# ours\nhai = hay\nkya, kia\n")
    expect run_command("out a.txt {arguments}")
      == CommandResult { exit_code: 2, stderr: "ghazal: {message}\n" }
    expect expanded("a") is none
  })
}

test "a mistyped option stores nothing" with scenarios {
  with_tool(() => {
    expect run_command("out a.txt --replase").exit_code == 2
    expect expanded("a") is none
  })
}

test "options that don't go together write nothing" with scenarios {
  mistakes: List<Text> = [
    "--review a.txt",
    "--review --replace",
    "--review --variants x",
    "--review --correct nadan --no-refrain",
    "--review --refrain hai",
    "--correct nadan",
    "--correct nadan --refrain hai --no-refrain",
    "--correct nadan --refrain hai a.txt",
    "--correct nadan --no-refrain --replace",
    "--correct nadan --no-refrain --variants x",
    "--correct nadan --refrain ''",
    "--correct nadan --refrain ' ؟ (12) '",
    "a.txt --refrain hai",
    "--no-refrain",
    "--refresh a.txt",
    "--refresh --variants list a.txt",
    "--refresh --replace",
    "--refresh --review",
    "--refresh --correct nadan --no-refrain",
    "--refresh --refrain hai",
    "--refresh --no-refrain",
    "--refresh --variants x",
  ]
  with_tool(() => {
    file = store_by_hand("nadan", nadan, [])
    for mistake in mistakes {
      for folder in ["out", "fresh"] {
        run = run_command("{folder} {mistake}")
        expect run.exit_code == 2 and run.stdout == ""
      }
    }

    expect run_command("fresh --review").exit_code == 2  // It's still missing.

    expect read_file("out/nadan.ghazal.json") == file
    expect read_file("out/refrain-index.csv") is none and expanded("a") is none
  })
}

test "an option that's given twice is named, and nothing is written" with scenarios {
  (arguments, option) = each(
    ("hasti.txt --variants a.list --variants b.list", "--variants"),
    ("--review --variants=a.list --variants a.list", "--variants"),
    ("--refresh --variants a.list --variants b.list", "--variants"),
    ("--correct hasti --refrain 'ki si hai' --refrain 'ki si hay'", "--refrain"),
    ("--correct a --no-refrain --correct hasti", "--correct"),
  )
  with_tool(() => {
    write_file("hasti.txt", hasti_in_two_spellings)
    write_file("a.list", "hai = hay\n")
    write_file("b.list", "kya = kia\n")
    expect run_command("out hasti.txt --variants a.list").stdout
      == "hasti: refrain in 3 lines: ki si hai\nindexed 1 poem, 1 with a refrain\n"

    (file, rows) = (read_file("out/hasti.ghazal.json"), index_rows())
    for folder in ["out", "fresh"] {
      run = run_command("{folder} {arguments}")
      expect run.exit_code == 2 and run.stdout == ""
      expect run.stderr.contains("{option} was given twice")
    }

    expect read_file("out/hasti.ghazal.json") == file and index_rows() == rows
    expect run_command("fresh --review").exit_code == 2  // It's still missing.
  })
}

test "a flag that's given twice counts once" with scenarios {
  with_tool(() => {
    expect run_command("out a.txt --replace --replace").exit_code == 0
    for flags in [
      "--review --review",
      "--refresh --refresh",
      "--correct a --no-refrain --no-refrain",
    ] {
      expect run_command("out {flags}").exit_code == 0
    }
  })
}
