// Runs with --review.
import server/scenarios { CommandResult, read_file, run_command, write_file }
import ../main { store_by_hand, store_doubtful_poems, with_tool }
import ../old_archive { OldArchive }
import ../testing/edits { with_mark }
import ../testing/poems { hasti, hua, nadan }

test "a review prints the doubts in order of name" with scenarios {
  with_tool(() => {
    store_doubtful_poems()
    expect run_command("out --review") == CommandResult {
      stdout: """
        hasti: line 8 departs: halat ab iztirab ki si hay
        nadan: no refrain, but 4 of 7 lines end in: hai
        umeed: before the refrain, 2 of 4 lines have: نہیں
        reviewed 4 poems, 3 in doubt

        """,
    }
  })
}

test "a review uses the variants, counts a poem once, and makes no index" with scenarios {
  with_tool(() => {
    _ = store_by_hand("one", "{nadan}\nzaban\nkuch \u{1b}aur", ["hai"])
    expect run_command("out --review --variants list") == CommandResult {
      stdout: """
        one: before the refrain, 3 of 3 lines have: kya
        one: line 8 departs: kuch \u{fffd}aur
        reviewed 1 poem, 1 in doubt

        """,
    }

    expect read_file("out/refrain-index.csv") is none
  })
}

test "a review counts a corrected poem, but doesn't doubt it" with scenarios {
  file = OldArchive.store(hasti, [])
  with_tool(() => {
    write_file("out/a.ghazal.json", with_mark(file))
    write_file("out/b.ghazal.json", with_mark(file).replace("true", "false"))
    expect run_command("out --review") == CommandResult {
      stdout: "b: no refrain, but 3 of 4 lines end in: hai\nreviewed 2 poems, 1 in doubt\n",
    }
  })
}

test "a review reports a damaged file, and doesn't count it" with scenarios {
  damaged = each("half a poem", "\u{feff}{OldArchive.store("hua hai\ndawa hai", [])}")
  with_tool(() => {
    expect run_command("out b.txt").exit_code == 0
    write_file("out/a.ghazal.json", damaged)
    run = run_command("out --review")
    expect run.exit_code == 1 and run.stdout == "reviewed 1 poem, 0 in doubt\n"
    expect run.stderr.contains("poem a is left out of the review")
  })
}

test "a review doesn't make a missing archive" with scenarios {
  with_tool(() => {
    for folder in ["out", "out", "a.txt"] {
      run = run_command("{folder} --review")
      expect run.exit_code == 2 and run.stdout == "" and run.stderr.contains(folder)
    }
  })
}
