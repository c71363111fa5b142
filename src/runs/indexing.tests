// The index, which each run but a review rebuilds.
import server/scenarios { CommandResult, read_file, run_command, write_file }
import ../main { index_rows, with_tool }
import ../old_archive { OldArchive }
import ../testing/poems { hasti, liye }

test "the index covers earlier runs and the old writer's poems" with scenarios {
  with_tool(() => {
    write_file("out/old.ghazal.json", OldArchive.store("tu kia hai\nguftagu kia hai", ["kia hai"]))
    expect run_command("out") == CommandResult { stdout: "indexed 1 poem, 1 with a refrain\n" }
    expect index_rows() == ["kia hai,u,old"]

    for poem in ["b.txt", "a.txt"] {
      expect run_command("out {poem} --variants list").exit_code == 0
    }

    expect index_rows() == ["kya hai,a,a", "kya hai,u,old", ",il,b"]
  })
}

test "one poem's slip doesn't head its whole group in the index" with scenarios {
  with_tool(() => {
    write_file("aaa.txt", hasti.replace("ki si hai", "kisi-hai"))
    write_file("hasti.txt", hasti)
    write_file("mir.txt", hasti)
    expect run_command("out aaa.txt hasti.txt mir.txt") == CommandResult {
      stdout: """
        aaa: refrain in 3 lines: kisi-hai
        hasti: refrain in 3 lines: ki si hai
        mir: refrain in 3 lines: ki si hai
        indexed 3 poems, 3 with a refrain

        """,
    }

    expect index_rows() == ["ki si hai,ab,aaa", "ki si hai,ab,hasti", "ki si hai,ab,mir"]
  })
}

test "a listed phrase has one heading, whichever variants its words have" with scenarios {
  (list, heading) =
    each(("لیے = لئے\nکیلئے = کے لیے", "کیلئے"), ("لئے = لیے\nکے لیے = کیلئے", "کے لیے"))
  with_tool(() => {
    write_file("x.txt", liye.replace("کیلئے", "کے لیے").replace("لئے", "لیے"))
    write_file("y.txt", liye.replace("کیلئے", "کے لئے"))
    write_file("list", list)
    expect run_command("out x.txt y.txt --variants list").exit_code == 0
    expect index_rows() == ["{heading},انے,x", "{heading},انے,y"]
  })
}

test "a file that was only laid out again is still indexed" with scenarios {
  with_tool(() => {
    write_file("out/old.ghazal.json", OldArchive.store("hua hai", ["hai"]).replace("\n", "\r\n"))
    expect run_command("out").exit_code == 0 and index_rows() == ["hai,,old"]
  })
}

test "a damaged file is reported, and the rest are indexed" with scenarios {
  with_tool(() => {
    write_file("out/torn.ghazal.json", "half a poem")
    run = run_command("out b.txt")
    expect run.exit_code == 1 and run.stderr.contains("torn is left out of the index")
    expect index_rows() == [",il,b"]
  })
}

test "a file that the old reader can't expand is reported as damaged" with scenarios {
  file = OldArchive.store("hua hai", ["hai"])
  damaged = each("\u{feff}{file}", file.replace(`"spelling": 0`, `"spelling": 0.0`))
  with_tool(() => {
    write_file("out/edited.ghazal.json", damaged)
    expect run_command("out") == CommandResult {
      exit_code: 1,
      stdout: "indexed 0 poems, 0 with a refrain\n",
      stderr: "ghazal: the stored poem edited is left out of the index: the old reader can't expand it\n",
    }
  })
}

test "a file with half of a surrogate pair is damaged, and doesn't stop the run" with scenarios {
  file = `{"format": 1, "refrain": [], "lines": ["\ud83d"]}`
  with_tool(() => {
    write_file("out/a.ghazal.json", file)
    run = run_command(each("out b.txt", "out a.txt b.txt"))
    expect run.exit_code == 1 and run.stderr.contains("a is left out of the index")
    expect index_rows() == [",il,b"] and read_file("out/a.ghazal.json") == file
  })
}
