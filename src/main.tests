// These tests run the real main, and the real Python, on a simulated machine.
import server/scenarios {
  CommandResult, check_all_or_nothing, check_concurrent, read_file, run_command, write_file,
}
import ./old_archive { OldArchive }

const ghazal = "\u{feff}hua kya hai\r\ndawa kya  hai?\r\n\r\nbezar\r\nmajra kia hai"
const plain = "ye manzil\nmera dil\nbezar\nwo mehfil\n"

fn with_tool(scene: fn()) {
  scenarios.run(
    main,
    autostart: false,
    files: [("a.txt", ghazal), ("b.txt", plain), ("new/a.txt", plain), ("list", "kya = kia")],
    scene,
  )
}

fn expanded(name: Str) -> Text? { OldArchive.expand(try read_file("out/{name}.ghazal.json")) }

test "poems are stored, and the old reader expands them" with scenarios {
  with_tool(() => {
    expect run_command("out a.txt b.txt --variants list") == CommandResult {
      stdout: "a: refrain in 3 lines: kya hai\nb: no refrain\nindexed 2 poems, 1 with a refrain\n",
    }

    expect expanded("a") == ghazal and expanded("b") == plain
  })
}

test "a poem that can't be read doesn't stop the others" with scenarios {
  with_tool(() => {
    write_file("latin.txt", [0xe9])
    run = run_command("out missing.txt latin.txt b.txt")
    expect run.exit_code == 1
    expect run.stdout == "b: no refrain\nindexed 1 poem, 0 with a refrain\n"
    expect run.stderr.contains("missing.txt") and run.stderr.contains("latin.txt")
    expect expanded("latin") is none
  })
}

test "a poem can be stored again, but another text needs --replace" with scenarios {
  with_tool(() => {
    total = "indexed 1 poem, 1 with a refrain\n"
    expect run_command("out a.txt").stdout == "a: refrain in 3 lines: hai\n{total}"
    expect run_command("out a.txt --variants list").stdout
      == "a: refrain in 3 lines: kya hai\n{total}"

    refused = run_command("out new/a.txt")
    expect refused.exit_code == 1 and refused.stderr.contains("--replace")
    expect expanded("a") == ghazal

    expect run_command("out new/a.txt --replace").exit_code == 0
    expect expanded("a") == plain
  })
}

fn index_rows() -> List<Text> {
  file = read_file("out/refrain-index.csv") else panic("there's no index")
  file.lines()[1..].map(row => copy row)
}

test "the index covers earlier runs and the old writer's poems" with scenarios {
  with_tool(() => {
    write_file("out/old.ghazal.json", OldArchive.store("tu kia hai\nguftagu kia hai", ["kia hai"]))
    expect run_command("out") == CommandResult { stdout: "indexed 1 poem, 1 with a refrain\n" }
    expect index_rows() == ["kia hai,u,old"]

    for poem in ["b.txt", "a.txt"] {
      expect run_command("out {poem} --variants list").exit_code == 0
    }

    expect index_rows() == ["kya hai,a,a", "kya hai,u,old", ",il,b"]
  })
}

test "a damaged file is reported, and the rest are indexed" with scenarios {
  with_tool(() => {
    write_file("out/torn.ghazal.json", "half a poem")
    run = run_command("out b.txt")
    expect run.exit_code == 1 and run.stderr.contains("torn is left out of the index")
    expect index_rows() == [",il,b"]
  })
}

test "a damaged file isn't overwritten" with scenarios {
  with_tool(() => {
    write_file("out/a.ghazal.json", "half a poem")
    expect run_command("out a.txt").exit_code == 1
    expect read_file("out/a.ghazal.json") == "half a poem"
  })
}

test "a mistake in the command stores nothing" with scenarios {
  (arguments, message) = each(
    ("new/a.txt --replace", "two poems are both named a"),
    ("--variants b.txt", "variants: line 1 should have spellings with = between them"),
    ("--variants x", "variants: \"x\": no such file or folder"),
  )
  with_tool(() => {
    expect run_command("out a.txt {arguments}")
      == CommandResult { exit_code: 2, stderr: "ghazal: {message}\n" }
    expect expanded("a") is none
  })
}

test "two runs at once act as if one ran after the other" with scenarios {
  second = each("out b.txt", "out new/a.txt")
  with_tool(() => check_concurrent("out a.txt", second))
}

// The old poem has a refrain and the new one doesn't, so the count that `out` prints tells them
// apart.
test "whatever fails, a poem is old or new, and the next run mends the index" with scenarios {
  with_tool(() => {
    expect run_command("out a.txt").exit_code == 0
    check_all_or_nothing("out new/a.txt --replace", reads: ["out"])
  })
}
