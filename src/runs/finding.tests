// Rules of rhyme and of variants, each followed from adding a poem through the other kinds of run.
import server/scenarios { CommandResult, run_command, write_file }
import ../main { expanded, index_rows, with_tool }
import ../stored { Stored }
import ../testing/poems {
  dil, dil_in_urdu, ghalat, hua, jagat, kaiso, liye, nadan_in_devanagari, ranjish, saaf, saaz,
  safar,
}

test "a word that the opening couplet rhymes with isn't a refrain" with scenarios {
  with_tool(() => {
    write_file("dil.txt", dil)
    write_file("urdu.txt", dil_in_urdu)
    expect run_command("out dil.txt urdu.txt") == CommandResult {
      stdout: "dil: no refrain\nurdu: no refrain\nindexed 2 poems, 0 with a refrain\n",
    }

    expect index_rows() == [",ل,urdu", ",il,dil"]
  })
}

test "different letters don't rhyme because they have the same mark" with scenarios {
  with_tool(() => {
    for (name, text) in [("saaf", saaf), ("saaz", saaz), ("jagat", jagat), ("ghalat", ghalat)] {
      write_file("{name}.txt", text)
    }

    expect run_command("out saaf.txt saaz.txt jagat.txt ghalat.txt") == CommandResult {
      stdout: "saaf: no refrain\nsaaz: refrain in 4 lines: है\njagat: no refrain\n"
        + "ghalat: no refrain\nindexed 4 poems, 1 with a refrain\n",
    }

    expect index_rows() == ["है,ाज़,saaz", ",hai,ghalat", ",है,jagat", ",है,saaf"]
    expect run_command("out --review").stdout == """
      ghalat: no refrain, but 3 of 6 lines end in: hai
      jagat: no refrain, but 4 of 8 lines end in: है
      saaf: no refrain, but 3 of 6 lines end in: है
      saaz: line 6 departs: ये मेरा इश्क़ है
      reviewed 4 poems, 4 in doubt

      """
  })
}

test "a Devanagari vowel rhymes with its own sign" with scenarios {
  total = "indexed 1 poem, 1 with a refrain\n"
  with_tool(() => {
    write_file("nadan.txt", nadan_in_devanagari)
    expect run_command("out nadan.txt").stdout == "nadan: refrain in 5 lines: क्या है\n{total}"
    expect index_rows() == ["क्या है,ा,nadan"]
    expect run_command("out --review").stdout == "reviewed 1 poem, 0 in doubt\n"

    // A refresh takes this up for a poem that was stored without the lines in हुआ and दुआ.
    spans = Map.of([1, 3, 5], at => {
      end = nadan_in_devanagari.lines()[at].size
      (at, stored.Span { start: end - "क्या है".size, end })
    })

    write_file(
      "out/nadan.ghazal.json",
      Stored.new(nadan_in_devanagari.split('\n').list(), spans).encode(),
    )
    expect run_command("out --refresh").stdout
      == "nadan: refrain in 5 lines: क्या है\nrefreshed 1 poem, 1 changed\n{total}"
  })
}

test "listing a word that has an optional mark in one line doesn't make a refrain" with scenarios {
  with_tool(() => {
    write_file("safar.txt", safar)
    write_file("hua.txt", hua)
    write_file("list", "کیوں کر = کیونکر\nہوا = ھوا\n")
    total = "indexed 2 poems, 0 with a refrain\n"
    expect run_command("out safar.txt hua.txt --variants list")
      == CommandResult { stdout: "safar: no refrain\nhua: no refrain\n{total}" }
    expect run_command("out --refresh --variants list")
      == CommandResult { stdout: "refreshed 2 poems, 0 changed\n{total}" }
  })
}

test "a listed phrase is found and corrected with a variant of one of its words" with scenarios {
  total = "indexed 2 poems, 2 with a refrain\n"
  with_tool(() => {
    write_file("liye.txt", liye)
    write_file("ranjish.txt", ranjish)
    write_file("list", "کے لیے = کیلئے\nلیے = لئے\n")
    expect run_command("out liye.txt ranjish.txt --variants list") == CommandResult {
      stdout: "liye: refrain in 3 lines: کے لئے\nranjish: refrain in 3 lines: کے لئے آ\n{total}",
    }

    expect index_rows() == ["کے لیے,انے,liye", "کے لیے آ,انے,ranjish"]
    expect run_command("out --correct ranjish --refrain 'کے لئے آ' --variants list")
      == CommandResult { stdout: "ranjish: corrected, refrain in 3 lines: کے لئے آ\n{total}" }
    expect expanded("liye") == liye and expanded("ranjish") == ranjish
  })
}

test "a spelling that's two steps of variants away departs" with scenarios {
  with_tool(() => {
    write_file("step.txt", kaiso)
    write_file("list", "kyun kar = kaise\nkyun = kyon\nkaise ho = kaiso\n")
    expect run_command("out step.txt --variants list") == CommandResult {
      stdout: "step: refrain in 3 lines: kaiso\nindexed 1 poem, 1 with a refrain\n",
    }

    write_file("out/broken.ghazal.json", "\{")
    run = run_command("out --review --review --variants list")
    expect run.exit_code == 1 and run.stderr.contains("broken")
    expect run.stdout
      == "step: line 8 departs: haya hai aur yahi justaju kyon kar ho\nreviewed 1 poem, 1 in doubt\n"
  })
}
