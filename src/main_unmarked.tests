// These tests run the real main with --unmarked.
import server/scenarios { CommandResult, run_command, write_file }
import ./drafts { Strokes }
import ./main { with_tool, write_drafts }
import ./recognition_model
import ./unmarked_model

fn write_stories_with_gaps() {
  write_file("1.txt", "1. ᎩᏟ [ᎠᎹ||water] ᎤᏚᎵᎭ.\n[ᎣᏍᏓ ᏑᎾᎴᎢ||good morning]! Wado.\n")
  write_file("2.txt", "[ᎩᏟ||dog] ᎠᎹ ᎤᏚᎵᎭ, “wado” ᎩᏟ.\nᎣᏍᏓ ᏑᎾᎴᎢ! ᎣᏍᏓ [ᎠᎹ||water]Ᏹ.\n")
}

test "--unmarked lists and counts only the chosen lesson's words" with scenarios {
  with_tool(() => {
    write_stories_with_gaps()
    expect run_command("--unmarked --lesson 2 1.txt 2.txt") == CommandResult {
      stdout: """
        2.txt:1:11: ᎠᎹ (1 time)
        2.txt:1:14: ᎤᏚᎵᎭ (1 time)
        2.txt:1:21: wado (1 time)
        2.txt:1:27: ᎩᏟ (1 time)
        2.txt:2:1: ᎣᏍᏓ (2 times)
        2.txt:2:5: ᏑᎾᎴᎢ (1 time)

        """,
    }

    expect run_command("--unmarked --lesson 1 ./1.txt 2.txt").stdout
      == "./1.txt:1:4: ᎩᏟ (1 time)\n./1.txt:1:19: ᎤᏚᎵᎭ (1 time)\n./1.txt:2:27: Wado (1 time)\n"
  })
}

test "--unmarked leaves out what --mark-once recognizes" with scenarios {
  with_tool(() => {
    write_stories_with_gaps()
    expect run_command("--unmarked --mark-once 1.txt 2.txt") == CommandResult {
      stdout: """
        1.txt:1:4: ᎩᏟ (1 time)
        1.txt:1:19: ᎤᏚᎵᎭ (2 times)
        1.txt:2:27: Wado (2 times)
        2.txt:2:11: ᎣᏍᏓ (1 time)

        """,
    }
  })
}

test "--unmarked prints nothing if all is marked, and stops at a mistake" with scenarios {
  with_tool(() => {
    expect run_command("--unmarked water salt") == CommandResult {}
    expect run_command("--unmarked --lesson 1 water unglossed")
      == CommandResult { exit_code: 1, stderr: "unglossed:1:1: this mark has no gloss\n" }
  })
}

test "--unmarked keeps a bracket whose partner is in the word, but no last : or ?" with scenarios {
  with_tool(() => {
    write_file("1.txt", "tsalag(i) (a)ma (ama) gili: gili?\n(Tsalag(i)), ama.\n")
    expect run_command("--unmarked {each("", "--no-repeats ")}1.txt") == CommandResult {
      stdout: """
        1.txt:1:1: tsalag(i) (2 times)
        1.txt:1:11: (a)ma (1 time)
        1.txt:1:18: ama (2 times)
        1.txt:1:23: gili (2 times)

        """,
    }
  })
}

test "--unmarked lists the word after an ellipsis or a row of hyphens" with scenarios {
  with_tool(() => {
    write_file("1.txt", "[ᏩᏙ||thank you]...ᎩᏟ ᎠᎹ--ᎩᏟ…ᎠᎹ a.ma tsi-sa\n")
    expect run_command("--unmarked 1.txt") == CommandResult {
      stdout: """
        1.txt:1:19: ᎩᏟ (2 times)
        1.txt:1:22: ᎠᎹ (2 times)
        1.txt:1:32: a.ma (1 time)
        1.txt:1:37: tsi-sa (1 time)

        """,
    }
  })
}

test "--unmarked lists what the model does" (strokes: Strokes, is_marked_once: Bool)
    with scenarios {
  course = drafts.typed(strokes)
  ambiguities = if is_marked_once { recognition_model.ambiguities(course) } else { [] }
  with_tool(() => {
    option = if is_marked_once { "--mark-once " } else { "" }
    result = run_command("--unmarked {option}{write_drafts(course).join(" ")}")
    if ambiguities.is_empty() {
      expect result == CommandResult { stdout: unmarked_model.listing(course, is_marked_once) }
    } else {
      expect result.exit_code == 1 and result.stdout == ""
      expect result.stderr.count("\n") == ambiguities.size
    }
  })
}
