// These tests run the real main with --no-repeats.
import server/scenarios { CommandResult, run_command, write_file }
import ./main { with_tool }

test "--no-repeats helps a recognized word once in each paragraph" with scenarios {
  with_tool(() => {
    write_file(
      "1.txt",
      "[ᏩᏙ||thank you], ᏩᏙ, ᏩᏙ!\n[ᎩᏟ||dog] [ᎠᎹ||water].\nᎩᏟ.\n\nᏩᏙ, ᎩᏟ. ᎠᎹ, ᎠᎹ.\n",
    )
    expect run_command("--no-repeats --mark-once 1.txt") == CommandResult {
      stdout: """
        Lesson 1
        ========

        ᏩᏙ [thank you], ᏩᏙ, ᏩᏙ!
        ᎩᏟ [dog] ᎠᎹ [water].
        ᎩᏟ.

        ᏩᏙ, ᎩᏟ [dog]. ᎠᎹ [water], ᎠᎹ.

        Glossary through lesson 1
        =========================

        ᎠᎹ: water (from lesson 1, met 3 times)
        ᎩᏟ: dog (from lesson 1, met 3 times)
        ᏩᏙ: thank you (from lesson 1, met 4 times)

        """,
    }
  })
}

test "--no-repeats starts again with each story" with scenarios {
  with_tool(() => {
    write_file("1.txt", "[ᎩᏟ||dog]")
    write_file("2.txt", "[ᎩᏟ||dog] [ᎩᏟ||dog]\n")
    expect run_command("--no-repeats 1.txt 2.txt") == CommandResult {
      stdout: """
        Lesson 1
        ========

        ᎩᏟ [dog]

        Lesson 2
        ========

        ᎩᏟ [dog] ᎩᏟ

        Glossary through lesson 2
        =========================

        ᎩᏟ: dog (from lesson 1, met 3 times)

        """,
    }
  })
}

test "--no-repeats gives help again when a spelling changes its sense" with scenarios {
  with_tool(() => {
    write_file("1.txt", "[ᎠᎹ||salt].\n")
    write_file(
      "2.txt",
      "[ᎠᎹ||water], [ᎠᎹ||salt].\n\n[ᎠᎹ||water], [ᎠᎹ||water], [ᎠᎹ||salt], [ᎠᎹ||salt], [ᎠᎹ||water].\n",
    )
    expect run_command("--no-repeats --times 9 1.txt 2.txt") == CommandResult {
      stdout: """
        Lesson 1
        ========

        ᎠᎹ [salt].

        Lesson 2
        ========

        ᎠᎹ [water], ᎠᎹ [salt].

        ᎠᎹ [water], ᎠᎹ, ᎠᎹ [salt], ᎠᎹ, ᎠᎹ [water].

        Glossary through lesson 2
        =========================

        ᎠᎹ: salt (from lesson 1, met 4 times)
        ᎠᎹ: water (from lesson 2, met 4 times)

        """,
    }
  })
}

test "--no-repeats ignores case and how an accent was typed, but not inflection" with scenarios {
  with_tool(() => {
    write_file(
      "1.txt",
      "[Ama|ama|water] [ama||water] [áma||salt] [a\u{301}ma||salt].\r\n[ama||water].\r\n  \r\n[ama||water] [aquaduliha|uduliha|wants], [uduliha||wants], [aquaduliha|uduliha|wants].\r\n",
    )
    expect run_command("--no-repeats --times 9 1.txt") == CommandResult {
      stdout: """
        Lesson 1
        ========

        Ama [ama: water] ama áma [salt] a\u{301}ma.\r
        ama.\r
          \r
        ama [water] aquaduliha [uduliha: wants], uduliha [wants], aquaduliha.\r

        Glossary through lesson 1
        =========================

        ama: water (from lesson 1, met 4 times)
        áma: salt (from lesson 1, met 2 times)
        aquaduliha → uduliha: wants
        uduliha: wants (from lesson 1, met 3 times)

        """,
    }
  })
}

test "--no-repeats takes a phrase and a word inside it as two spellings" with scenarios {
  with_tool(() => {
    write_file(
      "1.txt",
      "[osda||good]. [osda [sunalei||morning]||good morning]! Osda\nsunalei! sunalei.\n\nosda sunalei.\n",
    )
    expect run_command("--no-repeats --mark-once --times 9 1.txt") == CommandResult {
      stdout: """
        Lesson 1
        ========

        osda [good]. osda sunalei [morning] [osda sunalei = good morning]! Osda
        sunalei! sunalei.

        osda [good] sunalei [morning] [osda sunalei = good morning].

        Glossary through lesson 1
        =========================

        osda: good (from lesson 1, met 4 times)
        osda sunalei: good morning (from lesson 1, met 3 times)
        sunalei: morning (from lesson 1, met 4 times)

        """,
    }
  })
}

test "--no-repeats leaves help for part of a word alone" with scenarios {
  with_tool(() => {
    write_file("1.txt", "[ᎠᎹ||water]Ᏹ [ᎠᎹ||water] [ᎠᎹ||water]Ᏹ [ᎠᎹ||water].\n")
    expect run_command("--no-repeats --times 9 1.txt") == CommandResult {
      stdout: """
        Lesson 1
        ========

        ᎠᎹᏱ [ᎠᎹ = water] ᎠᎹ [water] ᎠᎹᏱ [ᎠᎹ = water] ᎠᎹ.

        Glossary through lesson 1
        =========================

        ᎠᎹ: water (from lesson 1, met 4 times)

        """,
    }
  })
}

test "--no-repeats still counts a repeat for --times and --absence" with scenarios {
  with_tool(() => {
    write_file("1.txt", "[ᎩᏟ||dog] ᎩᏟ ᎩᏟ.\n")
    write_file("2.txt", "[ᏩᏙ||thank you] ᏩᏙ [ᎠᎹ||water]")
    write_file("3.txt", "ᎠᎹ ᏩᏙ ᎩᏟ, ᎠᎹ ᎩᏟ.\n\nᎠᎹ ᏩᏙ ᎩᏟ.\n")
    expect run_command("--no-repeats --mark-once --absence 1 --lesson 3 1.txt 2.txt 3.txt")
      == CommandResult {
        stdout: """
          Lesson 3
          ========

          ᎠᎹ [water] ᏩᏙ [thank you] ᎩᏟ [dog], ᎠᎹ ᎩᏟ.

          ᎠᎹ ᏩᏙ ᎩᏟ.

          Glossary through lesson 3
          =========================

          ᎠᎹ: water (from lesson 2, met 4 times)
          ᎩᏟ: dog (from lesson 1, met 6 times)
          ᏩᏙ: thank you (from lesson 2, met 4 times)

          """,
      }
  })
}

test "--no-repeats makes no difference to a mistake" with scenarios {
  with_tool(() => {
    write_file("bare", "[ᎠᎹ||water] ᎠᎹ ᎠᎹ")
    arguments = "--mark-once salt {each("bare", "unglossed")}"
    expect run_command(arguments).exit_code == 1
    expect run_command("--no-repeats {arguments}") == run_command(arguments)
  })
}
