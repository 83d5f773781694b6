// These tests run the real main with --mark-once.
import server/scenarios { CommandResult, run_command, write_file }
import ./drafts { Strokes }
import ./main { with_tool, write_drafts }
import ./recognition_model

test "recognized words are helped, fade and come back like marked ones" with scenarios {
  with_tool(() => {
    write_file("1.txt", "ᎠᎹ\n\n[ᎠᎹ||water] [ᎠᏆᏚᎵᎭ|ᎤᏚᎵᎭ|wants]. ᎠᎹ!\n")
    write_file("2.txt", "“ᎠᏆᏚᎵᎭ.” ᎩᏟ ᎤᏚᎵᎭ.\n")
    write_file("3.txt", "[ᎩᏟ||dog]—ᎠᎹ, ᎠᎹ ᎠᏆᏚᎵᎭ.\n")
    expect run_command("--mark-once --times 2 --absence 1 1.txt 2.txt 3.txt") == CommandResult {
      stdout: """
        Lesson 1
        ========

        ᎠᎹ [water]

        ᎠᎹ [water] ᎠᏆᏚᎵᎭ [ᎤᏚᎵᎭ: wants]. ᎠᎹ!

        Lesson 2
        ========

        “ᎠᏆᏚᎵᎭ [ᎤᏚᎵᎭ: wants].” ᎩᏟ ᎤᏚᎵᎭ.

        Lesson 3
        ========

        ᎩᏟ [dog]—ᎠᎹ [water], ᎠᎹ ᎠᏆᏚᎵᎭ.

        Glossary through lesson 3
        =========================

        ᎠᎹ: water (from lesson 1, met 5 times)
        ᎠᏆᏚᎵᎭ → ᎤᏚᎵᎭ: wants
        ᎤᏚᎵᎭ: wants (from lesson 1, met 3 times)
        ᎩᏟ: dog (from lesson 3, met 1 time)

        """,
    }
  })
}

test "--mark-once knows a word in another case, but not a part of one" with scenarios {
  with_tool(() => {
    write_file(
      "1.txt",
      "[ama||water] [áma|a:ma|salt] [gili:||dog] [tsi||I]sa.\nAma áma? amayi gili gili: tsi [a||he]ma.\n",
    )
    expect run_command("--mark-once --times 9 1.txt") == CommandResult {
      stdout: """
        Lesson 1
        ========

        ama [water] áma [a:ma: salt] gili: [dog] tsisa [tsi = I].
        Ama [ama: water] áma [a:ma: salt]? amayi gili gili: [dog] tsi ama [a = he].

        Glossary through lesson 1
        =========================

        a: he (from lesson 1, met 1 time)
        a:ma: salt (from lesson 1, met 2 times)
        ama: water (from lesson 1, met 2 times)
        áma → a:ma: salt
        gili:: dog (from lesson 1, met 2 times)
        tsi: I (from lesson 1, met 1 time)

        """,
    }
  })
}

test "help gives no dictionary form for an accent that was typed the other way" with scenarios {
  with_tool(() => {
    write_file(
      "1.txt",
      "[áma||salt] a\u{301}ma [a\u{301}ma|áma|salt] [a\u{301}ma|áma|salt]yi A\u{301}ma\n",
    )
    expect run_command("--mark-once --times 9 1.txt") == CommandResult {
      stdout: """
        Lesson 1
        ========

        áma [salt] a\u{301}ma [salt] a\u{301}ma [salt] a\u{301}mayi [a\u{301}ma = salt] A\u{301}ma [áma: salt]

        Glossary through lesson 1
        =========================

        áma: salt (from lesson 1, met 5 times)

        """,
    }
  })
}

test "--mark-once knows phrases, and the words inside them" with scenarios {
  with_tool(() => {
    write_file("1.txt", "[[osda||good] sunalei||good morning]. [sunalei igohida||all morning].\n")
    write_file(
      "2.txt",
      "osda\n\nsunalei. osda, sunalei. osda\nsunalei igohida.\n[osda||good] sunalei. [osda svhiyei||good evening].\n",
    )
    expect run_command("--mark-once --times 9 --lesson 2 1.txt 2.txt") == CommandResult {
      stdout: """
        Lesson 2
        ========

        osda [good]

        sunalei. osda [good], sunalei. osda [good]
        sunalei [osda sunalei = good morning] igohida [sunalei igohida = all morning].
        osda [good] sunalei. osda [good] svhiyei [osda svhiyei = good evening].

        Glossary through lesson 2
        =========================

        osda: good (from lesson 1, met 6 times)
        osda sunalei: good morning (from lesson 1, met 2 times)
        osda svhiyei: good evening (from lesson 2, met 1 time)
        sunalei igohida: all morning (from lesson 1, met 2 times)

        """,
    }
  })
}

test "an ellipsis or a row of hyphens parts two words" with scenarios {
  with_tool(() => {
    write_file(
      "1.txt",
      "[ᎩᏟ||dog] [ᏩᏙ||thank you]...ᎩᏟ\nᏩᏙ…ᎩᏟ--ᏩᏙ....ᎩᏟ---\nᏩᏙ-ᎩᏟ ᏩᏙ..ᎩᏟ ᏩᏙ/ᎩᏟ ᏩᏙ,ᎩᏟ\n",
    )
    expect run_command("--mark-once --times 9 1.txt") == CommandResult {
      stdout: """
        Lesson 1
        ========

        ᎩᏟ [dog] ᏩᏙ [thank you]...ᎩᏟ [dog]
        ᏩᏙ [thank you]…ᎩᏟ [dog]--ᏩᏙ [thank you]....ᎩᏟ [dog]---
        ᏩᏙ-ᎩᏟ ᏩᏙ..ᎩᏟ ᏩᏙ/ᎩᏟ ᏩᏙ,ᎩᏟ

        Glossary through lesson 1
        =========================

        ᎩᏟ: dog (from lesson 1, met 4 times)
        ᏩᏙ: thank you (from lesson 1, met 3 times)

        """,
    }
  })
}

test "a mark in single quotes is on whole words, and its help stays where it was" with scenarios {
  with_tool(() => {
    write_file(
      "1.txt",
      "“‘[ᎩᏟ||dog],’” ᎩᏟ.\n\n'[osda ama||good water]' [ga||x]'du.\n\nᎩᏟ, ‘[ᎩᏟ||dog]’, ‘ᎩᏟ’. osda ama, ga.\n",
    )
    expect run_command("--mark-once --no-repeats --times 9 1.txt") == CommandResult {
      stdout: """
        Lesson 1
        ========

        “‘ᎩᏟ,’ [ᎩᏟ = dog]” ᎩᏟ.

        'osda ama' [osda ama = good water] ga'du [ga = x].

        ᎩᏟ [dog], ‘ᎩᏟ’, ‘ᎩᏟ’. osda ama [osda ama = good water], ga.

        Glossary through lesson 1
        =========================

        ga: x (from lesson 1, met 1 time)
        osda ama: good water (from lesson 1, met 2 times)
        ᎩᏟ: dog (from lesson 1, met 4 times)

        """,
    }
  })
}

test "an English word is glossed, but not a phrase with a mark in it, or wado. in wado..."
    with scenarios {
  with_tool(() => {
    write_file("1.txt", "[a||he] [osda ama||good water] [wado.||thanks]\n")
    write_file("2.txt", "a story\nosda [ama||water], wado... wado.\n")
    expect run_command("--mark-once --lesson 2 1.txt 2.txt") == CommandResult {
      stdout: """
        Lesson 2
        ========

        a [he] story
        osda ama [water], wado... wado. [thanks]

        Glossary through lesson 2
        =========================

        a: he (from lesson 1, met 2 times)
        ama: water (from lesson 2, met 1 time)
        osda ama: good water (from lesson 1, met 1 time)
        wado.: thanks (from lesson 1, met 2 times)

        """,
    }
  })
}

test "a later sense doesn't reach back to earlier lessons" with scenarios {
  with_tool(() => {
    write_file("1.txt", "[ᎠᎹ||water].\n")
    write_file("2.txt", "ᎠᎹ.\n")
    write_file("3.txt", "[ᎠᎹ||salt], [ᎠᎹ||water].\n")
    expect run_command("--mark-once 1.txt 2.txt 3.txt") == CommandResult {
      stdout: """
        Lesson 1
        ========

        ᎠᎹ [water].

        Lesson 2
        ========

        ᎠᎹ [water].

        Lesson 3
        ========

        ᎠᎹ [salt], ᎠᎹ [water].

        Glossary through lesson 3
        =========================

        ᎠᎹ: salt (from lesson 3, met 1 time)
        ᎠᎹ: water (from lesson 1, met 3 times)

        """,
    }
  })
}

test "adding later stories leaves the first lessons as they were" (first: Strokes, later: Strokes)
    with scenarios {
  earlier = drafts.typed(first)
  course = earlier + drafts.typed(later)
  if not recognition_model.ambiguities(course).is_empty() { return }

  with_tool(() => {
    names = write_drafts(course)
    before = run_command("--mark-once {names[..earlier.size].join(" ")}").stdout
    (readers, some(_)) = before.cut_text("Glossary") else panic("there's no glossary")
    expect run_command("--mark-once {names.join(" ")}").stdout.starts_with(readers)
  })
}

test "words that two entries fit stop the run, even after the chosen lesson" with scenarios {
  with_tool(() => {
    write_file("1.txt", "[ᎠᎹ||water].\n")
    write_file("2.txt", "ᎠᎹ.\n[ᎠᎹ||salt], ᎠᎹ.\n")
    expect run_command("--mark-once {each("--lesson 1", "--unmarked")} 1.txt 2.txt")
      == CommandResult {
        exit_code: 1,
        stderr: """
          2.txt:1:1: ᎠᎹ needs a mark here, since it could be [ᎠᎹ: water] or [ᎠᎹ: salt]
          2.txt:2:13: ᎠᎹ needs a mark here, since it could be [ᎠᎹ: water] or [ᎠᎹ: salt]

          """,
      }
  })
}

test "a sense that's marked in quotes is a second sense, whichever quotes they are" with scenarios {
  with_tool(() => {
    (left, right) = each(("“", "”"), ("‘", "’"), ("'", "'"))
    write_file("1.txt", "[ᎠᎹ||water] {left}[ᎠᎹ||salt]{right} ᎠᎹ\n")
    expect run_command("--mark-once 1.txt") == CommandResult {
      exit_code: 1,
      stderr: "1.txt:1:26: ᎠᎹ needs a mark here, since it could be [ᎠᎹ: water] or [ᎠᎹ: salt]\n",
    }
  })
}

test "a wrong mark or an unreadable file is reported in place of an ambiguity" with scenarios {
  with_tool(() => {
    write_file("bare", "ᎠᎹ")
    files = "water salt bare {each("unglossed", "missing")}"
    expect run_command("--mark-once {files}") == run_command(files)
  })
}

test "a sign that may be punctuation or part of a word is never guessed at" with scenarios {
  with_tool(() => {
    write_file("1.txt", "[ama||water] [ama:||salt]\nama ama:\n")
    expect run_command("--mark-once 1.txt") == CommandResult {
      exit_code: 1,
      stderr: "1.txt:2:5: ama: needs a mark here, since it could be [ama: water] or [ama:: salt]\n",
    }

    write_file("1.txt", "[ama||water] [ama:||salt]\nama {each("[ama||water]:", "[ama:||salt]")}\n")
    expect run_command("--mark-once 1.txt").exit_code == 0
  })
}

test "a sign that a phrase stops short of, and its last word takes in, needs a mark"
    with scenarios {
  with_tool(() => {
    write_file("1.txt", "[ama:||salt] [osda ama||good water]\nosda ama:\n")
    senses = "[osda ama: good water] or [ama:: salt]"
    expect run_command("--mark-once 1.txt") == CommandResult {
      exit_code: 1,
      stderr: "1.txt:2:1: osda ama: needs a mark here, since it could be {senses}\n",
    }
  })
}

test "a mark on a phrase or its last word settles their sign, and a phrase may take one in"
    with scenarios {
  with_tool(() => {
    write_file(
      "1.txt",
      "[ama:||salt] [osda ama||good water]\n[osda ama||good water]: osda [ama:||salt] osda ama.\n[gili||dog] [gado gili?||what dog] gado gili?\n",
    )
    expect run_command("--mark-once --times 9 1.txt") == CommandResult {
      stdout: """
        Lesson 1
        ========

        ama: [salt] osda ama [osda ama = good water]
        osda ama [osda ama = good water]: osda ama: [salt] osda ama [osda ama = good water].
        gili [dog] gado gili [dog]? [gado gili? = what dog] gado gili [dog]? [gado gili? = what dog]

        Glossary through lesson 1
        =========================

        ama:: salt (from lesson 1, met 2 times)
        gado gili?: what dog (from lesson 1, met 2 times)
        gili: dog (from lesson 1, met 3 times)
        osda ama: good water (from lesson 1, met 3 times)

        """,
    }
  })
}

test "two phrases that disagree about a : both count" with scenarios {
  with_tool(() => {
    write_file("1.txt", "[gado osda ama||what good water] [osda ama:||good salt]\n")
    write_file("2.txt", "gado osda ama:\n")
    expect run_command("--mark-once --lesson 2 1.txt 2.txt") == CommandResult {
      stdout: """
        Lesson 2
        ========

        gado osda ama [gado osda ama = what good water]: [osda ama: = good salt]

        Glossary through lesson 2
        =========================

        gado osda ama: what good water (from lesson 1, met 2 times)
        osda ama:: good salt (from lesson 1, met 2 times)

        """,
    }
  })
}
