// These tests run the real main on a simulated machine.
import sim
import server/scenarios { CommandResult, run_command, start_command, write_file }
import ./drafts { Strokes }
import ./model { Course, Few, Step }

// Runs a test's commands on a machine that has a few stories.
fn with_tool(scene: fn()) {
  files = [
    ("water", "[ᎠᎹ||water] [ᎠᏆᏚᎵᎭ|ᎤᏚᎵᎭ|wants].\n"),
    ("salt", "[ᎠᎹ||salt] [ᎤᏚᎵᎭ||wants].\n"),
    ("unclosed", "ᎣᏏᏲ\nᎠᎹ [ᎩᏟ\n"),
    ("unglossed", "[ᎠᎹ||]\n"),
  ]

  scenarios.run(main, autostart: false, files: files.map(x => (x.0, x.1.bytes)), scene)
}

test "the stories become lessons in the order given" with scenarios {
  with_tool(() => {
    expect run_command("--times 1 water salt") == CommandResult {
      stdout: """
        Lesson 1
        ========

        ᎠᎹ [water] ᎠᏆᏚᎵᎭ [ᎤᏚᎵᎭ: wants].

        Lesson 2
        ========

        ᎠᎹ [salt] ᎤᏚᎵᎭ.

        Glossary through lesson 2
        =========================

        ᎠᎹ: salt (from lesson 2, met 1 time)
        ᎠᎹ: water (from lesson 1, met 1 time)
        ᎠᏆᏚᎵᎭ → ᎤᏚᎵᎭ: wants
        ᎤᏚᎵᎭ: wants (from lesson 1, met 2 times)

        """,
    }
  })
}

// Returns the lines of the readers that have the word ᎠᎹ.
fn lines_with_ama(arguments: Str) -> List<Text> {
  run_command(arguments).stdout.lines().filter_map(line => {
    if line.starts_with("ᎠᎹ ") { some(copy line) } else { none }
  })
}

test "help is given three times, and again after three lessons' absence" with scenarios {
  with_tool(() => {
    write_file("a", "[ᎠᎹ||water] .")
    write_file("empty", "")
    (helped, bare) = ("ᎠᎹ [water] .", "ᎠᎹ .")
    expect lines_with_ama("a a a a empty empty a empty empty empty a a")
      == [helped, helped, helped, bare, bare, helped, bare]
    expect lines_with_ama("--times 2 --absence 1 a a a empty a") == [helped, helped, bare, helped]
  })
}

test "one lesson remembers those before it, and shows nothing of those after" with scenarios {
  with_tool(() => {
    expect run_command("--times 1 --lesson 2 water water salt") == CommandResult {
      stdout: """
        Lesson 2
        ========

        ᎠᎹ ᎠᏆᏚᎵᎭ.

        Glossary through lesson 2
        =========================

        ᎠᎹ: water (from lesson 1, met 2 times)
        ᎠᏆᏚᎵᎭ → ᎤᏚᎵᎭ: wants
        ᎤᏚᎵᎭ: wants (from lesson 1, met 2 times)

        """,
    }

    expect run_command("--lesson 1 water") == run_command("water")
  })
}

test "the command prints what the model does, with or without --lesson" (
  steps: List<Step>,
  times: Few,
  absence: Few,
  no_repeats: Bool,
) with scenarios {
  course = Course(steps, times, absence, no_repeats)
  with_tool(() => {
    var arguments = "--times {times} --absence {absence}"
    if no_repeats { arguments.add(" --no-repeats") }
    for at, source in course.sources {
      write_file("story{at}", source)
      arguments.add(" story{at}")
    }

    last = course.sources.size
    expect run_command(arguments) == CommandResult { stdout: course.booklet(1, last) }

    number = Sim.below(last) + 1
    expect run_command("{arguments} --lesson {number}")
      == CommandResult { stdout: course.booklet(number, number) }
  })
}

test "a lesson that isn't there is refused" with scenarios {
  with_tool(() => {
    expect run_command("--lesson 3 water salt") == CommandResult {
      exit_code: 2,
      stderr: "readers: --lesson is past the last story (see --help)\n",
    }

    expect run_command("--lesson 0 water").exit_code == 2
  })
}

test "a pace of 0 is refused" with scenarios {
  with_tool(() => {
    result = run_command("water {each("--times", "--absence")} 0")
    expect result.exit_code == 2 and result.stdout == ""
  })
}

test "each story's mistake is reported, and nothing is printed" with scenarios {
  with_tool(() => {
    expect run_command("water unclosed unglossed salt") == CommandResult {
      exit_code: 1,
      stderr: "unclosed:2:4: this mark is never closed with ]\nunglossed:1:1: this mark has no gloss\n",
    }
  })
}

test "a mistake after the chosen lesson stops the run too" with scenarios {
  with_tool(() => {
    expect run_command("--lesson 1 water unglossed")
      == CommandResult { exit_code: 1, stderr: "unglossed:1:1: this mark has no gloss\n" }
  })
}

test "a story that can't be read is reported, and nothing is printed" with scenarios {
  with_tool(() => {
    expect run_command("water x")
      == CommandResult { exit_code: 2, stderr: "readers: x: no such file or folder\n" }

    write_file("utf16", [0xff, 0xfe, 0xa0, 0x13])
    expect run_command("utf16") == CommandResult {
      exit_code: 2,
      stderr: "readers: utf16: it isn't UTF-8 text (save it as plain text, in UTF-8)\n",
    }
  })
}

test "at least one story is needed" with scenarios {
  with_tool(() => {
    expect run_command("").exit_code == 2
    expect run_command("--help").stdout.contains("[words|dictionary form|gloss]")
  })
}

test "output that's lost is reported" with scenarios {
  with_tool(() => {
    process = start_command("water")
    process.close_output()
    expect process.wait_for_exit(1m) == 3
  })
}

fn write_stories_with_gaps() {
  write_file("1.txt", "1. ᎩᏟ [ᎠᎹ||water] ᎤᏚᎵᎭ.\n[ᎣᏍᏓ ᏑᎾᎴᎢ||good morning]! Wado.\n")
  write_file("2.txt", "[ᎩᏟ||dog] ᎠᎹ ᎤᏚᎵᎭ, “wado” ᎩᏟ.\nᎣᏍᏓ ᏑᎾᎴᎢ! ᎣᏍᏓ [ᎠᎹ||water]Ᏹ.\n")
}

test "--unmarked lists and counts only the chosen lesson's words" with scenarios {
  with_tool(() => {
    write_stories_with_gaps()
    expect run_command("--unmarked --lesson 2 1.txt 2.txt") == CommandResult {
      stdout: """
        2.txt:1:11: ᎠᎹ (1 time)
        2.txt:1:14: ᎤᏚᎵᎭ (1 time)
        2.txt:1:21: wado (1 time)
        2.txt:1:27: ᎩᏟ (1 time)
        2.txt:2:1: ᎣᏍᏓ (2 times)
        2.txt:2:5: ᏑᎾᎴᎢ (1 time)

        """,
    }

    expect run_command("--unmarked --lesson 1 ./1.txt 2.txt").stdout
      == "./1.txt:1:4: ᎩᏟ (1 time)\n./1.txt:1:19: ᎤᏚᎵᎭ (1 time)\n./1.txt:2:27: Wado (1 time)\n"
  })
}

test "--unmarked prints nothing if all is marked, and stops at a mistake" with scenarios {
  with_tool(() => {
    expect run_command("--unmarked water salt") == CommandResult {}
    expect run_command("--unmarked --lesson 1 water unglossed")
      == CommandResult { exit_code: 1, stderr: "unglossed:1:1: this mark has no gloss\n" }
  })
}

test "--unmarked keeps a bracket whose partner is in the word, but no last : or ?" with scenarios {
  with_tool(() => {
    write_file("1.txt", "tsalag(i) (a)ma (ama) gili: gili?\n(Tsalag(i)), ama.\n")
    expect run_command("--unmarked {each("", "--no-repeats ")}1.txt") == CommandResult {
      stdout: """
        1.txt:1:1: tsalag(i) (2 times)
        1.txt:1:11: (a)ma (1 time)
        1.txt:1:18: ama (2 times)
        1.txt:1:23: gili (2 times)

        """,
    }
  })
}

test "recognized words are helped, fade and come back like marked ones" with scenarios {
  with_tool(() => {
    write_file("1.txt", "ᎠᎹ\n\n[ᎠᎹ||water] [ᎠᏆᏚᎵᎭ|ᎤᏚᎵᎭ|wants]. ᎠᎹ!\n")
    write_file("2.txt", "“ᎠᏆᏚᎵᎭ.” ᎩᏟ ᎤᏚᎵᎭ.\n")
    write_file("3.txt", "[ᎩᏟ||dog]—ᎠᎹ, ᎠᎹ ᎠᏆᏚᎵᎭ.\n")
    expect run_command("--mark-once --times 2 --absence 1 1.txt 2.txt 3.txt") == CommandResult {
      stdout: """
        Lesson 1
        ========

        ᎠᎹ [water]

        ᎠᎹ [water] ᎠᏆᏚᎵᎭ [ᎤᏚᎵᎭ: wants]. ᎠᎹ!

        Lesson 2
        ========

        “ᎠᏆᏚᎵᎭ [ᎤᏚᎵᎭ: wants].” ᎩᏟ ᎤᏚᎵᎭ.

        Lesson 3
        ========

        ᎩᏟ [dog]—ᎠᎹ [water], ᎠᎹ ᎠᏆᏚᎵᎭ.

        Glossary through lesson 3
        =========================

        ᎠᎹ: water (from lesson 1, met 5 times)
        ᎠᏆᏚᎵᎭ → ᎤᏚᎵᎭ: wants
        ᎤᏚᎵᎭ: wants (from lesson 1, met 3 times)
        ᎩᏟ: dog (from lesson 3, met 1 time)

        """,
    }
  })
}

test "--mark-once knows a word in another case, but not a part of one" with scenarios {
  with_tool(() => {
    write_file(
      "1.txt",
      "[ama||water] [áma|a:ma|salt] [gili:||dog] [tsi||I]sa.\nAma áma? amayi gili gili: tsi [a||he]ma.\n",
    )
    expect run_command("--mark-once --times 9 1.txt") == CommandResult {
      stdout: """
        Lesson 1
        ========

        ama [water] áma [a:ma: salt] gili: [dog] tsisa [tsi = I].
        Ama [ama: water] áma [a:ma: salt]? amayi gili gili: [dog] tsi ama [a = he].

        Glossary through lesson 1
        =========================

        a: he (from lesson 1, met 1 time)
        a:ma: salt (from lesson 1, met 2 times)
        ama: water (from lesson 1, met 2 times)
        áma → a:ma: salt
        gili:: dog (from lesson 1, met 2 times)
        tsi: I (from lesson 1, met 1 time)

        """,
    }
  })
}

test "--mark-once knows phrases, and the words inside them" with scenarios {
  with_tool(() => {
    write_file("1.txt", "[[osda||good] sunalei||good morning]. [sunalei igohida||all morning].\n")
    write_file(
      "2.txt",
      "osda\n\nsunalei. osda, sunalei. osda\nsunalei igohida.\n[osda||good] sunalei. [osda svhiyei||good evening].\n",
    )
    expect run_command("--mark-once --times 9 --lesson 2 1.txt 2.txt") == CommandResult {
      stdout: """
        Lesson 2
        ========

        osda [good]

        sunalei. osda [good], sunalei. osda [good]
        sunalei [osda sunalei = good morning] igohida [sunalei igohida = all morning].
        osda [good] sunalei. osda [good] svhiyei [osda svhiyei = good evening].

        Glossary through lesson 2
        =========================

        osda: good (from lesson 1, met 6 times)
        osda sunalei: good morning (from lesson 1, met 2 times)
        osda svhiyei: good evening (from lesson 2, met 1 time)
        sunalei igohida: all morning (from lesson 1, met 2 times)

        """,
    }
  })
}

test "a later sense doesn't reach back to earlier lessons" with scenarios {
  with_tool(() => {
    write_file("1.txt", "[ᎠᎹ||water].\n")
    write_file("2.txt", "ᎠᎹ.\n")
    write_file("3.txt", "[ᎠᎹ||salt], [ᎠᎹ||water].\n")
    expect run_command("--mark-once 1.txt 2.txt 3.txt") == CommandResult {
      stdout: """
        Lesson 1
        ========

        ᎠᎹ [water].

        Lesson 2
        ========

        ᎠᎹ [water].

        Lesson 3
        ========

        ᎠᎹ [salt], ᎠᎹ [water].

        Glossary through lesson 3
        =========================

        ᎠᎹ: salt (from lesson 3, met 1 time)
        ᎠᎹ: water (from lesson 1, met 3 times)

        """,
    }
  })
}

test "--unmarked leaves out what --mark-once recognizes" with scenarios {
  with_tool(() => {
    write_stories_with_gaps()
    expect run_command("--unmarked --mark-once 1.txt 2.txt") == CommandResult {
      stdout: """
        1.txt:1:4: ᎩᏟ (1 time)
        1.txt:1:19: ᎤᏚᎵᎭ (2 times)
        1.txt:2:27: Wado (2 times)
        2.txt:2:11: ᎣᏍᏓ (1 time)

        """,
    }
  })
}

test "words that two entries fit stop the run, even after the chosen lesson" with scenarios {
  with_tool(() => {
    write_file("1.txt", "[ᎠᎹ||water].\n")
    write_file("2.txt", "ᎠᎹ.\n[ᎠᎹ||salt], ᎠᎹ.\n")
    expect run_command("--mark-once {each("--lesson 1", "--unmarked")} 1.txt 2.txt")
      == CommandResult {
        exit_code: 1,
        stderr: """
          2.txt:1:1: ᎠᎹ needs a mark here, since it could be [ᎠᎹ: water] or [ᎠᎹ: salt]
          2.txt:2:13: ᎠᎹ needs a mark here, since it could be [ᎠᎹ: water] or [ᎠᎹ: salt]

          """,
      }
  })
}

test "a sign that may be punctuation or part of a word is never guessed at" with scenarios {
  with_tool(() => {
    write_file("1.txt", "[ama||water] [ama:||salt]\nama ama:\n")
    expect run_command("--mark-once 1.txt") == CommandResult {
      exit_code: 1,
      stderr: "1.txt:2:5: ama: needs a mark here, since it could be [ama: water] or [ama:: salt]\n",
    }

    write_file("1.txt", "[ama||water] [ama:||salt]\nama {each("[ama||water]:", "[ama:||salt]")}\n")
    expect run_command("--mark-once 1.txt").exit_code == 0
  })
}

test "a wrong mark or an unreadable file is reported in place of an ambiguity" with scenarios {
  with_tool(() => {
    write_file("bare", "ᎠᎹ")
    files = "water salt bare {each("unglossed", "missing")}"
    expect run_command("--mark-once {files}") == run_command(files)
  })
}

test "--no-repeats helps a recognized word once in each paragraph" with scenarios {
  with_tool(() => {
    write_file(
      "1.txt",
      "[ᏩᏙ||thank you], ᏩᏙ, ᏩᏙ!\n[ᎩᏟ||dog] [ᎠᎹ||water].\nᎩᏟ.\n\nᏩᏙ, ᎩᏟ. ᎠᎹ, ᎠᎹ.\n",
    )
    expect run_command("--no-repeats --mark-once 1.txt") == CommandResult {
      stdout: """
        Lesson 1
        ========

        ᏩᏙ [thank you], ᏩᏙ, ᏩᏙ!
        ᎩᏟ [dog] ᎠᎹ [water].
        ᎩᏟ.

        ᏩᏙ, ᎩᏟ [dog]. ᎠᎹ [water], ᎠᎹ.

        Glossary through lesson 1
        =========================

        ᎠᎹ: water (from lesson 1, met 3 times)
        ᎩᏟ: dog (from lesson 1, met 3 times)
        ᏩᏙ: thank you (from lesson 1, met 4 times)

        """,
    }
  })
}

test "--no-repeats ignores case and how an accent was typed, but not inflection" with scenarios {
  with_tool(() => {
    write_file(
      "1.txt",
      "[Ama|ama|water] [ama||water] [áma||salt] [a\u{301}ma||salt].\r\n[ama||water].\r\n  \r\n[ama||water] [aquaduliha|uduliha|wants], [uduliha||wants], [aquaduliha|uduliha|wants].\r\n",
    )
    expect run_command("--no-repeats --times 9 1.txt") == CommandResult {
      stdout: """
        Lesson 1
        ========

        Ama [ama: water] ama áma [salt] a\u{301}ma.\r
        ama.\r
          \r
        ama [water] aquaduliha [uduliha: wants], uduliha [wants], aquaduliha.\r

        Glossary through lesson 1
        =========================

        ama: water (from lesson 1, met 4 times)
        áma: salt (from lesson 1, met 2 times)
        aquaduliha → uduliha: wants
        uduliha: wants (from lesson 1, met 3 times)

        """,
    }
  })
}

test "--no-repeats takes a phrase and a word inside it as two spellings" with scenarios {
  with_tool(() => {
    write_file(
      "1.txt",
      "[osda||good]. [osda [sunalei||morning]||good morning]! Osda\nsunalei! sunalei.\n\nosda sunalei.\n",
    )
    expect run_command("--no-repeats --mark-once --times 9 1.txt") == CommandResult {
      stdout: """
        Lesson 1
        ========

        osda [good]. osda sunalei [morning] [osda sunalei = good morning]! Osda
        sunalei! sunalei.

        osda [good] sunalei [morning] [osda sunalei = good morning].

        Glossary through lesson 1
        =========================

        osda: good (from lesson 1, met 4 times)
        osda sunalei: good morning (from lesson 1, met 3 times)
        sunalei: morning (from lesson 1, met 4 times)

        """,
    }
  })
}

test "--no-repeats leaves help for part of a word alone" with scenarios {
  with_tool(() => {
    write_file("1.txt", "[ᎠᎹ||water]Ᏹ [ᎠᎹ||water] [ᎠᎹ||water]Ᏹ [ᎠᎹ||water].\n")
    expect run_command("--no-repeats --times 9 1.txt") == CommandResult {
      stdout: """
        Lesson 1
        ========

        ᎠᎹᏱ [ᎠᎹ = water] ᎠᎹ [water] ᎠᎹᏱ [ᎠᎹ = water] ᎠᎹ.

        Glossary through lesson 1
        =========================

        ᎠᎹ: water (from lesson 1, met 4 times)

        """,
    }
  })
}

test "--no-repeats still counts a repeat for --times and --absence" with scenarios {
  with_tool(() => {
    write_file("1.txt", "[ᎩᏟ||dog] ᎩᏟ ᎩᏟ.\n")
    write_file("2.txt", "[ᏩᏙ||thank you] ᏩᏙ [ᎠᎹ||water]")
    write_file("3.txt", "ᎠᎹ ᏩᏙ ᎩᏟ, ᎠᎹ ᎩᏟ.\n\nᎠᎹ ᏩᏙ ᎩᏟ.\n")
    expect run_command("--no-repeats --mark-once --absence 1 --lesson 3 1.txt 2.txt 3.txt")
      == CommandResult {
        stdout: """
          Lesson 3
          ========

          ᎠᎹ [water] ᏩᏙ [thank you] ᎩᏟ [dog], ᎠᎹ ᎩᏟ.

          ᎠᎹ ᏩᏙ ᎩᏟ.

          Glossary through lesson 3
          =========================

          ᎠᎹ: water (from lesson 2, met 4 times)
          ᎩᏟ: dog (from lesson 1, met 6 times)
          ᏩᏙ: thank you (from lesson 2, met 4 times)

          """,
      }
  })
}

test "--no-repeats starts again with each story" with scenarios {
  with_tool(() => {
    write_file("1.txt", "[ᎩᏟ||dog]")
    write_file("2.txt", "[ᎩᏟ||dog] [ᎩᏟ||dog]\n")
    expect run_command("--no-repeats 1.txt 2.txt") == CommandResult {
      stdout: """
        Lesson 1
        ========

        ᎩᏟ [dog]

        Lesson 2
        ========

        ᎩᏟ [dog] ᎩᏟ

        Glossary through lesson 2
        =========================

        ᎩᏟ: dog (from lesson 1, met 3 times)

        """,
    }
  })
}

test "--no-repeats makes no difference to a mistake" with scenarios {
  with_tool(() => {
    write_file("bare", "[ᎠᎹ||water] ᎠᎹ ᎠᎹ")
    arguments = "--mark-once salt {each("bare", "unglossed")}"
    expect run_command(arguments).exit_code == 1
    expect run_command("--no-repeats {arguments}") == run_command(arguments)
  })
}

test "--no-repeats gives help again when a spelling changes its sense" with scenarios {
  with_tool(() => {
    write_file("1.txt", "[ᎠᎹ||salt].\n")
    write_file(
      "2.txt",
      "[ᎠᎹ||water], [ᎠᎹ||salt].\n\n[ᎠᎹ||water], [ᎠᎹ||water], [ᎠᎹ||salt], [ᎠᎹ||salt], [ᎠᎹ||water].\n",
    )
    expect run_command("--no-repeats --times 9 1.txt 2.txt") == CommandResult {
      stdout: """
        Lesson 1
        ========

        ᎠᎹ [salt].

        Lesson 2
        ========

        ᎠᎹ [water], ᎠᎹ [salt].

        ᎠᎹ [water], ᎠᎹ, ᎠᎹ [salt], ᎠᎹ, ᎠᎹ [water].

        Glossary through lesson 2
        =========================

        ᎠᎹ: salt (from lesson 1, met 4 times)
        ᎠᎹ: water (from lesson 2, met 4 times)

        """,
    }
  })
}

test "an ellipsis or a row of hyphens parts two words" with scenarios {
  with_tool(() => {
    write_file(
      "1.txt",
      "[ᎩᏟ||dog] [ᏩᏙ||thank you]...ᎩᏟ\nᏩᏙ…ᎩᏟ--ᏩᏙ....ᎩᏟ---\nᏩᏙ-ᎩᏟ ᏩᏙ..ᎩᏟ ᏩᏙ/ᎩᏟ ᏩᏙ,ᎩᏟ\n",
    )
    expect run_command("--mark-once --times 9 1.txt") == CommandResult {
      stdout: """
        Lesson 1
        ========

        ᎩᏟ [dog] ᏩᏙ [thank you]...ᎩᏟ [dog]
        ᏩᏙ [thank you]…ᎩᏟ [dog]--ᏩᏙ [thank you]....ᎩᏟ [dog]---
        ᏩᏙ-ᎩᏟ ᏩᏙ..ᎩᏟ ᏩᏙ/ᎩᏟ ᏩᏙ,ᎩᏟ

        Glossary through lesson 1
        =========================

        ᎩᏟ: dog (from lesson 1, met 4 times)
        ᏩᏙ: thank you (from lesson 1, met 3 times)

        """,
    }
  })
}

test "--unmarked lists the word after an ellipsis or a row of hyphens" with scenarios {
  with_tool(() => {
    write_file("1.txt", "[ᏩᏙ||thank you]...ᎩᏟ ᎠᎹ--ᎩᏟ…ᎠᎹ a.ma tsi-sa\n")
    expect run_command("--unmarked 1.txt") == CommandResult {
      stdout: """
        1.txt:1:19: ᎩᏟ (2 times)
        1.txt:1:22: ᎠᎹ (2 times)
        1.txt:1:32: a.ma (1 time)
        1.txt:1:37: tsi-sa (1 time)

        """,
    }
  })
}

test "a sense that's marked in quotes is a second sense, whichever quotes they are" with scenarios {
  with_tool(() => {
    (left, right) = each(("“", "”"), ("‘", "’"), ("'", "'"))
    write_file("1.txt", "[ᎠᎹ||water] {left}[ᎠᎹ||salt]{right} ᎠᎹ\n")
    expect run_command("--mark-once 1.txt") == CommandResult {
      exit_code: 1,
      stderr: "1.txt:1:26: ᎠᎹ needs a mark here, since it could be [ᎠᎹ: water] or [ᎠᎹ: salt]\n",
    }
  })
}

test "a mark in single quotes is on whole words, and its help stays where it was" with scenarios {
  with_tool(() => {
    write_file(
      "1.txt",
      "“‘[ᎩᏟ||dog],’” ᎩᏟ.\n\n'[osda ama||good water]' [ga||x]'du.\n\nᎩᏟ, ‘[ᎩᏟ||dog]’, ‘ᎩᏟ’. osda ama, ga.\n",
    )
    expect run_command("--mark-once --no-repeats --times 9 1.txt") == CommandResult {
      stdout: """
        Lesson 1
        ========

        “‘ᎩᏟ,’ [ᎩᏟ = dog]” ᎩᏟ.

        'osda ama' [osda ama = good water] ga'du [ga = x].

        ᎩᏟ [dog], ‘ᎩᏟ’, ‘ᎩᏟ’. osda ama [osda ama = good water], ga.

        Glossary through lesson 1
        =========================

        ga: x (from lesson 1, met 1 time)
        osda ama: good water (from lesson 1, met 2 times)
        ᎩᏟ: dog (from lesson 1, met 4 times)

        """,
    }
  })
}

test "a sign that a phrase stops short of, and its last word takes in, needs a mark"
    with scenarios {
  with_tool(() => {
    write_file("1.txt", "[ama:||salt] [osda ama||good water]\nosda ama:\n")
    senses = "[osda ama: good water] or [ama:: salt]"
    expect run_command("--mark-once 1.txt") == CommandResult {
      exit_code: 1,
      stderr: "1.txt:2:1: osda ama: needs a mark here, since it could be {senses}\n",
    }
  })
}

test "a mark on that phrase or word mends it, and a phrase may take in a sign" with scenarios {
  with_tool(() => {
    write_file(
      "1.txt",
      "[ama:||salt] [osda ama||good water]\n[osda ama||good water]: osda [ama:||salt] osda ama.\n[gili||dog] [gado gili?||what dog] gado gili?\n",
    )
    expect run_command("--mark-once --times 9 1.txt") == CommandResult {
      stdout: """
        Lesson 1
        ========

        ama: [salt] osda ama [osda ama = good water]
        osda ama [osda ama = good water]: osda ama: [salt] osda ama [osda ama = good water].
        gili [dog] gado gili [dog]? [gado gili? = what dog] gado gili [dog]? [gado gili? = what dog]

        Glossary through lesson 1
        =========================

        ama:: salt (from lesson 1, met 2 times)
        gado gili?: what dog (from lesson 1, met 2 times)
        gili: dog (from lesson 1, met 3 times)
        osda ama: good water (from lesson 1, met 3 times)

        """,
    }
  })
}

test "help gives no dictionary form for an accent that was typed the other way" with scenarios {
  with_tool(() => {
    write_file(
      "1.txt",
      "[áma||salt] a\u{301}ma [a\u{301}ma|áma|salt] [a\u{301}ma|áma|salt]yi A\u{301}ma\n",
    )
    expect run_command("--mark-once --times 9 1.txt") == CommandResult {
      stdout: """
        Lesson 1
        ========

        áma [salt] a\u{301}ma [salt] a\u{301}ma [salt] a\u{301}mayi [a\u{301}ma = salt] A\u{301}ma [áma: salt]

        Glossary through lesson 1
        =========================

        áma: salt (from lesson 1, met 5 times)

        """,
    }
  })
}

// Saves each story under the number of its lesson, from 0, and returns those names.
fn write_drafts(course: [drafts.Draft]) -> List<Text> {
  for lesson, draft in course { write_file("{lesson}", draft.source) }
  List.filled_by(course.size, lesson => "{lesson}")
}

test "--unmarked lists what the model does" (strokes: Strokes, is_marked_once: Bool)
    with scenarios {
  course = drafts.typed(strokes)
  expected = drafts.expected(course, is_marked_once)
  with_tool(() => {
    option = if is_marked_once { "--mark-once " } else { "" }
    result = run_command("--unmarked {option}{write_drafts(course).join(" ")}")
    if expected.ambiguities.is_empty() {
      expect result == CommandResult { stdout: expected.unmarked }
    } else {
      expect result.exit_code == 1 and result.stdout == ""
      expect result.stderr.count("\n") == expected.ambiguities.size
    }
  })
}

test "adding later stories leaves the first lessons as they were" (first: Strokes, later: Strokes)
    with scenarios {
  earlier = drafts.typed(first)
  course = earlier + drafts.typed(later)
  if not drafts.expected(course, is_marked_once: true).ambiguities.is_empty() { return }

  with_tool(() => {
    names = write_drafts(course)
    before = run_command("--mark-once {names[..earlier.size].join(" ")}").stdout
    (readers, some(_)) = before.cut_text("Glossary") else panic("there's no glossary")
    expect run_command("--mark-once {names.join(" ")}").stdout.starts_with(readers)
  })
}
