// These tests run the real main on a simulated machine. Those on --mark-once, --no-repeats and
// --unmarked are in a file for each, such as main_unmarked.tests.
import sim
import server/scenarios { CommandResult, run_command, start_command, write_file }
import ./booklet_model { Course, Few, Step }
import ./drafts

// Runs a test's commands on a machine that has a few stories.
pub fn with_tool(scene: fn()) {
  files = [
    ("water", "[ᎠᎹ||water] [ᎠᏆᏚᎵᎭ|ᎤᏚᎵᎭ|wants].\n"),
    ("salt", "[ᎠᎹ||salt] [ᎤᏚᎵᎭ||wants].\n"),
    ("unclosed", "ᎣᏏᏲ\nᎠᎹ [ᎩᏟ\n"),
    ("unglossed", "[ᎠᎹ||]\n"),
  ]

  scenarios.run(main, autostart: false, files: files.map(x => (x.0, x.1.bytes)), scene)
}

// Saves each story under the number of its lesson, from 0, and returns those names.
pub fn write_drafts(course: [drafts.Draft]) -> List<Text> {
  for lesson, draft in course { write_file("{lesson}", draft.source) }
  List.filled_by(course.size, lesson => "{lesson}")
}

test "README.md's first story prints as it says" with scenarios {
  with_tool(() => {
    write_file(
      "story.txt",
      "[ᎩᏟ||dog] [ᎠᎹ||water] [ᎤᏚᎵᎭ||wants].\n[ᎠᎹ||water] [ᎠᏆᏚᎵᎭ|ᎤᏚᎵᎭ|wants]. [ᏩᏙ||thank you].\n",
    )
    expect run_command("--times 1 story.txt") == CommandResult {
      stdout: """
        Lesson 1
        ========

        ᎩᏟ [dog] ᎠᎹ [water] ᎤᏚᎵᎭ [wants].
        ᎠᎹ ᎠᏆᏚᎵᎭ. ᏩᏙ [thank you].

        Glossary through lesson 1
        =========================

        ᎠᎹ: water (from lesson 1, met 2 times)
        ᎠᏆᏚᎵᎭ → ᎤᏚᎵᎭ: wants
        ᎤᏚᎵᎭ: wants (from lesson 1, met 2 times)
        ᎩᏟ: dog (from lesson 1, met 1 time)
        ᏩᏙ: thank you (from lesson 1, met 1 time)

        """,
    }
  })
}

test "the stories become lessons in the order given" with scenarios {
  with_tool(() => {
    expect run_command("--times 1 water salt") == CommandResult {
      stdout: """
        Lesson 1
        ========

        ᎠᎹ [water] ᎠᏆᏚᎵᎭ [ᎤᏚᎵᎭ: wants].

        Lesson 2
        ========

        ᎠᎹ [salt] ᎤᏚᎵᎭ.

        Glossary through lesson 2
        =========================

        ᎠᎹ: salt (from lesson 2, met 1 time)
        ᎠᎹ: water (from lesson 1, met 1 time)
        ᎠᏆᏚᎵᎭ → ᎤᏚᎵᎭ: wants
        ᎤᏚᎵᎭ: wants (from lesson 1, met 2 times)

        """,
    }
  })
}

// Returns the lines of the readers that have the word ᎠᎹ.
fn lines_with_ama(arguments: Str) -> List<Text> {
  run_command(arguments).stdout.lines().filter_map(line => {
    if line.starts_with("ᎠᎹ ") { some(copy line) } else { none }
  })
}

test "help is given three times, and again after three lessons' absence" with scenarios {
  with_tool(() => {
    write_file("a", "[ᎠᎹ||water] .")
    write_file("empty", "")
    (helped, bare) = ("ᎠᎹ [water] .", "ᎠᎹ .")
    expect lines_with_ama("a a a a empty empty a empty empty empty a a")
      == [helped, helped, helped, bare, bare, helped, bare]
    expect lines_with_ama("--times 2 --absence 1 a a a empty a") == [helped, helped, bare, helped]
  })
}

test "an empty story is a lesson, and help comes back just once after an absence" with scenarios {
  with_tool(() => {
    write_file("a.txt", "[ᎠᎹ||water], [ᎠᎹ||water].\n")
    write_file("e.txt", "")
    expect run_command("a.txt a.txt e.txt e.txt a.txt e.txt e.txt e.txt a.txt") == CommandResult {
      stdout: """
        Lesson 1
        ========

        ᎠᎹ [water], ᎠᎹ [water].

        Lesson 2
        ========

        ᎠᎹ [water], ᎠᎹ.

        Lesson 3
        ========


        Lesson 4
        ========


        Lesson 5
        ========

        ᎠᎹ, ᎠᎹ.

        Lesson 6
        ========


        Lesson 7
        ========


        Lesson 8
        ========


        Lesson 9
        ========

        ᎠᎹ [water], ᎠᎹ.

        Glossary through lesson 9
        =========================

        ᎠᎹ: water (from lesson 1, met 8 times)

        """,
    }
  })
}

test "one lesson remembers those before it, and shows nothing of those after" with scenarios {
  with_tool(() => {
    expect run_command("--times 1 --lesson 2 water water salt") == CommandResult {
      stdout: """
        Lesson 2
        ========

        ᎠᎹ ᎠᏆᏚᎵᎭ.

        Glossary through lesson 2
        =========================

        ᎠᎹ: water (from lesson 1, met 2 times)
        ᎠᏆᏚᎵᎭ → ᎤᏚᎵᎭ: wants
        ᎤᏚᎵᎭ: wants (from lesson 1, met 2 times)

        """,
    }

    expect run_command("--lesson 1 water") == run_command("water")
  })
}

test "a story keeps its spacing and line endings, but not its escapes or byte-order mark"
    with scenarios {
  with_tool(() => {
    write_file(
      "1.txt",
      "\u{feff}\\[1\\] a\\|b \\\\\r\n[ osda\r\n  sunalei | | good\r\n morning ]! [gili||dog \\[pet\\]]",
    )
    expect run_command("1.txt") == CommandResult {
      stdout: """
        Lesson 1
        ========

        [1] a|b \\\r
         osda\r
          sunalei [osda sunalei = good morning] ! gili [dog [pet]]

        Glossary through lesson 1
        =========================

        gili: dog [pet] (from lesson 1, met 1 time)
        osda sunalei: good morning (from lesson 1, met 1 time)

        """,
    }
  })
}

test "help goes after a last :, ? or ), unless a mark stops short of it" with scenarios {
  with_tool(() => {
    write_file(
      "1.txt",
      "[a||he]ma: [ama||water]: ([ama||water]?) [tsalag||Cherokee](i), [ga||he]'du. [a||he][ma||it].\n",
    )
    expect run_command("--times 9 1.txt") == CommandResult {
      stdout: """
        Lesson 1
        ========

        ama: [a = he] ama [water]: (ama [water]?) tsalag(i) [tsalag = Cherokee], ga'du [ga = he]. ama [a = he] [ma = it].

        Glossary through lesson 1
        =========================

        a: he (from lesson 1, met 2 times)
        ama: water (from lesson 1, met 2 times)
        ga: he (from lesson 1, met 1 time)
        ma: it (from lesson 1, met 1 time)
        tsalag: Cherokee (from lesson 1, met 1 time)

        """,
    }
  })
}

test "the glossary has Latin words in order, and then the syllabary" with scenarios {
  with_tool(() => {
    write_file(
      "1.txt",
      "[Ꮎ||that] [Ᏽ||mv] [ᎠᎹ||water] [wado||thanks] [ana||x] [aɂma||y] [Ada|ada|wood] [agwaduli|uduli|wants] [— wado||thanks]\n",
    )
    expect run_command("1.txt") == CommandResult {
      stdout: """
        Lesson 1
        ========

        Ꮎ [that] Ᏽ [mv] ᎠᎹ [water] wado [thanks] ana [x] aɂma [y] Ada [ada: wood] agwaduli [uduli: wants] — wado [— wado = thanks]

        Glossary through lesson 1
        =========================

        — wado: thanks (from lesson 1, met 1 time)
        ada: wood (from lesson 1, met 1 time)
        agwaduli → uduli: wants
        aɂma: y (from lesson 1, met 1 time)
        ana: x (from lesson 1, met 1 time)
        uduli: wants (from lesson 1, met 1 time)
        wado: thanks (from lesson 1, met 1 time)
        ᎠᎹ: water (from lesson 1, met 1 time)
        Ᏽ: mv (from lesson 1, met 1 time)
        Ꮎ: that (from lesson 1, met 1 time)

        """,
    }
  })
}

test "the command prints what the model does, with or without --lesson" (
  steps: List<Step>,
  times: Few,
  absence: Few,
  no_repeats: Bool,
) with scenarios {
  course = Course(steps, times, absence, no_repeats)
  with_tool(() => {
    var arguments = "--times {times} --absence {absence}"
    if no_repeats { arguments.add(" --no-repeats") }
    for at, source in course.sources {
      write_file("story{at}", source)
      arguments.add(" story{at}")
    }

    last = course.sources.size
    expect run_command(arguments) == CommandResult { stdout: course.booklet(1, last) }

    number = Sim.below(last) + 1
    expect run_command("{arguments} --lesson {number}")
      == CommandResult { stdout: course.booklet(number, number) }
  })
}

test "each story's mistake is reported, and nothing is printed" with scenarios {
  with_tool(() => {
    expect run_command("water unclosed unglossed salt") == CommandResult {
      exit_code: 1,
      stderr: "unclosed:2:4: this mark is never closed with ]\nunglossed:1:1: this mark has no gloss\n",
    }
  })
}

test "a mistake after the chosen lesson stops the run too" with scenarios {
  with_tool(() => {
    expect run_command("--lesson 1 water unglossed")
      == CommandResult { exit_code: 1, stderr: "unglossed:1:1: this mark has no gloss\n" }

    write_file("1.txt", "[ᎠᎹ||water].\n")
    write_file("2.txt", "ᎣᏏᏲ.\n[ᎠᎹ||water] [ᎩᏟ|dog].\n")
    expect run_command("--lesson 1 1.txt 2.txt") == CommandResult {
      exit_code: 1,
      stderr: "2.txt:2:13: this mark needs three parts, as in [words|dictionary form|gloss]\n",
    }
  })
}

test "a story that can't be read is reported, and nothing is printed" with scenarios {
  with_tool(() => {
    expect run_command("water x")
      == CommandResult { exit_code: 2, stderr: "readers: x: no such file or folder\n" }

    write_file("utf16", [0xff, 0xfe, 0xa0, 0x13])
    expect run_command("utf16") == CommandResult {
      exit_code: 2,
      stderr: "readers: utf16: it isn't UTF-8 text (save it as plain text, in UTF-8)\n",
    }
  })
}

test "a lesson that isn't there is refused" with scenarios {
  with_tool(() => {
    expect run_command(each("--lesson 2 water", "--lesson 3 water salt")) == CommandResult {
      exit_code: 2,
      stderr: "readers: --lesson is past the last story (see --help)\n",
    }

    expect run_command("--lesson 0 water").exit_code == 2
  })
}

test "a pace of 0 is refused" with scenarios {
  with_tool(() => {
    result = run_command("water {each("--times", "--absence")} 0")
    expect result.exit_code == 2 and result.stdout == ""
  })
}

test "at least one story is needed" with scenarios {
  with_tool(() => {
    expect run_command("").exit_code == 2
    expect run_command("--help").stdout.contains("[words|dictionary form|gloss]")
  })
}

test "output that's lost is reported" with scenarios {
  with_tool(() => {
    process = start_command("water")
    process.close_output()
    expect process.wait_for_exit(1m) == 3
  })
}
