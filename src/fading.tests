import ./stories

// Each letter is an entry, and / starts a new lesson. Those with help come back as capitals.
fn helped(course: Str, times: Count, absence: Count) -> Text {
  lessons = course.split('/').map(letters => {
    stories.parse(letters.char_list().map(letter => "[{letter}||gloss]").join(""))
  })

  var shown = List<Text>()
  for lesson, due in plan(lessons, Pace { times, absence }) {
    var letters = ""
    for at, mark in lessons[lesson].marks {
      letters.add(if due[at] { mark.form.upper_ascii() } else { mark.form })
    }

    shown.push(letters)
  }

  shown.join("/")
}

test "help fades as an entry is met, in one lesson or several" {
  expect helped("aabaab", 3, 3) == "AABAaB"
  expect helped("a/a/a/a", 2, 3) == "A/A/a/a"
  expect helped("aa/ab", 1, 1) == "Aa/aB"
}

test "help comes back once, after enough whole lessons without the entry" {
  expect helped("aa/b/aa", 2, 2) == "AA/B/aa"
  expect helped("aa/b/b/aa/a", 2, 2) == "AA/B/B/Aa/a"
  expect helped("a//a", 1, 1) == "A//A"
}

test "meeting an entry without help still keeps it fresh" {
  expect helped("a//a//a///a", 1, 2) == "A//a//a///A"
}

test "the largest settings work" {
  expect helped("aa//a", Int.max_value(), 1) == "AA//A"
  expect helped("aa//a", 1, Int.max_value()) == "Aa//a"
}

test "two senses of a spelling are counted separately" {
  story = stories.parse("[ᎠᎹ||water] [ᎠᎹ||water] [ᎠᎹ||salt] [ᎠᎹ||salt]")
  expect plan([story], Pace { times: 1, absence: 1 }) == [[true, false, true, false]]
}

test "a phrase and the words in it are counted separately" {
  story = stories.parse("[a||x] [[a||x] [b||y]||z] [b||y] [a b||z]")
  expect plan([story], Pace { times: 1, absence: 1 }) == [[true, false, true, true, false, false]]
}
