import server/scenarios { wait }
import ./listing { show_story }
import ./review { Cache, review }
import ./samples {
  add_and_review, from_wire, items_saying, japan_reworded, japan_seven, noon, sample_folding, save,
  say, sent,
}
import ./server {
  arrive, arrive_in_turn, ask, edit_and_wait, headings, line_of, move_clock_to, outlets, read_page,
  restart, send, tomorrow_at, with_server,
}

// ## Joining

test "one event in two languages is joined into one story, with one first" with scenarios {
  with_server(() => {
    for (minute, dated, item) in [
      (1, 1, "Gulf News | Tanker seized off Oman"),
      (2, 2, "The National | Navy shadows tanker off Oman"),
      (3, 3, "Al Jazeera English | Crew safe on tanker off Oman"),
      (4, 0, "البيان | احتجاز ناقلة نفط قبالة عمان"),
      (5, 5, "الجزيرة | البحرية تراقب ناقلة نفط قبالة عمان"),
      (6, 6, "الاتحاد | طاقم ناقلة نفط بخير قبالة عمان"),
    ] {
      move_clock_to(12, minute)
      arrive([item], tomorrow_at(12, dated))
    }

    expect headings().size == 2

    move_clock_to(12, 7)
    expect edit_and_wait("JOIN 2 1") == "OK story 1"
    expect headings() == ["story 1 breaking began 12:00 pace 5 peak 5 headlines 6"]
    expect line_of(1, "first") == "12:00 البيان | احتجاز ناقلة نفط قبالة عمان"
    expect read_page("STORY 2") == read_page("STORY 1")
      and line_of(2, "edited") == "12:07 desk JOIN"

    move_clock_to(12, 8)
    arrive(["D | Owner appeals for tanker", "E | مالك ناقلة نفط يناشد"])
    expect headings() == ["story 1 breaking began 12:00 pace 7 peak 7 headlines 8"]
    expect edit_and_wait("JOIN 1 2") == "OK story 1"
    expect line_of(1, "edited") == "12:07 desk JOIN"
  })
}

// These make 59 phrases.
fn thirty_words() -> Text { List.filled_by(30, i => "w{i + 1}").join(" ") }

test "a joined story keeps the phrases of both, even beyond 40" with scenarios {
  with_server(() => {
    move_clock_to(12)
    arrive(items_saying(3, thirty_words()))
    move_clock_to(12, 1)
    arrive(items_saying(3, "Marina tower", "M"))
    move_clock_to(12, 2)
    expect edit_and_wait("JOIN 1 2") == "OK story 1"

    move_clock_to(12, 3)
    arrive(["D | Marina tower reopens"])
    expect headings() == ["story 1 breaking began 12:00 pace 7 peak 7 headlines 7"]
  })
}

test "a joined story keeps its phrases when it's merged into one that's full" with scenarios {
  with_server(() => {
    move_clock_to(12)
    arrive(items_saying(3, thirty_words()))
    arrive(items_saying(3, "Marina tower", "M") + items_saying(3, "Beach road", "P"))
    expect ask("JOIN 2 3") == "OK story 2"

    arrive(items_saying(3, "{thirty_words()} Marina tower", "Q"))
    arrive(["D | Beach road reopens"])
    expect headings() == ["story 1 breaking began 12:00 pace 13 peak 13 headlines 13"]
  })
}

test "a join brings a dismissed story back, and one that's dismissed at once stays so"
    with scenarios {
  dismissed = each(1, 2)
  with_server(() => {
    move_clock_to(12)
    arrive(japan_reworded + items_saying(3, "Lottery winner"))
    expect ask("DISMISS {dismissed}") == "OK story {dismissed}"
    expect ask("JOIN 1 2") == "OK story 1"
    expect line_of(1, "story")?.starts_with("1 breaking ") == true

    // Its pace is now twice the peak of either half.
    expect edit_and_wait("DISMISS 2") == "OK story 1"
    expect edit_and_wait("JOIN 1 2") == "OK story 1"
    expect headings() == ["story 1 dismissed began 12:00 pace 6 peak 6 headlines 6"]
  })
}

// ## Splitting

test "two earthquakes are split, and each then gathers its own headlines" with scenarios {
  with_server(() => {
    move_clock_to(12)
    arrive(japan_reworded)
    move_clock_to(13, 30)
    arrive(items_saying(6, "Fujairah earthquake"))
    expect headings() == ["story 1 developing began 12:00 pace 6 peak 6 headlines 9"]

    move_clock_to(13, 31)
    expect edit_and_wait("SPLIT 1 FUJAIRAH") == "OK story 2"
    expect headings() == [
      "story 2 breaking began 13:30 pace 6 peak 6 headlines 6",
      "story 1 fading began 12:00 pace 0 peak 3 headlines 3",
    ]
    expect read_page("STORY 1")[3..5] == ["noticed 12:00", "edited 13:31 desk SPLIT"]
    expect read_page("STORY 2")[3..5] == ["noticed 13:31", "edited 13:31 desk SPLIT"]
    expect line_of(1, "phrases") == "earthquake, japan"
    expect line_of(2, "phrases") == "fujairah earthquake"

    move_clock_to(13, 35)
    arrive([
      "D | Fujairah residents flee homes",
      "F | Japan earthquake team flies to Fujairah",
      "E | Japan earthquake toll rises",
    ])
    expect outlets(1) == "A B C E" and outlets(2) == "N1 N2 N3 N4 N5 N6 D F"

    move_clock_to(18)
    expect edit_and_wait("JOIN 1 2") == "ERR over"
    expect headings().map(line => copy line.cut_text(" began").0)
      == ["story 2 fading", "story 1 over"]
  })
}

test "a split survives a crash, and only a join undoes it" with scenarios {
  with_server(() => {
    move_clock_to(12)
    arrive(items_saying(3, "Marina tower fire"))
    move_clock_to(12, 5)
    arrive(items_saying(3, "Sharjah tower fire", "M"))
    expect headings().size == 1 and outlets(1) == "N1 N2 N3 M1 M2 M3"

    move_clock_to(12, 6)
    expect ask("SPLIT 1 الشارقة") == "OK story 2"
    restart()
    wait(30s)
    expect outlets(1) == "N1 N2 N3" and outlets(2) == "M1 M2 M3"

    move_clock_to(12, 8)
    arrive(["D | Marina tower fire crews sent to Sharjah", "E | Marina tower fire is out"])
    expect outlets(1) == "N1 N2 N3 E" and outlets(2) == "M1 M2 M3 D"

    move_clock_to(12, 9)
    expect edit_and_wait("JOIN 1 2") == "OK story 1"
    move_clock_to(12, 10)
    arrive(["F | Sharjah tower fire is out"])
    expect headings() == ["story 1 breaking began 12:00 pace 9 peak 9 headlines 9"]
  })
}

test "a stray first headline is removed, and a split that's refused changes nothing"
    with scenarios {
  with_server(() => {
    for (minute, item) in [
      (-15, "A | Marina tower flats for sale"),
      (0, "B | Fire breaks out in Marina tower"),
      (2, "C | Marina tower evacuated as fire spreads"),
      (4, "D | Crews battle Marina tower fire - Gulf News"),
    ] {
      move_clock_to(12, minute)
      arrive([item])
    }

    expect headings() == ["story 1 breaking began 11:45 pace 4 peak 4 headlines 4"]
    expect line_of(1, "first") == "11:45 A | Marina tower flats for sale"

    move_clock_to(12, 5)
    expect edit_and_wait("SPLIT 1 flats") == "OK removed 1"
    expect headings() == ["story 1 breaking began 12:00 pace 3 peak 3 headlines 3"]
    expect line_of(1, "first") == "12:00 B | Fire breaks out in Marina tower"

    page = read_page("STORY 1")
    move_clock_to(12, 6)
    for (phrase, word) in [
      ("flats", "nothing"),
      ("Gulf News", "nothing"),
      ("evacuated", "thin"),
      ("marina tower", "thin"),
      ("the", "usage"),
      ("marina tower fire", "usage"),
    ] {
      expect edit_and_wait("SPLIT 1 {phrase}") == "ERR {word}"
      expect read_page("STORY 1") == page
    }
  })
}

test "a split makes no story of backlog, one outlet or one syndicated headline" with scenarios {
  with_server(() => {
    move_clock_to(12)
    arrive(japan_reworded)
    move_clock_to(12, 5)
    arrive(items_saying(3, "Fujairah earthquake"), tomorrow_at(11, 40), "OK late")
    move_clock_to(12, 6)
    arrive(["felt", "cuts power", "shuts port"].map(end => "D | Chile earthquake {end}")[..])
    move_clock_to(12, 7)
    arrive(["E", "F", "G"].map(outlet => "{outlet} | Peru earthquake felt")[..])
    expect headings() == ["story 1 breaking began 11:40 pace 5 peak 5 headlines 12"]

    move_clock_to(12, 8)
    for place in ["Fujairah", "Chile", "Peru"] {
      expect edit_and_wait("SPLIT 1 {place}") == "OK removed 3"
    }

    expect headings() == ["story 1 breaking began 12:00 pace 3 peak 3 headlines 3"]
  })
}

// ## Splitting, without the server

// Makes the edit with the usual rates of the moment, as the server does.
fn make(edit state: State, request: Edit, now: Moment) -> Outcome {
  folding = sample_folding()
  (_, cache) = review(state, Cache(), folding, now)
  (update, outcome) = plan(state, request, "desk", folding, cache.usual(), now)
  save(edit state, update, now)
  outcome
}

fn size_of(state: State, id: StoryId) -> Int { state.filings.count_by(it => it.story, id) }

test "the split phrase draws a headline in by itself only if it's rare" {
  (yesterday, size): (Text, Int) = each(("Rain", 4), ("Dubai", 3))
  var state = State.new()
  history = [sent(noon - 24h, "Y", yesterday)]
  add_and_review(edit state, history + say(noon, 9, "Earthquake"), noon)
  add_and_review(edit state, say(noon, 3, "Dubai earthquake", "M"), noon)
  expect make(edit state, :split(1, "Dubai"), noon) == :story(2)
  expect state.stories.get(2)?.phrases.keys().first() == "dubai"

  // By now the word isn't bursting, so only the split says what it's worth.
  add_and_review(edit state, [sent(noon + 90m, "D", "Dubai schools shut")], noon + 90m)
  expect size_of(state, 2) == size
}

test "an everyday split phrase draws headlines in if it's all that the story has" {
  var state = State.new()
  history = [sent(noon - 24h, "Y", "Gold")]
  add_and_review(edit state, history + say(noon, 9, "Gold") + say(noon, 3, "Oil spill", "M"), noon)
  expect make(edit state, :join(1, 2), noon) == :story(1)
  expect make(edit state, :split(1, "gold"), noon) == :story(3)
  expect state.stories.get(3)?.phrases == Map.of_pairs([("gold", Role.sufficient)])

  // The number that was joined stays with the old story.
  expect state.find_story(2)?.0 == 1
}

test "headlines that are removed are free to open another story" {
  var state = State.new()
  add_and_review(edit state, say(noon, 5, "Japan earthquake"), noon)
  add_and_review(edit state, say(noon, 2, "Chile earthquake", "M"), noon)
  expect make(edit state, :split(1, "Chile"), noon) == :removed(2)

  add_and_review(edit state, say(noon + 1m, 1, "Chile earthquake", "P"), noon + 1m)
  expect size_of(state, 1) == 5 and size_of(state, 2) == 3
}

test "a split takes headlines that are too old for a review to see, and their story is over" {
  var state = State.new(), now = noon
  add_and_review(edit state, say(noon, 4, "Marina tower smoke"), noon)
  for _ in 0..9 {
    now += 330m
    add_and_review(edit state, say(now, 3, "Marina tower"), now)
  }

  expect make(edit state, :dismiss(1), now) == :story(1)
  expect make(edit state, :split(1, "smoke"), now) == :story(2)
  expect show_story(state, 1, 0, now)[0]
    == "story 1 developing began 2027-03-01T17:30:00+04:00 pace 3 peak 3 headlines 27"
  expect show_story(state, 2, 0, now)[0]
    == "story 2 over began 2027-03-01T12:00:00+04:00 pace 0 peak 4 headlines 4"
}

// ## Dismissing and restoring

test "a dismissed story is listed last and gathers its noise, until that doubles or it's restored"
    with scenarios {
  with_server(() => {
    move_clock_to(12)
    arrive(japan_reworded)
    move_clock_to(12, 40)
    arrive(items_saying(3, "Lottery winner"))
    japan = "story 1 fading began 12:00 pace 0 peak 3 headlines 3"
    expect edit_and_wait("DISMISS 2") == "OK story 2"
    expect headings() == [japan, "story 2 dismissed began 12:40 pace 3 peak 3 headlines 3"]

    move_clock_to(12, 42)
    arrive(items_saying(2, "Lottery winner", "M"))
    expect headings() == [japan, "story 2 dismissed began 12:40 pace 5 peak 5 headlines 5"]
    expect edit_and_wait("DISMISS 2") == "OK story 2"
    expect read_page("STORY 2")[3..5] == ["noticed 12:40", "edited 12:40 desk DISMISS"]

    move_clock_to(12, 44)
    arrive(items_saying(1, "Lottery winner", "P"))
    expect headings() == ["story 2 breaking began 12:40 pace 6 peak 6 headlines 6", japan]

    expect ask("DISMISS 2") == "OK story 2"
    restart()
    expect line_of(2, "story") == "2 dismissed began 12:40 pace 6 peak 6 headlines 6"

    expect edit_and_wait("RESTORE 2") == "OK story 2"
    expect line_of(2, "story") == "2 breaking began 12:40 pace 6 peak 6 headlines 6"
    expect line_of(2, "edited") == "12:44 desk RESTORE"
  })
}

test "a story is dismissed at the peak of all that was pushed before, reviewed yet or not"
    with scenarios {
  with_server(() => {
    move_clock_to(12)
    arrive(items_saying(3, "Lottery winner"))
    pushes = items_saying(3, "Lottery winner", "M").map(item => "PUSH {tomorrow_at(12)} {item}")
    _ = send("feed", pushes.join("\n"))
    expect line_of(1, "story") == "1 breaking began 12:00 pace 3 peak 3 headlines 3"

    expect edit_and_wait("DISMISS 1") == "OK story 1"
    expect headings() == ["story 1 dismissed began 12:00 pace 6 peak 6 headlines 6"]
  })
}

test "a dismissed story comes back when it's merged, and its number leads to the merged one"
    with scenarios {
  dismissed = each(1, 2)
  with_server(() => {
    move_clock_to(12)
    arrive(items_saying(4, "Marina tower") + items_saying(4, "Beach road", "M"))
    expect ask("DISMISS {dismissed}") == "OK story {dismissed}"

    arrive(
      items_saying(3, "Marina tower shuts beach road", "P") + ["Q | Beach road by Marina tower"]
    )
    expect headings() == ["story 1 breaking began 12:00 pace 12 peak 12 headlines 12"]
    expect line_of(1, "edited") == "12:00 desk DISMISS"
    expect ask("DISMISS 2") == "OK story 1"
  })
}

test "a story that's over can't be edited, and still shows that it was dismissed" with scenarios {
  with_server(() => {
    move_clock_to(12)
    arrive(japan_reworded + items_saying(3, "Lottery winner"))
    expect ask("DISMISS 2") == "OK story 2"

    move_clock_to(18)
    for request in [
      "DISMISS 1", "RESTORE 1", "DISMISS 2", "RESTORE 2", "JOIN 1 2", "JOIN 2 2", "SPLIT 2 winner",
    ] {
      expect ask(request) == "ERR over"
    }

    expect ask("JOIN 1 9") == "ERR missing" and ask("DISMISS 9") == "ERR missing"
    expect headings() == [
      "story 1 over began 12:00 pace 0 peak 3 headlines 3",
      "story 2 dismissed began 12:00 pace 0 peak 3 headlines 3",
    ]
  })
}

test "a dismissed story comes back by the peak that it had then, even if that has fallen"
    with scenarios {
  with_server(() => {
    move_clock_to(12)
    arrive_in_turn(japan_seven)
    expect ask("DISMISS 1") == "OK story 1"

    move_clock_to(12, 1)
    arrive_in_turn(from_wire(japan_seven[..4]), tomorrow_at(11, 39), "OK late")
    expect headings() == ["story 1 dismissed began 11:39 pace 3 peak 3 headlines 11"]

    arrive_in_turn(items_saying(10, "Japan earthquake"))
    expect headings() == ["story 1 dismissed began 11:39 pace 13 peak 13 headlines 21"]

    arrive(items_saying(1, "Japan earthquake", "M"))
    expect headings() == ["story 1 breaking began 11:39 pace 14 peak 14 headlines 22"]
  })
}
