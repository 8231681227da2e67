// Editors at the real server, which has the sample tables and no history.
import tasks
import server/scenarios { power_loss, set_disk_fault, start, wait }
import ./samples { items_saying, japan_reworded }
import ./server {
  arrive, ask, edit_and_wait, editor_token, headings, line_of, move_clock_to, now, outlets, push,
  read_page, restart, send, token, tomorrow_at, with_server,
}

with scenarios

// ## Who may edit

test "an edit needs an editor's login, and a refusal leaves the connection open" {
  with_server(() => {
    move_clock_to(12)
    arrive(japan_reworded)
    page = send("reader", "STORY 1")
    for request in ["DISMISS 1", "RESTORE 1", "JOIN 1 1", "SPLIT 1 hits"] {
      expect send("stranger", request) == "ERR login - an editor has to send LOGIN first"
      expect send("feed", request).starts_with("ERR login")
    }

    expect send("editor", "LOGIN {editor_token}") == "OK"
    expect send("editor", "PUSH {now()} WAM | Rain").starts_with("ERR login")
    expect send("editor", "JOIN 1 9").starts_with("ERR missing")
    expect send("editor", "JOIN 1").starts_with("ERR usage")

    // A new connection wouldn't be logged in.
    expect send("editor", "RESTORE 1") == "OK story 1"
    expect send("editor", "STORY 1") == page and line_of(1, "edited") is none

    expect send("editor", "LOGIN {token}") == "OK"
    expect send("editor", "DISMISS 1").starts_with("ERR login")
  })
}

// ## Joining

test "one event in two languages is joined into one story, with one first" {
  with_server(() => {
    for (minute, dated, item) in [
      (1, 1, "Gulf News | Tanker seized off Oman"),
      (2, 2, "The National | Navy shadows tanker off Oman"),
      (3, 3, "Al Jazeera English | Crew safe on tanker off Oman"),
      (4, 0, "البيان | احتجاز ناقلة نفط قبالة عمان"),
      (5, 5, "الجزيرة | البحرية تراقب ناقلة نفط قبالة عمان"),
      (6, 6, "الاتحاد | طاقم ناقلة نفط بخير قبالة عمان"),
    ] {
      move_clock_to(12, minute)
      arrive([item], tomorrow_at(12, dated))
    }

    expect headings().size == 2

    move_clock_to(12, 7)
    expect edit_and_wait("JOIN 2 1") == "OK story 1"
    expect headings() == ["story 1 breaking began 12:00 pace 5 peak 5 headlines 6"]
    expect line_of(1, "first") == "12:00 البيان | احتجاز ناقلة نفط قبالة عمان"
    expect read_page("STORY 2") == read_page("STORY 1")
      and line_of(2, "edited") == "12:07 desk JOIN"

    move_clock_to(12, 8)
    arrive(["D | Owner appeals for tanker", "E | مالك ناقلة نفط يناشد"])
    expect headings() == ["story 1 breaking began 12:00 pace 7 peak 7 headlines 8"]
    expect edit_and_wait("JOIN 1 2") == "OK story 1"
    expect line_of(1, "edited") == "12:07 desk JOIN"
  })
}

// These make 59 phrases.
fn thirty_words() -> Text { List.filled_by(30, i => "w{i + 1}").join(" ") }

test "a joined story keeps the phrases of both, even beyond 40" {
  with_server(() => {
    move_clock_to(12)
    arrive(items_saying(3, thirty_words()))
    move_clock_to(12, 1)
    arrive(items_saying(3, "Marina tower", "M"))
    move_clock_to(12, 2)
    expect edit_and_wait("JOIN 1 2") == "OK story 1"

    move_clock_to(12, 3)
    arrive(["D | Marina tower reopens"])
    expect headings() == ["story 1 breaking began 12:00 pace 7 peak 7 headlines 7"]
  })
}

test "a joined story keeps its phrases when it's merged into one that's full" {
  with_server(() => {
    move_clock_to(12)
    arrive(items_saying(3, thirty_words()))
    arrive(items_saying(3, "Marina tower", "M") + items_saying(3, "Beach road", "P"))
    expect ask("JOIN 2 3") == "OK story 2"

    arrive(items_saying(3, "{thirty_words()} Marina tower", "Q"))
    arrive(["D | Beach road reopens"])
    expect headings() == ["story 1 breaking began 12:00 pace 13 peak 13 headlines 13"]
  })
}

test "a join brings a dismissed story back, and one that's dismissed at once stays so" {
  dismissed = each(1, 2)
  with_server(() => {
    move_clock_to(12)
    arrive(japan_reworded + items_saying(3, "Lottery winner"))
    expect ask("DISMISS {dismissed}") == "OK story {dismissed}"
    expect ask("JOIN 1 2") == "OK story 1"
    expect line_of(1, "story")?.starts_with("1 breaking ") == true

    // Its pace is now twice the peak of either half.
    expect edit_and_wait("DISMISS 2") == "OK story 1"
    expect edit_and_wait("JOIN 1 2") == "OK story 1"
    expect headings() == ["story 1 dismissed began 12:00 pace 6 peak 6 headlines 6"]
  })
}

// ## Splitting

test "two earthquakes are split, and each then gathers its own headlines" {
  with_server(() => {
    move_clock_to(12)
    arrive(japan_reworded)
    move_clock_to(13, 30)
    arrive(items_saying(6, "Fujairah earthquake"))
    expect headings() == ["story 1 developing began 12:00 pace 6 peak 6 headlines 9"]

    move_clock_to(13, 31)
    expect edit_and_wait("SPLIT 1 FUJAIRAH") == "OK story 2"
    expect headings() == [
      "story 2 breaking began 13:30 pace 6 peak 6 headlines 6",
      "story 1 fading began 12:00 pace 0 peak 3 headlines 3",
    ]
    expect read_page("STORY 1")[3..5] == ["noticed 12:00", "edited 13:31 desk SPLIT"]
    expect read_page("STORY 2")[3..5] == ["noticed 13:31", "edited 13:31 desk SPLIT"]
    expect line_of(1, "phrases") == "earthquake, japan"
    expect line_of(2, "phrases") == "fujairah earthquake"

    move_clock_to(13, 35)
    arrive([
      "D | Fujairah residents flee homes",
      "F | Japan earthquake team flies to Fujairah",
      "E | Japan earthquake toll rises",
    ])
    expect outlets(1) == "A B C E" and outlets(2) == "N1 N2 N3 N4 N5 N6 D F"

    move_clock_to(18)
    expect edit_and_wait("JOIN 1 2") == "ERR over"
    expect headings().map(line => copy line.cut_text(" began").0)
      == ["story 2 fading", "story 1 over"]
  })
}

test "a split survives a crash, and only a join undoes it" {
  with_server(() => {
    move_clock_to(12)
    arrive(items_saying(3, "Marina tower fire"))
    move_clock_to(12, 5)
    arrive(items_saying(3, "Sharjah tower fire", "M"))
    expect headings().size == 1 and outlets(1) == "N1 N2 N3 M1 M2 M3"

    move_clock_to(12, 6)
    expect ask("SPLIT 1 الشارقة") == "OK story 2"
    restart()
    wait(30s)
    expect outlets(1) == "N1 N2 N3" and outlets(2) == "M1 M2 M3"

    move_clock_to(12, 8)
    arrive(["D | Marina tower fire crews sent to Sharjah", "E | Marina tower fire is out"])
    expect outlets(1) == "N1 N2 N3 E" and outlets(2) == "M1 M2 M3 D"

    move_clock_to(12, 9)
    expect edit_and_wait("JOIN 1 2") == "OK story 1"
    move_clock_to(12, 10)
    arrive(["F | Sharjah tower fire is out"])
    expect headings() == ["story 1 breaking began 12:00 pace 9 peak 9 headlines 9"]
  })
}

test "a stray first headline is removed, and a split that's refused changes nothing" {
  with_server(() => {
    for (minute, item) in [
      (-15, "A | Marina tower flats for sale"),
      (0, "B | Fire breaks out in Marina tower"),
      (2, "C | Marina tower evacuated as fire spreads"),
      (4, "D | Crews battle Marina tower fire - Gulf News"),
    ] {
      move_clock_to(12, minute)
      arrive([item])
    }

    expect headings() == ["story 1 breaking began 11:45 pace 4 peak 4 headlines 4"]
    expect line_of(1, "first") == "11:45 A | Marina tower flats for sale"

    move_clock_to(12, 5)
    expect edit_and_wait("SPLIT 1 flats") == "OK removed 1"
    expect headings() == ["story 1 breaking began 12:00 pace 3 peak 3 headlines 3"]
    expect line_of(1, "first") == "12:00 B | Fire breaks out in Marina tower"

    page = read_page("STORY 1")
    move_clock_to(12, 6)
    for (phrase, word) in [
      ("flats", "nothing"),
      ("Gulf News", "nothing"),
      ("evacuated", "thin"),
      ("marina tower", "thin"),
      ("the", "usage"),
      ("marina tower fire", "usage"),
    ] {
      expect edit_and_wait("SPLIT 1 {phrase}") == "ERR {word}"
      expect read_page("STORY 1") == page
    }
  })
}

test "a split makes no story of backlog, one outlet or one syndicated headline" {
  with_server(() => {
    move_clock_to(12)
    arrive(japan_reworded)
    move_clock_to(12, 5)
    arrive(items_saying(3, "Fujairah earthquake"), tomorrow_at(11, 40), "OK late")
    move_clock_to(12, 6)
    arrive(["felt", "cuts power", "shuts port"].map(end => "D | Chile earthquake {end}")[..])
    move_clock_to(12, 7)
    arrive(["E", "F", "G"].map(outlet => "{outlet} | Peru earthquake felt")[..])
    expect headings() == ["story 1 breaking began 11:40 pace 5 peak 5 headlines 12"]

    move_clock_to(12, 8)
    for place in ["Fujairah", "Chile", "Peru"] {
      expect edit_and_wait("SPLIT 1 {place}") == "OK removed 3"
    }

    expect headings() == ["story 1 breaking began 12:00 pace 3 peak 3 headlines 3"]
  })
}

// ## Dismissing and restoring

test "a dismissed story is listed last and gathers its noise, until that doubles or it's restored" {
  with_server(() => {
    move_clock_to(12)
    arrive(japan_reworded)
    move_clock_to(12, 40)
    arrive(items_saying(3, "Lottery winner"))
    japan = "story 1 fading began 12:00 pace 0 peak 3 headlines 3"
    expect edit_and_wait("DISMISS 2") == "OK story 2"
    expect headings() == [japan, "story 2 dismissed began 12:40 pace 3 peak 3 headlines 3"]

    move_clock_to(12, 42)
    arrive(items_saying(2, "Lottery winner", "M"))
    expect headings() == [japan, "story 2 dismissed began 12:40 pace 5 peak 5 headlines 5"]
    expect edit_and_wait("DISMISS 2") == "OK story 2"
    expect read_page("STORY 2")[3..5] == ["noticed 12:40", "edited 12:40 desk DISMISS"]

    move_clock_to(12, 44)
    arrive(items_saying(1, "Lottery winner", "P"))
    expect headings() == ["story 2 breaking began 12:40 pace 6 peak 6 headlines 6", japan]

    expect ask("DISMISS 2") == "OK story 2"
    restart()
    expect line_of(2, "story") == "2 dismissed began 12:40 pace 6 peak 6 headlines 6"

    expect edit_and_wait("RESTORE 2") == "OK story 2"
    expect line_of(2, "story") == "2 breaking began 12:40 pace 6 peak 6 headlines 6"
    expect line_of(2, "edited") == "12:44 desk RESTORE"
  })
}

test "a story is dismissed at the peak of all that was pushed before, reviewed yet or not" {
  with_server(() => {
    move_clock_to(12)
    arrive(items_saying(3, "Lottery winner"))
    pushes = items_saying(3, "Lottery winner", "M").map(item => "PUSH {tomorrow_at(12)} {item}")
    _ = send("feed", pushes.join("\n"))
    expect line_of(1, "story") == "1 breaking began 12:00 pace 3 peak 3 headlines 3"

    expect edit_and_wait("DISMISS 1") == "OK story 1"
    expect headings() == ["story 1 dismissed began 12:00 pace 6 peak 6 headlines 6"]
  })
}

test "a dismissed story comes back when it's merged, and its number leads to the merged one" {
  dismissed = each(1, 2)
  with_server(() => {
    move_clock_to(12)
    arrive(items_saying(4, "Marina tower") + items_saying(4, "Beach road", "M"))
    expect ask("DISMISS {dismissed}") == "OK story {dismissed}"

    arrive(
      items_saying(3, "Marina tower shuts beach road", "P") + ["Q | Beach road by Marina tower"]
    )
    expect headings() == ["story 1 breaking began 12:00 pace 12 peak 12 headlines 12"]
    expect line_of(1, "edited") == "12:00 desk DISMISS"
    expect ask("DISMISS 2") == "OK story 1"
  })
}

test "a story that's over can't be edited, and still shows that it was dismissed" {
  with_server(() => {
    move_clock_to(12)
    arrive(japan_reworded + items_saying(3, "Lottery winner"))
    expect ask("DISMISS 2") == "OK story 2"

    move_clock_to(18)
    for request in [
      "DISMISS 1", "RESTORE 1", "DISMISS 2", "RESTORE 2", "JOIN 1 2", "JOIN 2 2", "SPLIT 2 winner",
    ] {
      expect ask(request) == "ERR over"
    }

    expect ask("JOIN 1 9") == "ERR missing" and ask("DISMISS 9") == "ERR missing"
    expect headings() == [
      "story 1 over began 12:00 pace 0 peak 3 headlines 3",
      "story 2 dismissed began 12:00 pace 0 peak 3 headlines 3",
    ]
  })
}

// ## Failures and races

test "an edit that can't be saved isn't acknowledged" {
  with_server(() => {
    move_clock_to(12)
    arrive(japan_reworded)
    set_disk_fault(:full)
    expect ask("DISMISS 1") == "ERR down"
    set_disk_fault(:ok)
    expect line_of(1, "edited") is none
    expect ask("DISMISS 1", "again") == "OK story 1"
  })
}

test "whatever fails, an acknowledged edit is kept, and sending it again makes it once" {
  with_server(() => {
    move_clock_to(12)
    arrive(japan_reworded)
    arrive(items_saying(3, "Fujairah earthquake"))
    reply = simulate(() => ask("SPLIT 1 Fujairah", "before"))
    power_loss()
    start([])

    again = ask("SPLIT 1 Fujairah")
    expect again == "ERR nothing" or (again == "OK story 2" and reply != "OK story 2")
    expect headings().size == 2 and outlets(1) == "A B C" and outlets(2) == "N1 N2 N3"
  })
}

test "when editors and feed readers act at once, each edit is made once and none is lost" {
  with_server(() => {
    move_clock_to(12)
    arrive(japan_reworded)
    arrive(items_saying(3, "Lottery winner", "L") + items_saying(3, "Marina tower", "M"))
    arrive(items_saying(3, "Fujairah earthquake"))

    requests: List<Text> = ["SPLIT 1 Fujairah", "SPLIT 1 Fujairah", "JOIN 2 3"]
    (replies, _) = simulate(
      only: [],
      () => tasks.all(
        () => tasks.map_index(3, i => ask(requests[i], "editor-{i}")),
        () => push("feed", tomorrow_at(12), "D | Japan earthquake felt in Fujairah"),
      ),
    )

    wait(6s)
    expect replies[..2].sorted() == ["ERR nothing", "OK story 4"]
    expect outlets(1) == "A B C" and outlets(4) == "N1 N2 N3 D"
    expect outlets(3) == "L1 L2 L3 M1 M2 M3"
  })
}

test "a stream of edits doesn't keep new stories from opening" {
  with_server(() => {
    move_clock_to(12)
    arrive(japan_reworded)
    for item in items_saying(3, "Lottery winner") {
      expect push("feed", now(), item) == "OK timely"
      expect ask("DISMISS 1") == "OK story 1" and ask("RESTORE 1") == "OK story 1"
    }

    expect headings().size == 2
  })
}
