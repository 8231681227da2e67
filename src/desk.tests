// Editors at the real server, which has the sample tables and no history.
import tasks
import server/scenarios { move_clock, power_loss, set_disk_fault, start, wait }
import ./samples { items_saying, japan_reworded, japan_seven, lettered, noon, sent_item }
import ./server {
  arrive, arrive_in_turn, ask, edit_and_wait, editor_token, headings, line_of, move_clock_to, now,
  outlets, push, read_page, restart, send, token, tomorrow_at, with_server,
}

with scenarios

// ## Who may edit

test "an edit needs an editor's login, and a refusal leaves the connection open" {
  with_server(() => {
    move_clock_to(12)
    arrive(japan_reworded)
    page = send("reader", "STORY 1")
    for request in ["DISMISS 1", "RESTORE 1", "JOIN 1 1", "SPLIT 1 hits"] {
      expect send("stranger", request) == "ERR login - an editor has to send LOGIN first"
      expect send("feed", request).starts_with("ERR login")
    }

    expect send("editor", "LOGIN {editor_token}") == "OK"
    expect send("editor", "PUSH {now()} WAM | Rain").starts_with("ERR login")
    expect send("editor", "JOIN 1 9").starts_with("ERR missing")
    expect send("editor", "JOIN 1").starts_with("ERR usage")

    // A new connection wouldn't be logged in.
    expect send("editor", "RESTORE 1") == "OK story 1"
    expect send("editor", "STORY 1") == page and line_of(1, "edited") is none

    expect send("editor", "LOGIN {token}") == "OK"
    expect send("editor", "DISMISS 1").starts_with("ERR login")
  })
}

// ## Joining

test "one event in two languages is joined into one story, with one first" {
  with_server(() => {
    for (minute, dated, item) in [
      (1, 1, "Gulf News | Tanker seized off Oman"),
      (2, 2, "The National | Navy shadows tanker off Oman"),
      (3, 3, "Al Jazeera English | Crew safe on tanker off Oman"),
      (4, 0, "البيان | احتجاز ناقلة نفط قبالة عمان"),
      (5, 5, "الجزيرة | البحرية تراقب ناقلة نفط قبالة عمان"),
      (6, 6, "الاتحاد | طاقم ناقلة نفط بخير قبالة عمان"),
    ] {
      move_clock_to(12, minute)
      arrive([item], tomorrow_at(12, dated))
    }

    expect headings().size == 2

    move_clock_to(12, 7)
    expect edit_and_wait("JOIN 2 1") == "OK story 1"
    expect headings() == ["story 1 breaking began 12:00 pace 5 peak 5 headlines 6"]
    expect line_of(1, "first") == "12:00 البيان | احتجاز ناقلة نفط قبالة عمان"
    expect read_page("STORY 2") == read_page("STORY 1")
      and line_of(2, "edited") == "12:07 desk JOIN"

    move_clock_to(12, 8)
    arrive(["D | Owner appeals for tanker", "E | مالك ناقلة نفط يناشد"])
    expect headings() == ["story 1 breaking began 12:00 pace 7 peak 7 headlines 8"]
    expect edit_and_wait("JOIN 1 2") == "OK story 1"
    expect line_of(1, "edited") == "12:07 desk JOIN"
  })
}

// These make 59 phrases.
fn thirty_words() -> Text { List.filled_by(30, i => "w{i + 1}").join(" ") }

test "a joined story keeps the phrases of both, even beyond 40" {
  with_server(() => {
    move_clock_to(12)
    arrive(items_saying(3, thirty_words()))
    move_clock_to(12, 1)
    arrive(items_saying(3, "Marina tower", "M"))
    move_clock_to(12, 2)
    expect edit_and_wait("JOIN 1 2") == "OK story 1"

    move_clock_to(12, 3)
    arrive(["D | Marina tower reopens"])
    expect headings() == ["story 1 breaking began 12:00 pace 7 peak 7 headlines 7"]
  })
}

test "a joined story keeps its phrases when it's merged into one that's full" {
  with_server(() => {
    move_clock_to(12)
    arrive(items_saying(3, thirty_words()))
    arrive(items_saying(3, "Marina tower", "M") + items_saying(3, "Beach road", "P"))
    expect ask("JOIN 2 3") == "OK story 2"

    arrive(items_saying(3, "{thirty_words()} Marina tower", "Q"))
    arrive(["D | Beach road reopens"])
    expect headings() == ["story 1 breaking began 12:00 pace 13 peak 13 headlines 13"]
  })
}

test "a join brings a dismissed story back, and one that's dismissed at once stays so" {
  dismissed = each(1, 2)
  with_server(() => {
    move_clock_to(12)
    arrive(japan_reworded + items_saying(3, "Lottery winner"))
    expect ask("DISMISS {dismissed}") == "OK story {dismissed}"
    expect ask("JOIN 1 2") == "OK story 1"
    expect line_of(1, "story")?.starts_with("1 breaking ") == true

    // Its pace is now twice the peak of either half.
    expect edit_and_wait("DISMISS 2") == "OK story 1"
    expect edit_and_wait("JOIN 1 2") == "OK story 1"
    expect headings() == ["story 1 dismissed began 12:00 pace 6 peak 6 headlines 6"]
  })
}

// ## Splitting

test "two earthquakes are split, and each then gathers its own headlines" {
  with_server(() => {
    move_clock_to(12)
    arrive(japan_reworded)
    move_clock_to(13, 30)
    arrive(items_saying(6, "Fujairah earthquake"))
    expect headings() == ["story 1 developing began 12:00 pace 6 peak 6 headlines 9"]

    move_clock_to(13, 31)
    expect edit_and_wait("SPLIT 1 FUJAIRAH") == "OK story 2"
    expect headings() == [
      "story 2 breaking began 13:30 pace 6 peak 6 headlines 6",
      "story 1 fading began 12:00 pace 0 peak 3 headlines 3",
    ]
    expect read_page("STORY 1")[3..5] == ["noticed 12:00", "edited 13:31 desk SPLIT"]
    expect read_page("STORY 2")[3..5] == ["noticed 13:31", "edited 13:31 desk SPLIT"]
    expect line_of(1, "phrases") == "earthquake, japan"
    expect line_of(2, "phrases") == "fujairah earthquake"

    move_clock_to(13, 35)
    arrive([
      "D | Fujairah residents flee homes",
      "F | Japan earthquake team flies to Fujairah",
      "E | Japan earthquake toll rises",
    ])
    expect outlets(1) == "A B C E" and outlets(2) == "N1 N2 N3 N4 N5 N6 D F"

    move_clock_to(18)
    expect edit_and_wait("JOIN 1 2") == "ERR over"
    expect headings().map(line => copy line.cut_text(" began").0)
      == ["story 2 fading", "story 1 over"]
  })
}

test "a split survives a crash, and only a join undoes it" {
  with_server(() => {
    move_clock_to(12)
    arrive(items_saying(3, "Marina tower fire"))
    move_clock_to(12, 5)
    arrive(items_saying(3, "Sharjah tower fire", "M"))
    expect headings().size == 1 and outlets(1) == "N1 N2 N3 M1 M2 M3"

    move_clock_to(12, 6)
    expect ask("SPLIT 1 الشارقة") == "OK story 2"
    restart()
    wait(30s)
    expect outlets(1) == "N1 N2 N3" and outlets(2) == "M1 M2 M3"

    move_clock_to(12, 8)
    arrive(["D | Marina tower fire crews sent to Sharjah", "E | Marina tower fire is out"])
    expect outlets(1) == "N1 N2 N3 E" and outlets(2) == "M1 M2 M3 D"

    move_clock_to(12, 9)
    expect edit_and_wait("JOIN 1 2") == "OK story 1"
    move_clock_to(12, 10)
    arrive(["F | Sharjah tower fire is out"])
    expect headings() == ["story 1 breaking began 12:00 pace 9 peak 9 headlines 9"]
  })
}

test "a stray first headline is removed, and a split that's refused changes nothing" {
  with_server(() => {
    for (minute, item) in [
      (-15, "A | Marina tower flats for sale"),
      (0, "B | Fire breaks out in Marina tower"),
      (2, "C | Marina tower evacuated as fire spreads"),
      (4, "D | Crews battle Marina tower fire - Gulf News"),
    ] {
      move_clock_to(12, minute)
      arrive([item])
    }

    expect headings() == ["story 1 breaking began 11:45 pace 4 peak 4 headlines 4"]
    expect line_of(1, "first") == "11:45 A | Marina tower flats for sale"

    move_clock_to(12, 5)
    expect edit_and_wait("SPLIT 1 flats") == "OK removed 1"
    expect headings() == ["story 1 breaking began 12:00 pace 3 peak 3 headlines 3"]
    expect line_of(1, "first") == "12:00 B | Fire breaks out in Marina tower"

    page = read_page("STORY 1")
    move_clock_to(12, 6)
    for (phrase, word) in [
      ("flats", "nothing"),
      ("Gulf News", "nothing"),
      ("evacuated", "thin"),
      ("marina tower", "thin"),
      ("the", "usage"),
      ("marina tower fire", "usage"),
    ] {
      expect edit_and_wait("SPLIT 1 {phrase}") == "ERR {word}"
      expect read_page("STORY 1") == page
    }
  })
}

test "a split makes no story of backlog, one outlet or one syndicated headline" {
  with_server(() => {
    move_clock_to(12)
    arrive(japan_reworded)
    move_clock_to(12, 5)
    arrive(items_saying(3, "Fujairah earthquake"), tomorrow_at(11, 40), "OK late")
    move_clock_to(12, 6)
    arrive(["felt", "cuts power", "shuts port"].map(end => "D | Chile earthquake {end}")[..])
    move_clock_to(12, 7)
    arrive(["E", "F", "G"].map(outlet => "{outlet} | Peru earthquake felt")[..])
    expect headings() == ["story 1 breaking began 11:40 pace 5 peak 5 headlines 12"]

    move_clock_to(12, 8)
    for place in ["Fujairah", "Chile", "Peru"] {
      expect edit_and_wait("SPLIT 1 {place}") == "OK removed 3"
    }

    expect headings() == ["story 1 breaking began 12:00 pace 3 peak 3 headlines 3"]
  })
}

// ## Dismissing and restoring

test "a dismissed story is listed last and gathers its noise, until that doubles or it's restored" {
  with_server(() => {
    move_clock_to(12)
    arrive(japan_reworded)
    move_clock_to(12, 40)
    arrive(items_saying(3, "Lottery winner"))
    japan = "story 1 fading began 12:00 pace 0 peak 3 headlines 3"
    expect edit_and_wait("DISMISS 2") == "OK story 2"
    expect headings() == [japan, "story 2 dismissed began 12:40 pace 3 peak 3 headlines 3"]

    move_clock_to(12, 42)
    arrive(items_saying(2, "Lottery winner", "M"))
    expect headings() == [japan, "story 2 dismissed began 12:40 pace 5 peak 5 headlines 5"]
    expect edit_and_wait("DISMISS 2") == "OK story 2"
    expect read_page("STORY 2")[3..5] == ["noticed 12:40", "edited 12:40 desk DISMISS"]

    move_clock_to(12, 44)
    arrive(items_saying(1, "Lottery winner", "P"))
    expect headings() == ["story 2 breaking began 12:40 pace 6 peak 6 headlines 6", japan]

    expect ask("DISMISS 2") == "OK story 2"
    restart()
    expect line_of(2, "story") == "2 dismissed began 12:40 pace 6 peak 6 headlines 6"

    expect edit_and_wait("RESTORE 2") == "OK story 2"
    expect line_of(2, "story") == "2 breaking began 12:40 pace 6 peak 6 headlines 6"
    expect line_of(2, "edited") == "12:44 desk RESTORE"
  })
}

test "a story is dismissed at the peak of all that was pushed before, reviewed yet or not" {
  with_server(() => {
    move_clock_to(12)
    arrive(items_saying(3, "Lottery winner"))
    pushes = items_saying(3, "Lottery winner", "M").map(item => "PUSH {tomorrow_at(12)} {item}")
    _ = send("feed", pushes.join("\n"))
    expect line_of(1, "story") == "1 breaking began 12:00 pace 3 peak 3 headlines 3"

    expect edit_and_wait("DISMISS 1") == "OK story 1"
    expect headings() == ["story 1 dismissed began 12:00 pace 6 peak 6 headlines 6"]
  })
}

test "a dismissed story comes back when it's merged, and its number leads to the merged one" {
  dismissed = each(1, 2)
  with_server(() => {
    move_clock_to(12)
    arrive(items_saying(4, "Marina tower") + items_saying(4, "Beach road", "M"))
    expect ask("DISMISS {dismissed}") == "OK story {dismissed}"

    arrive(
      items_saying(3, "Marina tower shuts beach road", "P") + ["Q | Beach road by Marina tower"]
    )
    expect headings() == ["story 1 breaking began 12:00 pace 12 peak 12 headlines 12"]
    expect line_of(1, "edited") == "12:00 desk DISMISS"
    expect ask("DISMISS 2") == "OK story 1"
  })
}

test "a story that's over can't be edited, and still shows that it was dismissed" {
  with_server(() => {
    move_clock_to(12)
    arrive(japan_reworded + items_saying(3, "Lottery winner"))
    expect ask("DISMISS 2") == "OK story 2"

    move_clock_to(18)
    for request in [
      "DISMISS 1", "RESTORE 1", "DISMISS 2", "RESTORE 2", "JOIN 1 2", "JOIN 2 2", "SPLIT 2 winner",
    ] {
      expect ask(request) == "ERR over"
    }

    expect ask("JOIN 1 9") == "ERR missing" and ask("DISMISS 9") == "ERR missing"
    expect headings() == [
      "story 1 over began 12:00 pace 0 peak 3 headlines 3",
      "story 2 dismissed began 12:00 pace 0 peak 3 headlines 3",
    ]
  })
}

// ## Failures and races

test "an edit that can't be saved isn't acknowledged" {
  with_server(() => {
    move_clock_to(12)
    arrive(japan_reworded)
    set_disk_fault(:full)
    expect ask("DISMISS 1") == "ERR down"
    set_disk_fault(:ok)
    expect line_of(1, "edited") is none
    expect ask("DISMISS 1", "again") == "OK story 1"
  })
}

test "whatever fails, an acknowledged edit is kept, and sending it again makes it once" {
  with_server(() => {
    move_clock_to(12)
    arrive(japan_reworded)
    arrive(items_saying(3, "Fujairah earthquake"))
    reply = simulate(() => ask("SPLIT 1 Fujairah", "before"))
    power_loss()
    start([])

    again = ask("SPLIT 1 Fujairah")
    expect again == "ERR nothing" or (again == "OK story 2" and reply != "OK story 2")
    expect headings().size == 2 and outlets(1) == "A B C" and outlets(2) == "N1 N2 N3"
  })
}

test "when editors and feed readers act at once, each edit is made once and none is lost" {
  with_server(() => {
    move_clock_to(12)
    arrive(japan_reworded)
    arrive(items_saying(3, "Lottery winner", "L") + items_saying(3, "Marina tower", "M"))
    arrive(items_saying(3, "Fujairah earthquake"))

    requests: List<Text> = ["SPLIT 1 Fujairah", "SPLIT 1 Fujairah", "JOIN 2 3"]
    (replies, _) = simulate(
      only: [],
      () => tasks.all(
        () => tasks.map_index(3, i => ask(requests[i], "editor-{i}")),
        () => push("feed", tomorrow_at(12), "D | Japan earthquake felt in Fujairah"),
      ),
    )

    wait(6s)
    expect replies[..2].sorted() == ["ERR nothing", "OK story 4"]
    expect outlets(1) == "A B C" and outlets(4) == "N1 N2 N3 D"
    expect outlets(3) == "L1 L2 L3 M1 M2 M3"
  })
}

test "a stream of edits doesn't keep new stories from opening" {
  with_server(() => {
    move_clock_to(12)
    arrive(japan_reworded)
    for item in items_saying(3, "Lottery winner") {
      expect push("feed", now(), item) == "OK timely"
      expect ask("DISMISS 1") == "OK story 1" and ask("RESTORE 1") == "OK story 1"
    }

    expect headings().size == 2
  })
}

// ## HTML escapes

test "one headline is one voice, however it's escaped" {
  texts: List<Text> = each(
    [
      "Dubai&#39;s airport closed by fog",
      "Dubai’s airport closed by fog",
      "Dubai&apos;s airport closed by fog",
    ],
    [
      "Earthquake hits Fujairah",
      "Earthquake hits Fujairah &#8211; Gulf News",
      "Earthquake hits Fujairah&nbsp;&mdash;&nbsp;Khaleej Times",
    ],
    [
      "Marina tower fire spreads",
      "Marina tower fire &#x73;pread&#X73;",
      "&amp;quot;Marina tower fire spreads&amp;amp;quot;",
      "Marina tower fire&#10;spreads",
    ],
    [
      "Marina tower fire",
      "Marina tower fire &#150; Gulf News",
      "Marina tower fire &#x97; Khaleej Times",
    ],
  )
  with_server(() => {
    move_clock_to(12)
    arrive_in_turn(lettered(texts))
    expect read_page("STORIES") == ["history 0 days"]
  })
}

test "one outlet is one voice, however its name is escaped" {
  with_server(() => {
    move_clock_to(12)
    arrive(["Gulf News | Marina tower fire spreads"])
    arrive(["Gulf&nbsp;News | Crews battle Marina tower fire"])
    arrive(["Gulf&#32;News | Marina tower fire is out"])
    expect read_page("STORIES") == ["history 0 days"]
  })
}

test "an escape that unrelated headlines share is no story" {
  with_server(() => {
    move_clock_to(12)
    arrive_in_turn(lettered([
      "Oil &amp; gas shares climb",
      "Marks &amp; Spencer opens store",
      "Food &amp; drink fair begins",
      "Health &amp; safety rules change",
      "Arts &amp; crafts market returns",
      "Rock &amp; roll star dies",
    ]))
    expect read_page("STORIES") == ["history 0 days"]
  })
}

test "what only looks like an escape is ordinary words" {
  with_server(() => {
    move_clock_to(12)
    arrive_in_turn(lettered([
      "Marina tower fire",
      "Marina tower fire &bogus;",
      "Marina tower fire &#39",
      "Marina tower fire &#1114112;",
    ]))
    expect headings() == ["story 1 breaking began 12:00 pace 4 peak 4 headlines 4"]
    expect read_page("STORY 1").count(line => line.starts_with("original ")) == 4
  })
}

test "escaped headlines count toward the usual rates of their real words" {
  with_server(() => {
    move_clock_to(12)
    for day in 1..=3 {
      arrive(
        items_saying(3, "Caf&#233; cr&#232;me prices", "D{day}N"),
        tomorrow_at(12) - 24h * day,
        "OK late",
      )
    }

    arrive_in_turn(items_saying(3, "Café crème prices"), tomorrow_at(12))
    expect read_page("STORIES") == ["history 3 days"]
  })
}

test "a split's phrase may be escaped, and its bar holds however a headline is" {
  with_server(() => {
    move_clock_to(12)
    arrive_in_turn(japan_reworded)
    move_clock_to(12, 1)
    arrive_in_turn(items_saying(3, "Fujairah earthquake"))
    expect headings() == ["story 1 breaking began 12:00 pace 6 peak 6 headlines 6"]
    expect ask("SPLIT 1 &amp;") == "ERR usage"
    expect edit_and_wait("SPLIT 1 &quot;Fujairah&quot;") == "OK story 2"
    expect headings() == [
      "story 2 breaking began 12:01 pace 3 peak 3 headlines 3",
      "story 1 breaking began 12:00 pace 3 peak 3 headlines 3",
    ]

    restart()
    arrive(["D | Japan earthquake team flies to Fuj&#97;irah"])
    expect outlets(1) == "A B C" and outlets(2) == "N1 N2 N3 D"
  })
}

// ## Routine items

const airport_items: List<Text> = [
  "opens lounge", "wins award", "adds route", "hires staff", "tests gates",
]

// R0 to R4 have an item on the airport every morning, and on past days an unrelated one at noon.
fn airport_week() {
  move_clock_to(1)
  for day in 1..=7 {
    for i, item in airport_items {
      arrive(
        ["R{i} | Dubai airport {item} day{day}"],
        tomorrow_at(1 + 2 * i, 30) - 24h * day,
        "OK late",
      )
      arrive(["R{i} | Other{i}x{day}"], tomorrow_at(12) - 24h * day, "OK late")
    }
  }

  for i, item in airport_items {
    move_clock_to(1 + 2 * i, 30)
    arrive(["R{i} | Dubai airport {item} day0"])
  }
}

const drone_three: List<Text> = [
  "Drone shuts Dubai airport",
  "Dubai airport halts flights after drone sighting",
  "Drone diverts planes from Dubai airport",
]

test "a breaking story doesn't take in the morning's routine items" {
  with_server(() => {
    airport_week()
    move_clock_to(12)
    arrive_in_turn(lettered(drone_three))
    expect headings() == ["story 1 breaking began 12:00 pace 3 peak 3 headlines 3"]
    expect line_of(1, "first") == "12:00 A | Drone shuts Dubai airport"
  })
}

test "a scoop among routine items joins without them" {
  with_server(() => {
    airport_week()
    move_clock_to(10, 45)
    arrive(["S | Drone seen near Dubai airport"])
    move_clock_to(12)
    arrive_in_turn(lettered(drone_three))
    expect headings() == ["story 1 developing began 10:45 pace 3 peak 3 headlines 4"]
    expect line_of(1, "first") == "10:45 S | Drone seen near Dubai airport"
  })
}

test "with no history, no scoop is taken for a routine item" {
  with_server(() => {
    move_clock_to(10)
    arrive(["S | Japan earthquake felt offshore"])
    move_clock_to(12)
    arrive_in_turn(japan_seven[..3])
    expect line_of(1, "first") == "10:00 S | Japan earthquake felt offshore"
  })
}

// ## Roundups

const marina_five: List<Text> = [
  "D | Fire breaks out in Marina tower",
  "E | Marina tower evacuated as fire spreads",
  "F | Crews battle Marina tower fire",
  "G | Blaze guts Marina tower",
  "H | Residents flee Marina tower",
]

test "two roundups don't merge two stories, and each keeps its own follow-ups" {
  (quake_time, one, other): (Moment, Text, Text) =
    each((tomorrow_at(12), "Y", "Z"), (tomorrow_at(16, 43), "A", "B"))
  with_server(() => {
    move_clock(quake_time - now())
    arrive_in_turn(japan_seven[..3])
    move_clock_to(17)
    arrive_in_turn(marina_five)
    move_clock_to(17, 2)
    arrive(["{one} | Briefing: Japan earthquake toll, Marina fire"])
    arrive(["{other} | Top stories: Japan earthquake and Marina fire"])
    move_clock_to(17, 3)
    arrive(["K | Marina fire injures two"])
    arrive(["L | Japan earthquake toll rises"])
    expect outlets(1) == "A B C {one} {other} L" and outlets(2) == "D E F G H K"
    expect line_of(1, "first")?.ends_with(" A | Japan earthquake shakes Tokyo") == true
    expect line_of(2, "story") == "2 breaking began 17:00 pace 6 peak 6 headlines 6"
    expect line_of(2, "first") == "17:00 D | Fire breaks out in Marina tower"
  })
}

// ## A burst whose phrase another story has

test "eight outlets' burst is a story, though a rising one has its phrase" {
  with_server(() => {
    move_clock_to(12)
    arrive_in_turn(lettered([
      "Japan earthquake shakes Tokyo",
      "Japan earthquake halts trains",
      "Japan earthquake cuts power",
      "Japan earthquake injures five",
      "Japan earthquake triggers tsunami warning",
      "Japan earthquake prompts tsunami warning",
      "Japan earthquake brings tsunami warning",
    ]))

    move_clock_to(12, 5)
    arrive_in_turn([
      "I | Tsunami warning for Oman",
      "J | Fujairah on tsunami warning",
      "K | Tsunami warning clears beaches",
      "L | UAE issues tsunami warning",
      "M | Sirens sound tsunami warning",
      "N | Tsunami warning shuts schools",
      "O | Ships told of tsunami warning",
      "P | Tsunami warning in Muscat",
    ])
    expect headings() == [
      "story 2 breaking began 12:05 pace 8 peak 8 headlines 8",
      "story 1 breaking began 12:00 pace 7 peak 7 headlines 7",
    ]
    expect outlets(2) == "I J K L M N O P"
  })
}

// ## Voices that turn out to be copies

test "a wire's late originals leave a story breaking, in either order, until it has no voices" {
  is_backlog_first = each(false, true)
  with_server(() => {
    wire = japan_seven.map(item => "Wire | {sent_item(noon, item).text}")
    move_clock_to(12)
    if is_backlog_first { arrive(wire[..4], tomorrow_at(11, 39), "OK late") }
    arrive_in_turn(japan_seven)

    move_clock_to(12, 1)
    reply = if is_backlog_first { "OK duplicate" } else { "OK late" }
    arrive_in_turn(wire[..4], tomorrow_at(11, 39), reply)
    expect headings() == ["story 1 breaking began 11:39 pace 3 peak 3 headlines 11"]
    expect line_of(1, "first") == "11:39 Wire | Japan earthquake shakes Tokyo"

    arrive_in_turn(wire[4..], tomorrow_at(11, 39), "OK late")
    expect headings() == ["story 1 fading began 11:39 pace 0 peak 3 headlines 14"]
  })
}

// ## Words that begin like a prefix

test "a word that begins with a prefix's letters matches its form with the article" {
  word: Text = each("إلكتروني", "بالستي")
  with_server(() => {
    move_clock_to(12)
    arrive_in_turn(lettered([
      "هجوم {word} يعطل البنوك",
      "الهجوم ال{word} يوقف الرحلات",
      "تحقيق في هجوم {word}",
    ]))
    expect headings() == ["story 1 breaking began 12:00 pace 3 peak 3 headlines 3"]
  })
}

test "a split takes such a word as it's spelled, and as the page shows it" {
  is_from_page = each(false, true)
  with_server(() => {
    move_clock_to(12)
    arrive_in_turn(japan_reworded)
    arrive_in_turn([
      "D | زلزال يوقف الألعاب",
      "E | إلغاء الألعاب بعد زلزال",
      "F | تأجيل الألعاب بسبب زلزال",
    ])
    expect headings() == ["story 1 breaking began 12:00 pace 6 peak 6 headlines 6"]

    shown = line_of(1, "phrases")?.strip_prefix("earthquake, japan, ") else panic("it isn't shown")
    expect edit_and_wait("SPLIT 1 {if is_from_page { shown } else { "العاب" }}") == "OK story 2"
    expect outlets(1) == "A B C" and outlets(2) == "D E F"
  })
}
