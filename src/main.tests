// These tests run the real main on a simulated network, disk and clock.
import tasks
import server/scenarios {
  checkpoint, move_clock, power_loss, send_sigterm, set_disk_fault, start, stored_rows, wait,
  write_bytes,
}
import ./headline { HeadlineText }
import ./samples { fire_items, japan_seven }
import ./server {
  editor_token, move_clock_to, no_stories, now, only_story, push, push_from, read_stories, send,
  token, with_server,
}

with scenarios

test "a feed reader is told how its headline was taken" {
  with_server(() => {
    item = "Gulf News | Fire in Marina tower"
    published = now() - 19m
    expect push("feed", published, item) == "OK timely"
    expect push("feed", published, item) == "OK duplicate"
    expect push("feed", now() - 21m, item) == "OK late"
    expect push("feed", now() + 4h, item) == "OK early"
    expect push("feed", now() + 25h, item).starts_with("ERR future")
    expect push("feed", now() - 24h * 16, item).starts_with("ERR old")
  })
}

test "a duplicate has the same time in any zone, and the same name for its outlet" {
  with_server(() => {
    move_clock_to(12)
    expect send("feed", "LOGIN {token}") == "OK"
    expect send("feed", "PUSH 2027-03-02T12:00:00+04:00 WAM | Rain in Dubai") == "OK timely"
    expect send("feed", "PUSH 2027-03-02T08:00:00Z WAM | Rain in Dubai") == "OK duplicate"
    expect send("feed", "PUSH 2027-03-02T12:00:00+04:00 وام | Rain in Dubai") == "OK timely"
  })
}

test "a line may end with CR LF, and the CR isn't quoted" {
  with_server(() => {
    expect send("feed", "LOGIN {token}\r") == "OK"
    for item in japan_seven[..3] { expect send("feed", "PUSH {now()} {item}\r") == "OK timely" }

    wait(6s)
    page = send("feed", "STORY 1\r")
    expect page.starts_with("OK 7\n") and not page.has('\r')
    expect page.lines()[3].starts_with("  first ")
    expect page.lines()[3].ends_with(" A | Japan earthquake shakes Tokyo")
  })
}

test "a connection is closed after 30 idle minutes, and not before" {
  with_server(() => {
    expect push("feed", now(), "WAM | Rain") == "OK timely"
    for _ in 0..2 {
      wait(29m)
      expect send("feed", "PUSH {now()} WAM | Rain") == "OK timely"
    }

    wait(31m)
    expect write_bytes("feed", "", 1s).is_closed()
  })
}

test "a bad headline doesn't cost a feed reader the ones behind it" {
  with_server(() => {
    expect push("feed", now(), "WAM | {"x".repeat(1_001)}").starts_with("ERR headline")
    expect push("feed", now(), "WAM | {"x".repeat(9_000)}").starts_with("ERR long")
    expect push("feed", now(), "WAM | {"x".repeat(1_000)}") == "OK timely"
  })
}

test "a push is answered by the bytes that were sent, whatever its escapes stand for" {
  with_server(() => {
    published = now()
    for item in ["A&B | Oil & gas", "A&B | Oil &amp; gas", "A&amp;B | Oil & gas", "&#32; | &#0;"] {
      expect push("feed", published, item) == "OK timely"
      expect push("feed", published, item) == "OK duplicate"
    }

    expect push("feed", published, "WAM | {"&amp;".repeat(201)}").starts_with("ERR headline")
    expect push("feed", published, "{"&amp;".repeat(41)} | Rain").starts_with("ERR outlet")
    expect push("feed", published, "WAM &#124; Rain").starts_with("ERR usage")
  })
}

test "a feed reader may send a whole batch before it reads any reply" {
  with_server(() => {
    // These have long replies, so it takes few of them to fill the connection.
    too_old = "PUSH {now() - 24h * 16} WAM | {"Rain ".repeat(20)}\n".repeat(6_000)
    batch = "LOGIN {token}\n{too_old}PUSH {now()} WAM | Rain\n"
    replies = write_bytes("feed", batch, 2m).bytes().utf8_lossy()
    expect replies.count("ERR old") == 6_000 and replies.ends_with("\nOK timely\n")
  })
}

test "only a feed reader with a token may push" {
  with_server(() => {
    request = "PUSH {now()} WAM | Rain"
    expect send("stranger", request).starts_with("ERR login")

    reply = write_bytes("stranger", "LOGIN guess\n{request}\n", 1s)
    expect reply.bytes() == "ERR token - that isn't a feed reader's token\n"
    expect reply.is_closed()

    expect send("feed", "LOGIN {token}") == "OK"
    expect send("feed", request) == "OK timely"
  })
}

test "an editor can log in but can't push, and a connection's latest login is the one that counts" {
  with_server(() => {
    request = "PUSH {now()} WAM | Rain"
    expect push("both", now(), "WAM | Sun") == "OK timely"
    expect send("both", "LOGIN {editor_token}") == "OK"
    expect send("both", request).starts_with("ERR login")
    expect send("both", "LOGIN {token}") == "OK"
    expect send("both", request) == "OK timely"
  })
}

test "with no EDITOR_TOKENS, the server serves feed readers and has no editors" {
  settings = ["FEED_TOKENS=reader:{token}", "--listen", "127.0.0.1:8090", "--tables", "tables.json"]
  scenarios.run(main, settings: settings, files: [("tables.json", samples.tables_json)], () => {
    expect push("feed", now(), "WAM | Rain") == "OK timely"
    expect send("editor", "LOGIN {editor_token}").starts_with("ERR token")
  })
}

test "the server doesn't start if a token is in both lists, and says why without showing it" {
  settings = ["FEED_TOKENS=reader:{token}", "EDITOR_TOKENS=desk:{editor_token},night:{token}"]
  files = [("tables.json", samples.tables_json)]
  scenarios.run(main, autostart: false, settings: settings, files: files, () => {
    since = checkpoint()
    server = scenarios.start_command("--listen 127.0.0.1:8090 --tables tables.json")
    expect server.wait_for_exit(1s) == 2

    log = since.log_lines().join("\n")
    expect log.contains("FEED_TOKENS too") and not log.contains(token)
  })
}

test "a line that isn't a command closes the connection" {
  with_server(() => {
    reply = write_bytes("stranger", "HELLO\nPUSH {now()} WAM | Rain\n", 1s)
    expect reply.bytes() == "ERR unknown - that isn't a command\n"
    expect reply.is_closed()
  })
}

test "when feed readers send the same item at once, it's taken once" {
  with_server(() => {
    published = now()
    replies = simulate(only: [], () => {
      tasks.map_index(3, i => push("feed-{i}", published, "WAM | Rain"))
    })

    expect replies.sorted() == ["OK duplicate", "OK duplicate", "OK timely"]
  })
}

test "a headline that can't be saved isn't acknowledged" {
  with_server(() => {
    published = now()
    set_disk_fault(:full)
    expect push("first", published, "WAM | Rain").starts_with("ERR down")
    set_disk_fault(:ok)
    expect push("second", published, "WAM | Rain") == "OK timely"
  })
}

test "whatever fails, an acknowledged headline is kept" {
  with_server(() => {
    published = now() - 1h
    reply = simulate(() => push("before", published, "WAM | Rain"))
    power_loss()
    start([])

    again = push("after", published, "WAM | Rain")
    expect again == "OK duplicate" or (again == "OK late" and reply != "OK late")
  })
}

test "a shutdown doesn't wait for an idle client" {
  with_server(() => {
    expect push("feed", now(), "WAM | Rain") == "OK timely"
    since = checkpoint()
    send_sigterm()
    expect since.exit_codes() == [0]
    expect checkpoint().at - since.at < 1000
  })
}

test "the server doesn't start with bad tables" {
  for tables in [`{"speling": {}}`, `{"prefixes": ["-"]}`] {
    settings = ["FEED_TOKENS=reader:{token}"]
    scenarios.run(main, autostart: false, settings: settings, files: [("bad.json", tables)], () => {
      server = scenarios.start_command("--listen 127.0.0.1:8090 --tables bad.json")
      expect server.wait_for_exit(1s) == 2
    })
  }
}

test "the tables may spell a word and its prefixed form as one word, but not as two" {
  (spellings, exit_code): (Text, Int?) = each(
    (`{"games": ["ألعاب"], "olympics": ["الألعاب"]}`, 2),
    (`{"games": ["ألعاب", "الألعاب"]}`, none),
  )
  settings = ["FEED_TOKENS=reader:{token}"]
  tables = `{"prefixes": ["ال"], "spellings": ` + spellings + `}`
  files = [("tables.json", tables.bytes)]
  scenarios.run(main, autostart: false, settings: settings, files: files, () => {
    server = scenarios.start_command("--listen 127.0.0.1:8090 --tables tables.json")
    expect server.wait_for_exit(1s) == exit_code
    if exit_code is none { expect send("reader", "STORIES") == no_stories }
  })
}

// ## Stories

test "headlines from feed readers at once make one story, which quotes the first exactly" {
  with_server(() => {
    began = now() - 5m
    simulate(only: [], () => {
      _ = tasks.map_index(3, i => push("feed-{i}", began + 1m * i, fire_items[i]))
    })

    [count, _, story, _, first] = read_stories().lines() else panic("not one story")
    expect count == "OK 4"
    expect story.starts_with("story 1 breaking began 2027-03-01T12:55:0")
    expect first.ends_with("+04:00 {fire_items[0]}")

    quotes = send("editor", "STORY 1").lines()[5..].map(line => copy line)
    expect quotes.size == 3
    for i, quote in quotes { expect quote.ends_with("+04:00 {fire_items[i]}") }

    expect send("editor", "STORY 2").starts_with("ERR missing")
  })
}

// Pushes the first headline of a story, and reads it back after a power cut.
fn expect_exact_quote(item: Str) {
  with_server(() => {
    expect push("feed", now() - 9m, item) == "OK timely"
    push_from(now() - 8m, fire_items)
    wait(6s)
    power_loss()
    start([])
    wait(6s)

    for (request, line_number) in [("STORIES", 4), ("STORY 1", 3), ("STORY 1", 5)] {
      reply = write_bytes("reader", "{request}\n", 10s).bytes()
      expect reply.split('\n').get(line_number)?.cut_bytes("+04:00 ").1 == item.bytes
    }
  })
}

type Piece = HeadlineText where it.size <= 40

test "any headline is quoted byte for byte, after a restart too" (
  outlet: Piece,
  start: Piece,
  end: Piece,
) {
  expect_exact_quote("{outlet.replace("|", "/")} | {start} Marina tower fire {end}")
}

test "a quote keeps the characters that folding or normalizing would change" {
  odd = each(
    "e\u{301} \u{e9} \u{212b} ﬁ Ｍ İß",
    "ﻻ ﺍﻧﻔﺠﺎﺭ انفجـــار مُّ ٥٫٨",
    "\u{feff}\u{202e}\u{200d}\u{ad}\u{fffd}\u{10ffff} 👩\u{200d}🚒",
    " \t\u{a0}\\n \"&amp;\" %20 - (WAM) \t ",
    "&#10;&#x1b;&amp;#39;&nbsp;&#124;&#32;",
  )
  expect_exact_quote("{odd} | {odd} Marina tower fire | {odd}")
}

test "a backlog makes no story" {
  with_server(() => {
    for item in fire_items { expect push("feed", now() - 25m, item) == "OK late" }

    expect read_stories() == "OK 1\nhistory 0 days"
  })
}

test "a new story isn't fading because some of its feeds are slow, or have the wrong time zone" {
  (offset, reply): (Duration, Text) = each((4h, "OK early"), (-21m, "OK late"))
  with_server(() => {
    push_from(now() - 3m, fire_items)
    for i in 0..4 {
      expect push("feed", now() + offset, "N{i} | Marina tower fire {i}") == reply
    }

    _ = only_story("pace 3 peak 3 headlines 7")
  })
}

test "whatever fails during a review, the story is opened once" {
  with_server(() => {
    for item in fire_items { expect push("feed", now(), item) == "OK timely" }

    simulate(() => wait(6s))
    listing = read_stories()
    expect listing.starts_with("OK 4\nhistory 0 days\nstory 1 breaking")

    power_loss()
    start([])
    expect send("later", "STORIES") == listing
  })
}

test "a merge is saved, and after a power cut either number finds the story" {
  with_server(() => {
    push_from(now() - 9m, fire_items + List.filled_by(3, i => "N{i} | Beach road {i} sealed"))
    expect read_stories().starts_with("OK 7\n")

    push_from(now() - 3m, List.filled_by(3, i => "M{i} | Marina tower {i} shuts beach road"))
    simulate(() => wait(6s))
    wait(6s)
    power_loss()
    start([])
    wait(6s)

    page = send("later", "STORY 2")
    expect page == send("later", "STORY 1") and page.lines()[1].ends_with(" headlines 9")
    expect send("later", "STORY 2 8").lines()[5..] == page.lines()[13..]
    expect send("later", "STORIES 1") == no_stories
  })
}

test "editors are warned while the stories can't be saved" {
  with_server(() => {
    for item in fire_items { expect push("feed", now(), item) == "OK timely" }

    set_disk_fault(:full)
    wait(1m)
    expect read_stories()
      == "OK 2\nstale - the latest headlines haven't been reviewed\nhistory 0 days"

    set_disk_fault(:ok)
    expect read_stories().starts_with("OK 4\nhistory 0 days\nstory 1 breaking")
  })
}

test "headlines and their stories are removed after 15 days" {
  with_server(() => {
    for item in fire_items { expect push("feed", now(), item) == "OK timely" }

    wait(6s)
    move_clock(24h * 14)
    wait(6s)
    expect send("editor", "STORY 1").contains("story 1 over")

    move_clock(24h)
    wait(6s)
    expect send("editor", "STORY 1").starts_with("ERR missing")
    expect stored_rows("headlines").is_empty()
  })
}
