// Helpers for the tests that run the real main on a simulated network, disk and clock. The server
// has the sample tables, and starts with no history.
import server/scenarios { checkpoint, close, move_clock, power_loss, start, wait, write_bytes }
import ./main
import ./samples { at }

pub const token = "0123456789abcdef0123"
pub const editor_token = "fedcba9876543210fedc"

pub fn with_server(scenario: fn()) {
  scenarios.run(
    main.main,
    settings: [
      "FEED_TOKENS=reader:{token}",
      "EDITOR_TOKENS=desk:{editor_token}",
      "--listen",
      "127.0.0.1:8090",
      "--tables",
      "tables.json",
    ],
    files: [("tables.json", samples.tables_json)],
    scenario,
  )
}

// Sends a request on the named connection, which stays open. Returns the reply without its last
// line ending, or nothing if there was no reply.
pub fn send(connection: Str, request: Str) -> Text {
  write_bytes(connection, "{request}\n", 10s).bytes().utf8_lossy().trim_suffix("\n")
}

pub fn now() -> Moment { Moment.from_ms(checkpoint().at) }

// Logs in and pushes an item, and returns the reply to the push.
pub fn push(connection: Str, published: Moment, item: Str) -> Text {
  _ = send(connection, "LOGIN {token}")
  send(connection, "PUSH {published} {item}")
}

// ## The clock

// That time of day in Dubai, on the day after the scene begins.
pub fn tomorrow_at(hour: Int, minute: Int = 0) -> Moment { at(hour, minute) + 24h }

pub fn move_clock_to(hour: Int, minute: Int = 0) { move_clock(tomorrow_at(hour, minute) - now()) }

// ## Feed readers

// Pushes "OUTLET | HEADLINE" items, and waits for a review. They're dated this minute by default.
pub fn arrive(items: [Text], dated: Moment? = none, reply: Str = "OK timely") {
  published = dated else now().round_down(1m)
  for item in items { expect push("feed", published, item) == reply }

  wait(6s)
}

// The same, with a review after each.
pub fn arrive_in_turn(items: [Text], dated: Moment? = none, reply: Str = "OK timely") {
  published = dated else now().round_down(1m)
  for item in items { arrive([item], published, reply) }
}

// Pushes the items a minute apart.
pub fn push_from(first: Moment, items: [Text]) {
  for i, item in items { expect push("feed", first + 1m * i, item) == "OK timely" }
}

// ## Editors

// Returns an editor's reply at once, without any advice.
pub fn ask(request: Str, connection: Str = "editor") -> Text {
  _ = send(connection, "LOGIN {editor_token}")
  send(connection, request).cut_text(" - ").0
}

// The same, after the next review.
pub fn edit_and_wait(request: Str) -> Text {
  reply = ask(request)
  wait(6s)
  reply
}

// A page's lines, with their times cut down to hours and minutes.
pub fn read_page(request: Str) -> List<Text> {
  send("reader", request).lines()[1..].map(line => {
    line.words().map(word => if word.ends_with("+04:00") { word[11..16] } else { word }).join(" ")
  })
}

pub fn headings() -> List<Text> {
  read_page("STORIES").filter(line => line.starts_with("story "))
}

// What follows this word, on the line of the story's page that begins with it.
pub fn line_of(number: Int, word: Str) -> Text? {
  read_page("STORY {number}").filter_map(line => copy try line.strip_prefix("{word} ")).first()
}

// The outlet of each of the story's headlines, in order.
pub fn outlets(number: Int) -> Text {
  quotes = read_page("STORY {number}")
    .filter(line => line.starts_with("original ") or line.starts_with("copy "))
  quotes.map(line => copy line.words().list()[3]).join(" ")
}

pub const no_stories = "OK 1\nhistory 0 days"

// Waits for a review, and returns the list of stories.
pub fn read_stories() -> Text {
  wait(6s)
  send("editor", "STORIES")
}

// Expects one story, which is breaking and has these counts. Returns the lines below its heading,
// without their times.
pub fn only_story(counts: Str) -> List<Text> {
  [_, _, heading, _, _] = read_stories().lines() else panic("not one story")
  expect heading.starts_with("story 1 breaking ") and heading.ends_with(" {counts}")
  send("editor", "STORY 1").lines()[2..].map(line => {
    line.words().filter(word => not word.ends_with("+04:00")).join(" ")
  })
}

pub fn restart() {
  power_loss()
  for connection in ["feed", "editor", "reader"] { close(connection) }

  start([])
  wait(6s)
}
