// Editors at the real server, which has the sample tables and no history.
import server/scenarios { close, move_clock, power_loss, set_disk_fault, start, wait }
import ./main { editor_token, now, push, send, token, with_server }
import ./samples { noon }

with scenarios

// That time of day in Dubai, on the day after the scene begins.
fn clock(hour: Int, minute: Int) -> Moment { noon + 1h * (hour + 12) + 1m * minute }

fn at(hour: Int, minute: Int = 0) { move_clock(clock(hour, minute) - now()) }

// Pushes "OUTLET | HEADLINE" items, and waits for a review.
fn arrive(items: [Text], dated: Moment? = none) {
  published = dated else now().round_down(1m)
  for item in items { expect push("feed", published, item).starts_with("OK ") }

  wait(6s)
}

// Outlets N1, N2 and so on each say the phrase, and a word that no other headline has.
fn said(outlets: Size, phrase: Str, name: Str = "N") -> List<Text> {
  List.filled_by(outlets, i => "{name}{i + 1} | {phrase} {name}x{i + 1}")
}

const japan_three: List<Text> = [
  "A | Earthquake hits Japan",
  "B | Japan earthquake triggers warning",
  "C | Strong earthquake shakes Japan",
]

// Returns an editor's reply at once, without any advice.
fn ask(request: Str, connection: Str = "editor") -> Text {
  _ = send(connection, "LOGIN {editor_token}")
  send(connection, request).cut_text(" - ").0
}

// The same, after the next review.
fn edit_and_wait(request: Str) -> Text {
  reply = ask(request)
  wait(6s)
  reply
}

// A page's lines, with their times cut down to hours and minutes.
fn read(request: Str) -> List<Text> {
  send("reader", request).lines()[1..].map(line => {
    line.words().map(word => if word.ends_with("+04:00") { word[11..16] } else { word }).join(" ")
  })
}

fn headings() -> List<Text> { read("STORIES").filter(line => line.starts_with("story ")) }

// What follows this word, on the line of the story's page that begins with it.
fn line_of(number: Int, word: Str) -> Text? {
  read("STORY {number}").filter_map(line => copy try line.strip_prefix("{word} ")).first()
}

fn restart() {
  power_loss()
  for connection in ["feed", "editor", "reader"] { close(connection) }

  start([])
  wait(6s)
}

// ## Who may edit

test "an edit needs an editor's login, and a refusal leaves the connection open" {
  with_server(() => {
    at(12)
    arrive(japan_three)
    page = send("reader", "STORY 1")
    for request in ["DISMISS 1", "RESTORE 1"] {
      expect send("stranger", request) == "ERR login - an editor has to send LOGIN first"
      expect send("feed", request).starts_with("ERR login")
    }

    expect send("editor", "LOGIN {editor_token}") == "OK"
    expect send("editor", "PUSH {now()} WAM | Rain").starts_with("ERR login")
    expect send("editor", "DISMISS 9").starts_with("ERR missing")
    expect send("editor", "DISMISS").starts_with("ERR usage")

    // A new connection wouldn't be logged in.
    expect send("editor", "RESTORE 1") == "OK story 1"
    expect send("editor", "STORY 1") == page and line_of(1, "edited") is none

    expect send("editor", "LOGIN {token}") == "OK"
    expect send("editor", "DISMISS 1").starts_with("ERR login")
  })
}

// ## Dismissing and restoring

test "a dismissed story is listed last and gathers its noise, until that doubles or it's restored" {
  with_server(() => {
    at(12)
    arrive(japan_three)
    at(12, 40)
    arrive(said(3, "Lottery winner"))
    japan = "story 1 fading began 12:00 pace 0 peak 3 headlines 3"
    expect edit_and_wait("DISMISS 2") == "OK story 2"
    expect headings() == [japan, "story 2 dismissed began 12:40 pace 3 peak 3 headlines 3"]

    at(12, 42)
    arrive(said(2, "Lottery winner", "M"))
    expect headings() == [japan, "story 2 dismissed began 12:40 pace 5 peak 5 headlines 5"]
    expect edit_and_wait("DISMISS 2") == "OK story 2"
    expect read("STORY 2")[3..5] == ["noticed 12:40", "edited 12:40 desk DISMISS"]

    at(12, 44)
    arrive(said(1, "Lottery winner", "P"))
    expect headings() == ["story 2 breaking began 12:40 pace 6 peak 6 headlines 6", japan]

    expect ask("DISMISS 2") == "OK story 2"
    restart()
    expect line_of(2, "story") == "2 dismissed began 12:40 pace 6 peak 6 headlines 6"

    expect edit_and_wait("RESTORE 2") == "OK story 2"
    expect line_of(2, "story") == "2 breaking began 12:40 pace 6 peak 6 headlines 6"
    expect line_of(2, "edited") == "12:44 desk RESTORE"
  })
}

test "a story is dismissed at the peak of all that was pushed before, reviewed yet or not" {
  with_server(() => {
    at(12)
    arrive(said(3, "Lottery winner"))
    pushes = said(3, "Lottery winner", "M").map(item => "PUSH {clock(12, 0)} {item}")
    _ = send("feed", pushes.join("\n"))
    expect line_of(1, "story") == "1 breaking began 12:00 pace 3 peak 3 headlines 3"

    expect edit_and_wait("DISMISS 1") == "OK story 1"
    expect headings() == ["story 1 dismissed began 12:00 pace 6 peak 6 headlines 6"]
  })
}

test "a dismissed story comes back when it's merged, and its number leads to the merged one" {
  dismissed = each(1, 2)
  with_server(() => {
    at(12)
    arrive(said(4, "Marina tower") + said(4, "Beach road", "M"))
    expect ask("DISMISS {dismissed}") == "OK story {dismissed}"

    arrive(said(3, "Marina tower shuts beach road", "P") + ["Q | Beach road by Marina tower"])
    expect headings() == ["story 1 breaking began 12:00 pace 12 peak 12 headlines 12"]
    expect line_of(1, "edited") == "12:00 desk DISMISS"
    expect ask("DISMISS 2") == "OK story 1"
  })
}

test "a story that's over can't be edited, and still shows that it was dismissed" {
  with_server(() => {
    at(12)
    arrive(japan_three + said(3, "Lottery winner"))
    expect ask("DISMISS 2") == "OK story 2"

    at(18)
    for request in ["DISMISS 1", "RESTORE 1", "DISMISS 2", "RESTORE 2"] {
      expect ask(request) == "ERR over"
    }

    expect headings() == [
      "story 1 over began 12:00 pace 0 peak 3 headlines 3",
      "story 2 dismissed began 12:00 pace 0 peak 3 headlines 3",
    ]
  })
}

// ## Failures and races

test "an edit that can't be saved isn't acknowledged" {
  with_server(() => {
    at(12)
    arrive(japan_three)
    set_disk_fault(:full)
    expect ask("DISMISS 1") == "ERR down"
    set_disk_fault(:ok)
    expect line_of(1, "edited") is none
    expect ask("DISMISS 1", "again") == "OK story 1"
  })
}
