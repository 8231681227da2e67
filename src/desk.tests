// Who may edit at the real server, and that an edit survives failures and races. What each edit
// does is tested in edits.tests.
import tasks
import server/scenarios { power_loss, set_disk_fault, start, wait }
import ./samples { items_saying, japan_reworded }
import ./server {
  arrive, ask, editor_token, headings, line_of, move_clock_to, now, outlets, push, send, token,
  tomorrow_at, with_server,
}

with scenarios

// ## Who may edit

test "an edit needs an editor's login, and a refusal leaves the connection open" {
  with_server(() => {
    move_clock_to(12)
    arrive(japan_reworded)
    page = send("reader", "STORY 1")
    for request in ["DISMISS 1", "RESTORE 1", "JOIN 1 1", "SPLIT 1 hits"] {
      expect send("stranger", request) == "ERR login - an editor has to send LOGIN first"
      expect send("feed", request).starts_with("ERR login")
    }

    expect send("editor", "LOGIN {editor_token}") == "OK"
    expect send("editor", "PUSH {now()} WAM | Rain").starts_with("ERR login")
    expect send("editor", "JOIN 1 9").starts_with("ERR missing")
    expect send("editor", "JOIN 1").starts_with("ERR usage")

    // A new connection wouldn't be logged in.
    expect send("editor", "RESTORE 1") == "OK story 1"
    expect send("editor", "STORY 1") == page and line_of(1, "edited") is none

    expect send("editor", "LOGIN {token}") == "OK"
    expect send("editor", "DISMISS 1").starts_with("ERR login")
  })
}

// ## Failures and races

test "an edit that can't be saved isn't acknowledged" {
  with_server(() => {
    move_clock_to(12)
    arrive(japan_reworded)
    set_disk_fault(:full)
    expect ask("DISMISS 1") == "ERR down"
    set_disk_fault(:ok)
    expect line_of(1, "edited") is none
    expect ask("DISMISS 1", "again") == "OK story 1"
  })
}

test "whatever fails, an acknowledged edit is kept, and sending it again makes it once" {
  with_server(() => {
    move_clock_to(12)
    arrive(japan_reworded)
    arrive(items_saying(3, "Fujairah earthquake"))
    reply = simulate(() => ask("SPLIT 1 Fujairah", "before"))
    power_loss()
    start([])

    again = ask("SPLIT 1 Fujairah")
    expect again == "ERR nothing" or (again == "OK story 2" and reply != "OK story 2")
    expect headings().size == 2 and outlets(1) == "A B C" and outlets(2) == "N1 N2 N3"
  })
}

test "when editors and feed readers act at once, each edit is made once and none is lost" {
  with_server(() => {
    move_clock_to(12)
    arrive(japan_reworded)
    arrive(items_saying(3, "Lottery winner", "L") + items_saying(3, "Marina tower", "M"))
    arrive(items_saying(3, "Fujairah earthquake"))

    requests: List<Text> = ["SPLIT 1 Fujairah", "SPLIT 1 Fujairah", "JOIN 2 3"]
    (replies, _) = simulate(
      only: [],
      () => tasks.all(
        () => tasks.map_index(3, i => ask(requests[i], "editor-{i}")),
        () => push("feed", tomorrow_at(12), "D | Japan earthquake felt in Fujairah"),
      ),
    )

    wait(6s)
    expect replies[..2].sorted() == ["ERR nothing", "OK story 4"]
    expect outlets(1) == "A B C" and outlets(4) == "N1 N2 N3 D"
    expect outlets(3) == "L1 L2 L3 M1 M2 M3"
  })
}

test "a stream of edits doesn't keep new stories from opening" {
  with_server(() => {
    move_clock_to(12)
    arrive(japan_reworded)
    for item in items_saying(3, "Lottery winner") {
      expect push("feed", now(), item) == "OK timely"
      expect ask("DISMISS 1") == "OK story 1" and ask("RESTORE 1") == "OK story 1"
    }

    expect headings().size == 2
  })
}
