// Runs the built server at its limits, with real sockets and a real disk: two weeks of history, and
// then a full hour of the longest headlines, all about one event, which an editor then splits
// and joins. It starts in an empty folder, with the program's path in PROGRAM and a free port in
// PORT.
import exec
import io
import net
import settings
import streams
import tasks

const tables: [u8] = embed "../tables.json"
const token = "0123456789abcdef0123"
const editor_token = "fedcba9876543210fedc"

const feed_readers = 100
const history_per_day = 2_000
const max_per_hour = 10_000

unique type Client { socket: net.Conn, lines: streams.LineReader }

fn Client.new(port: net.Port) -> Client {
  Client { socket: net.connect("127.0.0.1", port), lines: streams.LineReader.new(4_096) }
}

fn Client.read_line(edit self) -> Text {
  if not @socket.next_line(edit @lines) { panic("the server closed the connection") }
  @lines.line().utf8() else panic("a reply isn't UTF-8")
}

fn Client.ask(edit self, request: Str) -> Text {
  @socket.add("{request}\n".bytes)
  @read_line()
}

fn Client.read_page(edit self, request: Str) -> List<Text> {
  count = @ask(request).strip_prefix("OK ")?.to_int() else panic("there's no page")
  var lines = List<Text>()
  for _ in 0..count { lines.push(@read_line()) }

  lines
}

fn start_server(port: net.Port) -> exec.Child {
  program = Env.get("PROGRAM") else panic("PROGRAM isn't set")
  command = exec.any_program(program, ["--listen", "127.0.0.1:{port}", "--tables", "tables.json"])
  env: List<exec.Variable> = [
    exec.Variable { name: "FEED_TOKENS", value: "reader:{token}" },
    exec.Variable { name: "EDITOR_TOKENS", value: "desk:{editor_token}" },
  ]
  :started(server) = exec.start(command, exec.Start { output: :pipe, error: :inherit, env })
    else panic("the server didn't start")
  if Exec.stream(server, :output)?.next() is none { panic("the server didn't start") }
  server
}

// Shares the pushes among the feed readers, which all send at once.
fn push_all(port: net.Port, pushes: [Text], expected: Str) {
  _ = tasks.map_index(feed_readers, reader => {
    var client = Client(port)
    if client.ask("LOGIN {token}") != "OK" { panic("the token wasn't taken") }
    for i in reader..pushes.size by feed_readers {
      reply = client.ask("PUSH {pushes[i]}")
      if not reply.starts_with(expected) { panic("expected {expected}, but got {reply}") }
    }
  })
}

// An outlet's name of 200 bytes, and a headline of 1,000 with a credit in each of its places. In
// every third, one letter is escaped as many times as will fit.
fn longest_item(i: Int) -> Text {
  outlet = "صحيفة {i} "
  words = List.filled_by(90, word => "{i}x{word}").join(" ")
  start = "البيان: حَريـق في برج (Gulf News) Marina h"
  end = "lf{i % 2} {words} - South China Morning Post "
  depth = (1_000 - start.size - end.size - "&#97;".size) / "amp;".size
  headline = if i % 3 == 0 { "{start}&{"amp;".repeat(depth)}#97;{end}" } else { "{start}a{end}" }
  "{outlet}{"n".repeat(200 - outlet.size)} | {headline}{"!".repeat(1_000 - headline.size)}"
}

// Waits for a review to file all of the event's headlines, and returns its story's number.
fn wait_for_story(edit editor: Client) -> Text {
  for _ in 0..120 {
    if editor.read_page("STORIES")[..] is ["history 14 days", story, _, _]
        and story.ends_with(" headlines {max_per_hour}") {
      ["story", number, "breaking", ..] = story.words().list() else panic("it isn't breaking")
      return number
    }

    _ = tasks.sleep(500ms)
  }

  panic("the event didn't become one story")
}

// Follows the pages of a story, and returns each "OUTLET | HEADLINE".
fn read_quotes(edit editor: Client, number: Str) -> List<Text> {
  var quotes = List<Text>(), request = "STORY {number}"
  loop {
    page = editor.read_page(request)
    for line in page {
      if line.starts_with("  original timely ") { quotes.push(line.cut_text("+04:00 ").1 else "") }
    }

    request = page[page.size - 1].strip_prefix("more ") else return quotes
  }
}

fn Client.expect_reply(edit self, request: Str, expected: Str) {
  reply = @ask(request)
  if reply != expected { panic("{request}: expected {expected}, but got {reply}") }
}

// Splits the story in half, and joins it again.
fn edit_story(edit editor: Client, number: Str) {
  editor.expect_reply("LOGIN {editor_token}", "OK")
  other = editor.ask("SPLIT {number} half1").strip_prefix("OK story ")?.to_int()
    else panic("the story wasn't split")
  editor.expect_reply("DISMISS {other}", "OK story {other}")
  for half in [number, "{other}"] {
    if read_quotes(edit editor, half).size != max_per_hour / 2 { panic("the halves differ") }
  }

  editor.expect_reply("RESTORE {other}", "OK story {other}")
  editor.expect_reply("JOIN {other} {number}", "OK story {number}")
}

fn main() {
  port = settings.port("PORT") else panic("PORT isn't set")
  io.save("tables.json", tables)
  first_run = start_server(port)

  now = Clock.now()
  history = List.filled_by(14 * history_per_day, i => {
    "{now - 24h * (1 + i / history_per_day)} Outlet {i % 100} | Gold price {i} rises in Dubai"
  })

  push_all(port, history, "OK late")

  items = List.filled_by(max_per_hour, i => longest_item(i))
  push_all(port, items.map(item => "{now} {item}"), "OK timely")
  push_all(port, ["{now} WAM | One too many"], "ERR full")

  _ = exec.stop(first_run, :kill, 10s)
  second_run = start_server(port)
  var editor = Client(port)
  number = wait_for_story(edit editor)
  edit_story(edit editor, number)
  if read_quotes(edit editor, number).sorted() != items.sorted() { panic("the quotes differ") }

  if exec.stop(second_run, :term, 10s) is not :exited(0) { panic("the server didn't stop cleanly") }
}
