// Handles one connection. A headline is acknowledged only once it's safely on disk.
import error
import net
import server/listener
import server/rules
import server/saved_state
import ./desk
import ./edits { Edit }
import ./folding { Folding }
import ./headline { Headline, Timing }
import ./listing
import ./login { Caller, Editor, Logins }
import ./protocol { Push, is_push_of }
import ./rejection { Rejection }
import ./state { State, database }

const max_line_size = 4_096

// How much a feed reader may send before it reads its replies. Three days of ordinary headlines
// fit, even if every hour is full.
const max_batch_size = 128 << 20

const stale_warning = "stale - the latest headlines haven't been reviewed"

pub const options: listener.Options = listener.Options {
  idle_timeout: 30m,  // A feed reader may be quiet between two polls of its feeds.
  request_read_timeout: 30s,
  shutdown_timeout: 4s,
  memory_per_connection: 256 << 10,  // for a page of the longest headlines
}

// What the operator supplied at startup.
pub data Setup { logins: Logins, folding: Folding }

type Session { socket: net.ConnId, caller: Caller = :stranger }

pub fn handle_connection(edit connection: listener.Connection, setup: Setup) {
  // It answers the line that it last read, and sends that answer unchanged, or else a refusal.
  claim before respond(_, line, _) {
    last listener.Connection.read_line(_, _) returned sent and sent == line
  }

  claim before listener.Connection.send(_, bytes) {
    bytes.starts_with("ERR ") or (last respond returned reply and bytes == reply.bytes)
  }

  var session = Session { socket: connection.socket }
  loop {
    connection.mark_idle()  // A shutdown doesn't wait for a connection that is between requests.
    line = connection.read_line(max_line_size) catch :too_long {
      // One runaway item in a feed mustn't cost the reader the items behind it.
      connection.skip_line()
      session.send(edit connection, error_line(:long))
      continue
    }

    reply = respond(edit session, line, setup) catch e {
      reason = match e {
        Rejection(rejection) => rejection
        error.Error(failure) => {
          Log.line("can't save a headline: {failure}")
          Rejection.down
        }
      }

      if ends_connection(reason) { return session.send(edit connection, error_line(reason)) }
      error_line(reason)
    }

    session.send(edit connection, reply)
  }
}

// A client that's still sending may not be reading yet, and each side would wait for the other.
fn Session.send(self, edit connection: listener.Connection, reply: Str) {
  max_unread = if @caller is :feed_reader { max_batch_size } else { max_line_size }
  connection.send_while_reading(reply, max_unread)
}

// A stranger may be speaking another protocol, so its later lines mustn't run as commands.
fn ends_connection(reason: Rejection) -> Bool {
  reason is :unknown | :token | :throttled | :down | :edit_down
}

// The protocol has no message for the end of a connection.
pub fn send_goodbye(_socket: net.Conn, _reason: listener.EndReason) {}

fn error_line(reason: Rejection) -> Text { "ERR {reason.word()} - {reason.advice}\n" }

fn respond(edit session: Session, line: [u8], setup: Setup) -> Text {
  claim before State.add_headline(_, headline, _) {
    is_push_of(line, headline.outlet, headline.text)
  }

  // A PUSH gets no answer but the one from saving it, or else a refusal.
  claim if succeeds and line.starts_with("PUSH ") {
    any save(_, _) returned reply { reply == result }
  }

  claim if succeeds {
    (every listing.list_stories(_, _, _) returned lines { is_page_of(result, lines) })
      and every listing.show_story(_, _, _, _) returned lines { is_page_of(result, lines) }
  }

  match protocol.parse(line) {
    :login(token) => {
      session.caller = setup.logins.check(session.socket, token)
      "OK\n"
    }
    :push(push) => {
      if session.caller is not :feed_reader { fail Rejection.login }
      save(push, setup.folding)
    }
    :stories(skip) => page(listing.list_stories(database.state(), skip, Clock.now()))
    :story(id, skip) => page(listing.show_story(database.state(), id, skip, Clock.now()))
    :editing(request) => {
      :editor(editor) = session.caller else fail Rejection.not_editor
      make_edit(editor, request)
    }
  }
}

fn page(take lines: List<Text>) -> Text {
  claim is_page_of(result, old lines)

  if desk.are_stories_stale() { lines.insert(0, stale_warning) }

  "OK {lines.size}\n{lines.join("\n")}\n"
}

spec fn is_page_of(reply: Str, lines: [Text]) -> Bool {
  lines.is_empty() or reply.ends_with("\n" + lines.join("\n") + "\n")
}

fn make_edit(editor: Editor, request: Edit) -> Text {
  match desk.submit(editor, request) {
    :story(id) => "OK story {id}\n"
    :removed(count) => "OK removed {count}\n"
  }
}

fn save(push: Push, folding: Folding) -> Text {
  // A headline is only acknowledged once the store has reported its change as saved.
  claim if succeeds {
    any saved_state.Database<State>.change<Text>(_, _, _) returned reply { reply == result }
  }

  claim if succeeds { State.add_headline returned _ }

  database.change(rules.no_caller(), (state, tx) => {
    timing = Timing { published: push.published, received: tx.now }
    is_new = state.add_headline(Headline { outlet: push.outlet, text: push.text, timing }, folding)
    if is_new { "OK {timing.delivery().name}\n" } else { "OK duplicate\n" }
  })
}
