// Handles one connection. A headline is acknowledged only once it's safely on disk.
import error
import net
import server/listener
import server/rules
import ./headline { Headline, Timing }
import ./protocol { Push }
import ./rejection { Rejection }
import ./state { database }

const max_line_size = 4_096

pub const options: listener.Options = listener.Options {
  idle_timeout: 30m,  // A feed reader may be quiet between two polls of its feeds.
  request_read_timeout: 30s,
  shutdown_timeout: 4s,
}

pub fn handle_connection(edit connection: listener.Connection) {
  loop {
    connection.mark_idle()  // A shutdown doesn't wait for a connection that is between requests.
    line = connection.read_line(max_line_size) catch :too_long {
      // One runaway item in a feed mustn't cost the reader the items behind it.
      connection.skip_line()
      connection.send(error_line(:long))
      continue
    }

    reply = respond(line) catch e {
      match e {
        // The client may be speaking another protocol, so its later lines mustn't run as commands.
        Rejection(:unknown) => return connection.send(error_line(:unknown))
        Rejection(reason) => error_line(reason)
        error.Error(failure) => {
          Log.line("can't save a headline: {failure}")
          return connection.send(error_line(:down))
        }
      }
    }

    connection.send(reply)
  }
}

// The protocol has no message for the end of a connection.
pub fn send_goodbye(_socket: net.Conn, _reason: listener.EndReason) {}

fn error_line(reason: Rejection) -> Text { "ERR {reason.name} - {reason.advice}\n" }

fn respond(line: [u8]) -> Text {
  match protocol.parse(line) {
    :push(push) => save(push)
  }
}

fn save(push: Push) -> Text {
  database.change(rules.no_caller(), (state, tx) => {
    timing = Timing { published: push.published, received: tx.now }
    is_new = state.add_headline(Headline { outlet: push.outlet, text: push.text, timing })
    if is_new { "OK {timing.delivery().name}\n" } else { "OK duplicate\n" }
  })
}
