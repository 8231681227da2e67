// FEED_TOKENS=NAME:TOKEN,... [EDITOR_TOKENS=NAME:TOKEN,...]
//   suddenly-news --listen HOST:PORT --tables FILE [--data DIR]
//
// Collects headlines from feed readers, and tells editors what is suddenly news. README.md has the
// protocol.
import cli
import net
import settings
import system
import tasks
import server/listener
import server/mailbox
import server/saved_state
import ./desk
import ./folding { Folding, Tables }
import ./login { Logins }
import ./state { database }
import ./talk

data Options is cli.Cli {
  listen: net.Address,  // where feed readers and editors connect
  tables: cli.File,     // the tables of spelling variants, such as tables.json
  data: cli.File?,      // the folder that holds the headlines and stories (data by default)
}

fn read_tables(file: Path) -> Folding {
  tables = settings.json_file<Tables>(file)
  Folding(tables) catch e { fail settings.invalid("--tables", "{e}") }
}

fn run_listener(address: net.Address, setup: talk.Setup) {
  has_listened = listener.serve(
    address.host,
    address.port,
    talk.options,
    port => Console.line("listening on {address.line_with_port(port)}"),
    connection => talk.handle_connection(edit connection, setup),
    talk.send_goodbye,
    background: () => desk.run(setup.folding),
  )
  if not has_listened { tasks.quit(1) }
}

// The exit code is 2 for a bad setting, 3 if the data is in use, 4 if it's damaged, and 1 for any
// other failure.
fn main() {
  system.private_file_modes()  // so that this machine's other users can't read what it saves
  options = cli.read<Options>("suddenly-news")
  setup = talk.Setup { logins: Logins.from_env(), folding: read_tables(options.tables.path()) }

  data: Path = options.data?.path() else "data"
  with saved_state.Store = database.open_in(data, saved_state.Options {}),
      desk.Reviews = desk.ReviewLog {},
      desk.Edits = mailbox.new() {
    database.upkeep().run(() => run_listener(options.listen, setup))
  }
}
