// Runs the built server, with real sockets and a real disk. It starts in an empty folder, with the
// program's path in PROGRAM and a free port in PORT.
import exec
import io
import net
import settings

const tables: [u8] = embed "../tables.json"
const token = "0123456789abcdef0123"

fn main() {
  program = Env.get("PROGRAM") else panic("PROGRAM isn't set")
  port = settings.port("PORT") else panic("PORT isn't set")
  io.save("tables.json", tables)
  command = exec.any_program(program, ["--listen", "127.0.0.1:{port}", "--tables", "tables.json"])
  env: List<exec.Variable> = [exec.Variable { name: "FEED_TOKENS", value: "reader:{token}" }]
  :started(server) = exec.start(command, exec.Start { output: :pipe, error: :inherit, env })
    else panic("the server didn't start")
  if Exec.stream(server, :output)?.next() is none { panic("the server didn't start") }

  client = net.connect("127.0.0.1", port)
  client.add("LOGIN {token}\n".bytes)
  if (client.next() else []) != "OK\n" { panic("the token wasn't taken") }
  client.add("PUSH {Clock.now()} WAM | Rain in Dubai\n".bytes)
  if (client.next() else []) != "OK timely\n" { panic("the headline wasn't taken") }
  if exec.stop(server, :term, 10s) is not :exited(0) { panic("the server didn't stop cleanly") }
}
