// Tries the built server over real sockets. It's given the program's path in PROGRAM, and a free
// port in PORT.
import exec
import io
import net
import settings

fn main() {
  program = Env.get("PROGRAM") else panic("PROGRAM isn't set")
  port = settings.port("PORT") else panic("PORT isn't set")
  io.make_folders("words")
  io.save("words/en.aff", "")
  io.save("words/en.dic", "1\ncat\n")
  command = exec.any_program(program, ["--listen", "127.0.0.1:{port}", "--dictionaries", "words"])
  :started(server) = exec.start(command, exec.Start { output: :pipe, error: :inherit })
    else panic("the server didn't start")
  if Exec.stream(server, :output)?.next() is none { panic("the server didn't start") }

  client = net.connect("127.0.0.1", port)
  if (client.next() else []) != "READY spelling 1\n" { panic("no greeting") }
  if exec.stop(server, :term, 10s) is not :exited(0) { panic("the server didn't stop cleanly") }
}
