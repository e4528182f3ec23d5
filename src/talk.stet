// Holds the conversation on one connection.
import net
import tasks
import server/listener { Connection }
import ./catalog { Catalog }
import ./protocol { Refusal }

pub const options: listener.Options = listener.Options {
  idle_timeout: 30m,  // A person may be thinking about a word.
  read_timeout: 1m,
  request_read_timeout: 5m,
  shutdown_timeout: 4s,
  files_per_connection: 0,
  limits: tasks.Limits { cpu: :per_slice(10s), memory: 1 << 20 },
}

pub fn handle_connection(edit connection: Connection, catalog: Catalog) {
  connection.send("READY spelling 1\n")
  loop {
    connection.mark_idle()
    line = connection.read_line(protocol.max_line_size)

    // The caller may be speaking some other protocol.
    command = protocol.parse_command(line) else return connection.send("BYE bad-command\n")
    match command {
      :dictionaries => connection.send("DICTIONARIES {catalog.keys().join(" ")}\n")
      :use(name) => {
        connection.send(if catalog.has(name) { "OK\n" } else { Refusal.unknown_dictionary.line() })
      }
      :quit => return connection.send("BYE quit\n")
    }
  }
}

// The listener calls this when a connection ends, unless handle_connection returned normally.
pub fn send_goodbye(socket: net.Conn, reason: listener.EndReason) {
  word = match reason {
    :full => "full"
    :idle => "idle"
    :draining => "shutdown"
    :too_long => "line-too-long"
    :stopped(_) | :closed | :aborted => return
  }

  _ = Net.write(socket, "BYE {word}\n")
}
