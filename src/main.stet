// A spelling server, which walks each caller through a document one doubtful word at a time.
import cli
import net
import tasks
import server/listener
import ./catalog
import ./talk

data Options is cli.Cli {
  listen: net.Address,     // where callers connect
  dictionaries: cli.File,  // the folder of .aff and .dic files
}

// The exit code is 2 for a bad option, and 1 for any other failure.
fn main() {
  Options { listen: address, dictionaries: folder } = cli.read<Options>("spelling-server")
  dictionaries = catalog.load(folder.path())
  has_listened = listener.serve(
    address.host,
    address.port,
    talk.options,
    port => Console.line("listening on {address.line_with_port(port)}"),
    connection => talk.handle_connection(edit connection, dictionaries),
    talk.send_goodbye,
  )
  if not has_listened { tasks.quit(1) }
}
