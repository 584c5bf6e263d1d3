// welsh-reader --listen HOST:PORT --tables FOLDER
//
// Traces Welsh words to their dictionary forms, for a reading app. README.md has the protocol.

import cli
import io
import net
import tasks
import server/listener
import ./tables
import ./talk

data Options is cli.Cli {
  listen: net.Address,  // where reading apps connect
  tables: cli.File,     // the folder that holds the tutors' tables
}

// The exit code is 2 for a bad option, and 1 for any other failure.
fn main() {
  Options { listen: address, tables: folder } = cli.read<Options>("welsh-reader")
  lexicon = tables.load(
    file => io.read_text("{folder.path()}/{file}"),
    file => read_optional("{folder.path()}/{file}"),
  )
  has_listened = listener.serve(
    address.host,
    address.port,
    talk.options,
    port => Console.line("listening on {address.line_with_port(port)}"),
    connection => talk.handle_connection(edit connection, lexicon),
    talk.send_goodbye,
  )
  if not has_listened { tasks.quit(1) }
}

fn read_optional(path: Path) -> Text? {
  io.read_text(path) catch io.Error { reason: :missing, .. } { return none }
}
