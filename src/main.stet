// transit --listen HOST:PORT
//
// A timetable server on which planners try out changes to service. README.md has the protocol.
// TOKENS lists the planners as `name:token,…`, and DATA names the folder for what's saved.

import cli
import net
import system
import tasks
import server/config
import server/listener
import server/saved_state
import ./cursor_ledger { Ledger, CursorLedger }
import ./state { database }
import ./talk

data Options is cli.Cli {
  listen: net.Address,  // where planners connect
}

// A commit is one change, and may hold a whole network of the largest size.
const store_options: saved_state.Options = saved_state.Options { max_change_bytes: 1 << 30 }

// The exit code is 2 for a bad setting, 3 if the data is in use, 4 if it's damaged, and 1 for any
// other failure.
fn main() {
  system.private_file_modes()  // so that this machine's other users can't read the scenarios
  Options { listen: address } = cli.read<Options>("transit")
  tokens = config.tokens_from_env("TOKENS")
  with saved_state.Store = database.open(store_options), CursorLedger = Ledger() {
    database.upkeep().run(() => serve(address, tokens))
  }
}

fn serve(address: net.Address, tokens: config.Tokens) {
  has_listened = listener.serve(
    address.host,
    address.port,
    talk.options,
    port => Console.line("listening on {address.line_with_port(port)}"),
    connection => talk.handle_connection(edit connection, tokens),
    talk.send_goodbye,
  )
  if not has_listened { tasks.quit(1) }
}
