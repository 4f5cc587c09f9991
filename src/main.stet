// STAFF_TOKENS=NAME:TOKEN,… waves --listen HOST:PORT [--data DIR]
//
// Releases content updates to museum kiosks in widening waves. README.md lists the commands.
import cli
import net
import system
import tasks
import server/config
import server/listener
import server/saved_state
import ./calls
import ./commands
import ./evidence
import ./queries
import ./saving
import ./state { database }
import ./talk

// There's no way around the checks that talk.stet and saving.stet claim to make.
claim never uses commands.run except [talk.handle_connection]
claim never uses queries.run except [talk.handle_connection]
claim never uses calls.run except [saving.save_call]

claim never uses saved_state.Database.change except [
  saving.save_command,
  saving.save_call,
  saving.resume_queue,
]

data Options is cli.Cli {
  listen: net.Address,  // where staff and kiosks connect
  data: cli.File?,      // the folder that holds the fleet and the queue (data by default)
}

fn serve(address: net.Address, staff_tokens: config.Tokens) {
  saving.resume_queue()
  has_listened = listener.serve(
    address.host,
    address.port,
    talk.options,
    port => Console.line("listening on {address.line_with_port(port)}"),
    connection => talk.handle_connection(edit connection, staff_tokens),
    talk.send_goodbye,
  )
  if not has_listened { tasks.quit(1) }
}

// README.md lists the exit codes, most of which come from the server library.
fn main() {
  system.private_file_modes()
  options = cli.read<Options>("waves")
  staff_tokens = config.tokens_from_env("STAFF_TOKENS")
  folder: Path = options.data?.path() else "data"
  with saved_state.Store = database.open_in(folder, saved_state.Options {}) {
    database.upkeep().run(() => serve(options.listen, staff_tokens))
  }
}
