// blackboard --listen HOST:PORT [--data DIR]
//
// A server where a group works on shared proofs. README.md describes its protocol. The setting
// MEMBERS lists the group, as `name:token,name:token`.
import cli
import net
import system
import tasks
import server/config
import server/listener
import server/saved_state
import ./state { database }
import ./syntax
import ./talk

data Options is cli.Cli {
  listen: net.Address,  // where members connect
  data: cli.File?,      // the folder that holds the rules and proofs (data by default)
}

// A member's name is one word of the lines that others are sent.
fn read_members() -> config.Tokens {
  members = config.tokens_from_env("MEMBERS")
  if not members.names().all(name => syntax.is_name(name)) {
    fail config.exit_error(2, "each name in MEMBERS has to be one short word")
  }

  members
}

fn run_listener(address: net.Address, members: config.Tokens) {
  has_listened = listener.serve(
    address.host,
    address.port,
    talk.options,
    port => Console.line("listening on {address.line_with_port(port)}"),
    connection => talk.handle_connection(edit connection, members),
    talk.send_goodbye,
  )
  if not has_listened { tasks.quit(1) }
}

// The exit code is 2 for a bad setting, 3 if the data is in use, 4 if it's damaged, and 1 for any
// other failure.
fn main() {
  system.private_file_modes()  // so that this machine's other users can't read what it saves
  options = cli.read<Options>("blackboard")
  members = read_members()
  data: Path = options.data?.path() else "data"
  with saved_state.Store = database.open_in(data, saved_state.Options {}) {
    database.upkeep().run(() => run_listener(options.listen, members))
  }
}
