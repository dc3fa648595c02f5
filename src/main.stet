// Starts the server. README.md describes its protocols.
import cli
import net
import system
import tasks
import server/config
import server/listener
import server/saved_state
import server/saved_state_disk
import ./state { database }
import ./talk

// Follows a hotel's linen around the laundry loop.
data Options is cli.Cli {
  listen: net.Address,  // where supervisors connect, by TCP
  data: cli.File?,      // the folder for the records (data by default)
}

fn serve(options: Options, tokens: config.Tokens) {
  has_listened = listener.serve(
    options.listen.host,
    options.listen.port,
    talk.options,
    port => Console.line("listening on {options.listen.line_with_port(port)}"),
    connection => talk.handle_connection(edit connection, tokens),
    talk.send_goodbye,
  )
  if not has_listened { tasks.quit(1) }
}

fn main() {
  system.private_file_modes()  // so that this machine's other users can't read what it saves
  options = cli.read<Options>("linen")
  tokens = config.tokens_from_env("SUPERVISORS")
  data: Path = options.data?.path() else "data"
  with saved_state.Store = saved_state_disk.open_in(database, data, saved_state.Options {}) {
    database.upkeep().run(() => serve(options, tokens))
  }
}
