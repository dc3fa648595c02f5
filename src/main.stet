// Starts the server. README.md describes its protocols.
import cli
import net
import settings
import system
import tasks
import server/config
import server/listener
import server/saved_state
import server/saved_state_disk
import ./collector
import ./datagram { Key }
import ./items { Item }
import ./losses { Deadlines }
import ./readers { Readers }
import ./reports { Patience }
import ./state { database, State }
import ./talk

// The records are only changed for a signed burst, a movement that's over, or a supervisor's
// request.
claim never uses saved_state.Database.change except [
  collector.save,
  collector.settle_finished,
  talk.serve_supervisor,
]

claim never uses talk.serve_supervisor except [talk.handle_connection]
claim never uses Readers.hear except [collector.run]
claim never uses State.set_par except [talk.serve_supervisor]
claim never uses State.retag except [talk.serve_supervisor]
claim never uses Item.retag except [State.retag]

// Nothing is sent to whoever sends a datagram.
claim never uses Udp.send

// The largest sweep writes a little over the store's usual 64 MiB, and if it couldn't be saved, it
// would hold up every later movement. test/largest_sweep.stet makes one.
const store_options = saved_state.Options { max_change_bytes: 96 << 20 }

// Follows a hotel's linen around the laundry loop.
data Options is cli.Cli {
  listen: net.Address,               // where supervisors connect, by TCP
  readers: net.Address,              // where readers send their bursts, by UDP
  data: cli.File?,                   // the folder for the records (data by default)
  min_wash: Duration = 2h,           // the shortest time in which the laundry sends anything back
  stale_stock: Duration = 1h,        // how long an unheard item still counts as clean stock
  overdue_in_use: Duration = 168h,   // how long an item may stay in a room
  overdue_laundry: Duration = 120h,  // how long an item may stay at the laundry
  overdue: Duration = 48h,           // how long an item may go unheard anywhere else
} where min_wash > 0s, "--min-wash has to be more than 0s"

fn Options.patience(self) -> Patience {
  deadlines = Deadlines {
    in_use: @overdue_in_use,
    at_laundry: @overdue_laundry,
    elsewhere: @overdue,
  }

  Patience { stale_stock: @stale_stock, deadlines }
}

fn read_reader_key() -> Key {
  secret = settings.secret("READER_KEY") else fail config.exit_error(2, "READER_KEY isn't set")
  Key.of(copy secret.expose().bytes)
    else fail config.exit_error(2, "READER_KEY needs at least 16 bytes")
}

fn collect(socket: net.Socket, key: Key, min_wash: Duration) {
  collector.run(socket, key, min_wash)
  if not tasks.is_canceled() {
    Log.line("the readers' socket failed")
    tasks.quit(1)
  }
}

fn serve(options: Options, tokens: config.Tokens, key: Key) {
  socket = net.listen_udp(options.readers.host, options.readers.port)
  has_listened = listener.serve(
    options.listen.host,
    options.listen.port,
    talk.options,
    port => Console.line("listening on {options.listen.line_with_port(port)}"),
    connection => talk.handle_connection(edit connection, tokens, options.patience()),
    talk.send_goodbye,
    background: () => collect(socket, key, options.min_wash),
  )
  if not has_listened { tasks.quit(1) }
}

fn main() {
  system.private_file_modes()  // so that this machine's other users can't read what it saves
  options = cli.read<Options>("linen")
  tokens = config.tokens_from_env("SUPERVISORS")
  key = read_reader_key()
  data: Path = options.data?.path() else "data"
  with saved_state.Store = saved_state_disk.open_in(database, data, store_options) {
    database.upkeep().run(() => serve(options, tokens, key))
  }
}
