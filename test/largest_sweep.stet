// A movement that's too large to save would hold up every later one. This leaves records as an
// older build could have, with every row as large as it can be, and has the built server settle the
// largest sweep of them and then another movement, which heard an item just before its write-off.
import exec
import net
import settings
import tasks
import server/rules
import server/saved_state
import server/saved_state_disk
import server/store
import /src/evidence { Cart, Company }
import /src/items { Event, Item, Sighting }
import /src/names { Name, Tag }
import /src/places { Closet, Place }

// A movement's last burst can take it past 10,000 items, by up to 1,640 that have short new tags.
const heard = 11_640     // Each comes back from a write-off and moves, which is two events.
const taken = 50_000     // Each is missed for the third time, which is one.
const doubted = 100_000  // With these too, the sweep wouldn't fit in a change.

// The readers, as they were saved before there was a backlog.
data OpenMovement { began: Moment, latest: Moment, newest_stamp: Moment }
data Reader { place: Place, open: OpenMovement? }
data Read {}

type Readers {
  by_name: store.Table<Name, Reader> = store.Table(),
  open_reads: store.Table<(Name, Tag), Read> = store.Table(),
}

Readers is store.Tables

data Entry { tag: Tag, event: Event }

// The tables that this needs. The server adds the others when it starts.
type State {
  items: store.Table<Tag, Item> = store.Table(),
  readers: Readers = Readers {},
  history: store.Table<(Tag, Size), Entry, store.OnDisk> = store.Table(),
  last_event: Size = 0,
}

State is store.Tables

State is saved_state.Stored {
  fn rules(_before: State, _after: State, edit _tx: saved_state.Tx) {}
}

const database = saved_state.Database<State>.new()

fn tags(first: Int, count: Size) -> List<Tag> {
  List.filled_by(count, i => Tag((first + i).zero_pad(124)))
}

fn closet(number: Int) -> Closet { Closet { floor: 999, name: Name(number.zero_pad(32)) } }

// A retagged item that both lanes and those closets have heard in turn, each time by itself.
fn item_after(closets: [Int]) -> Item {
  cart = Cart { id: 1 << 40, size: heard }
  var item = Item(Name("k".repeat(32)), cart, Clock.now())
  _ = item.retag(Tag("F".repeat(124)), Clock.now())
  lanes: List<Place> = [:dock_out, :dock_in]
  for place in lanes + closets.map(number => Place.closet(closet(number))) {
    seen = Sighting { place, at: Clock.now(), ended: Clock.now() }
    _ = item.observe(seen, Company { load_heard: 1 }, cart, 2h)
  }

  item
}

fn save(all_tags: [Tag], item: Item) {
  for batch in all_tags.chunks(10_000) {
    database.change(
      rules.no_caller(),
      (state, _) => for tag in batch { state.items.put(tag, item) },
    )
  }
}

fn write_records() {
  var lost = item_after([4, 3, 2, 1, 1]), on_shelf = item_after([3, 2, 1, 0, 0, 1])
  _ = lost.write_off(Clock.now())
  for _ in 0..2 { _ = on_shelf.miss_sweep(closet(0), Clock.now()) }

  save(tags(0, doubted), item_after([3, 2, 1, 1, 0]))
  save(tags(doubted, taken), on_shelf)
  found = tags(doubted + taken, heard + 2)
  save(found, lost)

  database.change(rules.no_caller(), (state, tx) => {
    state.readers.leave_open(closet(0).name, :closet(closet(0)), tx.now - 2m, found[..heard])
    state.readers.leave_open("chute", :chute(1), tx.now - 1m, found[heard..])
    for (tag, ago) in [(found[heard], 61s), (found[heard + 1], 59s)] {
      state.last_event += 1
      event = Event { at: tx.now - ago, kind: :written_off, stage: lost.stage }
      state.history.insert((tag, state.last_event), Entry { tag, event })
    }
  })
}

fn Readers.leave_open(edit self, name: Name, place: Place, at: Moment, all_tags: [Tag]) {
  @by_name.put(name, Reader {
    place,
    open: OpenMovement { began: at, latest: at, newest_stamp: at },
  })

  for tag in all_tags { @open_reads.put((name, tag), Read {}) }
}

fn ask(supervisor: net.Conn, request: Str) -> Text {
  supervisor.add("{request}\n".bytes)
  (supervisor.next() else panic("no reply")).utf8_lossy()
}

fn main() {
  with saved_state.Store = saved_state_disk.open_in(database, "data") {
    database.upkeep().run(() => write_records())
  }

  program = Env.get("PROGRAM") else panic("PROGRAM isn't set")
  port = settings.port("PORT") else panic("PORT isn't set")
  command =
    exec.any_program(program, ["--listen", "127.0.0.1:{port}", "--readers", "127.0.0.1:{port}"])
  secrets: List<exec.EnvVar> = [
    exec.EnvVar { name: "READER_KEY", value: "a-key-for-the-readers" },
    exec.EnvVar { name: "SUPERVISORS", value: "ann:a-token-for-the-supervisor" },
  ]
  :started(server) = exec.start(command, exec.Start {
    output: :pipe,
    error: :inherit,
    settings: secrets,
  }) else panic("the server didn't start")

  if Exec.stream(server, :output)?.next() is none { panic("the server didn't start") }

  supervisor = net.connect("127.0.0.1", port)
  _ = ask(supervisor, "LOGIN a-token-for-the-supervisor")
  expected = "OK 6\nreceived 0\nstocked {doubted + heard}\nin-use {taken}\n"
    + "soiled 1\nat-laundry 0\nwritten-off 1\n"
  for _ in 0..120 {
    if ask(supervisor, "COUNT") == expected { break }
    _ = Timer.sleep(500ms)
  }

  counts = ask(supervisor, "COUNT")
  pars = ask(supervisor, "PARS")
  _ = take server
  if counts != expected { panic("the movements weren't settled: {counts}") }
  if pars != "OK 0\n" { panic("records from before pars should have none: {pars}") }
}
