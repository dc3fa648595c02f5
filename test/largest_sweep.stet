// A movement that's too large to save would hold up every later one. This leaves records as an
// older build could have, with every row as large as it can be, and has the built server settle the
// largest sweep of them and then another movement.
import exec
import net
import settings
import tasks
import server/rules
import server/saved_state
import server/store
import /src/evidence { Bundle, Cart }
import /src/items { Item, Sighting }
import /src/names { Name, Tag }
import /src/places { Closet, Place }
import /src/readers { Burst, Readers }

// A movement's last burst can take it past 10,000 items, by up to 1,640 that have short new tags.
const heard = 11_640     // Each comes back from a write-off and moves, which is two events.
const taken = 50_000     // Each is missed for the third time, which is one.
const doubted = 100_000  // With these too, the sweep wouldn't fit in a change.

// The tables that this needs. The server adds the others when it starts.
type State { items: store.Table<Tag, Item> = store.Table(), readers: Readers = Readers() }
State is store.Tables

State is saved_state.Stored {
  fn rules(_before: State, _after: State, edit _tx: saved_state.Tx) {}
}

const database = saved_state.Database<State>.new()

fn tags(first: Int, count: Size) -> List<Tag> {
  List.filled_by(count, i => Tag((first + i).zero_pad(124)))
}

fn closet(number: Int) -> Closet { Closet { floor: 999, name: Name(number.zero_pad(32)) } }

// A retagged item that both lanes and those closets have heard in turn, each time by itself.
fn item_after(closets: [Int]) -> Item {
  cart = Cart { id: 1 << 40, size: heard }
  var item = Item(Name("k".repeat(32)), cart, Clock.now())
  _ = item.retag(Tag("F".repeat(124)), Clock.now())
  lanes: List<Place> = [:dock_out, :dock_in]
  for place in lanes + closets.map(number => Place.closet(closet(number))) {
    _ = item.observe(Sighting { place, at: Clock.now() }, 1, Bundle {}, cart, 2h)
  }

  item
}

fn save(all_tags: [Tag], item: Item) {
  for batch in all_tags.chunks(10_000) {
    database.change(
      rules.no_caller(),
      (state, _) => for tag in batch { state.items.put(tag, item) },
    )
  }
}

fn write_records() {
  var lost = item_after([4, 3, 2, 1, 1]), on_shelf = item_after([3, 2, 1, 0, 0, 1])
  _ = lost.write_off(Clock.now())
  for _ in 0..2 { _ = on_shelf.miss_sweep(closet(0), Clock.now()) }

  save(tags(0, doubted), item_after([3, 2, 1, 1, 0]))
  save(tags(doubted, taken), on_shelf)
  found = tags(doubted + taken, heard + 1)
  save(found, lost)

  database.change(rules.no_caller(), (state, tx) => {
    state.readers.install(closet(0).name, :closet(closet(0)))
    state.readers.install("chute", :chute(1))
    for burst in [
      Burst { reader: closet(0).name, stamp: tx.now - 2m, tags: found[..heard] },
      Burst { reader: "chute", stamp: tx.now - 1m, tags: found[heard..] },
    ] {
      if state.readers.hear(burst, burst.stamp) is some(why) { panic("refused: {why.name}") }
    }
  })
}

fn ask(supervisor: net.Conn, request: Str) -> Text {
  supervisor.add("{request}\n".bytes)
  (supervisor.next() else panic("no reply")).utf8_lossy()
}

fn main() {
  with saved_state.Store = database.open_in("data") { database.upkeep().run(() => write_records()) }

  program = Env.get("PROGRAM") else panic("PROGRAM isn't set")
  port = settings.port("PORT") else panic("PORT isn't set")
  command =
    exec.any_program(program, ["--listen", "127.0.0.1:{port}", "--readers", "127.0.0.1:{port}"])
  secrets: List<exec.EnvVar> = [
    exec.EnvVar { name: "READER_KEY", value: "a-key-for-the-readers" },
    exec.EnvVar { name: "SUPERVISORS", value: "ann:a-token-for-the-supervisor" },
  ]
  :started(server) = exec.start(command, exec.Start {
    output: :pipe,
    error: :inherit,
    settings: secrets,
  }) else panic("the server didn't start")

  if Exec.stream(server, :output)?.next() is none { panic("the server didn't start") }

  supervisor = net.connect("127.0.0.1", port)
  _ = ask(supervisor, "LOGIN a-token-for-the-supervisor")
  expected = "OK 6\nreceived 0\nstocked {doubted + heard}\nin-use {taken}\n"
    + "soiled 1\nat-laundry 0\nwritten-off 0\n"
  for _ in 0..120 {
    if ask(supervisor, "COUNT") == expected { break }
    _ = Timer.sleep(500ms)
  }

  counts = ask(supervisor, "COUNT")
  pars = ask(supervisor, "PARS")
  _ = take server
  if counts != expected { panic("the movements weren't settled: {counts}") }
  if pars != "OK 0\n" { panic("records from before pars should have none: {pars}") }
}
