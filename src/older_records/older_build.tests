// Stands in for the builds that saved older records, for the tests in main.tests. It has its own
// copies of their types, so that it goes on writing what they wrote.
import server/rules
import server/saved_state
import server/saved_state_disk
import server/store
import ../evidence { Cart }
import ../names { Name, Tag }
import ../places { Closet, Floor, Place, Stage }

data Sighting { place: Place, at: Moment, ended: Moment? = none }
data Fall { floor: Floor, ended: Moment }

data Item {
  kind: Name,
  stage: Stage = :received,
  confirmed_at: Moment,
  trail: List<Sighting> = [],
  cart: Cart,
  doubted: Sighting? = none,
  fall: Fall? = none,
  sweeps_missed: Int = 0,
}

data OpenMovement { began: Moment, latest: Moment, newest_stamp: Moment }
data Reader { place: Place, open: OpenMovement? }
data Read {}

type Readers {
  by_name: store.Table<Name, Reader> = store.Table(),
  open_reads: store.Table<(Name, Tag), Read> = store.Table(),
}

Readers is store.Tables

type State { items: store.Table<Tag, Item> = store.Table(), readers: Readers = Readers {} }

State is store.Tables

State is saved_state.Stored {
  fn rules(_before: State, _after: State, edit _tx: saved_state.Tx) {}
}

const database = saved_state.Database<State>.new()

const closet_1 = Closet { floor: 1, name: "closet-1" }
const closet_2 = Closet { floor: 2, name: "closet-2" }

pub type Records = missed_sweeps | doubted_bundle | returning_cart | open_movement

pub fn save(records: Records) {
  with saved_state.Store = saved_state_disk.open_in(database, "data") {
    database.upkeep().run(() => database.change(rules.no_caller(), (state, tx) => {
      sheet = Item { kind: "sheet", confirmed_at: tx.now - 1h, cart: Cart { id: 100, size: 5 } }
      match records {
        :missed_sweeps => state.add_missed_sweeps(sheet, tx.now)
        :doubted_bundle => state.add_doubted_bundle(sheet, tx.now)
        :returning_cart => state.add_returning_cart(sheet, tx.now)
        :open_movement => state.add_open_movement(sheet, tx.now)
      }
    }))
  }
}

fn Item.with_doubt(self, seen: Sighting) -> Item { Item { ..self, doubted: seen, trail: [seen] } }

// Two sheets of closet-1 are in doubt at closet-2. Their own closet has missed A000 once and A001
// twice, and the other has missed A000 twice and A001 once.
fn State.add_missed_sweeps(edit self, sheet: Item, now: Moment) {
  stocked = Item { ..sheet, stage: :stocked(closet_1) }
  doubted = stocked.with_doubt(Sighting { place: :closet(closet_2), at: now })
  @items.put("A000", Item { ..doubted, sweeps_missed: 21 })
  @items.put("A001", Item { ..doubted, sweeps_missed: 12 })
}

// The chute doubted A000 to A002 together, and each has that saved in a different way.
fn State.add_doubted_bundle(edit self, sheet: Item, now: Moment) {
  used = Item { ..sheet, stage: :in_use(closet_1) }
  @items.put("A000", used.with_doubt(Sighting { place: :chute(1), at: now }))
  @items.put("A001", used.with_doubt(Sighting { place: :chute(1), at: now - 1s, ended: now }))
  fallen = Item { ..used, fall: Fall { floor: 1, ended: now } }
  @items.put("A002", fallen.with_doubt(Sighting { place: :closet(closet_2), at: now }))
}

// A000 to A004 each went down the chute alone, and the in lane has doubted them together.
fn State.add_returning_cart(edit self, sheet: Item, now: Moment) {
  for number in 0..5 {
    soiled = Item { ..sheet, stage: :soiled(1), cart: Cart { id: 101 + number, size: 1 } }
    @items.put(Tag("A00{number}"), soiled.with_doubt(Sighting { place: :dock_in, at: now }))
  }
}

// closet-1 has just heard the first two of the delivery A000 to A004.
fn State.add_open_movement(edit self, sheet: Item, now: Moment) {
  for number in 0..5 { @items.put(Tag("A00{number}"), sheet) }
  open = OpenMovement { began: now, latest: now, newest_stamp: now }
  @readers.by_name.put("closet-1", Reader { place: :closet(closet_1), open })
  for number in 0..2 {
    @readers.open_reads.put(("closet-1", Tag("A00{number}")), Read {})
  }
}
