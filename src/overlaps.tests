// Stories in which several readers' movements are open at once.
import sim
import ./helpers { Hotel, hotel_after, tag, tags }
import ./names { Name, Tag }

type Gate = upper_chute | lower_chute | out_lane | in_lane

table reader_at(gate: Gate) -> Name {
  :upper_chute => "chute-3"
  :lower_chute => "chute-2"
  :out_lane    => "out"
  :in_lane     => "in"
}

// The `busy` readers are never quiet meanwhile.
fn Hotel.wait_with_busy_readers(edit self, seconds: Int, busy: [Gate]) {
  for _ in 0..seconds {
    for gate in Set.of(busy) { @send_burst(reader_at(gate), []) }
    @wait(1s)
  }
}

fn Hotel.timed_history_of(self, sheet: Int) -> List<Text> {
  @state.events(tag(sheet), 0, 1000).map(((_, event)) => "{event}")
}

type Pause = Int where 0 <= it <= 40
type Route = List<(Gate, Pause)> where it.size <= 12

test "wherever a cart goes, it fares as if each of its reads had been settled at once" (
  route: Route,
  busy: List<Gate>,
) {
  var hotel = hotel_after("used", sheets: 30), twin = hotel_after("used", sheets: 30)
  for visits in route.chunks_by(((gate, _)) => gate) {
    (gate, pause) = visits[0]
    hotel.send_burst(reader_at(gate), tags(0, 10))
    twin.now = hotel.now
    twin.send_burst(reader_at(gate), tags(0, 10))
    twin.wait(10s)
    hotel.wait_with_busy_readers(pause, busy)
  }

  hotel.wait(10s)
  for sheet in 0..10 {
    expect hotel.timed_history_of(sheet) == twin.timed_history_of(sheet)
    expect hotel.state.item(tag(sheet)).confirmed_at == twin.state.item(tag(sheet)).confirmed_at
  }
}

type Sheet = Int where 0 <= it < 10

test "each sheet is soiled where it was heard first, however two chutes' reads cross" (
  bursts: List<(Bool, List<Sheet>)>,
) {
  var hotel = hotel_after("used", sheets: 30), floors = Map<Int, Int>()
  for (is_upper, sheets) in bursts {
    floor = if is_upper { 3 } else { 2 }
    hotel.send_burst(Name("chute-{floor}"), sheets.map(sheet => tag(sheet)))
    for sheet in sheets { _ = floors.get_or_insert(sheet, floor) }
    hotel.wait(sim.one_of([0s, 1s, 6s]))
  }

  hotel.wait(10s)
  for sheet, floor in floors {
    expect hotel.history_of(sheet)[3..] == ["moved soiled:{floor}"]
  }
}

test "a cart stays one cart, though another reader catches sheets before and after their reads" (
  early: Sheet,
  late: Sheet,
  in_first_burst: Sheet,
) {
  var hotel = hotel_after("used", sheets: 30)
  hotel.pass("out", tags(0, 10))
  hotel.wait(30s)
  other = Name(each("out", "chute-2", "closet-2"))
  hotel.send_burst(other, [tag(early)])
  hotel.send_burst("in", tags(0, in_first_burst))
  hotel.send_burst(other, [tag(late)])
  hotel.wait(2s)
  hotel.send_burst("in", tags(each(0, in_first_burst), 10))
  hotel.wait(10s)
  for sheet in 0..10 {
    expect hotel.history_of(sheet)[3..] == ["moved at-laundry", "washed received"]
    expect hotel.state.item(tag(sheet)).cart == hotel.state.item(tag(0)).cart
  }

  expect hotel.state.item(tag(0)).cart.size == 10
}

test "a busy reader's stray has no help from the cart that it heard earlier" {
  var hotel = hotel_after("used", sheets: 30)
  for (reader, end) in [("chute-3", 10), ("out", 10), ("chute-3", 1)] {
    hotel.send_burst(Name(reader), tags(0, end))
    hotel.wait_with_busy_readers(20, [:upper_chute])
  }

  hotel.wait(10s)
  for sheet in 0..10 {
    expect hotel.history_of(sheet)[3..] == ["moved soiled:3", "moved at-laundry"]
  }
}

test "one sweep isn't two, though another reader hears its stray between two bursts" {
  var hotel = hotel_after("used", sheets: 30)
  hotel.pass("chute-3", tags(0, 10))
  for reader in ["closet-2", "chute-3", "closet-2"] {
    hotel.send_burst(Name(reader), [tag(0)])
    hotel.wait(1s)
  }

  hotel.wait(10s)
  expect hotel.state_of(0) == "soiled:3"
}

test "a closet's misses take their place among a busy chute's reads" {
  sweeps_before = each(0..=3)
  var hotel = hotel_after("used", sheets: 30)
  for _ in 0..2 { hotel.pass("closet-1", tags(0, 30)) }
  for sweep in 0..=3 {
    if sweep == sweeps_before { hotel.send_burst("chute-3", tags(0, 30)) }
    hotel.send_burst("closet-1", [])
    hotel.wait_with_busy_readers(12, [:upper_chute])
  }

  hotel.wait(10s)
  history: List<Text> = ["moved in-use:1", "moved soiled:3"]
  expect hotel.history_of(0)[4..] == history.last_items(if sweeps_before == 3 { 2 } else { 1 })
}

test "reads wait only for a movement that heard their items first, and not once it's dropped" {
  var hotel = hotel_after("used", sheets: 30)
  hotel.send_burst("chute-3", tags(0, 10))
  for first in [10, 0] {
    hotel.send_burst("out", tags(first, first + 10))
    hotel.wait_with_busy_readers(12, [:upper_chute])
  }

  expect hotel.state_of(0) == "in-use:1" and hotel.state_of(10) == "at-laundry"
  expect not hotel.state.readers.has_work(hotel.now)
  for reader in ["out", "chute-3"] { hotel.state.readers.retire(Name(reader)) }
  hotel.wait(0s)
  expect hotel.history_of(0)[3..] == ["moved at-laundry"]
}

test "what two of the in lane's readers doubt is one intake, if their movements end together" {
  (pause, state) = each((0s, "soiled:1"), (1s, "at-laundry"))
  var hotel = hotel_after("used; chute-1 0; chute-1 1-19; wait")
  hotel.state.readers.install("in-2", :dock_in)
  hotel.send_burst("in", [tag(0)])
  hotel.wait(pause)
  hotel.send_burst("in-2", tags(1, 20))
  hotel.wait(10s)
  hotel.play("out 0")
  expect hotel.state_of(0) == state
}

// ## Write-offs

type Step = hear(Gate, List<Sheet>) | sweep(List<Sheet>) | write_off(List<Sheet>) | wait(Pause)

type Steps = List<Step> where it.size <= 30

test "a sheet is written off just when nothing has heard it since its write-off" (
  steps: Steps,
  busy: List<Gate>,
) {
  var hotel = hotel_after("used", sheets: 30), written_off = Set<Int>()
  for step in steps {
    match step {
      :hear(gate, sheets) => hotel.send_burst(reader_at(gate), sheets.map(sheet => tag(sheet)))
      :sweep(sheets) => hotel.send_burst("closet-2", sheets.map(sheet => tag(sheet)))
      :write_off(sheets) => _ = hotel.state.write_off(sheets.map(sheet => tag(sheet)), hotel.now)
      :wait(seconds) => hotel.wait_with_busy_readers(seconds, busy)
    }

    match step {
      :hear(_, sheets) | :sweep(sheets) => for sheet in sheets { written_off.swap_remove(sheet) }
      :write_off(sheets) => for sheet in sheets { written_off.add(sheet) }
      :wait(_) => {}
    }

    for sheet in written_off { expect hotel.state_of(sheet) == "written-off" }
  }

  hotel.wait(10s)
  for sheet in 0..10 {
    expect hotel.state.item(tag(sheet)).is_written_off == written_off.has(sheet)
  }
}

test "sheets that are written off just after a read are still company for the rest" {
  var hotel = hotel_after("used", sheets: 30)
  hotel.add("sheet", tags(30, 40))
  hotel.send_burst("closet-2", tags(30, 40))
  _ = hotel.state.write_off(tags(30, 39), hotel.now)
  hotel.wait(10s)
  expect hotel.state_of(39) == "stocked:2"
}

test "a sheet that's written off as it comes in has its wash if it reaches a shelf" {
  var hotel = hotel_after("used", sheets: 30)
  hotel.pass(each("chute-3", "out"), tags(0, 10))
  hotel.wait(30s)
  hotel.send_burst("in", tags(0, 10))
  _ = hotel.state.write_off([tag(0)], hotel.now)
  hotel.wait(10s)
  hotel.pass("closet-2", [tag(0)])
  expect hotel.state_of(0) == "stocked:2" and hotel.state.item(tag(0)).washes == 1
}
