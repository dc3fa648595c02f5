import ./places { Closet }

const min_wash = 2h
const cart = Cart { id: 1, size: 40 }
const east = Closet { floor: 3, name: "east" }

fn hour(n: Int) -> Moment { Moment.epoch() + 1h * n }

fn sighting(place: Place, at: Int) -> Sighting { Sighting { place, at: hour(at), ended: hour(at) } }

fn new_sheet() -> Item { Item("sheet", cart, hour(0)) }

fn Item.read_with(edit self, together: Size, place: Place, at: Int) -> List<EventKind> {
  @observe(sighting(place, at), Company { load_heard: together }, cart, min_wash)
    .map(event => event.kind)
}

fn Item.ride(edit self, place: Place, at: Int) -> List<EventKind> {
  @read_with(cart.size, place, at)
}

fn Item.read_alone(edit self, place: Place, at: Int) -> List<EventKind> { @read_with(1, place, at) }

fn sheet_at(stage: Stage) -> Item { Item { ..new_sheet(), stage } }

test "each trip around the loop is one wash" {
  var item = new_sheet()
  for trip in 0..3 {
    start = 100 * trip
    expect item.ride(:closet(east), start + 1) == [:moved] and item.stage == :stocked(east)
    expect item.ride(:chute(3), start + 30) == [:moved] and item.stage == :soiled(3)
    expect item.ride(:dock_out, start + 40) == [:moved] and item.stage == :at_laundry
    expect item.ride(:dock_in, start + 70) == [:washed] and item.stage == :received
    expect item.ride(:dock_in, start + 80).is_empty()
    expect item.washes == trip + 1
  }
}

test "a wash is counted though the dock missed the item on its way out" {
  var item = new_sheet()
  _ = item.ride(:chute(3), 1)
  expect item.ride(:dock_in, 30).is_empty()
  expect item.ride(:closet(east), 31) == [:washed, :moved]
}

test "linen that falls past another floor's reader keeps its own floor" {
  var item = new_sheet()
  _ = item.ride(:chute(3), 1)
  expect item.ride(:chute(2), 1).is_empty() and item.stage == :soiled(3)
}

test "a cart that waits on the dock isn't washed by waiting" {
  var item = new_sheet()
  for at in 1..10 { _ = item.ride(:dock_out, at) }
  _ = item.ride(:dock_in, 10)
  expect item.washes == 0
}

test "a cart that waits where only the in lane hears it isn't washed by waiting" {
  var item = sheet_at(:at_laundry)
  for at in 1..10 { expect item.ride(:dock_in, at).is_empty() }
  expect item.stage == :at_laundry
}

test "a few strays don't move an item, and its cart's next read clears the doubt" {
  var item = sheet_at(:stocked(east))
  for at in 1..5 {
    expect item.read_with(4, :chute(3), at).is_empty()
    expect item.read_alone(:closet(east), at).is_empty()
  }

  expect item.stage == :stocked(east)
}

test "a cart that passes a closet and then a chute leaves its strays where they were" {
  var item = new_sheet()
  expect item.read_alone(:closet(east), 1).is_empty() and item.read_alone(:chute(3), 1).is_empty()
}

test "part of a delivery is stocked once the closet has heard it twice" {
  var item = new_sheet()
  expect item.read_with(10, :closet(east), 1).is_empty()
  expect item.read_with(10, :closet(east), 2) == [:moved] and item.stage == :stocked(east)
}

test "the next stop bears out a lone read, which keeps its own time" {
  var item = sheet_at(:at_laundry)
  expect item.read_alone(:dock_in, 30).is_empty()
  expect item.observe(sighting(:closet(east), 31), Company { load_heard: 1 }, cart, min_wash) == [
    Event { at: hour(30), kind: :washed, stage: :received },
    Event { at: hour(31), kind: :moved, stage: :stocked(east) },
  ]
}

test "a wash is counted though the dock missed the item on its way in" {
  var item = sheet_at(:at_laundry)
  expect item.ride(:closet(east), 30).is_empty()
  expect item.ride(:closet(east), 31) == [:washed]
}

test "an item that a stray read sent down the chute returns to its shelf with no wash" {
  var item = sheet_at(:in_use(east))
  expect item.read_alone(:chute(3), 1) == [:moved]
  expect item.read_alone(:closet(east), 8).is_empty()
  expect item.read_alone(:closet(east), 9) == [:moved] and item.washes == 0
}

test "an ordinary trip meets the conditions of the proof about trips" {
  is_written_off = each(false, true)
  alone = [1, 2, 30, 31, 32].map(n => Pass {
    at: hour(n),
    company: Company { load_heard: 1 },
    cart,
    is_written_off,
  })

  trip = Trip {
    lapse: each(Lapse.all),
    noticed: each(Noticed.all),
    floor: 3,
    chute: alone[0],
    out_lane: alone[1],
    in_lane: alone[2],
    new_closet: east,
    first_sweep: alone[3],
    gaps: 2,
    second_sweep: alone[4],
  }

  expect trip_is_one_wash(sheet_at(:stocked(east)), trip, min_wash)
}

type Hours = Int where 0 <= it <= 5
type Together = Int where 1 <= it <= 40

test "however often one place reads an item, only its arrival can be a wash" (
  stage: Stage,
  place: Place,
  reads: List<(Hours, Together)>,
) {
  var item = sheet_at(stage), now = 0
  for (pause, together) in reads {
    now += pause
    _ = item.read_with(together, place, now)
  }

  expect item.washes <= if stage.is_at(place) { 0 } else { 1 }
}
