import ./places { Closet }

const min_wash = 2h
const east = Closet { floor: 3, name: "east" }

fn hour(n: Int) -> Moment { Moment.epoch() + 1h * n }

fn new_sheet() -> Item { Item("sheet", hour(0)) }

// The item is read along with all of its cart.
fn Item.ride(edit self, place: Place, at: Int) -> List<EventKind> {
  @observe(Sighting { place, at: hour(at) }, min_wash).map(event => event.kind)
}

test "each trip around the loop is one wash" {
  var item = new_sheet()
  for trip in 0..3 {
    start = 100 * trip
    expect item.ride(:closet(east), start + 1) == [:moved] and item.stage == :stocked(east)
    expect item.ride(:chute(3), start + 30) == [:moved] and item.stage == :soiled(3)
    expect item.ride(:dock_out, start + 40) == [:moved] and item.stage == :at_laundry
    expect item.ride(:dock_in, start + 70) == [:washed] and item.stage == :received
    expect item.ride(:dock_in, start + 80).is_empty()
    expect item.washes == trip + 1
  }
}

test "a wash is counted though the dock missed the item on its way out" {
  var item = new_sheet()
  _ = item.ride(:chute(3), 1)
  expect item.ride(:dock_in, 30) == [:washed]
}

test "linen that falls past another floor's reader keeps its own floor" {
  var item = new_sheet()
  _ = item.ride(:chute(3), 1)
  expect item.ride(:chute(2), 1).is_empty() and item.stage == :soiled(3)
}

test "a cart that waits on the dock isn't washed by waiting" {
  var item = new_sheet()
  for at in 1..10 { _ = item.ride(:dock_out, at) }
  _ = item.ride(:dock_in, 10)
  expect item.washes == 0
}
