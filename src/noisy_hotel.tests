// Runs a hotel for some weeks with bad readers, and compares the records with what really happened.
import random
import ./helpers { Hotel, tag, tags }
import ./losses { Deadlines }
import ./names { Name }
import ./stock

const sheet_count = 200
const days = 20
const used_per_floor = 20  // each day
const miss_percent = 10    // of the tags that go through a reader
const stray_percent = 4    // of the tags that go by one
const loss_percent = 1     // of each day's linen, in the rooms and again at the laundry

data Floor { number: Int, shelf: List<Int> = [], rooms: List<Int> = [] }

// Sheets go by their numbers here. All but `hotel` is the truth, which the server never sees.
type World {
  hotel: Hotel,
  rng: random.Rng,
  floors: List<Floor> = [Floor { number: 2 }, Floor { number: 3 }],
  laundry: List<Int> = [],
  washes: List<Int> = List.filled(sheet_count, 0),
  lost_in_rooms: List<Int> = [],
  lost_at_laundry: List<Int> = [],
}

fn World.sample(edit self, sheets: [Int], percent: Int) -> List<Int> {
  sheets.filter(_ => @rng.below(100) < percent)
}

fn World.pass(edit self, reader: Str, through: [Int], nearby: [Int] = []) {
  heard = @sample(through, 100 - miss_percent) + @sample(nearby, stray_percent)
  @hotel.pass(Name(reader), heard.map(tag))
}

fn World.sweep(edit self, floor: Int, nearby: [Int] = []) {
  @pass("closet-{@floors[floor].number}", @floors[floor].shelf, nearby)
}

fn World.sweep_for_a_while(edit self) {
  for _ in 0..4 {
    for floor in 0..2 { @sweep(floor) }
  }
}

// The cart for the upper floor goes by the lower one's closet and chute.
fn World.deliver(edit self, take clean: List<Int>) {
  @rng.shuffle(edit clean)
  upper = clean.split_off(clean.size / 2)
  @floors[0].shelf.append(clean)
  @sweep(0, nearby: upper)
  @pass("chute-2", [], nearby: upper)
  @floors[1].shelf.append(upper)
  @sweep_for_a_while()
}

// Yesterday's sheets go down the chute in pairs, and are returned.
fn World.change_beds(edit self, floor: Int) -> List<Int> {
  stripped = replace(edit @floors[floor].rooms, [])
  lost = @sample(stripped, loss_percent)
  @lost_in_rooms.extend(lost)
  soiled = stripped.filter(sheet => not lost.has(sheet))
  for bundle in soiled.chunks(2) { @pass("chute-{@floors[floor].number}", bundle) }

  edit place = @floors[floor]
  @rng.shuffle(edit place.shelf)
  place.rooms = place.shelf.split_off(max(place.shelf.size - used_per_floor, 0))
  soiled
}

// Each of the dock's lanes catches strays from the other.
fn World.meet_truck(edit self, take soiled: List<Int>) {
  @pass("in", [], nearby: soiled)
  @pass("out", soiled)
  @pass("in", [], nearby: soiled)

  sent = replace(edit @laundry, soiled)
  lost = @sample(sent, loss_percent)
  @lost_at_laundry.extend(lost)
  clean = sent.filter(sheet => not lost.has(sheet))
  for sheet in clean { @washes[sheet] += 1 }
  @pass("out", [], nearby: clean)
  for _ in 0..2 { @pass("in", clean) }
  @pass("out", [], nearby: clean)
  @deliver(clean)
}

fn World.live_a_day(edit self) {
  @hotel.now += 19h
  soiled = @change_beds(0) + @change_beds(1)
  @sweep_for_a_while()
  @hotel.now += 4h
  @sweep(0, nearby: soiled)
  @meet_truck(soiled)
}

fn World.open(seed: Int) -> World {
  var world = World { hotel: Hotel(sheets: sheet_count), rng: random.new(seed) }
  world.deliver(List.filled_by(sheet_count, number => number))
  world
}

test "no wash is made up, few are missed, and stock is within three sheets of the truth" {
  var world = World.open(each(0..12))
  for _ in 0..days {
    world.live_a_day()
    rows = stock.by_floor(world.hotel.state, world.hotel.now, 1h)
    for floor in world.floors {
      expect (rows[(floor.number, "sheet")].clean - floor.shelf.size).abs() <= 3
    }
  }

  counted = tags(0, sheet_count).map(sheet => Int(world.hotel.state.item(sheet).washes))
  for sheet, washes in counted { expect washes <= world.washes[sheet] }
  expect 100 * counted.sum() >= 98 * world.washes.sum()
}

test "the overdue sheets are the lost ones, and each is put where it was last read" {
  var world = World.open(each(0..12))
  for _ in 0..days { world.live_a_day() }
  lost_long_ago = world.lost_in_rooms + world.lost_at_laundry
  for _ in 0..5 { world.live_a_day() }

  deadlines = Deadlines { in_use: 96h, at_laundry: 96h, elsewhere: 96h }
  overdue = losses.overdue(world.hotel.state, world.hotel.now, deadlines, none, sheet_count)
  reported = Set.of(overdue.map(row => row.0))
  expect lost_long_ago.all(sheet => reported.has(tag(sheet)))
  expect Set.of((world.lost_in_rooms + world.lost_at_laundry).map(tag)).has_all(reported)

  for sheet in world.lost_in_rooms { expect world.hotel.state_of(sheet).starts_with("in-use") }

  // If the dock missed a sheet on its way out, nothing shows that it left the hotel.
  for sheet in world.lost_at_laundry {
    last_place = world.hotel.state.item(tag(sheet)).trail[0].place
    if last_place is :dock_out { expect world.hotel.state_of(sheet) == "at-laundry" }
  }
}
