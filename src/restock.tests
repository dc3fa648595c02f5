import ./helpers { Hotel, tags }
import ./reports { Patience }
import ./state { Par }

const usual = Patience {
  stale_stock: 1h,
  deadlines: Deadlines { in_use: 168h, at_laundry: 120h, elsewhere: 48h },
}

fn Hotel.deliver(edit self, count: Int, kind: Name = "sheet") -> List<Tag> {
  delivery = tags(@state.items.size(), @state.items.size() + count)
  @add(kind, delivery)
  delivery
}

// The floor gets a closet, which hears a whole delivery of sheets. Returns their tags.
fn Hotel.stock_floor(edit self, floor: Floor, count: Int, par: Par?) -> List<Tag> {
  (closet, sheets) = (Name("closet-{floor}"), @deliver(count))
  @install_closet(closet, floor)
  @pass(closet, sheets)
  @state.set_par(floor, "sheet", par)
  sheets
}

fn Hotel.list(self, patience: Patience = usual, only: Name? = none) -> List<Text> {
  reports.run(@state, :restock(only), @now, patience)
}

test "the dock is drawn on first, and the list only changes once the linen is read" {
  var hotel = Hotel(floors: 0, pace: 10s)
  shelved = hotel.stock_floor(1, 4, 10)
  _ = hotel.stock_floor(2, 15, 10)
  dock = hotel.deliver(8)
  expected: List<Text> = ["sheet move 6 from=dock to=1", "sheet total short=0 dock-left=2 due=0"]
  expect hotel.list() == expected

  hotel.state.readers.install("chute", :chute(1))
  hotel.pass("chute", dock[..1])
  expect hotel.list() == expected
  hotel.pass("closet-1", shelved + each(dock[..6], dock[2..]))
  expect hotel.list() == expected[1..]
}

test "a floor then draws on the nearest spare, and each kind has its own list" {
  var hotel = Hotel(floors: 0, pace: 10s)
  _ = hotel.deliver(3, "towel")
  hotel.state.set_par(1, "towel", 5)
  for (floor, count, par) in [(-1, 5, 0), (1, 12, 10), (2, 1, 10), (3, 13, 10)] {
    _ = hotel.stock_floor(floor, count, par)
  }

  _ = hotel.stock_floor(4, 20, none)
  _ = hotel.deliver(2)
  _ = hotel.deliver(1, "robe")
  expect hotel.list() == [
    "sheet move 2 from=dock to=2",
    "sheet move 2 from=1 to=2",
    "sheet move 3 from=3 to=2",
    "sheet move 2 from=-1 to=2",
    "sheet total short=0 dock-left=0 due=0",
    "towel move 3 from=dock to=1",
    "towel short 2 floor=1",
    "towel total short=2 dock-left=0 due=0",
  ]
  expect hotel.list(only: "towel") == hotel.list()[5..]
  expect hotel.list(only: "robe").is_empty()
}

test "when there's too little, it goes to the floors with the least of their pars" {
  var hotel = Hotel(floors: 0, pace: 10s)
  for (floor, count, par) in [(1, 2, 10), (2, 10, 40), (3, 9, 10), (4, 14, 10)] {
    _ = hotel.stock_floor(floor, count, par)
  }

  _ = hotel.deliver(5)
  expect hotel.list() == [
    "sheet move 3 from=dock to=1",
    "sheet move 2 from=dock to=2",
    "sheet move 4 from=4 to=2",
    "sheet short 5 floor=1",
    "sheet short 24 floor=2",
    "sheet short 1 floor=3",
    "sheet total short=30 dock-left=0 due=0",
  ]
}

test "a blind floor neither gives nor gets, and unconfirmed linen doesn't count" {
  patience = Patience { ..usual, stale_stock: 60s }
  var hotel = Hotel(floors: 0, pace: 10s)
  shelved = hotel.stock_floor(1, 4, 10)
  _ = hotel.stock_floor(2, 20, 10)
  _ = hotel.stock_floor(3, 0, 10)
  hotel.install_closet(each("annex", "west"), 3)
  hotel.state.set_par(4, "sheet", 10)
  hotel.state.readers.install("chute", :chute(4))
  hotel.pass("chute", [])
  expect hotel.list(patience) == [
    "sheet move 6 from=2 to=1",
    "sheet check floor=3",
    "sheet check floor=4",
    "sheet total short=0 dock-left=0 due=0",
  ]

  hotel.pace = 20s
  for _ in 0..2 { hotel.pass("closet-1", shelved) }
  expect hotel.list(patience) == [
    "sheet short 6 floor=1",
    "sheet check floor=2",
    "sheet check floor=3",
    "sheet check floor=4",
    "sheet total short=6 dock-left=0 due=0",
  ]

  hotel.pass("closet-2", [])
  expect hotel.list(patience) == [
    "sheet short 6 floor=1",
    "sheet short 10 floor=2",
    "sheet check floor=3",
    "sheet check floor=4",
    "sheet total short=16 dock-left=0 due=0",
  ]
}

test "a floor is blind just when its reader was heard too far from now, either way" {
  var hotel = Hotel(floors: 0, pace: 10s)
  heard_at = hotel.now
  _ = hotel.stock_floor(1, 4, 10)
  for distance in [1h, -1h] {
    hotel.now = heard_at + distance
    expect hotel.list()[0] == "sheet short 6 floor=1"
  }

  for distance in [1h + 1ms, -1h - 1ms] {
    hotel.now = heard_at + distance
    expect hotel.list() == ["sheet check floor=1", "sheet total short=0 dock-left=0 due=0"]
  }
}

test "moving a floor's only closet reader leaves both floors blind" {
  var hotel = Hotel(floors: 0, pace: 10s)
  _ = hotel.stock_floor(1, 20, 10)
  _ = hotel.stock_floor(2, 4, 10)
  hotel.install_closet("closet-1", 2)
  expect hotel.list()[..2] == ["sheet check floor=1", "sheet check floor=2"]
  hotel.pass("closet-1", [])
  expect hotel.list()[..2] == ["sheet short 6 floor=2", "sheet check floor=1"]
}

test "linen that's in use or soiled is neither on a floor nor due" {
  var hotel = Hotel(floors: 0, pace: 10s)
  sheets = hotel.stock_floor(1, 10, 10)
  for _ in 0..3 { hotel.pass("closet-1", sheets[4..]) }
  hotel.state.readers.install("chute", :chute(1))
  hotel.pass("chute", sheets[..2])
  expect hotel.list() == ["sheet short 4 floor=1", "sheet total short=4 dock-left=0 due=0"]
}

test "overdue and written-off linen is neither on the dock nor due" {
  patience = Patience { ..usual, deadlines: Deadlines { ..usual.deadlines, elsewhere: 60s } }
  var hotel = Hotel(floors: 0, pace: 10s)
  _ = hotel.stock_floor(1, 0, 10)
  _ = hotel.deliver(5)
  hotel.now += 70s
  sent_out = hotel.deliver(5)
  hotel.pass("out", sent_out)
  newest = hotel.deliver(4)
  expect hotel.state.write_off([sent_out[0], newest[0]], hotel.now) == 2
  expect hotel.list(patience) == [
    "sheet move 3 from=dock to=1",
    "sheet short 7 floor=1",
    "sheet total short=7 dock-left=0 due=4",
  ]

  for (pause, due) in [(119h, 4), (1h, 0)] {
    hotel.now += pause
    expect hotel.list(patience).last() == "sheet total short=0 dock-left=0 due={due}"
  }
}
