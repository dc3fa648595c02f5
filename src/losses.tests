import ./helpers { Hotel, tag, tags }

const deadlines = Deadlines { in_use: 30h, at_laundry: 20h, elsewhere: 10h }

// Sheets 0 to 2 are in rooms, 3 to 7 are at the laundry, and a towel was never shelved.
fn scattered_hotel() -> Hotel {
  var hotel = Hotel(sheets: 8, towels: 1)
  hotel.pass("closet-3", tags(0, 8))
  for _ in 0..3 { hotel.pass("closet-3", []) }
  for reader in ["chute-3", "out"] { hotel.pass(Name(reader), tags(3, 8)) }
  hotel
}

fn overdue_tags(hotel: Hotel, after: Tag? = none, limit: Size = 100) -> List<Tag> {
  overdue(hotel.state, hotel.now, deadlines, after, limit).map(row => row.0)
}

test "each stage has its own deadline" {
  var hotel = scattered_hotel()
  for expected in [tags(0, 0), tags(8, 9), tags(3, 9), tags(0, 9)] {
    expect overdue_tags(hotel) == expected
    hotel.now += 10h
  }

  expect overdue_tags(hotel, after: tag(2), limit: 2) == tags(3, 5)
}

test "a stray read doesn't hide an overdue item, but shows where it was heard" {
  var hotel = scattered_hotel()
  hotel.now += 21h
  for reader in ["chute-2", "closet-2"] { hotel.pass(Name(reader), [tag(3)]) }
  expect overdue_tags(hotel).has(tag(3))
  expect hotel.state.item(tag(3)).last_places().map(seen => seen.place.label())
    == ["closet:2:closet-2", "chute:2", "dock-out", "chute:3"]

  for reader in ["chute-3", "closet-3"] { hotel.pass(Name(reader), [tag(3)]) }
  expect hotel.state.item(tag(3)).last_places().map(seen => seen.place.label())
    == ["closet:3:closet-3", "chute:3", "closet:2:closet-2", "chute:2"]
}

test "losses are put where the items were last confirmed, until they come back" {
  var hotel = scattered_hotel()
  hotel.now += 31h
  _ = hotel.state.write_off(tags(3, 5), hotel.now)
  expect not overdue_tags(hotel).has(tag(3))
  expect by_stage(hotel.state, hotel.now, deadlines) == [
    Loss { stage: "at-laundry", kind: "sheet", overdue: 3, written_off: 2 },
    Loss { stage: "in-use:3", kind: "sheet", overdue: 3 },
    Loss { stage: "received", kind: "towel", overdue: 1 },
  ]

  hotel.pass("in", tags(3, 8))
  expect by_stage(hotel.state, hotel.now, deadlines).map(loss => loss.stage)
    == ["in-use:3", "received"]
}

test "a read from when the clock was far ahead doesn't hide a lost item" {
  var hotel = scattered_hotel()
  hotel.now += 24h * 365
  hotel.pass("out", tags(3, 8))
  hotel.now -= 24h * 360
  expect overdue_tags(hotel) == tags(0, 9)
}
