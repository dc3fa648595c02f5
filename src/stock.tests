import ./helpers { Hotel, tag, tags }

fn stock_of(hotel: Hotel, floor: Floor, kind: Name) -> Stock {
  by_floor(hotel.state, hotel.now, 1h)[(floor, kind)]
}

// Floor 3 was given ten sheets, and four of them have been taken.
fn stocked_hotel() -> Hotel {
  var hotel = Hotel(sheets: 10, towels: 5)
  for first in [0, 4, 4, 4] { hotel.pass("closet-3", tags(first, 10)) }
  hotel
}

test "clean stock leaves out what's been taken, soiled or written off" {
  var hotel = stocked_hotel()
  hotel.pass("chute-3", [tag(0)])
  _ = hotel.state.write_off([tag(9)], hotel.now)
  expect stock_of(hotel, 3, "sheet") == Stock { clean: 5, in_use: 3 }
  expect stock_of(hotel, 3, "towel") == Stock {} and stock_of(hotel, 2, "sheet") == Stock {}
  expect census(hotel.state)
    == Census { received: 5, stocked: 5, in_use: 3, soiled: 1, written_off: 1 }
}

test "a closet whose reader has gone silent has no clean stock until it's heard again" {
  var hotel = stocked_hotel()
  hotel.now += 59m
  expect stock_of(hotel, 3, "sheet") == Stock { clean: 6, in_use: 4 }
  hotel.now += 1s
  expect stock_of(hotel, 3, "sheet") == Stock { unconfirmed: 6, in_use: 4 }
  hotel.pass("closet-3", tags(5, 10))
  expect stock_of(hotel, 3, "sheet") == Stock { clean: 5, unconfirmed: 1, in_use: 4 }
}

test "a read from when the clock was far ahead doesn't keep a silent closet's stock clean" {
  var hotel = stocked_hotel()
  hotel.now -= 2m
  expect stock_of(hotel, 3, "sheet") == Stock { clean: 6, in_use: 4 }
  hotel.now -= 24h
  expect stock_of(hotel, 3, "sheet") == Stock { unconfirmed: 6, in_use: 4 }
  hotel.pass("closet-3", tags(5, 10))
  expect stock_of(hotel, 3, "sheet") == Stock { clean: 5, unconfirmed: 1, in_use: 4 }
}
