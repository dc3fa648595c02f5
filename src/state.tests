import ./helpers { Hotel, tag, tags }

test "a cart goes around the loop, and a missed item catches up" {
  var hotel = Hotel(sheets: 10)
  for reader in ["closet-3", "chute-3"] { hotel.pass(Name(reader), tags(0, 10)) }
  hotel.pass("out", tags(1, 10) + ["FFFF"])
  expect hotel.state_of(0) == "soiled:3" and hotel.state_of(1) == "at-laundry"

  hotel.now += 24h
  for _ in 0..3 { hotel.pass("in", tags(0, 10)) }
  hotel.pass("closet-3", tags(0, 10))
  expect hotel.history_of(0)
    == ["added received", "moved stocked:3", "moved soiled:3", "washed received", "moved stocked:3"]
  expect hotel.state.items.all().values().all(item => item.washes == 1)
  expect hotel.state.item("FFFF") fails :unknown_tag
}

test "a stray from a passing cart stays with its cart, even in a busy movement" {
  var hotel = Hotel(sheets: 10)
  hotel.add("towel", tags(10, 20))
  hotel.pass("closet-2", tags(10, 20) + [tag(0)])
  expect hotel.state_of(0) == "received" and hotel.state_of(10) == "stocked:2"

  hotel.pass("closet-3", tags(0, 10))
  expect hotel.history_of(0) == ["added received", "moved stocked:3"]
}

test "an item that its cart left behind isn't moved by a stray" {
  var hotel = Hotel(sheets: 10)
  hotel.pass("closet-3", tags(1, 10))
  hotel.pass(each("closet-2", "chute-2", "out"), [tag(0)])
  expect hotel.state_of(0) == "received"
}

test "soiled linen from many bundles leaves as one cart" {
  var hotel = Hotel()
  for first in [0, 10, 20] {
    hotel.add("sheet", tags(first, first + 10))
    hotel.pass("chute-2", tags(first, first + 10))
  }

  hotel.pass("out", [tag(1)])
  expect hotel.state_of(1) == "soiled:2"
  hotel.pass("out", [tag(0), tag(10), tag(20)])
  expect [0, 10, 20].all(number => hotel.state_of(number) == "soiled:2")

  pairs = [2, 3, 12, 13, 22, 23]
  hotel.pass("out", pairs.map(tag))
  expect pairs.all(number => hotel.state_of(number) == "at-laundry")
}

test "used linen that the chute missed leaves with the soiled cart" {
  var hotel = Hotel(sheets: 10)
  for first in [0, 10, 10, 10] { hotel.pass("closet-3", tags(first, 10)) }
  hotel.pass("chute-3", tags(1, 10))
  hotel.pass("out", tags(0, 10))
  expect hotel.state_of(0) == "at-laundry"
}

test "an item is in use once three sweeps in a row have missed it" {
  var hotel = Hotel(sheets: 10)
  for first in [0, 2, 2] { hotel.pass("closet-3", tags(first, 10)) }
  expect hotel.state_of(0) == "stocked:3"
  hotel.pass("closet-3", tags(1, 10))
  expect hotel.state_of(0) == "in-use:3"
  hotel.pass("closet-3", tags(2, 10))
  expect hotel.state_of(1) == "stocked:3"

  hotel.pass("chute-2", [tag(0)])
  expect hotel.state_of(0) == "soiled:2"
}

test "an empty sweep empties only its own closet" {
  var hotel = Hotel(sheets: 10)
  hotel.install_closet("annex", 3)
  hotel.pass("closet-3", tags(0, 10))
  for _ in 0..3 { hotel.pass("annex", []) }
  expect hotel.state_of(0) == "stocked:3"
  for _ in 0..3 { hotel.pass("closet-3", []) }
  expect hotel.state_of(0) == "in-use:3"
}

test "sweeps work through a pile of old doubts, and still notice what leaves the shelves" {
  set_time_limit(120s)
  var hotel = Hotel(sheets: 10)
  hotel.add("sheet", ["FFFF"])
  hotel.pass("closet-3", [tag(0), "FFFF"])
  in_doubt = hotel.state.item(tag(0))
  for each_tag in tags(0, 50_010) { hotel.state.items.put(each_tag, in_doubt) }

  for expected_doubts in [11, 0] {
    for _ in 0..3 { hotel.pass("closet-3", []) }
    expect hotel.state.item("FFFF").state_label() == "in-use:3"
    expect hotel.state.items.all().values().count(item => item.doubted is not none)
      == expected_doubts
  }
}

test "a chute's read is borne out later, if it came before the closet noticed the item was gone" {
  var hotel = Hotel(sheets: 10)
  hotel.pass("closet-3", tags(0, 10))
  hotel.pass("chute-3", [tag(0)])
  for _ in 0..3 { hotel.pass("closet-3", tags(1, 10)) }
  hotel.pass("out", [tag(0)])
  expect hotel.history_of(0)[2..] == ["moved in-use:3", "moved soiled:3", "moved at-laundry"]
}

test "a written-off item comes back with its history and its washes" {
  var hotel = Hotel(sheets: 10)
  for reader in ["out", "in", "out"] {
    hotel.now += 24h
    hotel.pass(Name(reader), tags(0, 10))
  }

  earlier = hotel.history_of(0)
  expect hotel.state.write_off([tag(0), tag(0)], hotel.now) == 1
  expect hotel.state.add_items("sheet", [tag(0)], hotel.now) == 0
  expect hotel.state_of(0) == "written-off"

  hotel.now += 24h * 400
  hotel.pass("in", [tag(0)])
  expect hotel.history_of(0)
    == earlier + ["written_off at-laundry", "returned at-laundry", "washed received"]
  expect hotel.state.item(tag(0)).washes == 2
}

test "sweeps don't move a written-off item until one hears it" {
  var hotel = Hotel(sheets: 10)
  hotel.pass("closet-3", tags(0, 10))
  _ = hotel.state.write_off([tag(0)], hotel.now)
  for first in [1, 1, 1, 0] { hotel.pass("closet-3", tags(first, 10)) }
  expect hotel.history_of(0)[2..] == ["written_off stocked:3", "returned stocked:3"]
}

test "written-off items that turn up where they were aren't counted in the arriving cart" {
  var hotel = Hotel(sheets: 10)
  hotel.pass("closet-3", tags(0, 10))
  _ = hotel.state.write_off(tags(0, 10), hotel.now)
  hotel.add("sheet", tags(10, 15))
  hotel.pass("closet-3", tags(0, 15))
  hotel.pass("chute-3", tags(10, 15))
  expect hotel.state_of(0) == "stocked:3" and hotel.state_of(10) == "soiled:3"
}

test "there's room for 200 kinds" {
  var hotel = Hotel()
  for number in 0..200 { hotel.add(Name("kind-{number}"), [tag(number)]) }
  expect hotel.state.add_items("another", [tag(200)], hotel.now) fails :full
  hotel.add("kind-0", [tag(200)])
}

test "there's room for 100,000 new tags in all, and the other refusals come first" {
  set_time_limit(120s)
  var hotel = Hotel(sheets: 2)
  for number in 2..100_002 { hotel.state.retag(tag(number % 2), tag(number), hotel.now) }
  expect hotel.state.retag(tag(0), "FFFF", hotel.now) fails :full
  expect hotel.state.retag("EEEE", "FFFF", hotel.now) fails :unknown_tag
  expect hotel.state.retag(tag(0), tag(3), hotel.now) fails :tag_in_use
  hotel.state.retag(tag(0), tag(2), hotel.now)
  expect hotel.state.item(tag(0)).new_tag == tag(100_000)
  hotel.add("sheet", ["FFFF"])
}

test "there's room for 10,000 pars, and then the old ones can still change" {
  var hotel = Hotel()
  for number in 0..10 {
    kind = Name("kind-{number}")
    hotel.add(kind, [tag(number)])
    for floor in 0..1000 { hotel.state.set_par(floor, kind, 1) }
  }

  expect hotel.state.set_par(-1, "kind-0", 1) fails :full
  expect hotel.state.set_par(-1, "robe", 1) fails :unknown_kind
  hotel.state.set_par(-1, "kind-0", none)
  hotel.state.set_par(0, "kind-0", 2)
  expect hotel.state.pars.get((0, "kind-0"))?.par == 2

  hotel.state.set_par(0, "kind-0", none)
  hotel.state.set_par(-1, "kind-0", 1)
  expect hotel.state.pars.size() == 10_000
}

// Returns whether the rules allow this edit, which the server's own code may never make.
fn is_allowed(make_edit: fn(edit State) fails Rejection) -> Bool {
  var before = Hotel(sheets: 2).state
  before.retag(tag(0), "B000", Moment.epoch())
  var after = copy before, tx = saved_state.fake_tx("", Moment.epoch())
  make_edit(edit after)
  saved_state.run_rules(before, after, edit tx)
  tx.broken_rule is none
}

fn record(edit state: State, kind: items.EventKind) {
  state.save(tag(0), state.item(tag(0)), [Event { at: Moment.epoch(), kind, stage: :received }])
}

test "the rules refuse a lost item, a lost event and a wash that wasn't counted" {
  expect is_allowed(state => record(edit state, :moved))
  expect not is_allowed(state => record(edit state, :washed))
  expect not is_allowed(state => state.items.remove(tag(0)))
  expect not is_allowed(state => state.history.remove((tag(0), 1)))
}

test "the rules refuse a tag that's lost, passed on, shared or given to no item" {
  expect is_allowed(state => state.retag(tag(1), "B001", Moment.epoch()))
  expect not is_allowed(state => state.new_tags.remove("B000"))
  expect not is_allowed(state => state.new_tags.put("B000", NewTag { first_tag: tag(1) }))
  expect not is_allowed(state => state.new_tags.put(tag(0), NewTag { first_tag: tag(1) }))
  expect not is_allowed(state => state.save("B000", state.item(tag(1)), []))
  expect not is_allowed(state => state.new_tags.put("B001", NewTag { first_tag: "FFFF" }))
}
