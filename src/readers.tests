fn second(n: Int) -> Moment { Moment.epoch() + 1000h + 1s * n }

fn dock() -> Readers {
  var readers = Readers()
  readers.install("out", :dock_out) catch _ { panic("there's room") }
  readers.install("in", :dock_in) catch _ { panic("there's room") }
  readers
}

fn Readers.hear_at(edit self, reader: Name, at: Int, tags: List<Tag>) {
  expect @hear(Burst { reader, stamp: second(at), tags }, second(at)) is none
}

// No movements overlap here, so each that has ended counts in one turn.
fn Readers.only_turn(edit self) -> backlog.Turn {
  oldest = @backlog.oldest() else panic("no movement has ended")
  turn = @backlog.take_turn(oldest, []) else panic("an open movement is in its way")
  expect turn.is_last and @backlog.oldest() is none
  turn
}

test "bursts are one movement until the reader is quiet for ten seconds" {
  var readers = dock()
  readers.hear_at("out", 0, ["A002", "A001"])
  readers.hear_at("out", 9, ["A002", "A003"])
  expect not readers.end_next_movement(second(18))
  expect readers.end_next_movement(second(19))
  turn = readers.only_turn()
  expect turn.place is :dock_out and turn.ended == second(9)
  expect turn.unsettled == ["A001", "A002", "A003"]
  expect turn.unsettled.map(tag => turn.reads_to_apply[tag].at) == [second(0), second(9), second(9)]
  expect not readers.end_next_movement(second(19))
}

test "each reader has its own movements, and they come out in order of time" {
  var readers = dock()
  readers.hear_at("out", 0, ["A001"])
  readers.hear_at("in", 1, ["A002"])
  expect readers.end_next_movement(second(60))
  expect readers.only_turn().unsettled == ["A001"]
  expect readers.end_next_movement(second(60))
  expect readers.only_turn().unsettled == ["A002"]
}

test "a reader that's never quiet ends a movement after two minutes" {
  var readers = dock()
  for at in 0..120 by 5 { readers.hear_at("out", at, ["A001"]) }
  expect not readers.end_next_movement(second(119))
  expect readers.end_next_movement(second(120))
  expect readers.only_turn().unsettled == ["A001"]
}

test "a movement ends at once when it has 10,000 tags" {
  var readers = dock()
  readers.hear_at("out", 0, List.filled_by(9_999, i => Tag(i.zero_pad(4))))
  expect not readers.end_next_movement(second(0))
  readers.hear_at("out", 0, ["A001"])
  extra = Burst { reader: "out", stamp: second(0), tags: ["A002"] }
  expect readers.hear(extra, second(0)) == :movement_full
  expect readers.end_next_movement(second(0))
  expect readers.only_turn().unsettled.size == 10_000
}

test "bursts may come out of order, but not again once their movement has ended" {
  var readers = dock()
  readers.hear_at("out", 1, ["A001"])
  early = Burst { reader: "out", stamp: second(0), tags: ["A002"] }
  expect readers.hear(early, second(2)) is none
  expect readers.end_next_movement(second(20))
  expect readers.only_turn().unsettled == ["A001", "A002"]

  readers.install("out", :dock_out)
  expect readers.hear(Burst { ..early, stamp: second(each(0, 1)) }, second(30)) == :repeat
  expect readers.hear(early, second(301)) == :wrong_clock
  expect readers.hear(Burst { ..early, stamp: second(331) }, second(30)) == :wrong_clock
}

test "a reader carries on after the clocks are set back" {
  var readers = dock()
  readers.hear_at("out", 90_000, ["A001"])
  expect readers.end_next_movement(second(0))
  expect readers.only_turn().unsettled == ["A001"]
  readers.hear_at("out", 0, ["A002"])
}

test "a reader that's moved or retired forgets its open movement" {
  var readers = dock()
  readers.hear_at("out", 0, ["A001"])
  readers.install("out", :chute(2))
  readers.hear_at("out", 1, ["A002"])
  expect readers.end_next_movement(second(60))
  expect readers.only_turn().unsettled == ["A002"]

  readers.retire("out")
  burst = Burst { reader: "out", stamp: second(61), tags: [] }
  expect readers.hear(burst, second(61)) == :unknown_reader
}
