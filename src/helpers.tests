// What several modules' tests share, mainly a small hotel that needs no server.
import codec
import sha256
import ./names { Name, Tag }
import ./places { Closet, Floor }
import ./readers { Burst }
import ./rejection { Rejection }
import ./state { State }

pub const reader_key = "sixteen-byte-key"

pub fn signed(body: Str) -> Text {
  "{codec.hex(sha256.hmac(reader_key, body).to_send())} {body}"
}

// ## Tags

pub fn tag(number: Int) -> Tag { Tag(number.zero_pad(4)) }

// The tags from `first` up to, but not including, `end`.
pub fn tags(first: Int, end: Int) -> List<Tag> { List.filled_by(end - first, i => tag(first + i)) }

// Reads numbers as a person would list them, so "0 2-4" is 0, 2, 3 and 4.
pub fn numbers_in(list: Str) -> List<Int> {
  list.words().list().flat_map(word => {
    ends = word.split('-').map(number => Int(u8(number.to_int() else panic("not a number"))))
    List.filled_by(ends[ends.size - 1] - ends[0] + 1, i => ends[0] + i)
  })
}

// ## The hotel

// `pace` is the time from one movement to the next.
pub data Hotel { state: State, now: Moment, pace: Duration, min_wash: Duration, bursts: Int = 0 }

// Its readers are the lanes `in` and `out`, and `closet-1`, `chute-1` and so on for each floor. The
// sheets are one delivery, numbered from 0, and the towels are the next.
pub fn Hotel.new(
  sheets: Int = 0,
  towels: Int = 0,
  floors: Floor = 3,
  pace: Duration = 1m,
  min_wash: Duration = 2h,
) -> Hotel fails Rejection {
  var hotel = Hotel { state: State(), now: Moment.epoch() + 24h, pace, min_wash }
  hotel.state.readers.install("in", :dock_in)
  hotel.state.readers.install("out", :dock_out)
  for floor in 1..=floors {
    hotel.install_closet(Name("closet-{floor}"), floor)
    hotel.state.readers.install(Name("chute-{floor}"), :chute(floor))
  }

  if sheets > 0 { hotel.add("sheet", tags(0, sheets)) }
  if towels > 0 { hotel.add("towel", tags(sheets, sheets + towels)) }
  hotel
}

pub fn Hotel.install_closet(edit self, name: Name, floor: Floor) {
  @state.readers.install(name, :closet(Closet { floor, name }))
}

pub fn Hotel.add(edit self, kind: Name, new_tags: [Tag]) {
  expect @state.add_items(kind, new_tags, @now) == new_tags.size
}

// The tags pass a reader, which sends one burst. Its movement then ends, and is settled.
pub fn Hotel.pass(edit self, reader: Name, heard: [Tag]) {
  expect @state.hear(Burst { reader, stamp: @now, tags: heard }, @now) is none
  @now += @pace
  expect @state.settle_next(@now, @min_wash)
}

// No time passes, so the reader's movement stays open.
pub fn Hotel.send_burst(edit self, reader: Name, heard: [Tag]) {
  @bursts += 1
  expect @state.hear(Burst { reader, stamp: @now + 1ms * @bursts, tags: heard }, @now) is none
}

pub fn Hotel.wait(edit self, time: Duration) {
  @now += time
  while @state.readers.has_work(@now) and @state.settle_next(@now, @min_wash) {}
}

pub fn Hotel.state_of(self, number: Int) -> Text { @state.item(tag(number)).state_label() }

pub fn Hotel.history_of(self, number: Int) -> List<Text> {
  @state.events(tag(number), 0, 1000).map(((_, event)) => "{event.kind.name} {event.stage.label()}")
}

// ## Stories
// A story is steps with semicolons between them. Items go by their numbers, or are `all`.
//
//     out 0 10-19    Those items pass that reader.
//     writeoff 0-2   A supervisor writes those items off.
//     wait           Enough time goes by for a wash.
//     used           closet-1 stocks every item, and then misses them until they're in use.

// A new hotel with a quick laundry, once the story has happened there.
pub fn hotel_after(story: Str, sheets: Int = 20, towels: Int = 0) -> Hotel {
  var hotel = Hotel(sheets, towels, pace: 12s, min_wash: 30s)
  hotel.play(story)
  hotel
}

pub fn Hotel.play(edit self, story: Str) {
  for step in story.replace("used", "closet-1 all; closet-1; closet-1; closet-1").split(';') {
    (verb, list) = step.trim().cut(' ')
    listed = @tags_in(list else "")
    match verb {
      "wait" => @now += @min_wash
      "writeoff" => _ = @state.write_off(listed, @now)
      else => @pass(Name(verb), listed)
    }
  }
}

// Each different status among these items, so just one if they're all alike.
pub fn Hotel.status(self, list: Str) -> Text {
  items = @tags_in(list).map(listed => @state.item(listed))
  Set.of(items.map(item => "{item.state_label()} washes={item.washes}")).keys().join(", ")
}

fn Hotel.tags_in(self, list: Str) -> List<Tag> {
  if list == "all" { @state.items.all().keys() } else { numbers_in(list).map(tag) }
}
