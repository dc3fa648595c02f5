// What several modules' tests share, mainly a small hotel that needs no server.
import codec
import sha256
import ./names { Name, Tag }
import ./places { Closet }
import ./readers { Burst }
import ./rejection { Rejection }
import ./state { State }

pub const reader_key = "sixteen-byte-key"

pub fn signed(body: Str) -> Text {
  "{codec.hex(sha256.hmac(reader_key, body).to_send())} {body}"
}

// `pace` is the time from one movement to the next.
pub data Hotel {
  state: State,
  now: Moment,
  pace: Duration = 1m,
  min_wash: Duration = 2h,
  bursts: Int = 0,
}

// It has a reader on each of the dock's lanes, and a closet and a chute on floors 2 and 3.
pub fn Hotel.new() -> Hotel fails Rejection {
  var state = State()
  state.readers.install("dock-in", :dock_in)
  state.readers.install("dock-out", :dock_out)
  for floor in 2..=3 {
    name = Name("closet-{floor}")
    state.readers.install(name, :closet(Closet { floor, name }))
    state.readers.install(Name("chute-{floor}"), :chute(floor))
  }

  Hotel { state, now: Moment.epoch() + 24h }
}

pub fn tag(number: Int) -> Tag { Tag(number.zero_pad(4)) }

// The tags from `first` up to, but not including, `end`.
pub fn tags(first: Int, end: Int) -> List<Tag> { List.filled_by(end - first, i => tag(first + i)) }

pub fn Hotel.add(edit self, kind: Name, new_tags: [Tag]) {
  expect @state.add_items(kind, new_tags, @now) == new_tags.size
}

// The tags pass a reader, which sends one burst. Its movement then ends, and is settled.
pub fn Hotel.pass(edit self, reader: Name, heard: [Tag]) {
  expect @state.hear(Burst { reader, stamp: @now, tags: heard }, @now) is none
  @now += @pace
  expect @state.settle_next(@now, @min_wash)
}

// No time passes, so the reader's movement stays open.
pub fn Hotel.send_burst(edit self, reader: Name, heard: [Tag]) {
  @bursts += 1
  expect @state.hear(Burst { reader, stamp: @now + 1ms * @bursts, tags: heard }, @now) is none
}

pub fn Hotel.wait(edit self, time: Duration) {
  @now += time
  while @state.readers.has_work(@now) and @state.settle_next(@now, @min_wash) {}
}

pub fn Hotel.state_of(self, number: Int) -> Text { @state.item(tag(number)).state_label() }

pub fn Hotel.story_of(self, number: Int) -> List<Text> {
  @state.events(tag(number), 0, 1000).map(((_, event)) => "{event.kind.name} {event.stage.label()}")
}
