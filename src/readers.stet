// The hotel's readers, and the grouping of their bursts into movements. A movement is what one
// reader hears between two silences: a cart, a bundle in a chute, or a sweep of a closet's shelves.
part older_records/readers

import server/store
import ./backlog { are_distinct, Backlog, BurstNumber, Movement, MovementId, Read }
import ./names { Name, Tag }
import ./places { Place }
import ./rejection { Rejection }

const max_readers = 2_000

// A movement ends after this much silence, or when it has grown too long or too large.
const quiet_gap = 10s
const max_movement_time = 2m
const max_movement_tags = 10_000

// How far a reader's clock may be from ours.
const max_clock_skew = 5m

// One datagram. `stamp` is by the reader's clock, and only serves to spot a copy.
pub data Burst { reader: Name, stamp: Moment, tags: List<Tag> }

pub type BurstRefusal = unknown_reader | wrong_clock | repeat | movement_full

// The two defaults are only for older records.
data OpenMovement {
  began: Moment,
  latest: Moment,
  newest_stamp: Moment,
  id: MovementId = 0,
  last_burst: BurstNumber = 0,
}

pub type Reader {
  pub readonly place: Place,
  pub readonly last_heard: Moment? = none,
  open: OpenMovement? = none,
  closed_stamp: Moment = Moment.epoch(),  // the newest stamp in its last movement
}

pub Reader is store.Row, Equal

// Marks an item that a reader's open movement has heard. The reads themselves are in the backlog.
data Heard {}

// If its name is installed again, copies of a retired reader's bursts still have to be known.
data Retired { newest_stamp: Moment }

fn Reader.newest_stamp(self) -> Moment { @open?.newest_stamp else @closed_stamp }

pub type Readers {
  pub readonly by_name: store.Table<Name, Reader> = store.Table(max_rows: max_readers),
  open_tags: store.Table<(Name, Tag), Heard> = store.Table(),
  retired: store.Table<Name, Retired> = store.Table(),
  pub backlog: Backlog = Backlog(),
}

pub Readers is store.Tables { open_tags as "open_reads" }

pub fn Readers.new() -> Readers { Readers {} }

// Adds a reader, or says that it has been moved.
pub fn Readers.install(edit self, name: Name, place: Place) {
  claim every burst: Burst {
    if (old self).knows(burst) { @knows(burst) }
  }

  if @by_name.get(name) is some(reader) {
    if reader.place == place { return }
    @retire(name)
  }

  if @by_name.size() >= max_readers { fail Rejection.full }
  closed_stamp = @retired.get(name)?.newest_stamp else Moment.epoch()
  @retired.remove(name)
  @by_name.insert(name, Reader { place, closed_stamp })
}

pub fn Readers.retire(edit self, name: Name) {
  claim every burst: Burst {
    if (old self).knows(burst) { @knows(burst) }
  }

  reader = @by_name.get(name) else fail Rejection.unknown_reader
  @retired.put(name, Retired { newest_stamp: reader.newest_stamp() })
  @by_name.remove(name)
  tags = @take_open_tags(name)
  if reader.open is some(open) { @backlog.abandon(open.id, tags) }
}

// Once its movement has ended, a copy of a burst would pass for a second read.
fn Reader.refusal(self, stamp: Moment, now: Moment) -> BurstRefusal? {
  if not (now - max_clock_skew <= stamp <= now + max_clock_skew) { return :wrong_clock }

  // If both clocks were once far ahead, that mustn't silence the reader until they catch up.
  if stamp <= @closed_stamp <= now + max_clock_skew { :repeat } else { none }
}

// Adds a burst to its reader's open movement, or returns why it didn't.
pub fn Readers.hear(edit self, burst: Burst, now: Moment) -> BurstRefusal? {
  // **Stamps.** A burst has to be from an installed reader, and stamped within five minutes of now.
  // If it's also that reader's newest, and its movement has room, it's always accepted.
  spec is_valid = (old @by_name).row(burst.reader) is not none and -5m <= burst.stamp - now <= 5m
  claim if result is none { is_valid } else { identical(self, old self) }
  claim if is_valid
      and (old self).is_newest(burst)
      and (old @open_tags).count_under(burst.reader) < 10_000 {
    result is none
  }

  // It adds its own tags to its own reader's movement, and nothing else.
  claim every key: (Name, Tag) {
    is_added = result is none and key.0 == burst.reader and burst.tags.has(key.1)
    @is_in_open_movement(key) == ((old self).is_in_open_movement(key) or is_added)
  }

  // **Copies.** Once it's accepted it's known, no method forgets it, and what's known is refused.
  // But setting the clock back to over five minutes before a reader's stamps starts them afresh.
  claim if result is none { @knows(burst) }
  spec is_set_back = (old @by_name).row(burst.reader) is some(was) and was.closed_stamp - now > 5m
  claim if (old self).knows(burst) and not is_set_back { result is not none }
  claim every other: Burst {
    if (old self).knows(other) and not (is_set_back and other.reader == burst.reader) {
      @knows(other)
    }
  }

  var reader = @by_name.get(burst.reader) else return :unknown_reader
  if reader.refusal(burst.stamp, now) is some(refusal) { return refusal }

  // A copy mustn't keep its movement open either, or anyone could make the read seem later.
  is_stale = reader.open is some(ongoing) and burst.stamp <= ongoing.newest_stamp
  if is_stale and burst.tags.all(tag => @open_tags.has((burst.reader, tag))) { return :repeat }

  // A movement is settled in one change, which has to stay small enough to save.
  if @open_tags.count_under(burst.reader) >= max_movement_tags { return :movement_full }

  number = @backlog.begin_burst()
  open = reader.open
    else OpenMovement { id: number, began: now, latest: now, newest_stamp: burst.stamp }
  reader.open = OpenMovement {
    ..open,
    latest: now,
    last_burst: number,
    newest_stamp: max(open.newest_stamp, burst.stamp),
  }

  reader.last_heard = now
  @by_name.put(burst.reader, reader)
  for tag in burst.tags {
    is_repeat = @open_tags.has((burst.reader, tag))
    if not is_repeat { @open_tags.insert((burst.reader, tag), Heard {}) }
    @backlog.add(tag, Read { movement: open.id, at: now, is_repeat })
  }

  none
}

// Whether the burst could be a copy of one that has been accepted.
spec fn Readers.knows(self, burst: Burst) -> Bool {
  reader = @by_name.row(burst.reader)
    else return @retired.row(burst.reader) is some(retired) and burst.stamp <= retired.newest_stamp

  is_in_movement = every tag in burst.tags { @is_in_open_movement((burst.reader, tag)) }
  burst.stamp <= reader.newest_stamp() and (burst.stamp <= reader.closed_stamp or is_in_movement)
}

pub spec fn Readers.is_in_open_movement(self, key: (Name, Tag)) -> Bool {
  @open_tags.row(key) is not none
}

spec fn Readers.is_newest(self, burst: Burst) -> Bool {
  @by_name.row(burst.reader) is some(reader)
    and burst.stamp > max(reader.closed_stamp, reader.newest_stamp())
}

fn OpenMovement.is_over(self, tag_count: Int, now: Moment) -> Bool {
  was_clock_set_back = now < @latest - quiet_gap
  now - @latest >= quiet_gap
    or now - @began >= max_movement_time
    or tag_count >= max_movement_tags
    or was_clock_set_back
}

// Returns the reader of the earliest movement that's over.
fn Readers.next_to_end(self, now: Moment) -> Name? {
  var over = List<(BurstNumber, Name)>()
  for row in @by_name.all() {
    open = row.value().open else continue
    if open.is_over(@open_tags.count_under(row.key()), now) {
      over.push((open.last_burst, row.key()))
    }
  }

  over.min()?.1
}

pub fn Readers.has_work(self, now: Moment) -> Bool {
  @backlog.may_have_turn() or @next_to_end(now) is not none
}

// Passes the earliest movement that's over to the backlog. Returns false if none is over.
pub fn Readers.end_next_movement(edit self, now: Moment) -> Bool {
  claim every burst: Burst {
    if (old self).knows(burst) { @knows(burst) }
  }

  name = @next_to_end(now) else return false
  reader = @by_name.get(name) else panic("next_to_end returns a reader's name")
  open = reader.open else panic("a movement that's over is still open")
  @by_name.put(name, Reader { ..reader, open: none, closed_stamp: open.newest_stamp })
  tags = @take_open_tags(name)
  @backlog.end(Movement {
    id: open.id,
    place: reader.place,
    last_burst: open.last_burst,
    ended: open.latest,
    tags,
  })

  true
}

fn Readers.take_open_tags(edit self, name: Name) -> List<Tag> {
  claim are_distinct(result)
  claim every tag: Tag {
    result.has(tag) == (old self).is_in_open_movement((name, tag))
  }

  claim every key: (Name, Tag) {
    @is_in_open_movement(key) == (key.0 != name and (old self).is_in_open_movement(key))
  }

  keys = @open_tags.all().under(name).keys()
  for done, key in keys {
    invariant every other: (Name, Tag) {
      @is_in_open_movement(other)
        == ((old self).is_in_open_movement(other) and not keys[..done].has(other))
    }

    @open_tags.remove(key)
  }

  keys.map(key => key.1)
}
