// The reads that haven't counted yet. A read is weighed with the rest of its movement, so it waits
// for that to end, and it also waits for every earlier read of its item.
//
// Two movements may each have heard some item before the other did. So a movement counts in turns,
// though nearly all need just one.
import server/store
import ./names { Tag }
import ./places { Place }

// Bursts are numbered from 1 as they arrive, since the clock may stand still or be set back.
pub type BurstNumber = Size

// The number of a movement's first burst.
pub type MovementId = BurstNumber

// `ended` is when its last burst arrived.
pub data Movement {
  id: MovementId,
  place: Place,
  last_burst: BurstNumber,
  ended: Moment,
  tags: List<Tag>,
}

// All the times in a row that one movement heard an item, with no other reader between. It has the
// first one's place in line, and the last one's time.
pub data Read {
  movement: MovementId,
  at: Moment,
  is_repeat: Bool,  // Its movement has an earlier read of the item.
  is_before_write_off: Bool = false,
}

// One turn of a movement. Each item that the movement heard is in one of the two lists.
pub data Turn {
  movement: MovementId,
  place: Place,
  ended: Moment,
  settled_earlier: List<Tag>,      // Earlier turns applied all of its reads of these items.
  unsettled: List<Tag>,            // It still had a read of each of these as this turn began.
  reads_to_apply: Map<Tag, Read>,  // those reads that were at the front of their items' lines
  is_last: Bool = false,
}

pub fn Turn.movement_size(self) -> Size { @unsettled.size + @settled_earlier.size }

pub spec fn Turn.has_no_repeats(self) -> Bool { are_distinct(@unsettled) }

pub spec fn are_distinct(tags: [Tag]) -> Bool {
  every j in 0..tags.size {
    every i in 0..j { tags[i] != tags[j] }
  }
}

data MovementIndexes { last_burst: store.Index<BurstNumber> }

MovementIndexes is store.Indexes<MovementId, Movement> {
  fn add_keys(edit self, _id: MovementId, movement: Movement) {
    @last_burst.add(movement.last_burst)
  }
}

pub type Backlog {
  reads: store.Table<(Tag, BurstNumber), Read> = store.Table(),
  ended: store.Table<MovementId, Movement, store.InMemory, MovementIndexes> = store.Table(),
  last_burst: BurstNumber = 0,
  is_held: Bool = false,  // The next turn belongs to a movement that's still open.
}

pub Backlog is store.Tables

pub fn Backlog.new() -> Backlog { Backlog {} }

pub fn Backlog.begin_burst(edit self) -> BurstNumber {
  @last_burst += 1
  @last_burst
}

// Puts a read from the latest burst at the back of its item's line.
pub fn Backlog.add(edit self, tag: Tag, read: Read) {
  if read.is_repeat
      and @reads.all().under(tag).reversed().limit(1).to_list() is [(key, last)]
      and last.movement == read.movement {
    @reads.put(key, Read { ..read, is_repeat: last.is_repeat })
  } else {
    @reads.insert((tag, @last_burst), read)
  }
}

// The item's reads stay in line, since they're still company for the rest of its cart.
pub fn Backlog.note_write_off(edit self, tag: Tag) {
  claim every key: (Tag, BurstNumber) {
    if key.0 == tag { @is_marked(old self, key) } else { @reads.row(key) == (old @reads).row(key) }
  }

  keys = @reads.all().under(tag).keys()
  for done, key in keys {
    invariant every other: (Tag, BurstNumber) {
      if keys[..done].has(other) {
        @is_marked(old self, other)
      } else {
        @reads.row(other) == (old @reads).row(other)
      }
    }

    _ = @reads.update(key, read => { read.is_before_write_off = true })
  }
}

spec fn Backlog.is_marked(self, before: Backlog, key: (Tag, BurstNumber)) -> Bool {
  was = before.reads.row(key) else return @reads.row(key) is none
  @reads.row(key) == Read { ..was, is_before_write_off: true }
}

pub fn Backlog.end(edit self, take movement: Movement) {
  @ended.insert(movement.id, movement)
  @is_held = false
}

// Forgets the reads of a movement that will never end.
pub fn Backlog.abandon(edit self, movement: MovementId, tags: [Tag]) {
  for tag in tags {
    for (key, read) in @reads.all().under(tag).to_list() {
      if read.movement == movement { @reads.remove(key) }
    }
  }

  @is_held = false
}

pub fn Backlog.may_have_turn(self) -> Bool { @ended.size() > 0 and not @is_held }

// Movements are finished in the order that they ended, so that a closet's sweeps keep theirs.
pub fn Backlog.oldest(self) -> Movement? {
  @ended.all_by(it => it.last_burst).limit(1).values().first()
}

// Removes the reads that count next on the way to finishing `oldest`. `unheard` is the other items
// that it will change. Returns none if those reads' movement is still open.
pub fn Backlog.take_turn(edit self, oldest: Movement, unheard: [Tag]) -> Turn? {
  affected = oldest.tags[..] + unheard
  movement = @next_to_count(oldest, affected) else {
    @is_held = true
    return none
  }

  var turn = @take_reads(movement, through: oldest.last_burst)
  if movement.id == oldest.id { turn.is_last = @finish_if_done(oldest, affected) }
  turn
}

// That's `oldest` itself, unless another movement heard one of the affected items first. Returns
// none if that one is still open.
fn Backlog.next_to_count(self, oldest: Movement, affected: [Tag]) -> Movement? {
  @ended.get(@first_to_hear(affected, oldest.last_burst) else oldest.id)
}

// Removes each of the movement's reads that's at the front of its line, up to the burst `through`.
fn Backlog.take_reads(edit self, movement: Movement, through: BurstNumber) -> Turn {
  var settled_earlier = List<Tag>(), unsettled = Set<Tag>(), reads_to_apply = Map<Tag, Read>()
  for tag in movement.tags {
    if @take_first(tag, movement.id, through) is some(read) {
      reads_to_apply[tag] = read
      unsettled.add(tag)
    } else if @has_waiting_read(tag, movement.id) {
      unsettled.add(tag)
    } else {
      settled_earlier.push(tag)
    }
  }

  Turn {
    movement: movement.id,
    place: movement.place,
    ended: movement.ended,
    settled_earlier,
    unsettled: unsettled.keys(),
    reads_to_apply,
  }
}

// A movement is done once no item that it affects has a read waiting from before its end.
fn Backlog.finish_if_done(edit self, movement: Movement, affected: [Tag]) -> Bool {
  is_done = @first_to_hear(affected, movement.last_burst) is none
  if is_done { @ended.remove(movement.id) }
  is_done
}

// Removes the item's next read, if it's this movement's and no later than the burst `through`.
fn Backlog.take_first(edit self, tag: Tag, movement: MovementId, through: BurstNumber) -> Read? {
  // **Order.** No read is taken while an earlier read of its item waits, and no other read is lost.
  spec first = (old self).first_in_line(tag, through)?.0
  claim every key: (Tag, BurstNumber) {
    was = (old @reads).row(key)
    if result is none or key.0 != tag or (first is some(number) and key.1 > number) {
      @reads.row(key) == was
    } else {
      @reads.row(key) is none and was == if first == key.1 { result } else { none }
    }
  }

  (number, read) = try @first_in_line(tag, through)
  if read.movement != movement { return none }
  @reads.remove((tag, number))
  read
}

// Which movement has the earliest read of any of these items, up to the burst `through`.
fn Backlog.first_to_hear(self, tags: [Tag], through: BurstNumber) -> MovementId? {
  firsts = tags.filter_map(tag => @first_in_line(tag, through))
  firsts.min_by(((number, _)) => number)?.1.movement
}

fn Backlog.first_in_line(self, tag: Tag, through: BurstNumber) -> (BurstNumber, Read)? {
  [((_, number), read)] = @reads.all().under(tag).limit(1).to_list() else return none
  if number <= through { (number, read) } else { none }
}

fn Backlog.has_waiting_read(self, tag: Tag, movement: MovementId) -> Bool {
  @reads.all().under(tag).any(row => row.value().movement == movement)
}
