// The stored data, and the rules that every change to it has to follow.
part settle, older_records/intakes, older_records/state

import server/saved_state
import server/store
import ./backlog { MovementId, Read, Turn }
import ./evidence { BundleId, BundleKey, Cart, Company, Headcount, IntakeId, Load }
import ./items { Event, Item, Sighting }
import ./names { Name, Tag }
import ./places { Closet, Floor, Place }
import ./readers { Burst, BurstRefusal, Readers }
import ./rejection { Rejection }

// The largest hotels own about half as many pieces.
const max_items = 500_000
const max_new_tags = 100_000
const max_kinds = 200
const max_pars = 10_000

// A sweep has to fit in one change. This is more than it and the three before it can have heard, so
// it only holds back a pile of doubts that were saved before sweeps cleared them.
const max_swept_items = 50_000

data Kind {}

// A tag that was sewn into an item later. `first_tag` is the one that the item was added with.
data NewTag { first_tag: Tag }

// How many clean items of a kind a floor should have.
pub type Par = Int where 0 <= it <= 100_000

pub data ParRow { par: Par }

data ItemIndexes {
  shelf: store.Index<(Floor, Name)>,
  doubt: store.Index<(Floor, Name)>,
  bundle: store.Index<BundleKey>,
  doubted_intake: store.Index<IntakeId>,  // only for older_records/intakes.stet
}

ItemIndexes is store.Indexes<Tag, Item> {
  fn add_keys(edit self, _tag: Tag, item: Item) {
    // The claims in settle.stet count rows by these indexes.
    claim every id: BundleId {
      @bundle.has(id.key()) == ((old @bundle).has(id.key()) or waits_in(item, id))
    }

    claim every id: IntakeId {
      @doubted_intake.has(id) == ((old @doubted_intake).has(id) or is_doubted_in(item, id))
    }

    claim every closet: Closet {
      key = (closet.floor, closet.name)
      is_stocked = is_expected(item, closet) and item.stage == :stocked(closet)
      is_doubted = is_expected(item, closet) and not is_stocked
      @shelf.has(key) == ((old @shelf).has(key) or is_stocked)
        and @doubt.has(key) == ((old @doubt).has(key) or is_doubted)
    }

    if item.own_closet() is some(closet) { @shelf.add((closet.floor, closet.name)) }
    if item.doubted_closet() is some(closet) { @doubt.add((closet.floor, closet.name)) }
    if item.bundle_id() is some(id) { @bundle.add(id.key()) }
    if doubted_intake(item) is some(id) { @doubted_intake.add(id) }
  }
}

// The tag is in the row as well as its key so that a rule can add up an item's washes.
data Entry { tag: Tag, event: Event }

// Events are numbered from 1, across all items.
pub type EventNumber = Size

// An item, its history and its open reads are all kept under its first tag.
pub type State {
  pub readonly items: store.Table<Tag, Item, store.InMemory, ItemIndexes> =
    store.Table(max_rows: max_items),
  pub readonly kinds: store.Table<Name, Kind> = store.Table(max_rows: max_kinds),
  pub readonly pars: store.Table<(Floor, Name), ParRow> = store.Table(max_rows: max_pars),
  pub readers: Readers = Readers(),
  new_tags: store.Table<Tag, NewTag> = store.Table(max_rows: max_new_tags),
  history: store.Table<(Tag, EventNumber), Entry, store.OnDisk> = store.Table(),
  last_event: EventNumber = 0,
  carts_made: Int = 0,
  part_settled: store.Table<MovementId, Progress> = store.Table(),
}

pub State is store.Tables

pub const database = saved_state.Database<State>.new()

pub fn State.new() -> State { State {} }

pub State is saved_state.Stored {
  // This runs after every change, and nothing is saved if a rule is broken.
  fn rules(before: State, after: State, edit tx: saved_state.Tx) {
    items_stay = after.items.all_changes(before.items, (_, _, item) => item is not none)
    kept_items_stay = tx.keeps_rule("an item is never forgotten", items_stay)
    proved require kept_items_stay

    history_is_fixed = after.history.all_old_rows(before.history, _ => false)
    kept_history_is_fixed =
      tx.keeps_rule("an item's history is never changed or removed", history_is_fixed)
    proved require kept_history_is_fixed

    new_tags_were_free = after.new_tags.all_changes(before.new_tags, (tag, was, row) => {
      was is none
        and not after.items.has(tag)
        and row is some(new)
        and after.items.has(new.first_tag)
    })

    first_tags_were_free = after.items.all_changes(before.items, (tag, was, _) => {
      was is not none or not after.new_tags.has(tag)
    })

    kept_tags_stay =
      tx.keeps_rule("a tag has one item, and keeps it", new_tags_were_free and first_tags_were_free)
    proved require kept_tags_stay

    // The prover doesn't connect this with `follows`, so it's only proved where that's claimed.
    washes_match = after.history.totals_match(
      before.history,
      entry => entry.tag,
      entry => if entry.event.kind is :washed { 1 } else { 0 },
      after.items,
      before.items,
      item => item.washes,
    )
    tx.guard_rule("an item has as many washes as its history shows", washes_match)
  }
}

// The same four rules, for the claims of the functions that have to keep them.
spec fn State.follows(self, before: State) -> Bool {
  items_stay = every tag: Tag { before.items.row(tag) is none or @items.row(tag) is not none }
  history_is_fixed = every key: (Tag, EventNumber) {
    before.history.row(key) is none or @history.row(key) == before.history.row(key)
  }

  tags_stay = every tag: Tag {
    (before.new_tags.row(tag) is none or @new_tags.row(tag) == before.new_tags.row(tag))
      and (if before.new_tags.row(tag) is none and @new_tags.row(tag) is some(new) {
        @items.row(tag) is none and @items.row(new.first_tag) is not none
      })
      and (before.items.row(tag) is not none
        or @items.row(tag) is none
        or @new_tags.row(tag) is none)
  }

  washes_match = every tag: Tag {
    logged = @history.sum_change(
      before.history,
      entry => if entry.tag == tag and entry.event.kind is :washed { 1 } else { 0 },
    )
    logged == (@items.row(tag)?.washes else 0) - (before.items.row(tag)?.washes else 0)
  }

  items_stay and history_is_fixed and tags_stay and washes_match
}

// ## Items

pub fn State.item(self, first_tag: Tag) -> Item {
  @items.get(first_tag) else fail Rejection.unknown_tag
}

// Returns how many of the tags were new. A tag that's already of this kind is left as it is, so
// the request is safe to repeat.
pub fn State.add_items(edit self, kind: Name, tags: [Tag], now: Moment) -> Size {
  claim @follows(old self)
  claim identical(@new_tags, old @new_tags)

  // Adding a tag again doesn't give a written-off item, or any other, a fresh start.
  claim every tag: Tag {
    (old @items).row(tag) is none or @items.row(tag) == (old @items).row(tag)
  }

  if tags.any(tag => @find_first_tag(tag) is some(first_tag) and @item(first_tag).kind != kind) {
    fail Rejection.other_kind
  }

  unused = Set.of(tags.filter(tag => @find_first_tag(tag) is none))
  if unused.size > max_items - @items.size() { fail Rejection.full }
  if not @kinds.has(kind) and @kinds.size() >= max_kinds { fail Rejection.full }
  @kinds.put(kind, Kind {})
  delivery = @new_cart(unused.size)
  for tag in unused {
    invariant every other: Tag {
      if _rest.has(other) or not unused.has(other) { @items.row(other) == (old @items).row(other) }
    }

    item = Item(kind, delivery, now)
    @save(tag, item, [Event { at: now, kind: :added, stage: item.stage }])
  }

  unused.size
}

// Returns how many weren't written off already.
pub fn State.write_off(edit self, tags: [Tag], now: Moment) -> Size {
  claim @follows(old self)

  var count: Size = 0
  for tag in tags {
    first_tag = @first_tag(tag)
    var item = @item(first_tag)
    if not item.is_written_off { count += 1 }
    events = item.write_off(now)
    @save(first_tag, item, events)
    @readers.backlog.note_write_off(first_tag)
  }

  count
}

// Returns up to `limit` of an item's events, oldest first.
pub fn State.events(
  self,
  first_tag: Tag,
  after: EventNumber,
  limit: Size,
) -> List<(EventNumber, Event)> {
  rows = @history.all().under(first_tag).after((first_tag, after)).limit(limit)
  rows.map(row => (row.key().1, row.value().event))
}

fn State.save(edit self, tag: Tag, take item: Item, events: [Event]) {
  claim @items.differs_only_at(old @items, tag) and @items.row(tag) == old item
  claim every key: (Tag, EventNumber) {
    (old @history).row(key) is none or @history.row(key) == (old @history).row(key)
  }

  claim every other: Tag {
    @history.sum_change(
      old @history,
      entry => if entry.tag == other and entry.event.kind is :washed { 1 } else { 0 },
    ) == if other == tag { events.count(event => event.kind is :washed) } else { 0 }
  }

  @items.put(tag, item)
  for event in events {
    @last_event += 1
    @history.insert((tag, @last_event), Entry { tag, event })
  }
}

fn State.new_cart(edit self, size: Size) -> Cart {
  @carts_made += 1
  Cart { id: @carts_made, size }
}

// ## Tags

// Takes any of an item's tags, and returns the one that it was added with.
pub fn State.first_tag(self, tag: Tag) -> Tag {
  claim if @owner(tag) is some(owner) { succeeds and result == owner } else { fails }

  @find_first_tag(tag) else fail Rejection.unknown_tag
}

fn State.find_first_tag(self, tag: Tag) -> Tag? {
  if @items.has(tag) { tag } else { @new_tags.get(tag)?.first_tag }
}

// The item that has this tag, by its first tag.
spec fn State.owner(self, tag: Tag) -> Tag? {
  match (@items.row(tag), @new_tags.row(tag)) {
    (some(_), _) => tag
    (none, some(new)) => new.first_tag
    (none, none) => none
  }
}

// Gives the item that has `tag` another as well. If it has that one already, nothing changes, so
// the request is safe to repeat.
pub fn State.retag(edit self, tag: Tag, new_tag: Tag, now: Moment) {
  claim @follows(old self)

  // It's refused for just these reasons. A refusal or a repeat changes nothing.
  spec named = (old self).owner(tag)
  spec holder = (old self).owner(new_tag)
  claim if named is none {
    fails Rejection.unknown_tag
  } else if holder is not none and holder != named {
    fails Rejection.tag_in_use
  } else if holder is none and (old @new_tags).size() >= 100_000 {
    fails Rejection.full
  } else {
    succeeds
  }

  spec is_given = succeeds and holder is none
  claim is_given or identical(self, old self)

  // The new tag stands for that item, and every other tag for what it did.
  claim every other: Tag {
    @owner(other) == if is_given and other == new_tag { named } else { (old self).owner(other) }
  }

  // **Not a read.** No item comes or goes, and all that changes in any is this one's latest tag.
  claim every key: Tag {
    if is_given and named == key and (old @items).row(key) is some(was) {
      @items.row(key) is some(item) and item.is_retagged(was, new_tag)
    } else {
      @items.row(key) == (old @items).row(key)
    }
  }

  first_tag = @first_tag(tag)
  if @find_first_tag(new_tag) is some(owner) {
    if owner == first_tag { return }
    fail Rejection.tag_in_use
  }

  if @new_tags.size() >= max_new_tags { fail Rejection.full }
  var item = @items.get(first_tag) else panic("the rules give every new tag an item")
  events = item.retag(new_tag, now)
  @save(first_tag, item, events)
  @new_tags.insert(new_tag, NewTag { first_tag })
}

// ## Pars

// Sets or replaces a floor's par for a kind, or removes it if `par` is none.
pub fn State.set_par(edit self, floor: Floor, kind: Name, par: Par?) {
  // It's refused only for an unknown kind or a new par beyond 10,000, and changes just that par.
  spec is_new = par is not none and (old @pars).row((floor, kind)) is none
  claim fails == (@kinds.row(kind) is none or (is_new and (old @pars).size() >= 10_000))
  claim every key: (Floor, Name) {
    @pars.row(key)?.par
      == if succeeds and key == (floor, kind) { par } else { (old @pars).row(key)?.par }
  }

  claim identical(self, State { ..old self, pars: @pars })

  if not @kinds.has(kind) { fail Rejection.unknown_kind }
  wanted = par else return @pars.remove((floor, kind))
  if not @pars.has((floor, kind)) and @pars.size() >= max_pars { fail Rejection.full }
  @pars.put((floor, kind), ParRow { par: wanted })
}

// ## Reads

// Tags that aren't ours, as in a guest's clothes or another hotel's linen, are dropped here. The
// rest become first tags, so that an item can't pass for its own company.
pub fn State.hear(edit self, burst: Burst, now: Moment) -> BurstRefusal? {
  claim identical(@pars, old @pars) and identical(@new_tags, old @new_tags)

  // Its movement gains just the items that have one of its tags, each under its first tag alone.
  claim every key: (Name, Tag) {
    is_named = any tag in burst.tags { (old self).owner(tag) == key.1 }
    is_added = result is none and key.0 == burst.reader and is_named
    @readers.is_in_open_movement(key) == ((old @readers).is_in_open_movement(key) or is_added)
  }

  @readers.hear(Burst { ..burst, tags: burst.tags.filter_map(tag => @find_first_tag(tag)) }, now)
}

// Ends the earliest movement that's over, and applies the reads whose turn is next. Returns false
// if there's neither.
pub fn State.settle_next(edit self, now: Moment, min_wash: Duration) -> Bool {
  claim identical(@pars, old @pars) and identical(@new_tags, old @new_tags)

  has_ended_one = @readers.end_next_movement(now)
  turn = @next_turn() else return has_ended_one
  earlier = @progress_of(turn.movement)
  progress = @settle(turn, earlier, min_wash)
  if turn.is_last {
    @part_settled.remove(turn.movement)
  } else {
    @part_settled.put(turn.movement, progress)
  }

  true
}

fn State.progress_of(edit self, movement: MovementId) -> Progress {
  // A movement's first turn starts a cart of its own, with no counts.
  claim if @part_settled.row(movement) is none {
    @carts_made == old @carts_made + 1
      and result == Progress { cart: Cart { id: @carts_made, size: 0 } }
  }

  @part_settled.get(movement) else Progress { cart: @new_cart(0) }
}

// A sweep also changes the items that it misses, so it has to wait for their earlier reads.
fn State.next_turn(edit self) -> Turn? {
  claim if result is some(turn) { turn.has_no_repeats() }

  oldest = try @readers.backlog.oldest()
  :closet(closet) = oldest.place else return @readers.backlog.take_turn(oldest, [])
  heard = Set.of(oldest.tags)
  @readers.backlog.take_turn(oldest, @expected_in(closet).filter(tag => not heard.has(tag)))
}
