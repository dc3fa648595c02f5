// Applies one turn of a movement to the items.
part of state

// How many of each load, each bundle and each intake a movement heard.
data Counts {
  loads: Map<Load, Size> = Map(),
  bundles: Map<BundleId, Size> = Map(),
  intakes: Map<IntakeId, Size> = Map(),
}

// What a movement's earlier turns found. Their items may have moved since, but are still company.
data Progress { cart: Cart, counts: Counts = Counts {} }

fn State.settle(edit self, turn: Turn, earlier: Progress, min_wash: Duration) -> Progress {
  proved require turn.has_no_repeats()

  // **Counts.** Each of the turn's reads is applied just once, with the true counts of its load,
  // its bundle and its intake, and of the cart that moves.
  claim every tag in turn.unsettled {
    @has_had_turn(old self, tag, turn, earlier.counts, result.cart, min_wash)
  }

  claim @is_cart_of(old self, turn, earlier.cart, result.cart)
  claim @carts_made == old @carts_made

  // Any other item is left alone, unless a closet that expects it has missed it, just once.
  claim every tag: Tag {
    turn.unsettled.has(tag)
      or @items.row(tag) == (old @items).row(tag)
      or (turn.place is :closet(closet)
        and is_missed(tag, turn)
        and @has_missed(old self, tag, closet, turn.ended))
  }

  // **Sweeps.** A closet misses all that it expects and doesn't hear, if the sweep has room for it.
  claim if turn.place is :closet(closet) {
    every tag: Tag {
      if (old self).sweep_reaches(tag, closet, 50_000 - turn.unsettled.size)
          and is_missed(tag, turn) {
        @has_missed(old self, tag, closet, turn.ended)
      }
    }
  }

  // However many items a closet expects, the change stays small. test/largest_sweep.stet shows that
  // the store has room for this many.
  claim State.save.calls.size <= turn.unsettled.size + 50_000

  // Nor can one of the store's rules refuse it, which would also hold up every later movement.
  claim @follows(old self)

  // **Repeats.** A turn adds at most one wash to an item, and only if it hears the item and
  // brings it here from somewhere else. So a second movement here can't add another.
  claim every tag: Tag {
    turn.unsettled.has(tag) or @items.row(tag)?.washes == (old @items).row(tag)?.washes
  }

  claim every tag in turn.unsettled {
    if (old @items).row(tag) is some(was) and @items.row(tag) is some(item) {
      has_arrived = item.stage.is_at(turn.place) and not was.stage.is_at(turn.place)
      item.washes == was.washes or (item.washes == was.washes + 1 and has_arrived)
    }
  }

  // **Strays.** A lone stray stays where it was, whatever else the movement hears.
  claim every tag in turn.unsettled {
    if (old @items).row(tag) is some(was)
        and turn.reads_to_apply.get(tag) is some(read)
        and (old self).is_lone_stray(was, sighting(turn, read), turn, earlier.counts, min_wash) {
      @items.row(tag) is some(item) and item.stage == was.stage and item.washes == was.washes
    }
  }

  // **Write-offs.** An item returns just if it has a read that arrived after its write-off.
  claim every tag in turn.unsettled {
    if (old @items).row(tag) is some(was) and was.is_written_off {
      is_heard_since = turn.reads_to_apply.get(tag) is some(read) and not read.is_before_write_off
      @items.row(tag) is some(item) and item.is_written_off == not is_heard_since
    }
  }

  progress = @note_heard(turn, earlier, min_wash)
  spec midway = self
  if turn.is_last and turn.place is :closet(closet) {
    @note_missed(closet, Set.of(turn.unsettled + turn.settled_earlier), turn.ended)
  }

  // The sweep doesn't undo what was heard.
  prove every tag in turn.unsettled { @items.row(tag) == midway.items.row(tag) }
  prove @moved_since(old self, turn) == midway.moved_since(old self, turn)
  progress
}

// ## What a movement hears

fn sighting(turn: Turn, read: Read) -> Sighting {
  Sighting { place: turn.place, at: read.at, ended: turn.ended }
}

// Any other read only shows among the item's last places.
fn is_evidence(read: Read, place: Place, item: Item) -> Bool {
  // A movement can't bear out its own doubt.
  is_own_doubt = read.is_repeat and item.doubted?.place == place and not item.is_written_off
  not read.is_before_write_off and not is_own_doubt
}

fn State.note_heard(edit self, turn: Turn, earlier: Progress, min_wash: Duration) -> Progress {
  proved require turn.has_no_repeats()
  claim every tag in turn.unsettled {
    @has_had_turn(old self, tag, turn, earlier.counts, result.cart, min_wash)
  }

  claim @is_cart_of(old self, turn, earlier.cart, result.cart)
  claim @carts_made == old @carts_made
  claim every tag: Tag {
    turn.unsettled.has(tag) or @items.row(tag) == (old @items).row(tag)
  }

  claim @follows(old self)
  claim State.save.calls.size <= turn.unsettled.size
  claim @closet_grew_by_at_most(old self, turn.place, turn.unsettled.size)

  heard = turn.unsettled.map(tag => @items.get(tag) else panic("only our tags are kept"))

  // Every item's company is found before anything moves, so that the tags' order doesn't matter.
  counts = count_groups(heard, turn.place, earlier.counts)
  prove every i in 0..heard.size { @items.row(turn.unsettled[i]) == heard[i] }
  prove every item in heard {
    if item.bundle_id() is some(id) {
      counts.bundles.get(id) == @true_bundle(item, turn, earlier.counts).heard
    }
  }

  companies = heard.map(item => @company_of(item, turn, counts))
  prove every i in 0..heard.size {
    companies[i] == @true_company(heard[i], turn, earlier.counts)
  }

  moves = List.filled_by(
    heard.size,
    i => is_moving(turn.unsettled[i], heard[i], companies[i], turn, min_wash),
  )
  cart = Cart { ..earlier.cart, size: max(earlier.cart.size, moves.count(it => it)) }
  for index, found in heard {
    invariant @follows(old self)
    invariant @closet_grew_by_at_most(old self, turn.place, index)
    invariant every tag: Tag {
      turn.unsettled[..index].has(tag) or @items.row(tag) == (old @items).row(tag)
    }

    invariant every i in 0..index {
      @items.row(turn.unsettled[i]) is some(now)
        and is_turn_applied(heard[i], now, turn.unsettled[i], turn, companies[i], cart, min_wash)
        and (if turn.reads_to_apply.has(turn.unsettled[i]) {
          moves[i] == (now.stage != heard[i].stage)
        })
    }

    read = turn.reads_to_apply.get(turn.unsettled[index]) else continue
    seen = sighting(turn, read)
    var item = found, events = List<Event>()
    if is_evidence(read, turn.place, found) {
      events = item.observe(seen, companies[index], cart, min_wash)
    } else {
      item.extend_trail(seen)
    }

    @save(turn.unsettled[index], item, events)
  }

  Progress { cart, counts }
}

fn count_groups(heard: [Item], place: Place, earlier: Counts) -> Counts {
  claim every item in heard {
    count = heard.count(other => travel_together(item, other, place))
    result.loads.get(item.load(place))
      == some(max(count, earlier.loads.get(item.load(place)) else 0))
  }

  claim every item in heard {
    if item.bundle_id() is some(id) {
      count = heard.count(other => waits_in(other, id))
      result.bundles.get(id) == some(max(count, earlier.bundles.get(id) else 0))
    }
  }

  claim every item in heard {
    if item.intake_id() is some(id) {
      count = heard.count(other => other.intake_id() == id)
      result.intakes.get(id) == some(max(count, earlier.intakes.get(id) else 0))
    }
  }

  Counts {
    loads: count_each(heard.map(item => some(item.load(place))), earlier.loads),
    bundles: count_each(heard.map(item => item.bundle_id()), earlier.bundles),
    intakes: count_each(heard.map(item => item.intake_id()), earlier.intakes),
  }
}

// How often each key occurs, or its earlier count if that's more.
fn count_each<K: Key + Copy>(keys: [K?], earlier: Map<K, Size>) -> Map<K, Size> {
  claim every key: K {
    if keys.has(some(key)) {
      result.get(key) == some(max(keys.count(it => it == some(key)), earlier.get(key) else 0))
    }
  }

  var counts = Map<K, Size>(), most = copy earlier
  for done, found in keys {
    invariant every key: K {
      count = keys[..done].count(it => it == some(key))
      (counts.get(key) else 0) == count
        and most.get(key)
          == if count > 0 { some(max(count, earlier.get(key) else 0)) } else { earlier.get(key) }
    }

    key = found else continue
    count = (counts.get(key) else 0) + 1
    counts[key] = count
    most[key] = max(count, most.get(key) else 0)
  }

  most
}

fn State.company_of(self, item: Item, turn: Turn, counts: Counts) -> Company {
  Company {
    load_heard: counts.loads[item.load(turn.place)],
    bundle: @bundle_of(item, counts),
    intake: @intake_of(item, counts),
    movement_size: turn.movement_size(),
  }
}

fn State.bundle_of(self, item: Item, counts: Counts) -> Headcount {
  claim if item.bundle_id() is some(id) { result.size == @waiting_in(id) }

  id = item.bundle_id() else return Headcount {}
  Headcount { heard: counts.bundles[id], size: @items.count_by(it => it.bundle, id.key()) }
}

fn State.intake_of(self, item: Item, counts: Counts) -> Headcount {
  heard = if item.intake_id() is some(id) { counts.intakes[id] } else { 0 }
  Headcount { heard, size: @intake_size_of(item) }
}

// Whether the item goes on the movement's cart. If its read has to wait, it's judged as it is now.
fn is_moving(tag: Tag, item: Item, company: Company, turn: Turn, min_wash: Duration) -> Bool {
  read = turn.reads_to_apply.get(tag)
    else Read { movement: turn.movement, at: turn.ended, is_repeat: false }
  is_evidence(read, turn.place, item) and item.would_move(sighting(turn, read), company, min_wash)
}

// ## What a sweep misses

fn State.note_missed(edit self, closet: Closet, heard: Set<Tag>, at: Moment) {
  claim @carts_made == old @carts_made
  claim @follows(old self)
  claim State.save.calls.size <= max_swept_items
  claim every tag: Tag { @items.row(tag)?.washes == (old @items).row(tag)?.washes }
  claim every tag: Tag {
    @items.row(tag) == (old @items).row(tag)
      or (not heard.has(tag) and @has_missed(old self, tag, closet, at))
  }

  claim every tag: Tag {
    if (old self).sweep_reaches(tag, closet, max_swept_items) and not heard.has(tag) {
      @has_missed(old self, tag, closet, at)
    }
  }

  expected = @expected_in(closet)
  for done, tag in expected {
    invariant @follows(old self)
    invariant every other: Tag {
      if expected[..done].has(other) and not heard.has(other) {
        @has_missed(old self, other, closet, at)
      } else {
        @items.row(other) == (old @items).row(other)
      }
    }

    if heard.has(tag) { continue }
    var item = @items.get(tag) else panic("an index has only the table's keys")
    events = item.miss_sweep(closet, at)
    @save(tag, item, events)
  }
}

// Its stock comes first, so that a pile of doubts can't keep what's been taken on the shelves.
fn State.expected_in(self, closet: Closet) -> List<Tag> {
  claim backlog.are_distinct(result) and result.size <= max_swept_items
  claim every tag in result { @items.row(tag) is some(item) and is_expected(item, closet) }
  claim every tag: Tag {
    if @sweep_reaches(tag, closet, max_swept_items) { result.has(tag) }
  }

  key = (closet.floor, closet.name)
  stocked = @items.all_with_key(it => it.shelf, key).limit(max_swept_items).keys()
  doubted = @items.all_with_key(it => it.doubt, key).limit(max_swept_items - stocked.size).keys()
  prove every tag in stocked {
    @items.row(tag) is some(item) and is_expected(item, closet) and item.stage == :stocked(closet)
  }

  stocked + doubted
}

// ## The terms that the claims use

spec fn State.has_had_turn(
  self,
  before: State,
  tag: Tag,
  turn: Turn,
  earlier: Counts,
  cart: Cart,
  min_wash: Duration,
) -> Bool {
  was = before.items.row(tag) else return false
  item = @items.row(tag) else return false
  is_turn_applied(was, item, tag, turn, before.true_company(was, turn, earlier), cart, min_wash)
}

spec fn is_turn_applied(
  was: Item,
  item: Item,
  tag: Tag,
  turn: Turn,
  company: Company,
  cart: Cart,
  min_wash: Duration,
) -> Bool {
  read = turn.reads_to_apply.get(tag) else return item == was
  seen = Sighting { place: turn.place, at: read.at, ended: turn.ended }
  if not is_evidence(read, turn.place, was) { return was.after_noting(seen) == item }
  was.after_read(seen, company, cart, min_wash) == item
}

// A movement has one cart. If it needs only one turn, its size is the number that moved.
spec fn State.is_cart_of(self, before: State, turn: Turn, earlier: Cart, cart: Cart) -> Bool {
  is_whole = every tag in turn.unsettled { turn.reads_to_apply.has(tag) }
  cart.id == earlier.id
    and (if is_whole { cart.size == max(earlier.size, @moved_since(before, turn)) })
}

spec fn State.moved_since(self, before: State, turn: Turn) -> Int {
  turn.unsettled.count(tag => @items.row(tag)?.stage != before.items.row(tag)?.stage)
}

spec fn State.true_company(self, item: Item, turn: Turn, earlier: Counts) -> Company {
  Company {
    load_heard: @load_heard(item, turn, earlier),
    bundle: @true_bundle(item, turn, earlier),
    intake: Headcount { heard: @intake_heard(item, turn, earlier), size: @true_intake_size(item) },
    movement_size: turn.unsettled.size + turn.settled_earlier.size,
  }
}

spec fn State.intake_heard(self, item: Item, turn: Turn, earlier: Counts) -> Int {
  id = item.intake_id() else return 0
  count = turn.unsettled.count(tag => @items.row(tag) is some(other) and other.intake_id() == id)
  max(count, earlier.intakes.get(id) else 0)
}

spec fn State.load_heard(self, item: Item, turn: Turn, earlier: Counts) -> Int {
  count = turn.unsettled.count(
    tag => @items.row(tag) is some(other) and travel_together(item, other, turn.place)
  )
  max(count, earlier.loads.get(item.load(turn.place)) else 0)
}

// They came on one cart, except that at the out lane all used linen is a load of its own.
spec fn travel_together(a: Item, b: Item, place: Place) -> Bool {
  if place is :dock_out and (is_used(a) or is_used(b)) { return is_used(a) and is_used(b) }
  a.cart.id == b.cart.id
}

spec fn is_used(item: Item) -> Bool { item.stage is :soiled(_) | :in_use(_) }

spec fn State.true_bundle(self, item: Item, turn: Turn, earlier: Counts) -> Headcount {
  id = item.bundle_id() else return Headcount {}
  heard = turn.unsettled.count(tag => @items.row(tag) is some(other) and waits_in(other, id))
  Headcount { size: @waiting_in(id), heard: max(heard, earlier.bundles.get(id) else 0) }
}

spec fn waits_in(item: Item, bundle_id: BundleId) -> Bool {
  not item.is_written_off and match bundle_id {
    :believed(cart_id) => item.stage is :soiled(_) and item.cart.id == cart_id
    :at_chute(_, _) => item.doubted_bundle == bundle_id
  }
}

// The store only counts up to 1 << 50.
spec fn State.waiting_in(self, bundle_id: BundleId) -> Int {
  min(@items.rows_with(it => it.bundle, bundle_id.key()).size(), 1 << 50)
}

// It's all that was heard of a waiting bundle at the out lane, or of a larger cart anywhere.
spec fn State.is_lone_stray(
  self,
  item: Item,
  seen: Sighting,
  turn: Turn,
  earlier: Counts,
  min_wash: Duration,
) -> Bool {
  bundle = @true_bundle(item, turn, earlier)
  if turn.place is :dock_out and bundle.heard == 1 and bundle.size >= 3 { return true }
  @load_heard(item, turn, earlier) == 1
    and item.cart.size > 1
    and not item.backs_up(seen, min_wash)
    and not item.is_written_off
    and not (item.stage is :in_use(_) and turn.place is :chute(_))
}

spec fn is_missed(tag: Tag, turn: Turn) -> Bool {
  turn.is_last and not turn.unsettled.has(tag) and not turn.settled_earlier.has(tag)
}

spec fn State.has_missed(self, before: State, tag: Tag, closet: Closet, at: Moment) -> Bool {
  was = before.items.row(tag) else return false
  item = @items.row(tag) else return false
  is_expected(was, closet) and was.after_miss(closet, at) == item
}

spec fn is_expected(item: Item, closet: Closet) -> Bool {
  not item.is_written_off
    and (item.stage == :stocked(closet) or item.doubted?.place == :closet(closet))
}

// The closet expects it, and there's room for the closet's stock, or for its doubts as well.
spec fn State.sweep_reaches(self, tag: Tag, closet: Closet, room: Int) -> Bool {
  item = @items.row(tag) else return false
  doubts = if item.stage == :stocked(closet) { 0 } else { @doubted_in(closet) }
  is_expected(item, closet) and @stocked_in(closet) + doubts <= room
}

spec fn State.stocked_in(self, closet: Closet) -> Int {
  @items.rows_with(it => it.shelf, (closet.floor, closet.name)).size()
}

spec fn State.doubted_in(self, closet: Closet) -> Int {
  @items.rows_with(it => it.doubt, (closet.floor, closet.name)).size()
}

spec fn State.closet_grew_by_at_most(self, before: State, place: Place, count: Int) -> Bool {
  :closet(closet) = place else return true
  stocked = @stocked_in(closet) - before.stocked_in(closet)
  stocked <= count and stocked + @doubted_in(closet) - before.doubted_in(closet) <= count
}
