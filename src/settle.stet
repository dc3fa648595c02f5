// Applies a whole movement to the items.
part of state

fn State.settle(edit self, movement: Movement, min_wash: Duration) {
  proved require movement.has_no_repeats()

  // **Counts.** Each item that's heard is read just once, with the true counts of its load and its
  // bundle, and of the cart that moves.
  claim every tag in movement.tags { @has_read(old self, tag, movement, min_wash) }

  // Any other item is left alone, unless a closet that expects it has missed it, just once.
  claim every tag: Tag {
    movement.tags.has(tag)
      or @items.row(tag) == (old @items).row(tag)
      or (movement.place is :closet(closet) and @has_missed(old self, tag, closet, movement.at))
  }

  // **Sweeps.** A closet misses all that it expects and doesn't hear, if the sweep has room for it.
  claim if movement.place is :closet(closet) {
    every tag: Tag {
      if (old self).sweep_reaches(tag, closet, 50_000 - movement.tags.size)
          and not movement.tags.has(tag) {
        @has_missed(old self, tag, closet, movement.at)
      }
    }
  }

  // However many items a closet expects, the change stays small. test/largest_sweep.stet shows that
  // the store has room for this many.
  claim State.save.calls.size <= movement.tags.size + 50_000

  // Nor can one of the store's rules refuse it, which would also hold up every later movement.
  claim @follows(old self)

  // **Repeats.** A movement adds at most one wash to an item, and only if it hears the item and
  // brings it here from somewhere else. So a second movement here can't add another.
  claim every tag: Tag {
    movement.tags.has(tag) or @items.row(tag)?.washes == (old @items).row(tag)?.washes
  }

  claim every tag in movement.tags {
    if (old @items).row(tag) is some(was) and @items.row(tag) is some(item) {
      has_arrived = item.stage.is_at(movement.place) and not was.stage.is_at(movement.place)
      item.washes == was.washes or (item.washes == was.washes + 1 and has_arrived)
    }
  }

  // **Strays.** A lone stray stays where it was, whatever else the movement hears.
  claim every tag in movement.tags {
    if (old @items).row(tag) is some(was) and (old self).is_lone_stray(was, movement, min_wash) {
      @items.row(tag) is some(item) and item.stage == was.stage and item.washes == was.washes
    }
  }

  @note_heard(movement, min_wash)
  spec midway = self
  if movement.place is :closet(closet) { @note_missed(closet, Set.of(movement.tags), movement.at) }

  // The sweep doesn't undo what was heard.
  prove every tag in movement.tags { @items.row(tag) == midway.items.row(tag) }
  prove @moved_since(old self, movement) == midway.moved_since(old self, movement)
}

// ## What a movement hears

fn State.note_heard(edit self, movement: Movement, min_wash: Duration) {
  proved require movement.has_no_repeats()
  claim every tag in movement.tags { @has_read(old self, tag, movement, min_wash) }
  claim every tag: Tag {
    movement.tags.has(tag) or @items.row(tag) == (old @items).row(tag)
  }

  claim @carts_made == old @carts_made + 1
  claim @follows(old self)
  claim State.save.calls.size <= movement.tags.size
  claim @closet_grew_by_at_most(old self, movement.place, movement.tags.size)

  seen = Sighting { place: movement.place, at: movement.at }
  heard = movement.tags.map(tag => @items.get(tag) else panic("only our tags are kept"))

  // Loads and bundles are counted before anything moves, so that the tags' order doesn't matter.
  tally = @tally(heard, seen.place)
  prove every i in 0..heard.size { @items.row(movement.tags[i]) == heard[i] }
  prove every item in heard {
    tally.loads.get(item.load(seen.place)) == some(@company_of(item, movement))
  }

  prove every item in heard { tally.bundle_of(item) == @bundle_of(item, movement) }
  moving = heard.count(item => {
    item.would_move(seen, tally.loads[item.load(seen.place)], tally.bundle_of(item), min_wash)
  })

  cart = @new_cart(moving)
  for index, found in heard {
    invariant @carts_made == cart.id
    invariant @follows(old self)
    invariant @closet_grew_by_at_most(old self, movement.place, index)
    invariant every tag: Tag {
      movement.tags[..index].has(tag) or @items.row(tag) == (old @items).row(tag)
    }

    invariant every i in 0..index {
      was = heard[i]
      (company, bundle) = (tally.loads[was.load(seen.place)], tally.bundle_of(was))
      @items.row(movement.tags[i]) is some(now)
        and was.after_read(seen, company, bundle, cart, min_wash) == now
        and was.would_move(seen, company, bundle, min_wash) == (now.stage != was.stage)
    }

    var item = found
    together = tally.loads[found.load(seen.place)]
    events = item.observe(seen, together, tally.bundle_of(found), cart, min_wash)
    @save(movement.tags[index], item, events)
  }

  prove moving == @moved_since(old self, movement)
}

// How much of each load and each bundle a movement heard, and how many came in with its items.
data Tally { loads: Map<Load, Int>, bundles: Map<BundleId, Bundle>, came_in: Map<Moment, Size> }

fn State.tally(self, heard: [Item], place: Place) -> Tally {
  claim every item in heard {
    result.loads.get(item.load(place))
      == some(heard.count(other => travel_together(item, other, place)))
  }

  claim every item in heard {
    if item.bundle_id() is some(id) {
      result.bundles.get(id) is some(bundle)
        and bundle.heard == heard.count(other => waits_in(other, id))
        and bundle.waiting == @waiting_in(id)
    }
  }

  claim every item in heard {
    if item.came_in_at() is some(at) { result.came_in.get(at) == some(@came_in(at)) }
  }

  var loads = Map<Load, Int>(), bundles = Map<BundleId, Bundle>()
  for done, item in heard {
    invariant every load: Load {
      (loads.get(load) else 0) == heard[..done].count(other => other.load(place) == load)
    }

    invariant every id: BundleId {
      (bundles.get(id)?.heard else 0) == heard[..done].count(other => waits_in(other, id))
    }

    invariant every id, bundle in bundles { bundle.waiting == @waiting_in(id) }

    loads.increment(item.load(place))
    id = item.bundle_id() else continue
    bundles.get_or_insert_by(id, () => @waiting_bundle(id)).heard += 1
  }

  var came_in = Map<Moment, Size>()
  for done, item in heard {
    invariant every other in heard[..done] {
      if other.came_in_at() is some(at) { came_in.get(at) == some(@came_in(at)) }
    }

    if item.came_in_at() is some(at) { came_in[at] = @items.count_by(it => it.came_in, at) }
  }

  Tally { loads, bundles, came_in }
}

fn State.waiting_bundle(self, id: BundleId) -> Bundle {
  Bundle { waiting: @items.count_by(it => it.bundle, id.key()) }
}

fn Tally.bundle_of(self, item: Item) -> Bundle {
  id = item.bundle_id() else return Bundle {}
  Bundle { ..@bundles[id], came_in: if item.came_in_at() is some(at) { @came_in[at] } else { 0 } }
}

// ## What a sweep misses

fn State.note_missed(edit self, closet: Closet, heard: Set<Tag>, at: Moment) {
  claim @carts_made == old @carts_made
  claim @follows(old self)
  claim State.save.calls.size <= max_swept_items
  claim every tag: Tag { @items.row(tag)?.washes == (old @items).row(tag)?.washes }
  claim every tag: Tag {
    @items.row(tag) == (old @items).row(tag)
      or (not heard.has(tag) and @has_missed(old self, tag, closet, at))
  }

  claim every tag: Tag {
    if (old self).sweep_reaches(tag, closet, max_swept_items) and not heard.has(tag) {
      @has_missed(old self, tag, closet, at)
    }
  }

  expected = @expected_in(closet)
  for done, tag in expected {
    invariant @follows(old self)
    invariant every other: Tag {
      if expected[..done].has(other) and not heard.has(other) {
        @has_missed(old self, other, closet, at)
      } else {
        @items.row(other) == (old @items).row(other)
      }
    }

    if heard.has(tag) { continue }
    var item = @items.get(tag) else panic("an index has only the table's keys")
    events = item.miss_sweep(closet, at)
    @save(tag, item, events)
  }
}

// Its stock comes first, so that a pile of doubts can't keep what's been taken on the shelves.
fn State.expected_in(self, closet: Closet) -> List<Tag> {
  claim readers.are_distinct(result) and result.size <= max_swept_items
  claim every tag in result { @items.row(tag) is some(item) and is_expected(item, closet) }
  claim every tag: Tag {
    if @sweep_reaches(tag, closet, max_swept_items) { result.has(tag) }
  }

  key = (closet.floor, closet.name)
  stocked = @items.all_with_key(it => it.shelf, key).limit(max_swept_items).keys()
  doubted = @items.all_with_key(it => it.doubt, key).limit(max_swept_items - stocked.size).keys()
  prove every tag in stocked {
    @items.row(tag) is some(item) and is_expected(item, closet) and item.stage == :stocked(closet)
  }

  stocked + doubted
}

// ## The terms that the claims use

spec fn State.has_read(
  self,
  before: State,
  tag: Tag,
  movement: Movement,
  min_wash: Duration,
) -> Bool {
  was = before.items.row(tag) else return false
  item = @items.row(tag) else return false
  seen = Sighting { place: movement.place, at: movement.at }
  cart = Cart { id: @carts_made, size: @moved_since(before, movement) }
  company = before.company_of(was, movement)
  was.after_read(seen, company, before.bundle_of(was, movement), cart, min_wash) == item
}

spec fn State.moved_since(self, before: State, movement: Movement) -> Int {
  movement.tags.count(tag => @items.row(tag)?.stage != before.items.row(tag)?.stage)
}

spec fn State.company_of(self, item: Item, movement: Movement) -> Int {
  movement.tags.count(
    tag => @items.row(tag) is some(other) and travel_together(item, other, movement.place)
  )
}

// They came on one cart, except that at the out lane all used linen is a load of its own.
spec fn travel_together(a: Item, b: Item, place: Place) -> Bool {
  if place is :dock_out and (is_used(a) or is_used(b)) { return is_used(a) and is_used(b) }
  a.cart.id == b.cart.id
}

spec fn is_used(item: Item) -> Bool { item.stage is :soiled(_) | :in_use(_) }

spec fn State.bundle_of(self, item: Item, movement: Movement) -> Bundle {
  id = item.bundle_id() else return Bundle {}
  Bundle {
    waiting: @waiting_in(id),
    heard: movement.tags.count(tag => @items.row(tag) is some(other) and waits_in(other, id)),
    came_in: if item.doubted is some(seen) and came_in_at(item, seen.at) {
      @came_in(seen.at)
    } else {
      0
    },
  }
}

spec fn came_in_at(item: Item, at: Moment) -> Bool {
  item.stage is :soiled(_)
    and not item.is_written_off
    and item.doubted == Sighting { place: :dock_in, at }
}

spec fn waits_in(item: Item, bundle_id: BundleId) -> Bool {
  not item.is_written_off and match bundle_id {
    :believed(cart_id) => item.stage is :soiled(_) and item.cart.id == cart_id
    :at_chute(floor, at) => item.stage is :stocked(_) | :in_use(_)
      and item.doubted == Sighting { place: :chute(floor), at }
  }
}

// The store only counts up to 1 << 50.
spec fn State.waiting_in(self, bundle_id: BundleId) -> Int {
  min(@items.rows_with(it => it.bundle, bundle_id.key()).size(), 1 << 50)
}

spec fn State.came_in(self, at: Moment) -> Int {
  min(@items.rows_with(it => it.came_in, at).size(), 1 << 50)
}

// It's all that was heard of a waiting bundle at the out lane, or of a larger cart anywhere.
spec fn State.is_lone_stray(self, item: Item, movement: Movement, min_wash: Duration) -> Bool {
  bundle = @bundle_of(item, movement)
  if movement.place is :dock_out and bundle.heard == 1 and bundle.waiting >= 3 { return true }
  @company_of(item, movement) == 1
    and item.cart.size > 1
    and not item.backs_up(Sighting { place: movement.place, at: movement.at }, min_wash)
    and not item.is_written_off
    and not (item.stage is :in_use(_) and movement.place is :chute(_))
}

spec fn State.has_missed(self, before: State, tag: Tag, closet: Closet, at: Moment) -> Bool {
  was = before.items.row(tag) else return false
  item = @items.row(tag) else return false
  is_expected(was, closet) and was.after_miss(closet, at) == item
}

spec fn is_expected(item: Item, closet: Closet) -> Bool {
  not item.is_written_off
    and (item.stage == :stocked(closet) or item.doubted?.place == :closet(closet))
}

// The closet expects it, and there's room for the closet's stock, or for its doubts as well.
spec fn State.sweep_reaches(self, tag: Tag, closet: Closet, room: Int) -> Bool {
  item = @items.row(tag) else return false
  doubts = if item.stage == :stocked(closet) { 0 } else { @doubted_in(closet) }
  is_expected(item, closet) and @stocked_in(closet) + doubts <= room
}

spec fn State.stocked_in(self, closet: Closet) -> Int {
  @items.rows_with(it => it.shelf, (closet.floor, closet.name)).size()
}

spec fn State.doubted_in(self, closet: Closet) -> Int {
  @items.rows_with(it => it.doubt, (closet.floor, closet.name)).size()
}

spec fn State.closet_grew_by_at_most(self, before: State, place: Place, count: Int) -> Bool {
  :closet(closet) = place else return true
  stocked = @stocked_in(closet) - before.stocked_in(closet)
  stocked <= count and stocked + @doubted_in(closet) - before.doubted_in(closet) <= count
}
