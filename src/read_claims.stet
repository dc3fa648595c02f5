// What `Item.observe` is proved to do. None of this runs, and it's written apart from the rules in
// judge.stet so that one slip can't change both.
part of items

// What one call of `observe` is given. In the claims below, `after` is the item that it leaves.
spec data Observation {
  before: Item,
  seen: Sighting,
  company: Company,
  cart: Cart,
  min_wash: Duration,
}

// ## Washes

// A read at the place where an item already is adds no wash, and doesn't move it. A wash leaves the
// item where it was read, so the next read there is such a repeat.
spec fn Observation.repeat_adds_no_wash(self, after: Item) -> Bool {
  is_washed_here = after.washes == @before.washes + 1 and after.stage.is_at(@seen.place)
  (if @before.stage.is_at(@seen.place) { @stays_put(after) })
    and (after.washes == @before.washes or is_washed_here)
}

// Nothing is washed faster than the laundry can work. Nor is the in lane enough, however many it
// hears. The out lane has to have heard the item leave, or a closet has to hear it.
spec fn Observation.wash_needs_time_and_a_witness(self, after: Item) -> Bool {
  if after.washes != @before.washes {
    (if @before.is_in_order(@seen) { @has_had_time() })
      and (@before.was_heard_leaving() or @seen.place is :closet(_))
  }
}

// ## Strays

// One read of one item from a larger cart leaves it as it was, unless an earlier read backs it up,
// or the item has been written off, or has gone from a room to a chute.
spec fn Observation.lone_stray_moves_nothing(self, after: Item, events: [Event]) -> Bool {
  if @company.load_heard == 1
      and @before.cart.size > 1
      and not @before.backs_up(@seen, @min_wash)
      and not @before.is_written_off
      and not (@before.stage is :in_use(_) and @seen.place is :chute(_)) {
    @stays_put(after) and after.cart == @before.cart and events.is_empty()
  }
}

// Only a read that was really made can back up a later one, and a move leaves none in doubt.
spec fn Observation.remembers_only_real_reads(self, after: Item) -> Bool {
  is_real_doubt = after.doubted == @seen or after.doubted == @before.doubted
  (after.doubted is none or (after.stage == @before.stage and is_real_doubt))
    and every earlier in after.trail { earlier == @seen or @before.trail.has(earlier) }
}

// A wash may hang on these reads, so no read elsewhere makes the item forget the last of them.
spec fn Observation.remembers_lanes_and_chute(self, after: Item) -> Bool {
  after.keeps_track(@before, @seen, :chute)
    and after.keeps_track(@before, @seen, :dock_out)
    and after.keeps_track(@before, @seen, :dock_in)
}

// ## Bundles

// Only a chute takes an item out of its bundle without moving or confirming it. The out lane
// doesn't move the only item that it reads of a bundle that's still waiting.
spec fn Observation.bundle_stays_together(self, after: Item, events: [Event]) -> Bool {
  keeps_bundle = after.bundle_id() == @before.bundle_id() or after.stage.is_at(@seen.place)
  (if @is_bundled() and @seen.place is not :chute(_) { keeps_bundle })
    and if @is_lone_in_bundle() and @seen.place is :dock_out {
      after.stage == @before.stage and events.is_empty()
    }
}

spec fn Observation.is_bundled(self) -> Bool { @before.bundle_id() is not none }

spec fn Observation.is_lone_in_bundle(self) -> Bool {
  @is_bundled() and @company.bundle.heard == 1 and @company.bundle.size >= 3
}

// ## Returning carts

// An item remembers how many the in lane heard with it, until it's confirmed.
spec fn Observation.remembers_intake(self, after: Item) -> Bool {
  if @seen.place is not :dock_in {
    return after.intake_size == @before.intake_size or after.stage.is_at(@seen.place)
  }

  if after.doubted != @before.doubted and after.doubted is not none {
    after.intake_size == max(@company.intake.size, @company.movement_size)
  }
}

// A stray of a returning cart changes nothing at the out lane or a chute, and a closet has to hear
// it twice. Nor does any reader take less than half of a returning bundle at one read.
spec fn Observation.returning_cart_stays_together(self, after: Item) -> Bool {
  is_only_noted = after == Item { ..@before, trail: after.trail }
  match @seen.place {
    :chute(_) => (if @is_stray_of_return() { is_only_noted })
      and if @is_at_most_half() { @stays_put(after) }
    :dock_out => (if @is_stray_of_return() { is_only_noted })
      and if @is_under_half() { @stays_put(after) }
    :closet(_) => {
      is_first_read = @before.doubted?.place != @seen.place
      if (@is_stray_of_return() and is_first_read) or @is_under_half() { @stays_put(after) }
    }
    :dock_in => true
  }
}

// It's one of a tag or two of used linen, with fewer than half as many as came in.
spec fn Observation.is_stray_of_return(self) -> Bool {
  Company { load_heard, bundle, intake, .. } = @company
  (@is_bundled() or (@before.stage is :in_use(_) and not @before.is_written_off))
    and (if bundle.size > 0 { bundle.heard < 3 } else { load_heard < 3 })
    and 2 * load_heard < intake.size
    and 2 * intake.heard < intake.size
}

spec fn Observation.is_under_half(self) -> Bool {
  @is_bundled()
    and @before.doubted?.place is some(:dock_in)
    and 2 * @company.bundle.heard < @company.bundle.size
}

spec fn Observation.is_at_most_half(self) -> Bool {
  @is_bundled()
    and @before.heard_back(@min_wash) is not none
    and 2 * @company.bundle.heard <= @company.bundle.size
}

// ## Carts

// Unless the claims above hold it back, a cart of three or more that's mostly read is always
// believed, at a chute or on its way out.
spec fn Observation.most_of_a_cart_is_believed(self, after: Item) -> Bool {
  is_held_back = @is_stray_of_return()
    or if @seen.place is :dock_out {
      @is_lone_in_bundle() or @is_under_half()
    } else {
      @is_at_most_half()
    }

  if @company.load_heard >= 3
      and @is_most_of_cart()
      and not is_held_back
      and @seen.place is :chute(_) | :dock_out {
    after.stage.is_at(@seen.place)
  }
}

// Linen that's sent out and comes back with most of its cart always gets its wash.
spec fn Observation.cart_that_comes_back_is_washed(self, after: Item) -> Bool {
  is_sent_out = @before.stage is :at_laundry and @before.doubted is none
  if is_sent_out and @has_had_time() and @seen.place is :dock_in and @is_most_of_cart() {
    after.washes == @before.washes + 1 and after.stage is :received
  }
}

// An item joins the movement's cart just when its stage changes, as `would_move` foretold.
spec fn Observation.joins_cart_if_it_moves(self, after: Item) -> Bool {
  has_moved = after.stage != @before.stage
  @before.would_move(@seen, @company, @min_wash) == has_moved
    and if has_moved {
      after.cart == @cart and after.stage.is_at(@seen.place)
    } else {
      after.cart == @before.cart
    }
}

// ## Shelves

// A closet stocks most of a received cart at once, and any item at its second read.
spec fn Observation.closet_stocks_it(self, after: Item) -> Bool {
  is_delivered = @before.stage is :received and @is_most_of_cart()
  if @seen.place is :closet(closet) and (is_delivered or @before.doubted?.place == @seen.place) {
    after.stage == :stocked(closet)
  }
}

// Only a closet's own read stocks an item there, renews it, or undoes its misses.
spec fn Observation.only_its_closet_renews_stock(self, after: Item) -> Bool {
  :stocked(closet) = after.stage else return true
  if @seen.place == :closet(closet) {
    after.confirmed_at == @seen.at and after.shelf_misses == 0 and after.doubted is none
  } else {
    after.stage == @before.stage
      and after.confirmed_at == @before.confirmed_at
      and after.shelf_misses == @before.shelf_misses
  }
}

// Likewise, only its own read begins a closet's doubt, or undoes the misses that count against it.
spec fn Observation.only_its_closet_renews_a_doubt(self, after: Item) -> Bool {
  some(:closet(closet)) = after.doubted?.place else return true
  if @seen.place == :closet(closet) {
    after.doubt_misses == 0
  } else {
    after.doubted == @before.doubted and after.doubt_misses == @before.doubt_misses
  }
}

// ## Write-offs and history

// Any read brings back a written-off item. It's then where it was read, unless the in lane may have
// caught it on its way out.
spec fn Observation.written_off_item_returns(self, after: Item, events: [Event]) -> Bool {
  may_be_leaving = @before.stage is :soiled(_) | :in_use(_)
    or (@before.stage is :at_laundry and not @has_had_time())
  not after.is_written_off
    and if @before.is_written_off {
      events.first()?.kind == :returned
        and (after.stage.is_at(@seen.place) or (@seen.place is :dock_in and may_be_leaving))
    }
}

// It keeps its kind, its latest tag and its washes, and its history gets a line for each new one.
spec fn Observation.keeps_its_record(self, after: Item, events: [Event]) -> Bool {
  after.kind == @before.kind
    and after.new_tag == @before.new_tag
    and after.washes >= @before.washes
    and events.count(event => event.kind is :washed) == after.washes - @before.washes
}

// ## The terms that several claims use

spec fn Observation.stays_put(self, after: Item) -> Bool {
  after.stage == @before.stage and after.washes == @before.washes
}

spec fn Observation.has_had_time(self) -> Bool { @seen.at - @before.confirmed_at >= @min_wash }

spec fn Observation.is_most_of_cart(self) -> Bool { 2 * @company.load_heard > @before.cart.size }

// This is false if the clock was set back.
spec fn Item.is_in_order(self, seen: Sighting) -> Bool {
  if @doubted is some(doubted) { @confirmed_at <= doubted.at <= seen.at }
}

// Whether `seen` is the second read to tell the same story, and so isn't a lone one.
pub spec fn Item.backs_up(self, seen: Sighting, min_wash: Duration) -> Bool {
  match seen.place {
    :closet(_) => @doubted?.place == seen.place or @doubted?.place is some(:dock_in)
    :chute(_) => false
    :dock_out => @doubted?.place is some(:chute(_))
    :dock_in => (@doubted is some(left) and is_laundry_trip(left, seen, min_wash))
      or (@may_be_soiled() and any earlier in @trail {
        earlier.at > @confirmed_at and is_laundry_trip(earlier, seen, min_wash)
      })
  }
}

spec fn is_laundry_trip(left: Sighting, back: Sighting, min_wash: Duration) -> Bool {
  left.place is :dock_out and back.at - left.at >= min_wash
}

// It may be soiled, and the out lane has heard it since, without being believed.
spec fn Item.may_have_left(self) -> Bool {
  @may_be_soiled() and any seen in @trail { seen.place is :dock_out and seen.at > @confirmed_at }
}

spec fn Item.was_heard_leaving(self) -> Bool {
  @stage is :at_laundry or @doubted?.place is some(:dock_out) or @may_have_left()
}

spec fn Item.keeps_track(self, before: Item, seen: Sighting, stop: Stop) -> Bool {
  @last_heard_at(stop) == if seen.place.stop() == stop { seen } else { before.last_heard_at(stop) }
}
