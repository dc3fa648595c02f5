// One piece of linen, as it's saved, and the changes that can be made to it. judge.stet decides
// which of them a read makes.
part judge, read_claims, proofs/items, proofs/trips

import server/store
import ./evidence { bears_out, BundleId, Cart, Company, Headcount, is_convincing, Load, load_of }
import ./names { Name, Tag }
import ./places { Closet, Floor, passes_laundry, Place, Stage, Stop }

// Readers miss tags, so it takes this many sweeps in a row to show that an item has left its shelf.
const sweeps_to_leave = 3

// Two closets may be missing an item at once, and its saved record has one number for both. In
// `sweeps_missed`, the units count its own closet's misses, and the tens a doubted closet's.
const doubted_miss = 10

// An item's trail has this many of its last places. If the last read by a lane or a chute is older,
// it follows them.
const places_shown = 4

// `ended` is when its movement's last burst arrived. In older records, that's `at`.
pub data Sighting { place: Place, at: Moment, ended: Moment? = none }

// This is the same for all the items that one movement heard.
pub fn Sighting.movement_end(self) -> Moment { @ended else @at }

// One of a chute's movements.
pub data Fall { floor: Floor, ended: Moment }

// A line of an item's history. `stage` is where that left it.
pub data Event { at: Moment, kind: EventKind, stage: Stage }
pub type EventKind = added | moved | washed | written_off | returned | retagged

pub type Item {
  pub readonly kind: Name,
  pub readonly stage: Stage = :received,  // If it's written off, this is where it was lost.
  pub readonly is_written_off: Bool = false,
  pub readonly washes: Size = 0,
  pub readonly confirmed_at: Moment,        // when there was last good evidence of its stage
  pub readonly trail: List<Sighting> = [],  // where it was last heard, strays too, newest first
  pub readonly cart: Cart,                  // what it came to this stage with
  pub readonly doubted: Sighting? = none,
  fall: Fall? = none,                  // a chute's doubted read, once a later doubt has replaced it
  pub readonly intake_size: Size = 0,  // the most that the in lane has heard while doubting it
  sweeps_missed: Int = 0,
  pub readonly new_tag: Tag? = none,  // its latest, if it has been retagged
}
  // So one more miss can't carry from the units into the tens.
  claim @sweeps_missed >= 0
  claim if @stage is :stocked(_) { @sweeps_missed % doubted_miss < sweeps_to_leave }

pub Item is store.Row, Equal

// `delivery` is the items that were added with it.
pub fn Item.new(kind: Name, delivery: Cart, now: Moment) -> Item {
  Item { kind, cart: delivery, confirmed_at: now }
}

// The one state that it's in.
pub fn Item.state_label(self) -> Text {
  if @is_written_off { "written-off" } else { @stage.label() }
}

pub fn Item.last_places(self) -> [Sighting] { @trail.first_items(places_shown) }

pub fn Item.load(self, place: Place) -> Load { load_of(@cart, @stage, place) }

// What it went down the chute with, for as long as it waits to leave.
pub fn Item.bundle_id(self) -> BundleId? {
  if @is_written_off { return none }
  if @stage is :soiled(_) { return :believed(@cart.id) }
  fall = try @doubted_fall()
  :at_chute(fall.floor, fall.ended)
}

// The last read that a chute doubted, if it's stocked or in use and hasn't been confirmed since.
pub fn Item.doubted_fall(self) -> Fall? {
  if @stage is not :stocked(_) | :in_use(_) { return none }
  if @doubted is some(seen) and seen.place is :chute(floor) {
    Fall { floor, ended: seen.movement_end() }
  } else {
    @fall
  }
}

// Which of the in lane's movements heard it last.
pub fn Item.intake_id(self) -> Moment? { (try @last_heard_at(:dock_in)).movement_end() }

// Which of the in lane's movements doubted it, if it's in a bundle that may be back clean.
pub fn Item.came_in_at(self) -> Moment? {
  doubted = try @doubted
  if @bundle_id() is not none and doubted.place is :dock_in { doubted.movement_end() } else { none }
}

fn Item.last_heard_at(self, stop: Stop) -> Sighting? {
  @trail.first_where(seen => seen.place.stop() == stop)
}

// Whether `observe` would put the item on the movement's cart.
pub fn Item.would_move(self, seen: Sighting, company: Company, min_wash: Duration) -> Bool {
  @judge(seen, company, min_wash) is :move | :move_via(_)
}

// Fits a sighting to the loop, and returns what to add to the item's history. `cart` is all the
// items that this movement moves.
pub fn Item.observe(
  edit self,
  seen: Sighting,
  company: Company,
  cart: Cart,
  min_wash: Duration,
) -> List<Event> {
  spec together = company.load_heard
  spec bundle = company.bundle

  // **Repeats.** A read at the place where an item already is adds no wash, and doesn't move it.
  claim if (old @stage).is_at(seen.place) { @washes == old @washes and @stage == old @stage }

  // A wash leaves the item where it was read, so the next read there is a repeat.
  claim @washes == old @washes or (@washes == old @washes + 1 and @stage.is_at(seen.place))

  // Nothing is washed faster than the laundry can work.
  claim if @washes != old @washes and (old self).is_in_order(seen) {
    seen.at - old @confirmed_at >= min_wash
  }

  // The in lane alone never adds a wash, however many it hears. The out lane has to have heard the
  // item leave, or a closet has to hear it.
  claim if @washes != old @washes { (old self).was_heard_leaving() or seen.place is :closet(_) }

  // **Strays.** One read of one item from a larger cart leaves it as it was, unless an earlier read
  // backs it up, or the item has been written off, or has gone from a room to a chute.
  claim if together == 1
      and (old @cart).size > 1
      and not (old self).backs_up(seen, min_wash)
      and not old @is_written_off
      and not (old @stage is :in_use(_) and seen.place is :chute(_)) {
    @stage == old @stage and @washes == old @washes and @cart == old @cart and result.is_empty()
  }

  // Only a read that was really made can back up a later one, and a move leaves none in doubt.
  claim @doubted is none
    or (@stage == old @stage and (@doubted == seen or @doubted == old @doubted))
  claim every earlier in @trail { earlier == seen or (old @trail).has(earlier) }

  // A wash may hang on these reads, so no read elsewhere makes the item forget the last of them.
  claim @keeps_track(old self, seen, :chute)
  claim @keeps_track(old self, seen, :dock_out)
  claim @keeps_track(old self, seen, :dock_in)

  // **Bundles.** Only a chute takes an item out of its bundle without moving or confirming it.
  claim if (old self).bundle_id() is some(id) and seen.place is not :chute(_) {
    @bundle_id() == id or @stage.is_at(seen.place)
  }

  // The out lane doesn't move the only item that it reads of a bundle that's still waiting.
  spec is_lone_in_bundle =
    (old self).bundle_id() is not none and bundle.heard == 1 and bundle.size >= 3
  claim if is_lone_in_bundle and seen.place is :dock_out {
    @stage == old @stage and result.is_empty()
  }

  // **Returning carts.** It remembers how many the in lane heard with it, until it's confirmed.
  claim if seen.place is :dock_in and @doubted != old @doubted and @doubted is not none {
    @intake_size == max(company.intake.size, company.movement_size)
  }

  claim @intake_size == old @intake_size or seen.place is :dock_in or @stage.is_at(seen.place)

  // A tag or two then change nothing at the out lane or a chute, and a closet has to hear them
  // twice, unless they're with half as many as came in.
  spec is_bundled = (old self).bundle_id() is not none
  spec is_stray_of_return = (is_bundled or (old @stage is :in_use(_) and not old @is_written_off))
    and (if bundle.size > 0 { bundle.heard < 3 } else { together < 3 })
    and 2 * together < company.intake.size
    and 2 * company.intake.heard < company.intake.size
  claim if is_stray_of_return and seen.place is :chute(_) | :dock_out {
    self == Item { ..old self, trail: @trail }
  }

  claim if is_stray_of_return and seen.place is :closet(_) and (old @doubted)?.place != seen.place {
    @stage == old @stage and @washes == old @washes
  }

  // Nor does any reader take less than half of a bundle that it may have brought back, at one read.
  spec came_in = is_bundled and (old @doubted)?.place is some(:dock_in)
  spec is_under_half = came_in and 2 * bundle.heard < bundle.size
  spec is_at_most_half =
    is_bundled and (old self).heard_back(min_wash) is not none and 2 * bundle.heard <= bundle.size
  claim if (is_under_half and seen.place is :dock_out | :closet(_))
      or (is_at_most_half and seen.place is :chute(_)) {
    @stage == old @stage and @washes == old @washes
  }

  // Otherwise, a cart of three or more that's mostly read is always believed, at a chute or on its
  // way out.
  spec is_held_back = is_stray_of_return
    or if seen.place is :dock_out { is_lone_in_bundle or is_under_half } else { is_at_most_half }
  claim if together >= 3
      and not is_held_back
      and 2 * together > (old @cart).size
      and seen.place is :chute(_) | :dock_out {
    @stage.is_at(seen.place)
  }

  // Linen that's sent out and comes back with most of its cart always gets its wash.
  spec is_sent_out = old @stage is :at_laundry and (old @doubted) is none
  spec has_had_time = seen.at - old @confirmed_at >= min_wash
  claim if is_sent_out
      and has_had_time
      and seen.place is :dock_in
      and 2 * together > (old @cart).size {
    @washes == old @washes + 1 and @stage is :received
  }

  // **Shelves.** A closet stocks most of a received cart at once, and any item at its second read.
  spec is_delivered = old @stage is :received and 2 * together > (old @cart).size
  claim if seen.place is :closet(closet) and (is_delivered or (old @doubted)?.place == seen.place) {
    @stage == :stocked(closet)
  }

  // Only a closet's own read stocks an item there, renews it, or undoes its misses.
  claim if @stage is :stocked(closet) {
    if seen.place == :closet(closet) {
      @confirmed_at == seen.at and @shelf_misses() == 0 and @doubted is none
    } else {
      @stage == old @stage
        and @confirmed_at == old @confirmed_at
        and @shelf_misses() == (old self).shelf_misses()
    }
  }

  // Likewise, only its own read begins a closet's doubt, or undoes the misses that count against
  // it.
  claim if @doubted?.place is some(:closet(closet)) {
    if seen.place == :closet(closet) {
      @doubt_misses() == 0
    } else {
      @doubted == old @doubted and @doubt_misses() == (old self).doubt_misses()
    }
  }

  // **Carts.** An item joins the movement's cart just when its stage changes, as was foretold.
  claim (old self).would_move(seen, company, min_wash) == (@stage != old @stage)
  claim if @stage == old @stage {
    @cart == old @cart
  } else {
    @cart == cart and @stage.is_at(seen.place)
  }

  // **Returns.** Any read brings back a written-off item, as the same kind and with its washes.
  claim not @is_written_off and @kind == old @kind and @washes >= old @washes
  claim if old @is_written_off { result.first()?.kind == :returned }

  // It's then where it was read, unless the in lane may have caught it on its way out.
  spec may_be_leaving =
    old @stage is :soiled(_) | :in_use(_) or (old @stage is :at_laundry and not has_had_time)
  claim if old @is_written_off and not (seen.place is :dock_in and may_be_leaving) {
    @stage.is_at(seen.place)
  }

  // Its latest tag stays, whichever was read.
  claim @new_tag == old @new_tag

  // Its history gets a line for each wash.
  claim result.count(event => event.kind is :washed) == @washes - old @washes

  verdict = @judge(seen, company, min_wash)
  @extend_trail(seen)
  var events = List<Event>()
  if @is_written_off {
    @is_written_off = false
    events.push(Event { at: seen.at, kind: :returned, stage: @stage })
  }

  match verdict {
    :confirm => @confirm(seen.at)
    :move => @arrive(seen, cart, min_wash, edit events)
    :move_via(doubted) => {
      @arrive(doubted, cart, min_wash, edit events)
      @arrive(seen, cart, min_wash, edit events)
    }
    :doubt => {
      @fall = @doubted_fall()
      if seen.place is :dock_in {
        @intake_size = max(company.intake.size, company.movement_size)
      }

      @set_doubt(seen)
    }
    :ignore => {}
  }

  events
}

// The two closets whose shelves it may be on, so that their sweeps count against it.
pub fn Item.own_closet(self) -> Closet? {
  if @stage is :stocked(closet) and not @is_written_off { closet } else { none }
}

pub fn Item.doubted_closet(self) -> Closet? {
  :closet(closet) = (try @doubted).place else return none
  if @is_written_off or @stage == :stocked(closet) { none } else { closet }
}

// How many sweeps in a row have missed it, at its own closet and at one where it's in doubt.
spec fn Item.shelf_misses(self) -> Int { @sweeps_missed % 10 }
spec fn Item.doubt_misses(self) -> Int { @sweeps_missed / 10 }

// Notes that a closet swept its shelves without hearing it.
pub fn Item.miss_sweep(edit self, closet: Closet, at: Moment) -> List<Event> {
  // The third miss in a row takes an item off that closet's shelf. No other closet's miss counts.
  spec shelf_misses = (old self).shelf_misses()
  claim if old @stage != :stocked(closet) {
    @stage == old @stage and @shelf_misses() == shelf_misses and result.is_empty()
  } else if shelf_misses < 2 {
    @stage == old @stage and @shelf_misses() == shelf_misses + 1 and result.is_empty()
  } else {
    @stage == :in_use(closet) and result == [Event { at, kind: :moved, stage: @stage }]
  }

  // The third miss in a row clears a doubt at that closet. No other closet's miss counts.
  spec doubt_misses = (old self).doubt_misses()
  claim if (old @doubted)?.place != :closet(closet) {
    @doubted == old @doubted and @doubt_misses() == doubt_misses
  } else if doubt_misses < 2 {
    @doubted == old @doubted and @doubt_misses() == doubt_misses + 1
  } else {
    @doubted is none
  }

  // It changes nothing else, such as the washes or when the item was last confirmed.
  claim self == Item { ..old self, stage: @stage, doubted: @doubted, sweeps_missed: @sweeps_missed }

  if @doubted?.place == :closet(closet) {
    @sweeps_missed += doubted_miss
    if @sweeps_missed / doubted_miss >= sweeps_to_leave { @set_doubt(none) }
  }

  if @stage != :stocked(closet) { return [] }
  @sweeps_missed += 1
  if @sweeps_missed % doubted_miss < sweeps_to_leave { return [] }
  @stage = :in_use(closet)
  [Event { at, kind: :moved, stage: @stage }]
}

pub fn Item.write_off(edit self, at: Moment) -> List<Event> {
  claim identical(self, Item { ..old self, is_written_off: true })

  if @is_written_off { return [] }
  @is_written_off = true
  [Event { at, kind: :written_off, stage: @stage }]
}

pub fn Item.retag(edit self, new_tag: Tag, at: Moment) -> List<Event> {
  claim @is_retagged(old self, new_tag)

  @new_tag = new_tag
  [Event { at, kind: :retagged, stage: @stage }]
}

// It has that latest tag, and is otherwise just as it was.
pub spec fn Item.is_retagged(self, before: Item, new_tag: Tag) -> Bool {
  identical(self, Item { ..before, new_tag })
}

pub fn Item.extend_trail(edit self, seen: Sighting) {
  claim self == Item { ..old self, trail: @trail }
  claim every earlier in @trail { earlier == seen or (old @trail).has(earlier) }
  claim @keeps_track(old self, seen, :chute)
  claim @keeps_track(old self, seen, :dock_out)
  claim @keeps_track(old self, seen, :dock_in)

  if @trail.first()?.place == seen.place { @trail[0] = seen } else { @trail.insert(0, seen) }
  if @trail.size <= places_shown { return }
  older = @trail.split_off(places_shown)
  @remember(:dock_in, older)
  @remember(:dock_out, older)
  @remember(:chute, older)
}

fn Item.remember(edit self, stop: Stop, older: [Sighting]) {
  if @last_heard_at(stop) is not none { return }
  if older.first_where(seen => seen.place.stop() == stop) is some(last) { @trail.push(last) }
}

fn Item.set_doubt(edit self, doubted: Sighting?) {
  @doubted = doubted
  @sweeps_missed %= doubted_miss
}

fn Item.confirm(edit self, at: Moment) {
  @confirmed_at = at
  @doubted = none
  @fall = none
  @intake_size = 0
  @sweeps_missed = 0
}

// Takes the sighting as true. Any stops between the item's stage and this place were missed.
fn Item.arrive(
  edit self,
  seen: Sighting,
  cart: Cart,
  min_wash: Duration,
  edit events: List<Event>,
) {
  was_washed = passes_laundry(@stage, seen.place) and seen.at - @confirmed_at >= min_wash
  @confirm(seen.at)
  if @stage.is_at(seen.place) { return }

  if was_washed { @washes += 1 }
  @stage = seen.place.stage()
  @cart = cart
  kind: EventKind = if was_washed { :washed } else { :moved }
  events.push(Event { at: seen.at, kind, stage: @stage })
}
