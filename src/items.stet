// One piece of linen, as it's saved, and the changes that can be made to it. judge.stet decides
// which of them a read makes.
part judge, older_records/items, read_claims, proofs/items, proofs/trips

import server/store
import ./evidence {
  bears_out, BundleId, Cart, Company, Headcount, IntakeId, is_convincing, Load, load_of,
}
import ./names { Name, Tag }
import ./places { Closet, Floor, passes_laundry, Place, Stage, Stop }

// Readers miss tags, so it takes this many sweeps in a row to show that an item has left its shelf.
const sweeps_to_leave = 3

// An item's trail has this many of its last places. If the last read by a lane or a chute is older,
// it follows them.
const places_shown = 4

// `ended` is when its movement's last burst arrived, so all the items that it heard share that.
pub data Sighting { place: Place, at: Moment, ended: Moment }

// A line of an item's history. `stage` is where that left it.
pub data Event { at: Moment, kind: EventKind, stage: Stage }
pub type EventKind = added | moved | washed | written_off | returned | retagged

// How many sweeps in a row have missed an item.
type Misses = Int where it >= 0

pub type Item {
  pub readonly kind: Name,
  pub readonly stage: Stage = :received,  // If it's written off, this is where it was lost.
  pub readonly is_written_off: Bool = false,
  pub readonly washes: Size = 0,
  pub readonly confirmed_at: Moment,        // when there was last good evidence of its stage
  pub readonly trail: List<Sighting> = [],  // where it was last heard, strays too, newest first
  pub readonly cart: Cart,                  // what it came to this stage with
  pub readonly new_tag: Tag? = none,        // its latest, if it has been retagged

  // The rest is what has happened since it was last confirmed.
  pub readonly doubted: Sighting? = none,         // the last read that was doubted
  pub readonly doubted_bundle: BundleId? = none,  // what it fell with, if a chute doubted that
  pub readonly intake_size: Size = 0,             // of the largest intake that it was doubted in
  shelf_misses: Misses = 0,                       // by its own closet
  doubt_misses: Misses = 0,                       // by the closet where it's in doubt
}
  claim if @stage is :stocked(_) { @shelf_misses < sweeps_to_leave }

  // A chute's doubt puts a stocked or used item in a bundle, which outlasts any doubt elsewhere.
  claim if @stage is not :stocked(_) | :in_use(_) {
    @doubted_bundle is none
  } else if @doubted is some(seen) and seen.place is :chute(floor) {
    @doubted_bundle == :at_chute(floor, seen.ended)
  } else {
    @doubted_bundle is not some(:believed(_))
  }

pub Item is Equal

// older_records/items.stet has the first version.
pub Item is store.Row {
  version = 2
  fn upgrade(take old: ItemV1) -> Item { old.upgrade() }
}

// `delivery` is the items that were added with it.
pub fn Item.new(kind: Name, delivery: Cart, now: Moment) -> Item {
  Item { kind, cart: delivery, confirmed_at: now }
}

// The one state that it's in.
pub fn Item.state_label(self) -> Text {
  if @is_written_off { "written-off" } else { @stage.label() }
}

pub fn Item.last_places(self) -> [Sighting] { @trail.first_items(places_shown) }

pub fn Item.load(self, place: Place) -> Load { load_of(@cart, @stage, place) }

// What it went down the chute with, for as long as it waits to leave.
pub fn Item.bundle_id(self) -> BundleId? {
  if @is_written_off { return none }
  if @stage is :soiled(_) { :believed(@cart.id) } else { @doubted_bundle }
}

// What it was with when the in lane last heard it.
pub fn Item.intake_id(self) -> IntakeId? { @last_heard_at(:dock_in)?.ended }

fn Item.last_heard_at(self, stop: Stop) -> Sighting? {
  @trail.first_where(seen => seen.place.stop() == stop)
}

// Whether `observe` would put the item on the movement's cart.
pub fn Item.would_move(self, seen: Sighting, company: Company, min_wash: Duration) -> Bool {
  @judge(seen, company, min_wash) is :move | :move_via(_)
}

// Fits a sighting to the loop, and returns what to add to the item's history. `cart` is all the
// items that this movement moves.
pub fn Item.observe(
  edit self,
  seen: Sighting,
  company: Company,
  cart: Cart,
  min_wash: Duration,
) -> List<Event> {
  // read_claims.stet spells out each of these.
  spec read = Observation { before: old self, seen, company, cart, min_wash }
  claim read.repeat_adds_no_wash(self)
  claim read.wash_needs_time_and_a_witness(self)
  claim read.lone_stray_moves_nothing(self, result)
  claim read.remembers_only_real_reads(self)
  claim read.remembers_lanes_and_chute(self)
  claim read.bundle_stays_together(self, result)
  claim read.remembers_intake(self)
  claim read.returning_cart_stays_together(self)
  claim read.most_of_a_cart_is_believed(self)
  claim read.cart_that_comes_back_is_washed(self)
  claim read.joins_cart_if_it_moves(self)
  claim read.closet_stocks_it(self)
  claim read.only_its_closet_renews_stock(self)
  claim read.only_its_closet_renews_a_doubt(self)
  claim read.written_off_item_returns(self, result)
  claim read.keeps_its_record(self, result)

  verdict = @judge(seen, company, min_wash)
  @extend_trail(seen)
  var events = List<Event>()
  if @is_written_off {
    @is_written_off = false
    events.push(Event { at: seen.at, kind: :returned, stage: @stage })
  }

  match verdict {
    :confirm => @confirm(seen.at)
    :move => @arrive(seen, cart, min_wash, edit events)
    :move_via(doubted) => {
      @arrive(doubted, cart, min_wash, edit events)
      @arrive(seen, cart, min_wash, edit events)
    }
    :doubt => @doubt(seen, company)
    :ignore => {}
  }

  events
}

// The two closets whose shelves it may be on, so that their sweeps count against it.
pub fn Item.own_closet(self) -> Closet? {
  if @stage is :stocked(closet) and not @is_written_off { closet } else { none }
}

pub fn Item.doubted_closet(self) -> Closet? {
  :closet(closet) = (try @doubted).place else return none
  if @is_written_off or @stage == :stocked(closet) { none } else { closet }
}

// Notes that a closet swept its shelves without hearing it.
pub fn Item.miss_sweep(edit self, closet: Closet, at: Moment) -> List<Event> {
  // The third miss in a row takes an item off that closet's shelf. No other closet's miss counts.
  spec shelf_misses = old @shelf_misses
  claim if old @stage != :stocked(closet) {
    @stage == old @stage and @shelf_misses == shelf_misses and result.is_empty()
  } else if shelf_misses < 2 {
    @stage == old @stage and @shelf_misses == shelf_misses + 1 and result.is_empty()
  } else {
    @stage == :in_use(closet) and result == [Event { at, kind: :moved, stage: @stage }]
  }

  // The third miss in a row clears a doubt at that closet. No other closet's miss counts.
  spec doubt_misses = old @doubt_misses
  claim if (old @doubted)?.place != :closet(closet) {
    @doubted == old @doubted and @doubt_misses == doubt_misses
  } else if doubt_misses < 2 {
    @doubted == old @doubted and @doubt_misses == doubt_misses + 1
  } else {
    @doubted is none
  }

  // It changes nothing else, such as the washes or when the item was last confirmed.
  claim self == Item {
    ..old self,
    stage: @stage,
    doubted: @doubted,
    shelf_misses: @shelf_misses,
    doubt_misses: @doubt_misses,
  }

  if @doubted?.place == :closet(closet) {
    @doubt_misses += 1
    if @doubt_misses >= sweeps_to_leave {
      @doubted = none
      @doubt_misses = 0
    }
  }

  if @stage != :stocked(closet) { return [] }
  @shelf_misses += 1
  if @shelf_misses < sweeps_to_leave { return [] }
  @stage = :in_use(closet)
  [Event { at, kind: :moved, stage: @stage }]
}

pub fn Item.write_off(edit self, at: Moment) -> List<Event> {
  claim identical(self, Item { ..old self, is_written_off: true })

  if @is_written_off { return [] }
  @is_written_off = true
  [Event { at, kind: :written_off, stage: @stage }]
}

pub fn Item.retag(edit self, new_tag: Tag, at: Moment) -> List<Event> {
  claim @is_retagged(old self, new_tag)

  @new_tag = new_tag
  [Event { at, kind: :retagged, stage: @stage }]
}

// It has that latest tag, and is otherwise just as it was.
pub spec fn Item.is_retagged(self, before: Item, new_tag: Tag) -> Bool {
  identical(self, Item { ..before, new_tag })
}

pub fn Item.extend_trail(edit self, seen: Sighting) {
  claim self == Item { ..old self, trail: @trail }
  claim every earlier in @trail { earlier == seen or (old @trail).has(earlier) }
  claim @keeps_track(old self, seen, :chute)
  claim @keeps_track(old self, seen, :dock_out)
  claim @keeps_track(old self, seen, :dock_in)

  if @trail.first()?.place == seen.place { @trail[0] = seen } else { @trail.insert(0, seen) }
  if @trail.size <= places_shown { return }
  older = @trail.split_off(places_shown)
  @remember(:dock_in, older)
  @remember(:dock_out, older)
  @remember(:chute, older)
}

fn Item.remember(edit self, stop: Stop, older: [Sighting]) {
  if @last_heard_at(stop) is not none { return }
  if older.first_where(seen => seen.place.stop() == stop) is some(last) { @trail.push(last) }
}

fn Item.doubt(edit self, seen: Sighting, company: Company) {
  @doubted = seen
  @doubt_misses = 0
  match seen.place {
    :chute(floor) if @stage is :stocked(_) | :in_use(_) =>
      @doubted_bundle = :at_chute(floor, seen.ended)
    :dock_in => @intake_size = max(company.intake.size, company.movement_size)
    else => {}
  }
}

fn Item.confirm(edit self, at: Moment) {
  @confirmed_at = at
  @doubted = none
  @doubted_bundle = none
  @intake_size = 0
  @shelf_misses = 0
  @doubt_misses = 0
}

// Takes the sighting as true. Any stops between the item's stage and this place were missed.
fn Item.arrive(
  edit self,
  seen: Sighting,
  cart: Cart,
  min_wash: Duration,
  edit events: List<Event>,
) {
  was_washed = passes_laundry(@stage, seen.place) and seen.at - @confirmed_at >= min_wash
  @confirm(seen.at)
  if @stage.is_at(seen.place) { return }

  if was_washed { @washes += 1 }
  @stage = seen.place.stage()
  @cart = cart
  kind: EventKind = if was_washed { :washed } else { :moved }
  events.push(Event { at: seen.at, kind, stage: @stage })
}
