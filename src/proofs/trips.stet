// The rule about a whole trip around the loop. This is only here to be proved.
part of items

// A movement that hears the item, in any company at all. It may have just been written off.
pub data Pass { at: Moment, company: Company, cart: Cart, is_written_off: Bool }

// The one reader that fails. `old_closet` never notices that the item has left its shelf.
pub type Lapse = nothing | old_closet | chute | out_lane | in_lane

// When the old closet's sweeps miss the item, if they haven't already.
pub type Noticed = after_chute | after_out_lane

pub type Gaps = Int where 0 <= it <= 2

pub data Trip {
  lapse: Lapse,
  noticed: Noticed,
  floor: Floor,
  chute: Pass,
  out_lane: Pass,
  in_lane: Pass,
  new_closet: Closet,  // It may be the old one.
  first_sweep: Pass,
  gaps: Gaps,  // how many sweeps miss it between those two
  second_sweep: Pass,
}

// **Round the loop.** An item that goes from a shelf or a room down a chute, to the laundry for
// `min_wash` and into a closet that hears it twice gets exactly one wash and is stocked there,
// though one reader on the way misses it. That's so whatever strays it had before it set out, and
// whenever it's written off.
pub fn trip_is_one_wash(start: Item, trip: Trip, min_wash: Duration) -> Bool {
  require start.stage is :stocked(_) | :in_use(_)
  require start.was_last_heard_by(trip.chute.at)
  require trip.chute.at < trip.out_lane.at
  require trip.in_lane.at - trip.out_lane.at >= min_wash > 0s
  require trip.in_lane.at <= trip.first_sweep.at <= trip.second_sweep.at
  claim result

  var item = copy start
  item.set_out(trip, min_wash)
  if trip.lapse is not :in_lane { item.come_back(trip, min_wash) }
  item.reach_shelf(trip, min_wash)
  item.stage == :stocked(trip.new_closet) and item.washes == start.washes + 1
}

// ## The trip's three legs, whose claims are the steps of that proof

fn Item.set_out(edit self, trip: Trip, min_wash: Duration) {
  proved require @stage is :stocked(_) | :in_use(_) and @was_last_heard_by(trip.chute.at)
  proved require trip.chute.at < trip.out_lane.at and trip.in_lane.at - trip.out_lane.at >= min_wash
  claim @washes == old @washes and @is_away(trip.in_lane.at, min_wash)
  claim if trip.lapse is :in_lane { @is_owed_wash(trip.in_lane.at, min_wash) }

  is_swept = trip.lapse is not :old_closet
  if trip.lapse is not :chute { @go_through(:chute(trip.floor), trip.chute, min_wash) }
  if is_swept and trip.noticed is :after_chute { @leave_shelf(trip.chute.at) }
  prove @washes == old @washes and @confirmed_at <= trip.chute.at
  prove @stage is :stocked(_) | :in_use(_) | :soiled(_)
  if trip.lapse is not :out_lane { @go_through(:dock_out, trip.out_lane, min_wash) }
  if is_swept and trip.noticed is :after_out_lane { @leave_shelf(trip.out_lane.at) }
}

fn Item.come_back(edit self, trip: Trip, min_wash: Duration) {
  proved require @is_away(trip.in_lane.at, min_wash)
  claim if @stage is :received {
    @washes == old @washes + 1
  } else {
    @washes == old @washes and @is_owed_wash(trip.in_lane.at, min_wash)
  }

  @go_through(:dock_in, trip.in_lane, min_wash)
}

fn Item.reach_shelf(edit self, trip: Trip, min_wash: Duration) {
  proved require trip.in_lane.at <= trip.first_sweep.at <= trip.second_sweep.at
  proved require @stage is :received or @is_owed_wash(trip.in_lane.at, min_wash)
  claim @stage == :stocked(trip.new_closet)
  claim @washes == old @washes + if old @stage is :received { 0 } else { 1 }

  @go_through(:closet(trip.new_closet), trip.first_sweep, min_wash)
  if trip.gaps >= 1 { _ = @miss_sweep(trip.new_closet, trip.first_sweep.at) }
  if trip.gaps >= 2 { _ = @miss_sweep(trip.new_closet, trip.first_sweep.at) }
  @go_through(:closet(trip.new_closet), trip.second_sweep, min_wash)
}

// What the records can say of an item that's at the laundry until `back`.
spec fn Item.is_away(self, back: Moment, min_wash: Duration) -> Bool {
  back - @confirmed_at >= min_wash
    and (if @doubted is some(left) and left.place is :dock_out { back - left.at >= min_wash })
    and match @stage {
      :received => false
      :stocked(_) =>
        (@doubted?.place is some(:dock_out) or @may_be_soiled()) and @left_by(back, min_wash)
      :in_use(_) | :soiled(_) => true
      :at_laundry => @doubted is none
    }
}

// It gets a wash if a closet stocks it at `back` or later.
spec fn Item.is_owed_wash(self, back: Moment, min_wash: Duration) -> Bool {
  came_in = @last_heard_at(:dock_in) is some(seen)
    and seen.at - @confirmed_at >= min_wash
    and seen.at <= back
  went_down = @last_heard_at(:chute) is some(dropped) and dropped.at >= @confirmed_at
  match @stage {
    :received | :stocked(_) => false
    :at_laundry => back - @confirmed_at >= min_wash and @doubted?.place is not some(:closet(_))
    :soiled(_) => came_in or @left_by(back, min_wash)
    :in_use(_) => came_in or (went_down and @left_by(back, min_wash))
  }
}

spec fn Item.left_by(self, back: Moment, min_wash: Duration) -> Bool {
  @last_heard_at(:dock_out) is some(left) and left.at > @confirmed_at and back - left.at >= min_wash
}

fn Item.was_last_heard_by(self, at: Moment) -> Bool {
  @confirmed_at <= at and (@doubted?.at else at) <= at and @trail.all(seen => seen.at <= at)
}

fn Item.go_through(edit self, place: Place, pass: Pass, min_wash: Duration) {
  if pass.is_written_off { _ = @write_off(pass.at) }
  _ = @observe(Sighting { place, at: pass.at, ended: pass.at }, pass.company, pass.cart, min_wash)
}

fn Item.leave_shelf(edit self, at: Moment) {
  :stocked(closet) = copy @stage else return
  _ = @miss_sweep(closet, at)
  _ = @miss_sweep(closet, at)
  _ = @miss_sweep(closet, at)
}
