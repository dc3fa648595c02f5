// The rule about a whole trip around the loop. This is only here to be proved.
part of items

// A movement that hears the item, in any company at all. It may have just been written off.
pub data Pass { at: Moment, together: Size, bundle: Bundle, cart: Cart, is_written_off: Bool }

// The one reader that fails. `old_closet` never notices that the item has left its shelf.
pub type Lapse = nothing | old_closet | chute | out_lane | in_lane

// When the old closet's sweeps miss the item, if they haven't already.
pub type Noticed = after_chute | after_out_lane

pub type Gaps = Int where 0 <= it <= 2

pub data Trip {
  lapse: Lapse,
  noticed: Noticed,
  floor: Floor,
  chute: Pass,
  out_lane: Pass,
  in_lane: Pass,
  new_closet: Closet,  // It may be the old one.
  first_sweep: Pass,
  gaps: Gaps,  // how many sweeps miss it between those two
  second_sweep: Pass,
}

// **Round the loop.** An item that goes from a shelf or a room down a chute, to the laundry for
// `min_wash` and into a closet that hears it twice gets exactly one wash and is stocked there,
// though one reader on the way misses it. That's so whatever strays it had before it set out, and
// whenever it's written off.
pub fn trip_is_one_wash(start: Item, trip: Trip, min_wash: Duration) -> Bool {
  require start.stage is :stocked(_) | :in_use(_)
  require start.was_last_heard_by(trip.chute.at)
  require trip.chute.at < trip.out_lane.at
  require trip.in_lane.at - trip.out_lane.at >= min_wash > 0s
  require trip.in_lane.at <= trip.first_sweep.at <= trip.second_sweep.at
  claim result

  var item = copy start
  is_swept = trip.lapse is not :old_closet
  if trip.lapse is not :chute { item.go_through(:chute(trip.floor), trip.chute, min_wash) }
  if is_swept and trip.noticed is :after_chute { item.leave_shelf(trip.chute.at) }
  if trip.lapse is not :out_lane { item.go_through(:dock_out, trip.out_lane, min_wash) }
  if is_swept and trip.noticed is :after_out_lane { item.leave_shelf(trip.out_lane.at) }
  prove item.washes == start.washes and item.confirmed_at <= trip.out_lane.at
  if trip.lapse is not :in_lane { item.go_through(:dock_in, trip.in_lane, min_wash) }
  prove if trip.lapse is not :in_lane {
    item.last_heard_at(:dock_in) == Sighting { place: :dock_in, at: trip.in_lane.at }
  }

  prove if trip.lapse is not :out_lane {
    item.last_heard_at(:dock_out) == Sighting { place: :dock_out, at: trip.out_lane.at }
  }

  item.go_through(:closet(trip.new_closet), trip.first_sweep, min_wash)
  if trip.gaps >= 1 { _ = item.miss_sweep(trip.new_closet, trip.first_sweep.at) }
  if trip.gaps >= 2 { _ = item.miss_sweep(trip.new_closet, trip.first_sweep.at) }
  item.go_through(:closet(trip.new_closet), trip.second_sweep, min_wash)

  item.stage == :stocked(trip.new_closet) and item.washes == start.washes + 1
}

fn Item.was_last_heard_by(self, at: Moment) -> Bool {
  @confirmed_at <= at and (@doubted?.at else at) <= at and @trail.all(seen => seen.at <= at)
}

fn Item.go_through(edit self, place: Place, pass: Pass, min_wash: Duration) {
  if pass.is_written_off { _ = @write_off(pass.at) }
  _ = @observe(Sighting { place, at: pass.at }, pass.together, pass.bundle, pass.cart, min_wash)
}

fn Item.leave_shelf(edit self, at: Moment) {
  :stocked(closet) = copy @stage else return
  _ = @miss_sweep(closet, at)
  _ = @miss_sweep(closet, at)
  _ = @miss_sweep(closet, at)
}
