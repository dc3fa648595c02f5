// The rules that decide what a read does to an item.
part of items

// What a sighting does to an item.
type Verdict =
  | confirm                      // It's still where it was.
  | move                         // It has come to this place.
  | move_via(doubted: Sighting)  // The doubted sighting was true after all, and so is this one.
  | doubt                        // It may be a stray, so it waits for a second read.
  | ignore

// `min_wash` is the shortest time in which the laundry can send anything back.
fn Item.judge(self, seen: Sighting, company: Company, min_wash: Duration) -> Verdict {
  cart = @cart_count(company)

  // A stray mustn't take it from a cart that may be back clean, or undo that cart's read.
  is_stray_of_intake = @may_have_slipped_out() and company.is_stray_of_intake()
  if is_stray_of_intake and seen.place is :chute(_) | :dock_out { return :ignore }

  if @stage.is_at(seen.place) {
    return if seen.place is :closet(_) or cart.is_most() { :confirm } else { :ignore }
  }

  // It can't be back from the laundry yet, so the lane is hearing a cart that's on its way out.
  if @is_too_soon(seen, min_wash) and not @is_found_at(seen.place) {
    return if @stage is :at_laundry and cart.is_most() { :confirm } else { :ignore }
  }

  if @unbelieved_trip(seen, min_wash) is some(dock_read) { return :move_via(dock_read) }
  if is_stray_of_intake and seen.place is :closet(_) and @doubted?.place != seen.place {
    return :doubt
  }

  if @judge_by_bundle(seen.place, company.bundle, min_wash) is some(verdict) { return verdict }

  if @doubted is some(doubted)
      and not @is_too_soon(doubted, min_wash)
      and bears_out(doubted.place, seen.place, seen.at - doubted.at, min_wash) {
    return :move_via(doubted)
  }

  if @is_found_at(seen.place) or is_convincing(@stage, seen.place, cart) { return :move }

  // A new doubt would split the bundle that this chute has already doubted.
  is_repeat = seen.place is :chute(floor) and @doubted_fall()?.floor == floor
  if is_repeat and company.bundle.is_part_of_crowd() { :ignore } else { :doubt }
}

// A written-off item's cart is long gone, so it's a cart by itself.
fn Item.cart_count(self, company: Company) -> Headcount {
  if @is_written_off { return Headcount { heard: 1, size: 1 } }
  Headcount { heard: company.load_heard, size: @cart.size }
}

fn Item.is_too_soon(self, seen: Sighting, min_wash: Duration) -> Bool {
  seen.place is :dock_in and seen.at - @confirmed_at < min_wash
}

// Even a stray read shows where a written-off item is. But the in lane also hears what's on its way
// out, so it's no better a witness of a wash than it is for any other item.
fn Item.is_found_at(self, place: Place) -> Bool {
  @is_written_off and not (place is :dock_in and passes_laundry(@stage, place))
}

// Holds an item back when most of its bundle wasn't read with it. Returns none if the bundle
// doesn't speak against the read.
fn Item.judge_by_bundle(self, place: Place, bundle: Headcount, min_wash: Duration) -> Verdict? {
  if @bundle_id() is none { return none }

  // It may be back clean and not in a room, so it needs most of its bundle, as a soiled one does.
  if place is :chute(_) and @heard_back(min_wash) is not none and not bundle.is_most() {
    return :ignore
  }

  if not bundle.is_under_half() { return none }
  match (@doubted?.place, place) {
    // This leaves no doubt, so one from the in lane means that it heard the bundle itself.
    (_, :dock_in) => :ignore

    // That bundle may be back clean, and a stray mustn't take an item from it.
    (some(:dock_in), :dock_out) => :ignore
    (some(:dock_in), :closet(_)) => :doubt

    // Its own bundle hasn't left, whatever else has. The chute's doubt may yet be borne out.
    (some(:chute(_)), :dock_out) if bundle.heard == 1 => :ignore
    (_, :dock_out) if bundle.heard == 1 => :doubt
    else => none
  }
}

// A used item may have been to the laundry though the dock wasn't believed. If `seen` shows that
// it's back, this returns the dock's read. It looks in the trail, since any later doubt, such as
// the closet's first read, replaces that one in `doubted`.
fn Item.unbelieved_trip(self, seen: Sighting, min_wash: Duration) -> Sighting? {
  is_shelved = seen.place is :closet(_) and (@doubted?.place == seen.place or @is_written_off)
  if is_shelved and @stage is :soiled(_) | :in_use(_) and @heard_back(min_wash) is some(back) {
    if back.at <= seen.at { return back }
  }

  is_back = is_shelved or seen.place is :dock_in
  if is_back and @may_be_soiled() and @last_heard_at(:dock_out) is some(left) {
    if left.at > @confirmed_at and seen.at - left.at >= min_wash { return left }
  }

  none
}

// The in lane's last read, if the laundry could have sent it back by then.
fn Item.heard_back(self, min_wash: Duration) -> Sighting? {
  back = try @last_heard_at(:dock_in)
  if back.at - @confirmed_at >= min_wash { back } else { none }
}

// It's soiled, or would be if a chute's read were believed.
fn Item.may_be_soiled(self) -> Bool {
  match @stage {
    :soiled(_) => true
    :stocked(_) | :in_use(_) => @doubted_fall() is not none
      or (@last_heard_at(:chute) is some(dropped) and dropped.at >= @confirmed_at)
    :received | :at_laundry => false
  }
}

// It may have gone to the laundry, though the records don't have it there.
fn Item.may_have_slipped_out(self) -> Bool {
  @bundle_id() is not none or (@stage is :in_use(_) and not @is_written_off)
}
