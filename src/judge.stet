// The rules that decide what a read does to an item. They have the same names and the same order as
// in README.md's "How it decides".
part of items

type Verdict =
  | confirm                      // It's still where it was.
  | move                         // It has come to this place.
  | move_via(doubted: Sighting)  // The doubted sighting was true after all, and so is this one.
  | doubt                        // It may be a stray, so it waits for a second read.
  | ignore                       // Unlike a doubt, this leaves any earlier doubt standing.

// A rule returns none if it has nothing to say, and the first verdict stands. So each rule comes
// before those that it has to overrule. `min_wash` is the shortest time that a wash can take.
fn Item.judge(self, seen: Sighting, company: Company, min_wash: Duration) -> Verdict {
  // This is first because even confirming a stray would forget that its cart came in.
  @returning_cart_stays_together(seen.place, company, min_wash)
    // The later rules can then assume that the read would move the item.
    else @same_place_moves_nothing(seen.place, company)
    // This overrules every rule that could move the item, and so count a wash.
    else @wash_takes_time(seen, company, min_wash)
    // An item that has come back did leave, even if its bundle is still waiting.
    else @coming_back_proves_a_trip(seen, min_wash)
    // But a waiting bundle outweighs a doubted read, and any other company.
    else @waiting_bundle_stays_together(seen.place, company.bundle)
    // If company moved the item first, the doubted stop would be left out of its history.
    else @second_read_settles_a_doubt(seen, min_wash)
    // These two both just move the item, so their own order doesn't matter.
    else @any_read_finds_a_written_off_item(seen.place)
    else @read_needs_company(seen.place, company)
    // Nothing has moved the item, so all that's left is whether this read becomes its doubt.
    else @linen_only_falls_once(seen.place, company.bundle)
    else :doubt
}

// ## A returning cart stays together
// Used linen that the in lane has doubted may be back clean, if the out lane missed it. A stray
// mustn't take an item from that cart, or undo the cart's read. The item is weighed against both
// its intake and its bundle, and either can hold it back.

fn Item.returning_cart_stays_together(
  self,
  place: Place,
  company: Company,
  min_wash: Duration,
) -> Verdict? {
  if not @may_have_slipped_out() { return none }
  is_stray =
    company.is_stray_of_intake() or @is_stray_of_returning_bundle(place, company.bundle, min_wash)
  if not is_stray { return none }
  match place {
    :chute(_) | :dock_out => :ignore
    // A passing cart doesn't stay, so this only holds back a closet's first read.
    :closet(_) => if @stage.is_at(place) or @doubted?.place == place { none } else { :doubt }
    :dock_in => none
  }
}

// It may have gone to the laundry, though the records don't have it there.
fn Item.may_have_slipped_out(self) -> Bool {
  @bundle_id() is not none or (@stage is :in_use(_) and not @is_written_off)
}

fn Item.is_stray_of_returning_bundle(
  self,
  place: Place,
  bundle: Headcount,
  min_wash: Duration,
) -> Bool {
  if @bundle_id() is none or @stage.is_at(place) { return false }

  // If it's back clean then it isn't in a room, so it can't go down a chute alone.
  if place is :chute(_) {
    return @heard_back(min_wash) is not none and not bundle.is_most()
  }

  @doubted?.place is some(:dock_in) and bundle.is_under_half()
}

// ## The same place moves nothing

fn Item.same_place_moves_nothing(self, place: Place, company: Company) -> Verdict? {
  if not @stage.is_at(place) { return none }
  if place is :closet(_) or @cart_count(company).is_most() { :confirm } else { :ignore }
}

// ## A wash takes time
// If the item can't be back from the laundry yet, the in lane is hearing a cart on its way out.

fn Item.wash_takes_time(self, seen: Sighting, company: Company, min_wash: Duration) -> Verdict? {
  if not @is_too_soon(seen, min_wash) or @is_found_at(seen.place) { return none }
  if @stage is :at_laundry and @cart_count(company).is_most() { :confirm } else { :ignore }
}

fn Item.is_too_soon(self, seen: Sighting, min_wash: Duration) -> Bool {
  seen.place is :dock_in and seen.at - @confirmed_at < min_wash
}

// ## Coming back proves a trip
// A used item may have been to the laundry though neither lane was believed. This looks for the
// lane's read in the trail, since any later doubt, such as a closet's, replaces it in `doubted`.

fn Item.coming_back_proves_a_trip(self, seen: Sighting, min_wash: Duration) -> Verdict? {
  // The in lane's read is the better one, since it shows when the wash was over.
  lane_read = @unbelieved_return(seen, min_wash) else @unbelieved_departure(seen, min_wash)
  :move_via(try lane_read)
}

fn Item.unbelieved_return(self, seen: Sighting, min_wash: Duration) -> Sighting? {
  if not @is_shelved_at(seen.place) or @stage is not :soiled(_) | :in_use(_) { return none }
  back = try @heard_back(min_wash)
  if back.at <= seen.at { back } else { none }
}

fn Item.unbelieved_departure(self, seen: Sighting, min_wash: Duration) -> Sighting? {
  is_back = seen.place is :dock_in or @is_shelved_at(seen.place)
  if not is_back or not @may_be_soiled() { return none }
  left = try @last_heard_at(:dock_out)
  if left.at > @confirmed_at and seen.at - left.at >= min_wash { left } else { none }
}

// Whether a read at `place` puts it on a shelf in any company.
fn Item.is_shelved_at(self, place: Place) -> Bool {
  place is :closet(_) and (@doubted?.place == place or @is_written_off)
}

// The in lane's last read, if the laundry could have sent it back by then.
fn Item.heard_back(self, min_wash: Duration) -> Sighting? {
  back = try @last_heard_at(:dock_in)
  if back.at - @confirmed_at >= min_wash { back } else { none }
}

// It's soiled, or would be if a chute's read were believed.
fn Item.may_be_soiled(self) -> Bool {
  match @stage {
    :soiled(_) => true
    :stocked(_) | :in_use(_) => @doubted_bundle is not none
      or (@last_heard_at(:chute) is some(dropped) and dropped.at >= @confirmed_at)
    :received | :at_laundry => false
  }
}

// ## A waiting bundle stays together

fn Item.waiting_bundle_stays_together(self, place: Place, bundle: Headcount) -> Verdict? {
  if @bundle_id() is none or not bundle.is_under_half() { return none }
  match place {
    // This leaves no doubt, so one from the in lane means that it heard the bundle itself.
    :dock_in => :ignore

    // Its own bundle hasn't left, whatever else has. A chute's doubt may yet be borne out.
    :dock_out if bundle.heard == 1 => if @doubted?.place is some(:chute(_)) {
      :ignore
    } else {
      :doubt
    }
    else => none
  }
}

// ## A second read settles a doubt

fn Item.second_read_settles_a_doubt(self, seen: Sighting, min_wash: Duration) -> Verdict? {
  doubted = try @doubted
  is_borne_out = bears_out(doubted.place, seen.place, seen.at - doubted.at, min_wash)
  if is_borne_out and not @is_too_soon(doubted, min_wash) { :move_via(doubted) } else { none }
}

// ## Any read finds a written-off item

fn Item.any_read_finds_a_written_off_item(self, place: Place) -> Verdict? {
  if @is_found_at(place) { :move } else { none }
}

// The in lane also hears what's on its way out, so it's no better a witness of a wash than it is
// for any other item.
fn Item.is_found_at(self, place: Place) -> Bool {
  @is_written_off and not (place is :dock_in and passes_laundry(@stage, place))
}

// ## A read needs company

fn Item.read_needs_company(self, place: Place, company: Company) -> Verdict? {
  if is_convincing(@stage, place, @cart_count(company)) { :move } else { none }
}

// A written-off item's cart is long gone, so it's a cart by itself.
fn Item.cart_count(self, company: Company) -> Headcount {
  if @is_written_off { return Headcount { heard: 1, size: 1 } }
  Headcount { heard: company.load_heard, size: @cart.size }
}

// ## Linen only falls once
// A chute may hear part of a bundle that it has already doubted. A new doubt would split the
// bundle.

fn Item.linen_only_falls_once(self, place: Place, bundle: Headcount) -> Verdict? {
  is_repeat = @doubted_bundle is some(:at_chute(floor, _)) and place == :chute(floor)
  if is_repeat and bundle.is_part_of_crowd() { :ignore } else { none }
}
