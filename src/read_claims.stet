// The terms that the claims about one read use.
part of items

// This is false if the clock was set back.
spec fn Item.is_in_order(self, seen: Sighting) -> Bool {
  if @doubted is some(doubted) { @confirmed_at <= doubted.at <= seen.at }
}

// Whether `seen` is the second read to tell the same story, and so isn't a lone one.
pub spec fn Item.backs_up(self, seen: Sighting, min_wash: Duration) -> Bool {
  match seen.place {
    :closet(_) => @doubted?.place == seen.place or @doubted?.place is some(:dock_in)
    :chute(_) => false
    :dock_out => @doubted?.place is some(:chute(_))
    :dock_in => (@doubted is some(left) and is_laundry_trip(left, seen, min_wash))
      or (@may_be_soiled() and any earlier in @trail {
        earlier.at > @confirmed_at and is_laundry_trip(earlier, seen, min_wash)
      })
  }
}

spec fn is_laundry_trip(left: Sighting, back: Sighting, min_wash: Duration) -> Bool {
  left.place is :dock_out and back.at - left.at >= min_wash
}

// It may be soiled, and the out lane has heard it since, without being believed.
spec fn Item.may_have_left(self) -> Bool {
  @may_be_soiled() and any seen in @trail { seen.place is :dock_out and seen.at > @confirmed_at }
}

spec fn Item.was_heard_leaving(self) -> Bool {
  @stage is :at_laundry or @doubted?.place is some(:dock_out) or @may_have_left()
}

spec fn Item.keeps_track(self, before: Item, seen: Sighting, stop: Stop) -> Bool {
  @last_heard_at(stop) == if seen.place.stop() == stop { seen } else { before.last_heard_at(stop) }
}
