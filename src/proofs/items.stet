// Functions that the server never calls, and that only serve proofs.
part of items

// What `observe`, `extend_trail` and `miss_sweep` make of an item, for claims.
pub fn Item.after_read(
  self,
  seen: Sighting,
  company: Company,
  cart: Cart,
  min_wash: Duration,
) -> Item? {
  var item = copy self
  _ = item.observe(seen, company, cart, min_wash)
  item
}

pub fn Item.after_noting(self, seen: Sighting) -> Item? {
  var item = copy self
  item.extend_trail(seen)
  item
}

pub fn Item.after_miss(self, closet: Closet, at: Moment) -> Item? {
  var item = copy self
  _ = item.miss_sweep(closet, at)
  item
}

// **Repeated strays.** If a lane's or a chute's read didn't move an item, the same read moves it
// later only if it would have done so without the first.
pub fn repeat_is_no_stronger(
  item: Item,
  first: Sighting,
  again: Sighting,
  company: Company,
  cart: Cart,
  min_wash: Duration,
) -> Bool {
  require first.place is not :closet(_) and again.place == first.place
  require item.confirmed_at <= first.at <= again.at
  require not item.would_move(first, company, min_wash)
  claim result

  var after = copy item
  _ = after.observe(first, company, cart, min_wash)
  item.would_move(again, company, min_wash) or not after.would_move(again, company, min_wash)
}
