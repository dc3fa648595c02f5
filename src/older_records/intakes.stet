// Older records have no intake sizes, and an item's upgrade can't supply one, since it sees no
// other item. So the items that share a doubt at the in lane are counted instead.
//
// That count is taken for every item. In today's records it's no more than the saved size, unless
// two of the in lane's readers ended their movements at the same moment, which it then adds
// together.
part of state

fn State.intake_size_of(self, item: Item) -> Size {
  id = doubted_intake(item) else return item.intake_size
  max(item.intake_size, @items.count_by(it => it.doubted_intake, id))
}

fn doubted_intake(item: Item) -> IntakeId? {
  doubted = try item.doubted
  if item.bundle_id() is not none and doubted.place is :dock_in { doubted.ended } else { none }
}

// ## The terms that the claims use

// The store only counts up to 1 << 50.
spec fn State.true_intake_size(self, item: Item) -> Int {
  id = doubted_intake(item) else return item.intake_size
  max(item.intake_size, min(@items.rows_with(it => it.doubted_intake, id).size(), 1 << 50))
}

spec fn is_doubted_in(item: Item, id: IntakeId) -> Bool {
  item.bundle_id() is not none
    and item.doubted is some(seen)
    and seen.place is :dock_in
    and seen.ended == id
}
