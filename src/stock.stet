// Counts of where the linen is.
import ./items { Item }
import ./names { Name, Tag }
import ./places { Floor }
import ./state { State }

// What one floor has of one kind. `unconfirmed` was on a shelf, but hasn't been heard lately.
pub data Stock { clean: Size = 0, unconfirmed: Size = 0, in_use: Size = 0 }

// Every floor that has a closet gets a row for every kind, so that a shortage shows as a zero.
// `stale_after` is how long a closet's word holds.
pub fn by_floor(state: State, now: Moment, stale_after: Duration) -> Map<(Floor, Name), Stock> {
  // **Clean stock.** Each floor's number for a kind is just the items that are clean stock there.
  claim every key: (Floor, Name) {
    clean_in(result, key) == clean_among(state.items.contents(), key, now, stale_after)
  }

  var rows = Map<(Floor, Name), Stock>()
  kinds = state.kinds.all().keys()
  for reader in state.readers.by_name.all().values() {
    :closet(closet) = reader.place else continue
    for kind in kinds { rows[(closet.floor, kind)] = Stock {} }
  }

  // `left` has the rows that are still to come, and loses one at each pass.
  spec var left = state.items.contents()
  for row in state.items.all() {
    invariant every tag: Tag { identical(left.get(tag), _rest.rows_left().get(tag)) }
    invariant left.size() == _rest.rows_left().size()
    invariant every key: (Floor, Name) {
      clean_in(rows, key) + clean_among(left, key, now, stale_after)
        == clean_among(state.items.contents(), key, now, stale_after)
    }

    item = row.value()
    prove every key: (Floor, Name) {
      clean_among(left, key, now, stale_after)
        == clean_among(left.without(row.key()), key, now, stale_after)
          + if is_clean(item, key, now, stale_after) { 1 } else { 0 }
    }

    spec left = left.without(row.key())
    if item.is_written_off { continue }
    match item.stage {
      :stocked(closet) => {
        edit stock = rows.get_or_insert((closet.floor, item.kind), Stock {})

        // A read from far in the future was made before the clock was set back, who knows when.
        if now - stale_after <= item.confirmed_at <= now + stale_after {
          stock.clean += 1
        } else {
          stock.unconfirmed += 1
        }
      }
      :in_use(closet) => rows.get_or_insert((closet.floor, item.kind), Stock {}).in_use += 1
      :received | :soiled(_) | :at_laundry => {}
    }
  }

  rows
}

spec fn clean_in(rows: Map<(Floor, Name), Stock>, key: (Floor, Name)) -> Int {
  rows.get(key)?.clean else 0
}

// It's of that kind, it's on one of that floor's shelves, and its closet has heard it lately.
spec fn is_clean(item: Item, key: (Floor, Name), now: Moment, stale_after: Duration) -> Bool {
  item.stage is :stocked(closet)
    and (closet.floor, item.kind) == key
    and not item.is_written_off
    and now - item.confirmed_at <= stale_after
    and item.confirmed_at - now <= stale_after
}

spec fn clean_among(
  items: SpecMap<Tag, Item>,
  key: (Floor, Name),
  now: Moment,
  stale_after: Duration,
) -> Int {
  items.entry_list().count(entry => is_clean(entry.value, key, now, stale_after))
}

// How many items are in each state.
pub data Census {
  received: Size = 0,
  stocked: Size = 0,
  in_use: Size = 0,
  soiled: Size = 0,
  at_laundry: Size = 0,
  written_off: Size = 0,
}

spec fn Census.total(self) -> Int {
  @received + @stocked + @in_use + @soiled + @at_laundry + @written_off
}

fn Census.add(edit self, item: Item) {
  if item.is_written_off {
    @written_off += 1
    return
  }

  match item.stage {
    :received => @received += 1
    :stocked(_) => @stocked += 1
    :in_use(_) => @in_use += 1
    :soiled(_) => @soiled += 1
    :at_laundry => @at_laundry += 1
  }
}

pub fn census(state: State) -> Census {
  // **One state.** No item is left out or counted twice.
  claim result.total() == state.items.size()

  var counts = Census {}
  for row in state.items.all() {
    invariant counts.total() + _rest.rows_left().size() == state.items.size()

    counts.add(row.value())
  }

  counts
}
