// The stored data, and the rules that every change to it has to follow.
import server/saved_state
import server/store
import ./evidence { Cart }
import ./items { Item }
import ./names { Name, Tag }
import ./readers { Readers }
import ./rejection { Rejection }

// The largest hotels own about half as many pieces.
const max_items = 500_000

pub type State {
  pub readonly items: store.Table<Tag, Item> = store.Table(max_rows: max_items),
  pub readers: Readers = Readers(),
  carts_made: Int = 0,
}

pub State is store.Tables

pub const database = saved_state.Database<State>.new()

pub fn State.new() -> State { State {} }

pub State is saved_state.Stored {
  // This runs after every change, and nothing is saved if a rule is broken.
  fn rules(before: State, after: State, edit tx: saved_state.Tx) {
    items_stay = after.items.all_changes(before.items, (_, _, item) => item is not none)
    tx.guard_rule("an item is never forgotten", items_stay)
  }
}

pub fn State.item(self, tag: Tag) -> Item { @items.get(tag) else fail Rejection.unknown_tag }

// Returns how many of the tags were new. A tag that's already of this kind is left as it is, so
// the request is safe to repeat.
pub fn State.add_items(edit self, kind: Name, tags: [Tag], now: Moment) -> Size {
  if tags.any(tag => @items.get(tag) is some(item) and item.kind != kind) {
    fail Rejection.other_kind
  }

  new_tags = Set.of(tags.filter(tag => not @items.has(tag)))
  if new_tags.size > max_items - @items.size() { fail Rejection.full }
  delivery = @new_cart(new_tags.size)
  for tag in new_tags { @items.insert(tag, Item(kind, delivery, now)) }
  new_tags.size
}

fn State.new_cart(edit self, size: Size) -> Cart {
  @carts_made += 1
  Cart { id: @carts_made, size }
}
