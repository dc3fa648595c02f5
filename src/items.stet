// One piece of linen.
import server/store
import ./names { Name }

pub type Item {
  pub readonly kind: Name,
  pub readonly confirmed_at: Moment,  // when there was last good evidence of where it is
}

pub Item is store.Row, Equal

pub fn Item.new(kind: Name, now: Moment) -> Item { Item { kind, confirmed_at: now } }
