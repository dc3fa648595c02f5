// One piece of linen, and the rules that move it around the loop.
import server/store
import ./names { Name }
import ./places { passes_laundry, Place, Stage }

pub data Sighting { place: Place, at: Moment }

// A line of an item's history. `stage` is where that left it.
pub data Event { at: Moment, kind: EventKind, stage: Stage }
pub type EventKind = added | moved | washed

pub type Item {
  pub readonly kind: Name,
  pub readonly stage: Stage = :received,
  pub readonly washes: Size = 0,
  pub readonly confirmed_at: Moment,  // when there was last good evidence of its stage
}

pub Item is store.Row, Equal

pub fn Item.new(kind: Name, now: Moment) -> Item { Item { kind, confirmed_at: now } }

// Fits a sighting to the loop, and returns what to add to the item's history. `min_wash` is the
// shortest time in which the laundry can send anything back.
pub fn Item.observe(edit self, seen: Sighting, min_wash: Duration) -> List<Event> {
  // **Repeats.** A read at the place where an item already is adds no wash, and doesn't move it.
  claim if (old @stage).is_at(seen.place) { @washes == old @washes and @stage == old @stage }

  // A wash leaves the item where it was read, so the next read there is a repeat.
  claim @washes == old @washes or (@washes == old @washes + 1 and @stage.is_at(seen.place))

  // Nothing is washed faster than the laundry can work.
  claim if @washes != old @washes { seen.at - old @confirmed_at >= min_wash }

  var events = List<Event>()
  @arrive(seen, min_wash, edit events)
  events
}

// Takes the sighting as true. Any stops between the item's stage and this place were missed.
fn Item.arrive(edit self, seen: Sighting, min_wash: Duration, edit events: List<Event>) {
  if not @stage.is_at(seen.place) {
    was_washed = passes_laundry(@stage, seen.place) and seen.at - @confirmed_at >= min_wash
    if was_washed { @washes += 1 }
    @stage = seen.place.stage()
    events.push(Event {
      at: seen.at,
      kind: if was_washed { :washed } else { :moved },
      stage: @stage,
    })
  }

  @confirmed_at = seen.at
}
