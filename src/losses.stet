// Which items are overdue, and where in the loop linen disappears.
import ./items { Item }
import ./names { Name, Tag }
import ./places { Stage }
import ./state { State }

// How long an item may go without being confirmed. `elsewhere` is a shelf, a chute or the dock.
pub data Deadlines { in_use: Duration, at_laundry: Duration, elsewhere: Duration }

fn Deadlines.for_stage(self, stage: Stage) -> Duration {
  match stage {
    :in_use(_) => @in_use
    :at_laundry => @at_laundry
    :received | :stocked(_) | :soiled(_) => @elsewhere
  }
}

pub fn is_overdue(item: Item, now: Moment, deadlines: Deadlines) -> Bool {
  // Whatever the clock said when an item was confirmed, it's at most two deadlines from being
  // reported. If the clock was about right, it's reported just when its deadline has passed.
  spec allowed = deadlines.for_stage(item.stage)
  claim if not result and not item.is_written_off { item.confirmed_at - now <= allowed }
  claim if item.confirmed_at - now <= allowed {
    result == (not item.is_written_off and now - item.confirmed_at > allowed)
  }

  // A read from far in the future was made before the clock was set back, who knows when.
  distance = max(now - item.confirmed_at, item.confirmed_at - now)
  not item.is_written_off and distance > deadlines.for_stage(item.stage)
}

// Returns up to `limit` overdue items, in the order of their tags.
pub fn overdue(
  state: State,
  now: Moment,
  deadlines: Deadlines,
  after: Tag?,
  limit: Size,
) -> List<(Tag, Item)> {
  var found = List<(Tag, Item)>()
  for row in state.items.all().after(after) {
    if found.size == limit { break }
    if is_overdue(row.value(), now, deadlines) { found.push((row.key(), row.value())) }
  }

  found
}

// The missing items of one kind that were last confirmed at one stage.
pub data Loss { stage: Text, kind: Name, overdue: Size = 0, written_off: Size = 0 }

// The largest loss comes first.
pub fn by_stage(state: State, now: Moment, deadlines: Deadlines) -> List<Loss> {
  var losses = Map<(Text, Name), Loss>()
  for row in state.items.all() {
    item = row.value()
    if not item.is_written_off and not is_overdue(item, now, deadlines) { continue }
    stage = item.stage.label()
    edit loss = losses.get_or_insert((stage, item.kind), Loss { stage, kind: item.kind })
    if item.is_written_off { loss.written_off += 1 } else { loss.overdue += 1 }
  }

  losses.values()
    .sorted_by(loss => (-(loss.overdue + loss.written_off), loss.stage[..], loss.kind[..]))
}
