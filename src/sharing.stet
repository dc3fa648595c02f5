// Shares out one kind of linen among the floors that are short of it, and says where each should
// fetch its share.
part proofs/sharing

import ./places { Floor }
import ./state { Par }

// What a floor has, and what it should have.
pub data Level { floor: Floor, clean: Size, par: Par }

pub fn Level.short(self) -> Size { max(@par - @clean, 0) }
fn Level.spare(self) -> Size { max(@clean - @par, 0) }

pub type Source = dock | floor(Floor)

pub fn Source.label(self) -> Text {
  match self {
    :dock => "dock"
    :floor(floor) => "{floor}"
  }
}

pub data Move { count: Size, from: Source, to: Floor }

// The moves, and what the dock and the floors would have after them.
pub data Plan { moves: List<Move>, dock: Size, levels: List<Level> }

// `levels` has the floors that may give or get, lowest first.
pub fn plan(levels: [Level], dock: Size) -> Plan {
  proved require is_lowest_first(levels)
  claim result.is_right_for(levels, dock)

  shares = share_out(levels, dock + levels.sum(level => level.spare()))
  var draft = Plan { moves: [], dock, levels }
  spec start = draft
  for at, share in shares {
    invariant draft.follows(start)
    invariant draft.supply() == start.supply() - shares[..at].sum()
    invariant shares[at..].sum() <= draft.supply()
    invariant every i in 0..levels.size {
      draft.levels[i].short() == levels[i].short() - if i < at { shares[i] } else { 0 }
    }

    draft.draw(at, share)
  }

  draft
}

pub spec fn is_lowest_first(levels: [Level]) -> Bool {
  every j in 0..levels.size {
    every i in 0..j { levels[i].floor < levels[j].floor }
  }
}

spec fn Plan.taken_from(self, source: Source) -> Int {
  @moves.sum(move => if move.from == source { move.count } else { 0 })
}

spec fn Plan.brought_to(self, floor: Floor) -> Int {
  @moves.sum(move => if move.to == floor { move.count } else { 0 })
}

pub spec fn Plan.is_right_for(self, levels: [Level], dock: Int) -> Bool {
  // It takes no more than the dock has, takes no floor below its par, and fills none above it.
  is_within_bounds = @taken_from(:dock) <= dock and every level in levels {
    @taken_from(:floor(level.floor)) <= max(level.clean - level.par, 0)
      and @brought_to(level.floor) <= max(level.par - level.clean, 0)
  }

  // What it says would be left is just what its moves would leave.
  adds_up = @dock == dock - @taken_from(:dock)
    and @has_floors_of(levels)
    and every i, level in levels {
      @levels[i].clean == level.clean + @brought_to(level.floor) - @taken_from(:floor(level.floor))
    }

  // No floor is left short while anything is left over.
  wastes_nothing = (every level in @levels { level.clean >= level.par })
    or (@dock == 0 and every level in @levels { level.clean <= level.par })

  // A floor only got its last item if no floor that's still short had a better right to it.
  shares_fairly = @has_floors_of(levels) and every i in 0..levels.size {
    every j in 0..levels.size {
      if @levels[i].clean > levels[i].clean and @levels[j].clean < levels[j].par {
        is_needier(levels[i], @levels[i].clean - 1, levels[j], @levels[j].clean)
      }
    }
  }

  is_within_bounds and adds_up and wastes_nothing and shares_fairly and @leaves_other_floors_alone()
}

spec fn is_needier(a: Level, a_has: Int, b: Level, b_has: Int) -> Bool {
  a_has * b.par < b_has * a.par or (a_has * b.par == b_has * a.par and a.floor <= b.floor)
}

spec fn Plan.has_floors_of(self, levels: [Level]) -> Bool {
  @levels.size == levels.size and every i in 0..levels.size {
    @levels[i].floor == levels[i].floor and @levels[i].par == levels[i].par
  }
}

spec fn Plan.leaves_other_floors_alone(self) -> Bool {
  every move in @moves {
    move.count > 0
      and (any level in @levels { level.floor == move.to })
      and (move.from is :dock or any level in @levels { move.from == :floor(level.floor) })
  }
}

// A short floor's place in the queue. `at` is its index, and `has` includes its share so far.
data QueueEntry { at: Size, has: Size, par: Par } where has < par

// The fractions are cross-multiplied, so that they're compared exactly.
fn goes_first(a: QueueEntry, b: QueueEntry) -> Bool {
  (a.has * b.par, a.at) < (b.has * a.par, b.at)
}

// Returns how much of `supply` each floor gets. Each pass allots an item that the hotel owns, so
// the pars don't affect how long this can take.
fn share_out(levels: [Level], supply: Size) -> List<Size> {
  proved require is_lowest_first(levels)
  claim result.size == levels.size and result.sum() <= supply
  claim every i in 0..levels.size { result[i] <= levels[i].short() }
  claim result.sum() == supply or every i in 0..levels.size { result[i] == levels[i].short() }
  claim is_fair(levels, result)

  var shares = List.filled(levels.size, Size(0)), queue = Heap<QueueEntry>()
  for at, level in levels {
    invariant is_queue_of(queue.items(), levels, shares, at)
    invariant is_heap(queue.items(), goes_first)

    queue_if_short(edit queue, at, level.clean, level.par)
  }

  for allotted in 0..supply {
    invariant shares.size == levels.size and shares.sum() == allotted
    invariant every i in 0..levels.size { shares[i] <= levels[i].short() }
    invariant is_queue_of(queue.items(), levels, shares, levels.size)
    invariant is_heap(queue.items(), goes_first) and is_fair(levels, shares)

    proof queue_has_short_floors(queue.items(), levels, shares)
    proof entries_are_ordered(queue.items())
    spec waiting = queue.items()
    spec earlier = shares
    entry = queue.pop(goes_first) else break
    prove waiting.count_of(entry) > 0
    shares[entry.at] += 1
    queue_if_short(edit queue, entry.at, entry.has + 1, entry.par)
    proof stays_fair(waiting, levels, earlier, shares, entry)
    proof stays_queue(waiting, queue.items(), levels, earlier, shares, entry)
  }

  shares
}

fn queue_if_short(edit queue: Heap<QueueEntry>, at: Size, has: Size, par: Par) {
  claim if is_heap((old queue).items(), goes_first) { is_heap(queue.items(), goes_first) }
  claim every entry: QueueEntry {
    is_added = entry.at == at and entry.has == has and entry.par == par
    queue.items().count_of(entry)
      == (old queue).items().count_of(entry) + if is_added { 1 } else { 0 }
  }

  if has >= par { return }
  queue.push(QueueEntry { at, has, par }, goes_first)
}

// Adds the moves that bring the floor at index `at` its share.
fn Plan.draw(edit self, at: Size, share: Size) {
  proved require @can_bring(at, share)
  claim @has_brought(old self, at, share)

  var wanted = share
  while wanted > 0 {
    invariant wanted <= share and @has_brought(old self, at, share - wanted)

    wanted -= @fetch(at, wanted)
  }
}

// Adds one move of up to `wanted` items, from the best source that has any, and returns its size.
fn Plan.fetch(edit self, at: Size, wanted: Size) -> Size {
  proved require wanted > 0 and @can_bring(at, wanted)
  claim 0 < result <= wanted and @has_brought(old self, at, result)

  to = @levels[at].floor
  move = if @dock > 0 {
    count = min(wanted, @dock)
    @dock -= count
    Move { count, from: :dock, to }
  } else {
    giver = nearest_spare(@levels, to) else panic("the shares come to no more than there is")
    count = min(wanted, @levels[giver].spare())
    @levels[giver].clean -= count
    Move { count, from: :floor(@levels[giver].floor), to }
  }

  @levels[at].clean += move.count
  @moves.push(move)
  move.count
}

// Returns the index of the nearest floor that has any spare. Of two, that's the lower.
fn nearest_spare(levels: [Level], to: Floor) -> Size? {
  claim is_nearest(result, levels, levels.size, to)

  var nearest: Size? = none
  for at, level in levels {
    if level.spare() == 0 { continue }
    if nearest is some(best) and (levels[best].floor - to).abs() <= (level.floor - to).abs() {
      continue
    }

    nearest = at
  }

  nearest
}

// Of the first `count` floors, none with spare is nearer than the one found, or as near and lower.
spec fn is_nearest(found: Size?, levels: [Level], count: Int, to: Floor) -> Bool {
  if count > levels.size { return false }
  best = found else return every i in 0..count { levels[i].spare() == 0 }
  best < count and levels[best].spare() > 0 and every i in 0..count {
    further_by = (levels[i].floor - to).abs() - (levels[best].floor - to).abs()
    levels[i].spare() == 0 or further_by > 0 or (further_by == 0 and i >= best)
  }
}
