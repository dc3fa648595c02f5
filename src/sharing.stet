// Shares out one kind of linen among the floors that are short of it, and says where each should
// fetch its share.
import ./places { Floor }
import ./state { Par }

// What a floor has, and what it should have.
pub data Level { floor: Floor, clean: Size, par: Par }

pub fn Level.short(self) -> Size { max(@par - @clean, 0) }
fn Level.spare(self) -> Size { max(@clean - @par, 0) }

pub type Source = dock | floor(Floor)

pub fn Source.label(self) -> Text {
  match self {
    :dock => "dock"
    :floor(floor) => "{floor}"
  }
}

pub data Move { count: Size, from: Source, to: Floor }

// The moves, and what the dock and the floors would have after them.
pub data Plan { moves: List<Move>, dock: Size, levels: List<Level> }

// `levels` has the floors that may give or get, lowest first.
pub fn plan(levels: [Level], dock: Size) -> Plan {
  shares = share_out(levels, dock + levels.sum(level => level.spare()))
  var draft = Plan { moves: [], dock, levels }
  for at, share in shares { draft.draw(at, share) }
  draft
}

// A short floor's place in the queue. `at` is its index, and `has` includes its share so far.
data Turn { at: Size, has: Size, par: Par }

// The fractions are cross-multiplied, so that they're compared exactly.
fn goes_first(a: Turn, b: Turn) -> Bool { (a.has * b.par, a.at) < (b.has * a.par, b.at) }

// Returns how much of `supply` each floor gets. Each pass allots an item that the hotel owns, so
// the pars don't affect how long this can take.
fn share_out(levels: [Level], supply: Size) -> List<Size> {
  var shares = List.filled(levels.size, Size(0)), queue = Heap<Turn>()
  for at, level in levels {
    if level.short() > 0 {
      queue.push(Turn { at, has: level.clean, par: level.par }, goes_first)
    }
  }

  for _ in 0..supply {
    turn = queue.pop(goes_first) else break
    shares[turn.at] += 1
    if turn.has + 1 < turn.par { queue.push(Turn { ..turn, has: turn.has + 1 }, goes_first) }
  }

  shares
}

// Adds the moves that bring the floor at index `at` its share.
fn Plan.draw(edit self, at: Size, share: Size) {
  var wanted = share
  while wanted > 0 { wanted -= @fetch(at, wanted) }
}

// Adds one move of up to `wanted` items, from the best source that has any, and returns its size.
fn Plan.fetch(edit self, at: Size, wanted: Size) -> Size {
  to = @levels[at].floor
  move = if @dock > 0 {
    count = min(wanted, @dock)
    @dock -= count
    Move { count, from: :dock, to }
  } else {
    giver = nearest_spare(@levels, to) else panic("the shares come to no more than there is")
    count = min(wanted, @levels[giver].spare())
    @levels[giver].clean -= count
    Move { count, from: :floor(@levels[giver].floor), to }
  }

  @levels[at].clean += move.count
  @moves.push(move)
  move.count
}

// Returns the index of the nearest floor that has any spare. Of two, that's the lower.
fn nearest_spare(levels: [Level], to: Floor) -> Size? {
  var nearest: Size? = none
  for at, level in levels {
    if level.spare() == 0 { continue }
    if nearest is some(best) and (levels[best].floor - to).abs() <= (level.floor - to).abs() {
      continue
    }

    nearest = at
  }

  nearest
}
