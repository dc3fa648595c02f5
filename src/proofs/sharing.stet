// The terms and lemmas that only the proof of `plan` needs.
part of sharing

// ## Sharing out

spec fn is_fair(levels: [Level], shares: [Size]) -> Bool {
  shares.size == levels.size and every i in 0..levels.size {
    every j in 0..levels.size {
      if shares[i] > 0 and shares[j] < levels[j].short() {
        is_needier(
          levels[i],
          levels[i].clean + shares[i] - 1,
          levels[j],
          levels[j].clean + shares[j],
        )
      }
    }
  }
}

// The queue has one entry for each of the first `count` floors that's still short, and no others.
spec fn is_queue_of(entries: [QueueEntry], levels: [Level], shares: [Size], count: Int) -> Bool {
  count <= levels.size and shares.size == levels.size and every entry: QueueEntry {
    is_due = entry.at < count
      and entry.par == levels[entry.at].par
      and entry.has == levels[entry.at].clean + shares[entry.at]
      and entry.has < entry.par
    entries.count_of(entry) == if is_due { 1 } else { 0 }
  }
}

spec fn is_one_more(after: [Size], before: [Size], at: Size) -> Bool {
  after.size == before.size and every i in 0..after.size {
    after[i] == before[i] + if i == at { 1 } else { 0 }
  }
}

proof fn stays_fair(
  entries: [QueueEntry],
  levels: [Level],
  before: [Size],
  after: [Size],
  first: QueueEntry,
) {
  require is_queue_of(entries, levels, before, levels.size) and Size.of(levels.size) is not none
  require entries.count_of(first) > 0 and is_minimum(first, entries, goes_first)
  require is_lowest_first(levels)
    and is_fair(levels, before)
    and is_one_more(after, before, first.at)
  claim is_fair(levels, after)

  prove every i in 0..levels.size {
    if before[i] < levels[i].short() { not goes_first(entry_of(levels, before, i), first) }
  }
}

proof fn stays_queue(
  entries: [QueueEntry],
  next: [QueueEntry],
  levels: [Level],
  before: [Size],
  after: [Size],
  first: QueueEntry,
) {
  require is_queue_of(entries, levels, before, levels.size)
  require entries.count_of(first) > 0 and is_one_more(after, before, first.at)
  require every entry: QueueEntry {
    is_added = entry.at == first.at and entry.has == first.has + 1 and entry.par == first.par
    next.count_of(entry)
      == entries.count_of(entry) + if is_added { 1 } else if entry == first { -1 } else { 0 }
  }

  claim is_queue_of(next, levels, after, levels.size)
}

proof fn entries_are_ordered(entries: [QueueEntry]) {
  claim is_strict_weak_order(entries, goes_first)
}

spec fn entry_of(levels: [Level], shares: [Size], at: Size) -> QueueEntry {
  require at < levels.size and at < shares.size and shares[at] < levels[at].short()

  QueueEntry { at, has: levels[at].clean + shares[at], par: levels[at].par }
}

proof fn queue_has_short_floors(entries: [QueueEntry], levels: [Level], shares: [Size]) {
  require is_queue_of(entries, levels, shares, levels.size) and Size.of(levels.size) is not none
  claim every i in 0..levels.size {
    if shares[i] < levels[i].short() { entries.has(entry_of(levels, shares, i)) }
  }
}

// ## Drawing

// What's still to be had.
spec fn Plan.supply(self) -> Int { @dock + @levels.sum(level => level.spare()) }

// The moves since `before` have only taken what was spare, and only brought what was short.
spec fn Plan.follows(self, before: Plan) -> Bool {
  @dock + @taken_from(:dock) == before.dock + before.taken_from(:dock)
    and @has_floors_of(before.levels)
    and (if before.leaves_other_floors_alone() { @leaves_other_floors_alone() })
    and every i in 0..@levels.size {
      (level, was) = (@levels[i], before.levels[i])
      level.spare() + @taken_from(:floor(was.floor))
          == was.spare() + before.taken_from(:floor(was.floor))
        and level.short() + @brought_to(was.floor) == was.short() + before.brought_to(was.floor)
    }
}

spec fn Plan.can_bring(self, at: Int, count: Int) -> Bool {
  is_lowest_first(@levels)
    and 0 <= at < @levels.size
    and count <= @levels[at].short()
    and count <= @supply()
}

spec fn Plan.has_brought(self, before: Plan, at: Int, count: Int) -> Bool {
  @follows(before) and @supply() == before.supply() - count and every i in 0..@levels.size {
    @levels[i].short() == before.levels[i].short() - if i == at { count } else { 0 }
  }
}
