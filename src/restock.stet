// The restock list: which floors are short of their pars, and what linen may be used to fill them.
part proofs/restock

import ./items { Item }
import ./losses { Deadlines }
import ./names { Name, Tag }
import ./places { Floor, Stage }
import ./readers { Reader }
import ./rejection { Rejection }
import ./sharing { Level, Plan }
import ./state { ParRow, State }
import ./stock

// The list for one kind. `blind` has the floors with a par whose stock can't be known.
pub data Advice { kind: Name, plan: Plan, blind: List<Floor>, due: Size }

// Advises on each kind that has a par, in order of name, or on `only` that one.
pub fn advise(
  state: State,
  only: Name?,
  now: Moment,
  stale_after: Duration,
  deadlines: Deadlines,
) -> List<Advice> {
  // **Only linen that's there.** Each plan is for the dock's true count, and for STOCK's numbers on
  // just the floors that have a par and aren't blind.
  spec readers = state.readers.by_name.entries().map(((_, reader)) => reader)
  claim if succeeds {
    every advice in result {
      advice.is_right(
        state,
        stock.by_floor(state, now, stale_after),
        readers,
        now,
        stale_after,
        deadlines,
      )
    }
  }

  // It refuses only an unknown kind, and leaves out none that was asked for and has a par.
  claim fails == (only is some(kind) and state.kinds.row(kind) is none)
  claim if succeeds {
    every (key, _) in state.pars.entries() {
      if state.kinds.row(key.1) is not none and (only is none or only == key.1) {
        any advice in result { advice.kind == key.1 }
      }
    }
  }

  if only is some(kind) and not state.kinds.has(kind) { fail Rejection.unknown_kind }

  all_pars = state.pars.all().to_list()
  watched = watched_floors(state.readers.by_name.all().values(), now, stale_after)
  prove every floor: Floor {
    watched.has(floor) == not is_blind(floor, readers, now, stale_after)
  }

  shelves = stock.by_floor(state, now, stale_after)
  supplies = supplies_by_kind(state, now, deadlines)

  var list = List<Advice>()
  kinds = state.kinds.all().keys()
  for done, kind in kinds {
    invariant every (key, _) in all_pars {
      if kinds[..done].has(key.1) and (only is none or only == key.1) {
        any advice in list { advice.kind == key.1 }
      }
    }

    invariant every advice in list {
      advice.is_right(state, shelves, readers, now, stale_after, deadlines)
    }

    if only is not none and only != kind { continue }
    pars = all_pars.filter(((key, _)) => key.1 == kind)
    if pars.is_empty() { continue }
    levels = pars
      .filter(((key, _)) => watched.has(key.0))
      .map(((key, row)) => Level { floor: key.0, clean: shelves[key].clean, par: row.par })
    blind = pars.filter(((key, _)) => not watched.has(key.0)).map(((key, _)) => key.0)
    supply = supplies.get(kind) else Supply {}
    proof levels_are_in_order(all_pars, kind, watched, levels)
    prove identical(levels, usable_levels(state, kind, shelves, readers, now, stale_after))
    list.push(Advice { kind, plan: sharing.plan(levels, supply.dock), blind, due: supply.due })
  }

  list
}

spec fn Advice.is_right(
  self,
  state: State,
  shelves: Map<(Floor, Name), stock.Stock>,
  readers: [Reader],
  now: Moment,
  stale_after: Duration,
  deadlines: Deadlines,
) -> Bool {
  levels = usable_levels(state, @kind, shelves, readers, now, stale_after)
  @plan.is_right_for(levels, count_at(:received, @kind, state.items.contents(), now, deadlines))
    and @due == count_at(:at_laundry, @kind, state.items.contents(), now, deadlines)
}

spec fn usable_levels(
  state: State,
  kind: Name,
  shelves: Map<(Floor, Name), stock.Stock>,
  readers: [Reader],
  now: Moment,
  stale_after: Duration,
) -> [Level] {
  state.pars.entries()
    .filter(((key, _)) => key.1 == kind)
    .filter(((key, _)) => not is_blind(key.0, readers, now, stale_after))
    .map(((key, row)) => Level {
      floor: key.0,
      clean: shelves.get(key)?.clean else 0,
      par: row.par,
    })
}

// The floors that aren't blind: each has a closet's reader, and none that has gone silent.
fn watched_floors(readers: [Reader], now: Moment, stale_after: Duration) -> Set<Floor> {
  claim every floor: Floor {
    result.has(floor) == not is_blind(floor, readers, now, stale_after)
  }

  var with_closet = Set<Floor>(), silent = Set<Floor>()
  for done, reader in readers {
    invariant every floor: Floor {
      with_closet.has(floor) == any other in readers[..done] { is_closet_on(floor, other) }
    }

    invariant every floor: Floor {
      silent.has(floor) == any other in readers[..done] {
        is_closet_on(floor, other) and is_silent(other, now, stale_after)
      }
    }

    :closet(closet) = reader.place else continue
    is_heard = reader.last_heard is some(at) and now - stale_after <= at <= now + stale_after
    with_closet.add(closet.floor)
    if not is_heard { silent.add(closet.floor) }
  }

  with_closet.difference(silent)
}

spec fn is_blind(floor: Floor, readers: [Reader], now: Moment, stale_after: Duration) -> Bool {
  (every reader in readers { not is_closet_on(floor, reader) }) or any reader in readers {
    is_closet_on(floor, reader) and is_silent(reader, now, stale_after)
  }
}

spec fn is_closet_on(floor: Floor, reader: Reader) -> Bool {
  reader.place is :closet(closet) and closet.floor == floor
}

spec fn is_silent(reader: Reader, now: Moment, stale_after: Duration) -> Bool {
  at = reader.last_heard else return true
  now - at > stale_after or at - now > stale_after
}

// What's clean on the dock, and what's due back from the laundry.
data Supply { dock: Size = 0, due: Size = 0 }

fn supplies_by_kind(state: State, now: Moment, deadlines: Deadlines) -> Map<Name, Supply> {
  claim every kind: Name {
    (result.get(kind)?.dock else 0)
        == count_at(:received, kind, state.items.contents(), now, deadlines)
      and (result.get(kind)?.due else 0)
        == count_at(:at_laundry, kind, state.items.contents(), now, deadlines)
  }

  var supplies = Map<Name, Supply>()

  // `left` has the rows that are still to come, and loses one at each pass.
  spec all = state.items.contents()
  spec var left = all
  for row in state.items.all() {
    invariant every tag: Tag { identical(left.get(tag), _rest.rows_left().get(tag)) }
    invariant left.size() == _rest.rows_left().size()
    invariant every kind: Name {
      (supplies.get(kind)?.dock else 0) + count_at(:received, kind, left, now, deadlines)
          == count_at(:received, kind, all, now, deadlines)
        and (supplies.get(kind)?.due else 0) + count_at(:at_laundry, kind, left, now, deadlines)
          == count_at(:at_laundry, kind, all, now, deadlines)
    }

    item = row.value()
    prove every stage: Stage {
      every kind: Name {
        count_at(stage, kind, left, now, deadlines)
          == count_at(stage, kind, left.without(row.key()), now, deadlines)
            + if counts_at(stage, kind, item, now, deadlines) { 1 } else { 0 }
      }
    }

    spec left = left.without(row.key())
    if item.is_written_off or losses.is_overdue(item, now, deadlines) { continue }
    match item.stage {
      :received => supplies.get_or_insert(item.kind, Supply {}).dock += 1
      :at_laundry => supplies.get_or_insert(item.kind, Supply {}).due += 1
      :stocked(_) | :in_use(_) | :soiled(_) => {}
    }
  }

  supplies
}

spec fn counts_at(stage: Stage, kind: Name, item: Item, now: Moment, deadlines: Deadlines) -> Bool {
  item.stage == stage
    and item.kind == kind
    and not item.is_written_off
    and not losses.is_overdue(item, now, deadlines)
}

spec fn count_at(
  stage: Stage,
  kind: Name,
  items: SpecMap<Tag, Item>,
  now: Moment,
  deadlines: Deadlines,
) -> Int {
  items.entry_list().count(entry => counts_at(stage, kind, entry.value, now, deadlines))
}
