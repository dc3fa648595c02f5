// The restock list: which floors are short of their pars, and what linen may be used to fill them.
import ./losses { Deadlines }
import ./names { Name }
import ./places { Floor }
import ./readers { Reader }
import ./rejection { Rejection }
import ./sharing { Level, Plan }
import ./state { State }
import ./stock

// The list for one kind. `blind` has the floors with a par whose stock can't be known.
pub data Advice { kind: Name, plan: Plan, blind: List<Floor>, due: Size }

// Advises on each kind that has a par, in order of name, or on `only` that one.
pub fn advise(
  state: State,
  only: Name?,
  now: Moment,
  stale_after: Duration,
  deadlines: Deadlines,
) -> List<Advice> {
  if only is some(kind) and not state.kinds.has(kind) { fail Rejection.unknown_kind }

  all_pars = state.pars.all().to_list()
  watched = watched_floors(state.readers.by_name.all().values(), now, stale_after)
  shelves = stock.by_floor(state, now, stale_after)
  supplies = supplies_by_kind(state, now, deadlines)

  var list = List<Advice>()
  for kind in state.kinds.all().keys() {
    if only is not none and only != kind { continue }
    var levels = List<Level>(), blind = List<Floor>()
    for ((floor, par_kind), row) in all_pars {
      if par_kind != kind { continue }
      if watched.has(floor) {
        levels.push(Level { floor, clean: shelves[(floor, kind)].clean, par: row.par })
      } else {
        blind.push(floor)
      }
    }

    if levels.is_empty() and blind.is_empty() { continue }
    supply = supplies.get(kind) else Supply {}
    list.push(Advice { kind, plan: sharing.plan(levels, supply.dock), blind, due: supply.due })
  }

  list
}

// The floors that aren't blind: each has a closet's reader, and none that has gone silent.
fn watched_floors(readers: [Reader], now: Moment, stale_after: Duration) -> Set<Floor> {
  var heard = Set<Floor>(), silent = Set<Floor>()
  for reader in readers {
    :closet(closet) = reader.place else continue
    if reader.last_heard is some(at) and now - stale_after <= at <= now + stale_after {
      heard.add(closet.floor)
    } else {
      silent.add(closet.floor)
    }
  }

  heard.difference(silent)
}

// What's clean on the dock, and what's due back from the laundry.
data Supply { dock: Size = 0, due: Size = 0 }

fn supplies_by_kind(state: State, now: Moment, deadlines: Deadlines) -> Map<Name, Supply> {
  var supplies = Map<Name, Supply>()
  for row in state.items.all() {
    item = row.value()
    if item.is_written_off or losses.is_overdue(item, now, deadlines) { continue }
    match item.stage {
      :received => supplies.get_or_insert(item.kind, Supply {}).dock += 1
      :at_laundry => supplies.get_or_insert(item.kind, Supply {}).due += 1
      :stocked(_) | :in_use(_) | :soiled(_) => {}
    }
  }

  supplies
}
