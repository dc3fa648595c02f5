// Steps 5 and 6 of the list, one item at a time. It shares no code with `plan`.
fn slow_plan(levels: [Level], dock: Size) -> Plan {
  var allotted = levels.map(level => level.clean)
  for _ in 0..dock + levels.sum(level => max(level.clean - level.par, 0)) {
    var neediest: Int? = none
    for at, level in levels {
      if allotted[at] >= level.par { continue }
      best = neediest else at
      is_needier = allotted[at] * levels[best].par < allotted[best] * level.par
      neediest = if is_needier { at } else { best }
    }

    if neediest is some(at) { allotted[at] += 1 }
  }

  var after = Plan { moves: [], dock, levels }
  for at, level in levels {
    var drawn = Map<Source, Int>()
    for _ in level.clean..allotted[at] { drawn.increment(take_one(edit after, level.floor)) }
    for from, count in drawn {
      after.moves.push(Move { count, from, to: level.floor })
      after.levels[at].clean += count
    }
  }

  after
}

fn take_one(edit left: Plan, to: Floor) -> Source {
  if left.dock > 0 {
    left.dock -= 1
    return :dock
  }

  givers = left.levels.filter(level => level.clean > level.par).map(level => level.floor)
  nearest = givers.min_by(floor => ((floor - to).abs(), floor)) else panic("nothing is left")
  for edit level in left.levels {
    if level.floor == nearest { level.clean -= 1 }
  }

  :floor(nearest)
}

// Small numbers make for many ties, of both fractions and distances.
type Few = Int where 0 <= it <= 12
type Gap = Int where 1 <= it <= 3
type Floors = List<(Gap, Few, Few)> where it.size <= 20

test "the plan agrees with sharing and fetching one item at a time" (floors: Floors, dock: Few) {
  var levels = List<Level>(), floor = -5
  for (gap, clean, par) in floors {
    floor += gap
    levels.push(Level { floor, clean, par })
  }

  expect plan(levels, dock) == slow_plan(levels, dock)
}

test "the plan agrees with the slow model for every small hotel of four floors" {
  choices = [(0, 0), (2, 0), (0, 2), (1, 2), (2, 4), (1, 3), (3, 2)]
  for number in 0..choices.size.pow(4) {
    levels = List.filled_by(4, at => {
      (clean, par) = choices[number / choices.size.pow(at) % choices.size]
      Level { floor: at - 1, clean, par }
    })

    for dock in [0, 1, 3] { expect plan(levels, dock) == slow_plan(levels, dock) }
  }
}

test "fractions that differ by one part in ten billion aren't a tie" {
  levels = [
    Level { floor: 1, clean: 99_999, par: 100_000 },
    Level { floor: 2, clean: 99_998, par: 99_999 },
  ]
  expect plan(levels, 1).moves == [Move { count: 1, from: :dock, to: 2 }]
}

test "with no floors, the dock keeps what it has" {
  expect plan([], 5) == Plan { moves: [], dock: 5, levels: [] }
}
