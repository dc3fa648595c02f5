// Shows that one kind's floors come out of the table of pars lowest first.
part of restock

proof fn levels_are_in_order(
  pars: [((Floor, Name), ParRow)],
  kind: Name,
  watched: Set<Floor>,
  levels: [Level],
) {
  require are_in_order(pars)

  spec usable = pars.filter(((key, _)) => key.1 == kind).filter(((key, _)) => watched.has(key.0))

  require levels.size == usable.size
    and every i in 0..levels.size { levels[i].floor == usable[i].0.0 }

  claim sharing.is_lowest_first(levels)

  prove are_in_order(pars.filter(((key, _)) => key.1 == kind))
}

spec fn are_in_order(pars: [((Floor, Name), ParRow)]) -> Bool {
  every j in 0..pars.size {
    every i in 0..j { pars[i].0 < pars[j].0 }
  }
}
