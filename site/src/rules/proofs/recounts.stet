// Follows two plans that differ only in later counts, from their areas through to their budgets.
part of recounts

proof fn sums_agree<T: Exact>(a: [T], b: [T], f: fn(T) -> Int) {
  require a.size == b.size and every i in 0..a.size { f(a[i]) == f(b[i]) }
  claim a.sum(f) == b.sum(f)

  if a.size > 0 { sums_agree(a[..a.size - 1], b[..b.size - 1], f) }
}

spec fn all_agree_until(a: [Area], b: [Area], year: Year) -> Bool {
  a.size == b.size and every i in 0..a.size { agree_until(a[i], b[i], year) }
}

proof fn planted_areas_agree(a: [Area], b: [Area], catalogue: [Species], year: Year) {
  require all_agree_until(a, b, year)
  claim all_agree_until(
    a.filter(it => can_be_filled(it, catalogue)),
    b.filter(it => can_be_filled(it, catalogue)),
    year,
  )

  if a.size > 0 {
    spec last = a.size - 1
    planted_areas_agree(a[..last], b[..last], catalogue, year)
  }
}

// The same species have the same spots, in areas that agree.
spec fn are_alike(a: Planting, b: Planting, year: Year) -> Bool {
  agree_until(a.area, b.area, year)
    and a.allocations.size == b.allocations.size
    and every i in 0..a.allocations.size {
      a.allocations[i].species == b.allocations[i].species
        and a.allocations[i].spots == b.allocations[i].spots
    }
}

spec fn all_are_alike(a: Order, b: Order, year: Year) -> Bool {
  a.plantings.size == b.plantings.size
    and every i in 0..a.plantings.size { are_alike(a.plantings[i], b.plantings[i], year) }
}

proof fn plantings_agree(a: Planting, b: Planting, catalogue: [Species], year: Year) {
  require agree_until(a.area, b.area, year)
  require follows_mix(a, catalogue) and follows_mix(b, catalogue)
  require is_apportioned(a) and is_apportioned(b)
  claim are_alike(a, b, year)

  prove every it in catalogue { is_wanted(it, a.area) == is_wanted(it, b.area) }
  prove identical(
    catalogue.filter(it => is_wanted(it, a.area)),
    catalogue.filter(it => is_wanted(it, b.area)),
  )
  prove a.allocations.map(it => it.species) == b.allocations.map(it => it.species)
  prove identical(
    a.allocations.map(it => wish_for(it.species, a.area)),
    b.allocations.map(it => wish_for(it.species, b.area)),
  )
}

proof fn orders_agree(a: Order, b: Order, catalogue: [Species], year: Year) {
  require all_agree_until(a.plantings.map(it => it.area), b.plantings.map(it => it.area), year)
  require every it in a.plantings { follows_mix(it, catalogue) and is_apportioned(it) }
  require every it in b.plantings { follows_mix(it, catalogue) and is_apportioned(it) }
  claim all_are_alike(a, b, year)

  prove every i in 0..a.plantings.size { are_alike(a.plantings[i], b.plantings[i], year) } by {
    plantings_agree(a.plantings[i], b.plantings[i], catalogue, year)
  }
}

proof fn rows_agree(a: Planting, b: Planting, year: Year) {
  require are_alike(a, b, year)
  claim every i in 0..a.allocations.size {
    a.allocations[i].year == b.allocations[i].year
      and a.allocations[i].scheduled(year) == b.allocations[i].scheduled(year)
      and a.allocations[i].foreseen(year) == b.allocations[i].foreseen(year)
  }
}

proof fn area_needs_agree(a: Planting, b: Planting, id: Int, year: Year) {
  require are_alike(a, b, year)
  claim a.listed_of(id, year) == b.listed_of(id, year)
    and a.foreseen_of(id, year) == b.foreseen_of(id, year)

  rows_agree(a, b, year)
}

// A year's needs, and those of the years before it, are the same.
proof fn needs_agree(a: Order, b: Order, id: Int, year: Year, earlier: Year) {
  require all_are_alike(a, b, year) and earlier.number <= year.number
  claim a.plantings.sum(it => it.listed_of(id, earlier))
    == b.plantings.sum(it => it.listed_of(id, earlier))
  claim a.plantings.sum(it => it.foreseen_of(id, earlier))
    == b.plantings.sum(it => it.foreseen_of(id, earlier))

  prove every i in 0..a.plantings.size {
    a.plantings[i].listed_of(id, earlier) == b.plantings[i].listed_of(id, earlier)
      and a.plantings[i].foreseen_of(id, earlier) == b.plantings[i].foreseen_of(id, earlier)
  } by {
    area_needs_agree(a.plantings[i], b.plantings[i], id, earlier)
  }
}

spec fn have_same_need(a: Batch, b: Batch) -> Bool {
  a.assigned == b.assigned and a.expected_later == b.expected_later
}

proof fn trays_agree(a: Batch, b: Batch) {
  claim if a.tray_size == b.tray_size and a.in_hand == b.in_hand and a.assigned == b.assigned {
    a.trays == b.trays and a.ordered == b.ordered
  }
}

proof fn batches_agree(a: Purchase, b: Purchase, holds_leftovers: Bool, year: Year) {
  require a.species == b.species
  require a.holds_as_chosen(holds_leftovers) and b.holds_as_chosen(holds_leftovers)
  require every earlier: Year {
    earlier.number > year.number or have_same_need(a.batch(earlier), b.batch(earlier))
  }

  claim a.batch(year) == b.batch(year)

  // Each year starts with what the one before held, so they agree in turn.
  trays_agree(a.batch(:first), b.batch(:first))
  trays_agree(a.batch(:second), b.batch(:second))  // The prover can do without this one.
  trays_agree(a.batch(:third), b.batch(:third))
}

spec fn buy_the_same(a: Order, b: Order, year: Year) -> Bool {
  a.purchases.size == b.purchases.size and every i in 0..a.purchases.size {
    a.purchases[i].species == b.purchases[i].species
      and a.purchases[i].batch(year) == b.purchases[i].batch(year)
  }
}

proof fn purchases_agree(a: Order, b: Order, holds_leftovers: Bool, year: Year) {
  require all_are_alike(a, b, year)
  require a.purchases.map(it => it.species) == b.purchases.map(it => it.species)
  require every it in a.purchases { it.holds_as_chosen(holds_leftovers) }
  require every it in b.purchases { it.holds_as_chosen(holds_leftovers) }
  claim buy_the_same(a, b, year)

  prove every i in 0..a.purchases.size {
    a.purchases[i].batch(year) == b.purchases[i].batch(year)
  } by {
    prove every earlier: Year {
      earlier.number > year.number
        or have_same_need(a.purchases[i].batch(earlier), b.purchases[i].batch(earlier))
    } by {
      if earlier.number <= year.number {
        needs_agree(a, b, a.purchases[i].species.id, year, earlier)
      }
    }

    batches_agree(a.purchases[i], b.purchases[i], holds_leftovers, year)
  }
}

spec fn have_same_load(a: Planting, b: Planting, year: Year) -> Bool {
  a.listed(year) == b.listed(year)
    and a.planted_by(year) == b.planted_by(year)
    and guarded(a, year) == guarded(b, year)
    and mulched(a, year) == mulched(b, year)
}

proof fn loads_agree(a: Planting, b: Planting, year: Year) {
  require are_alike(a, b, year)
  claim have_same_load(a, b, year)

  rows_agree(a, b, year)
}

proof fn costs_agree(a: Order, b: Order, rates: Rates, year: Year) {
  require all_are_alike(a, b, year) and buy_the_same(a, b, year)
  claim costs(a, year, rates) == costs(b, year, rates)

  prove every i in 0..a.plantings.size { have_same_load(a.plantings[i], b.plantings[i], year) } by {
    loads_agree(a.plantings[i], b.plantings[i], year)
  }

  sums_agree(a.plantings, b.plantings, it => guarded(it, year))
  sums_agree(a.plantings, b.plantings, it => mulched(it, year) * rates.mulch_litres)
  sums_agree(a.purchases, b.purchases, it => it.species.price.units * it.batch(year).ordered)
}

proof fn work_agrees(a: Order, b: Order, rates: Rates, year: Year) {
  require all_are_alike(a, b, year)
  claim work(a, year, rates) == work(b, year, rates)

  prove every i in 0..a.plantings.size { have_same_load(a.plantings[i], b.plantings[i], year) } by {
    loads_agree(a.plantings[i], b.plantings[i], year)
  }

  sums_agree(a.plantings, b.plantings, it => minutes_of_work(it, year, rates))
  sums_agree(a.plantings, b.plantings, it => it.planted_by(year) * rates.weeding_minutes)
}
