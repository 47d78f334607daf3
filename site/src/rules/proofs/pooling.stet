// Adding up a year's plants by species gives the same number as adding them up by area.
part of order

pub proof fn pooling_keeps_every_plant(order: Order, year: Year) {
  claim order.purchases.sum(it => it.batch(year).assigned)
    == order.plantings.sum(it => it.listed(year))

  prove every planting in order.plantings {
    planting.listed(year) == order.purchases.sum(it => planting.listed_of(it.species.id, year))
  } by {
    area_is_bought_once(order.purchases, planting, year)
  }

  sum_by_rows_or_columns(
    order.purchases,
    order.plantings,
    (purchase, planting) => planting.listed_of(purchase.species.id, year),
    purchase => purchase.batch(year).assigned,
    planting => planting.listed(year),
  )
}

// Each of an area's rows has the id of exactly one purchase.
proof fn area_is_bought_once(purchases: [Purchase], planting: Planting, year: Year) {
  require every i in 0..purchases.size {
    every j in 0..i { purchases[i].species.id != purchases[j].species.id }
  }

  require every row in planting.allocations { purchases.map(it => it.species).has(row.species) }
  claim planting.listed(year) == purchases.sum(it => planting.listed_of(it.species.id, year))

  sum_by_rows_or_columns(
    planting.allocations,
    purchases,
    (row, purchase) => if row.species.id == purchase.species.id { row.scheduled(year) } else { 0 },
    row => row.scheduled(year),
    purchase => planting.listed_of(purchase.species.id, year),
  )
}

// No batch has a plant assigned, and a batch buys no tray that it could do without.
pub proof fn idle_year_orders_nothing(order: Order, year: Year) {
  claim if order.is_idle(year) {
    every it in order.purchases { it.batch(year).ordered == 0 }
  }

  // An empty list has none of any one species.
  prove if order.is_idle(year) {
    every planting in order.plantings {
      every id: Int { planting.listed_of(id, year) == 0 }
    }
  }

  // So no area takes any of a batch.
  prove if order.is_idle(year) {
    every it in order.purchases { it.batch(year).assigned == 0 }
  }
}

proof fn uncounted_area_is_foreseen(planting: Planting, id: Int) {
  require planting.area.counts is none
  claim planting.foreseen_of(id, :first)
    == planting.listed_of(id, :second) + planting.listed_of(id, :third)
  claim planting.foreseen_of(id, :second) == planting.listed_of(id, :third)

  prove every it in planting.allocations {
    it.dead(:before_second) is none and it.dead(:before_third) is none
  }
}
