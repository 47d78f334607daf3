// Adding up a year's plants by species gives the same number as adding them up by area.
part of order

pub proof fn pooling_keeps_every_plant(order: Order, year: Year) {
  claim order.purchases.sum(it => it.batch(year).assigned)
    == order.plantings.sum(it => it.listed(year))

  prove every planting in order.plantings {
    planting.listed(year) == order.purchases.sum(it => planting.listed_of(it.species.id, year))
  } by {
    area_is_bought_once(order.purchases, planting, year)
  }

  sum_by_rows_or_columns(
    order.purchases,
    order.plantings,
    (purchase, planting) => planting.listed_of(purchase.species.id, year),
    purchase => purchase.batch(year).assigned,
    planting => planting.listed(year),
  )
}

proof fn area_is_bought_once(purchases: [Purchase], planting: Planting, year: Year) {
  require every i in 0..purchases.size {
    every j in 0..i { purchases[i].species.id != purchases[j].species.id }
  }

  require every row in planting.allocations { purchases.map(it => it.species).has(row.species) }
  claim planting.listed(year) == purchases.sum(it => planting.listed_of(it.species.id, year))

  prove every row in planting.allocations {
    row.scheduled(year)
      == purchases.sum(it => if row.species.id == it.species.id { row.scheduled(year) } else { 0 })
  } by {
    counted_once(purchases, row.species.id, row.scheduled(year))
  }

  sum_by_rows_or_columns(
    planting.allocations,
    purchases,
    (row, purchase) => if row.species.id == purchase.species.id { row.scheduled(year) } else { 0 },
    row => row.scheduled(year),
    purchase => planting.listed_of(purchase.species.id, year),
  )
}

proof fn counted_once(purchases: [Purchase], id: Int, plants: Int) {
  require every i in 0..purchases.size {
    every j in 0..i { purchases[i].species.id != purchases[j].species.id }
  }

  claim purchases.sum(it => if id == it.species.id { plants } else { 0 })
    == if purchases.any(it => it.species.id == id) { plants } else { 0 }

  if purchases.size > 0 { counted_once(purchases[..purchases.size - 1], id, plants) }
}

pub proof fn idle_year_orders_nothing(order: Order, year: Year) {
  claim if order.is_idle(year) {
    every it in order.purchases { it.batch(year).ordered == 0 }
  }

  pooling_keeps_every_plant(order, year)
}
