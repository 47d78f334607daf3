// Which years have been planted, and whether an edit changes the plants of one.
import ./order { Order }
import ./plan { Plan }
import ./species { Counting, Year }

// A file may have a count for a species that it doesn't list, which is ignored.
fn has_count(plan: Plan, counting: Counting) -> Bool {
  plan.areas.any(area => plan.catalogue.any(it => area.dead(it.id, counting) is not none))
}

// A count, even of 0, means that the years before it are planted throughout the plan.
fn is_planted(plan: Plan, year: Year) -> Bool {
  claim result == any area in plan.areas {
    any species in plan.catalogue {
      (year == :first and area.dead(species.id, :before_second) is not none)
        or (year != :third and area.dead(species.id, :before_third) is not none)
    }
  }

  Counting.all.any(it => it.year.number > year.number and has_count(plan, it))
}

fn ordered(order: Order, species_id: Int, year: Year) -> Int {
  // It's the plants in the year's trays, so trays of another size may come to the same.
  claim result == order.purchases
    .filter(it => it.species.id == species_id)
    .sum(it => it.batch(year).trays * it.species.tray_size)

  order.purchases.sum(it => if it.species.id == species_id { it.batch(year).ordered } else { 0 })
}

fn brought(order: Order, area_id: Int, species_id: Int, year: Year) -> Int {
  // It's what the area's drop-off list has, replacements included.
  claim result == order.plantings.sum(it => if it.area.id == area_id {
    it.listed_of(species_id, year)
  } else {
    0
  })

  order.plantings.sum(it => if it.area.id == area_id { it.plants_of(species_id, year) } else { 0 })
}

// The year orders as many of every species, and brings as many to every area. One that an order
// doesn't have counts as 0 there.
spec fn have_same_plants(a: Order, b: Order, year: Year) -> Bool {
  every species_id: Int {
    ordered(a, species_id, year) == ordered(b, species_id, year) and every area_id: Int {
      brought(a, area_id, species_id, year) == brought(b, area_id, species_id, year)
    }
  }
}

// Compares the two on just the species and areas that `listed` has.
fn agrees_with(listed: Order, other: Order, year: Year) -> Bool {
  listed.purchases.all(
    it => ordered(listed, it.species.id, year) == ordered(other, it.species.id, year)
  )
    and listed.plantings.all(
      planting => planting.allocations.all(
        it => brought(listed, planting.area.id, it.species.id, year)
          == brought(other, planting.area.id, it.species.id, year)
      )
    )
}

fn keeps_plants(a: Order, b: Order, year: Year) -> Bool {
  claim result == have_same_plants(a, b, year)

  agrees_with(a, b, year) and agrees_with(b, a, year)
}

// The earliest planted year whose plants an edit changes, going by the counts before the edit.
pub fn earliest_changed(before: Plan, after: Plan) -> Year? {
  // No planted year is changed unless it's named, or an earlier one is.
  claim every year: Year {
    not is_planted(before, year)
      or have_same_plants(before.order(), after.order(), year)
      or (result is some(named) and named.number <= year.number)
  }

  // There are no false alarms.
  claim if result is some(year) {
    is_planted(before, year) and not have_same_plants(before.order(), after.order(), year)
  }

  if not is_planted(before, :first) { return none }
  (was, now) = (before.order(), after.order())
  Year.all.first_where(year => is_planted(before, year) and not keeps_plants(was, now, year))
}
