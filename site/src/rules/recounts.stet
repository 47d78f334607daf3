// A count never changes an earlier year. This has no code, and only states that rule.
import ./area { Area }
import ./budget { costs, work }
import ./order { Order }
import ./plan { Plan }
import ./planting { Planting, can_be_filled, follows_mix, is_apportioned, is_wanted, wish_for }
import ./rates { Rates }
import ./species { Counting, Species, Year }
import ./supplies { guarded, minutes_of_work, mulched }
import ./trays { Batch, Purchase }

part proofs/recounts

// The areas differ only in the counts that were made after this year's planting.
pub spec fn agree_until(a: Area, b: Area, year: Year) -> Bool {
  identical(Area { ..a, counts: none }, Area { ..b, counts: none }) and every id: Int {
    every counting: Counting {
      counting.year.number > year.number or a.dead(id, counting) == b.dead(id, counting)
    }
  }
}

// The two lists have the same species, and the same number of each.
pub spec fn have_same_list(a: Planting, b: Planting, year: Year) -> Bool {
  a.allocations.size == b.allocations.size and every i in 0..a.allocations.size {
    a.allocations[i].species == b.allocations[i].species
      and a.allocations[i].scheduled(year) == b.allocations[i].scheduled(year)
  }
}

pub proof fn a_count_never_changes_an_earlier_year(plan: Plan, recounted: Plan, year: Year) {
  require plan.catalogue == recounted.catalogue and plan.rates == recounted.rates
  require plan.holds_leftovers == recounted.holds_leftovers
  require plan.areas.size == recounted.areas.size
  require every i in 0..plan.areas.size { agree_until(plan.areas[i], recounted.areas[i], year) }

  spec before = plan.order()
  spec after = recounted.order()
  claim before.plantings.size == after.plantings.size
  claim every i in 0..before.plantings.size {
    have_same_list(before.plantings[i], after.plantings[i], year)
  }

  // A batch has a species' trays, and its plants that are assigned, held and spare.
  claim before.purchases.map(it => it.batch(year)) == after.purchases.map(it => it.batch(year))
  claim costs(before, year, plan.rates) == costs(after, year, recounted.rates)
  claim work(before, year, plan.rates) == work(after, year, recounted.rates)

  planted_areas_agree(plan.areas, recounted.areas, plan.catalogue, year)
  orders_agree(before, after, plan.catalogue, year)
  purchases_agree(before, after, plan.holds_leftovers, year)
  costs_agree(before, after, plan.rates, year)
  work_agrees(before, after, plan.rates, year)
}
