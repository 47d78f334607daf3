// What an area needs besides its plants: guards, mulch and people's time.
import ./area { Area }
import ./planting { Allocation, Planting }
import ./rates { Rates }
import ./species { Year }

// A replacement takes over the guard of the plant that died, so only new plants need one.
pub fn guards_for(allocation: Allocation, area: Area, year: Year) -> Int {
  if area.has_guards and allocation.species.needs_guard { allocation.new_plants(year) } else { 0 }
}

pub fn guards(planting: Planting, year: Year) -> Int {
  planting.allocations.sum(it => guards_for(it, planting.area, year))
}

// Last year's mulch has rotted down, so a replacement gets its own.
pub fn mulch_litres(planting: Planting, year: Year, rates: Rates) -> Int {
  if planting.area.has_mulch { planting.plants(year) * rates.mulch_litres } else { 0 }
}

// The time that it takes to plant, guard and mulch.
pub fn planting_minutes(planting: Planting, year: Year, rates: Rates) -> Int {
  each = rates.planting_minutes + if planting.area.has_mulch { rates.mulch_minutes } else { 0 }
  planting.plants(year) * each + guards(planting, year) * rates.guard_minutes
}

// Every spot that has been planted so far is weeded each year.
pub fn weeding_minutes(planting: Planting, year: Year, rates: Rates) -> Int {
  planted = planting.allocations.sum(it => if it.year.number <= year.number { it.spots } else { 0 })
  planted * rates.weeding_minutes
}
