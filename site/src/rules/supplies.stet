// What an area needs besides its plants: guards, mulch and people's time.
import ./allocation { Allocation }
import ./area { Area }
import ./planting { Planting }
import ./rates { Rates }
import ./species { Year }

// The spots that get a guard in a year.
pub spec fn guarded(planting: Planting, year: Year) -> Int {
  claim 0 <= result <= planting.listed(year)

  if not planting.area.has_guards { return 0 }
  planting.allocations.sum(it => if it.species.needs_guard and it.year == year {
    it.spots
  } else {
    0
  })
}

// The plants that get mulch in a year.
pub spec fn mulched(planting: Planting, year: Year) -> Int {
  claim result >= 0

  if planting.area.has_mulch { planting.listed(year) } else { 0 }
}

// In a guarded area, no browsed species' spot goes without a guard, and none is bought a second.
pub proof fn each_browsed_spot_gets_one_guard(planting: Planting) {
  require planting.area.has_guards
  claim guarded(planting, :first) + guarded(planting, :second) + guarded(planting, :third)
    == planting.allocations.sum(it => if it.species.needs_guard { it.spots } else { 0 })
}

// A replacement takes over the guard of the plant that died, so only new plants need one.
pub fn guards_for(allocation: Allocation, area: Area, year: Year) -> Int {
  if area.has_guards and allocation.species.needs_guard { allocation.new_plants(year) } else { 0 }
}

pub fn guards(planting: Planting, year: Year) -> Int {
  claim result == guarded(planting, year)

  planting.allocations.sum(it => guards_for(it, planting.area, year))
}

// Last year's mulch has rotted down, so a replacement gets its own.
pub fn mulch_litres(planting: Planting, year: Year, rates: Rates) -> Int {
  claim result == mulched(planting, year) * rates.mulch_litres

  if planting.area.has_mulch { planting.plants(year) * rates.mulch_litres } else { 0 }
}

// The time that it takes to plant, guard and mulch.
pub spec fn minutes_of_work(planting: Planting, year: Year, rates: Rates) -> Int {
  claim result >= 0

  planting.listed(year) * rates.planting_minutes
    + guarded(planting, year) * rates.guard_minutes
    + mulched(planting, year) * rates.mulch_minutes
}

pub fn planting_minutes(planting: Planting, year: Year, rates: Rates) -> Int {
  claim result == minutes_of_work(planting, year, rates)

  each = rates.planting_minutes + if planting.area.has_mulch { rates.mulch_minutes } else { 0 }
  planting.plants(year) * each + guards(planting, year) * rates.guard_minutes
}

// Every spot that has been planted so far is weeded each year.
pub fn weeding_minutes(planting: Planting, year: Year, rates: Rates) -> Int {
  claim result == planting.planted_by(year) * rates.weeding_minutes

  planted = planting.allocations.sum(it => if it.year.number <= year.number { it.spots } else { 0 })
  planted * rates.weeding_minutes
}
