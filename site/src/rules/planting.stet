// Fills an area's spots with species, and adds up their plants for each year.
import ./allocation { Allocation }
import ./area { Area }
import ./shares { Wish, apportion, is_fair, parts_in_use, rest_of, share_out }
import ./species { Counting, Species, Year }

// An area with every spot filled. Only `plant` can make one.
pub type Planting { pub readonly area: Area, pub readonly allocations: List<Allocation> }
  // The species' spots add up exactly to the area's.
  claim @allocations.sum(it => it.spots) == @area.spots()
  // No species is on ground that it isn't marked as suiting.
  claim every it in @allocations { it.species.grounds.has(@area.ground) }
  // No species goes into open ground before its earliest year.
  claim every it in @allocations {
    it.year == if @area.is_sheltered { Year.first } else { it.species.earliest_year }
  }
  // Every species is expected to be lost at the area's rate.
  claim every it in @allocations { it.loss_percent == @area.loss_percent }
  // Every species has the counts that were made of it in this area.
  claim every it in @allocations {
    every counting: Counting { it.dead(counting) == @area.dead(it.species.id, counting) }
  }

pub spec fn is_wanted(species: Species, area: Area) -> Bool {
  (area.parts_of(species) > 0 or area.exact_of(species.id) is not none)
    and species.grounds.has(area.ground)
}

pub spec fn can_be_filled(area: Area, catalogue: [Species]) -> Bool {
  catalogue.any(it => is_wanted(it, area))
}

// The area has just the wanted species that suit it. Each has its exact number, or is within one
// plant of its share of the other spots, unless the spots couldn't then add up.
pub spec fn follows_mix(planting: Planting, catalogue: [Species]) -> Bool {
  opaque

  area = planting.area
  wanted = catalogue.filter(it => is_wanted(it, area))
  wishes = wanted.map(it => wish_for(it, area))
  planting.allocations.map(it => it.species) == wanted and every i, it in planting.allocations {
    is_fair(it.spots, wishes[i], rest_of(area.spots(), wishes), parts_in_use(wishes))
  }
}

// The shares go by nothing but the area's spots and its mix, so no count can move the odd plant.
// Without exact numbers, they're just what the parts alone give.
pub spec fn is_apportioned(planting: Planting) -> Bool {
  opaque

  area = planting.area
  spots = planting.allocations.map(it => it.spots)
  wishes = planting.allocations.map(it => wish_for(it.species, area))
  parts = wishes.map(it => Int(it.parts))
  wishes.size > 0
    and wishes.all(it => it.exact is not none or it.parts > 0)
    and spots == share_out(area.spots(), wishes)
    and if wishes.all(it => it.exact is none) {
      parts.sum() > 0 and spots == apportion(area.spots(), parts)
    }
}

pub fn wish_for(species: Species, area: Area) -> Wish {
  // The claims about shares go by this, so it has to be just what was entered.
  claim result.exact == area.exact_of(species.id) and result.parts == area.parts_of(species)

  Wish { exact: area.exact_of(species.id), parts: area.parts_of(species) }
}

// Shares an area's spots among the species in its mix that suit its ground. Returns none if there
// are no such species, since the spots can't then be filled.
pub fn plant(area: Area, catalogue: [Species]) -> Planting? {
  claim (result is not none) == can_be_filled(area, catalogue)
  claim if result is some(planting) {
    identical(planting.area, area)
      and every it in planting.allocations { catalogue.has(it.species) }
  }

  claim if result is some(planting) { follows_mix(planting, catalogue) }
  claim if result is some(planting) { is_apportioned(planting) }

  chosen = catalogue.filter(
    it => (area.parts_of(it) > 0 or area.exact_of(it.id) is not none) and it.suits(area.ground)
  )
  if chosen.is_empty() { return none }
  wishes = chosen.map(it => wish_for(it, area))
  spots = share_out(area.spots(), wishes)
  var allocations = List<Allocation>()
  for at, species in chosen {
    year = if area.is_sheltered { Year.first } else { species.earliest_year }
    allocations.push(Allocation {
      species,
      spots: spots[at],
      year,
      loss_percent: area.loss_percent,
      counts: [area.dead(species.id, :before_second), area.dead(species.id, :before_third)],
    })
  }

  prove allocations.map(it => it.spots) == spots
  prove identical(allocations.map(it => wish_for(it.species, area)), wishes)
  prove identical(catalogue.filter(it => is_wanted(it, area)), chosen)
  prove identical(catalogue.filter(it => is_wanted(it, area)).map(it => wish_for(it, area)), wishes)
  prove every i, it in allocations {
    is_fair(it.spots, wishes[i], rest_of(area.spots(), wishes), parts_in_use(wishes))
  }

  Planting { area, allocations }
}

pub fn Planting.allocation_of(self, species_id: Int) -> Allocation? {
  @allocations.first_where(it => it.species.id == species_id)
}

// The plants that the mix shows for a species.
pub fn Planting.spots_of(self, species_id: Int) -> Int {
  // They're just the new plants on the rows of the three drop-off lists.
  claim result
    == @due(:first).sum(it => it.new_of(species_id, :first))
      + @due(:second).sum(it => it.new_of(species_id, :second))
      + @due(:third).sum(it => it.new_of(species_id, :third))

  prove every it in @allocations {
    (if it.species.id == species_id { it.spots } else { 0 })
      == it.new_of(species_id, :first)
        + it.new_of(species_id, :second)
        + it.new_of(species_id, :third)
  }

  prove @allocations.sum(it => if it.species.id == species_id { it.spots } else { 0 })
    == @allocations.sum(it => it.new_of(species_id, :first))
      + @allocations.sum(it => it.new_of(species_id, :second))
      + @allocations.sum(it => it.new_of(species_id, :third))
  prove every year: Year {
    @due(year).sum(it => it.new_of(species_id, year))
      == @allocations.sum(it => it.new_of(species_id, year))
  }

  @allocations.sum(it => if it.species.id == species_id { it.spots } else { 0 })
}

// The plants on a year's drop-off list. `due` claims that its rows come to these two figures.
pub spec fn Planting.listed(self, year: Year) -> Int {
  claim result >= 0

  @allocations.sum(it => it.scheduled(year))
}

pub spec fn Planting.listed_of(self, species_id: Int, year: Year) -> Int {
  @allocations.sum(it => if it.species.id == species_id { it.scheduled(year) } else { 0 })
}

pub fn Planting.plants(self, year: Year) -> Int {
  claim result == @listed(year)

  @allocations.sum(it => it.plants(year))
}

pub fn Planting.plants_of(self, species_id: Int, year: Year) -> Int {
  claim result == @listed_of(species_id, year)

  @allocations.sum(it => if it.species.id == species_id { it.plants(year) } else { 0 })
}

pub spec fn Planting.foreseen_of(self, species_id: Int, year: Year) -> Int {
  @allocations.sum(it => if it.species.id == species_id { it.foreseen(year) } else { 0 })
}

pub fn Planting.expected_later_of(self, species_id: Int, year: Year) -> Int {
  claim result == @foreseen_of(species_id, year)

  @allocations.sum(it => if it.species.id == species_id { it.expected_later(year) } else { 0 })
}

// The rows of a year's drop-off list.
pub fn Planting.due(self, year: Year) -> List<Allocation> {
  claim result.sum(it => it.plants(year)) == @listed(year)
  claim every id: Int {
    result.sum(it => if it.species.id == id { it.plants(year) } else { 0 }) == @listed_of(id, year)
  }

  claim every id: Int {
    result.sum(it => it.new_of(id, year)) == @allocations.sum(it => it.new_of(id, year))
  }

  claim every it in result { @allocations.has(it) and it.plants(year) > 0 }
  claim every it in @allocations { it.plants(year) == 0 or result.has(it) }
  claim every it in result { it.species.grounds.has(@area.ground) }

  rows = @allocations.filter(it => it.plants(year) > 0)

  // The sums are much quicker to prove in terms of `scheduled`, which has no calls to follow.
  prove rows == @allocations.filter(it => it.scheduled(year) > 0)
  prove every it in rows { it.plants(year) == it.scheduled(year) }
  prove rows.sum(it => it.scheduled(year)) == @listed(year)
  prove every id: Int {
    rows.sum(it => if it.species.id == id { it.scheduled(year) } else { 0 }) == @listed_of(id, year)
  }

  rows
}

// The spots that have had a plant by the end of a year.
pub spec fn Planting.planted_by(self, year: Year) -> Int {
  @allocations.sum(it => match year {
    :first => it.new_plants(:first)
    :second => it.new_plants(:first) + it.new_plants(:second)
    :third => it.new_plants(:first) + it.new_plants(:second) + it.new_plants(:third)
  })
}
