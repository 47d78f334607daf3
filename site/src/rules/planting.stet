// Fills an area's spots with species, and says in which year each plant goes in.
import ./area { Area, Dead, Percent }
import ./shares { Wish, apportion, is_fair, parts_in_use, rest_of, share_out }
import ./species { Counting, Species, Year }

// The spots that one species has in one area.
pub data Allocation {
  species: Species,
  spots: Int,
  year: Year,
  loss_percent: Percent,
  dead_before_second: Dead? = none,
  dead_before_third: Dead? = none,
} where spots >= 0

// The plants that a year should bring: one for each spot in the allocation's own year, and after
// that, one for each that was counted dead, or else for each of the year before's that's expected
// to be lost.
pub spec fn Allocation.scheduled(self, year: Year) -> Int {
  opaque

  claim result >= 0

  counted = if year == :second { @dead_before_second } else { @dead_before_third }
  match year.number - @year.number {
    0 => @spots
    1 => replaced(counted, @spots, lost_from(@spots, @loss_percent))
    2 => {
      in_second = replaced(@dead_before_second, @spots, lost_from(@spots, @loss_percent))
      replaced(counted, @spots, lost_from(in_second, @loss_percent))
    }
    else => 0
  }
}

spec fn replaced(counted: Dead?, spots: Int, expected: Int) -> Int {
  if counted is some(dead) {
    if dead <= spots { dead } else { spots }
  } else {
    expected
  }
}

spec fn lost_from(planted: Int, percent: Int) -> Int { (planted * percent + 99) / 100 }

// The plants that go into spots which haven't been planted before.
pub fn Allocation.new_plants(self, year: Year) -> Int {
  if year == @year { @spots } else { 0 }
}

// The spots that were planted in the years before this one.
pub fn Allocation.planted_before(self, year: Year) -> Int {
  if @year.number < year.number { @spots } else { 0 }
}

// Replacements are expected to die at the same rate as any other plant, and one that gets through
// its first year is taken to be established.
pub fn Allocation.expected_losses(self, counting: Counting) -> Int {
  spec year_before = if counting == :before_second { Year.first } else { Year.second }
  claim result == lost_from(@scheduled(year_before), @loss_percent)
  claim 0 <= result <= @planted_before(counting.year)

  lost_in_first = losses(@new_plants(:first), @loss_percent)
  if counting == :before_second { return lost_in_first }
  replaced_in_second = min(@dead_before_second else lost_in_first, @planted_before(:second))
  losses(@new_plants(:second) + replaced_in_second, @loss_percent)
}

// The plants that take the place of those lost since the year before.
pub fn Allocation.replacements(self, year: Year) -> Int {
  claim 0 <= result <= @spots
  claim if year.number <= @year.number { result == 0 } else { result == @scheduled(year) }

  // Whatever was counted, nothing is replaced that earlier years' lists didn't bring.
  claim result <= Year.all.sum(it => if it.number < year.number { @new_plants(it) } else { 0 })

  lost = match year {
    :first => 0
    :second => @dead_before_second else @expected_losses(:before_second)
    :third => @dead_before_third else @expected_losses(:before_third)
  }

  // An edit since the count may have left fewer planted than were counted dead.
  min(lost, @planted_before(year))
}

pub fn Allocation.plants(self, year: Year) -> Int {
  claim 0 <= result <= @spots
  claim if year.number < @year.number { result == 0 }
  claim if year == @year { result == @spots }
  claim result == @scheduled(year)

  @new_plants(year) + @replacements(year)
}

// The plants that the years after this one would bring, if no more counts were made.
pub spec fn Allocation.foreseen(self, year: Year) -> Int {
  claim result >= 0

  uncounted = Allocation { ..self, dead_before_second: none, dead_before_third: none }
  match year {
    :first => uncounted.scheduled(:second) + uncounted.scheduled(:third)
    :second => Allocation { ..self, dead_before_third: none }.scheduled(:third)
    :third => 0
  }
}

fn Allocation.expected_later(self, year: Year) -> Int {
  claim result == @foreseen(year)

  match year {
    :first => {
      in_second = @new_plants(:second) + @expected_losses(:before_second)
      in_second + @new_plants(:third) + losses(in_second, @loss_percent)
    }
    :second => @new_plants(:third) + @expected_losses(:before_third)
    :third => 0
  }
}

// Part of a plant counts as a whole one, so that the order is never short.
fn losses(planted: Int, percent: Percent) -> Int {
  require planted >= 0
  claim 0 <= result <= planted
  claim (result - 1) * 100 < planted * percent <= result * 100

  (planted * percent).ceil_div(100)
}

// An area with every spot filled. Only `plant` can make one.
pub type Planting { pub readonly area: Area, pub readonly allocations: List<Allocation> }
  // The species' counts add up exactly to the area's spots.
  claim @allocations.sum(it => it.spots) == @area.spots()
  // No species is on ground that it isn't marked as suiting.
  claim every it in @allocations { it.species.grounds.has(@area.ground) }
  // No species goes into open ground before its earliest year.
  claim every it in @allocations {
    it.year == if @area.is_sheltered { Year.first } else { it.species.earliest_year }
  }
  // Every species is expected to be lost at the area's rate.
  claim every it in @allocations { it.loss_percent == @area.loss_percent }
  // Every species has the counts that were made of it in this area.
  claim every it in @allocations {
    it.dead_before_second == @area.dead(it.species.id, :before_second)
      and it.dead_before_third == @area.dead(it.species.id, :before_third)
  }

pub spec fn is_wanted(species: Species, area: Area) -> Bool {
  (area.parts_of(species) > 0 or area.exact_of(species.id) is not none)
    and species.grounds.has(area.ground)
}

pub spec fn can_be_filled(area: Area, catalogue: [Species]) -> Bool {
  catalogue.any(it => is_wanted(it, area))
}

// The area has just the wanted species that suit it. Each has its exact number, or is within one
// plant of its share of the other spots, unless the spots couldn't then add up.
pub spec fn follows_mix(planting: Planting, catalogue: [Species]) -> Bool {
  opaque

  area = planting.area
  wanted = catalogue.filter(it => is_wanted(it, area))
  wishes = wanted.map(it => wish_for(it, area))
  planting.allocations.map(it => it.species) == wanted and every i, it in planting.allocations {
    is_fair(it.spots, wishes[i], rest_of(area.spots(), wishes), parts_in_use(wishes))
  }
}

// The shares go by nothing but the area's spots and its mix, so no count can move the odd plant.
// Without exact numbers, they're just what the parts alone give.
pub spec fn is_apportioned(planting: Planting) -> Bool {
  opaque

  area = planting.area
  spots = planting.allocations.map(it => it.spots)
  wishes = planting.allocations.map(it => wish_for(it.species, area))
  parts = wishes.map(it => Int(it.parts))
  wishes.size > 0
    and wishes.all(it => it.exact is not none or it.parts > 0)
    and spots == share_out(area.spots(), wishes)
    and if wishes.all(it => it.exact is none) {
      parts.sum() > 0 and spots == apportion(area.spots(), parts)
    }
}

pub fn wish_for(species: Species, area: Area) -> Wish {
  // The claims about shares go by this, so it has to be just what was entered.
  claim result.exact == area.exact_of(species.id) and result.parts == area.parts_of(species)

  Wish { exact: area.exact_of(species.id), parts: area.parts_of(species) }
}

// Shares an area's spots among the species in its mix that suit its ground. Returns none if there
// are no such species, since the spots can't then be filled.
pub fn plant(area: Area, catalogue: [Species]) -> Planting? {
  claim (result is not none) == can_be_filled(area, catalogue)
  claim if result is some(planting) {
    identical(planting.area, area)
      and every it in planting.allocations { catalogue.has(it.species) }
  }

  claim if result is some(planting) { follows_mix(planting, catalogue) }
  claim if result is some(planting) { is_apportioned(planting) }

  chosen = catalogue.filter(
    it => (area.parts_of(it) > 0 or area.exact_of(it.id) is not none) and it.suits(area.ground)
  )
  if chosen.is_empty() { return none }
  wishes = chosen.map(it => wish_for(it, area))
  counts = share_out(area.spots(), wishes)
  var allocations = List<Allocation>()
  for at, species in chosen {
    year = if area.is_sheltered { Year.first } else { species.earliest_year }
    allocations.push(Allocation {
      species,
      spots: counts[at],
      year,
      loss_percent: area.loss_percent,
      dead_before_second: area.dead(species.id, :before_second),
      dead_before_third: area.dead(species.id, :before_third),
    })
  }

  prove allocations.map(it => it.spots) == counts
  prove identical(allocations.map(it => wish_for(it.species, area)), wishes)
  prove identical(catalogue.filter(it => is_wanted(it, area)), chosen)
  prove identical(catalogue.filter(it => is_wanted(it, area)).map(it => wish_for(it, area)), wishes)
  prove every i, it in allocations {
    is_fair(it.spots, wishes[i], rest_of(area.spots(), wishes), parts_in_use(wishes))
  }

  Planting { area, allocations }
}

pub fn Planting.allocation_of(self, species_id: Int) -> Allocation? {
  @allocations.first_where(it => it.species.id == species_id)
}

// A list calls a row's plants new in its own year, and replacements after that.
pub spec fn Allocation.new_of(self, species_id: Int, year: Year) -> Int {
  if @species.id == species_id and @year == year { @scheduled(year) } else { 0 }
}

// The plants that the mix shows for a species.
pub fn Planting.spots_of(self, species_id: Int) -> Int {
  // They're just the new plants on the rows of the three drop-off lists.
  claim result
    == @due(:first).sum(it => it.new_of(species_id, :first))
      + @due(:second).sum(it => it.new_of(species_id, :second))
      + @due(:third).sum(it => it.new_of(species_id, :third))

  prove every it in @allocations {
    (if it.species.id == species_id { it.spots } else { 0 })
      == it.new_of(species_id, :first)
        + it.new_of(species_id, :second)
        + it.new_of(species_id, :third)
  }

  prove @allocations.sum(it => if it.species.id == species_id { it.spots } else { 0 })
    == @allocations.sum(it => it.new_of(species_id, :first))
      + @allocations.sum(it => it.new_of(species_id, :second))
      + @allocations.sum(it => it.new_of(species_id, :third))
  prove every year: Year {
    @due(year).sum(it => it.new_of(species_id, year))
      == @allocations.sum(it => it.new_of(species_id, year))
  }

  @allocations.sum(it => if it.species.id == species_id { it.spots } else { 0 })
}

// The plants on a year's drop-off list. `due` claims that its rows come to these two figures.
pub spec fn Planting.listed(self, year: Year) -> Int {
  claim result >= 0

  @allocations.sum(it => it.scheduled(year))
}

pub spec fn Planting.listed_of(self, species_id: Int, year: Year) -> Int {
  @allocations.sum(it => if it.species.id == species_id { it.scheduled(year) } else { 0 })
}

pub fn Planting.plants(self, year: Year) -> Int {
  claim result == @listed(year)

  @allocations.sum(it => it.plants(year))
}

pub fn Planting.plants_of(self, species_id: Int, year: Year) -> Int {
  claim result == @listed_of(species_id, year)

  @allocations.sum(it => if it.species.id == species_id { it.plants(year) } else { 0 })
}

pub spec fn Planting.foreseen_of(self, species_id: Int, year: Year) -> Int {
  @allocations.sum(it => if it.species.id == species_id { it.foreseen(year) } else { 0 })
}

pub fn Planting.expected_later_of(self, species_id: Int, year: Year) -> Int {
  claim result == @foreseen_of(species_id, year)

  @allocations.sum(it => if it.species.id == species_id { it.expected_later(year) } else { 0 })
}

// The rows of a year's drop-off list.
pub fn Planting.due(self, year: Year) -> List<Allocation> {
  claim result.sum(it => it.plants(year)) == @listed(year)
  claim every id: Int {
    result.sum(it => if it.species.id == id { it.plants(year) } else { 0 }) == @listed_of(id, year)
  }

  claim every id: Int {
    result.sum(it => it.new_of(id, year)) == @allocations.sum(it => it.new_of(id, year))
  }

  claim every it in result { @allocations.has(it) and it.plants(year) > 0 }
  claim every it in @allocations { it.plants(year) == 0 or result.has(it) }
  claim every it in result { it.species.grounds.has(@area.ground) }

  rows = @allocations.filter(it => it.plants(year) > 0)

  // The sums are much quicker to prove in terms of `scheduled`, which has no calls to follow.
  prove rows == @allocations.filter(it => it.scheduled(year) > 0)
  prove every it in rows { it.plants(year) == it.scheduled(year) }
  prove rows.sum(it => it.scheduled(year)) == @listed(year)
  prove every id: Int {
    rows.sum(it => if it.species.id == id { it.scheduled(year) } else { 0 }) == @listed_of(id, year)
  }

  rows
}

// The spots that have had a plant by the end of a year.
pub spec fn Planting.planted_by(self, year: Year) -> Int {
  @allocations.sum(it => match year {
    :first => it.new_plants(:first)
    :second => it.new_plants(:first) + it.new_plants(:second)
    :third => it.new_plants(:first) + it.new_plants(:second) + it.new_plants(:third)
  })
}

// The species whose spots a year's drop-off list says to leave open.
pub fn Planting.waiting(self, year: Year) -> List<Allocation> {
  // Whatever the year, each of the area's spots has been planted or is being kept open.
  claim @planted_by(year) + result.sum(it => it.spots) == @area.spots()
  claim every it in result {
    @allocations.has(it) and it.spots > 0 and it.plants(year) == 0
  }

  claim if year == :third { result.is_empty() }

  @allocations.filter(it => it.year.number > year.number and it.spots > 0)
}

// The spots that are left open in the first year, for species that need shelter.
pub fn Planting.waiting_spots(self) -> Int {
  // That's every spot that year 1 doesn't plant, whichever year it waits for.
  claim result == @area.spots() - @planted_by(:first)
  claim result == @waiting(:first).sum(it => it.spots)

  @allocations.sum(it => it.spots - it.new_plants(:first))
}

// The first year's plants that will grow tall enough to shelter later ones.
pub fn Planting.nurse_plants(self) -> Int {
  // That's everything on year 1's drop-off list but its sedges and grasses.
  claim result
    == @allocations.sum(it => if it.species.form == :sedge { 0 } else { it.scheduled(:first) })

  @allocations.sum(it => if it.species.form.gives_shelter { it.new_plants(:first) } else { 0 })
}

pub fn Planting.is_short_of_shelter(self) -> Bool {
  claim result == (@nurse_plants() < @area.spots() - @planted_by(:first))

  // An area that year 1 leaves bare is always warned of, and one that has cover never is.
  claim if @listed(:first) == 0 and @area.spots() > 0 { result }
  claim if @area.is_sheltered { not result }

  @nurse_plants() < @waiting_spots()
}
