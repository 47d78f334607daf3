// The spots that wait for shelter, and whether year 1 plants enough to give it.
import ./allocation { Allocation }
import ./planting { Planting }
import ./species { Year }

// The species whose spots a year's drop-off list says to leave open.
pub fn waiting(planting: Planting, year: Year) -> List<Allocation> {
  // Whatever the year, each of the area's spots has been planted or is being kept open.
  claim planting.planted_by(year) + result.sum(it => it.spots) == planting.area.spots()
  claim every it in result {
    planting.allocations.has(it) and it.spots > 0 and it.plants(year) == 0
  }

  claim if year == :third { result.is_empty() }

  planting.allocations.filter(it => it.year.number > year.number and it.spots > 0)
}

// The spots that are left open in the first year, for species that need shelter.
pub fn waiting_spots(planting: Planting) -> Int {
  // That's every spot that year 1 doesn't plant, whichever year it waits for.
  claim result == planting.area.spots() - planting.planted_by(:first)
  claim result == waiting(planting, :first).sum(it => it.spots)

  planting.allocations.sum(it => it.spots - it.new_plants(:first))
}

// The first year's plants that will grow tall enough to shelter later ones.
pub fn tall_plants(planting: Planting) -> Int {
  // That's everything on year 1's drop-off list but its sedges and grasses.
  spec rows = planting.allocations
  claim result == rows.sum(it => if it.species.form == :sedge { 0 } else { it.scheduled(:first) })

  allocations = planting.allocations
  allocations.sum(it => if it.species.form.gives_shelter { it.new_plants(:first) } else { 0 })
}

pub fn is_short(planting: Planting) -> Bool {
  claim result == (tall_plants(planting) < planting.area.spots() - planting.planted_by(:first))

  // An area that year 1 leaves bare is always warned of, and one that has cover never is.
  claim if planting.listed(:first) == 0 and planting.area.spots() > 0 { result }
  claim if planting.area.is_sheltered { not result }

  tall_plants(planting) < waiting_spots(planting)
}
