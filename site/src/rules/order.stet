// Pools the whole site's plants into one nursery order.
import ./area { Area }
import ./planting { Planting, can_be_filled, plant }
import ./species { Species, Year }
import ./trays { Purchase, buy }

// The areas are planted first, and the trays are then bought to match. Nothing flows the other
// way, so a part-used tray can't put a plant on the wrong ground.
pub type Order {
  pub readonly plantings: List<Planting>,
  // The areas whose mixes have no species that suits their ground.
  pub readonly unplanted: List<Area>,
  pub readonly purchases: List<Purchase>,
}
  // The plants that a batch calls assigned are just those that the areas get that year.
  claim every purchase in @purchases {
    every year: Year {
      purchase.batch(year).assigned == needed(@plantings, purchase.species.id, year)
    }
  }
  // Every species that an area gets is bought.
  claim every planting in @plantings {
    every allocation in planting.allocations {
      @purchases.map(it => it.species).has(allocation.species)
    }
  }

// The plants of one species that all the areas take in one year, replacements included.
fn needed(plantings: [Planting], species_id: Int, year: Year) -> Int {
  plantings.sum(planting => planting.plants_of(species_id, year))
}

pub fn Order.new(areas: [Area], catalogue: [Species], holds_leftovers: Bool) -> Order {
  // No area is dropped without being listed, and each species is bought once.
  claim identical(
    result.plantings.map(it => it.area),
    areas.filter(it => can_be_filled(it, catalogue)),
  )
  claim identical(result.unplanted, areas.filter(it => not can_be_filled(it, catalogue)))
  claim result.purchases.map(it => it.species) == catalogue

  var plantings = List<Planting>(), unplanted = List<Area>()
  for at, area in areas {
    invariant identical(
      plantings.map(it => it.area),
      areas[..at].filter(it => can_be_filled(it, catalogue)),
    )
    invariant every planting in plantings {
      every it in planting.allocations { catalogue.has(it.species) }
    }

    if plant(area, catalogue) is some(planting) {
      plantings.push(planting)
    } else {
      unplanted.push(area)
    }
  }

  var purchases = List<Purchase>()
  for species in catalogue {
    needs = (
      needed(plantings, species.id, :first),
      needed(plantings, species.id, :second),
      needed(plantings, species.id, :third),
    )
    purchases.push(buy(species, needs, holds_leftovers))
  }

  Order { plantings, unplanted, purchases }
}

pub fn Order.planting_of(self, area_id: Int) -> Planting? {
  @plantings.first_where(it => it.area.id == area_id)
}

pub fn Order.spots(self) -> Int { @plantings.sum(it => it.area.spots()) }

pub fn Order.square_metres(self) -> Int { @plantings.sum(it => it.area.square_metres) }

pub fn Order.trays(self, year: Year) -> Int { @purchases.sum(it => it.batch(year).trays) }

pub fn Order.ordered(self, year: Year) -> Int { @purchases.sum(it => it.batch(year).ordered) }

pub fn Order.assigned(self, year: Year) -> Int { @purchases.sum(it => it.batch(year).assigned) }

pub fn Order.spare(self, year: Year) -> Int { @purchases.sum(it => it.batch(year).spare) }

pub fn Order.held_over(self, year: Year) -> Int { @purchases.sum(it => it.batch(year).held_over) }

pub fn Order.in_hand(self, year: Year) -> Int { @purchases.sum(it => it.batch(year).in_hand) }
