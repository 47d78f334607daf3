// Pools the whole site's plants into one nursery order.
import ./area { Area }
import ./planting { Planting, can_be_filled, follows_mix, is_apportioned, plant }
import ./species { Species, Year }
import ./trays { Need, Purchase, buy }

part proofs/pooling

// The areas are planted first, and the trays are then bought to match. Nothing flows the other
// way, so a part-used tray can't put a plant on the wrong ground.
pub type Order {
  pub readonly plantings: List<Planting>,
  // The areas whose mixes have no species that suits their ground.
  pub readonly unplanted: List<Area>,
  pub readonly purchases: List<Purchase>,
}
  // The plants that a batch calls assigned are just those on that year's drop-off lists.
  claim every purchase in @purchases {
    every year: Year {
      purchase.batch(year).assigned == @plantings.sum(it => it.listed_of(purchase.species.id, year))
    }
  }
  // What a year expects the later ones to need goes by just the counts that were made before it.
  claim every purchase in @purchases {
    every year: Year {
      purchase.batch(year).expected_later
        == @plantings.sum(it => it.foreseen_of(purchase.species.id, year))
    }
  }
  // Every species that an area gets is bought.
  claim every planting in @plantings {
    every allocation in planting.allocations {
      @purchases.map(it => it.species).has(allocation.species)
    }
  }
  // No species is bought twice.
  claim every i in 0..@purchases.size {
    every j in 0..i { @purchases[i].species.id != @purchases[j].species.id }
  }

// What all the areas together need of one species in one year, replacements included.
fn needed(plantings: [Planting], species_id: Int, year: Year) -> Need {
  claim result.now == plantings.sum(it => it.listed_of(species_id, year))
  claim result.later == plantings.sum(it => it.foreseen_of(species_id, year))
  claim if year == :third { result.later == 0 }

  Need {
    now: plantings.sum(planting => planting.plants_of(species_id, year)),
    later: plantings.sum(planting => planting.expected_later_of(species_id, year)),
  }
}

pub fn Order.new(areas: [Area], catalogue: [Species], holds_leftovers: Bool) -> Order {
  proved require every i in 0..catalogue.size {
    every j in 0..i { catalogue[i].id != catalogue[j].id }
  }

  // No area is dropped without being listed, and each species is bought once.
  claim identical(
    result.plantings.map(it => it.area),
    areas.filter(it => can_be_filled(it, catalogue)),
  )
  claim identical(result.unplanted, areas.filter(it => not can_be_filled(it, catalogue)))
  claim result.purchases.map(it => it.species) == catalogue
  claim every planting in result.plantings { follows_mix(planting, catalogue) }
  claim every planting in result.plantings { is_apportioned(planting) }
  claim every purchase in result.purchases { purchase.holds_as_chosen(holds_leftovers) }

  var plantings = List<Planting>(), unplanted = List<Area>()
  for at, area in areas {
    invariant identical(
      plantings.map(it => it.area),
      areas[..at].filter(it => can_be_filled(it, catalogue)),
    )
    invariant every planting in plantings {
      every it in planting.allocations { catalogue.has(it.species) }
    }

    if plant(area, catalogue) is some(planting) {
      plantings.push(planting)
    } else {
      unplanted.push(area)
    }
  }

  var purchases = List<Purchase>()
  for species in catalogue {
    needs = (
      needed(plantings, species.id, :first),
      needed(plantings, species.id, :second),
      needed(plantings, species.id, :third),
    )
    purchases.push(buy(species, needs, holds_leftovers))
  }

  Order { plantings, unplanted, purchases }
}

pub fn Order.planting_of(self, area_id: Int) -> Planting? {
  @plantings.first_where(it => it.area.id == area_id)
}

pub fn Order.spots(self) -> Int {
  claim result == @plantings.sum(planting => planting.allocations.sum(it => it.spots))

  @plantings.sum(it => it.area.spots())
}

pub fn Order.square_metres(self) -> Int { @plantings.sum(it => it.area.square_metres) }

// Whether all of a year's drop-off lists are empty.
pub spec fn Order.is_idle(self, year: Year) -> Bool {
  every it in @plantings { it.listed(year) == 0 }
}

pub fn Order.trays(self, year: Year) -> Int {
  claim (result > 0) == @purchases.any(it => it.batch(year).ordered > 0)

  @purchases.sum(it => it.batch(year).trays)
}

pub fn Order.ordered(self, year: Year) -> Int { @purchases.sum(it => it.batch(year).ordered) }

pub fn Order.assigned(self, year: Year) -> Int {
  // Pooling by species neither loses a plant from the drop-off lists, nor counts one twice.
  claim result == @plantings.sum(it => it.listed(year))

  proof pooling_keeps_every_plant(self, year)
  @purchases.sum(it => it.batch(year).assigned)
}

pub fn Order.spare(self, year: Year) -> Int { @purchases.sum(it => it.batch(year).spare) }

pub fn Order.held_over(self, year: Year) -> Int { @purchases.sum(it => it.batch(year).held_over) }

pub fn Order.in_hand(self, year: Year) -> Int { @purchases.sum(it => it.batch(year).in_hand) }

// Over the three years, a species' trays hold just its spares and its plants on the drop-off lists.
pub proof fn every_plant_is_dropped_off_or_spare(order: Order, purchase: Purchase) {
  require order.purchases.has(purchase)

  spec years = [Year.first, :second, :third]
  claim years.sum(year => purchase.batch(year).trays * purchase.species.tray_size)
    == years.sum(year => order.plantings.sum(it => it.listed_of(purchase.species.id, year)))
      + years.sum(year => purchase.batch(year).spare)
}

// A year holds leftovers for what it expects later years to need. If no dead are ever counted,
// that's just what those years do plant.
pub proof fn without_counts_every_need_is_foreseen(order: Order, purchase: Purchase) {
  require order.purchases.has(purchase) and order.plantings.all(it => it.area.counts is none)

  claim purchase.batch(:first).expected_later
    == purchase.batch(:second).assigned + purchase.batch(:third).assigned
  claim purchase.batch(:second).expected_later == purchase.batch(:third).assigned

  spec id = purchase.species.id
  prove every it in order.plantings {
    it.foreseen_of(id, :first) == it.listed_of(id, :second) + it.listed_of(id, :third)
      and it.foreseen_of(id, :second) == it.listed_of(id, :third)
  } by {
    uncounted_area_is_foreseen(it, id)
  }
}
