// Sets what was counted dead in an area beside what was planted there.
import ./area { Area, Dead }
import ./order { Order }
import ./planting { Planting }
import ./species { Counting, Species }

// One species' row. `planted` is its spots that were planted in the years before the counting.
pub data Loss { species: Species, planted: Int, expected: Int, counted: Dead? } where planted >= 0

pub data Tally { area: Area, counting: Counting, rows: List<Loss> }

// `planting` is none if the area is left unplanted.
fn loss_of(species: Species, area: Area, planting: Planting?, counting: Counting) -> Loss {
  allocation = planting?.allocation_of(species.id)
  Loss {
    species,
    planted: allocation?.planted_before(counting.year) else 0,
    expected: allocation?.expected_losses(counting) else 0,
    counted: area.dead(species.id, counting),
  }
}

// A species that has a count keeps its row, even if none of it is planted any more.
pub fn Tally.new(order: Order, area: Area, counting: Counting) -> Tally {
  claim identical(result.area, area) and result.counting == counting
  claim every row in result.rows { row.counted == area.dead(row.species.id, counting) }
  claim every it in order.purchases {
    area.dead(it.species.id, counting) is none or result.rows.any(row => row.species == it.species)
  }

  planting = order.planting_of(area.id)
  losses = order.purchases.map(it => loss_of(it.species, area, planting, counting))
  Tally { area, counting, rows: losses.filter(it => it.planted > 0 or it.counted is not none) }
}

// The tallies that have a count, area by area.
pub fn counted(order: Order, areas: [Area]) -> List<Tally> {
  areas
    .filter(it => it.counts is not none)
    .flat_map(area => Counting.all.map(counting => Tally(order, area, counting)))
    .filter(tally => tally.rows.any(it => it.counted is not none))
}

// Returns the count if an edit has since left it above the number planted.
pub fn Loss.overcount(self) -> Dead? {
  dead = try @counted
  if dead > @planted { dead } else { none }
}

// The counted species' plants. A count above the number planted takes only those.
pub data Survival { alive: Int, planted: Int }

// Returns none if no counted species was planted.
pub fn Tally.survival(self) -> Survival? {
  spec counted_rows = @rows.filter(it => it.counted is not none)
  claim (result is none) == counted_rows.all(it => it.planted == 0)
  claim if result is some(survival) {
    survival.planted == counted_rows.sum(it => it.planted)
      and survival.alive == counted_rows.sum(it => max(0, it.planted - (it.counted else 0)))
  }

  // The funder is never told of less than 0%, or more than 100%.
  claim if result is some(survival) { 0 <= survival.alive <= survival.planted }

  planted = @rows.sum(it => if it.counted is none { 0 } else { it.planted })
  dead = @rows.sum(it => if it.counted is some(number) { min(number, it.planted) } else { 0 })
  if planted == 0 { return none }
  Survival { alive: planted - dead, planted }
}
