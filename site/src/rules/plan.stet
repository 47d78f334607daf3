// Everything that the coordinator enters. The order and its cost are worked out from this.
import json { Json }
import unicode { name_key }
import ./area { Area, Parts }
import ./budget { three_year_cost }
import ./order { Order }
import ./planting { can_be_filled, follows_mix }
import ./rates { Rates }
import ./species { Nzd, Species }

// Plants are pooled by their species' id, so a file in which two share an id is refused.
pub type Plan {
  pub name: Text,
  pub rates: Rates = Rates {},
  // Whether a tray's leftovers are looked after until a later year needs them.
  pub holds_leftovers: Bool = false,
  pub readonly areas: List<Area>,
  pub readonly catalogue: List<Species>,
}
  // allow(slow-guard): a site has tens of areas at most.
  claim every i in 0..@areas.size {
    every j in 0..i { @areas[i].id != @areas[j].id }
  }
  // A driver tells the drop-off lists apart by their areas' names.
  claim every i in 0..@areas.size {
    every j in 0..i { name_key(@areas[i].name) != name_key(@areas[j].name) }
  }
  // allow(slow-guard): a nursery lists a few hundred species at most.
  claim every i in 0..@catalogue.size {
    every j in 0..i { @catalogue[i].id != @catalogue[j].id }
  }

pub Plan is Json

pub fn Plan.new(name: Str) -> Plan { Plan { name, areas: [], catalogue: [] } }

pub fn Plan.order(self) -> Order {
  // An Order keeps the brief's rules for its own copies of the areas and species. These say that
  // those are the plan's, just as they were entered and marked.
  claim identical(
    result.plantings.map(it => it.area),
    @areas.filter(it => can_be_filled(it, @catalogue)),
  )
  claim identical(result.unplanted, @areas.filter(it => not can_be_filled(it, @catalogue)))
  claim result.purchases.map(it => it.species) == @catalogue
  claim every planting in result.plantings { follows_mix(planting, @catalogue) }

  // The sheets have no place for held plants unless the plan holds its leftovers.
  claim every purchase in result.purchases { purchase.holds_as_chosen(@holds_leftovers) }

  Order(@areas, @catalogue, @holds_leftovers)
}

pub fn Plan.saving_from_leftovers(self) -> Nzd {
  if_left_spare = three_year_cost(Order(@areas, @catalogue, false), @rates)
  if_left_spare - three_year_cost(Order(@areas, @catalogue, true), @rates)
}

// The first gap from 1 up. A file can have any ids, so there may be none above the largest.
fn unused_id(ids: [Int]) -> Int {
  claim not ids.has(result)

  sorted = ids.sorted()
  var candidate = 1
  for at, id in sorted {
    invariant every earlier in sorted[..at] { earlier < candidate }

    if id > candidate { return candidate }
    if id == candidate { candidate += 1 }
  }

  candidate
}

// Adds the area under a new id, and returns that.
pub fn Plan.add_area(edit self, area: Area) -> ignorable Int {
  claim never panics
  claim identical(@areas, old @areas + [Area { ..area, id: result }])

  id = unused_id(@areas.map(it => it.id))
  @areas.push(Area { ..area, id })
  id
}

// Changes anything but the area's id. It does nothing if the area has been removed.
pub fn Plan.change_area(edit self, id: Int, make_change: pure fn(edit Area)) {
  at = @areas.find_where(it => it.id == id) else return
  var area = copy @areas[at]
  make_change(edit area)
  @areas[at] = Area { ..area, id }
}

pub fn Plan.remove_area(edit self, id: Int) {
  claim identical(@areas, (old @areas).filter(it => it.id != id))

  at = @areas.find_where(it => it.id == id) else return
  _ = @areas.remove(at)
}

// Adds the species under a new id, and returns that.
pub fn Plan.add_species(edit self, species: Species) -> ignorable Int {
  claim never panics
  claim @catalogue == old @catalogue + [Species { ..species, id: result }]

  // Nothing is ordered of it until someone puts it in a mix.
  claim identical(@areas, old @areas) and every area in @areas { not area.mix.has(result) }

  id = unused_id(@catalogue.map(it => it.id) + @areas.flat_map(it => it.mix.keys()))
  @catalogue.push(Species { ..species, id })
  id
}

// Changes anything but the species' id. It does nothing if the species has been removed.
pub fn Plan.change_species(edit self, id: Int, make_change: pure fn(edit Species)) {
  at = @catalogue.find_where(it => it.id == id) else return
  var species = copy @catalogue[at]
  make_change(edit species)
  @catalogue[at] = Species { ..species, id }
}

// The species leaves every mix too.
pub fn Plan.remove_species(edit self, id: Int) {
  claim @catalogue == (old @catalogue).filter(it => it.id != id)

  at = @catalogue.find_where(it => it.id == id) else return
  _ = @catalogue.remove(at)
  for area_id in @areas.map(it => it.id) { @change_area(area_id, area => area.take_out(id)) }
}
