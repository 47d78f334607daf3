// Everything that the coordinator enters. The order and its cost are worked out from this.
import json { Json }
import ./area { Area, Parts }
import ./area_names
import ./budget { three_year_cost }
import ./names { name_key }
import ./order { Order }
import ./planting { can_be_filled, follows_mix, is_apportioned }
import ./rates { Rates }
import ./species { Counting, Nzd, Species }

pub type Plan {
  pub name: Text,
  pub rates: Rates = Rates {},
  // Whether a tray's leftovers are looked after until a later year needs them.
  pub holds_leftovers: Bool = false,
  pub readonly areas: List<Area>,
  pub readonly catalogue: List<Species>,
}
  claim every i in 0..@areas.size {
    every j in 0..i { @areas[i].id != @areas[j].id }
  }
  // A driver tells the drop-off lists apart by their areas' names.
  claim every i in 0..@areas.size {
    every j in 0..i { name_key(@areas[i].name) != name_key(@areas[j].name) }
  }
  claim every i in 0..@catalogue.size {
    every j in 0..i { @catalogue[i].id != @catalogue[j].id }
  }

// A plan as it's read from a file or the browser, where areas' names may repeat. Plants are pooled
// by their species' id, so one in which two share an id is refused.
pub type SavedPlan {
  name: Text,
  rates: Rates = Rates {},
  holds_leftovers: Bool = false,
  areas: List<Area>,
  catalogue: List<Species>,
}
  // allow(slow-guard): a site has tens of areas at most.
  claim every i in 0..@areas.size {
    every j in 0..i { @areas[i].id != @areas[j].id }
  }
  // allow(slow-guard): a nursery lists a few hundred species at most.
  claim every i in 0..@catalogue.size {
    every j in 0..i { @catalogue[i].id != @catalogue[j].id }
  }

pub SavedPlan is Json
pub Plan is Json

pub Plan is StandIn {
  fn stand_in(self) -> SavedPlan {
    SavedPlan {
      name: @name,
      rates: @rates,
      holds_leftovers: @holds_leftovers,
      areas: @areas,
      catalogue: @catalogue,
    }
  }

  fn from_stand_in(take saved: SavedPlan) -> Plan? {
    // Repeated names never stop a plan from opening, and nothing but those names is changed.
    claim result is some(plan)
      and identical(plan.stand_in(), SavedPlan { ..saved, areas: plan.areas })
      and plan.areas.size == saved.areas.size
      and every i, it in saved.areas {
        identical(plan.areas[i], Area { ..it, name: plan.areas[i].name })
      }

    // The first area to have a name keeps it.
    claim if result is some(plan) {
      every i, it in saved.areas {
        plan.areas[i].name == it.name
          or any j in 0..i { name_key(saved.areas[j].name) == name_key(it.name) }
      }
    }

    SavedPlan { name, rates, holds_leftovers, areas, catalogue } = take saved
    Plan { name, rates, holds_leftovers, areas: area_names.number_repeats(areas), catalogue }
  }
}

pub fn Plan.new(name: Str) -> Plan { Plan { name, areas: [], catalogue: [] } }

// A plan with just this one's species and rates.
pub fn Plan.next(self, name: Str) -> Plan {
  claim result.catalogue == @catalogue and result.rates == @rates
  claim result.name == name and result.areas.is_empty() and not result.holds_leftovers

  Plan { name, rates: @rates, areas: [], catalogue: @catalogue }
}

pub fn Plan.order(self) -> Order {
  // An Order keeps the brief's rules for its own copies of the areas and species. These say that
  // those are the plan's, just as they were entered and marked.
  claim identical(
    result.plantings.map(it => it.area),
    @areas.filter(it => can_be_filled(it, @catalogue)),
  )
  claim identical(result.unplanted, @areas.filter(it => not can_be_filled(it, @catalogue)))
  claim result.purchases.map(it => it.species) == @catalogue
  claim every planting in result.plantings { follows_mix(planting, @catalogue) }
  claim every planting in result.plantings { is_apportioned(planting) }

  // The sheets have no place for held plants unless the plan holds its leftovers.
  claim every purchase in result.purchases { purchase.holds_as_chosen(@holds_leftovers) }

  Order(@areas, @catalogue, @holds_leftovers)
}

pub fn Plan.saving_from_leftovers(self) -> Nzd {
  if_left_spare = three_year_cost(Order(@areas, @catalogue, false), @rates)
  if_left_spare - three_year_cost(Order(@areas, @catalogue, true), @rates)
}

pub fn Plan.cost_without_counts(self) -> Nzd {
  three_year_cost(
    Order(@areas.map(it => it.without_counts()), @catalogue, @holds_leftovers),
    @rates,
  )
}

// The first gap from 1 up. A file can have any ids, so there may be none above the largest.
fn unused_id(ids: [Int]) -> Int {
  claim not ids.has(result)

  sorted = ids.sorted()
  var candidate = 1
  for at, id in sorted {
    invariant every earlier in sorted[..at] { earlier < candidate }

    if id > candidate { return candidate }
    if id == candidate { candidate += 1 }
  }

  candidate
}

// Adds the area under a new id, and returns that. If its name is taken, it's numbered from 2.
pub fn Plan.add_area(edit self, area: Area) -> ignorable Int {
  // The number in a name is counted up one at a time, so it can't overflow in practice.
  claim never panics except [area_names.numbered]
  spec end = (old @areas).size
  claim identical(@areas, old @areas + [Area { ..area, id: result, name: @areas[end].name }])
  claim @areas[end].name == area.name
    or (old @areas).any(it => name_key(it.name) == name_key(area.name))

  id = unused_id(@areas.map(it => it.id))
  taken = area_names.keys_of(@areas)
  name = if taken.has(name_key(area.name)) {
    area_names.numbered(area.name, 2, taken)
  } else {
    copy area.name
  }

  @areas.push(Area { ..area, id, name })
  id
}

pub fn Plan.has_other_area_called(self, id: Int, name: Str) -> Bool {
  @areas.any(it => it.id != id and name_key(it.name) == name_key(name))
}

// It does nothing if another area has that name, or if this one has been removed.
pub fn Plan.rename_area(edit self, id: Int, name: Str) {
  spec is_free = every it in old @areas { it.id == id or name_key(it.name) != name_key(name) }
  claim identical(self, Plan { ..old self, areas: @areas }) and @areas.size == (old @areas).size
  claim every i, it in old @areas {
    identical(@areas[i], if it.id == id and is_free { Area { ..it, name } } else { it })
  }

  if @has_other_area_called(id, name) { return }
  at = @areas.find_where(it => it.id == id) else return
  @areas[at].name = name
}

// Changes anything but the area's id and name. It does nothing if the area has been removed.
pub fn Plan.change_area(edit self, id: Int, make_change: pure fn(edit Area)) {
  at = @areas.find_where(it => it.id == id) else return
  var area = copy @areas[at]
  make_change(edit area)
  @areas[at] = Area { ..area, id, name: @areas[at].name }
}

pub fn Plan.remove_area(edit self, id: Int) {
  claim identical(@areas, (old @areas).filter(it => it.id != id))

  at = @areas.find_where(it => it.id == id) else return
  _ = @areas.remove(at)
}

// Adds the species under a new id, and returns that.
pub fn Plan.add_species(edit self, species: Species) -> ignorable Int {
  claim never panics
  claim @catalogue == old @catalogue + [Species { ..species, id: result }]

  // Nothing is ordered of it until someone puts it in a mix.
  claim identical(@areas, old @areas) and every area in @areas { not area.mix.has(result) }
  claim every area in @areas {
    every counting: Counting { area.dead(result, counting) is none }
  }

  in_areas = @areas.flat_map(it => it.mix.keys()) + @areas.flat_map(it => it.counted_ids())
  id = unused_id(@catalogue.map(it => it.id) + in_areas)
  @catalogue.push(Species { ..species, id })
  id
}

// Changes anything but the species' id. It does nothing if the species has been removed.
pub fn Plan.change_species(edit self, id: Int, make_change: pure fn(edit Species)) {
  at = @catalogue.find_where(it => it.id == id) else return
  var species = copy @catalogue[at]
  make_change(edit species)
  @catalogue[at] = Species { ..species, id }
}

// The species leaves every mix too, and its counts go with it.
pub fn Plan.remove_species(edit self, id: Int) {
  claim @catalogue == (old @catalogue).filter(it => it.id != id)

  at = @catalogue.find_where(it => it.id == id) else return
  _ = @catalogue.remove(at)
  for area_id in @areas.map(it => it.id) { @change_area(area_id, area => area.forget(id)) }
}
