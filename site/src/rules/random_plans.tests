// Whole plans from a seed. A page test only has time for a few dozen, so they lean toward the odd
// cases: tiny areas, no losses, late species and mixes that ask for an unsuited species.
import random { Rng }
import ./area { Area, Metres, Parts }
import ./plan { Plan }
import ./rates { Rates }
import ./species { Counting, Form, Ground, Nzd, Species, Year }
import ./budget
import ./requests
import ./shelter
import ./tally

// The seeds from 0 up to this are tried on every run.
pub const fixed_seeds = 40

const species_names: List<Text> = ["Pūrei", "Tī kōuka", "Mānuka", "Māhoe", "Nīkau"]
const area_names: List<Text> = ["Edge", "Bank, north", "The \"Knob\"", "Edge"]

fn one_of(edit rng: Rng, choices: [Int]) -> Int { choices[rng.below(choices.size)] }

fn random_species(edit rng: Rng, name: Str) -> Species {
  Species {
    id: 0,
    name,
    botanical_name: if rng.chance(0.5) { "Planta \"nova\", var. alba" } else { "" },
    grounds: Ground.all.filter(_ => rng.chance(0.65)),
    earliest_year: Year.all[rng.below(3)],
    needs_guard: rng.chance(0.6),
    tray_size: one_of(edit rng, [1, 7, 12, 24, 90]),
    price: Nzd.units(rng.below(1200)),
  }
}

fn random_area(edit rng: Rng, name: Str, catalogue: [Species]) -> Area {
  var mix = Map<Int, Parts>()
  for species in catalogue {
    if rng.chance(0.85) { mix[species.id] = one_of(edit rng, [0, 1, 1, 7, 30, 100]) }
  }

  largest = one_of(edit rng, [10, 60, 9000])
  Area {
    id: 0,
    name,
    ground: Ground.all[rng.below(3)],
    square_metres: 1 + rng.below(largest),
    spacing: Metres.units(20 + rng.below(230)),
    loss_percent: one_of(edit rng, [0, 0, 10, 35, 100]),
    has_guards: rng.chance(0.6),
    has_mulch: rng.chance(0.6),
    is_sheltered: rng.chance(0.35),
    mix,
  }
}

fn random_rates(edit rng: Rng) -> Rates {
  Rates {
    guard_price: Nzd.units(rng.below(400)),
    mulch_litres: rng.below(30),
    mulch_price_per_cubic_metre: Nzd.units(rng.below(9000)),
    delivery_price: Nzd.units(rng.below(20_000)),
    contingency_percent: rng.below(25),
    adds_gst: rng.chance(0.5),
    planting_minutes: rng.below(15),
    guard_minutes: rng.below(6),
    mulch_minutes: rng.below(6),
    weeding_minutes: rng.below(10),
    crew_size: 1 + rng.below(20),
    day_hours: 1 + rng.below(8),
    hour_value: Nzd.units(rng.below(4000)),
  }
}

pub fn random_plan(seed: Int) -> Plan {
  var rng = random.new(seed), plan = Plan("Generated")
  plan.holds_leftovers = rng.chance(0.6)
  plan.rates = random_rates(edit rng)
  for name in species_names[rng.below(4)..] { plan.add_species(random_species(edit rng, name)) }
  for name in area_names[rng.below(3)..] {
    plan.add_area(random_area(edit rng, name, plan.catalogue))
  }

  // With no losses, a late species goes under cover in year 1, into the open in year 3, and nowhere
  // in between.
  if rng.chance(0.3) {
    plan.holds_leftovers = true
    plan.change_species(plan.catalogue[1].id, it => it.earliest_year = :third)
    plan.add_area(Area { ..plan.areas[1], name: "Scrub", is_sheltered: true })
    for id in plan.areas.map(it => it.id) { plan.change_area(id, it => it.loss_percent = 0) }
  }

  // Removing one leaves ids that aren't positions.
  if rng.chance(0.3) { plan.remove_species(1) }
  if rng.chance(0.3) { plan.remove_area(1) }

  for id in plan.catalogue.map(it => it.id) {
    form = Form.all[rng.below(Form.all.size)]
    plan.change_species(id, it => it.form = form)
  }

  plan
}

// The seeds from 0 up to this are tried with counts too.
pub const counted_seeds = 24

// The counts take no notice of what's planted, as if the plan had been edited since.
pub fn counted_plan(seed: Int) -> Plan {
  var rng = random.new(1000 + seed), plan = random_plan(seed)
  for area_id in plan.areas.map(it => it.id) {
    for species_id in plan.catalogue.map(it => it.id) {
      for counting in Counting.all {
        if rng.chance(0.6) { continue }
        dead = one_of(edit rng, [0, 0, 1, 3, 20, 1200])
        plan.change_area(area_id, it => it.set_dead(species_id, counting, dead))
      }
    }
  }

  plan
}

// The seeds from 0 up to this are tried with exact numbers, and counts too.
pub const exact_seeds = 20

// The numbers take no notice of the spots, the ground or the mix, as in a file that was edited.
pub fn exact_plan(seed: Int) -> Plan {
  var rng = random.new(2000 + seed), plan = counted_plan(seed)
  for area_id in plan.areas.map(it => it.id) {
    for species_id in plan.catalogue.map(it => it.id) {
      if rng.chance(0.6) { continue }
      exact = one_of(edit rng, [1, 1, 3, 24, 1200])
      plan.change_area(area_id, it => it.set_exact(species_id, exact))
      if rng.chance(0.3) { plan.change_area(area_id, it => it.mix[species_id] = 0) }
    }
  }

  plan
}

test "the exact seeds reach each of the odd cases" {
  plans = List.filled_by(exact_seeds, seed => exact_plan(seed))
  plantings =
    plans.flat_map(plan => plan.order().plantings.map(it => (copy it, copy plan.catalogue)))
  missed = plantings.flat_map(it => requests.missed(it.0, it.1))
  expect missed.any(it => it.given > it.asked) and missed.any(it => 0 < it.given < it.asked)
  expect plantings.any(
    it => requests.missed(it.0, it.1).any(one => not one.species.suits(it.0.area.ground))
  )
  expect plans.any(
    plan => not plan.order().unplanted.is_empty()
      and plan.order().plantings.any(it => not requests.missed(it, plan.catalogue).is_empty())
  )
  expect plantings.any(it => requests.met(it.0, it.1).size > 1)
  expect plantings.any(
    it => requests.met(it.0, it.1).any(one => it.0.area.parts_of(one.species) == 0)
  )
  expect plans
    .flat_map(it => it.areas)
    .any(area => area.exact?.any((id, _) => not area.mix.has(id)) else false)
}

test "the counted seeds reach each of the odd cases" {
  plans = List.filled_by(counted_seeds, seed => counted_plan(seed))
  rows = plans.flat_map(it => tally.counted(it.order(), it.areas)).flat_map(it => it.rows)
  batches =
    plans.flat_map(it => it.order().purchases).flat_map(it => [it.batch(:second), it.batch(:third)])
  expect rows.any(it => it.overcount() is not none and it.planted > 0)
  expect rows.any(it => it.counted == 0 and it.planted == 0)
  expect rows.any(it => it.counted is some(dead) and it.expected < dead < it.planted)
  expect batches.any(it => it.trays == 0 and it.spare > 0)
}

test "the fixed seeds reach each of the odd cases" {
  orders = List.filled_by(fixed_seeds, seed => random_plan(seed).order())
  plantings = orders.flat_map(it => it.plantings)
  allocations = plantings.flat_map(it => it.allocations)
  second_batches = orders.flat_map(it => it.purchases).map(it => it.batch(:second))
  expect orders.any(it => it.unplanted.size > 1)
  expect orders.any(it => it.assigned(:second) > 0 and it.trays(:second) == 0)
  expect plantings.any(it => it.area.spots() == 0)
  expect orders.any(order => order.plantings.count(it => shelter.is_short(it)) > 1)
  expect plantings.any(it => shelter.waiting_spots(it) > 0 and not shelter.is_short(it))
  expect allocations.any(it => it.year == :first and it.spots > 0 and it.species.form == :sedge)
  expect allocations.any(it => it.year == :third and it.spots == 0)
  expect allocations.any(it => it.year == :third and it.spots >= 1000)
  expect second_batches.any(it => it.in_hand > 0 and it.assigned == 0)
  expect second_batches.any(it => it.in_hand > 0 and it.trays > 0)
  expect second_batches.any(it => it.held_over > 0 and it.spare > 0)
}

// What the page gave for each fixed seed before it had counts.
const earlier_costs: List<Nzd> = [
  0.00, 21460.18, 4539.95, 538.96, 14863.68, 656843.38, 135165.15, 0.00, 102727.40, 740.47, 0.00,
  32818.61, 270702.63, 1074.65, 68705.77, 20152.31, 3477.25, 19077.55, 30225.96, 1478.74, 454.92,
  1746518.01, 19176.84, 1330.63, 1543.84, 12052.02, 15428.82, 0.00, 4131.97, 1018.98, 34092.44,
  1097.96, 7475.15, 141.28, 511.05, 1395.46, 173.74, 69088.61, 1671.49, 104.02,
]

const earlier_held: List<Int> = [
  0, 0, 8, 0, 12, 17, 4, 0, 0, 1, 0, 0, 14, 0, 0, 0, 0, 0, 0, 0, 0, 37, 0, 11, 0, 0, 8, 0, 2, 0, 0,
  0, 0, 3, 0, 2, 0, 51, 58, 0,
]

test "a plan without counts costs and holds what it did before there were any" {
  seed = each(0..fixed_seeds)
  plan = random_plan(seed)
  expect budget.three_year_cost(plan.order(), plan.rates) == earlier_costs[seed]
  expect Year.all.sum(year => plan.order().held_over(year)) == earlier_held[seed]
}
