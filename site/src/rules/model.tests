// Compares generated sites with a slow model that handles one plant at a time.
import ./area { Area, Exact, Metres, Parts, Percent }
import ./budget { Costs, Work }
import ./plan { Plan }
import ./rates { Rates }
import ./species { Counting, Ground, Nzd, Price, Species, Year }

type SmallTray = Int where 1 <= it <= 50
type SmallSize = Int where 1 <= it <= 150
type SmallCount = Int where 0 <= it <= 60
type SmallExact = Int where 1 <= it <= 60
type Centimetres = Int where 60 <= it <= 300

data DrawnSpecies {
  suits: [Bool; 3],
  year: Year,
  tray_size: SmallTray,
  price: Price,
  needs_guard: Bool,
}

data DrawnArea {
  ground: Ground,
  size: SmallSize,
  spacing: Centimetres,
  loss: Percent,
  is_sheltered: Bool,
  has_guards: Bool,
  has_mulch: Bool,
  parts: [Parts; 4],
  exact: [SmallExact?; 4],
  // Each species' counts, before years 2 and 3.
  dead: [[SmallCount?; 2]; 4],
}

fn plan_of(catalogue: [DrawnSpecies], areas: [DrawnArea]) -> Plan {
  var plan = Plan("Generated")
  for drawn in catalogue {
    grounds = Ground.all.filter(ground => drawn.suits[Int(ground)])
    plan.add_species(Species {
      id: 0,
      name: "",
      grounds,
      earliest_year: drawn.year,
      tray_size: drawn.tray_size,
      price: drawn.price,
      needs_guard: drawn.needs_guard,
    })
  }

  for drawn in areas {
    var area = Area {
      id: 0,
      name: "",
      ground: drawn.ground,
      square_metres: drawn.size,
      spacing: Metres.units(drawn.spacing),
      loss_percent: drawn.loss,
      is_sheltered: drawn.is_sheltered,
      has_guards: drawn.has_guards,
      has_mulch: drawn.has_mulch,
      mix: Map.of(plan.catalogue, it => (it.id, drawn.parts[it.id - 1])),
    }

    for index, exact in drawn.exact { area.set_exact(index + 1, exact.map(it => Exact(it))) }
    for index, dead in drawn.dead {
      area.set_dead(index + 1, :before_second, dead[0])
      area.set_dead(index + 1, :before_third, dead[1])
    }

    plan.add_area(area)
  }

  plan
}

// Gives each spot in turn to the species that's furthest below its final share.
fn dealt(spots: Int, parts: [Int]) -> List<Int> {
  var counts = List.filled(4, 0)
  if parts.sum() == 0 { return counts }
  for _ in 0..spots {
    order = [0, 1, 2, 3].sorted_by(i => counts[i] * parts.sum() - spots * parts[i])
    counts[order[0]] += 1
  }

  counts
}

fn spots_by_species(area: DrawnArea, catalogue: [DrawnSpecies]) -> List<Int> {
  spots = area.size * 100 * 100 / area.spacing / area.spacing
  var parts = List.filled(4, 0), numbers = List.filled(4, 0)
  for i in 0..4 {
    if not catalogue[i].suits[Int(area.ground)] { continue }
    if area.exact[i] is some(exact) { numbers[i] = exact } else { parts[i] = area.parts[i] }
  }

  var counts = dealt(max(0, spots - numbers.sum()), parts)
  for i in 0..4 { counts[i] += numbers[i] }
  if counts.sum() == spots { counts } else { dealt(spots, numbers.map(it => min(it, spots))) }
}

// Goes by just the first `known` countings.
fn needs_by_year(
  index: Int,
  catalogue: [DrawnSpecies],
  areas: [DrawnArea],
  known: Int = 2,
) -> List<Int> {
  var needs = List.filled(3, 0)
  for drawn in areas {
    spots = spots_by_species(drawn, catalogue)[index]
    var planted = spots
    for year in (if drawn.is_sheltered { 0 } else { Int(catalogue[index].year) })..3 {
      needs[year] += planted
      planted = (planted * drawn.loss + 99) / 100
      if year < known and drawn.dead[index][year] is some(counted) { planted = min(counted, spots) }
    }
  }

  needs
}

// The most that's worth holding at the end of a year. The years are numbered from 0 here, so a
// year's number is also how many countings came before it.
fn worth_holding(index: Int, catalogue: [DrawnSpecies], areas: [DrawnArea], year: Int) -> Int {
  needs_by_year(index, catalogue, areas, known: year)[year + 1..].sum()
}

test "the order matches one that's filled a plant at a time" (
  catalogue: [DrawnSpecies; 4],
  areas: [DrawnArea; 3],
  holds_leftovers: Bool,
) {
  var plan = plan_of(catalogue, areas)
  plan.holds_leftovers = holds_leftovers
  for index, purchase in plan.order().purchases {
    needs = needs_by_year(index, catalogue, areas)
    var in_open_tray = 0
    for year in Year.all {
      var trays = 0
      for _ in 0..needs[Int(year)] {
        if in_open_tray == 0 {
          (trays, in_open_tray) = (trays + 1, catalogue[index].tray_size)
        }

        in_open_tray -= 1
      }

      most = if holds_leftovers { worth_holding(index, catalogue, areas, Int(year)) } else { 0 }
      var spare = 0
      while in_open_tray > most { (in_open_tray, spare) = (in_open_tray - 1, spare + 1) }
      expect purchase.batch(year).assigned == needs[Int(year)]
      expect purchase.batch(year).trays == trays
      expect (purchase.batch(year).held_over, purchase.batch(year).spare) == (in_open_tray, spare)
    }
  }
}

// What one year uses up.
data Used {
  trays: Int = 0,
  cents_for_trays: Int = 0,
  guards: Int = 0,
  litres: Int = 0,
  planting_minutes: Int = 0,
  weeding_minutes: Int = 0,
}

fn Used.put_in(edit self, species: DrawnSpecies, drawn: DrawnArea, is_new: Bool, rates: Rates) {
  @planting_minutes += rates.planting_minutes
  if is_new and drawn.has_guards and species.needs_guard {
    @guards += 1
    @planting_minutes += rates.guard_minutes
  }

  if drawn.has_mulch {
    @litres += rates.mulch_litres
    @planting_minutes += rates.mulch_minutes
  }
}

// Walks the site each year, and opens a tray whenever it runs out of a species.
fn used_by_year(
  catalogue: [DrawnSpecies],
  areas: [DrawnArea],
  holds_leftovers: Bool,
  rates: Rates,
) -> List<Used> {
  var years = List.filled(3, Used {})
  for index, species in catalogue {
    spots = areas.map(drawn => spots_by_species(drawn, catalogue)[index])
    var dead = List.filled(areas.size, 0), in_open_tray = 0
    for year in 0..3 {
      edit used = years[year]
      for at, drawn in areas {
        start = if drawn.is_sheltered { 0 } else { Int(species.year) }
        if year < start { continue }
        empty_spots = if year == start { spots[at] } else { dead[at] }
        for _ in 0..empty_spots {
          if in_open_tray == 0 {
            in_open_tray = species.tray_size
            used.trays += 1
            used.cents_for_trays += species.tray_size * species.price.units
          }

          in_open_tray -= 1
          used.put_in(species, drawn, year == start, rates)
        }

        used.weeding_minutes += spots[at] * rates.weeding_minutes
        dead[at] = rounded_up(empty_spots * drawn.loss, 100)
        if year < 2 and drawn.dead[index][year] is some(counted) {
          dead[at] = min(counted, spots[at])
        }
      }

      most = if holds_leftovers { worth_holding(index, catalogue, areas, year) } else { 0 }
      in_open_tray = min(in_open_tray, most)
    }
  }

  years
}

fn rounded_up(amount: Int, divisor: Int) -> Int { (amount + divisor - 1) / divisor }

fn Used.costs(self, rates: Rates) -> Costs {
  guards = @guards * rates.guard_price.units
  mulch = (rounded_up(@litres, 100) * rates.mulch_price_per_cubic_metre.units + 5) / 10
  delivery = if @trays > 0 { rates.delivery_price.units } else { 0 }
  subtotal = @cents_for_trays + guards + mulch + delivery
  with_contingency = (subtotal * (100 + rates.contingency_percent) + 50) / 100
  total = if rates.adds_gst { (with_contingency * 115 + 50) / 100 } else { with_contingency }
  Costs {
    plants: Nzd.units(@cents_for_trays),
    guards: Nzd.units(guards),
    mulch: Nzd.units(mulch),
    delivery: Nzd.units(delivery),
    subtotal: Nzd.units(subtotal),
    contingency: Nzd.units(with_contingency - subtotal),
    gst: Nzd.units(total - with_contingency),
    total: Nzd.units(total),
  }
}

fn Used.work(self, rates: Rates) -> Work {
  planting_hours = rounded_up(@planting_minutes, 60)
  weeding_hours = rounded_up(@weeding_minutes, 60)
  hours = planting_hours + weeding_hours
  planting_days = rounded_up(@planting_minutes, rates.crew_size * rates.day_hours * 60)
  value = Nzd.units(hours * rates.hour_value.units)
  Work { planting_hours, weeding_hours, hours, planting_days, value }
}

test "the budget matches one that's run up a plant at a time" (
  catalogue: [DrawnSpecies; 4],
  areas: [DrawnArea; 3],
  holds_leftovers: Bool,
  rates: Rates,
) {
  var plan = plan_of(catalogue, areas)
  plan.holds_leftovers = holds_leftovers
  order = plan.order()
  years = used_by_year(catalogue, areas, holds_leftovers, rates)
  for year in Year.all {
    expect budget.costs(order, year, rates) == years[Int(year)].costs(rates)
    expect budget.work(order, year, rates) == years[Int(year)].work(rates)
  }

  expect budget.three_year_cost(order, rates) == years.sum(it => it.costs(rates).total)
}

test "holding leftovers saves what the model does, and never costs more" (
  catalogue: [DrawnSpecies; 4],
  areas: [DrawnArea; 3],
  holds_leftovers: Bool,
  rates: Rates,
) {
  var plan = plan_of(catalogue, areas)
  plan.holds_leftovers = holds_leftovers
  plan.rates = rates
  if_left_spare = used_by_year(catalogue, areas, false, rates).sum(it => it.costs(rates).total)
  if_held = used_by_year(catalogue, areas, true, rates).sum(it => it.costs(rates).total)
  expect plan.saving_from_leftovers() == if_left_spare - if_held
  expect plan.saving_from_leftovers() >= 0
}

test "the cost without counts is the model's, with none" (
  catalogue: [DrawnSpecies; 4],
  areas: [DrawnArea; 3],
  holds_leftovers: Bool,
  rates: Rates,
) {
  var plan = plan_of(catalogue, areas)
  plan.holds_leftovers = holds_leftovers
  plan.rates = rates
  uncounted = areas.map(it => DrawnArea { ..it, dead: [[none; 2]; 4] })
  years = used_by_year(catalogue, uncounted, holds_leftovers, rates)
  expect plan.cost_without_counts() == years.sum(it => it.costs(rates).total)
}

test "a count never changes an earlier year" (
  catalogue: [DrawnSpecies; 4],
  areas: [DrawnArea; 3],
  holds_leftovers: Bool,
  rates: Rates,
  counting: Counting,
  recounts: [[SmallCount?; 4]; 3],
) {
  var plan = plan_of(catalogue, areas)
  plan.holds_leftovers = holds_leftovers
  before = plan.order()
  for at, counts in recounts {
    for index, dead in counts {
      plan.change_area(at + 1, it => it.set_dead(index + 1, counting, dead))
    }
  }

  after = plan.order()
  for year in Year.all.filter(it => it.number < counting.year.number) {
    expect after.plantings.map(it => it.plants(year)) == before.plantings.map(it => it.plants(year))
    expect after.purchases.map(it => it.batch(year)) == before.purchases.map(it => it.batch(year))
    expect budget.costs(after, year, rates) == budget.costs(before, year, rates)
    expect budget.work(after, year, rates) == budget.work(before, year, rates)
  }
}
