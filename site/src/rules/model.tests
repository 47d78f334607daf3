// Compares generated sites with a slow model that handles one plant at a time.
import ./area { Area, Parts, Percent }
import ./plan { Plan }
import ./species { Ground, Species, Year }

type SmallTray = Int where 1 <= it <= 50
type SmallSize = Int where 1 <= it <= 150
type Centimetres = Int where 60 <= it <= 300

data DrawnSpecies { suits: [Bool; 3], year: Year, tray_size: SmallTray }

data DrawnArea {
  ground: Ground,
  size: SmallSize,
  spacing: Centimetres,
  loss: Percent,
  is_sheltered: Bool,
  parts: [Parts; 4],
}

fn plan_of(catalogue: [DrawnSpecies], areas: [DrawnArea]) -> Plan {
  var plan = Plan("Generated")
  for drawn in catalogue {
    grounds = Ground.all.filter(ground => drawn.suits[Int(ground)])
    plan.add_species(Species {
      id: 0,
      name: "",
      grounds,
      earliest_year: drawn.year,
      tray_size: drawn.tray_size,
    })
  }

  for drawn in areas {
    plan.add_area(Area {
      id: 0,
      name: "",
      ground: drawn.ground,
      square_metres: drawn.size,
      spacing: area.Metres.units(drawn.spacing),
      loss_percent: drawn.loss,
      is_sheltered: drawn.is_sheltered,
      mix: Map.of(plan.catalogue, it => (it.id, drawn.parts[it.id - 1])),
    })
  }

  plan
}

// Gives each spot in turn to the species that's furthest below its final share.
fn spots_by_species(area: DrawnArea, catalogue: [DrawnSpecies]) -> List<Int> {
  parts = List.filled_by(4, i => if catalogue[i].suits[Int(area.ground)] {
    Int(area.parts[i])
  } else {
    0
  })

  var counts = List.filled(4, 0)
  if parts.sum() == 0 { return counts }
  spots = area.size * 100 * 100 / area.spacing / area.spacing
  for _ in 0..spots {
    order = [0, 1, 2, 3].sorted_by(i => counts[i] * parts.sum() - spots * parts[i])
    counts[order[0]] += 1
  }

  counts
}

fn needs_by_year(index: Int, catalogue: [DrawnSpecies], areas: [DrawnArea]) -> List<Int> {
  var needs = List.filled(3, 0)
  for drawn in areas {
    var planted = spots_by_species(drawn, catalogue)[index]
    for year in (if drawn.is_sheltered { 0 } else { Int(catalogue[index].year) })..3 {
      needs[year] += planted
      planted = (planted * drawn.loss + 99) / 100
    }
  }

  needs
}

test "the order matches one that's filled a plant at a time" (
  catalogue: [DrawnSpecies; 4],
  areas: [DrawnArea; 3],
  holds_leftovers: Bool,
) {
  var plan = plan_of(catalogue, areas)
  plan.holds_leftovers = holds_leftovers
  for index, purchase in plan.order().purchases {
    needs = needs_by_year(index, catalogue, areas)
    var in_open_tray = 0, spare = 0
    for year in Year.all {
      var trays = 0
      for _ in 0..needs[Int(year)] {
        if in_open_tray == 0 {
          (trays, in_open_tray) = (trays + 1, catalogue[index].tray_size)
        }

        in_open_tray -= 1
      }

      if not holds_leftovers or year == :third { spare += replace(edit in_open_tray, 0) }
      expect purchase.batch(year).assigned == needs[Int(year)]
      expect purchase.batch(year).trays == trays
    }

    expect Year.all.sum(year => purchase.batch(year).spare) == spare
  }
}
