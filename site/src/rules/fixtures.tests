// A small site whose figures can be worked out by hand.
import json
import ./allocation { Allocation }
import ./area { Area, Parts }
import ./plan { Plan }
import ./planting { Planting, plant }
import ./species { Species, Year }

pub const sedge = Species {
  id: 1,
  name: "Sedge",
  form: :sedge,
  grounds: [:wet],
  needs_guard: false,
  tray_size: 40,
  price: 2.00,
}

pub const manuka = Species {
  id: 2,
  name: "Mānuka",
  grounds: [:wet, :dry, :exposed],
  tray_size: 24,
  price: 3.00,
}

pub const mahoe = Species {
  id: 3,
  name: "Māhoe",
  form: :tree,
  grounds: [:dry],
  earliest_year: :second,
  tray_size: 12,
  price: 5.00,
}

pub const three_species: List<Species> = [sedge, manuka, mahoe]

pub fn mix(parts: [(Species, Parts)]) -> Map<Int, Parts> { Map.of(parts, it => (it.0.id, it.1)) }

// It has 100 spots, for 67 sedges and 33 mānuka.
pub fn edge() -> Area {
  Area {
    id: 1,
    name: "Edge",
    ground: :wet,
    square_metres: 100,
    spacing: 1,
    loss_percent: 10,
    mix: mix([(sedge, 2), (manuka, 1)]),
  }
}

// It has 88 spots, for 62 mānuka and 26 māhoe.
pub fn bank() -> Area {
  Area {
    id: 2,
    name: "Bank",
    ground: :dry,
    square_metres: 200,
    spacing: 1.5,
    loss_percent: 20,
    has_guards: true,
    has_mulch: true,
    mix: mix([(manuka, 70), (mahoe, 30)]),
  }
}

pub fn planted(area: Area) -> Planting {
  plant(area, three_species) else panic("the area has a species that suits it")
}

pub fn by_year(allocation: Allocation) -> List<Int> {
  Year.all.map(year => allocation.plants(year))
}

pub fn small_plan() -> Plan {
  var plan = Plan("Small stream")
  for species in three_species { plan.add_species(species) }
  plan.add_area(edge())
  plan.add_area(bank())
  plan
}

// Its one tray of 12 nīkau is bought for 4 sheltered spots in year 1. Five more are held right
// through year 2, when none is planted, for the open ground in year 3.
pub fn gap_year_plan() -> Plan {
  nikau = Species { ..mahoe, id: 1, name: "Nīkau", earliest_year: :third }
  open = Area { ..bank(), square_metres: 5, spacing: 1, loss_percent: 0, mix: mix([(nikau, 1)]) }
  var plan = Plan("Gap year")
  plan.holds_leftovers = true
  plan.add_species(nikau)
  plan.add_area(Area { ..open, name: "Scrub", square_metres: 4, is_sheltered: true })
  plan.add_area(open)
  plan
}

// The text of a plan whose areas have these names, as an earlier version of the page could save it.
// The areas differ in size, so that it shows if they change places.
pub fn saved_with_area_names(names: [Str]) -> Text {
  var plan = Plan("Named")
  for species in three_species { plan.add_species(species) }
  for at in 0..names.size {
    plan.add_area(Area { ..bank(), name: "<{at}>", square_metres: 100 + at })
  }

  var text = json.encode(plan)
  for at, name in names { text = text.replace(json.quote("<{at}>"), json.quote(name)) }
  text
}
