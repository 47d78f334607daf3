// What a new plan and a new area begin with. These are typical figures for a lowland stream, and
// not any nursery's own.
import ./area { Area, Parts, Percent, Spacing }
import ./area_names
import ./names { name_key }
import ./plan { Plan }
import ./species { Form, Ground, Price, Species, TraySize, Year }

// The last three columns give the parts in the suggested mix for each ground. A species that
// doesn't suit a ground has none there.
table Native | common: Str | botanical: Str | form: Form | year: Year | tray: TraySize
    | price: Price | wet: Parts? | dry: Parts? | exposed: Parts? {
  purei      | "Pūrei"      | "Carex secta"              | :sedge   | :first  | 40 | 2.40 | 45   | none | none
  harakeke   | "Harakeke"   | "Phormium tenax"           | :flax    | :first  | 24 | 2.90 | 20   | 0    | 20
  toetoe     | "Toetoe"     | "Austroderia fulvida"      | :sedge   | :first  | 24 | 2.80 | 10   | 0    | 15
  ti_kouka   | "Tī kōuka"   | "Cordyline australis"      | :tufted  | :first  | 24 | 3.10 | 15   | 10   | 0
  manuka     | "Mānuka"     | "Leptospermum scoparium"   | :shrub   | :first  | 48 | 2.20 | 0    | 25   | 0
  kanuka     | "Kānuka"     | "Kunzea robusta"           | :tree    | :first  | 48 | 2.20 | none | 0    | 35
  karamu     | "Karamū"     | "Coprosma robusta"         | :shrub   | :first  | 24 | 3.10 | 0    | 20   | none
  mingimingi | "Mingimingi" | "Coprosma propinqua"       | :shrub   | :first  | 24 | 3.30 | 0    | 0    | 0
  koromiko   | "Koromiko"   | "Veronica stricta"         | :shrub   | :first  | 24 | 3.10 | none | 15   | none
  akeake     | "Akeake"     | "Dodonaea viscosa"         | :shrub   | :first  | 24 | 3.40 | none | 0    | 20
  kohuhu     | "Kōhūhū"     | "Pittosporum tenuifolium"  | :tree    | :first  | 24 | 3.40 | none | 0    | 0
  manatu     | "Mānatu"     | "Plagianthus regius"       | :tree    | :first  | 24 | 3.60 | 0    | 0    | none
  kowhai     | "Kōwhai"     | "Sophora microphylla"      | :tree    | :first  | 12 | 5.20 | none | 10   | none
  mahoe      | "Māhoe"      | "Melicytus ramiflorus"     | :tree    | :second | 12 | 4.60 | none | 15   | none
  kahikatea  | "Kahikatea"  | "Dacrycarpus dacrydioides" | :conifer | :second | 12 | 6.50 | 10   | 0    | none
  totara     | "Tōtara"     | "Podocarpus totara"        | :conifer | :second | 12 | 6.50 | none | 0    | 10
  titoki     | "Tītoki"     | "Alectryon excelsus"       | :tree    | :third  | 12 | 7.20 | none | 5    | none
  nikau      | "Nīkau"      | "Rhopalostylis sapida"     | :tufted  | :third  | 12 | 9.50 | 0    | 0    | none
}

fn Native.parts_on(self, ground: Ground) -> Parts? {
  match ground {
    :wet => @wet
    :dry => @dry
    :exposed => @exposed
  }
}

fn Native.species(self) -> Species {
  Species {
    id: 0,
    name: @common,
    botanical_name: @botanical,
    form: @form,
    grounds: Ground.all.filter(ground => @parts_on(ground) is not none),
    earliest_year: @year,
    needs_guard: @form is not :sedge | :flax,
    tray_size: @tray,
    price: @price,
  }
}

pub fn empty_plan(name: Str) -> Plan {
  var plan = Plan(name)
  for native in Native.all { plan.add_species(native.species()) }
  plan
}

const by_name = Map.of(Native.all, it => (name_key(it.common), it))
const by_botanical_name = Map.of(Native.all, it => (name_key(it.botanical), it))

// Either name may have been edited. If the two point to different species, its own name decides.
fn native_for(species: Species) -> Native? {
  by_name.get(name_key(species.name)) else by_botanical_name.get(name_key(species.botanical_name))
}

// Goes by the plan's own catalogue, in which a species may have been removed or marked afresh, or
// be listed in several grades. The first of those that suits the ground gets all its parts.
pub fn suggested_mix(ground: Ground, catalogue: [Species]) -> Map<Int, Parts> {
  var mix = Map<Int, Parts>(), given = Set<Native>()
  for species in catalogue {
    native = native_for(species) else continue
    parts = native.parts_on(ground) else continue
    if parts > 0 and species.suits(ground) and given.add(native) { mix[species.id] = parts }
  }

  mix
}

table usual_spacing_and_loss(ground: Ground) -> (Spacing, Percent) {
  :wet     => (1.0, 10)
  :dry     => (1.5, 15)
  :exposed => (1.4, 25)
}

pub fn new_area(ground: Ground, plan: Plan) -> Area {
  (spacing, loss_percent) = usual_spacing_and_loss(ground)

  // A flood would carry guards and mulch off wet ground.
  stays_put = ground != :wet
  Area {
    id: 0,
    name: area_names.numbered("{ground.label} area", 1, area_names.keys_of(plan.areas)),
    ground,
    square_metres: 200,
    spacing,
    loss_percent,
    has_guards: stays_put,
    has_mulch: stays_put,
    mix: suggested_mix(ground, plan.catalogue),
  }
}

pub fn example_plan() -> Plan {
  var plan = empty_plan("Example: Waiiti Stream")
  plan.add_area(Area { ..new_area(:wet, plan), name: "Stream edge", square_metres: 320 })
  plan.add_area(Area { ..new_area(:dry, plan), name: "Upper bank", square_metres: 900 })
  plan.add_area(Area { ..new_area(:exposed, plan), name: "Windy terrace", square_metres: 450 })
  plan
}
