// Finds what was entered, and what the sheets show for it. Like the checks that use it, this calls
// none of the arithmetic in rules/.
import ./rules/area { Area }
import ./rules/plan { Plan }
import ./rules/species { Counting, Species }
import ./sheet_reader { Docket, DocketRow, Sheets, YearSheets }

// A table gives a species' name and then its botanical name.
pub fn species_called(plan: Plan, shown: Str) -> Species {
  plan.catalogue.first_where(it => "{it.name} {it.botanical_name}".trim() == shown)
    else panic("the sheets name only the plan's species")
}

// The exact number that's been entered for a species in the mix, or else 0.
pub fn asked_for(species: Species, area: Area) -> Int {
  if area.mix.has(species.id) { area.exact?.get(species.id).map(it => Int(it)) else 0 } else { 0 }
}

pub fn is_plantable(area: Area, plan: Plan) -> Bool {
  plan.catalogue.any(
    it => it.grounds.has(area.ground)
      and ((area.mix.get(it.id) else 0) > 0 or asked_for(it, area) > 0)
  )
}

pub fn spots_in(area: Area) -> Int {
  area.square_metres * 10_000 / area.spacing.units / area.spacing.units
}

pub fn planted_areas(plan: Plan) -> List<Area> { plan.areas.filter(it => is_plantable(it, plan)) }

pub fn new_rows(docket: Docket) -> List<DocketRow> {
  docket.rows.filter(it => it.kind != "Replacements")
}

// A species' rows on an area's list. An area that's left out has none.
pub fn listed(year: YearSheets, area: Area, species: Species, plan: Plan) -> List<DocketRow> {
  year.dockets
    .filter(it => it.area == area.name)
    .flat_map(it => it.rows)
    .filter(it => species_called(plan, it.species) == species)
}

// The new plants that an area's three lists bring.
pub fn brought(sheets: Sheets, area: Area, species: Species, plan: Plan) -> Int {
  sheets.years
    .flat_map(it => listed(it, area, species, plan))
    .sum(it => if it.kind == "Replacements" { 0 } else { it.plants })
}

// What was entered for a species, beside what the area's lists had planted by then.
pub data Count { species: Species, dead: Int?, planted: Int }

pub fn counts_in(sheets: Sheets, plan: Plan, area: Area, counting: Counting) -> List<Count> {
  plan.catalogue.map(species => Count {
    species,
    dead: area.counts?.get((species.id, counting)).map(it => Int(it)),
    planted: sheets.years[..counting.year.number - 1]
      .flat_map(it => listed(it, area, species, plan))
      .sum(it => if it.kind == "Replacements" { 0 } else { it.plants }),
  })
}
