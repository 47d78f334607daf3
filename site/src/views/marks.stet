// The small marks that stand for the same thing wherever they appear.
import icons { Icon }
import ../rules/planting { Planting }
import ../rules/species { Ground, Species }

pub view GroundIcon(ground: Ground) {
  <span class="ground-icon ground-{ground.name}">
    match ground {
      :wet => <Icon name={icons.droplets}/>
      :dry => <Icon name={icons.sun}/>
      :exposed => <Icon name={icons.wind}/>
    }
  </span>
}

// Foliage colours, in the order of the species that a new plan has.
const colours: List<Literal> = [
  "#b99a3b", "#2f7069", "#a9b67a", "#6fa544", "#8d7f8f", "#6b8a4e", "#3f8f4f", "#96683f", "#9cc060",
  "#96505a", "#7aa58c", "#55a07a", "#e0b424", "#5fb39a", "#3d6485", "#5a5f2a", "#c0633c", "#2c8560",
]

pub fn colour_of(species: Species) -> Literal {
  claim never panics

  colours[(species.id.floor_mod(colours.size) - 1).floor_mod(colours.size)]
}

pub view SpeciesName(species: Species) {
  <span class="species">
    <span class="swatch" style.background-color={colour_of(species)}></span>
    <span class="names"><b>{species.name}</b>" "<i>{species.botanical_name}</i></span>
  </span>
}

// Each species has as much of the bar as it has of the area's spots.
pub view MixBar(planting: Planting) {
  <span class="mix-bar">
    for allocation in planting.allocations key allocation.species.id {
      <span
        style.flex-grow="{allocation.spots}"
        style.background-color={colour_of(allocation.species)}
      ></span>
    }
  </span>
}
