// An area's species and their proportions, with the whole plants that those come to.
import icons { Icon }
import text_search
import widgets/combobox
import ../rules/area { Area, Exact, Parts }
import ../rules/planting { Planting }
import ../rules/species { Species }
import ../rules/starters
import ../state
import ./entry { read_exact }
import ./field { EntryInput, NumberInput }
import ./marks { SpeciesName }
import ./slider { Slider }
import ./warnings { MixWarnings }
import ./words

// The parts that a species has when it's first added.
const first_parts = 10

fn set_parts(area: Area, species: Species, parts: Parts) {
  state.change_area(area.id, it => it.mix[species.id] = parts)
}

fn set_exact(area: Area, species: Species, exact: Exact?) {
  state.change_area(area.id, it => it.set_exact(species.id, exact))
}

pub view Mix(area: Area) {
  live planting = state.order.planting_of(area.id)
  live suggested = starters.suggested_mix(area.ground, state.plan.catalogue)

  fn use_suggested() {
    mix = copy @suggested
    state.change_area(area.id, it => it.replace_mix(mix))
  }

  <header class="sheet-head mix-head">
    <hgroup>
      <h3>"Species mix"</h3>
      <p>"Give each species some parts, or an exact number. Parts needn't add up to 100."</p>
    </hgroup>
    if not @suggested.is_empty() and (@suggested != area.mix or area.exact is not none) {
      <button class="screen-only" on.click={use_suggested()}>"Use the suggested mix"</button>
    }
  </header>
  <ul class="mix" tabindex="-1">
    for species in state.plan.catalogue if area.mix.has(species.id) {
      <MixRow area={area} species={species} planting={@planting}/>
    }
  </ul>
  <footer>
    <SpeciesPicker area={area}/>
    if @planting is some(planting) {
      <b class="filled">
        "{planting.allocations.sum(it => it.spots).with_noun("plant")} for "
        {area.spots().with_noun("spot")}
      </b>
    }
  </footer>
  <MixWarnings area_id={area.id}/>
}

view MixRow(area: Area, species: Species, planting: Planting?) {
  parts = area.parts_of(species)
  exact = area.exact_of(species.id)

  <li>
    <div class="who">
      <SpeciesName species={species}/>
      if planting?.allocation_of(species.id) is some(given) and given.year != :first {
        <span class="badge">"Waits for year {given.year.number}"</span>
      }
    </div>
    if species.suits(area.ground) {
      <Slider
        aria-label="Share of {species.name}"
        parts={parts}
        disabled={exact is not none}
        on.slide={state.drag(plan => plan.change_area(area.id, it => it.mix[species.id] = value))}
        on.stop={state.end_drag()}
        on.abandon={state.abandon_drag()}
      />
      <label>
        <span>"Parts"</span>
        <NumberInput
          label="Parts of {species.name}"
          number={parts}
          disabled={exact is not none}
          on.enter={set_parts(area, species, value)}
        />
      </label>
      <label class="exact">
        <span>"Exactly"</span>
        <EntryInput
          aria-label="Exactly how many {species.name}"
          inputmode="numeric"
          shown={exact.map(it => "{it}") else ""}
          parse={read_exact}
          on.enter={set_exact(area, species, value)}
        />
      </label>
      spots = planting?.spots_of(species.id) else 0
      <span class="plants">
        <b>{spots.with_noun("plant")}</b>
        <small>{words.percent(spots, area.spots())}</small>
      </span>
    } else {
      <span class="unsuited warning">"Not planted: unsuited to {area.ground.name} ground"</span>
    }
    <button
      class="ghost icon screen-only"
      aria-label="Take {species.name} out of the mix"
      on.click={state.change_area(area.id, it => it.take_out(species.id))}
    >
      <Icon name={icons.x}/>
    </button>
  </li>
}

// Unsuited species are listed last and can't be picked, so that it's clear why they aren't offered.
view SpeciesPicker(area: Area) {
  var typed = ""
  live matches = state.plan.catalogue
    .filter(it => not area.mix.has(it.id))
    .filter(it => text_search.contains("{it.name} {it.botanical_name}", @typed.trim()))
    .sorted_by(it => not it.suits(area.ground))

  fn pick(species: Species) {
    @typed = ""
    state.change_area(area.id, it => it.put_in(species.id, first_parts))
  }

  <div class="picker screen-only">
    <combobox.Combobox
      aria-label="Add a species to the mix"
      placeholder="Add a species…"
      text={@typed}
      options={@matches}
      disabled={@matches.filter(it => not it.suits(area.ground))}
      mode={:auto_highlight}
      no_options="None found. Add your own under Species."
      on.input={@typed = value}
      on.pick={pick(value)}
    >
      view row(species) {
        <SpeciesName species={species}/>
        if not species.suits(area.ground) {
          <small class="why">"Not for {area.ground.name} ground"</small>
        }
      }
    </combobox.Combobox>
  </div>
}
