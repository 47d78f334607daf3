// The stream bank, as it might look in each year of the plan and once it has grown.
import ../rules/area { Area }
import ../rules/species { Year }
import ../rules/supplies
import ../state
import ./foliage { Foliage }
import ./marks { colour_of }
import ./scene { Specimen, Strip }

const grown_year = 10

var year = grown_year

// Wet ground is next to the stream, and exposed ground is at the top.
live areas = state.plan.areas.sorted_by(it => Int(it.ground))

live caption = match Year.all.first_where(it => it.number == @year) {
  none if state.order.spots() == 0 => "Your plants will appear here."
  none => "An impression of your mixes, once they've grown."
  some(season) => {
    allocations = state.order.plantings.flat_map(it => it.allocations)
    waiting = allocations.sum(it => if it.year.number > @year { it.spots } else { 0 })
    planted = "{state.order.assigned(season).with_noun("plant")} to put in"
    if waiting == 0 {
      "{planted}."
    } else {
      "{planted}, and {waiting.with_noun("flagged spot")} waiting for shelter."
    }
  }
}

pub view Bank(open_id: Int?, on.choose: Int) {
  <figure>
    <figcaption>
      <div class="segmented screen-only" role="group" aria-label="Year in the picture">
        for year in [1, 2, 3, grown_year] {
          <button aria-pressed={year == @year} on.click={@year = year}>"Year {year}"</button>
        }
      </div>
      <span role="status">{@caption}</span>
    </figcaption>
    <div class="scroller">
      <svg
        viewBox="0 0 {scene.width} {scene.height}"
        role="img"
        aria-label="The stream bank in year {@year}"
      >
        <Landscape/>
        for at, area in @areas key area.id {
          <polygon
            class="ground-{area.ground.name}"
            points={scene.strip(at, @areas.size).outline()}
            role="presentation"
            on.click={on.choose(area.id)}
          />
        }
        for at, area in @areas key area.id {
          <g id="stand-{area.id}" class="stand" role="presentation" on.click={on.choose(area.id)}>
            <Stand area={area} strip={scene.strip(at, @areas.size)}/>
          </g>
        }
      </svg>
      <div class="labels" style.grid-template-columns="{scene.water_edge / scene.width * 100}%">
        <span class="stream"></span>
        for area in @areas {
          <button
            class="plain"
            aria-label="Choose {area.name}"
            aria-pressed={area.id == open_id}
            on.click={on.choose(area.id)}
          >
            {area.name}
          </button>
        }
      </div>
    </div>
  </figure>
}

view Landscape() {
  <path
    fill="#bfd3d2"
    d="M0 128 70 96l50 14 90-44 60 30 50-12 110 38 120-30 90 16 130-52 70 26 60-14 110 30 90-36 100 24V250H0Z"
  />
  <path fill="#b3c9a8" d="M0 150Q120 116 280 142T600 126 900 108 1200 104V250H0Z"/>
  <path fill="#4d3b2c" d="M140 190H1200V250H140Z"/>
  <polygon fill="#c3d199" points={scene.strip(0, 1).outline()}/>
  <path
    fill="#6aaec4"
    d="M58 137Q26 150 52 164T0 204V250H144Q153 205 144 170Q128 158 84 152T72 136Z"
  />
  <path class="ripples" d="M78 172h26M102 190h24M44 204h34M84 222h36M18 234h30M60 153h10"/>
}

view Stand(area: Area, strip: Strip) {
  planting = state.order.planting_of(area.id) else return

  for specimen in scene.specimens(planting, strip) { <Plant specimen={specimen} area={area}/> }
}

view Plant(specimen: Specimen, area: Area) {
  allocation = specimen.allocation
  is_young = allocation.year.number <= @year < grown_year

  <g
    class="plant"
    data-form={allocation.species.form}
    transform="translate({specimen.x} {specimen.y})"
  >
    if is_young and area.has_mulch { <ellipse class="mulch" rx="8" ry="2.5"/> }
    <g
      class="growing"
      style.color={colour_of(allocation.species)}
      style.scale="{specimen.scale(@year)}"
    >
      <ellipse class="shade" rx="19" ry="4"/>
      <Foliage form={allocation.species.form}/>
    </g>
    if is_young and supplies.guards_for(allocation, area, allocation.year) > 0 {
      <rect class="guard" x="-3.5" y="-8" width="7" height="8"/>
    }
    if @year < allocation.year.number { <path class="flag" d="M0 0V-15l8 3-8 3"/> }
  </g>
}
