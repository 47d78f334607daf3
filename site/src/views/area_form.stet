// An area's ground, size and spacing, and the care that its plants get.
import unicode
import ../refusals
import ../rules/area { Area }
import ../rules/species { Ground }
import ../state
import ./field { NumberField, Switch }

pub view AreaForm(area: Area) {
  fn change(make_change: pure fn(edit Area)) { state.change_area(area.id, make_change) }

  fn rename(typed: Str) {
    (id, name) = (area.id, unicode.trim(typed))
    if name.is_empty() { return }
    if state.plan.has_other_area_called(id, name) {
      refusals.show("There's already an area called {name}.")
    } else {
      state.change(plan => plan.rename_area(id, name))
    }
  }

  <div class="fields">
    <label>
      "Area name" <input id="area-name" value={area.name} on.change={rename(value)}/>
    </label>
    <label>
      "Ground"
      <select aria-label="Ground" value={area.ground} on.change={change(it => it.ground = value)}>
        for ground in Ground.all {
          <option value={ground.name}>{ground.label}</option>
        }
      </select>
      <small>{area.ground.description}</small>
    </label>
  </div>
  <div class="fields">
    <NumberField
      label="Size"
      unit="m²"
      hint="Its length times its width"
      number={area.square_metres}
      on.enter={change(it => it.square_metres = value)}
    />
    <NumberField
      label="Spacing"
      unit="m"
      hint="Gives {area.spots().with_noun("planting spot")}"
      number={area.spacing}
      on.enter={change(it => it.spacing = value)}
    />
    <NumberField
      label="Expected losses"
      unit="%"
      hint="Replaced the next winter"
      number={area.loss_percent}
      on.enter={change(it => it.loss_percent = value)}
    />
  </div>
  <div class="fields">
    <Switch
      label="Guards"
      hint="For species that get browsed"
      is_on={area.has_guards}
      on.flip={change(it => it.has_guards = value)}
    />
    <Switch
      label="Mulch"
      hint="{state.plan.rates.mulch_litres} litres around each plant"
      is_on={area.has_mulch}
      on.flip={change(it => it.has_mulch = value)}
    />
    <Switch
      label="Already sheltered"
      hint="No species has to wait"
      is_on={area.is_sheltered}
      on.flip={change(it => it.is_sheltered = value)}
    />
  </div>
}
