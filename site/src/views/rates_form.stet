// The prices of supplies, and how fast the volunteers work.
import ../rules/budget { gst_percent }
import ../rules/rates { Rates }
import ../state
import ./field { NumberField, Switch }

pub view RatesForm() {
  <div class="stack">
    <Group title="Supplies" note="Enter prices without GST. Plants' prices are under Species.">
      <Supplies rates={state.plan.rates}/>
    </Group>
    <Group title="Volunteers" note="Their hours are shown to the funder as a gift in kind.">
      <Volunteers rates={state.plan.rates}/>
    </Group>
  </div>
}

view Group(title: Str, note: Str, children: view()) {
  <section class="sheet">
    <header class="sheet-head"><hgroup><h2>{title}</h2><p>{note}</p></hgroup></header>
    <div class="fields">children()</div>
  </section>
}

view Supplies(rates: Rates) {
  <NumberField
    label="Guard and stake"
    unit="$"
    hint="A replacement reuses its guard"
    number={rates.guard_price}
    on.enter={state.change(plan => plan.rates.guard_price = value)}
  />
  <NumberField
    label="Mulch price"
    unit="$"
    hint="For a cubic metre, bought in tenths"
    number={rates.mulch_price_per_cubic_metre}
    on.enter={state.change(plan => plan.rates.mulch_price_per_cubic_metre = value)}
  />
  <NumberField
    label="Mulch for a plant"
    unit="litres"
    hint="A bucket holds about 10"
    number={rates.mulch_litres}
    on.enter={state.change(plan => plan.rates.mulch_litres = value)}
  />
  <NumberField
    label="Delivery"
    unit="$"
    hint="For each year that has an order"
    number={rates.delivery_price}
    on.enter={state.change(plan => plan.rates.delivery_price = value)}
  />
  <NumberField
    label="Contingency"
    unit="%"
    hint="For price rises and surprises"
    number={rates.contingency_percent}
    on.enter={state.change(plan => plan.rates.contingency_percent = value)}
  />
  <Switch
    label="Add GST at {gst_percent}%"
    hint="Leave it off if you claim GST back"
    is_on={rates.adds_gst}
    on.flip={state.change(plan => plan.rates.adds_gst = value)}
  />
}

view Volunteers(rates: Rates) {
  <NumberField
    label="Planting"
    unit="minutes"
    hint="For each plant"
    number={rates.planting_minutes}
    on.enter={state.change(plan => plan.rates.planting_minutes = value)}
  />
  <NumberField
    label="Guarding"
    unit="minutes"
    hint="For each new guard"
    number={rates.guard_minutes}
    on.enter={state.change(plan => plan.rates.guard_minutes = value)}
  />
  <NumberField
    label="Mulching"
    unit="minutes"
    hint="For each plant that's mulched"
    number={rates.mulch_minutes}
    on.enter={state.change(plan => plan.rates.mulch_minutes = value)}
  />
  <NumberField
    label="Weeding"
    unit="minutes"
    hint="For each planted spot, every year"
    number={rates.weeding_minutes}
    on.enter={state.change(plan => plan.rates.weeding_minutes = value)}
  />
  <NumberField
    label="Crew"
    unit="people"
    hint="How many come on a planting day"
    number={rates.crew_size}
    on.enter={state.change(plan => plan.rates.crew_size = value)}
  />
  <NumberField
    label="Planting day"
    unit="hours"
    hint="How long they stay"
    number={rates.day_hours}
    on.enter={state.change(plan => plan.rates.day_hours = value)}
  />
  <NumberField
    label="Value of an hour"
    unit="$"
    hint="Your funder may set this"
    number={rates.hour_value}
    on.enter={state.change(plan => plan.rates.hour_value = value)}
  />
}
