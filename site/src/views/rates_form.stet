// The prices of supplies, and how fast the volunteers work.
import ../rules/budget { gst_percent }
import ../rules/rates { Rates }
import ../state
import ./field { Field, Switch }

pub view RatesForm() {
  <div class="stack">
    <Group title="Supplies" note="Enter prices without GST. Plants' prices are under Species.">
      <Supplies rates={state.plan.rates}/>
    </Group>
    <Group title="Volunteers" note="Their hours are shown to the funder as a gift in kind.">
      <Volunteers rates={state.plan.rates}/>
    </Group>
  </div>
}

view Group(title: Str, note: Str, children: view()) {
  <section class="sheet">
    <header class="sheet-head"><hgroup><h2>{title}</h2><p>{note}</p></hgroup></header>
    <div class="fields">children()</div>
  </section>
}

view Supplies(rates: Rates) {
  <Field label="Guard and stake" unit="$" hint="A replacement reuses its guard">
    <input
      aria-label="Guard and stake"
      inputmode="decimal"
      value={rates.guard_price}
      on.change={state.change(plan => plan.rates.guard_price = value)}
    />
  </Field>
  <Field label="Mulch price" unit="$" hint="For a cubic metre, bought in tenths">
    <input
      aria-label="Mulch price"
      inputmode="decimal"
      value={rates.mulch_price_per_cubic_metre}
      on.change={state.change(plan => plan.rates.mulch_price_per_cubic_metre = value)}
    />
  </Field>
  <Field label="Mulch for a plant" unit="litres" hint="A bucket holds about 10">
    <input
      aria-label="Mulch for a plant"
      inputmode="numeric"
      value={rates.mulch_litres}
      on.change={state.change(plan => plan.rates.mulch_litres = value)}
    />
  </Field>
  <Field label="Delivery" unit="$" hint="For each year that has an order">
    <input
      aria-label="Delivery"
      inputmode="decimal"
      value={rates.delivery_price}
      on.change={state.change(plan => plan.rates.delivery_price = value)}
    />
  </Field>
  <Field label="Contingency" unit="%" hint="For price rises and surprises">
    <input
      aria-label="Contingency"
      inputmode="numeric"
      value={rates.contingency_percent}
      on.change={state.change(plan => plan.rates.contingency_percent = value)}
    />
  </Field>
  <Switch
    label="Add GST at {gst_percent}%"
    hint="Leave it off if you claim GST back"
    is_on={rates.adds_gst}
    on.flip={state.change(plan => plan.rates.adds_gst = value)}
  />
}

view Volunteers(rates: Rates) {
  <Field label="Planting" unit="minutes" hint="For each plant">
    <input
      aria-label="Planting"
      inputmode="numeric"
      value={rates.planting_minutes}
      on.change={state.change(plan => plan.rates.planting_minutes = value)}
    />
  </Field>
  <Field label="Guarding" unit="minutes" hint="For each new guard">
    <input
      aria-label="Guarding"
      inputmode="numeric"
      value={rates.guard_minutes}
      on.change={state.change(plan => plan.rates.guard_minutes = value)}
    />
  </Field>
  <Field label="Mulching" unit="minutes" hint="For each plant that's mulched">
    <input
      aria-label="Mulching"
      inputmode="numeric"
      value={rates.mulch_minutes}
      on.change={state.change(plan => plan.rates.mulch_minutes = value)}
    />
  </Field>
  <Field label="Weeding" unit="minutes" hint="For each planted spot, every year">
    <input
      aria-label="Weeding"
      inputmode="numeric"
      value={rates.weeding_minutes}
      on.change={state.change(plan => plan.rates.weeding_minutes = value)}
    />
  </Field>
  <Field label="Crew" unit="people" hint="How many come on a planting day">
    <input
      aria-label="Crew"
      inputmode="numeric"
      value={rates.crew_size}
      on.change={state.change(plan => plan.rates.crew_size = value)}
    />
  </Field>
  <Field label="Planting day" unit="hours" hint="How long they stay">
    <input
      aria-label="Planting day"
      inputmode="numeric"
      value={rates.day_hours}
      on.change={state.change(plan => plan.rates.day_hours = value)}
    />
  </Field>
  <Field label="Value of an hour" unit="$" hint="Your funder may set this">
    <input
      aria-label="Value of an hour"
      inputmode="decimal"
      value={rates.hour_value}
      on.change={state.change(plan => plan.rates.hour_value = value)}
    />
  </Field>
}
