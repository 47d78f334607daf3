// What's warned of, in which order, and what each place says of it.
import browser
import ../rules/area { Area }
import ../rules/order { Order }
import ../rules/planting { Planting }
import ../rules/requests { Request }
import ../rules/shelter
import ../rules/species { Species }
import ../rules/tally { Loss, Tally }
import ../state

// A fault in one area. It appears in just the places that it has a wording for.
data Warning {
  key id: Text,
  area_id: Int,
  is_grave: Bool = false,
  // This is on every screen and every printout.
  at_top: Text? = none,
  under_mix: Text? = none,
  on_drop_off_list: Text? = none,
  in_csv: Text? = none,
}

// Every place shows its warnings in this order.
fn in_order(order: Order, catalogue: [Species], counted: [Tally]) -> List<Warning> {
  var found = order.unplanted.map(left_out)
  for planting in order.plantings {
    for request in requests.missed(planting, catalogue) {
      found.push(missed_number(planting.area, request))
    }

    if planting.area.spots() == 0 { found.push(no_spots(planting.area)) }
    if shelter.is_short(planting) { found.push(short_of_shelter(planting)) }
  }

  found + counted.flat_map(tally => tally.rows.filter_map(row => overcount(tally, row)))
}

fn left_out(area: Area) -> Warning {
  ground = area.ground.name
  Warning {
    id: "left out {area.id}",
    area_id: area.id,
    is_grave: true,
    at_top: "These figures leave out {area.name}, because its mix has no species for {ground} ground.",
    under_mix: "Give some parts to a species that suits {ground} ground. Until then, nothing is ordered for this area.",
    in_csv: "This order leaves out {area.name}, which has no suited species.",
  }
}

fn missed_number(area: Area, request: Request) -> Warning {
  spots = area.spots().with_noun("spot")
  cause = if not request.species.suits(area.ground) {
    "that species is unsuited to {area.ground.name} ground"
  } else if request.given < request.asked {
    "its exact numbers come to more than its {spots}"
  } else {
    "no other species has parts to fill the rest of its {spots}"
  }

  (given, asked) = (request.given.with_commas(), request.asked.with_commas())
  text =
    "{area.name} gets {given} {request.species.name}, not the {asked} asked for, because {cause}."
  Warning {
    id: "missed number {area.id} {request.species.id}",
    area_id: area.id,
    at_top: text,
    under_mix: text,
    in_csv: text,
  }
}

fn no_spots(area: Area) -> Warning {
  Warning {
    id: "no spots {area.id}",
    area_id: area.id,
    under_mix: "This area is too small for even one plant at this spacing.",
  }
}

fn short_of_shelter(planting: Planting) -> Warning {
  tall = shelter.tall_plants(planting).with_noun("tall plant")
  shortfall = "year 1 has {tall} to shelter {shelter.waiting_spots(planting).with_commas()}"
  text = "{planting.area.name} may have too little shelter: {shortfall}."
  Warning {
    id: "shelter {planting.area.id}",
    area_id: planting.area.id,
    at_top: text,
    under_mix: "There may be too little shelter: {shortfall}. Add more hardy shrubs, trees or flax.",
    on_drop_off_list: text,
  }
}

// Returns none unless the row's count is above its number planted.
fn overcount(tally: Tally, row: Loss) -> Warning? {
  dead = try row.overcount()
  (area, year) = (tally.area, tally.counting.year.number)
  Warning {
    id: "overcount {area.id} {year} {row.species.id}",
    area_id: area.id,
    at_top: "{area.name} has {dead.with_commas()} {row.species.name} counted dead before year {year}, but only {row.planted.with_commas()} planted.",
  }
}

live warnings = in_order(state.order, state.plan.catalogue, state.counted)

// A saved plan that can't be read comes before the faults of the one that's shown in its place.
pub view TopWarnings() {
  if state.is_unreadable { <UnreadablePlan/> }
  for warning in @warnings {
    text = warning.at_top else continue
    <p class={classes_of(warning)} role="alert">{text}</p>
  }
}

pub view MixWarnings(area_id: Int) {
  for warning in @warnings if warning.area_id == area_id {
    text = warning.under_mix else continue
    <p class="{classes_of(warning)} advice">{text}</p>
  }
}

pub view DropOffWarnings(area_id: Int) {
  for warning in @warnings if warning.area_id == area_id {
    text = warning.on_drop_off_list else continue
    <p class={classes_of(warning)}>{text}</p>
  }
}

pub fn csv_notes() -> List<Text> { @warnings.filter_map(it => copy it.in_csv) }

fn classes_of(warning: Warning) -> Literal {
  if warning.is_grave { "alert danger" } else { "alert warning" }
}

view UnreadablePlan() {
  fn save() {
    text = state.unreadable_text() else return state.say_turned_down()
    Files.download(File([text], "Unreadable plan.json"))
  }

  shown = if state.is_example { "the example" } else { "an older one" }

  <div class="alert warning unreadable" role="alert">
    <p>"The plan saved in this browser couldn't be read, so this is {shown}."</p>
    <button class="small screen-only" on.click={save()}>"Save it to a file"</button>
  </div>
}
