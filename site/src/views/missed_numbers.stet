// What the page says of an exact number that can't be met.
import ../rules/area { Area }
import ../rules/requests { Request }
import ./words { count }

fn cause(request: Request, area: Area) -> Text {
  spots = count(area.spots(), "spot", "spots")
  if not request.species.suits(area.ground) {
    "that species is unsuited to {area.ground.name} ground"
  } else if request.given < request.asked {
    "its exact numbers come to more than its {spots}"
  } else {
    "no other species has parts to fill the rest of its {spots}"
  }
}

pub view MissedNumber(request: Request, area: Area, ...p) {
  (given, asked) = (request.given.with_commas(), request.asked.with_commas())

  <p class="alert warning" ...>
    "{area.name} gets {given} {request.species.name}, not the {asked} asked for, because {cause(request, area)}."
  </p>
}
