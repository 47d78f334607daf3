// What the page and the CSV say of an exact number that can't be met.
import ../rules/area { Area }
import ../rules/requests { Request }
import ./words { count }

fn cause(request: Request, area: Area) -> Text {
  spots = count(area.spots(), "spot", "spots")
  if not request.species.suits(area.ground) {
    "that species is unsuited to {area.ground.name} ground"
  } else if request.given < request.asked {
    "its exact numbers come to more than its {spots}"
  } else {
    "no other species has parts to fill the rest of its {spots}"
  }
}

pub fn warning(request: Request, area: Area) -> Text {
  (given, asked) = (request.given.with_commas(), request.asked.with_commas())
  "{area.name} gets {given} {request.species.name}, not the {asked} asked for, because {cause(request, area)}."
}

pub view MissedNumber(request: Request, area: Area, ...p) {
  <p class="alert warning" ...>{warning(request, area)}</p>
}
