// What the page says of an area that's short of shelter.
import ../rules/planting { Planting }
import ./words { count }

pub fn shortfall(planting: Planting) -> Text {
  tall = count(planting.nurse_plants(), "tall plant", "tall plants")
  "year 1 has {tall} to shelter {planting.waiting_spots().with_commas()}"
}

// Draws nothing if the area has enough.
pub view ShelterWarning(planting: Planting, ...p) {
  if planting.is_short_of_shelter() {
    <p class="alert warning" ...>
      "{planting.area.name} may have too little shelter: {shortfall(planting)}."
    </p>
  }
}
