// The small marks that stand for the same thing wherever they appear.
import icons { Icon }
import ../rules/species { Ground }

pub view GroundIcon(ground: Ground) {
  <span class="ground-icon ground-{ground.name}">
    match ground {
      :wet => <Icon name={icons.droplets}/>
      :dry => <Icon name={icons.sun}/>
      :exposed => <Icon name={icons.wind}/>
    }
  </span>
}
