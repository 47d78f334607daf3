// Lays out the picture of the stream bank. It's an impression of the mixes, and not a map.
import ../rules/allocation { Allocation }
import ../rules/planting { Planting }
import ../rules/shares { apportion }
import ../rules/species { Form }

pub const width = 1200.0
pub const height = 250.0

// The stream is to the left of this, and the areas share the rest.
pub const water_edge = 144.0

// The strip of the picture that one area has.
pub data Strip { left: F64, width: F64 }

pub fn strip(position: Int, count: Int) -> Strip {
  each = (width - water_edge) / F64(count)
  Strip { left: water_edge + each * F64(position), width: each }
}

// Where the ground is drawn. It climbs away from the stream, and `depth` goes from 0 at the front
// of the picture to 1 at the back.
pub fn ground_level(x: F64, depth: F64) -> F64 {
  along = ((x - water_edge) / (width - water_edge)).clamp(0, 1)
  height - 4 - 40 * along * along * (3 - 2 * along) - 76 * depth
}

// The corners of a strip's ground, for a polygon.
pub fn Strip.outline(self) -> Text {
  across = List.filled_by(17, step => @left + @width * F64(step) / 16)
  front = across.map(x => "{x.to_fixed(1)},{ground_level(x, 0).to_fixed(1)}")
  back = across.reversed().map(x => "{x.to_fixed(1)},{ground_level(x, 1).to_fixed(1)}")
  (front + back).join(" ")
}

pub data Specimen { key slot: Int, x: F64, y: F64, depth: F64, allocation: Allocation }

// A sample of an area's plants, in its own proportions, in order from the back to the front.
pub fn specimens(planting: Planting, strip: Strip) -> List<Specimen> {
  room = (strip.width * 16 / F64(planting.area.spacing.units)).to_int_clamped(1, 200)
  sample_size = min(room, planting.area.spots())
  if sample_size == 0 { return [] }

  var sample = List<Specimen>()
  for at, count in apportion(sample_size, planting.allocations.map(it => it.spots)) {
    for _ in 0..count {
      sample.push(place(sample.size, strip, planting.allocations[at]))
    }
  }

  sample.sorted_by(it => -it.depth)
}

// Steps of the golden ratio and the root of two spread any run of slots evenly. So each species is
// scattered over the whole strip, and the plants stay where they are while a share is changed.
fn place(slot: Int, strip: Strip, allocation: Allocation) -> Specimen {
  x = strip.left + strip.width * (0.04 + 0.92 * fraction(0.5 + 0.618034 * F64(slot)))
  depth = 0.08 + 0.86 * fraction(0.5 + 0.414214 * F64(slot))
  Specimen { slot, x, y: ground_level(x, depth), depth, allocation }
}

fn fraction(number: F64) -> F64 { number - number.floor() }

// How much of its full size a plant has, by the years since it went in.
table growth(form: Form, age: Int) -> F64 {
  :sedge          | 0 => 0.45
  :sedge          | 1 => 0.75
  :sedge          | _ => 1.0
  :flax or :shrub | 0 => 0.36
  :flax or :shrub | 1 => 0.52
  :flax or :shrub | 2 => 0.7
  _               | 0 => 0.22
  _               | 1 => 0.34
  _               | 2 => 0.48
  _               | _ => 1.0
}

// It's 0 until the plant goes in. No two are quite alike, and those at the back are smaller.
pub fn Specimen.scale(self, year: Int) -> F64 {
  age = year - @allocation.year.number
  if age < 0 { return 0 }
  vigour = 0.85 + 0.3 * fraction(0.732051 * F64(@slot))
  growth(@allocation.species.form, age) * vigour * (1.05 - 0.2 * @depth)
}
