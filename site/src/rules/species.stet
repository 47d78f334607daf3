// What the plan knows about a species, and the kinds of ground that it may suit.
import fields

pub type Nzd = Decimal(2)
pub type Price = Nzd where 0 <= it <= 10_000, "must be from $0 to $10,000"
pub type TraySize = Int where 1 <= it <= 500, "must be a whole number from 1 to 500"

pub table Ground | label: Str | description: Str {
  wet            | "Wet"      | "Floods, or stays boggy in winter"
  dry            | "Dry"      | "Drains freely, above the flood line"
  exposed        | "Exposed"  | "Takes the wind and the frost"
}

// A planting season. The plan covers three.
pub table Year | number: Int {
  first        | 1
  second       | 2
  third        | 3
}

// An autumn's count of the dead, and the season that replaces them.
pub table Counting | year: Year {
  before_second    | :second
  before_third     | :third
}

// Returns none for year 1, before which there's nothing to count.
pub table Year.counting_before(self) -> Counting? {
  :first  => none
  :second => :before_second
  :third  => :before_third
}

// The shape that a plant grows into. Sedges and grasses stay too low to shelter a young tree.
pub table Form | label: Str             | gives_shelter: Bool {
  sedge        | "Sedge or grass"       | false
  flax         | "Flax"                 | true
  shrub        | "Shrub"                | true
  tufted       | "Cabbage tree or palm" | true
  tree         | "Broadleaf tree"       | true
  conifer      | "Conifer"              | true
}

pub data Species {
  key id: Int,
  name: Text,
  botanical_name: Text = "",
  form: Form = :shrub,
  grounds: List<Ground> = [],
  // The first year that it can go into open ground. A species that needs shelter has a later one.
  earliest_year: Year = :first,
  needs_guard: Bool = true,
  tray_size: TraySize = 24,
  price: Price = 3.50,
}

pub Species is fields.Fields

pub fn Species.suits(self, ground: Ground) -> Bool { @grounds.has(ground) }

pub fn Species.needs_shelter(self) -> Bool { @earliest_year != :first }

pub fn Species.mark(edit self, ground: Ground, is_suited: Bool) {
  claim every other: Ground {
    @suits(other) == if other == ground { is_suited } else { old @suits(other) }
  }

  @grounds.retain(other => other != ground)
  if is_suited { @grounds.push(ground) }
}
