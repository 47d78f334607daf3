// One piece of the site, with the mix of species that's wanted on it.
import ./species { Counting, Ground, Species }

pub type SquareMetres = Int
  where 1 <= it <= 10_000_000, "must be a whole number from 1 to 10,000,000"

pub type Metres = Decimal(2)
pub type Spacing = Metres where 0.2 <= it <= 10, "must be from 0.2 to 10 metres"
pub type Percent = Int where 0 <= it <= 100, "must be a whole number from 0 to 100"
pub type Parts = Int where 0 <= it <= 100, "must be a whole number from 0 to 100"
pub type Exact = Int where it >= 1, "must be a whole number, 1 or more"
pub type Dead = Int where it >= 0, "must be a whole number, 0 or more"

pub data Area {
  key id: Int,
  name: Text,
  ground: Ground,
  square_metres: SquareMetres,
  spacing: Spacing,
  // How many of a season's plants are expected to die before the next.
  loss_percent: Percent = 0,
  has_guards: Bool = false,
  has_mulch: Bool = false,
  // Whether there's already cover, such as old scrub, so that no species has to wait.
  is_sheltered: Bool = false,
  // The parts wanted of each species, by its id. They needn't add up to 100. A species stays here
  // when it stops suiting the ground, so that its share comes back if that's changed again.
  mix: Map<Int, Parts> = Map(),
  // The dead that have been counted, by species' id. A count stays, whatever later edits do to the
  // number planted.
  counts: Map<(Int, Counting), Dead>? = none,
  // The spots asked for in place of a share, by species' id.
  exact: Map<Int, Exact>? = none,
}

const square_centimetres_in_a_metre = 10_000

// How many plants fit, when each has a square whose side is the spacing.
pub fn Area.spots(self) -> Int {
  spec each = @spacing.units * @spacing.units
  claim result >= 0 and result * each <= @square_metres * 10_000 < (result + 1) * each

  centimetres = @spacing.units
  @square_metres * square_centimetres_in_a_metre / (centimetres * centimetres)
}

pub fn Area.parts_of(self, species: Species) -> Parts {
  // The claims about shares go by this, so it has to be just what was entered.
  claim if @mix.has(species.id) { @mix.get(species.id) == result } else { result == 0 }

  @mix.get(species.id) else 0
}

// A file may have a number for a species that isn't in the mix. That has no row to show its plants,
// so it's ignored.
pub fn Area.exact_of(self, species_id: Int) -> Exact? {
  // The claims about exact numbers go by this, so it has to be just what was entered.
  claim if @mix.has(species_id) and @exact is some(numbers) {
    numbers.get(species_id) == result
  } else {
    result is none
  }

  if not @mix.has(species_id) { return none }
  (try @exact).get(species_id)
}

pub fn Area.set_exact(edit self, species_id: Int, exact: Exact?) {
  claim identical(self, Area { ..old self, exact: @exact })
  claim if @mix.has(species_id) { @exact_of(species_id) == exact }
  claim every id: Int { id == species_id or @exact_of(id) == old @exact_of(id) }

  set_or_clear(edit @exact, species_id, exact)
}

// An exact number outlasts every edit to the mix but these three. A species that's put in starts
// with none, though a file may have had one for it.
pub fn Area.put_in(edit self, species_id: Int, parts: Parts) {
  @mix[species_id] = parts
  @set_exact(species_id, none)
}

pub fn Area.take_out(edit self, species_id: Int) {
  @mix.retain((id, _) => id != species_id)
  @set_exact(species_id, none)
}

pub fn Area.replace_mix(edit self, take mix: Map<Int, Parts>) {
  @mix = mix
  @exact = none
}

// Returns none if the species is uncounted.
pub fn Area.dead(self, species_id: Int, counting: Counting) -> Dead? {
  // The claims about replacements go by this, so it has to be just what was entered.
  claim if @counts is some(counts) {
    counts.get((species_id, counting)) == result
  } else {
    result is none
  }

  (try @counts).get((species_id, counting))
}

pub fn Area.set_dead(edit self, species_id: Int, counting: Counting, dead: Dead?) {
  claim identical(self, Area { ..old self, counts: @counts })
  claim @dead(species_id, counting) == dead
  claim every id: Int {
    every other: Counting {
      (id == species_id and other == counting) or @dead(id, other) == old @dead(id, other)
    }
  }

  set_or_clear(edit @counts, (species_id, counting), dead)
}

pub fn Area.counted_ids(self) -> List<Int> {
  counts = @counts else return []
  counts.keys().map(it => it.0)
}

pub fn Area.without_counts(self) -> Area { Area { ..self, counts: none } }

// Forgets a species that's been deleted, whose id another may be given.
pub fn Area.forget(edit self, species_id: Int) {
  claim every id: Int {
    every counting: Counting {
      if id == species_id {
        @dead(id, counting) is none
      } else {
        @dead(id, counting) == old @dead(id, counting)
      }
    }
  }

  @take_out(species_id)
  for counting in Counting.all { @set_dead(species_id, counting, none) }
}

// A map that's left empty becomes none, so that it's left out of the saved plan, and clearing the
// last entry gives just the area that never had one.
fn set_or_clear<K: Key + Copy + Owned, V: Copy + Owned>(edit map: Map<K, V>?, key: K, value: V?) {
  var entries = map.take() else Map<K, V>()
  if value is some(given) { entries[key] = given } else { _ = entries.swap_remove(key) }

  if not entries.is_empty() { map = entries }
}
