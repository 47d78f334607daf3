import ./fixtures { bank, edge, mahoe, manuka, mix, sedge, three_species }

fn planted(area: Area) -> Planting {
  plant(area, three_species) else panic("the area has a species that suits it")
}

fn counts(area: Area) -> List<Text> {
  planted(area).allocations.map(it => "{it.spots} {it.species.name}")
}

fn by_year(allocation: Allocation) -> List<Int> { Year.all.map(year => allocation.plants(year)) }

expect counts(edge()) == ["67 Sedge", "33 Mānuka"]
expect counts(bank()) == ["62 Mānuka", "26 Māhoe"]

test "spots are counted exactly, where floating point would lose one" {
  expect Area { ..edge(), square_metres: 121, spacing: 1.1 }.spots() == 100
  expect Area { ..edge(), square_metres: 3, spacing: 2 }.spots() == 0
}

test "an unsuited species' share goes to the others" {
  area = Area { ..bank(), mix: mix([(sedge, 100), (manuka, 1), (mahoe, 1)]) }
  expect counts(area) == ["44 Mānuka", "44 Māhoe"]
}

test "an area can't be planted without a species that's wanted and suits it" {
  expect plant(Area { ..bank(), mix: mix([(sedge, 5), (manuka, 0)]) }, three_species) is none
  expect plant(bank(), []) is none
}

test "a species gets its exact number whatever its parts, and its replacements come on top" {
  var area = Area { ..bank(), mix: mix([(manuka, 70), (mahoe, each(0, 30, 100))]) }
  area.set_exact(mahoe.id, 10)
  expect planted(area).allocations.map(by_year) == [[78, 16, 4], [0, 10, 2]]
}

test "an exact number is enough to plant an area, with no parts at all" {
  var area = Area { ..bank(), mix: mix([(manuka, 0), (mahoe, 0)]) }
  area.set_exact(manuka.id, 88)
  expect counts(area) == ["88 Mānuka"]
}

test "an exact number plants nothing that's unsuited, or that isn't in the mix" {
  var area = Area { ..bank(), mix: mix([(sedge, 1), (manuka, 1)]) }
  for species in [sedge, mahoe] { area.set_exact(species.id, 10) }
  expect counts(area) == ["88 Mānuka"]
  area.take_out(manuka.id)
  expect plant(area, three_species) is none
}

test "losses are replaced a year later, and so are the replacements' losses" {
  expect planted(bank()).allocations.map(by_year) == [[62, 13, 3], [0, 26, 6]]
}

// Gives the bank's 62 mānuka and 26 māhoe the same two counts.
fn counted(before_second: Dead?, before_third: Dead?) -> List<List<Int>> {
  var area = bank()
  for species in [manuka, mahoe] {
    area.set_dead(species.id, :before_second, before_second)
    area.set_dead(species.id, :before_third, before_third)
  }

  planted(area).allocations.map(by_year)
}

test "a count takes the place of the expected losses, and year 3 expects to lose some of those" {
  expect counted(41, none) == [[62, 41, 9], [0, 26, 6]]
  expect counted(0, none) == [[62, 0, 0], [0, 26, 6]]
}

test "the second count may include older plants" {
  expect counted(none, 20) == [[62, 13, 20], [0, 26, 20]]
  expect counted(0, 0) == [[62, 0, 0], [0, 26, 0]]
}

test "no more are replaced than were planted" {
  expect counted(Int.max_value(), none) == [[62, 62, 13], [0, 26, 6]]
  expect counted(63, 63) == [[62, 62, 62], [0, 26, 26]]
}

test "nothing waits in an area that's already sheltered" {
  expect by_year(planted(Area { ..bank(), is_sheltered: true }).allocations[1]) == [26, 6, 2]
}

test "a species planted in the third year has no replacements within the plan" {
  expect by_year(Allocation { species: mahoe, spots: 9, year: :third, loss_percent: 50 })
    == [0, 0, 9]
}

test "shelter is short when fewer plants give it than wait for it" {
  expect not planted(Area { ..bank(), mix: mix([(manuka, 1), (mahoe, 1)]) }).is_short_of_shelter()
  expect planted(Area { ..bank(), mix: mix([(manuka, 4), (mahoe, 5)]) }).is_short_of_shelter()
  expect planted(edge()).nurse_plants() == 33
}
