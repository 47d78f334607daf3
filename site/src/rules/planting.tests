import ./fixtures { bank, by_year, edge, mahoe, manuka, mix, planted, sedge, three_species }

fn spots_in(area: Area) -> List<Text> {
  planted(area).allocations.map(it => "{it.spots} {it.species.name}")
}

expect spots_in(edge()) == ["67 Sedge", "33 Mānuka"]
expect spots_in(bank()) == ["62 Mānuka", "26 Māhoe"]

test "spots are counted exactly, where floating point would lose one" {
  expect Area { ..edge(), square_metres: 121, spacing: 1.1 }.spots() == 100
  expect Area { ..edge(), square_metres: 3, spacing: 2 }.spots() == 0
}

test "an unsuited species' share goes to the others" {
  area = Area { ..bank(), mix: mix([(sedge, 100), (manuka, 1), (mahoe, 1)]) }
  expect spots_in(area) == ["44 Mānuka", "44 Māhoe"]
}

test "an area can't be planted without a species that's wanted and suits it" {
  expect plant(Area { ..bank(), mix: mix([(sedge, 5), (manuka, 0)]) }, three_species) is none
  expect plant(bank(), []) is none
}

test "a species gets its exact number whatever its parts, and its replacements come on top" {
  var area = Area { ..bank(), mix: mix([(manuka, 70), (mahoe, each(0, 30, 100))]) }
  area.set_exact(mahoe.id, 10)
  expect planted(area).allocations.map(by_year) == [[78, 16, 4], [0, 10, 2]]
}

test "an exact number is enough to plant an area, with no parts at all" {
  var area = Area { ..bank(), mix: mix([(manuka, 0), (mahoe, 0)]) }
  area.set_exact(manuka.id, 88)
  expect spots_in(area) == ["88 Mānuka"]
}

test "an exact number plants nothing that's unsuited, or that isn't in the mix" {
  var area = Area { ..bank(), mix: mix([(sedge, 1), (manuka, 1)]) }
  for species in [sedge, mahoe] { area.set_exact(species.id, 10) }
  expect spots_in(area) == ["88 Mānuka"]
  area.take_out(manuka.id)
  expect plant(area, three_species) is none
}

test "nothing waits in an area that's already sheltered" {
  expect by_year(planted(Area { ..bank(), is_sheltered: true }).allocations[1]) == [26, 6, 2]
}
