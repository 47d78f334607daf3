import ./fixtures { bank, by_year, mahoe, manuka, planted }

test "losses are replaced a year later, and so are the replacements' losses" {
  expect planted(bank()).allocations.map(by_year) == [[62, 13, 3], [0, 26, 6]]
}

// Gives the bank's 62 mānuka and 26 māhoe the same two counts.
fn counted(before_second: Dead?, before_third: Dead?) -> List<List<Int>> {
  var area = bank()
  for species in [manuka, mahoe] {
    area.set_dead(species.id, :before_second, before_second)
    area.set_dead(species.id, :before_third, before_third)
  }

  planted(area).allocations.map(by_year)
}

test "a count takes the place of the expected losses, and year 3 expects to lose some of those" {
  expect counted(41, none) == [[62, 41, 9], [0, 26, 6]]
  expect counted(0, none) == [[62, 0, 0], [0, 26, 6]]
}

test "the second count may include older plants" {
  expect counted(none, 20) == [[62, 13, 20], [0, 26, 20]]
  expect counted(0, 0) == [[62, 0, 0], [0, 26, 0]]
}

test "no more are replaced than were planted" {
  expect counted(Int.max_value(), none) == [[62, 62, 13], [0, 26, 6]]
  expect counted(63, 63) == [[62, 62, 62], [0, 26, 26]]
}

test "a species planted in the third year has no replacements within the plan" {
  expect by_year(Allocation { species: mahoe, spots: 9, year: :third, loss_percent: 50 })
    == [0, 0, 9]
}
