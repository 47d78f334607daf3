import ./fixtures { bank, edge, gap_year_plan, three_species }

fn small_order() -> Order { Order([edge(), bank()], three_species, false) }

test "the first year is priced line by line" {
  // There are 80 sedges at $2 and 96 mānuka at $3. The bank's 62 mānuka get guards and 620 L of
  // mulch.
  expect costs(small_order(), :first, Rates {}) == Costs {
    plants: 448.00,
    guards: 99.20,
    mulch: 38.50,
    delivery: 120.00,
    subtotal: 705.70,
    contingency: 35.29,
    gst: 111.15,
    total: 852.14,
  }
}

test "replacements get new mulch, but reuse their guards" {
  expect Year.all.map(year => guards(small_order(), year)) == [62, 26, 0]
  expect Year.all.map(year => "{mulch(small_order(), year, Rates {})}") == ["0.7", "0.4", "0.1"]
}

test "a species that isn't browsed gets no guard, even in a guarded area" {
  var guarded = edge()
  guarded.has_guards = true
  expect guards(Order([guarded], three_species, false), :first) == 33
}

test "GST can be left off" {
  expect costs(small_order(), :first, Rates { adds_gst: false }).total == 740.99
}

test "a year with no trays has no delivery" {
  expect costs(Order([edge()], three_species, true), :second, Rates {}).total == 0
}

test "hours cover planting, guarding, mulching and weeding" {
  // Planting takes 100 × 6 + 62 × 10 minutes, and weeding takes 162 × 3.
  expect work(small_order(), :first, Rates { crew_size: 5 })
    == Work { planting_hours: 21, weeding_hours: 9, hours: 30, planting_days: 2, value: 840.00 }
  expect work(small_order(), :third, Rates {}).weeding_hours == 10
}

test "spots that wait for year 3 aren't weeded until then" {
  hour_each = Rates { weeding_minutes: 60 }
  order = gap_year_plan().order()
  expect Year.all.map(year => work(order, year, hour_each).weeding_hours) == [4, 4, 9]
}
