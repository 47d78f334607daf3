import ./area { Dead }
import ./fixtures { bank, edge, mix, sedge, three_species }

// Gives a species' (trays, assigned, held over, spare) for each year.
fn batches(order: Order, name: Str) -> List<(Int, Int, Int, Int)> {
  purchase =
    order.purchases.first_where(it => it.species.name == name) else panic("it's in the order")
  Year.all
    .map(year => purchase.batch(year))
    .map(it => (it.trays, it.assigned, it.held_over, it.spare))
}

test "areas share their trays" {
  // Bought apart, 33 and 62 mānuka would take two trays and three.
  order = Order([edge(), bank()], three_species, false)
  expect batches(order, "Mānuka") == [(4, 95, 0, 1), (1, 17, 0, 7), (1, 4, 0, 20)]
  expect batches(order, "Māhoe") == [(0, 0, 0, 0), (3, 26, 0, 10), (1, 6, 0, 6)]
}

test "leftovers are held only as far as later years need them" {
  order = Order([edge(), bank()], three_species, true)
  expect batches(order, "Sedge") == [(2, 67, 8, 5), (0, 7, 1, 0), (0, 1, 0, 0)]
  expect batches(order, "Mānuka") == [(4, 95, 1, 0), (1, 17, 4, 4), (0, 4, 0, 0)]
}

// The edge's 67 sedges come in two trays of 40. It expects to lose 7, and then 1.
fn held_sedges(before_second: Dead?, before_third: Dead?) -> List<(Int, Int, Int, Int)> {
  var area = edge()
  area.set_dead(sedge.id, :before_second, before_second)
  area.set_dead(sedge.id, :before_third, before_third)
  batches(Order([area], three_species, true), "Sedge")
}

test "spares that were given away don't come back for a high count" {
  expect held_sedges(12, none) == [(2, 67, 8, 5), (1, 12, 2, 34), (0, 2, 0, 0)]
  expect held_sedges(none, 2) == [(2, 67, 8, 5), (0, 7, 1, 0), (1, 2, 0, 39)]
}

test "held plants that aren't needed are spare in the year when that's known" {
  expect held_sedges(0, none) == [(2, 67, 8, 5), (0, 0, 0, 8), (0, 0, 0, 0)]
  expect held_sedges(none, 0) == [(2, 67, 8, 5), (0, 7, 1, 0), (0, 0, 0, 1)]
}

test "leftover sedges stay spare, though a dry area's mix asks for them" {
  var dry = bank()
  dry.mix[sedge.id] = 100
  order = Order([edge(), dry], three_species, false)
  expect batches(order, "Sedge")[0] == (2, 67, 0, 13)
}

test "an area that can't be planted is listed, and nothing is bought for it" {
  stuck = Area { ..bank(), mix: mix([(sedge, 1)]) }
  order = Order([stuck], three_species, false)
  expect order.unplanted == [stuck] and order.spots() == 0
  expect Year.all.all(year => order.trays(year) == 0)
}
