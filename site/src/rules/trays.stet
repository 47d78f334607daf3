// Rounds one species' needs up to whole nursery trays, and accounts for what's left over.
import ./species { Nzd, Species, TraySize, Year }

// The plants of one species that a year puts in, and those that it expects the later years to.
pub data Need { now: Int, later: Int } where now >= 0 and later >= 0

// One species' trays in one year, and what becomes of their plants.
pub type Batch {
  pub readonly tray_size: TraySize,
  pub readonly trays: Int,
  pub readonly ordered: Int,
  // The plants that were held over from the year before.
  pub readonly in_hand: Int,
  // The plants that go into the ground this year.
  pub readonly assigned: Int,
  // The plants that later years are expected to need, going by the counts made before this one.
  pub readonly expected_later: Int,
  // The plants that are kept for those years.
  pub readonly held_over: Int,
  pub readonly spare: Int,
}
  claim @trays >= 0 and @in_hand >= 0 and @assigned >= 0 and @held_over >= 0 and @spare >= 0
  claim @ordered == @trays * @tray_size
  claim @in_hand + @ordered == @assigned + @held_over + @spare
  // One tray fewer wouldn't have been enough.
  claim @trays == 0 or @in_hand + (@trays - 1) * @tray_size < @assigned

fn Batch.new(tray_size: TraySize, in_hand: Int, need: Need, holds_leftovers: Bool) -> Batch {
  require in_hand >= 0

  trays = max(0, need.now - in_hand).ceil_div(tray_size)
  ordered = trays * tray_size
  left_over = in_hand + ordered - need.now
  held_over = if holds_leftovers { min(left_over, need.later) } else { 0 }
  Batch {
    tray_size,
    trays,
    ordered,
    in_hand,
    assigned: need.now,
    expected_later: need.later,
    held_over,
    spare: left_over - held_over,
  }
}

// One species' trays over the three years.
pub type Purchase { pub readonly species: Species, first: Batch, second: Batch, third: Batch }
  // What's held over is in hand the next year, and nothing is still held at the end.
  claim @first.in_hand == 0 and @third.held_over == 0
  claim @second.in_hand == @first.held_over and @third.in_hand == @second.held_over
  claim every batch in [@first, @second, @third] { batch.tray_size == @species.tray_size }

pub fn Purchase.batch(self, year: Year) -> Batch {
  match year {
    :first => @first
    :second => @second
    :third => @third
  }
}

// Nothing is held unless that was chosen. If it was, just the leftovers that later years are
// expected to need are.
pub spec fn Purchase.holds_as_chosen(self, holds_leftovers: Bool) -> Bool {
  if not holds_leftovers {
    return every year: Year { @batch(year).in_hand == 0 and @batch(year).held_over == 0 }
  }

  holds_for(@first, @first.expected_later) and holds_for(@second, @second.expected_later)
}

spec fn holds_for(batch: Batch, needed_later: Int) -> Bool {
  batch.held_over == needed_later or (batch.held_over < needed_later and batch.spare == 0)
}

pub fn Purchase.cost(self, year: Year) -> Nzd { @species.price * @batch(year).ordered }

// Buys for the plants that are needed in each of the three years.
pub fn buy(species: Species, needs: (Need, Need, Need), holds_leftovers: Bool) -> Purchase {
  require needs.2.later == 0
  claim result.species == species
  claim every (batch, need) in [
    (result.first, needs.0),
    (result.second, needs.1),
    (result.third, needs.2),
  ] {
    batch.assigned == need.now and batch.expected_later == need.later
  }

  claim result.holds_as_chosen(holds_leftovers)

  first = Batch(species.tray_size, 0, needs.0, holds_leftovers)
  second = Batch(species.tray_size, first.held_over, needs.1, holds_leftovers)
  third = Batch(species.tray_size, second.held_over, needs.2, holds_leftovers)
  Purchase { species, first, second, third }
}
