// One species' schedule in one area: when its spots are planted, and how many are replaced.
import ./area { Dead, Percent }
import ./species { Counting, Species, Year }

// The spots that one species has in one area.
pub data Allocation {
  species: Species,
  spots: Int,
  year: Year,
  loss_percent: Percent,
  // There's one for each Counting, in order.
  counts: [Dead?; 2] = [none, none],
} where spots >= 0

// Returns none if the species is uncounted.
pub fn Allocation.dead(self, counting: Counting) -> Dead? { @counts[Int(counting)] }

// The plants that a year should bring: one for each spot in the allocation's own year, and after
// that, one for each that was counted dead, or else for each of the year before's that's expected
// to be lost.
pub spec fn Allocation.scheduled(self, year: Year) -> Int {
  opaque

  claim result >= 0

  counted = @dead(if year == :second { :before_second } else { :before_third })
  match year.number - @year.number {
    0 => @spots
    1 => replaced(counted, @spots, lost_from(@spots, @loss_percent))
    2 => {
      in_second = replaced(@dead(:before_second), @spots, lost_from(@spots, @loss_percent))
      replaced(counted, @spots, lost_from(in_second, @loss_percent))
    }
    else => 0
  }
}

spec fn replaced(counted: Dead?, spots: Int, expected: Int) -> Int {
  if counted is some(dead) {
    if dead <= spots { dead } else { spots }
  } else {
    expected
  }
}

spec fn lost_from(planted: Int, percent: Int) -> Int { (planted * percent + 99) / 100 }

// A list calls a row's plants new in its own year, and replacements after that.
pub spec fn Allocation.new_of(self, species_id: Int, year: Year) -> Int {
  if @species.id == species_id and @year == year { @scheduled(year) } else { 0 }
}

// The plants that go into spots which haven't been planted before.
pub fn Allocation.new_plants(self, year: Year) -> Int {
  if year == @year { @spots } else { 0 }
}

// The spots that were planted in the years before this one.
pub fn Allocation.planted_before(self, year: Year) -> Int {
  if @year.number < year.number { @spots } else { 0 }
}

// Replacements are expected to die at the same rate as any other plant, and one that gets through
// its first year is taken to be established.
pub fn Allocation.expected_losses(self, counting: Counting) -> Int {
  spec year_before = if counting == :before_second { Year.first } else { Year.second }
  claim result == lost_from(@scheduled(year_before), @loss_percent)
  claim 0 <= result <= @planted_before(counting.year)

  lost_in_first = losses(@new_plants(:first), @loss_percent)
  if counting == :before_second { return lost_in_first }
  losses(@new_plants(:second) + @to_replace(:before_second, lost_in_first), @loss_percent)
}

// A count takes the place of the expected losses. An edit since then may have left fewer planted
// than were counted dead.
fn Allocation.to_replace(self, counting: Counting, expected: Int) -> Int {
  min(@dead(counting) else expected, @planted_before(counting.year))
}

// The plants that take the place of those lost since the year before.
pub fn Allocation.replacements(self, year: Year) -> Int {
  claim 0 <= result <= @spots
  claim if year.number <= @year.number { result == 0 } else { result == @scheduled(year) }

  // Whatever was counted, nothing is replaced that earlier years' lists didn't bring.
  claim result <= Year.all.sum(it => if it.number < year.number { @new_plants(it) } else { 0 })

  counting = year.counting_before() else return 0
  @to_replace(counting, @expected_losses(counting))
}

pub fn Allocation.plants(self, year: Year) -> Int {
  claim 0 <= result <= @spots
  claim if year.number < @year.number { result == 0 }
  claim if year == @year { result == @spots }
  claim result == @scheduled(year)

  @new_plants(year) + @replacements(year)
}

// The plants that the years after this one would bring, if no more counts were made.
pub spec fn Allocation.foreseen(self, year: Year) -> Int {
  claim result >= 0

  uncounted = Allocation { ..self, counts: [none, none] }
  match year {
    :first => uncounted.scheduled(:second) + uncounted.scheduled(:third)
    :second => Allocation { ..self, counts: [@dead(:before_second), none] }.scheduled(:third)
    :third => 0
  }
}

pub fn Allocation.expected_later(self, year: Year) -> Int {
  claim result == @foreseen(year)

  match year {
    :first => {
      in_second = @new_plants(:second) + @expected_losses(:before_second)
      in_second + @new_plants(:third) + losses(in_second, @loss_percent)
    }
    :second => @new_plants(:third) + @expected_losses(:before_third)
    :third => 0
  }
}

// Part of a plant counts as a whole one, so that the order is never short.
fn losses(planted: Int, percent: Percent) -> Int {
  require planted >= 0
  claim 0 <= result <= planted
  claim (result - 1) * 100 < planted * percent <= result * 100

  (planted * percent).ceil_div(100)
}
