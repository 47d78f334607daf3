// Prices an order, year by year.
import ./order { Order, idle_year_orders_nothing }
import ./rates { Rates }
import ./species { Nzd, Year }
import ./supplies { guarded, minutes_of_work, mulched }

pub const gst_percent = 15

// Mulch is sold by the tenth of a cubic metre.
const litres_in_a_scoop = 100

pub type CubicMetres = Decimal(1)

// The money that one year takes.
pub data Costs {
  plants: Nzd,
  guards: Nzd,
  mulch: Nzd,
  delivery: Nzd,
  subtotal: Nzd,
  contingency: Nzd,
  gst: Nzd,
  total: Nzd,
}

// The volunteers' time that one year takes. Its value is a gift, and is no part of the cost.
pub data Work {
  planting_hours: Int,
  weeding_hours: Int,
  hours: Int,
  planting_days: Int,
  value: Nzd,
}

// Whether `count` lots of `each` are enough for `needed`, and one fewer wouldn't be.
spec fn just_covers(count: Int, each: Int, needed: Int) -> Bool {
  (count - 1) * each < needed <= count * each
}

// Whether `amount` is `cents / divisor` to the nearest cent, with half a cent going up.
spec fn is_nearest_cent(amount: Nzd, cents: Int, divisor: Int) -> Bool {
  -divisor < 2 * (amount.units * divisor - cents) <= divisor
}

pub fn guards(order: Order, year: Year) -> Int {
  claim result == order.plantings.sum(it => guarded(it, year))
  claim result >= 0 and if order.is_idle(year) { result == 0 }

  order.plantings.sum(it => supplies.guards(it, year))
}

pub fn mulch(order: Order, year: Year, rates: Rates) -> CubicMetres {
  spec needed = order.plantings.sum(it => mulched(it, year) * rates.mulch_litres)
  claim just_covers(result.units, 100, needed)
  claim result >= 0 and if order.is_idle(year) { result == 0 }

  litres = order.plantings.sum(it => supplies.mulch_litres(it, year, rates))
  CubicMetres.units(litres.ceil_div(litres_in_a_scoop))
}

pub fn costs(order: Order, year: Year, rates: Rates) -> Costs {
  // The nursery charges for whole trays, so the spares are paid for too.
  claim result.plants == order.purchases.sum(it => it.species.price * it.batch(year).ordered)
  claim result.guards == rates.guard_price * guards(order, year)
  spec scoops = mulch(order, year, rates).units
  claim is_nearest_cent(result.mulch, rates.mulch_price_per_cubic_metre.units * scoops, 10)
  spec has_order = order.purchases.any(it => it.batch(year).ordered > 0)
  claim if has_order { result.delivery == rates.delivery_price } else { result.delivery == 0 }
  claim result.subtotal == result.plants + result.guards + result.mulch + result.delivery
  claim is_nearest_cent(result.contingency, result.subtotal.units * rates.contingency_percent, 100)
  spec taxed = result.subtotal.units + result.contingency.units
  claim if rates.adds_gst { is_nearest_cent(result.gst, taxed * 15, 100) } else { result.gst == 0 }
  claim result.total == result.subtotal + result.contingency + result.gst

  // The charity is never left short of its bills, and the funder never pays for an idle year.
  claim 0 <= result.plants <= result.subtotal <= result.total
  claim if order.is_idle(year) { result.total == 0 }

  proof idle_year_orders_nothing(order, year)
  plants = order.purchases.sum(it => it.cost(year))
  guard_cost = rates.guard_price * guards(order, year)
  mulch_cost =
    (rates.mulch_price_per_cubic_metre * mulch(order, year, rates).units).div(10, :half_up)
  delivery: Nzd = if order.trays(year) > 0 { rates.delivery_price } else { 0 }
  subtotal = plants + guard_cost + mulch_cost + delivery
  contingency = percent_of(subtotal, rates.contingency_percent)
  gst = percent_of(subtotal + contingency, if rates.adds_gst { gst_percent } else { 0 })
  total = subtotal + contingency + gst
  Costs {
    plants,
    guards: guard_cost,
    mulch: mulch_cost,
    delivery,
    subtotal,
    contingency,
    gst,
    total,
  }
}

pub fn three_year_cost(order: Order, rates: Rates) -> Nzd {
  claim result
    == costs(order, :first, rates).total
      + costs(order, :second, rates).total
      + costs(order, :third, rates).total

  Year.all.sum(year => costs(order, year, rates).total)
}

fn percent_of(amount: Nzd, percent: Int) -> Nzd {
  claim if amount >= 0 and percent >= 0 {
    result >= 0 and is_nearest_cent(result, amount.units * percent, 100)
  }

  (amount * percent).div(100, :half_up)
}

pub fn work(order: Order, year: Year, rates: Rates) -> Work {
  spec planting = order.plantings.sum(it => minutes_of_work(it, year, rates))
  spec weeding = order.plantings.sum(it => it.planted_by(year) * rates.weeding_minutes)
  claim just_covers(result.planting_hours, 60, planting)
  claim just_covers(result.weeding_hours, 60, weeding)
  claim result.hours == result.planting_hours + result.weeding_hours
  claim just_covers(result.planting_days, rates.crew_size * rates.day_hours, result.planting_hours)
  claim result.value == rates.hour_value * result.hours

  planting_hours =
    order.plantings.sum(it => supplies.planting_minutes(it, year, rates)).ceil_div(60)
  weeding_hours = order.plantings.sum(it => supplies.weeding_minutes(it, year, rates)).ceil_div(60)
  hours = planting_hours + weeding_hours
  planting_days = planting_hours.ceil_div(rates.crew_size * rates.day_hours)
  Work { planting_hours, weeding_hours, hours, planting_days, value: rates.hour_value * hours }
}
