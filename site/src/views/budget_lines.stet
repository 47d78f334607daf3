// The lines of the funder's budget, as they're worded and figured.
import fields
import ../rules/budget
import ../rules/order { Order }
import ../rules/rates { Rates }
import ../rules/requests { Request }
import ../rules/species { Nzd, Year }
import ../rules/tally { Tally }
import ./words { dollars, percent }

pub type Weight = item | sum | grand_total

pub data Line { label: Text, first: Text, second: Text, third: Text, total: Text, weight: Weight }
pub Line is fields.Fields

// `figures` has one for each year, and then their total.
fn line(label: Str, figures: [Text], weight: Weight) -> Line {
  Line {
    label,
    first: figures[0],
    second: figures[1],
    third: figures[2],
    total: figures[3],
    weight,
  }
}

fn money_line(label: Str, amounts: List<Nzd>, weight: Weight = :item) -> Line {
  line(label, (amounts + [amounts.sum()]).map(dollars), weight)
}

fn number_line(label: Str, numbers: List<Int>, weight: Weight = :item) -> Line {
  line(label, (numbers + [numbers.sum()]).map(it => it.with_commas()), weight)
}

pub fn cost_lines(order: Order, rates: Rates) -> List<Line> {
  years = Year.all.map(year => budget.costs(order, year, rates))
  var lines: List<Line> = [
    money_line("Plants, in whole trays", years.map(it => it.plants)),
    money_line("Guards and stakes", years.map(it => it.guards)),
    money_line("Mulch", years.map(it => it.mulch)),
    money_line("Delivery", years.map(it => it.delivery)),
    money_line("Subtotal", years.map(it => it.subtotal), weight: :sum),
    money_line("Contingency at {rates.contingency_percent}%", years.map(it => it.contingency)),
  ]
  if rates.adds_gst {
    lines.push(money_line("GST at {budget.gst_percent}%", years.map(it => it.gst)))
  }

  label = if rates.adds_gst { "Total, including GST" } else { "Total, excluding GST" }
  lines.push(money_line(label, years.map(it => it.total), weight: :grand_total))
  lines
}

pub fn quantity_lines(order: Order, rates: Rates) -> List<Line> {
  allocations = order.plantings.flat_map(it => it.allocations)
  mulch = Year.all.map(year => budget.mulch(order, year, rates))
  var lines: List<Line> = [
    number_line(
      "Plants for new spots",
      Year.all.map(year => allocations.sum(it => it.new_plants(year))),
    ),
    number_line(
      "Replacements for losses",
      Year.all.map(year => allocations.sum(it => it.replacements(year))),
    ),
    number_line("Spare plants", Year.all.map(year => order.spare(year))),
  ]
  if Year.all.any(year => order.held_over(year) > 0) {
    lines.push(
      number_line("Held over for a later year", Year.all.map(year => order.held_over(year)))
    )
    lines.push(
      number_line("Less those held from last year", Year.all.map(year => -order.in_hand(year)))
    )
  }

  lines + [
    number_line("Plants ordered", Year.all.map(year => order.ordered(year)), weight: :sum),
    number_line("Guards", Year.all.map(year => budget.guards(order, year))),
    line("Mulch", (mulch + [mulch.sum()]).map(it => "{it} m³"), :item),
  ]
}

pub fn work_lines(order: Order, rates: Rates) -> List<Line> {
  years = Year.all.map(year => budget.work(order, year, rates))
  [
    number_line("Hours to plant, guard and mulch", years.map(it => it.planting_hours)),
    number_line("Hours to weed", years.map(it => it.weeding_hours)),
    number_line("Volunteer hours", years.map(it => it.hours), weight: :sum),
    number_line(
      "Planting days, for a crew of {rates.crew_size}",
      years.map(it => it.planting_days),
    ),
    money_line("Value in kind, at {dollars(rates.hour_value)} an hour", years.map(it => it.value)),
  ]
}

pub fn effect_of_counts(cost: Nzd, without_counts: Nzd) -> Text {
  effect = if cost > without_counts {
    "add {dollars(cost - without_counts)}"
  } else if cost < without_counts {
    "save {dollars(without_counts - cost)}"
  } else {
    "change nothing"
  }

  "Without the counts, this plan costs {dollars(without_counts)}. They {effect}."
}

pub fn exact_numbers(met: [Request]) -> Text? {
  if met.is_empty() { return none }
  "It has exactly {words.listed(met.map(it => "{it.asked.with_commas()} {it.species.name}"))}."
}

pub fn survival_line(tally: Tally) -> Text? {
  survival = try tally.survival()
  (alive, planted) = (survival.alive, survival.planted)
  "{tally.area.name} before year {tally.counting.year.number}: {alive.with_commas()} of {planted.with_commas()} counted plants alive ({percent(alive, planted)})."
}
