// The lines of the nursery's order, for the page and for a spreadsheet.
import csv
import ../rules/order { Order }
import ../rules/species { Year }
import ../rules/trays { Batch, Purchase }

spec fn is_blank(batch: Batch) -> Bool {
  (batch.trays, batch.ordered, batch.in_hand, batch.assigned, batch.held_over, batch.spare)
    == (0, 0, 0, 0, 0, 0)
}

// The species that are bought in a year, or that are in hand from the year before.
pub fn purchases_in(order: Order, year: Year) -> List<Purchase> {
  // A species is left off only if every figure in its row would be zero.
  claim result == order.purchases.filter(it => not is_blank(it.batch(year)))

  // So the rows come to the year's totals.
  claim result.sum(it => it.batch(year).trays) == order.trays(year)
  claim result.sum(it => it.batch(year).ordered) == order.ordered(year)
  claim result.sum(it => it.batch(year).in_hand) == order.in_hand(year)
  claim result.sum(it => it.batch(year).assigned) == order.assigned(year)
  claim result.sum(it => it.batch(year).held_over) == order.held_over(year)
  claim result.sum(it => it.batch(year).spare) == order.spare(year)
  claim result.sum(it => it.cost(year)) == order.purchases.sum(it => it.cost(year))

  order.purchases.filter(it => it.batch(year).ordered + it.batch(year).in_hand > 0)
}

// One year's order goes to the nursery, which has no use for a row with no trays.
pub fn bought_in(order: Order, year: Year) -> List<Purchase> {
  claim result == order.purchases.filter(it => it.batch(year).trays != 0)

  // So the nursery is asked for all that the budget pays for.
  claim result.sum(it => it.batch(year).trays) == order.trays(year)
  claim result.sum(it => it.batch(year).ordered) == order.ordered(year)
  claim result.sum(it => it.cost(year)) == order.purchases.sum(it => it.cost(year))

  order.purchases.filter(it => it.batch(year).trays > 0)
}

// It has all the years if `chosen` is none, and ends with a row for each note.
pub fn spreadsheet(order: Order, chosen: Year?, notes: [Text]) -> Text {
  var sheet = csv.Writer.for_people(',')
  sheet.write_row([
    "Year", "Species", "Botanical name", "Trays", "Plants in a tray", "Ordered", "From last year",
    "Assigned", "Held over", "Spare", "Price each (NZD excl. GST)", "Cost (NZD excl. GST)",
  ])
  for year in Year.all {
    if chosen is not none and chosen != year { continue }
    purchases = if chosen is none { purchases_in(order, year) } else { bought_in(order, year) }
    for purchase in purchases {
      (species, batch) = (purchase.species, purchase.batch(year))
      sheet.write_row([
        "{year.number}", species.name, species.botanical_name, "{batch.trays}", "{batch.tray_size}",
        "{batch.ordered}", "{batch.in_hand}", "{batch.assigned}", "{batch.held_over}",
        "{batch.spare}", "{species.price}", "{purchase.cost(year)}",
      ])
    }
  }

  for note in notes { sheet.write_row([note]) }

  // Excel garbles macrons unless the file begins with a byte-order mark.
  "\u{feff}{sheet.take_text()}"
}
