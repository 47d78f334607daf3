// Reads the three sheets and the CSV back off the page, as someone with the printouts would.
// Money is in cents.
import test_tabs { BrowserTab, css }
import ./page_helpers { closing_notes, download_csv, rows }

pub data OrderRow {
  species: Text,
  trays: Int,
  tray_size: Int,
  ordered: Int,
  in_hand: Int,
  assigned: Int,
  held_over: Int,
  spare: Int,
  price: Int,
  cost: Int,
}

pub data DocketRow { species: Text, plants: Int, trays: Int, loose: Int, kind: Text }
pub data OpenSpots { species: Text, spots: Int, until_year: Int }

// One area's drop-off list.
pub data Docket {
  area: Text,
  caption: Text,
  plants: Int,
  guards: Int,
  litres: Int,
  minutes: Int,
  rows: List<DocketRow>,
  left_open: List<OpenSpots>,
  // Its warnings, and then the lines that `left_open` was read from.
  notices: List<Text>,
}

pub data YearSheets {
  order: List<OrderRow>,
  // The trays, plants, spares and cost in the order's heading.
  order_totals: List<Int>,
  csv: List<OrderRow>,
  // The CSV of this year alone.
  own_csv: List<OrderRow>,
  dockets: List<Docket> = [],
  // What's left on the trailer, as a heading and then a line for each species.
  spare: List<Text> = [],
  held: List<Text> = [],
}

pub data Sheets {
  years: List<YearSheets>,
  // The rows that follow the order, in the CSV for all years and then in each year's own.
  csv_notes: List<List<Text>>,
  // The alerts on each sheet, apart from those on an area's own list.
  alerts: List<List<Text>>,
  costs: BudgetTable,
  quantities: BudgetTable,
  work: BudgetTable,
  survival: List<Text>,
  assumptions: List<Text>,
  headline: Headline,
}

// The figures at the top of every sheet.
pub data Headline {
  spots: Int,
  square_metres: Int,
  cost: Int,
  plants: Int,
  trays: Int,
  hours: Int,
  days: Int,
}

// Each line has a figure for each year, and then their total.
pub data BudgetTable { lines: Map<Text, List<Int>> }

// The three years' figures.
pub fn BudgetTable.years(self, label: Str) -> List<Int> {
  line = @lines.get(label) else panic("the budget has that line")
  line[..3]
}

pub fn read_sheets(tab: BrowserTab) -> Sheets {
  tab.click("Nursery order")
  var alerts: List<List<Text>> = [read_alerts(tab)]
  lines = download_csv(tab)
  var years = List<YearSheets>(), csv_notes: List<List<Text>> = [closing_notes(lines)]
  for year in 1..=3 {
    tab.click("Year {year}")
    own_lines = download_csv(tab)
    csv_notes.push(closing_notes(own_lines))
    tab.click("All years")
    years.push(YearSheets {
      order: table_in(tab, "order-{year}").map(order_row),
      order_totals: figures(tab.texts(css("#order-{year} header p"))[0]),
      csv: lines.filter(it => it[0] == "{year}").map(it => csv_row(by_heading(lines[0], it))),
      own_csv: own_lines[1..]
        .filter(it => it[0] is "1" | "2" | "3")
        .map(it => csv_row(by_heading(own_lines[0], it))),
    })
  }

  tab.click("Drop-off lists")
  alerts.push(read_alerts(tab))
  for at, edit year in years {
    tab.click("Year {at + 1}")
    for place in 1..tab.count(css(".docket")) {
      id = tab.attribute(css(".docket:nth-child({place})"), "id") else panic("each area's has one")
      year.dockets.push(read_docket(tab, id))
    }

    year.spare = tab.texts(css("#spare :is(h4, li)"))
    year.held = tab.texts(css("#held :is(h4, li)"))
  }

  tab.click("Budget")
  alerts.push(read_alerts(tab))
  Sheets {
    years,
    csv_notes,
    alerts,
    costs: read_budget_table(tab, "costs"),
    quantities: read_budget_table(tab, "quantities"),
    work: read_budget_table(tab, "work"),
    survival: tab.texts(css(".counts li")),
    assumptions: tab.texts(css(".assumptions li")),
    headline: read_headline(tab),
  }
}

fn read_alerts(tab: BrowserTab) -> List<Text> { tab.texts(css(".alert:not(.docket > *)")) }

fn read_headline(tab: BrowserTab) -> Headline {
  shown = tab.texts(css(".about .muted, .figures dd")).flat_map(it => figures(it))
  [spots, square_metres, cost, plants, trays, hours, days] =
    shown else panic("it has seven figures")
  Headline { spots, square_metres, cost, plants, trays, hours, days }
}

fn read_budget_table(tab: BrowserTab, id: Str) -> BudgetTable {
  var lines = Map<Text, List<Int>>()
  for row in rows(tab, id) {
    (label, some(cells)) = row.cut_text(" | ") else panic("a line has figures")
    lines[label] = figures(cells)
  }

  BudgetTable { lines }
}

// The numbers in a text, without their commas and points.
fn figures(text: Str) -> List<Int> {
  text
    .replace("$", "")
    .replace(",", "")
    .replace(".", "")
    .split(' ')
    .list()
    .filter_map(it => it.to_int())
}

expect figures("2 trays · -9 spare · $1,204.50") == [2, -9, 120450]

// The number before a word, as in "3 h", or 0 if the word isn't there.
fn figure_before(text: Str, word: Str) -> Int {
  (before, some(_)) = text.cut_text(" {word}") else return 0
  figures(before).last() else panic("a number comes first")
}

fn by_heading(headings: [Text], cells: [Text]) -> Map<Text, Text> {
  var row = Map<Text, Text>()
  for at, heading in headings { row[heading] = cells[at] }
  row
}

fn table_in(tab: BrowserTab, id: Str) -> List<Map<Text, Text>> {
  headings = tab.texts(css("#{id} thead th"))
  cells = tab.texts(css("#{id} tbody tr > :not([colspan])"))
  if cells.is_empty() { return [] }
  cells.chunks(headings.size).map(row => by_heading(headings, row))
}

fn cell(row: Map<Text, Text>, heading: Str) -> Text {
  row.get(heading) else panic("the table has that column")
}

fn figure(row: Map<Text, Text>, heading: Str) -> Int { figures(cell(row, heading))[0] }

fn order_row(row: Map<Text, Text>) -> OrderRow {
  // The columns for held plants are left off unless the plan holds its leftovers.
  shows_held = row.has("Held over")
  OrderRow {
    species: cell(row, "Species"),
    trays: figure(row, "Trays"),
    tray_size: figures(cell(row, "Trays"))[1],
    ordered: figure(row, "Ordered"),
    in_hand: if shows_held { figure(row, "From last year") } else { 0 },
    assigned: figure(row, "Assigned"),
    held_over: if shows_held { figure(row, "Held over") } else { 0 },
    spare: figure(row, "Spare"),
    price: figure(row, "Each"),
    cost: figure(row, "Cost"),
  }
}

fn csv_row(row: Map<Text, Text>) -> OrderRow {
  OrderRow {
    species: "{cell(row, "Species")} {cell(row, "Botanical name")}".trim(),
    trays: figure(row, "Trays"),
    tray_size: figure(row, "Plants in a tray"),
    ordered: figure(row, "Ordered"),
    in_hand: figure(row, "From last year"),
    assigned: figure(row, "Assigned"),
    held_over: figure(row, "Held over"),
    spare: figure(row, "Spare"),
    price: figure(row, "Price each (NZD excl. GST)"),
    cost: figure(row, "Cost (NZD excl. GST)"),
  }
}

fn read_docket(tab: BrowserTab, id: Str) -> Docket {
  load = by_heading(tab.texts(css("#{id} dt")), tab.texts(css("#{id} dd")))
  Docket {
    area: tab.texts(css("#{id} h3"))[0],
    caption: tab.texts(css("#{id} hgroup p"))[0],
    plants: figure(load, "Plants"),
    guards: figure(load, "Guards"),
    litres: figure(load, "Mulch"),
    minutes: figure_before(cell(load, "Work"), "h") * 60 + figure_before(cell(load, "Work"), "min"),
    rows: table_in(tab, id).map(docket_row),
    left_open: tab.texts(css("#{id} .waiting")).map(it => open_spots(it)),
    notices: tab.texts(css("#{id} :is(.alert, .waiting)")),
  }
}

fn docket_row(row: Map<Text, Text>) -> DocketRow {
  // This is "5 loose", "2 trays" or "2 trays + 5".
  unload = cell(row, "Unload")
  trays = figure_before(unload, "tray")
  DocketRow {
    species: cell(row, "Species"),
    plants: figure(row, "Plants"),
    trays,
    loose: figures(unload).sum() - trays,
    kind: cell(row, "Kind"),
  }
}

fn open_spots(notice: Str) -> OpenSpots {
  (_, some(rest)) = notice.cut_text(" open for ") else panic("it names a species")
  OpenSpots { species: rest.cut(',').0, spots: figures(notice)[0], until_year: figures(notice)[1] }
}
