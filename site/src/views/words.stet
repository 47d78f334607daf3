// How figures are written. They're for a New Zealand funder, whatever the browser's language.
import ../rules/species { Nzd, TraySize }

pub fn dollars(amount: Nzd) -> Text {
  "${(amount.units / 100).with_commas()}.{(amount.units % 100).zero_pad(2)}"
}

// As in "a, b and c".
pub fn listed(items: [Text]) -> Text {
  last = items.size - 1
  if last < 1 { items.join("") } else { "{items[..last].join(", ")} and {items[last]}" }
}

// To the nearest whole number, with halves going up.
pub fn percent(part: Int, whole: Int) -> Text {
  if whole == 0 { "0%" } else { "{(part * 100 + whole / 2) / whole}%" }
}

pub fn hours_and_minutes(total: Int) -> Text {
  match (total / 60, total % 60) {
    (0, minutes) => "{minutes} min"
    (hours, 0) => "{hours.with_commas()} h"
    (hours, minutes) => "{hours.with_commas()} h {minutes} min"
  }
}

pub fn trays_and_loose(plants: Int, tray_size: TraySize) -> Text {
  match (plants / tray_size, plants % tray_size) {
    (0, loose) => "{loose} loose"
    (trays, 0) => trays.with_noun("tray")
    (trays, loose) => "{trays.with_noun("tray")} + {loose}"
  }
}

expect hours_and_minutes(45) == "45 min" and trays_and_loose(48, 24) == "2 trays"
expect dollars(1234567.05) == "$1,234,567.05"
expect trays_and_loose(24, 24) == "1 tray" and trays_and_loose(1200, 1) == "1,200 trays"

expect [percent(1, 8), percent(1, 200), percent(1, 201), percent(2, 3)]
  == ["13%", "1%", "0%", "67%"]
