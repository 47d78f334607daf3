// How figures are written. They're for a New Zealand funder, whatever the browser's language.
import ../rules/species { Nzd }

pub fn dollars(amount: Nzd) -> Text {
  "${(amount.units / 100).with_commas()}.{(amount.units % 100).zero_pad(2)}"
}

pub fn count(number: Int, one: Str, many: Str) -> Text {
  "{number.with_commas()} {if number == 1 { one } else { many }}"
}

// To the nearest whole number.
pub fn percent(part: Int, whole: Int) -> Text {
  if whole == 0 { "0%" } else { "{(part * 100 + whole / 2) / whole}%" }
}

expect dollars(1234567.05) == "$1,234,567.05"
expect count(1, "tray", "trays") == "1 tray" and count(1200, "tray", "trays") == "1,200 trays"
