// Reads a number as someone would copy it from a price list or a map.
import json { Json }

pub data Refused { reason: Text }

// T's own limits decide what's allowed, and word the refusal.
pub fn read_number<T: Json + Owned>(typed: Str) -> T {
  digits = plain_digits(typed) else fail Refused { reason: "must be a number, such as 12 or 1.5" }
  json.decode<T>(digits) catch problem { fail Refused { reason: "{problem.reason}" } }
}

// Takes off a dollar or percent sign, and any commas between thousands. Other commas are refused,
// so that 1,5 is never read as 15.
fn plain_digits(typed: Str) -> Text? {
  trimmed = typed.trim()
  bare = trimmed.strip_prefix("$") else trimmed.strip_suffix("%") else trimmed
  (whole, places) = bare.trim().cut('.')
  groups = whole.split(',').list()
  if groups[1..].any(group => group.size != 3) { return none }
  if groups.size > 1 and (groups[0].to_int() else 0) == 0 { return none }
  ending = if places is some(digits) { ".{digits}" } else { "" }
  number = try "{groups.join("")}{ending}".to_float()
  "{number}"
}
