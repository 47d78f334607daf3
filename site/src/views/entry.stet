// Reads a number as someone would copy it from a price list or a map.
import json { Json }
import ../rules/area { Dead, Exact }

pub data Refused { reason: Text }

// T's own limits decide what's allowed, and word the refusal.
pub fn read_number<T: Json + Owned>(typed: Str) -> T {
  digits = plain_digits(typed) else fail Refused { reason: "must be a number, such as 12 or 1.5" }
  json.decode<T>(digits) catch problem { fail Refused { reason: "{problem.reason}" } }
}

pub type BadCount = too_many | not_a_count

// Reads a count of the dead, which is none if it's left blank.
pub fn read_count(typed: Str, planted: Int) -> Dead? {
  claim if succeeds and result is some(dead) { dead <= planted }

  if typed.is_blank() { return none }

  if has_unit(typed) { fail BadCount.not_a_count }

  dead = read_number<Dead>(typed) catch _ {
    // A number that's too large for an Int is still too many.
    size = read_number<F64>(typed) catch _ { 0.0 }
    fail if size > F64(planted) { BadCount.too_many } else { BadCount.not_a_count }
  }

  if dead > planted { fail BadCount.too_many }
  dead
}

// Reads an exact number of plants, which is none if it's left blank.
pub fn read_exact(typed: Str) -> Exact? {
  if typed.is_blank() { return none }
  refused = Refused { reason: "must be a whole number of plants, 1 or more, or blank" }
  if has_unit(typed) { fail refused }
  read_number<Exact>(typed) catch _ { fail refused }
}

// Losses and shares are percentages elsewhere on the page, so 60% mustn't be taken for 60 plants.
fn has_unit(typed: Str) -> Bool { typed.has('%') or typed.has('$') }

// Takes off a dollar or percent sign, and any commas between thousands. Other commas are refused,
// so that 1,5 is never read as 15.
fn plain_digits(typed: Str) -> Text? {
  trimmed = typed.trim()
  bare = trimmed.strip_prefix("$") else trimmed.strip_suffix("%") else trimmed
  (whole, places) = bare.trim().cut('.')
  groups = whole.split(',').list()
  if groups[1..].any(group => group.size != 3) { return none }
  if groups.size > 1 and (groups[0].to_int() else 0) == 0 { return none }
  ending = if places is some(digits) { ".{digits}" } else { "" }
  number = try "{groups.join("")}{ending}".to_float()
  "{number}"
}
