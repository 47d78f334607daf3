// Reads a number as someone would copy it from a price list or a map.
import json { Json }
import ../rules/area { Dead, Exact }

// The message is a whole sentence, ready to show.
pub data Refused { message: Text }

// T's own limits decide what's allowed. A refusal gives them between `subject` and `ending`.
pub fn read_number<T: Json + Owned>(typed: Str, subject: Str, ending: Str = ".") -> T {
  digits = plain_digits(typed)
    else fail Refused { message: "{subject} must be a number, such as 12 or 1.5{ending}" }
  json.decode<T>(digits) catch problem {
    fail Refused { message: "{subject} {problem.reason}{ending}" }
  }
}

// Reads a count of the dead, which is none if it's left blank.
pub fn read_count(typed: Str, planted: Int, species: Str, area: Str) -> Dead? {
  claim if succeeds and result is some(dead) { dead <= planted }

  not_a_count = "A count must be a whole number from 0 to {planted.with_commas()}, or blank."
  too_many = "Only {planted.with_commas()} {species} planted in {area}."

  // A number that's too large for an Int is still too many.
  size = try read_plants<F64>(typed, not_a_count)
  dead = try read_plants<Dead>(typed, if size > F64(planted) { too_many } else { not_a_count })
  if dead > planted { fail Refused { message: too_many } }
  dead
}

// Reads an exact number of plants, which is none if it's left blank.
pub fn read_exact(typed: Str) -> Exact? {
  read_plants<Exact>(
    typed,
    "An exact number must be a whole number of plants, 1 or more, or blank.",
  )
}

// Reads a number of plants, which may be left blank. Whatever is wrong, it's refused with
// `message`.
fn read_plants<T: Json + Owned>(typed: Str, message: Str) -> T? {
  if typed.is_blank() { return none }

  // Losses and shares are percentages elsewhere on the page, so 60% mustn't be taken for 60 plants.
  if typed.has('%') or typed.has('$') { fail Refused { message } }
  read_number<T>(typed, "It") catch _ { fail Refused { message } }
}

// Takes off a dollar or percent sign, and any commas between thousands. Other commas are refused,
// so that 1,5 is never read as 15.
fn plain_digits(typed: Str) -> Text? {
  trimmed = typed.trim()
  bare = trimmed.strip_prefix("$") else trimmed.strip_suffix("%") else trimmed
  (whole, places) = bare.trim().cut('.')
  groups = whole.split(',').list()
  if groups[1..].any(group => group.size != 3) { return none }
  if groups.size > 1 and (groups[0].to_int() else 0) == 0 { return none }
  ending = if places is some(digits) { ".{digits}" } else { "" }
  number = try "{groups.join("")}{ending}".to_float()
  "{number}"
}
