import ../rules/area { Spacing, SquareMetres }
import ../rules/species { Price }

fn outcome<T: Json + Owned + Shown>(typed: Str) -> Text {
  number = read_number<T>(typed, "It") catch refused { return refused.message }
  "{number}"
}

expect outcome<SquareMetres>(" 1,200 ") == "1200"
expect outcome<SquareMetres>("12.5") == "It must be a whole number."
expect outcome<Spacing>(".5") == "0.50"
expect outcome<Spacing>("0") == "It must be from 0.2 to 10 metres."
expect outcome<Price>("$3.10") == "3.10"
expect outcome<Price>("3.105") == "It must have at most 2 digits after the point."
expect outcome<Price>(each("1,5", "0,500", "", "lots")) == "It must be a number, such as 12 or 1.5."

fn count_outcome(typed: Str) -> Text {
  dead = read_count(typed, 1200, "Mānuka", "Bank") catch refused { return refused.message }
  dead.map(it => "{it}") else "uncounted"
}

expect count_outcome(each("", "  ")) == "uncounted"
expect count_outcome("0") == "0" and count_outcome(" 1,200 ") == "1200"

expect count_outcome(each("1201", "1200.5", "99999999999999999999999"))
  == "Only 1,200 Mānuka planted in Bank."

expect count_outcome(each("2.5", "-1", "1,5", "lots", "60%", "1201%", "$6", "NaN"))
  == "A count must be a whole number from 0 to 1,200, or blank."

fn exact_outcome(typed: Str) -> Text {
  exact = read_exact(typed) catch _ { return "refused" }
  exact.map(it => "{it}") else "cleared"
}

expect exact_outcome(each("", "  ")) == "cleared"
expect exact_outcome("1") == "1" and exact_outcome(" 1,200 ") == "1200"

expect exact_outcome(each("0", "-3", "2.5", "1,5", "some", "10%", "$24", "NaN", "1e30"))
  == "refused"
