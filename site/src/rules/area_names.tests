import json
import ./budget { three_year_cost }
import ./fixtures
import ./plan { Plan }

fn opened(names: [Str]) -> Plan { json.decode<Plan>(fixtures.saved_with_area_names(names)) }

fn renamed(names: [Str]) -> List<Text> { opened(names).areas.map(it => copy it.name) }

expect renamed(["Tī", "TĪ", "Ti\u{304}", "Ti"]) == ["Tī", "TĪ 2", "Ti\u{304} 3", "Ti"]
expect renamed(["Bank", "Bank ", "Bank 2"]) == ["Bank", "Bank 3", "Bank 2"]
expect renamed(["Bank 2", "Bank 2", "Bank", "Bank"]) == ["Bank 2", "Bank 2 2", "Bank", "Bank 3"]
expect renamed(["", ""]) == ["", " 2"]

// There are few, so that they often clash with each other and with the numbered names.
table Name | text: Str {
  plain    | "Bank"
  shouted  | "BANK"
  second   | "bank 2"
  third    | "Bank 3"
  nested   | "Bank 2 2"
  distinct | "Edge"
}

// Renames the areas one at a time, as someone would with the list in front of them.
fn by_hand(names: [Str]) -> List<Text> {
  var listed = names.map(it => "{it}")
  for at, name in names {
    if not names[..at].any(it => it.equals_no_case_ascii(name)) { continue }
    var number = 2
    while listed.any(it => it.equals_no_case_ascii("{name} {number}")) { number += 1 }
    listed[at] = "{name} {number}"
  }

  listed
}

test "a saved plan's repeats get the lowest free numbers, and its cost stays" (drawn: [Name; 7]) {
  names = drawn.map(it => it.text)
  (plan, distinct) = (opened(names), opened(["A", "B", "C", "D", "E", "F", "G"]))
  expect plan.areas.map(it => copy it.name) == by_hand(names)
  expect three_year_cost(plan.order(), plan.rates)
    == three_year_cost(distinct.order(), distinct.rates)
}

test "an added area gets the lowest free number" (drawn: [Name; 6], added: Name) {
  var plan = opened(drawn.map(it => it.text))
  expected = by_hand(plan.areas.map(it => it.name[..]) + [added.text])
  plan.add_area(Area { ..fixtures.bank(), name: added.text })
  expect plan.areas.map(it => copy it.name) == expected
}

table Word | text: Str {
  plain    | "Tī"
  shouted  | "TĪ"
  distinct | "Ti"
  joined   | "TīTī"
}

table Space | text: Str {
  ordinary  | " "
  no_break  | "\u{a0}"
  tab       | "\t"
  em        | "\u{2003}"
}

// A word, and the run of spaces that's typed after it.
data Typed { word: Word, space: Space, more_spaces: [Space?; 2] }

fn spelled(typed: [Typed?]) -> Text {
  typed
    .filter_map(it => it)
    .map(
      it => "{it.word.text}{it.space.text}{it.more_spaces.map(one => one?.text else "").join("")}"
    )
    .join("")
}

// What a driver reads, who can't see how the words were spaced.
fn as_read(typed: [Typed?]) -> List<Word> {
  typed.filter_map(it => it?.word).map(it => if it == :shouted { Word.plain } else { it })
}

test "two areas' names clash just if they read the same, however they're spaced and arrive" (
  first: [Typed?; 2],
  second: [Typed?; 2],
) {
  (taken, wanted) = (spelled(first), spelled(second))
  var added = opened([taken]), renaming = opened([taken, "Edge"])
  added.add_area(Area { ..fixtures.bank(), name: wanted })
  renaming.rename_area(2, wanted)
  for plan in [opened([taken, wanted]), added, renaming] {
    expect plan.areas[0].name == taken
    expect (plan.areas[1].name == wanted) == (as_read(first) != as_read(second))
  }
}
