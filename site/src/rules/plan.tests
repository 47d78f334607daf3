import json
import ./fixtures { bank, edge, mahoe, manuka, three_species }
import ./shelter
import ./species { Ground }
import ./starters { empty_plan, example_plan, new_area, suggested_mix }

test "a plan reads back as it was saved" {
  expect json.try_decode<Plan>(json.encode(example_plan())) == example_plan()
}

// The page saved this before it numbered repeated names.
const earlier_text = `{"name":"Gap year","rates":{"guard_price":1.60,"mulch_litres":10,"mulch_price_per_cubic_metre":55.00,"delivery_price":120.00,"contingency_percent":5,"adds_gst":true,"planting_minutes":6,"guard_minutes":2,"mulch_minutes":2,"weeding_minutes":3,"crew_size":15,"day_hours":4,"hour_value":28.00},"holds_leftovers":true,"areas":[{"id":1,"name":"Scrub","ground":"dry","square_metres":4,"spacing":1.00,"loss_percent":0,"has_guards":true,"has_mulch":true,"is_sheltered":true,"mix":[[1,1]]},{"id":2,"name":"Bank","ground":"dry","square_metres":5,"spacing":1.00,"loss_percent":0,"has_guards":true,"has_mulch":true,"is_sheltered":false,"mix":[[1,1]]}],"catalogue":[{"id":1,"name":"Nīkau","botanical_name":"","form":"tree","grounds":["dry"],"earliest_year":"third","needs_guard":true,"tray_size":12,"price":5.00}]}`

test "a plan is read and written just as earlier versions did" {
  expect json.try_decode<Plan>(earlier_text) == fixtures.gap_year_plan()
  expect json.encode(fixtures.gap_year_plan()) == earlier_text
  expect json.try_decode<Plan>(`{"name":"Bare","areas":[],"catalogue":[]}`) == Plan("Bare")
}

test "a saved plan's species open unchanged, though two read the same" {
  text = json.encode(example_plan()).replace("Harakeke", "Tī  kōuka")
  expect json.encode(json.decode<Plan>(text)) == text
}

test "a file that breaks a rule isn't read" {
  (good, bad) = each(
    (`"id":2,"name":"Harakeke"`, `"id":1,"name":"Harakeke"`),
    (`"id":2,"name":"Upper bank"`, `"id":1,"name":"Upper bank"`),
    (`"tray_size":40`, `"tray_size":0`),
    (`"spacing":1.00`, `"spacing":0`),
  )
  expect json.try_decode<Plan>(json.encode(example_plan()).replace(good, bad)) is none
}

test "a new species doesn't inherit the shares of one that was removed" {
  var plan = fixtures.small_plan()
  plan.remove_species(mahoe.id)
  id = plan.add_species(manuka)
  expect id == mahoe.id and not plan.areas[1].mix.has(id)
}

test "counts are saved, and clearing the last leaves the plan as it was" {
  var plan = fixtures.small_plan()
  plan.change_area(2, it => it.set_dead(manuka.id, :before_third, 0))
  text = json.encode(plan)
  expect json.try_decode<Plan>(text) == plan and text.contains(`"counts":[[[2,"before_third"],0]]`)
  expect json.try_decode<Plan>(text.replace(`"before_third"],0`, `"before_third"],-1`)) is none
  plan.change_area(2, it => it.set_dead(manuka.id, :before_third, none))
  expect plan == fixtures.small_plan()
}

test "exact numbers are saved, and clearing the last leaves the plan as it was" {
  var plan = fixtures.small_plan()
  plan.change_area(2, it => it.set_exact(mahoe.id, 24))
  text = json.encode(plan)
  expect json.try_decode<Plan>(text) == plan and text.contains(`"exact":[[3,24]]`)
  expect json.try_decode<Plan>(text.replace("[[3,24]]", "[[3,0]]")) is none
  plan.change_area(2, it => it.set_exact(mahoe.id, none))
  expect json.encode(plan) == json.encode(fixtures.small_plan())
}

test "deleting a species removes its exact numbers, and no others" {
  var plan = fixtures.small_plan()
  plan.change_area(2, it => it.set_exact(mahoe.id, 24))
  var expected = copy plan
  for id in [1, 2] { plan.change_area(id, it => it.set_exact(manuka.id, 5)) }
  plan.remove_species(manuka.id)
  expected.remove_species(manuka.id)
  expect plan == expected and plan.areas[1].exact_of(mahoe.id) == 24
}

test "deleting a species removes its counts, and no others" {
  var plan = fixtures.small_plan()
  plan.change_area(2, it => it.set_dead(mahoe.id, :before_third, 4))
  var expected = copy plan
  for id in [1, 2] {
    for counting in Counting.all {
      plan.change_area(id, it => it.set_dead(manuka.id, counting, 5))
    }
  }

  plan.remove_species(manuka.id)
  expected.remove_species(manuka.id)
  expect plan == expected and plan.areas[1].dead(mahoe.id, :before_third) == 4
}

test "a new species doesn't inherit a count that a file gives to a missing one" {
  var plan = fixtures.small_plan()
  plan.change_area(2, it => it.set_dead(4, :before_second, 5))
  expect plan.add_species(manuka) == 5
}

test "each suggested mix adds up to 100, and has enough shelter" {
  var plan = empty_plan("New")
  for ground in Ground.all { plan.add_area(new_area(ground, plan)) }
  expect plan.areas.map(area => area.mix.values().sum()) == [100, 100, 100]
  expect plan.order().plantings.map(it => shelter.is_short(it)) == [false, false, false]
}

test "a species that's been marked as unsuited isn't suggested" {
  var purei = copy empty_plan("New").catalogue[0]
  expect suggested_mix(:wet, [purei]).size == 1
  purei.mark(:wet, false)
  expect suggested_mix(:wet, [purei]).size == 0
}
