import json
import ./fixtures { bank, edge, mahoe, manuka, three_species }
import ./species { Ground }
import ./starters { empty_plan, example_plan, new_area, suggested_mix }

test "a plan reads back as it was saved" {
  expect json.try_decode<Plan>(json.encode(example_plan())) == example_plan()
}

test "a file that breaks a rule isn't read" {
  (good, bad) = each(
    (`"id":2,"name":"Harakeke"`, `"id":1,"name":"Harakeke"`),
    (`"id":2,"name":"Upper bank"`, `"id":1,"name":"Upper bank"`),
    (`"tray_size":40`, `"tray_size":0`),
    (`"spacing":1.00`, `"spacing":0`),
  )
  expect json.try_decode<Plan>(json.encode(example_plan()).replace(good, bad)) is none
}

test "a new species doesn't inherit the shares of one that was removed" {
  var plan = fixtures.small_plan()
  plan.remove_species(mahoe.id)
  id = plan.add_species(manuka)
  expect id == mahoe.id and not plan.areas[1].mix.has(id)
}

test "each suggested mix adds up to 100, and has enough shelter" {
  var plan = empty_plan("New")
  for ground in Ground.all { plan.add_area(new_area(ground, plan)) }
  expect plan.areas.map(area => area.mix.values().sum()) == [100, 100, 100]
  expect plan.order().plantings.map(it => it.is_short_of_shelter()) == [false, false, false]
}

test "a species that's been marked as unsuited isn't suggested" {
  var purei = copy empty_plan("New").catalogue[0]
  expect suggested_mix(:wet, [purei]).size == 1
  purei.mark(:wet, false)
  expect suggested_mix(:wet, [purei]).size == 0
}
