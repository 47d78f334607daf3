// Keeps areas' names apart. Like species' names, they're compared by `name_key`.
import unicode
import ./area { Area }
import ./names { name_key }

pub fn keys_of(areas: [Area]) -> Set<Text> { Set.of(areas.map(it => name_key(it.name))) }

// Adds a space, and the lowest number from `first` up that gives a name whose key isn't taken.
pub fn numbered(name: Str, first: u8, taken: Set<Text>) -> Text {
  claim not taken.has(name_key(result))

  // A space at its end wouldn't show, so the result could look just like another name.
  stem = unicode.trim(name)
  var number: Int = first
  while taken.has(name_key("{stem} {number}")) { number += 1 }
  "{stem} {number}"
}

// The first area to have a name keeps it, and later ones are numbered from 2, in order.
pub fn number_repeats(areas: [Area]) -> List<Area> {
  claim result.size == areas.size
  claim every i in 0..areas.size {
    identical(result[i], Area { ..areas[i], name: result[i].name })
  }

  claim every i in 0..areas.size {
    every j in 0..i { name_key(result[i].name) != name_key(result[j].name) }
  }

  claim every i in 0..areas.size {
    result[i].name == areas[i].name
      or any j in 0..i { name_key(areas[j].name) == name_key(areas[i].name) }
  }

  var named = List<Area>(), taken = keys_of(areas), given = Set<Text>()
  for at, area in areas {
    invariant every it in areas { taken.has(name_key(it.name)) }
    invariant every it in named {
      given.has(name_key(it.name)) and taken.has(name_key(it.name))
    }

    invariant every it in areas {
      not given.has(name_key(it.name))
        or any j in 0..at { name_key(areas[j].name) == name_key(it.name) }
    }

    is_repeat = given.has(name_key(area.name))
    name = if is_repeat { numbered(area.name, 2, taken) } else { copy area.name }
    given.add(name_key(name))
    taken.add(name_key(name))
    named.push(Area { ..area, name })
  }

  named
}
