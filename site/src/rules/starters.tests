import unicode

// There are few, so that a list often has one twice.
const drawn_natives = [Native.harakeke, :ti_kouka, :manuka, :kanuka]

type Pick = Int where 0 <= it < drawn_natives.size
type Spelling = as_given | shouted | spaced | decomposed

// Which of a starting species' names an entry still has. If that's its own name, its botanical name
// may have become another species'.
type Kept = both | name(botanical_of: Pick?) | botanical_name | neither

data Entry { pick: Pick, kept: Kept, spelling: Spelling, suits: [Bool; 3] }

fn Entry.spell(self, name: Str) -> Text {
  match @spelling {
    :as_given => name
    :shouted => unicode.upper(name)
    :spaced => " {name.replace(" ", "  ")} "
    :decomposed => unicode.nfd(name)
  }
}

fn Entry.species(self, id: Int) -> Species {
  native = drawn_natives[@pick]
  (name, botanical_name) = match @kept {
    :both => (native.common, native.botanical)
    :name(some(other)) => (native.common, drawn_natives[other].botanical)
    :name(none) => (native.common, "Planta nova")
    :botanical_name => ("Grade two", native.botanical)
    :neither => ("Grade two", "")
  }

  Species {
    id,
    name: @spell(name),
    botanical_name: @spell(botanical_name),
    grounds: Ground.all.filter(it => @suits[Int(it)]),
  }
}

test "a starting species gets its parts just once, whatever its entries are called" (
  entries: [Entry; 6],
  ground: Ground,
) {
  var expected = Map<Int, Parts>()
  for pick, native in drawn_natives {
    first =
      entries.find_where(it => it.pick == pick and it.kept != :neither and it.suits[Int(ground)])
    if first is some(id) and native.parts_on(ground) is some(parts) and parts > 0 {
      expected[id] = parts
    }
  }

  catalogue = List.filled_by(entries.size, id => entries[id].species(id))
  expect suggested_mix(ground, catalogue) == expected
}
