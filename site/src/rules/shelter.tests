import ./area { Area }
import ./fixtures { bank, edge, mahoe, manuka, mix, planted }

test "shelter is short when fewer plants give it than wait for it" {
  expect not is_short(planted(Area { ..bank(), mix: mix([(manuka, 1), (mahoe, 1)]) }))
  expect is_short(planted(Area { ..bank(), mix: mix([(manuka, 4), (mahoe, 5)]) }))
  expect tall_plants(planted(edge())) == 33
}
