// Sets the exact numbers that were asked for in an area beside what it gets.
import ./area { Exact }
import ./planting { Planting }
import ./species { Species }

pub data Request { species: Species, asked: Exact, given: Int }

// They're in the mix's order, which is the catalogue's.
fn requests(planting: Planting, catalogue: [Species]) -> List<Request> {
  if planting.area.exact is none { return [] }
  catalogue.filter_map(species => Request {
    species,
    asked: try planting.area.exact_of(species.id),
    given: planting.spots_of(species.id),
  })
}

pub fn met(planting: Planting, catalogue: [Species]) -> List<Request> {
  claim result.map(it => it.species) == catalogue.filter(
    it => planting.area.exact_of(it.id) is some(asked) and asked == planting.spots_of(it.id)
  )

  // The funder is never told of a number that the area doesn't get.
  claim every it in result { it.asked == planting.spots_of(it.species.id) }

  requests(planting, catalogue).filter(it => it.given == it.asked)
}

// The numbers that gave way, so that the spots are all filled with species that suit them.
pub fn missed(planting: Planting, catalogue: [Species]) -> List<Request> {
  // None gives way unnoticed.
  claim result.map(it => it.species) == catalogue.filter(
    it => planting.area.exact_of(it.id) is some(asked) and asked != planting.spots_of(it.id)
  )
  claim every it in result {
    planting.area.exact_of(it.species.id) == it.asked
      and it.given == planting.spots_of(it.species.id)
  }

  requests(planting, catalogue).filter(it => it.given != it.asked)
}
