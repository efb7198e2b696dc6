// The marks that the browser keeps between visits. Two tabs can each have a route of their own, so
// marks are saved under their route's name and heights, and can't be laid over another.
import json { Json }
import ./rules/marks { Marks }
import ./source { Route }

pub data RouteId { name: Text, checksum: Int }
pub RouteId is Json

pub fn id_of(route: Route) -> RouteId {
  prime = 2_147_483_647
  var checksum = 0
  for point in route.profile.points {
    checksum = (checksum * 65_599 + point.station).floor_mod(prime)
    checksum = (checksum * 65_599 + point.height).floor_mod(prime)
  }

  RouteId { name: route.name, checksum }
}

// `has_entered` is whether the inspector entered or edited any of them.
pub data MarkedRoute { id: RouteId, marks: Marks, has_entered: Bool }
pub MarkedRoute is Json

pub fn with_marks(route: Route, marks: Marks) -> MarkedRoute {
  own = route.own_marks()
  MarkedRoute { id: id_of(route), marks, has_entered: marks.all.any(mark => not own.all.has(mark)) }
}

pub data SavedMarks { routes: List<MarkedRoute> = [] }
pub SavedMarks is Json

// Marks that leave their route have been damaged.
pub fn SavedMarks.marks_for(self, route: Route) -> Marks? {
  claim if result is some(found) {
    any saved in @routes { saved.id == id_of(route) and saved.marks == found }
  }

  if @routes.is_empty() { return none }
  id = id_of(route)
  saved = try @routes.first_where(saved => saved.id == id)
  if saved.marks.all.all(mark => route.profile.span().covers(mark.span)) {
    saved.marks
  } else {
    none
  }
}

pub fn SavedMarks.keep(edit self, changed: MarkedRoute) {
  claim @routes.has(changed)
  claim every other in old @routes { other.id == changed.id or @routes.has(other) }

  @routes.retain(other => other.id != changed.id)
  @routes.push(changed)
}
