// Short ways for a test to read the package's answers.

import rugged { Polygon, RoughMap }

// Returns what a call is refused with, as a user would read it.
pub fn message_of<T, E: Shown>(call: fn() -> T fails E) -> Text {
  _ = call() catch e { return "{e}" }
  "it's accepted"
}

// Returns every region's polygon at a detail, with no window.
pub fn polygons_at(map: RoughMap, detail: F64) -> List<Polygon> {
  map.polygons_at_detail(detail).map(shown => shown.polygon)
}
