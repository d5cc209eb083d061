// Refuses a map that joining corners has made hopeless. A tolerance that's far too wide puts much
// of the map in range of each edge, so this is done before any edge looks for corners to gain.

import ../blame { Symptom }
import ../plane { key_of }
import ../rings { Polygon, corners_of, rings_in }

pub fn refuse_flattened_rings(polygons: [Polygon]) {
  var thin: Size? = none
  for region, polygon in polygons {
    for ring in rings_in(polygon) {
      if ring.size < 3 { continue }
      second = ring.first_where(corner => corner != ring[0]) else fail Symptom.no_area(region)
      if thin is none and ring.all(corner => corner == ring[0] or corner == second) {
        thin = region
      }
    }
  }

  // A ring with two corners may yet gain a third. But edges that don't cross are at most three
  // times as many as their corners, which only gives enough sides for two rings to a corner.
  region = thin else return
  ring_count = polygons.sum(polygon => 1 + polygon.holes.size)
  if ring_count > 2 * Set.of(corners_of(polygons).map(key_of)).size { fail Symptom.no_area(region) }
}
