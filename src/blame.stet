// Finds the mistake behind a refusal. The checks stop at the first thing that's wrong once corners
// have been joined, which may only be a symptom. So the regions that they name are checked again,
// by themselves and as they were given.

import ./overlaps { checked_network }
import ./plane { Point }
import ./problem { Problem }
import ./rings { Polygon, is_flat, rings_in }

pub fn true_reason(found: Problem, polygons: [Polygon], tolerance: F64) -> Problem {
  match found {
    :flat_ring(region) | :tangled(region, _) if has_flat_ring(polygons[region]) =>
      :flat_ring(region)
    :flat_ring(region) => :distorted(region, none, tolerance)
    :tangled(region, near) if is_sound([polygons[region]]) => :distorted(region, near, tolerance)
    :overlap(a, b, near) if is_sound([polygons[a], polygons[b]]) => :distorted(a, near, tolerance)
    :overlap(a, b, _) =>
      own_fault(polygons, a, tolerance) else own_fault(polygons, b, tolerance) else found
    :stray_landmark(region, landmark) if surrounds(polygons[region], landmark) =>
      :distorted(region, landmark, tolerance)
    else => found
  }
}

// An edge only shows which side its region is on if the region's rings are right. So one that's
// wrong by itself can seem to overlap its neighbors.
fn own_fault(polygons: [Polygon], region: Size, tolerance: F64) -> Problem? {
  polygon = polygons[region]
  if is_sound([polygon]) { return none }

  // A slip that the tolerance mends isn't the mistake.
  _ = checked_network([polygon], tolerance) catch fault {
    if has_flat_ring(polygon) { return Problem.flat_ring(region) }
    if fault is :tangled(_, near) { return Problem.tangled(region, near) }
    return Problem.distorted(region, none, tolerance)
  }

  none
}

fn has_flat_ring(polygon: Polygon) -> Bool { rings_in(polygon).any(ring => is_flat(ring)) }

fn is_sound(polygons: [Polygon]) -> Bool {
  _ = checked_network(polygons, 0.0) catch _ { return false }
  true
}

fn surrounds(polygon: Polygon, point: Point) -> Bool {
  (_, locator) = checked_network([polygon], 0.0) catch _ { return false }
  locator.region_at(point) is not none
}
