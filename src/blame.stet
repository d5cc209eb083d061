// Turns what a check found into the reason for refusing a map.
//
// The checks stop at the first thing that's wrong once corners have been joined. That's only a
// `Symptom`, since the tolerance may have caused it, or another mistake. So the regions that it
// names are checked again, by themselves and as they were given. The `Problem` that comes of that
// is final.

import ./overlaps { checked_network }
import ./plane { Point }
import ./problem { Problem, flattened }
import ./rings { Polygon, is_flat, rings_in }

pub type Symptom =
  // One of the region's rings has no area.
  | no_area(region: Size)
  // Two edges collide, or disagree about whose ground is beside them. They may be of one region.
  | clash(one: Size, other: Size, near: Point)
  // A landmark isn't strictly inside its region.
  | lost_landmark(region: Size, landmark: Point)

pub fn reason_for(symptom: Symptom, polygons: [Polygon], tolerance: F64) -> Problem {
  match symptom {
    :clash(one, other, near) if one != other =>
      reason_for_clash(min(one, other), max(one, other), near, polygons, tolerance)
    :clash(region, _, near) if are_right_as_given([polygons[region]]) =>
      :distorted(region, near, tolerance)
    :clash(region, _, _) | :no_area(region) => reason_in_rings(symptom, region, polygons, tolerance)
    :lost_landmark(region, landmark) if surrounds_as_given(polygons[region], landmark) =>
      :distorted(region, landmark, tolerance)
    :lost_landmark(region, landmark) => :stray_landmark(region, landmark)
  }
}

// An edge only shows which side its region is on if the region's rings are right. So a region
// that's wrong by itself can seem to overlap its neighbors, and it's blamed first.
fn reason_for_clash(
  first: Size,
  second: Size,
  near: Point,
  polygons: [Polygon],
  tolerance: F64,
) -> Problem {
  if are_right_as_given([polygons[first], polygons[second]]) {
    return :distorted(first, near, tolerance)
  }

  for region in [first, second] {
    if are_right_as_given([polygons[region]]) { continue }

    // A slip that the tolerance mends isn't the mistake.
    symptom = symptom_of([polygons[region]], tolerance) else continue
    return reason_in_rings(symptom, region, polygons, tolerance)
  }

  :overlap(first, second, near)
}

// The symptom is that one of the region's rings has no area, or that its rings clash with each
// other and weren't right as given either.
fn reason_in_rings(symptom: Symptom, region: Size, polygons: [Polygon], tolerance: F64) -> Problem {
  if has_flat_ring(polygons[region]) { return :flat_ring(region) }
  if symptom is :clash(_, _, near) { :tangled(region, near) } else { flattened(region, tolerance) }
}

fn symptom_of(polygons: [Polygon], tolerance: F64) -> Symptom? {
  _ = checked_network(polygons, tolerance) catch symptom { return symptom }
  none
}

// The whole check would find a flat ring too, but more slowly.
fn are_right_as_given(polygons: [Polygon]) -> Bool {
  not polygons.any(has_flat_ring) and symptom_of(polygons, 0.0) is none
}

fn has_flat_ring(polygon: Polygon) -> Bool { rings_in(polygon).any(ring => is_flat(ring)) }

fn surrounds_as_given(polygon: Polygon, point: Point) -> Bool {
  (_, locator) = checked_network([polygon], 0.0) catch _ { return false }
  locator.region_at(point) is not none
}
