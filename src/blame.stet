// Finds the mistake behind a refusal. The checks stop at the first thing that's wrong with the
// network, which may only be a symptom.

import ./network { Polygon }
import ./overlaps
import ./problem { Problem }

pub fn true_reason(found: Problem, polygons: [Polygon], tolerance: F64) -> Problem {
  :overlap(a, b, _) = found else return found
  own_fault(polygons, a, tolerance) else own_fault(polygons, b, tolerance) else found
}

// An edge only shows which side its region is on if the region's rings are right. So one that's
// wrong by itself can seem to overlap its neighbors.
fn own_fault(polygons: [Polygon], region: Size, tolerance: F64) -> Problem? {
  fault = try fault_in([polygons[region]], tolerance)
  if fault is :tangled(_, near) { Problem.tangled(region, near) } else { Problem.flat_ring(region) }
}

fn fault_in(polygons: [Polygon], tolerance: F64) -> Problem? {
  _ = overlaps.checked_network(polygons, tolerance) catch problem { return problem }
  none
}
