// The checks that `roughen` makes, in the order that it makes them. One that fails with a `Problem`
// has the final reason. One that fails with a `Symptom` leaves that to src/blame.stet.

part of rugged

// This part of the corners' largest coordinate is the default tolerance. It's a few thousand
// rounding errors.
const relative_tolerance = 1e-12

fn refuse_bad_coordinates<Kind>(regions: [Region<Kind>]) fails Problem {
  claim if succeeds {
    every region in regions { not region.has_nan() }
  }

  for position, region in regions {
    if not (are_in_range(region.outline)
        and region.holes.all(hole => are_in_range(hole))
        and are_in_range(region.landmarks)) {
      fail :bad_coordinate(position)
    }
  }
}

fn are_in_range(points: [Point]) -> Bool {
  points.all(point => point.x.abs() <= max_coordinate and point.y.abs() <= max_coordinate)
}

fn checked_tolerance<Kind>(given: F64?, regions: [Region<Kind>]) -> F64 fails Problem {
  tolerance = given else (largest_coordinate(regions) * relative_tolerance)
  if not (tolerance >= 0.0 and tolerance.is_finite()) { fail :bad_tolerance }
  tolerance
}

// Landmarks aren't counted, since one that's far off the map mustn't flatten it.
fn largest_coordinate<Kind>(regions: [Region<Kind>]) -> F64 {
  var largest = 0.0
  for region in regions {
    for corner in region.outline { largest = max(largest, corner.max_abs_component()) }
    for hole in region.holes {
      for corner in hole { largest = max(largest, corner.max_abs_component()) }
    }
  }

  largest
}

fn checked_places(given: Int?) -> Places? fails Problem {
  given.map(count => Places.of(count) else fail Problem.bad_places)
}

// Checks the rings and then the landmarks, as they are once corners have been joined.
fn checked_layout<Kind>(regions: [Region<Kind>], tolerance: F64) -> (Network, Locator, List<Point>)
    fails Problem {
  polygons = regions.map(region => region.polygon())
  {
    (network, locator) = checked_network(polygons, tolerance)
    landmarks = checked_landmarks(regions, locator)
    (network, locator, landmarks)
  } catch symptom {
    fail reason_for(symptom, polygons, tolerance)
  }
}

// Returns all of the regions' landmarks, if each is in its own.
fn checked_landmarks<Kind>(regions: [Region<Kind>], locator: Locator) -> List<Point> fails Symptom {
  claim if succeeds {
    identical(result, regions.flat_map(region => region.landmarks))
  }

  claim if succeeds { are_off_edges(result, locator.edges) }

  for position, region in regions {
    invariant every earlier in regions[..position] {
      are_off_edges(earlier.landmarks, locator.edges)
    }

    for done, landmark in region.landmarks {
      invariant are_off_edges(region.landmarks[..done], locator.edges)

      if locator.region_at(landmark) != position { fail :lost_landmark(position, landmark) }
    }
  }

  regions.flat_map(region => region.landmarks)
}

fn checked_roughness<Kind: Copy>(
  edge: Edge,
  regions: [Region<Kind>],
  roughness: fn(Kind, Kind?) -> F64,
) -> Roughness fails Problem {
  (region, neighbor) = (edge.region(), edge.neighbor())
  kind = regions[region].kind
  answer = Roughness.of(roughness(kind, neighbor.map(other => regions[other].kind)))
    else fail :bad_roughness(region, neighbor)

  // Picking either answer would make the map depend on the order of its regions.
  if neighbor is some(other) and roughness(regions[other].kind, kind) != answer {
    fail :one_sided_roughness(region, other)
  }

  answer
}

spec fn Region.has_nan(self) -> Bool {
  @polygon().has_nan() or any landmark in @landmarks { has_nan(landmark) }
}

spec fn are_off_edges(points: [Point], edges: [Edge]) -> Bool {
  every point in points {
    if estimates_are_right() and not has_nan(point) { is_off_edges(point, edges) }
  }
}
