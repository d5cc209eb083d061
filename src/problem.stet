import ./plane { Point }

// Beyond this, the distances between points could be too large for a float.
pub const max_coordinate = 1e300

// Why a map was refused. Regions are numbered from 0, in the order they were given.
pub type Problem =
  // A coordinate is NaN, or beyond ±1e300.
  | bad_coordinate(region: Size)
  // An outline or a hole doesn't have three corners that are out of line.
  | flat_ring(region: Size)
  // A region's rings cross themselves or each other, or it has a hole that isn't inside it.
  | tangled(region: Size, near: Point)
  // Two regions cover the same ground. A region around an island needs a hole for it.
  | overlap(region: Size, other: Size, near: Point)
  // A landmark is outside its region, or on a border.
  | stray_landmark(region: Size, landmark: Point)
  // The roughness for a border isn't from 0 to 1.
  | bad_roughness(region: Size, neighbor: Size?)
  // The roughness for two regions' kinds depends on which is given first.
  | one_sided_roughness(region: Size, neighbor: Size)
  // The tolerance is negative, infinite or NaN.
  | bad_tolerance
  // The number of decimal places isn't from 0 to 9.
  | bad_places
  // Joining corners would flatten or tangle a region, or take its border across a neighbor or past
  // a landmark. The fault isn't in the map as it was given. `near` is where the harm is, or none if
  // it's that one of the region's rings would be flattened.
  | distorted(region: Size, near: Point?, tolerance: F64)

Problem is Shown {
  fn text(self) -> Text {
    match self {
      :bad_coordinate(region) => "region {region} has a coordinate that's NaN, or beyond ±1e300"
      :flat_ring(region) => "region {region} has an outline or a hole with no area"
      :tangled(region, near) =>
        "region {region} crosses itself, or has a misplaced hole, near {place(near)}"
      :overlap(region, other, near) => "regions {region} and {other} overlap near {place(near)}"
      :stray_landmark(region, landmark) =>
        "the landmark at {place(landmark)} isn't inside region {region}"
      :bad_roughness(region, some(neighbor)) =>
        "the roughness between regions {region} and {neighbor} isn't from 0 to 1"
      :bad_roughness(region, none) =>
        "the roughness between region {region} and the outside isn't from 0 to 1"
      :one_sided_roughness(region, neighbor) =>
        "the roughness between regions {region} and {neighbor} depends on which kind is first"
      :bad_tolerance => "the tolerance has to be finite, and at least 0"
      :bad_places => "the number of decimal places has to be from 0 to 9"
      :distorted(region, some(near), tolerance) =>
        "a tolerance of {tolerance} distorts region {region} too much, near {place(near)}"
      :distorted(region, none, tolerance) => "a tolerance of {tolerance} distorts region {region} too much, and flattens one of its rings"
    }
  }
}

// Why a map wasn't drawn or searched.
pub type ViewProblem =
  // The detail isn't a finite number above 0.
  | bad_detail
  // The window has a number that isn't finite.
  | bad_window
  // The window has a low side above its high side.
  | inverted_window
  // The point has a number that isn't finite.
  | bad_point

ViewProblem is Shown {
  fn text(self) -> Text {
    match self {
      :bad_detail => "the detail has to be a finite number above 0"
      :bad_window => "the window has a number that isn't finite"
      :inverted_window => "the window has a low side above its high side"
      :bad_point => "the point has a number that isn't finite"
    }
  }
}

// A flattened ring is wrong as a whole, so it's the one distortion that has no place.
pub fn flattened(region: Size, tolerance: F64) -> Problem { :distorted(region, none, tolerance) }

fn place(point: Point) -> Text { "({point.x}, {point.y})" }
