import ./plane { Point }

// Why a map was refused. Regions are numbered from 0, in the order they were given.
pub type Problem =
  // An outline or a hole doesn't have three corners that are out of line.
  | flat_ring(region: Size)
  // Two regions cover the same ground. If they're the same region, it covers some ground twice.
  | overlap(region: Size, other: Size, near: Point)

Problem is Shown {
  fn text(self) -> Text {
    match self {
      :flat_ring(region) => "region {region} has an outline or a hole with no area"
      :overlap(region, other, near) if region == other =>
        "region {region} overlaps itself near {place(near)}"
      :overlap(region, other, near) => "regions {region} and {other} overlap near {place(near)}"
    }
  }
}

pub fn overlap(a: Size, b: Size, near: Point) -> Problem { :overlap(min(a, b), max(a, b), near) }

fn place(point: Point) -> Text { "({point.x}, {point.y})" }
