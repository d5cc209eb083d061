import ./plane { Point }

// Why a map was refused. Regions are numbered from 0, in the order they were given.
pub type Problem =
  // An outline or a hole doesn't have three corners that are out of line.
  | flat_ring(region: Size)
  // A region's rings cross themselves or each other, or it has a hole that isn't inside it.
  | tangled(region: Size, near: Point)
  // Two regions cover the same ground. A region around an island needs a hole for it.
  | overlap(region: Size, other: Size, near: Point)

Problem is Shown {
  fn text(self) -> Text {
    match self {
      :flat_ring(region) => "region {region} has an outline or a hole with no area"
      :tangled(region, near) =>
        "region {region} crosses itself, or has a misplaced hole, near {place(near)}"
      :overlap(region, other, near) => "regions {region} and {other} overlap near {place(near)}"
    }
  }
}

pub fn overlap(a: Size, b: Size, near: Point) -> Problem {
  if a == b { :tangled(a, near) } else { :overlap(min(a, b), max(a, b), near) }
}

fn place(point: Point) -> Text { "({point.x}, {point.y})" }
