// Checks that the reason for a refusal is true of the map.

import math { tau }
import random
import rugged { Point, Polygon, Problem, Region, Window, roughen }
import ./answers { message_of }
import ./judge
import ./maps { moved, wild }
import ./shapes { point, rectangle, ring }

fn plain(take outline: List<Point>, take holes: List<List<Point>> = []) -> Region<Int> {
  Region { kind: 0, outline, holes }
}

fn refusal(regions: [Region<Int>], tolerance: F64? = none) -> Problem? {
  _ = roughen(regions, wild, 0, tolerance) catch e { return e }
  none
}

fn reason(regions: [Region<Int>], tolerance: F64? = none) -> Text {
  message_of(() => roughen(regions, wild, 0, tolerance))
}

test "holes that share a side are blamed, and not the regions that fill them" {
  (west, east) = (rectangle(2, 2, 5, 5), rectangle(5, 2, 8, 5))
  expect reason([plain(rectangle(0, 0, 10, 10), [west, east]), plain(west), plain(east)])
    == "region 0 crosses itself, or has a misplaced hole, near (5, 2)"
  one_hole = plain(rectangle(0, 0, 10, 10), [rectangle(2, 2, 8, 5)])
  expect refusal([one_hole, plain(west), plain(east)]) is none
}

test "a hole that runs along its outline is blamed, and not the region that fills it" {
  hole = rectangle(0, 1, 2, 2)
  expect refusal([plain(rectangle(0, 0, 4, 4), [hole]), plain(hole)]) is some(:tangled(0, _))
}

test "an overlap is named where it is" {
  spit = plain(ring([(0, 0), (1000, 0), (1000, 10)]))
  cape = plain(ring([(990, 5), (5000, -3000), (5000, 3000)]))
  expect refusal([spit, cape]) is some(:overlap(0, 1, near))
    and 990.0 <= near.x <= 1000.0
    and 0.0 <= near.y <= 10.0
}

test "a landmark that's far off the map is blamed, and not the regions" {
  east = Region { ..plain(rectangle(10, 0, 20, 10)), landmarks: [Point { x: 3.4e38, y: 5.0 }] }
  expect reason([plain(rectangle(0, 0, 10, 10)), east])
    == "the landmark at (3.4e+38, 5) isn't inside region 1"
}

// A region's ground is what's inside its outline, and outside all of its holes.
fn has_ground_at(region: Region<Int>, p: Point) -> Bool {
  judge.is_strictly_inside(p, Polygon { outline: region.outline })
    and not region.holes.any(hole => judge.holds(Polygon { outline: hole }, p))
}

// These probes are closer together than any two directions on the grid.
fn share_ground_at(a: Region<Int>, b: Region<Int>, place: Point) -> Bool {
  is_on_both = [a, b].all(region => judge.holds(Polygon { outline: region.outline }, place))
  is_on_both and List.filled_by(720, i => tau * F64(i) / 720.0).any(angle => {
    probe = place + Point { x: angle.cos(), y: angle.sin() } * 1e-6
    has_ground_at(a, probe) and has_ground_at(b, probe)
  })
}

fn is_flat(corners: [Point]) -> Bool {
  corners.all(a => corners.all(b => (a - corners[0]).cross(b - corners[0]) == 0.0))
}

fn is_true(problem: Problem, regions: [Region<Int>]) -> Bool {
  match problem {
    :overlap(a, b, near) => share_ground_at(regions[a], regions[b], near)
    :tangled(i, _) => refusal([regions[i]], tolerance: 0.0) is some(:tangled(0, _))
    :flat_ring(i) => is_flat(regions[i].outline) or regions[i].holes.any(hole => is_flat(hole))
    :stray_landmark(i, landmark) =>
      regions[i].landmarks.has(landmark) and not has_ground_at(regions[i], landmark)
    else => false
  }
}

fn random_triangle_or_rectangle(edit rng: random.Rng) -> List<Point> {
  if rng.chance(0.5) {
    return List.filled_by(3, _ => point(rng.below(7), rng.below(7)))
  }

  (x, y) = (rng.below(5), rng.below(5))
  rectangle(x, y, x + 1 + rng.below(2), y + 1 + rng.below(2))
}

// Most of these have a mistake, and many have several.
fn careless_map(edit rng: random.Rng) -> List<Region<Int>> {
  var regions = List.filled_by(rng.below(3), _ => plain(random_triangle_or_rectangle(edit rng)))
  if regions.is_empty() or rng.chance(0.3) {
    holes = List.filled_by(1 + rng.below(2), _ => random_triangle_or_rectangle(edit rng))
    regions.append(holes.filter(_ => rng.chance(0.8)).map(hole => plain(hole)))
    regions.push(plain(rectangle(0, 0, 6, 6), holes))
  }

  rng.shuffle(edit regions)
  if rng.chance(0.3) {
    reach = if rng.chance(0.5) { 1.0 } else { F64(10).powi(rng.below(100)) }
    regions[0].landmarks.push(point(rng.below(13), rng.below(13)) * (0.5 * reach))
  }

  regions
}

test "the reason that a careless map is refused for is true of it" {
  var rng = random.new(each(0..4)), refused = 0
  for _ in 0..2000 {
    regions = careless_map(edit rng)
    problem = refusal(regions) else continue
    expect is_true(problem, regions)
    refused += 1
  }

  expect refused > 1000
}

fn bare(region: Region<Int>) -> Region<Int> { plain(region.outline, region.holes) }

fn is_mended(region: Region<Int>, tolerance: F64) -> Bool {
  refusal([bare(region)]) is not none and refusal([bare(region)], tolerance) is none
}

// A region that the tolerance mends has no ground to judge by as it was given, so it's left out.
test "with a tolerance, the reason is still true of the map as it was given" {
  (seed, tolerance) = (each(0..2), each(0.3, 0.8, 1.5))
  var rng = random.new(seed), distorted = 0
  for _ in 0..2000 {
    regions = careless_map(edit rng).filter(region => not is_mended(region, tolerance))
    problem = refusal(regions, tolerance) else continue
    if problem is :overlap(a, b, _) {
      // Joining corners can move an overlap, so this asks where it was before.
      expect refusal([bare(regions[a]), bare(regions[b])]) is some(:overlap(_, _, near))
        and share_ground_at(regions[a], regions[b], near)
    } else if problem is :distorted(i, near, blamed) {
      expect blamed == tolerance and (near is none or refusal([bare(regions[i])]) is none)
      distorted += 1
    } else {
      expect is_true(problem, regions)
    }
  }

  expect distorted > 0 or tolerance < 0.5  // So narrow a tolerance seldom does harm on this grid.
}

test "a huge or a tiny overlap is named where it is too" {
  scale = F64(1).ldexp(each(-1000, 0, 990))
  regions = [plain(rectangle(0, 0, 10, 10)), plain(ring([(7, 3), (16, 3), (16, 6)]))]
  expect refusal(moved(regions, p => p * scale)) == :overlap(0, 1, point(10, 4) * scale)
}

// Joining its first two corners takes the border past its landmark.
const cut_short = Region {
  ..plain(ring([(0, 0), (0, -8), (90, 0), (0, 90)])),
  landmarks: [point(2, -2)],
}

test "a good map that a tolerance spoils has the tolerance blamed" {
  flattened = plain(rectangle(0, 0, 5, 5))
  folded = plain(ring([(0, 0), (1000, 0), (1000, 1000), (100, 1)]))
  region = each(flattened, folded, cut_short)
  expect refusal([region]) is none
  expect reason([region], tolerance: 10.0).starts_with("a tolerance of 10 distorts region 0")
}

const west_square = plain(rectangle(0, 0, 10, 10))
const east_square = Region { ..plain(rectangle(10, 0, 20, 10)), kind: 1 }

test "a coordinate that's too large, and a ring with no area, are each named" {
  expect reason([plain([point(0, 0), Point { x: 1e301, y: 0.0 }, point(0, 1)])])
    == "region 0 has a coordinate that's NaN, or beyond ±1e300"
  expect reason([plain(ring([(0, 0), (1, 1), (2, 2)]))])
    == "region 0 has an outline or a hole with no area"
}

test "a roughness that's out of range names the two regions" {
  expect message_of(() => roughen([west_square, east_square], (_, other) => if other is none {
    0.0
  } else {
    1.5
  })) == "the roughness between regions 0 and 1 isn't from 0 to 1"
}

test "a roughness has to be the same either way round, to the last bit" {
  wildness = [0.1, 0.3]
  expect message_of(() => roughen([west_square, east_square], (kind, other) => {
    across = other else return 0.0
    0.2 + wildness[kind] + wildness[across]
  })) == "the roughness between regions 0 and 1 depends on which kind is first"
}

test "a tolerance that's blamed says what it flattens, or where it does harm" {
  expect reason([plain(rectangle(0, 0, 5, 5))], tolerance: 10.0)
    == "a tolerance of 10 distorts region 0 too much, and flattens one of its rings"
  expect reason([cut_short], tolerance: 10.0)
    == "a tolerance of 10 distorts region 0 too much, near (2, -2)"
}

fn first_mistake(second: Region<Int>, places: Int? = none) -> Text {
  message_of(() => roughen([west_square, second], (_, _) => 1.5, places: places))
}

test "bad places are reported first, then an overlap, a stray landmark and a bad roughness" {
  overlapping = Region { ..plain(rectangle(5, 5, 15, 15)), landmarks: [point(99, 99)] }
  expect first_mistake(overlapping, places: 10)
    == "the number of decimal places has to be from 0 to 9"
  expect first_mistake(overlapping) == "regions 0 and 1 overlap near (10, 5)"
  expect first_mistake(Region { ..east_square, landmarks: [point(99, 99)] })
    == "the landmark at (99, 99) isn't inside region 1"
  expect first_mistake(east_square)
    == "the roughness between region 0 and the outside isn't from 0 to 1"
}

test "a bad detail or window is refused with the reason" {
  map = roughen([west_square], wild)
  expect message_of(() => map.polygons_at_detail(0.0))
    == "the detail has to be a finite number above 0"
  expect message_of(() => map.polygons_at_detail(1.0, Window {
    low: point(2, 0),
    high: point(1, 5),
  })) == "the window has a low side above its high side"
}
