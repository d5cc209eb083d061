// Bends one edge, again and again, inside a corridor of its own.
//
// A corridor is a rectangle that fences cut down to a convex shape. A bend is a point inside it,
// so the triangle that the edge sweeps as it moves to the bend is inside it too. Each half then
// gets a smaller rectangle, and a new fence between it and the other half.
//
// A fence stands between the edge and one obstacle, which stays within a rectangle of its own. A
// piece of the edge drops the fence once the two rectangles no longer overlap. So the wandering
// narrows beside a small obstacle, and not along the whole edge.
//
// src/bending.stet chooses each bend, and src/divider.stet draws each fence.

part bending, proofs/corridors, proofs/pieces, proofs/windows

import splitmix
import ./bounds { Bounds }
import ./divider
import ./plane { Point, Segment, direction, estimates_are_right, turned_right }
import ./printed
import ./rounding { Places, is_rounded, last_place, rounded }
import ./spot {
  Spot, bounds_meet, bounds_nest, crossings_add_up, chained_paths_add_up, once_on_chained_path,
  sides_swap, shares_side, stays_in_bounds, stays_on_left, sweeps_in_bounds, sweeps_on_left,
}
import ./subsequence { chains_pass_through, passes_through }
import ./view { View }

// At a roughness of 1, a piece's bend and all the later ones stay within this part of its length.
const max_reach = 0.5

pub type Roughness = F64 where 0.0 <= it <= 1.0

// The edge keeps to the left of the line, for the sake of something that's within `obstacle`.
pub data Fence { line: Segment, obstacle: Bounds }

pub type Corridor {
  pub readonly span: Segment,
  pub readonly roughness: Roughness,
  pub readonly bounds: Bounds,
  pub readonly fences: List<Fence>,
  pub readonly places: Places?,
  // Each piece has its own random numbers, so its bend is the same however deep the drawing goes.
  key: u64,
  course: Course = :unbent,
}

// Returns the rectangle that an edge stays within, at every depth.
pub fn reach(span: Segment, roughness: Roughness) -> Bounds {
  claim span.has_nan() or (result.has(span.from) and result.has(span.to))

  Bounds.of_segment(span).grown(span.length() * roughness * max_reach)
}

// Each fence must have the span on its left. The bends depend on where the span is, and not on its
// position in any list, so that editing one part of a map leaves the rest alone.
pub fn Corridor.new(
  span: Segment,
  roughness: Roughness,
  seed: Int,
  take fences: List<Fence>,
  places: Places?,
) -> Corridor {
  claim identical(result.span, span) and identical(result.bounds, reach(span, roughness))
  claim identical(result.fences, fences) and identical(result.roughness, roughness)
  claim result.places == places

  var key = u64.wrap(seed)
  for coordinate in [span.from.x, span.from.y, span.to.x, span.to.y] {
    key = splitmix.next(edit key) ^ coordinate.bits()
  }

  bounds = reach(span, roughness)
  Corridor { span, roughness, bounds, fences, places, key: splitmix.mix(key) }
}

// Returns the points between the span's ends, in order.
pub fn Corridor.bends(self, view: View) -> List<Point> {
  claim identical(result, bends_of(self, view))
  claim every point in result { @permits(point) }

  var points = List<Point>()
  @add_bends(view, edit points)
  proof bends_are_permitted(self, view)
  points
}

fn Corridor.add_bends(self, view: View, edit points: List<Point>) {
  claim identical(points, old points + bends_of(self, view))
  decreases view.depth

  if not view.bends(@span, @roughness) { return }
  (first, second) = @halves() else return
  rest = view.halved()

  // allow(deep-input): Pieces shrink at each level, and floats run out within a few thousand.
  first.add_bends(rest, edit points)
  points.push(first.span.to)
  second.add_bends(rest, edit points)
}

// Returns none if the piece has no room to bend.
fn Corridor.halves(self) -> (Corridor, Corridor)? {
  // The bend is inside this corridor, and so are both of the smaller ones.
  claim if result is some((first, second)) {
    @permits(first.span.to) and first.is_within(self) and second.is_within(self)
  }

  claim if result is some((first, second)) and @is_sound() { @splits_into(first, second) }
  claim if result is some((first, second)) { first.is_within_reach() and second.is_within_reach() }
  claim if result is some((first, second)) {
    is_rounded(first.span.to, @places) and first.places == @places and second.places == @places
  }

  var state = @key
  Bend { point: bend, course } = try @choose_bend(edit state)
  first = Segment { from: @span.from, to: bend }
  second = Segment { from: bend, to: @span.to }
  line = try divider.between_borders(first, second, @places)
  first_bounds = reach(first, @roughness).intersection(@bounds)
  second_bounds = reach(second, @roughness).intersection(@bounds)
  first_fence = Fence { line, obstacle: second_bounds }
  second_fence = Fence { line: line.reversed(), obstacle: first_bounds }
  (
    @half(first, first_bounds, first_fence, splitmix.next(edit state), course),
    @half(second, second_bounds, second_fence, splitmix.next(edit state), course),
  )
}

fn Corridor.half(
  self,
  span: Segment,
  bounds: Bounds,
  new_fence: Fence,
  key: u64,
  course: Course,
) -> Corridor {
  proved require every point: Point {
    if bounds.has(point) { @bounds.has(point) }
  }

  claim result.is_within(self) and identical(result.span, span)
  claim identical(result.bounds, bounds) and result.has_fence(new_fence)
  claim identical(result.roughness, @roughness) and result.places == @places
  claim if @bounds.covers(bounds) { result.is_cut_from(self) }
  claim every fence in result.fences { identical(fence, new_fence) or @has_fence(fence) }

  var fences = @fences.filter(fence => fence.obstacle.overlaps(bounds))
  fences.push(new_fence)
  Corridor { span, roughness: @roughness, bounds, fences, places: @places, key, course }
}
