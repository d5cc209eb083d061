// Bends one edge, again and again, inside a corridor of its own.
//
// A corridor is a rectangle that fences cut down to a convex shape. A bend is a point inside it,
// so the triangle that the edge sweeps as it moves to the bend is inside it too. Each half then
// gets a smaller rectangle, and a new fence between it and the other half.
//
// A fence stands between the edge and one obstacle, which stays within a rectangle of its own. A
// piece of the edge drops the fence once the two rectangles no longer overlap. So the wandering
// narrows beside a small obstacle, and not along the whole edge.
//
// With places, each fence between borders has to hold in the decimals that are printed, as well as
// in the floats. So the same reasoning keeps a saved map's borders apart.

part proofs/corridors, proofs/pieces, proofs/windows

import splitmix
import ./bounds { Bounds }
import ./divider
import ./plane { Point, Segment, direction, estimates_are_right, turned_right }
import ./printed
import ./rounding { Places, is_rounded, last_place, rounded }
import ./spot {
  Spot, bounds_meet, bounds_nest, crossings_add_up, joined_paths_add_up, once_on_joined_path,
  sides_swap, shares_side, stays_in_bounds, stays_on_left, sweeps_in_bounds, sweeps_on_left,
}
import ./subsequence { joined, passes_through }
import ./view { View }

// These are fractions of a piece's length. At a roughness of 1, a bend may be `max_offset` to one
// side, and it and all the later ones stay within `max_reach`.
const max_offset = 0.4
const max_reach = 0.5
const max_slide = 0.12  // A bend may be this far along the piece from its middle.

// A bend goes at most this part of the way to a fence, which leaves room for later ones.
const share_of_room = 0.75

// A bend that doesn't fit is tried again on the other side, a little closer in.
const retreat = -0.7
const max_tries = 24

// Rounding moves a point by under 0.71 last places, so a bend that's this many from its piece stays
// on the same side of it.
const least_offset = 0.75

// On a piece that's fewer last places long than this, such a bend would be a spike.
const least_length = 4.0

pub type Roughness = F64 where 0.0 <= it <= 1.0

// The edge keeps to the left of the line, for the sake of something that's within `obstacle`.
pub data Fence { line: Segment, obstacle: Bounds }

pub type Corridor {
  pub readonly span: Segment,
  pub readonly roughness: Roughness,
  pub readonly bounds: Bounds,
  pub readonly fences: List<Fence>,
  pub readonly places: Places?,
  // Each piece has its own random numbers, so its bend is the same however deep the drawing goes.
  key: u64,
  course: Course = :unbent,
}

// What became of the edge on the way to a piece. It's `flat` while each bend has been rounded back
// onto the straight line.
type Course = unbent | flat | wandering

// Returns the rectangle that an edge stays within, at every depth.
pub fn reach(span: Segment, roughness: Roughness) -> Bounds {
  claim span.has_nan() or (result.has(span.from) and result.has(span.to))

  Bounds.of_segment(span).grown(span.length() * roughness * max_reach)
}

// Each fence must have the span on its left. The bends depend on where the span is, and not on its
// position in any list, so that editing one part of a map leaves the rest alone.
pub fn Corridor.new(
  span: Segment,
  roughness: Roughness,
  seed: Int,
  take fences: List<Fence>,
  places: Places? = none,
) -> Corridor {
  claim identical(result.span, span) and identical(result.bounds, reach(span, roughness))
  claim identical(result.fences, fences) and identical(result.roughness, roughness)
  claim result.places == places

  var key = u64.wrap(seed)
  for coordinate in [span.from.x, span.from.y, span.to.x, span.to.y] {
    key = splitmix.next(edit key) ^ coordinate.bits()
  }

  bounds = reach(span, roughness)
  Corridor { span, roughness, bounds, fences, places, key: splitmix.mix(key) }
}

// Returns the points between the span's ends, in order.
pub fn Corridor.bends(self, view: View) -> List<Point> {
  claim identical(result, bends_of(self, view))
  claim every point in result { @permits(point) }

  var points = List<Point>()
  @add_bends(view, edit points)
  proof bends_are_permitted(self, view)
  points
}

fn Corridor.add_bends(self, view: View, edit points: List<Point>) {
  claim identical(points, old points + bends_of(self, view))
  decreases view.depth

  if not view.bends(@span, @roughness) { return }
  (first, second) = @halves() else return
  rest = view.halved()

  // allow(deep-input): Pieces shrink at each level, and floats run out within a few thousand.
  first.add_bends(rest, edit points)
  points.push(first.span.to)
  second.add_bends(rest, edit points)
}

// Returns none if the piece has no room to bend.
fn Corridor.halves(self) -> (Corridor, Corridor)? {
  // The bend is inside this corridor, and so are both of the smaller ones.
  claim if result is some((first, second)) {
    @permits(first.span.to) and first.is_within(self) and second.is_within(self)
  }

  claim if result is some((first, second)) and @is_sound() { @splits_into(first, second) }
  claim if result is some((first, second)) { first.is_within_reach() and second.is_within_reach() }
  claim if result is some((first, second)) {
    is_rounded(first.span.to, @places) and first.places == @places and second.places == @places
  }

  var state = @key
  bend = try @choose_bend(edit state)
  first = Segment { from: @span.from, to: bend }
  second = Segment { from: bend, to: @span.to }
  line = try divider.between(first, second)
  if @places is not none and not divider.holds_in_print(line, first, second) { return none }
  first_bounds = reach(first, @roughness).intersection(@bounds)
  second_bounds = reach(second, @roughness).intersection(@bounds)
  first_fence = Fence { line, obstacle: second_bounds }
  second_fence = Fence { line: line.reversed(), obstacle: first_bounds }
  course: Course = if @stays_flat_at(bend) { :flat } else { :wandering }
  (
    @half(first, first_bounds, first_fence, splitmix.next(edit state), course),
    @half(second, second_bounds, second_fence, splitmix.next(edit state), course),
  )
}

fn Corridor.half(
  self,
  span: Segment,
  bounds: Bounds,
  new_fence: Fence,
  key: u64,
  course: Course,
) -> Corridor {
  proved require every point: Point {
    if bounds.has(point) { @bounds.has(point) }
  }

  claim result.is_within(self) and identical(result.span, span)
  claim identical(result.bounds, bounds) and result.has_fence(new_fence)
  claim identical(result.roughness, @roughness) and result.places == @places
  claim if @bounds.covers(bounds) { result.is_cut_from(self) }
  claim every fence in result.fences { identical(fence, new_fence) or @has_fence(fence) }

  var fences = @fences.filter(fence => fence.obstacle.overlaps(bounds))
  fences.push(new_fence)
  Corridor { span, roughness: @roughness, bounds, fences, places: @places, key, course }
}

// Returns none if the corridor is too narrow to hold a float near its middle, or one with few
// enough places. A bend is rounded before it's checked, since rounding can take it across a fence.
fn Corridor.choose_bend(self, edit state: u64) -> Point? {
  claim if result is some(bend) {
    @permits(bend) and @is_clear(bend) and is_rounded(bend, @places)
  }

  bend = @random_bend(edit state) else return @least_bend()

  // An edge's first bend may be rounded flat, but if the next were too, it might never wander.
  if @course is :flat and @stays_flat_at(bend) { @least_bend() else bend } else { bend }
}

fn Corridor.stays_flat_at(self, bend: Point) -> Bool {
  @places is not none and @course is not :wandering and printed.is_in_line(@span, bend)
}

fn Corridor.random_bend(self, edit state: u64) -> Point? {
  along = @span.to - @span.from
  middle = @span.from + along * (0.5 + max_slide * signed_fraction(edit state))
  var offset = turned_right(along) * (@roughness * max_offset * signed_fraction(edit state))
  for _ in 0..max_tries {
    if @bend_at(middle, offset) is some(bend) { return bend }
    offset = offset * retreat
  }

  last_resort = rounded(middle, @places)
  if @can_bend_at(last_resort) { last_resort } else { none }
}

// Every random try can be too wide for the room, or so slight that it's rounded to the side that
// has none. This steps just far enough to each side in turn.
fn Corridor.least_bend(self) -> Point? {
  unit = last_place(try @places)
  if @span.length() < least_length * unit { return none }
  step = least_offset * unit
  middle = (@span.from + @span.to) * 0.5
  aside = turned_right(direction(@span.from, @span.to)) * if @key % 2 == 0 { step } else { -step }
  @bend_at(middle, aside) else @bend_at(middle, -aside)
}

fn Corridor.bend_at(self, middle: Point, offset: Point) -> Point? {
  bend = rounded(middle + offset, @places)
  if @has(middle + offset / share_of_room) and @can_bend_at(bend) { bend } else { none }
}

fn Corridor.can_bend_at(self, bend: Point) -> Bool {
  @has(bend) and (@places is none or @fences.all(fence => printed.keeps_side(fence.line, bend)))
}

fn Corridor.has(self, point: Point) -> Bool {
  claim if result { @permits(point) and @is_clear(point) }

  @bounds.has(point) and @fences.all(fence => fence.line.side_of(point) is :left)
}

// Returns a random number from -1 to 1.
fn signed_fraction(edit state: u64) -> F64 {
  F64(splitmix.next(edit state) >> 11) / F64(1 << 52) - 1.0
}
