// What it means to keep to a corridor, and the lemmas that say that an edge does, in any view.

part of corridor

// Says whether the edge may go through a point: it's in the rectangle, and it's on the near side
// of each fence or else clear of that fence's obstacle.
pub spec fn Corridor.permits(self, point: Point) -> Bool {
  opaque

  @bounds.has(point) and every fence in @fences { fence.is_kept_by(point) }
}

spec fn Fence.is_kept_by(self, point: Point) -> Bool {
  opaque

  @line.side_of(point) is :left or not @obstacle.has(point)
}

pub spec fn Fence.shuts_out(self, point: Point) -> Bool {
  @obstacle.has(point) and @line.reversed().turn_to(point) > 0
}

// This is `permits` for any spot, and not only a bend. A fence may touch an end of the span.
pub spec fn Corridor.includes(self, spot: Spot) -> Bool {
  opaque

  spot.is_in(@bounds) and every fence in @fences {
    if spot.is_in(fence.obstacle) { spot.keeps_left(fence.line, @span) }
  }
}

// Says whether a spot is outside the rectangle, or strictly beyond a fence that's there for it.
pub spec fn Corridor.excludes(self, spot: Spot) -> Bool {
  opaque

  not spot.is_in(@bounds) or any fence in @fences {
    spot.is_in(fence.obstacle) and spot.turn_from(fence.line) < 0
  }
}

// Says whether the straight span is in the corridor, and the sides of its fences can be trusted.
pub spec fn Corridor.is_sound(self) -> Bool {
  estimates_are_right()
    and @bounds.has(@span.from)
    and @bounds.has(@span.to)
    and every fence in @fences { fence.line.has_on_left(@span) }
}

pub spec fn Corridor.has_fence(self, fence: Fence) -> Bool {
  any own in @fences { identical(own, fence) }
}

// Says whether two corridors keep to opposite sides of one line, each for the other's sake.
pub spec fn Corridor.is_fenced_from(self, other: Corridor) -> Bool {
  any fence in @fences { @shares(fence, other) }
}

spec fn Corridor.shares(self, fence: Fence, other: Corridor) -> Bool {
  identical(fence.obstacle, other.bounds)
    and other.has_fence(Fence { line: fence.line.reversed(), obstacle: @bounds })
}

// The span's ends, with the bends between them.
pub spec fn Corridor.path(self, view: View) -> [Point] {
  opaque

  claim result.size >= 2
    and identical(result[0], @span.from)
    and identical(result[result.size - 1], @span.to)

  [@span.from] + bends_of(self, view) + [@span.to]
}

// Says whether a point is in the rectangle, and strictly on the near side of every fence.
spec fn Corridor.is_clear(self, point: Point) -> Bool {
  @bounds.has(point)
    and if estimates_are_right() {
      every fence in @fences { fence.line.turn_to(point) > 0 }
    }
}

spec fn Corridor.is_within(self, outer: Corridor) -> Bool {
  every point: Point {
    if @permits(point) { outer.permits(point) }
  }
}

// Returns none if the piece is left straight.
spec fn Corridor.halves_in(self, view: View) -> (Corridor, Corridor)? {
  if view.bends(@span, @roughness) { @halves() } else { none }
}

pub spec fn bends_of(corridor: Corridor, view: View) -> [Point] {
  decreases view.depth

  (first, second) = corridor.halves_in(view) else return []
  bends_of(first, view.halved()) + [first.span.to] + bends_of(second, view.halved())
}

// Two corridors with a fence between them only meet where their spans share an end.
pub proof fn fence_parts(a: Corridor, b: Corridor, spot: Spot) {
  require a.is_fenced_from(b)

  claim if a.includes(spot) and b.includes(spot) {
    spot.is_end_of(a.span) and spot.is_end_of(b.span)
  }
}

// In any view, the whole of every piece is in the corridor.
pub proof fn path_is_included(corridor: Corridor, view: View, spot: Spot) {
  require corridor.is_sound()

  claim if spot.is_on_path(corridor.path(view)) { corridor.includes(spot) }
  decreases view.depth

  path_splits(corridor, view)
  if corridor.halves_in(view) is some((first, second)) {
    path_is_included(first, view.halved(), spot)
    path_is_included(second, view.halved(), spot)
    half_is_included(corridor, first, first.span.to, spot)
    half_is_included(corridor, second, first.span.to, spot)
  } else {
    span_is_included(corridor, spot)
  }
}

// In any view, an edge never crosses or touches itself.
pub proof fn path_is_simple(corridor: Corridor, view: View, spot: Spot) {
  require corridor.is_sound()

  claim spot.is_passed_at_most_once(corridor.path(view))
  decreases view.depth

  if corridor.halves_in(view) is some((first, second)) {
    path_is_simple(first, view.halved(), spot)
    path_is_simple(second, view.halved(), spot)
    path_is_included(first, view.halved(), spot)

    // The second half keeps to its corridor too, so the two can only meet at the bend.
    path_is_included(second, view.halved(), spot)
    halves_meet_at_bend(corridor, first, second, spot)
    once_on_chained_path(spot, first.path(view.halved()), second.path(view.halved()))
  }
}

// In any view, an edge passes a spot outside its corridor on the same side as when it was
// straight.
pub proof fn path_keeps_its_side(corridor: Corridor, view: View, spot: Spot) {
  require corridor.is_sound(), corridor.excludes(spot)

  claim spot.crossings(corridor.path(view)) == spot.crossing(corridor.span)
  decreases view.depth

  path_splits(corridor, view)
  if corridor.halves_in(view) is some((first, second)) {
    half_excludes(corridor, first, spot)
    half_excludes(corridor, second, spot)  // Each half keeps any fence that the spot still needs.
    path_keeps_its_side(first, view.halved(), spot)
    path_keeps_its_side(second, view.halved(), spot)
    crossings_add_up(spot, first.path(view.halved()), second.path(view.halved()))
    excluded_is_not_swept(corridor, first.span.to, spot)
  }
}

proof fn bends_are_permitted(corridor: Corridor, view: View) {
  claim every point in bends_of(corridor, view) { corridor.permits(point) }
  decreases view.depth

  if corridor.halves_in(view) is some((first, second)) {
    bends_are_permitted(first, view.halved())
    bends_are_permitted(second, view.halved())
  }
}

pub proof fn bends_are_rounded(corridor: Corridor, view: View) {
  claim every point in bends_of(corridor, view) { is_rounded(point, corridor.places) }
  decreases view.depth

  if corridor.halves_in(view) is some((first, second)) {
    bends_are_rounded(first, view.halved())
    bends_are_rounded(second, view.halved())
  }
}

pub proof fn bends_are_kept(corridor: Corridor, coarse: View, fine: View) {
  require fine.refines(coarse)

  claim passes_through(bends_of(corridor, fine), bends_of(corridor, coarse))
  decreases coarse.depth

  if corridor.halves_in(coarse) is some((first, second)) {
    bends_are_kept(first, coarse.halved(), fine.halved())
    bends_are_kept(second, coarse.halved(), fine.halved())
    bend = [first.span.to]

    // The first half is chained to the bend, and then both to the second half.
    chains_pass_through(
      bends_of(first, fine.halved()),
      bends_of(first, coarse.halved()),
      bend,
      bend,
    )
    chains_pass_through(
      bends_of(first, fine.halved()) + bend,
      bends_of(first, coarse.halved()) + bend,
      bends_of(second, fine.halved()),
      bends_of(second, coarse.halved()),
    )
  }
}
