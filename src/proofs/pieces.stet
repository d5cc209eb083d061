// The steps that take a corridor's claims from one bend to all the pieces in any view.

part of corridor

// This is all that the proofs need to know of `halves`.
spec fn Corridor.splits_into(self, first: Corridor, second: Corridor) -> Bool {
  opaque

  bend = first.span.to
  identical(first.span.from, @span.from)
    and identical(second.span, Segment { from: bend, to: @span.to })
    and (every fence in @fences { fence.line.turn_to(bend) > 0 })
    and first.is_sound()
    and first.is_cut_from(self)
    and second.is_sound()
    and second.is_cut_from(self)
    and first.is_fenced_from(second)
}

spec fn Corridor.is_cut_from(self, outer: Corridor) -> Bool {
  opaque

  outer.bounds.covers(@bounds) and every fence in outer.fences {
    if fence.obstacle.overlaps(@bounds) { @has_fence(fence) }
  }
}

proof fn path_splits(corridor: Corridor, view: View) {
  claim if corridor.halves_in(view) is some((first, second)) {
    if corridor.is_sound() {
      identical(corridor.path(view), first.path(view.halved()) + second.path(view.halved())[1..])
    }
  } else {
    identical(corridor.path(view), [corridor.span.from, corridor.span.to])
  }
}

proof fn span_is_included(corridor: Corridor, spot: Spot) {
  claim if corridor.is_sound() and spot.is_on(corridor.span) { corridor.includes(spot) }

  if corridor.is_sound() and spot.is_on(corridor.span) {
    stays_in_bounds(spot, corridor.span, corridor.bounds)
    prove every fence in corridor.fences { spot.keeps_left(fence.line, corridor.span) } by {
      stays_on_left(spot, corridor.span, fence.line)
    }
  }
}

proof fn half_is_included(corridor: Corridor, half: Corridor, bend: Point, spot: Spot) {
  require half.is_cut_from(corridor),
    every fence in corridor.fences { fence.line.turn_to(bend) > 0 }
  require if spot.is_end_of(half.span) { spot.is_end_of(corridor.span) or spot.is_at(bend) }

  claim if half.includes(spot) { corridor.includes(spot) }

  if half.includes(spot) {
    bounds_nest(spot, half.bounds, corridor.bounds)
    prove every fence in corridor.fences {
      if spot.is_in(fence.obstacle) { spot.keeps_left(fence.line, corridor.span) }
    } by {
      bounds_meet(spot, fence.obstacle, half.bounds)
      shares_side(spot, bend, fence.line)
    }
  }
}

proof fn halves_meet_at_bend(corridor: Corridor, first: Corridor, second: Corridor, spot: Spot) {
  require corridor.splits_into(first, second)

  claim if first.includes(spot) and second.includes(spot) {
    spot.is_at(first.span.to) and not spot.is_end_of(corridor.span)
  }

  // The bend is on the fence between the halves, so their other ends aren't.
  if first.fences.first_where(fence => first.shares(fence, second)) is some(fence) {
    sides_swap(spot, first.span.to, fence.line)
    shares_side(spot, first.span.from, fence.line)
    shares_side(spot, second.span.to, fence.line.reversed())
  }
}

proof fn half_excludes(corridor: Corridor, half: Corridor, spot: Spot) {
  require half.is_cut_from(corridor), corridor.excludes(spot)

  claim half.excludes(spot)

  bounds_nest(spot, half.bounds, corridor.bounds)
  prove every fence in corridor.fences {
    if spot.is_in(fence.obstacle) and spot.is_in(half.bounds) { half.has_fence(fence) }
  } by {
    bounds_meet(spot, fence.obstacle, half.bounds)
  }
}

proof fn excluded_is_not_swept(corridor: Corridor, bend: Point, spot: Spot) {
  require corridor.is_sound(), corridor.is_clear(bend), corridor.excludes(spot)

  claim not spot.is_swept(corridor.span, bend)

  sweeps_in_bounds(spot, corridor.span, bend, corridor.bounds)
  prove every fence in corridor.fences {
    if spot.is_swept(corridor.span, bend) { spot.turn_from(fence.line) >= 0 }
  } by {
    sweeps_on_left(spot, corridor.span, bend, fence.line)
  }
}
