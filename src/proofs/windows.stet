// A window changes nothing inside itself, since a piece that it leaves straight could never have
// wandered there.

part of corridor

pub proof fn window_keeps_path(corridor: Corridor, view: View, spot: Spot) {
  spec whole = view.without_window()

  require corridor.is_sound(), corridor.is_within_reach(), view.shows(spot)

  claim spot.sees_alike(corridor.path(view), corridor.path(whole))

  decreases view.depth

  path_splits(corridor, view)
  path_splits(corridor, whole)
  if corridor.halves_in(view) is some((first, second)) {
    window_keeps_path(first, view.halved(), spot)
    window_keeps_path(second, view.halved(), spot)
    chained_paths_add_up(spot, first.path(view.halved()), second.path(view.halved()))
    chained_paths_add_up(spot, first.path(whole.halved()), second.path(whole.halved()))
  } else if corridor.halves_in(whole) is not none {
    window_is_out_of_reach(corridor, view, spot)
    path_is_included(corridor, view, spot)
    path_is_included(corridor, whole, spot)  // So neither path goes through the spot.
    path_keeps_its_side(corridor, view, spot)
    path_keeps_its_side(corridor, whole, spot)  // Both pass it as the straight piece does.
  }
}

proof fn window_is_out_of_reach(corridor: Corridor, view: View, spot: Spot) {
  spec area = reach(corridor.span, corridor.roughness)

  require corridor.is_within_reach(), view.shows(spot)
  require view.window is some(window) and not area.overlaps(window)

  claim corridor.excludes(spot) and not corridor.includes(spot)

  bounds_nest(spot, corridor.bounds, area)
  if view.window is some(window) { bounds_meet(spot, area, window) }
}

pub spec fn Corridor.is_within_reach(self) -> Bool { reach(@span, @roughness).covers(@bounds) }
