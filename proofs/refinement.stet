// The steps that take `finer_keeps_coarser` from one edge to a whole ring.

part of rugged

spec fn RoughMap.keeps_points(self, boundary: Boundary, coarse: View, fine: View) -> Bool {
  passes_through(@ring(boundary.outline, fine), @ring(boundary.outline, coarse))
    and every hole in boundary.holes { passes_through(@ring(hole, fine), @ring(hole, coarse)) }
}

proof fn rings_are_kept(map: RoughMap, boundary: Boundary, coarse: View, fine: View) {
  require fine.refines(coarse)

  claim map.keeps_points(boundary, coarse, fine)

  ring_is_kept(map, boundary.outline, coarse, fine)
}

proof fn ring_is_kept(map: RoughMap, steps: [Step], coarse: View, fine: View) {
  require fine.refines(coarse)

  claim passes_through(map.ring(steps, fine), map.ring(steps, coarse))
  decreases steps.size

  if steps.last() is some(last) {
    before = steps[..steps.size - 1]
    ring_is_kept(map, before, coarse, fine)
    stretch_is_kept(map, last, coarse, fine)
    chains_pass_through(
      map.ring(before, fine),
      map.ring(before, coarse),
      map.stretch(last, fine),
      map.stretch(last, coarse),
    )
  }
}

proof fn stretch_is_kept(map: RoughMap, step: Step, coarse: View, fine: View) {
  require fine.refines(coarse)

  claim passes_through(map.stretch(step, fine), map.stretch(step, coarse))

  if map.survey.corridor(step.edge) is some(found) { bends_are_kept(found, coarse, fine) }
  reversal_passes_through(
    map.survey.bends_at(step.edge, fine),
    map.survey.bends_at(step.edge, coarse),
  )
}
