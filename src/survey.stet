// Gives each edge of a map its corridor, fenced off from every edge and landmark within its reach.
//
// A corridor is worked out when it's asked for, since all of a map's fences together would take
// many times the memory of the map.

import ./bounds { Bounds }
import ./bounds_tree { BoundsTree }
import ./corridor { Corridor, Fence, Roughness, bends_of, reach }
import ./divider
import ./plane { Point, Segment, precedes }

pub data RoughEdge { span: Segment, roughness: Roughness }

pub type Survey {
  edges: List<RoughEdge>,
  reaches: BoundsTree,
  landmarks: List<Point>,
  landmark_tree: BoundsTree,
  seed: Int,
}

// The edges mustn't collide with each other or with a landmark.
pub fn Survey.new(take edges: List<RoughEdge>, take landmarks: List<Point>, seed: Int) -> Survey {
  reaches = BoundsTree(edges.map(edge => reach(edge.span, edge.roughness)))
  landmark_tree = BoundsTree(landmarks.map(Bounds.of_point))
  Survey { edges, reaches, landmarks, landmark_tree, seed }
}

// Returns the points between an edge's ends, in order.
pub fn Survey.bends(self, edge: Size, depth: Size) -> List<Point> {
  claim identical(result, @bends_at(edge, depth))

  corridor = @corridor(edge) else return []
  corridor.bends(depth)
}

pub spec fn Survey.bends_at(self, edge: Size, depth: Size) -> [Point] {
  opaque

  corridor = @corridor(edge) else return []
  bends_of(corridor, depth)
}

// Returns none for an edge that stays straight, since its roughness is 0 or there's no room for
// one of its fences. If that fence is with another edge, the other one stays straight too.
pub fn Survey.corridor(self, position: Size) -> Corridor? {
  edge = @edges[position]
  if edge.roughness == 0.0 { return none }
  Corridor(edge.span, edge.roughness, @seed, try @fences_around(edge))
}

fn Survey.fences_around(self, edge: RoughEdge) -> List<Fence>? {
  area = reach(edge.span, edge.roughness)
  var fences = List<Fence>()
  for i in @reaches.overlapping(area) {
    other = @edges[i]
    if other.span == edge.span { continue }
    line = try line_between(edge.span, other.span)
    fences.push(Fence { line, obstacle: reach(other.span, other.roughness) })
  }

  for i in @landmark_tree.overlapping(area) {
    landmark = @landmarks[i]
    line = try divider.between(edge.span, Segment { from: landmark, to: landmark })
    fences.push(Fence { line, obstacle: Bounds.of_point(landmark) })
  }

  fences
}

// Two edges have to get the very same line, whichever of them asks, so they're put in order first.
fn line_between(own: Segment, other: Segment) -> Segment? {
  is_first = if own.from == other.from {
    precedes(own.to, other.to)
  } else {
    precedes(own.from, other.from)
  }

  if is_first { divider.between(own, other) } else { (try divider.between(other, own)).reversed() }
}
