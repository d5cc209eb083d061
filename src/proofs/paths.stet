// What holds of a path that's reversed, or made of two others that are chained end to start.

part of spot

pub proof fn on_one_piece(spot: Spot, segment: Segment) {
  claim spot.is_on_path([segment.from, segment.to]) == spot.is_on(segment)
}

pub proof fn once_on_chained_path(spot: Spot, first: [Point], second: [Point]) {
  require leads_into(first, second), first.size >= 2, second.size >= 2
  require spot.is_passed_at_most_once(first), spot.is_passed_at_most_once(second)
  require if spot.is_on_path(first) and spot.is_on_path(second) {
    spot.is_at(second[0]) and not spot.is_at(first[0]) and not spot.is_at(second[second.size - 1])
  }

  claim spot.is_passed_at_most_once(first + second[1..])

  pieces_of_chained_path(spot, first, second)
  ends_are_on_path(spot, first)
  ends_are_on_path(spot, second)
}

pub proof fn crossings_add_up(spot: Spot, first: [Point], second: [Point]) {
  require leads_into(first, second)

  claim spot.crossings(first + second[1..]) == spot.crossings(first) + spot.crossings(second)
  decreases second.size

  if second.size > 1 { crossings_add_up(spot, first, second[..second.size - 1]) }
}

pub proof fn chained_paths_add_up(spot: Spot, first: [Point], second: [Point]) {
  spec whole = first + second[1..]

  require leads_into(first, second)

  claim spot.is_on_path(whole) == (spot.is_on_path(first) or spot.is_on_path(second))
  claim spot.crossings(whole) == spot.crossings(first) + spot.crossings(second)
}

pub proof fn on_reversed_segment(spot: Spot, segment: Segment) {
  claim spot.is_on(segment.reversed()) == spot.is_on(segment)
}

pub proof fn on_reversed_path(spot: Spot, path: [Point]) {
  claim spot.is_on_path(path.reversed()) == spot.is_on_path(path)

  prove every piece in 0..path.size {
    spot.is_on_piece(path, piece) == spot.is_on_piece(path.reversed(), path.size - 2 - piece)
  }
}

pub proof fn crossings_reverse(spot: Spot, path: [Point]) {
  claim spot.crossings(path.reversed()) == -spot.crossings(path)
  decreases path.size

  if path.size > 1 {
    last = Segment { from: path[path.size - 2], to: path[path.size - 1] }
    before = path[..path.size - 1]
    prove spot.crossing(last.reversed()) == -spot.crossing(last)
    crossings_reverse(spot, before)
    crossings_add_up(spot, [last.to, last.from], before.reversed())
  }
}

proof fn ends_are_on_path(spot: Spot, path: [Point]) {
  spec last = path.size - 1

  require path.size >= 2

  claim if spot.is_at(path[0]) { spot.is_on_piece(path, 0) }
  claim if spot.is_at(path[last]) { spot.is_on_piece(path, last - 1) }
}

proof fn pieces_of_chained_path(spot: Spot, first: [Point], second: [Point]) {
  require leads_into(first, second)

  claim every piece in 0..first.size + second.size {
    if spot.is_on_piece(first + second[1..], piece) {
      spot.is_on_piece(first, piece) or spot.is_on_piece(second, piece - first.size + 1)
    }
  }
}

pub spec fn leads_into(first: [Point], second: [Point]) -> Bool {
  first.size > 0 and second.size > 0 and identical(first[first.size - 1], second[0])
}
