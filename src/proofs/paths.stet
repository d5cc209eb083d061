// What holds of a path that's made of two others, the second starting where the first ends.

part of spot

pub proof fn on_one_piece(spot: Spot, segment: Segment) {
  claim spot.is_on_path([segment.from, segment.to]) == spot.is_on(segment)

  prove spot.is_on_piece([segment.from, segment.to], 0) == spot.is_on(segment)
}

pub proof fn on_joined_path(spot: Spot, first: [Point], second: [Point]) {
  require leads_into(first, second)

  claim if spot.is_on_path(first + second[1..]) {
    spot.is_on_path(first) or spot.is_on_path(second)
  }

  pieces_of_joined_path(spot, first, second)
}

proof fn pieces_of_joined_path(spot: Spot, first: [Point], second: [Point]) {
  require leads_into(first, second)

  claim every piece in 0..first.size + second.size {
    if spot.is_on_piece(first + second[1..], piece) {
      spot.is_on_piece(first, piece) or spot.is_on_piece(second, piece - first.size + 1)
    }
  }
}

pub spec fn leads_into(first: [Point], second: [Point]) -> Bool {
  first.size > 0 and second.size > 0 and identical(first[first.size - 1], second[0])
}
