// Chooses where a piece bends. These points are tried in order, and the first that fits is taken:
//
// 1. A random point beside the piece's middle, and then others that are ever closer in, on each
//    side in turn.
// 2. That middle itself.
// 3. With places, the least step to one side of the exact middle, and then to the other. These also
//    go ahead of the rest if the edge would otherwise be rounded flat twice in a row.
//
// A point fits if it's in the corridor. With places, it's rounded first, and has to be in the
// corridor both as floats and as printed. A point that's off to one side must also leave room
// beyond it for later bends.

part of corridor

// These are fractions of a piece's length.
const max_offset = 0.4  // At a roughness of 1, a bend may be this far to one side.
const max_slide = 0.12  // A bend may be this far along the piece from its middle.

// A bend goes at most this part of the way to a fence, which leaves room for later ones.
const share_of_room = 0.75

// A bend that doesn't fit is tried again on the other side, a little closer in.
const retreat = -0.7
const max_tries = 24

// Rounding moves a point by under 0.71 last places, so a bend that's this many from its piece stays
// on the same side of it.
const least_offset = 0.75

// On a piece that's fewer last places long than this, such a bend would be a spike.
const least_length = 4.0

// What became of the edge on the way to a piece. It's `flat` while each bend has been rounded back
// onto the straight line.
type Course = unbent | flat | wandering

// `course` is for the piece's two halves.
type Bend { point: Point, course: Course }

// Returns none if nothing that's tried fits.
fn Corridor.choose_bend(self, edit state: u64) -> Bend? {
  claim if result is some(bend) {
    @permits(bend.point) and @is_clear(bend.point) and is_rounded(bend.point, @places)
  }

  places = @places else {
    point = try @random_bend(edit state, aim => @fit_as_is(aim))
    return Bend { point, course: :wandering }
  }

  random =
    @random_bend(edit state, aim => @fit_rounded(aim, places)).map(point => @with_course(point))

  // An edge's first bend may be rounded flat, but if the next were too, it might never wander.
  if random is some(bend) and not (@course is :flat and bend.course is :flat) { return bend }
  @least_bend(places).map(point => @with_course(point)) else random
}

// `fit` returns the bend for a point that's aimed at, or none if it doesn't fit.
fn Corridor.random_bend(self, edit state: u64, fit: fn(Point) -> Point?) -> Point? {
  along = @span.to - @span.from
  middle = @span.from + along * (0.5 + max_slide * signed_fraction(edit state))
  var offset = turned_right(along) * (@roughness * max_offset * signed_fraction(edit state))
  for _ in 0..max_tries {
    if @leaves_room(middle, offset) and fit(middle + offset) is some(bend) { return bend }
    offset = offset * retreat
  }

  fit(middle)
}

// Every random try can be too wide for the room, or so slight that it's rounded to the side that
// has none. This steps just far enough to each side in turn.
fn Corridor.least_bend(self, places: Places) -> Point? {
  unit = last_place(places)
  if @span.length() < least_length * unit { return none }
  step = least_offset * unit
  middle = (@span.from + @span.to) * 0.5
  aside = turned_right(direction(@span.from, @span.to)) * if @key % 2 == 0 { step } else { -step }
  for offset in [aside, -aside] {
    if @leaves_room(middle, offset) and @fit_rounded(middle + offset, places) is some(bend) {
      return bend
    }
  }

  none
}

fn Corridor.fit_as_is(self, aim: Point) -> Point? {
  if @has(aim) { aim } else { none }
}

// A bend is rounded before it's checked, since rounding can take it across a fence.
fn Corridor.fit_rounded(self, aim: Point, places: Places) -> Point? {
  bend = rounded(aim, places)
  fits = @has(bend) and @fences.all(fence => printed.keeps_side(fence.line, bend))
  if fits { bend } else { none }
}

fn Corridor.leaves_room(self, middle: Point, offset: Point) -> Bool {
  @has(middle + offset / share_of_room)
}

fn Corridor.has(self, point: Point) -> Bool {
  claim if result { @permits(point) and @is_clear(point) }

  @bounds.has(point) and @fences.all(fence => fence.line.side_of(point) is :left)
}

// Notes whether a rounded point leaves the edge flat.
fn Corridor.with_course(self, point: Point) -> Bend {
  is_flat = @course is not :wandering and printed.is_in_line(@span, point)
  Bend { point, course: if is_flat { :flat } else { :wandering } }
}

// Returns a random number from -1 to 1.
fn signed_fraction(edit state: u64) -> F64 {
  F64(splitmix.next(edit state) >> 11) / F64(1 << 52) - 1.0
}
