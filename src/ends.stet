// The ends of a splice's pieces. Each has both a depth on the splice's scale and a point in its
// core.
import ./geometry { Meters, Point }
import ./placement { PlacedCore }
import ./splice { Piece }

// `point` is none if the end was given as a depth.
pub data End { depth: Meters, point: Point? }

pub fn End.top_of(piece: Piece) -> End { End { depth: piece.top, point: piece.top_point } }

pub fn End.bottom_of(piece: Piece) -> End { End { depth: piece.bottom, point: piece.bottom_point } }

pub fn End.is_in(self, placed: PlacedCore) -> Bool {
  placed.top() <= @depth <= placed.bottom()
    and (@point is not some(point) or placed.core.has(point))
}

// A depth's point is the one that a conversion gives.
pub fn End.point_in(self, placed: PlacedCore) -> Point {
  @point else placed.point_at(@depth) else panic("a saved piece lies within its core")
}

// The end keeps its point, and moves as far as that point does. Its depth may be above the
// point's own, so working either out afresh from the other would move the end at each carry.
pub fn End.carried(self, from: PlacedCore, to: PlacedCore) -> End {
  point = @point_in(from)
  End { depth: @depth + (to.depth_of(point) - from.depth_of(point)), point }
}

// Nothing drifts. By induction, an end is where one carry from its first scale would have put it,
// however many it has been through.
pub proof fn carrying_twice_is_carrying_once(
  end: End,
  a: PlacedCore,
  b: PlacedCore,
  c: PlacedCore,
) {
  require end.is_in(a), identical(a.core, b.core), identical(a.core, c.core)
  claim end.carried(a, b).carried(b, c) == end.carried(a, c)
  claim end.carried(a, b).carried(b, a).depth == end.depth
}
