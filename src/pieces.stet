// Turns what a correlator says about each piece of a splice into its depths and points, and back.
import error
import ./ends { End }
import ./geometry { CoreId, CoreNumber, Depth, Meters, Point }
import ./lookups { KnownScale }
import ./names { Name }
import ./placement { PlacedCore }
import ./splice { Piece }
import ./state { State }

pub data GivenPiece {
  hole: Name,
  core: CoreNumber,
  top_m: Depth? = none,
  bottom_m: Depth? = none,
  top: Point? = none,
  bottom: Point? = none,
}
  where (top_m is none) != (top is none), "must have either top_m or top",
    (bottom_m is none) != (bottom is none), "must have either bottom_m or bottom",
    are_in_order(top_m, bottom_m), "must have its top above its bottom"

fn are_in_order(top: Depth?, bottom: Depth?) -> Bool {
  (some(upper), some(lower)) = (top, bottom) else return true
  upper < lower
}

pub fn GivenPiece.id(self) -> CoreId { CoreId { hole: @hole, core: @core } }

pub fn GivenPiece.on_scale(self, state: State, scale: KnownScale) -> Piece {
  placed = scale.place(state, @id(), lookups.core_named(state, @id()))
  between(@id(), placed, given_end(placed, @top_m, @top), given_end(placed, @bottom_m, @bottom))
}

fn given_end(placed: PlacedCore, depth: Depth?, point: Point?) -> End {
  if depth is some(given) { return End { depth: given, point: none } }
  sent = point else panic("an end has either a depth or a point")
  found = lookups.point_in(placed.core, sent.section, sent.offset)
  End { depth: placed.depth_of(found), point: found }
}

pub fn carry(state: State, piece: Piece, from: KnownScale, to: KnownScale) -> Piece {
  // Rule 11 in NOTES.md, for what a reader is shown.
  claim if succeeds {
    before = view(state, from, piece)
    after = view(state, to, result)
    result.core == piece.core
      and after.top == before.top
      and after.bottom == before.bottom
      and after.top_m - before.top_m == shift_of(state, piece.core, before.top, from, to)
      and after.bottom_m - before.bottom_m == shift_of(state, piece.core, before.bottom, from, to)
  }

  core = lookups.referenced_core(state, piece.core)
  (was, now) = (from.place(state, piece.core, core), to.place(state, piece.core, core))
  (top, bottom) = (End.top_of(piece), End.bottom_of(piece))
  between(piece.core, now, top.carried(was, now), bottom.carried(was, now))
}

// How much deeper the point is on one scale than on the other, if it exists.
spec fn shift_of(
  state: State,
  id: CoreId,
  point: Point,
  from: KnownScale,
  to: KnownScale,
) -> Meters? {
  core = (try state.cores.row(id)).core
  if not core.has(point) { return none }
  to.place(state, id, core).depth_of(point) - from.place(state, id, core).depth_of(point)
}

// Nothing is trimmed or extended to fit.
fn between(core: CoreId, placed: PlacedCore, top: End, bottom: End) -> Piece {
  if top.depth >= bottom.depth {
    fail error.new(
      422,
      "has its top at {top.depth} m, which isn't above its bottom at {bottom.depth} m",
      code: "empty_piece",
    )
  }

  // A piece that ran past the end of its core would hide a gap.
  if not top.is_in(placed) or not bottom.is_in(placed) {
    fail error.new(
      422,
      "goes beyond its core, which is at {placed.top()} to {placed.bottom()} m",
      code: "outside_core",
    )
  }

  (some(upper), some(lower)) = (Depth.of(top.depth), Depth.of(bottom.depth))
    else fail error.new(422, "has an end beyond 100 km", code: "too_deep")
  Piece { core, top: upper, bottom: lower, top_point: top.point, bottom_point: bottom.point }
}

pub data PieceView {
  hole: Name,
  core: CoreNumber,
  top_m: Depth,
  bottom_m: Depth,
  is_tied: Bool,  // whether the splice's scale lists its core
  top: Point,
  bottom: Point,
}

pub fn view(state: State, scale: KnownScale, piece: Piece) -> PieceView {
  placed = scale.place(state, piece.core, lookups.referenced_core(state, piece.core))
  PieceView {
    hole: piece.core.hole,
    core: piece.core.core,
    top_m: piece.top,
    bottom_m: piece.bottom,
    is_tied: scale.lists(state, piece.core),
    top: End.top_of(piece).point_in(placed),
    bottom: End.bottom_of(piece).point_in(placed),
  }
}
