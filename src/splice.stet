// A continuous record, or splice: pieces of cores, laid end to end along one scale.
import server/store
import ./geometry { CoreId, Depth, Meters, Point }

// The depths are on the splice's scale. An end that was given as a depth is saved with no point,
// and src/ends.stet works that out.
pub data Piece {
  core: CoreId,
  top: Depth,
  bottom: Depth,
  top_point: Point? = none,
  bottom_point: Point? = none,
} where top < bottom

// These are the names that saved data has.
pub Piece is store.Row {
  top_point as "top_spot"
  bottom_point as "bottom_spot"
}

pub type Splice { pub readonly pieces: List<Piece> }
  claim not @pieces.is_empty()
  claim every i in 1..@pieces.size { @pieces[i - 1].bottom <= @pieces[i].top }

pub Splice is store.Row, Equal

// The pieces may come in any order, and may touch. Returns none if two of them overlap.
pub fn Splice.of(pieces: [Piece]) -> Splice? {
  claim (result is not none) == (not pieces.is_empty() and none_overlap(pieces))
  claim if result is some(splice) { is_permutation(splice.pieces, pieces) }

  sorted = pieces.sorted_by(piece => piece.top)
  if sorted.is_empty() { return none }
  for i in 1..sorted.size {
    invariant every j in 0..i {
      every k in 0..j { sorted[k].bottom <= sorted[j].top }
    }

    if sorted[i].top < sorted[i - 1].bottom { return none }
  }

  Splice { pieces: sorted }
}

spec fn are_apart(a: Piece, b: Piece) -> Bool { a.bottom <= b.top or b.bottom <= a.top }

spec fn none_overlap(pieces: [Piece]) -> Bool {
  every i in 0..pieces.size {
    every j in 0..i { are_apart(pieces[j], pieces[i]) }
  }
}

// Two pieces, which share the depths from the lower one's top down to `bottom()`.
pub data Overlap { upper: Piece, lower: Piece }

pub fn Overlap.bottom(self) -> Depth { min(@upper.bottom, @lower.bottom) }

// Says why `Splice.of` refuses these pieces.
pub fn shallowest_overlap(pieces: [Piece]) -> Overlap? {
  claim (result is none) == none_overlap(pieces)
  claim if result is some(found) {
    pieces.has(found.upper)
      and pieces.has(found.lower)
      and found.upper.top <= found.lower.top < found.bottom()
  }

  claim if result is some(found) {
    every i in 0..pieces.size {
      every j in 0..i {
        are_apart(pieces[j], pieces[i]) or found.lower.top <= max(pieces[j].top, pieces[i].top)
      }
    }
  }

  sorted = pieces.sorted_by(piece => piece.top)
  for i in 1..sorted.size {
    invariant every j in 0..i {
      every k in 0..j { sorted[k].bottom <= sorted[j].top }
    }

    (upper, lower) = (sorted[i - 1], sorted[i])
    if lower.top < upper.bottom { return Overlap { upper, lower } }
  }

  none
}

pub fn Splice.top(self) -> Depth {
  claim every piece in @pieces { result <= piece.top }

  @pieces[0].top
}

pub fn Splice.bottom(self) -> Depth {
  claim every piece in @pieces { piece.bottom <= result }

  @pieces[@pieces.size - 1].bottom
}

// Piece i supplies the record from its top down to this depth, inclusive. Where two pieces touch,
// that depth is the lower one's.
pub fn Splice.last_depth_from(self, i: Size) -> Meters {
  require i < @pieces.size
  claim @pieces[i].top <= result <= @pieces[i].bottom

  bottom = @pieces[i].bottom
  if @pieces.get(i + 1) is some(next) and next.top == bottom { bottom - 0.0001 } else { bottom }
}

// The record lacks the depths strictly between these two.
pub data Gap { top: Depth, bottom: Depth }

pub fn Splice.gaps(self) -> List<Gap> {
  claim every gap in result {
    any i in 1..@pieces.size { @has_gap_above(i) and gap == @gap_above(i) }
  }

  claim every i in 1..@pieces.size {
    if @has_gap_above(i) { result.has(@gap_above(i)) }
  }

  var gaps = List<Gap>()
  for i in 1..@pieces.size {
    (top, bottom) = (@pieces[i - 1].bottom, @pieces[i].top)
    if top < bottom { gaps.push(Gap { top, bottom }) }
  }

  gaps
}

spec fn Splice.has_gap_above(self, i: Int) -> Bool {
  1 <= i < @pieces.size and @pieces[i - 1].bottom < @pieces[i].top
}

spec fn Splice.gap_above(self, i: Int) -> Gap {
  require 1 <= i < @pieces.size

  Gap { top: @pieces[i - 1].bottom, bottom: @pieces[i].top }
}

spec fn Splice.takes_from(self, i: Int, depth: Meters) -> Bool {
  0 <= i < @pieces.size and @pieces[i].top <= depth <= @last_depth_from(i)
}

pub proof fn no_depth_is_taken_twice(splice: Splice, depth: Meters, i: Size, j: Size) {
  require splice.takes_from(i, depth), splice.takes_from(j, depth)
  claim i == j
}

// Between the record's top and bottom, each depth that no piece supplies is in a reported gap.
pub proof fn every_gap_is_reported(splice: Splice, depth: Meters) {
  require splice.top() <= depth <= splice.bottom()
  claim (any i in 0..splice.pieces.size { splice.takes_from(i, depth) })
    or (any gap in splice.gaps() { gap.top < depth < gap.bottom })
}

pub proof fn reported_gaps_are_real(splice: Splice, gap: Gap, depth: Meters, i: Size) {
  require splice.gaps().has(gap), gap.top < depth < gap.bottom
  claim not splice.takes_from(i, depth)
}
