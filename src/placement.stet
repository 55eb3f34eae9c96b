// How a scale shifts and stretches one core, without ever turning any part of it over.
import server/store
import ./geometry { Core, Depth, Meters, Point, Position }

// Pins a point in a core to a depth on the scale.
pub data Tie { position: Position, depth: Depth }

fn Tie.is_above(self, other: Tie) -> Bool { @position < other.position and @depth < other.depth }

// The core is stretched or squeezed evenly between each tie and the next. Above the first and below
// the last it's only shifted, so a single tie shifts the whole core.
pub type Placement { pub readonly ties: List<Tie> }
  claim not @ties.is_empty()
  claim every i in 1..@ties.size { @ties[i - 1].is_above(@ties[i]) }

pub Placement is store.Row, Equal

// The ties may come in any order, and those that are equal count as one. Returns none if they'd
// reverse part of the core, or give one position two depths or two positions one depth.
pub fn Placement.of(ties: [Tie]) -> Placement? {
  claim (result is not none) == (not ties.is_empty() and agree(ties))
  claim if result is some(placement) {
    every tie: Tie { placement.ties.has(tie) == ties.has(tie) }
  }

  var sorted = ties.sorted_by(tie => tie.position)
  sorted.dedup()
  if sorted.is_empty() { return none }
  for i in 1..sorted.size {
    invariant every j in 0..i {
      every k in 0..j { sorted[k].is_above(sorted[j]) }
    }

    if not sorted[i - 1].is_above(sorted[i]) { return none }
  }

  Placement { ties: sorted }
}

// Either they're the same tie, or one of the two is higher both in the core and on the scale.
spec fn are_consistent(a: Tie, b: Tie) -> Bool {
  (a.position == b.position and a.depth == b.depth)
    or (a.position < b.position and a.depth < b.depth)
    or (a.position > b.position and a.depth > b.depth)
}

spec fn agree(ties: [Tie]) -> Bool {
  every i in 0..ties.size {
    every j in 0..i { are_consistent(ties[j], ties[i]) }
  }
}

// Saying a tie again, however often and in whatever order, never gets a core's ties refused.
pub proof fn repeats_are_accepted(ties: [Tie], repeated: [Tie]) {
  require not repeated.is_empty(), every tie in repeated { ties.has(tie) }
  claim if Placement.of(ties) is not none { Placement.of(repeated) is not none }
}

pub fn Placement.shifted_to(top: Depth) -> Placement {
  claim every position: Position { result.depth_at(position) == top + position }

  Placement { ties: [Tie { position: 0, depth: top }] }
}

pub fn Placement.depth_at(self, position: Position) -> Meters {
  next = @ties.partition_point(tie => tie.position <= position)
  if next == 0 { return shifted(@ties[0], position) }
  if next == @ties.size { return shifted(@ties[next - 1], position) }
  stretched(@ties[next - 1], @ties[next], position)
}

fn shifted(tie: Tie, position: Position) -> Meters { tie.depth + (position - tie.position) }

// Rounding down keeps every point above a tie shallower than it, so a tie's depth converts back to
// exactly that tie.
fn stretched(upper: Tie, lower: Tie, position: Position) -> Meters {
  require upper.is_above(lower), upper.position <= position < lower.position
  claim upper.depth <= result < lower.depth

  along = (position - upper.position).units
  (on_scale, in_core) = ((lower.depth - upper.depth).units, (lower.position - upper.position).units)
  upper.depth + Meters.units(along * on_scale / in_core)
}

pub proof fn ties_are_honored(placement: Placement, tie: Tie) {
  require placement.ties.has(tie)
  claim placement.depth_at(tie.position) == tie.depth
}

// Between two neighboring ties, a depth is on the straight line that joins them, rounded down.
pub proof fn stretch_is_even(placement: Placement, i: Size, position: Position) {
  require i + 1 < placement.ties.size
  require placement.ties[i].position <= position <= placement.ties[i + 1].position

  spec upper = placement.ties[i]
  spec lower = placement.ties[i + 1]
  spec in_core = lower.position.units - upper.position.units
  spec on_scale = lower.depth.units - upper.depth.units
  spec below = placement.depth_at(position).units - upper.depth.units
  claim below * in_core
    <= (position.units - upper.position.units) * on_scale
    < (below + 1) * in_core
}

// Above the first tie and below the last, the core keeps its length.
pub proof fn ends_are_only_shifted(placement: Placement, position: Position) {
  spec first = placement.ties[0]
  spec last = placement.ties[placement.ties.size - 1]
  claim if position <= first.position {
    first.depth - placement.depth_at(position) == first.position - position
  }

  claim if position >= last.position {
    placement.depth_at(position) - last.depth == position - last.position
  }
}

pub proof fn depths_follow_positions(placement: Placement, upper: Position, lower: Position) {
  require upper <= lower
  claim placement.depth_at(upper) <= placement.depth_at(lower)
}

// A core as one scale has it. The placement is shared, since it may have many thousands of ties.
pub data PlacedCore { core: Core, placement: Frozen<Placement> }

pub fn PlacedCore.top(self) -> Meters { @placement.depth_at(0) }

pub fn PlacedCore.bottom(self) -> Meters { @placement.depth_at(@core.length()) }

pub fn PlacedCore.depth_of(self, point: Point) -> Meters {
  require @core.has(point)

  @placement.depth_at(@core.position_of(point))
}

pub spec fn PlacedCore.keeps_depths_of(self, earlier: PlacedCore) -> Bool {
  every point: Point {
    if earlier.core.has(point) {
      @core.has(point) and @depth_of(point) == earlier.depth_of(point)
    }
  }
}

// Pieces and conversions are held to a core's top and bottom, so if either lay beyond the sediment
// it would hide a gap. Each is the depth of a point that a technician could record.
pub proof fn ends_are_in_the_core(placed: PlacedCore) {
  spec sections = placed.core.sections
  spec first = Point { section: 1, offset: 0 }
  spec last = Point { section: sections.size, offset: sections[sections.size - 1] }
  claim placed.core.has(first) and placed.top() == placed.depth_of(first)
  claim placed.core.has(last) and placed.bottom() == placed.depth_of(last)
}

// Returns the highest point of the core that's at least this deep, or none if it ends above that.
// It searches with `depth_at`, so that the two directions can't round differently.
pub fn PlacedCore.first_point_from(self, depth: Meters) -> Point? {
  claim (result is none) == (@bottom() < depth)
  claim if result is some(point) { @core.has(point) and @depth_of(point) >= depth }
  claim if result is some(point) { not point.is_top_of_later_section() }
  claim if result is some(point) {
    every position: Position {
      if position < @core.position_of(point) { @placement.depth_at(position) < depth }
    }
  }

  if @bottom() < depth { return none }
  units = @core.length().units.partition_point(n => @placement.depth_at(Meters.units(n)) < depth)
  prove every position: Position {
    if position.units < units { @placement.depth_at(position) < depth }
  } by {
    if position.units < units {
      depths_follow_positions(@placement, position, Meters.units(units - 1))
    }
  }

  @core.point_at(Meters.units(units))
}

// Returns none if the core doesn't have this depth.
pub fn PlacedCore.point_at(self, depth: Meters) -> Point? {
  claim result == if @top() <= depth <= @bottom() { @first_point_from(depth) } else { none }

  if depth < @top() { none } else { @first_point_from(depth) }
}

// Converting a sample's depth back finds a point with exactly that depth. It's a higher point than
// the sample only where the scale squeezes them both into the same tenth of a millimeter.
pub proof fn depths_convert_back(placed: PlacedCore, point: Point) {
  require placed.core.has(point)
  claim placed.point_at(placed.depth_of(point)) is some(found)
    and placed.depth_of(found) == placed.depth_of(point)

  position = placed.core.position_of(point)
  depths_follow_positions(placed.placement, 0, position)
  depths_follow_positions(placed.placement, position, placed.core.length())
  if placed.point_at(placed.depth_of(point)) is some(found) {
    prove placed.core.position_of(found) <= position
    depths_follow_positions(placed.placement, placed.core.position_of(found), position)
  }
}

// Each depth that a core had converts to the same point once it's extended. So a saved piece still
// lies within it, and an end that was given as a depth shows the point that it always did.
pub proof fn extending_keeps_conversions(earlier: PlacedCore, later: PlacedCore, depth: Meters) {
  require later.core.extends(earlier.core), identical(later.placement, earlier.placement)
  claim if earlier.point_at(depth) is some(point) { later.point_at(depth) == point }

  if earlier.point_at(depth) is some(point) {
    position = earlier.core.position_of(point)
    prove later.core.has(point) and later.core.position_of(point) == position
    depths_follow_positions(later.placement, position, later.core.length())
    if later.point_at(depth) is some(found) {
      prove later.core.position_of(found) == position
      geometry.points_only_meet_at_breaks(later.core, point, found)
    }
  }
}

// The spec's rule, for every placement that can exist: a sample that was recorded further down a
// core is never served at a shallower depth.
pub proof fn samples_keep_their_order(placed: PlacedCore, upper: Point, lower: Point) {
  require placed.core.has(upper), placed.core.has(lower)
  require upper.section < lower.section
    or (upper.section == lower.section and upper.offset <= lower.offset)
  claim placed.depth_of(upper) <= placed.depth_of(lower)

  // A point becomes a position, and that becomes a depth. Each of those steps keeps the order.
  geometry.positions_follow_points(placed.core, upper, lower)
  depths_follow_positions(
    placed.placement,
    placed.core.position_of(upper),
    placed.core.position_of(lower),
  )
}
