// Turns what a correlator says about each core into its placement on a new scale.
import error
import json { Json }
import ./core_log
import ./geometry { Core, CoreId, CoreNumber, Depth, Offset, Position, SectionNumber, Spot }
import ./names { Name }
import ./placement { Placement, Tie }
import ./state { State }

pub data CoreTies is Json { hole: Name, core: CoreNumber, ties: SomeTies }

pub type SomeTies = List<GivenTie> where not it.is_empty(), "must have a tie"

// A point in the core, and either its depth on the scale or the point that it lines up with.
pub data GivenTie {
  section: SectionNumber,
  offset_cm: Offset,
  depth_m: Depth? = none,
  matches: Point? = none,
} where (depth_m is none) != (matches is none), "must have either depth_m or matches"

pub data Point { hole: Name, core: CoreNumber, section: SectionNumber, offset_cm: Offset }

pub fn CoreTies.id(self) -> CoreId { CoreId { hole: @hole, core: @core } }

pub fn Point.id(self) -> CoreId { CoreId { hole: @hole, core: @core } }

// The cores that have been placed so far, of all those that the scale lists.
type Progress { listed: Set<CoreId>, placed: Map<CoreId, Placement> = Map() }

// Places the cores in the order that they're listed. A failure names the entry that's at fault.
pub fn place_all(state: State, entries: [CoreTies]) -> Map<CoreId, Placement> {
  var progress = Progress { listed: Set.of(entries.map(entry => entry.id())) }
  for i, entry in entries {
    placement = progress.place(state, entry) catch e { fail error.with_field(e, "cores[{i}]") }
    progress.placed[entry.id()] = placement
  }

  progress.placed
}

fn Progress.place(self, state: State, entry: CoreTies) -> Placement {
  if @placed.has(entry.id()) { fail error.new(422, "is listed twice", code: "listed_twice") }
  core = core_log.named(state, entry.id())
  ties = entry.ties.map(tie => Tie {
    position: position_in(core, tie.section, tie.offset_cm),
    depth: match tie.matches {
      some(point) => @depth_of(state, point)
      none => tie.depth_m else panic("a tie has either a depth or a match")
    },
  })

  Placement.of(ties) else fail error.new(
    422,
    "has ties that would reverse part of the core, or that share a position or a depth",
    code: "reverses_order",
  )
}

// A match to a core that's still to be moved wouldn't line up once it had been, so it's refused.
fn Progress.depth_of(self, state: State, point: Point) -> Depth {
  core = core_log.named(state, point.id())
  position = position_in(core, point.section, point.offset_cm)
  depth = if @placed.get(point.id()) is some(placement) {
    placement.depth_at(position)
  } else if @listed.has(point.id()) {
    fail error.new(422, "matches a core that has to be listed before it", code: "not_placed_yet")
  } else {
    core.top + position
  }

  Depth.of(depth) else fail error.new(422, "matches a point beyond 100 km", code: "too_deep")
}

fn position_in(core: Core, section: SectionNumber, offset: Offset) -> Position {
  spot = Spot { section, offset }
  if not core.has(spot) { fail core_log.outside_core() }
  core.position_of(spot)
}
