// Turns what a correlator says about each core into its placement on a new scale.
import error
import graph
import json { Json }
import ./geometry { Core, CoreId, CoreNumber, Depth, Offset, Point, SectionNumber }
import ./lookups
import ./names { Name }
import ./placement { Placement, Tie }
import ./revision { Sent }
import ./state { State }

pub data CoreTies is Json { hole: Name, core: CoreNumber, ties: SomeTies }

pub type SomeTies = List<GivenTie> where not it.is_empty(), "must have a tie"

// A point in the core, and either its depth on the scale or the point that it lines up with.
pub data GivenTie {
  section: SectionNumber,
  offset_cm: Offset,
  depth_m: Depth? = none,
  matches: MatchedPoint? = none,
} where (depth_m is none) != (matches is none), "must have either depth_m or matches"

// A point in another core, along with which core that is.
pub data MatchedPoint { hole: Name, core: CoreNumber, section: SectionNumber, offset_cm: Offset }

pub fn CoreTies.id(self) -> CoreId { CoreId { hole: @hole, core: @core } }

pub fn MatchedPoint.id(self) -> CoreId { CoreId { hole: @hole, core: @core } }

// The cores that have been placed so far, of all those that the scale lists.
type Progress { listed: Set<CoreId>, placed: Map<CoreId, Placement> = Map() }

// The entries may come in any order. A failure names the entry that's at fault.
pub fn place_all(state: State, entries: [CoreTies], sent: Sent) -> Map<CoreId, Placement> {
  claim if succeeds {
    every entry in entries {
      result.get(entry.id()) is some(placement) and is_made_from(state, result, entry, placement)
    }
  }

  claim if succeeds {
    every id, _ in result {
      any entry in entries { entry.id() == id }
    }
  }

  var progress = Progress { listed: Set.of(entries.map(entry => entry.id())) }
  order = placing_order(entries, sent)
  spec var finished = List<CoreTies>()
  for step, i in order {
    invariant every each in entries { progress.listed.has(each.id()) }
    invariant every id, _ in progress.placed {
      any each in entries { each.id() == id }
    }

    invariant every j in order[..step] { finished.has(entries[j]) }
    invariant every done in finished { progress.has_settled(done) }
    invariant every done in finished {
      progress.placed.get(done.id()) is some(its)
        and is_made_from(state, progress.placed, done, its)
    }

    entry = entries[i]
    placement = progress.place(state, entry) catch e { fail sent.blame(e, i, entry.id()) }
    progress.placed[entry.id()] = placement
    spec finished += [entry]
  }

  progress.placed
}

// Returns the entries' indexes, each after those of the cores that it matches.
fn placing_order(entries: [CoreTies], sent: Sent) -> List<u32> {
  claim if succeeds {
    every i in result { i < entries.size }
  }

  claim if succeeds {
    every i in 0..entries.size {
      any each in result { each == i }
    }
  }

  var indexes = Map<CoreId, Int>()
  for i, entry in entries { _ = indexes.get_or_insert(entry.id(), i) }
  matches = graph.Graph.of_lists(entries.map(entry => {
    entry.ties.filter_map(tie => indexes.get((try tie.matches).id()))
  }))

  matches.reverse_toposort() catch circle {
    // A base has no circle, so the first of these cores is one that was sent.
    first = circle.nodes.min() else panic("a circle has a core")
    e = error.new(422, "has matches that lead back to itself", code: "circular")
    fail sent.blame(e, first, entries[first].id())
  }
}

fn Progress.place(self, state: State, entry: CoreTies) -> Placement {
  claim if succeeds { not @placed.has(entry.id()) and @has_settled(entry) }
  claim if succeeds { is_made_from(state, @placed, entry, result) }

  if @placed.has(entry.id()) { fail error.new(422, "is listed twice", code: "listed_twice") }
  core = lookups.core_named(state, entry.id())
  ties = entry.ties.map(given => @tie_for(state, core, given))
  Placement.of(ties) else fail error.new(
    422,
    "has ties that would reverse part of the core, or give a point two depths or two points one depth",
    code: "reverses_order",
  )
}

fn Progress.tie_for(self, state: State, core: Core, given: GivenTie) -> Tie {
  claim if succeeds { means(state, @placed, core, given, result) }

  Tie {
    position: core.position_of(lookups.point_in(core, given.section, given.offset_cm)),
    depth: match given.matches {
      some(matched) => @depth_of(state, matched)
      none => given.depth_m else panic("a tie has either a depth or a match")
    },
  }
}

fn Progress.depth_of(self, state: State, matched: MatchedPoint) -> Depth {
  claim if succeeds { is_at(state, @placed, matched, result) }
  claim if succeeds { @placed.has(matched.id()) or not @listed.has(matched.id()) }

  core = lookups.core_named(state, matched.id())
  position = core.position_of(lookups.point_in(core, matched.section, matched.offset_cm))
  depth = if @placed.get(matched.id()) is some(placement) {
    placement.depth_at(position)
  } else if @listed.has(matched.id()) {
    panic("a core is placed after those that it matches")
  } else {
    core.top + position
  }

  Depth.of(depth) else fail error.new(422, "matches a point beyond 100 km", code: "too_deep")
}

// The point is at this depth, once the cores in `placed` have been moved.
spec fn is_at(
  state: State,
  placed: Map<CoreId, Placement>,
  matched: MatchedPoint,
  depth: Depth,
) -> Bool {
  point = Point { section: matched.section, offset: matched.offset_cm }
  row = state.cores.row(matched.id()) else return false
  row.core.has(point) and match placed.get(matched.id()) {
    some(placement) => depth == placement.depth_at(row.core.position_of(point))
    none => depth == row.core.top + row.core.position_of(point)
  }
}

// The tie is what the correlator's words mean.
spec fn means(
  state: State,
  placed: Map<CoreId, Placement>,
  core: Core,
  given: GivenTie,
  tie: Tie,
) -> Bool {
  point = Point { section: given.section, offset: given.offset_cm }
  core.has(point) and tie.position == core.position_of(point) and match given.matches {
    some(matched) => is_at(state, placed, matched, tie.depth)
    none => given.depth_m == tie.depth
  }
}

// The placement has each of the entry's ties, and no others.
pub spec fn is_made_from(
  state: State,
  placed: Map<CoreId, Placement>,
  entry: CoreTies,
  placement: Placement,
) -> Bool {
  row = state.cores.row(entry.id()) else return false
  (every given in entry.ties {
    any tie in placement.ties { means(state, placed, row.core, given, tie) }
  })
    and every tie in placement.ties {
      any given in entry.ties { means(state, placed, row.core, given, tie) }
    }
}

// No core that the entry matches is still to be moved.
spec fn Progress.has_settled(self, entry: CoreTies) -> Bool {
  every given in entry.ties {
    if given.matches is some(matched) { @placed.has(matched.id()) or not @listed.has(matched.id()) }
  }
}
