// The rule that a scale's saved placements are those of the ties that it shows. It reads them from
// the finished scale, and must not call src/correlation.stet's code, which it checks.
import ./correlation { CoreTies, GivenTie }
import ./geometry { Core, CoreId, Depth, Point }
import ./placement { Placement, Tie }
import ./state { State }

// What a correlator's tie means on the finished scale, or none if it names a point that isn't
// there.
fn tie_for(state: State, scale: Str, core: Core, given: GivenTie) -> Tie? {
  point = Point { section: given.section, offset: given.offset_cm }
  if not core.has(point) { return none }
  position = core.position_of(point)
  matched = given.matches else return Tie { position, depth: try given.depth_m }

  other = try state.cores.get(matched.id())
  in_other = Point { section: matched.section, offset: matched.offset_cm }
  if not other.core.has(in_other) { return none }
  Tie {
    position,
    depth: try Depth.of(state.place(scale, matched.id(), other.core).depth_of(in_other)),
  }
}

// Each of the core's given ties is in its saved placement, and that has no others.
spec fn follows_ties(state: State, scale: Str, entry: CoreTies) -> Bool {
  state.cores.row(entry.id()) is some(row)
    and state.placements.row((scale, entry.id())) is some(placement)
    and (every given in entry.ties {
      tie_for(state, scale, row.core, given) is some(tie) and placement.ties.has(tie)
    })
    and every tie in placement.ties {
      any given in entry.ties { tie_for(state, scale, row.core, given) == tie }
    }
}

fn is_placed_by(state: State, scale: Str, entry: CoreTies) -> Bool {
  claim result == follows_ties(state, scale, entry)

  (some(row), some(placement)) =
    (state.cores.get(entry.id()), state.placements.get((scale, entry.id()))) else return false
  var ties = Set<Tie>()
  for i, given in entry.ties {
    invariant every done in entry.ties[..i] {
      tie_for(state, scale, row.core, done) is some(tie) and ties.has(tie)
    }

    invariant every tie: Tie {
      if ties.has(tie) {
        any done in entry.ties { tie_for(state, scale, row.core, done) == tie }
      }
    }

    ties.add(tie_for(state, scale, row.core, given) else return false)
  }

  ties == Set.of(placement.ties)
}

// The scale moves just these cores, each by just its ties.
pub spec fn is_placed_as(state: State, scale: Str, entries: [CoreTies]) -> Bool {
  (every entry in entries { follows_ties(state, scale, entry) }) and every id: CoreId {
    state.placements.row((scale, id)) is none or any entry in entries { entry.id() == id }
  }
}

pub fn passes(state: State, scale: Str, entries: [CoreTies]) -> Bool {
  claim result == is_placed_as(state, scale, entries)

  listed = Set.of(entries.map(entry => entry.id()))
  entries.all(entry => is_placed_by(state, scale, entry))
    and state.placements.all().under(scale).keys().all(key => listed.has(key.1))
}

// What `correlation.place_all` returns keeps the rule, once it's saved under a new name.
pub proof fn saving_keeps_ties(
  before: State,
  after: State,
  name: Str,
  entries: [CoreTies],
  placed: Map<CoreId, Placement>,
) {
  require identical(before.cores, after.cores)
  require every entry in entries {
    placed.get(entry.id()) is some(placement)
      and correlation.is_made_from(before, placed, entry, placement)
  }

  require every id, _ in placed {
    any entry in entries { entry.id() == id }
  }

  require every id: CoreId {
    if placed.get(id) is some(placement) {
      after.placements.row((name, id)) is some(row) and row.ties == placement.ties
    } else {
      after.placements.row((name, id)) is none
    }
  }

  claim is_placed_as(after, name, entries)

  prove every entry in entries { follows_ties(after, name, entry) }
}
