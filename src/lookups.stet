// Finds the type, core, point or scale that a request names, and refuses it if that isn't there.
import error
import server/http
import ./geometry { Core, CoreId, max_core_number, Meters, Offset, Point, SectionNumber }
import ./names { Name }
import ./placement { PlacedCore }
import ./state { drilled_scale, LoggedCore, MeasurementType, Sample, State }

pub fn type_named(state: State, name: Str) -> MeasurementType {
  state.types.get(name) else fail error.not_found("there's no such measurement type")
}

pub fn logged_core(state: State, id: CoreId) -> LoggedCore {
  state.cores.get(id) else fail error.not_found("there's no such core")
}

pub fn core_named(state: State, id: CoreId) -> Core { logged_core(state, id).core }

// For an id that comes from the stored data, and not from a request.
pub fn referenced_core(state: State, id: CoreId) -> Core {
  state.cores.get(id)?.core else panic("a core that's in use is never removed")
}

pub fn cores_in_hole(state: State, hole: Name) -> List<(CoreId, LoggedCore)> {
  (first, last) = (CoreId { hole, core: 1 }, CoreId { hole, core: max_core_number })
  cores = state.cores.all().from(first).through(last).to_list()
  if cores.is_empty() { fail error.not_found("there's no such hole") }
  cores
}

pub fn point_in(core: Core, section: SectionNumber, offset: Offset) -> Point {
  claim if succeeds { result == Point { section, offset } and core.has(result) }

  point = Point { section, offset }
  if not core.has(point) {
    fail error.new(422, "isn't within one of the core's sections", code: "outside_core")
  }

  point
}

pub data OnScale is http.Query { scale: Text = drilled_scale }

// A scale that's known to exist. Without this, a misspelled name would give drilled depths.
pub check KnownScale { pub readonly name: Text }

pub fn scale_named(state: State, name: Str) -> KnownScale {
  if not state.has_scale(name) { fail no_such_scale() }
  KnownScale { name }
}

pub fn no_such_scale() -> error.Error { error.not_found("there's no such scale") }

pub fn KnownScale.place(self, state: State, id: CoreId, core: Core) -> PlacedCore {
  state.place(@name, id, core)
}

pub fn KnownScale.depth_of(self, state: State, sample: Sample) -> Meters {
  @place(state, sample.core, referenced_core(state, sample.core)).depth_of(sample.point)
}

pub fn KnownScale.lists(self, state: State, id: CoreId) -> Bool {
  state.placements.has((@name, id))
}
