// Which samples a reader wants, and the parts of cores where they're to be found.
import json
import server/http
import ./geometry { CoreId, Meters }
import ./lookups { KnownScale }
import ./names { Name }
import ./splice { Splice }
import ./state { SavedSplice, State }

// What every list of samples takes from its query. Both depths are inclusive.
pub data Selection is http.Query { type: Name, from_m: Meters? = none, to_m: Meters? = none }
  where from_m is not some(from) or from <= (to_m else from),
    "must not have from_m deeper than to_m"

// With no hole, it's all of them.
type Source = holes(List<Name>) | splice(Text)

// The part of a core to take samples from. Both depths are inclusive.
pub data Window { id: CoreId, top: Meters, bottom: Meters }

// Only `of_holes` and `along_splice` make one, so all that it names exists, and its windows are its
// source's.
pub type SampleList {
  pub readonly scale: KnownScale,
  pub readonly wanted: Selection,
  pub readonly is_withdrawn: Bool,
  source: Source,
  windows: List<Window>,
}

pub fn SampleList.of_holes(
  state: State,
  names: [Name],
  scale: KnownScale,
  wanted: Selection,
  is_withdrawn: Bool,
) -> SampleList {
  // The order of the holes, and any repeats, make no difference to the list.
  holes = Set.of(names).keys().sorted()
  windows = windows_in(state, holes, scale)
  _ = lookups.type_named(state, wanted.type)
  SampleList { scale, wanted, is_withdrawn, source: :holes(holes), windows }
}

pub fn SampleList.along_splice(
  state: State,
  name: Str,
  saved: SavedSplice,
  wanted: Selection,
) -> SampleList {
  (scale, windows) = (lookups.scale_named(state, saved.scale), windows_along(saved.splice))
  _ = lookups.type_named(state, wanted.type)
  SampleList { scale, wanted, is_withdrawn: false, source: :splice(name), windows }
}

// A window for the whole of each core in the holes.
fn windows_in(state: State, holes: [Name], scale: KnownScale) -> List<Window> {
  cores = if holes.is_empty() {
    state.cores.all().to_list()
  } else {
    holes.flat_map(hole => lookups.cores_in_hole(state, hole))
  }

  cores.map(((id, row)) => {
    placed = scale.place(state, id, row.core)
    Window { id, top: placed.top(), bottom: placed.bottom() }
  })
}

// Where to look for the splice's samples: a window for each piece, in that piece's core.
pub fn windows_along(splice: Splice) -> List<Window> {
  claim result.size == splice.pieces.size
  claim every i, window in result {
    window.id == splice.pieces[i].core
      and window.top == splice.pieces[i].top
      and window.bottom == splice.last_depth_from(i)
  }

  List.filled_by(splice.pieces.size, i => {
    piece = splice.pieces[i]
    Window { id: piece.core, top: piece.top, bottom: splice.last_depth_from(i) }
  })
}

// The windows in order of their tops, cut down to the depths that are wanted, and to those from
// `start` down.
pub fn SampleList.windows_from(self, start: Meters?) -> List<Window> {
  var windows = @windows.filter_map(whole => {
    var top = whole.top, bottom = whole.bottom
    if start is some(depth) { top = max(top, depth) }
    if @wanted.from_m is some(from) { top = max(top, from) }
    if @wanted.to_m is some(to) { bottom = min(bottom, to) }
    if top <= bottom { some(Window { id: whole.id, top, bottom }) } else { none }
  })

  windows.sort_by(window => window.top)
  windows
}

// All that decides which samples are in the list, and their order, however its query was written.
// Each cursor has a checksum of this text, so any change to it, even to the order of its members,
// ends every cursor that a reader holds. It's spelled out so that renaming a field can't do that.
pub fn SampleList.identity(self) -> Text {
  source = match @source {
    :holes(holes) => json.object().put("holes", holes)
    :splice(name) => json.object().put("splice", name)
  }

  var wanted = json.object().put("type", @wanted.type)
  if @wanted.from_m is some(from) { wanted = wanted.put("from_m", from) }
  if @wanted.to_m is some(to) { wanted = wanted.put("to_m", to) }
  json
    .object()
    .object("source", source)
    .put("scale", @scale.name)
    .object("wanted", wanted)
    .put("is_withdrawn", @is_withdrawn)
    .finish()
}
