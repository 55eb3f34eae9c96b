// The route by which readers get one type's measurements on any scale.
import server/http { Request }
import server/verbs { Verbs }
import ./access { Reader }
import ./cursors { SampleList, Selection, Source }
import ./depth_order { Window }
import ./lookups { OnScale }
import ./names { Name }
import ./paging { Listing, Paging }
import ./queries { Takes }
import ./samples { SampleView }
import ./state { database, State }

pub fn add_routes(edit router: http.Router<Text>) { router.read("GET /measurements", list) }

// What this list takes and a splice's doesn't. With no hole, it's all of them.
data Filter is http.Query { hole: List<Name> = [], withdrawn: Bool = false }

fn list(
  _: Reader,
  _: Takes<(OnScale, Filter, Selection, Paging)>,
  request: Request,
  on: OnScale,
  filter: Filter,
  wanted: Selection,
  paging: Paging,
) -> Listing<SampleView> {
  source = Source.of_holes(filter.hole)
  listed = SampleList { source, scale: on.scale, wanted, is_withdrawn: filter.withdrawn }
  database.read(request, state => {
    depth_order.page(state, listed, windows_of(state, on.scale, filter.hole), paging)
  })
}

// A window for the whole of each core in the holes.
fn windows_of(state: State, scale_name: Str, holes: [Name]) -> List<Window> {
  scale = lookups.scale_named(state, scale_name)
  cores = if holes.is_empty() {
    state.cores.all().to_list()
  } else {
    Set.of(holes).keys().flat_map(hole => lookups.cores_in_hole(state, hole))
  }

  cores.map(((id, row)) => {
    placed = scale.place(state, id, row.core)
    Window { id, top: placed.top(), bottom: placed.bottom() }
  })
}
