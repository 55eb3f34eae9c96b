// The route by which readers get one type's measurements on any scale.
import server/http { Request }
import server/verbs { Verbs }
import ./access { Reader }
import ./core_log
import ./cursors { SampleList, Selection, Source }
import ./depth_order { Window }
import ./names { Name }
import ./paging { Listing, Paging }
import ./queries { Takes }
import ./samples { SampleView }
import ./scales { OnScale }
import ./state { database, State }

pub fn add_routes(edit router: http.Router<Text>) { router.read("GET /measurements", list) }

// With no hole, it's all of them.
data Holes is http.Query { hole: List<Name> = [] }

fn list(
  _: Reader,
  _: Takes<(OnScale, Holes, Selection, Paging)>,
  request: Request,
  on: OnScale,
  holes: Holes,
  wanted: Selection,
  paging: Paging,
) -> Listing<SampleView> {
  database.read(request, state => page(state, on.scale, holes.hole, wanted, paging))
}

fn page(
  state: State,
  scale_name: Str,
  holes: [Name],
  wanted: Selection,
  paging: Paging,
) -> Listing<SampleView> {
  scale = scales.named(state, scale_name)
  cores = if holes.is_empty() {
    state.cores.all().to_list()
  } else {
    Set.of(holes).keys().flat_map(hole => core_log.in_hole(state, hole))
  }

  windows = cores.map(((id, row)) => {
    placed = scale.place(state, id, row.core)
    Window { id, top: placed.top(), bottom: placed.bottom() }
  })

  listed = SampleList { source: Source.of_holes(holes), scale: scale_name, wanted }
  depth_order.page(state, listed, windows, paging)
}
