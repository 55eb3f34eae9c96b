// The route by which readers get one type's measurements on any scale.
import server/http { Request }
import server/verbs { Verbs }
import ./access { HasAnyRole }
import ./depth_order
import ./lookups { OnScale }
import ./names { Name }
import ./paging { Listing, Paging }
import ./queries { Takes }
import ./sample_list { SampleList, Selection }
import ./samples { SampleView }
import ./state { database }

pub fn add_routes(edit router: http.Router<Text>) { router.read("GET /measurements", list) }

// What this list takes and a splice's doesn't. With no hole, it's all of them.
data Filter is http.Query { hole: List<Name> = [], withdrawn: Bool = false }

fn list(
  _: HasAnyRole,
  _: Takes<(OnScale, Filter, Selection, Paging)>,
  request: Request,
  on: OnScale,
  filter: Filter,
  wanted: Selection,
  paging: Paging,
) -> Listing<SampleView> {
  database.read(request, state => {
    scale = lookups.scale_named(state, on.scale)
    listed = SampleList.of_holes(state, filter.hole, scale, wanted, filter.withdrawn)
    depth_order.page(state, listed, paging)
  })
}
