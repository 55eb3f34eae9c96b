// The route by which readers convert a depth from one scale to another.
import json { Json }
import server/http { Request }
import server/verbs { Verbs }
import ./access { HasAnyRole }
import ./geometry { Centimeters, Meters }
import ./lookups
import ./names { Name }
import ./queries { Takes }
import ./state { database }

pub fn add_routes(edit router: http.Router<Text>) { router.read("GET /conversions", convert) }

// A depth only means something in one hole, since a scale moves each hole's cores differently.
data Question is http.Query { hole: Name, depth_m: Meters, from: Text, to: Text }

data Converted {
  core: Int,
  section: Int,
  offset_cm: Centimeters,
  depth_m: Meters,

  // Whether each scale lists the core. One that doesn't leaves it at its drilled depth.
  is_tied_on_from: Bool,
  is_tied_on_to: Bool,
}

data Answer is Json { points: List<Converted> }

// There's a point for each core that has the depth, so there are two where cores overlap, and none
// in a gap between them.
fn convert(_: HasAnyRole, _: Takes<Question>, request: Request, asked: Question) -> Answer {
  database.read(request, state => {
    (from, to) = (lookups.scale_named(state, asked.from), lookups.scale_named(state, asked.to))
    points = lookups.cores_in_hole(state, asked.hole).filter_map(((id, row)) => {
      point = try from.place(state, id, row.core).point_at(asked.depth_m)
      Converted {
        core: id.core,
        section: point.section,
        offset_cm: point.offset,
        depth_m: to.place(state, id, row.core).depth_of(point),
        is_tied_on_from: from.lists(state, id),
        is_tied_on_to: to.lists(state, id),
      }
    })

    Answer { points }
  })
}
