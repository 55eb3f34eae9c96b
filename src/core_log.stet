// The routes by which technicians log each core as it comes aboard, and put their slips right.
import error
import json { Json }
import server/http { Created, Reply, Request, Response, SignedIn }
import server/verbs { Verbs }
import ./access { HasAnyRole, TechnicianFirst }
import ./geometry { Core, CoreId, CoreNumber, DrilledDepth, Meters, SectionLengths }
import ./lookups { KnownScale, OnScale }
import ./names { Name }
import ./paging { Listing, Paging }
import ./queries { NoQuery, Takes }
import ./state { database, drilled_scale, LoggedCore, Signature, State }

pub fn add_routes(edit router: http.Router<Text>) {
  router.write("POST /cores", add)
  router.write("PUT /cores/:hole/:core/sections", correct)
  router.write("DELETE /cores/:hole/:core", remove)
  router.read("GET /cores", list)
  router.read("GET /cores/:hole/:core", show)
}

data NewCore is Json {
  hole: Name,
  core: CoreNumber,
  top_m: DrilledDepth,
  section_lengths_cm: SectionLengths,
}

// The depths are on the scale that was asked for, and `is_tied` says if that lists the core.
data CoreView is Json {
  hole: Text,
  core: Int,
  top_m: Meters,
  bottom_m: Meters,
  is_tied: Bool,
  section_lengths_cm: SectionLengths,
  logged: Signature,
  corrected: Signature?,
}

fn view(state: State, scale: KnownScale, id: CoreId, stored: LoggedCore) -> CoreView {
  placed = scale.place(state, id, stored.core)
  CoreView {
    hole: id.hole,
    core: id.core,
    top_m: placed.top(),
    bottom_m: placed.bottom(),
    is_tied: scale.lists(state, id),
    section_lengths_cm: stored.core.sections,
    logged: stored.logged,
    corrected: stored.corrected,
  }
}

// A core may overlap its neighbors, since it expands once it's out of the hole.
fn add(writer: NoQuery, request: Request, new: NewCore) -> Response {
  id = CoreId { hole: new.hole, core: new.core }
  core = Core { top: new.top_m, sections: new.section_lengths_cm }
  database.write(request, writer.caller, (state, tx) => {
    stored = LoggedCore { core, logged: access.sign_as(state, tx, :technician) }
    if state.cores.has(id) {
      fail error.conflict("that core is already logged", code: "taken")
    }

    state.cores.insert(id, stored)
    Created(view(state, lookups.scale_named(state, drilled_scale), id, stored)).respond()
  })
}

data Correction is Json { section_lengths_cm: SectionLengths }

fn correct(
  writer: NoQuery,
  request: Request,
  hole: Name,
  core: CoreNumber,
  correction: Correction,
) -> Response {
  id = CoreId { hole, core }
  database.write(request, writer.caller, (state, tx) => {
    signed = access.sign_as(state, tx, :technician)
    set_sections(edit state, id, correction.section_lengths_cm, signed)
    Reply.respond(
      view(state, lookups.scale_named(state, drilled_scale), id, lookups.logged_core(state, id))
    )
  })
}

fn set_sections(edit state: State, id: CoreId, sections: SectionLengths, signed: Signature) {
  claim if (old state).cores.row(id) is some(was) {
    is_harmless = Core { ..was.core, sections }.keeps_points_of(was.core)
    succeeds == (is_harmless or not (old state).uses_core(id))
  }

  claim if succeeds and (old state).cores.row(id) is some(was) {
    state.cores.row(id) is some(now)
      and now.core.sections == sections
      and now.corrected == if sections == was.core.sections { was.corrected } else { some(signed) }
  }

  stored = lookups.logged_core(state, id)
  if sections == stored.core.sections { return }

  // Rule 6 in NOTES.md. Any other change would move or cut off a point that someone may have
  // quoted.
  core = Core { ..stored.core, sections }
  if not core.extends(stored.core) and state.uses_core(id) {
    fail error.conflict(
      "a sample, a scale or a splice refers to that core, so it can only have its last section lengthened or sections added",
      code: "in_use",
    )
  }

  state.cores.put(id, LoggedCore { ..stored, core, corrected: signed })
}

// This is how a core with the wrong hole, number or top is put right, so long as it's unused.
// There's no body to be at fault, so a missing role is reported ahead of a query.
fn remove(
  writer: NoQuery<SignedIn<Text>, TechnicianFirst>,
  request: Request,
  hole: Name,
  core: CoreNumber,
) -> Response {
  id = CoreId { hole, core }
  database.write(request, writer.caller, (state, tx) => {
    access.require_role(state, tx, :technician)
    _ = lookups.logged_core(state, id)
    if state.uses_core(id) {
      fail error.conflict("a sample, a scale or a splice refers to that core", code: "in_use")
    }

    state.cores.remove(id)
    http.empty(204)
  })
}

fn list(
  _: HasAnyRole,
  _: Takes<(OnScale, Paging)>,
  request: Request,
  wanted: OnScale,
  paging: Paging,
) -> Listing<CoreView> {
  database.read(request, state => {
    scale = lookups.scale_named(state, wanted.scale)
    rows = state.cores.all()
    Listing(rows.page(paging.cursor, paging.limit, (id, stored) => view(state, scale, id, stored)))
  })
}

fn show(
  _: HasAnyRole,
  _: Takes<OnScale>,
  hole: Name,
  core: CoreNumber,
  wanted: OnScale,
) -> CoreView {
  (state, id) = (database.state(), CoreId { hole, core })
  view(state, lookups.scale_named(state, wanted.scale), id, lookups.logged_core(state, id))
}
