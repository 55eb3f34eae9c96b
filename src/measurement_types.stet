// The routes by which lab leads say what can be measured.
import error
import json { Json }
import server/http { Created, Reply, Request, Response }
import server/verbs { Verbs }
import ./access { HasAnyRole }
import ./lookups
import ./names { Name, Remark }
import ./paging { Listing, Paging }
import ./queries { NoQuery, Takes }
import ./state { database, MeasurementType, Signature }
import ./values { Accepted }

pub fn add_routes(edit router: http.Router<Text>) {
  router.write("POST /types", define)
  router.read("GET /types", list)
  router.read("GET /types/:name", show)
}

data NewType is Json { name: Name, description: Remark = "", values: Accepted }
data TypeView is Json { name: Text, description: Text, values: Accepted, defined: Signature }

fn view(name: Str, stored: MeasurementType) -> TypeView {
  TypeView { name, description: stored.description, values: stored.values, defined: stored.defined }
}

fn define(writer: NoQuery, request: Request, new: NewType) -> Response {
  database.write(request, writer.caller, (state, tx) => {
    defined = access.sign_as(state, tx, :lab_lead)
    if state.types.has(new.name) { fail error.conflict("that name is in use", code: "taken") }
    stored = MeasurementType { description: new.description, values: new.values, defined }
    state.types.insert(new.name, stored)
    Created(view(new.name, stored)).respond()
  })
}

fn list(_: HasAnyRole, _: Takes<Paging>, request: Request, paging: Paging) -> Listing<TypeView> {
  database.read(request, state => {
    Listing(
      state.types.all().page(paging.cursor, paging.limit, (name, stored) => view(name, stored))
    )
  })
}

fn show(_: HasAnyRole, _: Takes<()>, name: Str) -> TypeView {
  view(name, lookups.type_named(database.state(), name))
}
