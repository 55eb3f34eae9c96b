// The routes by which correlators define depth scales.
import error
import json { Json }
import server/http { Created, Reply, Request, Response }
import server/verbs { Verbs }
import ./access { HasAnyRole }
import ./batches
import ./correlation { CoreTies }
import ./geometry { CoreId }
import ./lookups
import ./names { Name, Remark }
import ./paging { Listing, Paging }
import ./placement { Placement }
import ./queries { NoQuery, Takes }
import ./revision { Sent }
import ./state { database, drilled_scale, Placements, Scale, Signature, State }
import ./tie_check

pub fn add_routes(edit router: http.Router<Text>) {
  // allow(mass-assignment): the ids in `without` are only compared, and never saved.
  router.with(batches.options, group => group.write("POST /scales", define))
  router.read("GET /scales", list)
  router.read("GET /scales/:name", show)
}

data NewScale is Json {
  name: Name,
  description: Remark = "",
  based_on: Name? = none,
  cores: List<CoreTies> = [],
  without: List<CoreId> = [],
}

data ScaleSummary is Json { name: Text, description: Text, based_on: Name?, defined: Signature }

// `cores` is in the form that's sent, so that it can be edited and sent again under another name.
data ScaleView is Json {
  name: Text,
  description: Text,
  based_on: Name?,
  cores: List<CoreTies>,
  defined: Signature?,
}

fn summary(name: Str, scale: Scale) -> ScaleSummary {
  Scale { description, based_on, defined, .. } = scale
  ScaleSummary { name, description, based_on, defined }
}

fn define(writer: NoQuery, request: Request, new: NewScale) -> Response {
  sent = Sent.checked("cores", new.cores.size, new.based_on)
  database.write(request, writer.caller, (state, tx) => {
    defined = access.sign_as(state, tx, :correlator)
    if state.has_scale(new.name) { fail error.conflict("that name is in use", code: "taken") }
    Created(summary(new.name, save(edit state, new, sent, defined))).respond()
  })
}

fn save(edit state: State, new: NewScale, sent: Sent, defined: Signature) -> Scale {
  claim if succeeds and (old state).is_valid() {
    tie_check.is_placed_as(state, new.name, result.cores)
  }

  claim if succeeds {
    state.scales.row(new.name) is some(saved) and identical(saved, result)
  }

  // Rule 10 in NOTES.md. The ties that place it are those of its base, changed only as was asked.
  claim if succeeds {
    every entry: CoreTies { result.cores.has(entry) == new.asks_for(old state, entry) }
  }

  spec before = state
  base = cores_of_base(state, new)
  entries = new.all_entries(base, sent)
  placed = correlation.place_all(state, entries, sent)
  cores = in_order_of(base, entries)
  scale = Scale { description: new.description, based_on: new.based_on, cores, defined }
  save_placements(edit state.placements, new.name, placed)
  state.scales.insert(new.name, scale)
  proof if before.is_valid() {
    tie_check.saving_keeps_ties(before, state, new.name, scale.cores, placed)
  }

  scale
}

spec fn NewScale.asks_for(self, state: State, entry: CoreTies) -> Bool {
  if @cores.has(entry) { return true }
  name = @based_on else return false
  base = state.scales.row(name) else return false
  name != drilled_scale
    and base.cores.has(entry)
    and not (any sent in @cores { sent.id() == entry.id() })
    and not (any dropped in @without { dropped == entry.id() })
}

fn cores_of_base(state: State, new: NewScale) -> List<CoreTies> {
  name = new.based_on else return []
  if name == drilled_scale { return [] }
  state.scales.get(name)?.cores else fail error.with_field(lookups.no_such_scale(), "based_on")
}

fn NewScale.all_entries(self, base: [CoreTies], sent: Sent) -> List<CoreTies> {
  inherited = revision.inherited(base, @cores.map(entry => entry.id()), @without, it => it.id())
  sent.check_size(inherited.size)
  @cores + inherited
}

// Cores that the base doesn't list come last, in the order that they're given.
fn in_order_of(base: [CoreTies], entries: [CoreTies]) -> List<CoreTies> {
  claim is_permutation(result, entries)

  var places = Map<CoreId, Int>()
  for i, entry in base { places[entry.id()] = i }
  entries.sorted_by(entry => places.get(entry.id()) else base.size)
}

fn save_placements(edit saved: Placements, name: Str, placements: Map<CoreId, Placement>) {
  claim every key: (Text, CoreId) {
    key.0 == name or identical(saved.row(key), (old saved).row(key))
  }

  claim every id: CoreId {
    if placements.get(id) is some(placement) {
      saved.row((name, id)) is some(row) and row.ties == placement.ties
    } else {
      identical(saved.row((name, id)), (old saved).row((name, id)))
    }
  }

  for id, placement in placements { saved.insert((name, id), Frozen.of(placement)) }
}

fn list(
  _: HasAnyRole,
  _: Takes<Paging>,
  request: Request,
  paging: Paging,
) -> Listing<ScaleSummary> {
  database.read(request, state => {
    Listing(state.scales.all().page(paging.cursor, paging.limit, (name, row) => summary(name, row)))
  })
}

fn show(_: HasAnyRole, _: Takes<()>, name: Str) -> ScaleView {
  if name == drilled_scale {
    description =
      "The driller's depth of each core's top, plus the length of core above the sample."
    return ScaleView { name, description, based_on: none, cores: [], defined: none }
  }

  scale = database.state().scales.get(name) else fail lookups.no_such_scale()
  Scale { description, based_on, cores, defined } = take scale
  ScaleView { name, description, based_on, cores, defined }
}
