// The routes by which correlators define continuous records, and readers get their measurements.
import error
import format
import json { Json }
import server/http { Created, Reply, Request, Response }
import server/verbs { Verbs }
import ./access { HasAnyRole }
import ./batches
import ./depth_order
import ./geometry { CoreId, Meters }
import ./lookups { KnownScale }
import ./names { Name, Remark }
import ./paging { Listing, Paging }
import ./pieces { GivenPiece, PieceView }
import ./queries { NoQuery, Takes }
import ./refusals
import ./revision { Sent }
import ./sample_list { SampleList, Selection }
import ./samples { SampleView }
import ./splice { Piece, Splice }
import ./state { database, SavedSplice, Signature, State }

pub fn add_routes(edit router: http.Router<Text>) {
  // allow(mass-assignment): the ids in `without` are only compared, and never saved.
  router.with(batches.options, group => group.write("POST /splices", define))
  router.read("GET /splices", list)
  router.read("GET /splices/:name", show)
  router.read("GET /splices/:name/measurements", measurements)
}

// The scale that a reader expects. An empty one is another scale's name, and isn't left out.
data Expected { scale: Text? = none }
Expected is http.Query { null_is_none = false }

// A splice's pieces are depths on its own scale, so it's served on no other.
fn named(state: State, name: Str, expected: Expected) -> SavedSplice {
  saved = state.splices.get(name) else fail no_such_splice()
  if expected.scale is some(scale) and scale != saved.scale {
    fail error.with_field(error.bad_request("isn't this splice's scale"), "scale")
  }

  saved
}

fn no_such_splice() -> error.Error { error.not_found("there's no such splice") }

data NewSplice is Json {
  name: Name,
  description: Remark = "",
  based_on: Name? = none,
  scale: Name,
  pieces: List<GivenPiece> = [],
  without: List<CoreId> = [],
}

data GapView { top_m: Meters, bottom_m: Meters }

// Wherever a splice is shown, so are its gaps.
data Coverage { scale: Text, top_m: Meters, bottom_m: Meters, gaps: List<GapView> }

data SpliceSummary is Json {
  name: Text,
  description: Text,
  based_on: Name?,
  defined: Signature,
  coverage: format.Flat<Coverage>,
}

data SpliceView is Json { summary: format.Flat<SpliceSummary>, pieces: List<PieceView> }

data Record { coverage: format.Flat<Coverage>, items: List<SampleView>, next: Text? }
Record is Json { writes_null = true }

fn coverage(saved: SavedSplice) -> format.Flat<Coverage> {
  gaps = saved.splice.gaps().map(gap => GapView { top_m: gap.top, bottom_m: gap.bottom })
  format.Flat(Coverage {
    scale: saved.scale,
    top_m: saved.splice.top(),
    bottom_m: saved.splice.bottom(),
    gaps,
  })
}

fn summary(name: Str, saved: SavedSplice) -> SpliceSummary {
  SpliceSummary {
    name,
    description: saved.description,
    based_on: saved.based_on,
    defined: saved.defined,
    coverage: coverage(saved),
  }
}

fn define(writer: NoQuery, request: Request, new: NewSplice) -> Response {
  sent = Sent.checked("pieces", new.pieces.size, new.based_on)
  database.write(request, writer.caller, (state, tx) => {
    defined = access.sign_as(state, tx, :correlator)
    if state.splices.has(new.name) { fail error.conflict("that name is in use", code: "taken") }
    all = new.all_pieces(state, sent)
    splice = Splice.of(all) else fail overlap_in(all)
    NewSplice { description, based_on, scale, .. } = new
    saved = SavedSplice { description, based_on, scale, splice, defined }
    state.splices.insert(new.name, saved)
    Created(summary(new.name, saved)).respond()
  })
}

// The scale that the base is on, and its pieces.
fn NewSplice.base(self, state: State) -> (KnownScale, List<Piece>) {
  name = @based_on else return (lookups.scale_named(state, @scale), [])
  saved = state.splices.get(name) else fail error.with_field(no_such_splice(), "based_on")
  (lookups.scale_named(state, saved.scale), saved.splice.pieces)
}

fn NewSplice.all_pieces(self, state: State, sent: Sent) -> List<Piece> {
  claim if succeeds {
    state.has_scale(@scale) and every piece in result { state.has_all_of(piece, @scale) }
  }

  scale = lookups.scale_named(state, @scale)
  (base_scale, base) = @base(state)
  inherited = revision.inherited(base, @pieces.map(given => given.id()), @without, it => it.core)
  sent.check_size(inherited.size)

  var all = List<Piece>()
  for given in @pieces {
    piece = given.on_scale(state, scale) catch e { fail sent.blame(e, all.size, given.id()) }
    all.push(piece)
  }

  for piece in inherited {
    carried = pieces.carry(state, piece, base_scale, scale) catch e {
      fail sent.blame(e, all.size, piece.core)
    }

    all.push(carried)
  }

  all
}

fn overlap_in(all: [Piece]) -> error.Error {
  found = splice.shallowest_overlap(all) else panic("there are pieces, and they were refused")
  cores = "{found.upper.core.label()} and {found.lower.core.label()}"
  refusals.with_detail(
    error.new(422, "two of the pieces overlap", code: "overlap"),
    "{cores}, from {in_meters(found.lower.top)} to {in_meters(found.bottom())}",
  )
}

fn in_meters(depth: Meters) -> Text { "{depth.text().without_trailing_zeros()} m" }

fn list(
  _: HasAnyRole,
  _: Takes<Paging>,
  request: Request,
  paging: Paging,
) -> Listing<SpliceSummary> {
  database.read(request, state => {
    Listing(
      state.splices.all().page(paging.cursor, paging.limit, (name, row) => summary(name, row))
    )
  })
}

fn show(
  _: HasAnyRole,
  _: Takes<Expected>,
  request: Request,
  name: Str,
  expected: Expected,
) -> SpliceView {
  database.read(request, state => {
    saved = named(state, name, expected)
    scale = lookups.scale_named(state, saved.scale)
    SpliceView {
      summary: format.Flat(summary(name, saved)),
      pieces: saved.splice.pieces.map(piece => pieces.view(state, scale, piece)),
    }
  })
}

fn measurements(
  _: HasAnyRole,
  _: Takes<(Expected, Selection, Paging)>,
  request: Request,
  name: Str,
  expected: Expected,
  wanted: Selection,
  paging: Paging,
) -> Record {
  database.read(request, state => {
    saved = named(state, name, expected)
    page = depth_order.page(state, SampleList.along_splice(state, name, saved, wanted), paging)
    Record { coverage: coverage(saved), items: page.items, next: page.next }
  })
}

// Rules 3 and 4, for what a reader is sent. Each depth from the top to the bottom that a reply
// gives is either searched for samples in one window, or is in one of the reply's gaps.
pub proof fn each_depth_is_searched_once_or_reported(saved: SavedSplice, depth: Meters) {
  spec windows = sample_list.windows_along(saved.splice)
  spec shown = coverage(saved).value
  spec is_searched = any window in windows { window.top <= depth <= window.bottom }
  spec is_reported = any gap in shown.gaps { gap.top_m < depth < gap.bottom_m }
  claim (is_searched or is_reported) == (shown.top_m <= depth <= shown.bottom_m)
  claim not (is_searched and is_reported)
  claim every i, upper in windows {
    every j, lower in windows {
      if i < j { upper.bottom < lower.top }
    }
  }

  if saved.splice.top() <= depth <= saved.splice.bottom() {
    splice.every_gap_is_reported(saved.splice, depth)
  }
}
