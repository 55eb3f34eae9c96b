// Plays random histories on the real server and on a plain model, and compares their answers. The
// cores are a few tenths of a millimeter long, so that samples often share a depth, and fall on the
// ends of sections, ties and pieces.
import format
import json { Json }
import random
import server/scenarios { TestClient, move_clock, power_loss, start }
import ./fixtures { pick }
import ./geometry { Centimeters, Meters }
import ./model { Core, CoreKey, Entry, GivenPiece, Model, Point, Query, Rank, Sample, Splice, Tie }
import ./scenes {
  correct_core, define_type, log_core, member_with, record_at, with_server, withdraw_samples,
}

const holes: List<Text> = ["A", "B"]

// Someone who is partway through a list. `last` is the rank of the last sample that they were sent.
data Pager { query: Query, cursor: Text = "", last: Rank? = none }

type History { ann: TestClient, rng: random.Rng, model: Model = Model {}, pagers: List<Pager> = [] }

fn History.between(edit self, low: Int, high: Int) -> Int { low + @rng.below(high - low + 1) }

// Core 10 would come before core 9 if their numbers were compared as text.
fn History.any_key(edit self) -> CoreKey { (pick(edit @rng, holes), @between(9, 11)) }

fn History.any_type(edit self) -> Text {
  if @rng.below(5) == 0 { "ms2" } else { "ms" }
}

fn History.any_core(edit self) -> CoreKey { pick(edit @rng, @model.cores.keys()) }

fn History.any_scale(edit self) -> Text { pick(edit @rng, @model.scales.keys()) }

fn History.any_point(edit self, core: CoreKey) -> Point { pick(edit @rng, @model.points_in(core)) }

fn History.any_lengths(edit self) -> List<Int> {
  List.filled_by(@between(1, 3), _ => @between(1, 3))
}

// Writes

fn History.log_core(edit self) {
  key = @any_key()
  core = Core { top: @between(0, 12), lengths: @any_lengths() }
  body = json.object()
    .put("hole", key.0)
    .put("core", key.1)
    .put("top_m", Meters.units(core.top))
    .put("section_lengths_cm", core.lengths.map(length => Centimeters.units(length)))
  expect @ann.post("/cores", body.finish()).status()
    == if @model.cores.has(key) { 409 } else { 201 }
  if not @model.cores.has(key) { @model.cores[key] = core }
}

// Most corrections are small, since few of a core in use would be accepted otherwise.
fn History.correct(edit self) {
  key = @any_core()
  var lengths = copy @model.cores[key].lengths
  for _ in 0..@between(1, 2) {
    i = @rng.below(lengths.size)
    match @rng.below(6) {
      0..=2 => lengths[i] = @between(1, 4)
      3..=4 => lengths.push(@between(1, 3))
      else => lengths = @any_lengths()
    }
  }

  reply = correct_core(@ann, "{key.0}/{key.1}", lengths.map(length => Centimeters.units(length)))
  after = @model.corrected(key, lengths)
  expect reply.status() == if after is none { 409 } else { 200 }
  if after is some(accepted) { @model = accepted }
  for name in @model.splices.keys() { @compare_pieces(name) }
}

fn History.remove_core(edit self) {
  key = @any_core()
  is_in_use = @model.is_in_use(key)
  expect @ann.delete("/cores/{key.0}/{key.1}").status() == if is_in_use { 409 } else { 204 }
  if not is_in_use { _ = @model.cores.swap_remove(key) }
}

fn History.record(edit self) {
  (key, type_name) = (@any_core(), @any_type())
  points = List.filled_by(@between(1, 8), _ => @any_point(key))
  sent = points.map(point => (point.section, Centimeters.units(point.offset)))
  for i, id in record_at(@ann, type_name, key.0, key.1, sent) {
    @model.samples.push(Sample { id, type: type_name, at: points[i] })
  }
}

// One of them is often the sample that someone's cursor names.
fn History.withdraw(edit self) {
  if @model.samples.is_empty() { return }
  cursors = @pagers.filter_map(pager => pager.last.map(rank => rank.4))
  var chosen = List.filled_by(@between(0, 5), _ => @rng.below(@model.samples.size))
  chosen.push(pick(edit @rng, cursors + [@rng.below(@model.samples.size)]))
  expect withdraw_samples(@ann, chosen.map(i => @model.samples[i].id)).status() == 204
  for i in chosen { @model.samples[i].is_withdrawn = true }
}

// Says a tie again, as it was or in other words: from the other side of a break between sections,
// or by matching a point that was drilled at its depth. A few are then put out by one.
fn History.any_repeat(edit self, core: CoreKey, tie: Tie) -> Tie {
  drilled = @model.scales["drilled"]
  depth_of_tie = @model.depth_of(drilled, Point { core, section: tie.section, offset: tie.offset })
  at = pick(
    edit @rng,
    @model.points_in(core).filter(point => @model.depth_of(drilled, point) == depth_of_tie),
  )

  var targets: List<model.Target> = [tie.target]
  if tie.target is :depth(depth) {
    if @rng.below(5) == 0 { targets.push(:depth(depth + 1)) }
    for other in @model.cores.keys().filter(key => key != core) {
      if @model.point_at(drilled, other, depth) is some(point) { targets.push(:matches(point)) }
    }
  }

  Tie { section: at.section, offset: at.offset, target: pick(edit @rng, targets) }
}

// Most ties go down with the core, since few scales would be accepted otherwise.
fn History.any_entry(edit self) -> Entry {
  core = @any_core()
  points = List.filled_by(@between(1, 3), _ => @any_point(core))
  var ties = List<Tie>(), depth = @between(-4, 8)
  for point in Set.of(points).keys().sorted_by(point => (point.section, point.offset)) {
    depth += @between(0, 7)
    target: model.Target = if @rng.below(4) == 0 {
      :matches(@any_point(@any_core()))
    } else {
      :depth(depth)
    }

    tie = Tie { section: point.section, offset: point.offset, target }
    ties.push(tie)
    while @rng.below(4) == 0 { ties.push(@any_repeat(core, tie)) }
  }

  @rng.shuffle(edit ties)
  Entry { core, ties }
}

data SentPoint { hole: Text, core: Int, section: Int, offset_cm: Centimeters }
data SentTie { section: Int, offset_cm: Centimeters, depth_m: Meters?, matches: SentPoint? }
data SentEntry is Json { hole: Text, core: Int, ties: List<SentTie> }

fn sent_point(point: Point) -> SentPoint {
  offset_cm = Centimeters.units(point.offset)
  SentPoint { hole: point.core.0, core: point.core.1, section: point.section, offset_cm }
}

fn sent_entry(entry: Entry) -> SentEntry {
  ties = entry.ties.map(tie => SentTie {
    section: tie.section,
    offset_cm: Centimeters.units(tie.offset),
    depth_m: if tie.target is :depth(depth) { some(Meters.units(depth)) } else { none },
    matches: if tie.target is :matches(point) { some(sent_point(point)) } else { none },
  })

  SentEntry { hole: entry.core.0, core: entry.core.1, ties }
}

// Most revisions drop nothing, and a few name a core that their base may not list.
fn History.any_without(edit self, listed: [CoreKey]) -> List<CoreKey> {
  var without = listed.filter(_ => @rng.below(6) == 0)
  if @rng.below(15) == 0 { without.push(@any_key()) }
  without
}

data SentCore is Json { hole: Text, core: Int }

fn sent_cores(keys: [CoreKey]) -> List<SentCore> {
  keys.map(((hole, core)) => SentCore { hole, core })
}

fn History.define_scale(edit self) {
  name = "s{@model.scales.size}"
  based_on = if @rng.below(2) == 0 { some(@any_scale()) } else { none }
  base = @model.scales[based_on else "drilled"]
  sent = List.filled_by(@between(if based_on is none { 1 } else { 0 }, 3), _ => @any_entry())
  without = @any_without(base.entries.map(entry => entry.core))
  body = json.object()
    .put("name", name)
    .put("based_on", based_on)
    .put("cores", sent.map(entry => sent_entry(entry)))
    .put("without", sent_cores(without))
  status = @ann.post("/scales", body.finish()).status()

  entries = base.revised(sent, without) else {
    expect status == 400
    return
  }

  scale = @model.scale_of(entries)
  expect status == if scale is none { 422 } else { 201 }
  if scale is some(accepted) {
    @model.scales[name] = accepted
    @compare_scale(name)
    if based_on is some(unchanged) { @compare_scale(unchanged) }
  }
}

// Half of the ends are given as one of the points that are nearest to the depth.
fn History.any_end(edit self, scale: Str, core: CoreKey, depth: Int) -> model.End {
  if @rng.below(2) == 0 { return :depth(depth) }
  var points = @model.points_in(core)
  @rng.shuffle(edit points)
  points.sort_by(point => (@model.depth_of(@model.scales[scale], point) - depth).abs())
  :point(points[0])
}

// Most pieces begin at or just below the last one's bottom and fit their core, and a few are out
// by one.
fn History.any_pieces(edit self, scale: Str, tries: Int) -> List<GivenPiece> {
  var pieces = List<GivenPiece>(), reached: Int? = none
  for _ in 0..tries {
    core = @any_core()
    (first, last) = @model.extent(@model.scales[scale], core)
    top = max(first, reached else first) + pick(edit @rng, [0, 0, 0, 0, 0, 1, 2, -1])
    bottom = min(top + @between(1, 5), last + pick(edit @rng, [0, 0, 0, 0, 0, 1]))
    if top >= bottom { continue }
    reached = bottom
    pieces.push(GivenPiece {
      core,
      top: @any_end(scale, core, top),
      bottom: @any_end(scale, core, bottom),
    })
  }

  @rng.shuffle(edit pieces)
  pieces
}

data Cut { section: Int, offset_cm: Centimeters }

data SentPiece is Json {
  hole: Text,
  core: Int,
  top_m: Meters?,
  bottom_m: Meters?,
  top: Cut?,
  bottom: Cut?,
}

fn cut_at(point: Point) -> Cut {
  Cut { section: point.section, offset_cm: Centimeters.units(point.offset) }
}

fn sent_end(end: model.End) -> (Meters?, Cut?) {
  match end {
    :depth(depth) => (Meters.units(depth), none)
    :point(point) => (none, cut_at(point))
  }
}

fn sent_piece(given: GivenPiece) -> SentPiece {
  ((top_m, top), (bottom_m, bottom)) = (sent_end(given.top), sent_end(given.bottom))
  SentPiece { hole: given.core.0, core: given.core.1, top_m, bottom_m, top, bottom }
}

fn History.define_splice(edit self) {
  scale = @any_scale()
  @send_splice(none, scale, @any_pieces(scale, @between(1, 8)), @any_without([]))
}

// Few revisions that send pieces are accepted, so the base is also just carried to each scale.
fn History.revise_splice(edit self) {
  if @model.splices.is_empty() { return }
  (base, scale) = (pick(edit @rng, @model.splices.keys()), @any_scale())
  without = @any_without(@model.splices[base].pieces.map(piece => piece.core))
  @send_splice(base, scale, @any_pieces(scale, @between(0, 2)), without)
  for other in @model.scales.keys() { @send_splice(base, other, [], []) }
}

fn History.send_splice(
  edit self,
  based_on: Text?,
  scale: Str,
  sent: [GivenPiece],
  without: [CoreKey],
) {
  name = "p{@model.splices.size}"
  base = if based_on is some(chosen) {
    @model.splices[chosen]
  } else {
    Splice { scale, pieces: [] }
  }

  body = json.object()
    .put("name", name)
    .put("based_on", based_on)
    .put("scale", scale)
    .put("pieces", sent.map(given => sent_piece(given)))
    .put("without", sent_cores(without))
  reply = @ann.post("/splices", body.finish())

  kept = base.kept(sent, without) else {
    expect reply.status() == 400
    return
  }

  splice = @model.splice_of(scale, sent, kept)
  expect reply.status() == if splice is none { 422 } else { 201 }
  if splice is some(accepted) {
    @model.splices[name] = accepted
    compare_coverage(reply, accepted)
    @compare_pieces(name)
    if based_on is some(unchanged) { @compare_pieces(unchanged) }
  }
}

// New ids begin with the time, so this sets the clock back too.
fn restart() {
  power_loss()
  move_clock(-1h)
  start([])
}

// Reads

fn History.compare_scale(self, name: Str) {
  expect @ann.get("/scales/{name}").json_at("cores")
    == json.encode(@model.scales[name].entries.map(entry => sent_entry(entry)))
}

data ShownPiece is Json {
  hole: Text,
  core: Int,
  top_m: Meters,
  bottom_m: Meters,
  is_tied: Bool,
  top: Cut,
  bottom: Cut,
}

fn History.compare_pieces(self, name: Str) {
  splice = @model.splices[name]
  pieces = splice.pieces.sorted_by(piece => piece.top).map(piece => ShownPiece {
    hole: piece.core.0,
    core: piece.core.1,
    top_m: Meters.units(piece.top),
    bottom_m: Meters.units(piece.bottom),
    is_tied: @model.scales[splice.scale].pins.has(piece.core),
    top: cut_at(piece.top_at),
    bottom: cut_at(piece.bottom_at),
  })

  expect @ann.get("/splices/{name}").json_at("pieces") == json.encode(pieces)
}

data Author { by: Text }

data ShownCore {
  hole: Text,
  core: Int,
  top_m: Meters,
  bottom_m: Meters,
  is_tied: Bool,
  section_lengths_cm: List<Centimeters>,
  corrected: Author?,
}

data ShownCores is Json { items: List<ShownCore> }

fn History.compare_cores(self, scale_name: Str) {
  scale = @model.scales[scale_name]
  items = @model.cores.keys().sorted().map(key => {
    (top, bottom) = @model.extent(scale, key)
    core = @model.cores[key]
    ShownCore {
      hole: key.0,
      core: key.1,
      top_m: Meters.units(top),
      bottom_m: Meters.units(bottom),
      is_tied: scale.pins.has(key),
      section_lengths_cm: core.lengths.map(length => Centimeters.units(length)),
      corrected: if core.is_corrected { some(Author { by: "ann" }) } else { none },
    }
  })

  expect json.decode<ShownCores>(@ann.get("/cores?scale={scale_name}").body).items == items
}

data ShownSample is Json {
  id: Text,
  type: Text,
  at: format.Flat<SentPoint>,
  depth_m: Meters,
  is_tied: Bool,
}

fn History.shown(self, scale_name: Str, sample: Sample) -> ShownSample {
  scale = @model.scales[scale_name]
  ShownSample {
    id: sample.id,
    type: sample.type,
    at: format.Flat(sent_point(sample.at)),
    depth_m: Meters.units(@model.depth_of(scale, sample.at)),
    is_tied: scale.pins.has(sample.at.core),
  }
}

fn History.compare_sample(edit self) {
  if @model.samples.is_empty() { return }
  (sample, scale) = (pick(edit @rng, @model.samples), @any_scale())
  reply = @ann.get("/samples/{sample.id}?scale={scale}")
  expect json.decode<ShownSample>(reply.body) == @shown(scale, sample)
}

data Converted {
  core: Int,
  section: Int,
  offset_cm: Centimeters,
  depth_m: Meters,
  is_tied_on_from: Bool,
  is_tied_on_to: Bool,
}

data Conversion is Json { points: List<Converted> }

// Asks for a depth in one of the cores, or just outside it.
fn History.compare_conversion(edit self) {
  (near, from, to) = (@any_core(), @any_scale(), @any_scale())
  (top, bottom) = @model.extent(@model.scales[from], near)
  depth = @between(top - 1, bottom + 1)
  points = @model.cores.keys().sorted().filter(key => key.0 == near.0).filter_map(key => {
    point = try @model.point_at(@model.scales[from], key, depth)
    Converted {
      core: key.1,
      section: point.section,
      offset_cm: Centimeters.units(point.offset),
      depth_m: Meters.units(@model.depth_of(@model.scales[to], point)),
      is_tied_on_from: @model.scales[from].pins.has(key),
      is_tied_on_to: @model.scales[to].pins.has(key),
    }
  })

  reply = @ann.get("/conversions?hole={near.0}&depth_m={Meters.units(depth)}&from={from}&to={to}")
  expect json.decode<Conversion>(reply.body).points == points
}

data ShownGap { top_m: Meters, bottom_m: Meters }
data Coverage is Json { scale: Text, top_m: Meters, bottom_m: Meters, gaps: List<ShownGap> }

fn compare_coverage(reply: scenarios.Reply, splice: Splice) {
  ends = splice.pieces.flat_map(piece => [piece.top, piece.bottom]).sorted()
  expect json.decode<Coverage>(reply.body) == Coverage {
    scale: splice.scale,
    top_m: Meters.units(ends[0]),
    bottom_m: Meters.units(ends[ends.size - 1]),
    gaps: splice.gaps()
      .map(gap => ShownGap { top_m: Meters.units(gap.0), bottom_m: Meters.units(gap.1) }),
  }
}

fn History.any_query(edit self) -> Query {
  var query = Query {
    type: @any_type(),
    scale: @any_scale(),
    source: :holes(List.filled_by(@between(0, 2), _ => @any_core().0)),
    from: if @rng.below(3) == 0 { some(@between(-2, 10)) } else { none },
    to: if @rng.below(3) == 0 { some(@between(10, 20)) } else { none },
    is_withdrawn: @rng.below(3) == 0,
  }

  if not @model.splices.is_empty() and @rng.below(3) > 0 {
    name = pick(edit @rng, @model.splices.keys())
    query.source = :splice(name)
    query.is_withdrawn = false
    query.scale = @model.splices[name].scale
  }

  query
}

fn path_of(query: Query) -> Text {
  var path = match query.source {
    :holes(names) => "/measurements?scale={query.scale}&" + names.map(it => "hole={it}&").join("")
    :splice(name) => "/splices/{name}/measurements?"
  }

  if query.from is some(from) { path.add("from_m={Meters.units(from)}&") }
  if query.to is some(to) { path.add("to_m={Meters.units(to)}&") }
  if query.is_withdrawn { path.add("withdrawn=true&") }
  path + "type={query.type}"
}

data Page is Json { items: List<ShownSample>, next: Text? }

// A page has to have the next samples after the last one sent, of those that are there now. Returns
// the pager for the following page, if there is one.
fn History.compare_page(self, pager: Pager, limit: Int) -> Pager? {
  query = pager.query
  reply = @ann.get("{path_of(query)}&limit={limit}&cursor={pager.cursor}")
  match query.source {
    :splice(name) => compare_coverage(reply, @model.splices[name])
    :holes(names) => if names.any(name => not @model.cores.any((key, _) => key.0 == name)) {
      expect reply.status() == 404  // The hole's last core has been removed.
      return none
    }
  }

  left = @model.answer(query).filter(rank => pager.last is not some(last) or rank > last)
  page = json.decode<Page>(reply.body)
  expect page.items
    == left.first_items(limit).map(rank => @shown(query.scale, @model.samples[rank.4]))
  expect (page.next is not none) == (left.size > limit)
  Pager { query, cursor: try page.next, last: left[limit - 1] }
}

// Each pager reads one page, so there's a write between any two of its pages.
fn History.turn_pages(edit self) {
  while @pagers.size < 3 { @pagers.push(Pager { query: @any_query() }) }
  limit = pick(edit @rng, [1, 2, 3, 5, 100])
  @pagers = @pagers.filter_map(pager => @compare_page(pager, limit))
}

// This only asks the model for the ids that were accepted.
fn History.check_none_is_lost(self, scale: Str) {
  var listed = List<Text>()
  for type_name in ["ms", "ms2"] {
    for withdrawn in [false, true] {
      reply = @ann.get("/measurements?type={type_name}&scale={scale}&withdrawn={withdrawn}")
      expect reply.status() == 200
      listed.append(json.decode<Page>(reply.body).items.map(item => item.id))
    }
  }

  expect listed.sorted() == @model.samples.map(sample => sample.id).sorted()
}

fn History.write(edit self) {
  match @rng.below(40) {
    0..=2 => @log_core()
    3..=5 => @remove_core()
    6..=11 => @record()
    12..=13 => @withdraw()
    14..=23 => @define_scale()
    24..=28 => @define_splice()
    29..=33 => @revise_splice()
    34..=38 => @correct()
    else => restart()
  }
}

test "the server agrees with a plain model, whatever is written" (seed: u64) with scenarios {
  set_time_limit(120s)
  with_server(() => {
    ann = member_with("ann", ["lab_lead", "technician", "correlator"])
    for name in ["ms", "ms2"] { define_type(ann, name) }
    var history = History { ann, rng: random.new(seed) }
    for step in 1..=80 {
      while history.model.cores.size < 3 { history.log_core() }
      history.write()
      history.turn_pages()
      history.compare_sample()
      history.compare_conversion()
      history.compare_cores(history.any_scale())
      if step % 10 == 0 { history.check_none_is_lost(history.any_scale()) }
    }
  })
}
