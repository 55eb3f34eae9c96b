// A slow, plain version of what README.md and NOTES.md say, for histories.tests to compare the
// server with. It must not call the real code. Every length is a number of tenths of a millimeter.

pub type CoreKey = (Text, Int)  // hole and number

pub data Core { top: Int, lengths: List<Int>, is_corrected: Bool = false }
pub data Point { core: CoreKey, section: Int, offset: Int }
pub data Sample { id: Text, type: Text, at: Point, is_withdrawn: Bool = false }

pub type Target = depth(Int) | matches(Point)
pub data Tie { section: Int, offset: Int, target: Target }
pub data Entry { core: CoreKey, ties: List<Tie> }

// `pins` has a position and a depth for each tie.
pub data Scale {
  entries: List<Entry> = [],
  pins: Map<CoreKey, List<(Int, Int)>> = Map(),
  matched: List<CoreKey> = [],
}

pub type End = depth(Int) | point(Point)
pub data GivenPiece { core: CoreKey, top: End, bottom: End }
pub data Piece { core: CoreKey, top: Int, bottom: Int, top_at: Point, bottom_at: Point }
pub data Splice { scale: Text, pieces: List<Piece> }

pub data Model {
  cores: Map<CoreKey, Core> = Map(),
  samples: List<Sample> = [],  // in the order that they were recorded
  scales: Map<Text, Scale> = Map.of_pairs([("drilled", Scale {})]),
  splices: Map<Text, Splice> = Map(),
}

pub fn Model.is_in_use(self, core: CoreKey) -> Bool {
  @samples.any(sample => sample.at.core == core)
    or @scales.any((_, scale) => scale.pins.has(core) or scale.matched.has(core))
    or @splices.any((_, splice) => splice.pieces.any(piece => piece.core == core))
}

// Every point of the core, from the top. Where two sections meet, it has the point twice.
pub fn Model.points_in(self, core: CoreKey) -> List<Point> {
  var points = List<Point>()
  for i, length in @cores[core].lengths {
    for offset in 0..=length { points.push(Point { core, section: i + 1, offset }) }
  }

  points
}

fn Model.position_of(self, point: Point) -> Int {
  @cores[point.core].lengths[..point.section - 1].sum() + point.offset
}

pub fn Model.depth_of(self, scale: Scale, point: Point) -> Int {
  position = @position_of(point)
  pins = scale.pins.get(point.core) else return @cores[point.core].top + position
  above = pins.filter(pin => pin.0 <= position).max()
  below = pins.filter(pin => pin.0 > position).min()
  match (above, below) {
    (some(a), some(b)) => a.1 + (position - a.0) * (b.1 - a.1) / (b.0 - a.0)
    (some(pin), none) | (none, some(pin)) => pin.1 + position - pin.0
    (none, none) => panic("a listed core has a tie")
  }
}

// The depths of the core's top and bottom.
pub fn Model.extent(self, scale: Scale, core: CoreKey) -> (Int, Int) {
  depths = @points_in(core).map(point => @depth_of(scale, point))
  (depths[0], depths[depths.size - 1])
}

// The point that a conversion from this depth finds in the core.
pub fn Model.point_at(self, scale: Scale, core: CoreKey, depth: Int) -> Point? {
  if depth < @extent(scale, core).0 { return none }
  @points_in(core).first_where(point => @depth_of(scale, point) >= depth)
}

// Returns none if the correction has to be refused, because it would break rule 6.
pub fn Model.corrected(self, core: CoreKey, lengths: [Int]) -> Model? {
  if lengths == @cores[core].lengths { return self }
  var after = copy self
  after.cores[core] = Core { ..@cores[core], lengths, is_corrected: true }
  keeps_depths = @points_in(core).all(point => {
    after.points_in(core).has(point)
      and @scales.all((_, scale) => after.depth_of(scale, point) == @depth_of(scale, point))
  })

  if keeps_depths or not @is_in_use(core) { after } else { none }
}

fn may_drop(without: [CoreKey], listed: [CoreKey], sent: [CoreKey]) -> Bool {
  without.all(core => listed.has(core) and not sent.has(core))
}

// All that the correlator would have had to send with no base, or none if the request gets 400.
pub fn Scale.revised(self, sent: [Entry], without: [CoreKey]) -> List<Entry>? {
  if not may_drop(without, @entries.map(it => it.core), sent.map(it => it.core)) { return none }
  var entries = @entries.filter(entry => not without.has(entry.core)), added = copy sent
  for edit entry in entries {
    if added.find_where(it => it.core == entry.core) is some(i) { entry = added.remove(i) }
  }

  entries += added
  if entries.is_empty() { none } else { entries }
}

fn Entry.matches(self, core: CoreKey) -> Bool {
  @ties.any(tie => tie.target is :matches(point) and point.core == core)
}

// Returns none if the scale has to be refused.
pub fn Model.scale_of(self, entries: [Entry]) -> Scale? {
  var scale = Scale { entries }, left = copy entries
  while not left.is_empty() {
    ready = try left.find_where(entry => not left.any(other => entry.matches(other.core)))
    entry = left.remove(ready)
    if scale.pins.has(entry.core) { return none }
    var pins = List<(Int, Int)>()
    for tie in entry.ties {
      position = @position_of(Point { core: entry.core, section: tie.section, offset: tie.offset })
      depth = match tie.target {
        :depth(given) => given
        :matches(point) => {
          scale.matched.push(point.core)
          @depth_of(scale, point)
        }
      }

      if pins.has((position, depth)) { continue }
      if pins.any(pin => (pin.0 - position) * (pin.1 - depth) <= 0) { return none }
      pins.push((position, depth))
    }

    scale.pins[entry.core] = pins
  }

  scale
}

fn Model.end_of(self, scale: Scale, core: CoreKey, end: End) -> (Int, Point)? {
  match end {
    :depth(depth) => (depth, try @point_at(scale, core, depth))
    :point(point) => (@depth_of(scale, point), point)
  }
}

// Returns none if an end isn't in the core.
fn Model.piece_of(self, scale: Scale, given: GivenPiece) -> Piece? {
  (top, top_at) = try @end_of(scale, given.core, given.top)
  (bottom, bottom_at) = try @end_of(scale, given.core, given.bottom)
  Piece { core: given.core, top, bottom, top_at, bottom_at }
}

// What a revision inherits, or none if the request gets 400.
pub fn Splice.kept(self, sent: [GivenPiece], without: [CoreKey]) -> Splice? {
  replaced = sent.map(it => it.core)
  if not may_drop(without, @pieces.map(it => it.core), replaced) { return none }
  pieces = @pieces.filter(piece => not (replaced + without).has(piece.core))
  if pieces.is_empty() and sent.is_empty() { none } else { Splice { scale: @scale, pieces } }
}

// Returns none if the splice has to be refused.
pub fn Model.splice_of(self, scale: Str, sent: [GivenPiece], kept: Splice) -> Splice? {
  (was, now) = (@scales[kept.scale], @scales[scale])
  var splice = Splice { scale, pieces: kept.pieces }
  for edit piece in splice.pieces {
    piece.top += @depth_of(now, piece.top_at) - @depth_of(was, piece.top_at)
    piece.bottom += @depth_of(now, piece.bottom_at) - @depth_of(was, piece.bottom_at)
  }

  for given in sent { splice.pieces.push(try @piece_of(now, given)) }
  if @accepts(splice) { splice } else { none }
}

fn Model.accepts(self, splice: Splice) -> Bool {
  splice.pieces.all(piece => {
    (top, bottom) = @extent(@scales[splice.scale], piece.core)
    overlapping =
      splice.pieces.count(other => other.top < piece.bottom and piece.top < other.bottom)
    top <= piece.top < piece.bottom <= bottom and overlapping == 1
  })
}

// Where two pieces touch, the depth is the lower one's.
fn Splice.core_at(self, depth: Int) -> CoreKey? {
  @pieces.filter(piece => piece.top <= depth <= piece.bottom).max_by(piece => piece.top)?.core
}

// Each gap's top and bottom, in order.
pub fn Splice.gaps(self) -> List<(Int, Int)> {
  @pieces.map(piece => piece.bottom).sorted().filter_map(bottom => {
    next = try @pieces.map(piece => piece.top).filter(top => top >= bottom).min()
    if next == bottom { none } else { some((bottom, next)) }
  })
}

// No holes means all of them.
pub type Source = holes(List<Text>) | splice(Text)

pub data Query { type: Text, scale: Text, source: Source, from: Int?, to: Int?, is_withdrawn: Bool }

// A sample's depth, core, section, offset, and index in `samples`.
pub type Rank = (Int, CoreKey, Int, Int, Int)

// All of the samples that the query should list, in order.
pub fn Model.answer(self, query: Query) -> List<Rank> {
  var ranks = List<Rank>()
  for i, sample in @samples {
    (at, depth) = (sample.at, @depth_of(@scales[query.scale], sample.at))
    is_in_source = match query.source {
      :holes(holes) => holes.is_empty() or holes.has(at.core.0)
      :splice(name) => @splices[name].core_at(depth) == at.core
    }

    is_in_range = (query.from else depth) <= depth <= (query.to else depth)
    is_wanted = sample.type == query.type and sample.is_withdrawn == query.is_withdrawn
    if is_in_source and is_in_range and is_wanted {
      ranks.push((depth, at.core, at.section, at.offset, i))
    }
  }

  ranks.sorted()
}
