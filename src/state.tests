// These tests break each rule in `State.rules` on purpose. The routes never do, so nothing else
// would notice if a rule were weakened or removed.
import ./correlation { GivenTie, MatchedPoint }
import ./fixtures { signature }
import ./geometry {
  CoreNumber, Depth, DrilledDepth, Meters, Position, SectionLengths, SectionNumber,
}
import ./placement { Tie }

fn text_type(description: Remark) -> MeasurementType {
  MeasurementType { description, values: :text, defined: signature() }
}

fn core_id(core: CoreNumber) -> CoreId { CoreId { hole: "A", core } }

fn core_at(top: DrilledDepth) -> LoggedCore {
  LoggedCore { core: Core { top, sections: [150, 150] }, logged: signature() }
}

fn sample_in(section: SectionNumber) -> Sample {
  point = Point { section, offset: 10 }
  Sample { type: "color", core: core_id(1), point, value: :text("gray"), recorded: signature() }
}

fn withdrawn(sample: Sample, reason: Remark = "smeared") -> Sample {
  Sample { ..sample, withdrawal: Withdrawal { reason, signed: signature() } }
}

fn add_scale(edit state: State, name: Str, top: DrilledDepth) {
  entry = CoreTies {
    hole: "A",
    core: 2,
    ties: [GivenTie { section: 1, offset_cm: 0, depth_m: top }],
  }

  state.scales.put(name, Scale { description: "", cores: [entry], defined: signature() })
  state.placements.put((name, core_id(2)), Frozen.of(Placement.shifted_to(top)))
}

fn splice_of(core: CoreNumber, scale: Name) -> SavedSplice {
  splice =
    Splice.of([Piece { core: core_id(core), top: 6, bottom: 7 }]) else panic("it's one piece")
  SavedSplice { description: "", scale, splice, defined: signature() }
}

// Each member is named after their one role.
fn example_state() -> State {
  var state = State {}
  for role in Role.all { state.roles.put(role.name, [role]) }
  state.types.put("color", text_type("wet"))
  state.cores.put(core_id(1), core_at(0))
  state.samples.put("s", sample_in(1))
  state.samples.put("w", withdrawn(sample_in(1)))
  state.cores.put(core_id(2), core_at(3))
  add_scale(edit state, "ccsf", 4)
  state.cores.put(core_id(3), core_at(6))
  state.splices.put("main", splice_of(3, "ccsf"))
  state.cores.put(core_id(4), core_at(9))
  state
}

// Returns whether the rules let this user make this edit to the example.
fn is_allowed(user_id: Str, make_edit: fn(edit State)) -> Bool {
  before = example_state()
  rank = if user_id == "admin" { admin_rank } else { 0 }
  var after = copy before, tx = saved_state.fake_tx(user_id, Moment.epoch(), rank)
  make_edit(edit after)
  saved_state.run_rules(before, after, edit tx)
  tx.broken_rule is none
}

test "only an admin changes roles" {
  expect is_allowed("admin", state => state.roles.put("reader", [:correlator]))
  expect not is_allowed("reader", state => state.roles.put("reader", [:correlator]))
  expect not is_allowed("lab_lead", state => state.roles.remove("reader"))
}

test "a lab lead adds a type, which never changes" {
  expect is_allowed("lab_lead", state => state.types.put("smell", text_type("")))
  expect not is_allowed("technician", state => state.types.put("smell", text_type("")))
  expect not is_allowed("lab_lead", state => state.types.put("color", text_type("dry")))
  expect not is_allowed("lab_lead", state => state.types.remove("color"))
}

test "a technician adds a core, or removes an unused one" {
  expect is_allowed("technician", state => state.cores.put(core_id(9), core_at(3)))
  expect not is_allowed("correlator", state => state.cores.put(core_id(9), core_at(3)))
  expect not is_allowed("technician", state => state.cores.put(core_id(1), core_at(3)))
  expect not is_allowed("technician", state => state.cores.remove(core_id(each(1, 2, 3))))
  expect is_allowed("technician", state => state.cores.remove(core_id(4)))
  expect not is_allowed("correlator", state => state.cores.remove(core_id(4)))
}

fn with_sections(top: DrilledDepth, sections: SectionLengths) -> LoggedCore {
  LoggedCore { core: Core { top, sections }, logged: signature(), corrected: signature() }
}

fn may_put(user_id: Str, core: CoreNumber, row: LoggedCore) -> Bool {
  is_allowed(user_id, state => state.cores.put(core_id(core), row))
}

test "a technician signs a correction, which keeps the core's top and who logged it" {
  shorter = with_sections(9, [15])
  expect may_put("technician", 4, shorter) and not may_put("correlator", 4, shorter)
  expect not may_put("technician", 4, with_sections(9.0001, [15]))
  expect not may_put("technician", 4, LoggedCore { ..shorter, corrected: none })
  by_another = Signature { ..signature(), by: "bo" }
  expect not may_put("technician", 4, LoggedCore { ..shorter, logged: by_another })
}

test "a core that's in use is only extended" {
  core: CoreNumber = each(1, 2, 3)
  top = Meters(3 * (core - 1))
  expect may_put("technician", core, with_sections(top, [150, 151, 20]))
  expect not may_put("technician", core, with_sections(top, [150.01, 150]))
  expect not may_put("technician", core, with_sections(top, [150, 149.99, 20]))
  expect not may_put("technician", core, with_sections(top, [150]))
}

fn may_save(user_id: Str, id: Str, sample: Sample) -> Bool {
  is_allowed(user_id, state => state.samples.put(id, sample))
}

test "a technician adds or withdraws a sample, which never moves" {
  expect may_save("technician", "new", sample_in(2)) and not may_save("reader", "new", sample_in(2))
  expect may_save("technician", "s", withdrawn(sample_in(1)))
  expect not may_save("lab_lead", "s", withdrawn(sample_in(1)))

  shifted = Sample { ..sample_in(1), point: Point { section: 1, offset: 10.01 } }
  expect not may_save("technician", "s", each(sample_in(2), shifted, withdrawn(shifted)))
  expect not may_save("technician", "w", each(sample_in(1), withdrawn(sample_in(1), "lost")))
  expect not is_allowed("technician", state => state.samples.remove(each("s", "w")))
}

test "a new sample is in a core, and has a type" {
  expect not may_save("technician", "new", sample_in(3))
  expect not may_save("technician", "new", Sample { ..sample_in(1), core: core_id(9) })
  expect not may_save("technician", "new", Sample { ..sample_in(1), type: "smell" })
}

test "a correlator adds a scale, which never changes" {
  expect is_allowed("correlator", state => add_scale(edit state, "mcd", 5))
  expect not is_allowed("technician", state => add_scale(edit state, "mcd", 5))
  expect not is_allowed("correlator", state => add_scale(edit state, each("ccsf", "drilled"), 5))
  expect not is_allowed("correlator", state => state.scales.remove("ccsf"))
  expect not is_allowed("correlator", state => state.placements.remove(("ccsf", core_id(2))))
  expect not is_allowed("correlator", state => {
    state.placements.put(
      (each("ccsf", "drilled", "mcd"), core_id(1)),
      Frozen.of(Placement.shifted_to(5)),
    )
  })
}

type Pins = List<(Position, Depth)>

// The scale shifts core 2 to 4 m. It pins core 3's top to 5 m, and matches the top of its second
// section to the point 2.5 m down core `matched`.
fn may_place(matched: CoreNumber, placed: [(CoreNumber, Pins)]) -> Bool {
  point = MatchedPoint { hole: "A", core: matched, section: 2, offset_cm: 100 }
  pinned = GivenTie { section: 1, offset_cm: 0, depth_m: 5 }
  cores: List<CoreTies> = [
    CoreTies { hole: "A", core: 2, ties: [GivenTie { ..pinned, depth_m: 4 }] },
    CoreTies {
      hole: "A",
      core: 3,
      ties: [GivenTie { section: 2, offset_cm: 0, matches: point }, pinned],
    },
  ]

  is_allowed("correlator", state => {
    state.scales.put("mcd", Scale { description: "", cores, defined: signature() })
    for (core, pins) in placed {
      ties = pins.map(((position, depth)) => Tie { position, depth })
      placement = Placement.of(ties) else panic("these ties are in order")
      state.placements.put(("mcd", core_id(core)), Frozen.of(placement))
    }
  })
}

test "a scale's placements are those of its ties" {
  shifted: (CoreNumber, Pins) = (2, [(0, 4)])
  lined_up: (CoreNumber, Pins) = (3, [(0, 5), (1.5, 6.5)])
  expect may_place(2, [shifted, lined_up])
  expect may_place(4, [shifted, (3, [(0, 5), (1.5, 11.5)])])  // Core 4 stays at its drilled depth.

  wrong: List<Pins> = [
    [(0, 5), (1.5, 5.5)],  // where core 2 was before this scale moved it
    [(0, 5.0001), (1.5, 6.5)],
    [(0, 5), (1.5001, 6.5)],
    [(0, 5)],
    [(0, 5), (1.5, 6.5), (3, 9)],
  ]

  expect not wrong.any(pins => may_place(2, [shifted, (3, pins)]))
  expect not may_place(2, [shifted]) and not may_place(2, [shifted, lined_up, (1, [(0, 0)])])
  expect not may_place(9, [shifted, lined_up])
}

test "a correlator adds a splice, which never changes" {
  expect is_allowed("correlator", state => state.splices.put("new", splice_of(3, "drilled")))
  expect not is_allowed("lab_lead", state => state.splices.put("new", splice_of(3, "drilled")))
  expect not is_allowed("correlator", state => state.splices.put("new", splice_of(3, "mcd")))
  expect not is_allowed("correlator", state => state.splices.put("main", splice_of(3, "drilled")))
  expect not is_allowed("correlator", state => state.splices.remove("main"))
}

// The first piece is always good.
fn may_splice(scale: Name, core: CoreNumber, top: Depth, bottom: Depth) -> Bool {
  pieces = [
    Piece { core: core_id(1), top: 0, bottom: 1 },
    Piece { core: core_id(core), top, bottom },
  ]
  splice = Splice.of(pieces) else panic("these don't overlap")
  saved = SavedSplice { description: "", scale, splice, defined: signature() }
  is_allowed("correlator", state => state.splices.put("new", saved))
}

// Core 2 was drilled at 3 to 6 m, and is at 4 to 7 m on ccsf.
test "each piece of a splice lies within its core" {
  expect may_splice("ccsf", 2, 4, 7) and may_splice("drilled", 2, 3, 6)
  expect not may_splice("ccsf", 2, 3.9999, 7) and not may_splice("ccsf", 2, 4, 7.0001)
  expect not may_splice("ccsf", 2, 3, 6) and not may_splice("drilled", 2, 4, 7)
  expect not may_splice("ccsf", 9, 4, 7)
}

fn may_cut(top_section: SectionNumber, bottom_section: SectionNumber) -> Bool {
  top_point = Point { section: top_section, offset: 0 }
  bottom_point = Point { section: bottom_section, offset: 150 }
  piece = Piece { core: core_id(1), top: 0, bottom: 3, top_point, bottom_point }
  splice = Splice.of([piece]) else panic("it's one piece")
  saved = SavedSplice { description: "", scale: "drilled", splice, defined: signature() }
  is_allowed("correlator", state => state.splices.put("new", saved))
}

test "the points at a piece's ends are in its core" {
  expect may_cut(1, 2) and not may_cut(3, 2) and not may_cut(1, 3)
}
