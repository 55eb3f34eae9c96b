// The stored data, and the rules that every change to it has to follow.
import server/saved_state { Tx }
import server/store
import ./correlation { CoreTies }
import ./geometry { Core, CoreId, Point }
import ./names { Name, Remark }
import ./placement { PlacedCore, Placement }
import ./splice { Piece, Splice }
import ./tie_check
import ./values { Accepted, Value }

// Each role includes reading, so `reader` is for someone who does nothing else.
pub type Role = reader | lab_lead | technician | correlator

// The server library's role for an admin, who hands out the roles above.
pub const admin_rank = 1

// Who added or changed a row, by their name, and when.
pub data Signature { by: Text, at: Moment }

pub data MeasurementType { description: Remark, values: Accepted, defined: Signature }

// `corrected` is for the latest correction of its sections' lengths.
pub data LoggedCore { core: Core, logged: Signature, corrected: Signature? = none }

// A sample has no depth of its own. That's worked out from its point, on the scale that's wanted.
pub data Sample {
  type: Name,
  core: CoreId,
  point: Point,
  value: Value,
  recorded: Signature,
  withdrawal: Withdrawal? = none,
}

pub Sample is store.Row { point as "spot" }  // the name that saved data has

pub data Withdrawal { reason: Remark, signed: Signature }

// Both are by core, type and point.
pub data SampleIndexes {
  standing: store.Index<(CoreId, Text, Point)>,
  withdrawn: store.Index<(CoreId, Text, Point)>,
}

pub SampleIndexes is store.Indexes<Text, Sample> {
  fn add_keys(edit self, _id: Text, sample: Sample) {
    key = (sample.core, sample.type, sample.point)
    if sample.withdrawal is none { @standing.add(key) } else { @withdrawn.add(key) }
  }
}

// What the correlator sent, along with all that it inherits. Where that puts each core is worked
// out once, and is in `placements`.
pub data Scale {
  description: Remark,
  cores: List<CoreTies>,
  defined: Signature,
  based_on: Name? = none,
}

spec fn Scale.refers_to(self, id: CoreId) -> Bool {
  any entry in @cores {
    entry.id() == id
      or any tie in entry.ties { tie.matches is some(matched) and matched.id() == id }
  }
}

pub data ScaleIndexes { cores: store.Index<CoreId> }  // those that it lists or matches

pub ScaleIndexes is store.Indexes<Text, Scale> {
  fn add_keys(edit self, _name: Text, scale: Scale) {
    claim every id: CoreId {
      @cores.has(id) == ((old @cores).has(id) or scale.refers_to(id))
    }

    for entry in scale.cores {
      @cores.add(entry.id())
      for tie in entry.ties {
        if tie.matches is some(matched) { @cores.add(matched.id()) }
      }
    }
  }
}

pub type Placements = store.Table<(Text, CoreId), Frozen<Placement>>  // by scale and core

// The scale that's always there, and that moves no core.
pub const drilled_scale = "drilled"

pub data SavedSplice {
  description: Remark,
  scale: Name,
  splice: Splice,
  defined: Signature,
  based_on: Name? = none,
}

spec fn SavedSplice.refers_to(self, id: CoreId) -> Bool {
  any piece in @splice.pieces { piece.core == id }
}

pub data SpliceIndexes { cores: store.Index<CoreId> }

pub SpliceIndexes is store.Indexes<Text, SavedSplice> {
  fn add_keys(edit self, _name: Text, saved: SavedSplice) {
    claim every id: CoreId {
      @cores.has(id) == ((old @cores).has(id) or saved.refers_to(id))
    }

    for piece in saved.splice.pieces { @cores.add(piece.core) }
  }
}

// The key is a member's id in `roles`, a sample's id in `samples`, and otherwise a name.
pub type State {
  pub roles: store.Table<Text, List<Role>> = store.Table(),
  pub types: store.Table<Text, MeasurementType> = store.Table(),
  pub cores: store.Table<CoreId, LoggedCore> = store.Table(),
  pub samples: store.Table<Text, Sample, store.InMemory, SampleIndexes> = store.Table(),
  pub scales: store.Table<Text, Scale, store.InMemory, ScaleIndexes> = store.Table(),
  pub placements: Placements = store.Table(),
  pub splices: store.Table<Text, SavedSplice, store.InMemory, SpliceIndexes> = store.Table(),
}

pub State is store.Tables

pub const database = saved_state.Database<State>.new()

pub fn State.has_role(self, member_id: Str, role: Role) -> Bool {
  @roles.get(member_id) is some(roles) and roles.has(role)
}

pub fn State.has_scale(self, name: Str) -> Bool { name == drilled_scale or @scales.has(name) }

// Every depth that's served comes from here. A core that the scale doesn't list stays at its
// drilled depth.
pub fn State.place(self, scale: Str, id: CoreId, core: Core) -> PlacedCore {
  placement = @placements.get((scale, id)) else Frozen.of(Placement.shifted_to(core.top))
  PlacedCore { core, placement }
}

// A sample, withdrawn or not, is in the core, or a scale lists or matches it, or a splice has a
// piece of it.
spec fn State.refers_to(self, id: CoreId) -> Bool {
  (any key: Text { @samples.row(key) is some(sample) and sample.core == id })
    or (any name: Text { @scales.row(name) is some(scale) and scale.refers_to(id) })
    or (any name: Text { @splices.row(name) is some(saved) and saved.refers_to(id) })
}

pub fn State.uses_core(self, id: CoreId) -> Bool {
  claim if @refers_to(id) { result }

  not @samples.all_by(it => it.standing).under(id).limit(1).keys().is_empty()
    or not @samples.all_by(it => it.withdrawn).under(id).limit(1).keys().is_empty()
    or @scales.count_by(it => it.cores, id) > 0
    or @splices.count_by(it => it.cores, id) > 0
}

fn State.has_place_for(self, sample: Sample) -> Bool {
  @types.has(sample.type) and @cores.get(sample.core) is some(row) and row.core.has(sample.point)
}

pub fn State.has_all_of(self, piece: Piece, scale: Str) -> Bool {
  row = @cores.get(piece.core) else return false
  placed = @place(scale, piece.core, row.core)
  placed.top() <= piece.top
    and piece.bottom <= placed.bottom()
    and (piece.top_point is not some(top) or row.core.has(top))
    and (piece.bottom_point is not some(bottom) or row.core.has(bottom))
}

// Rule 6 in NOTES.md. No change moves a core on any scale. It may only remove one, or move or cut
// off any point of it, if nothing refers to it, and nothing ever stops referring to a core.
spec fn State.keeps_depths_of(self, before: State) -> Bool {
  (every id: CoreId {
    if before.refers_to(id) { @refers_to(id) }
  })
    and every scale: Text, id: CoreId {
      if before.has_scale(scale) and before.cores.row(id) is some(was) {
        @has_scale(scale) and match @cores.row(id) {
          some(now) => {
            (earlier, later) = (before.place(scale, id, was.core), @place(scale, id, now.core))
            identical(later.placement, earlier.placement)
              and (later.keeps_depths_of(earlier) or not before.refers_to(id))
          }
          none => not before.refers_to(id)
        }
      }
    }
}

// Every change keeps this true, and the proofs of some rules rely on it.
pub spec fn State.is_valid(self) -> Bool {
  every key: (Text, CoreId) {
    @placements.row(key) is none or @scales.row(key.0) is not none
  }
}

pub proof fn new_state_is_valid() { claim State {}.is_valid() }

fn LoggedCore.is_corrected_copy_of(self, earlier: LoggedCore) -> Bool {
  @core.top == earlier.core.top and @logged == earlier.logged and @corrected is not none
}

fn Sample.is_withdrawn_copy_of(self, earlier: Sample) -> Bool {
  earlier == Sample { ..self, withdrawal: none }
}

pub State is saved_state.Stored {
  keeps_members = true

  // This runs after every change, whichever route made it. If a rule is broken, nothing is saved.
  fn rules(before: State, after: State, edit tx: Tx) {
    // A new table won't compile until it's listed here.
    State { roles, types, cores, samples, scales, placements, splices } = after

    by_admin = roles.all_changes(before.roles, (_, _, _) => tx.role >= admin_rank)
    kept_by_admin = tx.keeps_rule("only an admin changes roles", by_admin)
    proved require kept_by_admin

    is_lab_lead = before.has_role(tx.user_id, :lab_lead)
    types_added = types.all_changes(before.types, (_, was, _) => is_lab_lead and was is none)
    kept_types_added = tx.keeps_rule("a lab lead adds a type, which never changes", types_added)
    proved require kept_types_added

    is_technician = before.has_role(tx.user_id, :technician)
    cores_fixed = cores.all_changes(before.cores, (id, was, now) => match (was, now) {
      (some(earlier), some(later)) => is_technician and later.is_corrected_copy_of(earlier)
      (none, _) => is_technician
      (some(_), none) => is_technician and not after.uses_core(id)
    })

    kept_cores_fixed =
      tx.keeps_rule("a technician adds or corrects a core, or removes an unused one", cores_fixed)
    proved require kept_cores_fixed

    only_extended = cores.all_changes(before.cores, (id, was, now) => {
      (some(earlier), some(later)) = (was, now) else return true
      later.core.extends(earlier.core) or not after.uses_core(id)
    })

    kept_only_extended = tx.keeps_rule("a core that's in use is only extended", only_extended)
    proved require kept_only_extended

    samples_fixed = samples.all_changes(before.samples, (_, was, now) => match (was, now) {
      (some(earlier), some(later)) => is_technician and later.is_withdrawn_copy_of(earlier)
      (none, _) => is_technician
      (some(_), none) => false
    })

    kept_samples_fixed =
      tx.keeps_rule("a technician adds or withdraws a sample, which never moves", samples_fixed)
    proved require kept_samples_fixed

    samples_fit = samples.all_changes(before.samples, (_, was, now) => {
      was is not none or (now is some(sample) and after.has_place_for(sample))
    })

    kept_samples_fit = tx.keeps_rule("a new sample is in a core, and has a type", samples_fit)
    proved require kept_samples_fit

    is_correlator = before.has_role(tx.user_id, :correlator)
    scales_added = scales.all_changes(before.scales, (name, _, _) => {
      is_correlator and not before.has_scale(name)
    })

    placed_once = placements.all_changes(before.placements, ((name, _), _, _) => {
      not before.has_scale(name) and after.has_scale(name)
    })

    kept_scales_added =
      tx.keeps_rule("a correlator adds a scale, which never changes", scales_added and placed_once)
    proved require kept_scales_added

    placed_by_ties = scales.all_changes(before.scales, (name, _, now) => {
      now is not some(scale) or tie_check.passes(after, name, scale.cores)
    })

    tx.guard_rule("a scale's placements are those of its ties", placed_by_ties)

    splices_added = splices.all_changes(before.splices, (_, was, now) => {
      is_correlator and was is none and now is some(saved) and after.has_scale(saved.scale)
    })

    kept_splices_added =
      tx.keeps_rule("a correlator adds a splice, which never changes", splices_added)
    proved require kept_splices_added

    // A piece that ran past the end of its core would hide a gap.
    pieces_fit = splices.all_changes(before.splices, (_, _, now) => {
      now is not some(saved)
        or saved.splice.pieces.all(piece => after.has_all_of(piece, saved.scale))
    })

    kept_pieces_fit = tx.keeps_rule("each piece of a splice lies within its core", pieces_fit)
    proved require kept_pieces_fit

    // Only the tests that break a rule on purpose skip proofs. package.stet lets nothing else.
    if not tx.skips_proof {
      proved require if before.is_valid() { after.is_valid() }
      proved require if before.is_valid() { placed_by_ties }
      proved require after.keeps_depths_of(before)
    }
  }
}
