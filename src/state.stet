// The stored data. The rules that every change to it has to follow are in state_rules.stet.
part state_rules

import server/saved_state { Tx }
import server/store
import ./correlation { CoreTies }
import ./geometry { Core, CoreId, Point }
import ./names { Name, Remark }
import ./placement { PlacedCore, Placement }
import ./splice { Piece, Splice }
import ./tie_check
import ./values { Accepted, Value }

// Each role includes reading, so `reader` is for someone who does nothing else.
pub type Role = reader | lab_lead | technician | correlator

// The server library's role for an admin, who hands out the roles above.
pub const admin_rank = 1

// Who added or changed a row, by their name, and when.
pub data Signature { by: Text, at: Moment }

pub data MeasurementType { description: Remark, values: Accepted, defined: Signature }

// `corrected` is for the latest correction of its sections' lengths.
pub data LoggedCore { core: Core, logged: Signature, corrected: Signature? = none }

// A sample has no depth of its own. That's worked out from its point, on the scale that's wanted.
pub data Sample {
  type: Name,
  core: CoreId,
  point: Point,
  value: Value,
  recorded: Signature,
  withdrawal: Withdrawal? = none,
}

pub Sample is store.Row { point as "spot" }  // the name that saved data has

pub data Withdrawal { reason: Remark, signed: Signature }

// Both are by core, type and point.
pub data SampleIndexes {
  standing: store.Index<(CoreId, Text, Point)>,
  withdrawn: store.Index<(CoreId, Text, Point)>,
}

pub SampleIndexes is store.Indexes<Text, Sample> {
  fn add_keys(edit self, _id: Text, sample: Sample) {
    key = (sample.core, sample.type, sample.point)
    if sample.withdrawal is none { @standing.add(key) } else { @withdrawn.add(key) }
  }
}

// What the correlator sent, along with all that it inherits. Where that puts each core is worked
// out once, and is in `placements`.
pub data Scale {
  description: Remark,
  cores: List<CoreTies>,
  defined: Signature,
  based_on: Name? = none,
}

spec fn Scale.refers_to(self, id: CoreId) -> Bool {
  any entry in @cores {
    entry.id() == id
      or any tie in entry.ties { tie.matches is some(matched) and matched.id() == id }
  }
}

pub data ScaleIndexes { cores: store.Index<CoreId> }  // those that it lists or matches

pub ScaleIndexes is store.Indexes<Text, Scale> {
  fn add_keys(edit self, _name: Text, scale: Scale) {
    claim every id: CoreId {
      @cores.has(id) == ((old @cores).has(id) or scale.refers_to(id))
    }

    for entry in scale.cores {
      @cores.add(entry.id())
      for tie in entry.ties {
        if tie.matches is some(matched) { @cores.add(matched.id()) }
      }
    }
  }
}

pub type Placements = store.Table<(Text, CoreId), Frozen<Placement>>  // by scale and core

// The scale that's always there, and that moves no core.
pub const drilled_scale = "drilled"

pub data SavedSplice {
  description: Remark,
  scale: Name,
  splice: Splice,
  defined: Signature,
  based_on: Name? = none,
}

spec fn SavedSplice.refers_to(self, id: CoreId) -> Bool {
  any piece in @splice.pieces { piece.core == id }
}

pub data SpliceIndexes { cores: store.Index<CoreId> }

pub SpliceIndexes is store.Indexes<Text, SavedSplice> {
  fn add_keys(edit self, _name: Text, saved: SavedSplice) {
    claim every id: CoreId {
      @cores.has(id) == ((old @cores).has(id) or saved.refers_to(id))
    }

    for piece in saved.splice.pieces { @cores.add(piece.core) }
  }
}

// The key is a member's id in `roles`, a sample's id in `samples`, and otherwise a name.
pub type State {
  pub roles: store.Table<Text, List<Role>> = store.Table(),
  pub types: store.Table<Text, MeasurementType> = store.Table(),
  pub cores: store.Table<CoreId, LoggedCore> = store.Table(),
  pub samples: store.Table<Text, Sample, store.InMemory, SampleIndexes> = store.Table(),
  pub scales: store.Table<Text, Scale, store.InMemory, ScaleIndexes> = store.Table(),
  pub placements: Placements = store.Table(),
  pub splices: store.Table<Text, SavedSplice, store.InMemory, SpliceIndexes> = store.Table(),
}

pub State is store.Tables

pub const database = saved_state.Database<State>.new()

pub fn State.has_role(self, member_id: Str, role: Role) -> Bool {
  @roles.get(member_id) is some(roles) and roles.has(role)
}

pub fn State.has_scale(self, name: Str) -> Bool { name == drilled_scale or @scales.has(name) }

// Every depth that's served comes from here. A core that the scale doesn't list stays at its
// drilled depth.
pub fn State.place(self, scale: Str, id: CoreId, core: Core) -> PlacedCore {
  placement = @placements.get((scale, id)) else Frozen.of(Placement.shifted_to(core.top))
  PlacedCore { core, placement }
}

// A sample, withdrawn or not, is in the core, or a scale lists or matches it, or a splice has a
// piece of it.
spec fn State.refers_to(self, id: CoreId) -> Bool {
  (any key: Text { @samples.row(key) is some(sample) and sample.core == id })
    or (any name: Text { @scales.row(name) is some(scale) and scale.refers_to(id) })
    or (any name: Text { @splices.row(name) is some(saved) and saved.refers_to(id) })
}

pub fn State.uses_core(self, id: CoreId) -> Bool {
  claim if @refers_to(id) { result }

  not @samples.all_by(it => it.standing).under(id).limit(1).keys().is_empty()
    or not @samples.all_by(it => it.withdrawn).under(id).limit(1).keys().is_empty()
    or @scales.count_by(it => it.cores, id) > 0
    or @splices.count_by(it => it.cores, id) > 0
}

pub fn State.has_all_of(self, piece: Piece, scale: Str) -> Bool {
  row = @cores.get(piece.core) else return false
  placed = @place(scale, piece.core, row.core)
  placed.top() <= piece.top
    and piece.bottom <= placed.bottom()
    and (piece.top_point is not some(top) or row.core.has(top))
    and (piece.bottom_point is not some(bottom) or row.core.has(bottom))
}
