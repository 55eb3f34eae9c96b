// These tests break each rule in `State.rules` on purpose. The routes never do, so nothing else
// would notice if a rule were weakened or removed.
import ./geometry { CoreNumber, DrilledDepth }

fn signature() -> Signature { Signature { by: "ann", at: Moment.epoch() } }

fn text_type(description: Remark) -> MeasurementType {
  MeasurementType { description, values: :text, defined: signature() }
}

fn core_id(core: CoreNumber) -> CoreId { CoreId { hole: "A", core } }

fn core_at(top: DrilledDepth) -> LoggedCore {
  LoggedCore { core: Core { top, sections: [150, 150] }, logged: signature() }
}

// Each member is named after their one role.
fn example_state() -> State {
  var state = State {}
  for role in Role.all { state.roles.put(role.name, [role]) }
  state.types.put("color", text_type("wet"))
  state.cores.put(core_id(1), core_at(0))
  state
}

// Returns whether the rules let this user make this edit to the example.
fn is_allowed(user_id: Str, make_edit: fn(edit State)) -> Bool {
  before = example_state()
  rank = if user_id == "admin" { admin_rank } else { 0 }
  var after = copy before, tx = saved_state.fake_tx(user_id, Moment.epoch(), rank)
  make_edit(edit after)
  saved_state.run_rules(before, after, edit tx)
  tx.broken_rule is none
}

test "only an admin changes roles" {
  expect is_allowed("admin", state => state.roles.put("reader", [:correlator]))
  expect not is_allowed("reader", state => state.roles.put("reader", [:correlator]))
  expect not is_allowed("lab_lead", state => state.roles.remove("reader"))
}

test "a lab lead adds a type, which never changes" {
  expect is_allowed("lab_lead", state => state.types.put("smell", text_type("")))
  expect not is_allowed("technician", state => state.types.put("smell", text_type("")))
  expect not is_allowed("lab_lead", state => state.types.put("color", text_type("dry")))
  expect not is_allowed("lab_lead", state => state.types.remove("color"))
}

test "a technician adds a core, which never changes" {
  expect is_allowed("technician", state => state.cores.put(core_id(9), core_at(3)))
  expect not is_allowed("correlator", state => state.cores.put(core_id(9), core_at(3)))
  expect not is_allowed("technician", state => state.cores.put(core_id(1), core_at(3)))
  expect not is_allowed("technician", state => state.cores.remove(core_id(1)))
}
