// These tests break each rule in `State.rules` on purpose. The routes never do, so nothing else
// would notice if a rule were weakened or removed.

fn signature() -> Signature { Signature { by: "ann", at: Moment.epoch() } }

fn text_type(description: Remark) -> MeasurementType {
  MeasurementType { description, values: :text, defined: signature() }
}

// Each member is named after their one role.
fn example_state() -> State {
  var state = State {}
  for role in Role.all { state.roles.put(role.name, [role]) }
  state.types.put("color", text_type("wet"))
  state
}

// Returns whether the rules let this user make this edit to the example.
fn is_allowed(user_id: Str, make_edit: fn(edit State)) -> Bool {
  before = example_state()
  rank = if user_id == "admin" { admin_rank } else { 0 }
  var after = copy before, tx = saved_state.fake_tx(user_id, Moment.epoch(), rank)
  make_edit(edit after)
  saved_state.run_rules(before, after, edit tx)
  tx.broken_rule is none
}

test "only an admin changes roles" {
  expect is_allowed("admin", state => state.roles.put("reader", [:correlator]))
  expect not is_allowed("reader", state => state.roles.put("reader", [:correlator]))
  expect not is_allowed("lab_lead", state => state.roles.remove("reader"))
}

test "a lab lead adds a type, which never changes" {
  expect is_allowed("lab_lead", state => state.types.put("smell", text_type("")))
  expect not is_allowed("technician", state => state.types.put("smell", text_type("")))
  expect not is_allowed("lab_lead", state => state.types.put("color", text_type("dry")))
  expect not is_allowed("lab_lead", state => state.types.remove("color"))
}
