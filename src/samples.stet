// The routes by which technicians record values, and withdraw those that were mistaken.
import error
import json { Json }
import server/http { Created, Reply, Request, Response }
import server/verbs { Verbs }
import ./access { HasAnyRole }
import ./batches { Batch }
import ./geometry { Centimeters, CoreId, CoreNumber, Meters, Offset, SectionNumber }
import ./lookups { OnScale }
import ./names { Name, Remark }
import ./queries { NoQuery, Takes }
import ./state { database, Sample, Signature, Withdrawal }
import ./values { Value }

pub fn add_routes(edit router: http.Router<Text>) {
  router.read("GET /samples/:id", show)
  router.with(batches.options, group => {
    group.write("POST /samples", record)
    group.write("POST /withdrawals", withdraw)
  })
}

data Reading { section: SectionNumber, offset_cm: Offset, value: Value }
data NewSamples is Json { type: Name, hole: Name, core: CoreNumber, samples: Batch<Reading> }
data Recorded is Json { ids: List<Text> }

// Saves all of an instrument's run, or none of it. Two samples may share a point, as repeats do.
fn record(writer: NoQuery, request: Request, new: NewSamples) -> Response {
  core_id = CoreId { hole: new.hole, core: new.core }
  database.write(request, writer.caller, (state, tx) => {
    recorded = access.sign_as(state, tx, :technician)
    accepted = lookups.type_named(state, new.type).values
    core = lookups.core_named(state, core_id)
    var ids = List<Text>()
    for i, reading in new.samples {
      point = lookups.point_in(core, reading.section, reading.offset_cm) catch e {
        fail error.with_field(e, "samples[{i}]")
      }

      if not accepted.includes(reading.value) {
        refusal = error.new(422, "isn't a value that this type accepts", code: "bad_value")
        fail error.with_field(refusal, "samples[{i}].value")
      }

      id = tx.new_id()
      sample = Sample { type: new.type, core: core_id, point, value: reading.value, recorded }
      state.samples.insert(id, sample)
      ids.push(id)
    }

    Created(Recorded { ids }).respond()
  })
}

data NewWithdrawal is Json { samples: Batch<Text>, reason: Remark }

// A sample that's already withdrawn keeps its first reason.
fn withdraw(writer: NoQuery, request: Request, new: NewWithdrawal) -> Response {
  database.write(request, writer.caller, (state, tx) => {
    withdrawal = Withdrawal { reason: new.reason, signed: access.sign_as(state, tx, :technician) }
    spec before = state.samples
    for i, id in new.samples {
      // No sample is added, so the rule on new ones has nothing to check.
      invariant every key: Text {
        (state.samples.row(key) is none) == (before.row(key) is none)
      }

      exists = state.samples.update(id, sample => {
        if sample.withdrawal is none { sample.withdrawal = withdrawal }
      })

      if not exists { fail error.with_field(no_such_sample(), "samples[{i}]") }
    }

    http.empty(204)
  })
}

fn no_such_sample() -> error.Error { error.not_found("there's no such sample") }

pub data SampleView is Json {
  id: Text,
  type: Text,
  hole: Text,
  core: Int,
  section: Int,
  offset_cm: Centimeters,
  depth_m: Meters,
  is_tied: Bool,  // whether the scale lists its core
  value: Value,
  recorded: Signature,
  withdrawal: Withdrawal?,
}

pub fn view(id: Str, sample: Sample, depth_m: Meters, is_tied: Bool) -> SampleView {
  SampleView {
    id,
    type: sample.type,
    hole: sample.core.hole,
    core: sample.core.core,
    section: sample.point.section,
    offset_cm: sample.point.offset,
    depth_m,
    is_tied,
    value: sample.value,
    recorded: sample.recorded,
    withdrawal: sample.withdrawal,
  }
}

fn show(_: HasAnyRole, _: Takes<OnScale>, id: Str, wanted: OnScale) -> SampleView {
  state = database.state()
  sample = state.samples.get(id) else fail no_such_sample()
  scale = lookups.scale_named(state, wanted.scale)
  view(id, sample, scale.depth_of(state, sample), scale.lists(state, sample.core))
}
