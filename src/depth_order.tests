import ./fixtures { signature }
import ./geometry { Centimeters, Core }
import ./names { Name }
import ./placement { Placement, Tie }
import ./sample_list { Selection }
import ./state { LoggedCore, MeasurementType, Sample, Scale, Withdrawal }
import ./values { Value }

// The cores here are a few tenths of a millimeter long, so that samples often share a depth, and
// fall on the ends of sections and windows.
type Small = Int where 0 <= it <= 12
type Three = Int where 0 <= it <= 2

data DrawnSample { is_lower: Bool, offset: Three, is_other_type: Bool }

// The scale puts its top at `top`, and makes it `stretch + 1` long. It's 4 long on the bench.
data DrawnCore { top: Small, stretch: Small, samples: List<DrawnSample> }

fn state_with(cores: [DrawnCore], value: Value) -> State {
  var state = State {}
  state.types.put("ms", MeasurementType { description: "", values: :text, defined: signature() })
  state.scales.put("s", Scale { description: "", cores: [], defined: signature() })
  for c, drawn in cores {
    (id, core) = (CoreId { hole: "A", core: c + 1 }, Core { top: 0, sections: [0.02, 0.02] })
    (top, bottom) = (Meters.units(drawn.top), Meters.units(drawn.top + drawn.stretch + 1))
    placement = Placement.of([
      Tie { position: 0, depth: top },
      Tie { position: 0.0004, depth: bottom },
    ]) else panic("the bottom is below the top")
    state.cores.put(id, LoggedCore { core, logged: signature() })
    state.placements.put(("s", id), Frozen.of(placement))
    for s, sample in drawn.samples {
      point = Point {
        section: if sample.is_lower { 2 } else { 1 },
        offset: Centimeters.units(sample.offset),
      }

      type_name: Name = if sample.is_other_type { "ms2" } else { "ms" }
      state.samples.put("{c}-{s}", Sample {
        type: type_name,
        core: id,
        point,
        value,
        recorded: signature(),
      })
    }
  }

  state
}

fn list_of(state: State, wanted: Selection, is_withdrawn: Bool = false) -> SampleList {
  SampleList.of_holes(state, [], lookups.scale_named(state, "s"), wanted, is_withdrawn)
}

// Works out every sample's depth by hand, and sorts them all.
fn model(cores: [DrawnCore], from: Int, to: Int) -> List<(Int, Text)> {
  var rows = List<(Int, Int, Bool, Int, Text)>()
  for c, core in cores {
    for s, sample in core.samples {
      position = sample.offset + if sample.is_lower { 2 } else { 0 }
      depth = core.top + position * (core.stretch + 1) / 4
      if not sample.is_other_type and from <= depth <= to {
        rows.push((depth, c, sample.is_lower, sample.offset, "{c}-{s}"))
      }
    }
  }

  rows.sorted().map(row => (row.0, row.4))
}

test "the pages together have each wanted sample once, in order" (
  cores: List<DrawnCore>,
  from: Small,
  span: Small,
  extra: Three,
) {
  state = state_with(cores, :text("gray"))
  wanted = Selection { type: "ms", from_m: Meters.units(from), to_m: Meters.units(from + span) }
  var served = List<(Int, Text)>(), paging = Paging { limit: 1 + extra * extra }
  loop {
    listing = page(state, list_of(state, wanted), paging)
    served.append(listing.items.map(item => (item.depth_m.units, item.id)))
    paging.cursor = listing.next else break
    expect listing.items.size == paging.limit
  }

  expect served == model(cores, from, from + span)
}

test "a page of long texts ends early, and the next goes on from there" {
  drawn = List.filled(600, DrawnSample { is_lower: false, offset: 0, is_other_type: false })
  state = state_with([DrawnCore { top: 0, stretch: 3, samples: drawn }], :text("a".repeat(4_000)))
  list = list_of(state, Selection { type: "ms" })
  first = page(state, list, Paging {})
  second = page(state, list, Paging { cursor: first.next else "" })
  expect first.items.size == 500 and second.items.size == 100 and second.next is none
}

test "a page of withdrawn samples ends early if their reasons are long" {
  drawn = List.filled(600, DrawnSample { is_lower: false, offset: 0, is_other_type: false })
  standing = state_with([DrawnCore { top: 0, stretch: 3, samples: drawn }], :text(""))
  var state = copy standing
  withdrawal = Withdrawal { reason: "a".repeat(4_000), signed: signature() }
  for id in standing.samples.all().keys() {
    expect state.samples.update(id, sample => sample.withdrawal = withdrawal)
  }

  list = list_of(state, Selection { type: "ms" }, is_withdrawn: true)
  first = page(state, list, Paging {})
  second = page(state, list, Paging { cursor: first.next else "" })
  expect first.items.size == 500 and second.items.size == 100 and second.next is none
}
