import ./fixtures { signature }
import ./geometry { DrilledDepth }
import ./state { LoggedCore }

// Cores of 3 m: A-1 at 0 m, B-1 at 2 m, A-2 at 3 m, and Z-1 as deep as can be.
fn drilled() -> State {
  var state = State {}
  cores: List<(Name, CoreNumber, DrilledDepth)> = [
    ("A", 1, 0),
    ("B", 1, 2),
    ("A", 2, 3),
    ("Z", 1, 100_000),
  ]
  for (hole, number, top) in cores {
    row = LoggedCore { core: Core { top, sections: [150, 150] }, logged: signature() }
    state.cores.put(CoreId { hole, core: number }, row)
  }

  state
}

fn pinned(section: SectionNumber, offset_cm: Offset, depth_m: Depth) -> GivenTie {
  GivenTie { section, offset_cm, depth_m }
}

// Matches a core's top to a point 2.5 m down another.
fn top_matching(hole: Name, core: CoreNumber) -> GivenTie {
  GivenTie {
    section: 1,
    offset_cm: 0,
    matches: MatchedPoint { hole, core, section: 2, offset_cm: 100 },
  }
}

fn entry(hole: Name, core: CoreNumber, ties: SomeTies) -> CoreTies { CoreTies { hole, core, ties } }

fn place_sent(entries: [CoreTies]) -> Map<CoreId, Placement> {
  place_all(drilled(), entries, Sent { field: "cores", count: entries.size })
}

test "a match takes its depth from where the other core is on this scale" {
  placed =
    place_sent([entry("B", 1, [top_matching("A", 1)]), entry("A", 2, [top_matching("B", 1)])])
  expect placed.values().map(placement => placement.depth_at(0)) == [2.5, 5]
}

fn refusal(entries: [CoreTies]) -> Text {
  _ = place_sent(entries) catch e { return "{e.status} {e.code}" }
  "accepted"
}

test "a scale that would reverse a core is refused, whether by depths or by matches" {
  expect refusal([entry("B", 1, [pinned(1, 10, 5), pinned(2, 0, 4.9)])]) == "422 reverses_order"
  expect refusal([entry("B", 1, [top_matching("A", 2), pinned(2, 0, 5)])]) == "422 reverses_order"
  expect refusal([entry("B", 1, [top_matching("A", 1), pinned(2, 0, 5)])]) == "accepted"

  // These are the same point.
  expect refusal([entry("B", 1, [pinned(1, 150, 4), pinned(2, 0, 5)])]) == "422 reverses_order"
}

test "a core may match one that's listed after it" {
  placed = place_sent([
    entry("A", 2, [top_matching("B", 1)]),
    entry("B", 1, [top_matching("A", 1)]),
    entry("A", 1, [pinned(1, 0, 1)]),
  ])
  expect placed[CoreId { hole: "B", core: 1 }].depth_at(0) == 3.5
  expect placed[CoreId { hole: "A", core: 2 }].depth_at(0) == 6
}

test "a core can't match itself, even by way of others" {
  expect refusal([entry("B", 1, [top_matching("B", 1)])]) == "422 circular"

  // A-2 only hangs from the circle, so it isn't at fault.
  entries = [
    entry("A", 2, [top_matching("A", 1)]),
    entry("B", 1, [top_matching("A", 1)]),
    entry("A", 1, [pinned(2, 100, 9), top_matching("B", 1)]),
  ]
  expect refusal(entries) == "422 circular"
  _ = place_sent(entries) catch e { expect error.field_of(e) == "cores[1]" }
}

test "each core is listed once, and each point has to exist" {
  once = entry("A", 1, [pinned(1, 0, 1)])
  expect refusal([once, once]) == "422 listed_twice"
  expect refusal([entry("A", 1, [pinned(3, 0, 1)])]) == "422 outside_core"
  expect refusal([entry("A", 1, [top_matching("Z", 1)])]) == "422 too_deep"
  expect refusal([entry("C", 1, [pinned(1, 0, 1)])]).starts_with("404")
  expect refusal([entry("A", 1, [top_matching("C", 1)])]).starts_with("404")
}
