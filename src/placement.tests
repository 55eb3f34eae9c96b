fn tied(pairs: [(Position, Depth)]) -> Placement? {
  Placement.of(pairs.map(((position, depth)) => Tie { position, depth }))
}

// A core of 3 m, whose second half meter is doubled, and whose second meter is halved.
fn example() -> PlacedCore {
  placement = tied([(2, 11.5), (0.5, 10), (1, 11)]) else panic("these ties are in order")
  PlacedCore { core: Core { top: 8, sections: [150, 150] }, placement: Frozen.of(placement) }
}

test "a core is stretched between its ties, and shifted outside them" {
  placed = example()
  expect placed.top() == 9.5 and placed.bottom() == 12.5
  expect placed.depth_of(Point { section: 1, offset: 75 }) == 10.5
  expect placed.depth_of(Point { section: 2, offset: 0 }) == 11.25
  expect placed.depth_of(Point { section: 2, offset: 0.01 }) == 11.25  // 11.25005, rounded down
}

test "ties that reverse, flatten or tear a core are refused" {
  expect tied([(1, 11), (2, 10.9999)]) is none
  expect tied([(1, 11), (2, 11)]) is none
  expect tied([(1, 11), (1, 12)]) is none
  expect tied([(0, 10), (2, 12), (1, 13)]) is none
  expect tied([]) is none and tied([(1, 11), (2, 11.0001)]) is not none
}

test "a depth leads back to the highest point that has it" {
  placed = example()
  expect placed.first_point_from(-5) == Point { section: 1, offset: 0 }
  expect placed.first_point_from(10.5) == Point { section: 1, offset: 75 }
  expect placed.first_point_from(11.5) == Point { section: 2, offset: 50 }
  expect placed.first_point_from(12.5) == Point { section: 2, offset: 150 }
  expect placed.first_point_from(12.5001) is none
}

test "the widest stretch doesn't overflow" {
  placement = tied([(0, -100_000), (1_000, 100_000)]) else panic("these ties are in order")
  expect placement.depth_at(999.9999) == 99_999.98
}

test "between two ties, a depth is within a rounding of the straight line" (
  a: Tie,
  b: Tie,
  at: Position,
) {
  placement = Placement.of([a, b]) else return
  if at < min(a.position, b.position) or at > max(a.position, b.position) { return }
  share = if a == b { 0.0 } else { F64(at - a.position) / F64(b.position - a.position) }
  exact = F64(a.depth) + share * F64(b.depth - a.depth)
  expect -1e-9 <= exact - F64(placement.depth_at(at)) < 0.0001 + 1e-9
}
