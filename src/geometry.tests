fn three_sections() -> Core { Core { top: 9.5, sections: [150, 148.5, 20] } }

test "a position counts the sections above it" {
  core = three_sections()
  expect core.position_of(Point { section: 1, offset: 0 }) == 0
  expect core.position_of(Point { section: 3, offset: 0.25 }) == 2.9875
  expect core.length() == 3.185
}

test "a point has to be within one of the core's sections" {
  core = three_sections()
  expect core.has(Point { section: 2, offset: 148.5 })
  expect not core.has(Point { section: 2, offset: 148.51 })
  expect not core.has(Point { section: 4, offset: 0 })
}

test "the point where two sections meet is the bottom of the upper one" {
  core = three_sections()
  expect core.point_at(0) == Point { section: 1, offset: 0 }
  expect core.point_at(1.5) == Point { section: 1, offset: 150 }
  expect core.point_at(1.5001) == Point { section: 2, offset: 0.01 }
  expect core.point_at(3.185) == Point { section: 3, offset: 20 }
}

test "the longest core fits" {
  core = Core { top: 100_000, sections: List.filled(100, 1_000) }
  expect core.point_at(core.length()) == Point { section: 100, offset: 1_000 }
}
