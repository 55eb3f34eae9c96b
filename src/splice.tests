fn pieces_at(depths: [(Depth, Depth)]) -> List<Piece> {
  depths.map(((top, bottom)) => Piece { core: CoreId { hole: "A", core: 1 }, top, bottom })
}

fn spliced(depths: [(Depth, Depth)]) -> Splice? { Splice.of(pieces_at(depths)) }

test "pieces are put in order, and each space between them is a gap" {
  splice = spliced([(7, 9), (1, 3), (3, 5), (9.0001, 10)]) else panic("these don't overlap")
  expect splice.top() == 1 and splice.bottom() == 10
  expect splice.gaps() == [Gap { top: 5, bottom: 7 }, Gap { top: 9, bottom: 9.0001 }]
}

test "where two pieces touch, the depth is the lower one's" {
  splice = spliced([(1, 3), (3, 5), (7, 9)]) else panic("these don't overlap")
  expect splice.last_depth_from(0) == 2.9999
  expect splice.last_depth_from(1) == 5 and splice.last_depth_from(2) == 9
}

test "pieces that overlap at all are refused" {
  expect spliced([(1, 3), (2.9999, 5)]) is none
  expect spliced([(1, 3), (1, 3)]) is none
  expect spliced([(4, 5), (20, 21), (1, 9)]) is none
  expect spliced([]) is none
}

fn shared_by(depths: [(Depth, Depth)]) -> (Depth, Depth)? {
  shallowest_overlap(pieces_at(depths)).map(found => (found.lower.top, found.bottom()))
}

test "the shallowest overlap is found, however the pieces are ordered or nested" {
  expect shared_by([(7, 9), (8, 10), (2.9999, 5), (1, 3)]) == (2.9999, 3)
  expect shared_by([(6, 7), (4, 5), (1, 9)]) == (4, 5)
  expect shared_by([(1, 3), (1, 2)]) == (1, 2)
  expect shared_by([(3, 5), (1, 3)]) is none and shared_by([]) is none
}
