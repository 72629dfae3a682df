import ./grid { spot_at }

const pool = spot_at(11, 0)
const ledge = spot_at(11, 1)

// Eight rows of even rock, with a mouth one block wide.
fn even_cliff(limit: Limit, strength: Size) -> Cliff {
  var rock = List<Size>.filled(8 * width, strength)
  rock[pool] = 0
  Cliff.new(limit, rock)
}

fn Cliff.pour(edit self, units: Size) -> List<Spot> { @erode([Stream { ledge, pool, units }], 3) }

test "a block stands at the limit, and falls when its last prop goes" {
  // These are the spots within the limit, less the mouth and any that are off the grid.
  (limit, prop_count) = each((1, 4), (2, 11), (3, 20))
  var cliff = even_cliff(limit, 10)
  expect cliff.overhang(ledge) == 0 and cliff.props(ledge).size == prop_count

  for _ in 1..prop_count { expect not cliff.pour(10).has(ledge) }
  expect cliff.overhang(ledge) == limit
  expect not cliff.pour(9).has(ledge)
  expect cliff.pour(1).has(ledge)
  expect cliff.caps[ledge] == :boulder(boulder_mass)
}

test "water wears the nearest prop, and of those the weakest" {
  var rock = List<Size>.filled(8 * width, 50)
  (rock[pool], rock[spot_at(12, 1)], rock[spot_at(11, 3)]) = (0, 20, 5)
  var cliff = Cliff.new(2, rock)
  expect cliff.next_prop(ledge) == ledge

  _ = cliff.pour(50)
  _ = cliff.pour(7)
  expect cliff.rock[spot_at(12, 1)] == 13 and cliff.rock[spot_at(11, 3)] == 5
}

test "one pillar can hold several blocks, and each becomes its own boulder" {
  var rock = List<Size>.filled(8 * width, 0)
  pillar = spot_at(11, 2)
  (rock[ledge], rock[pillar], rock[spot_at(12, 2)]) = (1, 1, 1)
  var cliff = Cliff.new(2, rock)
  expect cliff.pour(1).is_empty() and cliff.pour(1).is_empty()
  expect cliff.pour(1) == [ledge, pillar, spot_at(12, 2)]
  expect cliff.boulder_count() == 3
}

test "a boulder shields the cliff until it's ground down, and more water is no quicker" {
  (max_grinding, turns) = each((3, 20), (6, 10))
  var cliff = even_cliff(1, 10)
  for _ in 0..4 { _ = cliff.pour(10) }
  before = cliff.rock
  streams = [Stream { ledge: spot_at(11, 2), pool: ledge, units: each(max_grinding, 1000) }]

  for _ in 0..turns {
    expect cliff.caps[ledge] is :boulder(_)
    _ = cliff.erode(streams, max_grinding)
  }

  expect cliff.caps[ledge] is :gravel and cliff.rock == before
  _ = cliff.erode(streams, max_grinding)
  expect cliff.rock != before
}

test "a shielded flood adds nothing to the trickle beside it" {
  var cliff = even_cliff(2, 10)
  while cliff.caps[ledge] is :standing { _ = cliff.pour(10) }
  flood = Stream { ledge: spot_at(11, 2), pool: ledge, units: 1000 }
  trickle = Stream { ledge: spot_at(12, 1), pool, units: 1 }

  var trickled = copy cliff
  _ = trickled.erode([trickle], 3)
  expect trickled.rock.sum() == cliff.rock.sum() - 1

  _ = cliff.erode(each([flood, trickle], [trickle, flood]), 3)
  expect cliff.rock == trickled.rock
}

test "streams that land on one boulder grind it no faster than one does" {
  var cliff = even_cliff(1, 10)
  for _ in 0..4 { _ = cliff.pour(10) }
  sides = [spot_at(10, 1), spot_at(12, 1)]
  _ = cliff.erode(sides.map(side => Stream { ledge: side, pool: ledge, units: 2 }), 3)
  expect cliff.caps[ledge] == :boulder(57)
}

test "rock at the far end of the row before holds nothing up" {
  var rock = List<Size>.filled(2 * width, 0)
  block = spot_at(0, 1)
  (rock[block - 1], rock[block]) = (9, 9)
  var cliff = Cliff.new(3, rock)
  expect cliff.erode([Stream { ledge: block, pool: 0, units: 9 }], 3) == [block]
}

test "a share of 0 neither wears the rock nor grinds a boulder" {
  var cliff = even_cliff(1, 10)
  for _ in 0..4 { _ = cliff.pour(10) }
  before = copy cliff
  on_boulder = Stream { ledge: spot_at(11, 2), pool: ledge, units: 0 }
  on_rock = Stream { ledge: spot_at(12, 0), pool, units: 0 }
  expect cliff.erode([on_boulder, on_rock], 6).is_empty() and cliff == before
}
