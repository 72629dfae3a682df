// No real valley is known to win itself, so this makes one, by moving every village to a corner.
pub fn with_remote_villages(valley: Valley) -> Valley {
  homes = List<Spot>.filled_by(6, at => spot_at(at % 3, 2 + at / 3))
  Valley { ..valley, villages: valley.villages.map(village => Village { ..village, homes }) }
}

// Few real valleys are too slow for every pilot, as The Old Thunder 119723 is. This makes another,
// by hardening the shale.
pub fn with_hard_rock(valley: Valley) -> Valley {
  Valley {
    ..valley,
    rocks: valley.rocks.map(rock => if rock is :shale { Rock.granite } else { rock }),
  }
}

test "a number always gives the same valley, and the next gives another" (
  river: River,
  number: u16,
) {
  valley = Valley.new(river, number)
  expect valley == Valley.new(river, number)
  expect valley.rocks != Valley.new(river, u32(number) + 1).rocks
}

test "villages stand on the bank, at the water's edge" (river: River, number: u32) {
  valley = Valley.new(river, number)
  cliff = valley.uncut_cliff()
  expect Set.of(valley.villages.map(village => village.name)).size == river.village_count

  for village in valley.villages {
    expect village.homes.all(home => not valley.is_riverbed(home) and cliff.overhang(home) == 0)
    expect village.homes.any(home => valley.is_riverbed(home - 1) or valley.is_riverbed(home + 1))
  }
}

test "only the mouth is open at first, and it's in the riverbed" (river: River, number: u32) {
  valley = Valley.new(river, number)
  cliff = valley.uncut_cliff()
  open =
    List.filled_by(cliff.caps.size, spot => spot).filter(spot => cliff.caps[spot] is not :standing)
  expect open == [10, 11, 12, 33, 34, 35] and open.all(spot => valley.is_riverbed(spot))
  expect cliff.rows() == valley.rows()
}

test "the first age is mild, and there are wet and dry ones after it" (number: u32) {
  valley = Valley.new(:water, number)
  expect valley.supply_in(0) == 130
  expect List.filled_by(7, age => valley.supply_in(age)).sorted()
    == [104, 104, 130, 130, 130, 169, 169]
  expect valley.supply_in(7_000_001) == valley.supply_in(1)
}

test "the river doesn't widen into a village that's close to the lake" {
  valley = Valley.new(:torrent, 1231)
  expect valley.villages.all(village => village.homes.all(home => not valley.is_riverbed(home)))
}
