fn shut_for(river: River, turns: Size) -> Sluice {
  var sluice = Sluice.new(river)
  sluice.pull(:shut)
  for _ in 0..turns { sluice.pass(river.usual_flow) }
  sluice
}

test "a shut sluice passes a quarter, and what doesn't fit, and bursts when it's full" {
  (river, trickle, overflow, flood, capacity) = each(
    (River.beck, 21, 31, 255, 2550),
    (River.water, 32, 52, 390, 3900),
    (River.torrent, 47, 67, 570, 5700),
  )

  expect shut_for(river, each(0, 38)).flow(river.usual_flow) == trickle
  expect shut_for(river, 39).state is :shut
  expect shut_for(river, 39).flow(river.usual_flow) == overflow

  full = shut_for(river, 40)
  expect full.state is :flood and full.stored == capacity and full.flow(river.usual_flow) == flood
  expect shut_for(river, 54).state is :flood and shut_for(river, 55) == Sluice.new(river)
}

test "a store that's filled exactly bursts too" {
  var sluice = shut_for(:beck, 0)
  for _ in 0..50 { sluice.pass(68) }
  expect sluice.state is :flood and sluice.stored == 2550
}

test "a flood can't be stopped" {
  var sluice = shut_for(:beck, 10)
  sluice.pull(:release)
  sluice.pull(each(Lever.all))
  expect sluice.state is :flood and sluice.stored == 640
}

test "releasing an empty store just opens the sluice" {
  var sluice = each(Sluice.new(:beck), shut_for(:beck, 0))
  sluice.pull(:release)
  expect sluice == Sluice.new(:beck)
}

test "exactly three quarters is nearly full" {
  expect Sluice { river: :water, state: :shut, stored: 2925 }.is_nearly_full()
  expect not Sluice { river: :water, state: :shut, stored: 2924 }.is_nearly_full()
}
