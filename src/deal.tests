import ./valley { with_hard_rock, with_remote_villages }

test "most valleys are dealt as they are, and take a few minutes" {
  set_time_limit(120s)
  number = each(u32(0), 77, u32.max_value())
  dealt = Deal.new(each(River.all), number)
  expect dealt.valley.number == number
  expect 6000 <= dealt.par_years <= 15_000
}

test "a valley that the steady pilot loses is passed over" {
  set_time_limit(120s)
  expect years_to_win(:steady, Valley.new(:torrent, 190)) is none
  expect Deal.new(:torrent, 190).valley.number == 191
}

test "a valley that wins itself isn't dealt" {
  set_time_limit(120s)
  easy = with_remote_villages(Valley.new(:beck, 1))
  expect years_to_win(:idle, easy) is not none and years_to_win(:steady, easy) is not none
  expect try_out(easy) is none
}

test "in valley 1 of each river, dodging beats par, and the sluice makes the expert quicker still" {
  set_time_limit(120s)
  (river, par, without_sluice, expert) = each(
    (River.beck, 7400, 6755, 5730),
    (River.water, 10_745, 9205, 8080),
    (River.torrent, 13_720, 11_710, 11_215),
  )

  dealt = Deal.new(river, 1)
  expect dealt.par_years == par and years_to_win(:nimble, dealt.valley) == without_sluice
  expect dealt.expert_years == expert and expert < without_sluice
}

test "a valley whose par is later than the ice is still dealt, with that par" {
  set_time_limit(120s)
  (river, number, par, expert) =
    each((River.water, u32(664), 12_550, 9195), (River.torrent, u32(34), 14_770, 11_935))

  dealt = Deal.new(river, number)
  expect dealt.valley.number == number and dealt.par_years == par and dealt.expert_years == expert
}

test "a valley that only the wary pilot wins in time is dealt, with no expert's time" {
  set_time_limit(120s)
  (number, par) = each((u32(1134), 14_840), (u32(1389), 14_520))
  dealt = Deal.new(:torrent, number)
  expect dealt.valley.number == number and dealt.par_years == par and dealt.expert_years is none
  expect Pilot.all.filter(pilot => beats_ice(pilot, dealt.valley)) == [Pilot.wary]
}

test "a valley that no pilot wins before the ice isn't dealt" {
  set_time_limit(120s)
  (slow, ice_year) =
    each((Valley.new(:torrent, 119_723), 14_500), (with_hard_rock(Valley.new(:water, 1)), 12_500))

  expect years_to_win(:idle, slow) is none and years_to_win(:steady, slow) is not none
  expect Pilot.all.filter_map(pilot => years_to_win(pilot, slow)).all(years => years > ice_year)
  expect try_out(slow) is none
}

test "the expert does without the sluice in a valley where it doesn't help" {
  set_time_limit(120s)
  dealt = Deal.new(:torrent, 4)
  expect years_to_win(:thrifty, dealt.valley) is some(years) and years > 11_335
  expect dealt.expert_years == 11_335
}
