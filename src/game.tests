import random
import ./cliff { Cap }
import ./grid { steps_between }
import ./pilots { Pilot }
import ./samples { advance_to, new_game, sample_count, steer_one_turn, wander }
import ./valley { River }

fn Game.main_column(self) -> Size { column_of(@main_ledge().block) }

fn expect_sound_lip(game: Game) {
  for at, ledge in game.ledges {
    expect game.cliff.caps[ledge.block] is :standing
      and game.cliff.caps[ledge.pool] is not :standing
    expect steps_between(ledge.block, ledge.pool) == 1
    expect at == 0 or column_of(game.ledges[at - 1].block) < column_of(ledge.block)
  }
}

test "the current starts in the middle, and stops at each end of the lip" {
  var game = new_game(:beck, 1)
  expect game.main_column() == 11
  for _ in 0..9 { game.swing(:left) }
  expect game.main_column() == 9
  for _ in 0..9 { game.swing(:right) }
  expect game.main_column() == 13
}

test "an age is 200 turns, and the flow changes with it" {
  var game = new_game(:torrent, 1)
  for _ in 0..199 { game.advance() }
  expect game.age() == 0 and game.flow() == 190
  game.advance()
  expect game.age() == 1 and game.flow() == game.valley.supply_in(1)
}

test "the lip and the record of falls stay sound, however it's steered" (
  river: River,
  number: u32,
  steering: u32,
) {
  set_time_limit(120s)
  var game = new_game(river, number), rng = random.new(steering)
  for _ in 0..300 {
    if rng.chance(0.3) {
      game.swing(if rng.chance(0.5) { :left } else { :right })
    }

    column = game.main_column()
    game.advance()

    expect_sound_lip(game)
    if game.ledges.any(ledge => column_of(ledge.block) == column) {
      expect game.main_column() == column
    }

    expect game.falls.size == game.cliff.caps.count(cap => cap is :boulder(_) | :gravel)
  }
}

// The lip as NOTES.md describes it, worked out afresh from the caps.
fn plain_lip(caps: [Cap]) -> List<Ledge> {
  open = List.filled_by(caps.size, spot => spot).filter(spot => caps[spot] is not :standing)
  head = open[open.size - 1] / 23
  wet = open.filter(spot => head - spot / 23 <= 2)

  var plain = List<Ledge>()
  for column in 0..23 {
    if wet.last_where(spot => spot % 23 == column) is some(pool) {
      plain.push(Ledge { block: pool + 23, pool })
    } else if wet.last_where(spot => (spot % 23 - column).abs() == 1) is some(pool) {
      plain.push(Ledge { block: pool / 23 * 23 + column, pool })
    }
  }

  plain
}

test "the lip has all of its ledges after every turn of a whole game" {
  set_time_limit(120s)
  wander(each(River.all), each(0..sample_count), game => {
    if game.rows_to_lake() > 0 { expect game.ledges == plain_lip(game.cliff.caps) }
  })
}

// The open spots that can be reached from the mouth, without crossing a standing block.
fn joined_to_mouth(caps: [Cap]) -> Set<Int> {
  var joined = Set<Int>(), frontier: List<Int> = [11]
  while frontier.pop() is some(spot) {
    if joined.has(spot) or caps[spot] is :standing { continue }

    joined.add(spot)
    frontier.append([spot - 23, spot - 1, spot + 1, spot + 23].filter(next => {
      0 <= next < caps.size and steps_between(next, spot) == 1
    }))
  }

  joined
}

test "a game is won exactly when an unbroken gorge runs from the mouth to the lake" {
  set_time_limit(120s)
  wander(each(River.all), each(0..sample_count), game => {
    if game.falls.last()?.year == game.year and game.outcome() is not some(:lost_village(_)) {
      caps = game.cliff.caps
      is_through = joined_to_mouth(caps).any(spot => spot >= caps.size - 23)
      expect is_through == (game.outcome() is some(:reached_lake))
    }
  })
}

test "a waterfall that's left alone brings down the first village" {
  game = Pilot.idle.play(new_game(each(River.all), u32(each(1..4))))
  expect game.outcome() == :lost_village(0)
  expect game.overhang_of(game.valley.villages[0]) is none
  expect game.overhang_of(game.valley.villages[1]) == 0
}

test "keeping to the river reaches the lake, and dodging rubble is clearly quicker" {
  set_time_limit(120s)
  start = new_game(each(River.all), 1)
  (steady, nimble) = (Pilot.steady.play(start), Pilot.nimble.play(start))
  expect steady.outcome() == :reached_lake and nimble.outcome() == :reached_lake
  expect nimble.year * 100 <= steady.year * 95
}

test "time stops when the game is over" {
  ended = each(Pilot.idle, Pilot.steady).play(new_game(:beck, 2))
  var later = copy ended
  later.advance()
  expect later.year == ended.year and later.cliff.rock == ended.cliff.rock
}

test "a village that has been passed stays safe, even if the player turns on it, or floods it" {
  set_time_limit(120s)
  var game = new_game(each(River.all), u32(each(5, 6)))
  for village in copy game.valley.villages {
    while not game.is_village_safe(village) {
      expect game.outcome() is none
      steer_one_turn(edit game, :steady)
    }

    for (direction, floods) in Direction.all.flat_map(side => [(side, false), (side, true)]) {
      var turned = copy game
      for _ in 0..300 {
        if floods { turned.pull(:shut) }
        turned.swing(direction)
        turned.advance()
        expect turned.is_village_safe(village) and turned.overhang_of(village) is not none
      }
    }
  }
}

test "a flood grinds a boulder twice as fast, in its last turn too, and still doesn't get past it" {
  var game = new_game(:beck, 1)
  advance_to(edit game, 80)
  pool = game.main_ledge().pool
  expect game.cliff.caps[pool] == :boulder(60)

  var untouched = copy game
  advance_to(edit untouched, 175)
  expect untouched.cliff.caps[pool] == :boulder(3)
  advance_to(edit untouched, 180)
  expect untouched.cliff.caps[pool] is :gravel

  game.pull(:shut)
  advance_to(edit game, 120)
  expect game.cliff.caps[pool] == :boulder(36) and game.sluice.stored == 512

  game.pull(:release)
  rock = game.cliff.rock.sum()
  spill = game.streams().filter(stream => stream.pool != pool).sum(stream => stream.units)
  advance_to(edit game, 125)
  expect game.flow() == 255 and rock - game.cliff.rock.sum() <= spill

  advance_to(edit game, 135)
  expect game.cliff.caps[pool] == :boulder(18) and game.sluice.stored == 2 and game.flow() == 87
  advance_to(edit game, 140)
  expect game.cliff.caps[pool] == :boulder(12) and game.sluice.state is :open
  advance_to(edit game, 155)
  expect game.cliff.caps[pool] == :boulder(3)
  advance_to(edit game, 160)
  expect game.cliff.caps[pool] is :gravel
}

test "the trickle follows the climate, and what a flood adds doesn't" {
  var game = new_game(:beck, 1)
  advance_to(edit game, 950)
  game.pull(:shut)
  advance_to(edit game, 995)
  expect game.flow() == 21
  advance_to(edit game, 1000)
  expect game.supply() == 110 and game.flow() == 27

  advance_to(edit game, 1010)
  expect game.sluice.stored == 806
  game.pull(:release)
  for flow in [280, 280, 280, 280, 236, 110] {
    expect game.flow() == flow
    game.advance()
  }
}

test "all that the lake has supplied in a whole game has gone over the lip, or is in the store" {
  set_time_limit(120s)
  river = each(River.all)
  var supplied = 0, poured = 0, last_seen: Game? = none
  wander(river, each(0..sample_count), game => {
    if last_seen is some(before) and game.year > before.year {
      supplied += river.usual_flow * before.valley.climate_in(before.year / 1000).flow_percent / 100
      poured += before.streams().sum(stream => stream.units)
      expect game.cliff != before.cliff
    }

    expect supplied == poured + game.sluice.stored and game.sluice.stored <= 30 * river.usual_flow
    last_seen = game
  })
}

test "a game ends even if the sluice is shut whenever it can be" {
  set_time_limit(120s)

  // The ice would end it anyway.
  var game = Game.new(Valley.new(each(River.all), 1), has_ice: false)
  releases = each(false, true)
  while game.outcome() is none {
    expect game.year < 10_000
    if releases { game.pull(:release) }
    game.pull(:shut)
    game.advance()
  }
}

test "the ice stops a game in its river's year, and until then changes nothing" {
  set_time_limit(120s)
  (river, number, direction, ice_year) = each(
    (River.beck, u32(3), Direction.left, 10_000),
    (River.water, u32(1), Direction.right, 12_500),
    (River.torrent, u32(1), Direction.right, 14_500),
  )

  var game = new_game(river, number), endless = Game.new(game.valley, has_ice: false)
  while endless.year < ice_year {
    expect game.outcome() is none
    game.swing(direction)
    game.advance()
    endless.swing(direction)
    endless.advance()
    expect game == Game { ..endless, has_ice: true }
  }

  expect game.outcome() == :lost_to_ice and endless.outcome() is none
  game.advance()
  expect game == Game { ..endless, has_ice: true }
}
