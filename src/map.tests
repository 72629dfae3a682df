import ./samples {
  advance_to, cells_of, color_distance, new_game, plain_overhang, plain_rock_mark, sample_count,
  snapshots, text_of, wander,
}
import ./valley { River }

// Reads the map back, as the tile that it shows for each spot that's in view.
fn tiles_on_map(game: Game) -> Map<Spot, Tile> {
  var frame = Frame.new((columns, 20)), tiles = Map<Spot, Tile>()
  draw(edit frame, game)
  top = max(lip.head_row(game.cliff) + if game.valley.river is :torrent { 11 } else { 13 }, 17)
  for y, cells in cells_of(frame) {
    if not (0 <= top - y < game.valley.rows()) { continue }

    for column in 0..width {
      pair = cells[2 * column..2 * column + 2]
      tiles[spot_at(column, top - y)] = Tile { mark: text_of(pair), style: pair[0].1 }
    }
  }

  tiles
}

fn marks_on_map(game: Game) -> Map<Spot, Text> {
  Map.of_pairs(tiles_on_map(game).map((spot, tile) => (spot, tile.mark)))
}

const amber = ink(paint.amber).color

fn expect_true_block(game: Game, spot: Spot, tile: Tile) {
  (mark, style) = (tile.mark, tile.style)
  overhang = plain_overhang(game, spot)
  expect overhang <= game.valley.river.limit
  is_at_limit = overhang == game.valley.river.limit

  // Whatever else a block is, it shows that water pours over it, and that it's a home.
  is_main = spot == game.main_ledge().block
  has_spill = not is_main and game.ledges.any(ledge => ledge.block == spot)
  owner = game.valley.villages.first_where(village => village.homes.has(spot))
  expect mark.ends_with("▼") == is_main
  expect mark.ends_with("▾") == has_spill
  expect mark.starts_with("⌂") == (owner is not none)

  if owner is some(village) {
    is_calm = overhang == 0 or game.is_village_safe(village)
    is_red = is_at_limit and game.year % 30 < 15
    ground = if is_calm { paint.thatch } else if is_red { paint.alarm } else { paint.amber }
    expect style == bold(paint.night, ground)
    expect is_main or has_spill or mark == if is_calm { "⌂⌂" } else { "⌂{overhang}" }
  } else if is_main {
    expect mark == "▼▼" and style == bold(paint.lake_blue, paint.foam)
  } else if has_spill {
    expect mark == "{overhang}▾" and style == bold(paint.night, paint.spray)
  } else if overhang > 0 and not game.is_block_safe(spot) {
    expect mark == "{overhang} " and style.background != amber
    expect style.color == if is_at_limit { amber } else { ink(paint.chalk).color }
  } else {
    expect is_scenery(mark) and style.color != amber and style.background != amber
  }
}

fn is_scenery(mark: Str) -> Bool {
  not mark.char_list().any(sign => sign is '0'..='9' | '⌂' | '▼' | '▾' | '(' | '●' | '•')
}

test "the map shows each block's true overhang and color, and each ledge, home and boulder" {
  set_time_limit(120s)
  for game in snapshots(each(River.all), each(0..sample_count)) {
    tiles = tiles_on_map(game)
    expect game.ledges.all(ledge => tiles.has(ledge.block) and tiles.has(ledge.pool))

    for spot, tile in tiles {
      match game.cliff.caps[spot] {
        :standing => expect_true_block(game, spot, tile)
        :boulder(mass) => expect tile.mark
          == if mass > 40 { "()" } else if mass > 20 { "● " } else { "• " }
        :gravel | :mouth => expect is_scenery(tile.mark)
      }
    }
  }
}

test "a block at the limit has an amber digit, and the one beside it that isn't doesn't" {
  var game = new_game(:water, 1)
  advance_to(edit game, 500)

  tiles = tiles_on_map(game)
  expect tiles.get(spot_at(10, 4)) is some(tile) and tile.mark == "2 " and tile.style.color == amber
  expect tiles.get(spot_at(9, 4)) is some(tile) and tile.mark == "1 " and tile.style.color != amber
}

test "the main current is still marked when it pours over a home" {
  var game = new_game(:beck, 1)
  while not game.valley.villages[0].homes.has(game.main_ledge().block) {
    expect game.outcome() is none
    game.advance()
  }

  expect marks_on_map(game).get(game.main_ledge().block) == "⌂▼"
}

test "a wall behind the lip shows its overhang before it falls" {
  var game = new_game(:beck, 0)
  advance_to(edit game, 2760, pilot: :nimble)

  wall = spot_at(10, 17)
  mark = marks_on_map(game).get(wall)
  expect game.ledges.all(ledge => row_of(ledge.block) > row_of(wall))
  game.advance()
  expect game.cliff.caps[wall] is :boulder(_)
  expect mark == "1 "
}

test "no block that hangs out falls without its digit, or the water, showing on the map" {
  set_time_limit(120s)
  var last_turn: Game? = none
  wander(each(River.all), each(0..sample_count), game => {
    if last_turn is some(before) and game.falls.size > before.falls.size {
      marks = marks_on_map(before)
      for fall in game.falls[before.falls.size..] {
        mark = marks.get(fall.block) else panic("it fell out of view")
        overhang = plain_overhang(before, fall.block)
        expect overhang == 0 or mark.contains("{overhang}") or mark.contains("▼") or mark == "⌂▾"
      }
    }

    last_turn = game
  })
}

test "the map never scrolls back" {
  set_time_limit(120s)
  var last_bottom = -2
  wander(each(River.all), each(0..sample_count), game => {
    expect bottom_row(game) >= last_bottom
    last_bottom = bottom_row(game)
  })
}

test "a home flashes red only while it hangs at the limit" {
  var game = new_game(each(River.all), 1), red_turns = 0
  while game.outcome() is none {
    for home in game.valley.villages[0].homes {
      if cap_tile(game, home).style == bold(paint.night, paint.alarm) {
        expect plain_overhang(game, home) == game.valley.river.limit
        red_turns += 1
      }
    }

    game.advance()
  }

  expect red_turns >= 5
}

test "the map shows a bed of clay, a bed of sandstone and a pillar of granite" {
  marks = marks_on_map(new_game(:beck, 1))
  expect marks.get(spot_at(each(5..=8), 4)) == "··"
  expect marks.get(spot_at(12, 9)) == "░░"
  expect marks.get(spot_at(9, 11)) == "▓▓"
}

fn is_current(game: Game, mark: Str) -> Bool {
  match game.sluice.state {
    :shut => mark is "╎ " | "┊ "
    :open => mark is "││" | "╎╎"
    :flood => mark is "║║" | "┃┃"
  }
}

// A block that has only its surface to show has its rock's mark, or one of four kinds of cover.
fn expect_true_surface(game: Game, spot: Spot, tile: Tile) {
  (rock, is_riverbed) = (game.valley.rocks[spot], game.valley.is_riverbed(spot))
  match tile.mark {
    mark if is_current(game, mark) => expect rock is :clay | :shale and is_under_current(game, spot)
    "::" => expect is_riverbed and game.ledges.all(ledge => ledge.block / 23 > spot / 23)
    "~ " => expect is_riverbed and rock is :shale and game.sluice.state is not :flood
    "≈≈" => expect is_riverbed and rock is :shale and game.sluice.state is :flood
    "♣ " => expect not is_riverbed and rock is :shale
    else => {
      expect tile.mark == plain_rock_mark(rock)

      // Away from the current it has the key's colors too.
      if not is_under_current(game, spot) {
        expect tile == if is_riverbed { riverbed_tile(rock) } else { bank_tile(rock) }
      }
    }
  }
}

test "the map shows the rock that's really there, and hides little of it" {
  set_time_limit(120s)
  for game in snapshots(each(River.all), each(0..sample_count)) {
    surfaces = tiles_on_map(game)
      .filter((spot, tile) => { game.cliff.caps[spot] is :standing and is_scenery(tile.mark) })

    for spot, tile in surfaces { expect_true_surface(game, spot, tile) }

    // The current covers one block in a row. Ripples and trees are scattered.
    current = surfaces.filter((_, tile) => is_current(game, tile.mark))
    expect Set.of(current.map((spot, _) => spot / 23)).size == current.size
    expect surfaces.count((_, tile) => tile.mark is "~ " | "♣ ") * 4 < surfaces.size
  }
}

test "the rock tints whatever covers it, so no two rocks have the same ground color" {
  set_time_limit(120s)
  for game in snapshots(each(River.all), 0) {
    var rock_under = Map<tui.Color, Rock>()
    for spot, tile in tiles_on_map(game) {
      if game.cliff.caps[spot] is :standing and is_scenery(tile.mark) {
        rock = game.valley.rocks[spot]
        expect rock_under.get_or_insert(tile.style.background, rock) == rock
      }
    }
  }
}

test "on the map a trickle is thin and calm, and a flood is white water" {
  open = new_game(each(River.all), 1)
  var trickle = copy open
  trickle.pull(:shut)
  var flood = copy trickle
  flood.advance()
  flood.pull(:release)

  var fewer_waves = -1
  for (game, splash) in [(trickle, "° "), (open, "*°"), (flood, "#*")] {
    marks = marks_on_map(game)
    expect marks.get(game.main_ledge().pool) == splash
    expect marks.count((_, mark) => is_current(game, mark)) >= 3

    waves = marks.count((_, mark) => mark is "~ " | "≈ " | "≈≈")
    expect waves > 2 * fewer_waves
    fewer_waves = waves
  }
}

// The color of a rock's tile from a distance, where its mark blends with the ground.
fn seen_color(tile: Tile) -> Rgb {
  (:rgb(red, green, blue), :rgb(r, g, b)) =
    (tile.style.background, tile.style.color) else panic("the map is in true color")
  cover = if tile.mark == "▓▓" { 75 } else if tile.mark == "░░" { 25 } else { 0 }
  Rgb { red, green, blue }.toward(Rgb { red: r, green: g, blue: b }, cover)
}

test "on the banks each rock is far in color from the others, and only the river is blue" {
  rock = each(Rock.all)
  for other in Rock.all.filter(other => other != rock) {
    expect color_distance(seen_color(bank_tile(rock)), seen_color(bank_tile(other))) >= 65
  }

  (bank, river) = (seen_color(bank_tile(rock)), seen_color(riverbed_tile(rock)))
  expect bank.blue < max(bank.red, bank.green) and river.blue > max(river.red, river.green)
  expect bank_tile(rock).style.color == riverbed_tile(rock).style.color
}
