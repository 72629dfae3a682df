import ./grid { steps_between, width }
import ./pilots { Pilot }
import ./samples {
  advance_to, cells_of, new_game, plain_overhang, plain_rock_mark, plain_side_digit, sample_count,
  snapshots, snapshots_with_ledge, steps_to_rock, text_of,
}
import ./valley { River, Valley, Village }

// Where things should be in the panel, counted from 0. The side view is at its top.
const cap_row = 1
const floor_row = 6
const sluice_row = 10
const store_row = 11
const par_row = 13
const first_village_row = 14
const first_key_row = 18
const status_column = 15
const gauge_column = 21

fn panel_frame(game: Game, par_years: Size = 10_000) -> Frame {
  var frame = Frame.new((columns, 21))
  draw(edit frame, game, par_years)
  frame
}

fn panel_text(game: Game) -> Text { panel_frame(game).text() }

test "the limit on the screen is the one that blocks fall at" {
  (river, limit) = each((River.beck, 1), (River.water, 2), (River.torrent, 3))
  var game = new_game(river, 1)
  block = game.main_ledge().block
  expect panel_text(game).contains("Overhang 0, limit {limit}")

  var last_panel = ""
  while game.cliff.caps[block] is :standing {
    last_panel = panel_text(game)
    game.advance()
  }

  expect last_panel.contains("Overhang {limit}, limit {limit}")
  expect last_panel.contains("Held up by 1 prop\n") and last_panel.contains("Cutting")
  expect panel_text(game).contains("Shielded by rubble")
}

test "the side view has a boulder while the cliff is shielded, and spray while it's being cut" {
  var game = new_game(:beck, 1)
  advance_to(edit game, 100)
  shielded = panel_text(game)
  expect shielded.contains("Shielded by rubble") and not shielded.contains("°")
  expect shielded.lines()[floor_row - 1].contains("▄████▄")
  expect shielded.lines()[floor_row].contains("██████")

  advance_to(edit game, 200)
  cutting = panel_text(game)
  expect cutting.contains("Cutting shale") and not cutting.contains("█")
  expect cutting.lines()[floor_row - 2..floor_row].any(line => line.contains("°"))
  expect cutting.lines()[floor_row].contains("*°*°*")
}

test "a village shows a warning for a second or more before it falls" {
  var game = new_game(each(River.all), 1), warned_turns = 0
  while game.outcome() is none {
    if panel_text(game).contains("overhang {game.cliff.limit} of") { warned_turns += 1 }
    game.advance()
  }

  expect warned_turns >= 10 and panel_text(game).contains("fallen")
}

test "the panel can be drawn once the lake is reached" {
  text = panel_text(Pilot.steady.play(new_game(:beck, 1)))
  expect text.contains("Lake in 0 blocks") and text.count("safe for good") == 2
}

test "the panel shows the ledge's true overhang, props and shield, from the side too" {
  set_time_limit(120s)
  river = each(River.all)
  for game in snapshots_with_ledge(river, each(0..sample_count)) {
    (text, ledge) = (panel_text(game), game.main_ledge())
    overhang = plain_overhang(game, ledge.block)
    props = steps_to_rock(game, ledge.block).count(steps => steps <= river.limit)
    expect text.contains("Overhang {overhang}, limit {river.limit}\n")
    expect text.contains("Held up by {props} prop")

    is_shielded = game.cliff.caps[ledge.pool] is :boulder(_)
    expect text.contains("Shielded by rubble") == is_shielded
    expect text.contains("Cutting") == not is_shielded

    cap = List.filled_by(5, at => "▏{plain_side_digit(game, at)}  ").join("")
    expect text.lines()[cap_row].ends_with("{cap}▏")
  }
}

test "the panel tells the truth about each village, and never takes back \"safe for good\"" {
  set_time_limit(120s)
  river = each(River.all)
  var promised = Set<Text>()
  for game in snapshots(river, each(0..sample_count)) {
    lines = panel_text(game).lines()
    for village in game.valley.villages {
      line = lines.first_where(line => line.starts_with("⌂ {village.name} "))
        else panic("{village.name} isn't listed")
      status = line.trim_prefix("⌂ {village.name}").trim()
      if status == "safe for good" { promised.add(village.name) }
      expect (status == "safe for good") == promised.has(village.name)
      expect status == true_status(game, village)
    }
  }
}

fn true_status(game: Game, village: Village) -> Text {
  if village.homes.any(home => game.cliff.caps[home] is not :standing) { return "fallen" }
  if game.is_village_safe(village) { return "safe for good" }

  worst = village.homes.map(home => plain_overhang(game, home)).max() else panic("it has no homes")
  if worst == 0 { "on solid rock" } else { "overhang {worst} of {game.valley.river.limit}" }
}

test "a village's overhang is red at the limit, and amber before that" {
  set_time_limit(120s)
  river = each(River.all)
  for game in snapshots(river, each(0..sample_count)) {
    cells = cells_of(panel_frame(game))
    for at, village in game.valley.villages {
      status = true_status(game, village)
      if not status.starts_with("overhang") { continue }

      is_at_limit = status == "overhang {river.limit} of {river.limit}"
      color = if is_at_limit { paint.alarm } else { paint.amber }
      expect cells[first_village_row + at][status_column] == ('o', bold(color))
    }
  }
}

// A gauge has ten marks, and is only empty when nothing is left.
fn expect_gauge(text: Str, label: Str, part: Int, whole: Int) {
  line = text.lines().first_where(line => line.starts_with(label)) else panic("there's no {label}")
  filled = line.count("━")
  expect filled + line.count("╌") == 10
  expect (filled - 1) * whole < 10 * part <= filled * whole
}

test "a gauge shows the way to the lake" {
  set_time_limit(120s)
  for game in snapshots(each(River.all), each(0..sample_count)) {
    head = game.cliff.caps.find_last_where(cap => cap is not :standing) else panic("it has a mouth")
    (rows, rows_cut) = (game.valley.rows(), head / width + 1)
    expect_gauge(panel_text(game), "Lake in {rows - rows_cut} block", rows_cut, rows)
  }
}

test "a gauge shows what's left of the boulder or the next prop" {
  set_time_limit(120s)
  for game in snapshots_with_ledge(each(River.all), each(0..sample_count)) {
    (text, ledge) = (panel_text(game), game.main_ledge())
    if game.cliff.caps[ledge.pool] is :boulder(mass) {
      expect_gauge(text, "Shielded by rubble", mass, 60)
      continue
    }

    prop = List
        .filled_by(game.cliff.rock.size, spot => spot)
        .filter(spot => game.cliff.rock[spot] > 0)
        .min_by(spot => (steps_between(spot, ledge.block), game.cliff.rock[spot]))
      else panic("the ledge has a prop")
    rock = game.valley.rocks[prop]
    expect_gauge(text, "Cutting {rock.name} ", game.cliff.rock[prop], rock.strength)
  }
}

test "the panel gives the sluice's state and its store, which are red while it's about to burst" {
  set_time_limit(120s)
  (river, capacity) = each((River.beck, 2550), (River.water, 3900), (River.torrent, 5700))
  for game in snapshots(river, each(0..sample_count)) {
    (text, cells, stored) = (panel_text(game), cells_of(panel_frame(game)), game.sluice.stored)
    is_warned = game.sluice.state is :shut and stored * 100 >= capacity * 75
    expect text.lines()[sluice_row] == match game.sluice.state {
      :open => "Sluice open"
      :shut => if is_warned { "Sluice shut, and nearly full" } else { "Sluice shut" }
      :flood => "Sluice in flood"
    }

    expect_gauge(
      text,
      "Store {stored.with_commas()} of {capacity.with_commas()} ",
      stored,
      capacity,
    )
    for (_, style) in [cells[sluice_row][0], cells[store_row][0], cells[store_row][gauge_column]] {
      expect (style.color == ink(paint.alarm).color) == is_warned
    }
  }
}

fn expect_par(game: Game, par_years: Size, loses: Bool) {
  (frame, par) = (panel_frame(game, par_years), par_years.with_commas())
  line = if loses { "Par {par} loses to the ice" } else { "Par is {par} years" }
  expect frame.text().lines()[par_row] == line
  for (_, style) in cells_of(frame)[par_row][..line.size] {
    expect style == if loses { bold(paint.alarm) } else { ink(paint.chalk) }
  }
}

test "on each river, any par after the ice's year is a warning, and no other is" {
  set_time_limit(120s)
  (river, ice_year) = each((River.beck, 10_000), (River.water, 12_500), (River.torrent, 14_500))
  game = new_game(river, 1)
  for par_years in 5000..=20_000 by 5 { expect_par(game, par_years, loses: par_years > ice_year) }
}

// Par is the ice's very year on The Old Thunder 245, and just after it on 461 and Heron Water 664.
test "the panel says that par loses to the ice exactly when par's own keys do" {
  set_time_limit(120s)
  valley = Valley.new(each(River.all), u32(each(245, 461, 664, 0, 34)))
  par_years = Pilot.steady.play(Game.new(valley, has_ice: false)).year
  played = Pilot.steady.play(Game.new(valley))
  for game in [Game.new(valley), played] {
    expect_par(game, par_years, loses: played.outcome() is some(:lost_to_ice))
  }
}

// The tile that the key shows this many places before this label.
fn key_tile(game: Game, label: Str, places: Size = 1) -> map.Tile {
  for cells in cells_of(panel_frame(game))[first_key_row..] {
    for x in 0..cells.size - 2 * places - 1 {
      if text_of(cells[x + 2 * places..]).starts_with(" {label}") {
        return map.Tile { mark: text_of(cells[x..x + 2]), style: cells[x].1 }
      }
    }
  }

  panic("the key has no {label}")
}

test "the key gives each rock its own mark, in the colors that it has on the banks and in the river" {
  game = new_game(each(River.all), 1)
  tiles = Rock.all.map(rock => key_tile(game, rock.name))
  expect tiles.map(tile => tile.mark) == Rock.all.map(rock => "{plain_rock_mark(rock)}")
  expect tiles == Rock.all.map(rock => map.riverbed_tile(rock))
  expect Rock.all.all(rock => key_tile(game, rock.name, places: 2) == map.bank_tile(rock))
  expect tiles.all(tile => tiles.count(other => other.style == tile.style) == 1)
  expect key_tile(game, "boulder").mark == "()" and key_tile(game, "your current").mark == "▼▼"
}
