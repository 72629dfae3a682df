import ./pilots { Pilot }
import ./samples { cells_of, color_distance, new_game, sample_count, snapshots, steer_one_turn }
import ./valley { River }

// Where things should be, counted from 0. These don't come from the code that they check.
const verdict_y = 1
const picture_x = 1
const picture_y = 4
const ages_y = 16
const praise_y = 20

fn finish_frame(game: Game) -> Frame {
  var frame = Frame.new((80, 24))
  draw(
    edit frame,
    game,
    game.outcome() else panic("the game isn't over"),
    Deal.new(game.valley.river, game.valley.number),
  )
  frame
}

fn finish_text(game: Game) -> Text { finish_frame(game).text() }

// The columns of the picture that show some of the gorge.
fn carved_columns(text: Str) -> Set<Int> {
  var columns = Set<Int>()
  for line in text.lines() {
    for x, mark in line.char_list() {
      if mark is '█' | '▀' | '▄' { columns.add(x) }
    }
  }

  columns
}

test ages_text {
  0      => "0.0 ages"
  995    => "0.9 ages"
  12_340 => "12.3 ages"
}

test "a win shows its ages, and a gorge from the mouth to the lake" {
  game = Pilot.steady.play(new_game(each(River.all), 1))
  text = finish_text(game)
  expect text.contains(
    "reached the lake in {ages_text(game.year)} ({game.year.with_commas()} years)"
  )
  expect text.contains("{game.falls.size} blocks fell")
    and text.contains("⌂")
    and not text.contains("X")
  expect carved_columns(text).size == valley_columns
}

test "a loss names the village and marks it, and the gorge stops there" {
  game = Pilot.idle.play(new_game(:beck, 1))
  text = finish_text(game)
  expect text.contains("Gorsey fell into the gorge") and text.contains("X")
  expect carved_columns(text).size < valley_columns / 2
}

test "a loss names the village that fell, when that isn't the first" {
  set_time_limit(120s)
  var game = new_game(:beck, 1)
  (first, second) = (copy game.valley.villages[0], copy game.valley.villages[1])
  while game.outcome() is none and not game.is_village_safe(first) {
    steer_one_turn(edit game, :steady)
  }

  text = finish_text(Pilot.idle.play(game))
  expect text.contains("{second.name} fell into the gorge") and not text.contains(first.name)
  expect not text.contains("Every village stands") and not text.contains("Par is")
}

fn standing_text(years: Size, dealt: Deal) -> Text {
  var frame = Frame.new((80, 1))
  draw_standing(edit frame, years, dealt, 0)
  frame.text().trim()
}

test "a win is measured against par and the expert, in years, so that a near miss shows" {
  dealt = Deal.new(:beck, 1)
  times = "Par is 7,400 years, and an expert takes 5,730 years."
  for (years, words) in [
    (5730, "A river of legend!"),
    (5735, "A swift river!"),
    (7400, "A swift river!"),
    (7405, "A patient river."),
  ] {
    expect standing_text(years, dealt) == "{words} {times}"
  }

  expect finish_text(Pilot.steady.play(Game.new(dealt.valley))).contains("A swift river! {times}")
}

test "par is given alone where there's no expert's time" {
  set_time_limit(120s)
  lines = finish_text(Pilot.steady.play(new_game(:torrent, 242))).lines()
  expect lines[verdict_y] == " The waterfall reached the lake in 13.5 ages (13,550 years)."
  expect lines[praise_y] == " A swift river! Par is 13,550 years."
}

// Reads the number of years that follows these words, if they're on the screen.
fn years_after(text: Str, words: Str) -> Int? {
  rest = try text.cut_text(words).1
  rest.cut_text(" years").0.replace(",", "").to_int() else panic("no years follow {words}")
}

// Goes only by what the player can read.
fn expect_fair_praise(text: Str, years: Int) {
  par = years_after(text, "Par is ") else panic("par isn't shown")
  is_expert = years_after(text, "an expert takes ") is some(expert) and years <= expert
  expect text.contains("A river of legend!") == is_expert
  expect text.contains("A swift river!") == (years <= par and not is_expert)
  expect text.contains("A patient river.") == (years > par)
}

test "the praise agrees with the years on the finish" {
  set_time_limit(120s)
  (river, sample) = (each(River.all), each(0..sample_count))
  dealt = Deal.new(river, u32(sample))
  start = Game.new(dealt.valley)
  piloted = [Pilot.steady, Pilot.nimble, Pilot.thrifty].map(pilot => pilot.play(start))
  for game in piloted + [finished_sample(river, sample)] {
    if game.outcome() is not some(:reached_lake) { continue }

    text = finish_text(game)
    expect_fair_praise(text, years_after(text, " ages (") else panic("the time isn't shown"))
  }

  // Few games end within a turn of either time.
  for time in [dealt.par_years, dealt.expert_years else dealt.par_years] {
    for years in [time - 5, time, time + 5] {
      expect_fair_praise(standing_text(years, dealt), years)
    }
  }
}

test "the gravel and the boulders are those in the gorge, and add up to the blocks that fell" {
  set_time_limit(120s)
  start = new_game(each(River.all), 1)
  game = each(Pilot.idle, Pilot.nimble).play(start)
  fallen =
    start.cliff.caps.count(cap => cap is :standing) - game.cliff.caps.count(cap => cap is :standing)
  gravel = game.cliff.caps.count(cap => cap is :gravel)
  boulders = game.cliff.caps.count(cap => cap is :boulder(_))
  expect gravel > 0 and boulders > 0 and gravel + boulders == fallen
  expect finish_text(game).contains(
    " {fallen} blocks fell: {gravel} ground to gravel, and {boulders} still lying in the gorge."
  )
}

test "the last age's number is under the home that fell in it" {
  lines = finish_text(Pilot.idle.play(new_game(:beck, 191))).lines()
  picture_line = lines.first_where(line => line.contains("X")) else panic("no home is marked")
  ages_line = lines.first_where(line => line.starts_with(" age ")) else panic("no ages are shown")
  expect ages_line.char_list().find('3') == picture_line.char_list().find('X')
}

fn finished_sample(river: River, sample: Size) -> Game {
  snapshots(river, sample).last() else panic("a game has a last turn")
}

// The color of the age in which this spot was opened, or none if it's standing.
fn plain_color(game: Game, spot: Spot) -> Rgb? {
  if game.cliff.caps[spot] is :standing { return none }

  year = game.falls.first_where(fall => fall.block == spot)?.year else 0
  age_colors[year / 1000]
}

test "the picture is the gorge that was carved, in the colors of its ages" {
  set_time_limit(120s)
  game = finished_sample(each(River.all), each(0..sample_count))
  cells = cells_of(finish_frame(game))
  homes = game.valley.villages.flat_map(village => village.homes)

  for y in 0..12 {
    for x in 0..72 {
      first = x * game.valley.rows() / 72 * 23
      spots = [first + 2 * y, first + min(2 * y + 1, 22)]
      (mark, style) = cells[picture_y + y][picture_x + x]
      if spots.any(spot => homes.has(spot) and game.cliff.caps[spot] is not :standing) {
        expect mark == 'X'
        continue
      }

      match (plain_color(game, spots[0]), plain_color(game, spots[1])) {
        (some(upper), some(lower)) => {
          expect mark == '█' and style.color == ink(upper.toward(lower, 50)).color
        }
        (some(upper), none) => expect mark == '▀' and style.color == ink(upper).color
        (none, some(lower)) => expect mark == '▄' and style.color == ink(lower).color
        (none, none) => expect mark == if spots.any(spot => homes.has(spot)) { '⌂' } else { ' ' }
      }
    }
  }
}

test "each age's number has its color, and is under the furthest row that fell in it" {
  set_time_limit(120s)
  game = finished_sample(each(River.all), each(0..sample_count))
  frame = finish_frame(game)
  line = frame.text().lines()[ages_y]
  labels = line.trim_prefix(" age").words().list()
  expect labels.size * 2 > game.age()

  for label in labels {
    age = (label.to_int() else panic("it isn't a number")) - 1
    x = ("{line} ".find_bytes(" {label} ") else panic("it's in the line")) + 1
    rows = game.falls.filter(fall => fall.year / 1000 == age).map(fall => fall.block / 23)
    expect rows.max() == (x - picture_x) * game.valley.rows() / 72
    expect cells_of(frame)[ages_y][x].1 == bold(age_colors[age])
  }
}

test "each age that a game can reach has its own color, and neighbors are far apart" {
  last_age = each(River.all).ice_year / 1000
  for age in 1..=last_age {
    expect color_distance(age_colors[age], age_colors[age - 1]) >= 110
    for earlier in 0..age {
      expect color_distance(age_colors[age], age_colors[earlier]) >= 60
    }
  }
}

test "a loss says how far away the lake was" {
  game = Pilot.idle.play(new_game(:beck, 191))
  expect game.valley.rows() == 39 and game.falls.map(fall => row_of(fall.block)).max() == 15
  expect finish_text(game).contains("The lake was 23 blocks away.")
}
