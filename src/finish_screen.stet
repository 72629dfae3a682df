// The screen after a game: the whole gorge, from the mouth on the left to the lake on the right,
// colored by the age in which each part was carved.
import extra/tui { Frame }
import ./deal { Deal }
import ./game { Game, Outcome, years_per_age }
import ./grid { Spot, row_of, spot_at, width }
import ./paint { Rgb, bold, ink }

// Every valley is stretched to this length.
const valley_columns = 72
const lake_columns = 6

// Each character shows two columns of the grid, one above the other.
const picture_rows = width.ceil_div(2)
const picture_top = 4

// There's one for each age up to the latest ice. No two are alike, and neighbors are far apart.
const age_colors = [
  0xfff0b0, 0xffb030, 0xf06088, 0xc078f0, 0x70d8ff, 0x58d858, 0x6070ff, 0xe0a0a0, 0xd030b0,
  0xffd0ff, 0x10c0b0, 0xd0ff20, 0x908090, 0x20ffd0, 0xff20ff,
].map(hex => paint.rgb(u32(hex)))

pub fn draw(edit frame: Frame, game: Game, outcome: Outcome, dealt: Deal) {
  draw_verdict(edit frame, game, outcome)
  draw_picture(edit frame, game)
  draw_ages(edit frame, game, picture_top + picture_rows)

  tally = game.tally()
  frame.put(
    1,
    picture_top + picture_rows + 2,
    "{tally.fallen.with_noun("block", "blocks")} fell: ",
    ink(paint.chalk),
  )
  frame.append(
    "{tally.gravel} ground to gravel, and {tally.boulders} still lying in the gorge.",
    ink(paint.slate),
  )

  if outcome is :reached_lake {
    draw_standing(edit frame, game.year, dealt, picture_top + picture_rows + 4)
  }
}

fn draw_standing(edit frame: Frame, years: Size, dealt: Deal, y: Int) {
  frame.put(1, y, praise(years, dealt), bold(paint.amber))
  frame.append(" Par is {years_text(dealt.par_years)}", ink(paint.chalk))
  if dealt.expert_years is some(expert) {
    frame.append(", and an expert takes {years_text(expert)}", ink(paint.chalk))
  }

  frame.append(".", ink(paint.chalk))
}

fn praise(years: Size, dealt: Deal) -> Str {
  // Nobody who made par is called patient, and nobody who missed it is called anything better.
  claim (result == "A patient river.") == (years > dealt.par_years)

  if dealt.expert_years is some(expert) and years <= expert { return "A river of legend!" }
  if years <= dealt.par_years { "A swift river!" } else { "A patient river." }
}

fn years_text(years: Size) -> Text { "{years.with_commas()} years" }

// Rounds down to a tenth of an age.
pub fn ages_text(years: Size) -> Text {
  "{years / years_per_age}.{years % years_per_age * 10 / years_per_age} ages"
}

fn draw_verdict(edit frame: Frame, game: Game, outcome: Outcome) {
  time = "{ages_text(game.year)} ({years_text(game.year)})"
  match outcome {
    :reached_lake => {
      frame.put(1, 1, "The waterfall reached the lake in {time}.", bold(paint.spray))
      frame.put(1, 2, "Every village stands.", ink(paint.thatch))
    }
    :lost_village(index) => {
      name = game.valley.villages[index].name
      draw_loss(edit frame, game, "{name} fell into the gorge after {time}.")
    }
    :lost_to_ice => draw_loss(edit frame, game, "The ice came back after {time}.")
  }

  frame.append(
    " This was {game.valley.river.title}, valley {game.valley.number}.",
    ink(paint.slate),
  )
}

fn draw_loss(edit frame: Frame, game: Game, cause: Str) {
  frame.put(1, 1, cause, bold(paint.alarm))
  frame.put(
    1,
    2,
    "The lake was {game.rows_to_lake().with_noun("block", "blocks")} away.",
    ink(paint.thatch),
  )
}

fn row_under(game: Game, x: Size) -> Size { x * game.valley.rows() / valley_columns }

// The first column of the picture that shows this row. Every row has one.
fn column_over(game: Game, row: Size) -> Size {
  require row < game.valley.rows()
  claim result < valley_columns and row_under(game, result) == row

  (row * valley_columns).ceil_div(game.valley.rows())
}

fn draw_picture(edit frame: Frame, game: Game) {
  carved = Map.of(game.falls, fall => (fall.block, age_colors[fall.year / years_per_age]))
  for y in 0..picture_rows {
    for x in 0..valley_columns {
      // The grid's width is odd, so its last column is drawn twice.
      upper = spot_at(2 * y, row_under(game, x))
      lower = spot_at(min(2 * y + 1, width - 1), row_under(game, x))
      (mark, color, ground) = cell(game, carved, upper, lower)
      frame.put(1 + x, picture_top + y, mark, ink(color, ground))
    }

    waves = if y % 2 == 0 { "~  " } else { " ~ " }
    frame.append(waves.repeat(lake_columns / 3), ink(paint.spray, paint.lake_blue))
  }
}

// Returns a mark, its color and its background. The gorge is always the mark, so that it shows on a
// terminal with no color.
fn cell(game: Game, carved: Map<Spot, Rgb>, upper: Spot, lower: Spot) -> (Str, Rgb, Rgb) {
  homes =
    [upper, lower].filter(spot => game.valley.villages.any(village => village.homes.has(spot)))
  if homes.any(home => carved.has(home)) { return ("X", paint.night, paint.alarm) }

  match (gorge_color(game, carved, upper), gorge_color(game, carved, lower)) {
    (some(color), some(other)) => if color == other {
      ("█", color, color)
    } else {
      ("█", color.toward(other, 50), color)
    }
    (some(color), none) => ("▀", color, land_color(game, lower))
    (none, some(color)) => ("▄", color, land_color(game, upper))
    (none, none) => {
      ground = land_color(game, upper).toward(land_color(game, lower), 50)
      (if homes.is_empty() { " " } else { "⌂" }, paint.thatch, ground)
    }
  }
}

fn gorge_color(game: Game, carved: Map<Spot, Rgb>, spot: Spot) -> Rgb? {
  if game.cliff.caps[spot] is :mouth { age_colors[0] } else { carved.get(spot) }
}

fn land_color(game: Game, spot: Spot) -> Rgb {
  base = if game.valley.is_riverbed(spot) { paint.river_blue } else { paint.grass }
  base.toward(paint.rock_color(game.valley.rocks[spot]), 18).toward(paint.night, 45)
}

// Puts each age's number under the furthest point that the waterfall reached in it, where there's
// room.
fn draw_ages(edit frame: Frame, game: Game, y: Int) {
  frame.put(1, y, "age", ink(paint.slate))
  var free_from = 5
  for age in 0..=game.age() {
    rows =
      game.falls.filter(fall => fall.year / years_per_age == age).map(fall => row_of(fall.block))
    row = rows.max() else continue
    x = 1 + column_over(game, row)
    if x < free_from { continue }

    label = "{age + 1}"
    frame.put(x, y, label, bold(age_colors[age]))
    free_from = x + label.size + 1
  }
}
