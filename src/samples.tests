// What the tests of several modules share: games to look at, plain ways to measure them, and ways
// to read a frame back. The measures don't call the code that they're compared with.
import random
import extra/tui { Frame, Style }
import ./game { Direction, Game }
import ./paint { Rgb }
import ./pilots { Pilot }
import ./sluice { Lever, State }
import ./valley { River, Rock, Valley }

const columns = 23

// A whole game is too slow to generate by the hundred, so the tests share this many on each river.
pub const sample_count = 12

// The samples before this one leave the sluice alone.
pub const first_sluice_sample = 8

pub fn new_game(river: River, number: u32) -> Game { Game.new(Valley.new(river, number)) }

// Lets one turn pass, after any swing that this pilot would make.
pub fn steer_one_turn(edit game: Game, pilot: Pilot) {
  if pilot.next_swing(game) is some(direction) { game.swing(direction) }
  game.advance()
}

// Plays on to this year, which the game has to last until.
pub fn advance_to(edit game: Game, year: Size, pilot: Pilot = :idle) {
  while game.year < year {
    expect game.outcome() is none
    steer_one_turn(edit game, pilot)
  }
}

// Plays a sample game to its end, and calls `look` before the first turn and after each one. The
// player mostly follows the river, but now and then holds a key down for some seconds. It may also
// pull the sluice's lever at random, and then `look` is called again.
pub fn wander(river: River, sample: Size, look: fn(Game)) {
  var game = new_game(river, u32(sample)), rng = random.new(u32(sample))
  look(game)
  while game.outcome() is none {
    if sample >= first_sluice_sample {
      game.pull(rng.choice(Lever.all) else panic("there are two"))
      look(game)
    }

    held = if rng.chance(0.25) { rng.choice(Direction.all) } else { none }
    for _ in 0..=rng.below(60) {
      if (held else Pilot.nimble.next_swing(game)) is some(direction) { game.swing(direction) }
      game.advance()
      look(game)
      if game.outcome() is not none { return }
    }
  }
}

// Every 37th turn of a sample game, and its last.
pub fn snapshots(river: River, sample: Size) -> List<Game> {
  var games = List<Game>()
  wander(river, sample, game => {
    if game.year % (37 * 5) == 0 or game.outcome() is not none { games.push(game) }
  })

  games
}

// The last collapse of a game can take the main current's ledge with it.
pub fn has_ledge(game: Game) -> Bool { game.cliff.caps[game.main_ledge().block] is :standing }

pub fn snapshots_with_ledge(river: River, sample: Size) -> List<Game> {
  snapshots(river, sample).filter(has_ledge)
}

// The steps from a block to each spot of soft rock that's left, up to four rows away.
pub fn steps_to_rock(game: Game, block: Size) -> List<Int> {
  var steps = List<Int>()
  for row in block / columns - 4..=block / columns + 4 {
    for column in 0..columns {
      if game.cliff.rock.get(row * columns + column) is some(strength) and strength > 0 {
        steps.push((row - block / columns).abs() + (column - block % columns).abs())
      }
    }
  }

  steps
}

pub fn plain_overhang(game: Game, block: Size) -> Int {
  steps_to_rock(game, block).min() else panic("the block hangs in the air")
}

// What the side view should show on the block that's this many rows upstream of the main current.
pub fn plain_side_digit(game: Game, rows_upstream: Size) -> Text {
  block = game.main_ledge().block + rows_upstream * columns
  if game.cliff.caps.get(block) is not some(:standing) { return " " }

  overhang = plain_overhang(game, block)
  if overhang == 0 { " " } else { "{overhang}" }
}

pub table plain_rock_mark(rock: Rock) -> Str {
  :clay      => "··"
  :shale     => "  "
  :sandstone => "░░"
  :granite   => "▓▓"
}

pub fn color_distance(a: Rgb, b: Rgb) -> Int {
  [Int(a.red) - b.red, Int(a.green) - b.green, Int(a.blue) - b.blue]
    .sum(step => step * step)
    .isqrt()
}

// The character and the style in each cell, by row. A row may stop at its last mark.
pub fn cells_of(frame: Frame) -> List<List<(Char, Style)>> {
  frame.runs()
    .map(runs => runs.flat_map(run => run.text.char_list().map(mark => (mark, run.style))))
}

pub fn text_of(cells: [(Char, Style)]) -> Text { cells.map(((mark, _)) => "{mark}").join("") }

test "each river's samples have a win, a loss, and villages that hang out but are safe or at risk" {
  set_time_limit(120s)
  river = each(River.all)
  games = List.filled_by(sample_count, sample => snapshots(river, sample)).flat_map(game => game)
  expect games.any(game => game.outcome() is some(:reached_lake))
  expect games.any(game => game.outcome() is some(:lost_village(_)))

  for is_safe in [true, false] {
    expect games.any(game => game.valley.villages.any(village => {
      game.overhang_of(village) == river.limit and game.is_village_safe(village) == is_safe
    }))
  }
}

test "each river's samples have every state of the sluice, a full store, and a share of 0" {
  set_time_limit(120s)
  river = each(River.all)
  var states = Set<State>(), has_burst = false, has_dry_ledge = false
  for sample in first_sluice_sample..sample_count {
    for game in snapshots(river, sample) { states.add(game.sluice.state) }
    wander(river, sample, game => {
      if game.sluice.stored == 30 * river.usual_flow { has_burst = true }
      if game.streams().any(stream => stream.units == 0) { has_dry_ledge = true }
    })
  }

  expect states.size == 3 and has_burst and has_dry_ledge
}
