// Automatic players, which try a valley out before it's dealt. Like a person, they only see the
// game, and press a key every few turns.
must only panic explicitly

import ./game { Direction, Game }
import ./grid { column_of, row_of }
import ./lip { Ledge }

// `steady` presses on up the middle of the river. `nimble` is the same, but dodges boulders.
pub type Pilot = idle | steady | nimble

const turns_between_keys = 3
const rows_of_foresight = 3

pub fn Pilot.choose(self, game: Game) -> Direction? {
  claim never panics
  claim if self is :idle { result is none }

  if self is :idle { return none }

  ahead = min(lip.head_row(game.cliff) + rows_of_foresight, game.valley.rows() - 1)
  goal = game.valley.channels[ahead].center
  best = game.ledges.find_min_by(ledge => @cost_of(ledge, game, goal))
    else panic("a game always has a ledge")
  if best < game.main { :left } else if best > game.main { :right } else { none }
}

fn Pilot.cost_of(self, ledge: Ledge, game: Game, goal: F64) -> F64 {
  column = column_of(ledge.block)
  off_course = max((F64(column) - goal).abs() - 1.0, 0.0)
  rubble = if self is :nimble and game.cliff.caps[ledge.pool] is :boulder(_) { 3.0 } else { 0.0 }
  swing = F64((column - column_of(game.main_ledge().block)).abs())
  2.0 * off_course + rubble + 0.1 * swing - F64(row_of(ledge.block))
}

pub fn Pilot.play(self, take start: Game) -> Game {
  claim result.outcome() is not none
  claim identical(result.valley, start.valley)
  claim if self is :idle { Game.swing never called }

  var played = start
  while played.outcome() is none {
    if @choose(played) is some(direction) { played.swing(direction) }
    for _ in 0..turns_between_keys { played.advance() }
  }

  played
}
