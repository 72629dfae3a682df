// Automatic players, which try a valley out before it's dealt. Like a person, they only see the
// game, and press a key every few turns.
must only panic explicitly

import ./game { Direction, Game }
import ./grid { column_of, row_of }
import ./lip { Ledge }
import ./sluice { Lever }

// A pilot that steers presses on up the middle of the river. The more that rubble costs it, the
// further it goes to dodge a boulder.
pub table Pilot | steers: Bool | rubble_cost: F64 | uses_sluice: Bool {
  idle          | false        | 0.0              | false
  steady        | true         | 0.0              | false
  nimble        | true         | 3.0              | false
  thrifty       | true         | 1.5              | true
  wary          | true         | 1.5              | false
}

pub type Key = swing(Direction) | pull(Lever)

const turns_between_keys = 3
const rows_of_foresight = 3

// A pilot makes for the ledge that costs least. Each row upstream takes 1 off a ledge's cost. These
// are added for each column that it's off course, and each that the current has to swing to it.
const off_course_cost = 2.0
const swing_cost = 0.1

// A ledge that's within this many columns of the middle of the river is on course.
const leeway = 1.0

// What the pilot does next. The sluice comes before steering.
pub fn Pilot.next_key(self, game: Game) -> Key? {
  if @next_pull(game) is some(lever) { return :pull(lever) }
  :swing(try @next_swing(game))
}

// Stores the water while the main current is on a boulder, and lets it go once that's clear.
fn Pilot.next_pull(self, game: Game) -> Lever? {
  if not @uses_sluice { return none }

  is_shielded = game.cliff.caps[game.main_ledge().pool] is :boulder(_)
  match game.sluice.state {
    :open => if is_shielded { :shut } else { none }
    :shut => if is_shielded { none } else { :release }
    :flood => none
  }
}

pub fn Pilot.next_swing(self, game: Game) -> Direction? {
  claim never panics
  claim if self is :idle { result is none }

  if not @steers { return none }

  ahead = min(lip.head_row(game.cliff) + rows_of_foresight, game.valley.rows() - 1)
  goal = game.valley.channels[ahead].center
  best = game.ledges.find_min_by(ledge => @cost_of(ledge, game, goal))
    else panic("a game always has a ledge")
  if best < game.main { :left } else if best > game.main { :right } else { none }
}

fn Pilot.cost_of(self, ledge: Ledge, game: Game, goal: F64) -> F64 {
  column = column_of(ledge.block)
  off_course = max((F64(column) - goal).abs() - leeway, 0.0)
  rubble = if game.cliff.caps[ledge.pool] is :boulder(_) { @rubble_cost } else { 0.0 }
  swing = F64((column - column_of(game.main_ledge().block)).abs())
  off_course_cost * off_course + rubble + swing_cost * swing - F64(row_of(ledge.block))
}

pub fn Pilot.play(self, take start: Game) -> Game {
  claim result.outcome() is not none
  claim identical(result.valley, start.valley) and result.has_ice == start.has_ice
  claim if self is :idle { Game.swing never called }
  claim if self is not :thrifty { Game.pull never called }

  // The sluice's keys count toward the one key in three turns.
  claim before Game.swing(_, _) {
    3 * (Game.swing.calls.size + Game.pull.calls.size) <= Game.advance.calls.size
  }

  claim before Game.pull(_, _) {
    3 * (Game.swing.calls.size + Game.pull.calls.size) <= Game.advance.calls.size
  }

  var played = start
  while played.outcome() is none {
    match @next_key(played) {
      some(:swing(direction)) => played.swing(direction)
      some(:pull(lever)) => played.pull(lever)
      none => {}
    }

    for _ in 0..turns_between_keys { played.advance() }
  }

  played
}
