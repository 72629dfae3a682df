// Chooses a valley that's fair to play, and the times to beat in it.
must only panic explicitly

import ./game { Game }
import ./pilots { Pilot }
import ./valley { River, Valley }

pub type Deal {
  pub readonly valley: Valley,
  // How long it takes without dodging any rubble.
  pub readonly par_years: Size,
  // How long it takes with dodging, if the nimble pilot managed that more quickly and safely.
  pub readonly expert_years: Size?,
}
  // The valley can be won, in the time that's shown as par.
  claim wins_in(:steady, @valley, @par_years)
  // It doesn't win itself.
  claim Pilot.idle.play(Game.new(@valley)).outcome() is some(:lost_village(_))
  claim if @expert_years is some(years) { years < @par_years and wins_in(:nimble, @valley, years) }

spec fn wins_in(pilot: Pilot, valley: Valley, years: Int) -> Bool {
  played = pilot.play(Game.new(valley))
  played.outcome() is some(:reached_lake) and played.year == years
}

// Deals the first valley from this number on that a pilot can win, and that doesn't win itself.
pub fn Deal.new(river: River, first_number: u32) -> Deal {
  claim result.valley.river == river

  var number = first_number
  loop {
    if try_out(Valley.new(river, number)) is some(dealt) { return dealt }
    number = number +% 1
  }
}

fn try_out(take valley: Valley) -> Deal? {
  if years_to_win(:idle, valley) is not none { return none }

  par_years = try years_to_win(:steady, valley)
  expert_years = if years_to_win(:nimble, valley) is some(years) and years < par_years {
    years
  } else {
    none
  }

  Deal { valley, par_years, expert_years }
}

fn years_to_win(pilot: Pilot, valley: Valley) -> Size? {
  played = pilot.play(Game.new(valley))
  if played.outcome() is some(:reached_lake) { played.year } else { none }
}
