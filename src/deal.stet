// Chooses a valley that's fair to play, and the times to beat in it.
must only panic explicitly

import ./game { Game }
import ./pilots { Pilot }
import ./valley { River, Valley }

// The pilots that try to beat the ice, with the likeliest first. The last is slow, but seldom hits
// a village.
const racers: List<Pilot> = [:thrifty, :nimble, :steady, :wary]

pub type Deal {
  pub readonly valley: Valley,
  // How long it takes without dodging any rubble, or touching the sluice.
  pub readonly par_years: Size,
  // The quicker win of `nimble` and `thrifty`, if it beats par.
  pub readonly expert_years: Size?,
}
  // The valley can be won as it's played, with the ice.
  claim any pilot in racers {
    pilot.play(Game.new(@valley)).outcome() is some(:reached_lake)
  }
  // With no ice, it can be won in the time that's shown as par.
  claim wins_in(:steady, @valley, @par_years)
  // It doesn't win itself.
  claim Pilot.idle.play(Game.new(@valley, has_ice: false)).outcome() is some(:lost_village(_))
  claim if @expert_years is some(years) {
    years < @par_years and (wins_in(:thrifty, @valley, years) or wins_in(:nimble, @valley, years))
  }

  // The sluice never makes the expert slower, or takes its time away.
  claim is_as_quick_as(:nimble, @valley, @expert_years else @par_years)
  claim is_as_quick_as(:thrifty, @valley, @expert_years else @par_years)

spec fn wins_in(pilot: Pilot, valley: Valley, years: Int) -> Bool {
  played = pilot.play(Game.new(valley, has_ice: false))
  played.outcome() is some(:reached_lake) and played.year == years
}

spec fn is_as_quick_as(pilot: Pilot, valley: Valley, years: Int) -> Bool {
  played = pilot.play(Game.new(valley, has_ice: false))
  played.outcome() is not some(:reached_lake) or years <= played.year
}

// Deals the first valley from this number on that a pilot can win in time, and that doesn't win
// itself.
pub fn Deal.new(river: River, first_number: u32) -> Deal {
  claim result.valley.river == river

  var number = first_number
  loop {
    if try_out(Valley.new(river, number)) is some(dealt) { return dealt }
    number = number +% 1
  }
}

// A pilot may play twice, since neither game can stand in for the other. Times are taken with no
// ice, because par can be later than it. But the promise that the valley can be won is about the
// game that the player gets, and it's only tested, not proved, that the ice changes nothing until
// it comes.
fn try_out(take valley: Valley) -> Deal? {
  if years_to_win(:idle, valley) is not none { return none }

  par_years = try years_to_win(:steady, valley)
  if not racers.any(pilot => beats_ice(pilot, valley)) { return none }

  // In some valleys the floods cost time, or a village, and the expert does better without them.
  var best_years = par_years
  if years_to_win(:thrifty, valley) is some(years) { best_years = min(best_years, years) }
  if years_to_win(:nimble, valley) is some(years) { best_years = min(best_years, years) }

  Deal { valley, par_years, expert_years: if best_years < par_years { best_years } else { none } }
}

fn beats_ice(pilot: Pilot, valley: Valley) -> Bool {
  pilot.play(Game.new(valley)).outcome() is some(:reached_lake)
}

fn years_to_win(pilot: Pilot, valley: Valley) -> Size? {
  played = pilot.play(Game.new(valley, has_ice: false))
  if played.outcome() is some(:reached_lake) { played.year } else { none }
}
