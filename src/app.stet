// The state of the interface, and what the player can do to it.
must only panic explicitly

import cores
import ./cliff { is_breached }
import ./deal { Deal }
import ./game { Direction, Game, Outcome }
import ./sluice { Lever }
import ./valley { River }

// Behind the `title`, the game runs by itself as a demo. While a game is `ending`, the map stays up
// so that the player can see the last collapse, or where the ice stopped it.
pub type Phase = title | playing | paused | ending(Outcome) | finished(Outcome)

pub type App {
  // The valley that the player asked for. A river that passes it over deals a later one.
  number: u32,
  pub readonly deal: Deal,
  pub readonly game: Game,
  pub readonly phase: Phase,
  // Whether the last key was [ or O, which may be the middle of a key that's arriving in pieces.
  pub may_be_mid_key: Bool = false,
}
  // The valley that's played is the one that passed the pilots' trial.
  claim identical(@game.valley, @deal.valley)
  // The player's game always has the ice. It stops in the ice's year, and the ice ends none sooner.
  claim @game.has_ice and @game.year <= @game.valley.river.ice_year
  claim if @phase is :playing | :paused { @game.year < @game.valley.river.ice_year }
  claim if @phase is :ending(:lost_to_ice) | :finished(:lost_to_ice) {
    @game.year == @game.valley.river.ice_year and not is_breached(@game.cliff)
  }

  // The player is told of a win or a loss exactly when the game has one.
  claim match @phase {
    :title | :playing | :paused => @game.outcome() is none
    :ending(outcome) | :finished(outcome) => @game.outcome() == outcome
  }

pub fn App.new(number: u32) -> App {
  dealt = Deal.new(:beck, number)
  App { number, game: Game.new(dealt.valley), deal: dealt, phase: :title }
}

pub fn App.start(edit self, river: River) { @start_valley(river, @number) }

pub fn App.next_valley(edit self) { @start_valley(@deal.valley.river, @deal.valley.number +% 1) }

fn App.start_valley(edit self, river: River, number: u32) {
  // The pilots play whole games. This is only canceled when the program is stopping.
  dealt = cores.compute(() => Deal.new(river, number)) else return
  self = App { number, game: Game.new(dealt.valley), deal: dealt, phase: :playing }
}

pub fn App.retry(edit self) {
  @game = Game.new(@deal.valley)
  @phase = :playing
}

pub fn App.show_title(edit self) {
  @game = Game.new(@deal.valley)
  @phase = :title
}

pub fn App.advance_demo(edit self) {
  if @phase is not :title { return }

  @game.advance()
  if @game.outcome() is not none { @game = Game.new(@deal.valley) }
}

pub fn App.swing(edit self, direction: Direction) {
  if @phase is :playing { @game.swing(direction) }
}

pub fn App.pull(edit self, lever: Lever) {
  claim if (old self).phase is not :playing { identical(self, old self) }

  if @phase is :playing { @game.pull(lever) }
}

pub fn App.advance(edit self) {
  if @phase is not :playing { return }

  @game.advance()
  if @game.outcome() is some(outcome) { @phase = :ending(outcome) }
}

pub fn App.toggle_pause(edit self) {
  match @phase {
    :playing => @phase = :paused
    :paused => @phase = :playing
    :title | :ending(_) | :finished(_) => {}
  }
}

pub fn App.show_finish(edit self) {
  if @phase is :ending(outcome) { @phase = :finished(outcome) }
}
