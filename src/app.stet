// The state of the interface, and what the player can do to it.
import ./deal { Deal }
import ./game { Direction, Game, Outcome }
import ./valley { River }

// While a game is `ending`, the map stays up so that the player can see the last collapse.
pub type Phase = playing | paused | ending(Outcome) | finished(Outcome)

pub type App {
  pub readonly deal: Deal,
  pub readonly game: Game,
  pub readonly phase: Phase = :playing,
}

pub fn App.new(river: River, number: u32) -> App {
  dealt = Deal.new(river, number)
  App { game: Game.new(dealt.valley), deal: dealt }
}

pub fn App.swing(edit self, direction: Direction) {
  if @phase is :playing { @game.swing(direction) }
}

pub fn App.advance(edit self) {
  if @phase is not :playing { return }

  @game.advance()
  if @game.outcome() is some(outcome) { @phase = :ending(outcome) }
}

pub fn App.toggle_pause(edit self) {
  match @phase {
    :playing => @phase = :paused
    :paused => @phase = :playing
    :ending(_) | :finished(_) => {}
  }
}

pub fn App.show_finish(edit self) {
  if @phase is :ending(outcome) { @phase = :finished(outcome) }
}

pub fn App.retry(edit self) {
  @game = Game.new(@deal.valley)
  @phase = :playing
}

pub fn App.next_valley(edit self) { self = App.new(@game.valley.river, @game.valley.number +% 1) }
