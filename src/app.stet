// The state of the interface, and what the player can do to it.
import ./game { Direction, Game }
import ./valley { River, Valley }

pub type Screen = playing | paused

pub type App { pub readonly game: Game, pub readonly screen: Screen = :playing }

pub fn App.new(river: River, number: u32) -> App {
  App { game: Game.new(Valley.new(river, number)) }
}

pub fn App.swing(edit self, direction: Direction) {
  if @screen is :playing { @game.swing(direction) }
}

pub fn App.advance(edit self) {
  if @screen is :playing { @game.advance() }
}

pub fn App.toggle_pause(edit self) {
  @screen = match @screen {
    :playing => :paused
    :paused => :playing
  }
}
