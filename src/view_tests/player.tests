// The tests in this folder play the game through its view, by typing keys and reading the screen.
// They share this Player, whose Session stands in for the terminal and the clock.
import extra/term_ui as ui
import extra/tui { Frame, Style }
import ../app { App }
import ../pilots { Pilot }
import ../samples { cells_of }
import ../valley { River }
import ../view

pub const left = "\x1b[D"
pub const right = "\x1b[C"
pub const up = "\x1b[A"
pub const down = "\x1b[B"

// The line that lists the keys, in a terminal of 80 by 24.
pub const bottom_line = 23

pub data Player { app: App, session: ui.Session }

// An app whose game has just begun. `App.new` gives one that's at the menu.
pub fn started(river: River, number: u32) -> App {
  var app = App.new(number)
  app.start(river)
  app
}

// With no app, the player has just begun Alder Beck 1.
pub fn Player.new(take app: App? = none, size: (Int, Int) = (80, 24)) -> Player {
  var player = Player { app: app else started(:beck, 1), session: ui.Session.new(size) }
  _ = player.render()
  player
}

fn Player.render(edit self) -> Frame {
  @session.render((edit provider) => with ui.View = edit provider { view.show(edit @app) })
}

pub fn Player.look(edit self) -> Text { @render().text() }

pub fn Player.cells(edit self) -> List<List<(Char, Style)>> { cells_of(@render()) }

pub fn Player.press(edit self, keys: Str) -> Text {
  @session.send_keys(keys)
  @look()
}

pub fn Player.wait(edit self, turns: Int) {
  for _ in 0..turns {
    @session.advance(100ms)
    _ = @look()
  }
}

pub fn Player.wait_for_year(edit self, year: Size) -> Text {
  @wait((year - @app.game.year) / 5)
  @look()
}

// Presses the key once in every year that's shown before this one.
pub fn Player.hold_until(edit self, key: Str, year: Size) {
  while @app.game.year < year {
    expect @app.phase is :playing
    _ = @press(key)
    @wait(1)
  }
}

// Plays the rest of the game at once, without the clock or the screen.
pub fn Player.skip_to_end(edit self, pilot: Pilot = :idle) {
  while @app.phase is :playing {
    if pilot.next_swing(@app.game) is some(direction) { @app.swing(direction) }
    for _ in 0..3 { @app.advance() }
  }
}

// Checks that no key changes anything for the two seconds of this banner, and returns the finish.
pub fn Player.sit_through(edit self, banner: Str) -> Text {
  last_map = @look()
  expect last_map.lines()[bottom_line] == " {banner}"
  for _ in 0..20 {
    expect @press("qQrnm " + left + right + up + down) == last_map and not @session.has_quit()
    @wait(1)
  }

  @look()
}

pub fn expect_sluice(screen: Str, state: Str, store: Str, water: Str) {
  expect screen.contains("Sluice {state}\n") and screen.contains("Store {store} ")
  expect screen.contains("{water}, the river's flow")
}
