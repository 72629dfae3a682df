// A Session runs the view with no terminal.
import ./grid { column_of }
import ./pilots { Pilot }

const left = "\x1b[D"
const right = "\x1b[C"

type Player { app: App, session: ui.Session }

fn Player.new(size: (Int, Int) = (80, 24)) -> Player {
  var player = Player { app: App.new(1), session: ui.Session.new(size) }
  player.app.start(:beck)
  _ = player.look()
  player
}

fn Player.look(edit self) -> Text {
  @session.render((edit provider) => with ui.View = edit provider { show(edit @app) }).text()
}

fn Player.press(edit self, keys: Str) -> Text {
  @session.send_keys(keys)
  @look()
}

fn Player.wait(edit self, turns: Int) {
  for _ in 0..turns {
    @session.advance(100ms)
    _ = @look()
  }
}

test "arrows and letters swing the main current, and the water adds up on the screen" {
  var player = Player.new()
  expect player.look().contains("Water 2+4+73+4+2 = 85")
  expect player.press(each(left, "a", "h")).contains("Water 4+73+4+2+2 = 85")
  expect player.press(each(right, "D", "l").repeat(3)).contains("Water 2+2+2+4+75 = 85")
  expect column_of(player.app.game.main_ledge().block) == 13
}

test "fifty years pass each second" {
  var player = Player.new()
  player.wait(10)
  expect player.look().contains("Age 1 (mild)  year 50")
}

test "nothing moves during a pause" {
  var player = Player.new()
  paused = player.press(" ")
  player.wait(10)
  expect player.press(left) == paused and paused.contains("Paused")

  _ = player.press(" ")
  player.wait(1)
  expect player.app.game.year == 5
}

test "the game waits while the terminal is too small, and can still be quit" {
  var player = Player.new(each((79, 24), (80, 23), (1, 1)))
  player.wait(5)
  expect player.app.game.year == 0

  player.session.resize((120, 60))
  expect player.look().contains("⌂⌂⌂⌂⌂⌂")
  player.wait(1)
  expect player.app.game.year == 5

  player.session.resize(each((20, 10), (79, 24), (80, 23), (1, 1), (0, 0)))
  _ = player.press(each("q", "Q"))
  expect player.session.has_quit()
}

test "q stops quitting as soon as the terminal is large enough for the game to go on" {
  var player = Player.new((79, 24))
  player.session.resize((80, 24))
  _ = player.press("q")
  expect not player.session.has_quit()
}

test "q does nothing in a running game, and the bottom line says to pause first" {
  var player = Player.new()
  before = player.look()
  expect player.press("qqQ") == before and not player.session.has_quit()
  expect before.lines()[23] == " ← → swing the current   space pause or quit"

  player.wait(1)
  expect player.app.game.year == 5
}

test "q quits at once from a pause or the menu, and keys that arrive together count in order" {
  (keys, phase, quits) = each(
    (" q", Phase.paused, true),
    (" Q", Phase.paused, true),
    ("q ", Phase.paused, false),
    ("  q", Phase.playing, false),
    (" rq", Phase.playing, false),
    (" nq", Phase.playing, false),
    (" mq", Phase.title, true),
    (" mQ", Phase.title, true),
    (" m1q", Phase.playing, false),
  )

  var player = Player.new()
  _ = player.press(keys)
  expect player.app.phase == phase and player.session.has_quit() == quits
}

test "q neither quits nor changes the two seconds of the last collapse, and then quits the finish" {
  set_time_limit(120s)
  (pilot, banner, verdict) = each(
    (
      Pilot.idle,
      "A village has fallen!",
      "Gorsey fell into the gorge after 2.2 ages (2,225 years).",
    ),
    (Pilot.steady, "The lake breaks through!", "reached the lake in 7.4 ages (7,400 years)."),
  )

  var player = Player.new()
  while player.app.phase is :playing {
    if pilot.choose(player.app.game) is some(direction) { player.app.swing(direction) }
    for _ in 0..3 { player.app.advance() }
  }

  for _ in 0..20 {
    expect player.press("qQ").contains(banner) and not player.session.has_quit()
    player.wait(1)
  }

  expect player.look().contains(verdict)
  _ = player.press(each("q", "Q"))
  expect player.session.has_quit()
}

test "no single key but Ctrl-C quits or replaces a running game, however often it's pressed" {
  set_time_limit(120s)
  var running = Player.new()
  running.wait(3)

  ascii = List.filled_by(128, byte => "{Char(u8(byte))}").filter(key => key != "\x03")
  for key in ascii + [left, right] {
    var player = Player { app: running.app, session: ui.Session.new((80, 24)) }
    for keys in [key, key, key.repeat(4)] {
      _ = player.press(keys)
      expect player.app.phase is :playing | :paused and not player.session.has_quit()
      expect player.app.game.valley.number == 1 and player.app.game.year == 15
    }
  }
}

test "the last collapse is shown for two seconds, and then the gorge" {
  var player = Player.new()
  while player.app.phase is :playing { player.app.advance() }
  expect player.press("r ").contains("A village has fallen!")
  player.wait(19)
  expect player.look().contains("A village has fallen!")
  player.wait(1)
  expect player.look().contains("Gorsey fell into the gorge")
  expect player.press("r").contains("valley 1 ") and player.app.game.year == 0
}

test "keys pressed at a person's pace win a dealt valley in par time" {
  set_time_limit(120s)
  var player = Player.new(), turn = 0
  while player.app.phase is :playing {
    if turn % 3 == 0 and Pilot.steady.choose(player.app.game) is some(direction) {
      _ = player.press(if direction is :left { left } else { right })
    }

    player.wait(1)
    turn += 1
  }

  expect player.app.game.year == player.app.deal.par_years
  expect player.look().contains("The lake breaks through!")
  player.wait(20)
  expect player.look().contains("reached the lake in 7.4 ages")
  expect player.look().contains("Every village stands.")
}

test "a game can only be abandoned from a pause" {
  var player = Player.new()
  player.wait(3)
  expect player.press("rn").contains("year 15")
  expect player.press(" n").contains("valley 2 ") and player.app.game.year == 0
}

test "the menu starts any river from year 0, however long its demo has run" {
  var player = Player.new()
  expect player.press(" m").contains("U P S T R E A M")
  for _ in 0..2000 { player.app.advance_demo() }
  expect player.look().contains("choose a river")

  (key, title) = each(("1", "Alder Beck"), ("2", "Heron Water"), ("3", "The Old Thunder"))
  menu_line = player.look().lines().first_where(line => line.contains(" {key}   {title}"))
    else panic("the river isn't on the menu")
  expect menu_line.ends_with("overhang limit {key}")

  screen = player.press(key)
  expect screen.contains("{title}, valley 1 ") and screen.contains("year 0")
  expect screen.contains("limit {key}")
}

test "a valley that's passed over on one river is still dealt on another" {
  set_time_limit(120s)
  var player = Player { app: App.new(190), session: ui.Session.new((80, 24)) }
  _ = player.look()
  expect player.press("3").contains("The Old Thunder, valley 191 ")
  expect player.press(" m1").contains("Alder Beck, valley 190 ")
}

type Step = key(Key) | wait | resize(u8, u8)

table Key | bytes: Str {
  left    | "a"
  right   | "d"
  pause   | " "
  restart | "r"
  next    | "n"
  menu    | "m"
  beck    | "1"
}

type Steps = List<Step> where it.size <= 12

test "any keys at any size leave a screen that fits, and don't quit" (steps: Steps) {
  set_time_limit(120s)
  var player = Player.new(), rows = 24
  for step in steps {
    match step {
      :key(key) => _ = player.press(key.bytes)
      :wait => player.wait(10)
      :resize(columns, new_rows) => {
        rows = new_rows
        player.session.resize((columns, rows))
      }
    }

    expect player.look().lines().size <= rows and not player.session.has_quit()
  }
}
