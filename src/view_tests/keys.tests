// What the keys do in a game and in a pause, and when q quits.
import ../app { Phase }
import ../grid { column_of }
import ./player { Player, bottom_line, down, left, right, up }

test "arrows and letters swing the main current, and the water adds up on the screen" {
  var player = Player.new()
  expect player.look().contains("Water 2+4+73+4+2 = 85")
  expect player.press(each(left, "a", "h")).contains("Water 4+73+4+2+2 = 85")
  expect player.press(each(right, "D", "l").repeat(3)).contains("Water 2+2+2+4+75 = 85")
  expect column_of(player.app.game.main_ledge().block) == 13
}

test "nothing moves during a pause" {
  var player = Player.new()
  paused = player.press(" ")
  player.wait(10)
  expect player.press(left) == paused and paused.contains("Paused")

  _ = player.press(" ")
  player.wait(1)
  expect player.app.game.year == 5
}

test "p and P each pause and go on" {
  var player = Player.new()
  for (pause, go_on) in [("p", "P"), ("P", "p")] {
    expect player.press(pause).lines()[bottom_line]
      == " Paused.  space go on   r restart   n next valley   m menu   q quit"
    expect player.app.phase is :paused
    expect not player.press(go_on).contains("Paused") and player.app.phase is :playing
  }
}

test "a game can only be abandoned from a pause" {
  var player = Player.new()
  player.wait(3)
  expect player.press("rn").contains("year 15")
  expect player.press(" n").contains("valley 2 ") and player.app.game.year == 0
}

test "q does nothing in a running game, and the bottom line says to pause first" {
  var player = Player.new()
  before = player.look()
  expect player.press("qqQ") == before and not player.session.has_quit()
  expect before.lines()[bottom_line]
    == " ← → swing the current   ↑ shut the sluice   ↓ flood   space pause or quit"

  player.wait(1)
  expect player.app.game.year == 5
}

test "q quits at once from a pause or the menu, and keys that arrive together count in order" {
  (keys, phase, quits) = each(
    (" q", Phase.paused, true),
    (" Q", Phase.paused, true),
    ("q ", Phase.paused, false),
    ("  q", Phase.playing, false),
    (" rq", Phase.playing, false),
    (" nq", Phase.playing, false),
    (" mq", Phase.title, true),
    (" mQ", Phase.title, true),
    (" m1q", Phase.playing, false),
  )

  var player = Player.new()
  _ = player.press(keys)
  expect player.app.phase == phase and player.session.has_quit() == quits
}

test "no single key but Ctrl-C quits or replaces a running game, however often it's pressed" {
  set_time_limit(120s)
  var running = Player.new()
  running.wait(3)

  ascii = List.filled_by(128, byte => "{Char(u8(byte))}").filter(key => key != "\x03")
  for key in ascii + [left, right, up, down] {
    var player = Player.new(running.app)
    for keys in [key, key, key.repeat(4)] {
      _ = player.press(keys)
      expect player.app.phase is :playing | :paused and not player.session.has_quit()
      expect player.app.game.valley.number == 1 and player.app.game.year == 15
    }
  }
}

type Step = key(Key) | wait | resize(u8, u8)

table Key | bytes: Str {
  left    | "a"
  right   | "d"
  shut    | "w"
  release | "s"
  pause   | " "
  restart | "r"
  next    | "n"
  menu    | "m"
  beck    | "1"
}

type Steps = List<Step> where it.size <= 12

test "any keys at any size leave a screen that fits, and don't quit" (steps: Steps) {
  set_time_limit(120s)
  var player = Player.new(), rows = 24
  for step in steps {
    match step {
      :key(key) => _ = player.press(key.bytes)
      :wait => player.wait(10)
      :resize(columns, new_rows) => {
        rows = new_rows
        player.session.resize((columns, rows))
      }
    }

    expect player.look().lines().size <= rows and not player.session.has_quit()
  }
}
