// Keys that arrive in pieces, and the capitals that their last pieces look like.
import ./player { Player, down, expect_sluice, left, up }

type Screen = menu | game | shut_sluice | pause | ending | finish | too_small

const capitals = "ABCDEFGHIJKLMNOPQRSTUVWXYZ"

// Leads a player who has just begun a game to this screen.
fn go_to(edit player: Player, screen: Screen) {
  player.wait(3)
  match screen {
    :menu => _ = player.press(" m")
    :game => {}
    :shut_sluice => _ = player.press(up)
    :pause => _ = player.press(" ")
    :ending | :finish => player.skip_to_end()
    :too_small => player.session.resize((79, 24))
  }

  if screen is :finish { player.app.show_finish() }
  _ = player.look()
}

// Sends these bytes with 100 ms after each piece, as a poor connection might.
fn press_slowly(edit player: Player, pieces: [Text]) -> Text {
  for piece in pieces {
    _ = player.press(piece)
    player.wait(1)
  }

  player.look()
}

test "an arrow that arrives in pieces neither swings the current nor shuts the sluice" {
  var player = Player.new()
  arrows: List<List<Text>> = [["\x1b", "[D"], ["\x1b[", "A"], ["\x1bO", "D"], ["\x1b", "O", "A"]]
  for pieces in arrows {
    expect_sluice(press_slowly(edit player, pieces), "open", "0 of 2,550", "2+4+73+4+2 = 85")
  }
}

test "any other capital, a small letter and a whole arrow still swing the current, once" {
  cases: List<(List<Text>, Text)> = [
    (["D"], "2+2+4+73+4"),
    (["[", "d"], "2+2+4+73+4"),
    (["\x1b", "[D", "D"], "2+2+4+73+4"),
    (["[", left], "4+73+4+2+2"),
  ]

  for (pieces, water) in cases {
    var player = Player.new()
    expect press_slowly(edit player, pieces).contains("Water {water} = 85")
  }
}

test "in a pause, a function key that arrives in pieces neither quits nor restarts" {
  var player = Player.new()
  player.wait(3)
  paused = player.press(" ")
  expect press_slowly(edit player, ["\x1b", "OQ"]) == paused and not player.session.has_quit()
  expect press_slowly(edit player, ["\x1b", "OR"]) == paused and paused.contains("year 15")
  _ = player.press("Q")
  expect player.session.has_quit()
}

// The arrows, Home, End and F1 to F4 are all Esc, then [ or O, and then a capital.
test "on every screen, no key that ends in a capital does anything when it's cut into pieces" {
  set_time_limit(120s)
  var player = Player.new()
  go_to(edit player, each(Screen.all))
  before = player.look()
  for lead in ["[", "O"] {
    for last in capitals.chars {
      cuts: List<List<Text>> = [
        ["\x1b", "{lead}{last}"],
        ["\x1b{lead}", "{last}"],
        ["\x1b", lead, "{last}"],
      ]
      for pieces in cuts {
        for piece in pieces { player.session.send_keys(piece) }
        expect player.look() == before and not player.session.has_quit()
      }
    }
  }
}

test "on every screen, a capital does what its small letter does, even just after a lost key" {
  set_time_limit(120s)
  screen = each(Screen.all)
  var start = Player.new()
  go_to(edit start, screen)
  size = (if screen is :too_small { 79 } else { 80 }, 24)
  for capital in capitals.chars {
    var player = Player.new(start.app, size)
    var plain = Player.new(start.app, size)
    expect player.press("[D{capital}") == plain.press("{capital.lower_ascii()}")
    expect player.session.has_quit() == plain.session.has_quit()
  }
}

test "only [ and O, with or without Alt, stop the capital after them, and never a small letter" {
  set_time_limit(120s)
  running = Player.new()
  keys = List.filled_by(95, at => "{Char(u8(32 + at))}").filter(key => key is not " " | "p" | "P")
  for key in keys.flat_map(key => [key, "\x1b{key}"]) + ["\x0f", "\x1b", "\t", "\r", left, down] {
    for letter in ["W", "w"] {
      var player = Player.new(running.app)
      player.session.send_keys(key)
      is_lost = letter == "W" and key is "[" | "O" | "\x1b[" | "\x1bO"
      expect player.press(letter).contains(if is_lost { "Sluice open" } else { "Sluice shut" })
    }
  }
}

test "the key before a capital counts however long ago it was, and on whichever screen" {
  set_time_limit(120s)
  (keys, quits) = each(("[", false), ("O", false), ("[x", true))
  var player = Player.new(size: each((80, 24), (79, 24)))
  _ = player.press(keys)
  player.session.resize((80, 24))
  player.skip_to_end()
  player.wait(100)

  // A paste isn't a key.
  expect player.press("\x1b[200~x\x1b[201~").contains("fell into the gorge")
  _ = player.press("Q")
  expect player.session.has_quit() == quits
}
