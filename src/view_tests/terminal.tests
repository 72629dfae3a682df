// What the terminal's size does to the game.
import ./player { Player }

test "the page is centered, and an odd column goes to the right" {
  (columns, title_column) = each((80, 2), (81, 2), (120, 22), (121, 22))
  var player = Player.new(size: (columns, 24))
  expect player.look().lines()[0].find_bytes("Alder Beck") == title_column - 1
}

test "a terminal that's too small shows only what it's waiting for" {
  var player = Player.new(size: each((79, 24), (80, 23)))
  expect player.look().trim_end()
    == "The game waits until the terminal is at least 80 by 24. Press q to quit."
}

test "the game waits while the terminal is too small, and can still be quit" {
  var player = Player.new(size: each((79, 24), (80, 23), (1, 1)))
  player.wait(5)
  expect player.app.game.year == 0

  player.session.resize((120, 60))
  expect player.look().contains("⌂⌂⌂⌂⌂⌂")
  player.wait(1)
  expect player.app.game.year == 5

  player.session.resize(each((20, 10), (79, 24), (80, 23), (1, 1), (0, 0)))
  _ = player.press(each("q", "Q"))
  expect player.session.has_quit()
}

test "q stops quitting as soon as the terminal is large enough for the game to go on" {
  var player = Player.new(size: (79, 24))
  player.session.resize((80, 24))
  _ = player.press("q")
  expect not player.session.has_quit()
}
