// The menu: its lessons, its demo, and the valleys that it deals.
import ../app { App }
import ./player { Player, bottom_line }

test "the menu has room for all of its lessons, and lists its keys" {
  var player = Player.new()
  lines = player.press(" m").lines()
  expect lines[bottom_line].ends_with("↑ ↓ the sluice   q quit")

  // These are all the lines between the title and the rivers.
  expect lines[8..19].map(line => line.trim()) == [
    "",
    "Undercut  Water wears away the soft rock that props up the hard cap.",
    "A block falls when it hangs out past the overhang limit.",
    "Dodge     It lands as a boulder, which shields the cliff for a while.",
    "Swing to a clear ledge, and let the spill grind it down.",
    "Flood     ↑ shuts the sluice, to store the water that a boulder wastes.",
    "↓ lets it all go in a flood. A full store bursts by itself.",
    "Steer     Cut at one side to turn. Clay is quick, and granite is slow.",
    "Reach the lake, and leave every village ⌂ standing.",
    "Hurry     The lake must be reached in time, before the ice comes back.",
    "",
  ]
}

test "the menu's side view plays the valley at a game's pace, and starts again when it's lost" {
  set_time_limit(120s)
  var player = Player.new(App.new(1))
  for _ in 0..2 {
    for turn in 0..445 {
      screen = player.look()
      expect screen.contains("choose a river") and player.app.game.year == 5 * turn
      if turn <= 16 { expect screen.contains("▄████▄") == (turn == 16) }
      player.wait(1)
    }
  }
}

test "the menu starts any river from year 0, however long its demo has run" {
  var player = Player.new()
  expect player.press(" m").contains("U P S T R E A M")
  for _ in 0..2000 { player.app.advance_demo() }
  expect player.look().contains("choose a river")

  (key, title, ice) = each(
    ("1", "Alder Beck", "10,000"),
    ("2", "Heron Water", "12,500"),
    ("3", "The Old Thunder", "14,500"),
  )

  menu_line = player.look().lines().first_where(line => line.contains(" {key}   {title}"))
    else panic("the river isn't on the menu")
  expect menu_line.ends_with("overhang limit {key}, ice in year {ice}")

  screen = player.press(key)
  expect screen.contains("{title}, valley 1 ") and screen.contains("year 0")
  expect screen.contains("limit {key}") and screen.contains("ice in {ice}\n")
}

test "a valley that's passed over on one river is still dealt on another" {
  set_time_limit(120s)
  var player = Player.new(App.new(190))
  expect player.press("3").contains("The Old Thunder, valley 191 ")
  expect player.press(" m1").contains("Alder Beck, valley 190 ")
}

test "a valley that no pilot wins in time is passed over on that river alone" {
  set_time_limit(120s)
  var player = Player.new(App.new(119_723))
  screen = player.press("3")
  expect screen.contains("The Old Thunder, valley 119724 ")
  expect screen.contains("Par is 13,235 years\n")
  expect player.press(" m1").contains("Alder Beck, valley 119723 ")
}
