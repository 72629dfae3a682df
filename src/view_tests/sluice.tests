// The sluice's keys, and the water that the screen shows for each of its states.
import ./player { Player, down, expect_sluice, left, up }

test "the sluice holds the river back, and then floods until it's empty" {
  (shut, release) = each((up, down), ("w", "s"), ("W", "S"), ("k", "j"), ("K", "J"))
  var player = Player.new()
  expect_sluice(player.look(), "open", "0 of 2,550", "2+4+73+4+2 = 85")
  expect_sluice(player.press(shut), "shut", "0 of 2,550", "0+1+19+1+0 = 21")
  expect_sluice(player.wait_for_year(50), "shut", "640 of 2,550", "0+1+19+1+0 = 21")
  expect_sluice(player.press(release), "in flood", "640 of 2,550", "6+12+219+12+6 = 255")

  flooding = player.wait_for_year(55)
  expect player.press(shut) == flooding
  expect_sluice(player.wait_for_year(65), "in flood", "130 of 2,550", "5+10+185+10+5 = 215")
  for year in [70, 75] {
    expect_sluice(player.wait_for_year(year), "open", "0 of 2,550", "2+4+73+4+2 = 85")
  }
}

test "a sluice that's left shut gives a warning, and then bursts" {
  var player = Player.new()
  _ = player.press("w")
  warning = "shut, and nearly full"
  expect_sluice(player.wait_for_year(145), "shut", "1,856 of 2,550", "= 21")
  expect_sluice(player.wait_for_year(150), warning, "1,920 of 2,550", "= 21")
  expect_sluice(player.wait_for_year(195), warning, "2,496 of 2,550", "0+1+29+1+0 = 31")
  expect_sluice(player.wait_for_year(200), "in flood", "2,550 of 2,550", "= 255")
  expect_sluice(player.wait_for_year(275), "open", "0 of 2,550", "= 85")
}

test "The Old Thunder's flood fits on the screen with all the rest" {
  var player = Player.new()
  expect_sluice(player.press(" m3w"), "shut", "0 of 5,700", "= 47")
  expect player.wait_for_year(195).contains("= 67, the river's flow")

  screen = player.wait_for_year(200)
  expect_sluice(screen, "in flood", "5,700 of 5,700", "Water 14+28+486+28+14 = 570")
  for name in ["Hazelford", "Larkrise", "Elmstead", "Otterburn"] {
    expect screen.contains("⌂ {name.pad_end(13)}on solid rock\n")
  }

  for label in ["clay", "shale", "sandstone", "granite", "boulder", "your current"] {
    expect screen.lines()[19..22].any(line => line.contains(" {label}"))
  }

  game = player.app.game
  expect screen.contains("Overhang {game.cliff.overhang(game.main_ledge().block)}, limit 3\n")
  expect screen.contains("Held up by") and screen.contains("Lake in")
  expect screen.contains("Par is 13,720 years\n")
  expect screen.lines()[0]
    == " The Old Thunder, valley 1            Age 1 (mild)  year 200      ice in 14,500"
}

test "the sluice's keys count in the order typed, and the current still swings" {
  (keys, state, water) = each(
    (up + down, "open", "2+4+73+4+2 = 85"),
    (down + up, "shut", "0+1+19+1+0 = 21"),
    (up + left, "shut", "1+19+1+0+0 = 21"),
  )

  var player = Player.new()
  expect_sluice(player.press(keys), state, "0 of 2,550", water)
}

test "a flood stands still in a pause, and goes on after it, and a restart empties the store" {
  var player = Player.new()
  _ = player.press(up)
  player.wait(10)
  paused = player.press(down + " ")
  player.wait(10)
  expect player.look() == paused and paused.contains("Store 640 of 2,550")

  _ = player.press(" ")
  player.wait(1)
  expect_sluice(player.press(left), "in flood", "470 of 2,550", "12+219+12+6+6 = 255")
  expect_sluice(player.press(each(" r", " n", " m1")), "open", "0 of 2,550", "= 85")
}

test "the sluice's keys do nothing in a pause or the menu, then or later" {
  (before, key, after, state) = each(
    (" ", up, " ", "open"),
    (" ", up, "r", "open"),
    (" m", up, "1", "open"),
    (up + " ", down, " ", "shut"),
  )

  var player = Player.new()
  idle = player.press(before)
  expect player.press(key) == idle
  _ = player.press(after)
  player.wait(2)
  expect player.look().contains("Sluice {state}\n")
}

test "the sluice's keys do nothing once the game is over, or while the terminal is too small" {
  var player = Player.new(size: (79, 24))
  _ = player.press(up)
  player.session.resize((80, 24))
  expect player.look().contains("Sluice open")

  player.skip_to_end()
  expect player.press(up).contains("Sluice open")
  _ = player.sit_through("A village has fallen!")
  expect player.press(up + "r").contains("Sluice open")
}
