// The ice's warning, and games that last until its year.
import ../paint { ink }
import ../samples { text_of }
import ../valley { River }
import ./player { Player, bottom_line, down, left, right, started, up }

fn is_warned_of_ice(edit player: Player) -> Bool {
  heading = player.cells()[0]
  x = text_of(heading).find_bytes("ice in 10,000") else panic("the ice's year isn't shown")
  heading[x].1.color == ink(paint.alarm).color
}

fn play_close_finish(shut_year: Size) -> Player {
  var player = Player.new()
  player.hold_until(left, 1000)
  _ = player.wait_for_year(shut_year)
  _ = player.press(up)
  _ = player.wait_for_year(10_000)
  player
}

test "holding one key brings a warning and then the ice, and r starts again" {
  set_time_limit(120s)
  var player = Player.new(started(:beck, 3))
  player.hold_until(left, 8995)
  expect not is_warned_of_ice(edit player)
  player.hold_until(left, 9000)
  expect is_warned_of_ice(edit player)
  expect player.press(" ").contains("Paused") and is_warned_of_ice(edit player)
  _ = player.press(" ")
  player.hold_until(left, 10_000)
  expect player.look().contains("year 10,000") and is_warned_of_ice(edit player)

  finish = player.sit_through("The ice has come back!")
  expect finish.lines()[1] == " The ice came back after 10.0 ages (10,000 years)."
  expect finish.lines()[2] == " The lake was 11 blocks away. This was Alder Beck, valley 3."
  expect finish.contains("85 blocks fell: 76 ground to gravel, and 9 still lying in the gorge.")
  expect finish.contains("█") and not finish.contains("X")
  expect not finish.contains("river") and not finish.contains("Par is")
  expect finish.lines()[bottom_line] == " r try again   n next valley   m menu   q quit"

  expect player.press("r").contains("year 0") and player.app.phase is :playing
  expect not is_warned_of_ice(edit player)
}

test "the ice leaves the water in a shut sluice" {
  set_time_limit(120s)
  var player = Player.new(started(:beck, 3))
  player.hold_until(left, 9900)
  _ = player.press(up)
  player.hold_until(left, 10_000)

  screen = player.look()
  expect screen.contains("Sluice shut\n") and screen.contains("Store 1,020 of")
  expect screen.contains("Lake in 12 blocks") and player.press(down) == screen
  expect player.sit_through("The ice has come back!").contains("The lake was 12 blocks away.")
}

test "the ice comes later on the longer rivers" {
  set_time_limit(120s)
  (river, year, time, blocks) = each(
    (River.water, 12_500, "12.5 ages (12,500 years)", 4),
    (River.torrent, 14_500, "14.5 ages (14,500 years)", 9),
  )

  var player = Player.new(started(river, 1))
  player.hold_until(right, year)
  finish = player.sit_through("The ice has come back!")
  expect finish.contains("The ice came back after {time}.")
  expect finish.contains("The lake was {blocks} blocks away.")
}

test "reaching the lake in the ice's year is a win" {
  set_time_limit(120s)
  var player = play_close_finish(shut_year: 5250)
  finish = player.sit_through("The lake breaks through!")
  expect finish.contains("The waterfall reached the lake in 10.0 ages (10,000 years).")
  expect finish.contains("A patient river.") and not finish.contains("ice")
}

test "being one block short in the ice's year is a loss" {
  set_time_limit(120s)
  var player = play_close_finish(shut_year: 4950)
  finish = player.sit_through("The ice has come back!")
  expect finish.contains("The ice came back") and finish.contains("The lake was 1 block away.")
}

test "a village that falls in the ice's year is what the game is lost by" {
  set_time_limit(120s)
  var player = Player.new(started(:beck, 6))
  player.hold_until(right, 6500)
  player.hold_until(left, 8100)
  _ = player.press(up)
  player.hold_until(left, 10_000)

  finish = player.sit_through("A village has fallen!")
  expect finish.contains("Cold Harbor fell into the gorge after 10.0 ages (10,000 years).")
  expect not finish.contains("ice")
}
