// The pace of a game, and how it ends.
import ../pilots { Pilot }
import ./player { Player, down, left, right, up }

// Types this pilot's keys, one in three turns, until the game ends. Returns all that it typed.
fn type_as(edit player: Player, pilot: Pilot) -> Text {
  var typed = ""
  while player.app.phase is :playing {
    if player.app.game.turn() % 3 == 0 and pilot.next_key(player.app.game) is some(key) {
      bytes = match key {
        :swing(:left) => left
        :swing(:right) => right
        :pull(:shut) => up
        :pull(:release) => down
      }

      _ = player.press(bytes)
      typed.add(bytes)
    }

    player.wait(1)
  }

  typed
}

test "fifty years pass each second" {
  var player = Player.new()
  player.wait(10)
  expect player.look().contains("Age 1 (mild)  year 50")
}

test "keys pressed at a person's pace win a dealt valley in par time" {
  set_time_limit(120s)
  var player = Player.new()
  typed = type_as(edit player, :steady)
  expect not typed.contains(up) and player.app.game.year == player.app.deal.par_years

  finish = player.sit_through("The lake breaks through!")
  expect finish.contains("reached the lake in 7.4 ages")
  expect finish.contains("Every village stands.")
}

test "one key in three turns, with the sluice's among them, wins in the expert's time" {
  set_time_limit(120s)
  var player = Player.new()
  typed = type_as(edit player, :thrifty)
  expect typed.contains(down) and player.app.deal.expert_years == player.app.game.year
  expect player.sit_through("The lake breaks through!").contains("A river of legend!")
}

test "the last collapse is shown for two seconds, and then the gorge" {
  var player = Player.new()
  player.skip_to_end()
  expect player.sit_through("A village has fallen!").contains("Gorsey fell into the gorge")
  expect player.press("r").contains("valley 1 ") and player.app.game.year == 0
}

test "q neither quits nor changes the two seconds of the last collapse, and then quits the finish" {
  set_time_limit(120s)
  (pilot, banner, verdict) = each(
    (
      Pilot.idle,
      "A village has fallen!",
      "Gorsey fell into the gorge after 2.2 ages (2,225 years).",
    ),
    (Pilot.steady, "The lake breaks through!", "reached the lake in 7.4 ages (7,400 years)."),
  )

  var player = Player.new()
  player.skip_to_end(pilot)
  expect player.sit_through(banner).contains(verdict)
  _ = player.press(each("q", "Q"))
  expect player.session.has_quit()
}
