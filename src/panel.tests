import ./pilots { Pilot }
import ./valley { River, Valley }

fn panel_text(game: Game) -> Text {
  var frame = Frame.new((columns, 20))
  draw(edit frame, game)
  frame.text()
}

test "the limit on the screen is the one that blocks fall at" {
  (river, limit) = each((River.beck, 1), (River.water, 2), (River.torrent, 3))
  var game = Game.new(Valley.new(river, 1))
  block = game.main_ledge().block
  expect panel_text(game).contains("Overhang 0, limit {limit}")

  var last_panel = ""
  while game.cliff.caps[block] is :standing {
    last_panel = panel_text(game)
    game.advance()
  }

  expect last_panel.contains("Overhang {limit}, limit {limit}")
  expect last_panel.contains("Held up by 1 prop\n") and last_panel.contains("Cutting")
  expect panel_text(game).contains("Shielded by rubble")
}

test "a village shows a warning for a second or more before it falls" {
  var game = Game.new(Valley.new(each(River.all), 1)), warned_turns = 0
  while game.outcome() is none {
    if panel_text(game).contains("overhang {game.cliff.limit} of") { warned_turns += 1 }
    game.advance()
  }

  expect warned_turns >= 10 and panel_text(game).contains("fallen")
}

test "the panel can be drawn once the lake is reached" {
  text = panel_text(Pilot.steady.play(Game.new(Valley.new(:beck, 1))))
  expect text.contains("Lake in 0 blocks") and text.count("safe for good") == 2
}
