// The side view and par, as the panel shows them during a game.
import extra/tui { Style }
import ../paint { bold, ink }
import ../samples { text_of }
import ../valley { River }
import ./player { Player, right, started }

// The digit on each of the side view's five blocks, and whether that block is amber.
fn side_blocks(edit player: Player) -> (Text, List<Bool>) {
  (cap_line, first_digit_column, block_columns) = (2, 59, 4)
  cap = player.cells()[cap_line]
  blocks = List.filled_by(5, at => cap[first_digit_column + block_columns * at])
  (text_of(blocks), blocks.map(((_, style)) => style.background == ink(paint.amber).color))
}

// The panel's line about par, and its style.
fn par_line(edit player: Player) -> (Text, Style) {
  (line, panel_column) = (14, 48)
  cells = player.cells()[line][panel_column..]
  (text_of(cells).trim(), cells[0].1)
}

test "from the side, the hollow deepens as the props wear" {
  floor_line = 7
  var player = Player.new()
  for (year, shale_columns) in [(10, 19), (20, 17), (50, 15), (75, 14)] {
    floor = player.wait_for_year(year).lines()[floor_line]
    expect floor.ends_with("─".repeat(shale_columns))
    expect not floor.ends_with("─".repeat(shale_columns + 1))
  }
}

test "from the side, a block behind the ledge can hang out as far as the ledge does" {
  set_time_limit(120s)
  (river, year, digits, amber_count) = each(
    (River.torrent, 1000, "321  ", 1),
    (River.torrent, 2250, "3321 ", 2),
    (River.beck, 1900, "11   ", 2),
  )

  var player = Player.new(started(river, 1))
  _ = player.wait_for_year(year)
  expect side_blocks(edit player) == (digits, List.filled_by(5, at => at < amber_count))
}

test "from the side, there's no digit where the lake is" {
  set_time_limit(120s)
  var player = Player.new(started(:water, 1))
  player.hold_until(right, 300)
  expect player.wait_for_year(9565).contains("Lake in 1 block ")
  expect side_blocks(edit player) == ("2    ", [true, false, false, false, false])
}

test "par is shown from year 0 to the last collapse, and in a pause" {
  set_time_limit(120s)
  var player = Player.new()
  expect player.press(" ").contains("Par is 7,400 years\n")
  _ = player.press(" ")
  while player.app.phase is :playing {
    expect player.look().contains("Par is 7,400 years\n")
    player.wait(1)
  }

  expect player.look().contains("Par is 7,400 years\n") and player.app.game.year == 2225
}

test "a par that's later than the ice says so, from year 0 and in a pause" {
  set_time_limit(120s)
  (river, number, line, style) = each(
    (River.torrent, u32(34), "Par 14,770 loses to the ice", bold(paint.alarm)),
    (River.torrent, u32(461), "Par 14,505 loses to the ice", bold(paint.alarm)),
    (River.water, u32(664), "Par 12,550 loses to the ice", bold(paint.alarm)),
    (River.torrent, u32(245), "Par is 14,500 years", ink(paint.chalk)),
  )

  var player = Player.new(started(river, number))
  expect par_line(edit player) == (line, style)
  player.wait(3)
  expect player.press(" ").contains("Paused") and par_line(edit player) == (line, style)

  _ = player.press(" ")
  player.skip_to_end()
  expect player.app.phase is :ending(_) and par_line(edit player) == (line, style)
}
