// The map, as the whole screen shows it during a game.
import ../paint { bold, ink }
import ../samples { text_of }
import ./player { Player, left, right, started }

const map_columns = 46

test "a tall terminal shows the lake beyond the valley, and mountains beyond that" {
  var player = Player.new(size: (80, 60))
  cells = player.cells()

  // Lines count from 1 here. The heading is above these, and the water below the mouth comes next.
  for line in 2..=55 {
    strip = cells[line - 1][..map_columns]
    is_mountains = text_of(strip).contains("/") and text_of(strip).replace("/\\", "").is_blank()
    is_lake = strip.all(((_, style)) => style == ink(paint.spray, paint.lake_blue))
    expect is_mountains == (line <= 9) and is_lake == (10 <= line <= 16)
  }
}

test "a boulder is amber for the four turns after it lands, and then gray" {
  (y, x) = (16, 22)
  var player = Player.new()
  expect not player.wait_for_year(75).lines()[y].contains("()")
  for year in 80..=100 by 5 {
    _ = player.wait_for_year(year)
    style = bold(paint.night, if year < 100 { paint.amber } else { paint.cap_gray })
    expect player.cells()[y][x..x + 2] == [('(', style), (')', style)]
  }
}

test "a block that falls far behind the lip is on the map, before and after" {
  set_time_limit(120s)
  var player = Player.new(started(:torrent, 0))
  player.hold_until(left, 5000)
  player.hold_until(right, 5485)
  player.session.resize((80, each(24, 40)))

  // The panel's key has a ▼ too.
  ledge_y = player.cells().find_where(cells => text_of(cells[..map_columns]).contains("▼"))
    else panic("it has a ledge")
  (wall_x, wall_y) = (12, ledge_y + 5)
  (mark, style) = player.cells()[wall_y][wall_x]
  expect mark == '3' and style.color == ink(paint.amber).color

  player.hold_until(right, 5490)
  var fresh = List<(Int, Int)>()
  for y, cells in player.cells() {
    for x, cell in cells {
      if cell == ('(', bold(paint.night, paint.amber)) { fresh.push((x, y)) }
    }
  }

  expect fresh == [(6, ledge_y + 2), (8, ledge_y + 3), (10, ledge_y + 4), (wall_x, wall_y)]
}
