// The screen during a game: the map, the panel, and the water along the lip.
import extra/tui { Frame }
import ./game { Game }
import ./grid { column_of }
import ./map
import ./paint { bold, ink }
import ./panel

// The heading is above the map. Below it are the water's bars, their sum, and a line for the keys.
const rows_above_map = 1
const rows_below_map = 3

pub const min_rows = rows_above_map + map.min_rows + rows_below_map

const bars = ["▁▁", "▂▂", "▃▃", "▄▄", "▅▅", "▆▆", "▇▇", "██"]

const ice_warning_years = 1000

// The age starts clear of the longest valley's name, and the ice's year ends with the panel.
const age_column = 38
const ice_column = 66

pub fn draw(edit frame: Frame, game: Game, par_years: Size) {
  draw_heading(edit frame, game)

  map_rows = frame.rows - rows_above_map - rows_below_map
  var picture = Frame.new((map.columns, map_rows))
  map.draw(edit picture, game)
  frame.put_frame(0, rows_above_map, picture)

  // The panel is a row taller, since the bars under the map leave room beside them.
  var side = paint.blank_frame(panel.columns, map_rows + 1)
  panel.draw(edit side, game, par_years)
  frame.put_frame(map.columns + 2, rows_above_map, side)

  draw_water(edit frame, game, rows_above_map + map_rows)
}

fn draw_heading(edit frame: Frame, game: Game) {
  frame.put(1, 0, game.valley.river.title, bold(paint.spray))
  frame.append(", valley {game.valley.number}", ink(paint.slate))

  frame.put(age_column, 0, "Age {game.age() + 1}", bold(paint.chalk))
  climate = game.valley.climate_in(game.age())
  frame.append(" ({climate.name})  year {game.year.with_commas()}", ink(paint.slate))

  ice_year = game.valley.river.ice_year
  is_near = game.year >= ice_year - ice_warning_years
  style = if is_near { bold(paint.alarm) } else { ink(paint.chalk) }
  frame.put(ice_column, 0, "ice in {ice_year.with_commas()}", style)
}

// Draws a bar under each ledge's column, and then the same units as a sum.
fn draw_water(edit frame: Frame, game: Game, y: Int) {
  streams = game.streams()
  for at, stream in streams {
    bar = bars[(stream.units * (bars.size - 1)).ceil_div(game.flow())]
    color = if at == game.main { paint.foam } else { paint.spray }
    frame.put(column_of(stream.ledge) * map.tile_columns, y, bar, ink(color))
  }

  draw_sum(edit frame, streams.map(stream => stream.units), game.main, game.flow(), y + 1)
}

// A flood along a very wide lip can fill the line, and then the words give way to the numbers.
fn draw_sum(edit frame: Frame, shares: [Size], main: Size, flow: Size, y: Int) {
  (label, total, caption) = ("Water ", " = {flow}", ", the river's flow")
  terms = shares.map(share => "{share}")
  room = frame.columns - 1 - terms.join("+").size - total.size

  frame.put(1, y, if label.size <= room { label } else { "" }, ink(paint.slate))
  for at, term in terms {
    if at > 0 { frame.append("+", ink(paint.slate)) }
    frame.append(term, if at == main { bold(paint.foam) } else { ink(paint.spray) })
  }

  frame.append(total, ink(paint.slate))
  if label.size + caption.size <= room { frame.append(caption, ink(paint.slate)) }
}
