// Draws the waterfall from the side, along the main current. Downstream is on the left.
import extra/tui { Frame }
import ./cliff { Cliff }
import ./game { Game }
import ./grid { Spot, row_of, steps_between, width }
import ./paint { Rubble, bold, ink, speckle }
import ./sluice { State }
import ./valley { Rock }

pub const columns = 31
pub const rows = 7

const block_columns = 4

// The cap ends at this column.
const edge = 10

const cap_row = 1
const floor_row = rows - 1

// How the water looks. `streak` and `thread` are the fall's marks, and `spray` is the percentage of
// the hollow that it fills, in the higher of its two rows.
data Water { columns: Int, crest: Str, streak: Str, thread: Str, spray: Int, splash: Int }

table water_in(state: State) -> Water {
  :shut  => Water { columns: 1, crest: "▁", streak: "│", thread: "╎", spray: 6, splash: 3 }
  :open  => Water { columns: 3, crest: "▄", streak: "║", thread: "│", spray: 25, splash: 5 }
  :flood => Water { columns: 6, crest: "▇", streak: "▒", thread: "║", spray: 50, splash: 10 }
}

pub fn draw(edit frame: Frame, game: Game) {
  ledge = game.main_ledge()
  overhang = game.cliff.overhang(ledge.block)
  face = edge + overhang * block_columns + worn_columns(game, ledge.block, overhang)
  draw_cap(edit frame, game.cliff, ledge.block)
  draw_layers(edit frame, game, face)
  draw_water(edit frame, game.sluice.state, game.turn())

  water = water_in(game.sluice.state)
  if game.cliff.caps[ledge.pool] is :boulder(mass) {
    draw_boulder(edit frame, water, paint.rubble_of(mass))
  } else {
    draw_splash(edit frame, water, face, game.turn())
  }
}

// How far the water has eaten into the nearest ring of props. Those downstream of the ledge mostly
// went long ago, so they only count while they're still there.
fn worn_columns(game: Game, block: Spot, overhang: Int) -> Int {
  var whole = 0, left = 0
  for spot, strength in game.cliff.rock {
    if steps_between(spot, block) == overhang and (strength > 0 or row_of(spot) >= row_of(block)) {
      whole += game.valley.rocks[spot].strength
      left += strength
    }
  }

  (whole - left) * block_columns / whole
}

// The cap is the ledge and the blocks straight upstream of it. Each that hangs shows its own
// overhang, and one that has fallen or would be in the lake has none.
fn draw_cap(edit frame: Frame, cliff: Cliff, ledge: Spot) {
  for x in edge..columns by block_columns {
    block = ledge + (x - edge) / block_columns * width
    hang = if cliff.caps.get(block) is some(:standing) { cliff.overhang(block) } else { 0 }
    color = if hang == cliff.limit { paint.amber } else { paint.cap_gray }
    frame.put(x, cap_row, if hang > 0 { "▏{hang}  " } else { "▏   " }, bold(paint.night, color))
  }
}

// The layers are the rocks of the props, and the lower ones are cut back furthest by the spray.
fn draw_layers(edit frame: Frame, game: Game, face: Int) {
  props = game.cliff.props(game.main_ledge().block)
  for y in cap_row + 1..=floor_row {
    rock = game.valley.rocks[props[y % props.size]]
    color = paint.rock_color(rock).toward(paint.night, 14 * (y % 2))
    start = if cap_row + 1 < y < floor_row { face + 1 } else { face }
    frame.put(
      start,
      y,
      layer_mark(rock).repeat(columns - start),
      ink(color.toward(paint.chalk, 22), color),
    )
  }

  frame.put(0, floor_row, "≈".repeat(face), ink(paint.spray, paint.lake_blue))
}

table layer_mark(rock: Rock) -> Str {
  :clay      => "·"
  :shale     => "─"
  :sandstone => "░"
  :granite   => "▓"
}

fn draw_water(edit frame: Frame, state: State, turn: Int) {
  water = water_in(state)
  for x in edge - max(water.columns - 1, 1)..columns {
    frame.put(x, 0, water.crest, ink(if (x + turn) % 5 == 0 { paint.foam } else { paint.spray }))
  }

  for y in cap_row..floor_row {
    for x in edge - water.columns..edge {
      is_streak = speckle(x, y - turn) < 45
      ground = paint.river_blue.toward(paint.spray, if is_streak { 80 } else { 40 })
      frame.put(
        x,
        y,
        if is_streak { water.streak } else { water.thread },
        if state is :shut { ink(paint.spray) } else { ink(paint.foam, ground) },
      )
    }
  }
}

// The boulder lies at the foot of the fall, which shows behind its top.
fn draw_boulder(edit frame: Frame, water: Water, rubble: Rubble) {
  left = edge - 4
  for at, mark in rubble.top.char_list() {
    x = left + at
    ground = if edge - water.columns <= x < edge { paint.spray } else { paint.night }
    frame.put(x, floor_row - 1, "{mark}", ink(paint.cap_gray, ground))
  }

  frame.put(left, floor_row, rubble.base, ink(paint.cap_gray, paint.lake_blue))
}

// With no boulder in the way, the spray reaches the soft rock.
fn draw_splash(edit frame: Frame, water: Water, face: Int, turn: Int) {
  for y in floor_row - 2..floor_row {
    for x in edge..face {
      if speckle(x - turn, y) < water.spray * (y - floor_row + 3) {
        frame.put(x, y, "°", ink(paint.foam))
      }
    }
  }

  for at in 0..water.splash {
    frame.put(
      edge - (water.columns + water.splash) / 2 + at,
      floor_row,
      if (turn + at) % 2 == 0 { "*" } else { "°" },
      bold(paint.foam, paint.river_blue),
    )
  }
}
