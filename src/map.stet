// Draws the valley from above, with upstream at the top and the waterfall near the bottom.
import extra/tui { Frame, Style }
import ./cliff { Mass }
import ./game { Game, years_per_turn }
import ./grid { Spot, column_of, row_of, spot_at, width }
import ./lip
import ./paint { Rgb, Rubble, bold, ink, speckle }
import ./reach { can_fall, is_safe }
import ./sluice { State }
import ./valley { Rock }

// Two characters side by side are about square.
pub const tile_columns = 2
pub const columns = width * tile_columns

// The map needs this many lines to show every block that can fall.
pub const min_rows = 20

const min_rows_below_head = 6

// Until the map starts to scroll, it has this many rows of open water below the river's mouth.
const rows_below_mouth = 2

const lake_rows = 7
const dust_years = 4 * years_per_turn

// The main current bends from the middle of the river to its ledge over this many rows.
const bend_rows = 9

pub data Tile { mark: Text, style: Style }

// What's on top of a standing block.
type Surface = current | dry_bed | river | bank

// How the river looks. The `glare` is how white the main current is, and `ripples` and `waves` are
// how much of the river and the gorge has a mark. All three are percentages.
data Water { current: Str, streak: Str, glare: Int, ripple: Str, ripples: Int, waves: Int }

table water_in(state: State) -> Water {
  :shut  => Water { current: "╎ ", streak: "┊ ", glare: 10, ripple: "~ ", ripples: 4, waves: 10 }
  :open  => Water { current: "││", streak: "╎╎", glare: 45, ripple: "~ ", ripples: 22, waves: 40 }
  :flood => Water { current: "║║", streak: "┃┃", glare: 70, ripple: "≈≈", ripples: 65, waves: 90 }
}

pub const main_ledge_tile = Tile { mark: "▼▼", style: bold(paint.lake_blue, paint.foam) }

pub fn draw(edit frame: Frame, game: Game) {
  bottom = bottom_row(game)
  for y in 0..frame.rows {
    for column in 0..width {
      tile = tile_at(game, column, bottom + frame.rows - 1 - y)
      frame.put(column * tile_columns, y, tile.mark, tile.style)
    }
  }
}

// The row of the valley that's on the map's last line.
fn bottom_row(game: Game) -> Int {
  // No block that can still fall is below the map.
  claim every block, cap in game.cliff.caps {
    if cap is :standing and not is_safe(game.cliff, block) { result <= block / width }
  }

  // Any that can fall in the next turn is on it, even in the smallest terminal.
  claim every block in 0..game.cliff.caps.size {
    if can_fall(game.cliff, block) { result <= block / width < result + min_rows }
  }

  // The water wears props within the limit of a ledge, and they hold blocks as far again.
  lowest_fall = lip.first_wet_row(game.cliff) - 2 * game.cliff.limit
  max(min(lowest_fall, lip.head_row(game.cliff) - min_rows_below_head), -rows_below_mouth)
}

fn tile_at(game: Game, column: Int, row: Int) -> Tile {
  if row >= game.valley.rows() + lake_rows { return mountain_tile(column, row) }
  if row < 0 or row >= game.valley.rows() { return open_water_tile(game, column, row) }

  spot = spot_at(column, row)
  match game.cliff.caps[spot] {
    :standing => cap_tile(game, spot)
    :boulder(mass) => rubble_tile(game, spot, mass)
    :gravel | :mouth => gorge_tile(game, spot)
  }
}

fn mountain_tile(column: Int, row: Int) -> Tile {
  mark = if speckle(column, row) < 45 { "/\\" } else { "  " }
  Tile { mark, style: ink(paint.chalk, paint.slate.toward(paint.night, 55)) }
}

fn open_water_tile(game: Game, column: Int, row: Int) -> Tile {
  mark = if speckle(column + game.turn() / 8, row) < 25 { "~~" } else { "  " }
  Tile { mark, style: ink(paint.spray, paint.lake_blue) }
}

fn cap_tile(game: Game, spot: Spot) -> Tile {
  overhang = game.cliff.overhang(spot)
  is_main = spot == game.main_ledge().block
  is_ledge = game.ledges.any(ledge => ledge.block == spot)
  if game.valley.villages.first_where(village => village.homes.has(spot)) is some(village) {
    home = home_tile(game, overhang, is_at_risk: overhang > 0 and not game.is_village_safe(village))

    // The water takes the place of the digit, which the panel gives for the village as a whole.
    return if is_ledge {
      Tile { ..home, mark: if is_main { "⌂▼" } else { "⌂▾" } }
    } else {
      home
    }
  }

  if is_main { return main_ledge_tile }
  if is_ledge {
    return Tile { mark: "{overhang}▾", style: bold(paint.night, paint.spray) }
  }

  surface = surface_at(game, spot)

  // Old walls hang over the gorge all the way down it, but only those that can fall matter.
  if overhang == 0 or game.is_block_safe(spot) { return surface_tile(game, spot, surface) }

  color = if overhang == game.cliff.limit { paint.amber } else { paint.chalk }
  Tile {
    mark: "{overhang} ",
    style: bold(color, surface_color(game, spot, surface).toward(paint.night, 35)),
  }
}

fn home_tile(game: Game, overhang: Int, is_at_risk: Bool) -> Tile {
  if not is_at_risk {
    return Tile { mark: "⌂⌂", style: bold(paint.night, paint.thatch) }
  }

  is_flashing = overhang == game.cliff.limit and game.turn() % 6 < 3
  Tile {
    mark: "⌂{overhang}",
    style: bold(paint.night, if is_flashing { paint.alarm } else { paint.amber }),
  }
}

fn surface_at(game: Game, spot: Spot) -> Surface {
  if is_under_current(game, spot) { return :current }
  if not game.valley.is_riverbed(spot) { return :bank }

  // Below the waterfall the river runs in the gorge, and its old bed is dry.
  if game.ledges.all(ledge => row_of(spot) < row_of(ledge.block)) { :dry_bed } else { :river }
}

fn is_under_current(game: Game, spot: Spot) -> Bool {
  block = game.main_ledge().block
  rows_ahead = row_of(spot) - row_of(block)
  if rows_ahead < 0 { return false }

  bent = F64(min(rows_ahead, bend_rows)) / F64(bend_rows)
  column = F64(column_of(block)) * (1.0 - bent) + game.valley.channels[row_of(spot)].center * bent
  column.round() == F64(column_of(spot))
}

// The rock shows through the water, and colors the banks.
fn surface_color(game: Game, spot: Spot, surface: Surface) -> Rgb {
  rock = game.valley.rocks[spot]
  match surface {
    :current => riverbed_color(rock).toward(paint.spray, water_in(game.sluice.state).glare)
    :dry_bed => paint.dry_bed.toward(paint.rock_color(rock), 20)
    :river => riverbed_color(rock)
    :bank => paint.bank_color(rock)
  }
}

fn riverbed_color(rock: Rock) -> Rgb { paint.river_blue.toward(paint.rock_color(rock), 28) }

// Each surface has a mark that may cover the rock's own.
fn surface_tile(game: Game, spot: Spot, surface: Surface) -> Tile {
  (column, row) = (column_of(spot), row_of(spot))
  (rock, ground) = (game.valley.rocks[spot], surface_color(game, spot, surface))
  water = water_in(game.sluice.state)
  match surface {
    :current if rock is :clay | :shale => {
      mark = if (row + game.turn()) % 3 == 0 { water.streak } else { water.current }
      Tile { mark, style: ink(paint.foam, ground) }
    }
    :dry_bed => Tile { mark: "::", style: ink(ground.toward(paint.night, 25), ground) }
    :river if rock is :shale and speckle(column, row + game.turn() / 3) < water.ripples => {
      color = if game.sluice.state is :flood { paint.foam } else { paint.spray }
      Tile { mark: water.ripple, style: ink(color, ground) }
    }
    :bank if rock is :shale and speckle(row, column) < 12 => {
      Tile { mark: "♣ ", style: ink(paint.grass.toward(paint.night, 65), ground) }
    }
    :current | :river | :bank => rock_tile(rock, ground)
  }
}

fn rock_tile(rock: Rock, ground: Rgb) -> Tile {
  Tile { mark: paint.rock_mark(rock), style: ink(paint.rock_color(rock), ground) }
}

// How this rock looks in the river, as the key to the map shows it.
pub fn riverbed_tile(rock: Rock) -> Tile { rock_tile(rock, riverbed_color(rock)) }

// How this rock looks on the banks, which the key shows too.
pub fn bank_tile(rock: Rock) -> Tile { rock_tile(rock, paint.bank_color(rock)) }

fn rubble_tile(game: Game, spot: Spot, mass: Mass) -> Tile {
  tile = boulder_tile(paint.rubble_of(mass))
  is_fresh = game.falls.any(fall => fall.block == spot and game.year - fall.year < dust_years)
  if is_fresh { Tile { ..tile, style: bold(paint.night, paint.amber) } } else { tile }
}

pub fn boulder_tile(rubble: Rubble) -> Tile {
  style = if rubble is :whole {
    bold(paint.night, paint.cap_gray)
  } else {
    bold(paint.cap_gray, paint.gorge_dark)
  }

  Tile { mark: rubble.mark, style }
}

fn gorge_tile(game: Game, spot: Spot) -> Tile {
  (column, row, turn) = (column_of(spot), row_of(spot), game.turn())
  state = game.sluice.state
  if spot == game.main_ledge().pool { return splash_tile(state, turn) }

  // Each pool that only gets the spill looks one step calmer.
  if state is not :shut and game.ledges.any(ledge => ledge.pool == spot) {
    return splash_tile(if state is :flood { :open } else { :shut }, turn)
  }

  is_wave = speckle(column, row + turn / 2) < water_in(state).waves
  if state is :flood {
    return Tile {
      mark: if is_wave { "≈≈" } else { "°°" },
      style: ink(paint.foam, paint.gorge_dark),
    }
  }

  Tile { mark: if is_wave { "≈ " } else { "  " }, style: ink(paint.river_blue, paint.gorge_dark) }
}

fn splash_tile(state: State, turn: Int) -> Tile {
  match state {
    :shut => Tile {
      mark: if turn % 4 < 2 { "° " } else { " °" },
      style: ink(paint.spray, paint.gorge_dark),
    }
    :open => Tile {
      mark: if turn % 2 == 0 { "*°" } else { "°*" },
      style: bold(paint.foam, paint.gorge_dark.toward(paint.spray, 35)),
    }
    :flood => Tile {
      mark: if turn % 2 == 0 { "*#" } else { "#*" },
      style: bold(paint.foam, paint.gorge_dark.toward(paint.spray, 70)),
    }
  }
}
