// The panel beside the map: the ledge under the main current, the sluice, par, the villages, and a
// key to the map.
import extra/tui { Frame }
import ./cliff { boulder_mass }
import ./game { Game }
import ./map
import ./paint { Rgb, bold, ink }
import ./section
import ./sluice { Sluice }
import ./valley { Rock }

pub const columns = section.columns

const gauge_columns = 10

pub fn draw(edit frame: Frame, game: Game, par_years: Size) {
  // The last collapse of a game can take the ledge with it.
  if game.cliff.caps[game.main_ledge().block] is :standing {
    section.draw(edit frame, game)
    draw_ledge(edit frame, game, section.rows)
  }

  draw_sluice(edit frame, game.sluice, section.rows + 3)
  draw_progress(edit frame, game, section.rows + 5)
  draw_par(edit frame, par_years, game.valley.river.ice_year, section.rows + 6)
  draw_villages(edit frame, game, section.rows + 7)
  draw_key(edit frame, section.rows + 11)
}

fn draw_ledge(edit frame: Frame, game: Game, y: Int) {
  ledge = game.main_ledge()
  frame.put(0, y, "Overhang {game.cliff.overhang(ledge.block)}, ", ink(paint.chalk))
  frame.append("limit {game.cliff.limit}", bold(paint.amber))

  props = game.cliff.props(ledge.block)
  frame.put(0, y + 1, "Held up by {props.size.with_noun("prop", "props")}", ink(paint.chalk))

  if game.cliff.caps[ledge.pool] is :boulder(mass) {
    frame.put(0, y + 2, "Shielded by rubble", bold(paint.alarm))
    draw_gauge(edit frame, y + 2, mass, boulder_mass, paint.alarm)
    return
  }

  prop = game.cliff.next_prop(ledge.block) else panic("a standing block has a prop")
  rock = game.valley.rocks[prop]
  frame.put(0, y + 2, "Cutting {rock.name}", ink(paint.spray))
  draw_gauge(edit frame, y + 2, game.cliff.rock[prop], rock.strength, paint.spray)
}

fn draw_sluice(edit frame: Frame, sluice: Sluice, y: Int) {
  (state, color) = match sluice.state {
    :open => ("open", paint.chalk)
    :shut if sluice.is_nearly_full() => ("shut, and nearly full", paint.alarm)
    :shut => ("shut", paint.spray)
    :flood => ("in flood", paint.foam)
  }

  frame.put(0, y, "Sluice {state}", bold(color))
  frame.put(
    0,
    y + 1,
    "Store {sluice.stored.with_commas()} of {sluice.capacity().with_commas()}",
    ink(color),
  )
  draw_gauge(edit frame, y + 1, sluice.stored, sluice.capacity(), color)
}

fn draw_progress(edit frame: Frame, game: Game, y: Int) {
  left = game.rows_to_lake()
  frame.put(0, y, "Lake in {left.with_noun("block", "blocks")}", ink(paint.chalk))
  draw_gauge(edit frame, y, game.cliff.rows() - left, game.cliff.rows(), paint.river_blue)
}

// Reaching the lake in the ice's very year is still a win.
fn draw_par(edit frame: Frame, par_years: Size, ice_year: Size, y: Int) {
  if par_years > ice_year {
    frame.put(0, y, "Par {par_years.with_commas()} loses to the ice", bold(paint.alarm))
  } else {
    frame.put(0, y, "Par is {par_years.with_commas()} years", ink(paint.chalk))
  }
}

fn draw_gauge(edit frame: Frame, y: Int, part: Int, whole: Int, color: Rgb) {
  filled = (part * gauge_columns).ceil_div(whole)
  frame.put(columns - gauge_columns, y, "━".repeat(filled), ink(color))
  frame.append("╌".repeat(gauge_columns - filled), ink(paint.slate))
}

fn draw_villages(edit frame: Frame, game: Game, top: Int) {
  for at, village in game.valley.villages {
    frame.put(0, top + at, "⌂ {village.name.pad_end(13)}", ink(paint.thatch))
    match game.overhang_of(village) {
      none => frame.append("fallen", bold(paint.alarm))
      some(_) if game.is_village_safe(village) => frame.append("safe for good", ink(paint.spray))
      some(0) => frame.append("on solid rock", ink(paint.slate))
      some(overhang) => {
        color = if overhang == game.cliff.limit { paint.alarm } else { paint.amber }
        frame.append("overhang {overhang} of {game.cliff.limit}", bold(color))
      }
    }
  }
}

// Each rock is shown twice: as it looks on the banks, and then in the river.
fn draw_key(edit frame: Frame, top: Int) {
  var entries = List<(List<map.Tile>, Text)>()
  for rock in Rock.all {
    entries.push(([map.bank_tile(rock), map.riverbed_tile(rock)], rock.name))
  }

  entries.push(([map.boulder_tile(:whole)], "boulder"))
  entries.push(([map.main_ledge_tile], "your current"))
  for at, (tiles, label) in entries {
    frame.put(at % 2 * 16, top + at / 2, "", ink(paint.slate))
    for tile in tiles { frame.append(tile.mark, tile.style) }
    frame.append(" {label}", ink(paint.slate))
  }
}
