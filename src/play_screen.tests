import ./game { Direction }
import ./lip { Ledge }
import ./samples { cells_of, new_game, sample_count, snapshots }
import ./valley { River }

// Where things should be in a terminal of 80 by 24, counted from 0.
const heading_y = 0
const bars_y = 21
const sum_y = 22
const ice_x = 66

test "the water on the screen is what's poured, and adds up to what the sluice lets through" {
  set_time_limit(120s)
  (river, flows) = each(
    (River.beck, [("mild", 85), ("wet", 110), ("dry", 68)]),
    (River.water, [("mild", 130), ("wet", 169), ("dry", 104)]),
    (River.torrent, [("mild", 190), ("wet", 247), ("dry", 152)]),
  )

  for game in snapshots(river, each(0..sample_count)) {
    var frame = Frame.new((80, 24))
    draw(edit frame, game, par_years: 10_000)
    text = frame.text()
    lines = text.lines()
    (_, supply) = flows.first_where(((climate, _)) => lines[heading_y].contains("({climate})"))
      else panic("no climate is shown")
    stored = game.sluice.stored
    flow = match game.sluice.state {
      :open => supply
      :shut => supply / 4 + max(stored + supply - supply / 4 - 30 * river.usual_flow, 0)
      :flood => supply + min(2 * river.usual_flow, stored)
    }

    units = game.streams().map(stream => stream.units)
    expect units.sum() == flow
    expect game.sluice.state is :shut or units.all(share => share > 0)
    expect lines[sum_y]
      == " Water {units.map(share => "{share}").join("+")} = {flow}, the river's flow"

    // Each ledge has a bar under its column, and the main current's is the tallest.
    bar_marks = copy lines[bars_y].char_list()[..map.columns]
    main_bar = bar_marks[2 * column_of(game.main_ledge().block)]
    for column in 0..23 {
      has_ledge = game.ledges.any(ledge => column_of(ledge.block) == column)
      expect (bar_marks[2 * column] != ' ') == has_ledge
    }

    expect bar_marks.count(bar => bar >= main_bar) == 2
  }
}

test "every terminal has the same 20 lines of the map, and a taller one adds more upstream" {
  set_time_limit(120s)
  (map_columns, map_rows) = (46, 20)
  for game in snapshots(each(River.all), 0) {
    var picture = Frame.new((map_columns, map_rows))
    map.draw(edit picture, game)
    for rows in [24, 25, 40] {
      var frame = Frame.new((80, rows))
      draw(edit frame, game, par_years: 10_000)
      above_bars = copy cells_of(frame)[..bars_y + rows - 24]
      expect above_bars.last_items(map_rows).map(cells => copy cells[..map_columns])
        == cells_of(picture)
    }
  }
}

test "the sum is whole on a lip of any width, and keeps its words wherever they fit" {
  // These are the largest flows with no flood, and then The Old Thunder's floods.
  (flow, count) = (each(110, 169, 247, 532, 570, 627), each(1..=23))
  ledges = List.filled_by(count, at => Ledge { block: at + 23, pool: at })
  for main in 0..count {
    shares = lip.divide(flow, ledges, main).map(stream => stream.units)
    var frame = Frame.new((80, 1))
    draw_sum(edit frame, shares, main, flow, 0)

    sum = "{shares.map(share => "{share}").join("+")} = {flow}"
    forms = [" Water {sum}, the river's flow", " Water {sum}", " {sum}"]
    expect forms.first_where(form => form.size <= 80) == frame.text().trim_end()
    expect flow > 247 or frame.text().trim_end() == forms[0]
  }
}

test "the heading gives the age, the year and the ice's year" {
  set_time_limit(120s)
  (river, ice) = each((River.beck, "10,000"), (River.water, "12,500"), (River.torrent, "14,500"))
  for game in snapshots(river, 0) {
    var frame = Frame.new((80, 24))
    draw_heading(edit frame, game)
    heading = frame.text().trim()
    expect heading.contains(" Age {game.year / 1000 + 1} (")
    expect heading.trim_suffix(" ice in {ice}").trim().ends_with(" year {game.year.with_commas()}")
    expect heading.ends_with(" ice in {ice}")
  }
}

test "the ice's year is red from 1,000 years before it, and the longest heading is whole" {
  set_time_limit(120s)
  (river, direction, warning_year) = each(
    (River.beck, Direction.left, 9000),
    (River.water, Direction.right, 11_500),
    (River.torrent, Direction.left, 13_500),
  )

  var game = new_game(river, u32.max_value())
  loop {
    var frame = Frame.new((80, 1))
    draw_heading(edit frame, game)
    for (_, style) in cells_of(frame)[heading_y][ice_x..ice_x + "ice in 10,000".size] {
      expect (style.color == ink(paint.alarm).color) == (game.year >= warning_year)
    }

    expect frame.text().starts_with(" {river.title}, valley 4294967295  ")
    expect frame.text().contains(" year {game.year.with_commas()}  ")
    if game.outcome() is not none { break }

    game.swing(direction)
    game.advance()
  }

  expect game.outcome() == :lost_to_ice
}
