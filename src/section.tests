import ./cliff { Stream }
import ./samples {
  cells_of, has_ledge, plain_rock_mark, sample_count, snapshots_with_ledge, text_of, wander,
}
import ./valley { River }

// Where things should be, counted from 0. These don't come from the code that they check.
const crest_y = 0
const cap_y = 1
const floor_y = 6
const edge_x = 10
const boulder_x = 6

fn side_frame(game: Game) -> Frame {
  var frame = Frame.new((columns, rows))
  draw(edit frame, game)
  frame
}

// The six columns under the fall, in the two lowest rows.
fn foot_of_fall(frame: Frame) -> List<Text> {
  cells_of(frame)[floor_y - 1..].map(cells => text_of(cells[boulder_x..boulder_x + 6]))
}

table plain_boulder(mass: Int) -> List<Text> {
  41..=60 => ["▄████▄", "██████"]
  21..=40 => [" ▄▄▄▄ ", "▐████▌"]
  else    => ["      ", " ▄██▄ "]
}

test "in every turn there's a boulder if the main current lands on one, and otherwise spray" {
  set_time_limit(120s)
  wander(each(River.all), each(0..sample_count), game => {
    if not has_ledge(game) { return }

    frame = side_frame(game)
    (text, foot) = (frame.text(), foot_of_fall(frame))
    if game.cliff.caps[game.main_ledge().pool] is :boulder(mass) {
      expect foot == plain_boulder(mass)
      expect not text.contains("°") and not text.contains("*")
    } else {
      expect foot[1].contains(if game.sluice.state is :shut { "*°" } else { "*°*°" })
      expect not text.contains("█") and not foot[0].contains("▄")
    }
  })
}

test "from the side a trickle is thin, and a flood is wide, deep and full of spray" {
  set_time_limit(120s)
  for game in snapshots_with_ledge(each(River.all), each(0..sample_count)) {
    (crest, fall_width, splash_width) = match game.sluice.state {
      :shut => ("▁", 1, 3)
      :open => ("▄", 3, 5)
      :flood => ("▇", 6, 10)
    }

    text = side_frame(game).text()
    lines = text.lines()
    expect lines[crest_y].ends_with(crest.repeat(22))
    for line in lines[cap_y..floor_y - 1] {
      expect line.char_list()[..edge_x].count(mark => mark != ' ') == fall_width
    }

    if game.cliff.caps[game.main_ledge().pool] is not :boulder(_) {
      expect lines[floor_y].count("*") + lines[floor_y].count("°") == splash_width
    }
  }
}

test "the layers are rocks that hold the ledge up" {
  set_time_limit(120s)
  for game in snapshots_with_ledge(each(River.all), each(0..sample_count)) {
    // From the side, shale has a line where the map leaves it blank.
    marks = game.cliff.props(game.main_ledge().block)
      .map(prop => plain_rock_mark(game.valley.rocks[prop]).replace(" ", "─"))
    for line in side_frame(game).text().lines()[cap_y + 1..] {
      expect marks.any(mark => line.ends_with(mark))
    }
  }
}

test "a block of the cap is amber exactly when its digit is the limit" {
  set_time_limit(120s)
  river = each(River.all)
  for game in snapshots_with_ledge(river, each(0..sample_count)) {
    cap = cells_of(side_frame(game))[cap_y]
    for x in edge_x + 1..31 by 4 {
      (mark, style) = cap[x]
      expect (style.background == ink(paint.amber).color) == ("{mark}" == "{river.limit}")
    }
  }
}

test "a block behind the ledge that has fallen has no digit, and one beyond it has its own" {
  // Wear away the rock under the second block and its four neighbors, so that only it falls.
  var cliff = Cliff.new(1, List<Size>.filled(4 * width, 1))
  (ledge, pool) = (5, 0)
  for block in [ledge, ledge + width - 1, ledge + width, ledge + width + 1, ledge + 2 * width] {
    _ = cliff.erode([Stream { ledge: block, pool, units: 1 }], max_grinding: 3)
  }

  expect cliff.caps[ledge + width] is :boulder(_)

  var frame = Frame.new((columns, rows))
  draw_cap(edit frame, cliff, ledge)
  expect frame.text().lines()[cap_y].trim() == "▏1  ▏   ▏1  ▏   ▏   ▏"
}
