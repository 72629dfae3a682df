import ./grid { column_of }
import ./pilots { Pilot }
import ./samples { text_of }
import ./view_tests/player { Player, bottom_line, down, expect_sluice, left, right, started, up }

test "arrows and letters swing the main current, and the water adds up on the screen" {
  var player = Player.new()
  expect player.look().contains("Water 2+4+73+4+2 = 85")
  expect player.press(each(left, "a", "h")).contains("Water 4+73+4+2+2 = 85")
  expect player.press(each(right, "D", "l").repeat(3)).contains("Water 2+2+2+4+75 = 85")
  expect column_of(player.app.game.main_ledge().block) == 13
}

test "fifty years pass each second" {
  var player = Player.new()
  player.wait(10)
  expect player.look().contains("Age 1 (mild)  year 50")
}

test "nothing moves during a pause" {
  var player = Player.new()
  paused = player.press(" ")
  player.wait(10)
  expect player.press(left) == paused and paused.contains("Paused")

  _ = player.press(" ")
  player.wait(1)
  expect player.app.game.year == 5
}

test "the game waits while the terminal is too small, and can still be quit" {
  var player = Player.new(size: each((79, 24), (80, 23), (1, 1)))
  player.wait(5)
  expect player.app.game.year == 0

  player.session.resize((120, 60))
  expect player.look().contains("⌂⌂⌂⌂⌂⌂")
  player.wait(1)
  expect player.app.game.year == 5

  player.session.resize(each((20, 10), (79, 24), (80, 23), (1, 1), (0, 0)))
  _ = player.press(each("q", "Q"))
  expect player.session.has_quit()
}

test "q stops quitting as soon as the terminal is large enough for the game to go on" {
  var player = Player.new(size: (79, 24))
  player.session.resize((80, 24))
  _ = player.press("q")
  expect not player.session.has_quit()
}

test "q does nothing in a running game, and the bottom line says to pause first" {
  var player = Player.new()
  before = player.look()
  expect player.press("qqQ") == before and not player.session.has_quit()
  expect before.lines()[bottom_line]
    == " ← → swing the current   ↑ shut the sluice   ↓ flood   space pause or quit"

  player.wait(1)
  expect player.app.game.year == 5
}

test "q quits at once from a pause or the menu, and keys that arrive together count in order" {
  (keys, phase, quits) = each(
    (" q", Phase.paused, true),
    (" Q", Phase.paused, true),
    ("q ", Phase.paused, false),
    ("  q", Phase.playing, false),
    (" rq", Phase.playing, false),
    (" nq", Phase.playing, false),
    (" mq", Phase.title, true),
    (" mQ", Phase.title, true),
    (" m1q", Phase.playing, false),
  )

  var player = Player.new()
  _ = player.press(keys)
  expect player.app.phase == phase and player.session.has_quit() == quits
}

test "q neither quits nor changes the two seconds of the last collapse, and then quits the finish" {
  set_time_limit(120s)
  (pilot, banner, verdict) = each(
    (
      Pilot.idle,
      "A village has fallen!",
      "Gorsey fell into the gorge after 2.2 ages (2,225 years).",
    ),
    (Pilot.steady, "The lake breaks through!", "reached the lake in 7.4 ages (7,400 years)."),
  )

  var player = Player.new()
  player.skip_to_end(pilot)
  expect player.sit_through(banner).contains(verdict)
  _ = player.press(each("q", "Q"))
  expect player.session.has_quit()
}

test "no single key but Ctrl-C quits or replaces a running game, however often it's pressed" {
  set_time_limit(120s)
  var running = Player.new()
  running.wait(3)

  ascii = List.filled_by(128, byte => "{Char(u8(byte))}").filter(key => key != "\x03")
  for key in ascii + [left, right, up, down] {
    var player = Player.new(running.app)
    for keys in [key, key, key.repeat(4)] {
      _ = player.press(keys)
      expect player.app.phase is :playing | :paused and not player.session.has_quit()
      expect player.app.game.valley.number == 1 and player.app.game.year == 15
    }
  }
}

test "the last collapse is shown for two seconds, and then the gorge" {
  var player = Player.new()
  player.skip_to_end()
  expect player.sit_through("A village has fallen!").contains("Gorsey fell into the gorge")
  expect player.press("r").contains("valley 1 ") and player.app.game.year == 0
}

// Types this pilot's keys, one in three turns, until the game ends. Returns all that it typed.
fn type_as(edit player: Player, pilot: Pilot) -> Text {
  var typed = ""
  while player.app.phase is :playing {
    if player.app.game.year % (3 * 5) == 0 and pilot.next_key(player.app.game) is some(key) {
      bytes = match key {
        :swing(:left) => left
        :swing(:right) => right
        :pull(:shut) => up
        :pull(:release) => down
      }

      _ = player.press(bytes)
      typed.add(bytes)
    }

    player.wait(1)
  }

  typed
}

test "keys pressed at a person's pace win a dealt valley in par time" {
  set_time_limit(120s)
  var player = Player.new()
  typed = type_as(edit player, :steady)
  expect not typed.contains(up) and player.app.game.year == player.app.deal.par_years

  finish = player.sit_through("The lake breaks through!")
  expect finish.contains("reached the lake in 7.4 ages")
  expect finish.contains("Every village stands.")
}

test "one key in three turns, with the sluice's among them, wins in the expert's time" {
  set_time_limit(120s)
  var player = Player.new()
  typed = type_as(edit player, :thrifty)
  expect typed.contains(down) and player.app.deal.expert_years == player.app.game.year
  expect player.sit_through("The lake breaks through!").contains("A river of legend!")
}

test "a game can only be abandoned from a pause" {
  var player = Player.new()
  player.wait(3)
  expect player.press("rn").contains("year 15")
  expect player.press(" n").contains("valley 2 ") and player.app.game.year == 0
}

test "the menu starts any river from year 0, however long its demo has run" {
  var player = Player.new()
  expect player.press(" m").contains("U P S T R E A M")
  for _ in 0..2000 { player.app.advance_demo() }
  expect player.look().contains("choose a river")

  (key, title, ice) = each(
    ("1", "Alder Beck", "10,000"),
    ("2", "Heron Water", "12,500"),
    ("3", "The Old Thunder", "14,500"),
  )

  menu_line = player.look().lines().first_where(line => line.contains(" {key}   {title}"))
    else panic("the river isn't on the menu")
  expect menu_line.ends_with("overhang limit {key}, ice in year {ice}")

  screen = player.press(key)
  expect screen.contains("{title}, valley 1 ") and screen.contains("year 0")
  expect screen.contains("limit {key}") and screen.contains("ice in {ice}\n")
}

test "a valley that's passed over on one river is still dealt on another" {
  set_time_limit(120s)
  var player = Player.new(App.new(190))
  expect player.press("3").contains("The Old Thunder, valley 191 ")
  expect player.press(" m1").contains("Alder Beck, valley 190 ")
}

test "the sluice holds the river back, and then floods until it's empty" {
  (shut, release) = each((up, down), ("w", "s"), ("W", "S"), ("k", "j"), ("K", "J"))
  var player = Player.new()
  expect_sluice(player.look(), "open", "0 of 2,550", "2+4+73+4+2 = 85")
  expect_sluice(player.press(shut), "shut", "0 of 2,550", "0+1+19+1+0 = 21")
  expect_sluice(player.wait_for_year(50), "shut", "640 of 2,550", "0+1+19+1+0 = 21")
  expect_sluice(player.press(release), "in flood", "640 of 2,550", "6+12+219+12+6 = 255")

  flooding = player.wait_for_year(55)
  expect player.press(shut) == flooding
  expect_sluice(player.wait_for_year(65), "in flood", "130 of 2,550", "5+10+185+10+5 = 215")
  for year in [70, 75] {
    expect_sluice(player.wait_for_year(year), "open", "0 of 2,550", "2+4+73+4+2 = 85")
  }
}

test "a sluice that's left shut gives a warning, and then bursts" {
  var player = Player.new()
  _ = player.press("w")
  warning = "shut, and nearly full"
  expect_sluice(player.wait_for_year(145), "shut", "1,856 of 2,550", "= 21")
  expect_sluice(player.wait_for_year(150), warning, "1,920 of 2,550", "= 21")
  expect_sluice(player.wait_for_year(195), warning, "2,496 of 2,550", "0+1+29+1+0 = 31")
  expect_sluice(player.wait_for_year(200), "in flood", "2,550 of 2,550", "= 255")
  expect_sluice(player.wait_for_year(275), "open", "0 of 2,550", "= 85")
}

test "The Old Thunder's flood fits on the screen with all the rest" {
  var player = Player.new()
  expect_sluice(player.press(" m3w"), "shut", "0 of 5,700", "= 47")
  expect player.wait_for_year(195).contains("= 67, the river's flow")

  screen = player.wait_for_year(200)
  expect_sluice(screen, "in flood", "5,700 of 5,700", "Water 14+28+486+28+14 = 570")
  for name in ["Hazelford", "Larkrise", "Elmstead", "Otterburn"] {
    expect screen.contains("⌂ {name.pad_end(13)}on solid rock\n")
  }

  for label in ["clay", "shale", "sandstone", "granite", "boulder", "your current"] {
    expect screen.lines()[19..22].any(line => line.contains(" {label}"))
  }

  game = player.app.game
  expect screen.contains("Overhang {game.cliff.overhang(game.main_ledge().block)}, limit 3\n")
  expect screen.contains("Held up by") and screen.contains("Lake in")
  expect screen.contains("Par is 13,720 years\n")
  expect screen.lines()[0]
    == " The Old Thunder, valley 1            Age 1 (mild)  year 200      ice in 14,500"
}

test "the sluice's keys count in the order typed, and the current still swings" {
  (keys, state, water) = each(
    (up + down, "open", "2+4+73+4+2 = 85"),
    (down + up, "shut", "0+1+19+1+0 = 21"),
    (up + left, "shut", "1+19+1+0+0 = 21"),
  )

  var player = Player.new()
  expect_sluice(player.press(keys), state, "0 of 2,550", water)
}

test "a flood stands still in a pause, and goes on after it, and a restart empties the store" {
  var player = Player.new()
  _ = player.press(up)
  player.wait(10)
  paused = player.press(down + " ")
  player.wait(10)
  expect player.look() == paused and paused.contains("Store 640 of 2,550")

  _ = player.press(" ")
  player.wait(1)
  expect_sluice(player.press(left), "in flood", "470 of 2,550", "12+219+12+6+6 = 255")
  expect_sluice(player.press(each(" r", " n", " m1")), "open", "0 of 2,550", "= 85")
}

test "the sluice's keys do nothing in a pause or the menu, then or later" {
  (before, key, after, state) = each(
    (" ", up, " ", "open"),
    (" ", up, "r", "open"),
    (" m", up, "1", "open"),
    (up + " ", down, " ", "shut"),
  )

  var player = Player.new()
  idle = player.press(before)
  expect player.press(key) == idle
  _ = player.press(after)
  player.wait(2)
  expect player.look().contains("Sluice {state}\n")
}

test "the sluice's keys do nothing once the game is over, or while the terminal is too small" {
  var player = Player.new(size: (79, 24))
  _ = player.press(up)
  player.session.resize((80, 24))
  expect player.look().contains("Sluice open")

  player.skip_to_end()
  expect player.press(up).contains("Sluice open")
  _ = player.sit_through("A village has fallen!")
  expect player.press(up + "r").contains("Sluice open")
}

test "the menu has room for all of its lessons, and lists its keys" {
  var player = Player.new()
  lines = player.press(" m").lines()
  expect lines[bottom_line].ends_with("↑ ↓ the sluice   q quit")

  // These are all the lines between the title and the rivers.
  expect lines[8..19].map(line => line.trim()) == [
    "",
    "Undercut  Water wears away the soft rock that props up the hard cap.",
    "A block falls when it hangs out past the overhang limit.",
    "Dodge     It lands as a boulder, which shields the cliff for a while.",
    "Swing to a clear ledge, and let the spill grind it down.",
    "Flood     ↑ shuts the sluice, to store the water that a boulder wastes.",
    "↓ lets it all go in a flood. A full store bursts by itself.",
    "Steer     Cut at one side to turn. Clay is quick, and granite is slow.",
    "Reach the lake, and leave every village ⌂ standing.",
    "Hurry     The lake must be reached in time, before the ice comes back.",
    "",
  ]
}

test "par is shown from year 0 to the last collapse, and in a pause" {
  set_time_limit(120s)
  var player = Player.new()
  expect player.press(" ").contains("Par is 7,400 years\n")
  _ = player.press(" ")
  while player.app.phase is :playing {
    expect player.look().contains("Par is 7,400 years\n")
    player.wait(1)
  }

  expect player.look().contains("Par is 7,400 years\n") and player.app.game.year == 2225
}

fn is_warned_of_ice(edit player: Player) -> Bool {
  heading = player.cells()[0]
  x = text_of(heading).find_bytes("ice in 10,000") else panic("the ice's year isn't shown")
  heading[x].1.color == ink(paint.alarm).color
}

test "holding one key brings a warning and then the ice, and r starts again" {
  set_time_limit(120s)
  var player = Player.new(started(:beck, 3))
  player.hold_until(left, 8995)
  expect not is_warned_of_ice(edit player)
  player.hold_until(left, 9000)
  expect is_warned_of_ice(edit player)
  expect player.press(" ").contains("Paused") and is_warned_of_ice(edit player)
  _ = player.press(" ")
  player.hold_until(left, 10_000)
  expect player.look().contains("year 10,000") and is_warned_of_ice(edit player)

  finish = player.sit_through("The ice has come back!")
  expect finish.lines()[1] == " The ice came back after 10.0 ages (10,000 years)."
  expect finish.lines()[2] == " The lake was 11 blocks away. This was Alder Beck, valley 3."
  expect finish.contains("85 blocks fell: 76 ground to gravel, and 9 still lying in the gorge.")
  expect finish.contains("█") and not finish.contains("X")
  expect not finish.contains("river") and not finish.contains("Par is")
  expect finish.lines()[bottom_line] == " r try again   n next valley   m menu   q quit"

  expect player.press("r").contains("year 0") and player.app.phase is :playing
  expect not is_warned_of_ice(edit player)
}

test "the ice leaves the water in a shut sluice" {
  set_time_limit(120s)
  var player = Player.new(started(:beck, 3))
  player.hold_until(left, 9900)
  _ = player.press(up)
  player.hold_until(left, 10_000)

  screen = player.look()
  expect screen.contains("Sluice shut\n") and screen.contains("Store 1,020 of")
  expect screen.contains("Lake in 12 blocks") and player.press(down) == screen
  expect player.sit_through("The ice has come back!").contains("The lake was 12 blocks away.")
}

test "the ice comes later on the longer rivers" {
  set_time_limit(120s)
  (river, year, time, blocks) = each(
    (River.water, 12_500, "12.5 ages (12,500 years)", 4),
    (River.torrent, 14_500, "14.5 ages (14,500 years)", 9),
  )

  var player = Player.new(started(river, 1))
  player.hold_until(right, year)
  finish = player.sit_through("The ice has come back!")
  expect finish.contains("The ice came back after {time}.")
  expect finish.contains("The lake was {blocks} blocks away.")
}

fn play_close_finish(shut_year: Size) -> Player {
  var player = Player.new()
  player.hold_until(left, 1000)
  _ = player.wait_for_year(shut_year)
  _ = player.press(up)
  _ = player.wait_for_year(10_000)
  player
}

test "reaching the lake in the ice's year is a win" {
  set_time_limit(120s)
  var player = play_close_finish(shut_year: 5250)
  finish = player.sit_through("The lake breaks through!")
  expect finish.contains("The waterfall reached the lake in 10.0 ages (10,000 years).")
  expect finish.contains("A patient river.") and not finish.contains("ice")
}

test "being one block short in the ice's year is a loss" {
  set_time_limit(120s)
  var player = play_close_finish(shut_year: 4950)
  finish = player.sit_through("The ice has come back!")
  expect finish.contains("The ice came back") and finish.contains("The lake was 1 block away.")
}

test "a village that falls in the ice's year is what the game is lost by" {
  set_time_limit(120s)
  var player = Player.new(started(:beck, 6))
  player.hold_until(right, 6500)
  player.hold_until(left, 8100)
  _ = player.press(up)
  player.hold_until(left, 10_000)

  finish = player.sit_through("A village has fallen!")
  expect finish.contains("Cold Harbor fell into the gorge after 10.0 ages (10,000 years).")
  expect not finish.contains("ice")
}

// The digit on each of the side view's five blocks, and whether that block is amber.
fn side_blocks(edit player: Player) -> (Text, List<Bool>) {
  (cap_line, first_digit_column, block_columns) = (2, 59, 4)
  cap = player.cells()[cap_line]
  blocks = List.filled_by(5, at => cap[first_digit_column + block_columns * at])
  (text_of(blocks), blocks.map(((_, style)) => style.background == ink(paint.amber).color))
}

test "from the side, a block behind the ledge can hang out as far as the ledge does" {
  set_time_limit(120s)
  (river, year, digits, amber_count) = each(
    (River.torrent, 1000, "321  ", 1),
    (River.torrent, 2250, "3321 ", 2),
    (River.beck, 1900, "11   ", 2),
  )

  var player = Player.new(started(river, 1))
  _ = player.wait_for_year(year)
  expect side_blocks(edit player) == (digits, List.filled_by(5, at => at < amber_count))
}

test "from the side, there's no digit where the lake is" {
  set_time_limit(120s)
  var player = Player.new(started(:water, 1))
  player.hold_until(right, 300)
  expect player.wait_for_year(9565).contains("Lake in 1 block ")
  expect side_blocks(edit player) == ("2    ", [true, false, false, false, false])
}

// The panel's line about par, and its style.
fn par_line(edit player: Player) -> (Text, tui.Style) {
  (line, panel_column) = (14, 48)
  cells = player.cells()[line][panel_column..]
  (text_of(cells).trim(), cells[0].1)
}

test "a par that's later than the ice says so, from year 0 and in a pause" {
  set_time_limit(120s)
  (river, number, line, style) = each(
    (River.torrent, u32(34), "Par 14,770 loses to the ice", bold(paint.alarm)),
    (River.torrent, u32(461), "Par 14,505 loses to the ice", bold(paint.alarm)),
    (River.water, u32(664), "Par 12,550 loses to the ice", bold(paint.alarm)),
    (River.torrent, u32(245), "Par is 14,500 years", ink(paint.chalk)),
  )

  var player = Player.new(started(river, number))
  expect par_line(edit player) == (line, style)
  player.wait(3)
  expect player.press(" ").contains("Paused") and par_line(edit player) == (line, style)

  _ = player.press(" ")
  player.skip_to_end()
  expect player.app.phase is :ending(_) and par_line(edit player) == (line, style)
}

const map_columns = 46

test "a block that falls far behind the lip is on the map, before and after" {
  set_time_limit(120s)
  var player = Player.new(started(:torrent, 0))
  player.hold_until(left, 5000)
  player.hold_until(right, 5485)
  player.session.resize((80, each(24, 40)))

  // The panel's key has a ▼ too.
  ledge_y = player.cells().find_where(cells => text_of(cells[..map_columns]).contains("▼"))
    else panic("it has a ledge")
  (wall_x, wall_y) = (12, ledge_y + 5)
  (mark, style) = player.cells()[wall_y][wall_x]
  expect mark == '3' and style.color == ink(paint.amber).color

  player.hold_until(right, 5490)
  var fresh = List<(Int, Int)>()
  for y, cells in player.cells() {
    for x, cell in cells {
      if cell == ('(', bold(paint.night, paint.amber)) { fresh.push((x, y)) }
    }
  }

  expect fresh == [(6, ledge_y + 2), (8, ledge_y + 3), (10, ledge_y + 4), (wall_x, wall_y)]
}

// Sends these bytes with 100 ms after each piece, as a poor connection might.
fn press_slowly(edit player: Player, pieces: [Text]) -> Text {
  for piece in pieces {
    _ = player.press(piece)
    player.wait(1)
  }

  player.look()
}

test "an arrow that arrives in pieces neither swings the current nor shuts the sluice" {
  var player = Player.new()
  arrows: List<List<Text>> = [["\x1b", "[D"], ["\x1b[", "A"], ["\x1bO", "D"], ["\x1b", "O", "A"]]
  for pieces in arrows {
    expect_sluice(press_slowly(edit player, pieces), "open", "0 of 2,550", "2+4+73+4+2 = 85")
  }
}

test "any other capital, a small letter and a whole arrow still swing the current, once" {
  cases: List<(List<Text>, Text)> = [
    (["D"], "2+2+4+73+4"),
    (["[", "d"], "2+2+4+73+4"),
    (["\x1b", "[D", "D"], "2+2+4+73+4"),
    (["[", left], "4+73+4+2+2"),
  ]

  for (pieces, water) in cases {
    var player = Player.new()
    expect press_slowly(edit player, pieces).contains("Water {water} = 85")
  }
}

test "in a pause, a function key that arrives in pieces neither quits nor restarts" {
  var player = Player.new()
  player.wait(3)
  paused = player.press(" ")
  expect press_slowly(edit player, ["\x1b", "OQ"]) == paused and not player.session.has_quit()
  expect press_slowly(edit player, ["\x1b", "OR"]) == paused and paused.contains("year 15")
  _ = player.press("Q")
  expect player.session.has_quit()
}

type Screen = menu | game | shut_sluice | pause | ending | finish | too_small

// Leads a player who has just begun a game to this screen.
fn go_to(edit player: Player, screen: Screen) {
  player.wait(3)
  match screen {
    :menu => _ = player.press(" m")
    :game => {}
    :shut_sluice => _ = player.press(up)
    :pause => _ = player.press(" ")
    :ending | :finish => player.skip_to_end()
    :too_small => player.session.resize((79, 24))
  }

  if screen is :finish { player.app.show_finish() }
  _ = player.look()
}

const capitals = "ABCDEFGHIJKLMNOPQRSTUVWXYZ"

// The arrows, Home, End and F1 to F4 are all Esc, then [ or O, and then a capital.
test "on every screen, no key that ends in a capital does anything when it's cut into pieces" {
  set_time_limit(120s)
  var player = Player.new()
  go_to(edit player, each(Screen.all))
  before = player.look()
  for lead in ["[", "O"] {
    for last in capitals.chars {
      cuts: List<List<Text>> = [
        ["\x1b", "{lead}{last}"],
        ["\x1b{lead}", "{last}"],
        ["\x1b", lead, "{last}"],
      ]
      for pieces in cuts {
        for piece in pieces { player.session.send_keys(piece) }
        expect player.look() == before and not player.session.has_quit()
      }
    }
  }
}

test "on every screen, a capital does what its small letter does, even just after a lost key" {
  set_time_limit(120s)
  screen = each(Screen.all)
  var start = Player.new()
  go_to(edit start, screen)
  size = (if screen is :too_small { 79 } else { 80 }, 24)
  for capital in capitals.chars {
    var player = Player.new(start.app, size)
    var plain = Player.new(start.app, size)
    expect player.press("[D{capital}") == plain.press("{capital.lower_ascii()}")
    expect player.session.has_quit() == plain.session.has_quit()
  }
}

test "only [ and O, with or without Alt, stop the capital after them, and never a small letter" {
  set_time_limit(120s)
  running = Player.new()
  keys = List.filled_by(95, at => "{Char(u8(32 + at))}").filter(key => key is not " " | "p" | "P")
  for key in keys.flat_map(key => [key, "\x1b{key}"]) + ["\x0f", "\x1b", "\t", "\r", left, down] {
    for letter in ["W", "w"] {
      var player = Player.new(running.app)
      player.session.send_keys(key)
      is_lost = letter == "W" and key is "[" | "O" | "\x1b[" | "\x1bO"
      expect player.press(letter).contains(if is_lost { "Sluice open" } else { "Sluice shut" })
    }
  }
}

test "the key before a capital counts however long ago it was, and on whichever screen" {
  set_time_limit(120s)
  (keys, quits) = each(("[", false), ("O", false), ("[x", true))
  var player = Player.new(size: each((80, 24), (79, 24)))
  _ = player.press(keys)
  player.session.resize((80, 24))
  player.skip_to_end()
  player.wait(100)

  // A paste isn't a key.
  expect player.press("\x1b[200~x\x1b[201~").contains("fell into the gorge")
  _ = player.press("Q")
  expect player.session.has_quit() == quits
}

type Step = key(Key) | wait | resize(u8, u8)

table Key | bytes: Str {
  left    | "a"
  right   | "d"
  shut    | "w"
  release | "s"
  pause   | " "
  restart | "r"
  next    | "n"
  menu    | "m"
  beck    | "1"
}

type Steps = List<Step> where it.size <= 12

test "any keys at any size leave a screen that fits, and don't quit" (steps: Steps) {
  set_time_limit(120s)
  var player = Player.new(), rows = 24
  for step in steps {
    match step {
      :key(key) => _ = player.press(key.bytes)
      :wait => player.wait(10)
      :resize(columns, new_rows) => {
        rows = new_rows
        player.session.resize((columns, rows))
      }
    }

    expect player.look().lines().size <= rows and not player.session.has_quit()
  }
}

test "p and P each pause and go on" {
  var player = Player.new()
  for (pause, go_on) in [("p", "P"), ("P", "p")] {
    expect player.press(pause).lines()[bottom_line]
      == " Paused.  space go on   r restart   n next valley   m menu   q quit"
    expect player.app.phase is :paused
    expect not player.press(go_on).contains("Paused") and player.app.phase is :playing
  }
}

test "a boulder is amber for the four turns after it lands, and then gray" {
  (y, x) = (16, 22)
  var player = Player.new()
  expect not player.wait_for_year(75).lines()[y].contains("()")
  for year in 80..=100 by 5 {
    _ = player.wait_for_year(year)
    style = bold(paint.night, if year < 100 { paint.amber } else { paint.cap_gray })
    expect player.cells()[y][x..x + 2] == [('(', style), (')', style)]
  }
}

test "from the side, the hollow deepens as the props wear" {
  floor_line = 7
  var player = Player.new()
  for (year, shale_columns) in [(10, 19), (20, 17), (50, 15), (75, 14)] {
    floor = player.wait_for_year(year).lines()[floor_line]
    expect floor.ends_with("─".repeat(shale_columns))
    expect not floor.ends_with("─".repeat(shale_columns + 1))
  }
}

test "a tall terminal shows the lake beyond the valley, and mountains beyond that" {
  var player = Player.new(size: (80, 60))
  cells = player.cells()

  // Lines count from 1 here. The heading is above these, and the water below the mouth comes next.
  for line in 2..=55 {
    strip = cells[line - 1][..map_columns]
    is_mountains = text_of(strip).contains("/") and text_of(strip).replace("/\\", "").is_blank()
    is_lake = strip.all(((_, style)) => style == ink(paint.spray, paint.lake_blue))
    expect is_mountains == (line <= 9) and is_lake == (10 <= line <= 16)
  }
}

test "the page is centered, and an odd column goes to the right" {
  (columns, title_column) = each((80, 2), (81, 2), (120, 22), (121, 22))
  var player = Player.new(size: (columns, 24))
  expect player.look().lines()[0].find_bytes("Alder Beck") == title_column - 1
}

test "a terminal that's too small shows only what it's waiting for" {
  var player = Player.new(size: each((79, 24), (80, 23)))
  expect player.look().trim_end()
    == "The game waits until the terminal is at least 80 by 24. Press q to quit."
}

test "the menu's side view plays the valley at a game's pace, and starts again when it's lost" {
  set_time_limit(120s)
  var player = Player.new(App.new(1))
  for _ in 0..2 {
    for turn in 0..445 {
      screen = player.look()
      expect screen.contains("choose a river") and player.app.game.year == 5 * turn
      if turn <= 16 { expect screen.contains("▄████▄") == (turn == 16) }
      player.wait(1)
    }
  }
}

test "a valley that no pilot wins in time is passed over on that river alone" {
  set_time_limit(120s)
  var player = Player.new(App.new(119_723))
  screen = player.press("3")
  expect screen.contains("The Old Thunder, valley 119724 ")
  expect screen.contains("Par is 13,235 years\n")
  expect player.press(" m1").contains("Alder Beck, valley 119723 ")
}
