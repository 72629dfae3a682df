// One game: the passing years, the player's main current and sluice, and how it ends.
must only panic explicitly

import ./cliff { Cliff, Stream, has_gorge, is_breached, is_rubble }
import ./grid { Spot, column_of, row_of, width }
import ./lip { Ledge, is_lip, is_uncut_beyond }
import ./reach { far_blocks_keep_standing, is_safe }
import ./sluice { Lever, Sluice, State, state_after_pull }
import ./turn_rules
import ./valley { Valley, Village }

pub const years_per_turn = 5
pub const years_per_age = 1000

// A boulder loses no more than this in one turn, however much water lands on it. That's why the
// main current is wasted on rubble.
table max_grinding(state: State) -> Size {
  :open or :shut => 3
  :flood         => 6
}

pub type Direction = left | right

// A village is given by its index in the valley.
pub type Outcome = reached_lake | lost_village(Size) | lost_to_ice

pub data Fall { block: Spot, year: Size }

// How many blocks have fallen, and what has become of them.
pub data Tally { fallen: Size, gravel: Size, boulders: Size }

pub type Game {
  pub readonly valley: Valley,
  pub readonly cliff: Cliff,
  pub readonly year: Size = 0,
  // Every block that has fallen, oldest first.
  pub readonly falls: List<Fall> = [],
  pub readonly ledges: List<Ledge>,
  // The index of the ledge that the main current pours over.
  pub readonly main: Size,
  pub readonly sluice: Sluice,
  // Only the pilots play without it, to time a valley however long that takes.
  pub readonly has_ice: Bool,
}
  claim @main < @ledges.size <= width
  claim @cliff.caps.size == @valley.channels.size * width
  claim @cliff.limit == @valley.river.limit
  claim @sluice.river == @valley.river
  // No turn steps over the ice's year, and none comes after it.
  claim @year % years_per_turn == 0
  claim if @has_ice { @year <= @valley.river.ice_year }
  claim has_gorge(@cliff)
  // The last collapse of a won game leaves the ledges as they were.
  claim is_breached(@cliff) or is_lip(@ledges, @cliff)
  claim every ledge in @ledges {
    ledge.block < @cliff.caps.size and ledge.pool < @cliff.caps.size
  }

  // Each block that has fallen is one boulder or its gravel, and there are no others.
  claim @falls.size == @cliff.caps.count(cap => is_rubble(cap))
  claim every spot, cap in @cliff.caps {
    @falls.count(fall => fall.block == spot) == if is_rubble(cap) { 1 } else { 0 }
  }

  // "Safe for good" is never taken back, whatever the player does.
  claim every method {
    every block in 0..(old @cliff).caps.size {
      if is_safe(old @cliff, block) { is_safe(@cliff, block) }
    }
  }

pub fn Game.new(take valley: Valley, has_ice: Bool = true) -> Game {
  claim identical(result.valley, valley) and result.year == 0 and result.falls.is_empty()
  claim all_stand(valley.villages, result.cliff) and not is_breached(result.cliff)
  claim result.sluice.state is :open and result.sluice.stored == 0
  claim result.has_ice == has_ice

  uncut = valley.uncut_cliff()
  ledges = lip.ledges(uncut)
  Game {
    sluice: Sluice.new(valley.river),
    valley,
    cliff: uncut,
    main: nearest_ledge(ledges, width / 2),
    ledges,
    has_ice,
  }
}

// How many turns have passed.
pub fn Game.turn(self) -> Size { @year / years_per_turn }

// The first age is age 0.
pub fn Game.age(self) -> Size { @year / years_per_age }

pub fn Game.supply(self) -> Size { @valley.supply_in(@age()) }

// The river's flow is what passes the sluice.
pub fn Game.flow(self) -> Size {
  claim result == @sluice.flow(@valley.supply_in(@year / 1000))

  @sluice.flow(@supply())
}

pub fn Game.streams(self) -> List<Stream> {
  claim result.sum(stream => stream.units) == @flow()
  claim result.size == @ledges.size
  claim every at, stream in result {
    stream.ledge == @ledges[at].block and stream.pool == @ledges[at].pool
  }

  claim every stream in result { stream.units <= result[@main].units }
  claim result[@main].units > 0

  lip.divide(@flow(), @ledges, @main)
}

pub fn Game.main_ledge(self) -> Ledge { @ledges[@main] }

pub fn Game.rows_to_lake(self) -> Int {
  // Just this many rows at the top of the valley are untouched.
  spec head = @valley.rows() - 1 - result
  claim is_uncut_beyond(@cliff, head) and not is_uncut_beyond(@cliff, head - 1)

  lip.rows_to_lake(@cliff)
}

pub fn Game.tally(self) -> Tally {
  claim result.gravel + result.boulders == result.fallen
  claim result.gravel == @cliff.caps.count(cap => cap is :gravel)
  claim result.boulders == @cliff.caps.count(cap => cap is :boulder(_))

  boulders = @cliff.boulder_count()
  Tally { fallen: @falls.size, gravel: @falls.size - boulders, boulders }
}

// Returns none while the game is going on. A village that falls as the lake is reached is still
// lost. The turn that brings the ice counts in full, so the ice only ends a game that would go on.
pub fn Game.outcome(self) -> Outcome? {
  claim (result is some(:lost_village(_))) == not all_stand(@valley.villages, @cliff)
  claim (result is some(:reached_lake))
    == (all_stand(@valley.villages, @cliff) and is_breached(@cliff))
  claim (result is some(:lost_to_ice))
    == (@has_ice
      and @year == @valley.river.ice_year
      and all_stand(@valley.villages, @cliff)
      and not is_breached(@cliff))
  claim if result is some(:lost_village(index)) {
    index < @valley.villages.size and not all_stand([@valley.villages[index]], @cliff)
  }

  if @valley.villages.find_where(village => @has_fallen(village)) is some(index) {
    return :lost_village(index)
  }

  if @rows_to_lake() == 0 { return :reached_lake }
  if @has_ice and @year >= @valley.river.ice_year { :lost_to_ice } else { none }
}

spec fn all_stand(villages: [Village], cliff: Cliff) -> Bool {
  every village in villages {
    every home in village.homes { home < cliff.caps.size and cliff.caps[home] is :standing }
  }
}

fn Game.has_fallen(self, village: Village) -> Bool {
  proved require @valley.villages.has(village)

  village.homes.any(home => @cliff.caps[home] is not :standing)
}

// How far the worst placed of a village's homes hangs out, or none if it has fallen.
pub fn Game.overhang_of(self, village: Village) -> Int? {
  proved require @valley.villages.has(village)

  if @has_fallen(village) { return none }
  village.homes.map(home => @cliff.overhang(home)).max()
}

// A village is "safe for good" once each of its homes is.
pub fn Game.is_village_safe(self, village: Village) -> Bool {
  claim if all_stand([village], @cliff) {
    result == every home in village.homes { is_safe(@cliff, home) }
  }

  village.homes.all(home => @is_block_safe(home))
}

// Whether this block has a prop that the water has left behind, so that it can never fall.
pub fn Game.is_block_safe(self, block: Spot) -> Bool {
  claim if block < @cliff.caps.size and @cliff.caps[block] is :standing {
    result == is_safe(@cliff, block)
  }

  first_wearable_row = lip.first_wet_row(@cliff) - @cliff.limit
  @cliff.props(block).any(prop => row_of(prop) < first_wearable_row)
}

// Moves the main current to the next ledge, unless it's at that end of the lip.
pub fn Game.swing(edit self, direction: Direction) {
  claim identical(self, Game { ..old self, main: @main })
  claim @main
    == if direction is :left { max(old @main - 1, 0) } else { min(old @main + 1, @ledges.size - 1) }

  match direction {
    :left => if @main > 0 { @main -= 1 }
    :right => if @main + 1 < @ledges.size { @main += 1 }
  }
}

pub fn Game.pull(edit self, lever: Lever) {
  claim identical(self, Game { ..old self, sluice: @sluice })
  claim @sluice.stored == old @sluice.stored
  claim @sluice.state == state_after_pull(old @sluice, lever)

  @sluice.pull(lever)
}

// Lets one turn pass, unless the game is over.
pub fn Game.advance(edit self) {
  spec before = old self
  spec streams = before.streams()
  claim identical(@valley, before.valley) and @has_ice == before.has_ice
  claim @cliff.caps.size == before.cliff.caps.size
  claim if before.outcome() is none {
    @year == before.year + years_per_turn
      and turn_rules.water_passes_sluice(before, streams, self)
      and turn_rules.water_wears_and_grinds(before, streams, self)
      and turn_rules.boulders_shield_rock(before, streams, self)
      and turn_rules.main_current_bites(before, self)
      and turn_rules.unheld_blocks_fall(before, self)
      and turn_rules.falls_are_near_lip(before, self)
      and turn_rules.falls_are_recorded(before, self)
      and turn_rules.main_current_keeps_column(before, self)
  } else {
    identical(self, before)
  }

  if @outcome() is not none { return }

  supply = @supply()
  fallen = @cliff.erode(@streams(), max_grinding(@sluice.state))
  proof far_blocks_keep_standing(before.cliff, @cliff, streams)
  @sluice.pass(supply)
  @year = Size.of(@year + years_per_turn) else panic("no game lasts for 2^56 years")
  record_falls(edit @falls, fallen, @year)

  // Once the last row is breached, there's no ledge left behind it.
  if not fallen.is_empty() and lip.rows_to_lake(@cliff) > 0 {
    column = column_of(@ledges[@main].block)
    ledges = lip.ledges(@cliff)
    @main = nearest_ledge(ledges, column)
    @ledges = ledges
  }
}

fn record_falls(edit falls: List<Fall>, blocks: [Spot], year: Size) {
  claim falls.size == old falls.size + blocks.size
  claim every at, fall in falls {
    if at < old falls.size { fall == (old falls)[at] } else { fall.year == year }
  }

  claim every spot: Int {
    falls.count(fall => fall.block == spot)
      == (old falls).count(fall => fall.block == spot) + blocks.count(block => block == spot)
  }

  for block in blocks { falls.push(Fall { block, year }) }
}

// The main current stays in its column, and slides to the nearest ledge if that one dries up.
fn nearest_ledge(ledges: [Ledge], column: Size) -> Size {
  proved require not ledges.is_empty()
  claim never panics
  claim result < ledges.size
  claim every ledge in ledges {
    (ledges[result].block % width - column).abs() <= (ledge.block % width - column).abs()
  }

  ledges.find_min_by(ledge => (column_of(ledge.block) - column).abs())
    else panic("the head of the gorge always has a ledge")
}
