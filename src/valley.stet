// Makes a valley from its number: the river's course, the rock under it, the villages and the
// climate. None of this changes during a game.
must only panic explicitly

import math { pi }
import random { Rng }
import ./cliff { Cliff, Limit, has_gorge, is_breached }
import ./grid { Spot, column_of, max_row, row_of, spot_at, width }

// A larger overhang limit means more rock to clear for each block, and a wider gorge.
pub table River | title: Str | limit: Limit | usual_flow: Size | village_count: Size
    | ice_year: Size {
  beck    | "Alder Beck"      | 1 | 85  | 2 | 10_000
  water   | "Heron Water"     | 2 | 130 | 3 | 12_500
  torrent | "The Old Thunder" | 3 | 190 | 4 | 14_500
}

// The layers under the cap. Strength is the water that it takes to wear one spot away.
pub table Rock | strength: Size {
  clay         | 130
  shale        | 280
  sandstone    | 620
  granite      | 1400
}

pub table Climate | flow_percent: Size {
  mild            | 100
  wet             | 130
  dry             | 80
}

pub data Village { name: Text, homes: List<Spot> }

// The riverbed in one row, measured in columns.
pub data Channel { center: F64, half_width: F64 }

pub type Valley {
  pub readonly river: River,
  pub readonly number: u32,
  pub readonly channels: List<Channel>,
  pub readonly villages: List<Village>,
  pub readonly rocks: List<Rock>,
  climates: List<Climate>,
}
  claim @rocks.size == @channels.size * width
  claim @channels.size == @river.village_count * rows_between_bends + rows_after_bends
  claim not @climates.is_empty()
  claim @villages.size == @river.village_count
  // Every village has its six homes on the grid, clear of the mouth.
  claim every village in @villages {
    village.homes.size == 6
      and every home in village.homes { mouth_rows * width <= home < @rocks.size }
  }

// The river swings out to this column, to pass a village on the inside of the bend.
data Bend { column: Size, row: Size }

const middle = width / 2
const rows_between_bends = 14
const rows_after_bends = 11
const mouth_rows = 2

const village_names: List<Text> = [
  "Ashby", "Birkwith", "Cold Harbor", "Dunnock", "Elmstead", "Fernlea", "Gorsey", "Hazelford",
  "Kiln End", "Larkrise", "Mossdale", "Nettlebed", "Otterburn", "Rushock", "Sedgely", "Thornton",
]

pub fn Valley.new(river: River, number: u32) -> Valley {
  claim result.river == river and result.number == number

  var rng = random.stream(number, Int(river))
  bends = choose_bends(edit rng, river.village_count)
  channels = channels_through(bends)
  names = rng.sample(village_names, bends.size)
  villages =
    List.filled_by(bends.size, at => Village { name: names[at], homes: homes_at(bends[at]) })
  rocks = lay_rocks(edit rng, channels, villages)

  var later_climates: List<Climate> = [:mild, :mild, :wet, :wet, :dry, :dry]
  rng.shuffle(edit later_climates)
  Valley { river, number, channels, villages, rocks, climates: [Climate.mild] + later_climates }
}

pub fn Valley.rows(self) -> Size { @channels.size }

pub fn Valley.is_riverbed(self, spot: Spot) -> Bool {
  require spot < @rocks.size

  steps_from_bank(@channels, spot) <= 0.0
}

// The first age is age 0, and the climates repeat.
pub fn Valley.climate_in(self, age: Size) -> Climate { @climates[age % @climates.size] }

// The water that the lake gives in each turn of this age.
pub fn Valley.supply_in(self, age: Size) -> Size {
  // Even a shut sluice lets some of it through.
  claim result >= 4

  @river.usual_flow * @climate_in(age).flow_percent / 100
}

// The rock as it is before the waterfall has moved.
pub fn Valley.uncut_cliff(self) -> Cliff {
  claim result.limit == @river.limit and result.caps.size == @rows() * width
  claim has_gorge(result) and not is_breached(result)
  claim every spot in mouth_rows * width..result.caps.size { result.caps[spot] is :standing }

  rock = List<Size>.filled_by(@rocks.size, spot => if is_mouth(spot) {
    0
  } else {
    @rocks[spot].strength
  })

  uncut = Cliff.new(@river.limit, rock)
  prove uncut.caps[middle] is :mouth
  uncut
}

fn is_mouth(spot: Spot) -> Bool {
  row_of(spot) < mouth_rows and (column_of(spot) - middle).abs() <= 1
}

spec fn are_evenly_spaced(bends: [Bend]) -> Bool {
  every at, bend in bends { (bend.row - (at + 1) * rows_between_bends).abs() <= 1 }
}

// The bends go left and right in turn.
fn choose_bends(edit rng: Rng, count: Size) -> List<Bend> {
  claim result.size == count and are_evenly_spaced(result)
  claim every bend in result { (bend.column - middle).abs() == 4 }

  var bends = List<Bend>(), side = if rng.chance(0.5) { 1 } else { -1 }
  for nth in 1..=count {
    bends.push(Bend { column: middle + 4 * side, row: nth * rows_between_bends + rng.below(3) - 1 })
    side = -side
  }

  bends
}

// The river is narrowest at its bends, and widest halfway between them.
fn channels_through(bends: [Bend]) -> List<Channel> {
  proved require are_evenly_spaced(bends)
  claim result.size == bends.size * rows_between_bends + rows_after_bends

  outlet = Bend { column: middle, row: bends.size * rows_between_bends + rows_after_bends }
  var channels = List<Channel>(), from = Bend { column: middle, row: 0 }
  for to in bends + [outlet] {
    for row in from.row..to.row {
      angle = pi * F64(row - from.row) / F64(to.row - from.row)
      channels.push(Channel {
        center: F64(from.column) + F64(to.column - from.column) * (1.0 - angle.cos()) / 2.0,
        half_width: 3.3 + 2.4 * angle.sin().powi(2),
      })
    }

    from = to
  }

  channels
}

// A village is three blocks by two, and reaches the valley's middle line, so the waterfall has
// to go around it.
fn homes_at(bend: Bend) -> List<Spot> {
  proved require (bend.column - middle).abs() == 4, bend.row < max_row
  claim result.size == 6
  claim every home in result { bend.row * width <= home < (bend.row + 2) * width }

  inward = (middle - bend.column).sign()
  var homes = List<Spot>()
  for row in bend.row..=bend.row + 1 {
    for steps in 4..=6 { homes.push(spot_at(bend.column + inward * steps, row)) }
  }

  homes
}

// This is negative in the riverbed.
fn steps_from_bank(channels: [Channel], spot: Spot) -> F64 {
  require spot < channels.size * width

  channel = channels[row_of(spot)]
  (F64(column_of(spot)) - channel.center).abs() - channel.half_width
}

fn lay_rocks(edit rng: Rng, channels: [Channel], villages: [Village]) -> List<Rock> {
  claim result.size == channels.size * width

  var rocks = List.filled_by(channels.size * width, spot => {
    if steps_from_bank(channels, spot) <= 1.5 { Rock.shale } else { Rock.sandstone }
  })

  for row in 4..channels.size by 3 {
    column = channels[row].center + 10.0 * rng.float() - 5.0
    rock: Rock = if rng.chance(0.55) { :clay } else { :sandstone }
    lay_bed(edit rocks, rock, column, F64(row), radius: 1.5 + 1.3 * rng.float())
  }

  // Villages grew up by springs in the clay, so the quickest way is the one that puts them at risk.
  for village in villages {
    for home in village.homes {
      lay_bed(edit rocks, :clay, F64(column_of(home)), F64(row_of(home)), radius: 2.0)
    }
  }

  // The valley's sides are granite. So is the odd pillar, which outlasts the rock around it and
  // then drops several blocks at once.
  for spot, edit rock in rocks {
    is_pillar = rng.chance(0.02)
    if is_pillar or steps_from_bank(channels, spot) > 3.5 { rock = :granite }
  }

  rocks
}

fn lay_bed(edit rocks: [Rock], rock: Rock, column: F64, row: F64, radius: F64) {
  for spot in 0..rocks.size {
    if (F64(column_of(spot)) - column).hypot(F64(row_of(spot)) - row) <= radius {
      rocks[spot] = rock
    }
  }
}
