// The lip of the waterfall: which blocks the river pours over, and how it's divided among them.
must only panic explicitly

import ./cliff { Cliff, Stream, has_gorge, is_breached }
import ./grid { Spot, distance, row_of, spot_at, width }

// The river abandons a ledge that's more than this many rows behind the head of the gorge.
const wet_rows = 2

const main_weight = 34

// A standing block that the river pours over, and the open spot next to it where the water lands.
pub data Ledge { block: Spot, pool: Spot }

// There's always a ledge, and they're in order from left to right, with at most one in a column.
// None is missing.
pub spec fn is_lip(lip: [Ledge], cliff: Cliff) -> Bool {
  0 < lip.size <= width
    and every ledge in lip { is_ledge(ledge, cliff) }
    and every at in 1..lip.size { lip[at - 1].block % width < lip[at].block % width }
    and every column in 0..width { is_served(lip, cliff, column) }
}

// If an open spot near the head of the gorge is in this column or the next, the column has a ledge.
pub spec fn is_served(lip: [Ledge], cliff: Cliff, column: Int) -> Bool {
  every spot in 0..cliff.caps.size {
    if is_wet(cliff, spot) and (spot % width - column).abs() <= 1 {
      any ledge in lip { ledge.block % width == column }
    }
  }
}

// An open spot that no part of the gorge is more than two rows ahead of.
pub spec fn is_wet(cliff: Cliff, spot: Int) -> Bool {
  0 <= spot < cliff.caps.size
    and cliff.caps[spot] is not :standing
    and is_uncut_beyond(cliff, spot / width + 2)
}

// A standing block beside an open pool. The water never runs upstream, and no part of the gorge is
// more than two rows ahead of the pool.
pub spec fn is_ledge(ledge: Ledge, cliff: Cliff) -> Bool {
  ledge.block < cliff.caps.size
    and ledge.pool < cliff.caps.size
    and cliff.caps[ledge.block] is :standing
    and cliff.caps[ledge.pool] is not :standing
    and distance(ledge.block, ledge.pool) == 1
    and ledge.block / width >= ledge.pool / width
    and is_uncut_beyond(cliff, ledge.pool / width + 2)
}

// Whether every block upstream of this row is standing.
pub spec fn is_uncut_beyond(cliff: Cliff, row: Int) -> Bool {
  every spot in 0..cliff.caps.size {
    if spot / width > row { cliff.caps[spot] is :standing }
  }
}

// The row furthest upstream that the gorge has reached.
pub fn head_row(cliff: Cliff) -> Size {
  proved require has_gorge(cliff)
  claim never panics
  claim is_uncut_beyond(cliff, result) and not is_uncut_beyond(cliff, result - 1)

  row_of(
    cliff.caps.find_last_where(cap => cap is not :standing) else panic("the river has no mouth")
  )
}

pub fn rows_to_lake(cliff: Cliff) -> Int {
  proved require cliff.caps.size % width == 0, has_gorge(cliff)
  claim result >= 0 and (result == 0) == is_breached(cliff)

  cliff.rows() - 1 - head_row(cliff)
}

// The gorge only grows, so the river will never again pour over a row before this one.
pub fn first_wet_row(cliff: Cliff) -> Size {
  proved require has_gorge(cliff)

  max(head_row(cliff) - wet_rows, 0)
}

pub fn ledges(cliff: Cliff) -> List<Ledge> {
  proved require cliff.caps.size % width == 0, has_gorge(cliff), not is_breached(cliff)
  claim never panics
  claim is_lip(result, cliff)

  head = head_row(cliff)
  pools = List.filled_by(width, column => pool_in(cliff, column, head))

  prove any column in 0..width { pools[column] is not none }

  var lip = List<Ledge>()
  for column, own_pool in pools {
    invariant every ledge in lip { is_ledge(ledge, cliff) and ledge.block % width < column }
    invariant every earlier in 0..column { is_served(lip, cliff, earlier) }

    if own_pool is some(pool) {
      lip.push(Ledge { block: pool + width, pool })
      continue
    }

    // Water also spills in over the gorge's side walls, which is how the waterfall can turn.
    neighbors = pools[max(column - 1, 0)..min(column + 2, width)].filter_map(pool => pool)
    if neighbors.max() is some(pool) {
      lip.push(Ledge { block: spot_at(column, row_of(pool)), pool })
    }
  }

  lip
}

// The open spot furthest upstream in this column, unless the river has left it behind.
fn pool_in(cliff: Cliff, column: Int, head: Size) -> Spot? {
  proved require 0 <= column < width, (head + 1) * width <= cliff.caps.size
  claim if result is some(pool) {
    pool % width == column
      and head - wet_rows <= pool / width <= head
      and cliff.caps[pool] is not :standing
  }

  claim every spot in 0..cliff.caps.size {
    if spot % width == column and head - wet_rows <= spot / width <= head {
      cliff.caps[spot] is :standing or (result is some(pool) and spot <= pool)
    }
  }

  for row in reverse max(head - wet_rows, 0)..=head {
    spot = spot_at(column, row)
    if cliff.caps[spot] is not :standing { return spot }
  }

  none
}

// Divides the flow along the lip, with the main current over the ledge at index `main`.
pub fn divide(flow: Size, lip: [Ledge], main: Size) -> List<Stream> {
  require main < lip.size
  proved require lip.size <= width, flow * main_weight <= Int.max_value()
  claim result.sum(stream => stream.units) == flow
  claim result.size == lip.size
  claim every at, stream in result {
    stream.ledge == lip[at].block and stream.pool == lip[at].pool
  }

  claim every stream in result { stream.units <= result[main].units }

  weights = List.filled_by(lip.size, at => weight_at(at - main))
  shares = rounded_shares(flow, weights)
  var streams = List.filled_by(lip.size, at => Stream {
    ledge: lip[at].block,
    pool: lip[at].pool,
    units: shares[at],
  })

  // The main current takes the units that rounding left over.
  streams[main].units += flow - shares.sum()
  streams
}

table weight_at(offset: Int) -> Size {
  0       => main_weight
  -1 or 1 => 2
  else    => 1
}

// Each share is rounded down.
fn rounded_shares(flow: Size, weights: [Size]) -> List<Size> {
  proved require weights.size <= width, flow * main_weight <= Int.max_value()
  proved require every weight in weights { 0 < weight <= main_weight }
  claim result.sum() <= flow

  total = weights.sum()
  weights.map(weight => flow * weight / total)
}
