// The lip of the waterfall: which blocks the river pours over, and how it's divided among them.
import ./cliff { Cliff, Stream }
import ./grid { Spot, row_of, spot_at, width }

// The river abandons a ledge that's more than this many rows behind the head of the gorge.
const wet_rows = 2

const main_weight = 34

// A standing block that the river pours over, and the open spot next to it where the water lands.
pub data Ledge { block: Spot, pool: Spot }

// The row furthest upstream that the gorge has reached.
pub fn head_row(cliff: Cliff) -> Size {
  row_of(
    cliff.caps.find_last_where(cap => cap is not :standing) else panic("the river has no mouth")
  )
}

// The gorge only grows, so the river will never again pour over a row before this one.
pub fn first_wet_row(cliff: Cliff) -> Size { max(head_row(cliff) - wet_rows, 0) }

// Returns the lip from left to right, with at most one ledge in a column. The gorge mustn't have
// reached the last row.
pub fn ledges(cliff: Cliff) -> List<Ledge> {
  head = head_row(cliff)
  pools = List.filled_by(width, column => pool_in(cliff, column, head))

  var lip = List<Ledge>()
  for column, own_pool in pools {
    if own_pool is some(pool) {
      lip.push(Ledge { block: pool + width, pool })
      continue
    }

    // Water also spills in over the gorge's side walls, which is how the waterfall can turn.
    neighbors = pools[max(column - 1, 0)..min(column + 2, width)].filter_map(pool => pool)
    if neighbors.max() is some(pool) {
      lip.push(Ledge { block: spot_at(column, row_of(pool)), pool })
    }
  }

  lip
}

// The open spot furthest upstream in this column, unless the river has left it behind.
fn pool_in(cliff: Cliff, column: Int, head: Size) -> Spot? {
  for row in reverse max(head - wet_rows, 0)..=head {
    spot = spot_at(column, row)
    if cliff.caps[spot] is not :standing { return spot }
  }

  none
}

// Divides the flow along the lip, with the main current over the ledge at index `main`.
pub fn divide(flow: Size, lip: [Ledge], main: Size) -> List<Stream> {
  require main < lip.size
  claim result.sum(stream => stream.units) == flow
  claim result.size == lip.size
  claim every at, stream in result {
    stream.ledge == lip[at].block and stream.pool == lip[at].pool
  }

  claim every stream in result { stream.units <= result[main].units }

  weights = List.filled_by(lip.size, at => weight_at(at - main))
  shares = rounded_shares(flow, weights)
  var streams = List.filled_by(lip.size, at => Stream {
    ledge: lip[at].block,
    pool: lip[at].pool,
    units: shares[at],
  })

  // The main current takes the units that rounding left over.
  streams[main].units += flow - shares.sum()
  streams
}

table weight_at(offset: Int) -> Size {
  0       => main_weight
  -1 or 1 => 2
  else    => 1
}

// Each share is rounded down.
fn rounded_shares(flow: Size, weights: [Size]) -> List<Size> {
  total = weights.sum()
  weights.map(weight => flow * weight / total)
}
