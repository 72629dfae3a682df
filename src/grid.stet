// The valley is a grid of blocks, seen from above. Row 0 is at the river's mouth, and the last row
// holds back the lake.
must only panic explicitly

pub const width = 23

// A place on the grid, counted along each row in turn.
pub type Spot = Size

// The last row whose spots all fit in a Size.
pub const max_row = (1 << 56) / width - 1

pub fn spot_at(column: Int, row: Int) -> Spot {
  require 0 <= column < width, 0 <= row <= max_row

  row * width + column
}

pub fn column_of(spot: Spot) -> Size { spot % width }

pub fn row_of(spot: Spot) -> Size { spot / width }

// The steps along and across the valley. A diagonal takes two. Claims use this and not
// `steps_between`, so that a slip in the code can't change the rules too.
pub spec fn distance(a: Int, b: Int) -> Int {
  (a % width - b % width).abs() + (a / width - b / width).abs()
}

pub fn steps_between(a: Spot, b: Spot) -> Int {
  claim result == distance(a, b)

  (column_of(a) - column_of(b)).abs() + (row_of(a) - row_of(b)).abs()
}

expect steps_between(spot_at(3, 4), spot_at(4, 2)) == 3

// The end of one row isn't next to the start of the following one.
expect steps_between(spot_at(width - 1, 0), spot_at(0, 1)) == width
