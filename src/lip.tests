import ./grid { column_of }

// Makes a cliff from a picture of its left side, with upstream at the top. A dot is open.
fn pictured(lines: [Str]) -> Cliff {
  var rock = List<Size>.filled(lines.size * width, 10)
  for row, line in lines.reversed() {
    for column, mark in line.bytes {
      if mark == '.' { rock[spot_at(column, row)] = 0 }
    }
  }

  Cliff.new(2, rock)
}

// Returns the column and row of each ledge's block, and then of its pool.
fn lip_of(lines: [Str]) -> List<Text> {
  ledges(pictured(lines)).map(ledge => {
    "{column_of(ledge.block)},{row_of(ledge.block)} > {column_of(ledge.pool)},{row_of(ledge.pool)}"
  })
}

fn units_along(flow: Size, count: Size, main: Size) -> List<Size> {
  lip = List.filled_by(count, at => Ledge { block: at + width, pool: at })
  divide(flow, lip, main).map(stream => stream.units)
}

test "the lip is the head of the gorge and its two side walls" {
  expect lip_of(["####", "#.##", "#..#"]) == ["0,1 > 1,1", "1,2 > 1,1", "2,1 > 2,0", "3,0 > 2,0"]
}

test "a ledge dries up when it's three rows behind" {
  expect lip_of(["####", ".###", ".###", "...#"]).size == 4
  expect lip_of(["####", ".###", ".###", ".###", "...#"]) == ["0,4 > 0,3", "1,3 > 0,3"]
}

test "a wall between two arms spills into the one that's further upstream" {
  expect lip_of(["####", ".###", ".#.#"])[1] == "1,1 > 0,1"
}

test "the lip ends at the side of the valley" {
  expect lip_of(["#", "######################."]) == ["21,0 > 22,0", "22,1 > 22,0"]
}

test units_along {
  100, 5, 2 => [2, 5, 86, 5, 2]
  100, 5, 0 => [89, 5, 2, 2, 2]
  100, 1, 0 => [100]
  7, 3, 1   => [0, 7, 0]
  0, 2, 1   => [0, 0]
}
