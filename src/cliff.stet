// The rock: a hard cap on top of soft layers, and what falling water does to them.
//
// The soft rock near a cap block holds it up, and each spot of it that does so is called a prop.
// Water that pours over a block wears its props away, and it falls when the last of them has gone.
must only panic explicitly

import ./grid { Spot, distance, steps_between, width }

// How much water a boulder takes to grind down.
pub const boulder_mass = 60

// How many steps a cap block can be from soft rock and still stand.
pub type Limit = Int where 1 <= it <= 3

pub type Mass = Int where 1 <= it <= boulder_mass

// What has become of the cap at one spot. A boulder lies where its block fell, and ends as gravel.
// The river's mouth was open before the game began.
pub type Cap = standing | boulder(Mass) | gravel | mouth

// Water that pours over the block at `ledge`, and lands at `pool`.
pub data Stream { ledge: Spot, pool: Spot, units: Size }

pub type Cliff {
  pub readonly limit: Limit,
  // How much more water the soft rock at each spot can take. It's 0 where the rock is hollow.
  pub readonly rock: List<Size>,
  pub readonly caps: List<Cap>,
}
  claim @rock.size == @caps.size
  // No block is ever left hanging past the limit.
  claim every spot in 0..@caps.size {
    if @caps[spot] is :standing { is_held(@rock, spot, @limit) }
  }

// Whether there's soft rock anywhere within `limit` steps.
pub spec fn is_held(rock: [Size], block: Int, limit: Int) -> Bool {
  any spot in 0..rock.size { is_prop(rock, spot, block, limit) }
}

pub spec fn is_prop(rock: [Size], spot: Int, block: Int, limit: Int) -> Bool {
  0 <= spot < rock.size and rock[spot] > 0 and distance(spot, block) <= limit
}

// The river's mouth is wherever there's no rock.
pub fn Cliff.new(limit: Limit, take rock: List<Size>) -> Cliff {
  claim result.limit == limit
  claim result.rock == rock
  claim every spot, cap in result.caps {
    cap == if rock[spot] > 0 { :standing } else { :mouth }
  }

  caps = rock.map(strength => if strength > 0 { Cap.standing } else { Cap.mouth })
  Cliff { limit, rock, caps }
}

// Whether any of the cap is open, which gives the water somewhere to land.
pub spec fn has_gorge(cliff: Cliff) -> Bool {
  any spot in 0..cliff.caps.size { cliff.caps[spot] is not :standing }
}

// Whether any of the last row, which holds back the lake, is down.
pub spec fn is_breached(cliff: Cliff) -> Bool {
  any spot in 0..cliff.caps.size {
    spot >= cliff.caps.size - width and cliff.caps[spot] is not :standing
  }
}

pub fn Cliff.rows(self) -> Size { @caps.size / width }

pub fn Cliff.boulder_count(self) -> Size { @caps.count(cap => cap is :boulder(_)) }

pub fn Cliff.props(self, block: Spot) -> List<Spot> { props_of(@rock, block, @limit) }

// The steps from a standing block to its nearest prop, which is 0 if it rests on solid rock.
pub fn Cliff.overhang(self, block: Spot) -> Int {
  require block < @caps.size, @caps[block] is :standing
  claim 0 <= result <= @limit
  claim is_held(@rock, block, result) and not is_held(@rock, block, result - 1)

  var steps = 0
  while steps < @limit and not has_prop(@rock, block, steps) { steps += 1 }
  steps
}

// The prop that water over this block wears first: the nearest, and of those the weakest.
pub fn Cliff.next_prop(self, block: Spot) -> Spot? { first_prop(@rock, block, @limit) }

// Pours the streams for one turn, and returns the blocks that fell. A boulder loses no more than
// `max_grinding`, however much water lands on it.
pub fn Cliff.erode(edit self, streams: [Stream], max_grinding: Size) -> List<Spot> {
  proved require every stream in streams { stream.pool < @caps.size }
  proved require streams.size <= width
  claim @limit == old @limit and @caps.size == old @caps.size

  // A block that has lost its support becomes one whole boulder, and any other stays standing.
  claim every spot in 0..@caps.size {
    if (old @caps)[spot] is :standing {
      @caps[spot] == if is_held(@rock, spot, @limit) { :standing } else { :boulder(boulder_mass) }
    } else {
      is_ground_from((old @caps)[spot], @caps[spot])
    }
  }

  // The result lists each block that fell, once.
  claim every spot in 0..@caps.size {
    result.count(block => block == spot)
      == if (old @caps)[spot] is :standing and @caps[spot] is not :standing { 1 } else { 0 }
  }

  claim @caps.count(cap => is_rubble(cap)) == (old @caps).count(cap => is_rubble(cap)) + result.size
  claim if result.is_empty() {
    every spot in 0..@caps.size {
      (@caps[spot] is :standing) == ((old @caps)[spot] is :standing)
    }
  }

  // Only water that lands on a boulder grinds it, and by no more than the maximum.
  claim every spot in 0..@caps.size {
    if (old @caps)[spot] is :boulder(mass) {
      is_ground_by(min(water_on(spot, streams), max_grinding), mass, @caps[spot])
    }
  }

  claim @rock == worn(old @rock, streams, old @caps, @limit)

  // Rock never grows back, and only loses as much as the water that gets past the boulders.
  claim every spot in 0..@rock.size {
    0 <= (old @rock)[spot] - @rock[spot] <= water_near(spot, streams, old @caps, @limit)
  }

  claim (old @rock).sum() - @rock.sum() <= unshielded_water(streams, old @caps)
  claim if is_cutting(streams, old @rock, old @caps, @limit) { @rock.sum() < (old @rock).sum() }

  has_lost_prop = wear(edit @rock, streams, @caps, @limit)
  grind(edit @caps, streams, max_grinding)
  if has_lost_prop { collapse(edit @caps, @rock, @limit) } else { [] }
}

pub spec fn is_rubble(cap: Cap) -> Bool { cap is :boulder(_) | :gravel }

// A boulder can only shrink or turn to gravel, and nothing else that's down changes.
pub spec fn is_ground_from(before: Cap, after: Cap) -> Bool {
  match before {
    :boulder(mass) => after is :gravel or (after is :boulder(left) and left <= mass)
    else => after == before
  }
}

pub spec fn is_ground_by(loss: Int, mass: Int, after: Cap) -> Bool {
  left = mass - loss
  if left > 0 { after is :boulder(now) and now == left } else { after is :gravel }
}

pub spec fn water_on(pool: Int, streams: [Stream]) -> Int {
  claim every stream in streams {
    if stream.pool == pool { result >= stream.units }
  }

  streams.filter(stream => stream.pool == pool).sum(stream => stream.units)
}

pub spec fn is_shielded(stream: Stream, caps: [Cap]) -> Bool {
  stream.pool < caps.size and caps[stream.pool] is :boulder(_)
}

pub spec fn unshielded_water(streams: [Stream], caps: [Cap]) -> Int {
  streams.sum(stream => if is_shielded(stream, caps) { 0 } else { stream.units })
}

// The unshielded water that pours over the blocks that this spot could hold up.
pub spec fn water_near(spot: Int, streams: [Stream], caps: [Cap], limit: Int) -> Int {
  streams.sum(stream => {
    if is_shielded(stream, caps) or distance(spot, stream.ledge) > limit { 0 } else { stream.units }
  })
}

// Whether any water gets past the boulders, from a ledge that has a prop.
pub spec fn is_cutting(streams: [Stream], rock: [Size], caps: [Cap], limit: Int) -> Bool {
  any stream in streams {
    stream.units > 0 and not is_shielded(stream, caps) and is_held(rock, stream.ledge, limit)
  }
}

// The rock after a turn. A stream that lands on a boulder does nothing to it, and each of the
// others in order takes its units from one prop of its ledge.
pub spec fn worn(rock: [Size], streams: [Stream], caps: [Cap], limit: Int) -> [Size] {
  claim result.size == rock.size

  stream = streams.last() else return rock
  before = worn(rock, streams[..streams.size - 1], caps, limit)
  if is_shielded(stream, caps) { return before }

  prop = range_list(0, before.size)
      .find_where(spot => is_worn_first(before, spot, stream.ledge, limit))
    else return before
  before.with_item_at(prop, max(before[prop] - stream.units, 0))
}

// The nearest prop is worn first, then the weakest, and then the one that's first on the grid.
pub spec fn is_worn_first(rock: [Size], prop: Int, block: Int, limit: Int) -> Bool {
  is_prop(rock, prop, block, limit) and every other in 0..rock.size {
    if is_prop(rock, other, block, limit) {
      (distance(prop, block), rock[prop], prop) <= (distance(other, block), rock[other], other)
    }
  }
}

// Returns whether any prop was worn right through.
fn wear(edit rock: [Size], streams: [Stream], caps: [Cap], limit: Limit) -> Bool {
  proved require every stream in streams { stream.pool < caps.size }
  claim result or every spot in 0..rock.size { (rock[spot] > 0) == ((old rock)[spot] > 0) }
  claim rock == worn(old rock, streams, caps, limit)
  claim every spot in 0..rock.size {
    0 <= (old rock)[spot] - rock[spot] <= water_near(spot, streams, caps, limit)
  }

  claim (old rock).sum() - rock.sum() <= unshielded_water(streams, caps)
  claim if is_cutting(streams, old rock, caps, limit) { rock.sum() < (old rock).sum() }

  var has_lost_prop = false
  for stream in streams {
    if caps[stream.pool] is :boulder(_) { continue }

    // An earlier stream may have just taken this ledge's last prop.
    prop = first_prop(rock, stream.ledge, limit) else continue
    rock[prop] -= min(stream.units, rock[prop])
    if rock[prop] == 0 { has_lost_prop = true }
  }

  has_lost_prop
}

fn grind(edit caps: [Cap], streams: [Stream], max_grinding: Size) {
  proved require streams.size <= width
  claim caps.count(cap => is_rubble(cap)) == (old caps).count(cap => is_rubble(cap))
  claim every spot in 0..caps.size { is_ground_from((old caps)[spot], caps[spot]) }
  claim every spot in 0..caps.size {
    if (old caps)[spot] is :boulder(mass) {
      is_ground_by(min(water_on(spot, streams), max_grinding), mass, caps[spot])
    }
  }

  for spot in 0..caps.size {
    if caps[spot] is :boulder(mass) {
      water = streams.filter(stream => stream.pool == spot).sum(stream => stream.units)
      left = mass - min(water, max_grinding)
      caps[spot] = if left > 0 { :boulder(left) } else { :gravel }
    }
  }
}

fn collapse(edit caps: [Cap], rock: [Size], limit: Limit) -> List<Spot> {
  require caps.size == rock.size
  claim every spot in 0..caps.size {
    caps[spot]
      == if (old caps)[spot] is :standing and not is_held(rock, spot, limit) {
        :boulder(boulder_mass)
      } else {
        (old caps)[spot]
      }
  }

  claim every spot in 0..caps.size {
    result.count(block => block == spot) == if caps[spot] == (old caps)[spot] { 0 } else { 1 }
  }

  claim caps.count(cap => is_rubble(cap)) == (old caps).count(cap => is_rubble(cap)) + result.size

  var fallen = List<Spot>()
  for block in 0..caps.size {
    if caps[block] is :standing and not has_prop(rock, block, limit) {
      caps[block] = :boulder(boulder_mass)
      fallen.push(block)
    }
  }

  fallen
}

fn has_prop(rock: [Size], block: Spot, limit: Int) -> Bool {
  require block < rock.size, 0 <= limit <= 3
  claim result == is_held(rock, block, limit)

  // Most of the valley is untouched, so this saves most of the searching.
  if rock[block] > 0 { return true }

  for spot in max(block - limit * width, 0)..min(block + limit * width + 1, rock.size) {
    if rock[spot] > 0 and steps_between(spot, block) <= limit { return true }
  }

  false
}

fn first_prop(rock: [Size], block: Spot, limit: Limit) -> Spot? {
  claim (result is not none) == is_held(rock, block, limit)
  claim if result is some(prop) { is_worn_first(rock, prop, block, limit) }

  props_of(rock, block, limit).min_by(prop => (steps_between(prop, block), rock[prop]))
}

fn props_of(rock: [Size], block: Spot, limit: Int) -> List<Spot> {
  require 0 <= limit <= 3
  claim result.is_empty() == not is_held(rock, block, limit)
  claim every prop in result { is_prop(rock, prop, block, limit) }
  claim every spot in 0..rock.size {
    if is_prop(rock, spot, block, limit) { result.has(spot) }
  }

  claim every at in 0..result.size {
    every later in at + 1..result.size { result[at] < result[later] }
  }

  var props = List<Spot>()
  for spot in max(block - limit * width, 0)..min(block + limit * width + 1, rock.size) {
    if rock[spot] > 0 and steps_between(spot, block) <= limit { props.push(spot) }
  }

  props
}
