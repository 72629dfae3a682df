// How far from the lip a turn can have any effect, and so which blocks can't fall. Only claims use
// these, and the code in `game` and `map` works the same things out for itself.
import ./cliff { Cliff, Stream, is_held, is_prop, water_near }
import ./grid { distance, width }
import ./lip { is_uncut_beyond }

// Whether a spot is within this many rows of those that the lip can be in, which are from two
// behind the head of the gorge to one ahead of it.
spec fn is_near_lip(cliff: Cliff, spot: Int, rows: Int) -> Bool {
  is_uncut_beyond(cliff, spot / width + rows + 2)
    and not is_uncut_beyond(cliff, spot / width - rows - 2)
}

// In the next turn, the water can only wear rock within the limit of a ledge.
spec fn can_wear(cliff: Cliff, spot: Int) -> Bool { is_near_lip(cliff, spot, cliff.limit) }

// That rock holds up blocks within the limit again, so no others can fall in that turn.
pub spec fn can_fall(cliff: Cliff, block: Int) -> Bool {
  is_near_lip(cliff, block, 2 * cliff.limit)
}

// What the panel calls "safe for good": a standing block with a prop that's too far downstream to
// wear. The head of the gorge never moves back, so it always will be.
pub spec fn is_safe(cliff: Cliff, block: Int) -> Bool {
  0 <= block < cliff.caps.size
    and cliff.caps[block] is :standing
    and any prop in 0..cliff.rock.size {
      is_prop(cliff.rock, prop, block, cliff.limit)
        and not is_uncut_beyond(cliff, prop / width + cliff.limit + 2)
    }
}

// `streams` have poured over the lip for one turn.
pub proof fn far_blocks_keep_standing(before: Cliff, after: Cliff, streams: [Stream]) {
  require after.limit == before.limit, after.caps.size == before.caps.size
  require every stream in streams { is_near_lip(before, stream.ledge, 0) }
  require every spot in 0..before.caps.size {
    before.rock[spot] - after.rock[spot] <= water_near(spot, streams, before.caps, before.limit)
  }

  require every spot in 0..before.caps.size {
    (after.caps[spot] is :standing)
      == (before.caps[spot] is :standing and is_held(after.rock, spot, after.limit))
  }

  claim every block in 0..before.caps.size {
    if is_safe(before, block) { is_safe(after, block) }
  }

  claim every block in 0..before.caps.size {
    if before.caps[block] is :standing and not can_fall(before, block) {
      after.caps[block] is :standing
    }
  }

  // Both kinds of block have a prop that's too far from every ledge to be worn.
  prove every prop in 0..before.caps.size {
    if not can_wear(before, prop) { after.rock[prop] >= before.rock[prop] }
  }
}
