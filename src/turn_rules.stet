// What one turn of a running game does, as `Game.advance` claims it. In each rule, `before` and
// `after` are the game on either side of the turn, and `streams` is the water that the screen
// showed.
import ./cliff {
  Stream, boulder_mass, is_ground_by, is_ground_from, is_held, unshielded_water, water_near,
  water_on, worn,
}
import ./game { Game }
import ./grid { width }
import ./reach { can_fall }
import ./sluice { state_after_turn }

// All that the lake supplies goes over the lip or into the store, and no other water does.
pub spec fn water_passes_sluice(before: Game, streams: [Stream], after: Game) -> Bool {
  streams.sum(stream => stream.units) + after.sluice.stored
      == before.valley.supply_in(before.year / 1000) + before.sluice.stored
    and after.sluice.state == state_after_turn(before.sluice, after.sluice.stored)
}

// The streams are just what wears the rock and grinds the boulders.
pub spec fn water_wears_and_grinds(before: Game, streams: [Stream], after: Game) -> Bool {
  cliff = before.cliff
  most_ground = if before.sluice.state is :flood { 6 } else { 3 }
  after.cliff.rock == worn(cliff.rock, streams, cliff.caps, cliff.limit)
    and every spot in 0..cliff.caps.size {
      if cliff.caps[spot] is :boulder(mass) {
        is_ground_by(min(water_on(spot, streams), most_ground), mass, after.cliff.caps[spot])
      }
    }
}

// Water that lands on a boulder is lost to the cliff, both in all and at each spot. These bounds
// follow from `worn`, but that goes through the same steps as the code, and could share a mistake
// with it. They rule out the harm without using it.
pub spec fn boulders_shield_rock(before: Game, streams: [Stream], after: Game) -> Bool {
  cliff = before.cliff
  cliff.rock.sum() - after.cliff.rock.sum() <= unshielded_water(streams, cliff.caps)
    and every spot in 0..cliff.rock.size {
      0
        <= cliff.rock[spot] - after.cliff.rock[spot]
        <= water_near(spot, streams, cliff.caps, cliff.limit)
    }
}

// The game never stalls: the main current wears some rock, or else grinds its boulder.
pub spec fn main_current_bites(before: Game, after: Game) -> Bool {
  pool = before.main_ledge().pool
  if before.cliff.caps[pool] is :boulder(_) {
    after.cliff.caps[pool] != before.cliff.caps[pool]
  } else {
    after.cliff.rock.sum() < before.cliff.rock.sum()
  }
}

// A block that stays supported stands, and one that doesn't becomes a whole boulder.
pub spec fn unheld_blocks_fall(before: Game, after: Game) -> Bool {
  every spot in 0..after.cliff.caps.size {
    if before.cliff.caps[spot] is :standing {
      after.cliff.caps[spot]
        == if is_held(after.cliff.rock, spot, after.valley.river.limit) {
          :standing
        } else {
          :boulder(boulder_mass)
        }
    } else {
      is_ground_from(before.cliff.caps[spot], after.cliff.caps[spot])
    }
  }
}

// No block falls far from the head of the gorge, which is what the map shows.
pub spec fn falls_are_near_lip(before: Game, after: Game) -> Bool {
  every spot in 0..before.cliff.caps.size {
    if before.cliff.caps[spot] is :standing and after.cliff.caps[spot] is not :standing {
      can_fall(before.cliff, spot)
    }
  }
}

// A fall is recorded with the year in which it happened, and the record is never changed.
pub spec fn falls_are_recorded(before: Game, after: Game) -> Bool {
  after.falls.size >= before.falls.size and every at, fall in after.falls {
    if at < before.falls.size { fall == before.falls[at] } else { fall.year == after.year }
  }
}

// The main current is on the ledge that's nearest to the column that it was in.
pub spec fn main_current_keeps_column(before: Game, after: Game) -> Bool {
  column = before.main_ledge().block % width
  every ledge in after.ledges {
    (after.ledges[after.main].block % width - column).abs() <= (ledge.block % width - column).abs()
  }
}
