// The sluice at the lake, which can hold the river back, and let it go later as a flood.
must only panic explicitly

import ./valley { River }

// These are multiples of the river's usual flow.
const stored_flows = 30
const flood_flows = 2

// A shut sluice lets one part in this many through.
const trickle_parts = 4

pub type State = open | shut | flood

// `shut` holds the river back, and `release` lets it go.
pub type Lever = shut | release

pub type Sluice {
  pub readonly river: River,
  pub readonly state: State = :open,
  pub readonly stored: Size = 0,
}
  // The store is never below empty or above full, and no water is stranded behind an open sluice.
  claim match @state {
    :open => @stored == 0
    :shut => 0 <= @stored < 30 * @river.usual_flow
    :flood => 0 < @stored <= 30 * @river.usual_flow
  }

pub fn Sluice.new(river: River) -> Sluice { Sluice { river } }

pub fn Sluice.capacity(self) -> Size { stored_flows * @river.usual_flow }

pub fn Sluice.is_nearly_full(self) -> Bool { 4 * @stored >= 3 * @capacity() }

// The water that passes in the next turn, if the lake supplies this much.
pub fn Sluice.flow(self, supply: Size) -> Int {
  claim result == match @state {
    :open => supply
    :shut => supply / 4 + max(@stored + (supply - supply / 4) - 30 * @river.usual_flow, 0)
    :flood => supply + min(2 * @river.usual_flow, @stored)
  }

  match @state {
    :open => supply
    :shut => max(supply / trickle_parts, supply - (@capacity() - @stored))
    :flood => supply + min(flood_flows * @river.usual_flow, @stored)
  }
}

// Lets one turn's water through.
pub fn Sluice.pass(edit self, supply: Size) {
  claim @river == old @river
  claim @stored + (old self).flow(supply) == old @stored + supply
  claim @state == state_after_turn(old self, @stored)

  capacity = @capacity()
  @stored += supply - @flow(supply)
  match @state {
    :open => {}
    :shut => if @stored == capacity { @state = :flood }
    :flood => if @stored == 0 { @state = :open }
  }
}

pub fn Sluice.pull(edit self, lever: Lever) {
  claim @river == old @river and @stored == old @stored
  claim @state == state_after_pull(old self, lever)

  match lever {
    :shut => if @state is :open { @state = :shut }
    :release => if @state is :shut {
      @state = if @stored == 0 { :open } else { :flood }
    }
  }
}

// It bursts when it's full, and a flood lasts until it's empty.
pub spec fn state_after_turn(before: Sluice, stored: Int) -> State {
  match before.state {
    :open => :open
    :shut => if stored == 30 * before.river.usual_flow { :flood } else { :shut }
    :flood => if stored == 0 { :open } else { :flood }
  }
}

pub spec fn state_after_pull(before: Sluice, lever: Lever) -> State {
  match (before.state, lever) {
    (:open, :shut) => :shut
    (:shut, :release) => if before.stored > 0 { :flood } else { :open }
    else => before.state
  }
}
