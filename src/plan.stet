// What's put to the technician for confirmation.
import bytes { Bytes }
import ./catalog { Entry }
import ./chain { Chain, passes }
import ./piece { Piece }
import ./planner { Route }
import ./reach { Reach, reach_of }

pub type Plan {
  // No two plans have the same number, so a confirmation of one can't be used for another.
  pub readonly number: Int,
  pub readonly chain: Chain,
  pub readonly kept: Size,  // How many of its steps were loaded under earlier plans.
  pub readonly reach: Reach,
}
  // A log that it gives or ends with is loaded whole, or else right up to the moment. So a stop
  // that was made for an earlier moment can't leave out a transaction that `reach` counts.
  claim @chain.stops_only_at_target(from: min(@kept, @chain.steps.size - 1))

pub Plan is Bytes

pub fn Plan.new(number: Int, entries: [Entry], loaded: Chain) -> Plan {
  claim result.reach == reach_of(entries, result.chain)

  Route { chain, kept } = planner.quickest_route(entries, loaded)
  Plan { number, reach: reach_of(entries, chain), chain, kept }
}

// Whether a new piece shows that a plan which was said to reach its moment doesn't, as one with the
// same date and a later transaction does.
pub fn Plan.is_disproved_by(self, piece: Piece) -> Bool {
  @reach is :exact
    and @chain.steps.last()?.piece is some(end)
    and piece.last > end.last
    and not passes(piece, @chain.target)
}

// Whether a piece shows that the plan reaches its time, by having nothing more than the plan does
// at that time or a later one. The plan needn't load it.
pub fn Plan.is_supported_by(self, piece: Piece) -> Bool {
  @reach is :exact
    and @chain.target is :time(moment)
    and @chain.steps.last()?.piece is some(end)
    and piece.as_of >= moment
    and piece.last <= end.last
}
