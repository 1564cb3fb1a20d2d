// What's put to the technician for confirmation.
import bytes { Bytes }
import ./catalog { Entry }
import ./chain { Chain, Target }
import ./planner
import ./reach { Reach, reach_of }

// No two plans have the same number, so a confirmation that names one can't be used for another.
pub type Plan { pub readonly number: Int, pub readonly chain: Chain, pub readonly reach: Reach }

pub Plan is Bytes

pub fn Plan.new(number: Int, entries: [Entry], target: Target) -> Plan {
  chain = planner.quickest_route(entries, Chain(target)).chain
  Plan { number, reach: reach_of(entries, chain), chain }
}
