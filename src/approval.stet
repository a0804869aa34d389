// Decides whether a pattern can be rigged in a bay.
import ./bay { Bay }
import ./pattern { Angle, Cell, Lashing, Pattern, Rod, Stack, Tier, cell_has_its_rods }

pub type Breach = above_load | no_eye
pub data Fault { lashing: Lashing, breach: Breach }
pub data Rejected { faults: List<Fault> }

pub spec fn has_container(bay: Bay, stack: Stack, tier: Tier) -> Bool {
  any load in bay.loads { load.stack == stack and tier <= load.height }
}

pub spec fn has_eye(bay: Bay, stack: Stack, tier: Tier, angle: Angle) -> Bool {
  any reach in bay.reaches {
    reach.stack == stack and reach.tier == tier and reach.min_angle <= angle <= reach.max_angle
  }
}

// Every rod has a container at one end, and an eye at the other.
pub spec fn can_be_rigged(bay: Bay, pattern: Pattern) -> Bool {
  every row in pattern.rows {
    every column, cell in row.cells {
      every rod: Rod {
        if cell.has(rod) {
          has_container(bay, pattern.stacks[column], row.tier)
            and has_eye(bay, pattern.stacks[column], row.tier, rod.angle)
        }
      }
    }
  }
}

// Only one of these can be saved or counted.
pub type Approved { pub readonly bay: Bay, pub readonly pattern: Pattern }
  claim can_be_rigged(@bay, @pattern)

// A rod above the load has to go whatever its angle is, so that's all that is said of it.
fn breach_by(bay: Bay, lashing: Lashing) -> Breach? {
  claim (result == some(Breach.above_load)) == not has_container(bay, lashing.stack, lashing.tier)
  claim if has_container(bay, lashing.stack, lashing.tier) {
    (result is none) == has_eye(bay, lashing.stack, lashing.tier, lashing.rod.angle)
  }

  if lashing.tier > bay.height(lashing.stack) { return :above_load }
  if bay.reach_for(lashing.stack, lashing.tier, lashing.rod.angle) is none { return :no_eye }
  none
}

// Fails with every rod that can't be rigged.
pub fn approve(bay: Bay, pattern: Pattern) -> Approved {
  claim succeeds == can_be_rigged(bay, pattern)
  claim if succeeds { result.bay == bay and result.pattern == pattern }

  lashings = pattern.lashings()
  var faults = List<Fault>()
  for at, lashing in lashings {
    invariant faults.is_empty()
      == every earlier in lashings[..at] { breach_by(bay, earlier) is none }

    if breach_by(bay, lashing) is some(breach) { faults.push(Fault { lashing, breach }) }
  }

  if not faults.is_empty() { fail Rejected { faults } }
  Approved { bay, pattern }
}

// The harm to avoid, from the gang's side: nobody is sent to hook a rod onto thin air.
pub proof fn no_rod_hangs_free(approved: Approved, stack: Stack, tier: Tier) {
  claim if approved.pattern.cell_at(stack, tier) != Cell {} {
    approved.bay.loads.any(load => load.stack == stack)
      and every load in approved.bay.loads { load.stack != stack or tier <= load.height }
  }

  cell_has_its_rods(approved.pattern.cell_at(stack, tier))
}
