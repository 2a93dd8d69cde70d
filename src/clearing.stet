// Looks for earlier legs that clear the way. This says which searches run, and in what order:
// 1. comparing.stet looks for the best legs of all.
// 2. Only if that gives up, placing.stet chooses paddocks leg by leg.
// Each is run with no leeway first, and then with more. What they share is in memory.stet.
import ./budget { Budget, TooTangled }
import ./comparing
import ./legs { Job, Leg }
import ./memory { Memory }
import ./penning { Leeway }
import ./placing

// Returns none only if no legs will do. The last one is the errand's.
pub fn find_legs(job: Job, edit budget: Budget) -> List<Leg>? {
  with_least_leeway(job, edit budget, comparing.best_legs) catch TooTangled(_) {
    budget.begin_placing()
    with_least_leeway(job, edit budget, placing.leg_by_leg)
  }
}

// A gate is turned to clear the way only if there would otherwise be no legs.
pub fn with_least_leeway(
  job: Job,
  edit budget: Budget,
  search: fn(Job, Leeway, edit Memory, edit Budget) -> List<Leg>? fails TooTangled,
) -> List<Leg>? {
  var memory = Memory(job)
  for leeway in [Leeway.no_gate, :own_gate] {
    if search(job, leeway, edit memory, edit budget) is some(legs) { return legs }
    if memory.is_all_explained or not job.errand.farm.has_swing_gates() { return none }
  }

  // There are no legs by the groups' own gates. Now and then it helps for one group's leg to turn a
  // gate for another, but on a large farm there are far too many ways to do that to try them all.
  budget.begin_last_look()
  search(job, :any_gate, edit memory, edit budget) catch TooTangled(_) { none }
}
