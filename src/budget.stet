// Finding a safe route is NP-hard, so a search is given only so much work. If that runs out, it
// says so. It never takes that to mean that there's no plan.
import ./plan { Errand }

pub data TooTangled {}

// What one search for a plan may do. A unit is about the work of copying a trial and taking one
// step in it.
pub const plan_work = 500_000

// A morning takes many searches. Each starts `left` again, and `effort_left` limits them all.
// Effort follows time more closely than work does, which also stands for memory that a search soon
// frees.
pub data Budget {
  left: Int = plan_work,
  effort_left: Int = Int.max_value(),
  bytes_left: Int = 100_000_000,
}

// A step costs more on a larger farm, so this is a few seconds' worth on any.
pub fn Budget.for_morning(errand: Errand) -> Budget {
  (places, openings) = (errand.farm.is_road.size, errand.farm.openings.size)
  step_cost = 300 + openings + places * (1 + errand.ranges.size / 4)
  Budget { effort_left: 2_000_000_000 / step_cost }
}

pub fn Budget.spend(edit self, work: Int) {
  if work > @left { fail TooTangled {} }
  @left -= work
  @exert(1 + work / 12)
}

pub fn Budget.exert(edit self, effort: Int) {
  @effort_left -= effort
  if @effort_left < 0 { fail TooTangled {} }
}

// For a run of cheap things, such as steps that are all taken in one trial.
pub fn Budget.exert_lightly(edit self, count: Int) { @exert(1 + count / 32) }

// For what a morning's search keeps until it ends. It's an estimate, well under a request's limit.
pub fn Budget.keep(edit self, bytes: Int) {
  @bytes_left -= bytes
  if @bytes_left < 0 { fail TooTangled {} }
}
