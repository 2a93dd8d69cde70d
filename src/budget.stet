// Everything that limits a request's searches. Finding a safe route is NP-hard, so a search that
// reaches a limit fails with TooTangled. It never takes that to mean that there's no plan.
//
// The limits count tries and not time, so the same farm always gets the same answer. Changing any
// number here, or what a search is charged, changes which farms get `too_tangled`.
import ./plan { Errand }

pub data TooTangled {}

// `GET /plan` is limited by work alone. `GET /moves` first does all that `GET /plan` does, and then
// has a budget for the morning, which takes many searches for a plan. Each of those begins with new
// work, while effort and bytes limit them all together.
pub type Budget {
  work_left: Int,    // A unit is about the work of copying a trial and taking one step in it.
  effort_left: Int,  // It follows time more closely than work, which also stands for memory.
  bytes_left: Int = kept_bytes,
  spare_effort: Int,  // for placing, if comparing gives up
}

// ## The limits

// What all of the searches for one piece of advice may do, or the search for one leg's plan.
const plan_work = 500_000

// A glance looks for a block. A missed one only costs time, so it's not worth a long search.
const glance_work = 10_000

// A morning's effort, times what a step costs on its farm. It's a few seconds' worth on any.
const morning_cost = 2_000_000_000

// What a search for legs may keep until it ends. It's an estimate, so it's well under the 256 MiB
// that a request may use.
const kept_bytes = 100_000_000

// Placing gets what comparing left, and a third of the morning's effort besides. That's enough for
// the crowded dairies that we draw, and more would make the largest maps slower to give up.
const spare_effort_divisor = 3

// The last look gets a quarter of the effort that's left. It seldom finds legs, and on a large farm
// it uses all that it's given, so a `no_room` shouldn't have to wait for the whole of it.
const last_look_divisor = 4

// How many legs a cast may try before the others have their turn. With no such limit, placing gives
// up on about 1 drawn crowded dairy in 100. The size isn't delicate. It's well above the 8 or so
// that a cast tries if nothing goes wrong, so one that would work is seldom passed over for a
// larger one.
pub const first_try_legs = 400

// Each later try of a cast starts again, with this many times as many legs. So the tries that were
// cut short add up to less than a seventh of what the last one may take.
pub const retry_growth = 8

// ## Starting

// Tests pass less work, to make a search give up.
pub fn Budget.for_plan(work: Int = plan_work) -> Budget {
  Budget { work_left: work, effort_left: Int.max_value(), spare_effort: 0 }
}

pub fn Budget.for_morning(errand: Errand) -> Budget {
  (places, openings) = (errand.farm.is_road.size, errand.farm.openings.size)
  step_cost = 300 + openings + places * (1 + errand.ranges.size / 4)
  Budget.with_effort(morning_cost / step_cost)
}

pub fn Budget.with_effort(effort: Int) -> Budget {
  Budget { work_left: plan_work, effort_left: effort, spare_effort: effort / spare_effort_divisor }
}

// ## The parts of a morning

pub fn Budget.begin_plan(edit self) { @work_left = plan_work }

pub fn Budget.begin_glance(edit self) { @work_left = glance_work }

// Comparing has given up, and what it kept has been freed.
pub fn Budget.begin_placing(edit self) {
  self = Budget { work_left: plan_work, effort_left: @effort_left + @spare_effort, spare_effort: 0 }
}

// The last look is for legs that turn a gate away from their pens.
pub fn Budget.begin_last_look(edit self) { @effort_left /= last_look_divisor }

// ## Spending

pub fn Budget.spend(edit self, work: Int) {
  if work > @work_left { fail TooTangled {} }
  @work_left -= work
  @exert(1 + work / 12)
}

pub fn Budget.exert(edit self, effort: Int) {
  @effort_left -= effort
  if @effort_left < 0 { fail TooTangled {} }
}

// For a run of cheap things, such as steps that are all taken in one trial.
pub fn Budget.exert_lightly(edit self, count: Int) { @exert(1 + count / 32) }

// For what a morning's search keeps until it ends.
pub fn Budget.keep(edit self, bytes: Int) {
  @bytes_left -= bytes
  if @bytes_left < 0 { fail TooTangled {} }
}
