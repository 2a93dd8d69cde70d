// Works out the leg that `GET /plan` would lead to for a move, and how it leaves the farm.
import ./budget { Budget }
import ./farm { Position }
import ./legs { Job, Leg, Move, Spot }
import ./penning { Leeway }
import ./plan { Errand }
import ./roaming
import ./search
import ./tidy
import ./trial

// The farm between two legs.
pub data Stage { positions: List<Position>, ranges: List<List<Bool>>, spots: List<Spot> }

pub fn Stage.first(job: Job) -> Stage {
  spots = List.filled(job.seen_in.size, Spot.unmoved)
  Stage { positions: job.errand.positions, ranges: job.errand.ranges, spots }
}

fn Stage.bytes(self) -> Int { @positions.size + @ranges.sum(range => 60 + range.size) }

fn Stage.errand_for(self, job: Job, move: Move) -> Errand {
  Errand { ..job.errand_for(move, @spots), positions: @positions, ranges: @ranges }
}

// The job as it would be asked for now.
pub fn Stage.as_job(self, job: Job) -> Job {
  seen_in = List.filled_by(@spots.size, group => job.place_of(group, @spots))
  Job { errand: @errand_for(job, job.last_move()), seen_in, holding: job.holding }
}

// Whether a leg that leaves the group where it is could have any gate to move.
pub fn Stage.could_shut_in(self, group: Size, leeway: Leeway) -> Bool {
  leeway == :any_gate or @ranges[group].count(is_here => is_here) > 1
}

// The legs that have been worked out for one job, since many mornings begin in the same way.
pub data Stages {
  known: Map<(Stage, Move), (Leg, Stage)?> = Map(),
  known_variants: Map<(Stage, Move, Leeway), List<Leg>> = Map(),
}

// Returns none if there's no plan for the move.
pub fn Stages.after(
  edit self,
  job: Job,
  stage: Stage,
  move: Move,
  edit budget: Budget,
) -> (Leg, Stage)? {
  budget.exert(2)
  key = (copy stage, move)
  if @known.get(key) is some(known) { return copy known }

  // Both stages are kept here, and the caller keeps one more for a while.
  budget.keep(3 * stage.bytes())
  budget.exert(20)
  made = make(job, stage, move, edit budget)
  @known[key] = made
  made
}

// The same leg with each other `shut_behind` that the leeway allows, best first.
pub fn Stages.variants(
  edit self,
  job: Job,
  stage: Stage,
  leg: Leg,
  leeway: Leeway,
  edit budget: Budget,
) -> List<Leg> {
  if leeway == :no_gate { return [] }

  budget.exert(2)
  key = (copy stage, leg.move(), leeway)
  if @known_variants.get(key) is some(known) { return copy known }

  made = make_variants(job, stage, leg, leeway, edit budget)
  budget.keep(stage.bytes() + made.sum(other => 200 + 16 * other.all_steps().size))
  @known_variants[key] = made
  made
}

fn make_variants(
  job: Job,
  stage: Stage,
  leg: Leg,
  leeway: Leeway,
  edit budget: Budget,
) -> List<Leg> {
  (ground, arrived) = trial.replay(stage.errand_for(job, leg.move()), leg.plan.steps)
  all = Set.of(penning.every_shutting(ground, arrived, leeway, edit budget))
    .keys()
    .filter(steps => steps != leg.shut_behind)
    .map(steps => Leg { ..leg, shut_behind: steps })
  if leeway == :any_gate or all.is_empty() { return all }

  // Of the group's own gates, a turn only counts if it keeps somebody out of somewhere.
  var kept = List<Leg>(), outcomes: List<Stage> = [stage.after(job, leg)]
  for other in all {
    budget.exert(4 + outcomes.size)
    next = stage.after(job, other)
    if outcomes.any(better => better.is_as_tight_as(next)) { continue }
    outcomes.push(next)
    kept.push(other)
  }

  kept
}

fn Stage.is_as_tight_as(self, other: Stage) -> Bool {
  for group, range in @ranges {
    if not penning.is_among(range, other.ranges[group]) { return false }
  }

  true
}

fn make(job: Job, stage: Stage, move: Move, edit budget: Budget) -> (Leg, Stage)? {
  errand = stage.errand_for(job, move)
  budget.begin_plan()
  plan = try search.find_plan(errand, edit budget)

  // Tidying tries the steps without each one, and the final check takes each group through them.
  budget.exert_lightly(plan.steps.size * plan.steps.size)
  leg = Leg.along(errand, tidy.without_needless_steps(errand, plan), edit budget)
  budget.exert(leg.all_steps().size * stage.ranges.size / 2)
  (leg, stage.after(job, leg))
}

// The caller keeps it for a while. It isn't kept here, since a leg can have hundreds of variants.
pub fn Stage.after_variant(self, job: Job, leg: Leg, edit budget: Budget) -> Stage {
  budget.exert(4)
  budget.keep(@bytes())
  @after(job, leg)
}

fn Stage.after(self, job: Job, leg: Leg) -> Stage {
  (ground, end) = trial.replay(@errand_for(job, leg.move()), leg.all_steps())

  var ranges = List.filled_by(@ranges.size, group => end.range_of(group))
  ranges[leg.group] = List.filled_by(end.groups_at.size, place => place == leg.to)
  roaming.spread(ground.errand.farm, end.positions, edit ranges[leg.group])

  var spots = copy @spots
  spots[leg.group] = :put_in(leg.to)
  Stage { positions: end.positions, ranges, spots }
}
