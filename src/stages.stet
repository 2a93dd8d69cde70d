// Works out the leg that `GET /plan` would lead to for a move, and how it leaves the farm.
import ./budget { Budget, plan_work }
import ./farm { Position }
import ./legs { Job, Leg, Move, Spot }
import ./plan { Errand }
import ./roaming
import ./search
import ./tidy
import ./trial { Ground }

// The farm between two legs.
pub data Stage { positions: List<Position>, ranges: List<List<Bool>>, spots: List<Spot> }

pub fn Stage.first(job: Job) -> Stage {
  spots = List.filled(job.seen_in.size, Spot.unmoved)
  Stage { positions: job.errand.positions, ranges: job.errand.ranges, spots }
}

// The legs that have been worked out for one job, since many mornings begin in the same way.
pub data Stages { known: Map<(Stage, Move), (Leg, Stage)?> = Map() }

// Returns none if there's no plan for the move.
pub fn Stages.after(
  edit self,
  job: Job,
  stage: Stage,
  move: Move,
  edit budget: Budget,
) -> (Leg, Stage)? {
  budget.exert(2)
  key = (copy stage, move)
  if @known.get(key) is some(known) { return copy known }

  // Both stages are kept here, and the caller keeps one more for a while.
  budget.keep(3 * (stage.positions.size + stage.ranges.sum(range => 60 + range.size)))
  budget.exert(20)
  made = make(job, stage, move, edit budget)
  @known[key] = made
  made
}

fn make(job: Job, stage: Stage, move: Move, edit budget: Budget) -> (Leg, Stage)? {
  errand = Errand {
    ..job.errand_for(move, stage.spots),
    positions: stage.positions,
    ranges: stage.ranges,
  }

  budget.left = plan_work
  plan = try search.find_plan(errand, edit budget)

  // Tidying tries the steps without each one, and the final check takes each group through them.
  budget.exert_lightly(plan.steps.size * plan.steps.size)
  leg = Leg.along(errand, tidy.without_needless_steps(errand, plan), edit budget)
  steps = leg.all_steps()
  budget.exert(steps.size * stage.ranges.size / 2)

  ground = Ground(errand)
  start = ground.start() else panic("a leg can't begin in danger")
  end = start.after(ground, steps) else panic("a leg has to be safe")

  var ranges = List.filled_by(stage.ranges.size, group => end.range_of(group))
  ranges[move.group] = List.filled_by(end.groups_at.size, place => place == move.to)
  roaming.spread(errand.farm, end.positions, edit ranges[move.group])

  var spots = copy stage.spots
  spots[move.group] = :put_in(move.to)
  (leg, Stage { positions: end.positions, ranges, spots })
}
