// What both searches for legs work with. Each has its own, and keeps it from one leeway to the
// next.
import ./budget { Budget, TooTangled }
import ./legs { Job, Leg }
import ./outlook { Outlook }
import ./penning { Leeway }
import ./stages { Stage, Stages }
import ./trial { Ground }

pub data Memory {
  ground: Ground,  // the job's, before any leg
  outlook: Outlook = Outlook {},
  stages: Stages = Stages {},
  is_all_explained: Bool = true,  // by blocks, which hold however the groups are shut in
}

pub fn Memory.new(job: Job) -> Memory { Memory { ground: Ground(job.errand) } }

// Legs that begin with this one, which takes the farm from `stage` to `next`. `finish` looks for
// the rest. The usual leg comes first, so a gate is turned to clear the way only if it has to be.
pub fn Memory.legs_beginning_with(
  edit self,
  job: Job,
  stage: Stage,
  leg: Leg,
  next: Stage,
  leeway: Leeway,
  edit budget: Budget,
  finish: fn(Stage, edit Memory, edit Budget) -> List<Leg>? fails TooTangled,
) -> List<Leg>? {
  if finish(next, edit self, edit budget) is some(rest) { return [leg] + rest }

  for variant in @stages.variants(job, stage, leg, leeway, edit budget) {
    turned = stage.after_variant(job, variant, edit budget)
    if finish(turned, edit self, edit budget) is some(rest) { return [variant] + rest }
  }

  none
}
