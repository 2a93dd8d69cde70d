// What the tests of the searches for legs share.
import random
import ./advising { advise }
import ./budget { Budget }
import ./clearing
import ./legs { Job, Leg }
import ./placing
import ./sketch { places, random_sketch, sketch }

// The whole search seldom gets as far as placing on a small farm, so tests can also run that alone.
pub type Search = whole | placing_alone

pub fn legs_for(job: Job, by: Search = :whole) -> List<Leg>? {
  var budget = Budget.for_morning(job.errand)
  match by {
    :whole => clearing.find_legs(job, edit budget)
    :placing_alone => clearing.with_least_leeway(job, edit budget, placing.leg_by_leg)
  }
}

// Each earlier leg, as the letter where its group was seen and the one where it's put. `ways` and
// `groups` are as `sketch` reads them.
pub fn earlier(
  ways: Str,
  groups: Str,
  holding: Str,
  may_mix: [(Size, Size)] = [],
  by: Search = :whole,
) -> Text? {
  errand = sketch(ways, groups, may_mix)
  legs = try legs_for(Job { errand, seen_in: places(groups), holding: places(holding) }, by)
  legs[..legs.size - 1]
    .map(leg => "{Char(groups[leg.group])}{Char(u8(Int('A') + leg.to))}")
    .join(" ")
}

pub fn needs_clearing(job: Job) -> Bool {
  advise(job.errand) is :move_first(found) and found.walk_to() is none
}

// A small, tangled farm with up to three groups, and a few places for holding.
pub fn random_small_job(seed: Int) -> Job {
  var rng = random.new(seed + 1)
  errand = random_sketch(seed, 5 + seed % 8)
  holding = rng.sample(places("ABCDEFS"), Size(rng.between(1, 4)))
  Job { seen_in: places("ABC"[..errand.ranges.size]), errand, holding }
}
