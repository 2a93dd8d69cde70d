// What a leg is, and the check that decides whether one may be given to anybody.
import ./budget { Budget }
import ./farm { Step }
import ./penning
import ./plan { Errand, Plan, are_sound, can_be_done_safely, opens_the_way }
import ./trial

// An errand for which other groups may be shut in first. `seen_in` has a place for each group.
pub data Job { errand: Errand, seen_in: List<Size>, holding: List<Size> }

pub data Move { group: Size, to: Size }

// Where a group is when a move is made. To count it as `gone` is to assume nothing about it.
pub type Spot = unmoved | put_in(Size) | gone

pub fn Job.last_move(self) -> Move { Move { group: @errand.group, to: @errand.to } }

pub fn Job.stays(self, move: Move) -> Bool { move.to == @seen_in[move.group] }

// Lower is better.
pub fn Job.rank(self, move: Move) -> Int {
  if @stays(move) { return 0 }
  1 + (@holding.find(move.to) else panic("an earlier leg goes to a holding paddock"))
}

// The gates and the ranges are as they were before any leg.
pub fn Job.errand_for(self, move: Move, spots: [Spot]) -> Errand {
  Errand { ..@errand, group: move.group, from: @place_of(move.group, spots), to: move.to }
}

pub fn Job.place_of(self, group: Size, spots: [Spot]) -> Size {
  if spots[group] is :put_in(place) { place } else { @seen_in[group] }
}

// Takes a group to a place by `plan`, and shuts it in once it has arrived.
pub data Leg { group: Size, to: Size, plan: Plan, shut_behind: List<Step> }

pub fn Leg.along(errand: Errand, take plan: Plan, edit budget: Budget) -> Leg {
  (ground, arrived) = trial.replay(errand, plan.steps)
  shut_behind = penning.shut_behind(ground, arrived, edit budget)
  Leg { group: errand.group, to: errand.to, plan, shut_behind }
}

pub fn Leg.move(self) -> Move { Move { group: @group, to: @to } }

pub fn Leg.all_steps(self) -> List<Step> { @plan.steps + @shut_behind }

// ## What legs promise

// Stragglers count throughout, so shutting behind is safe even if no animal has kept up.
pub spec fn is_safe_leg(errand: Errand, leg: Leg) -> Bool {
  can_be_done_safely(errand, leg.plan.steps + leg.shut_behind) and opens_the_way(errand, leg.plan)
}

// The last leg is the errand's, and each of the others shuts a different group in where it was seen
// or in a holding paddock.
pub spec fn are_allowed(job: Job, legs: [Leg]) -> Bool {
  legs.size > 0
    and legs[legs.size - 1].group == job.errand.group
    and legs[legs.size - 1].to == job.errand.to
    and every at in 0..legs.size - 1 {
      (job.seen_in.get(legs[at].group) == some(legs[at].to)
          or any paddock in job.holding { paddock == legs[at].to })
        and every before in 0..at { legs[before].group != legs[at].group }
    }
}

// ## The checks

pub fn Leg.is_sound(self, errand: Errand) -> Bool {
  claim if result { is_safe_leg(errand, self) }

  are_sound(errand, @all_steps()) and plan.leaves_route_open(errand, @plan)
}

pub fn Job.allows(self, legs: [Leg]) -> Bool {
  claim result == are_allowed(self, legs)

  last = legs.last() else return false
  for at in 0..legs.size - 1 {
    leg = legs[at]
    if leg.to != @seen_in[leg.group] and not @holding.has(leg.to) { return false }
    for before in 0..at {
      if legs[before].group == leg.group { return false }
    }
  }

  last.group == @errand.group and last.to == @errand.to
}
