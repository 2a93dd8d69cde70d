// Says when a move can't be made, whatever the legs before it did to the gates, and who is to
// blame.
//
// To a group that has had no leg, the earlier legs are just safe steps, which one plan could take
// too. A group that has had one is at least in the place where it was put. So if there's no plan
// from the farm as it is now, with those groups as latecomers, there's none after any such legs.
import ./budget { Budget, TooTangled }
import ./legs { Job, Move, Spot }
import ./plan { Plan }
import ./search
import ./trial { Ground, Latecomer }

// A move can't be made while each of these groups is in its spot, wherever the others are.
pub data Block { culprits: List<(Size, Spot)> }

// What has been found out about one job. A few blocks explain most of its failures.
pub data Outlook {
  blocks: Map<Move, List<Block>> = Map(),
  unblocked: Set<(Move, List<Spot>)> = Set(),
  plans: Map<Move, List<Plan>> = Map(),
}

// `spots` has one for each group.
pub fn Outlook.known_blocks(
  self,
  job: Job,
  move: Move,
  spots: [Spot],
  edit budget: Budget,
) -> List<Block> {
  known = @blocks.get(move) else return []
  budget.exert_lightly(known.size)
  known.filter(block => block.holds(job, spots))
}

// If this finds no block, the move may still turn out to be unsafe.
pub fn Outlook.block(
  edit self,
  job: Job,
  move: Move,
  spots: [Spot],
  edit budget: Budget,
) -> Block? {
  if @known_blocks(job, move, spots, edit budget).first() is some(block) { return block }
  if @unblocked.has((move, copy spots)) { return none }

  if @might_work(job, move, spots, edit budget) {
    budget.keep(100 + 16 * spots.size)
    @unblocked.add((move, copy spots))
    return none
  }

  block = @narrowed(job, move, spots, edit budget)
  @blocks.get_or_insert(move, []).push(block)
  block
}

// A group that hasn't moved is at least where it was seen.
fn Block.holds(self, job: Job, spots: [Spot]) -> Bool {
  @culprits.all(
    ((group, spot)) => spots[group] == spot
      or (spots[group] == :unmoved and spot == :put_in(job.seen_in[group]))
  )
}

// Lets off each group that isn't part of the reason. Few are, so it begins with long runs of them.
fn Outlook.narrowed(
  edit self,
  job: Job,
  move: Move,
  take spots: List<Spot>,
  edit budget: Budget,
) -> Block {
  var run = spots.size
  while run > 1 {
    run = run.ceil_div(2)
    for first in 0..spots.size by run {
      fewer = List.filled_by(spots.size, group => {
        if first <= group < first + run and group != move.group { Spot.gone } else { spots[group] }
      })

      if fewer != spots and not @might_work(job, move, fewer, edit budget) { spots = fewer }
    }
  }

  // If a group would be in the way even once it was shut in, the block says so.
  var culprits = List<(Size, Spot)>()
  for group in 0..spots.size {
    if spots[group] == :unmoved {
      spots[group] = :put_in(job.seen_in[group])
      if @might_work(job, move, spots, edit budget) { spots[group] = :unmoved }
    }

    if spots[group] != :gone { culprits.push((group, spots[group])) }
  }

  Block { culprits }
}

const plans_kept = 8

pub fn Outlook.might_work(
  edit self,
  job: Job,
  move: Move,
  spots: [Spot],
  edit budget: Budget,
) -> Bool {
  budget.exert_lightly(spots.size)
  var errand = job.errand_for(move, spots), latecomers = List<Latecomer>()
  for group, spot in spots {
    if spot == :unmoved { continue }
    errand.ranges[group] = List.filled(errand.farm.is_road.size, false)
    if spot is :put_in(place) {
      errand.ranges[group][place] = true
      latecomers.push(Latecomer { group, place })
    }
  }

  // Moving a bystander seldom spoils a plan, and trying an old one is quicker than a search.
  edit plans = @plans.get_or_insert(move, [])
  ground = Ground(errand, latecomers)
  budget.exert(4)
  for plan in reverse plans {
    budget.exert_lightly(plan.steps.size)
    if can_be_reused(ground, plan) { return true }
  }

  budget.begin_glance()
  found = search.find_plan(errand, edit budget, latecomers) catch TooTangled(_) { return true }
  plans.push(found else return false)
  if plans.size > plans_kept { _ = plans.remove(0) }
  true
}

fn can_be_reused(ground: Ground, plan: Plan) -> Bool {
  var trial = ground.start()?.after(ground, plan.steps) else return false
  no_walls = List.filled(trial.positions.size, false)
  plan.route.first() == some(ground.errand.from) and trial.drive_through(ground, no_walls, [])
}
