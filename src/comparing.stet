// The first search for earlier legs, which compares every way of sharing out the holding paddocks.
// It tries sets of moves, best first, beginning with none. When a set fails it finds who is to
// blame, and tries each set that also deals with one of them. So it seldom looks at a group that's
// in nobody's way.
import ./budget { Budget }
import ./legs { Job, Leg, Move, Spot }
import ./memory { Memory }
import ./outlook { Block, Outlook }
import ./penning { Leeway }
import ./stages { Stage }

// Returns none only if no legs will do.
pub fn best_legs(job: Job, leeway: Leeway, edit memory: Memory, edit budget: Budget) -> List<Leg>? {
  var queue = Heap<Choice>(), queued = Set<List<Move>>()
  var found = List<List<Leg>>(), found_cost: Cost? = none
  queue.push(choice_of(job, []), is_better)
  while queue.pop(is_better) is some(choice) {
    if found_cost is some(cost) and cost < choice.cost { break }

    var set = MoveSet { moves: choice.moves, leeway }
    if set.run(job, edit memory, edit budget) is some(legs) {
      found.push(legs)
      found_cost = choice.cost
      continue
    }

    if set.is_unexplained { memory.is_all_explained = false }
    for move in set.remedies(job) {
      budget.exert_lightly(choice.moves.size)
      next = choice_of(job, choice.moves + [move])
      if queued.has(next.moves) { continue }

      budget.keep(200 + 32 * next.moves.size)
      queued.add(next.moves)
      queue.push(next, is_better)
    }
  }

  // Of those that tie, it takes the one whose first legs get the best places.
  copy found.min_by(legs => ranks(job, legs[..legs.size - 1]))
}

// ## Sets of moves

// How many groups leave their places, how many have a leg, and the total of their ranks. Leaving a
// leg out or giving it a better place always costs less, so neither works for the first set found.
type Cost = (Int, Int, Int)

data Choice { moves: List<Move>, cost: Cost }

fn is_better(a: Choice, b: Choice) -> Bool { a.cost < b.cost }

fn choice_of(job: Job, take moves: List<Move>) -> Choice {
  moves.sort_by(move => (job.rank(move), move.group))
  cost = (moves.count(move => not job.stays(move)), moves.size, moves.sum(move => job.rank(move)))
  Choice { moves, cost }
}

fn ranks(job: Job, legs: [Leg]) -> List<Int> { legs.map(leg => job.rank(leg.move())) }

// ## Trying one set

// The moves, and what trying them has shown.
data MoveSet {
  moves: List<Move>,
  leeway: Leeway,
  reached: Set<Stage> = Set(),
  blocks: List<Block> = [],
  is_unexplained: Bool = false,  // A move failed because of what an earlier leg did on its way.
}

fn MoveSet.run(edit self, job: Job, edit memory: Memory, edit budget: Budget) -> List<Leg>? {
  if block_in_any_order(job, @moves, edit memory.outlook, edit budget) is some(block) {
    @blocks.push(block)
    return none
  }

  @finish(job, Stage.first(job), edit memory, edit budget)
}

// Looks for a move that would be blocked even if the others had all made way for it.
fn block_in_any_order(
  job: Job,
  moves: [Move],
  edit outlook: Outlook,
  edit budget: Budget,
) -> Block? {
  var at_best = List.filled(job.seen_in.size, Spot.unmoved), at_last = copy at_best
  for move in moves {
    at_best[move.group] = if job.stays(move) { :put_in(move.to) } else { :gone }
    at_last[move.group] = :put_in(move.to)
  }

  var needs: List<(Move, List<Spot>)> = [(job.last_move(), copy at_last)]
  for move in moves.filter(move => not job.stays(move)) {
    var spots = copy at_best
    spots[move.group] = :unmoved
    needs.push((move, spots))
  }

  // The fewer culprits that could still be moved, the fewer sets there are to try next.
  known = needs.flat_map(((move, spots)) => outlook.known_blocks(job, move, spots, edit budget))
  firmest = known.min_by(block => block.culprits.count(((group, _)) => at_last[group] == :unmoved))
  if firmest is some(block) { return block }

  for (move, spots) in needs {
    if outlook.block(job, move, spots, edit budget) is some(block) { return block }
  }

  none
}

// Tries the moves that are left in every order, and then the errand's.
fn MoveSet.finish(
  edit self,
  job: Job,
  stage: Stage,
  edit memory: Memory,
  edit budget: Budget,
) -> List<Leg>? {
  budget.exert(2)
  if @reached.has(stage) { return none }
  @reached.add(stage)

  left = @moves.filter(move => stage.spots[move.group] == :unmoved)
  if left.is_empty() {
    return [(try @make(job, stage, job.last_move(), edit memory, edit budget)).0]
  }

  for move in left {
    (leg, next) = @make(job, stage, move, edit memory, edit budget) else continue
    legs = memory.legs_beginning_with(
      job,
      stage,
      leg,
      next,
      @leeway,
      edit budget,
      // allow(may-not-terminate): it goes one level down for each group, and a map has at most 64.
      (later, edit known, edit rest) => @finish(job, later, edit known, edit rest),
    )
    if legs is not none { return legs }
  }

  none
}

// If the move can't be made, this notes why.
fn MoveSet.make(
  edit self,
  job: Job,
  stage: Stage,
  move: Move,
  edit memory: Memory,
  edit budget: Budget,
) -> (Leg, Stage)? {
  if not job.stays(move)
      and memory.outlook.block(job, move, stage.spots, edit budget) is some(block) {
    @blocks.push_unique(block)
    return none
  }

  made = memory.stages.after(job, stage, move, edit budget)
  if made is none { @is_unexplained = true }
  made
}

// Any larger set that works has one of these moves. With no block to go by, that's any move that
// would change anything, since even a bystander's leg leaves gates open that alter later routes.
fn MoveSet.remedies(self, job: Job) -> List<Move> {
  culprits = Set.of(@blocks.flat_map(block => copy block.culprits))
  blamed = Set.of(culprits.map(((group, _)) => group))

  var remedies = List<Move>()
  for group, seen_in in job.seen_in {
    if @moves.any(move => move.group == group) { continue }
    if culprits.has((group, :unmoved))
        or (@is_unexplained and @reached.any(stage => stage.could_shut_in(group, @leeway))) {
      remedies.push(Move { group, to: seen_in })
    }

    if blamed.has(group) or @is_unexplained {
      remedies.append(job.holding.filter(to => to != seen_in).map(to => Move { group, to }))
    }
  }

  remedies
}
