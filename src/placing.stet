// The second search for earlier legs, for when there are too many holding paddocks to compare every
// way of sharing them out. It first chooses who has a leg, and then each leg in turn takes the
// first paddock that leaves a way to finish.
import graph
import ./budget { Budget, first_try_legs, retry_growth }
import ./legs { Job, Leg, Move, Spot }
import ./memory { Memory }
import ./outlook { Outlook }
import ./penning { Leeway }
import ./stages { Stage }
import ./trial { Ground }

// What a group's earlier leg does, if it has one. A cast has a role for each group.
type Role = idle | stays | leaves

// Returns none only if no legs will do.
pub fn leg_by_leg(
  job: Job,
  leeway: Leeway,
  edit memory: Memory,
  edit budget: Budget,
) -> List<Leg>? {
  var queue = Heap<Casting>(), queued = Set<List<Role>>()
  queue.push(Casting { cast: List.filled(job.seen_in.size, Role.idle), leeway }, is_sooner)
  while queue.pop(is_sooner) is some(popped) {
    var casting = popped
    if casting.run(job, edit memory, edit budget) is some(legs) { return legs }

    // A larger cast may well be easier, so one that's slow to rule out waits for those.
    if casting.is_cut_short() {
      max_legs = retry_growth * casting.max_legs
      queue.push(Casting { cast: casting.cast, leeway, max_legs }, is_sooner)
    }

    for (group, role) in casting.remedies {
      budget.exert_lightly(casting.cast.size)
      var cast = copy casting.cast
      cast[group] = role
      if casting.cast[group] != :idle or queued.has(cast) { continue }

      budget.keep(casting_bytes + 2 * cast.size)
      queued.add(cast)
      queue.push(Casting { cast, leeway }, is_sooner)
    }
  }

  none
}

fn is_sooner(a: Casting, b: Casting) -> Bool { a.cost() < b.cost() }

// Every cast has a short try before any has a longer one. Otherwise the fewest groups leave their
// places, and then the fewest have a leg.
fn Casting.cost(self) -> (Int, Int, Int) {
  (@max_legs, @cast.count(role => role == :leaves), @cast.count(role => role != :idle))
}

// ## Trying one cast

// A cast, and what trying it has shown.
data Casting {
  cast: List<Role>,
  leeway: Leeway,
  max_legs: Int = first_try_legs,  // how many it may try
  legs_tried: Int = 0,
  reached: Set<Stage> = Set(),
  remedies: Set<(Size, Role)> = Set(),  // Any larger cast that works has one of these.
}

// A generous estimate of what one takes up in the queue, apart from its two copies of the cast.
const casting_bytes = 400

fn Casting.is_cut_short(self) -> Bool { @legs_tried == @max_legs }

fn Casting.run(edit self, job: Job, edit memory: Memory, edit budget: Budget) -> List<Leg>? {
  first = Stage.first(job)
  if @cast[job.errand.group] != :leaves
      and memory.outlook.block(job, job.last_move(), @at_best(job, first), edit budget)
        is some(block) {
    for (group, spot) in block.culprits {
      if spot == :unmoved { @remedies.add((group, :stays)) }
      @remedies.add((group, :leaves))
    }

    return none
  }

  memory.is_all_explained = false
  for group in 0..@cast.size { @remedies.add((group, :leaves)) }
  @finish(job, first, edit memory, edit budget)
}

// The groups in this role that haven't yet had their legs.
fn Casting.waiting(self, stage: Stage, role: Role) -> List<Size> {
  List
    .filled_by(@cast.size, group => Size(group))
    .filter(group => @cast[group] == role and stage.spots[group] == :unmoved)
}

// The most that the legs which are still to come could do. Every other group counts as unmoved.
fn Casting.at_best(self, job: Job, stage: Stage) -> List<Spot> {
  var spots = List.filled(@cast.size, Spot.unmoved)
  for group in @waiting(stage, :stays) { spots[group] = :put_in(job.seen_in[group]) }
  for group in @waiting(stage, :leaves) { spots[group] = :gone }
  spots
}

fn Casting.finish(
  edit self,
  job: Job,
  stage: Stage,
  edit memory: Memory,
  edit budget: Budget,
) -> List<Leg>? {
  budget.exert(2)
  gist = gist_of(job, stage)
  if @reached.has(gist) { return none }
  @reached.add(gist)
  for group in 0..@cast.size {
    if stage.could_shut_in(group, @leeway) { @remedies.add((group, :stays)) }
  }

  if @waiting(stage, :stays).is_empty() and @waiting(stage, :leaves).is_empty() {
    return [(try memory.stages.after(job, stage, job.last_move(), edit budget)).0]
  }

  if not @might_finish(job, stage, edit memory, edit budget) { return none }

  for move in @next_moves(job, memory.ground, stage, edit budget) {
    if @is_cut_short() { return none }
    if not @might_help(job, move, edit memory.outlook, edit budget) { continue }

    @legs_tried += 1
    (leg, next) = memory.stages.after(job, stage, move, edit budget) else continue
    legs = memory.legs_beginning_with(
      job,
      stage,
      leg,
      next,
      @leeway,
      edit budget,
      // allow(may-not-terminate): it goes one level down for each group, and a map has at most 64.
      (later, edit known, edit rest) => @finish(job, later, edit known, edit rest),
    )
    if legs is not none { return legs }
  }

  none
}

// If every gate is plain and no groups may mix, a leg disturbs nobody else. So all that matters
// then is who has had one and which places they fill, and not who is where or which gates are open.
fn gist_of(job: Job, stage: Stage) -> Stage {
  farm = job.errand.farm
  if not farm.may_mix.is_empty() or farm.has_swing_gates() { return copy stage }

  var gist = Stage { ..stage, positions: [], ranges: [] }
  for group, edit spot in gist.spots {
    if spot == :unmoved or group == job.errand.group { continue }
    spot = :gone
    gist.ranges.push(stage.ranges[group])
  }

  gist.ranges.sort_by(range => range.find(true) else panic("a group is somewhere"))
  gist
}

// A group that stays is shut in first, unless a leg that's still to come might let it out again.
// The other moves are in the order of their paddocks.
fn Casting.next_moves(
  self,
  job: Job,
  ground: Ground,
  stage: Stage,
  edit budget: Budget,
) -> List<Move> {
  leaving = @waiting(stage, :leaves)
  var first = List<Move>(), last = List<Move>()
  for group in @waiting(stage, :stays) {
    move = Move { group, to: job.seen_in[group] }
    if is_apart_from_all(ground, group, leaving) { first.push(move) } else { last.push(move) }
  }

  as_now = List.filled(@cast.size, Spot.unmoved)
  moves = leaving.flat_map(group => moves_for(job, ground, stage, as_now, group, edit budget))
  first + moves.sorted_by(move => job.rank(move)) + last
}

fn is_apart_from_all(ground: Ground, group: Size, others: [Size]) -> Bool {
  others.all(other => ground.keeps_apart(group, other))
}

// ## Seeing a dead end early
// With a hundred paddocks for each group, trying them all is no way to find one.

fn Casting.might_finish(
  self,
  job: Job,
  stage: Stage,
  edit memory: Memory,
  edit budget: Budget,
) -> Bool {
  (leaving, at_best) = (@waiting(stage, :leaves), @at_best(job, stage))
  if not can_all_get_out(job, memory.ground, stage, copy at_best, copy leaving, edit budget) {
    return false
  }

  if not leaving.has(job.errand.group) {
    var fresh = Outlook {}
    if not fresh.might_work(stage.as_job(job), job.last_move(), at_best, edit budget) {
      return false
    }
  }

  // Groups that are kept apart each need a paddock of their own. One that has as many to choose
  // from as there are groups can always get one, so that's all that it needs to list.
  var rival_count = 0, choices = List<(Int, Int)>()
  for at, group in leaving {
    var paddocks = List<Size>()
    for move in moves_for(job, memory.ground, stage, at_best, group, edit budget) {
      if paddocks.size == leaving.size { break }
      if @might_help(job, move, edit memory.outlook, edit budget) { paddocks.push(move.to) }
    }

    if paddocks.is_empty() { return false }
    if not is_apart_from_all(memory.ground, group, leaving[at + 1..]) { continue }
    rival_count += 1
    choices.append(paddocks.map(paddock => (Int(at), leaving.size + paddock)))
  }

  network = graph.Network.undirected(leaving.size + job.errand.farm.is_road.size, choices)
    else panic("a paddock is off the map")
  network.maximum_matching()[..leaving.size].count(paddock => paddock is not none) == rival_count
}

// Whether there's an order in which each group can get to a paddock, if those before it vanish.
fn can_all_get_out(
  job: Job,
  ground: Ground,
  stage: Stage,
  take spots: List<Spot>,
  take waiting: List<Size>,
  edit budget: Budget,
) -> Bool {
  for group in waiting { spots[group] = :unmoved }
  while not waiting.is_empty() {
    at = waiting.find_where(
      group => not moves_for(job, ground, stage, spots, group, edit budget).is_empty()
    ) else return false
    spots[waiting.remove(at)] = :gone
  }

  true
}

// Whether the move could be made and leave the herd's way clear, if the cast's other legs all did
// their best.
fn Casting.might_help(
  self,
  job: Job,
  move: Move,
  edit outlook: Outlook,
  edit budget: Budget,
) -> Bool {
  if job.stays(move) { return true }

  budget.exert(1)
  var spots = @at_best(job, Stage.first(job))
  spots[move.group] = :put_in(move.to)
  if spots[job.errand.group] != :gone
      and outlook.block(job, job.last_move(), spots, edit budget) is not none {
    return false
  }

  spots[move.group] = :unmoved
  outlook.block(job, move, spots, edit budget) is none
}

// A move to each holding paddock that the group might get to, best first.
fn moves_for(
  job: Job,
  ground: Ground,
  stage: Stage,
  spots: [Spot],
  group: Size,
  edit budget: Budget,
) -> List<Move> {
  budget.exert(4)
  farm = job.errand.farm

  // Places that only gaps divide are barred together.
  var joined = graph.UnionFind.new()
  for way in farm.openings {
    if way.barrier == :gap { _ = joined.union(way.a, way.b) }
  }

  var is_barred = List.filled(farm.is_road.size, false)
  for place, is_road in farm.is_road {
    if is_road { is_barred[joined.find(place)] = true }
  }

  for other, spot in spots {
    if not ground.keeps_apart(group, other) { continue }
    match spot {
      :unmoved => for place, is_here in stage.ranges[other] { is_barred[place] |= is_here }
      :put_in(place) => is_barred[joined.find(place)] = true
      :gone => {}
    }
  }

  ways = farm.openings.filter(
    way => not is_barred[joined.find(way.a)] and not is_barred[joined.find(way.b)]
  )
  for way in ways { _ = joined.union(way.a, way.b) }

  from = job.seen_in[group]
  job.holding
    .filter(to => to != from and joined.find(to) == joined.find(from))
    .map(to => Move { group, to })
}
