import ./advising { advise }
import ./budget { TooTangled }
import ./dairy { crowded_morning, random_morning, random_race }
import ./farm { Farm, Step }
import ./jobs { earlier, legs_for, needs_clearing, random_small_job }
import ./legs { Move }
import ./plan { Errand }
import ./roaming { range_after }
import ./sketch { places, range_of, sketch }

const lane: Str = "AL:closed LM:closed MS:closed"

test "a group is left where it was seen if that serves" {
  expect earlier("{lane} BL:open HL:closed", "AB", "H") == "BB"
}

test "a group in the way goes to the first holding paddock that serves" {
  ways = "{lane} HM:closed IM:closed JM:closed"
  expect earlier(ways, "AM", "IH") == "MI"
  expect earlier(ways, "AMI", "LKIJH") == "MJ"
  expect earlier(ways, "AM", each("", "L", "K")) is none
}

test "a group that only blocks a blocker has a leg, unless another paddock is ready" {
  ways = "{lane} HM:closed HI:closed JM:closed"
  expect earlier(ways, "AMH", "HI") == "HI MH"
  expect earlier(ways, "AMH", "HIJ") == "MJ"
}

test "of two groups that could have either paddock, the one that moves first has the better" {
  expect earlier("{lane} HM:closed IM:closed", "ALM", "HI") == "MH LI"
  expect earlier("{lane} HL:closed IL:closed", "ALM", "HI") == "LH MI"
}

test "the cows step aside if they're in the way of the group that's in theirs" {
  expect earlier("{lane} AH:closed AI:closed", "AM", "HI") == "AH MI"
}

test "no group has a second earlier leg" {
  // The bull could wait in H while the heifers pass, but would then have to leave it for the cows.
  expect earlier("AH:closed HL:closed LM:closed MS:closed LI:closed", "AML", "HI") is none
}

test "the calves are taken from the cows if only the cows may meet the group in the shed" {
  expect earlier("{lane} HM:closed", "AAS", "H", [(0, 1), (0, 2)]) == "AH"
}

test "a group that only keeps a swing gate from being turned behind another is shut in first" {
  expect earlier("AD:open SB/SD:left_open", "AB", "") == "AA BB"
}

test "a gate isn't turned to make a pen smaller if that would put the group in the way" {
  expect earlier("{lane} BC/BL:left_open CD DM:open", "AB", "") == "BB"
}

test "no gate is turned to clear the way if a straggler could then get to the road or a rival" {
  expect earlier("{lane} BL/BC:left_open", "AB", "") == "BB"
  expect earlier("{lane} BL/LD:left_open BC", "AB", "") == "BB"
  expect earlier("{lane} BL/L{each("R", "D")}:left_open BC", "ABD", "") is none
}

test "a leg turns one gate to clear the way and no more, but another leg may turn a second" {
  two_gates = "{lane} BL/BC:left_open BL/BD:left_open"
  expect earlier(two_gates, "AB", "") == "AA BB"
  expect earlier("{two_gates} BL/BE:left_open", "AB", "") is none
}

test "however early the search gives up, it never says that there are no legs" {
  errand = sketch("{lane} HM:closed HI:closed", "AMH")
  job = Job { errand, seen_in: places("AMH"), holding: places("HI") }
  for effort in 0..3_000 by 7 {
    var budget = Budget.with_effort(effort)
    found = find_legs(job, edit budget) catch TooTangled(_) { continue }
    expect effort > 0 and found == legs_for(job)
  }
}

// ## A slow model
// It tries every order of every leg. It asks `advise` for each, as `GET /plan` does.

fn Job.errand_of(self, move: Move) -> Errand {
  Errand { ..@errand, group: move.group, from: @seen_in[move.group], to: move.to }
}

fn Job.usual_leg(self, move: Move) -> Leg? {
  :go(plan) = advise(@errand_of(move)) else return none
  var budget = Budget.for_plan()
  Leg.along(@errand_of(move), plan, edit budget)
}

fn Job.after(self, leg: Leg) -> Job {
  var next = copy self
  for edit range in next.errand.ranges {
    range = range_after(@errand.farm, @errand.positions, range, leg.all_steps())
  }

  for step in leg.all_steps() { next.errand.positions[step.gate] = step.position }
  next.errand.ranges[leg.group] = range_of(@errand.farm, next.errand.positions, [leg.to])
  next.seen_in[leg.group] = leg.to
  next
}

// The leg's pen if every plain gate were shut, and the steps that would have to be added for that.
fn Job.pen_of(self, leg: Leg) -> (List<Bool>, List<Step>) {
  (farm, positions) = (@errand.farm, @after(leg).errand.positions)
  no_plain = Farm { ..farm, openings: farm.openings.filter(way => way.barrier is not :plain(_)) }
  pen = range_of(no_plain, positions, [leg.to])
  shuts = farm.openings.filter_map(way => {
    :plain(gate) = way.barrier else return none
    if pen[way.a] == pen[way.b] or positions[gate] == :closed { return none }
    Step { gate, position: :closed }
  })

  (pen, shuts)
}

fn Job.pen_size(self, leg: Leg) -> Int { @pen_of(leg).0.count(is_here => is_here) }

fn Job.shuts_in_safely(self, leg: Leg) -> Bool {
  leg.is_sound(@errand_of(leg.move())) and @pen_of(leg).1.is_empty()
}

// The leg with each safe turn of any one swing gate added to its `shut_behind`.
fn Job.with_each_turn(self, leg: Leg) -> List<Leg> {
  @errand.farm.openings
    .filter(way => way.barrier is :left(_) | :right(_))
    .filter_map(way => way.barrier.opened_by())
    .map(turn => {
      (_, shuts) = @pen_of(Leg { ..leg, shut_behind: leg.shut_behind + [turn] })
      Leg { ..leg, shut_behind: leg.shut_behind + shuts + [turn] }
    })
    .filter(other => @shuts_in_safely(other) and @after(other) != @after(leg))
}

// The earlier moves of each morning that works, apart from those that go on once the way is clear.
fn mornings(job: Job, done: [Move], may_turn: Bool) -> List<List<Move>> {
  if job.usual_leg(Move { group: job.errand.group, to: job.errand.to }) is not none {
    return [copy done]
  }

  var found = List<List<Move>>()
  for group, seen_in in job.seen_in {
    if done.any(move => move.group == group) { continue }
    for to in [seen_in] + job.holding.filter(paddock => paddock != seen_in) {
      usual = job.usual_leg(Move { group, to }) else continue
      for leg in [copy usual] + if may_turn { job.with_each_turn(usual) } else { [] } {
        found.append(mornings(job.after(leg), done + [leg.move()], may_turn))
      }
    }
  }

  found
}

// Whether these legs bring the herd, if each takes the steps that `GET /plan` then gives for it.
fn still_work(take job: Job, legs: [Leg]) -> Bool {
  for leg in legs[..legs.size - 1] {
    usual = job.usual_leg(leg.move()) else return false
    replanned = Leg { ..usual, shut_behind: leg.shut_behind }
    if not job.shuts_in_safely(replanned) { return false }
    job = job.after(replanned)
  }

  job.usual_leg(legs[legs.size - 1].move()) is not none
}

// Judges legs that turn a gate to clear the way.
fn expect_right_turns(seed: Int, take job: Job, legs: [Leg]) {
  for at, leg in legs[..legs.size - 1] {
    expect job.usual_leg(leg.move())?.plan == leg.plan and job.shuts_in_safely(leg)
    expect (seed, still_work(job, legs[at + 1..])) == (seed, false)

    var free_count = 0
    for i, step in leg.shut_behind {
      before = Leg { ..leg, shut_behind: leg.shut_behind[..i] }
      after = Leg { ..leg, shut_behind: leg.shut_behind[..i + 1] }
      if step.position != :closed and job.pen_size(after) >= job.pen_size(before) {
        free_count += 1
      }

      fewer = Leg { ..leg, shut_behind: before.shut_behind + leg.shut_behind[i + 1..] }
      is_needless =
        job.pen_size(fewer) <= job.pen_size(leg) and still_work(job, [fewer] + legs[at + 1..])
      expect (seed, is_needless) == (seed, false)
    }

    expect (seed, free_count <= 1) == (seed, true)
    job = job.after(leg)
  }

  expect job.usual_leg(Move { group: job.errand.group, to: job.errand.to }) == legs.last()
}

fn demerits(job: Job, moves: [Move]) -> (Int, Int, Int) {
  moved = moves.filter(move => move.to != job.seen_in[move.group])
  (
    moved.size,
    moves.size,
    moved.sum(move => job.holding.find(move.to) else panic("it's not for holding")),
  )
}

// What a job turned out to need. `usual_legs` has how many earlier legs there were.
type Outcome = no_room | usual_legs(Int) | turn_to_clear_the_way

fn compare_with_model(seed: Int, job: Job) -> Outcome {
  all = mornings(job, [], may_turn: false)
  if all.is_empty() {
    found = legs_for(job) else {
      expect (seed, mornings(job, [], may_turn: true)) == (seed, [])
      return :no_room
    }

    expect job.allows(found)
    expect_right_turns(seed, job, found)
    return :turn_to_clear_the_way
  }

  legs = legs_for(job) else panic("the model has legs for seed {seed}")
  var now = copy job
  for leg in legs {
    expect (seed, now.usual_leg(leg.move())) == (seed, some(leg))
    now = now.after(leg)
  }

  moves = legs.map(leg => leg.move())
  expect moves.last() == Move { group: job.errand.group, to: job.errand.to }
  chosen = moves[..moves.size - 1]
  expect all.has(chosen)
  expect all.all(other => demerits(job, other) >= demerits(job, chosen))
  :usual_legs(chosen.size)
}

fn count_of(outcomes: [Outcome], wanted: Outcome) -> Int {
  outcomes.count(other => other == wanted)
}

test "on small, tangled farms, the best legs are found exactly when the slow model has any" {
  set_time_limit(5m)
  var outcomes = List<Outcome>()
  for seed in 0..100_000 {
    job = random_small_job(seed)
    if needs_clearing(job) { outcomes.push(compare_with_model(seed, job)) }
  }

  expect count_of(outcomes, :no_room) > 500 and count_of(outcomes, :turn_to_clear_the_way) > 50
  expect count_of(outcomes, :usual_legs(1)) > 500 and count_of(outcomes, :usual_legs(2)) > 50
  expect count_of(outcomes, :usual_legs(3)) > 5
}

test "on small dairies, the best legs are found exactly when the slow model has any" {
  set_time_limit(5m)
  var outcomes = List<Outcome>()
  for seed in 0..1_000 {
    job = random_morning(seed, 3 + seed % 3, 4)
    if job.seen_in.size == 4 and needs_clearing(job) {
      outcomes.push(compare_with_model(seed, job))
    }
  }

  expect count_of(outcomes, :usual_legs(1)) > 50 and count_of(outcomes, :usual_legs(2)) > 5
}

test "the search doesn't give up on a working dairy of up to 120 paddocks and 8 groups" {
  set_time_limit(5m)
  var given_up = List<Int>(), counts = [0; 10]
  for seed in 0..1_500 {
    job = random_morning(seed, 5 + seed % 36, 8)
    if not needs_clearing(job) { continue }
    legs = legs_for(job) catch TooTangled(_) {
      given_up.push(seed)
      continue
    }

    counts[legs?.size else 0] += 1
  }

  expect given_up == []
  expect counts[0] > 50 and counts[2] > 200 and counts[4..].sum() > 50
}

test "a crowded dairy with plain gates gets its legs, however many paddocks are for holding" {
  set_time_limit(5m)
  var counts = [0; 10]
  for seed in 0..20 {
    job = crowded_morning(seed, 40 - seed)
    if needs_clearing(job) { counts[legs_for(job)?.size else 0] += 1 }
  }

  expect counts[4..].sum() > 5
}

test "neither search gives up on a race of up to 120 paddocks, however its swing gates lie" {
  set_time_limit(5m)
  var go_count = 0, cleared_count = 0
  for seed in 0..1_000 {
    job = random_race(seed, 6 + seed % 115)
    advice = advise(job.errand)
    expect (seed, advice == :too_tangled) == (seed, false)
    if advice is :go(_) { go_count += 1 }
    if needs_clearing(job) and legs_for(job) is not none { cleared_count += 1 }
  }

  expect go_count > 300 and cleared_count > 300
}

// No block explains why their usual legs fail, so the search has to try moving every bystander too.
// A turn then clears the way on the first, but not on the second.
test "the search doesn't give up on two of the hardest of 30,000 such dairies" {
  set_time_limit(5m)
  expect legs_for(random_morning(8_146, 15, 8))?.size == 3
  expect legs_for(random_morning(1_260, 5, 8)) is none
}
