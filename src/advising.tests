import ./advice { ShutOff, gathered_in, without }
import ./dairy { random_dairy }
import ./farm { Farm, Position }
import ./plan { Plan }
import ./roaming
import ./sketch { all_closed, place, places, random_sketch, range_of, sketch, steps }

// What `move_first` tells us: the groups to move, the route that's then possible, and where to walk
// the herd.
type Remedy = (List<Size>, List<Size>, Size?)

fn move_first(groups: [Size], route: Str, walk_to: u8? = none) -> Remedy {
  (groups, places(route), walk_to.map(letter => place(letter)))
}

fn remedy_for(errand: Errand) -> Remedy? {
  :move_first(found) = advise(errand) else return none
  (found.groups, found.plan.route, found.walk_to())
}

expect advise(sketch("AL:closed LS LR:unknown", "A"))
  == :go(Plan { steps: steps("1:closed 0:open"), route: places("ALS") })

expect advise(sketch("AL:closed", "A")) == :no_way
expect advise(sketch("AS:closed", "A"), Budget.for_plan(work: 1)) == :too_tangled

test "there's no plan while any group is in danger" {
  expect advise(sketch("AS:closed BR:unknown", "AB")) == :in_danger([1])
  expect advise(sketch("AS:closed BC:open", "ABC")) == :in_danger([1, 2])
}

test "the groups on the way have to move, and no others" {
  expect remedy_for(sketch("AB:closed BS:closed CS:closed", "ABC")) == move_first([1], "ABS")
  expect remedy_for(sketch("AB:closed BC:closed CS:closed", "ABC")) == move_first([1, 2], "ABCS")
}

test "if either of two groups could move, only one is named" {
  expect remedy_for(sketch("AB:closed BS:closed AC:closed CS:closed", "ABC"))
    == move_first([2], "ACS")
}

test "a group that could have strayed into the lane has to move" {
  expect remedy_for(sketch("AL:closed LS:closed BL:open", "AB")) == move_first([1], "ALS")
}

test "a group has to move if a swing gate would let it out" {
  expect remedy_for(sketch("AS:closed SR/BR:left_open", "AB")) == move_first([1], "AS")
}

test "the cows have to be walked over the road, or past a swing gate that they need both ways" {
  expect remedy_for(sketch("AR:closed RL:closed LS:closed", "A")) == move_first([], "LS", 'L')
  expect remedy_for(sketch("AL/LS:left_open", "A")) == move_first([], "LS", 'L')
  expect remedy_for(sketch("AR:closed RB:closed BS:closed", "AB")) == move_first([1], "BS", 'B')
}

test "the cows aren't walked to a place until it's known to be shut off from the road" {
  expect advise(sketch("AR:closed RS:unknown", "A"))
    == :shut_first(ShutOff { groups: [], steps: steps("1:closed") })
  expect remedy_for(sketch("AR:closed RS:closed", "A")) == move_first([], "S", 'S')
}

test "a swing gate shuts the shed off from the road only once that lets nobody else onto it" {
  ways = "AR:closed SR/BR:left_open"
  expect advise(sketch(ways, "A"))
    == :shut_first(ShutOff { groups: [], steps: steps("1:right_open") })
  expect advise(sketch(ways, "AB")) == :shut_first(ShutOff { groups: [1], steps: [] })
  expect advise(sketch("AS:closed SR", "A")) == :no_way
}

test "the cows aren't sent along the road if they can be walked through the farm" {
  expect remedy_for(sketch("AL/LM:left_open MS:closed AR:closed RS:open", "A"))
    == move_first([], "LMS", 'L')
}

test "the bull has to move if the cows can only be walked through his paddock" {
  expect remedy_for(sketch("AB:closed BR:closed RS:closed", "AB")) == move_first([1], "S", 'S')
  expect remedy_for(sketch("AB:closed BL:closed LM/MS:left_open", "AB"))
    == move_first([1], "MS", 'M')
}

test "the cows are walked around the bull if they can be, but not by the road" {
  :move_first(found) = advise(
    sketch("AB:closed BR:closed AL:closed LM:closed MR:closed RS:closed", "AB")
  ) else panic("they have to cross the road")
  expect (found.groups, found.walk) == ([], places("ALMRS"))
  expect remedy_for(sketch("AB:closed BL:closed LM/MS:left_open AR:closed RL:closed", "AB"))?.0
    == some([1])
}

test "the cows are walked past a place that the bull would have to leave, if the rest is clear" {
  expect remedy_for(sketch("AR:closed RL:closed LM:closed MS:closed MR/BR:left_open", "AB"))
    == move_first([], "S", 'S')
}

test "the cows are walked to a place beside the way, if all those on it are open to the road" {
  ways = "AR:closed RB:closed BS:closed RL:unknown LS:unknown"
  expect remedy_for(sketch("{ways} LM:closed", "AB")) == move_first([], "MLS", 'M')
  expect advise(sketch(ways, "AB")) is :shut_first(ShutOff { groups: [], .. })
}

test "however early the search gives up, it names nobody if the herd can be walked all the way" {
  errand = sketch("AR:closed RB:closed BS:closed RL:closed LM:closed MS:closed", "AB")
  for work in 0..1_000 {
    expect not advise(errand, Budget.for_plan(work)).names_a_group()
  }
}

test "a block of paddocks doesn't hide that the calves can't be brought to the heifers" {
  block = "AB BC CD EF FG GH IJ JK KL MN NO OS AE BF CG DH EI FJ GK HL IM JN KO LS"
  expect remedy_for(sketch(all_closed(block), "AAS", may_mix: [(0, 1), (0, 2)]))?.0 == some([2])
}

test "a lane with a dozen swing gates beside it, each with one safe side, has a plan" {
  sections = "BCDEFGHIJKLS"
  lane = List.filled_by(11, at => "{sections[at..at + 2]}:closed").join(" ")
  beside = sections.chars.map(section => "{section}R/{section}Q:unknown").join(" ")
  expect advise(sketch("AB:closed {lane} {beside}", "A")) is :go(_)
}

// Whether the herd could get there if every gate that doesn't lead into `barred` were open.
fn has_way(errand: Errand, to: Size, barred: fn(Size) -> Bool) -> Bool {
  openings = errand.farm.openings.filter(opening => not barred(opening.a) and not barred(opening.b))
  all_unknown = List.filled(errand.positions.size, Position.unknown)
  range_of(Farm { ..errand.farm, openings }, all_unknown, [errand.from])[to]
}

fn can_walk(errand: Errand, to: Size) -> Bool {
  needs_road = not has_way(errand, to, at => errand.farm.is_road[at])
  rivals = errand.other_groups().filter(group => not errand.farm.may_mix.has((0, group)))
  has_way(
    errand,
    to,
    at => (errand.farm.is_road[at] and not needs_road)
      or rivals.any(group => errand.ranges[group][at]),
  )
}

test "doing what's advised leads to a plan, and every group that's named had to move" {
  var blocked_count = 0
  for seed in 0..20_000 {
    asked = random_sketch(seed, 3 + seed % 8)
    advice = advise(asked)
    expect advice != :too_tangled
    :move_first(found) = advice else continue
    blocked_count += 1

    errand = if found.walk_to() is some(to) { gathered_in(asked, to) } else { copy asked }
    expect found.walk_to() is not none or not found.groups.is_empty()
    expect advise(without(errand, found.groups)) is :go(_)
    for stays in found.groups {
      rest = found.groups.filter(group => group != stays)
      blocks_walk = found.walk_to() is some(to) and not can_walk(without(asked, rest), to)
      expect blocks_walk or advise(without(errand, rest)) is not :go(_)
    }
  }

  expect blocked_count > 500
}

// Whether the herd can be walked to any place from which the gates can do the rest.
fn has_walk_with_nobody_moved(errand: Errand) -> Bool {
  places("ABCDEFS")
    .any(to => can_walk(errand, to) and advise(gathered_in(copy errand, to)) is :go(_))
}

test "if the herd has to be walked, a group is named only if no walk to anywhere leaves it be" {
  set_time_limit(5m)
  var named_count = 0, spared_count = 0
  for seed in 0..100_000 {
    var errand = random_sketch(seed, 5 + seed % 8)
    named = match advise(errand) {
      :move_first(found) if found.walk_to() is not none => copy found.groups
      :shut_first(first) => copy first.groups
      else => continue
    }

    if named.is_empty() {
      if errand.ranges.size > 1 { spared_count += 1 }
      continue
    }

    named_count += 1
    expect (seed, has_walk_with_nobody_moved(errand)) == (seed, false)

    // Nor would shutting some gates first leave such a walk.
    for opening in errand.farm.openings {
      if opening.barrier is :plain(gate) { errand.positions[gate] = :closed }
    }

    expect (seed, can_walk(errand, errand.to) and advise(gathered_in(errand, errand.to)) is :go(_))
      == (seed, false)
  }

  expect named_count > 200 and spared_count > 200
}

test "once the place has been shut off as advised, the herd can be taken there" {
  var shut_count = 0
  for seed in 0..20_000 {
    asked = random_sketch(seed, 3 + seed % 8)
    :shut_first(first) = advise(asked) else continue
    shut_count += 1
    expect first.groups.is_empty() != first.steps.is_empty()

    var errand = without(asked, first.groups)
    :shut_first(next) = advise(errand) else panic("the place is still open to the road")
    expect next.groups == []
    for step in next.steps {
      errand.positions[step.gate] = step.position
      for edit range in errand.ranges { roaming.spread(errand.farm, errand.positions, edit range) }
    }

    expect advise(errand) is :move_first(_)
  }

  expect shut_count > 200
}

test "there's no way only if the map has none, or shutting gates leaves the place open to the road" {
  var no_way_count = 0
  for seed in 0..20_000 {
    errand = random_sketch(seed, 3 + seed % 8)
    if advise(errand) != :no_way { continue }
    no_way_count += 1

    all_unknown = List.filled(errand.positions.size, Position.unknown)
    var all_shut = copy errand.positions
    for opening in errand.farm.openings {
      if opening.barrier is :plain(gate) { all_shut[gate] = :closed }
    }

    expect not range_of(errand.farm, all_unknown, [errand.from])[errand.to]
      or range_of(errand.farm, all_shut, [errand.to])[place('R')]
  }

  expect no_way_count > 500
}

test "the search doesn't give up on a working dairy of up to 120 paddocks" {
  set_time_limit(5m)
  var given_up = List<Int>(), go_count = 0, blocked_count = 0
  for seed in 0..1_000 {
    match advise(random_dairy(seed, 5 + seed % 36)) {
      :too_tangled => given_up.push(seed)
      :go(_) => go_count += 1
      :move_first(_) => blocked_count += 1
      else => {}
    }
  }

  expect given_up.size == 0
  expect go_count > 200 and blocked_count > 200
}
