import ./budget { TooTangled }
import ./sketch { sketch, steps }

// Every plain gate in `ways` is shut. `way` has the numbers of its openings.
fn swings(
  ways: Str,
  groups: Str,
  way: [Size],
  may_mix: [(Size, Size)] = [],
  work: Int = 10_000,
) -> List<Step>? {
  ground = Ground(sketch(ways, groups, may_mix))
  start = ground.start() else panic("it starts safe")
  var budget = Budget.for_plan(work)
  find(ground, start, way.map(at => ground.errand.farm.openings[at]), edit budget)
}

test "a swing gate is left alone unless it's in the way or lets animals out" {
  expect swings("AS:closed BC/BR:left_open", "AB", [0]) == some([])
  expect swings("AS/AC:right_open", "A", [0]) == some(steps("0:left_open"))
  expect swings("AS:closed SR/CD:left_open", "A", [0]) == some(steps("1:right_open"))
  expect swings("AS:closed SR/CD:unknown", "A", [0]) == some(steps("1:right_open"))
}

test "the road is shut off before the cows are let into the lane" {
  expect swings("AL/AC:right_open LS/LR:right_open", "A", [0, 2])
    == some(steps("1:left_open 0:left_open"))
}

test "swinging one gate can call for another, to hold the bull" {
  expect swings("AS:closed SR/BC:left_open CR/DE:left_open", "AB", [0])
    == some(steps("2:right_open 1:right_open"))
}

test "a gate may have to be swung and then swung back" {
  // Gate 0 lets the cows into M, and gate 1 lets the calves in the shed into N. Each also shuts its
  // own place off from the road, so neither can go first while gate 2 joins M to N.
  ways = "AM/MR:right_open NS/NR:right_open MN/CD:left_open"
  found = swings(ways, "AS", [0, 4, 2], may_mix: [(0, 1)]) else panic("there's an order")
  expect found.size == 4 and [found[0], found[3]] == steps("2:right_open 2:left_open")
}

test "there's no order if a gate is bad whichever way it lies" {
  expect swings("AS:closed SR/BR:left_open", "AB", [0]) is none
}

test "a search that runs out of work says so" {
  expect swings("AS/AC:right_open", "A", [0], work: 3) fails TooTangled {}
}

test "a lane of swing gates that gives no trouble takes one sequence for each" {
  ways = "AB/AI:right_open BC/BJ:right_open CD/CK:right_open DE/DL:right_open EF/EM:right_open FS/FN:right_open"
  expect swings(ways, "A", [0, 2, 4, 6, 8, 10], work: 7 * sequence_work)?.size == 6
}

test "a gate that spoils the way in both positions is found without trying every order" {
  ways = "AB/AI:right_open BC/BJ:right_open CD/CK:right_open DS/DL:right_open BR/SR:left_open"
  expect swings(ways, "A", [0, 2, 4, 6], work: 6 * sequence_work) is none
}
