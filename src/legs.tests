import ./sketch { place, places, sketch, steps }

fn is_sound(opens: Str, behind: Str) -> Bool {
  plan = Plan { steps: steps(opens), route: places("ALS") }
  Leg { group: 0, to: place('S'), plan, shut_behind: steps(behind) }.is_sound(
    sketch("AL:closed LS/LB:left_open", "AB")
  )
}

test "the check refuses a leg that leaves the way shut, or lets a straggler in with the bull" {
  expect is_sound("0:open", "0:closed")
  expect not is_sound("", "0:open")
  expect not is_sound("0:open", each("1:right_open", "1:right_open 1:left_open", "1:closed"))
}

// Each leg is a group's number and the letter that it goes to. The holding paddock is H.
fn is_allowed(moves: Str) -> Bool {
  job = Job { errand: sketch("", "AB"), seen_in: places("AB"), holding: places("H") }
  job.allows(moves.words().map(move => Leg {
    group: Size(move[0] - '0'),
    to: place(move[1]),
    plan: Plan { steps: [], route: [] },
    shut_behind: [],
  }))
}

test "the check refuses a second earlier leg, a place that isn't for holding, or a wrong ending" {
  expect is_allowed(each("0S", "1B 0S", "1H 0S", "0A 1H 0S"))
  expect not is_allowed(each("", "1B 1H 0S", "1A 0S", "1S 0S", "1S", "0H", "0S 1H"))
}
