import ./sketch { place, places, sketch, steps }

fn is_sound(opens: Str, behind: Str) -> Bool {
  plan = Plan { steps: steps(opens), route: places("ALS") }
  Leg { group: 0, to: place('S'), plan, shut_behind: steps(behind) }.is_sound(
    sketch("AL:closed LS/LB:left_open", "AB")
  )
}

test "the check refuses a leg that leaves the way shut, or lets a straggler in with the bull" {
  expect is_sound("0:open", "0:closed")
  expect not is_sound("", "0:open")
  expect not is_sound("0:open", each("1:right_open", "1:right_open 1:left_open", "1:closed"))
}
