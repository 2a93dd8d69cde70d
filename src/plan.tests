import ./sketch { places, sketch, steps }

// The cows in A go by lane L. Its gate to the road is unknown, and it has a swing gate that opens
// either the shed or the bull's lane M.
fn passes(plan_steps: Str, route: Str = "ALS") -> Bool {
  errand = sketch("AL:closed LR:unknown LS/LM:right_open BM:closed", "AB")
  Plan { steps: steps(plan_steps), route: places(route) }.is_sound(errand)
}

expect passes("1:closed 2:left_open 0:open")
expect passes("1:closed 0:open 2:left_open")

test "a plan fails if the road can be reached, even for one step" {
  expect not passes(each("2:left_open 0:open", "2:left_open 0:open 1:closed"))
}

test "a plan fails if it lets the bull in where cows may have been left" {
  expect passes("1:closed 2:left_open 0:open 3:open")
  expect not passes("1:closed 0:open 2:left_open 3:open")
}

test "a plan fails unless its route is left open" {
  expect not passes(each("", "1:closed 0:open", "1:closed 2:left_open 0:open 0:closed"))
  expect not passes("1:closed 2:left_open 0:open", each("", "AS", "AL", "LS"))
  expect not Plan { steps: [], route: places("AS") }.is_sound(sketch("AS:unknown", "A"))
}

test "a plan fails if a step can't be done" {
  expect not passes(
    "1:closed {each("2:closed", "2:unknown", "1:left_open", "9:open")} 1:closed 2:left_open 0:open"
  )
}
