import ./sketch { places, sketch, steps }

test "the check refuses obstacles that leave a group in the way, or name the herd itself" {
  errand = sketch("AB:closed BC:closed CS:closed", "ABC")
  plan = Plan { steps: steps("2:open 1:open 0:open"), route: places("ABCS") }
  expect Obstacles { groups: [1, 2], walk: [], plan }.are_enough(errand)
  groups = each<List<Size>>([], [1], [2], [0, 1, 2])
  expect not Obstacles { groups, walk: [], plan }.are_enough(errand)
  expect not Obstacles { groups: [1, 2], walk: places("AB"), plan }.are_enough(errand)
}

test "the check refuses a walk that leaves the map, or passes a group that stays" {
  errand = sketch("AB:closed BR:closed AL:closed LR:closed RS:closed", "AB")
  plan = Plan { steps: [], route: places("S") }
  expect Obstacles { groups: [], walk: places("ALRS"), plan }.are_enough(errand)
  expect Obstacles { groups: [1], walk: places("ABRS"), plan }.are_enough(errand)
  walk = places(each("ABRS", "ARS", "LRS"))
  expect not Obstacles { groups: [], walk, plan }.are_enough(errand)
}
