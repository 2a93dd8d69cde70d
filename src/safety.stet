// What counts as a danger. `ranges` has a range for each group.
import ./farm { Farm }
import ./roaming { is_in }

pub spec fn are_kept_apart(farm: Farm, group: Int, other: Int) -> Bool {
  group != other and every (a, b) in farm.may_mix {
    not (a == group and b == other) and not (a == other and b == group)
  }
}

pub spec fn overlap(range: [Bool], other: [Bool]) -> Bool {
  any place in 0..range.size { range[place] and is_in(other, place) }
}

pub fn must_be_apart(farm: Farm, group: Size, other: Size) -> Bool {
  claim result == are_kept_apart(farm, group, other)

  group != other and not farm.may_mix.has((group, other)) and not farm.may_mix.has((other, group))
}

fn share_a_place(range: [Bool], other: [Bool]) -> Bool {
  claim result == overlap(range, other)

  for place, is_here in range {
    if is_here and other[place] { return true }
  }

  false
}

pub fn could_reach_road(farm: Farm, range: [Bool]) -> Bool {
  claim result == overlap(range, farm.is_road)

  share_a_place(range, farm.is_road)
}

// Whether the group could get to one that it must be kept from.
pub fn could_meet(farm: Farm, ranges: [List<Bool>], group: Size, other: Size) -> Bool {
  claim result == (are_kept_apart(farm, group, other) and overlap(ranges[group], ranges[other]))

  share_a_place(ranges[group], ranges[other]) and must_be_apart(farm, group, other)
}

pub spec fn is_clear(farm: Farm, ranges: [List<Bool>], group: Int) -> Bool {
  0 <= group < ranges.size
    and not overlap(ranges[group], farm.is_road)
    and every other in 0..ranges.size {
      not (are_kept_apart(farm, group, other) and overlap(ranges[group], ranges[other]))
    }
}

pub fn is_in_danger(farm: Farm, ranges: [List<Bool>], group: Size) -> Bool {
  claim result == not is_clear(farm, ranges, group)

  if could_reach_road(farm, ranges[group]) { return true }
  for other in 0..ranges.size {
    if could_meet(farm, ranges, group, other) { return true }
  }

  false
}
