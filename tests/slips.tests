// Which marks get the blame when one moment is marked more than once.

import ../alignment { Alignment, Lengths, Setup }
import ../fit { Mark }

const setup = Setup { first_rate: 48_000, second_rate: 44_100 }
const hour = Lengths { first: 172_800_000, second: 158_760_000 }

// These are named by their minute. The clocks don't drift, and each slip is 200 ms late.
const good_1 = Mark { first: 2_880_000, second: 2_646_000 }
const good_59 = Mark { first: 169_920_000, second: 156_114_000 }
const slip_20 = Mark { first: 57_600_000, second: 52_928_820 }
const slip_58 = Mark { first: 167_040_000, second: 153_476_820 }
const slip_59 = Mark { first: 169_920_000, second: 156_122_820 }

// Marks the same thing again, this many frames later on each track.
fn again(mark: Mark, first: Int, second: Int) -> Mark {
  Mark { first: mark.first + first, second: mark.second + second }
}

test "a slip that's marked again a frame away doesn't get a good mark set aside" {
  asked = each(setup, Setup { ..setup, wander_ppm: 10 }, Setup { ..setup, lengths: hour })
  marks = [good_1, slip_58, again(slip_58, 0, 1), good_59]
  expect Alignment.new(marks, asked) fails :ambiguous([1, 2, 3])
}

test "a slip that's marked again a frame away is named with the good marks" {
  marks = [good_1, slip_20, again(slip_20, 0, 1), good_59]
  expect Alignment.new(marks, setup) fails :ambiguous([0, 1, 2, 3])
}

test "slips are of one moment up to twice the tolerance apart" {
  one_moment = [good_1, slip_58, again(slip_58, 192, 176), good_59]
  expect Alignment.new(one_moment, setup) fails :ambiguous([1, 2, 3])

  two_moments = [good_1, slip_58, again(slip_58, 193, 177), good_59]
  expect Alignment.new(two_moments, setup).set_aside() == 3
}

test "a repeated slip doesn't outvote a good mark of the same moment" {
  marks = [good_1, good_59, slip_59, again(slip_59, 0, 1)]
  expect Alignment.new(marks, setup) fails :ambiguous([1, 2, 3])
}
