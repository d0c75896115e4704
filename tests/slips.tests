// Which marks get the blame when one moment is marked more than once.

import random
import ../alignment { Alignment, Lengths, Rate, Setup }
import ../fit { Mark }

const setup = Setup { first_rate: 48_000, second_rate: 44_100 }
const hour = Lengths { first: 172_800_000, second: 158_760_000 }

// These are named by their minute. The clocks don't drift, and each slip is 200 ms late.
const good_1 = Mark { first: 2_880_000, second: 2_646_000 }
const good_20 = Mark { first: 57_600_000, second: 52_920_000 }
const good_30 = Mark { first: 86_400_000, second: 79_380_000 }
const good_40 = Mark { first: 115_200_000, second: 105_840_000 }
const good_59 = Mark { first: 169_920_000, second: 156_114_000 }
const slip_20 = Mark { first: 57_600_000, second: 52_928_820 }
const slip_30 = Mark { first: 86_400_000, second: 79_388_820 }
const slip_58 = Mark { first: 167_040_000, second: 153_476_820 }
const slip_59 = Mark { first: 169_920_000, second: 156_122_820 }

// Marks the same thing again, this many frames later on each track.
fn again(mark: Mark, first: Int, second: Int) -> Mark {
  Mark { first: mark.first + first, second: mark.second + second }
}

test "a slip that's marked again a frame away doesn't get a good mark set aside" {
  asked = each(setup, Setup { ..setup, wander_ppm: 10 }, Setup { ..setup, lengths: hour })
  marks = [good_1, slip_58, again(slip_58, 0, 1), good_59]
  expect Alignment.new(marks, asked) fails :ambiguous([1, 2, 3])
}

test "a slip that's marked again a frame away is named with the good marks" {
  marks = [good_1, slip_20, again(slip_20, 0, 1), good_59]
  expect Alignment.new(marks, setup) fails :ambiguous([0, 1, 2, 3])
}

test "slips are of one moment up to twice the tolerance apart" {
  one_moment = [good_1, slip_58, again(slip_58, 192, 176), good_59]
  expect Alignment.new(one_moment, setup) fails :ambiguous([1, 2, 3])

  // This is README.md's limit.
  two_moments = [good_1, slip_58, again(slip_58, 193, 177), good_59]
  alignment = Alignment.new(two_moments, each(setup, Setup { ..setup, lengths: hour }))
  expect alignment.set_aside() == 3
  expect ((alignment.second_position(hour.first) - F64(hour.second)) / 44.1).to_fixed(0) == "207"
}

test "a repeated slip doesn't outvote a good mark of the same moment" {
  marks = [good_1, good_59, slip_59, again(slip_59, 0, 1)]
  expect Alignment.new(marks, setup) fails :ambiguous([1, 2, 3])
}

test "a slip that was put right is set aside alone" {
  marks = [good_1, good_20, slip_30, good_30, good_40, good_59]
  expect Alignment.new(marks, setup).set_aside() == 2
}

test "a repeated slip isn't named if no mark is a suspect alone" {
  marks = [good_1, good_20, slip_30, again(slip_30, 48, 44), good_40, good_59]
  expect Alignment.new(marks, setup) fails :inconsistent
}

test "a good moment that's marked twice is one witness, and another moment is a second" {
  marks = [good_1, again(good_1, 1, 1), slip_30, good_59, again(good_59, 1, 1)]
  expect Alignment.new(marks, setup) fails :ambiguous([0, 1, 2, 3, 4])
  expect Alignment.new(marks + [good_20], setup).set_aside() == 2
}

// Returns a good mark of a frame, up to nearly the tolerance off. The second recorder was started
// 100 s earlier, and its drift rises by half the wander after half an hour.
fn good_mark(edit rng: random.Rng, first: Int, drift_ppm: Int, asked: Setup) -> Mark {
  time = F64(first) / F64(asked.first_rate)
  gain = F64(drift_ppm) * time + F64(asked.wander_ppm / 2) * max(time - 1800.0, 0.0)
  place = (100.0 + time + gain / 1e6) * F64(asked.second_rate)
  off = asked.tolerance.ms() * asked.second_rate / 1000 - 1
  second = place.round().to_int() else panic("it's a small number")
  Mark { first, second: second + rng.between(-off, off) }
}

// Returns the indexes of the marks that are set aside, or that a refusal names.
fn blamed(marks: [Mark], asked: Setup) -> List<Size> {
  aside = Alignment.new(marks, asked).set_aside() catch e {
    match e {
      :ambiguous(suspects) => return suspects
      :uncovered(_, named) => named
      :too_few | :inconsistent => none
    }
  }

  if aside is some(index) { [index] } else { [] }
}

test "slips of one moment never leave just good marks with the blame" (
  first_rate: Rate,
  second_rate: Rate,
  has_lengths: Bool,
  seed: u64,
) {
  var rng = random.new(seed)
  asked = Setup {
    first_rate,
    second_rate,
    tolerance: Duration.from_ms(1 << rng.below(8)),
    lengths: if has_lengths {
      Lengths { first: 3600 * first_rate, second: 3700 * second_rate }
    } else {
      none
    },
    wander_ppm: rng.below(10.pow(rng.below(4))),
  }

  drift_ppm = rng.between(-400, 400)
  width = 2 * asked.tolerance.ms() * first_rate / 1000
  moments = List.filled_by(rng.between(2, 5), _ => rng.below(3600 * first_rate))

  // Any moment may be marked well, even the one that slipped.
  var marks = List<Mark>()
  for moment in moments {
    for _ in 0..rng.below(3) {
      marks.push(good_mark(edit rng, moment + rng.between(0, width), drift_ppm, asked))
    }
  }

  // Most of the slips are on the same wrong note, and some are as far apart as one moment allows.
  var slips = List<Mark>(), late = 0
  for index in 0..rng.between(1, 4) {
    if index == 0 or rng.below(4) == 0 {
      late = rng.between(-9 * second_rate, 9 * second_rate) >> rng.below(10)
    }

    good = good_mark(edit rng, moments[0] + width * rng.below(3) / 2, drift_ppm, asked)
    slips.grow_by(rng.between(1, 2), again(good, 0, late))
  }

  marks.extend(slips)
  rng.shuffle(edit marks)
  named = blamed(marks, asked)
  expect named.is_empty() or named.any(index => slips.has(marks[index]))
}
