// Which marks get the blame when one moment is marked more than once.

import random
import ../alignment { Alignment, Lengths, Rate, Setup }
import ../fit { Mark }
import ./helpers/marking { exact_mark, hour, hour_setup, moved, nearest_frame, usual }

// These are named by their minute. The clocks don't drift, and each slip is 200 ms late.
const good_1 = exact_mark(1m)
const good_20 = exact_mark(20m)
const good_30 = exact_mark(30m)
const good_40 = exact_mark(40m)
const good_59 = exact_mark(59m)
const slip_20 = moved(exact_mark(20m), 0, 8820)
const slip_30 = moved(exact_mark(30m), 0, 8820)
const slip_58 = moved(exact_mark(58m), 0, 8820)
const slip_59 = moved(exact_mark(59m), 0, 8820)

test "a slip that's marked again a frame away doesn't get a good mark set aside" {
  asked = each(usual, Setup { ..usual, wander_ppm: 10 }, hour_setup)
  marks = [good_1, slip_58, moved(slip_58, 0, 1), good_59]
  expect Alignment.new(marks, asked) fails :ambiguous([1, 2, 3])
}

test "a slip that's marked again a frame away is named with the good marks" {
  marks = [good_1, slip_20, moved(slip_20, 0, 1), good_59]
  expect Alignment.new(marks, usual) fails :ambiguous([0, 1, 2, 3])
}

test "slips are of one moment up to twice the tolerance apart" {
  one_moment = [good_1, slip_58, moved(slip_58, 192, 176), good_59]
  expect Alignment.new(one_moment, usual) fails :ambiguous([1, 2, 3])

  // This is README.md's limit.
  two_moments = [good_1, slip_58, moved(slip_58, 193, 177), good_59]
  alignment = Alignment.new(two_moments, each(usual, hour_setup))
  expect alignment.set_aside() == 3
  expect ((alignment.second_position(hour.first) - F64(hour.second)) / 44.1).to_fixed(0) == "207"
}

test "a repeated slip doesn't outvote a good mark of the same moment" {
  marks = [good_1, good_59, slip_59, moved(slip_59, 0, 1)]
  expect Alignment.new(marks, usual) fails :ambiguous([1, 2, 3])
}

test "a slip that was put right is set aside alone" {
  marks = [good_1, good_20, slip_30, good_30, good_40, good_59]
  expect Alignment.new(marks, usual).set_aside() == 2
}

test "a repeated slip isn't named if no mark is a suspect alone" {
  marks = [good_1, good_20, slip_30, moved(slip_30, 48, 44), good_40, good_59]
  expect Alignment.new(marks, usual) fails :inconsistent
}

test "a good moment that's marked twice is one witness, and another moment is a second" {
  marks = [good_1, moved(good_1, 1, 1), slip_30, good_59, moved(good_59, 1, 1)]
  expect Alignment.new(marks, usual) fails :ambiguous([0, 1, 2, 3, 4])
  expect Alignment.new(marks + [good_20], usual).set_aside() == 2
}

// Returns a good mark of a frame, up to nearly the tolerance off. The second recorder was started
// 100 s earlier, and its drift rises by half the wander after half an hour.
fn good_mark(edit rng: random.Rng, first: Int, drift_ppm: Int, asked: Setup) -> Mark {
  time = F64(first) / F64(asked.first_rate)
  gain = F64(drift_ppm) * time + F64(asked.wander_ppm / 2) * max(time - 1800.0, 0.0)
  place = (100.0 + time + gain / 1e6) * F64(asked.second_rate)
  off = asked.tolerance.ms() * asked.second_rate / 1000 - 1
  Mark { first, second: nearest_frame(place) + rng.between(-off, off) }
}

// Returns the indexes of the marks that are set aside, or that a refusal names.
fn blamed(marks: [Mark], asked: Setup) -> List<Size> {
  aside = Alignment.new(marks, asked).set_aside() catch e {
    match e {
      :ambiguous(suspects) => return suspects
      :uncovered(_, named) => named
      :too_few | :inconsistent => none
    }
  }

  if aside is some(index) { [index] } else { [] }
}

test "slips of one moment never leave just good marks with the blame" (
  first_rate: Rate,
  second_rate: Rate,
  has_lengths: Bool,
  seed: u64,
) {
  var rng = random.new(seed)
  asked = Setup {
    first_rate,
    second_rate,
    tolerance: Duration.from_ms(1 << rng.below(8)),
    lengths: if has_lengths {
      Lengths { first: 3600 * first_rate, second: 3700 * second_rate }
    } else {
      none
    },
    wander_ppm: rng.below(10.pow(rng.below(4))),
  }

  drift_ppm = rng.between(-400, 400)
  width = 2 * asked.tolerance.ms() * first_rate / 1000
  moments = List.filled_by(rng.between(2, 5), _ => rng.below(3600 * first_rate))

  // Any moment may be marked well, even the one that slipped.
  var marks = List<Mark>()
  for moment in moments {
    for _ in 0..rng.below(3) {
      marks.push(good_mark(edit rng, moment + rng.between(0, width), drift_ppm, asked))
    }
  }

  // Most of the slips are on the same wrong note, and some are as far apart as one moment allows.
  var slips = List<Mark>(), late = 0
  for index in 0..rng.between(1, 4) {
    if index == 0 or rng.below(4) == 0 {
      late = rng.between(-9 * second_rate, 9 * second_rate) >> rng.below(10)
    }

    good = good_mark(edit rng, moments[0] + width * rng.below(3) / 2, drift_ppm, asked)
    slips.grow_by(rng.between(1, 2), moved(good, 0, late))
  }

  marks.extend(slips)
  rng.shuffle(edit marks)
  named = blamed(marks, asked)
  expect named.is_empty() or named.any(index => slips.has(marks[index]))
}
