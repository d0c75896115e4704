// Marks are all kept if they're of two moments, and keep within the limits that the setup gives.

import ../alignment { Alignment }
import ../fit { Mark }
import ../setup { Setup }
import ./helpers/marking {
  Wobble, fast_error, fast_mark, fast_marks, is_within, minute, moved, nine_warm_marks, to_marks,
  usual, warm_setup, with_slip, wobbly_marks,
}

expect usual.tolerance == 2ms and usual.max_drift_ppm == 1000 and usual.lengths is none
expect usual.wander_ppm == 0

test "marks at fewer than two moments are refused" {
  expect Alignment.new([], usual) fails :too_few
  expect Alignment.new(fast_marks([5m]), usual) fails :too_few
  expect Alignment.new(fast_marks([5m, 5m, 5m]), usual) fails :too_few
}

test "one call that was marked twice by hand is one moment" {
  once = fast_mark(minute)
  again = moved(once, 48, 66)
  expect Alignment.new([once, again], usual) fails :too_few

  // Nor can it outvote a mark of another moment.
  slip = with_slip([fast_mark(59 * minute)], 0, 441_000)
  expect Alignment.new([once, again] + slip, usual) fails :ambiguous([0, 1, 2])
}

test "it takes more than twice the tolerance to make a second moment" {
  (tolerance, frames) = each((10us, 0), (11us, 1), (2ms, 192), (10s, 960_000))
  asked = Setup { ..usual, tolerance }
  expect Alignment.new([fast_mark(frames), fast_mark(0)], asked) fails :too_few
  expect Alignment.new([fast_mark(frames + 1), fast_mark(0)], asked).set_aside() is none
}

test "marks that are within the tolerance are all kept and all line up" (wobbles: [Wobble; 6]) {
  marks = wobbly_marks(wobbles)
  alignment = Alignment.new(marks, usual)
  expect alignment.set_aside() is none
  expect is_within(88.21, alignment, marks)
}

test "a lone mark at the far end is kept, though the others predict it badly" {
  // The first three point 28,000 frames away from the last.
  marks = with_slip(with_slip(fast_marks([0m, 5m, 10m, 3600m]), 0, -40), 2, 40)
  alignment = Alignment.new(marks, usual)
  expect alignment.set_aside() is none
  expect fast_error(alignment, 3600 * minute) < 40.0
}

test "a wider tolerance accepts rougher marks" {
  marks = with_slip(with_slip(fast_marks([1m, 10m, 20m, 30m, 40m, 59m]), 1, 400), 4, -400)
  expect Alignment.new(marks, usual) fails :inconsistent
  expect Alignment.new(marks, Setup { ..usual, tolerance: 10ms }).set_aside() is none
}

test "the tolerance is the one that was asked for, to the frame" {
  (tolerance, frames) = each((20us, 1), (2ms, 100), (11ms, 550), (1s, 50_000), (10s, 500_000))
  asked = Setup { first_rate: 8000, second_rate: 50_000, tolerance, max_drift_ppm: 0 }
  marks = [0, 100, 200].map(second => Mark { first: 8000 * second, second: 50_000 * second })

  // The timeline can pass midway between the middle mark and the other two.
  expect Alignment.new(with_slip(marks, 1, 2 * frames), asked).set_aside() is none
  expect Alignment.new(with_slip(marks, 1, 2 * frames + 1), asked).set_aside() == 1
}

test "a wrong sample rate isn't taken for drift" {
  marks = fast_marks([1m, 20m, 40m, 59m])
  expect Alignment.new(marks, Setup { ..usual, second_rate: 48_000 }) fails :inconsistent
}

// Two marks 1,000 s apart, where the second clock is fast by this much. A tolerance of 2 ms on each
// hides 4 ppm.
fn drifting_marks(ppm: Int) -> List<Mark> {
  [Mark { first: 0, second: 0 }, Mark { first: 48_000_000, second: 44_100_000 + 441 * ppm / 10 }]
}

test "the drift limit is the one that was asked for" {
  max_drift_ppm = each(0, 30, 1000, 20_000, 100_000)
  asked = Setup { ..usual, max_drift_ppm }
  sign = each(-1, 1)
  expect Alignment.new(drifting_marks(sign * (max_drift_ppm + 3)), asked)
    .drift_ppm()
    .is_near(F64(sign * max_drift_ppm), 1e-6)
  expect Alignment.new(drifting_marks(sign * (max_drift_ppm + 5)), asked) fails :ambiguous([0, 1])
}

test "a warm clock's marks agree once there's enough wander" {
  expect Alignment.new(nine_warm_marks, Setup { ..usual, wander_ppm: 0 }) fails :inconsistent
  expect Alignment.new(nine_warm_marks, Setup { ..usual, wander_ppm: 1 }) fails :ambiguous([0, 8])
  expect Alignment.new(nine_warm_marks, Setup { ..usual, wander_ppm: 2 }).set_aside() is none
}

test "the wander is the one that was asked for, to the frame" {
  marks = to_marks([(0, 0), (48_000_000, 44_100_396), (96_000_000, 88_200_000)])
  expect Alignment.new(marks, warm_setup).set_aside() is none
  expect Alignment.new(with_slip(marks, 1, 1), warm_setup) fails :ambiguous([0, 1, 2])
}
