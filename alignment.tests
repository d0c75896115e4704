import random
import ./setup { Rate }
import ./tests/helpers/marking {
  exact_mark, exact_marks, fast_error, fast_mark, fast_marks, hour, hour_setup, minute, moved,
  textbook_step, usual,
}
import ./timeline { max_frames }

test "two marks give the offset and the drift" {
  alignment = Alignment.new(fast_marks([1m, 59m]), usual)
  expect alignment.drift_ppm().is_near(50.0, 0.01)
  expect fast_error(alignment, 0) < 1.0 and fast_error(alignment, 60 * minute) < 1.0
}

test "the range of the drift shows how little close marks say" {
  // Each of two marks may be off by 2 ms, which is 4 ppm of 1,000 s and 400 ppm of 10 s.
  (low, high) = Alignment.new([fast_mark(0), fast_mark(1000 * 48_000)], usual).drift_range_ppm()
  expect low.is_near(46.0, 0.1) and high.is_near(54.0, 0.1)

  (least, most) = Alignment.new([fast_mark(0), fast_mark(10 * 48_000)], usual).drift_range_ppm()
  expect least.is_near(-350.0, 3.0) and most.is_near(450.0, 3.0)
}

type Drift = Int where -99_000 <= it <= 99_000

test "any rates give the true numbers" (first_rate: Rate, second_rate: Rate, ppm: Drift, at: u32) {
  // In a million seconds, the second recorder takes a whole number of frames at any drift.
  (first_span, second_span) = (1_000_000 * first_rate, (1_000_000 + ppm) * second_rate)
  marks = [Mark { first: 0, second: 7 }, Mark { first: first_span, second: 7 + second_span }]
  alignment =
    Alignment.new(marks, Setup { first_rate, second_rate, tolerance: 1s, max_drift_ppm: 100_000 })
  expect alignment.drift_ppm().is_near(F64(ppm), 1e-5)
  expect alignment.drift_ppm_at(at) == alignment.drift_ppm()

  (low, high) = alignment.drift_range_ppm()
  expect low.is_near(F64(ppm - 2), 1e-5) and high.is_near(F64(ppm + 2), 1e-5)

  position = 7.0 + F64(at) * F64(second_span) / F64(first_span)
  expect alignment.second_position(at).is_near(position, 0.01)
}

test "the longest take lines up at its end, at the extremes of the rates" {
  (first_rate, second_rate) = each((1000, 1_000_000), (1_000_000, 1000), (44_100, 48_000))
  seconds = max_frames / max(first_rate, second_rate)
  last = Mark { first: seconds * first_rate, second: seconds * second_rate }
  marks = [Mark { first: 0, second: 0 }, last]
  alignment = Alignment.new(marks, Setup { first_rate, second_rate })
  expect alignment.second_position(last.first).is_near(F64(last.second), 0.01)
}

test "marks that come after many close ones still count in the fit" {
  early = List.filled_by(8, i => moved(exact_mark(10s + 10s * i), 0, -44))
  late = List.filled_by(8, i => moved(exact_mark(90s + 10s * i), 0, 44))
  marks = early + late + exact_marks([900s, 1800s, 2700s, 3590s])
  alignment = Alignment.new(marks, hour_setup)
  expect alignment.set_aside() is none and alignment.drift_ppm().to_fixed(3) == "0.034"
}

// This is wide enough that the fit to `rough_marks` never has to be moved.
const rough_setup = Setup { ..hour_setup, tolerance: 1s }

// Returns a mark at each end of the hour and this many more, in no order. Each is spread over the
// hour, or close to another, or a copy of one.
fn rough_marks(edit rng: random.Rng, more: Size) -> List<Mark> {
  var marks = exact_marks([1s, 3599s])
  for _ in 0..more {
    other = rng.choice(marks) else panic("there are marks")
    kind = rng.below(3)
    first = if kind == 0 { rng.between(48_000, hour.first) } else { other.first + rng.below(100) }
    second = first * 44_100 / 48_000 + rng.between(-1000, 1000)
    marks.push(if kind == 2 { other } else { Mark { first, second } })
  }

  rng.shuffle(edit marks)
  marks
}

fn expect_least_squares(timeline: Timeline, marks: [Mark]) {
  // The library's floats round a little for each mark.
  count = i128(marks.size)
  expect timeline.steps.low == timeline.steps.high
  expect (timeline.steps.low - textbook_step(marks)).abs() <= 1 + count / 4

  errors = marks.sum(mark => timeline.position(mark.first) - i128(mark.second) * one_frame)
  expect errors.abs() < count
}

type Several = Int where 0 <= it <= 100

test "the fit is least squares over every mark that's kept" (more: Several, seed: u64) {
  var rng = random.new(seed)
  kept = rough_marks(edit rng, more)
  expect_least_squares(Alignment.new(kept, rough_setup).timeline, kept)

  var marks = copy kept
  index = rng.below(kept.size + 1)
  marks.insert(index, Mark { first: hour.first / 2, second: 2 * hour.second })
  alignment = Alignment.new(marks, rough_setup)
  expect alignment.set_aside() == index
  expect_least_squares(alignment.timeline, kept)
}

test "the fit is least squares over thousands of marks" {
  var rng = random.new(1)
  marks = rough_marks(edit rng, 2100)
  expect_least_squares(Alignment.new(marks, rough_setup).timeline, marks)
}
