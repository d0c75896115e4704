import random
import ./tests/helpers/marking {
  Wobble, exact_mark, exact_marks, fast_error, fast_mark, fast_marks, hour, hour_setup, is_within,
  minute, moved, textbook_step, usual, with_slip, wobbly_marks,
}
import ./timeline { max_frames }

test "two marks give the offset and the drift" {
  alignment = Alignment.new(fast_marks([1m, 59m]), usual)
  expect alignment.drift_ppm().is_near(50.0, 0.01)
  expect fast_error(alignment, 0) < 1.0 and fast_error(alignment, 60 * minute) < 1.0
}

test "the range of the drift shows how little close marks say" {
  // Each of two marks may be off by 2 ms, which is 4 ppm of 1,000 s and 400 ppm of 10 s.
  (low, high) = Alignment.new([fast_mark(0), fast_mark(1000 * 48_000)], usual).drift_range_ppm()
  expect low.is_near(46.0, 0.1) and high.is_near(54.0, 0.1)

  (least, most) = Alignment.new([fast_mark(0), fast_mark(10 * 48_000)], usual).drift_range_ppm()
  expect least.is_near(-350.0, 3.0) and most.is_near(450.0, 3.0)
}

type Drift = Int where -99_000 <= it <= 99_000

test "any rates give the true numbers" (first_rate: Rate, second_rate: Rate, ppm: Drift, at: u32) {
  // In a million seconds, the second recorder takes a whole number of frames at any drift.
  (first_span, second_span) = (1_000_000 * first_rate, (1_000_000 + ppm) * second_rate)
  marks = [Mark { first: 0, second: 7 }, Mark { first: first_span, second: 7 + second_span }]
  alignment =
    Alignment.new(marks, Setup { first_rate, second_rate, tolerance: 1s, max_drift_ppm: 100_000 })
  expect alignment.drift_ppm().is_near(F64(ppm), 1e-5)
  expect alignment.drift_ppm_at(at) == alignment.drift_ppm()

  (low, high) = alignment.drift_range_ppm()
  expect low.is_near(F64(ppm - 2), 1e-5) and high.is_near(F64(ppm + 2), 1e-5)

  position = 7.0 + F64(at) * F64(second_span) / F64(first_span)
  expect alignment.second_position(at).is_near(position, 0.01)
}

test "marks at fewer than two moments are refused" {
  expect Alignment.new([], usual) fails :too_few
  expect Alignment.new(fast_marks([5m]), usual) fails :too_few
  expect Alignment.new(fast_marks([5m, 5m, 5m]), usual) fails :too_few
}

test "one call that was marked twice by hand is one moment" {
  once = fast_mark(minute)
  again = moved(once, 48, 66)
  expect Alignment.new([once, again], usual) fails :too_few

  // Nor can it outvote a mark of another moment.
  slip = with_slip([fast_mark(59 * minute)], 0, 441_000)
  expect Alignment.new([once, again] + slip, usual) fails :ambiguous([0, 1, 2])
}

test "it takes more than twice the tolerance to make a second moment" {
  (tolerance, frames) = each((10us, 0), (11us, 1), (2ms, 192), (10s, 960_000))
  asked = Setup { ..usual, tolerance }
  expect Alignment.new([fast_mark(frames), fast_mark(0)], asked) fails :too_few
  expect Alignment.new([fast_mark(frames + 1), fast_mark(0)], asked).set_aside() is none
}

test "a wrong sample rate isn't taken for drift" {
  marks = fast_marks([1m, 20m, 40m, 59m])
  expect Alignment.new(marks, Setup { ..usual, second_rate: 48_000 }) fails :inconsistent
}

fn mentions_the_setup(refusal: BadMarks) -> Bool {
  words = "{refusal}"
  ["the sample rates", "the tolerance", "the wander"].all(setting => words.contains(setting))
}

test "with the rates swapped, the refusal of two good marks mentions the setup" {
  swapped = Setup { first_rate: 44_100, second_rate: 48_000 }
  expect Alignment.new(exact_marks([60s, 3540s]), swapped) fails :ambiguous([0, 1])
  expect mentions_the_setup(:ambiguous([0, 1]))
}

type Minutes = List<u8> where it.size <= 30

test "good marks are never refused as wrong without a mention of the setup" (
  asked: Setup,
  more: Minutes,
) {
  marks = fast_marks([1m, 59m]) + more.map(at => fast_mark(Int(at) * minute))
  _ = Alignment.new(marks, asked) catch e { expect e is :uncovered(_, _) or mentions_the_setup(e) }
}

test "the longest take lines up at its end, at the extremes of the rates" {
  (first_rate, second_rate) = each((1000, 1_000_000), (1_000_000, 1000), (44_100, 48_000))
  seconds = max_frames / max(first_rate, second_rate)
  last = Mark { first: seconds * first_rate, second: seconds * second_rate }
  marks = [Mark { first: 0, second: 0 }, last]
  alignment = Alignment.new(marks, Setup { first_rate, second_rate })
  expect alignment.second_position(last.first).is_near(F64(last.second), 0.01)
}

test "a lone mark at the far end is kept, though the others predict it badly" {
  // The first three point 28,000 frames away from the last.
  marks = with_slip(with_slip(fast_marks([0m, 5m, 10m, 3600m]), 0, -40), 2, 40)
  alignment = Alignment.new(marks, usual)
  expect alignment.set_aside() is none
  expect fast_error(alignment, 3600 * minute) < 40.0
}

test "a wider tolerance accepts rougher marks" {
  marks = with_slip(with_slip(fast_marks([1m, 10m, 20m, 30m, 40m, 59m]), 1, 400), 4, -400)
  expect Alignment.new(marks, usual) fails :inconsistent
  expect Alignment.new(marks, Setup { ..usual, tolerance: 10ms }).set_aside() is none
}

test "the tolerance is the one that was asked for, to the frame" {
  (tolerance, frames) = each((20us, 1), (2ms, 100), (11ms, 550), (1s, 50_000), (10s, 500_000))
  asked = Setup { first_rate: 8000, second_rate: 50_000, tolerance, max_drift_ppm: 0 }
  marks = [0, 100, 200].map(second => Mark { first: 8000 * second, second: 50_000 * second })

  // The timeline can pass midway between the middle mark and the other two.
  expect Alignment.new(with_slip(marks, 1, 2 * frames), asked).set_aside() is none
  expect Alignment.new(with_slip(marks, 1, 2 * frames + 1), asked).set_aside() == 1
}

// Two marks 1,000 s apart, where the second clock is fast by this much. A tolerance of 2 ms on each
// hides 4 ppm.
fn drifting_marks(ppm: Int) -> List<Mark> {
  [Mark { first: 0, second: 0 }, Mark { first: 48_000_000, second: 44_100_000 + 441 * ppm / 10 }]
}

test "the drift limit is the one that was asked for" {
  max_drift_ppm = each(0, 30, 1000, 20_000, 100_000)
  asked = Setup { ..usual, max_drift_ppm }
  sign = each(-1, 1)
  expect Alignment.new(drifting_marks(sign * (max_drift_ppm + 3)), asked)
    .drift_ppm()
    .is_near(F64(sign * max_drift_ppm), 1e-6)
  expect Alignment.new(drifting_marks(sign * (max_drift_ppm + 5)), asked) fails :ambiguous([0, 1])
}

expect usual.tolerance == 2ms and usual.max_drift_ppm == 1000 and usual.lengths is none
expect usual.wander_ppm == 0

test "marks that are within the tolerance are all kept and all line up" (wobbles: [Wobble; 6]) {
  marks = wobbly_marks(wobbles)
  alignment = Alignment.new(marks, usual)
  expect alignment.set_aside() is none
  expect is_within(88.21, alignment, marks)
}

test "marks that come after many close ones still count in the fit" {
  early = List.filled_by(8, i => moved(exact_mark(10s + 10s * i), 0, -44))
  late = List.filled_by(8, i => moved(exact_mark(90s + 10s * i), 0, 44))
  marks = early + late + exact_marks([900s, 1800s, 2700s, 3590s])
  alignment = Alignment.new(marks, hour_setup)
  expect alignment.set_aside() is none and alignment.drift_ppm().to_fixed(3) == "0.034"
}

// This is wide enough that the fit to `rough_marks` never has to be moved.
const rough_setup = Setup { ..hour_setup, tolerance: 1s }

// Returns a mark at each end of the hour and this many more, in no order. Each is spread over the
// hour, or close to another, or a copy of one.
fn rough_marks(edit rng: random.Rng, more: Size) -> List<Mark> {
  var marks = exact_marks([1s, 3599s])
  for _ in 0..more {
    other = rng.choice(marks) else panic("there are marks")
    kind = rng.below(3)
    first = if kind == 0 { rng.between(48_000, hour.first) } else { other.first + rng.below(100) }
    second = first * 44_100 / 48_000 + rng.between(-1000, 1000)
    marks.push(if kind == 2 { other } else { Mark { first, second } })
  }

  rng.shuffle(edit marks)
  marks
}

fn expect_least_squares(timeline: Timeline, marks: [Mark]) {
  // The library's floats round a little for each mark.
  count = i128(marks.size)
  expect timeline.steps.low == timeline.steps.high
  expect (timeline.steps.low - textbook_step(marks)).abs() <= 1 + count / 4

  errors = marks.sum(mark => timeline.position(mark.first) - i128(mark.second) * one_frame)
  expect errors.abs() < count
}

type Several = Int where 0 <= it <= 100

test "the fit is least squares over every mark that's kept" (more: Several, seed: u64) {
  var rng = random.new(seed)
  kept = rough_marks(edit rng, more)
  expect_least_squares(Alignment.new(kept, rough_setup).timeline, kept)

  var marks = copy kept
  index = rng.below(kept.size + 1)
  marks.insert(index, Mark { first: hour.first / 2, second: 2 * hour.second })
  alignment = Alignment.new(marks, rough_setup)
  expect alignment.set_aside() == index
  expect_least_squares(alignment.timeline, kept)
}

test "the fit is least squares over thousands of marks" {
  var rng = random.new(1)
  marks = rough_marks(edit rng, 2100)
  expect_least_squares(Alignment.new(marks, rough_setup).timeline, marks)
}

test "a refusal says what's wrong" {
  expect "{BadMarks.ambiguous([0, 2])}"
    == "the marks at indexes [0, 2] may be wrong: "
      + "check them, the sample rates, the tolerance and the wander"
  expect "{BadMarks.too_few}" == "it takes good marks at two or more moments to measure the drift"
  expect "{BadMarks.inconsistent}"
    == "the marks disagree: check them, the sample rates, the tolerance and the wander"
  expect "{BadMarks.uncovered(:start, none)}"
    == "the marks don't cover the take: add one nearer the start"
  expect "{BadMarks.uncovered(:both, none)}"
    == "the marks don't cover the take: add one nearer the start and one nearer the end"
  expect "{BadMarks.uncovered(:end, 3)}"
    == "the mark at index 3 was set aside, and the rest don't cover the take: add one nearer the end"
}
