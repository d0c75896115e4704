import ./timeline { max_frames }

const setup = Setup { first_rate: 48_000, second_rate: 44_100 }
const minute = 60 * 48_000

// The second recorder was started 10 s earlier, and its clock is 50 ppm fast.
fn true_position(first: Int) -> F64 { (10.0 + F64(first) / 48_000.0) * 44_100.0 * 1.00005 }

fn mark_at(first: Frame) -> Mark {
  Mark { first, second: true_position(first).round().to_int() else panic("it's a small number") }
}

fn marks_at_minutes(minutes: [Int]) -> List<Mark> { minutes.map(at => mark_at(at * minute)) }

fn Alignment.error_at(self, first: Frame) -> F64 {
  (@second_position(first) - true_position(first)).abs()
}

test "two marks give the offset and the drift" {
  alignment = Alignment.new(marks_at_minutes([1, 59]), setup)
  expect alignment.drift_ppm().is_near(50.0, 0.01)
  expect alignment.error_at(0) < 1.0 and alignment.error_at(60 * minute) < 1.0
}

test "the range of the drift shows how little close marks say" {
  // Each of two marks may be off by 2 ms, which is 4 ppm of 1,000 s and 400 ppm of 10 s.
  (low, high) = Alignment.new([mark_at(0), mark_at(1000 * 48_000)], setup).drift_range_ppm()
  expect low.is_near(46.0, 0.1) and high.is_near(54.0, 0.1)

  (least, most) = Alignment.new([mark_at(0), mark_at(10 * 48_000)], setup).drift_range_ppm()
  expect least.is_near(-350.0, 3.0) and most.is_near(450.0, 3.0)
}

test "marks at fewer than two moments are refused" {
  expect Alignment.new([], setup) fails :too_few
  expect Alignment.new(marks_at_minutes([5]), setup) fails :too_few
  expect Alignment.new(marks_at_minutes([5, 5, 5]), setup) fails :too_few
}

test "a wrong sample rate isn't taken for drift" {
  marks = marks_at_minutes([1, 20, 40, 59])
  expect Alignment.new(marks, Setup { ..setup, second_rate: 48_000 }) fails :inconsistent
}

test "the longest take lines up at its end, at the extremes of the rates" {
  (first_rate, second_rate) = each((1000, 1_000_000), (1_000_000, 1000), (44_100, 48_000))
  seconds = max_frames / max(first_rate, second_rate)
  last = Mark { first: seconds * first_rate, second: seconds * second_rate }
  marks = [Mark { first: 0, second: 0 }, last]
  alignment = Alignment.new(marks, Setup { first_rate, second_rate })
  expect alignment.second_position(last.first).is_near(F64(last.second), 0.01)
}
