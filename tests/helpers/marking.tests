// Makes marks for the tests, on an exact, a fast and a warm clock, and checks a fit against them.

import /alignment { Alignment }
import /fit { Mark }
import /setup { Lengths, Setup }
import /timeline { Frame, one_frame }

pub const usual = Setup { first_rate: 48_000, second_rate: 44_100 }

// In the first track's frames.
pub const minute = 60 * 48_000

pub fn lasting(time: Duration) -> Lengths {
  Lengths { first: 48_000 * time.seconds(), second: 44_100 * time.seconds() }
}

pub const hour = lasting(1h)
pub const hour_setup = Setup { ..usual, lengths: hour }

pub fn to_marks(pairs: [(Int, Int)]) -> List<Mark> {
  pairs.map(((first, second)) => Mark { first, second })
}

pub fn nearest_frame(position: F64) -> Frame {
  position.round().to_int() else panic("it's in range")
}

// Marks recorders that started together and don't drift.
pub fn exact_mark(time: Duration) -> Mark {
  Mark { first: 48_000 * time.seconds(), second: 44_100 * time.seconds() }
}

pub fn exact_marks(times: [Duration]) -> List<Mark> { times.map(exact_mark) }

pub fn every_ten_minutes(until: Duration) -> List<Mark> {
  List.filled_by(until.seconds() / 600 + 1, i => exact_mark(10m * i))
}

// Where a frame falls if the second recorder was started 10 s earlier, and is 50 ppm fast.
pub fn fast_position(first: Int) -> F64 { (10.0 + F64(first) / 48_000.0) * 44_100.0 * 1.00005 }

pub fn fast_mark(first: Frame) -> Mark {
  Mark { first, second: nearest_frame(fast_position(first)) }
}

pub fn fast_marks(times: [Duration]) -> List<Mark> {
  times.map(time => fast_mark(48_000 * time.seconds()))
}

// Returns how many frames the fit is from the fast clock.
pub fn fast_error(alignment: Alignment, first: Frame) -> F64 {
  (alignment.second_position(first) - fast_position(first)).abs()
}

// Where a time falls on a track whose drift moves from 50 to 55 ppm over three hours.
pub fn warm_position(time: Duration) -> F64 {
  seconds = F64(time.seconds())
  44_100.0 * (seconds + (50.0 * seconds + seconds * seconds / 4320.0) / 1e6)
}

pub fn warm_marks(times: [Duration]) -> List<Mark> {
  times.map(time => Mark {
    first: 48_000 * time.seconds(),
    second: nearest_frame(warm_position(time)),
  })
}

pub const nine_warm_marks = warm_marks(List.filled_by(9, i => 3h * i / 8))
pub const warm_setup = Setup { ..usual, wander_ppm: 10 }

// Returns a mark that's this many frames later on each track.
pub fn moved(mark: Mark, first: Int, second: Int) -> Mark {
  Mark { first: mark.first + first, second: mark.second + second }
}

// Makes one of the marks this many frames late on the second track.
pub fn with_slip(take marks: List<Mark>, index: Size, late: Int) -> List<Mark> {
  marks[index] = moved(marks[index], 0, late)
  marks
}

// The tolerance is 88 frames, of which rounding may use half of one.
pub type Wobble = Int where -87 <= it <= 87

pub fn wobbly_marks(wobbles: [Wobble; 6]) -> List<Mark> {
  var marks = fast_marks([59m, 1m, 12m, 25m, 33m, 47m])
  for index, wobble in wobbles { marks[index].second += wobble }
  marks
}

pub fn is_within(frames: F64, alignment: Alignment, marks: [Mark]) -> Bool {
  marks.all(mark => (alignment.second_position(mark.first) - F64(mark.second)).abs() <= frames)
}

// Returns the least-squares step by the textbook formula, in whole numbers. It's a model of the
// fit, so it shares no code with it. Counting from one of the marks keeps the sums from
// overflowing.
pub fn textbook_step(marks: [Mark]) -> i128 {
  points =
    marks.map(mark => (i128(mark.first - marks[0].first), i128(mark.second - marks[0].second)))
  count = i128(points.size)
  x = points.sum(point => point.0)
  y = points.sum(point => point.1)
  xx = points.sum(point => point.0 * point.0)
  xy = points.sum(point => point.0 * point.1)
  (count * xy - x * y) * one_frame / (count * xx - x * x)
}
