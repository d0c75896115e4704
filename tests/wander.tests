// Lines up clocks whose drift changes during the take.

import random
import ../alignment { Alignment }
import ../fit { Mark }
import ../setup { Rate, Setup, WanderPpm }
import ../timeline { max_frames }
import ./helpers/marking {
  every_ten_minutes, exact_mark, hour_setup, is_within, moved, nearest_frame, nine_warm_marks,
  usual, warm_marks, warm_position, warm_setup, with_slip,
}

// Returns how many milliseconds the fit is from the warm clock at worst, between two times.
fn worst_ms(alignment: Alignment, from: Int, to: Int) -> F64 {
  var worst = 0.0
  for at in from..=to {
    worst =
      max(worst, (alignment.second_position(48_000 * at) - warm_position(1s * at)).abs() / 44.1)
  }

  worst
}

fn range_text(alignment: Alignment) -> Text {
  (least, most) = alignment.drift_range_ppm()
  "{least.to_fixed(2)} to {most.to_fixed(2)}"
}

expect WanderPpm.of(-1) is none and WanderPpm.of(1001) is none

test "the fit follows a warm clock" {
  alignment = Alignment.new(nine_warm_marks, warm_setup)
  expect alignment.set_aside() is none and is_within(1.0, alignment, nine_warm_marks)
  expect worst_ms(alignment, 0, 10_800) < 0.2
  expect alignment.drift_ppm().to_fixed(2) == "52.50" and range_text(alignment) == "43.08 to 61.93"
  expect alignment.drift_ppm_at(48_000 * 675).is_near(50.3, 0.1)
  expect alignment.drift_ppm_at(48_000 * 10_125).is_near(54.7, 0.1)
}

test "the drift limit holds at every moment, and not just for the mean" {
  alignment = Alignment.new(nine_warm_marks, Setup { ..warm_setup, max_drift_ppm: 54 })
  expect alignment.set_aside() is none and range_text(alignment) == "43.08 to 54.00"
  expect nine_warm_marks.all(mark => alignment.drift_ppm_at(mark.first) < 54.000_001)
  expect Alignment.new(nine_warm_marks, Setup {
    ..warm_setup,
    max_drift_ppm: 52,
  }) fails :inconsistent
}

test "three rough claps at the start don't spoil the rest of the take" {
  claps = with_slip(with_slip(warm_marks([10s, 20s, 30s]), 0, -44), 2, 44)
  alignment = Alignment.new(nine_warm_marks + claps, warm_setup)
  expect alignment.set_aside() is none and worst_ms(alignment, 1350, 10_800) < 0.3

  drifts = List.filled_by(10_802, at => alignment.drift_ppm_at(48_000 * at)).sorted()
  expect drifts[10_801] - drifts[0] < 10.0005
}

test "a wander keeps the lone far mark of a clock that speeds up" {
  marks = [60, 600, 1200, 1800, 3540].map(at => Mark {
    first: 48_000 * at,
    second: nearest_frame(44_100.0 * (F64(at) + F64(at * at) / 360e6)),
  })

  expect Alignment.new(marks, Setup { ..hour_setup, wander_ppm: 0 }) fails :uncovered(:end, 4)
  expect Alignment.new(marks, Setup { ..hour_setup, wander_ppm: 20 }).set_aside() is none
}

test "the drift is steady beyond the marks, and the mean leaves that out" {
  marks = nine_warm_marks[1..4] + [nine_warm_marks[7]]
  alignment = Alignment.new(marks, warm_setup)
  (before, after) = (alignment.drift_ppm_at(0), alignment.drift_ppm_at(max_frames))
  expect before.is_near(51.25, 0.02) and alignment.drift_ppm_at(marks[0].first - 1) == before
  expect after.is_near(53.125, 0.02) and alignment.drift_ppm_at(marks[3].first) == after
  expect alignment.drift_ppm().to_fixed(2) == "52.50"
}

test "after the last mark, the trend mostly undoes a late change of drift" {
  // This is README.md's example. The drift goes from 0 to 20 ppm at 150 minutes.
  marks = with_slip(with_slip(every_ten_minutes(170m), 16, 529), 17, 1058)
  alignment = Alignment.new(marks, Setup { ..usual, wander_ppm: 40 })
  expect alignment.set_aside() is none
  expect alignment.drift_ppm_at(489_599_999).to_fixed(1) == "20.0"
  expect alignment.drift_ppm_at(489_600_000).to_fixed(1) == "7.4"

  end = moved(exact_mark(3h), 0, 1588)
  expect ((F64(end.second) - alignment.second_position(end.first)) / 44.1).to_fixed(1) == "7.6"
}

// Returns exact marks, in no order, of a clock that swings between the ends of its wander. The gaps
// run from a second to more than a day.
fn swinging_marks(edit rng: random.Rng, asked: Setup) -> List<Mark> {
  slowest_ppm = rng.between(-1000, 1000 - asked.wander_ppm)
  var marks: List<Mark> = [
    Mark { first: rng.below(1 << 30), second: (1 << 30) + rng.below(1 << 30) },
  ]
  while marks.size < 8 {
    seconds = 1 + rng.below(1 << rng.below(18))
    nominal = seconds * asked.second_rate
    least = (nominal * (1_000_000 + slowest_ppm)).ceil_div(1_000_000)
    most = nominal * (1_000_000 + slowest_ppm + asked.wander_ppm) / 1_000_000
    if least > most { continue }
    marks.insert(0, Mark {
      first: marks[0].first + seconds * asked.first_rate,
      second: marks[0].second + if rng.below(2) == 0 { least } else { most },
    })
  }

  rng.shuffle(edit marks)
  marks
}

type SomeWander = Int where 1 <= it <= 1000

test "a clock that keeps within the wander is followed, however it swings" (
  first_rate: Rate,
  second_rate: Rate,
  wander_ppm: SomeWander,
  seed: u64,
) {
  var rng = random.new(seed)
  asked = Setup { first_rate, second_rate, wander_ppm }
  exact = swinging_marks(edit rng, asked)
  expect is_within(1.0, Alignment.new(exact, asked), exact)

  // These use nearly all of the tolerance, one way or the other.
  off = (second_rate - 1) / 500
  rough = exact.map(mark => moved(mark, 0, off * (2 * rng.below(2) - 1)))
  alignment = Alignment.new(rough, asked)
  expect alignment.set_aside() is none
    and is_within(F64(second_rate) / 500.0 + 0.001, alignment, rough)

  frames = [0, max_frames] + rough.map(mark => Int(mark.first))
  drifts = frames.map(frame => alignment.drift_ppm_at(frame)).sorted()
  (least, most) = alignment.drift_range_ppm()
  expect -1000.001 < least <= drifts[0] and drifts[9] <= most < 1000.001
  expect drifts[9] - drifts[0] < F64(wander_ppm) + 0.001
}
