import ./fit { compare_pairs }
import ./timeline { max_frames }

const near_one = Steps { low: one_frame - one_frame / 100, high: one_frame + one_frame / 100 }

// This gains one frame in 1,024.
const wander = one_frame / 1024

fn fitted(marks: [Mark], slack_frames: Size) -> Timeline {
  slack = i128(slack_frames) * one_frame
  slowest_steps = compare_pairs(marks, near_one, wander, slack).slowest_steps()
    else panic("the marks should agree")
  best_bent(marks, slowest_steps, wander, slack)
}

fn error_at(timeline: Timeline, mark: Mark) -> F64 {
  F64(timeline.position(mark.first) - i128(mark.second) * one_frame) / F64(one_frame)
}

test "a climb that's too steep, or that falls, is averaged" {
  expect closest_climb([0.0, 1.0, 3.0], [2.0, 2.0], 8.0) == [0.0, 1.0, 3.0]
  expect closest_climb([0.0, 6.0], [2.0], 8.0) == [2.0, 4.0]
  expect closest_climb([4.0, 0.0, 9.0], [2.0, 8.0], 8.0) == [2.0, 2.0, 9.0]
}

test "a climb stays within the slack of every target" {
  expect closest_climb([0.0, 0.0, 0.0, 8.0, 9.0], [0.0, 0.0, 0.0, 6.0], 5.0)
    == [3.0, 3.0, 3.0, 3.0, 9.0]
  expect closest_climb([0.0, 8.0, 8.0, 8.0, 9.0], [0.0, 0.0, 0.0, 6.0], 5.0)
    == [5.0, 5.0, 5.0, 5.0, 9.0]
}

test "no allowed move brings a climb closer to its targets" (target: i8, rest: List<(i8, u8)>) {
  targets = [F64(target)] + rest.map(next => F64(next.0))
  max_rises = rest.map(next => F64(next.1 / 4))
  heights = closest_climb(targets, max_rises, 256.0)

  // If the heights so far are too high on the whole, the next is holding them up, and likewise
  // down.
  var excess = heights[0] - targets[0]
  for index, max_rise in max_rises {
    rise = heights[index + 1] - heights[index]
    expect -1e-9 <= rise <= max_rise + 1e-9
    expect excess < 1e-6 or rise.is_near(max_rise, 1e-9)
    expect excess > -1e-6 or rise.is_near(0.0, 1e-9)
    excess += heights[index + 1] - targets[index + 1]
  }

  expect excess.is_near(0.0, 1e-6)
}

type Power = Int where 0 <= it <= 26

test "the fit goes through marks that use the whole wander" (gaps: [(Power, Bool); 7], far: Bool) {
  from = if far { max_frames / 2 } else { 0 }
  var marks: List<Mark> = [Mark { first: from, second: 5 }]
  for (power, is_fast) in gaps {
    Mark { first, second } = marks[0]
    later = Mark {
      first: first + (1024 << power),
      second: second + ((1027 + Int(is_fast)) << power),
    }

    marks.insert(0, later)
  }

  timeline = fitted(marks, each(1, 10_000_000))
  expect marks.all(mark => error_at(timeline, mark).abs() < 0.01)
}

test "each copy of a mark has its own weight, as far as the slack allows" {
  (early, late) = (Mark { first: 0, second: 0 }, Mark { first: 0, second: 12 })
  far = Mark { first: 100_000, second: 100_000 }
  (slack, expected) = each((20, 3.0), (7, 5.0))
  timeline = fitted([early, early, late, early, far], slack)
  expect error_at(timeline, early).is_near(expected, 1e-6) and error_at(timeline, far).abs() < 1e-3
}

test "beyond the marks, the drift is their trend at that end, and not that of the last two" {
  // The clock gains 500 frames in the second million. Each end has rough marks around a good one.
  rough = [(-10_000, 2), (0, -4), (10_000, 2)]
  marks = [(1_000_000, 0), (3_000_000, 500)].flat_map(
    ((at, gain)) => rough.map(((after, late)) => Mark {
      first: at + after,
      second: at + after + gain + late,
    })
  )
  timeline = fitted(marks + [Mark { first: 2_000_000, second: 2_000_000 }], 10)
  expect error_at(timeline, Mark { first: 0, second: 0 }).abs() < 3.0
  expect error_at(timeline, Mark { first: 4_000_000, second: 4_001_000 }).abs() < 5.0
}
