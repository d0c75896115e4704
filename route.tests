import ./tests/helpers/marking { to_marks }

// These gain or lose up to one frame in 1,024.
const near_one = Steps { low: one_frame - one_frame / 1024, high: one_frame + one_frame / 1024 }
const slack = 2 * one_frame

// The last two are 12 frames apart, of which the steps can make up 10.
const marks = to_marks([(1024, 1024), (31_025, 31_025), (31_025, 31_026), (41_265, 41_277)])

fn route_at(errors: [Int], step_before: Int, step_after: Int) -> Route {
  positions = List.filled_by(marks.size, i => i128(marks[i].second + errors[i]) * one_frame)
  Route { step_before, positions, step_after }
}

test "a route that keeps to the limits is followed exactly" {
  route = route_at([-1, 2, 1, -1], near_one.low, near_one.high)
  timeline = route.follow(marks, near_one, slack)
  expect marks.map(mark => timeline.position(mark.first)) == route.positions
  expect timeline.position(0) == 0
  expect timeline.position(marks[3].first + 1024) == route.positions[3] + 1025 * one_frame
}

test "a timeline leaves its route in time to reach a later mark" {
  timeline = route_at([0, -1, -2, 0], one_frame, one_frame).follow(marks, near_one, slack)
  expect marks.map(mark => timeline.position(mark.first))
    == route_at([0, 0, -1, -2], 0, 0).positions
}

test "any route gives a timeline within the limits" (
  errors: [i8; 4],
  step_before: Int,
  step_after: Int,
  at: u16,
) {
  timeline = route_at(errors.map(error => Int(error)), step_before, step_after)
    .follow(marks, near_one, slack)
  for mark in marks {
    expect (timeline.position(mark.first) - i128(mark.second) * one_frame).abs() <= slack
  }

  expect near_one.low <= timeline.position(Int(at) + 1) - timeline.position(at) <= near_one.high
}
