// Fits a timeline to marks that agree, when the drift may wander.
//
// It's least squares, over all the timelines that are close to every mark and whose steps differ by
// at most the wander. So it goes through every mark if it can. Rough marks that are close together
// gain little from a change of speed, and so can't use up the wander that the rest of the take
// needs.

import ./fit { Mark, Slack, Wander, least_squares_slope, offset_through, span_more_than, suits_all }
import ./route { Route, passes }
import ./timeline { Step, Steps, Timeline, one_frame }

// Returns the timeline that's closest to the marks, of those that pass within `slack` of them all.
// `slowest_steps` is what `compare_pairs` found for these marks.
pub fn best_bent(marks: [Mark], slowest_steps: Steps, wander: Wander, slack: Slack) -> Timeline {
  require span_more_than(marks, 0), Step.of(slowest_steps.high + wander) is not none
  proved require every step: Step {
    if slowest_steps.has(step) { suits_all(step, wander, marks, slack) }
  }

  claim slowest_steps.has(result.steps.low) and result.steps.high == result.steps.low + wander
  claim passes(result, marks, slack)

  sorted = marks.sorted_by(mark => mark.first)
  slowest_step = best_slowest_step(sorted, slowest_steps, wander, slack)
  steps = Steps { low: slowest_step, high: slowest_step + wander }
  best_route(sorted, slowest_step, wander, slack).follow(sorted, steps, slack)
}

// The squared error is convex in the slowest step, so each comparison rules out a third of them.
fn best_slowest_step(marks: [Mark], slowest_steps: Steps, wander: Wander, slack: Slack) -> Step {
  require marks.size > 0
  claim slowest_steps.has(result)

  var low = slowest_steps.low, high = slowest_steps.high
  while low < high {
    third = (high - low) / 3
    slower = errors(marks, low + third, wander, slack).sum(error => error * error)
    faster = errors(marks, high - third, wander, slack).sum(error => error * error)
    if slower < faster { high -= third + 1 } else { low += third + 1 }
  }

  low
}

fn best_route(marks: [Mark], slowest_step: Step, wander: Wander, slack: Slack) -> Route {
  require marks.size > 0
  claim result.positions.size == marks.size

  // An error may be too large for an Int in the timeline's units, so it's converted in coarser
  // ones.
  coarse =
    errors(marks, slowest_step, wander, slack).map(error => (error * F64(one_frame >> 16)).round())
  positions = List.filled_by(
    marks.size,
    index => i128(marks[index].second) * one_frame
      + i128(coarse[index].to_int_clamped()) * (1 << 16),
  )
  (earliest, latest) = (marks[0], marks[marks.size - 1])
  Route {
    step_before: trend(marks, earliest, latest),
    positions,
    step_after: trend(marks, latest, earliest),
  }
}

// Returns the step to go on with beyond one end of the marks. The outermost two may be rough and
// close together, so it's measured over at least a quarter of the way to the other end.
fn trend(marks: [Mark], end: Mark, other_end: Mark) -> Int {
  span = (other_end.first - end.first).abs()
  distances = marks.map(mark => (mark.first - end.first).abs())
  reach = distances.filter(distance => 4 * distance >= span).min() else span
  near = marks.filter(mark => (mark.first - end.first).abs() <= reach)
  (least_squares_slope(near) * F64(one_frame)).round().to_int_clamped()
}

// Returns how many frames after each mark the least-squares timeline passes, if this is its slowest
// step. The marks are in order.
fn errors(marks: [Mark], slowest_step: Step, wander: Wander, slack: Slack) -> List<F64> {
  require marks.size > 0
  claim result.size == marks.size

  // Measured from a line with that step, the timeline never falls, and the wander limits its rise.
  base = offset_through(marks[0], slowest_step)
  targets = marks.map(mark => F64(offset_through(mark, slowest_step) - base) / F64(one_frame))
  max_rises = List.filled_by(
    marks.size - 1,
    index => F64(marks[index + 1].first - marks[index].first) * F64(wander) / F64(one_frame),
  )
  heights = closest_climb(targets, max_rises, F64(slack) / F64(one_frame))
  List.filled_by(marks.size, index => heights[index] - targets[index])
}

// Returns the heights that are closest to the targets by least squares, where each is within
// `slack` of its target, and above the one before by from 0 to its `max_rises`.
fn closest_climb(targets: [F64], max_rises: [F64], slack: F64) -> List<F64> {
  require targets.size == max_rises.size + 1
  claim result.size == targets.size

  // Going forward finds the height that each would have if it were the last.
  var gradient = Gradient.flat(targets[0] - slack, targets[0] + slack), heights = copy targets
  for index, target in targets {
    gradient.keep_between(target - slack, target + slack)
    gradient.add_target(target)
    heights[index] = gradient.best_height()
    if index < max_rises.size { gradient.allow_rise(max_rises[index]) }
  }

  // Going back moves each to within reach of the next.
  for index, rise in reverse max_rises {
    heights[index] = heights[index].clamp(heights[index + 1] - rise, heights[index + 1])
  }

  heights
}

// The derivative of the least squared error so far, at each value that the latest height can have.
// It rises in straight lines from each corner to the next.
type Gradient { corners: List<Corner> } where corners.size >= 2
data Corner { height: F64, value: F64 }

fn Gradient.flat(low: F64, high: F64) -> Gradient {
  Gradient { corners: [Corner { height: low, value: 0.0 }, Corner { height: high, value: 0.0 }] }
}

fn Gradient.keep_between(edit self, low: F64, high: F64) {
  (above_high, last) = @cut_at(high)
  @corners[above_high] = last
  @corners.truncate(above_high + 1)

  (above_low, first) = @cut_at(low)
  @corners[above_low - 1] = first
  @corners.remove_range(0, above_low - 1)
}

// Finds the point that's nearest to a height. Returns the index of the corner above it, and the
// point.
fn Gradient.cut_at(self, height: F64) -> (Size, Corner) {
  claim 0 < result.0 < @corners.size

  index = 1 + @corners[1..@corners.size - 1].partition_point(corner => corner.height < height)
  (below, above) = (@corners[index - 1], @corners[index])
  if height <= below.height { return (index, below) }
  if height >= above.height { return (index, above) }
  share = (height - below.height) / (above.height - below.height)
  (index, Corner { height, value: below.value + (above.value - below.value) * share })
}

fn Gradient.add_target(edit self, target: F64) {
  for edit corner in @corners { corner.value += corner.height - target }
}

// Returns how many corners are below the best height.
fn Gradient.crossing(self) -> Size { @corners.partition_point(corner => corner.value < 0.0) }

fn Gradient.best_height(self) -> F64 {
  crossing = @crossing()
  if crossing == 0 { return @corners[0].height }
  below = @corners[crossing - 1]
  above = @corners.get(crossing) else return below.height
  below.height + (above.height - below.height) * below.value / (below.value - above.value)
}

// Moves on to the next height, which can be up to `rise` above the best one at no cost.
fn Gradient.allow_rise(edit self, rise: F64) {
  (crossing, best) = (@crossing(), @best_height())
  for edit corner in @corners[crossing..] { corner.height += rise }
  @corners.insert(crossing, Corner { height: best + rise, value: 0.0 })
  @corners.insert(crossing, Corner { height: best, value: 0.0 })
}
