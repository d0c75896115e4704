// Turns a proposed route into a timeline that keeps to its steps, and is close to every mark.
//
// The route comes from floats, and nothing is taken for granted about it. Where it breaks a limit,
// the timeline leaves it by just as much as it has to.

import ./fit { Mark, Slack, have_a_real_size, suits, suits_all }
import ./timeline { Frame, Line, Step, Steps, Timeline, keeps_to_its_steps, max_frames, one_frame }

// A position for each mark, and the steps to take before the first of them and after the last.
pub data Route { step_before: Int, positions: List<i128>, step_after: Int }

pub spec fn are_in_order(marks: [Mark]) -> Bool {
  every later, mark in marks {
    every earlier in 0..later { marks[earlier].first <= mark.first }
  }
}

// Whether the timeline passes within `slack` of every mark.
pub spec fn passes(timeline: Timeline, marks: [Mark], slack: Slack) -> Bool {
  every mark in marks {
    (timeline.place(mark.first) - mark.second * one_frame).abs() <= slack
  }
}

// Whether a timeline with these steps could have a frame at this position, and be close to the
// mark.
spec fn is_in_reach(position: Int, frame: Int, mark: Mark, steps: Steps, slack: Slack) -> Bool {
  (frames, distance) = (frame - mark.first, position - mark.second * one_frame)
  if frames >= 0 {
    frames * steps.low - slack <= distance <= frames * steps.high + slack
  } else {
    frames * steps.high - slack <= distance <= frames * steps.low + slack
  }
}

// Returns a timeline that runs straight from each mark to the next, as near the route as it may.
pub fn Route.follow(self, marks: [Mark], steps: Steps, slack: Slack) -> Timeline {
  require marks.size > 0, @positions.size == marks.size
  proved require are_in_order(marks), suits_all(steps.low, steps.high - steps.low, marks, slack)
  claim result.steps == steps and passes(result, marks, slack)

  // The drift is steady before the earliest mark, and after the latest.
  claim every frame in 0..marks[0].first { result.pace(frame) == steps.nearest(@step_before) }
  claim every frame: Frame {
    frame < marks[marks.size - 1].first or result.pace(frame) == steps.nearest(@step_after)
  }

  var frame = marks[0].first
  var position = nearest_in_reach(@positions[0], frame, marks, steps, slack)
  step_before = steps.nearest(@step_before)
  var timeline =
    Timeline.new(Line { offset: position - i128(frame) * step_before, step: step_before }, steps)
  for index, mark in marks {
    invariant frame == marks[max(index - 1, 0)].first
    invariant timeline.place(frame) == position
    invariant every other in marks { is_in_reach(position, frame, other, steps, slack) }
    invariant every done in 0..index {
      marks[done].first <= frame
        and (timeline.place(marks[done].first) - marks[done].second * one_frame).abs() <= slack
    }

    if mark.first == frame { continue }
    frames = i128(mark.first - frame)
    wanted = nearest_in_reach(@positions[index], mark.first, marks, steps, slack)

    // Every mark is in reach of both points, and so of wherever steering toward this one ends.
    position = wanted.clamp(position + frames * steps.low, position + frames * steps.high)
    timeline.steer(frame, mark.first, position)
    frame = mark.first
  }

  timeline.bend(frame, steps.nearest(@step_after))
  timeline
}

// Moves a frame's position until every mark is in reach of it. The marks agree, so the move for one
// never puts another out of reach.
fn nearest_in_reach(wanted: i128, frame: Frame, marks: [Mark], steps: Steps, slack: Slack) -> i128 {
  proved require suits_all(steps.low, steps.high - steps.low, marks, slack)
  claim every mark in marks { is_in_reach(result, frame, mark, steps, slack) }

  var position = wanted
  for mark in marks {
    slowest = i128(mark.second) * one_frame + i128(frame - mark.first) * steps.low
    fastest = i128(mark.second) * one_frame + i128(frame - mark.first) * steps.high
    position = position.clamp(min(slowest, fastest) - slack, max(slowest, fastest) + slack)
  }

  position
}

// If some steps suit every pair of marks, then one timeline with those steps is close to them all,
// and it can end with any of them.
pub proof fn has_timeline(marks: [Mark], steps: Steps, slack: Slack, step_after: Step) {
  require suits_all(steps.low, steps.high - steps.low, marks, slack), steps.has(step_after)
  require have_a_real_size(marks)
  claim any timeline: Timeline {
    timeline.steps == steps
      and passes(timeline, marks, slack)
      and timeline.pace(max_frames) == step_after
  }

  if marks.size == 0 {
    prove Timeline.new(Line { offset: 0, step: step_after }, steps).pace(max_frames) == step_after
  } else {
    route = Route { step_before: step_after, positions: marks.map(_ => i128(0)), step_after }
    timeline = route.follow(marks.sorted_by(mark => mark.first), steps, slack)
    prove passes(timeline, marks, slack) and timeline.pace(max_frames) == step_after
  }
}

// If a timeline is close to all the marks, then any steps that include its own suit every pair.
pub proof fn passing_suits_all(
  timeline: Timeline,
  step: Int,
  wander: Int,
  marks: [Mark],
  slack: Slack,
) {
  require passes(timeline, marks, slack),
    step <= timeline.steps.low,
    timeline.steps.high <= step + wander
  claim suits_all(step, wander, marks, slack)

  prove every a in marks {
    every b in marks { suits(step, wander, a, b, slack) }
  } by {
    (from, to) = (min(a.first, b.first), max(a.first, b.first))
    keeps_to_its_steps(timeline, from, to)
    prove (to - from) * step
      <= timeline.place(to) - timeline.place(from)
      <= (to - from) * (step + wander)
  }
}
