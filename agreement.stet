// Says what it means for marks to agree under a Setup, and decides whether they do.

import ./fit { Comparison, Mark, compare_pairs, have_a_real_size, suits_all }
import ./route { has_timeline, passes, passing_suits_all }
import ./setup { Setup, are_allowed, is_tolerated }
import ./timeline { Frame, Step, Steps, Timeline, keeps_to_its_steps, one_frame }

// Whether two of the marks are too far apart to be good marks of the same moment.
pub spec fn cover_two_moments(marks: [Mark], setup: Setup) -> Bool {
  any a in marks {
    any b in marks {
      (b.first - a.first) * 1_000_000 > 2 * setup.tolerance.micros() * setup.first_rate
    }
  }
}

// Whether the timeline drifts and wanders no more than is allowed, and is within the tolerance of
// every mark.
pub spec fn explains(timeline: Timeline, marks: [Mark], setup: Setup) -> Bool {
  are_allowed(timeline.steps, setup) and every mark in marks {
    is_tolerated(timeline.place(mark.first) - mark.second * one_frame, setup)
  }
}

pub spec fn can_be_explained(marks: [Mark], setup: Setup) -> Bool {
  any timeline: Timeline { explains(timeline, marks, setup) }
}

// Whether a timeline that explains the marks takes this step at some frame.
pub spec fn allow_step(marks: [Mark], setup: Setup, step: Int) -> Bool {
  any timeline: Timeline {
    explains(timeline, marks, setup) and any frame: Frame { timeline.pace(frame) == step }
  }
}

pub fn agree(marks: [Mark], setup: Setup) -> Bool {
  claim result == can_be_explained(marks, setup)

  proof agreement_is_exact(marks, setup)
  compare(marks, setup) is :agree(_)
}

// Returns a few of the marks that disagree by themselves, or none if the marks all agree.
pub fn find_clash(marks: [Mark], setup: Setup) -> List<Mark>? {
  claim (result is none) == can_be_explained(marks, setup)
  claim if result is some(clash) {
    every mark in clash { marks.has(mark) }
  }

  proof agreement_is_exact(marks, setup)
  :clash(clash) = compare(marks, setup) else return none

  // The search for suspects compares these again and again, so repeats would slow it.
  var distinct = List<Mark>()
  for mark in clash {
    // Each comes from the clash, which has only marks that were given.
    invariant every found in distinct { marks.has(found) }

    distinct.push_unique(mark)
  }

  distinct
}

// Whether the steps from this one to a whole wander faster are plausible, and suit the marks.
pub spec fn could_be_slowest(step: Int, marks: [Mark], setup: Setup) -> Bool {
  setup.plausible_steps().low <= step <= setup.plausible_steps().high - setup.wander()
    and suits_all(step, setup.wander(), marks, setup.slack())
}

// Returns the steps that could be the slowest on a timeline that explains the marks, and that uses
// all of the wander.
pub fn find_slowest_steps(marks: [Mark], setup: Setup) -> Steps? {
  claim every step: Step {
    (result is some(steps) and steps.has(step)) == could_be_slowest(step, marks, setup)
  }

  claim if result is some(steps) {
    could_be_slowest(steps.low, marks, setup) and could_be_slowest(steps.high, marks, setup)
  }

  compare(marks, setup).slowest_steps()
}

// This is inline because the call would be a few percent of aligning just two marks.
inline fn compare(marks: [Mark], setup: Setup) -> Comparison {
  // A slowest step has to leave room for the whole wander above it.
  (plausible, wander) = (setup.plausible_steps(), setup.wander())
  candidates = Steps { low: plausible.low, high: plausible.high - wander }
  compare_pairs(marks, candidates, wander, setup.slack())
}

// Comparing the marks two at a time is enough to tell whether one timeline explains them all.
pub proof fn agreement_is_exact(marks: [Mark], setup: Setup) {
  require have_a_real_size(marks)
  claim can_be_explained(marks, setup) == (find_slowest_steps(marks, setup) is not none)

  if find_slowest_steps(marks, setup) is some(slowest_steps) {
    suited_steps_are_allowed(marks, setup, slowest_steps.low, slowest_steps.low)
  } else {
    prove every timeline: Timeline { not explains(timeline, marks, setup) } by {
      has_a_slowest_step(timeline, marks, setup)
    }
  }
}

pub proof fn the_wander_widens_the_range(
  marks: [Mark],
  setup: Setup,
  slowest_steps: Steps,
  step: Step,
) {
  require have_a_real_size(marks)
  require every low: Step {
    slowest_steps.has(low) == could_be_slowest(low, marks, setup)
  }

  claim allow_step(marks, setup, step)
    == (slowest_steps.low <= step <= slowest_steps.high + setup.wander())

  if slowest_steps.low <= step <= slowest_steps.high + setup.wander() {
    suited_steps_are_allowed(marks, setup, min(step, slowest_steps.high), step)
  } else {
    prove every timeline: Timeline {
      every frame: Frame {
        if explains(timeline, marks, setup) { timeline.pace(frame) != step }
      }
    } by {
      has_a_slowest_step(timeline, marks, setup)
      keeps_to_its_steps(timeline, frame, frame + 1)
    }
  }
}

proof fn suited_steps_are_allowed(marks: [Mark], setup: Setup, low: Step, step: Step) {
  require have_a_real_size(marks)
  require could_be_slowest(low, marks, setup), low <= step <= low + setup.wander()
  claim allow_step(marks, setup, step)

  steps = Steps { low, high: low + setup.wander() }
  has_timeline(marks, steps, setup.slack(), step)
}

proof fn has_a_slowest_step(timeline: Timeline, marks: [Mark], setup: Setup) {
  spec low = min(timeline.steps.low, setup.plausible_steps().high - setup.wander())
  claim if explains(timeline, marks, setup) {
    could_be_slowest(low, marks, setup) and timeline.steps.high <= low + setup.wander()
  }

  if explains(timeline, marks, setup) {
    passing_suits_all(timeline, low, setup.wander(), marks, setup.slack())
  }
}

// The limits that the fit is given mean just what the Setup's do.
pub proof fn limits_are_converted(timeline: Timeline, marks: [Mark], setup: Setup) {
  spec steps = timeline.steps
  claim explains(timeline, marks, setup)
    == (setup.plausible_steps().has(steps.low)
      and setup.plausible_steps().has(steps.high)
      and steps.high - steps.low <= setup.wander()
      and passes(timeline, marks, setup.slack()))
}
