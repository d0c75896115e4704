// Works out from the recordist's marks how the two recorders' clocks relate.

part reports, accuracy

import ./agreement {
  agreement_is_exact, allow_step, can_be_explained, cover_two_moments, explains,
  limits_are_converted, find_slowest_steps, the_wander_widens_the_range,
}
import ./bad_marks { BadMarks }
import ./bent_fit { best_bent }
import ./cover { are_the_uncovered_ends, cover_the_take, outlasts_span, uncovered_ends }
import ./fit { Mark, Slack, Wander, best_line, extent, span_more_than, suits_all }
import ./route { passes }
import ./setup { Lengths, Setup, are_allowed, is_allowed_drift, is_allowed_wander, million }
import ./suspects {
  a_slip_is_a_suspect, agreement_singles_out_no_mark, all_but, are_the_suspects, could_be_slip,
  find_slip, is_only_suspect, one_moment_outvotes_no_mark, without,
}
import ./timeline {
  Frame, Step, Steps, Timeline, bow, gap_is_nearly_linear, keeps_to_its_steps, one_frame,
}

// Where the second track lies on the first one's clock.
pub type Alignment {
  setup: Setup,
  pub readonly timeline: Timeline,
  mean_step: Int,
  // Every step that the kept marks allow at some frame, so up to a wander above the slowest steps.
  step_range: Steps,
  slipped: Size?,
}

// Estimates the offset and the drift from marks, which may be in any order. If the marks disagree,
// and there's just one without which they'd agree, it's set aside, unless they'd also agree without
// some others that are all of one moment. Copies of a mark are kept or set aside together, and go
// by the first one's index. If the setup has the lengths, the marks that are kept have to span at
// least as much of the take as they leave at either end.
export fn Alignment.new(marks: [Mark], setup: Setup) -> Alignment fails BadMarks {
  // The tracks line up at every mark that's kept.
  claim if succeeds {
    explains(result.timeline, all_but(marks, result.slipped), setup)
  }

  // The marks that are kept are of two or more moments.
  claim if succeeds { cover_two_moments(all_but(marks, result.slipped), setup) }

  // The marks that are kept leave no more of the take at either end than they span.
  claim if succeeds { cover_the_take(all_but(marks, result.slipped), setup) }

  // Marks that agree are all kept.
  claim if cover_two_moments(marks, setup) and can_be_explained(marks, setup) {
    if cover_the_take(marks, setup) {
      succeeds and result.slipped is none
    } else {
      fails :uncovered(_, none)
    }
  }

  // A mark is set aside only if it's the only suspect. It can still be a good one, if slips at two
  // moments outvote it.
  claim if succeeds and result.slipped is some(blamed) {
    blamed < marks.size and is_only_suspect(blamed, marks, setup)
  }

  claim if fails :uncovered(_, some(blamed)) {
    blamed < marks.size and is_only_suspect(blamed, marks, setup)
  }

  // The only mark that could be the slip is set aside, and is named even if the rest are refused.
  claim every slip in 0..marks.size {
    if cover_two_moments(marks, setup) and is_only_suspect(slip, marks, setup) {
      if cover_the_take(all_but(marks, slip), setup) {
        succeeds and result.slipped == slip
      } else {
        fails :uncovered(_, some(named)) and named == slip
      }
    }
  }

  // A refusal gives the true reason, and names every mark that could be the slip.
  claim (fails :too_few) == not cover_two_moments(marks, setup)
  claim if fails :ambiguous(suspects) {
    suspects.size >= 2 and are_the_suspects(suspects, marks, setup)
  }

  claim if fails :inconsistent {
    every index in 0..marks.size { not could_be_slip(index, marks, setup) }
  }

  claim if fails :uncovered(ends, aside) {
    are_the_uncovered_ends(ends, all_but(marks, aside), setup)
  }

  if not span_more_than(marks, setup.moment_frames()) { fail :too_few }

  proof agreement_singles_out_no_mark(marks, setup)
  slipped = find_slip(marks, setup)
  kept = if slipped is some(index) { without(marks, index) } else { copy marks }
  prove cover_two_moments(kept, setup) by {
    if slipped is some(slip) { one_moment_outvotes_no_mark(slip, marks, setup) }
  }

  if uncovered_ends(kept, setup) is some(ends) { fail :uncovered(ends, slipped) }

  proof agreement_is_exact(kept, setup)
  slowest_steps = find_slowest_steps(kept, setup) else panic("the marks that are kept agree")
  timeline = best_timeline(kept, slowest_steps, setup.wander(), setup.slack())
  proof limits_are_converted(timeline, kept, setup)
  step_range = Steps { low: slowest_steps.low, high: slowest_steps.high + setup.wander() }
  Alignment { setup, timeline, mean_step: mean_step(timeline, kept), step_range, slipped }
}

fn best_timeline(marks: [Mark], slowest_steps: Steps, wander: Wander, slack: Slack) -> Timeline {
  require span_more_than(marks, 0), Step.of(slowest_steps.high + wander) is not none
  proved require every step: Step {
    if slowest_steps.has(step) { suits_all(step, wander, marks, slack) }
  }

  claim slowest_steps.has(result.steps.low) and result.steps.high == result.steps.low + wander
  claim passes(result, marks, slack)

  if wander == 0 {
    return Timeline.straight(best_line(marks, slowest_steps, slack))
  }

  best_bent(marks, slowest_steps, wander, slack)
}

// Returns the timeline's mean step from the earliest mark to the latest.
fn mean_step(timeline: Timeline, marks: [Mark]) -> Int {
  require span_more_than(marks, 0)

  (from, to) = extent(marks.map(mark => mark.first))
  proof keeps_to_its_steps(timeline, from, to)
  Int((timeline.position(to) - timeline.position(from)) / (to - from))
}

// However rough the marks, the timeline never jumps. From any frame to the next its drift is within
// the limit, and within the wander of the drift at any other frame.
pub proof fn the_drift_keeps_its_limits(marks: [Mark], setup: Setup, frame: Size, other: Size) {
  claim if Alignment.new(marks, setup) returns fitted {
    is_allowed_drift(fitted.timeline.pace(frame), setup)
      and is_allowed_wander(fitted.timeline.pace(frame) - fitted.timeline.pace(other), setup)
  }

  if Alignment.new(marks, setup) returns fitted {
    keeps_to_its_steps(fitted.timeline, frame, frame + 1)
    keeps_to_its_steps(fitted.timeline, other, other + 1)
    prove are_allowed(fitted.timeline.steps, setup)
  }
}

// The mark that's set aside has no effect: the timeline is the one that the others give alone.
pub proof fn a_slip_has_no_effect(marks: [Mark], setup: Setup) {
  claim if Alignment.new(marks, setup) returns with_slip and with_slip.slipped is some(slip) {
    Alignment.new(without(marks, slip), setup) returns alone
      and alone.slipped is none
      and alone.timeline == with_slip.timeline
      and alone.mean_step == with_slip.mean_step
      and alone.step_range == with_slip.step_range
  }
}

// Say that `truth` is how the clocks really ran, and that every mark is good except for `slips`,
// which are all of one moment. Then nothing else is set aside, and a refusal doesn't point away
// from them.
pub proof fn only_a_slip_is_blamed(marks: [Mark], setup: Setup, truth: Timeline, slips: [Mark]) {
  require explains(truth, marks.filter(mark => not slips.has(mark)), setup)
  require not cover_two_moments(slips, setup)
  claim if Alignment.new(marks, setup) returns fitted and fitted.slipped is some(blamed) {
    slips.has(marks[blamed])
  }

  claim if Alignment.new(marks, setup) fails :uncovered(_, some(blamed)) {
    slips.has(marks[blamed])
  }

  claim if Alignment.new(marks, setup) fails :ambiguous(suspects) {
    any suspect in suspects { slips.has(marks[suspect]) }
  }

  // One slip is always named, however many exact copies of it there are.
  claim if Alignment.new(marks, setup) fails :inconsistent { slips.size > 1 }

  a_slip_is_a_suspect(marks, setup, truth, slips)
  if Alignment.new(marks, setup) fails :ambiguous(suspects) {
    prove could_be_slip(suspects[0], marks, setup)
  }
}

// A drift is never made up from one moment. If the marks that are kept could all be good marks of
// the same frame, there's no alignment.
pub proof fn one_moment_gives_no_drift(marks: [Mark], setup: Setup, moment: Frame) {
  claim if Alignment.new(marks, setup) returns fitted {
    any mark in all_but(marks, fitted.slipped) {
      (mark.first - moment).abs() * 1_000_000 > setup.tolerance.micros() * setup.first_rate
    }
  }
}

// The lengths only decide whether marks are refused for not covering the take. They change no
// result, nor which mark is set aside, nor any other refusal.
pub proof fn the_lengths_only_refuse(marks: [Mark], setup: Setup) {
  spec plain = Setup { ..setup, lengths: none }
  claim if Alignment.new(marks, setup) returns fitted {
    Alignment.new(marks, plain) returns same
      and same.slipped == fitted.slipped
      and same.timeline == fitted.timeline
      and same.step_range == fitted.step_range
      and identical(same.drift_ppm(), fitted.drift_ppm())
      and identical(same.drift_range_ppm(), fitted.drift_range_ppm())
  }

  claim if Alignment.new(marks, plain) returns same and Alignment.new(marks, setup) fails error {
    error is :uncovered(_, aside) and aside == same.slipped
  }

  claim if Alignment.new(marks, plain) fails as_plain and Alignment.new(marks, setup) fails error {
    error == as_plain
  }
}
