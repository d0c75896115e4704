// Says how far out a take can be, once its marks have been accepted.

part of alignment

// No echo builds up. Say that `truth` is how the clocks really ran, and that the kept marks are
// good. Then a frame between any two of them is within twice the tolerance of its true place.
// Beyond them, that grows by four times the tolerance for each further span of the two. A wander
// adds what two timelines can bow apart by.
pub proof fn stays_near_the_truth(
  marks: [Mark],
  setup: Setup,
  truth: Timeline,
  early: Mark,
  late: Mark,
  frame: Frame,
) {
  require early.first < late.first
  claim if Alignment.new(marks, setup) returns fitted {
    kept = all_but(marks, fitted.slipped)
    if explains(truth, kept, setup) and kept.has(early) and kept.has(late) {
      fitted.timeline.gap(truth, frame).abs() * (late.first - early.first)
        <= 2 * setup.slack() * ((frame - early.first).abs() + (frame - late.first).abs())
          + 2 * setup.wander() * bow(early.first, late.first, frame)
    }
  }

  if Alignment.new(marks, setup) returns fitted {
    kept = all_but(marks, fitted.slipped)
    if explains(truth, kept, setup) and kept.has(early) and kept.has(late) {
      limits_are_converted(fitted.timeline, kept, setup)
      limits_are_converted(truth, kept, setup)
      limit = 2 * setup.slack()

      // Both timelines are within the tolerance of the early mark, and of the late one.
      prove fitted.timeline.gap(truth, early.first).abs() <= limit
        and fitted.timeline.gap(truth, late.first).abs() <= limit
      gap_is_nearly_linear(
        fitted.timeline,
        truth,
        early.first,
        late.first,
        frame,
        limit,
        setup.wander(),
      )
    }
  }
}

// Whether a gap is within six times the tolerance, and a little more, since a second clock that's
// slow makes its track's head and tail seem shorter than they are. The one further part in a
// million covers the rounding of steps.
spec fn is_small_gap(gap: Int, setup: Setup) -> Bool {
  gap.abs() * (999_999 - setup.max_drift_ppm) <= 6 * setup.slack() * 1_000_000
}

// Whether the gap at a frame is small, apart from twice the wander over the time to the nearest
// mark.
spec fn lines_up(gap: Int, frame: Int, marks: [Mark], setup: Setup) -> Bool {
  every mark in marks {
    is_small_gap(max(0, gap.abs() - 2 * setup.wander() * (frame - mark.first).abs()), setup)
  }
}

// There's no echo anywhere in the take. Say that the lengths are given, that `truth` is how the
// clocks really ran, and that the kept marks are good. Then every frame at which both recorders ran
// is near its true place.
pub proof fn the_whole_take_lines_up(marks: [Mark], setup: Setup, truth: Timeline, frame: Frame) {
  require setup.lengths is some(lengths)
    and frame <= lengths.first
    and 0 <= truth.position(frame) <= lengths.second * one_frame
  claim if Alignment.new(marks, setup) returns fitted {
    kept = all_but(marks, fitted.slipped)
    if explains(truth, kept, setup) {
      lines_up(fitted.timeline.gap(truth, frame), frame, kept, setup)
    }
  }

  if Alignment.new(marks, setup) returns fitted and setup.lengths is some(lengths) {
    kept = all_but(marks, fitted.slipped)
    if explains(truth, kept, setup) {
      cover_limits_the_gap(kept, setup, lengths, fitted.timeline, truth, frame)
    }
  }
}

// The timelines are within twice the tolerance of each other at the outermost marks, which limits
// how fast they can part beyond them.
proof fn cover_limits_the_gap(
  marks: [Mark],
  setup: Setup,
  lengths: Lengths,
  fitted: Timeline,
  truth: Timeline,
  frame: Frame,
) {
  require setup.lengths == lengths, cover_two_moments(marks, setup), cover_the_take(marks, setup)
  require explains(fitted, marks, setup), explains(truth, marks, setup)
  require frame <= lengths.first, 0 <= truth.position(frame) <= lengths.second * one_frame
  claim lines_up(fitted.gap(truth, frame), frame, marks, setup)

  limits_are_converted(fitted, marks, setup)
  limits_are_converted(truth, marks, setup)
  early = marks.min_by(mark => mark.first) else return
  late = marks.max_by(mark => mark.first) else return
  span = late.first - early.first
  limit = 2 * setup.slack()
  prove span > 0
  prove every mark in marks { fitted.gap(truth, mark.first).abs() <= limit }

  // These two are as far apart as the nearest steps of the two timelines.
  step = truth.steps.low
  other = Step(min(fitted.steps.high, step + max(0, fitted.steps.low - truth.steps.high)))
  parting = (other - step).abs()
  prove parting == least_parting(fitted, truth)
  prove parting * span <= 2 * limit by {
    they_part(fitted, truth, setup.wander(), early.first, late.first)
  }

  beyond = max(span, max(early.first - frame, frame - late.first))
  prove every mark in marks {
    fitted.gap(truth, frame).abs() - 2 * setup.wander() * (frame - mark.first).abs()
      <= limit + parting * beyond
  } by {
    near = if frame < early.first { early } else if frame > late.first { late } else { mark }
    away = (frame - near.first).abs()
    they_part(fitted, truth, setup.wander(), near.first, frame)
    prove parting * away <= parting * beyond
    prove setup.wander() * away <= setup.wander() * (frame - mark.first).abs()
  }

  if beyond <= span {
    // This is always so at an end where the first track is the shorter.
    prove parting * beyond <= parting * span
  } else if frame < early.first {
    mark = marks.min_by(mark => mark.second) else return
    keeps_to_its_steps(truth, frame, mark.first)
    prove beyond * step <= (mark.first - frame) * step
    prove mark.second * setup.first_rate <= span * setup.second_rate
    the_second_track_limits_the_gap(setup, step, other, span, beyond, mark.second)
  } else {
    mark = marks.max_by(mark => mark.second) else return
    keeps_to_its_steps(truth, mark.first, frame)
    prove beyond * step <= (frame - mark.first) * step

    // The first track's tail is too long, so it's the second one's that the marks cover.
    prove every kept in marks {
      outlasts_span(lengths.first - kept.first, setup.first_rate, marks, setup)
    }

    prove not outlasts_span(lengths.second - mark.second, setup.second_rate, marks, setup)
    prove (lengths.second - mark.second) * setup.first_rate <= span * setup.second_rate
    the_second_track_limits_the_gap(setup, step, other, span, beyond, lengths.second - mark.second)
  }

  prove is_small_gap(limit + parting * beyond, setup)
}

// How far apart the nearest steps of two timelines are.
spec fn least_parting(a: Timeline, b: Timeline) -> Int {
  max(0, max(a.steps.low - b.steps.high, b.steps.low - a.steps.high))
}

// Two timelines part at least that fast, and at most twice the wander faster.
proof fn they_part(a: Timeline, b: Timeline, wander: Int, from: Int, to: Int) {
  require a.steps.high - a.steps.low <= wander, b.steps.high - b.steps.low <= wander

  spec frames = (to - from).abs()
  claim least_parting(a, b) * frames
    <= (a.gap(b, to) - a.gap(b, from)).abs()
    <= least_parting(a, b) * frames + 2 * wander * frames

  keeps_to_its_steps(a, min(from, to), max(from, to))
  keeps_to_its_steps(b, min(from, to), max(from, to))
  prove (a.steps.high - b.steps.low) * frames <= (least_parting(a, b) + 2 * wander) * frames
  prove (b.steps.high - a.steps.low) * frames <= (least_parting(a, b) + 2 * wander) * frames
}

// Say that a frame is `beyond` frames past the marks, and that the second track has just `room` of
// its own frames on that side. Those may last longer than its stated rate says, and the mark that
// they're counted from may be off, but the drift limit allows for both.
proof fn the_second_track_limits_the_gap(
  setup: Setup,
  step: Step,
  other: Step,
  span: Int,
  beyond: Int,
  room: Int,
) {
  require is_allowed_drift(step, setup), is_allowed_drift(other, setup), span > 0, beyond >= 0
  require (other - step).abs() * span <= 4 * setup.slack()
  require room * setup.first_rate <= span * setup.second_rate
  require beyond * step <= room * one_frame + setup.slack()
  claim is_small_gap(2 * setup.slack() + (other - step).abs() * beyond, setup)

  (slack, ppm, parting) = (setup.slack(), setup.max_drift_ppm, (other - step).abs())
  slow = million - ppm
  gap = 2 * slack + parting * beyond
  allowed_steps_are_close(setup, step, other)
  allowed_steps_are_close(setup, other, step)
  prove parting * slow <= 2 * ppm * step + 2 * million
  prove parting * beyond * step * slow <= parting * room * one_frame * slow + parting * slack * slow
  prove parting * room * one_frame * slow <= parting * span * (step + 1) * million
  prove parting * span * (step + 1) * million <= 4 * slack * (step + 1) * million
  prove gap * slow * step <= 6 * slack * million * (step + 1)
}

// No allowed step is faster than another by more than the two ends of the drift limit are apart.
proof fn allowed_steps_are_close(setup: Setup, a: Step, b: Step) {
  require is_allowed_drift(a, setup), is_allowed_drift(b, setup)
  claim (a - 1) * (million - setup.max_drift_ppm) <= (b + 1) * (million + setup.max_drift_ppm)

  (slow, fast) = (million - setup.max_drift_ppm, million + setup.max_drift_ppm)
  nominal = setup.second_rate * one_frame
  prove (a - 1) * setup.first_rate * million * slow <= nominal * fast * slow
  prove nominal * slow * fast <= (b + 1) * setup.first_rate * million * fast
  prove (a - 1) * slow * setup.first_rate <= (b + 1) * fast * setup.first_rate
}
