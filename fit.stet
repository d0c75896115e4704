// Decides whether some marks agree with each other, and fits a line to those that do.
//
// Marks agree if one timeline of a plausible speed passes close enough to them all. Asking that,
// and not how far each is from a trend, means that a lone mark at the far end of a take isn't
// doubted just because the marks near the start predict it badly.

import ./timeline { Frame, Line, Offset, Step, Steps, max_slack, one_frame }

// One moment that was heard on both tracks, as a count of frames from the start of each.
pub data Mark { first: Frame, second: Frame }

// A list in a proof can be longer than any that a program could hold. So a lemma that passes its
// marks to real code has to require this, which is true of all marks that come from real code.
pub spec fn have_a_real_size(marks: [Mark]) -> Bool { marks.size <= Size.max_items() }

// How far a good mark may be from a timeline, in the timeline's units.
pub type Slack = i128 where 0 <= it <= max_slack

// How much faster one of a timeline's steps may be than another.
pub type Wander = Int where 0 <= it <= one_frame

// Whether the line passes within `slack` of the mark.
pub spec fn is_close(line: Line, mark: Mark, slack: Slack) -> Bool {
  -slack <= line.offset + mark.first * line.step - mark.second * one_frame <= slack
}

// Whether a timeline whose steps are from `step` to `step + wander` could pass within `slack` of
// both marks.
pub spec fn suits(step: Int, wander: Int, a: Mark, b: Mark, slack: Slack) -> Bool {
  frames = b.first - a.first
  excess = (b.second - a.second) * one_frame - frames * step
  min(frames, 0) * wander - 2 * slack <= excess <= max(frames, 0) * wander + 2 * slack
}

pub spec fn suits_all(step: Int, wander: Int, marks: [Mark], slack: Slack) -> Bool {
  every a in marks {
    every b in marks { suits(step, wander, a, b, slack) }
  }
}

spec fn suits_after(step: Int, wander: Int, a: Mark, marks: [Mark], slack: Slack) -> Bool {
  every b in marks { a.first > b.first or suits(step, wander, a, b, slack) }
}

spec fn allows(steps: Steps?, step: Int) -> Bool { steps is some(range) and range.has(step) }

// Whether both of the pair are among the marks, if there's a pair yet.
spec fn is_among(pair: (Mark, Mark)?, marks: [Mark]) -> Bool {
  if pair is some((a, b)) { marks.has(a) and marks.has(b) } else { true }
}

pub type Comparison =
  // The marks agree, and each of these could be a timeline's slowest step.
  | agree(Steps)
  // These marks disagree by themselves: the pairs that had set the two limits, and the pair that
  // then left no step. Some may repeat. It's an array since the search for suspects makes many of
  // them.
  | clash([Mark; 6])

pub fn Comparison.slowest_steps(self) -> Steps? {
  if self is :agree(steps) { steps } else { none }
}

// Finds each of the candidates for which a timeline can pass within `slack` of every mark, if it's
// never slower than that step, nor faster by more than `wander`. If there's none, finds a clash.
pub fn compare_pairs(marks: [Mark], candidates: Steps, wander: Wander, slack: Slack) -> Comparison {
  claim every step: Step {
    (result is :agree(slowest_steps) and slowest_steps.has(step))
      == (candidates.has(step) and suits_all(step, wander, marks, slack))
  }

  claim if result is :clash(clash) {
    every mark in clash { marks.has(mark) }
  }

  var steps = candidates, low_pair: (Mark, Mark)? = none, high_pair: (Mark, Mark)? = none
  for i, a in marks {
    // A clash is made of these pairs, so this is why it has only marks that were given.
    invariant is_among(low_pair, marks) and is_among(high_pair, marks)
    invariant every step: Step {
      steps.has(step)
        == (candidates.has(step)
          and every done in marks[..i] { suits_after(step, wander, done, marks, slack) })
    }

    spec before = steps
    for j, b in marks {
      // A pair is only ever replaced by `a` and `b`.
      invariant is_among(low_pair, marks) and is_among(high_pair, marks)
      invariant every step: Step {
        steps.has(step) == (before.has(step) and suits_after(step, wander, a, marks[..j], slack))
      }

      if a.first > b.first { continue }
      narrowed = narrow(steps, wander, a, b, slack) else {
        (low, high) = (low_pair else (a, b), high_pair else (a, b))
        return :clash([low.0, low.1, high.0, high.1, a, b])
      }

      if narrowed.low > steps.low { low_pair = (a, b) }
      if narrowed.high < steps.high { high_pair = (a, b) }
      steps = narrowed
    }
  }

  :agree(steps)
}

// Keeps the steps that suit a pair of marks, each of which may be off by `slack`.
fn narrow(steps: Steps, wander: Wander, earlier: Mark, later: Mark, slack: Slack) -> Steps? {
  require earlier.first <= later.first
  claim every step: Step {
    allows(result, step) == (steps.has(step) and suits(step, wander, earlier, later, slack))
  }

  frames = i128(later.first - earlier.first)
  distance = i128(later.second - earlier.second) * one_frame

  // Most pairs rule out no step, which can be seen without dividing.
  keeps_all =
    frames * steps.high - 2 * slack <= distance <= frames * (steps.low + wander) + 2 * slack
  if keeps_all { return steps }
  if frames == 0 { return none }

  // These limit the mean step between the two.
  least = -(2 * slack - distance).floor_div(frames)
  most = (distance + 2 * slack).floor_div(frames)
  prove every step: Step {
    (least <= step + wander) == (distance - 2 * slack <= frames * (step + wander))
  }

  prove every step: Step { (step <= most) == (frames * step <= distance + 2 * slack) }

  low = max(i128(steps.low), least - wander)
  high = min(i128(steps.high), most)
  if low <= high { Steps { low: Int(low), high: Int(high) } } else { none }
}

// Returns true if two of the marks are more than this many of the first track's frames apart.
pub fn span_more_than(marks: [Mark], frames: Size) -> Bool {
  claim result == any a in marks {
    any b in marks { b.first - a.first > frames }
  }

  earliest = marks.min_by(mark => mark.first) else return false
  marks.any(mark => mark.first - earliest.first > frames)
}

// Returns the earliest and the latest of some frames.
pub fn extent(frames: [Frame]) -> (Frame, Frame) {
  require frames.size > 0

  (frames.min() else panic("there are frames"), frames.max() else panic("there are frames"))
}

// Returns the least-squares line, moved just as far as it takes to pass within `slack` of every
// mark. `slowest_steps` is what `compare_pairs` found for these marks, with no wander.
pub fn best_line(marks: [Mark], slowest_steps: Steps, slack: Slack) -> Line {
  require span_more_than(marks, 0)
  proved require every step: Step {
    if slowest_steps.has(step) { suits_all(step, 0, marks, slack) }
  }

  claim slowest_steps.has(result.step)
  claim every mark in marks { is_close(result, mark, slack) }

  step = (least_squares_slope(marks) * F64(one_frame)).round()
    .to_int_clamped(slowest_steps.low, slowest_steps.high)

  offsets = marks.map(mark => offset_through(mark, step))
  lowest = offsets.min() else panic("there are marks")
  highest = offsets.max() else panic("there are marks")
  mean = mean_above(lowest, offsets)
  Line { offset: mean.clamp(highest - slack, lowest + slack), step }
}

// Returns the mean of offsets that are close together, without adding up their whole size.
fn mean_above(lowest: Offset, offsets: [i128]) -> i128 {
  proved require offsets.size > 0, every offset in offsets { 0 <= offset - lowest <= 2 * max_slack }

  var excess: i128 = 0
  for index, offset in offsets {
    invariant 0 <= excess <= index * 2 * max_slack

    excess += offset - lowest
  }

  lowest + excess / offsets.size
}

// Returns the offset of the line that has this step and passes exactly through the mark.
pub fn offset_through(mark: Mark, step: Step) -> i128 {
  i128(mark.second) * one_frame - i128(mark.first) * step
}

pub fn least_squares_slope(marks: [Mark]) -> F64 {
  mean_first = marks.sum(mark => F64(mark.first)) / F64(marks.size)
  mean_second = marks.sum(mark => F64(mark.second)) / F64(marks.size)
  covariance = marks.sum(mark => (F64(mark.first) - mean_first) * (F64(mark.second) - mean_second))
  covariance / marks.sum(mark => (F64(mark.first) - mean_first).powi(2))
}
