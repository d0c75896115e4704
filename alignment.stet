// Works out from the recordist's marks how the two recorders' clocks relate.

part whole_take

import ./agreement {
  agree, agreement_is_exact, allow_step, can_be_explained, could_be_slowest, cover_two_moments,
  explains, limits_are_converted, slowest_steps, the_wander_widens_the_range,
}
import ./bad_marks { BadMarks, Ends }
import ./bent_fit { best_bent }
import ./fit { Mark, Slack, Wander, best_line, find_clash, span_more_than, suits_all }
import ./route { passes }
import ./setup { Lengths, Setup, are_allowed, is_allowed_drift, is_allowed_wander, million }
import ./timeline {
  Frame, Step, Steps, Timeline, bow, gap_is_nearly_linear, keeps_to_its_steps, one_frame,
}

// Where the second track lies on the first one's clock.
pub type Alignment {
  setup: Setup,
  pub readonly timeline: Timeline,
  mean_step: Int,
  agreed: Steps,
  slipped: Size?,
}

// Whether this many frames at this rate last longer than the marks span on the first track.
spec fn outlasts_span(frames: Int, rate: Int, marks: [Mark], setup: Setup) -> Bool {
  every a in marks {
    every b in marks { frames * setup.first_rate > (b.first - a.first) * rate }
  }
}

// Whether the lengths are given, and both tracks run for longer than the span before any mark.
spec fn has_long_head(marks: [Mark], setup: Setup) -> Bool {
  setup.lengths is not none and every mark in marks {
    outlasts_span(mark.first, setup.first_rate, marks, setup)
      and outlasts_span(mark.second, setup.second_rate, marks, setup)
  }
}

// Whether the lengths are given, and both tracks run for longer than the span after every mark.
spec fn has_long_tail(marks: [Mark], setup: Setup) -> Bool {
  setup.lengths is some(lengths) and every mark in marks {
    outlasts_span(lengths.first - mark.first, setup.first_rate, marks, setup)
      and outlasts_span(lengths.second - mark.second, setup.second_rate, marks, setup)
  }
}

spec fn cover_the_take(marks: [Mark], setup: Setup) -> Bool {
  not has_long_head(marks, setup) and not has_long_tail(marks, setup)
}

// Whether these are just the ends that the marks leave uncovered.
spec fn are_the_uncovered_ends(ends: Ends, marks: [Mark], setup: Setup) -> Bool {
  has_long_head(marks, setup) == (ends is :start | :both)
    and has_long_tail(marks, setup) == (ends is :end | :both)
}

// The marks other than this one and its copies.
spec fn all_but(marks: [Mark], index: Int) -> [Mark] {
  if 0 <= index < marks.size { marks.filter(mark => mark != marks[index]) } else { marks }
}

// Whether the other marks would make sense if this one and its copies were the only slip.
spec fn could_slip_alone(slip: Mark, marks: [Mark], setup: Setup) -> Bool {
  can_be_explained(marks.filter(mark => mark != slip), setup)
}

// Whether these marks are of one moment, and the others would make sense if they were all slips,
// though not if just one of them were.
spec fn could_slip_together(slips: [Mark], marks: [Mark], setup: Setup) -> Bool {
  (every slip in slips { marks.has(slip) and not could_slip_alone(slip, marks, setup) })
    and not cover_two_moments(slips, setup)
    and can_be_explained(marks.filter(mark => not slips.has(mark)), setup)
}

spec fn could_slip_with_others(slip: Mark, marks: [Mark], setup: Setup) -> Bool {
  any slips: List<Mark> { slips.has(slip) and could_slip_together(slips, marks, setup) }
}

spec fn is_first_copy(index: Int, marks: [Mark]) -> Bool {
  every earlier in 0..index { marks[earlier] != marks[index] }
}

// Whether a mark is a suspect, if the marks disagree. Slips of one moment are only suspected where
// a lone mark would otherwise take the blame. A mark that's repeated goes by its first index.
spec fn could_be_slip(index: Int, marks: [Mark], setup: Setup) -> Bool {
  is_first_copy(index, marks)
    and (could_slip_alone(marks[index], marks, setup)
      or (could_slip_with_others(marks[index], marks, setup)
        and any mark in marks { could_slip_alone(mark, marks, setup) }))
}

// Whether this is the one mark that could be the slip.
spec fn is_only_suspect(slip: Int, marks: [Mark], setup: Setup) -> Bool {
  every index in 0..marks.size { could_be_slip(index, marks, setup) == (index == slip) }
}

// Whether these are the indexes of all the marks that could be the slip, in order, and no others.
spec fn are_the_suspects(suspects: [Size], marks: [Mark], setup: Setup) -> Bool {
  (every suspect in suspects {
    suspect < marks.size and could_be_slip(suspect, marks, setup)
  })
    and (every index in 0..marks.size {
      if could_be_slip(index, marks, setup) { suspects.has(index) }
    })
    and every at in 1..suspects.size { suspects[at - 1] < suspects[at] }
}

// Estimates the offset and the drift from marks, which may be in any order. If the marks disagree,
// and there's just one without which they'd agree, it's set aside, unless they'd also agree without
// some others that are all of one moment. Copies of a mark are kept or set aside together, and go
// by the first one's index. If the setup has the lengths, the marks that are kept have to span at
// least as much of the take as they leave at either end.
export fn Alignment.new(marks: [Mark], setup: Setup) -> Alignment fails BadMarks {
  // The tracks line up at every mark that's kept.
  claim if succeeds {
    explains(result.timeline, all_but(marks, result.slipped else -1), setup)
  }

  // The marks that are kept are of two or more moments.
  claim if succeeds {
    cover_two_moments(all_but(marks, result.slipped else -1), setup)
  }

  // The marks that are kept leave no more of the take at either end than they span.
  claim if succeeds {
    cover_the_take(all_but(marks, result.slipped else -1), setup)
  }

  // Marks that are all good are all kept.
  claim if cover_two_moments(marks, setup) and can_be_explained(marks, setup) {
    if cover_the_take(marks, setup) {
      succeeds and result.slipped is none
    } else {
      fails :uncovered(_, none)
    }
  }

  // A good mark is never blamed for a slip on another.
  claim if succeeds and result.slipped is some(blamed) {
    blamed < marks.size and is_only_suspect(blamed, marks, setup)
  }

  claim if fails :uncovered(_, some(blamed)) {
    blamed < marks.size and is_only_suspect(blamed, marks, setup)
  }

  // The only mark that could be the slip is set aside, and is named even if the rest are refused.
  claim every slip in 0..marks.size {
    if cover_two_moments(marks, setup) and is_only_suspect(slip, marks, setup) {
      if cover_the_take(all_but(marks, slip), setup) {
        succeeds and result.slipped == slip
      } else {
        fails :uncovered(_, some(named)) and named == slip
      }
    }
  }

  // A refusal gives the true reason, and names every mark that could be the slip.
  claim (fails :too_few) == not cover_two_moments(marks, setup)
  claim if fails :ambiguous(suspects) {
    suspects.size >= 2 and are_the_suspects(suspects, marks, setup)
  }

  claim if fails :inconsistent {
    every index in 0..marks.size { not could_be_slip(index, marks, setup) }
  }

  claim if fails :uncovered(ends, aside) {
    are_the_uncovered_ends(ends, all_but(marks, aside else -1), setup)
  }

  if not span_more_than(marks, setup.moment_frames()) { fail :too_few }

  proof agreement_singles_out_no_mark(marks, setup)
  slipped = find_slip(marks, setup)
  kept = if slipped is some(index) { without(marks, index) } else { copy marks }
  prove cover_two_moments(kept, setup) by {
    if slipped is some(slip) { one_moment_outvotes_no_mark(slip, marks, setup) }
  }

  if uncovered_ends(kept, setup) is some(ends) { fail :uncovered(ends, slipped) }

  proof agreement_is_exact(kept, setup)
  slowest = slowest_steps(kept, setup) else panic("the marks that are kept agree")
  timeline = best_timeline(kept, slowest, setup.wander(), setup.slack())
  proof limits_are_converted(timeline, kept, setup)
  agreed = Steps { low: slowest.low, high: slowest.high + setup.wander() }
  Alignment { setup, timeline, mean_step: mean_step(timeline, kept), agreed, slipped }
}

// However rough the marks, the timeline never jumps. From any frame to the next its drift is within
// the limit, and within the wander of the drift at any other frame.
pub proof fn the_drift_keeps_its_limits(marks: [Mark], setup: Setup, frame: Size, other: Size) {
  claim if Alignment.new(marks, setup) returns fitted {
    is_allowed_drift(fitted.timeline.pace(frame), setup)
      and is_allowed_wander(fitted.timeline.pace(frame) - fitted.timeline.pace(other), setup)
  }

  if Alignment.new(marks, setup) returns fitted {
    keeps_to_its_steps(fitted.timeline, frame, frame + 1)
    keeps_to_its_steps(fitted.timeline, other, other + 1)
    prove are_allowed(fitted.timeline.steps, setup)
  }
}

// The mark that's set aside has no effect: the timeline is the one that the others give alone.
pub proof fn a_slip_has_no_effect(marks: [Mark], setup: Setup) {
  claim if Alignment.new(marks, setup) returns with_slip and with_slip.slipped is some(slip) {
    Alignment.new(without(marks, slip), setup) returns alone
      and alone.slipped is none
      and alone.timeline == with_slip.timeline
      and alone.mean_step == with_slip.mean_step
      and alone.agreed == with_slip.agreed
  }
}

// Say that `truth` is how the clocks really ran, and that every mark is good except for `slips`,
// which are all of one moment. Then nothing else is set aside, and a refusal doesn't point away
// from them.
pub proof fn only_a_slip_is_blamed(marks: [Mark], setup: Setup, truth: Timeline, slips: [Mark]) {
  require explains(truth, marks.filter(mark => not slips.has(mark)), setup)
  require not cover_two_moments(slips, setup)
  claim if Alignment.new(marks, setup) returns fitted and fitted.slipped is some(blamed) {
    slips.has(marks[blamed])
  }

  claim if Alignment.new(marks, setup) fails :uncovered(_, some(blamed)) {
    slips.has(marks[blamed])
  }

  claim if Alignment.new(marks, setup) fails :ambiguous(suspects) {
    any suspect in suspects { slips.has(marks[suspect]) }
  }

  // One slip is always named, however many exact copies of it there are.
  claim if Alignment.new(marks, setup) fails :inconsistent { slips.size > 1 }

  a_slip_is_a_suspect(marks, setup, truth, slips)
  if Alignment.new(marks, setup) fails :ambiguous(suspects) {
    prove could_be_slip(suspects[0], marks, setup)
  }
}

// If slips of one moment make the marks disagree, and there's any suspect, then a slip is one.
proof fn a_slip_is_a_suspect(marks: [Mark], setup: Setup, truth: Timeline, slips: [Mark]) {
  require marks.size <= 1 << 48
  require explains(truth, marks.filter(mark => not slips.has(mark)), setup)
  require not cover_two_moments(slips, setup)
  claim if slips.size <= 1 or any index in 0..marks.size { could_be_slip(index, marks, setup) } {
    can_be_explained(marks, setup)
      or any index, mark in marks { slips.has(mark) and could_be_slip(index, marks, setup) }
  }

  if marks.find_where(mark => slips.has(mark) and could_slip_alone(mark, marks, setup))
      is some(lone) {
    // Either one of the slips is a suspect alone,
    prove could_be_slip(lone, marks, setup)
  } else if marks.find_where(mark => slips.has(mark)) is some(joint) {
    // or none is, and then they could have slipped together.
    given = marks.filter(mark => slips.has(mark))
    prove explains(truth, marks.filter(mark => not given.has(mark)), setup)
    prove could_slip_together(given, marks, setup)
    prove is_first_copy(joint, marks) and could_slip_with_others(marks[joint], marks, setup)
    prove if slips.size <= 1 {
      explains(truth, marks.filter(mark => mark != marks[joint]), setup)
    }
  }
}

// A drift is never made up from one moment. If the marks that are kept could all be good marks of
// the same frame, there's no alignment.
pub proof fn one_moment_gives_no_drift(marks: [Mark], setup: Setup, moment: Frame) {
  claim if Alignment.new(marks, setup) returns fitted {
    any mark in all_but(marks, fitted.slipped else -1) {
      (mark.first - moment).abs() * 1_000_000 > setup.tolerance.micros() * setup.first_rate
    }
  }
}

// No echo builds up. Say that `truth` is how the clocks really ran, and that the kept marks are
// good. Then a frame between any two of them is within twice the tolerance of its true place.
// Beyond them, that grows by four times the tolerance for each further span of the two. A wander
// adds what two timelines can bow apart by.
pub proof fn stays_near_the_truth(
  marks: [Mark],
  setup: Setup,
  truth: Timeline,
  early: Mark,
  late: Mark,
  frame: Frame,
) {
  require early.first < late.first
  claim if Alignment.new(marks, setup) returns fitted {
    kept = all_but(marks, fitted.slipped else -1)
    if explains(truth, kept, setup) and kept.has(early) and kept.has(late) {
      fitted.timeline.gap(truth, frame).abs() * (late.first - early.first)
        <= 2 * setup.slack() * ((frame - early.first).abs() + (frame - late.first).abs())
          + 2 * setup.wander() * bow(early.first, late.first, frame)
    }
  }

  if Alignment.new(marks, setup) returns fitted {
    kept = all_but(marks, fitted.slipped else -1)
    if explains(truth, kept, setup) and kept.has(early) and kept.has(late) {
      limits_are_converted(fitted.timeline, kept, setup)
      limits_are_converted(truth, kept, setup)
      limit = 2 * setup.slack()

      // Both timelines are within the tolerance of the early mark, and of the late one.
      prove fitted.timeline.gap(truth, early.first).abs() <= limit
        and fitted.timeline.gap(truth, late.first).abs() <= limit
      gap_is_nearly_linear(
        fitted.timeline,
        truth,
        early.first,
        late.first,
        frame,
        limit,
        setup.wander(),
      )
    }
  }
}

// The lengths only decide whether marks are refused for not covering the take. They change no
// result, nor which mark is set aside, nor any other refusal.
pub proof fn the_lengths_only_refuse(marks: [Mark], setup: Setup) {
  spec plain = Setup { ..setup, lengths: none }
  claim if Alignment.new(marks, setup) returns fitted {
    Alignment.new(marks, plain) returns same
      and same.slipped == fitted.slipped
      and same.timeline == fitted.timeline
      and same.agreed == fitted.agreed
      and identical(same.drift_ppm(), fitted.drift_ppm())
      and identical(same.drift_range_ppm(), fitted.drift_range_ppm())
  }

  claim if Alignment.new(marks, plain) returns same and Alignment.new(marks, setup) fails error {
    error is :uncovered(_, aside) and aside == same.slipped
  }

  claim if Alignment.new(marks, plain) fails as_plain and Alignment.new(marks, setup) fails error {
    error == as_plain
  }
}

// The steps behind `drift_range_ppm` are just those that the kept marks allow, at any frame. So if
// those marks are good, the true drift is always in the range.
pub proof fn the_range_is_what_the_marks_allow(marks: [Mark], setup: Setup, step: Step) {
  claim if Alignment.new(marks, setup) returns fitted {
    fitted.agreed.has(step) == allow_step(all_but(marks, fitted.slipped else -1), setup, step)
  }

  if Alignment.new(marks, setup) returns fitted {
    kept = all_but(marks, fitted.slipped else -1)
    if slowest_steps(kept, setup) is some(slowest) {
      the_wander_widens_the_range(kept, setup, slowest, step)
    }
  }
}

// Returns the index of the mark that was set aside, if one was.
export fn Alignment.set_aside(self) -> Size? {
  claim result == @slipped

  @slipped
}

// Returns how much faster the second recorder's clock ran than the first's, in parts per million.
// With a wander, that's the mean from the earliest kept mark to the latest.
export fn Alignment.drift_ppm(self) -> F64 { @setup.drift_ppm(@mean_step) }

// Returns the drift from one of the first track's frames to the next, in parts per million.
export fn Alignment.drift_ppm_at(self, first: Frame) -> F64 {
  @setup.drift_ppm(Int(@timeline.position(first + 1) - @timeline.position(first)))
}

// Returns the least and the most drift that the marks allow at any moment. If they're far apart,
// the tracks may part beyond the outermost marks, and the recordist should add one nearer to each
// end.
export fn Alignment.drift_range_ppm(self) -> (F64, F64) {
  (@setup.drift_ppm(@agreed.low), @setup.drift_ppm(@agreed.high))
}

// Returns the position on the second track, in its frames, of one of the first track's frames.
export fn Alignment.second_position(self, first: Frame) -> F64 {
  F64(@timeline.position(first)) / F64(one_frame)
}

// Returns the index of the only suspect, or none if the marks all agree.
fn find_slip(marks: [Mark], setup: Setup) -> Size? fails BadMarks {
  claim can_be_explained(marks, setup) == (succeeds and result is none)
  claim if succeeds and result is some(slip) {
    slip < marks.size
      and could_be_slip(slip, marks, setup)
      and can_be_explained(all_but(marks, slip), setup)
  }

  claim if not can_be_explained(marks, setup) {
    every slip in 0..marks.size {
      (succeeds and result == slip) == is_only_suspect(slip, marks, setup)
    }
  }

  claim never fails :too_few | :uncovered(_, _)
  claim if fails :ambiguous(named) { named.size >= 2 and are_the_suspects(named, marks, setup) }
  claim if fails :inconsistent {
    every index in 0..marks.size { not could_be_slip(index, marks, setup) }
  }

  if agree(marks, setup) { return none }

  clash = find_clash(marks, setup.slowest_candidates(), setup.wander(), setup.slack())
  alone = lone_suspects(marks, clash, setup)
  if alone.is_empty() { fail :inconsistent }

  // A lone suspect is always named, so no other kind is ever set aside.
  prove marks.find(alone.keys()[0]) is some(lone)
    and could_slip_alone(marks[lone], marks, setup)
    and could_be_slip(lone, marks, setup)
  suspects = first_indexes(marks, alone.union(joint_suspects(marks, clash, alone, setup)))
  prove are_the_suspects(suspects, marks, setup)
  prove if suspects.size > 1 {
    suspects[0] < suspects[1]
      and could_be_slip(suspects[0], marks, setup)
      and could_be_slip(suspects[1], marks, setup)
  }

  [index] = suspects else fail :ambiguous(suspects)
  index
}

// Returns each mark that the others agree without.
fn lone_suspects(marks: [Mark], clash: [Mark], setup: Setup) -> Set<Mark> {
  proved require every mark in clash { marks.has(mark) }
  claim every mark: Mark {
    result.has(mark) == (marks.has(mark) and could_slip_alone(mark, marks, setup))
  }

  var suspects = Set<Mark>()
  for index, mark in marks {
    invariant every done: Mark {
      suspects.has(done) == (marks[..index].has(done) and could_slip_alone(done, marks, setup))
    }

    is_repeat = marks[..index].has(mark)
    if not is_repeat and agree_without(Set.of([mark]), marks, clash, setup) { suspects.add(mark) }
  }

  suspects
}

// Returns the marks that aren't suspects alone, but are with others of the same moment. A hand
// seldom hits the same frame twice, so these could be one slip that was marked again.
fn joint_suspects(marks: [Mark], clash: [Mark], alone: Set<Mark>, setup: Setup) -> Set<Mark> {
  proved require every mark in clash { marks.has(mark) }
  proved require every mark in marks { alone.has(mark) == could_slip_alone(mark, marks, setup) }
  claim every mark: Mark {
    result.has(mark) == could_slip_with_others(mark, marks, setup)
  }

  frames = Set.of(marks.map(mark => mark.first)).keys()
  var suspects = Set<Mark>()
  for index, from in frames {
    invariant every mark: Mark {
      if suspects.has(mark) { could_slip_with_others(mark, marks, setup) }
    }

    invariant every slips: List<Mark> {
      every done in frames[..index] {
        if could_slip_together(slips, marks, setup)
            and lie_between(slips, done, done + setup.moment_frames()) {
          every slip in slips { suspects.has(slip) }
        }
      }
    }

    // Leaving out more marks never makes the rest disagree, so only whole moments are tried.
    to = from + setup.moment_frames()
    moment = Set.of(marks.filter(mark => from <= mark.first <= to and not alone.has(mark)))
    proof a_moment_stands_for_its_parts(moment, from, marks, setup)
    if agree_without(moment, marks, clash, setup) { suspects.add_all(moment) }
  }

  prove every slips: List<Mark> {
    if could_slip_together(slips, marks, setup) {
      every slip in slips { suspects.has(slip) }
    }
  } by {
    if slips.min_by(slip => slip.first) is some(earliest) { prove frames.has(earliest.first) }
  }

  suspects
}

spec fn lie_between(marks: [Mark], from: Int, to: Int) -> Bool {
  every mark in marks { from <= mark.first <= to }
}

// Some marks of a moment could have slipped together just if all of them could.
proof fn a_moment_stands_for_its_parts(
  moment: Set<Mark>,
  from: Frame,
  marks: [Mark],
  setup: Setup,
) {
  spec to = from + setup.moment_frames()
  spec rest = marks.filter(mark => not moment.has(mark))

  require every mark: Mark {
    moment.has(mark)
      == (marks.has(mark) and from <= mark.first <= to and not could_slip_alone(mark, marks, setup))
  }

  claim if can_be_explained(rest, setup) {
    every mark: Mark {
      if moment.has(mark) { could_slip_with_others(mark, marks, setup) }
    }
  }

  claim every slips: List<Mark> {
    if could_slip_together(slips, marks, setup) and lie_between(slips, from, to) {
      can_be_explained(rest, setup) and every slip in slips { moment.has(slip) }
    }
  }

  if can_be_explained(rest, setup) { prove could_slip_together(moment.keys(), marks, setup) }
}

// Returns whether the marks agree without these slips. `clash` is a few of the marks that disagree,
// and trying those first rules out most slips without comparing every pair.
fn agree_without(slips: Set<Mark>, marks: [Mark], clash: [Mark], setup: Setup) -> Bool {
  proved require every mark in clash { marks.has(mark) }
  claim result == can_be_explained(marks.filter(mark => not slips.has(mark)), setup)

  agree(clash.filter(mark => not slips.has(mark)), setup)
    and agree(marks.filter(mark => not slips.has(mark)), setup)
}

// Returns the index at which each of the wanted marks first appears, in order.
fn first_indexes(marks: [Mark], wanted: Set<Mark>) -> List<Size> {
  claim every index in result {
    index < marks.size and is_first_copy(index, marks) and wanted.has(marks[index])
  }

  claim every index, mark in marks {
    if is_first_copy(index, marks) and wanted.has(mark) { result.has(index) }
  }

  claim every at in 1..result.size { result[at - 1] < result[at] }

  var indexes = List<Size>()
  for index, mark in marks {
    invariant every found in indexes {
      found < index and is_first_copy(found, marks) and wanted.has(marks[found])
    }

    if wanted.has(mark) and not marks[..index].has(mark) { indexes.push(index) }
  }

  indexes
}

// Returns the ends at which more of the take lies beyond the marks than they span, if the setup has
// the lengths. It takes both tracks to make an echo, so at each end the shorter one counts.
fn uncovered_ends(marks: [Mark], setup: Setup) -> Ends? {
  require marks.size > 0
  claim (result is none) == cover_the_take(marks, setup)
  claim if result is some(ends) { are_the_uncovered_ends(ends, marks, setup) }

  lengths = try setup.lengths
  (first_from, first_to) = extent(marks.map(mark => mark.first))
  (second_from, second_to) = extent(marks.map(mark => mark.second))

  // These are seconds times both rates, which makes them whole numbers.
  span = (first_to - first_from) * setup.second_rate
  head = min(first_from * setup.second_rate, second_from * setup.first_rate)
  tail = min(
    (lengths.first - first_to) * setup.second_rate,
    (lengths.second - second_to) * setup.first_rate,
  )
  prove every frames: Int {
    outlasts_span(frames, setup.first_rate, marks, setup) == (frames * setup.second_rate > span)
  }

  prove every frames: Int {
    outlasts_span(frames, setup.second_rate, marks, setup) == (frames * setup.first_rate > span)
  }

  prove has_long_head(marks, setup) == (head > span)
  prove has_long_tail(marks, setup) == (tail > span)
  match (head > span, tail > span) {
    (false, false) => none
    (true, false) => :start
    (false, true) => :end
    (true, true) => :both
  }
}

// Returns the earliest and the latest of some frames.
fn extent(frames: [Frame]) -> (Frame, Frame) {
  require frames.size > 0

  (frames.min() else panic("there are frames"), frames.max() else panic("there are frames"))
}

fn best_timeline(marks: [Mark], slowest: Steps, wander: Wander, slack: Slack) -> Timeline {
  require span_more_than(marks, 0), Step.of(slowest.high + wander) is not none
  proved require every step: Step {
    if slowest.has(step) { suits_all(step, wander, marks, slack) }
  }

  claim slowest.has(result.steps.low) and result.steps.high == result.steps.low + wander
  claim passes(result, marks, slack)

  if wander == 0 { return Timeline.straight(best_line(marks, slowest, slack)) }
  best_bent(marks, slowest, wander, slack)
}

// Returns the timeline's mean step from the earliest mark to the latest.
fn mean_step(timeline: Timeline, marks: [Mark]) -> Int {
  require span_more_than(marks, 0)

  (from, to) = extent(marks.map(mark => mark.first))
  proof keeps_to_its_steps(timeline, from, to)
  Int((timeline.position(to) - timeline.position(from)) / (to - from))
}

// If the marks agree, then they do without any one of them, and so none is the only suspect.
proof fn agreement_singles_out_no_mark(marks: [Mark], setup: Setup) {
  require cover_two_moments(marks, setup)
  claim if can_be_explained(marks, setup) {
    every slip in 0..marks.size { not is_only_suspect(slip, marks, setup) }
  }

  if can_be_explained(marks, setup) and marks.find_where(mark => mark != marks[0]) is some(other) {
    prove could_be_slip(0, marks, setup)
    prove could_be_slip(other, marks, setup)
  }
}

// Setting a mark aside leaves two moments. If the rest were of one, they'd be suspects too.
proof fn one_moment_outvotes_no_mark(slip: Size, marks: [Mark], setup: Setup) {
  require slip < marks.size <= 1 << 48,
    cover_two_moments(marks, setup),
    is_only_suspect(slip, marks, setup)
  claim cover_two_moments(all_but(marks, slip), setup)

  // Without the rest, there are only copies of one mark, and those agree.
  rest = all_but(marks, slip)
  copies = marks.filter(mark => not rest.has(mark))
  prove could_be_slowest(setup.plausible_steps().low, copies, setup)
  agreement_is_exact(copies, setup)
  prove every mark in rest {
    not could_slip_alone(mark, marks, setup) and not could_slip_with_others(mark, marks, setup)
  } by {
    if marks.find(mark) is some(index) {
      prove is_first_copy(index, marks) and not could_be_slip(index, marks, setup)
    }
  }

  prove rest.size > 0 and rest.has(rest[0]) and not could_slip_with_others(rest[0], marks, setup)
}

// A mark's copies go with it, or a slip that was given twice would vouch for itself.
fn without(marks: [Mark], index: Size) -> List<Mark> {
  require index < marks.size
  claim result == all_but(marks, index)

  marks.filter(mark => mark != marks[index])
}
