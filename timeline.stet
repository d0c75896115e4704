// Says where each frame of the first track falls on the second.
//
// Positions are fixed-point integers, so the last frame of a long take is placed as exactly as the
// first, with no rounding that could build up.

// 265 days at 48 kHz. Up to here, rounding the step moves a position by under 1/100 of a frame.
pub const max_frames = 1 << 40

// A count of frames from the start of a track.
pub type Frame = Int where 0 <= it <= max_frames

// Positions and steps count in units of which this many make one frame of the second track.
pub const one_frame = 1 << 48

// How far the second track moves during one frame of the first.
pub type Step = Int where one_frame / 2048 <= it <= one_frame * 2048

// The steps from `low` to `high`, including both.
pub data Steps { low: Step, high: Step } where low <= high

pub spec fn Steps.has(self, step: Int) -> Bool { @low <= step <= @high }

pub fn Steps.nearest(self, step: Int) -> Step { step.clamp(@low, @high) }

// A bound on a line's offset, and on the position of a bend. The fastest step covers 2^99 units
// in the longest take, and twice that leaves room for a mark's own position and the slack. It's
// also small enough that no frame's position on such a line overflows an i128.
const max_position: i128 = 1 << 100

// Where the first track's frame 0 falls. It's negative if the second recorder was started later.
pub type Offset = i128 where -max_position <= it <= max_position

// The most that a good mark may be from a timeline. It's 2^24 frames, which is over 10 s at 1 MHz.
pub const max_slack: i128 = 1 << 72

// A steady drift. The second track starts no later than a mark could put it, so the first one's
// frames can be counted.
pub data Line { offset: Offset, step: Step } where offset >= -(i128(max_frames) * step + max_slack)

// Returns the position on the second track of one of the first track's frames.
pub fn Line.position(self, frame: Size) -> i128 { @offset + i128(frame) * @step }

// Returns how many of the first track's frames fall before one of the second track's.
pub fn Line.frames_before(self, second: Int) -> Size {
  require second <= max_frames
  claim every frame: Size { (frame < result) == (@position(frame) < second * one_frame) }

  distance = i128(second) * one_frame - @offset
  if distance <= 0 { 0 } else { Int((distance - 1) / @step + 1) }
}

// From this frame until the next bend, a timeline follows this line.
data Bend { frame: Frame, line: Line }

// Lines that are joined end to end, with no jump. All their steps are among `steps`.
pub type Timeline { first: Line, bends: List<Bend>, pub readonly steps: Steps }
  claim are_joined(@first, @bends, @steps)
  // There's at most one bend to a frame, so the list always has room for another.
  claim every index, bend in @bends { index <= bend.frame }

spec fn line_after(count: Int, first: Line, bends: [Bend]) -> Line {
  if 0 < count <= bends.size { bends[count - 1].line } else { first }
}

spec fn are_joined(first: Line, bends: [Bend], steps: Steps) -> Bool {
  steps.has(first.step) and every index, bend in bends {
    steps.has(bend.line.step)
      and bend.line.position(bend.frame) == line_after(index, first, bends).position(bend.frame)
      and every earlier in 0..index { bends[earlier].frame < bend.frame }
  }
}

spec fn place_on(first: Line, bends: [Bend], frame: Int) -> Int {
  last = bends.last() else return first.offset + frame * first.step
  if frame < last.frame { return place_on(first, bends[..bends.size - 1], frame) }
  last.line.offset + frame * last.line.step
}

// Where a frame falls on the second track: on the line of the latest bend that it has reached.
pub spec fn Timeline.place(self, frame: Int) -> Int {
  opaque

  place_on(@first, @bends, frame)
}

// How far the second track moves from this frame to the next.
pub spec fn Timeline.pace(self, frame: Int) -> Int { @place(frame + 1) - @place(frame) }

// Whether all the bends come before this frame.
pub spec fn Timeline.is_straight_from(self, frame: Int) -> Bool {
  every bend in @bends { bend.frame < frame }
}

// Starts a timeline that follows this line, and can be bent to any of these steps.
pub fn Timeline.new(line: Line, steps: Steps) -> Timeline {
  proved require steps.has(line.step)
  claim result.steps == steps and result.is_straight_from(0)
  claim every frame: Size { result.place(frame) == line.offset + frame * line.step }

  Timeline { first: line, bends: [], steps }
}

// Returns a timeline whose drift is steady.
pub fn Timeline.straight(line: Line) -> Timeline {
  Timeline.new(line, Steps { low: line.step, high: line.step })
}

// Has the timeline go on from a frame with another step.
pub fn Timeline.bend(edit self, frame: Frame, step: Step) {
  proved require @is_straight_from(frame), @steps.has(step)
  proved require -max_slack <= @place(frame) <= max_position
  claim @steps == old @steps and @is_straight_from(frame + 1)
  claim every other: Size {
    @place(other) == (old self).place(min(other, frame)) + max(other - frame, 0) * step
  }

  offset = @position(frame) - i128(frame) * step
  @bends.push(Bend { frame, line: Line { offset, step } })
}

// Bends the timeline at `from`, so that it arrives at exactly this position at `to`.
pub fn Timeline.steer(edit self, from: Frame, to: Frame, position: i128) {
  require from < to
  proved require @is_straight_from(from), -max_slack <= @place(from), position <= max_position
  proved require (to - from) * @steps.low <= position - @place(from) <= (to - from) * @steps.high
  claim @steps == old @steps and @is_straight_from(to) and @place(to) == position
  claim every frame in 0..=from { @place(frame) == (old self).place(frame) }

  // Steps are whole numbers, so the first frames each take one unit of what's left over.
  distance = position - @position(from)
  step = Int(distance / (to - from))
  left_over = Int(distance % (to - from))
  if left_over > 0 { @bend(from, step + 1) }
  @bend(from + left_over, step)
}

// A timeline follows this line as far as the frame `until`. The last stretch has no end, so its
// `until` is the largest Size.
pub data Stretch { line: Line, until: Size }

// Returns the straight stretch that leads on from a frame.
pub fn Timeline.stretch_from(self, frame: Size) -> Stretch {
  claim frame <= result.until
  claim every later in frame..=result.until {
    @place(later) == result.line.offset + later * result.line.step
  }

  passed = @bends.partition_point(bend => bend.frame <= frame)
  stretch = Stretch { line: @line(passed), until: @bends.get(passed)?.frame else Size.largest() }
  prove every later in frame..=stretch.until {
    @place(later) == stretch.line.offset + later * stretch.line.step
  } by {
    follows_its_line(@first, @bends, @steps, passed, later)
  }

  stretch
}

// Returns the position on the second track of one of the first track's frames.
pub fn Timeline.position(self, frame: Size) -> i128 {
  claim result == @place(frame)
  claim result >= -max_position

  @stretch_from(frame).line.position(frame)
}

// Returns how many of the first track's frames fall before one of the second track's.
pub fn Timeline.frames_before(self, second: Int) -> Size {
  require second <= max_frames
  claim every frame: Size { (frame < result) == (@place(frame) < second * one_frame) }

  passed = @bends.partition_point(bend => bend.line.position(bend.frame) < i128(second) * one_frame)
  count = @line(passed).frames_before(second)
  prove @place(count) >= second * one_frame by {
    follows_its_line(@first, @bends, @steps, passed, count)
  }

  prove if count > 0 { @place(count - 1) < second * one_frame } by {
    follows_its_line(@first, @bends, @steps, passed, count - 1)
  }

  proof never_goes_back(self)
  count
}

// Returns the line that the timeline follows once it has passed this many bends.
fn Timeline.line(self, passed: Size) -> Line {
  require passed <= @bends.size

  if passed == 0 { @first } else { @bends[passed - 1].line }
}

// How far this timeline puts one of the first track's frames after where the other does.
pub spec fn Timeline.gap(self, other: Timeline, frame: Int) -> Int {
  @place(frame) - other.place(frame)
}

// How far a timeline can be at a frame from the line through two of its points, for each unit of
// wander, times the frames between those two.
pub spec fn bow(early: Int, late: Int, frame: Int) -> Int {
  if frame < early { return (early - frame) * (late - early) }
  if frame > late { return (frame - late) * (late - early) }
  (frame - early) * (late - frame)
}

// Between two bends, and at both of them, a timeline is on the line that joins them.
proof fn follows_its_line(first: Line, bends: [Bend], steps: Steps, passed: Int, frame: Int) {
  require are_joined(first, bends, steps), 0 <= passed <= bends.size
  require passed == 0 or bends[passed - 1].frame <= frame
  require passed == bends.size or frame <= bends[passed].frame

  spec line = line_after(passed, first, bends)
  claim place_on(first, bends, frame) == line.offset + frame * line.step

  if passed < bends.size {
    follows_its_line(first, bends[..bends.size - 1], steps, passed, frame)
  }
}

// A timeline has no jump, so its steps limit how far it moves from one frame to a later one.
pub proof fn keeps_to_its_steps(timeline: Timeline, from: Int, to: Int) {
  require from <= to
  claim (to - from) * timeline.steps.low
    <= timeline.place(to) - timeline.place(from)
    <= (to - from) * timeline.steps.high

  joined_lines_keep_to(timeline.steps, timeline.first, timeline.bends, from, to)
}

proof fn joined_lines_keep_to(steps: Steps, first: Line, bends: [Bend], from: Int, to: Int) {
  require are_joined(first, bends, steps), from <= to
  claim (to - from) * steps.low
    <= place_on(first, bends, to) - place_on(first, bends, from)
    <= (to - from) * steps.high

  last = bends.last() else return
  corner = min(max(last.frame, from), to)
  joined_lines_keep_to(steps, first, bends[..bends.size - 1], from, corner)
  prove (to - corner) * steps.low <= (to - corner) * last.line.step <= (to - corner) * steps.high
}

pub proof fn never_goes_back(timeline: Timeline) {
  claim every from: Size {
    every to: Size {
      if from <= to { timeline.place(from) <= timeline.place(to) }
    }
  } by {
    keeps_to_its_steps(timeline, from, to)
  }
}

// The mean steps on the two sides of a frame differ by at most the wander.
proof fn bends_within(wander: Int, timeline: Timeline, from: Int, at: Int, to: Int) {
  require from <= at <= to, timeline.steps.high - timeline.steps.low <= wander

  spec before = timeline.place(at) - timeline.place(from)
  spec after = timeline.place(to) - timeline.place(at)
  claim (after * (at - from) - before * (to - at)).abs() <= wander * (at - from) * (to - at)

  keeps_to_its_steps(timeline, from, at)
  keeps_to_its_steps(timeline, at, to)
  means_are_close(
    timeline.steps.low,
    timeline.steps.high,
    wander,
    before,
    at - from,
    after,
    to - at,
  )
}

proof fn means_are_close(
  low: Int,
  high: Int,
  wander: Int,
  a: Int,
  a_frames: Int,
  b: Int,
  b_frames: Int,
) {
  require a_frames >= 0, a_frames * low <= a <= a_frames * high
  require b_frames >= 0, b_frames * low <= b <= b_frames * high, high - low <= wander
  claim (b * a_frames - a * b_frames).abs() <= wander * a_frames * b_frames
}

// Timelines bend only so far, so a limit on their gap at two frames gives one at every frame.
pub proof fn gap_is_nearly_linear(
  a: Timeline,
  b: Timeline,
  early: Int,
  late: Int,
  frame: Int,
  limit: Int,
  wander: Int,
) {
  require early < late, a.gap(b, early).abs() <= limit, a.gap(b, late).abs() <= limit
  require a.steps.high - a.steps.low <= wander, b.steps.high - b.steps.low <= wander
  claim a.gap(b, frame).abs() * (late - early)
    <= limit * ((frame - early).abs() + (frame - late).abs()) + 2 * wander * bow(early, late, frame)

  // Apart from the bends, the gap at any frame is a weighted sum of those two.
  weighted = a.gap(b, early) * (late - frame) + a.gap(b, late) * (frame - early)
  prove (a.gap(b, frame) * (late - early) - weighted).abs()
      <= 2 * wander * bow(early, late, frame) by {
    if frame < early {
      bends_within(wander, a, frame, early, late)
      bends_within(wander, b, frame, early, late)
    } else if frame > late {
      bends_within(wander, a, early, late, frame)
      bends_within(wander, b, early, late, frame)
    } else {
      bends_within(wander, a, early, frame, late)
      bends_within(wander, b, early, frame, late)
    }
  }

  prove (a.gap(b, early) * (late - frame)).abs() <= limit * (frame - late).abs()
  prove (a.gap(b, late) * (frame - early)).abs() <= limit * (frame - early).abs()
}
