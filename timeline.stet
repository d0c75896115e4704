// Says where each frame of the first track falls on the second.
//
// Positions are fixed-point integers, so the last frame of a long take is placed as exactly as the
// first, with no rounding that could build up.

// 265 days at 48 kHz. Up to here, rounding the step moves a position by under 1/100 of a frame.
pub const max_frames = 1 << 40

// A count of frames from the start of a track.
pub type Frame = Int where 0 <= it <= max_frames

// Positions and steps count in units of which this many make one frame of the second track.
pub const one_frame = 1 << 48

// How far the second track moves during one frame of the first.
pub type Step = Int where one_frame / 2048 <= it <= one_frame * 2048

// The steps from `low` to `high`, including both.
pub data Steps { low: Step, high: Step } where low <= high

pub spec fn Steps.has(self, step: Int) -> Bool { @low <= step <= @high }

// Where the first track's frame 0 falls. It's negative if the second recorder was started later.
pub type Start = i128 where -(1 << 100) <= it <= 1 << 100

// How far a good mark may be from a timeline.
pub const max_slack: i128 = 1 << 72

// The second track starts no later than a mark could put it, so the first one's frames can be
// counted.
pub data Line { start: Start, step: Step } where start >= -(i128(max_frames) * step + max_slack)

// Returns the position on the second track of one of the first track's frames.
pub fn Line.position(self, frame: Size) -> i128 { @start + i128(frame) * @step }

// Returns how many of the first track's frames fall before one of the second track's.
pub fn Line.frames_before(self, second: Int) -> Size {
  require second <= max_frames
  claim every frame: Size { (frame < result) == (@position(frame) < second * one_frame) }

  distance = i128(second) * one_frame - @start
  if distance <= 0 { 0 } else { Int((distance - 1) / @step + 1) }
}

// How far this timeline puts one of the first track's frames after where the other does.
pub spec fn Line.gap(self, other: Line, frame: Int) -> Int {
  @start + frame * @step - (other.start + frame * other.step)
}

// Timelines are straight, so a limit on their gap at two frames gives one at every frame.
pub proof fn gap_is_linear(a: Line, b: Line, early: Int, late: Int, frame: Int, limit: Int) {
  require early < late, a.gap(b, early).abs() <= limit, a.gap(b, late).abs() <= limit
  claim a.gap(b, frame).abs() * (late - early)
    <= limit * ((frame - early).abs() + (frame - late).abs())

  // The gap at any frame is a weighted sum of those two.
  prove a.gap(b, frame) * (late - early)
    == a.gap(b, early) * (late - frame) + a.gap(b, late) * (frame - early)
  prove (a.gap(b, early) * (late - frame)).abs() <= limit * (frame - late).abs()
  prove (a.gap(b, late) * (frame - early)).abs() <= limit * (frame - early).abs()
}
