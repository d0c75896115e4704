// What the editor says about the recorders and the marks, and what that is in the timeline's units.

import ./fit { Slack, Wander }
import ./timeline { Frame, Step, Steps, one_frame }

// A sample rate, in frames per second.
pub type Rate = Int where 1000 <= it <= 1_000_000

pub type Tolerance = Duration where 0s < it <= 10s

// A difference in speed, in parts per million.
pub type Ppm = Int where 0 <= it <= 100_000

// How much the drift may change during a take, in parts per million.
pub type WanderPpm = Int where 0 <= it <= 1000

// How long each track is, in its own frames.
pub data Lengths { first: Frame, second: Frame }

// What the editor knows about the two recorders, and about how the marks were made.
pub data Setup {
  first_rate: Rate,
  second_rate: Rate,
  // How far off a good mark may be. Allow for the hand, for rounding to whole frames, and for 3 ms
  // of the sound's travel for each meter between the microphones.
  tolerance: Tolerance = 2ms,
  // The most that the clocks could drift. Marks that would need more are taken to be wrong.
  max_drift_ppm: Ppm = 1000,
  // With these, marks are refused unless they cover the time when both recorders ran.
  lengths: Lengths? = none,
  // The most by which the drift at one moment may differ from the drift at any other, as when one
  // recorder warms. The more that's allowed, the larger the slip that can pass for it.
  wander_ppm: WanderPpm = 0,
}

// The claims take their limits from the Setup's own fields, and not from the code that converts
// them, so that a mistake in that code can't move the limits too.

// Whether a step is within `max_drift_ppm` of the ratio of the rates. Steps are whole numbers, so
// the limit is rounded outward, by less than 2^-48 of a frame.
pub spec fn is_allowed_drift(step: Int, setup: Setup) -> Bool {
  slowest = setup.second_rate * one_frame * (1_000_000 - setup.max_drift_ppm)
  fastest = setup.second_rate * one_frame * (1_000_000 + setup.max_drift_ppm)
  slowest < (step + 1) * setup.first_rate * 1_000_000
    and (step - 1) * setup.first_rate * 1_000_000 < fastest
}

// Whether a distance along the second track, in either direction, lasts at most the tolerance.
pub spec fn is_tolerated(distance: Int, setup: Setup) -> Bool {
  distance.abs() * 1_000_000 <= setup.tolerance.micros() * setup.second_rate * one_frame
}

// Whether two steps that are this far apart differ in drift by at most `wander_ppm`.
pub spec fn is_allowed_wander(difference: Int, setup: Setup) -> Bool {
  difference * setup.first_rate * 1_000_000 <= setup.wander_ppm * setup.second_rate * one_frame
}

pub spec fn are_allowed(steps: Steps, setup: Setup) -> Bool {
  is_allowed_drift(steps.low, setup)
    and is_allowed_drift(steps.high, setup)
    and is_allowed_wander(steps.high - steps.low, setup)
}

pub const million = 1_000_000

pub fn Setup.plausible_steps(self) -> Steps {
  claim every step: Step { result.has(step) == is_allowed_drift(step, self) }

  slowest = i128(@second_rate) * one_frame * (million - @max_drift_ppm)
  fastest = i128(@second_rate) * one_frame * (million + @max_drift_ppm)
  scale = million * @first_rate
  Steps { low: Int(slowest / scale), high: Int((fastest + scale - 1) / scale) }
}

// Returns the most by which two steps may differ, which the drift limit bounds too.
pub fn Setup.wander(self) -> Wander {
  spec room = @plausible_steps().high - @plausible_steps().low
  claim result <= room and is_allowed_wander(result, self)
  claim result == room or not is_allowed_wander(result + 1, self)

  plausible = @plausible_steps()
  asked = i128(@wander_ppm) * @second_rate * one_frame / (million * @first_rate)
  min(Int(asked), plausible.high - plausible.low)
}

pub fn Setup.slack(self) -> Slack {
  claim is_tolerated(result, self) and not is_tolerated(result + 1, self)

  i128(@tolerance.micros()) * @second_rate * one_frame / million
}

// Returns how far apart two good marks of one moment can be, in the first track's frames.
pub fn Setup.moment_frames(self) -> Size { 2 * @tolerance.micros() * @first_rate / million }

pub fn Setup.drift_ppm(self, step: Int) -> F64 {
  speed = F64(step) / F64(one_frame) * F64(@first_rate) / F64(@second_rate)
  (speed - 1.0) * F64(million)
}
