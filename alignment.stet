// Works out from the recordist's marks how the two recorders' clocks relate.

import ./fit { Mark, Slack, Steps, agreed_steps, best_timeline, span_time }
import ./timeline { Frame, Timeline, one_frame }

// A sample rate, in frames per second.
pub type Rate = Int where 1000 <= it <= 1_000_000

pub type Tolerance = Duration where 0s < it <= 10s

// A difference in speed, in parts per million.
pub type Ppm = Int where 0 <= it <= 100_000

// What the editor knows about the two recorders, and about how the marks were made.
pub data Setup {
  first_rate: Rate,
  second_rate: Rate,
  // How far off a good mark may be. Allow for the hand, for rounding to whole frames, and for 3 ms
  // of the sound's travel for each meter between the microphones.
  tolerance: Tolerance = 2ms,
  // The most that the clocks could drift. Marks that would need more are taken to be wrong.
  max_drift_ppm: Ppm = 1000,
}

// Why no alignment could be made.
pub type BadMarks = too_few | inconsistent

BadMarks is Shown {
  fn text(self) -> Text {
    match self {
      :too_few => "it takes good marks at two or more moments to measure the drift"
      :inconsistent => "the marks disagree: check them, the sample rates and the tolerance"
    }
  }
}

// Where the second track lies on the first one's clock.
pub type Alignment { setup: Setup, pub readonly timeline: Timeline, agreed: Steps }

// Estimates the offset and the drift from marks, which may be in any order.
export fn Alignment.new(marks: [Mark], setup: Setup) -> Alignment fails BadMarks {
  if not span_time(marks) { fail :too_few }
  agreed = agreed_steps(marks, setup.plausible_steps(), setup.slack()) else fail :inconsistent
  Alignment { setup, timeline: best_timeline(marks, agreed, setup.slack()), agreed }
}

// Returns how much faster the second recorder's clock ran than the first's, in parts per million.
export fn Alignment.drift_ppm(self) -> F64 { @setup.drift_ppm(@timeline.step) }

// Returns the least and the most drift that the marks allow. If they're far apart, the tracks may
// part beyond the outermost marks, and the recordist should add one nearer to each end.
export fn Alignment.drift_range_ppm(self) -> (F64, F64) {
  (@setup.drift_ppm(@agreed.low), @setup.drift_ppm(@agreed.high))
}

// Returns the position on the second track, in its frames, of one of the first track's frames.
export fn Alignment.second_position(self, first: Frame) -> F64 {
  F64(@timeline.position(first)) / F64(one_frame)
}

const million = 1_000_000

fn Setup.plausible_steps(self) -> Steps {
  nominal = i128(@second_rate) * one_frame / @first_rate
  margin = nominal * @max_drift_ppm / million
  Steps { low: Int(nominal - margin), high: Int(nominal + margin) }
}

fn Setup.slack(self) -> Slack {
  i128(@tolerance.micros()) * @second_rate * one_frame / million
}

fn Setup.drift_ppm(self, step: Int) -> F64 {
  speed = F64(step) / F64(one_frame) * F64(@first_rate) / F64(@second_rate)
  (speed - 1.0) * F64(million)
}
