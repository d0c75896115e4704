// Works out from the recordist's marks how the two recorders' clocks relate.

import ./fit { Mark, Slack, Steps, agreed_steps, best_timeline, span_time }
import ./timeline { Frame, Timeline, one_frame }

// A sample rate, in frames per second.
pub type Rate = Int where 1000 <= it <= 1_000_000

pub type Tolerance = Duration where 0s < it <= 10s

// A difference in speed, in parts per million.
pub type Ppm = Int where 0 <= it <= 100_000

// What the editor knows about the two recorders, and about how the marks were made.
pub data Setup {
  first_rate: Rate,
  second_rate: Rate,
  // How far off a good mark may be. Allow for the hand, for rounding to whole frames, and for 3 ms
  // of the sound's travel for each meter between the microphones.
  tolerance: Tolerance = 2ms,
  // The most that the clocks could drift. Marks that would need more are taken to be wrong.
  max_drift_ppm: Ppm = 1000,
}

// Why no alignment could be made.
pub type BadMarks =
  // There aren't good marks at two different moments.
  | too_few
  // The marks would agree without any one of these, given by their indexes, so none can be blamed.
  | ambiguous(List<Size>)
  // The marks disagree whichever one is left out.
  | inconsistent

BadMarks is Shown {
  fn text(self) -> Text {
    match self {
      :too_few => "it takes good marks at two or more moments to measure the drift"
      :ambiguous(suspects) =>
        "one of the marks at indexes {suspects} is wrong, but which isn't clear"
      :inconsistent => "the marks disagree: check them, the sample rates and the tolerance"
    }
  }
}

// Where the second track lies on the first one's clock.
pub type Alignment { setup: Setup, pub readonly timeline: Timeline, agreed: Steps, slipped: Size? }

// Estimates the offset and the drift from marks, which may be in any order. If the marks disagree,
// and there's just one without which they'd agree, it's set aside.
export fn Alignment.new(marks: [Mark], setup: Setup) -> Alignment fails BadMarks {
  if not span_time(marks) { fail :too_few }

  slipped = find_slip(marks, setup)
  kept = if slipped is some(index) { without(marks, index) } else { copy marks }
  if not span_time(kept) { fail :too_few }

  agreed = agreed_steps(kept, setup.plausible_steps(), setup.slack())
    else panic("the marks that are kept agree")
  Alignment { setup, timeline: best_timeline(kept, agreed, setup.slack()), agreed, slipped }
}

// Returns the index of the mark that was set aside, if one was.
export fn Alignment.set_aside(self) -> Size? { @slipped }

// Returns how much faster the second recorder's clock ran than the first's, in parts per million.
export fn Alignment.drift_ppm(self) -> F64 { @setup.drift_ppm(@timeline.step) }

// Returns the least and the most drift that the marks allow. If they're far apart, the tracks may
// part beyond the outermost marks, and the recordist should add one nearer to each end.
export fn Alignment.drift_range_ppm(self) -> (F64, F64) {
  (@setup.drift_ppm(@agreed.low), @setup.drift_ppm(@agreed.high))
}

// Returns the position on the second track, in its frames, of one of the first track's frames.
export fn Alignment.second_position(self, first: Frame) -> F64 {
  F64(@timeline.position(first)) / F64(one_frame)
}

// Returns the index of the one mark that keeps the others from agreeing, or none if they all agree.
fn find_slip(marks: [Mark], setup: Setup) -> Size? fails BadMarks {
  if agree(marks, setup) { return none }

  var suspects = List<Size>()
  for index in 0..marks.size {
    if agree(without(marks, index), setup) { suspects.push(index) }
  }

  match suspects {
    [] => fail :inconsistent
    [index] => index
    else => fail :ambiguous(suspects)
  }
}

fn agree(marks: [Mark], setup: Setup) -> Bool {
  agreed_steps(marks, setup.plausible_steps(), setup.slack()) is not none
}

fn without(marks: [Mark], index: Size) -> List<Mark> {
  require index < marks.size

  marks[..index] + marks[index + 1..]
}

const million = 1_000_000

fn Setup.plausible_steps(self) -> Steps {
  nominal = i128(@second_rate) * one_frame / @first_rate
  margin = nominal * @max_drift_ppm / million
  Steps { low: Int(nominal - margin), high: Int(nominal + margin) }
}

fn Setup.slack(self) -> Slack {
  i128(@tolerance.micros()) * @second_rate * one_frame / million
}

fn Setup.drift_ppm(self, step: Int) -> F64 {
  speed = F64(step) / F64(one_frame) * F64(@first_rate) / F64(@second_rate)
  (speed - 1.0) * F64(million)
}
