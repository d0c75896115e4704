import math { tau }
import ./timeline { Step }

// What README.md promises, as shares of a tone's level: -115 dB and -120 dB.
const max_error = 0.000_001_778
const max_alias = 0.000_001

// Steps that raise the rate, barely change it, take 48 kHz to 44.1, and lower it a long way.
const steps = [one_frame / 6, one_frame + one_frame / 20_000, one_frame / 147 * 160, one_frame * 12]

fn steady_bank(step: Step) -> FilterBank { FilterBank.new(Steps { low: step, high: step }) }

// Returns how far, at worst, the bank is from `gain` times a tone, whose frequency is a share of
// the lower Nyquist frequency. A sine and a cosine together stand for the tone at any phase.
fn worst_error(bank: FilterBank, step: Step, frequency: F64, gain: F64) -> F64 {
  radians_per_frame = tau / 2.0 * frequency * F64(one_frame) / F64(max(step, one_frame))
  sine = List.filled_by(2 * bank.reach, i => F32((radians_per_frame * F64(i)).sin()))
  cosine = List.filled_by(2 * bank.reach, i => F32((radians_per_frame * F64(i)).cos()))
  var worst = 0.0
  for trial in 0..=40 {
    fraction = (one_frame - 1) / 40 * trial
    angle = radians_per_frame * (F64(bank.reach - 1) + F64(fraction) / F64(one_frame))
    sine_error = F64(bank.interpolate(sine, fraction)) - gain * angle.sin()
    cosine_error = F64(bank.interpolate(cosine, fraction)) - gain * angle.cos()
    error = sine_error.hypot(cosine_error)
    if error.is_nan() { return F64.infinity() }
    worst = max(worst, error)
  }

  worst
}

// A filter is weakest in its first few ripples on each side of the edge. They're under 1% of the
// Nyquist frequency wide, so it takes closely spaced tones to find their peaks.
const below_the_edge = List.filled_by(24, i => 0.907 - 0.0007 * F64(i))
const above_the_edge = List.filled_by(24, i => 1.0 + 0.0007 * F64(i))

test "a tone in the passband keeps its level and its timing" {
  step = each(steps)
  bank = steady_bank(step)
  for frequency in below_the_edge + [0.0, 0.01, 0.1, 0.3, 0.5, 0.7, 0.85, 0.9] {
    expect worst_error(bank, step, frequency, 1.0) < max_error
  }
}

test "a tone that the lower rate can't hold is removed" {
  step = each(steps[2..])
  bank = steady_bank(step)
  for frequency in above_the_edge + [1.001, 1.003, 1.005, 1.01, 1.03, 1.08] {
    expect worst_error(bank, step, frequency, 0.0) < max_alias
  }
}

test "a tone is removed even if only the drift puts it out of reach" {
  step = one_frame + one_frame / 10_000
  expect worst_error(steady_bank(step), step, each(1.0, 1.0001), 0.0) < max_alias
}

// Checks a tone in the passband, one that's `beyond` of the way from the edge to the second track's
// Nyquist frequency, and the ones on each edge.
fn expect_clean(step: Step, within: F64, beyond: F64) {
  bank = steady_bank(step)
  for frequency in [0.907 * within, 0.907] {
    expect worst_error(bank, step, frequency, 1.0) < max_error
  }

  if step <= one_frame { return }
  for frequency in [1.0, (F64(step) / F64(one_frame)).pow(beyond)] {
    expect worst_error(bank, step, frequency, 0.0) < max_alias
  }
}

fn step_at_octave(octave: F64) -> Step {
  (F64(one_frame) * 2.0.pow(octave)).to_int_clamped(one_frame / 2048, one_frame * 2048)
}

test "the sound is clean at each quarter of an octave that the rate can be lowered by" {
  expect_clean(step_at_octave(F64(each(0..=41)) / 4.0), 0.997, 0.5)
}

test "the sound is clean where rounding adds nothing to the filter's length" {
  reach = each(96, 104, 112, 184, 368)
  step = reach * one_frame / 92
  bank = steady_bank(step)
  expect bank.reach == reach
  expect below_the_edge.all(frequency => worst_error(bank, step, frequency, 1.0) < max_error)
  expect above_the_edge.all(frequency => worst_error(bank, step, frequency, 0.0) < max_alias)
}

test "the sound is clean at both ends of the widest wander" {
  // The first two have equal rates within their range, and the rest have no length to spare.
  tight = [96, 104, 112, 184, 368].map(reach => reach * one_frame / 92)
  high = each([one_frame + one_frame / 1800, one_frame + one_frame / 900] + tight)

  // This is 1,000 ppm on a clock that's 10% slow.
  low = high - high / 901
  bank = FilterBank.new(Steps { low, high })
  for step in [low, high] {
    expect below_the_edge.all(frequency => worst_error(bank, step, frequency, 1.0) < max_error)

    // A tone above the second track's own Nyquist frequency can't be on it.
    recorded = above_the_edge.filter(frequency => frequency < F64(step) / F64(one_frame))
    expect recorded.all(frequency => worst_error(bank, step, frequency, 0.0) < max_alias)
  }
}

type Octave = Int where -11 <= it <= 10

test "any tone is clean at any ratio" (octave: Octave, part: u16, within: u16, beyond: u16) {
  set_time_limit(120s)
  step = step_at_octave(F64(octave) + F64(part) / 65_535.0)
  expect_clean(step, 1.0 - F64(within) / 65_535.0, F64(beyond) / 65_535.0)
}

test "a sample of 1e-24 is loud enough to keep the filters out of subnormal floats" {
  // A weight that's almost on one of the sinc's zeros can be as small as it likes, but those are
  // few.
  bank = steady_bank(step_at_octave(F64(each(0..=21)) / 2.0))
  subnormal = bank.weights.count(weight => weight.abs() * 1e-24 < F32.smallest_normal())
  expect subnormal < bank.weights.size / 10_000
}

test "the Bessel function matches published values" {
  expect bessel_i0(0.0) == 1.0
  expect bessel_i0(1.0).is_near(1.266_065_877_752, 1e-11)
  expect bessel_i0(10.0).is_near(2815.716_628_466, 1e-8)
}

test "the vector code agrees with plain sums" (taps: [(i8, i8, i8); 48]) {
  // Small whole numbers add up exactly, in any order.
  early = taps.sum(tap => Int(tap.0) * tap.1)
  late = taps.sum(tap => Int(tap.0) * tap.2)
  actual = blended_dot(
    taps.map(tap => F32(tap.0)),
    taps.map(tap => F32(tap.1)),
    taps.map(tap => F32(tap.2)),
    0.25,
  )
  expect actual == F32(3 * early + late) / 4.0
}
