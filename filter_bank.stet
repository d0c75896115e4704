// Reads a track between its frames, through a bank of Kaiser-windowed sinc filters.
//
// Each filter, or phase, is the same low-pass delayed by another fraction of a frame. It's flat up
// to 90.7% of the lower rate's Nyquist frequency (20 kHz at 44.1 kHz), and stops all that's above
// that Nyquist frequency.

import math { pi }
import ./timeline { Steps, one_frame }

// A part of a frame, in the timeline's units.
pub type Fraction = Int where 0 <= it < one_frame

// The edge of the low-pass, as a share of the Nyquist frequency. It's midway from 90.7% to 100%.
const cutoff = 0.9535

// The length is in frames of the lower rate. A smaller beta leaves more ripple, and a larger one
// soon makes the transition too wide for this length.
const kaiser_beta = 13.3
const filter_frames = 184

// With this many phases to a frame of the lower rate, blending two neighbors errs by under -120 dB.
const max_phases = 1024

// A filter's length is a multiple of this, so that it fills whole vectors.
const lanes = 16

// A long filter is added up this many taps at a time, since an F32 sum's rounding grows with
// length.
const block_taps = 64 * lanes

type Reach = Int where 1 <= it <= filter_frames * 2048 and 2 * it % lanes == 0
type Phases = Int where 1 <= it <= max_phases

pub type FilterBank {
  // How many frames a filter reads on each side of a position.
  pub readonly reach: Reach,
  phases: Phases,
  // One row for each phase, and one more that's a whole frame late, to blend the last one with.
  weights: List<F32>,
} where weights.size == (phases + 1) * 2 * reach

// Designs the filters for a timeline with these steps.
pub fn FilterBank.new(steps: Steps) -> FilterBank {
  // At any ratio, a filter reads 92 frames of the lower rate on each side, and less than a vector
  // more in all. There are at least 1,024 phases to such a frame.
  spec lower_frame = max(steps.high, one_frame)
  claim (result.reach - 8) * one_frame < 92 * lower_frame <= result.reach * one_frame
  claim result.phases * lower_frame >= 1024 * one_frame

  // To lower the rate, the filter is widened. It's then smoother, and needs fewer phases.
  widening = max(steps.high, one_frame)
  least_reach = (i128(filter_frames / 2) * widening + one_frame - 1) / one_frame
  reach = Int(least_reach).round_up(lanes / 2)
  phases = (max_phases * one_frame).ceil_div(widening)

  // One bank serves every step, so the sound doesn't change at a bend. The edge is placed for the
  // middle step, since there's room on each side of it for half of the widest wander, but not all.
  middle = (steps.low + steps.high) / 2
  bandwidth = cutoff * F64(one_frame) / F64(max(middle, one_frame))
  window_peak = bessel_i0(kaiser_beta)

  weights = List.filled_by((phases + 1) * 2 * reach, index => {
    phase = index / (2 * reach)
    tap = index % (2 * reach)
    distance = F64(tap - (reach - 1)) - F64(phase) / F64(phases)
    window = bessel_i0(kaiser_beta * (1.0 - (distance / F64(reach)).powi(2)).sqrt()) / window_peak
    F32(bandwidth * sinc(bandwidth * distance) * window)
  })

  FilterBank { reach, phases, weights }
}

// Returns the track's value at `fraction` past `frames[reach - 1]`.
pub fn FilterBank.interpolate(self, frames: [F32], fraction: Fraction) -> F32 {
  require frames.size == 2 * @reach

  scaled = fraction * @phases
  row = scaled / one_frame * frames.size
  early = @weights[row..row + frames.size]
  late = @weights[row + frames.size..row + 2 * frames.size]
  blend = F32(scaled % one_frame) / F32(one_frame)
  if frames.size <= block_taps { return blended_dot(frames, early, late, blend) }

  var total = 0.0
  for from in 0..frames.size by block_taps {
    to = min(from + block_taps, frames.size)
    total += F64(blended_dot(frames[from..to], early[from..to], late[from..to], blend))
  }

  F32(total)
}

// Applies two filters in one pass, and returns the value that's `blend` of the way between their
// results. The order of the additions is fixed, so every processor gives the same bits.
simd fn blended_dot(frames: [F32], early: [F32], late: [F32], blend: F32) -> F32 {
  require frames.size % lanes == 0, early.size == frames.size, late.size == frames.size

  var early_sums = [F32(0); lanes], late_sums = [F32(0); lanes], at: Size = 0
  while at + lanes <= frames.size {
    for k in 0..lanes {
      early_sums[k] += frames[at + k] * early[at + k]
      late_sums[k] += frames[at + k] * late[at + k]
    }

    at += lanes
  }

  var sums = [F32(0); lanes]
  for k in 0..lanes {
    sums[k] = early_sums[k] + (late_sums[k] - early_sums[k]) * blend
  }

  for k in 0..8 { sums[k] += sums[k + 8] }
  for k in 0..4 { sums[k] += sums[k + 4] }
  (sums[0] + sums[2]) + (sums[1] + sums[3])
}

fn sinc(x: F64) -> F64 {
  if x == 0.0 { 1.0 } else { (pi * x).sin() / (pi * x) }
}

// The modified Bessel function of order 0. Its series has converged by then for x up to
// kaiser_beta.
fn bessel_i0(x: F64) -> F64 {
  var total = 1.0, term = 1.0
  for k in 1..=28 {
    term *= x * x / F64(4 * k * k)
    total += term
  }

  total
}
