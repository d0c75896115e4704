// Plays from a start, as the editor does from its cursor.

import math { tau }
import ../alignment { Alignment, Setup }
import ../fit { Mark }
import ../lockstep { Resampler }
import ../timeline { Frame, max_frames }

const usual = Setup { first_rate: 48_000, second_rate: 44_100 }

fn aligned(pairs: [(Frame, Frame)], setup: Setup = usual) -> Alignment {
  Alignment.new(pairs.map(((first, second)) => Mark { first, second }), setup)
}

fn an_hour() -> Alignment { aligned([(0, 441_000), (172_800_000, 159_208_938)]) }

fn pull_all(edit resampler: Resampler) -> List<F32> {
  var out = List.filled(resampler.ready(), F32(0))
  out.truncate(resampler.pull(edit out))
  out
}

// Pushes a track of this many frames from the entry on, and returns all the output.
fn play(take resampler: Resampler, frames: Frame, sample_at: fn(Int) -> F32) -> List<F32> {
  entry = resampler.entry()
  if entry < frames {
    resampler.push(List.filled_by(frames - entry, i => sample_at(entry + i)))
  }

  resampler.finish()
  pull_all(edit resampler)
}

fn tone(frame: Int) -> F32 { F32((tau * 19_000.0 * F64(frame) / 44_100.0).sin()) }

fn bits(samples: [F32]) -> List<u32> { samples.map(sample => sample.bits()) }

test "a click in the last minute of an hour falls at its frame" {
  resampler = Resampler.starting_at(an_hour(), 169_920_000)
  expect 156_562_365 <= resampler.entry() <= 156_562_805
  out = play(resampler, 159_208_900, frame => F32(Int(frame == 157_885_872)))
  expect out.size == 2_879_959
  expect out.find_max_by(sample => sample.abs()) == 1_440_000
}

test "a start of 0 skips what was recorded before the first track, and no start skips nothing" {
  (from_zero, from_top) = (Resampler.starting_at(an_hour(), 0), Resampler.new(an_hour()))
  expect 440_559 <= from_zero.entry() <= 441_000 and from_top.entry() == 0
  out = play(from_zero, 500_000, tone)
  expect out.size == 64_215 and bits(out) == bits(play(from_top, 500_000, tone))
}

test "a start before the second recorder's has an entry of 0, and begins with silence" {
  resampler = Resampler.starting_at(aligned([(480_000, 0), (48_480_000, 44_100_000)]), 240_000)
  expect resampler.entry() == 0
  out = play(resampler, 44_101, _ => F32(1))
  expect out.size == 288_002 and out[..239_000].all(sample => sample == 0.0)
  expect out[241_000].is_near(1.0, 0.000_01)
}

test "a start between two bends gives the same bits as from the top" {
  alignment = aligned(
    [(0, 0), (480_000, 441_200), (960_000, 882_000), (1_440_000, 1_323_200)],
    Setup { ..usual, wander_ppm: 1000 },
  )
  resampler = Resampler.starting_at(alignment, 720_001)
  expect 661_160 <= resampler.entry() <= 661_600
  out = play(resampler, 35 * 44_100, tone)
  expect out.size == 959_673
  expect bits(out) == bits(play(Resampler.new(alignment), 35 * 44_100, tone)[720_001..])
}

test "a start past the second track's end gives nothing" {
  resampler = Resampler.starting_at(an_hour(), 177_600_000)
  expect resampler.entry() > 159_208_900 and resampler.ready() == 0
  expect play(resampler, 159_208_900, tone).is_empty()
}

test "the track's limit counts from its frame 0, and a bad sample's index from its chunk" {
  alignment = aligned([(0, 0), (48_000_000, 48_000_000)], Setup { ..usual, second_rate: 48_000 })
  var resampler = Resampler.starting_at(alignment, max_frames - 48_000)
  entry = resampler.entry()
  expect resampler.push([0.0, 0.0, 0.0, F32.nan()]) fails :bad_sample(3)
  resampler.push(List.filled(max_frames - entry, F32(0.5)))
  expect resampler.push([0.5]) fails :too_long
  resampler.finish()
  expect pull_all(edit resampler).size == 48_000 and resampler.entry() == entry
}

test "an entry that would be after frame 2^40 is that frame" {
  // The second pair of rates puts the start's position as far out as it can be.
  (first_rate, second_rate) = each((44_100, 48_000), (1000, 1_000_000))
  alignment = aligned([(0, 0), (first_rate, second_rate)], Setup { first_rate, second_rate })
  var resampler = Resampler.starting_at(alignment, max_frames)
  expect resampler.entry() == max_frames
  resampler.push([])
  expect resampler.push([0.5]) fails :too_long
  resampler.finish()
  expect pull_all(edit resampler).is_empty()
}
