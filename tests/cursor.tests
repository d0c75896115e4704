// Plays from a start, as the editor does from its cursor.

import math { tau }
import ../alignment { Alignment }
import ../fit { Mark }
import ../lockstep { Resampler }
import ../setup { Rate, Setup, WanderPpm }
import ../timeline { Frame, max_frames }
import ./helpers/marking { to_marks, usual }
import ./helpers/playing { Call, Pairing, aligned, bits, convert, finish_and_pull, play }

fn an_hour() -> Alignment {
  Alignment.new(to_marks([(0, 441_000), (172_800_000, 159_208_938)]), usual)
}

// Plays a track of this many frames, and only generates the samples from the entry on.
fn play_from_entry(
  take resampler: Resampler,
  frames: Frame,
  sample_at: fn(Int) -> F32,
) -> List<F32> {
  entry = resampler.entry()
  if entry >= frames { return finish_and_pull(edit resampler) }
  play(resampler, List.filled_by(frames - entry, i => sample_at(entry + i)))
}

fn tone(frame: Int) -> F32 { F32((tau * 19_000.0 * F64(frame) / 44_100.0).sin()) }

test "a click in the last minute of an hour falls at its frame" {
  resampler = Resampler.starting_at(an_hour(), 169_920_000)
  expect 156_562_365 <= resampler.entry() <= 156_562_805
  out = play_from_entry(resampler, 159_208_900, frame => F32(Int(frame == 157_885_872)))
  expect out.size == 2_879_959
  expect out.find_max_by(sample => sample.abs()) == 1_440_000
}

test "a start of 0 skips what was recorded before the first track, and no start skips nothing" {
  (from_zero, from_top) = (Resampler.starting_at(an_hour(), 0), Resampler.new(an_hour()))
  expect 440_559 <= from_zero.entry() <= 441_000 and from_top.entry() == 0
  out = play_from_entry(from_zero, 500_000, tone)
  expect out.size == 64_215 and bits(out) == bits(play_from_entry(from_top, 500_000, tone))
}

test "a start before the second recorder's has an entry of 0, and begins with silence" {
  alignment = Alignment.new(to_marks([(480_000, 0), (48_480_000, 44_100_000)]), usual)
  resampler = Resampler.starting_at(alignment, 240_000)
  expect resampler.entry() == 0
  out = play_from_entry(resampler, 44_101, _ => F32(1))
  expect out.size == 288_002 and out[..239_000].all(sample => sample == 0.0)
  expect out[241_000].is_near(1.0, 0.000_01)
}

test "a start between two bends gives the same bits as from the top" {
  marks = to_marks([(0, 0), (480_000, 441_200), (960_000, 882_000), (1_440_000, 1_323_200)])
  alignment = Alignment.new(marks, Setup { ..usual, wander_ppm: 1000 })
  resampler = Resampler.starting_at(alignment, 720_001)
  expect 661_160 <= resampler.entry() <= 661_600
  out = play_from_entry(resampler, 35 * 44_100, tone)
  expect out.size == 959_673
  expect bits(out) == bits(play_from_entry(Resampler.new(alignment), 35 * 44_100, tone)[720_001..])
}

test "a start past the second track's end gives nothing" {
  resampler = Resampler.starting_at(an_hour(), 177_600_000)
  expect resampler.entry() > 159_208_900 and resampler.ready() == 0
  expect play_from_entry(resampler, 159_208_900, tone).is_empty()
}

test "the track's limit counts from its frame 0, and a bad sample's index from its chunk" {
  marks = to_marks([(0, 0), (48_000_000, 48_000_000)])
  alignment = Alignment.new(marks, Setup { ..usual, second_rate: 48_000 })
  var resampler = Resampler.starting_at(alignment, max_frames - 48_000)
  entry = resampler.entry()
  expect resampler.push([0.0, 0.0, 0.0, F32.nan()]) fails :bad_sample(3)
  resampler.push(List.filled(max_frames - entry, F32(0.5)))
  expect resampler.push([0.5]) fails :too_long
  expect finish_and_pull(edit resampler).size == 48_000 and resampler.entry() == entry
}

test "an entry that would be after frame 2^40 is that frame" {
  // The second pair of rates puts the start's position as far out as it can be.
  (first_rate, second_rate) = each((44_100, 48_000), (1000, 1_000_000))
  marks = to_marks([(0, 0), (first_rate, second_rate)])
  alignment = Alignment.new(marks, Setup { first_rate, second_rate })
  var resampler = Resampler.starting_at(alignment, max_frames)
  expect resampler.entry() == max_frames
  resampler.push([])
  expect resampler.push([0.5]) fails :too_long
  expect finish_and_pull(edit resampler).is_empty()
}

// Returns how long before the start's position the entry is.
fn lead_ms(first_rate: Rate, second_rate: Rate, percent_fast: Int) -> F64 {
  (alignment, start) = (aligned(first_rate, second_rate, percent_fast: percent_fast), 123_456_789)
  entry = Resampler.starting_at(alignment, start).entry()
  1000.0 * (alignment.second_position(start) - F64(entry)) / F64(second_rate)
}

test "the entry is at most 10 ms early if both rates are 11,025 or more" {
  rates = [11_025, 12_000, 48_000, 1_000_000]
  expect 0.0 <= lead_ms(each(rates), each(rates), each(-10, 0, 10)) <= 10.0
}

test "at a low rate the entry is as early as the filters need, so the first frames are clean too" {
  (first_rate, second_rate, ms) =
    each((48_000, 8000, 12.0), (8000, 48_000, 11.5), (48_000, 1000, 95.4), (1000, 48_000, 92.0))
  expect lead_ms(first_rate, second_rate, 0).is_near(ms, 0.1)

  alignment = aligned(first_rate, second_rate)
  out = play_from_entry(Resampler.starting_at(alignment, first_rate / 2), second_rate, tone)
  expect bits(out)
    == bits(play_from_entry(Resampler.new(alignment), second_rate, tone)[first_rate / 2..])
}

test "there's output only if the start's position is before the track's end" {
  // The start's position is frame 1,000, and the entry is 905.
  frames = each(0, 904, 905, 906, 999, 1000, 1001, 1002)
  out = play_from_entry(Resampler.starting_at(aligned(48_000, 48_000), 1000), frames, tone)
  expect out.size == max(frames - 1000, 0)
}

test "a start just after the second recorder's gives the same bits as from the top" {
  (alignment, start) = (aligned(48_000, 48_000), each(0, 1, 94, 95, 96, 97))
  resampler = Resampler.starting_at(alignment, start)
  expect resampler.entry() == max(start - 95, 0)
  expect bits(play_from_entry(resampler, 300, tone))
    == bits(play_from_entry(Resampler.new(alignment), 300, tone)[start..])
}

type Cursor = Int where 0 <= it <= 2500

test "any start, pushes and pulls give the same bits as from the top" (
  start: Cursor,
  calls: List<Call>,
  rates: Pairing,
  lead: i8,
  wander_ppm: WanderPpm,
) {
  // Every other mark is a frame late, so with a wander the timeline bends at each.
  marks = List.filled_by(4, i => Mark {
    first: 400 * (i + 1),
    second: 400 + 3 * Int(lead) + 400 * i * rates.second_rate / rates.first_rate + i % 2,
  })

  setup = Setup { first_rate: rates.first_rate, second_rate: rates.second_rate, wander_ppm }
  alignment = Alignment.new(marks, setup)
  track = List.filled_by(2000, tone)
  resampler = Resampler.starting_at(alignment, start)
  input = track[min(resampler.entry(), track.size)..]
  from_top = convert(alignment, track)
  expect bits(play(resampler, input, calls)) == bits(from_top[min(start, from_top.size)..])
}
