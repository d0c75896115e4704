import math { tau }
import ./tests/helpers/marking { to_marks, usual }
import ./tests/helpers/playing { Call, Pairing, aligned, bits, convert, noise, play, pull_up_to }
import ./timeline { Line, Steps }

// Returns a handle that has taken silence up to this frame of the second track, and whose start is
// the first frame that waits for more.
fn after_silence(alignment: Alignment, frames: Frame) -> Resampler {
  reach = Resampler.new(alignment).bank.reach
  var resampler = Resampler.starting_at(alignment, alignment.timeline.frames_before(frames - reach))
  resampler.push(List.filled(frames - resampler.entry(), F32(0)))
  resampler
}

// Each sound falls where the timeline puts it, and none is lost or repeated.

fn click(frames: Size, at: Size) -> List<F32> { List.filled_by(frames, i => F32(Int(i == at))) }

fn loudest(track: [F32]) -> Int? { track.find_max_by(sample => sample.abs()) }

test "a click lands on the first track's clock" {
  out = convert(aligned(48_000, 44_100), click(1470, 735))
  expect out.size == 1600 and loudest(out) == 800
}

test "a second recorder that was started later gets silence in front" {
  out = convert(aligned(48_000, 24_000, first: 1000), click(300, 0))
  expect out.size == 1600 and loudest(out) == 1000
  expect out[..800].all(sample => sample == 0.0)
}

test "what was recorded before the first recorder started is left out" {
  out = convert(aligned(24_000, 48_000, second: 1000), click(1600, 1598))
  expect out.size == 300 and loudest(out) == 299
}

test "a track that's empty, or ends before the first one starts, gives nothing" {
  expect convert(aligned(48_000, 44_100), []).is_empty()
  expect convert(aligned(48_000, 44_100, second: 1000), noise(1000)).is_empty()
}

// The result sounds clean.

test "a tone at the top of the passband is within -115 dB of where an hour's marks put it" {
  marks = [
    Mark { first: 1_920_000, second: 320_028 },
    Mark { first: 691_200_000, second: 115_205_772 },
  ]
  alignment = Alignment.new(marks, Setup { first_rate: 192_000, second_rate: 32_000 })
  out = convert(alignment, List.filled_by(2000, i => F32((tau * 0.4531 * F64(i)).sin())))

  // This measures from the line through the marks, so it counts the rounding of the step as well as
  // the filter's error. Here that's a delay of 0.0000005 frames, which alone comes to -117 dB.
  var squares = List<F64>()
  for frame, sample in out {
    position = 320_028.0 + F64(frame - 1_920_000) * 114_885_744.0 / 689_280_000.0
    if 200.0 <= position <= 1800.0 {
      squares.push((F64(sample) - (tau * 0.4531 * position).sin()).powi(2))
    }
  }

  expect squares.size > 9500
  expect 10.0 * (squares.sum() / F64(squares.size) / 0.5).log10() < -115.0
}

test "a tone is clean and on time however late in the take it comes" {
  // The second clock is 50 ppm fast. This speed is a whole number of steps, so nothing is rounded.
  (second_frames, first_frames) = (963_427, 1 << 20)

  // The tone has 29 cycles in 64 frames. It crosses the counts at which an F32, an i32 and a u32
  // run out, and then ends the longest track.
  middle = each(1 << 24, 1 << 31, 1 << 32, max_frames - 1024)
  from = middle - 1024

  // A start can't be after frame 2^40. So in the last case the second recorder is started early, by
  // just enough that the output crosses that frame in the middle of the tone.
  early = max(0, middle - max_frames / first_frames * second_frames)
  alignment = Alignment.new(to_marks([(0, early), (first_frames, early + second_frames)]), usual)
  var resampler = after_silence(alignment, from)
  skipped = resampler.frames_out
  resampler.push(List.filled_by(2048, i => F32((tau * F64(29 * i) / 64.0).sin())))
  out = pull_up_to(edit resampler, 3000)
  expect out.size > 2200
  for index in 220..out.size {
    position =
      F64((skipped + index) * second_frames - (from - early) * first_frames) / F64(first_frames)
    expect F64(out[index]).is_near((tau * 29.0 * position / 64.0).sin(), 0.000_001_778)
  }
}

test "a tone follows the timeline through its bends, without a click" {
  steps = Steps { low: one_frame - one_frame / 2000, high: one_frame + one_frame / 2000 }
  var timeline = Timeline.new(Line { offset: 0, step: steps.low }, steps)
  for index, frame in [300, 301, 302, 700, 1100] {
    timeline.bend(frame, if index % 2 == 0 { steps.high } else { steps.low })
  }

  var resampler = Resampler.empty(timeline, FilterBank.new(steps), start: 0, entry: 0)
  resampler.push(List.filled_by(1500, i => F32((tau * 0.45 * F64(i)).sin())))
  out = pull_up_to(edit resampler, 1400)
  for frame in 100..1400 {
    position = F64(timeline.position(frame)) / F64(one_frame)
    expect F64(out[frame]).is_near((tau * 0.45 * position).sin(), 0.000_001_778)
  }
}

test "a very quiet or loud track sounds the same, with no gate and no clipping" {
  // Scaling by a power of two is exact. The lower rate takes the path for long filters.
  alignment = aligned(each(48_000, 4000), 44_100)
  gain = F32(2.0.powi(each(-60, 3, 90)))
  expect convert(alignment, noise(1000).map(sample => sample * gain))
    == convert(alignment, noise(1000)).map(sample => sample * gain)
}

test "a full-scale track can come out above full scale" {
  // These are README.md's figures.
  alignment = aligned(48_000, 44_100)
  square = List.filled_by(4410, i => if i % 100 < 50 { F32(1) } else { F32(-1) })
  clipped_noise = noise(4410).map(sample => F32(1).copysign(sample))
  (track, expected) = each((square, "1.27"), (clipped_noise, "2.24"))
  peak =
    convert(alignment, track).map(sample => F64(sample.abs())).max() else panic("it has frames")
  expect peak.to_fixed(2) == expected
}

test "only a sample below 1e-24 is read as silence" {
  alignment = aligned(8000, 8000)
  faintest = each(F32(1e-24), F32(-1e-24))
  expect convert(alignment, [faintest])[0].is_near(0.9535 * faintest, 1e-28)
  expect convert(alignment, [faintest.nextafter(0.0)]) == [0.0]
}

test "the loudest samples that are accepted don't overflow" {
  track = noise(400).map(sample => max_sample.copysign(sample))
  expect convert(aligned(48_000, 44_100), track).all(sample => sample.is_finite())
}

// It makes no difference how the track is pushed and pulled.

test "any pushes and pulls give the same bits" (calls: List<Call>, rates: Pairing, lead: i8) {
  alignment = aligned(rates.first_rate, rates.second_rate, first: 500, second: 500 + 3 * Int(lead))
  track = noise(1500)
  expect bits(play(Resampler.new(alignment), track, calls)) == bits(convert(alignment, track))
}

test "a frame is ready once all that its filter reads has been pushed" {
  marks = to_marks([(0, 0), (48_000, 48_000)])
  alignment = Alignment.new(marks, Setup { ..usual, second_rate: 48_000 })
  (has_start, entry, waiting) = each((false, 0, 96), (true, 905, 191))
  var resampler = if has_start {
    Resampler.starting_at(alignment, 1000)
  } else {
    Resampler.new(alignment)
  }

  expect resampler.entry() == entry
  resampler.push(noise(waiting))
  expect resampler.ready() == 0
  resampler.push([0.5])
  expect resampler.ready() == 1
  resampler.finish()
  expect resampler.ready() == 97
}

test "pull leaves the rest of its buffer alone" {
  var resampler = Resampler.new(aligned(8000, 8000)), out = [F32(9); 3]
  resampler.push([0.0, 0.0])
  expect resampler.pull(edit out) == 0
  resampler.finish()
  resampler.finish()
  expect resampler.pull(edit out) == 2 and out == [0.0, 0.0, 9.0]
  expect resampler.pull(edit out) == 0
}

// A bad chunk is refused whole.

test "a refused chunk changes nothing" {
  alignment = aligned(8000, 8000)
  var resampler = Resampler.new(alignment)
  resampler.push([0.5])
  for bad in [F32.nan(), F32.infinity(), -F32.max_value()] {
    expect resampler.push([0.1, bad]) fails :bad_sample(1)
  }

  resampler.push([0.25])
  resampler.finish()
  expect resampler.push([0.1]) fails :already_finished
  expect pull_up_to(edit resampler, 10) == convert(alignment, [0.5, 0.25])
}

test "a sample may be as large as 1e30, and the first that's larger is named" {
  var resampler = Resampler.new(aligned(48_000, 44_100))
  too_large = F32(1e30).nextafter(F32.infinity())
  expect resampler.push([1e30, -1e30, too_large, F32.nan()]) fails :bad_sample(2)
}

test "a finished handle refuses any chunk for that reason" {
  var resampler = Resampler.new(aligned(48_000, 44_100))
  resampler.finish()
  expect resampler.push([]) fails :already_finished
  expect resampler.push([F32.nan()]) fails :already_finished
}

test "a track can't grow beyond the longest that's supported" {
  // The first recorder was started at the last frame of the longest second track.
  marks = to_marks([(0, max_frames - 1), (1, max_frames)])
  alignment = Alignment.new(marks, Setup { first_rate: 8000, second_rate: 8000, tolerance: 1us })
  var resampler = after_silence(alignment, max_frames - 1)
  expect resampler.push([0.0, 0.0]) fails :too_long
  resampler.push([1.0])
  resampler.finish()
  expect pull_up_to(edit resampler, 10).size == 1
}

// What a handle holds doesn't grow with the take.

fn expect_little_held(take resampler: Resampler) {
  for _ in 0..50 {
    resampler.push(noise(100))
    _ = pull_up_to(edit resampler, 200)
    expect resampler.held.size <= 4 * resampler.bank.reach + 100
  }
}

test "the frames that have been used are forgotten" {
  expect_little_held(Resampler.new(aligned(48_000, 44_100, second: each(0, 3000))))
}

test "a handle holds no more for starting late in the take" {
  expect_little_held(Resampler.starting_at(aligned(48_000, 44_100), each(0, 3000, max_frames)))
}
