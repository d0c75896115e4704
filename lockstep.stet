// Puts a second recorder's track on the first one's clock.
//
// Make an Alignment from the marks, and a Resampler from that. Then push the second track in chunks
// from the Resampler's entry on, pull what's ready after each, and finish.

import ./alignment { Alignment }
import ./filter_bank { FilterBank }
import ./fit { Mark }
import ./setup { Setup }
import ./timeline { Frame, Timeline, keeps_to_its_steps, max_frames, one_frame }

// A panic would cost the editor its handle, in the middle of a take.
must not panic

// Why a chunk was refused. None of it was taken.
pub type BadChunk =
  // The sample at this index in the chunk is NaN, infinite or beyond 1e30.
  | bad_sample(Size)
  // The track would be longer than 2^40 frames.
  | too_long
  | already_finished

BadChunk is Shown {
  fn text(self) -> Text {
    match self {
      :bad_sample(index) => "the sample at index {index} is NaN, infinite or beyond 1e30"
      :too_long => "the track is longer than {max_frames} frames"
      :already_finished => "the track has already been finished"
    }
  }
}

// A sample beyond this could overflow in the filter, and so spoil its neighbors as a NaN would.
const max_sample: F32 = 1e30

// A sample below this, which is -480 dB, is read as silence. Its products with the filter's weights
// could be subnormal, and some processors take 30 times as long over those.
const min_sample: F32 = 1e-24

// Converts one channel of the second track, from a start on the first track that's 0 unless one is
// given. Frame k of its output belongs at frame start + k of the first track, so it begins with
// silence if the second recorder was started later, and leaves out what was recorded earlier.
pub type Resampler {
  timeline: Timeline,
  bank: FilterBank,
  start: ProofOnly<Frame>,
  entry: Frame,
  // The second track from frame `held_from` on, with silence for the filter to read at each end.
  held: List<F32>,
  held_from: Int,
  // These count from each track's own frame 0, and not from the entry and the start.
  frames_in: Frame,
  frames_out: Size,
  is_finished: Bool = false,
  // All that has been pushed, with no trace of where the chunks were cut.
  track: ProofOnly<List<F32>> = proof_only([]),
}
  claim identical(@bank, FilterBank.new(@timeline.steps))
  claim @entry + @track.size == @frames_in
  claim @held_from + @held.size == @frames_in + if @is_finished { @bank.reach } else { 0 }
  claim every index in 0..@held.size {
    identical(@held[index], sample_at(@track, @held_from + index - @entry))
  }
  // The filters never read a sample that's faint enough to slow them down.
  claim every sample in @held { sample == 0.0 or sample.abs() >= 1e-24 }
  // Nothing is skipped or forgotten that a later frame needs.
  claim @entry == 0 or (@entry + @bank.reach - 1) * one_frame <= @timeline.place(@frames_out)
  claim @held_from >= -2 * @bank.reach
  claim @held_from == -2 * @bank.reach
    or (@held_from + @bank.reach - 1) * one_frame <= @timeline.place(@frames_out)
  // No frame is given before it's settled.
  claim @start
    <= @frames_out
    <= max(@start, @timeline.frames_before(@frames_in - if @is_finished { 0 } else { @bank.reach }))
  claim every method { identical(@bank, old @bank) and @timeline == old @timeline }
  claim every method { @start == old @start and @entry == old @entry }

// What the filters read at one frame of the track.
spec fn sample_at(track: [F32], index: Int) -> F32 {
  if 0 <= index < track.size and track[index].abs() >= 1e-24 { track[index] } else { 0.0 }
}

spec fn frames_around(track: [F32], center: Int, reach: Int) -> [F32] {
  range_list(center + 1 - reach, center + 1 + reach).map(index => sample_at(track, index))
}

// What one frame of the output should be, given the whole of the second track at once.
spec fn converted(track: [F32], timeline: Timeline, bank: FilterBank, frame: Size) -> F32 {
  position = timeline.place(frame)
  center = position.floor_div(one_frame)
  if center + bank.reach < 0 { return 0.0 }
  bank.interpolate(frames_around(track, center, bank.reach), position.floor_mod(one_frame))
}

// This is false for a NaN too.
spec fn is_usable(sample: F32) -> Bool { -1e30 <= sample <= 1e30 }

// Whether the whole track could turn out to be this one. It may have anything before the entry, and
// if nothing is pushed, it may end there too.
spec fn Resampler.may_become(self, whole: [F32]) -> Bool {
  from_entry = max(whole.size - @entry, 0)
  (if @is_finished { from_entry == @track.size } else { from_entry >= @track.size })
    and every index in 0..@track.size { identical(whole[@entry + index], @track[index]) }
}

// Designs the filters, and gets ready for the second track's frame 0.
export fn Resampler.new(alignment: Alignment) -> Resampler {
  claim result.timeline == alignment.timeline and result.start == 0 and result.entry() == 0
  claim result.track.size == 0 and result.frames_out == 0 and not result.is_finished

  Resampler.empty(alignment.timeline, FilterBank.new(alignment.timeline.steps), start: 0, entry: 0)
}

// Designs the filters, and gets ready to give the first track's frames from `start` on. Push the
// second track from `entry()` on.
export fn Resampler.starting_at(alignment: Alignment, start: Frame) -> Resampler {
  claim result.timeline == alignment.timeline and result.start == start
  claim result.track.size == 0 and result.frames_out == start and not result.is_finished

  // As far as a track's frames go, the entry is never after the start's position, and is less than
  // half a filter before it, however late in the take that is.
  spec lead = alignment.timeline.place(start) - result.entry() * one_frame
  claim lead >= 0 or result.entry() == 0
  claim lead < result.bank.reach * one_frame or result.entry() == 1 << 40

  bank = FilterBank.new(alignment.timeline.steps)

  // At a low rate this is over 10 ms early, but with any less the first frames wouldn't be clean.
  entry = first_frame_read(bank, alignment.timeline.position(start)).clamp(0, max_frames)
  Resampler.empty(alignment.timeline, bank, start, Int(entry))
}

fn Resampler.empty(
  take timeline: Timeline,
  take bank: FilterBank,
  start: Frame,
  entry: Frame,
) -> Resampler {
  proved require identical(bank, FilterBank.new(timeline.steps))
  proved require entry == 0 or (entry + bank.reach - 1) * one_frame <= timeline.place(start)

  lead_in = 2 * bank.reach
  Resampler {
    timeline,
    bank,
    start: proof_only(start),
    entry,
    held: List.filled(lead_in, F32(0)),
    held_from: entry - lead_in,
    frames_in: entry,
    frames_out: start,
  }
}

// Returns the frame of the second track to push from, which doesn't change as the handle is used.
// If the track has ended by then, push nothing, and finish.
export fn Resampler.entry(self) -> Frame { @entry }

// Unless a rate is low, the editor reads at most 10 ms of the second track before the start.
pub proof fn the_entry_is_within_10_ms(marks: [Mark], setup: Setup, start: Frame) {
  require setup.first_rate >= 11_025, setup.second_rate >= 11_025
  claim if Alignment.new(marks, setup) returns alignment {
    entry = Resampler.starting_at(alignment, start).entry()
    lead = alignment.timeline.place(start) - entry * one_frame
    100 * lead <= setup.second_rate * one_frame or entry == 1 << 40
  }

  // The drift is at most 10%, which limits the step, and so the filters' reach.
  if Alignment.new(marks, setup) returns alignment {
    step = alignment.timeline.steps.high
    prove 10 * (step - 1) * setup.first_rate < 11 * setup.second_rate * one_frame
    prove 10 * (step - 1) * 11_025 < 11 * setup.second_rate * one_frame
  }
}

// Takes the next frames of the second track, in a chunk of any size. They're kept until `pull` has
// used them.
export fn Resampler.push(edit self, chunk: [F32]) fails BadChunk {
  claim succeeds
    == (not old @is_finished
      and old @frames_in + chunk.size <= 1 << 40
      and chunk.all(sample => is_usable(sample)))
  claim if fails { identical(self, old self) }
  claim if succeeds { identical(@track, old @track + chunk) }
  claim @frames_out == old @frames_out and @is_finished == old @is_finished

  // A refusal gives a true reason, and points to the first bad sample.
  claim (fails :already_finished) == old @is_finished
  claim if fails :too_long { old @frames_in + chunk.size > 1 << 40 }
  claim if fails :bad_sample(bad) {
    bad < chunk.size and every index in 0..=bad { is_usable(chunk[index]) == (index < bad) }
  }

  // If the caller pulls all that's ready, what's held doesn't grow with the take.
  claim if succeeds and (old self).ready() == 0 { @held.size <= 4 * @bank.reach + chunk.size }

  if @is_finished { fail :already_finished }
  if chunk.size > max_frames - @frames_in { fail :too_long }
  if chunk.find_where(sample => not sample.abs() <= max_sample) is some(index) {
    fail :bad_sample(index)
  }

  @forget_used_frames()
  from = @held.size
  @held.extend(chunk)
  silence_faint_samples(edit @held[from..])
  @frames_in += chunk.size
  @track = proof_only(@track + chunk)
}

// Says that the second track has ended, which makes its last frames ready. A second call does
// nothing.
export fn Resampler.finish(edit self) {
  claim @is_finished and identical(@track, old @track) and @frames_out == old @frames_out

  if @is_finished { return }
  @held.grow_by(@bank.reach, 0.0)
  @is_finished = true
}

// Returns how many frames `pull` could give now.
export fn Resampler.ready(self) -> Size {
  // In the end, the output covers just the time from the start to the second track's end.
  claim if @is_finished {
    every frame: Size {
      (frame < @frames_out + result)
        == (frame < @start or @timeline.place(frame) < (@entry + @track.size) * one_frame)
    }
  }

  // Until the track ends, a frame waits for all that its filter reads, and for no more.
  claim if not @is_finished {
    every frame: Size {
      (frame < @frames_out + result)
        == (frame < @start
          or @timeline.place(frame) < (@entry + @track.size - @bank.reach) * one_frame)
    }
  }

  end = if @is_finished { @frames_in } else { @frames_in - @bank.reach }

  // The input may not have reached the start.
  max(@timeline.frames_before(end) - @frames_out, 0)
}

// Writes as many frames as are ready and fit to the start of `out`, and returns how many that was.
export fn Resampler.pull(edit self, edit out: [F32]) -> Size {
  claim never allocates
  claim result == min((old self).ready(), out.size)
  claim identical(self, Resampler { ..old self, frames_out: old @frames_out + result })
  claim every index in result..out.size { identical(out[index], (old out)[index]) }

  // Each frame is what the whole track would give, whatever is still to be pushed.
  claim every whole: List<F32> {
    if @may_become(whole) {
      every index in 0..result {
        identical(out[index], converted(whole, @timeline, @bank, old @frames_out + index))
      }
    }
  }

  count = min(@ready(), out.size)

  // The bends are searched once for each stretch, so that many of them don't slow every frame.
  var stretch = @timeline.stretch_from(@frames_out)
  for index in 0..count {
    invariant every later in @frames_out + index..=stretch.until {
      @timeline.place(later) == stretch.line.offset + later * stretch.line.step
    }

    frame = @frames_out + index
    if frame > stretch.until { stretch = @timeline.stretch_from(frame) }
    out[index] = @output_frame(frame, stretch.line.position(frame))
  }

  @frames_out += count
  count
}

fn Resampler.output_frame(self, frame: Size, position: i128) -> F32 {
  proved require @frames_out <= frame < @frames_out + @ready(), position == @timeline.place(frame)
  claim every whole: List<F32> {
    if @may_become(whole) { identical(result, converted(whole, @timeline, @bank, frame)) }
  }

  proof keeps_to_its_steps(@timeline, @frames_out, frame)
  prove position == @timeline.position(frame)
  prove @timeline.place(@frames_out) <= position
  prove position < (@frames_in - if @is_finished { 0 } else { @bank.reach }) * one_frame
  center = Int(position.floor_div(one_frame))
  if center + @bank.reach < 0 { return 0.0 }  // The second recorder hadn't started.

  from = center + 1 - @bank.reach - @held_from
  @bank.interpolate(@held[from..from + 2 * @bank.reach], Int(position.floor_mod(one_frame)))
}

// Returns the earliest frame of the second track that the filters read for this position.
fn first_frame_read(bank: FilterBank, position: i128) -> i128 {
  position.floor_div(one_frame) + 1 - bank.reach
}

fn silence_faint_samples(edit samples: [F32]) {
  claim every index, sample in samples { identical(sample, sample_at(old samples, index)) }

  for edit sample in samples {
    sample = if sample.abs() >= min_sample { sample } else { 0.0 }
  }
}

fn Resampler.forget_used_frames(edit self) {
  first_needed = first_frame_read(@bank, @timeline.position(@frames_out))
  used = Int(min(first_needed - @held_from, i128(@held.size)))

  // Waiting until half are used keeps the cost of moving the rest in proportion to the input.
  if used > @held.size / 2 {
    @held.remove_range(0, used)
    @held_from += used
  }
}
