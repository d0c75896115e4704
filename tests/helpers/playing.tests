// Makes alignments and tracks for the tests, and plays them through a Resampler.

import random
import ./marking { to_marks }
import /alignment { Alignment }
import /lockstep { Resampler }
import /setup { Rate, Setup }
import /timeline { Frame }

// Aligns two recorders that were at the frames `first` and `second` at one moment, and whose second
// clock is steadily this much faster.
pub fn aligned(
  first_rate: Rate,
  second_rate: Rate,
  first: Frame = 0,
  second: Frame = 0,
  percent_fast: Int = 0,
) -> Alignment {
  later = (first + 100 * first_rate, second + (100 + percent_fast) * second_rate)
  setup = Setup { first_rate, second_rate, max_drift_ppm: 100_000 }
  Alignment.new(to_marks([(first, second), later]), setup)
}

pub table Pairing | first_rate: Rate | second_rate: Rate {
  raise_rate      | 48_000           | 44_100
  lower_rate      | 16_000           | 44_100
  same_rate       | 48_000           | 48_000
  low_rates       | 8000             | 8000
}

pub fn noise(frames: Size) -> List<F32> {
  var rng = random.new(7)
  List.filled_by(frames, _ => F32(rng.float() - 0.5))
}

pub fn bits(samples: [F32]) -> List<u32> { samples.map(sample => sample.bits()) }

pub fn pull_up_to(edit resampler: Resampler, room: Size) -> List<F32> {
  var out = List.filled(room, F32(0))
  out.truncate(resampler.pull(edit out))
  out
}

pub fn finish_and_pull(edit resampler: Resampler) -> List<F32> {
  resampler.finish()
  pull_up_to(edit resampler, resampler.ready())
}

// A push or a pull of at most this many frames.
pub type Call = push(u8) | pull(u8)

// Makes these calls, then pushes the rest of the input and finishes. Returns all the output.
pub fn play(take resampler: Resampler, input: [F32], calls: [Call] = []) -> List<F32> {
  entry = resampler.entry()
  var out = List<F32>(), pushed = 0
  for call in calls {
    match call {
      :push(size) => {
        chunk = input[pushed..].first_items(size)
        resampler.push(chunk)
        pushed += chunk.size
      }
      :pull(room) => out.append(pull_up_to(edit resampler, room))
    }
  }

  resampler.push(input[pushed..])
  out.append(finish_and_pull(edit resampler))
  expect resampler.entry() == entry
  out
}

// Plays a whole track from the top, in one chunk.
pub fn convert(alignment: Alignment, track: [F32]) -> List<F32> {
  play(Resampler.new(alignment), track)
}
