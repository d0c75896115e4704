# lockstep

Two recorders that are left running agree at first, but their clocks differ a little, and an hour
later every sound has an echo. This library removes it. You give it both sample rates and a few
*marks*, which are moments that were heard on both tracks. It estimates the drift, sets aside a mark
that slipped, and streams the second track onto the first one's clock. It's written in Stet, for an
audio editor in Rust. Files, playback and marking stay with the editor.

## Lining up a take

Build the crate, and run the small caller in hosts/rust, which lines up two hours of generated
clicks:

```sh
stet release lockstep.stet --lib rust -o dist/rust
cargo run --release --manifest-path hosts/rust/Cargo.toml
```

In your own program, add `stet_lockstep = { path = "dist/rust" }` to the dependencies, with the path
from your Cargo.toml. This is a whole main.rs:

```rust
use std::error::Error;
use stet_lockstep::{Alignment, Lengths, Mark, Resampler, Setup};

fn main() -> Result<(), Box<dyn Error>> {
    // Each mark is one moment, in frames from the beginning of each track.
    let marks = [
        Mark { first: 480_000, second: 529_222 },
        Mark { first: 57_600_000, second: 53_010_846 },
        Mark { first: 115_200_000, second: 105_942_000 }, // The hand slipped on this one.
        Mark { first: 172_800_000, second: 158_856_138 },
    ];
    let lengths = Lengths { first: 173_280_000, second: 159_300_000 };
    let setup = Setup { lengths: Some(lengths), ..Setup::with_defaults(48_000, 44_100) };
    let alignment = Alignment::new(&marks, &setup)?;
    assert_eq!(alignment.set_aside()?, Some(2));
    assert_eq!(alignment.drift_ppm()?.round(), 50.0);

    // Push the second track in chunks of any size, and pull what's ready after each.
    let second_track = vec![0.0; 10 * 44_100]; // This is just its first 10 s.
    let mut resampler = Resampler::new(&alignment)?;
    let mut aligned = Vec::new();
    for chunk in second_track.chunks(1000) {
        resampler.push(chunk)?;
        pull_all(&mut resampler, &mut aligned)?;
    }
    resampler.finish()?;
    pull_all(&mut resampler, &mut aligned)?;

    // The second recorder was started 2 s earlier, so about 8 s are left, now at 48 kHz.
    assert_eq!(aligned.len(), 383_981);
    println!("lined up {} frames", aligned.len());
    Ok(())
}

fn pull_all(resampler: &mut Resampler, out: &mut Vec<f32>) -> Result<(), Box<dyn Error>> {
    let mut buffer = [0.0; 4096];
    while let count @ 1.. = resampler.pull(&mut buffer)? {
        out.extend_from_slice(&buffer[..count]);
    }
    Ok(())
}
```

Frame n of the output belongs at frame n of the first track, with no filter delay to allow for. If
the second recorder was started later, the output begins with silence, and if it was started
earlier, that part is left out. The output ends where the second track does. A `Resampler`, or
*handle*, takes one channel, so for stereo make two from one `Alignment`.

**A loud track can come out above full scale, and the library doesn't clip it.** A full-scale square
wave peaks at 1.27, and noise that was clipped hard can pass 2. So turn the output down or limit it
before you save it as whole numbers.

## Marking a take

**Mark four or more moments, from one end of the take to the other, and give the lengths.** Two
marks can't show a slip, and three can seldom show which slipped. If a recorder warms or cools, mark
about every ten minutes, and more often while its temperature is changing fast.

Besides the two rates, a `Setup` has these fields. The *drift* is how much faster the second clock
runs, in parts per million (ppm).

| Field | Default | What to give |
|-|-|-|
| `tolerance` | 2 ms | How far off a good mark may be. Raise it for rough marks, or for microphones that are far apart, since sound takes 3 ms to go a meter. |
| `max_drift_ppm` | 1,000 | The *limit* on the drift, either way. |
| `wander_ppm` | 0 | The *wander*, from 0 to 1,000, which is the most that the drift may change during the take. Give about twice the change that you expect, and no more. If you don't know, try 10, and double it while marks that are right by ear are refused or set aside. |
| `lengths` | None | The length of each track, in its own frames. They only decide whether the marks cover the take. |

`Alignment::new` fits a *timeline*, which says where each frame of the first track falls on the
second. With no wander it's straight, and with one it runs straight from each kept mark to the next.
These terms decide which marks are kept:

- Marks *agree* if some timeline passes within the tolerance of them all, with no jump, and with a
  drift that keeps within the limit and the wander.
- Marks are of *one moment* if, on the first track, the earliest and the latest are at most twice
  the tolerance apart.
- If the marks disagree, one is a *suspect* if they agree without it and its exact copies. Where
  there's such a mark, any others of one moment are suspects too, if the marks agree without them.
  So marking a moment twice doesn't make a second witness.
- The kept marks *cover* the take if they leave no more of it at either end than their *span*, which
  runs from the earliest to the latest. At each end, the track that has less time left counts.

| If the marks | Then `Alignment::new` |
|-|-|
| Are of fewer than two moments | Fails with `TooFew`. |
| Agree | Keeps them all. |
| Have one suspect | Sets it aside, and `set_aside()` gives its index. |
| Have several suspects | Fails with `Ambiguous` and their indexes, in order. They may all be good, so check the setup too, or mark another moment. |
| Disagree, and have no suspect | Fails with `Inconsistent`. Check the marks and the setup. |
| Pass those tests, but don't cover the lengths that you gave | Fails with `Uncovered`, which says which end needs a mark, and which mark was set aside, if one was. |

To draw the fit, use `second_position(frame)` and `drift_ppm_at(frame)`. `drift_ppm()` is the mean
over the span, and `drift_range_ppm()` has every drift that the kept marks allow at some moment.
That range is at least as wide as the wander, unless the limit is narrower.

## Playing from the cursor

Make the handle with a *start*, which is any frame of the first track from 0 to 2^40. It tells you
its *entry*, the frame of the second track to push from. In the example above, replace the line that
makes `resampler` with these, and change the count of frames that it expects to `143_981`:

```rust,ignore
let mut resampler = Resampler::starting_at(&alignment, 5 * 48_000)?;
let entry = usize::try_from(resampler.entry()?)?; // In a file, seek to this frame.
let second_track = second_track.get(entry..).unwrap_or_default(); // It may have ended by then.
```

Frame k of the output belongs at frame start + k of the first track, and has the same bits as when
you play from the top. When the cursor moves, make a new handle.

The entry is the first frame that the filters read, kept within 0 to 2^40. That's at most 10 ms
before the start's position if both rates are 11,025 or more, but about 12 ms at 8 kHz and 96 ms at
1 kHz. A handle from `Resampler::new` has an entry of 0, but one with a start of 0 may not.

## How an accepted take can still be out

**Good marks leave a small error.** If the kept marks are good, and the clocks keep within the limit
and the wander, these are the most that a frame can be out. A ppm adds up to 0.06 ms in a minute.

| Where | At most | At the defaults | With a wander of 10 |
|-|-|-|-|
| Between two marks | Twice the tolerance, plus the wander over half the time between them | 4 ms | 7 ms, for marks 10 minutes apart |
| Beyond the marks, if you gave the lengths | About six times the tolerance (under seven at any drift limit), plus twice the wander over the time to the nearest mark | 12.02 ms | 13.3 ms after a minute, and 24.1 ms after 10 |

The second row doesn't cover time when only one recorder ran, or audio past the lengths that you
gave. Both rows are for the worst marks and the worst clock. A clock that warms smoothly from 50 to
55 ppm over three hours stays within 0.2 ms of a fit to nine exact marks.

**The marks can also hide a larger error.** In these examples the take is an hour long unless they
say otherwise, and giving the lengths only helps where they say so.

1. **Without the lengths, marks that are seconds apart are accepted,** and can leave the end seconds
   out. Only `drift_range_ppm()` warns of that.
2. **A slip is kept if the other marks can't expose it.** Two marks can't check each other, so a
   slip of 3 s on one can leave the end 3 s out. Nor can a cluster check a lone far mark. Marks at 1
   to 4 minutes miss a slip of 70 ms at 59, and the end is then that far out.
3. **The more wander you allow, the larger the slip that passes for it.** The timeline bends to meet
   the slip, so the take is about that far out at that mark. With a steady clock, and exact marks
   every ten minutes, the slips in this table go unnoticed. Closer marks catch smaller ones, while
   rough neighbors, or a clock that bent the other way, let larger ones through.

   | Wander | On a mark in the middle | On the first or the last |
   |-|-|-|
   | 0 | Up to 4 ms | Up to 5 ms |
   | 10 | 7 ms | 11 ms |
   | 100 | 34 ms | 65 ms |

4. **Such a slip grows beyond an outermost mark,** since the fit takes it for drift. With a wander
   of 100 and marks at 0, 10, 20 and 30 minutes, the last 60 ms late, the hour ends 240 ms out. So
   check the outermost marks by ear.
5. **Slips at two moments can outvote a good mark,** though they're usually refused. With marks at
   1, 20, 39 and 59 minutes, and the middle two 100 and 200 ms late, the last is set aside and the
   hour ends 310 ms out. One wrong note counts as two slips if its marks are more than twice the
   tolerance apart, which is 192 frames by default at 48 kHz. With good marks at 1 and 59 minutes,
   and two at 58 that are 200 ms late and 193 frames apart, the one at 59 is set aside and the hour
   ends 207 ms out.
6. **Audio that a recorder lost looks like a slip.** With marks every ten minutes, and 500 ms lost
   from the second track at 55 minutes, the last mark is set aside and the last five minutes are
   500 ms out.
7. **A clock that breaks the wander or the limit makes good marks look wrong.** With no wander, and
   marks at 1, 10, 20, 30 and 59 minutes, a clock that speeds up by 20 ppm has the last set aside
   and ends 19 ms out. A wander of 20 keeps all five. At 1,020 ppm, marks at 0, 1, 2 and 59 minutes
   lose the last too, and end 70 ms out. The lengths would refuse both of these, but not every such
   case.
8. **Beyond the marks, the fit goes on at a steady drift, whatever the clock did.** With a wander,
   that's the trend over a quarter of the span or more, so it mostly undoes a late change. With a
   wander of 40, marks every ten minutes up to 170, and a drift that goes from 0 to 20 ppm at 150,
   `drift_ppm_at` falls from 20.0 to 7.4 at the last mark, and three hours end 7.6 ms out.
9. **Rounding leaves a tiny delay.** A mark is a whole frame, which can move it by half of one. The
   speed is rounded to 2^-48, which comes to about a millionth of a frame in an hour at 192 kHz, and
   to 1/100 in the longest take. That's not a noise, though it shows if you subtract an ideal tone.

**Show the recordist which mark was set aside. If it's right by ear, don't trust that part of the
take.** Check the other marks, and then add some between it and its neighbor. If the echo starts all
at once, a recorder lost audio there, so cut both tracks at that point and line up each part with
its own marks. If the echo grows slowly, raise the wander or the drift limit.

## Sound and speed

The filters are Kaiser-windowed sincs. They're flat to 90.7% of the lower rate's Nyquist frequency,
which is 20 kHz at 44.1 kHz. A tone up to there comes out with errors below -115 dB, measured from
where the timeline puts it, and one that the first rate can't hold is cut by over 120 dB. That holds
at every drift, and where the timeline bends.

An hour at 44.1 kHz becomes 48 kHz in about 5 s on one core of a recent Xeon, at any wander. A
minute from the cursor takes about 0.1 s anywhere in the take. A handle holds about 1 MB, and keeps
room for the most input that has ever waited to be pulled, so push a long track in chunks. The
search for a slip takes about 0.1 s for 2,000 marks. It grows with the square of their number, or
the cube if each moment has many.

## What's proved

Stet's prover checks these for any marks and any `Setup`. It counts speeds in whole 2^-48ths of a
frame, so marks that need the very last of a limit may be found to disagree.

These hold for each call of `Alignment::new` that returns:

- Marks are kept, set aside or refused just as the table under "Marking a take" says, and a refusal
  names just the suspects or the ends that it should.
- The timeline passes within the tolerance of every kept mark. It never jumps, and its drift keeps
  within the limit and the wander.
- A mark that's set aside has no effect, since the others alone give exactly the same timeline, mean
  drift and range. The lengths change none of those, nor which mark is set aside, nor any refusal
  other than their own.
- The range behind `drift_range_ppm` has every drift that the kept marks allow, and no other.

These hold too, if the true clocks keep within the limit and the wander. A mark is *good* if it's
within the tolerance of its true place.

- Good marks always agree.
- If all the slips are of one moment, no good mark is set aside, and `Ambiguous` names at least one
  of the slips. One slip never makes the marks `Inconsistent`, however many exact copies it has.
- If the kept marks are good, the take is out by no more than the first table under "How an accepted
  take can still be out" says. The exact factor for its "six times" is
  6 / (1 - (`max_drift_ppm` + 1) / 1,000,000).
- Even without the lengths, a frame beyond those good marks is out by at most twice the tolerance,
  plus four times the tolerance for each span that it lies beyond them, plus twice the wander over
  that time.

These hold for the stream:

- Each output frame is the same wherever you start, and however you push and pull.
- The filters are the ones designed for the timeline, and are at least 184 frames of the lower rate
  long. They're given each frame's exact position, however long the take, and read each sample as it
  was pushed, or as silence if it's below 1e-24.
- A frame is ready as soon as all that its filter reads has been pushed. Once the track is finished,
  you get just the frames from the start to the second track's end, each once and in order.
- An entry never changes, and is 0 without a start. With one, it's never after the start's position
  unless it's 0. Unless it's 2^40, it's less than half a filter before that position, which is at
  most 10 ms if both rates are 11,025 or more.
- If you pull all that's ready before each push, a handle holds at most that chunk and two filters'
  lengths of input. That counts frames, and not the room that its buffer has reserved.
- A chunk is refused only if it has a bad sample, makes the track too long or comes after `finish`.
  The error gives a true reason, or the first bad sample, and the chunk changes nothing.
- No call on a `Resampler` panics. `pull` doesn't allocate, and leaves the rest of your buffer
  alone.

## What's only tested

- **The sound is only tested,** since nothing is proved about the filters' weights or the sums that
  apply them. Generated tones and clicks check that it's clean, at its own level and on time: at
  ratios up to 1000:1, through bends, through hours of a take and at the end of the longest one.
- The fit is usually far closer than the proved bounds. Tests compare it with exact least squares
  when there's no wander, and check that it follows a changing clock when there is one.
- It's only tested that `Alignment::new` doesn't panic, that `drift_ppm` is the mean, and that the
  drifts and positions are turned into the right floats.
- Tests check the errors' words, the Rust side, and the example at the top of this page.
- Tests check that a late start or a faint track isn't much slower, and that finding a slip costs
  only a few fits. The times and the memory above were measured by hand.
- The numbered ways that a take can be out are examples, and not bounds.

The ranges of the arguments are checked on every call. To check the rest yourself, run
`stet prove --thorough` and `stet test --thorough --scripts`.
