# lockstep

Two recorders that are left running agree at first, but their clocks differ a little, and an hour
later every sound has an echo. This library removes it. You give it both sample rates and a few
*marks*, which are moments that were heard on both tracks. It estimates the drift, sets aside a mark
that slipped, and streams the second track onto the first one's clock. It's written in Stet, for an
audio editor in Rust. Files, playback and marking stay with the editor.

## Lining up a take

Build the crate, and run the small caller in hosts/rust, which lines up two hours of generated clicks:

```sh
stet release lockstep.stet --lib rust -o dist/rust
cargo run --release --manifest-path hosts/rust/Cargo.toml
```

In your own program, add `stet_lockstep = { path = "dist/rust" }` to the dependencies, with the path
from your Cargo.toml. This is a whole main.rs:

```rust
use stet_lockstep::{Alignment, Lengths, Mark, Resampler, Setup};

fn main() -> Result<(), Box<dyn std::error::Error>> {
    // Each mark is one moment, in frames from the beginning of each track.
    let marks = [
        Mark { first: 480_000, second: 529_222 },
        Mark { first: 57_600_000, second: 53_010_846 },
        Mark { first: 115_200_000, second: 105_942_000 }, // The hand slipped on this one.
        Mark { first: 172_800_000, second: 158_856_138 },
    ];
    let lengths = Lengths { first: 173_280_000, second: 159_300_000 };
    let setup = Setup { lengths: Some(lengths), ..Setup::with_defaults(48_000, 44_100) };
    let alignment = Alignment::new(&marks, &setup)?;
    assert_eq!(alignment.set_aside()?, Some(2));
    assert_eq!(alignment.drift_ppm()?.round(), 50.0);

    // Push the second track in chunks of any size, and pull what's ready after each.
    let second_track = vec![0.0; 10 * 44_100]; // This is just its first 10 s.
    let mut resampler = Resampler::new(&alignment)?;
    let mut aligned = Vec::new();
    for chunk in second_track.chunks(1000) {
        resampler.push(chunk)?;
        pull_all(&mut resampler, &mut aligned)?;
    }
    resampler.finish()?;
    pull_all(&mut resampler, &mut aligned)?;

    // The second recorder was started 2 s earlier, so about 8 s are left, now at 48 kHz.
    assert_eq!(aligned.len(), 383_981);
    println!("lined up {} frames", aligned.len());
    Ok(())
}

fn pull_all(resampler: &mut Resampler, out: &mut Vec<f32>) -> Result<(), Box<dyn std::error::Error>> {
    let mut buffer = [0.0; 4096];
    while let count @ 1.. = resampler.pull(&mut buffer)? {
        out.extend_from_slice(&buffer[..count]);
    }
    Ok(())
}
```

Frame n of the output belongs at frame n of the first track, with no filter delay to allow for. If
the second recorder was started later, the output begins with silence, and if it was started earlier,
that part is left out. The output ends where the second track does. A `Resampler`, or *handle*, takes
one channel, so for stereo make two from one `Alignment`.

**A loud track can come out above full scale, and the library doesn't clip it.** A full-scale square
wave peaks at 1.27, and noise that was clipped hard can pass 2. So turn the output down or limit it
before you save it as whole numbers.

## Playing from the cursor

Make the handle with a *start*, which is any frame of the first track from 0 to 2^40. It tells you
its *entry*, the frame of the second track to push from. In the example above, replace the line
that makes `resampler` with these:

```rust,ignore
let cursor = 5 * 48_000;
let mut resampler = Resampler::starting_at(&alignment, cursor)?;
let entry = usize::try_from(resampler.entry()?)?; // In a file, seek to this frame.
// The entry can be past the track's end. Then there's nothing to push.
let second_track = second_track.get(entry..).unwrap_or_default();
```

Frame k of the output belongs at frame start + k of the first track, and has the same bits as when
you play from the top, at any wander. The output ends where the second track does, so there's none
if the start's position is at or past that end. When the cursor moves, make a new handle.

**The entry is at most 10 ms before the start's position, if both rates are 11,025 or more,** and
it's never after it. At lower rates it can be earlier, since the filters need about 96 frames of the
lower rate for the first frames to be clean: 12 ms at 8 kHz, and 96 ms at 1 kHz. Where the entry
would be before frame 0 or after frame 2^40, it's the nearer of those. It doesn't change while the
handle is used. A handle from `Resampler::new` has an entry of 0, but one with a start of 0 may not.

A track's limit of 2^40 frames counts from its own frame 0, and not from the entry. A bad sample is
named by its index in the chunk.

## Marks

`Setup` has the `tolerance` (2 ms by default), the `max_drift_ppm` (1,000) and the `wander_ppm` (0).
A timeline is *allowed* if it has no jump, its drift is everywhere within the limit, and its highest
and lowest drifts differ by at most the wander. So with no wander, the drift is steady. Marks
*agree* if an allowed timeline puts them all within the tolerance. Raise the tolerance for rough
marks, or for microphones that are far apart, since sound takes 3 ms to go a meter.

Marks are of *one moment* if, on the first track, the earliest and the latest are at most twice the
tolerance apart. If the marks disagree, a mark is a *suspect* if they agree without it and its exact
copies. Where there's at least one of those, the other marks are looked at too: if some of them are
of one moment, and the marks agree without them, each is a suspect as well. So marking a moment
twice doesn't make a second witness, whether you marked it well or not.

| The marks | `Alignment::new` |
|-|-|
| Are of fewer than two moments | Fails with `TooFew` |
| Agree | Keeps them all |
| Have one suspect | Sets it aside. `set_aside()` gives its index |
| Have several suspects | Fails with `Ambiguous` and their indexes, in order. They may all be good, so check the rates, the tolerance and the wander as well as those marks, or mark another moment |
| Disagree, and have no suspect | Fails with `Inconsistent`. Check the rates, the tolerance and the wander too |
| Pass those tests, but the ones that are kept don't cover the take | Fails with `Uncovered`, if you gave the lengths. Add a mark `nearer` the `Start`, the `End` or `Both`. `set_aside` is the index of the mark that was set aside, if one was |

**Mark four or more moments, spread from one end of the take to the other.** Two can't show a slip,
and three can seldom show which slipped, unless it's so large that no clock could explain it. Nor
can a cluster of marks check a lone one far away. `drift_range_ppm()` says how well the marks pin
the drift down, and `second_position(frame)` lets you show how far each is from the fit.

The search for a slip is meant for a few marks. Its time grows with the square of their number, to
about 0.1 s for 2,000, and can grow with the cube if each moment has many marks.

## The ends of the take

**Give `Setup` the `lengths` of both tracks,** each in its own frames. The marks that are kept then
have to cover the time when both recorders ran, so neither the head nor the tail may be longer than
the span. The three are compared exactly, in seconds at each track's stated rate.

- The *span* runs from the earliest kept mark to the latest, on the first track.
- The *head* runs from a track's start to its earliest kept mark, on whichever track that's shorter.
- The *tail* runs from a track's latest kept mark to its end, on whichever track that's shorter. A
  mark at or past the end leaves none.

The lengths have no say in which mark is set aside, in the fit or in the stream, which takes a track
of any length.

## A clock that warms

A recorder's clock changes speed with its temperature. `wander_ppm` is the most by which the drift
at one moment of the take may differ from the drift at any other, as a whole number from 0 to 1,000.
With a wander, the timeline runs straight from each kept mark to the next, and the stream follows
it.

```rust,ignore
let setup = Setup { wander_ppm: 10, ..Setup::with_defaults(48_000, 44_100) };
```

**Give about twice the change in drift that you expect, and no more.** For a drift that moves from
50 to 55 ppm as the sun comes up, give 10. Leave it at 0 if neither recorder warms or cools. If you
don't know, start at 10, and double it for as long as marks that you've checked by ear are refused
or set aside. The drift that you then see tells you what to give next time.

**Mark about every ten minutes, and near both ends.** The fit only knows where the clock went at the
marks, so mark more often while the temperature is changing fast. Marks seconds apart add little.

`drift_ppm_at(frame)` gives the drift from a frame of the first track to the next, to draw how the
clock moved. Between rough marks that are close together, it shows their roughness too. With a
wander, `drift_ppm()` is the mean from the earliest kept mark to the latest, and `drift_range_ppm()`
covers every drift that the marks allow at any moment, so it's at least as wide as the wander unless
the drift limit is narrower.

## How an accepted take can still be out

**Good marks leave a small error.** If the kept marks are good, and the clocks keep within the limit
and the wander, these are the most that a frame can be out. A ppm adds up to 0.06 ms in a minute.

| Where | At most | At the defaults | With a wander of 10 |
|-|-|-|-|
| Between two marks | Twice the tolerance, plus the wander over half the time between them | 4 ms | 7 ms, for marks 10 minutes apart |
| Beyond the marks, if you gave the lengths | About six times the tolerance (under seven at any drift limit), plus twice the wander over the time to the nearest mark | 12.02 ms | 13.3 ms after a minute, and 24.1 ms after 10 |

The second row doesn't cover time when only one recorder ran, or audio past the lengths that you
gave. Both rows are for the worst marks and the worst clock. A clock that warms smoothly from 50 to
55 ppm over three hours stays within 0.2 ms of a fit to nine exact marks.

**The marks can also hide a larger error.** In these examples the take is an hour long unless they
say otherwise, and giving the lengths only helps where they say so.

1. **Without the lengths, marks that are seconds apart are accepted,** and can leave the end seconds
   out. Only `drift_range_ppm()` warns of that.
2. **A slip is kept if the other marks can't expose it.** Two marks can't check each other, so a slip
   of 3 s on one can leave the end 3 s out. Nor can a cluster check a lone far mark. Marks at 1 to 4
   minutes miss a slip of 70 ms at 59, and the end is then that far out.
3. **The more wander you allow, the larger the slip that passes for it.** The timeline bends to meet
   the slip, so the take is about that far out at that mark. With a steady clock, and exact marks
   every ten minutes, the slips in this table go unnoticed. Closer marks catch smaller ones, while
   rough neighbors, or a clock that bent the other way, let larger ones through.

   | Wander | On a mark in the middle | On the first or the last |
   |-|-|-|
   | 0 | Up to 4 ms | Up to 5 ms |
   | 10 | 7 ms | 11 ms |
   | 100 | 34 ms | 65 ms |

4. **Such a slip grows beyond an outermost mark,** since the fit takes it for drift. With a wander of
   100 and marks at 0, 10, 20 and 30 minutes, the last 60 ms late, the hour ends 240 ms out. So check
   the outermost marks by ear.
5. **Slips at two moments can outvote a good mark,** though they're usually refused. With marks at 1,
   20, 39 and 59 minutes, and the middle two 100 and 200 ms late, the last is set aside and the hour
   ends 310 ms out. One wrong note counts as two slips if its marks are more than twice the tolerance
   apart, which is 192 frames by default at 48 kHz. With good marks at 1 and 59 minutes, and two at
   58 that are 200 ms late and 193 frames apart, the one at 59 is set aside and the hour ends 207 ms
   out.
6. **Audio that a recorder lost looks like a slip.** With marks every ten minutes, and 500 ms lost
   from the second track at 55 minutes, the last mark is set aside and the last five minutes are
   500 ms out.
7. **A clock that breaks the wander or the limit makes good marks look wrong.** With no wander, and
   marks at 1, 10, 20, 30 and 59 minutes, a clock that speeds up by 20 ppm has the last set aside and
   ends 19 ms out. A wander of 20 keeps all five. At 1,020 ppm, marks at 0, 1, 2 and 59 minutes lose
   the last too, and end 70 ms out. The lengths would refuse both of these, but not every such case.
8. **Beyond the marks, the fit goes on at a steady drift, whatever the clock did.** With a wander,
   that's the trend over a quarter of the span or more, so it mostly undoes a late change. With a
   wander of 40, marks every ten minutes up to 170, and a drift that goes from 0 to 20 ppm at 150,
   `drift_ppm_at` falls from 20.0 to 7.4 at the last mark, and three hours end 7.6 ms out.
9. **Rounding leaves a tiny delay.** A mark is a whole frame, which can move it by half of one. The
   speed is rounded to 2^-48, which comes to about a millionth of a frame in an hour at 192 kHz, and
   to 1/100 in the longest take.

**Show the recordist which mark was set aside. If it's right by ear, don't trust that part of the
take.** Check the other marks, and then add some between it and its neighbor. If the echo starts all
at once, a recorder lost audio there, so cut both tracks at that point and line up each part with
its own marks. If the echo grows slowly, raise the wander or the drift limit.

## Sound and speed

The filters are Kaiser-windowed sincs, 192 taps long when the rate isn't lowered. They're flat to
90.7% of the lower rate's Nyquist frequency, which is 20 kHz at 44.1 kHz. A tone up to there comes
out with errors below -115 dB, and one that the first rate can't hold is cut by over 120 dB. That
holds at every drift that the timeline takes, and where it bends.

Those errors are measured from where the fitted timeline puts the tone. A delay far below a frame
doesn't count against "clean", though it shows if you subtract an ideal tone that's timed by the
marks, and in a long take it can leave more than -115 dB.

An hour at 44.1 kHz becomes 48 kHz in about 5 s on one core of a recent Xeon, at any wander, and
with 300 marks as with three. At such rates a handle holds about 1 MB, and room for the most input
that has ever waited to be pulled. It keeps that room until it's dropped, so push a long track in
chunks. From the cursor, a minute takes about 0.1 s and the same memory, wherever it is in the take.

## What's proved

All of this holds for any rates, tolerance, drift limit and wander that you put in your `Setup`.

About the marks:

- The fitted timeline passes within the tolerance of every mark that's kept. However rough they are,
  it never jumps, and its drift keeps within the limit and the wander.
- Marks of two or more moments are all kept if they agree. If they have just one suspect, it's set
  aside with its exact copies. No mark is set aside otherwise.
- The marks that are kept are then accepted, unless you gave the lengths and the head or the tail is
  longer than the span. `Uncovered` names just those ends, and the mark that was set aside.
- A mark that's set aside has no effect: the others are accepted alone, and give exactly the same
  timeline, mean drift and range.
- Marks that are accepted with the lengths are accepted without them, with the same timeline, drift,
  range and mark set aside. The lengths change none of the other refusals.
- A refusal gives the error in the table under "Marks", and `Ambiguous` names every suspect once, in
  order, and no other mark. Marks that could all be of one moment never give an alignment.
- The range behind `drift_range_ppm` has every drift that the kept marks allow at some moment, and
  no other.

About the true clocks, if they keep within the limit and the wander. A mark is *good* if it's within
the tolerance of its true place. A ppm of wander adds up to 0.06 ms in a minute.

- Good marks always agree.
- If all the slips are of one moment, no good mark is set aside, and `Ambiguous` names at least one
  of the slips. Slips that are further apart can outvote a good mark.
- One slip never makes the marks `Inconsistent`, however many exact copies of it there are.
- If the kept marks are good, a frame between two of them is out by at most twice the tolerance,
  plus what the wander adds up to in half the time between the two.
- Beyond those good marks, a frame is out by at most twice the tolerance, plus four times the
  tolerance for each span that it lies beyond them, plus twice what the wander adds up to in that
  time.
- If the kept marks are good and you gave the lengths, a frame at which both recorders ran is out by
  at most about six times the tolerance, plus twice what the wander adds up to in the time to the
  nearest kept mark. The exact factor is 6 / (1 - (`max_drift_ppm` + 1) / 1,000,000).

The proofs in both lists count speeds in whole 2^-48ths of a frame. So the drift limit is rounded
outward and the wander inward, and marks that need the very last of a limit may be found to
disagree. They cover the calls of `Alignment::new` that return. That it doesn't panic is only
tested.

About the stream:

- Each output frame is the same wherever you start, and however you push and pull. It depends only
  on the track, the timeline and its own number on the first track. Nothing before the entry could
  change it.
- The filters are given each frame's exact position on the timeline, however long the take. They
  read each sample as it was pushed, or as silence if it's below 1e-24. They're the ones designed
  for that timeline, and are at least 184 frames of the lower rate long at any ratio.
- The entry is never after the start's position, and is less than half a filter's length before it.
  That's at most 10 ms if both rates are 11,025 or more. The exceptions are an entry of 0, which may
  be later, and one of 2^40, which may be earlier.
- Without a start, the entry is 0. An entry never changes.
- A frame is ready as soon as all that its filter reads has been pushed. Once the track is finished,
  you get just the frames from the start to the second track's end, each once and in order.
- If you pull all that's ready before each push, a handle holds at most that chunk and two filters'
  lengths of input. That counts frames, and not the room that its buffer has reserved.
- A chunk is refused only if it has a bad sample, makes the track too long or comes after `finish`.
  The error gives a true reason, or the first bad sample, and the chunk changes nothing.
- No call on a `Resampler` panics. `pull` doesn't allocate, and leaves the rest of your buffer
  alone.

Nothing is proved about the filters' weights, or the sums that apply them. So it's only tested that
a sound comes out clean, at its own level, and at the time where the timeline puts it.

## What's only tested

- How it sounds: the figures above, by generated tones. The filters are tried at random ratios and
  at each quarter of an octave, and the built library at every pair of 12 usual rates and at 1000:1
  each way. Quiet and loud tracks sound alike, and no level is much slower than another.
- That a tone stays clean and on time by the true clocks, through every second of an hour and at the
  end of the longest take, and that clicks line up to within a frame through three hours.
- That a tone stays clean through sharp bends and at both ends of the widest wander, and that clicks
  line up to within 0.2 ms through three hours of a clock that warms.
- That with no wander the fit is least squares over every mark that's kept, which makes it much
  closer than the proved bounds. It's compared with the exact formula on lists of up to 2,102 marks.
- That with a wander the fit follows the clock: it comes within a frame of every kept mark if an
  allowed timeline could pass through them all, a few rough marks close together don't spoil it far
  from them, and its drift is steady beyond the marks.
- The sizes of the slips that pass for wander, how one grows beyond the marks, and the example of
  lost audio.
- That a late start is about as fast as an early one, and that finding a slip costs only a few fits.
- Turning the timeline into the floats that `drift_ppm`, `drift_ppm_at`, `drift_range_ppm` and
  `second_position` report, and that the first of those is the mean.
- The errors' wording.
- The Rust side: its errors, and converting several channels at once. test/hosts.sh runs those.

The ranges of the arguments are checked on every call. The speed, and the memory in bytes, were
measured by hand.
