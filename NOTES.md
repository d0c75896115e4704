# Notes

## Open questions about the spec
None.

## Rules that must always hold
1. The tracks line up at every mark that was kept, and still do at the end of a long take.
2. A mark that plainly disagrees with all the others is set aside, I'm told which, and it has no
   effect on the recording. It isn't plain if other marks, all of one moment, could be the slips.
   So if all my slips are of one moment, and the clocks keep within the limit and the wander, no
   good mark is set aside, and an ambiguous refusal names at least one of the slips.
3. Each frame of the result is the same, bit for bit, and falls at the same frame of the first
   track, wherever I start and however the track was cut into chunks.
4. The result sounds clean: no dulled highs, no aliases and no added noise.
5. No audio is lost or repeated, and a chunk that's refused changes nothing.
6. When I give the lengths, marks are accepted only if the ones that are kept leave no more of the
   take beyond them, at either end, than they span. The lengths never change a bit of a result
   that's accepted, and I'm told which mark was set aside even when the rest don't cover the take.
7. However rough the marks, the timeline never jumps, and its drift keeps within both the limit and
   the wander that I gave.
8. If the clocks keep within the limit and the wander, good marks always agree.
9. A minute at the end of a take costs about the same time and memory as a minute at its beginning.
10. The entry is at most 10 ms before the start's position, if both rates are 11,025 or more. At
    lower rates it may be as early as the filters read, since clean sound and the same bits come
    first.

## Other rules that a user would notice
- Rates run from 1 kHz to 1 MHz, and a track or a mark up to 2^40 frames (265 days at 48 kHz). That
  keeps positions exact and the filters' size bounded. A track counts from its own frame 0, and not
  from the entry.
- The tolerance is above 0 and at most 10 s, and the drift limit is at most 10%.
- Marks may come in any order, and may repeat. Indexes count from 0, in the order given.
- Exact copies of a mark don't bear each other out. They're kept or set aside together, and are
  named by the first one's index. Each copy that's kept has its own weight in the fit.
- The span is measured on the first track. The head runs from a track's beginning to its earliest
  kept mark, and the tail from its latest kept mark to its end, so a mark at or past the end leaves
  none. The three are compared exactly, in seconds at each track's stated rate.
- For the head and the tail, each track has its own earliest and latest kept mark. Two close marks
  can be in one order on the first track and the other on the second.
- The stream takes a track that's longer or shorter than the lengths that were given.
- With no wander, the fit is least squares, moved if need be to come within the tolerance of every
  mark that's kept. So a slip that's kept pulls the fit toward itself.
- With a wander, the fit is least squares among the timelines that keep within it, the limit and the
  tolerance. So it follows a rough mark as far as the wander lets it, and doesn't smooth.
- With a wander, the trend beyond either end of the marks is measured as far as the first mark
  that's a quarter of the span or more from that end.
- The drift limit is rounded outward to a whole 2^-48th of a frame, and the wander inward.
- A delay far below a frame doesn't count against "clean", even where it leaves more than -115 dB of
  a tone that's timed by the marks.
- A chunk with a sample that's NaN, infinite or beyond 1e30 is refused whole, and the handle goes
  on. The sample is named by its index in the chunk.
- The track is filtered even if the rates are equal and there's no drift.
- Until `finish`, the output waits for about 96 frames (of the lower rate) of later input.
- After `finish`, any chunk is refused as already finished, and another `finish` does nothing.
