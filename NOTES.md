# Notes

## Open questions about the spec
None.

## Rules that must always hold
1. The tracks line up at every mark that was kept, and still do at the end of a long take.
2. A mark that plainly disagrees with all the others is set aside, I'm told which, and it has no
   effect on the recording. It isn't plain if other marks, all of one moment, could be the slips.
   So if all my slips are of one moment, and the clocks keep within the limit and the wander, no
   good mark is set aside, and an ambiguous refusal names at least one of the slips.
3. Each frame of the result is the same, bit for bit, and falls at the same frame of the first
   track, wherever I start and however the track was cut into chunks.
4. The result sounds clean: no dulled highs, no aliases and no added noise.
5. No audio is lost or repeated, and a chunk that's refused changes nothing.
6. When I give the lengths, marks are accepted only if the ones that are kept leave no more of the
   take beyond them, at either end, than they span. The lengths never change a bit of a result
   that's accepted, and a refusal for that reason still tells me which mark was set aside.
7. However rough the marks, the timeline never jumps, and its drift keeps within both the limit and
   the wander that I gave.
8. If the clocks keep within the limit and the wander, good marks always agree.
9. A minute at the end of a take costs about the same time and memory as a minute at its beginning.
10. The entry is at most 10 ms before the start's position, if both rates are 11,025 or more. At
    lower rates it may be as early as the filters read, since clean sound and the same bits come
    first.

## Other rules that a user would notice
- Rates run from 1 kHz to 1 MHz, and a track or a mark up to 2^40 frames (265 days at 48 kHz). That
  keeps positions exact and the filters' size bounded.
- The tolerance is above 0 and at most 10 s, and the drift limit is at most 10%.
- Marks may come in any order, and may repeat. Indexes count from 0, in the order given.
- Exact copies of a mark don't bear each other out. They're kept or set aside together, and are
  named by the first one's index. Each copy that's kept has its own weight in the fit.
- For the head and the tail, each track has its own earliest and latest kept mark. Two close marks
  can be in one order on the first track and the other on the second.
- With no wander, the fit is least squares, moved if need be to come within the tolerance of every
  mark that's kept. So a slip that the other marks can't expose is kept, and pulls the fit toward
  itself.
- With a wander, the fit is least squares among the allowed timelines that come within the tolerance
  of every kept mark. So it follows a rough mark as far as the wander lets it, and doesn't smooth.
- With a wander, the drift is steady before the earliest kept mark, and after the latest. It's the
  trend of the marks at that end, as far as the first that's a quarter of the span or more from it.
- A chunk with a sample that's NaN, infinite or beyond 1e30 is refused whole, and the handle goes on.
- A sample below 1e-24 (-480 dB) is read as silence, since it would slow the filters many times over.
- The track is filtered even if the rates are equal and there's no drift.
- Until `finish`, the output waits for about 96 frames (of the lower rate) of later input.
- After `finish`, `push` is refused, and another `finish` does nothing.
