# Reviews

## 2027-01-06, after "Start playing from the cursor"

**No bug was found.** All of this went through the built crate, from a Rust caller that isn't
committed.

- 400,000 lists of 2 to 33 marks, built from a known clock: exact, rough or with a slip, shuffled,
  with ties, and with every setting tried at both ends of its range. None panicked, and the drifts
  that were reported lay in the reported range. With a wander, the fit went through all exact marks.
- 2,299 tones from a late start, many across a bend, at ratios up to 50:1. The worst error was
  -118 dB, and the worst alias -125 dB.
- 8,652 starts (0, inside the output, at its end, past it and 2^40), with random sizes of chunk and
  buffer, and tracks as short as 0 frames. Each had the same bits as playing from the top.
- A minute took 0.15 to 0.18 s at starts from 0 to 2^40 and levels from 1e-40 to 1e30, and about 3 s
  if pushed a frame at a time. Making and dropping 1,000 handles didn't grow the process.
- Bad and empty chunks, the 2^40 limit, a second `finish`, a handle that outlives its `Alignment`,
  and README.md's example, from the top and from the cursor.

### Gaps for the owner to decide

The program does what README.md says in each of these, but each could hurt. The take is an hour at
48,000 and 44,100, with the defaults and no true drift unless one is given.

1. **One slip that's marked twice, a frame apart, gets a good mark blamed.** Take the good marks
   (2,880,000, 2,646,000) and (169,920,000, 156,114,000). Between them put (167,040,000,
   153,476,820), which is 200 ms late, and (167,040,000, 153,476,821). The last good mark is set
   aside and the hour ends 207 ms out, with or without the lengths, at a wander of 0 or 10. With an
   exact copy, the marks are refused as `Ambiguous`. It falls under "two slips can outvote a good
   mark", but NOTES.md's rule 3 says "however often the slip is repeated", and a hand seldom hits
   the same frame twice. Should marks of one moment count as copies?
2. **A slip that the marks can't expose is accepted with no warning, even with the lengths.** With
   just two marks, at 1 and 59 minutes, a slip of 3 s on the second ends the hour 3.05 s out. With
   marks every ten minutes and a wander of 1,000, a slip of 300 ms in the middle is followed.
3. **Without the lengths, marks that are close together are accepted.** Marks at 10, 20 and 30 s,
   the outer two 1 ms early and late, end the hour 357 ms out. A lone far mark is also set aside if
   the clock breaks the limits: README.md's two cases end 19 and 71 ms out. The lengths refuse all
   three, but aren't given by default.
4. **At low rates the entry is earlier than the ticket's 10 ms.** It's 10.3 ms with a first rate of
   9,000, 12 ms with a second rate of 8,000, and 95 ms with both at 1,000. It costs only a little
   more reading, unless the editor counts on the 10 ms. This is NOTES.md's open question.
5. **The output can pass full scale.** A full-scale square wave peaks at 1.27, so an editor that
   saves whole-number samples has to limit it. Only NOTES.md says so.
6. **A handle keeps the room of its largest push.** After one push of 20 minutes, the process stays
   at 210 MB until the handle is dropped.

The owner has already accepted two more, and both are as README.md gives them: two separate slips
(310 ms out), and a cluster with a lone far mark (71 ms out).

## 2027-01-06, a second review, of what the first didn't try

**No bug was found.** This too went through the built crate, from a Rust caller that isn't
committed.

- **Threads.** 32 threads shared one `Alignment`, and one handle passed through 10,000 threads in
  turn, with the same bits as on one. Making 2,000 handles on one thread and dropping them on
  another didn't grow the process, nor did a million each of bad chunks, marks and arguments.
- **An audio thread.** Flush-to-zero, each rounding mode and trapping floats changed no bit, and the
  mode was put back. Pushing and pulling 256 frames took 8 µs, and 0.2 ms at worst, while another
  thread searched for a slip. A stack of 64 KB is enough, and one of 32 KB gets `TooDeep`.
- **The fit of rough marks.** In 29,685 lists of good but rough marks, all were kept. Shuffling
  them, moving them by 2^39 frames or reversing time moved the fit by under 0.001 frames. With a
  wander, it was within 0.0001 frames of a separate least-squares solver on 5,223 lists. That solver
  didn't settle on another 1,103, so those weren't compared.
- **The filters' edges.** 4,235 tones, most at the edge of a band, at both ends of the widest
  wander, at drifts of 9.9%, at ratios where the filters are shortest, and at 1000:1 each way. The
  worst error was -119 dB, and the worst alias -126 dB.
- **Large inputs.** Three hours in one push, and 1.1 billion frames (4.4 GB) in one push, each with
  one pull. A NaN at the very end was named, and the last frames had the same bits as from the
  cursor. 10,000 marks that agree took 2 to 5 s. 500 handles at once took about 360 MB.

### More gaps for the owner to decide

README.md and NOTES.md allow each of these, but each could hurt. The rates are 48,000 and 44,100,
and **the lengths are given**.

7. **If a recorder drops some audio near either end, a good mark is blamed.** Mark an hour exactly
   every ten minutes from 0 to 60, and have the second track lose 500 ms at 55 minutes, so the last
   mark is (172,800,000, 158,737,950). It's set aside, and the last five minutes are 500 ms out, at
   a wander of 0, 10 or 100. A loss at 5 minutes does the same to the start, and one at 25 is
   refused as `Inconsistent`. The marks can't tell this from a slip, but README.md's limits don't
   name it, and a slow card or a join between files could cause it. Should they?
8. **A slip that passes for wander on an outermost mark grows beyond it.** Mark an hour with no
   drift at 0, 10, 20 and 30 minutes, which just covers it. With a wander of 100 and the last mark
   60 ms late, all are kept, and the hour ends 240 ms out. With a wander of 10, 6 ms becomes 24 ms.
   README.md gives the price only at the mark itself.
9. **After the last mark, the fit mostly undoes a late change of drift.** Mark three hours exactly
   every ten minutes from 0 to 170, with a wander of 40, and have the drift go from 0 to 20 ppm at
   150 minutes. `drift_ppm_at` gives 20.0 just before the last mark and 7.4 after it, and the take
   ends 7.6 ms out. That's NOTES.md's trend over a quarter of the span, and is within README.md's
   bound, but the editor would draw a fall in the drift that never happened.
