# Reviews

## 2027-01-06, after "Start playing from the cursor"

**No bug was found.** All of this went through the built crate, from a Rust caller that isn't
committed.

- 400,000 lists of 2 to 33 marks, built from a known clock: exact, rough or with a slip, shuffled,
  with ties, and with every setting tried at both ends of its range. None panicked, and the drifts
  that were reported lay in the reported range. With a wander, the fit went through all exact marks.
- 2,299 tones from a late start, many across a bend, at ratios up to 50:1. The worst error was
  -118 dB, and the worst alias -125 dB.
- 8,652 starts (0, inside the output, at its end, past it and 2^40), with random sizes of chunk and
  buffer, and tracks as short as 0 frames. Each had the same bits as playing from the top.
- A minute took 0.15 to 0.18 s at starts from 0 to 2^40 and levels from 1e-40 to 1e30, and about 3 s
  if pushed a frame at a time. Making and dropping 1,000 handles didn't grow the process.
- Bad and empty chunks, the 2^40 limit, a second `finish`, a handle that outlives its `Alignment`,
  and README.md's example, from the top and from the cursor.

### Gaps for the owner to decide

The program does what README.md says in each of these, but each could hurt. The take is an hour at
48,000 and 44,100, with the defaults and no true drift unless one is given.

1. **One slip that's marked twice, a frame apart, gets a good mark blamed.** Take the good marks
   (2,880,000, 2,646,000) and (169,920,000, 156,114,000). Between them put (167,040,000,
   153,476,820), which is 200 ms late, and (167,040,000, 153,476,821). The last good mark is set
   aside and the hour ends 207 ms out, with or without the lengths, at a wander of 0 or 10. With an
   exact copy, the marks are refused as `Ambiguous`. It falls under "two slips can outvote a good
   mark", but NOTES.md's rule 3 says "however often the slip is repeated", and a hand seldom hits
   the same frame twice. Should marks of one moment count as copies?
2. **A slip that the marks can't expose is accepted with no warning, even with the lengths.** With
   just two marks, at 1 and 59 minutes, a slip of 3 s on the second ends the hour 3.05 s out. With
   marks every ten minutes and a wander of 1,000, a slip of 300 ms in the middle is followed.
3. **Without the lengths, marks that are close together are accepted.** Marks at 10, 20 and 30 s,
   the outer two 1 ms early and late, end the hour 357 ms out. A lone far mark is also set aside if
   the clock breaks the limits: README.md's two cases end 19 and 71 ms out. The lengths refuse all
   three, but aren't given by default.
4. **At low rates the entry is earlier than the ticket's 10 ms.** It's 10.3 ms with a first rate of
   9,000, 12 ms with a second rate of 8,000, and 95 ms with both at 1,000. It costs only a little
   more reading, unless the editor counts on the 10 ms. This is NOTES.md's open question.
5. **The output can pass full scale.** A full-scale square wave peaks at 1.27, so an editor that
   saves whole-number samples has to limit it. Only NOTES.md says so.
6. **A handle keeps the room of its largest push.** After one push of 20 minutes, the process stays
   at 210 MB until the handle is dropped.

The owner has already accepted two more, and both are as README.md gives them: two separate slips
(310 ms out), and a cluster with a lone far mark (71 ms out).
