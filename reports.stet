// What an Alignment tells the editor.

part of alignment

// Returns the index of the mark that was set aside, if one was.
export fn Alignment.set_aside(self) -> Size? {
  claim result == @slipped

  @slipped
}

// Returns how much faster the second recorder's clock ran than the first's, in parts per million.
// With a wander, that's the mean from the earliest kept mark to the latest.
export fn Alignment.drift_ppm(self) -> F64 { @setup.drift_ppm(@mean_step) }

// Returns the drift from one of the first track's frames to the next, in parts per million.
export fn Alignment.drift_ppm_at(self, first: Frame) -> F64 {
  @setup.drift_ppm(Int(@timeline.position(first + 1) - @timeline.position(first)))
}

// Returns the least and the most drift that the marks allow at any moment. They're at least the
// wander apart whatever is marked, unless the drift limit is narrower. If they're much further
// apart than that, the tracks may part beyond the outermost marks, so add one nearer to each end.
export fn Alignment.drift_range_ppm(self) -> (F64, F64) {
  (@setup.drift_ppm(@step_range.low), @setup.drift_ppm(@step_range.high))
}

// The steps behind `drift_range_ppm` are just those that the kept marks allow, at any frame. So if
// those marks are good, the true drift is always in the range.
pub proof fn the_range_is_what_the_marks_allow(marks: [Mark], setup: Setup, step: Step) {
  claim if Alignment.new(marks, setup) returns fitted {
    fitted.step_range.has(step) == allow_step(all_but(marks, fitted.slipped), setup, step)
  }

  if Alignment.new(marks, setup) returns fitted {
    kept = all_but(marks, fitted.slipped)
    if find_slowest_steps(kept, setup) is some(slowest_steps) {
      the_wander_widens_the_range(kept, setup, slowest_steps, step)
    }
  }
}

// Returns the position on the second track, in its frames, of one of the first track's frames.
export fn Alignment.second_position(self, first: Frame) -> F64 {
  F64(@timeline.position(first)) / F64(one_frame)
}
