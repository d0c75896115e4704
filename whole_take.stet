// Says how far out the ends of a take can be, once its marks have been accepted.

part of alignment

// Whether a gap is within six times the tolerance, and a little more, since a second clock that's
// slow makes its track's head and tail seem shorter than they are. The one further part in a
// million covers the rounding of steps.
spec fn is_small_gap(gap: Int, setup: Setup) -> Bool {
  gap.abs() * (999_999 - setup.max_drift_ppm) <= 6 * setup.slack() * 1_000_000
}

// There's no echo anywhere in the take. Say that the lengths are given, that `truth` is how the
// clocks really ran, and that the kept marks are good. Then every frame at which both recorders ran
// is near its true place.
pub proof fn the_whole_take_lines_up(marks: [Mark], setup: Setup, truth: Timeline, frame: Frame) {
  require setup.lengths is some(lengths)
    and frame <= lengths.first
    and 0 <= truth.position(frame) <= lengths.second * one_frame
  claim if Alignment.new(marks, setup) returns fitted {
    if explains(truth, all_but(marks, fitted.slipped else -1), setup) {
      is_small_gap(fitted.timeline.gap(truth, frame), setup)
    }
  }
}
