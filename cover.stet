// Decides whether marks cover the take, when the Setup has the tracks' lengths.

import ./bad_marks { Ends }
import ./fit { Mark, extent }
import ./setup { Setup }

// Whether this many frames at this rate last longer than the marks span on the first track.
pub spec fn outlasts_span(frames: Int, rate: Int, marks: [Mark], setup: Setup) -> Bool {
  every a in marks {
    every b in marks { frames * setup.first_rate > (b.first - a.first) * rate }
  }
}

// Whether the lengths are given, and both tracks run for longer than the span before any mark.
spec fn has_long_head(marks: [Mark], setup: Setup) -> Bool {
  setup.lengths is not none and every mark in marks {
    outlasts_span(mark.first, setup.first_rate, marks, setup)
      and outlasts_span(mark.second, setup.second_rate, marks, setup)
  }
}

// Whether the lengths are given, and both tracks run for longer than the span after every mark.
spec fn has_long_tail(marks: [Mark], setup: Setup) -> Bool {
  setup.lengths is some(lengths) and every mark in marks {
    outlasts_span(lengths.first - mark.first, setup.first_rate, marks, setup)
      and outlasts_span(lengths.second - mark.second, setup.second_rate, marks, setup)
  }
}

pub spec fn cover_the_take(marks: [Mark], setup: Setup) -> Bool {
  not has_long_head(marks, setup) and not has_long_tail(marks, setup)
}

// Whether these are just the ends that the marks leave uncovered.
pub spec fn are_the_uncovered_ends(ends: Ends, marks: [Mark], setup: Setup) -> Bool {
  has_long_head(marks, setup) == (ends is :start | :both)
    and has_long_tail(marks, setup) == (ends is :end | :both)
}

// Returns the ends at which more of the take lies beyond the marks than they span, if the setup has
// the lengths. It takes both tracks to make an echo, so at each end the shorter one counts.
pub fn uncovered_ends(marks: [Mark], setup: Setup) -> Ends? {
  require marks.size > 0
  claim (result is none) == cover_the_take(marks, setup)
  claim if result is some(ends) { are_the_uncovered_ends(ends, marks, setup) }

  lengths = try setup.lengths
  (first_from, first_to) = extent(marks.map(mark => mark.first))
  (second_from, second_to) = extent(marks.map(mark => mark.second))

  // These are seconds times both rates, which makes them whole numbers.
  span = (first_to - first_from) * setup.second_rate
  head = min(first_from * setup.second_rate, second_from * setup.first_rate)
  tail = min(
    (lengths.first - first_to) * setup.second_rate,
    (lengths.second - second_to) * setup.first_rate,
  )
  prove every frames: Int {
    outlasts_span(frames, setup.first_rate, marks, setup) == (frames * setup.second_rate > span)
  }

  prove every frames: Int {
    outlasts_span(frames, setup.second_rate, marks, setup) == (frames * setup.first_rate > span)
  }

  prove has_long_head(marks, setup) == (head > span)
  prove has_long_tail(marks, setup) == (tail > span)
  match (head > span, tail > span) {
    (false, false) => none
    (true, false) => :start
    (false, true) => :end
    (true, true) => :both
  }
}
