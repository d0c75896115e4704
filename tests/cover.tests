// Given the lengths, the marks that are kept have to cover the take.

import ../alignment { Alignment }
import ../fit { Mark }
import ../setup { Lengths, Setup }
import ../timeline { max_frames }
import ./helpers/marking {
  exact_marks, hour, hour_setup, lasting, moved, nine_warm_marks, usual, warm_marks, warm_setup,
  with_slip,
}
import ./helpers/playing { bits, convert, noise }

test "three claps at the start don't give the drift of an hour" {
  claps = with_slip(with_slip(exact_marks([10s, 20s, 30s]), 0, -44), 2, 44)
  slip = with_slip(exact_marks([3590s]), 0, 88_200)

  // With no lengths, there's no telling that the take goes on.
  alignment = Alignment.new(claps + slip, usual)
  expect alignment.set_aside() == 3 and alignment.drift_ppm().to_fixed(1) == "99.8"

  expect Alignment.new(claps + slip, hour_setup) fails :uncovered(:end, 3)
  expect Alignment.new(claps, hour_setup) fails :uncovered(:end, none)
}

fn longer_hour(first: Int, second: Int) -> Setup {
  Setup { ..usual, lengths: Lengths { first: hour.first + first, second: hour.second + second } }
}

// Marks the two ends of the hour's middle third, as if each track had this many more frames at its
// start.
fn middle_third(first: Int, second: Int) -> List<Mark> {
  exact_marks([20m, 40m]).map(mark => moved(mark, first, second))
}

test "the tail may be as long as the span, on either track" {
  marks = middle_third(0, 0)
  (first, second) = each((0, 0), (1, 0), (0, 1))
  expect Alignment.new(marks, longer_hour(first, second)).set_aside() is none
  expect Alignment.new(marks, longer_hour(1, 1)) fails :uncovered(:end, none)
}

test "the head may be as long as the span, on either track" {
  (first, second) = each((1, 0), (0, 1))
  expect Alignment.new(middle_third(first, second), hour_setup).set_aside() is none
  expect Alignment.new(middle_third(1, 1), hour_setup) fails :uncovered(:start, none)
}

test "the refusal says which ends need a mark" {
  expect Alignment.new(exact_marks([1790s, 1810s]), hour_setup) fails :uncovered(:both, none)
  expect Alignment.new(exact_marks([3590s, 3000s]), hour_setup) fails :uncovered(:start, none)
}

test "only the time when both recorders ran has to be covered" {
  // Each track's length and its two marks, in seconds.
  long = (10_800, 7230, 7770)
  short = (600, 30, 570)
  (first, second) = each((long, short), (short, long))
  marks = [
    Mark { first: 48_000 * first.1, second: 44_100 * second.1 },
    Mark { first: 48_000 * first.2, second: 44_100 * second.2 },
  ]
  lengths = Lengths { first: 48_000 * first.0, second: 44_100 * second.0 }
  expect Alignment.new(marks, Setup { ..usual, lengths }).set_aside() is none
}

test "each track has its own earliest and latest mark" {
  // Two calls were each marked twice, in one order on the first track and the other on the second.
  marks = middle_third(11, 0) + middle_third(10, 1)
  expect Alignment.new(marks, longer_hour(99, 1)).set_aside() is none

  later = middle_third(11, 1) + middle_third(10, 2)
  expect Alignment.new(later, longer_hour(99, 3)) fails :uncovered(:both, none)
}

test "a mark at or past the end of either track leaves no tail" {
  (first, second) = each((20 * 48_000, max_frames), (max_frames, 20 * 44_100), (0, 0))
  asked = Setup { ..usual, lengths: Lengths { first, second } }
  expect Alignment.new(exact_marks([10s, 20s]), asked).set_aside() is none
  expect Alignment.new(exact_marks([11s, 20s]), asked) fails :uncovered(:start, none)
}

test "the times are compared to the frame in the longest take" {
  span = max_frames / 2 - 1
  marks = [Mark { first: 0, second: 0 }, Mark { first: span, second: span - 549_756 }]
  rates = Setup { first_rate: 1_000_000, second_rate: 999_999 }
  most = Lengths { first: max_frames, second: marks[1].second + span * 999_999 / 1_000_000 }
  longer = Lengths { ..most, second: most.second + 1 }
  expect Alignment.new(marks, Setup { ..rates, lengths: most }).set_aside() is none
  expect Alignment.new(marks, Setup { ..rates, lengths: longer }) fails :uncovered(:end, none)
}

test "the other refusals come first" {
  expect Alignment.new(exact_marks([10s]), hour_setup) fails :too_few

  one_slip = with_slip(exact_marks([10s, 20s]), 1, 44_100)
  expect Alignment.new(one_slip, hour_setup) fails :ambiguous([0, 1])

  one_moment_left = with_slip(with_slip(exact_marks([10s, 10s, 20s]), 1, 1), 2, 44_100)
  expect Alignment.new(one_moment_left, hour_setup) fails :ambiguous([0, 1, 2])

  two_slips = with_slip(with_slip(exact_marks([10s, 20s, 30s]), 1, 44_100), 2, -44_100)
  expect Alignment.new(two_slips, hour_setup) fails :inconsistent
}

test "with a wander, the kept marks still have to cover the take" {
  marks = with_slip(nine_warm_marks[..4] + warm_marks([3h]), 4, 22_050)
  expect Alignment.new(marks, Setup { ..warm_setup, lengths: lasting(3h) }) fails :uncovered(
    :end,
    4,
  )
}

test "the lengths change no bit of the stream, even if the track runs past them" {
  marks = with_slip(exact_marks([10s, 1200s, 2400s, 3590s]), 2, 22_050)
  alignment = Alignment.new(marks, Setup { ..usual, lengths: lasting(each(1h, 1s)) })
  expect alignment.set_aside() == 2

  track = noise(10 * 44_100)
  out = bits(convert(alignment, track))
  expect out.size >= 10 * 48_000
  expect out == bits(convert(Alignment.new(marks, usual), track))
}
