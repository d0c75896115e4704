// Which mark is set aside, which ones a refusal names, and which slips go unnoticed.

import random
import ../alignment { Alignment }
import ../fit { Mark }
import ../setup { Lengths, Rate, Setup }
import ./helpers/marking {
  Wobble, every_ten_minutes, exact_mark, exact_marks, fast_error, fast_marks, hour, hour_setup,
  is_within, minute, moved, nearest_frame, nine_warm_marks, to_marks, usual, warm_setup, with_slip,
  wobbly_marks,
}

// These are named by their minute. The clocks don't drift, and each slip is 200 ms late.
const good_1 = exact_mark(1m)
const good_20 = exact_mark(20m)
const good_30 = exact_mark(30m)
const good_40 = exact_mark(40m)
const good_59 = exact_mark(59m)
const slip_20 = moved(exact_mark(20m), 0, 8820)
const slip_30 = moved(exact_mark(30m), 0, 8820)
const slip_58 = moved(exact_mark(58m), 0, 8820)
const slip_59 = moved(exact_mark(59m), 0, 8820)

// A slip is set aside if it's the only suspect.

test "a slip on any mark is set aside, and has no effect" {
  good = fast_marks([1m, 20m, 40m, 59m])
  index = each(0..4)
  alignment = Alignment.new(with_slip(good, index, each(-44_100, -800, 800, 1 << 39)), usual)
  expect alignment.set_aside() == index
  expect alignment.timeline == Alignment.new(good[..index] + good[index + 1..], usual).timeline
}

test "a plain slip that was given twice is set aside" {
  marks = with_slip(fast_marks([1m, 20m, 40m, 59m]), 2, 22_050)
  alignment = Alignment.new(marks + [marks[2]], usual)
  expect alignment.set_aside() == 2
  expect alignment.timeline == Alignment.new(fast_marks([1m, 20m, 59m]), usual).timeline
}

test "a slip that was put right is set aside alone" {
  marks = [good_1, good_20, slip_30, good_30, good_40, good_59]
  expect Alignment.new(marks, usual).set_aside() == 2
}

test "a slip on a warm clock is set aside, and has no effect" {
  alignment = Alignment.new(with_slip(nine_warm_marks, 4, 882), warm_setup)
  alone = Alignment.new(nine_warm_marks[..4] + nine_warm_marks[5..], warm_setup)
  expect alignment.set_aside() == 4 and alignment.timeline == alone.timeline
  expect alignment.drift_ppm() == alone.drift_ppm()
  expect alignment.drift_range_ppm() == alone.drift_range_ppm()
}

test "a slip of any size is caught or harmless" (wobbles: [Wobble; 6], which: u8, frames: i16) {
  index = Int(which) % 6
  alignment = Alignment.new(with_slip(wobbly_marks(wobbles), index, frames), usual) catch e {
    expect e is :ambiguous(suspects) and suspects.has(index)
    expect Int(frames).abs() < 1000
    return
  }

  expect alignment.set_aside() == index
    or (alignment.set_aside() is none and Int(frames).abs() < 1000)
  expect fast_error(alignment, 30 * minute) < 177.0
}

// With several suspects, or none, the marks are refused.

test "of two marks that disagree, neither is blamed" {
  expect Alignment.new(with_slip(fast_marks([1m, 59m]), 1, 441_000), usual) fails :ambiguous([0, 1])
}

test "of three marks, one is blamed only if it needs an impossible drift" {
  good = fast_marks([1m, 30m, 59m])
  expect Alignment.new(with_slip(good, 1, 4410), usual) fails :ambiguous([0, 1, 2])
  expect Alignment.new(with_slip(good, 1, 441_000), usual).set_aside() == 1
}

test "four suspects are all named" {
  // More than three takes a tie. These use up the whole tolerance, so they need a speed of exactly
  // 25/24, which falls between two steps.
  marks = to_marks([(0, 0), (0, 200), (4_800_000, 5_000_000), (4_800_000, 5_000_200)])
  expect Alignment.new(marks, Setup { ..usual, second_rate: 50_000 }) fails :ambiguous([0, 1, 2, 3])
}

test "two slips are refused" {
  marks = with_slip(with_slip(fast_marks([1m, 10m, 20m, 30m, 40m, 59m]), 1, 4410), 4, -2000)
  expect Alignment.new(marks, usual) fails :inconsistent
}

// Marking a moment again doesn't make a second witness.

test "a mark that was given twice is still a suspect, and is named once" {
  marks = with_slip(fast_marks([1m, 1m, 30m, 59m]), 2, 4410)
  expect Alignment.new(marks, usual) fails :ambiguous([0, 2, 3])
}

test "a second mark that's a frame from the first doesn't bear it out" {
  marks = with_slip(with_slip(fast_marks([1m, 1m, 30m, 59m]), 1, 1), 2, 4410)
  expect Alignment.new(marks, usual) fails :ambiguous([0, 1, 2, 3])
}

test "a slip that was given twice doesn't outvote a good mark" {
  [early, slip, late] = with_slip(fast_marks([1m, 2m, 59m]), 1, 22_050) else panic("three marks")
  expect Alignment.new([early, slip, late], usual) fails :ambiguous([0, 1])
  expect Alignment.new([early, slip, slip, late], usual) fails :ambiguous([0, 1])
}

test "marks of one moment don't outvote a lone mark of another" {
  marks = with_slip(fast_marks([1m, 1m, 59m]), 2, 441_000)
  expect Alignment.new(with_slip(marks, 1, 1), usual) fails :ambiguous([0, 1, 2])

  // If the first two are copies, these are just two marks that disagree.
  expect Alignment.new(marks, usual) fails :ambiguous([0, 2])
}

test "a slip that's marked again a frame away doesn't get a good mark set aside" {
  asked = each(usual, Setup { ..usual, wander_ppm: 10 }, hour_setup)
  marks = [good_1, slip_58, moved(slip_58, 0, 1), good_59]
  expect Alignment.new(marks, asked) fails :ambiguous([1, 2, 3])
}

test "a slip that's marked again a frame away is named with the good marks" {
  marks = [good_1, slip_20, moved(slip_20, 0, 1), good_59]
  expect Alignment.new(marks, usual) fails :ambiguous([0, 1, 2, 3])
}

test "slips are of one moment up to twice the tolerance apart" {
  one_moment = [good_1, slip_58, moved(slip_58, 192, 176), good_59]
  expect Alignment.new(one_moment, usual) fails :ambiguous([1, 2, 3])

  // This is README.md's limit.
  two_moments = [good_1, slip_58, moved(slip_58, 193, 177), good_59]
  alignment = Alignment.new(two_moments, each(usual, hour_setup))
  expect alignment.set_aside() == 3
  expect ((alignment.second_position(hour.first) - F64(hour.second)) / 44.1).to_fixed(0) == "207"
}

test "slips that are each close to the next needn't be of one moment" {
  before: List<Mark> = [good_1, slip_58, moved(slip_58, 96, 88)]
  one_moment = before + [moved(slip_58, 192, 176), good_59]
  expect Alignment.new(one_moment, usual) fails :ambiguous([1, 2, 3, 4])
  expect Alignment.new(before + [moved(slip_58, 193, 177), good_59], usual).set_aside() == 4
}

test "suspects are named by their first copies, in the order given" {
  marks = [good_59, slip_58, slip_58, good_1, moved(slip_58, 0, 1), good_59]
  expect Alignment.new(marks, usual) fails :ambiguous([0, 1, 4])
}

test "a repeated slip doesn't outvote a good mark of the same moment" {
  marks = [good_1, good_59, slip_59, moved(slip_59, 0, 1)]
  expect Alignment.new(marks, usual) fails :ambiguous([1, 2, 3])
}

test "a repeated slip isn't named if no mark is a suspect alone" {
  marks = [good_1, good_20, slip_30, moved(slip_30, 48, 44), good_40, good_59]
  expect Alignment.new(marks, usual) fails :inconsistent
}

test "a good moment that's marked twice is one witness, and another moment is a second" {
  marks = [good_1, moved(good_1, 1, 1), slip_30, good_59, moved(good_59, 1, 1)]
  expect Alignment.new(marks, usual) fails :ambiguous([0, 1, 2, 3, 4])
  expect Alignment.new(marks + [good_20], usual).set_aside() == 2
}

// Returns a good mark of a frame, up to nearly the tolerance off. The second recorder was started
// 100 s earlier, and its drift rises by half the wander after half an hour.
fn good_mark(edit rng: random.Rng, first: Int, drift_ppm: Int, asked: Setup) -> Mark {
  time = F64(first) / F64(asked.first_rate)
  gain = F64(drift_ppm) * time + F64(asked.wander_ppm / 2) * max(time - 1800.0, 0.0)
  place = (100.0 + time + gain / 1e6) * F64(asked.second_rate)
  off = asked.tolerance.ms() * asked.second_rate / 1000 - 1
  Mark { first, second: nearest_frame(place) + rng.between(-off, off) }
}

// Returns the indexes of the marks that are set aside, or that a refusal names.
fn blamed(marks: [Mark], asked: Setup) -> List<Size> {
  aside = Alignment.new(marks, asked).set_aside() catch e {
    match e {
      :ambiguous(suspects) => return suspects
      :uncovered(_, named) => named
      :too_few | :inconsistent => none
    }
  }

  if aside is some(index) { [index] } else { [] }
}

test "slips of one moment never leave just good marks with the blame" (
  first_rate: Rate,
  second_rate: Rate,
  has_lengths: Bool,
  seed: u64,
) {
  var rng = random.new(seed)
  asked = Setup {
    first_rate,
    second_rate,
    tolerance: Duration.from_ms(1 << rng.below(8)),
    lengths: if has_lengths {
      Lengths { first: 3600 * first_rate, second: 3700 * second_rate }
    } else {
      none
    },
    wander_ppm: rng.below(10.pow(rng.below(4))),
  }

  drift_ppm = rng.between(-400, 400)
  width = 2 * asked.tolerance.ms() * first_rate / 1000
  moments = List.filled_by(rng.between(2, 5), _ => rng.below(3600 * first_rate))

  // Any moment may be marked well, even the one that slipped.
  var marks = List<Mark>()
  for moment in moments {
    for _ in 0..rng.below(3) {
      marks.push(good_mark(edit rng, moment + rng.between(0, width), drift_ppm, asked))
    }
  }

  // Most of the slips are on the same wrong note, and some are as far apart as one moment allows.
  var slips = List<Mark>(), late = 0
  for index in 0..rng.between(1, 4) {
    if index == 0 or rng.below(4) == 0 {
      late = rng.between(-9 * second_rate, 9 * second_rate) >> rng.below(10)
    }

    good = good_mark(edit rng, moments[0] + width * rng.below(3) / 2, drift_ppm, asked)
    slips.grow_by(rng.between(1, 2), moved(good, 0, late))
  }

  marks.extend(slips)
  rng.shuffle(edit marks)
  named = blamed(marks, asked)
  expect named.is_empty() or named.any(index => slips.has(marks[index]))
}

// Some faults can't be told from the marks. README.md warns of each of these.

test "slips at two moments can outvote a good mark" {
  marks = with_slip(with_slip(exact_marks([1m, 20m, 39m, 59m]), 1, 4410), 2, 8820)
  alignment = Alignment.new(marks, each(usual, hour_setup))
  expect alignment.set_aside() == 3
  expect nearest_frame(alignment.second_position(hour.first)) == 158_773_694
}

test "a cluster can miss a slip on a lone far mark" {
  marks = with_slip(exact_marks([1m, 2m, 3m, 4m, 59m]), 4, 3087)
  alignment = Alignment.new(marks, each(usual, hour_setup))
  expect alignment.set_aside() is none
  expect nearest_frame(alignment.second_position(hour.first)) == 158_763_137
}

test "audio that a recorder lost looks like a slip" {
  // This is README.md's example. The second track lost 500 ms at 55 minutes.
  asked = Setup { ..hour_setup, wander_ppm: each(0, 10, 100) }
  alignment = Alignment.new(with_slip(every_ten_minutes(1h), 6, -22_050), asked)
  expect alignment.set_aside() == 6 and is_within(0.01, alignment, every_ten_minutes(1h))
}

test "audio that's lost early gets the first mark set aside, and in the middle is refused" {
  marks = every_ten_minutes(1h)
  after_loss = marks[1..].map(mark => moved(mark, 0, -22_050))
  expect Alignment.new(marks[..1] + after_loss, usual).set_aside() == 0
  expect Alignment.new(marks[..3] + after_loss.last_items(4), usual) fails :inconsistent
}

test "the more wander is allowed, the larger the slip that passes for it" {
  // These are README.md's figures, to the nearest millisecond.
  (wander_ppm, middle_ms, last_ms) = each((0, 4, 5), (10, 7, 11), (100, 34, 65))
  (index, ms) = each((3, middle_ms), (6, last_ms))
  asked = Setup { ..usual, wander_ppm }
  frames = 441 * ms / 10
  expect Alignment.new(with_slip(every_ten_minutes(1h), index, frames - 22), asked).set_aside()
    is none

  alignment = Alignment.new(with_slip(every_ten_minutes(1h), index, frames + 22), asked) catch e {
    expect e is :ambiguous(suspects) and suspects.has(index)
    return
  }

  expect alignment.set_aside() == index
}

test "a slip that passes for wander grows beyond the outermost mark" {
  // This is README.md's example, in which 60 ms becomes 240.
  asked = Setup { ..hour_setup, wander_ppm: 100 }
  alignment = Alignment.new(with_slip(every_ten_minutes(30m), 3, 2646), asked)
  expect alignment.set_aside() is none
  expect (alignment.second_position(48_000 * 3600) / 44.1).is_near(3_600_240.0, 0.1)
}
