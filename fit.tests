import ./tests/helpers/marking { textbook_step, to_marks }
import ./timeline { max_frames }

const near_one = Steps { low: one_frame - one_frame / 1000, high: one_frame + one_frame / 1000 }

const ten_frames = 10 * one_frame

fn agree(pairs: [(Int, Int)], wander: Wander = 0) -> Bool {
  compare_pairs(to_marks(pairs), near_one, wander, ten_frames) is :agree(_)
}

fn fitted(pairs: [(Int, Int)]) -> Line {
  marks = to_marks(pairs)
  slowest_steps = compare_pairs(marks, near_one, 0, ten_frames).slowest_steps()
    else panic("the marks should agree")
  best_line(marks, slowest_steps, ten_frames)
}

test "a middle mark may be twice the slack from the line through its neighbors" {
  expect agree([(0, 0), (65_536, 65_556), (131_072, 131_072)])
  expect not agree([(0, 0), (65_536, 65_557), (131_072, 131_072)])
}

test "marks that need an implausible speed disagree" {
  expect agree([(0, 0), (100_000, 100_119)]) and agree([(0, 0), (100_000, 99_881)])
  expect not agree([(0, 0), (100_000, 100_121)]) and not agree([(0, 0), (100_000, 99_879)])
}

test "two marks of one moment have to be close" {
  expect agree([(500, 700), (500, 720)])
  expect not agree([(500, 700), (500, 721)])
}

test "a wander lets a middle mark be further from the line through its neighbors" {
  // Half of this wander makes 8 frames in 65,536.
  sign = each(-1, 1)
  expect agree([(0, 0), (65_536, 65_536 + sign * 28), (131_072, 131_072)], one_frame / 4096)
  expect not agree([(0, 0), (65_536, 65_536 + sign * 29), (131_072, 131_072)], one_frame / 4096)
}

test "the wander limits the whole take, and not each bend" {
  // Each gap is 256 frames longer than the one before, which takes the whole wander.
  pairs: List<(Int, Int)> = [
    (0, 0),
    (1 << 20, 1 << 20),
    (2 << 20, (2 << 20) + 256),
    (3 << 20, (3 << 20) + 768),
  ]
  expect agree(pairs[..3], one_frame / 4096) and agree(pairs[1..], one_frame / 4096)
  expect not agree(pairs, one_frame / 4096)
}

test "no wander lets a timeline jump" {
  expect not agree([(500, 700), (500, 721)], one_frame / 1000)
}

test "exact marks give the exact line, in any order" {
  expected = Line { offset: -100 * one_frame, step: one_frame + one_frame / 4096 }
  expect fitted([(4096, 3997), (8192, 8094), (40_960, 40_870)]) == expected
  expect fitted([(40_960, 40_870), (4096, 3997), (8192, 8094)]) == expected
}

test "errors in the marks are averaged" {
  line = fitted([(0, 103), (10_000, 10_097), (20_000, 20_097), (30_000, 30_103)])
  expect line == Line { offset: 100 * one_frame, step: one_frame }
}

test "the line is moved to reach a mark that least squares would miss" {
  line = fitted([(0, 0), (10_000, 10_000), (20_000, 20_018), (30_000, 30_000), (40_000, 40_000)])
  expect line == Line { offset: 8 * one_frame, step: one_frame }
}

type Roughness = Int where -50 <= it <= 50

test "a few marks show any disagreement" (rough: List<(u8, Roughness)>, wanders: Bool) {
  marks = rough.map(((at, late)) => Mark { first: 1000 * at, second: 1000 * at + 50 + late / 3 })
  wander = if wanders { one_frame / 4096 } else { 0 }
  if compare_pairs(marks, near_one, wander, ten_frames) is :clash(clash) {
    expect compare_pairs(clash, near_one, wander, ten_frames) is :clash(_)
  }
}

test "the fit is least squares, wherever the marks are" (rough: [(u16, Roughness); 5], far: Bool) {
  from = if far { max_frames - (1 << 30) } else { 0 }
  marks = ([(u16(0), 0), (u16(65_535), 0)] + rough.map(((at, late)) => (at, Int(late)))).map(
    ((at, late)) => Mark { first: from + 1000 * at, second: from + 1000 * at + 99 + late }
  )

  // This is wide enough that the fit never has to be moved.
  slack = 1000 * one_frame
  slowest_steps =
    compare_pairs(marks, near_one, 0, slack).slowest_steps() else panic("the marks should agree")
  line = best_line(marks, slowest_steps, slack)
  expect (line.step - textbook_step(marks)).abs() <= 1

  // The errors cancel, apart from rounding.
  errors = marks.sum(mark => line.position(mark.first) - i128(mark.second) * one_frame)
  expect errors.abs() < marks.size
}
