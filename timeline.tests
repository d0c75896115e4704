const half_to_double = Steps { low: one_frame / 2, high: 2 * one_frame }

test "a timeline goes on from where it was bent" {
  var timeline = Timeline.new(Line { offset: -3 * one_frame, step: one_frame }, half_to_double)
  timeline.bend(10, 2 * one_frame)
  timeline.bend(20, one_frame / 2)
  (frame, second) = each((0, -3), (9, 6), (10, 7), (11, 9), (20, 27), (22, 28), (1020, 527))
  expect timeline.position(frame) == second * one_frame
  expect timeline.frames_before(second) == frame
}

type Frames = Int where 1 <= it <= 20

test "a timeline agrees with adding up its steps" (stretches: List<(Frames, u8)>) {
  var timeline = Timeline.new(Line { offset: 0, step: one_frame }, half_to_double)
  var positions: List<Int> = [0]
  for (frames, speed) in stretches {
    step = one_frame / 2 + Int(speed) * one_frame / 170
    timeline.bend(positions.size - 1, step)
    for _ in 0..frames { positions.push(positions[positions.size - 1] + step) }
  }

  for frame, position in positions { expect timeline.position(frame) == position }
  for second in -1..=positions[positions.size - 1] / one_frame {
    expect timeline.frames_before(second) == positions.count(at => at < second * one_frame)
  }
}
