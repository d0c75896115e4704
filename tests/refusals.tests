// What the errors say.

import ../alignment { Alignment }
import ../bad_marks { BadMarks }
import ../lockstep { BadChunk }
import ../setup { Setup }
import ./helpers/marking { exact_marks, fast_mark, fast_marks, minute }

test "a refusal of marks says what's wrong" {
  expect "{BadMarks.ambiguous([0, 2])}"
    == "the marks at indexes [0, 2] may be wrong: "
      + "check them, the sample rates, the tolerance and the wander"
  expect "{BadMarks.too_few}" == "it takes good marks at two or more moments to measure the drift"
  expect "{BadMarks.inconsistent}"
    == "the marks disagree: check them, the sample rates, the tolerance and the wander"
  expect "{BadMarks.uncovered(:start, none)}"
    == "the marks don't cover the take: add one nearer the start"
  expect "{BadMarks.uncovered(:both, none)}"
    == "the marks don't cover the take: add one nearer the start and one nearer the end"
  expect "{BadMarks.uncovered(:end, 3)}"
    == "the mark at index 3 was set aside, and the rest don't cover the take: add one nearer the end"
}

fn mentions_the_setup(refusal: BadMarks) -> Bool {
  words = "{refusal}"
  ["the sample rates", "the tolerance", "the wander"].all(setting => words.contains(setting))
}

test "with the rates swapped, the refusal of two good marks mentions the setup" {
  swapped = Setup { first_rate: 44_100, second_rate: 48_000 }
  expect Alignment.new(exact_marks([60s, 3540s]), swapped) fails :ambiguous([0, 1])
  expect mentions_the_setup(:ambiguous([0, 1]))
}

type Minutes = List<u8> where it.size <= 30

test "good marks are never refused as wrong without a mention of the setup" (
  asked: Setup,
  more: Minutes,
) {
  marks = fast_marks([1m, 59m]) + more.map(at => fast_mark(Int(at) * minute))
  _ = Alignment.new(marks, asked) catch e { expect e is :uncovered(_, _) or mentions_the_setup(e) }
}

test "a refusal of a chunk says what's wrong" {
  expect "{BadChunk.bad_sample(3)}" == "the sample at index 3 is NaN, infinite or beyond 1e30"
  expect "{BadChunk.too_long}" == "the track is longer than 1099511627776 frames"
  expect "{BadChunk.already_finished}" == "the track has already been finished"
}
