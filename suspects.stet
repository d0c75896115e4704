// Finds the marks that could have slipped, when the marks disagree.
//
// The rule comes first, then what follows from it, and then the search that's proved to match it.

import ./agreement {
  agree, agreement_is_exact, can_be_explained, could_be_slowest, cover_two_moments, explains,
  find_clash,
}
import ./bad_marks { BadMarks }
import ./fit { Mark, have_a_real_size }
import ./setup { Setup }
import ./timeline { Frame, Timeline }

// The marks that are kept if the one at this index is set aside with its copies, or if none is.
pub spec fn all_but(marks: [Mark], set_aside: Int?) -> [Mark] {
  if set_aside is some(index) and 0 <= index < marks.size {
    marks.filter(mark => mark != marks[index])
  } else {
    marks
  }
}

// Whether the other marks would make sense if this one and its copies were the only slip.
spec fn could_slip_alone(slip: Mark, marks: [Mark], setup: Setup) -> Bool {
  can_be_explained(marks.filter(mark => mark != slip), setup)
}

// Whether these marks are of one moment, and the others would make sense if they were all slips,
// though not if just one of them were.
spec fn could_slip_together(slips: [Mark], marks: [Mark], setup: Setup) -> Bool {
  (every slip in slips { marks.has(slip) and not could_slip_alone(slip, marks, setup) })
    and not cover_two_moments(slips, setup)
    and can_be_explained(marks.filter(mark => not slips.has(mark)), setup)
}

spec fn could_slip_with_others(slip: Mark, marks: [Mark], setup: Setup) -> Bool {
  any slips: List<Mark> { slips.has(slip) and could_slip_together(slips, marks, setup) }
}

spec fn is_first_copy(index: Int, marks: [Mark]) -> Bool {
  every earlier in 0..index { marks[earlier] != marks[index] }
}

// Whether a mark is a suspect, if the marks disagree. Slips of one moment are only suspected where
// a lone mark would otherwise take the blame. A mark that's repeated goes by its first index.
pub spec fn could_be_slip(index: Int, marks: [Mark], setup: Setup) -> Bool {
  is_first_copy(index, marks)
    and (could_slip_alone(marks[index], marks, setup)
      or (could_slip_with_others(marks[index], marks, setup)
        and any mark in marks { could_slip_alone(mark, marks, setup) }))
}

// Whether this is the one mark that could be the slip.
pub spec fn is_only_suspect(slip: Int, marks: [Mark], setup: Setup) -> Bool {
  every index in 0..marks.size { could_be_slip(index, marks, setup) == (index == slip) }
}

// Whether these are the indexes of all the marks that could be the slip, in order, and no others.
pub spec fn are_the_suspects(suspects: [Size], marks: [Mark], setup: Setup) -> Bool {
  (every suspect in suspects {
    suspect < marks.size and could_be_slip(suspect, marks, setup)
  })
    and (every index in 0..marks.size {
      if could_be_slip(index, marks, setup) { suspects.has(index) }
    })
    and every at in 1..suspects.size { suspects[at - 1] < suspects[at] }
}

// If slips of one moment make the marks disagree, and there's any suspect, then a slip is one.
pub proof fn a_slip_is_a_suspect(marks: [Mark], setup: Setup, truth: Timeline, slips: [Mark]) {
  require have_a_real_size(marks)
  require explains(truth, marks.filter(mark => not slips.has(mark)), setup)
  require not cover_two_moments(slips, setup)
  claim if slips.size <= 1 or any index in 0..marks.size { could_be_slip(index, marks, setup) } {
    can_be_explained(marks, setup)
      or any index, mark in marks { slips.has(mark) and could_be_slip(index, marks, setup) }
  }

  if marks.find_where(mark => slips.has(mark) and could_slip_alone(mark, marks, setup))
      is some(lone) {
    // Either one of the slips is a suspect alone,
    prove could_be_slip(lone, marks, setup)
  } else if marks.find_where(mark => slips.has(mark)) is some(joint) {
    // or none is, and then they could have slipped together.
    given = marks.filter(mark => slips.has(mark))
    prove explains(truth, marks.filter(mark => not given.has(mark)), setup)
    prove could_slip_together(given, marks, setup)
    prove is_first_copy(joint, marks) and could_slip_with_others(marks[joint], marks, setup)
    prove if slips.size <= 1 {
      explains(truth, marks.filter(mark => mark != marks[joint]), setup)
    }
  }
}

// If the marks agree, then they do without any one of them, and so none is the only suspect.
pub proof fn agreement_singles_out_no_mark(marks: [Mark], setup: Setup) {
  require cover_two_moments(marks, setup)
  claim if can_be_explained(marks, setup) {
    every slip in 0..marks.size { not is_only_suspect(slip, marks, setup) }
  }

  if can_be_explained(marks, setup) and marks.find_where(mark => mark != marks[0]) is some(other) {
    prove could_be_slip(0, marks, setup)
    prove could_be_slip(other, marks, setup)
  }
}

// Setting a mark aside leaves two moments. If the rest were of one, they'd be suspects too.
pub proof fn one_moment_outvotes_no_mark(slip: Size, marks: [Mark], setup: Setup) {
  require have_a_real_size(marks),
    slip < marks.size,
    cover_two_moments(marks, setup),
    is_only_suspect(slip, marks, setup)
  claim cover_two_moments(all_but(marks, slip), setup)

  // Without the rest, there are only copies of one mark, and those agree.
  rest = all_but(marks, slip)
  copies = marks.filter(mark => not rest.has(mark))
  prove could_be_slowest(setup.plausible_steps().low, copies, setup)
  agreement_is_exact(copies, setup)
  prove every mark in rest {
    not could_slip_alone(mark, marks, setup) and not could_slip_with_others(mark, marks, setup)
  } by {
    if marks.find(mark) is some(index) {
      prove is_first_copy(index, marks) and not could_be_slip(index, marks, setup)
    }
  }

  prove rest.size > 0 and rest.has(rest[0]) and not could_slip_with_others(rest[0], marks, setup)
}

// Returns the index of the only suspect, or none if the marks all agree.
pub fn find_slip(marks: [Mark], setup: Setup) -> Size? fails BadMarks {
  claim can_be_explained(marks, setup) == (succeeds and result is none)
  claim if succeeds and result is some(slip) {
    slip < marks.size
      and could_be_slip(slip, marks, setup)
      and can_be_explained(all_but(marks, slip), setup)
  }

  claim if not can_be_explained(marks, setup) {
    every slip in 0..marks.size {
      (succeeds and result == slip) == is_only_suspect(slip, marks, setup)
    }
  }

  claim never fails :too_few | :uncovered(_, _)
  claim if fails :ambiguous(named) { named.size >= 2 and are_the_suspects(named, marks, setup) }
  claim if fails :inconsistent {
    every index in 0..marks.size { not could_be_slip(index, marks, setup) }
  }

  clash = find_clash(marks, setup) else return none
  alone = lone_suspects(marks, clash, setup)
  if alone.is_empty() { fail :inconsistent }

  // A lone suspect is always named, so no other kind is ever set aside.
  prove marks.find(alone.keys()[0]) is some(lone)
    and could_slip_alone(marks[lone], marks, setup)
    and could_be_slip(lone, marks, setup)
  suspects = first_indexes(marks, alone.union(joint_suspects(marks, clash, alone, setup)))
  prove are_the_suspects(suspects, marks, setup)
  prove if suspects.size > 1 {
    suspects[0] < suspects[1]
      and could_be_slip(suspects[0], marks, setup)
      and could_be_slip(suspects[1], marks, setup)
  }

  [index] = suspects else fail :ambiguous(suspects)
  index
}

// Returns each mark that the others agree without.
fn lone_suspects(marks: [Mark], clash: [Mark], setup: Setup) -> Set<Mark> {
  proved require every mark in clash { marks.has(mark) }
  claim every mark: Mark {
    result.has(mark) == (marks.has(mark) and could_slip_alone(mark, marks, setup))
  }

  var suspects = Set<Mark>()
  for index, mark in marks {
    invariant every done: Mark {
      suspects.has(done) == (marks[..index].has(done) and could_slip_alone(done, marks, setup))
    }

    is_repeat = marks[..index].has(mark)
    if not is_repeat and agree_without(Set.of([mark]), marks, clash, setup) { suspects.add(mark) }
  }

  suspects
}

// Returns the marks that aren't suspects alone, but are with others of the same moment. A hand
// seldom hits the same frame twice, so these could be one slip that was marked again.
fn joint_suspects(marks: [Mark], clash: [Mark], alone: Set<Mark>, setup: Setup) -> Set<Mark> {
  proved require every mark in clash { marks.has(mark) }
  proved require every mark in marks { alone.has(mark) == could_slip_alone(mark, marks, setup) }
  claim every mark: Mark {
    result.has(mark) == could_slip_with_others(mark, marks, setup)
  }

  frames = Set.of(marks.map(mark => mark.first)).keys()
  var suspects = Set<Mark>()
  for index, from in frames {
    invariant every mark: Mark {
      if suspects.has(mark) { could_slip_with_others(mark, marks, setup) }
    }

    invariant every slips: List<Mark> {
      every done in frames[..index] {
        if could_slip_together(slips, marks, setup)
            and lie_between(slips, done, done + setup.moment_frames()) {
          every slip in slips { suspects.has(slip) }
        }
      }
    }

    // Leaving out more marks never makes the rest disagree, so only whole moments are tried.
    to = from + setup.moment_frames()
    moment = Set.of(marks.filter(mark => from <= mark.first <= to and not alone.has(mark)))
    proof a_moment_stands_for_its_parts(moment, from, marks, setup)
    if agree_without(moment, marks, clash, setup) { suspects.add_all(moment) }
  }

  prove every slips: List<Mark> {
    if could_slip_together(slips, marks, setup) {
      every slip in slips { suspects.has(slip) }
    }
  } by {
    if slips.min_by(slip => slip.first) is some(earliest) { prove frames.has(earliest.first) }
  }

  suspects
}

spec fn lie_between(marks: [Mark], from: Int, to: Int) -> Bool {
  every mark in marks { from <= mark.first <= to }
}

// Some marks of a moment could have slipped together just if all of them could.
proof fn a_moment_stands_for_its_parts(
  moment: Set<Mark>,
  from: Frame,
  marks: [Mark],
  setup: Setup,
) {
  spec to = from + setup.moment_frames()
  spec rest = marks.filter(mark => not moment.has(mark))

  require every mark: Mark {
    moment.has(mark)
      == (marks.has(mark) and from <= mark.first <= to and not could_slip_alone(mark, marks, setup))
  }

  claim if can_be_explained(rest, setup) {
    every mark: Mark {
      if moment.has(mark) { could_slip_with_others(mark, marks, setup) }
    }
  }

  claim every slips: List<Mark> {
    if could_slip_together(slips, marks, setup) and lie_between(slips, from, to) {
      can_be_explained(rest, setup) and every slip in slips { moment.has(slip) }
    }
  }

  if can_be_explained(rest, setup) { prove could_slip_together(moment.keys(), marks, setup) }
}

// Returns whether the marks agree without these slips. `clash` is a few of the marks that disagree,
// and trying those first rules out most slips without comparing every pair.
fn agree_without(slips: Set<Mark>, marks: [Mark], clash: [Mark], setup: Setup) -> Bool {
  proved require every mark in clash { marks.has(mark) }
  claim result == can_be_explained(marks.filter(mark => not slips.has(mark)), setup)

  agree(clash.filter(mark => not slips.has(mark)), setup)
    and agree(marks.filter(mark => not slips.has(mark)), setup)
}

// Returns the index at which each of the wanted marks first appears, in order.
fn first_indexes(marks: [Mark], wanted: Set<Mark>) -> List<Size> {
  claim every index in result {
    index < marks.size and is_first_copy(index, marks) and wanted.has(marks[index])
  }

  claim every index, mark in marks {
    if is_first_copy(index, marks) and wanted.has(mark) { result.has(index) }
  }

  claim every at in 1..result.size { result[at - 1] < result[at] }

  var indexes = List<Size>()
  for index, mark in marks {
    invariant every found in indexes {
      found < index and is_first_copy(found, marks) and wanted.has(marks[found])
    }

    if wanted.has(mark) and not marks[..index].has(mark) { indexes.push(index) }
  }

  indexes
}

// A mark's copies go with it, or a slip that was given twice would vouch for itself.
pub fn without(marks: [Mark], index: Size) -> List<Mark> {
  require index < marks.size
  claim result == all_but(marks, index)

  marks.filter(mark => mark != marks[index])
}
