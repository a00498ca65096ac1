// For `apply_partly`, leaves out the fixes that go with one that's left out. neighbors.stet says
// which fixes each would take with it.

part of cleancopy

// Sifts the fixes, but makes none that a left-out one takes with it. `taken` has the indexes of
// those that each would take. It also makes either all those that add or remove a line break, or
// none. A line that moved is found as a deletion and an insertion, and making only one would lose
// it or double it.
fn Document.sift_together(self, plans: [Plan], taken: [IndexRange]) -> Selection {
  proved require are_for(@layout.view, plans),
    every plan in plans { plan.fix.span.fits(@layout.view) }
  proved require neighbors.are_groups(taken, plans.size)
  claim result.verdicts.size == plans.size and @is_result(result, plans)

  // The fixes that have line breaks are all made, or all left out.
  claim every i, plan in plans {
    every j, other in plans {
      if plan.has_line_break(@layout.view) and other.has_line_break(@layout.view) {
        (result.verdicts[i] is none) == (result.verdicts[j] is none)
      }
    }
  }

  // No fix is made that a left-out one takes with it.
  claim are_taken_along(taken, result.verdicts)

  // Any other fix is only left out for a fault of its own, or in a group that a left-out one takes.
  claim every i, plan in plans {
    plan.has_line_break(@layout.view)
      or @is_fair(plans, @sure_failures(plans)[i], result.verdicts[..i], result.verdicts[i])
      or is_in_lost_group(taken, result.verdicts, i)
  }

  // There it's listed as taken along, or for a fault that it had when it was tried.
  claim every i, plan in plans {
    plan.has_line_break(@layout.view)
      or result.verdicts[i] == :taken_along
      or @was_fair(plans, @sure_failures(plans)[i], i, result.verdicts[i])
  }

  var barred = @sure_failures(plans)
  spec at_first = barred
  lines = plans.map(plan => plan.has_line_break(@view()))
  prove every i, plan in plans { lines[i] == plan.has_line_break(@layout.view) }
  if is_half_made(lines, barred) { barred = barring_lines(lines, barred, barred) }

  // Each round bars more fixes. The others may fare differently then, so they're judged again.
  loop {
    // Apart from the line breaks, a fix is only barred if it must fail or is in a group that's
    // lost.
    invariant barred.size == plans.size
    invariant every i, is_line in lines {
      is_line or barred[i] == at_first[i] or is_in_lost_group(taken, barred, i)
    }

    invariant every i, is_line in lines {
      is_line
        or barred[i] == at_first[i]
        or barred[i] == :taken_along
        or (barred[i] is not none and @was_fair(plans, at_first[i], i, barred[i]))
    }

    decreases barred.count(bar => bar is none)

    spec earlier = barred
    tried = @sift(plans, barred)
    if is_half_made(lines, tried.verdicts) {
      barred = barring_lines(lines, tried.verdicts, barred)
    } else {
      barred = barring_taken(taken, tried.verdicts, barred) else return tried
    }

    // A fix that was made is barred now, and none that was barred is free, so the rounds end.
    prove bars_a_made_one(tried.verdicts, barred)
    proof fewer_are_free(earlier, tried.verdicts, barred)
    prove barred.count(bar => bar is none) < earlier.count(bar => bar is none)
  }
}

// Whether some of the fixes that have line breaks are made, and some aren't.
fn is_half_made(lines: [Bool], verdicts: [Verdict]) -> Bool {
  proved require verdicts.size == lines.size
  claim if result { has_made_line(lines, verdicts) }
  claim result or every i, is_line in lines {
    every j, is_other in lines {
      not (is_line and is_other) or (verdicts[i] is none) == (verdicts[j] is none)
    }
  }

  (any index, is_line in lines { is_line and verdicts[index] is none })
    and any index, is_line in lines { is_line and verdicts[index] is not none }
}

// Bars every fix that has a line break too. One that's already left out keeps its reason.
fn barring_lines(lines: [Bool], verdicts: [Verdict], barred: [Verdict]) -> List<Verdict> {
  proved require verdicts.size == lines.size, barred.size == lines.size
  claim result.size == lines.size
  claim every i, is_line in lines {
    if is_line { result[i] is not none } else { result[i] == barred[i] }
  }

  claim if has_made_line(lines, verdicts) { bars_a_made_one(verdicts, result) }

  List.filled_by(lines.size, index => if lines[index] {
    verdicts[index] else Reason.may_be_move
  } else {
    barred[index]
  })
}

// Bars all that a left-out fix takes with it too, or returns none if none of that was made. One
// that's already left out keeps its reason.
fn barring_taken(taken: [IndexRange], verdicts: [Verdict], barred: [Verdict]) -> List<Verdict>? {
  proved require neighbors.are_groups(taken, verdicts.size), barred.size == verdicts.size
  claim if result is some(more) {
    bars_only_taken(taken, verdicts, barred, more) and bars_a_made_one(verdicts, more)
  } else {
    are_taken_along(taken, verdicts)
  }

  var more = copy barred, is_needed = false, seen = IndexRange { start: 0, end: 0 }
  for index, group in taken {
    // Until it finds a fix to bar, all that the left-out ones so far take is left out already.
    invariant if is_needed {
      bars_a_made_one(verdicts, more)
    } else {
      are_left_out(verdicts, seen)
        and every j in 0..index { verdicts[j] is none or are_left_out(verdicts, taken[j]) }
    }

    // Many fixes in a row can take the same long run, which is only gone through once.
    if verdicts[index] is none or (seen.start <= group.start and group.end <= seen.end) { continue }

    seen = group
    if any i in group.start..group.end { verdicts[i] is none } {
      for i in group.start..group.end { more[i] = verdicts[i] else Reason.taken_along }
      is_needed = true
    }
  }

  if is_needed { more } else { none }
}

// Whether the fix at this index would deserve the verdict, after some verdicts for those before it.
spec fn Document.was_fair(
  self,
  plans: [Plan],
  barred: Verdict,
  index: Int,
  verdict: Verdict,
) -> Bool {
  any earlier: List<Verdict> {
    earlier.size == index and @is_fair(plans, barred, earlier, verdict)
  }
}

// Whether each fix that's left out has taken all that it should with it.
spec fn are_taken_along(taken: [IndexRange], verdicts: [Verdict]) -> Bool {
  taken.size == verdicts.size
    and every j, verdict in verdicts { verdict is none or are_left_out(verdicts, taken[j]) }
}

spec fn are_left_out(verdicts: [Verdict], group: IndexRange) -> Bool {
  group.end <= verdicts.size and every i in group.start..group.end { verdicts[i] is not none }
}

// Whether the fix at this index is one of several that are all left out, and that one of them
// takes.
spec fn is_in_lost_group(taken: [IndexRange], verdicts: [Verdict], index: Int) -> Bool {
  any group in taken {
    group.start <= index < group.end
      and group.end - group.start > 1
      and are_left_out(verdicts, group)
  }
}

spec fn bars_only_taken(
  taken: [IndexRange],
  verdicts: [Verdict],
  barred: [Verdict],
  more: [Verdict],
) -> Bool {
  more.size == verdicts.size and barred.size == verdicts.size and every i, bar in more {
    bar == barred[i]
      or (bar == (verdicts[i] else Reason.taken_along) and is_in_lost_group(taken, more, i))
  }
}

spec fn has_made_line(lines: [Bool], verdicts: [Verdict]) -> Bool {
  verdicts.size == lines.size and any i, is_line in lines { is_line and verdicts[i] is none }
}

spec fn bars_a_made_one(verdicts: [Verdict], barred: [Verdict]) -> Bool {
  barred.size == verdicts.size
    and any i, verdict in verdicts { verdict is none and barred[i] is not none }
}
