// Decides which of some fixes are made.

part of cleancopy

// Why a fix is left out, or none if it's made. A list of these is for the first so many fixes.
type Verdict = Reason?

// Each fix that fails has the original read again. So once this many with the same old and new text
// have, later ones like them aren't tried.
const failure_limit = 10

// Makes as many of the fixes as it can. Each round tries all that are left, and if they fail, finds
// one to leave out. That settles it and those before it. A fix that's `barred` isn't tried.
fn Document.sift(self, plans: [Plan], barred: [Verdict]) -> Selection {
  proved require are_for(@layout.view, plans), barred.size == plans.size
  claim result.verdicts.size == plans.size and @is_result(result, plans)
  claim @are_fair(plans, barred, result.verdicts)
  claim every i, bar in barred { bar is none or result.verdicts[i] is not none }

  var settled = List<Verdict>()
  loop {
    // The settled fixes that are made work together, and the other settled ones deserve to be left
    // out.
    invariant are_allowed(@layout.view, plans, settled)
      and @why_plans_fail(chosen_plans(plans, settled)) is none
    invariant @are_fair(plans, barred, settled)
    decreases plans.size - settled.size

    verdicts = @presumed(plans, barred, settled)
    return @try_verdicts(plans, verdicts) catch setback {
      settled = @through_culprit(plans, barred, verdicts, settled.size, setback)
      continue
    }
  }
}

// Sifts the fixes, but makes none that a left-out one takes with it. `taken` has the indexes of
// those that each would take. It also makes either all those that add or remove a line break, or
// none. A line that moved is found as a deletion and an insertion, and making only one would lose
// it or double it.
fn Document.sift_together(self, plans: [Plan], taken: [IndexRange]) -> Selection {
  proved require are_for(@layout.view, plans),
    every plan in plans { plan.fix.span.fits(@layout.view) }
  proved require neighbors.are_groups(taken, plans.size)
  claim result.verdicts.size == plans.size and @is_result(result, plans)

  // The fixes that have line breaks are all made, or all left out.
  claim every i, plan in plans {
    every j, other in plans {
      if plan.has_line_break(@layout.view) and other.has_line_break(@layout.view) {
        (result.verdicts[i] is none) == (result.verdicts[j] is none)
      }
    }
  }

  // No fix is made that a left-out one takes with it.
  claim are_taken_along(taken, result.verdicts)

  // Any other fix is only left out for a fault of its own, or in a group that a left-out one takes.
  claim every i, plan in plans {
    plan.has_line_break(@layout.view)
      or @is_fair(plans, @sure_failures(plans)[i], result.verdicts[..i], result.verdicts[i])
      or is_in_lost_group(taken, result.verdicts, i)
  }

  // There it's listed as taken along, or for a fault that it had when it was tried.
  claim every i, plan in plans {
    plan.has_line_break(@layout.view)
      or result.verdicts[i] == :taken_along
      or @was_fair(plans, @sure_failures(plans)[i], i, result.verdicts[i])
  }

  var barred = @sure_failures(plans)
  spec at_first = barred
  lines = plans.map(plan => plan.has_line_break(@view()))
  prove every i, plan in plans { lines[i] == plan.has_line_break(@layout.view) }
  if is_half_made(lines, barred) { barred = barring_lines(lines, barred, barred) }

  // Each round bars more fixes. The others may fare differently then, so they're judged again.
  loop {
    // Apart from the line breaks, a fix is only barred if it must fail or is in a group that's
    // lost.
    invariant barred.size == plans.size
    invariant every i, is_line in lines {
      is_line or barred[i] == at_first[i] or is_in_lost_group(taken, barred, i)
    }

    invariant every i, is_line in lines {
      is_line
        or barred[i] == at_first[i]
        or barred[i] == :taken_along
        or (barred[i] is not none and @was_fair(plans, at_first[i], i, barred[i]))
    }

    decreases barred.count(bar => bar is none)

    spec earlier = barred
    tried = @sift(plans, barred)
    if is_half_made(lines, tried.verdicts) {
      barred = barring_lines(lines, tried.verdicts, barred)
    } else {
      barred = barring_taken(taken, tried.verdicts, barred) else return tried
    }

    // A fix that was made is barred now, and none that was barred is free, so the rounds end.
    prove bars_a_made_one(tried.verdicts, barred)
    proof fewer_are_free(earlier, tried.verdicts, barred)
    prove barred.count(bar => bar is none) < earlier.count(bar => bar is none)
  }
}

// Whether some of the fixes that have line breaks are made, and some aren't.
fn is_half_made(lines: [Bool], verdicts: [Verdict]) -> Bool {
  proved require verdicts.size == lines.size
  claim if result { has_made_line(lines, verdicts) }
  claim result or every i, is_line in lines {
    every j, is_other in lines {
      not (is_line and is_other) or (verdicts[i] is none) == (verdicts[j] is none)
    }
  }

  (any index, is_line in lines { is_line and verdicts[index] is none })
    and any index, is_line in lines { is_line and verdicts[index] is not none }
}

// Bars every fix that has a line break too. One that's already left out keeps its reason.
fn barring_lines(lines: [Bool], verdicts: [Verdict], barred: [Verdict]) -> List<Verdict> {
  proved require verdicts.size == lines.size, barred.size == lines.size
  claim result.size == lines.size
  claim every i, is_line in lines {
    if is_line { result[i] is not none } else { result[i] == barred[i] }
  }

  claim if has_made_line(lines, verdicts) { bars_a_made_one(verdicts, result) }

  List.filled_by(lines.size, index => if lines[index] {
    verdicts[index] else Reason.may_be_move
  } else {
    barred[index]
  })
}

// Bars all that a left-out fix takes with it too, or returns none if none of that was made. One
// that's already left out keeps its reason.
fn barring_taken(taken: [IndexRange], verdicts: [Verdict], barred: [Verdict]) -> List<Verdict>? {
  proved require neighbors.are_groups(taken, verdicts.size), barred.size == verdicts.size
  claim if result is some(more) {
    bars_only_taken(taken, verdicts, barred, more) and bars_a_made_one(verdicts, more)
  } else {
    are_taken_along(taken, verdicts)
  }

  var more = copy barred, is_needed = false, seen = IndexRange { start: 0, end: 0 }
  for index, group in taken {
    // Until it finds a fix to bar, all that the left-out ones so far take is left out already.
    invariant if is_needed {
      bars_a_made_one(verdicts, more)
    } else {
      are_left_out(verdicts, seen)
        and every j in 0..index { verdicts[j] is none or are_left_out(verdicts, taken[j]) }
    }

    // Many fixes in a row can take the same long run, which is only gone through once.
    if verdicts[index] is none or (seen.start <= group.start and group.end <= seen.end) { continue }

    seen = group
    if any i in group.start..group.end { verdicts[i] is none } {
      for i in group.start..group.end { more[i] = verdicts[i] else Reason.taken_along }
      is_needed = true
    }
  }

  if is_needed { more } else { none }
}

// Bars the fixes that change locked text, or have a swap that would reorder tags. Finding each of
// them by a search would be far slower.
fn Document.sure_failures(self, plans: [Plan]) -> List<Verdict> {
  proved require are_for(@layout.view, plans)

  plans.map(plan => if plan.is_locked(@layout) {
    :locked
  } else if plan.reorders_tags() {
    :changes_markup
  } else {
    none
  })
}

// Adds verdicts for the rest of the fixes, supposing that each will work if it's tried.
fn Document.presumed(self, plans: [Plan], barred: [Verdict], settled: [Verdict]) -> List<Verdict> {
  spec view = @layout.view
  proved require are_for(view, plans), barred.size == plans.size, are_allowed(view, plans, settled)
  proved require @are_fair(plans, barred, settled)
  claim result.size == plans.size and result[..settled.size] == settled
  claim are_allowed(view, plans, result) and @are_fair(plans, barred, result)
  claim every i in settled.size..result.size {
    result[i] is none
      or result[i] == barred[i]
      or result[i] is some(:bad_span | :overlaps | :untried)
  }

  var verdicts = List<Verdict>(), reach = 0, failures = Map<(Str, Str), Int>()
  for index, plan in plans {
    invariant verdicts.size == index and reach == reach_of(plans, verdicts)
    invariant are_allowed(view, plans, verdicts) and @are_fair(plans, barred, verdicts)
    invariant every texts: (Str, Str) {
      (failures.get(texts) else 0) == failure_count(view, plans, verdicts, texts)
    }

    prove index >= settled.size or verdicts == settled[..index]
    verdict = if index < settled.size {
      settled[index]
    } else if (why_span_fails(@view(), plan, reach) else barred[index]) is some(reason) {
      reason
    } else if failures.get(plan.texts(@view())) is some(count) and count >= failure_limit {
      Reason.untried
    } else {
      none
    }

    if verdict is none { reach = plan.fix.span.end }
    if was_tried_in_vain(plan, verdict) { failures.increment(plan.texts(@view())) }
    proof fair_push(self, plans, barred, verdicts, verdict)
    verdicts.push(verdict)
  }

  verdicts
}

// A fix that's barred costs almost nothing, so it's no reason to give up on others.
fn was_tried_in_vain(plan: Plan, verdict: Verdict) -> Bool {
  verdict is some(:cannot_escape | :unreadable | :changes_markup | :changes_view)
    and not plan.reorders_tags()
}

// Why a fix can't even be tried. `reach` is where the last fix that's made ends. An insertion comes
// before any other fix that starts at its point, so only the starts need comparing.
fn why_span_fails(view: Str, plan: Plan, reach: Size) -> Verdict {
  if not plan.fix.span.fits(view) { return :bad_span }
  if plan.fix.span.start < reach { :overlaps } else { none }
}

// The first `settled` verdicts work, and all of them together don't. This finds a fix that fails
// although those before it work, and returns the verdicts up to its own.
fn Document.through_culprit(
  self,
  plans: [Plan],
  _barred: [Verdict],
  verdicts: [Verdict],
  settled: Size,
  setback: Setback,
) -> List<Verdict> {
  proved require are_allowed(@layout.view, plans, verdicts),
    settled <= verdicts.size,
    are_allowed(@layout.view, plans, verdicts[..settled])
  proved require @why_plans_fail(chosen_plans(plans, verdicts[..settled])) is none
  proved require @why_plans_fail(chosen_plans(plans, verdicts)) == setback.reason
  proved require @are_fair(plans, _barred, verdicts)
  claim @are_fair(plans, _barred, result)
  claim settled < result.size and are_allowed(@layout.view, plans, result)
  claim @why_plans_fail(chosen_plans(plans, result)) is none

  likely = likely_counts(plans, verdicts, setback.at)
  var working = settled, failing = verdicts.size, reason = setback.reason
  while failing - working > 1 {
    // The culprit is between a count that works and one that fails.
    invariant settled <= working < failing <= verdicts.size
    invariant @why_plans_fail(chosen_plans(plans, verdicts[..working])) is none
    invariant @why_plans_fail(chosen_plans(plans, verdicts[..failing])) == reason

    count = likely.first_where(guess => working < guess < failing)
      else (working + (failing - working) / 2)
    proof prefix_is_allowed(@layout.view, plans, verdicts, count)
    if @why_plans_fail(chosen_plans(plans, verdicts[..count])) is some(why) {
      failing = count
      reason = why
    } else {
      working = count
    }
  }

  var found = copy verdicts[..working]
  prove passed(plans, verdicts[..failing]) == passed(plans, found) + [plans[working]]
  found.push(reason)
  prove passed(plans, found) == passed(plans, verdicts[..working])
  found
}

// Each try reads the whole original again, so the search starts around the last fix before `at`, in
// the view that the fixes give. If the fault is somewhere else, that only wastes a few tries.
fn likely_counts(plans: [Plan], verdicts: [Verdict], at: Size) -> [Int; 4] {
  proved require verdicts.size <= plans.size

  var suspect = 0, growth: i128 = 0
  for index, verdict in verdicts {
    if verdict is not none { continue }

    fix = plans[index].fix
    if fix.span.start + growth > at { break }
    suspect = index
    growth += fix.text.size - fix.span.size()
  }

  [suspect + 1, suspect, suspect + 2, suspect - 1]
}

// The fixes that the verdicts don't leave out.
fn chosen_plans(plans: [Plan], verdicts: [Verdict]) -> List<Plan> {
  proved require verdicts.size <= plans.size
  claim result == passed(plans, verdicts)

  var found = List<Plan>()
  for index, verdict in verdicts {
    if verdict is none { found.push(plans[index]) }
  }

  found
}

spec fn Document.are_fair(self, plans: [Plan], barred: [Verdict], verdicts: [Verdict]) -> Bool {
  verdicts.size <= barred.size
    and every i, verdict in verdicts { @is_fair(plans, barred[i], verdicts[..i], verdict) }
}

// Whether the next fix deserves this verdict. It's left out if its span is bad, if it starts before
// the last one that's made ends, if it's barred, or if ten like it have failed. Otherwise it's only
// left out for the reason that it fails for, when it's added to the earlier ones that are made.
spec fn Document.is_fair(
  self,
  plans: [Plan],
  barred: Verdict,
  earlier: [Verdict],
  verdict: Verdict,
) -> Bool {
  plan = plans.get(earlier.size) else return false
  if not plan.fix.span.fits(@layout.view) { return verdict == :bad_span }
  if plan.fix.span.start < reach_of(plans, earlier) { return verdict == :overlaps }
  if barred is not none { return verdict == barred }
  if failure_count(@layout.view, plans, earlier, plan.texts(@layout.view)) >= 10 {
    return verdict == :untried
  }

  added = passed(plans, earlier) + [plan]
  verdict is none
    or (added.size <= Size.max_items()
      and can_combine(@layout.view, added)
      and @why_plans_fail(added) == verdict)
}

// How many fixes with this old and new text were tried, and failed.
spec fn failure_count(view: Str, plans: [Plan], verdicts: [Verdict], texts: (Str, Str)) -> Int {
  claim 0 <= result <= verdicts.size

  if verdicts.size == 0 or verdicts.size > plans.size { return 0 }

  last = verdicts.size - 1
  fix = plans[last].fix
  is_alike = between(view, fix.span.start, fix.span.end) == texts.0.bytes and fix.text == texts.1
  has_failed = verdicts[last] is some(reason)
    and reason is not (:bad_span | :overlaps | :may_be_move | :taken_along | :untried)
  is_counted =
    is_alike and has_failed and verdicts[last] != :locked and not plans[last].reorders_tags()
  failure_count(view, plans, verdicts[..last], texts) + if is_counted { 1 } else { 0 }
}

// Whether the fix at this index would deserve the verdict, after some verdicts for those before it.
spec fn Document.was_fair(
  self,
  plans: [Plan],
  barred: Verdict,
  index: Int,
  verdict: Verdict,
) -> Bool {
  any earlier: List<Verdict> {
    earlier.size == index and @is_fair(plans, barred, earlier, verdict)
  }
}

// Whether each fix that's left out has taken all that it should with it.
spec fn are_taken_along(taken: [IndexRange], verdicts: [Verdict]) -> Bool {
  taken.size == verdicts.size
    and every j, verdict in verdicts { verdict is none or are_left_out(verdicts, taken[j]) }
}

spec fn are_left_out(verdicts: [Verdict], group: IndexRange) -> Bool {
  group.end <= verdicts.size and every i in group.start..group.end { verdicts[i] is not none }
}

// Whether the fix at this index is one of several that are all left out, and that one of them
// takes.
spec fn is_in_lost_group(taken: [IndexRange], verdicts: [Verdict], index: Int) -> Bool {
  any group in taken {
    group.start <= index < group.end
      and group.end - group.start > 1
      and are_left_out(verdicts, group)
  }
}

spec fn bars_only_taken(
  taken: [IndexRange],
  verdicts: [Verdict],
  barred: [Verdict],
  more: [Verdict],
) -> Bool {
  more.size == verdicts.size and barred.size == verdicts.size and every i, bar in more {
    bar == barred[i]
      or (bar == (verdicts[i] else Reason.taken_along) and is_in_lost_group(taken, more, i))
  }
}

spec fn has_made_line(lines: [Bool], verdicts: [Verdict]) -> Bool {
  verdicts.size == lines.size and any i, is_line in lines { is_line and verdicts[i] is none }
}

spec fn bars_a_made_one(verdicts: [Verdict], barred: [Verdict]) -> Bool {
  barred.size == verdicts.size
    and any i, verdict in verdicts { verdict is none and barred[i] is not none }
}

// The fixes that are made.
spec fn passed(plans: [Plan], verdicts: [Verdict]) -> [Plan] {
  claim result.size <= verdicts.size

  if verdicts.size == 0 or verdicts.size > plans.size { return [] }

  last = verdicts.size - 1
  earlier = passed(plans, verdicts[..last])
  if verdicts[last] is none { earlier + [plans[last]] } else { earlier }
}

// Where the last fix that's made ends.
spec fn reach_of(plans: [Plan], verdicts: [Verdict]) -> Int {
  passed(plans, verdicts).last()?.fix.span.end else 0
}

spec fn are_for(view: Str, plans: [Plan]) -> Bool {
  every plan in plans { plan.is_for(view) }
}

// Whether the fixes that are made can be tried together.
spec fn are_allowed(view: Str, plans: [Plan], verdicts: [Verdict]) -> Bool {
  verdicts.size <= plans.size and can_combine(view, passed(plans, verdicts))
}
