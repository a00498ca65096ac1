// Searches some fixes for those that fail, and makes the rest.

part of cleancopy

// Makes as many of the fixes as it can. Each round tries all that are left, and if they fail, finds
// one to leave out. That settles it and those before it. A fix that's `barred` isn't tried.
fn Document.sift(self, plans: [Plan], barred: [Verdict]) -> Selection {
  proved require are_for(@layout.view, plans), barred.size == plans.size
  claim result.verdicts.size == plans.size and @is_result(result, plans)
  claim @are_fair(plans, barred, result.verdicts)
  claim every i, bar in barred { bar is none or result.verdicts[i] is not none }

  var settled = List<Verdict>()
  loop {
    // The settled fixes that are made work together.
    invariant are_allowed(@layout.view, plans, settled)
      and @why_plans_fail(chosen_plans(plans, settled)) is none

    // The other settled ones deserve to be left out.
    invariant @are_fair(plans, barred, settled)
    decreases plans.size - settled.size

    verdicts = @screened(plans, barred, settled)
    return @try_verdicts(plans, verdicts) catch setback {
      settled = @through_culprit(plans, barred, verdicts, settled.size, setback)
      continue
    }
  }
}

// The first `settled` verdicts work, and all of them together don't. This finds a fix that fails
// although those before it work, and returns the verdicts up to its own.
fn Document.through_culprit(
  self,
  plans: [Plan],
  _barred: [Verdict],
  verdicts: [Verdict],
  settled: Size,
  setback: Setback,
) -> List<Verdict> {
  proved require are_allowed(@layout.view, plans, verdicts),
    settled <= verdicts.size,
    are_allowed(@layout.view, plans, verdicts[..settled])
  proved require @why_plans_fail(chosen_plans(plans, verdicts[..settled])) is none
  proved require @why_plans_fail(chosen_plans(plans, verdicts)) == setback.reason
  proved require @are_fair(plans, _barred, verdicts)
  claim @are_fair(plans, _barred, result)
  claim settled < result.size and are_allowed(@layout.view, plans, result)
  claim @why_plans_fail(chosen_plans(plans, result)) is none

  likely = likely_counts(plans, verdicts, setback.at)
  var working = settled, failing = verdicts.size, reason = setback.reason
  while failing - working > 1 {
    // The culprit is between a count that works and one that fails.
    invariant settled <= working < failing <= verdicts.size
    invariant @why_plans_fail(chosen_plans(plans, verdicts[..working])) is none
    invariant @why_plans_fail(chosen_plans(plans, verdicts[..failing])) == reason

    count = likely.first_where(guess => working < guess < failing)
      else (working + (failing - working) / 2)
    proof prefix_is_allowed(@layout.view, plans, verdicts, count)
    if @why_plans_fail(chosen_plans(plans, verdicts[..count])) is some(why) {
      failing = count
      reason = why
    } else {
      working = count
    }
  }

  var found = copy verdicts[..working]
  found.push(reason)
  prove passed(plans, found) == passed(plans, verdicts[..working])
  found
}

// Each try reads the whole original again, so the search starts around the last fix before `at`, in
// the view that the fixes give. If the fault is somewhere else, that only wastes a few tries.
fn likely_counts(plans: [Plan], verdicts: [Verdict], at: Size) -> [Int; 4] {
  proved require verdicts.size <= plans.size

  var suspect = 0, growth: i128 = 0
  for index, verdict in verdicts {
    if verdict is not none { continue }

    fix = plans[index].fix
    if fix.span.start + growth > at { break }
    suspect = index
    growth += fix.text.size - fix.span.size()
  }

  [suspect + 1, suspect, suspect + 2, suspect - 1]
}
