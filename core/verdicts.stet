// The verdicts that fixes can be given with no try, and what makes any verdict fair.

part of cleancopy

// Why a fix is left out, or none if it's made. A list of these is for the first so many fixes.
type Verdict = Reason?

// The fixes that the verdicts don't leave out.
fn chosen_plans(plans: [Plan], verdicts: [Verdict]) -> List<Plan> {
  proved require verdicts.size <= plans.size
  claim result == passed(plans, verdicts)

  var found = List<Plan>()
  for index, verdict in verdicts {
    if verdict is none { found.push(plans[index]) }
  }

  found
}

// A reason for each fix that changes locked text, or has a swap that would reorder tags. These are
// barred from being tried, since finding each of them by a search would be far slower.
fn Document.sure_failures(self, plans: [Plan]) -> List<Verdict> {
  proved require are_for(@layout.view, plans)

  plans.map(plan => if plan.is_locked(@layout) {
    :locked
  } else if plan.reorders_tags() {
    :changes_markup
  } else {
    none
  })
}

// Adds verdicts for the rest of the fixes, without trying any. One is left out if its span fails,
// if it's barred, or if ten like it have failed. The others are presumed to work.
fn Document.screened(self, plans: [Plan], barred: [Verdict], settled: [Verdict]) -> List<Verdict> {
  spec view = @layout.view
  proved require are_for(view, plans), barred.size == plans.size, are_allowed(view, plans, settled)
  proved require @are_fair(plans, barred, settled)
  claim result.size == plans.size and result[..settled.size] == settled
  claim are_allowed(view, plans, result) and @are_fair(plans, barred, result)
  claim every i in settled.size..result.size {
    result[i] is none
      or result[i] == barred[i]
      or result[i] is some(:bad_span | :overlaps | :untried)
  }

  var verdicts = List<Verdict>(), reach = 0, failures = Failures {}
  for index, plan in plans {
    invariant verdicts.size == index and reach == reach_of(plans, verdicts)
    invariant are_allowed(view, plans, verdicts) and @are_fair(plans, barred, verdicts)
    invariant every texts: (Str, Str) {
      (failures.counts.get(texts) else 0) == failure_count(view, plans, verdicts, texts)
    }

    prove index >= settled.size or verdicts == settled[..index]
    verdict = if index < settled.size {
      settled[index]
    } else if (why_span_fails(@view(), plan, reach) else barred[index]) is some(reason) {
      reason
    } else if failures.are_at_limit(plan.texts(@view())) {
      Reason.untried
    } else {
      none
    }

    if verdict is none { reach = plan.fix.span.end }
    if was_tried_in_vain(plan, verdict) { failures.counts.increment(plan.texts(@view())) }
    proof fair_push(self, plans, barred, verdicts, verdict)
    verdicts.push(verdict)
  }

  verdicts
}

// Why a fix's span rules it out. `reach` is where the last fix that's made ends. An insertion comes
// before any other fix that starts at its point, so only the starts need comparing.
fn why_span_fails(view: Str, plan: Plan, reach: Size) -> Verdict {
  if not plan.fix.span.fits(view) { return :bad_span }
  if plan.fix.span.start < reach { :overlaps } else { none }
}

// Each fix that fails has the original read again. So once this many with the same old and new text
// have, later ones like them aren't tried.
const failure_limit = 10

// How many fixes with each old and new text were tried in vain.
data Failures { counts: Map<(Str, Str), Int> = Map() }

fn Failures.are_at_limit(self, texts: (Str, Str)) -> Bool {
  @counts.get(texts) is some(count) and count >= failure_limit
}

// A fix that's barred costs almost nothing, so it's no reason to give up on others.
fn was_tried_in_vain(plan: Plan, verdict: Verdict) -> Bool {
  verdict is some(:cannot_escape | :unreadable | :changes_markup | :changes_view)
    and not plan.reorders_tags()
}

spec fn Document.are_fair(self, plans: [Plan], barred: [Verdict], verdicts: [Verdict]) -> Bool {
  verdicts.size <= barred.size
    and every i, verdict in verdicts { @is_fair(plans, barred[i], verdicts[..i], verdict) }
}

// Whether the next fix deserves this verdict. It's left out if its span is bad, if it starts before
// the last one that's made ends, if it's barred, or if ten like it have failed. Otherwise it's only
// left out for the reason that it fails for, when it's added to the earlier ones that are made.
spec fn Document.is_fair(
  self,
  plans: [Plan],
  barred: Verdict,
  earlier: [Verdict],
  verdict: Verdict,
) -> Bool {
  plan = plans.get(earlier.size) else return false
  if not plan.fix.span.fits(@layout.view) { return verdict == :bad_span }
  if plan.fix.span.start < reach_of(plans, earlier) { return verdict == :overlaps }
  if barred is not none { return verdict == barred }
  if failure_count(@layout.view, plans, earlier, plan.texts(@layout.view)) >= 10 {
    return verdict == :untried
  }

  added = passed(plans, earlier) + [plan]
  verdict is none
    or (added.size <= Size.max_items()
      and can_combine(@layout.view, added)
      and @why_plans_fail(added) == verdict)
}

// How many fixes with this old and new text were tried, and failed.
spec fn failure_count(view: Str, plans: [Plan], verdicts: [Verdict], texts: (Str, Str)) -> Int {
  claim 0 <= result <= verdicts.size

  if verdicts.size == 0 or verdicts.size > plans.size { return 0 }

  last = verdicts.size - 1
  fix = plans[last].fix
  is_alike = between(view, fix.span.start, fix.span.end) == texts.0.bytes and fix.text == texts.1
  has_failed = verdicts[last] is some(reason)
    and reason is not (:bad_span | :overlaps | :may_be_move | :taken_along | :untried)
  is_counted =
    is_alike and has_failed and verdicts[last] != :locked and not plans[last].reorders_tags()
  failure_count(view, plans, verdicts[..last], texts) + if is_counted { 1 } else { 0 }
}

// The fixes that are made.
spec fn passed(plans: [Plan], verdicts: [Verdict]) -> [Plan] {
  claim result.size <= verdicts.size

  if verdicts.size == 0 or verdicts.size > plans.size { return [] }

  last = verdicts.size - 1
  earlier = passed(plans, verdicts[..last])
  if verdicts[last] is none { earlier + [plans[last]] } else { earlier }
}

// Where the last fix that's made ends.
spec fn reach_of(plans: [Plan], verdicts: [Verdict]) -> Int {
  passed(plans, verdicts).last()?.fix.span.end else 0
}

spec fn are_for(view: Str, plans: [Plan]) -> Bool {
  every plan in plans { plan.is_for(view) }
}

// Whether the fixes that are made can be tried together.
spec fn are_allowed(view: Str, plans: [Plan], verdicts: [Verdict]) -> Bool {
  verdicts.size <= plans.size and can_combine(view, passed(plans, verdicts))
}
