// Tries an edit, by making it and reading the result. `try_changes` does that work. `try_plans`
// calls it for some fixes, and `try_verdicts` calls that for the fixes which aren't left out. The
// functions that start with `why` make the same tries, for a search that only needs the reason.

part of cleancopy

// Why a try failed. `at` is where in the edited view it first went wrong, which is often near
// the change that's at fault.
data Setback { reason: Reason, at: Size }

// Makes the changes, and reads the result again. Text that's well escaped can still combine with
// what's next to it, as when `a < b` loses a space, and only the format can tell.
fn Document.try_changes(self, changes: [Change], landed: [Landing], edited: Str) -> Update
    fails Setback {
  proved require carry.are_stretches(
    @layout,
    Views { before: @layout.view, after: edited },
    changes,
  )
  claim if succeeds {
    @is_faithful(result, edited) and @stays_within(result.edits, changes)
  }

  var made = List<Edit>()
  for index, change in changes {
    invariant if made.last() is some(last) {
      index > 0 and last.span.end <= @layout.source_end(changes[index - 1].before)
    }

    proof if index > 0 {
      layout.sources_in_order(@layout, changes[index - 1].before, change.before)
    }

    at = change.after.start
    if @layout.is_locked(change.before) { fail Setback { reason: :locked, at } }
    if landings.find(landed, change.before) is some(landing) and landing.is_impossible() {
      fail Setback { reason: :changes_markup, at }
    }

    more = carry.edits_for(@layout, edited, change, landed, @format.escape)
    made.append(more else fail Setback { reason: :cannot_escape, at })
  }

  text = edits.splice(@layout.original, made)
  parts = @format.split(text)
  reread = Layout(text, parts) catch _ {
    fail Setback { reason: :unreadable, at: shown_size(parts, edited) }
  }

  at = reread.view.bytes.common_prefix(edited).size
  if reread.markup != @layout.markup { fail Setback { reason: :changes_markup, at } }
  if reread.view != edited { fail Setback { reason: :changes_view, at } }
  Update { text, edits: made }
}

// Makes all of the fixes, and returns the view that results too.
fn Document.try_plans(self, chosen: [Plan]) -> (Update, Text) fails Setback {
  proved require can_combine(@layout.view, chosen)
  claim if succeeds { @makes_just(fixes_of(chosen), result.0, result.1) }

  if chosen.is_empty() {
    return (Update { text: @layout.original, edits: [] }, @view())
  }

  (view, found) = combined(@view(), chosen)
  stretches = carry.widened(@layout, Views { before: @view(), after: view }, found)
  proof stretches_are_fixed(self, chosen, found, stretches)
  (@try_changes(stretches, chosen.flat_map(plan => plan.landings), view), view)
}

// A verdict for each fix, and the result of making those that passed.
data Selection { verdicts: List<Verdict>, update: Update, view: Text }

// Makes all of the fixes that the verdicts don't leave out.
fn Document.try_verdicts(self, plans: [Plan], verdicts: [Verdict]) -> Selection fails Setback {
  proved require are_allowed(@layout.view, plans, verdicts)
  claim if succeeds { result.verdicts == verdicts and @is_result(result, plans) }

  claim if fails Setback(setback) {
    @why_plans_fail(chosen_plans(plans, verdicts)) == setback.reason
  } else {
    @why_plans_fail(chosen_plans(plans, verdicts)) is none
  }

  (update, view) = @try_plans(chosen_plans(plans, verdicts))
  Selection { verdicts, update, view }
}

// Why the first `count` of the changes can't be made, or none if they can.
fn Document.why_changes_fail(self, found: Differences, edited: Str, count: Size) -> Reason? {
  proved require count <= found.changes.size
    and carry.are_stretches(@layout, Views { before: @layout.view, after: edited }, found.changes)

  claim if count == 0 {
    result is none
  } else if result is some(reason) {
    @try_changes(
      found.changes[..count],
      found.landings,
      @partly_edited(found, edited, count),
    ) fails Setback(setback) and setback.reason == reason
  } else {
    @try_changes(
      found.changes[..count],
      found.landings,
      @partly_edited(found, edited, count),
    ) succeeds
  }

  if count == 0 { return none }
  _ = @try_changes(
    found.changes[..count],
    found.landings,
    @partly_edited(found, edited, count),
  ) catch setback {
    return setback.reason
  }

  none
}

// The view with only the first `count` of the changes made.
fn Document.partly_edited(self, found: Differences, edited: Str, count: Size) -> Text {
  proved require 0 < count <= found.changes.size
    and carry.are_stretches(@layout, Views { before: @layout.view, after: edited }, found.changes)
  claim carry.are_stretches(
    @layout,
    Views { before: @layout.view, after: result },
    found.changes[..count],
  )
  claim count < found.changes.size or result == edited

  last = found.changes[count - 1]
  text = edited[..last.after.end] + @view()[last.before.end..]
  proof changes.differ_by_prefix(
    Views { before: @layout.view, after: edited },
    found.changes,
    count,
    text,
  )
  text
}

// Why the fixes can't be made together, or none if they can.
fn Document.why_plans_fail(self, chosen: [Plan]) -> Reason? {
  proved require can_combine(@layout.view, chosen)

  _ = @try_plans(chosen) catch setback { return setback.reason }
  none
}

// Whether the selection has the result of making just the fixes that passed.
spec fn Document.is_result(self, selection: Selection, plans: [Plan]) -> Bool {
  @makes_just(fixes_of(passed(plans, selection.verdicts)), selection.update, selection.view)
}
