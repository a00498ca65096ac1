// Lemmas about the fixes that are made, and those that are listed.

part of cleancopy

proof fn prefix_is_allowed(view: Str, plans: [Plan], verdicts: [Verdict], count: Int) {
  require view.size <= Size.max_items()
  require are_allowed(view, plans, verdicts), 0 <= count <= verdicts.size
  claim are_allowed(view, plans, verdicts[..count])

  if count < verdicts.size {
    prefix_is_allowed(view, plans, verdicts[..verdicts.size - 1], count)
  }
}

proof fn stretches_are_fixed(
  document: Document,
  chosen: [Plan],
  found: [Change],
  stretches: [Change],
) {
  spec layout = document.layout

  require every change in found {
    any plan in chosen { is_within(change.before, plan.fix.span) }
  }

  require every stretch in stretches {
    carry.is_covered(layout, stretch.before.start, stretch.before.end, found)
  }

  claim every stretch in stretches { document.is_fixed(stretch.before, fixes_of(chosen)) }
}

// A place is listed just if its fix is left out.
proof fn listed_places(
  left_out: [LeftOut<Size>],
  plans: [Plan],
  order: [Size],
  verdicts: [Verdict],
) {
  require lists(left_out, plans, order, verdicts), verdicts.size <= order.size
  decreases verdicts.size
  claim every one in left_out {
    any i in 0..verdicts.size { order[i] == one.place and verdicts[i] == one.reason }
  }

  claim every i, verdict in verdicts {
    verdict is none or any one in left_out { one.place == order[i] }
  }

  if verdicts.last() is some(verdict) {
    rest = if verdict is none { left_out } else { left_out[..left_out.size - 1] }
    listed_places(rest, plans, order, verdicts[..verdicts.size - 1])
  }
}

// It holds for the first `count` fixes in the order.
proof fn unlisted_are_passed(
  fixes: [Fix],
  order: [Size],
  plans: [Plan],
  verdicts: [Verdict],
  left_out: [LeftOut<Size>],
  count: Int,
) {
  require order.size == plans.size, verdicts.size == plans.size, 0 <= count <= order.size
  require every i, verdict in verdicts {
    (verdict is not none) == any one in left_out { one.place == order[i] }
  }

  require every i, plan in plans {
    order[i] < fixes.size
      and plan.fix.span == fixes[order[i]].span
      and plan.fix.text == fixes[order[i]].text
  }

  claim unlisted(fixes, order[..count], left_out) == fixes_of(passed(plans, verdicts[..count]))

  if count > 0 {
    unlisted_are_passed(fixes, order, plans, verdicts, left_out, count - 1)
  }
}

// Up to a point after the fixes that have verdicts, making those that passed gives the same text as
// undoing the others.
proof fn undoing_gives_view(
  views: Views,
  plans: [Plan],
  words: [Change],
  verdicts: [Verdict],
  left_out: [LeftOut<Span>],
  end: Point,
) {
  spec count = verdicts.size
  spec made = fixes_of(passed(plans, verdicts))

  require are_fixes_for(views, plans, words), count <= words.size
  require lists(left_out, plans, words.map(word => word.after), verdicts)
  require views.differ_by(words[..count], Point { before: 0, after: 0 }, end)
  decreases count

  claim end_of(made) <= end.before
    and (left_out.last() is not some(last) or last.place.end <= end.after)
  claim undone(views.before, views.after, left_out, end.after)
    == edited_start(views.before, made) + between(views.before, end_of(made), end.before)

  if count > 0 {
    word = words[count - 1]
    earlier = verdicts[..count - 1]
    rest = if verdicts[count - 1] is none { left_out } else { left_out[..left_out.size - 1] }
    undoing_gives_view(views, plans, words, earlier, rest, word.start())
    prove views.agree(word.end(), end)
    prove if verdicts[count - 1] is none {
      made[..made.size - 1] == fixes_of(passed(plans, earlier))
        and undone(views.before, views.after, left_out, end.after)
          == undone(views.before, views.after, left_out, word.after.start)
            + between(views.after, word.after.start, word.after.end)
            + between(views.after, word.after.end, end.after)
    }
  }
}

proof fn fair_push(
  document: Document,
  plans: [Plan],
  barred: [Verdict],
  verdicts: [Verdict],
  next: Verdict,
) {
  require document.are_fair(plans, barred, verdicts), verdicts.size < barred.size
  require document.is_fair(plans, barred[verdicts.size], verdicts, next)
  claim document.are_fair(plans, barred, verdicts + [next])
}

// If a fix that was made is barred too, fewer are free to be tried.
proof fn fewer_are_free(barred: [Verdict], verdicts: [Verdict], more: [Verdict]) {
  require more.size == barred.size, verdicts.size == barred.size
  require every i, bar in barred {
    bar is none or (verdicts[i] is not none and more[i] is not none)
  }

  claim more.count(bar => bar is none) <= barred.count(bar => bar is none)
  claim if bars_a_made_one(verdicts, more) {
    more.count(bar => bar is none) < barred.count(bar => bar is none)
  }

  last = barred.size - 1
  if last >= 0 {
    fewer_are_free(barred[..last], verdicts[..last], more[..last])
  }
}
