// Puts a caller's fixes in order, and reports what came of them.

part of cleancopy

// The indexes of the fixes, in the order that they're taken.
fn in_order(fixes: [Fix]) -> List<Size> {
  claim result.size == fixes.size and every index in result { index < fixes.size }
  claim every j in 0..result.size {
    every i in 0..j { is_earlier(fixes, result[i], result[j]) }
  }

  var order: List<Size> = List.filled_by(fixes.size, index => index)
  order.sort_by(index => (fixes[index].span.start, fixes[index].span.end))
  order
}

fn Document.plans(self, fixes: [Fix], order: [Size]) -> List<Plan> {
  proved require every index in order { index < fixes.size }
  claim result.size == order.size and are_for(@layout.view, result)
  claim every i, plan in result {
    plan.fix.span == fixes[order[i]].span and plan.fix.text == fixes[order[i]].text
  }

  var found = List<Plan>()
  for index in order {
    found.push(Plan(@layout, Edit { span: fixes[index].span, text: fixes[index].text }))
  }

  found
}

// Makes what it can of the fixes that were found. `words` has each one's spans of the two views.
fn Document.apply_found_fixes(self, views: Views, plans: [Plan], words: [Change]) -> Outcome<Span> {
  proved require views.before == @layout.view,
    views.differ_by(words, views.whole().start(), views.whole().end())
  proved require are_for(@layout.view, plans), are_fixes_for(views, plans, words)
  spec sifted = @sift_together(plans, neighbors.taken_by(views, words)).verdicts
  claim @makes_just(fixes_of(passed(plans, sifted)), result.update(), result.view)
  claim lists(result.left_out, plans, words.map(word => word.after), sifted)
  claim every one in result.left_out { one.original == @source(one.view) }
  claim result.view.bytes == undone(@layout.view, views.after, result.left_out, views.after.size)

  selection = @sift_together(plans, neighbors.taken_by(views, words))
  places = words.map(word => word.after)
  outcome = @outcome(plans, places, selection)
  proof undoing_gives_view(views, plans, words, sifted, outcome.left_out, views.whole().end())
  outcome
}

// `places` says where the caller can find each fix.
fn Document.outcome<Place: Plain>(
  self,
  plans: [Plan],
  places: [Place],
  take selection: Selection,
) -> Outcome<Place> {
  proved require places.size == plans.size, selection.verdicts.size == plans.size
  spec given = old selection
  claim result.text == given.update.text
    and result.edits == given.update.edits
    and result.view == given.view
  claim lists(result.left_out, plans, places, given.verdicts)
  claim every one in result.left_out { one.original == @source(one.view) }

  Selection { verdicts, update, view } = take selection
  var left_out = List<LeftOut<Place>>()
  for index, verdict in verdicts {
    reason = verdict else continue
    span = plans[index].fix.span
    left_out.push(LeftOut { reason, view: span, original: @source(span), place: places[index] })
  }

  Outcome { text: update.text, edits: update.edits, view, left_out }
}

// Where a span of the view is in the original, with the whole of any piece that it cuts into.
fn Document.source(self, span: Span) -> Span? {
  claim (result is not none) == span.fits(@layout.view)
  claim if result is some(source) {
    whole = @layout.widened(span)
    source.start == @layout.source_start(whole) and source.end == @layout.source_end(whole)
  }

  if span.fits(@view()) { @layout.source(span) } else { none }
}

// Whether there's an entry for each fix that's left out, in order, and no other.
spec fn lists<Place: Plain>(
  left_out: [LeftOut<Place>],
  plans: [Plan],
  places: [Place],
  verdicts: [Verdict],
) -> Bool {
  if verdicts.size == 0 { return left_out.size == 0 }

  last = verdicts.size - 1
  if last >= plans.size or last >= places.size { return false }
  reason = verdicts[last] else return lists(left_out, plans, places, verdicts[..last])
  one = left_out.last() else return false
  one.reason == reason
    and one.view == plans[last].fix.span
    and identical(one.place, places[last])
    and lists(left_out[..left_out.size - 1], plans, places, verdicts[..last])
}

// The fixes that aren't listed as left out, in the given order, as edits to the view.
spec fn unlisted(fixes: [Fix], order: [Size], left_out: [LeftOut<Size>]) -> [Edit] {
  place = order.last() else return []
  earlier = unlisted(fixes, order[..order.size - 1], left_out)
  fix = fixes.get(place) else return earlier
  if any one in left_out { one.place == place } {
    earlier
  } else {
    earlier + [Edit { span: fix.span, text: fix.text }]
  }
}

// The edited view up to `end`, with the view's own text back in the place of each fix that's
// listed.
spec fn undone(view: [u8], edited: [u8], left_out: [LeftOut<Span>], end: Int) -> [u8] {
  last = left_out.last() else return between(edited, 0, end)
  undone(view, edited, left_out[..left_out.size - 1], last.place.start)
    + between(view, last.view.start, last.view.end)
    + between(edited, last.place.end, end)
}

spec fn Outcome.update(self) -> Update { Update { text: @text, edits: @edits } }

spec fn is_earlier(fixes: [Fix], first: Size, second: Size) -> Bool {
  first < fixes.size and second < fixes.size and {
    (a, b) = (fixes[first].span, fixes[second].span)
    a.start < b.start
      or (a.start == b.start and (a.end < b.end or (a.end == b.end and first < second)))
  }
}
