// Carries edits made to a plain view of a text back into the original, and keeps the markup,
// escapes and spacing that the view left out.

pub module

part core/outcomes, core/sifting, core/taking_along, core/tries, core/verdicts, core/proofs/sifting

// No text or format may cause a panic, so every index, range and sum in the package is proved.
must only panic explicitly

import ./core/carry
import ./core/changes { Change, Point, Views }
import ./core/differences { Differences }
import ./core/edits { between, edited_start, end_of }
import ./core/index_ranges { IndexRange }
import ./core/landings { Landing }
import ./core/layout { Layout }
import ./core/neighbors
import ./core/pieces { markup_of, shown_size, source_of, view_of }
import ./core/plans { Plan, are_fixes_for, by_word, can_combine, combined, fixes_of, is_within }
import ./core/spans
import ./core/splitting

pub type Piece = pieces.Piece
pub type Role = pieces.Role
pub type Span = spans.Span
pub type Edit = edits.Edit
pub type Misread = layout.Misread

// How to read and write one kind of original.
pub data Format {
  // Cuts an original into pieces, in order. If it's malformed, return the pieces before the fault.
  split: fn(Str) -> List<Piece>,
  // Spells new text as the original needs it, or returns none if it can't. The second argument is
  // the original up to where the text goes, for a format whose escapes depend on that.
  escape: fn(Str, Str) -> Text?,
}

// An original, and the plain view of it.
pub type Document { format: Format, layout: Layout }
  claim @layout.describes(@format.split(@layout.original))

// The updated original, and the edits that made it from the old one. They're in order, they don't
// overlap, and their spans are all of the old original.
pub data Update { text: Text, edits: List<Edit> }

// A change that couldn't be carried back. Its spans say where it is in each of the three texts.
pub data Refusal { reason: Reason, view: Span, edited: Span, original: Span }

// Puts text in place of a span of the unedited view.
pub data Fix { span: Span, text: Text }

// What came of some fixes. `text` and `edits` are as in an Update, and `view` is what `text` shows.
pub data Outcome<Place> {
  text: Text,
  edits: List<Edit>,
  view: Text,
  left_out: List<LeftOut<Place>>,
}

// A fix that wasn't made. It has no span in the original if its span in the view was bad. `place`
// is its index in the caller's list, or its span in the edited view.
pub data LeftOut<Place> { reason: Reason, view: Span, original: Span?, place: Place }

pub table Reason | message: Str {
  locked         | "it changes text that's locked"
  cannot_escape  | "the format can't spell its text"
  unreadable     | "the format couldn't read the result"
  changes_markup | "the result would have different markup"
  changes_view   | "the result would show different text"
  // These are only for a fix that's left out, and never for a Refusal.
  bad_span       | "its span runs outside the view or cuts a character"
  overlaps       | "it overlaps an earlier fix"
  may_be_move    | "it may be half of a move whose other half was left out"
  taken_along    | "it goes with a nearby change that was left out"
  untried        | "it wasn't tried, since ten earlier fixes with the same old and new text failed"
}

Refusal is Shown {
  fn text(self) -> Text {
    "can't make the change at byte {@edited.start} of the edited view: {@reason.message}"
  }
}

pub fn Document.new(original: Str, take format: Format) -> Document fails Misread {
  claim succeeds == (source_of((old format).split(original)) == original.bytes)
  claim if succeeds {
    result.layout.original == original and identical(result.format, old format)
  }

  Document { layout: Layout(original, format.split(original)), format }
}

pub fn Document.view(self) -> Str {
  claim result.bytes == view_of(@format.split(@layout.original))

  @layout.view
}

// Carries the differences between the view and `edited` into the original. The document itself
// doesn't change, so it can be given another edited view.
pub fn Document.apply(self, edited: Str) -> Update fails Refusal {
  claim if succeeds { @is_faithful(result, edited) }

  // Only the stretches that changed are edited, and no markup in them.
  claim if succeeds { @stays_within(result.edits, @stretches(edited).changes) }

  // A refusal names a change that's at fault, and says where it is.
  claim if fails Refusal(refusal) { @blames_rightly(refusal, @stretches(edited), edited) }

  // A view that comes back unchanged gives the original.
  claim if edited == @view() {
    succeeds and result.text == @layout.original and result.edits.is_empty()
  }

  if edited == @view() { return Update { text: @layout.original, edits: [] } }

  found = @stretches(edited)
  @try_changes(found.changes, found.landings, edited) catch setback {
    fail @refusal(found, edited, setback.reason)
  }
}

// Makes those of the fixes that can be made, each one whole, and lists the rest. They're taken in
// order of start, then end, then place in the list.
pub fn Document.apply_fixes(self, fixes: [Fix]) -> Outcome<Size> {
  // The fixes that aren't listed are made, and nothing else is.
  claim @makes_just(unlisted(fixes, in_order(fixes), result.left_out), result.update(), result.view)
  claim every one in result.left_out { one.original == @source(one.view) }

  // If those that have good spans and don't overlap work together, only the others are listed.
  // Otherwise they're sifted, and `sift` claims that each one that's listed deserves it.
  spec all = @plans(fixes, in_order(fixes))
  spec rest = @screened(all, List.filled(all.size, none), [])
  claim if @why_plans_fail(chosen_plans(all, rest)) is none {
    lists(result.left_out, all, in_order(fixes), rest)
  } else {
    lists(result.left_out, all, in_order(fixes), @sift(all, @sure_failures(all)).verdicts)
  }

  order = in_order(fixes)
  plans = @plans(fixes, order)

  // None is barred at first, since two fixes inside a locked piece can cancel out.
  hoped = @screened(plans, List.filled(plans.size, none), [])
  selection = @try_verdicts(plans, hoped) catch _ { @sift(plans, @sure_failures(plans)) }
  spec verdicts = selection.verdicts
  outcome = @outcome(plans, order, selection)
  proof listed_places(outcome.left_out, plans, order, verdicts)
  proof unlisted_are_passed(fixes, order, plans, verdicts, outcome.left_out, order.size)
  outcome
}

// Finds the fixes that turn the view into `edited`, makes those that can be made, and lists the
// rest.
pub fn Document.apply_partly(self, edited: Str) -> Outcome<Span> {
  claim @is_faithful(result.update(), result.view)

  // The view that's shown is the edited one, with just the fixes that are listed undone.
  claim result.view.bytes == undone(@layout.view, edited, result.left_out, edited.size)

  claim if @apply(edited) returns whole { result.update() == whole and result.left_out.is_empty() }

  // Otherwise the fixes that were found are sifted.
  spec both = Views { before: @layout.view, after: edited }
  spec by_words = by_word(both, Differences(@layout, both, both.whole()))
  claim @apply(edited) succeeds or result == @apply_found_fixes(both, by_words.0, by_words.1)

  if edited == @view() {
    return Outcome { text: @layout.original, edits: [], view: edited, left_out: [] }
  }

  views = Views { before: @view(), after: edited }
  found = Differences(@layout, views, views.whole())
  update = @try_changes(
    carry.widened(@layout, views, found.changes),
    found.landings,
    edited,
  ) catch _ {
    (plans, words) = by_word(views, found)
    return @apply_found_fixes(views, plans, words)
  }

  Outcome { text: update.text, edits: update.edits, view: edited, left_out: [] }
}

// The differences, with each change widened to a stretch of whole pieces.
fn Document.stretches(self, edited: Str) -> Differences {
  spec views = Views { before: @layout.view, after: edited }
  claim carry.are_stretches(@layout, views, result.changes)
  claim every change in result.changes { not views.agree(change.start(), change.end()) }

  // In all, the comparison counts no more text as changed than lies from the first word that
  // differs to the last. If there are swaps, that goes for the text on each side of each one. The
  // stretches add only the rest of each piece that it cuts into.
  spec changes_found = Differences(@layout, views, views.whole()).changes
  claim if result.swaps.is_empty() {
    changes.replaced_size(changes_found) <= splitting.differing(views).before.size()
  }

  claim changes.replaced_size(changes_found)
    <= differences.allowance(views, views.whole(), result.swaps)
  claim every stretch in result.changes {
    carry.is_covered(@layout, stretch.before.start, stretch.before.end, changes_found)
  }

  both = Views { before: @view(), after: edited }
  found = Differences(@layout, both, both.whole())
  Differences { ..found, changes: carry.widened(@layout, both, found.changes) }
}

// Given changes that failed together, finds one that fails although all those before it work. Where
// the result first goes wrong is only a hint, since a change can alter how far-off text is read.
// `through_culprit` starts from that hint, as it searches once for each bad fix. This searches once
// in all, and just halves. With the hint it might name another change, if several are at fault.
fn Document.refusal(self, found: Differences, edited: Str, last_reason: Reason) -> Refusal {
  proved require found.changes.size > 0
    and carry.are_stretches(@layout, Views { before: @layout.view, after: edited }, found.changes)
  proved require @why_changes_fail(found, edited, found.changes.size) == last_reason
  claim @blames_rightly(result, found, edited)

  var working = 0, failing = found.changes.size, reason = last_reason
  while failing - working > 1 {
    invariant 0 <= working < failing <= found.changes.size
    invariant @why_changes_fail(found, edited, working) is none
      and @why_changes_fail(found, edited, failing) == reason

    count = working + (failing - working) / 2
    if @why_changes_fail(found, edited, count) is some(why) {
      failing = count
      reason = why
    } else {
      working = count
    }
  }

  culprit = found.changes[failing - 1]
  original = @layout.site(culprit.before).source()
  Refusal { reason, view: culprit.before, edited: culprit.after, original }
}

// Whether the refusal has the spans of one of the changes, which fails for the refusal's reason
// when it's made after all those before it, although they work without it.
spec fn Document.blames_rightly(self, refusal: Refusal, found: Differences, edited: Str) -> Bool {
  carry.are_stretches(@layout, Views { before: @layout.view, after: edited }, found.changes)
    and any index, change in found.changes {
      refusal.view == change.before
        and refusal.edited == change.after
        and refusal.original.start == @layout.source_start(change.before)
        and refusal.original.end == @layout.source_end(change.before)
        and @why_changes_fail(found, edited, index) is none
        and @why_changes_fail(found, edited, index + 1) == refusal.reason
    }
}

// Whether each edit is inside the part of the original that one of the changes' text came from, and
// is clear of every hidden and locked piece.
spec fn Document.stays_within(self, made: [Edit], changes: [Change]) -> Bool {
  every one in made {
    @layout.spares_markup(one.span)
      and any change in changes { @layout.is_source_of(one.span, change.before) }
  }
}

// Whether the update shows the view with just these fixes made, and rewrites nothing else.
spec fn Document.makes_just(self, fixes: [Edit], update: Update, view: Str) -> Bool {
  edits.is_edited(@layout.view, fixes, view)
    and @is_faithful(update, view)
    and @stays_near(update.edits, fixes)
}

// Whether each edit is clear of every hidden and locked piece, and is inside the part of the
// original that some stretch of the view came from. All of that stretch is in the fixes' spans, or
// in pieces that they cut into.
spec fn Document.stays_near(self, made: [Edit], fixes: [Edit]) -> Bool {
  every one in made {
    @layout.spares_markup(one.span) and any stretch: Span {
      @layout.is_edge(stretch.start)
        and @layout.is_edge(stretch.end)
        and @layout.is_source_of(one.span, stretch)
        and @is_fixed(stretch, fixes)
    }
  }
}

spec fn Document.is_fixed(self, stretch: Span, fixes: [Edit]) -> Bool {
  every at in stretch.start..stretch.end {
    any fix in fixes {
      @layout.edge_before(fix.span.start) <= at < @layout.edge_after(fix.span.end)
    }
  }
}

// Read with the same format, the updated original shows exactly the edited view, and has the same
// markup in the same order. It differs from the old one only by the edits that are listed.
pub spec fn Document.is_faithful(self, update: Update, edited: Str) -> Bool {
  reread = @format.split(update.text)
  source_of(reread) == update.text.bytes
    and view_of(reread) == edited.bytes
    and markup_of(reread) == markup_of(@format.split(@layout.original))
    and edits.is_edited(@layout.original, update.edits, update.text)
}
