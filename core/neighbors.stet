// Which old word became which new one is a guess, so changes that are next to each other may only
// make sense together. This says which of them a fix takes with it if it's left out.

must only panic explicitly

import ./changes { Change, Views }
import ./spans { Span }
import ./tokens

// For each fix, the indexes of those that it takes with it, and its own.
pub fn taken_by(views: Views, fixes: [Change]) -> List<Span> {
  proved require views.differ_by(fixes, views.whole().start(), views.whole().end())
  claim result.size == fixes.size and every span in result { span.end <= fixes.size }

  phrases = reaches(
    List.filled_by(fixes.size, i => i > 0 and are_neighbors(views, fixes[i - 1], fixes[i])),
    List.filled(fixes.size, false),
  )

  // A line that's deleted in one view can fall inside a line of the other, so both count.
  shares_line = List.filled_by(
    fixes.size,
    i => i > 0 and not are_on_separate_lines(views, fixes[i - 1], fixes[i]),
  )
  old_lines = reaches(shares_line, fixes.map(fix => fix.before.text_in(views.before).has('\n')))
  new_lines = reaches(shares_line, fixes.map(fix => fix.after.text_in(views.after).has('\n')))

  List.filled_by(fixes.size, i => match extent(views, fixes[i]) {
    :nothing => Span { start: i, end: i + 1 }
    :phrase => phrases[i]
    :lines => around(phrases[i], around(old_lines[i], new_lines[i]))
  })
}

// How much a fix takes with it.
type Extent = nothing | phrase | lines

// One that's only whole lines needs no case of its own, since no other change is on those lines.
fn extent(views: Views, fix: Change) -> Extent {
  proved require views.has(fix)

  (was, now) = (fix.before.text_in(views.before), fix.after.text_in(views.after))
  if tokens.has_word(was) or tokens.has_word(now) {
    return if was.has('\n') or now.has('\n') { :lines } else { :phrase }
  }

  // Even a space changes a word if it splits one, or if two are joined without it.
  if views.starts_in_word(fix) or views.ends_in_word(fix) { :phrase } else { :nothing }
}

// For each item of a row, the indexes that it reaches. It goes both ways while each item is linked
// to the one before, and as far as the nearest stop.
fn reaches(is_linked: [Bool], is_stop: [Bool]) -> List<Span> {
  proved require is_stop.size == is_linked.size
  claim result.size == is_linked.size
  claim every i, span in result { span.start <= i < span.end <= result.size }

  var found: List<Span> = List.filled_by(is_linked.size, i => Span { start: i, end: i + 1 })
  for i in 1..found.size {
    if is_linked[i] {
      found[i].start = if is_stop[i - 1] { i - 1 } else { found[i - 1].start }
    }
  }

  for i in reverse 1..found.size {
    if is_linked[i] {
      found[i - 1].end = if is_stop[i] { i + 1 } else { found[i].end }
    }
  }

  found
}

fn around(a: Span, b: Span) -> Span {
  Span { start: min(a.start, b.start), end: max(a.end, b.end) }
}

// Whether two changes are on one line, with no unchanged word between them.
fn are_neighbors(views: Views, first: Change, second: Change) -> Bool {
  proved require views.has(first), views.has(second), first.before.end <= second.before.start

  between = views.before[first.before.end..second.before.start]
  not are_on_separate_lines(views, first, second)
    and not tokens.has_whole_word(between, views.ends_in_word(first), views.starts_in_word(second))
}

// Whether a line starts or ends between two changes, in both views. So it does on each side of a
// change that's only whole lines.
fn are_on_separate_lines(views: Views, first: Change, second: Change) -> Bool {
  proved require views.has(first), views.has(second), first.before.end <= second.before.start

  views.before[first.before.end..second.before.start].has('\n')
    or (starts_line(views.before, first.before.end) and starts_line(views.after, first.after.end))
    or (ends_line(views.before, second.before.start) and ends_line(views.after, second.after.start))
}

fn starts_line(text: Str, at: Size) -> Bool {
  proved require at <= text.size

  at == 0 or text[at - 1] == '\n'
}

fn ends_line(text: Str, at: Size) -> Bool {
  proved require at <= text.size

  at == text.size or text[at] == '\n' or text.bytes[at..].starts_with("\r\n")
}
