// Which old word became which new one is a guess, so changes that are next to each other may only
// make sense together. This says which of them a fix takes with it if it's left out.

must only panic explicitly

import ./changes { Change, Views }
import ./spans { Span }
import ./tokens

// For each fix, the indexes of those that it takes with it, and its own.
pub fn taken_by(views: Views, fixes: [Change]) -> List<Span> {
  proved require views.differ_by(fixes, views.whole().start(), views.whole().end())
  claim result.size == fixes.size and every span in result { span.end <= fixes.size }

  phrases = runs(fixes.size, i => i > 0 and are_neighbors(views, fixes[i - 1], fixes[i]))
  List.filled_by(fixes.size, i => if touches_word(views, fixes[i]) {
    phrases[i]
  } else {
    Span { start: i, end: i + 1 }
  })
}

// For each of some items, the run of them that it's in.
fn runs(count: Size, follows_on: fn(Size) -> Bool) -> List<Span> {
  var found = List<Span>()
  for end in 1..count + 1 {
    if end == count or not follows_on(end) { found.grow_to(end, Span { start: found.size, end }) }
  }

  found
}

// Whether the change adds, removes or changes a word. A space can, by splitting one.
fn touches_word(views: Views, change: Change) -> Bool {
  proved require views.has(change)

  tokens.has_word(change.before.text_in(views.before))
    or tokens.has_word(change.after.text_in(views.after))
    or views.starts_in_word(change)
    or views.ends_in_word(change)
}

// Whether two changes are on one line, with no unchanged word between them.
fn are_neighbors(views: Views, first: Change, second: Change) -> Bool {
  proved require views.has(first), views.has(second), first.before.end <= second.before.start

  between = views.before[first.before.end..second.before.start]
  not are_on_separate_lines(views, first, second)
    and not tokens.has_whole_word(between, views.ends_in_word(first), views.starts_in_word(second))
}

// Whether a line starts or ends between two changes, in both views. So it does on each side of a
// change that's only whole lines.
fn are_on_separate_lines(views: Views, first: Change, second: Change) -> Bool {
  proved require views.has(first), views.has(second), first.before.end <= second.before.start

  views.before[first.before.end..second.before.start].has('\n')
    or (starts_line(views.before, first.before.end) and starts_line(views.after, first.after.end))
    or (ends_line(views.before, second.before.start) and ends_line(views.after, second.after.start))
}

fn starts_line(text: Str, at: Size) -> Bool {
  proved require at <= text.size

  at == 0 or text[at - 1] == '\n'
}

fn ends_line(text: Str, at: Size) -> Bool {
  proved require at <= text.size

  at == text.size or text[at] == '\n' or text.bytes[at..].starts_with("\r\n")
}
