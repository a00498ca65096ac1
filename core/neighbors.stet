// Which old word became which new one is a guess, so changes that are next to each other may only
// make sense together. This says which of them a fix takes with it if it's left out.

must only panic explicitly

import ./changes { Change, Views }
import ./index_ranges { IndexRange }
import ./line_edges { ends_line, starts_line }
import ./tokens

// For each fix, the indexes of those that it takes with it, and its own.
pub fn taken_by(views: Views, fixes: [Change]) -> List<IndexRange> {
  proved require views.differ_by(fixes, views.whole().start(), views.whole().end())
  claim are_groups(result, fixes.size)

  // A fix that touches no word takes nothing. Any other takes every neighbor in a row with it.
  claim every i, group in result {
    if extent(views, fixes[i]) is :nothing {
      group.size() == 1
    } else {
      (any k in group.start..i + 1 { k == 0 or not are_neighbors(views, fixes[k - 1], fixes[k]) })
        and any k in i + 1..group.end + 1 {
          k == fixes.size or not are_neighbors(views, fixes[k - 1], fixes[k])
        }
    }
  }

  phrases = reaches(
    List.filled_by(fixes.size, i => i > 0 and are_neighbors(views, fixes[i - 1], fixes[i])),
    List.filled(fixes.size, false),
  )

  // A line that's deleted in one view can fall inside a line of the other, so both count.
  shares_line = List.filled_by(
    fixes.size,
    i => i > 0 and not are_on_separate_lines(views, fixes[i - 1], fixes[i]),
  )
  old_lines = reaches(shares_line, fixes.map(fix => fix.before.text_in(views.before).has('\n')))
  new_lines = reaches(shares_line, fixes.map(fix => fix.after.text_in(views.after).has('\n')))

  List.filled_by(fixes.size, i => match extent(views, fixes[i]) {
    :nothing => IndexRange { start: i, end: i + 1 }
    :phrase => phrases[i]
    :lines => phrases[i].around(old_lines[i].around(new_lines[i]))
  })
}

// How much a fix takes with it.
type Extent = nothing | phrase | lines

// One that's only whole lines needs no case of its own, since no other change is on those lines.
fn extent(views: Views, fix: Change) -> Extent {
  proved require views.has(fix)

  (was, now) = (fix.before.text_in(views.before), fix.after.text_in(views.after))
  if tokens.has_word(was) or tokens.has_word(now) {
    return if was.has('\n') or now.has('\n') { :lines } else { :phrase }
  }

  // Even a space changes a word if it splits one, or if two are joined without it.
  if views.starts_in_full_word(fix) or views.ends_in_full_word(fix) { :phrase } else { :nothing }
}

// For each item of a row, the indexes that it reaches. It goes both ways while each item is linked
// to the one before, and as far as the nearest stop.
fn reaches(is_linked: [Bool], is_stop: [Bool]) -> List<IndexRange> {
  proved require is_stop.size == is_linked.size
  claim are_groups(result, is_linked.size)
  claim every range in result {
    can_start(is_linked, is_stop, range.start) and can_end(is_linked, is_stop, range.end)
  }

  var found: List<IndexRange> =
    List.filled_by(is_linked.size, i => IndexRange { start: i, end: i + 1 })
  for i in 1..found.size {
    invariant are_groups(found, is_linked.size)
    invariant every j, range in found {
      range.end == j + 1
        and if j < i { can_start(is_linked, is_stop, range.start) } else { range.start == j }
    }

    if is_linked[i] {
      found[i].start = if is_stop[i - 1] { i - 1 } else { found[i - 1].start }
    }
  }

  for i in reverse 1..found.size {
    invariant are_groups(found, is_linked.size)
    invariant every j, range in found {
      can_start(is_linked, is_stop, range.start)
        and if j >= i - 1 { can_end(is_linked, is_stop, range.end) } else { range.end == j + 1 }
    }

    if is_linked[i] {
      found[i - 1].end = if is_stop[i] { i + 1 } else { found[i].end }
    }
  }

  found
}

// Whether two changes are on one line, with no unchanged word between them.
fn are_neighbors(views: Views, first: Change, second: Change) -> Bool {
  proved require views.has(first), views.has(second), first.before.end <= second.before.start

  between = views.before[first.before.end..second.before.start]
  not are_on_separate_lines(views, first, second)
    and not tokens.has_uncut_full_word(
      between,
      views.ends_in_full_word(first),
      views.starts_in_full_word(second),
    )
}

// Whether a line starts or ends between two changes, in both views. So it does on each side of a
// change that's only whole lines.
fn are_on_separate_lines(views: Views, first: Change, second: Change) -> Bool {
  proved require views.has(first), views.has(second), first.before.end <= second.before.start

  views.before[first.before.end..second.before.start].has('\n')
    or (starts_line(views.before, first.before.end) and starts_line(views.after, first.after.end))
    or (ends_line(views.before, second.before.start) and ends_line(views.after, second.after.start))
}

// Whether each of some items has a range of their indexes that has its own in it.
pub spec fn are_groups(groups: [IndexRange], count: Int) -> Bool {
  groups.size == count and every i, group in groups { group.start <= i < group.end <= count }
}

spec fn can_start(is_linked: [Bool], is_stop: [Bool], at: Int) -> Bool {
  at == 0 or is_linked.get(at) == false or is_stop.get(at) == true
}

spec fn can_end(is_linked: [Bool], is_stop: [Bool], at: Int) -> Bool {
  at == is_linked.size or is_linked.get(at) == false or is_stop.get(at - 1) == true
}
