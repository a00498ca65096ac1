// Counting line breaks, to show that a group has as many lines in each text.

part of lines

// How many more line breaks the edited view has than the view, up to a point.
spec fn surplus_at(views: Views, point: Point) -> Int {
  breaks_in(views.after, 0, point.after) - breaks_in(views.before, 0, point.before)
}

proof fn surplus_grows(views: Views, start: Point, end: Point) {
  require 0 <= start.before <= end.before <= views.before.size
  require 0 <= start.after <= end.after <= views.after.size
  claim surplus_at(views, end) - surplus_at(views, start)
    == breaks_in(views.after, start.after, end.after)
      - breaks_in(views.before, start.before, end.before)
  claim if views.agree(start, end) { surplus_at(views, end) == surplus_at(views, start) }
}
