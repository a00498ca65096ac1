// Lemmas about where the view's offsets are in the original.

part of layout

// Whether an offset of the view is in the shown text that follows the first `count` mappings.
spec fn Layout.is_in_gap(self, at: Int, count: Int) -> Bool {
  0 <= count <= @mappings.size
    and view_past(@mappings, count) <= at
    and at <= if count < @mappings.size { @mappings[count].view.start } else { @view.size }
}

proof fn gap_has_source(layout: Layout, at: Int, count: Int) {
  require layout.is_in_gap(at, count), layout.view.bytes.is_boundary(at)
  claim layout.original.bytes.is_boundary(layout.offset(at, count))
  claim every i in 0..count { layout.mappings[i].source.end <= layout.offset(at, count) }
  claim every i in count..layout.mappings.size {
    layout.offset(at, count) <= layout.mappings[i].source.start
  }
}

proof fn edge_is_in_gaps(layout: Layout, at: Int) {
  require layout.is_edge(at)
  claim layout.is_in_gap(at, layout.mappings_before(at)),
    layout.is_in_gap(at, layout.mappings_through(at))
  claim layout.mappings_before(at) <= layout.mappings_through(at)
}

proof fn offsets_in_order(layout: Layout, start: Int, end: Int) {
  require layout.is_edge(start), layout.is_edge(end), start <= end
  claim layout.offset(start, layout.mappings_before(start))
    <= layout.offset(start, layout.mappings_through(start))
  claim layout.offset(end, layout.mappings_before(end))
    <= layout.offset(end, layout.mappings_through(end))
  claim start == end or layout.mappings_through(start) <= layout.mappings_before(end)
  claim start == end
    or layout.offset(start, layout.mappings_through(start))
      <= layout.offset(end, layout.mappings_before(end))

  edge_is_in_gaps(layout, start)
}

// Spans that are in order in the view are in order in the original, unless both are the same point.
pub proof fn sources_in_order(layout: Layout, first: Span, second: Span) {
  require layout.is_edge(first.start),
    layout.is_edge(first.end),
    layout.is_edge(second.start),
    layout.is_edge(second.end)
  require first.end <= second.start, first.start < second.end
  claim layout.source_end(first) <= layout.source_start(second)
  claim layout.source_start(second) <= layout.source_end(second)
}
