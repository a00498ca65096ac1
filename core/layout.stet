// An original with its view, and the map between the two.

part proofs/layout

must only panic explicitly

import ./index_ranges { IndexRange }
import ./pieces { Piece, Role, markup_of, source_of, view_of }
import ./spans { Span }

pub type Kind = hidden(Role) | decoded | locked

// Where a piece that isn't just shown is in the original, and in the view. All that lies between
// two of these is shown as it is.
pub data Mapping { kind: Kind, source: Span, view: Span }

// A piece that has to be the same after an edit.
pub data Markup { kind: Kind, source: Text }

pub type Layout {
  pub readonly original: Text,
  pub readonly view: Text,
  pub readonly mappings: List<Mapping>,
  pub readonly markup: List<Markup>,
  // Where the locked pieces are in the view.
  locks: List<Span>,
}
  claim are_laid_out(@mappings, @original, @view, @original.size, @view.size)
  claim @locks == @mappings.filter(mapping => mapping.kind is :locked).map(mapping => mapping.view)

// The pieces don't spell out the original. `at` is where the first wrong or missing one starts.
pub data Misread { at: Size }

pub Misread is Shown {
  fn text(self) -> Text { "the pieces don't match the original from byte {@at}" }
}

pub fn Layout.new(original: Str, pieces: [Piece]) -> Layout fails Misread {
  claim succeeds == (source_of(pieces) == original.bytes)
  claim if succeeds { result.original == original and result.describes(pieces) }

  var view = "", mappings = List<Mapping>(), markup = List<Markup>(), at = 0
  for index, piece in pieces {
    invariant 0 <= at <= original.size and source_of(pieces[..index]) == original.bytes[..at]
    invariant original.is_boundary(at) and are_laid_out(mappings, original, view, at, view.size)

    if not original.bytes[at..].starts_with(piece.source()) { fail Misread { at } }

    proof utf8_match(original, piece.source(), at)
    source = Span { start: at, end: at + piece.source().size }
    shown = Span { start: view.size, end: view.size + piece.text().size }
    if mapping_kind(piece) is some(kind) {
      mappings.push(Mapping { kind, source, view: shown })
      if kind is not :decoded { markup.push(Markup { kind, source: piece.source() }) }
    }

    view.add(piece.text())
    at = source.end
  }

  if at < original.size { fail Misread { at } }
  locks = mappings.filter(mapping => mapping.kind is :locked).map(mapping => mapping.view)
  Layout { original, view, mappings, markup, locks }
}

// Returns none if the piece is as good as shown. One that shows nothing is hidden, whatever it's
// called, since no edit to the view could have been meant for it.
fn mapping_kind(piece: Piece) -> Kind? {
  match piece {
    :shown(_) | :hidden("", _) | :locked("", "") => none
    :hidden(_, role) => :hidden(role)
    :decoded(source, text) if source == text => none
    :decoded(_, "") | :locked(_, "") => :hidden(:other)
    :decoded(_, _) => :decoded
    :locked(_, _) => :locked
  }
}

// The indexes of the mappings that a change to this span of the view would disturb: the hidden ones
// that are strictly inside it, and the others that it overlaps.
pub fn Layout.disturbed_by(self, span: Span) -> IndexRange {
  claim result.start == @mappings_through(span.start)
  claim result.end == max(result.start, @mappings_before(span.end))

  start = @mappings.partition_point(mapping => mapping.view.end <= span.start)
  end = @mappings.partition_point(mapping => mapping.view.start < span.end)
  IndexRange { start, end: max(start, end) }
}

// The mappings inside a span of the view, and the hidden ones at its ends.
pub fn Layout.mappings_within(self, span: Span) -> [Mapping] {
  later = @mappings[@mappings.partition_point(mapping => mapping.view.start < span.start)..]
  later[..later.partition_point(mapping => mapping.view.end <= span.end)]
}

// Whether a change to this span of the view would change a locked piece's text.
pub fn Layout.is_locked(self, span: Span) -> Bool {
  claim result == any mapping in @mappings {
    mapping.kind is :locked and span.start < mapping.view.end and mapping.view.start < span.end
  }

  next = @locks.get(@locks.partition_point(lock => lock.end <= span.start))
  next is some(lock) and lock.start < span.end
}

// Whether an offset of the view is strictly inside a decoded piece's text.
pub fn Layout.is_inside_decoded(self, at: Size) -> Bool {
  cut = @disturbed_by(Span { start: at, end: at })
  not cut.is_empty() and @mappings[cut.start].kind is :decoded
}

// Whether a block starts or ends right before or after the byte at this offset of the view.
pub fn Layout.is_beside_block_edge(self, at: Size) -> Bool {
  start = @mappings.partition_point(mapping => mapping.view.end < at)
  end = @mappings.partition_point(mapping => mapping.view.start <= at + 1)
  @mappings[start..end].any(mapping => mapping.kind is :hidden(:block_start | :block_end))
}

// Widens a span of the view so that it doesn't start or end in the middle of a piece's text.
pub fn Layout.widened(self, span: Span) -> Span {
  proved require span.fits(@view)
  claim result.start == @edge_before(span.start) and result.end == @edge_after(span.end)

  disturbed = @disturbed_by(span)
  if disturbed.is_empty() { return span }

  Span {
    start: min(span.start, @mappings[disturbed.start].view.start),
    end: max(span.end, @mappings[disturbed.end - 1].view.end),
  }
}

// A stretch of the original that has no hidden piece in it, and its span of the view.
pub data Slot { source: Span, view: Span }

// Some slots in a row, and the roles of the hidden pieces between them.
pub data Site { slots: List<Slot>, roles: List<Role> }

// Where a widened span of the view is in the original. If the span is empty, there's a slot on each
// side of every hidden piece at that point. Otherwise the hidden pieces at its ends are left out.
pub fn Layout.site(self, span: Span) -> Site {
  proved require @is_edge(span.start), @is_edge(span.end)
  claim result.slots.size == result.roles.size + 1
  claim result.slots[0].source.start == @source_start(span)
  claim result.slots[result.roles.size].source.end == @source_end(span)
  claim every slot in result.slots {
    slot.view.fits(@view) and slot.source.fits(@original) and @is_source_of(slot.source, span)
  }

  claim every i in 1..result.slots.size {
    result.slots[i - 1].source.end <= result.slots[i].source.start
  }

  claim @is_locked(span) or every slot in result.slots { @spares_markup(slot.source) }

  indexes = if span.is_empty() { @hidden_at(span.start) } else { @disturbed_by(span) }
  proof edge_is_in_gaps(self, span.start)
  proof edge_is_in_gaps(self, span.end)
  proof gap_has_source(self, span.start, indexes.start)
  proof offsets_in_order(self, span.start, span.end)
  proof gap_has_source(self, span.end, indexes.end)
  var site = Site { slots: [], roles: [] }
  var source_start = @source_offset(span.start, indexes.start), view_start = span.start
  for index in indexes.start..indexes.end {
    invariant site.slots.size == site.roles.size
    invariant @original.is_boundary(source_start) and @view.is_boundary(view_start)
    invariant @source_start(span) <= source_start <= @source_end(span) and view_start <= span.end
    invariant every i in index..indexes.end {
      source_start <= @mappings[i].source.start and view_start <= @mappings[i].view.start
    }

    invariant every i in 0..index {
      @mappings[i].source.end <= source_start
        or (i >= indexes.start and @mappings[i].kind is not :hidden(_))
    }

    invariant if site.slots.size == 0 {
      source_start == @source_start(span)
    } else {
      site.slots[0].source.start == @source_start(span)
    }

    invariant every slot in site.slots {
      slot.view.fits(@view)
        and slot.source.fits(@original)
        and @is_source_of(slot.source, span)
        and slot.source.end <= source_start
    }

    invariant every i in 1..site.slots.size {
      site.slots[i - 1].source.end <= site.slots[i].source.start
    }

    invariant @is_locked(span) or every slot in site.slots { @spares_markup(slot.source) }

    mapping = @mappings[index]
    :hidden(role) = mapping.kind else continue
    site.roles.push(role)
    site.slots.push(Slot {
      source: Span { start: source_start, end: mapping.source.start },
      view: Span { start: view_start, end: mapping.view.start },
    })

    source_start = mapping.source.end
    view_start = mapping.view.end
  }

  site.slots.push(Slot {
    source: Span { start: source_start, end: @source_offset(span.end, indexes.end) },
    view: Span { start: view_start, end: span.end },
  })

  site
}

pub fn Site.source(self) -> Span {
  proved require @slots.size > 0 and @slots[0].source.start <= @slots[@slots.size - 1].source.end

  @slots[0].source.through(@slots[@slots.size - 1].source)
}

// Where a span of the view is in the original, with the whole of any piece that it cuts into.
pub fn Layout.source(self, span: Span) -> Span {
  proved require span.fits(@view)

  @site(@widened(span)).source()
}

// The indexes of the hidden pieces at an offset of the view that isn't inside a piece's text.
fn Layout.hidden_at(self, at: Size) -> IndexRange {
  proved require @is_edge(at)
  claim result.start == @mappings_before(at) and result.end == @mappings_through(at)

  IndexRange {
    start: @mappings.partition_point(mapping => mapping.view.start < at),
    end: @mappings.partition_point(mapping => mapping.view.end <= at),
  }
}

// Turns an offset of the view into one of the original, given how many mappings come before it.
fn Layout.source_offset(self, at: Size, mappings_before: Size) -> Size {
  proved require @is_in_gap(at, mappings_before)
  claim result == @offset(at, mappings_before)

  if mappings_before == 0 { return at }

  mapping = @mappings[mappings_before - 1]
  mapping.source.end + (at - mapping.view.end)
}

// Whether these pieces spell out the original, and give this view and this markup.
pub spec fn Layout.describes(self, pieces: [Piece]) -> Bool {
  @original.bytes == source_of(pieces)
    and @view.bytes == view_of(pieces)
    and sources(@markup) == markup_of(pieces)
    and are_mappings_of(@mappings, pieces)
}

// Whether there's a mapping for each piece that isn't as good as shown, which says where that piece
// is.
spec fn are_mappings_of(mappings: [Mapping], pieces: [Piece]) -> Bool {
  piece = pieces.last() else return mappings.size == 0
  earlier = pieces[..pieces.size - 1]
  is_markup = markup_of(pieces).size > markup_of(earlier).size
  is_respelled = piece is :decoded(source, text) and source != text
  if not (is_markup or is_respelled) { return are_mappings_of(mappings, earlier) }

  mapping = mappings.last() else return false
  (mapping.kind is not :decoded) == is_markup
    and mapping.source.start == source_of(earlier).size
    and mapping.source.end == source_of(pieces).size
    and mapping.view.start == view_of(earlier).size
    and mapping.view.end == view_of(pieces).size
    and are_mappings_of(mappings[..mappings.size - 1], earlier)
}

// Whether the mappings are in order, and the two texts are the same around them.
spec fn are_laid_out(
  mappings: [Mapping],
  original: [u8],
  view: [u8],
  source_end: Int,
  view_end: Int,
) -> Bool {
  (every mapping in mappings {
    original.is_boundary(mapping.source.start)
      and original.is_boundary(mapping.source.end)
      and view.is_boundary(mapping.view.start)
      and view.is_boundary(mapping.view.end)
      and mapping.source.end <= source_end
      and mapping.view.end <= view_end
      and (mapping.kind is :hidden(_)) == (mapping.view.start == mapping.view.end)
  })
    and (every j in 0..mappings.size {
      every i in 0..j {
        mappings[i].view.end <= mappings[j].view.start
          and mappings[i].source.end <= mappings[j].source.start
      }
    })
    and (every i in 0..mappings.size {
      spans.are_same(
        original,
        source_past(mappings, i),
        mappings[i].source.start,
        view,
        view_past(mappings, i),
        mappings[i].view.start,
      )
    })
    and spans.are_same(
      original,
      source_past(mappings, mappings.size),
      source_end,
      view,
      view_past(mappings, mappings.size),
      view_end,
    )
}

// Where the first `count` mappings end.
spec fn source_past(mappings: [Mapping], count: Int) -> Int {
  if 0 < count <= mappings.size { mappings[count - 1].source.end } else { 0 }
}

spec fn view_past(mappings: [Mapping], count: Int) -> Int {
  if 0 < count <= mappings.size { mappings[count - 1].view.end } else { 0 }
}

spec fn sources(markup: [Markup]) -> [[u8]] { markup.map(piece => piece.source.bytes) }

// Whether an offset of the view is between two characters, and not inside a piece's text.
pub spec fn Layout.is_edge(self, at: Int) -> Bool {
  @view.bytes.is_boundary(at)
    and every mapping in @mappings { at <= mapping.view.start or mapping.view.end <= at }
}

// The nearest edge on each side.
pub spec fn Layout.edge_before(self, at: Int) -> Int {
  claim result <= at and if @view.bytes.is_boundary(at) { @is_edge(result) }

  if @mappings.get(@mappings_through(at)) is some(mapping) {
    min(at, mapping.view.start)
  } else {
    at
  }
}

pub spec fn Layout.edge_after(self, at: Int) -> Int {
  claim result >= at and if @view.bytes.is_boundary(at) { @is_edge(result) }

  max(at, view_past(@mappings, @mappings_before(at)))
}

// Where a span of the view is in the original. That leaves out the hidden pieces at its ends, but
// if the span is empty, it's all the hidden pieces at that point.
pub spec fn Layout.source_start(self, span: Span) -> Int {
  @offset(
    span.start,
    if span.start == span.end {
      @mappings_before(span.start)
    } else {
      @mappings_through(span.start)
    },
  )
}

pub spec fn Layout.source_end(self, span: Span) -> Int {
  @offset(
    span.end,
    if span.start == span.end { @mappings_through(span.end) } else { @mappings_before(span.end) },
  )
}

pub spec fn Layout.is_source_of(self, source: Span, span: Span) -> Bool {
  @source_start(span) <= source.start and source.end <= @source_end(span)
}

// Whether a span of the original is clear of every hidden and locked piece.
pub spec fn Layout.spares_markup(self, source: Span) -> Bool {
  every mapping in @mappings {
    mapping.kind is :decoded
      or mapping.source.end <= source.start
      or source.end <= mapping.source.start
  }
}

// How many mappings come before an offset of the view, without and with the hidden ones that are at
// it.
spec fn Layout.mappings_before(self, at: Int) -> Int {
  @mappings.find_where(mapping => mapping.view.start >= at) else @mappings.size
}

spec fn Layout.mappings_through(self, at: Int) -> Int {
  @mappings.find_where(mapping => mapping.view.end > at) else @mappings.size
}

// Where an offset of the view is in the original, if `count` mappings come before it.
spec fn Layout.offset(self, at: Int, count: Int) -> Int {
  source_past(@mappings, count) + at - view_past(@mappings, count)
}
