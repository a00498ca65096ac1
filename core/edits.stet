// Edits to an original.

must only panic explicitly

import ./spans { Span }

// Puts text in place of a span of the original.
pub data Edit { span: Span, text: Text }

// allow(slow-guard): it goes through the edits anyway.
pub fn splice(original: Str, edits: [Edit]) -> Text {
  require edits.all(change => change.span.fits(original))
  require every i in 1..edits.size { edits[i - 1].span.end <= edits[i].span.start }
  claim is_edited(original, edits, result)

  var updated = "", at = 0
  for change in edits {
    updated.add(original[at..change.span.start])
    updated.add(change.text)
    at = change.span.end
  }

  updated.add(original[at..])
  updated
}

// Whether the edits are in order, and `updated` has each one's text in place of its span, with the
// original's own bytes before, between and after them.
pub spec fn is_edited(original: [u8], edits: [Edit], updated: [u8]) -> Bool {
  (every change in edits { change.span.end <= original.size })
    and (every i in 1..edits.size { edits[i - 1].span.end <= edits[i].span.start })
    and updated == edited_start(original, edits) + between(original, end_of(edits), original.size)
}

// The updated text, up to the end of the last edit.
pub spec fn edited_start(original: [u8], edits: [Edit]) -> [u8] {
  last = edits.last() else return []
  earlier = edits[..edits.size - 1]
  edited_start(original, earlier)
    + between(original, end_of(earlier), last.span.start)
    + last.text.bytes
}

pub spec fn end_of(edits: [Edit]) -> Int {
  if edits.size == 0 { 0 } else { edits[edits.size - 1].span.end }
}

pub spec fn between(bytes: [u8], start: Int, end: Int) -> [u8] {
  if 0 <= start <= end <= bytes.size { bytes[start..end] } else { [] }
}
