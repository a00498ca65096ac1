// Edits to an original.
import ./spans { Span }

// Puts text in place of a span of the original.
pub data Edit { span: Span, text: Text }

pub fn splice(original: Str, edits: [Edit]) -> Text {
  require edits.all(change => original.slice(change.span.start, change.span.end) is not none)
  require every i in 1..edits.size { edits[i - 1].span.end <= edits[i].span.start }

  var updated = "", at = 0
  for change in edits {
    updated.add(original[at..change.span.start])
    updated.add(change.text)
    at = change.span.end
  }

  updated.add(original[at..])
  updated
}
