// Edits to an original.
import ./spans { Span }

// Puts text in place of a span of the original.
pub data Edit { span: Span, text: Text }

// Makes the edits, which have to be in order and mustn't overlap.
pub fn splice(original: Str, edits: [Edit]) -> Text {
  var updated = "", at = 0
  for change in edits {
    updated.add(original[at..change.span.start])
    updated.add(change.text)
    at = change.span.end
  }

  updated.add(original[at..])
  updated
}
